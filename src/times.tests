import random
import zone
import ./normal { Normal }
import ./placing { Slot }
import ./samples { night_of, second, sheet_of }
import ./span
import ./views { Theatre }

// Gives each time as its minutes and seconds. With no `now`, the night is closing.
fn times_in(sheet_outline: Str, night_outline: Str, now: Int? = none) -> Text {
  theatre = Theatre { sheet: sheet_of(sheet_outline), zone: zone.Zone.new_utc() }
  night = night_of(night_outline)
  theatre.times_of(night, alignment.align(theatre.sheet, night), Normals(), now.map(n => second(n)))
    .join("\n")
    .replace("1970-01-01T00:", "")
    .replace("+00:00", "")
}

test "before the first cue everything is due, and a night with none is all skipped" {
  expect times_in("A act=One B", "", 60) == """
    scene 01:00 - due, expected 0:00:10
    act 01:10 One due, expected 0:00:00
    scene 01:10 - due, expected 0:00:00
    show 01:00 due, expected 0:00:10
    """
  expect times_in("A B", "")
    == "scene - - skipped, expected 0:00:10\nshow - skipped, expected 0:00:10"
}

test "a name that comes back is another act or scene, and one with no cues isn't listed" {
  expect times_in("act=X scene=S A scene=S B act=Y C scene=T act=Z act=X scene=S D", "A B C D")
    == """
      act 00:10 X ran 0:00:20, expected 0:00:20
      scene 00:10 S ran 0:00:20, expected 0:00:20
      act 00:30 Y ran 0:00:10, expected 0:00:10
      scene 00:30 S ran 0:00:10, expected 0:00:10
      act 00:40 X ran 0:00:00, expected 0:00:00
      scene 00:40 S ran 0:00:00, expected 0:00:00
      show 00:10 ran 0:00:30, expected 0:00:30
      """
}

const with_solos = "scene=Top A version=p scene=Solo B C version=u scene=Cover X Y end scene=End D"

test "a scene that's only in another version is left out, and so is an act" {
  expect times_in(with_solos, "A X", 20) == """
    scene 00:10 Top ran 0:00:10, expected 0:00:10
    scene 00:20 Cover running, expected 0:00:20
    scene 00:40 End due, expected 0:00:00
    show 00:10 running, expected 0:00:30
    """
  expect not times_in("A act=Encore version=no version=yes B end act=Bows C", "A C")
    .contains("Encore")
}

test "a version that was given up still has its time" {
  expect times_in(with_solos, "A B stop resume:60 X Y D") == """
    scene 00:10 Top ran 0:00:10, expected 0:00:10
    scene 00:20 Solo ran 0:00:20, expected 0:00:00, stopped 0:01:00
    scene 01:40 Cover ran 0:00:20, expected 0:00:20
    scene 02:00 End ran 0:00:00, expected 0:00:00
    show 00:10 ran 0:00:50, expected 0:00:30, stopped 0:01:00
    """
}

test "after the show goes back, a scene is due again, in the version that the forecast expects" {
  sheet = "version=p P version=u U end scene=Next version=p Q version=u V:30 end W:20"
  expect times_in(sheet, "P Q stop resume U", 50).lines()[..2]
    == ["scene 00:10 - running, expected 0:00:30", "scene 01:20 Next due, expected 0:00:20"]
}

test "a hold counts as running, and a stop only counts between two matched firings" {
  expect times_in("A B", "A B:300").ends_with("\nshow 00:10 ran 0:05:00, expected 0:00:10")
  expect times_in("A B", "stop resume A B stop resume Z")
    .ends_with(" ran 0:00:10, expected 0:00:10")
  expect times_in("A B", "A B stop", 900).ends_with(" ran 0:00:10, expected 0:00:10")
  expect times_in("A B", "A stop:0 resume B:0")
    .ends_with(" ran 0:00:00, expected 0:00:10, stopped 0:00:10")
  expect times_in("A B", "A stop:5 resume:0.2 B:5")
    .ends_with(" ran 0:00:10, expected 0:00:10, stopped 0:00:00")
}

test "an act's length is added up before it's rounded" {
  expect times_in("act=One A scene=S B C", "A B:10.6 C:10.6")
    .starts_with("act 00:10 One ran 0:00:21,")
}

// ## A slow model

// Acts and scenes begin anywhere, their names come back, and some cues are used twice.
fn draw_sheet(edit rng: random.Rng) -> Sheet {
  var outline = "TOP"
  for _ in 0..1 + rng.below(7) {
    if rng.below(3) == 0 { outline.add(" act=A{rng.below(2)}") }
    versions = [1, 1, 2][rng.below(3)]
    for version in 0..versions {
      if versions > 1 { outline.add(" version=v{version}") }
      for _ in 0..rng.below(4) {
        if rng.below(3) == 0 { outline.add(" scene=S{rng.below(3)}") }
        outline.add(" C{rng.below(40)}:{[0, 5, 10][rng.below(3)]}")
      }
    }

    if versions > 1 { outline.add(" end") }
  }

  sheet_of(outline)
}

// The show skips, stops, holds, goes back and changes versions, all on whole seconds.
fn draw_night(edit rng: random.Rng, sheet: Sheet) -> Performance {
  var outline = "", place = 0
  for _ in 0..rng.below(25) {
    if rng.below(8) == 0 {
      outline.add(" stop:{rng.below(3)} resume:{1 + rng.below(20)}")
    }

    if rng.below(12) == 0 { outline.add(" STRAY:3") }
    outline.add(" {sheet.places[place].cue.number}:{[0, 1, 5, 5, 10, 10, 90][rng.below(7)]}")
    place = max(place + [1, 1, 1, 1, 1, 1, 2, 3, 0, -1, -3][rng.below(11)], 0) % sheet.places.size
  }

  night_of(outline)
}

// About half of the gaps have a typical length, from `least` to 7 seconds.
fn draw_normals(edit rng: random.Rng, sheet: Sheet, least: Int) -> Normals {
  var normals = Normals()
  for to, place in sheet.places {
    if place.follows.first() is some(from) and rng.below(2) == 0 {
      typical = 1s * (least + rng.below(8 - least))
      normals[(from, to)] = Normal { typical, tolerance: none, nights: 1 }
    }
  }

  normals
}

fn matches_in(night: Performance, aligned: Alignment) -> List<(Moment, Slot)> {
  var matches = List<(Moment, Slot)>()
  for firing, verdict in aligned.verdicts {
    if verdict is :matched(slot) { matches.push((night.firings[firing].at, slot)) }
  }

  matches
}

// Times the cues from `first` up to `end`, a second at a time. Returns the earliest matched firing,
// and the running, stopped and expected times, unless the cues aren't listed.
fn second_by_second(
  sheet: Sheet,
  night: Performance,
  normals: Normals,
  first: Int,
  end: Int,
) -> (Moment?, Duration, Duration, Duration)? {
  aligned = alignment.align(sheet, night)
  matches = matches_in(night, aligned)
  route = routes.whole(sheet, aligned)
  began = matches.filter(((_, slot)) => first <= slot.place < end).map(((at, _)) => at).min()
  if began is none and not route.any(place => first <= place < end) { return none }

  var running = 0s, stopped = 0s, expected = 0s
  for tick in 0..(matches.last()?.0.seconds() else 0) {
    so_far = matches.filter(((at, _)) => at <= second(tick)).map(((_, slot)) => slot)
    latest = so_far.last() else continue
    reached = so_far.filter(slot => slot.pass == latest.pass).map(slot => slot.place).max()
    if not (reached is some(place) and first <= place < end) { continue }
    is_stopped = night.stops.any(stop => stop.from <= second(tick) < (stop.until else stop.from))
    if is_stopped { stopped += 1s } else { running += 1s }
  }

  for index in 1..route.size {
    (from, to) = (route[index - 1], route[index])
    if first <= from < end {
      expected += normals.get((from, to))?.typical else sheet.places[to].planned
    }
  }

  (began, running, stopped, expected)
}

// Returns every act, every scene and the show, each with its first place and the one after its
// last.
fn parts_of(sheet: Sheet) -> List<(Part, Int, Int)> {
  var parts = List<(Part, Int, Int)>(), first = 0
  for act in sheet.places.chunks_by(place => place.act) {
    if act[0].act != "" { parts.push((:act(act[0].act), first, first + act.size)) }
    for scene in act.chunks_by(place => place.scene) {
      name = if scene[0].scene == "" { "-" } else { scene[0].scene }
      parts.push((:scene(name), first, first + scene.size))
      first += scene.size
    }
  }

  parts + [(Part.show, 0, first)]
}

test "a closed night's times are the model's, and the scenes' add up to the whole" (seed: u32) {
  var rng = random.new(seed)
  sheet = draw_sheet(edit rng)
  night = draw_night(edit rng, sheet)
  normals = draw_normals(edit rng, sheet, -1)
  aligned = alignment.align(sheet, night)
  found = entries(sheet, night, aligned, normals, none)
  expect found.map(entry => {
    Tally { began, stay, expected, .. } = entry.tally
    (entry.part, (began, stay.running(), stay.stopped else 0s, expected))
  })
    == parts_of(sheet).filter_map(((part, first, end)) => {
      (part, try second_by_second(sheet, night, normals, first, end))
    })

  var sum = 0s
  for entry in found {
    expect not entry.tally.is_running and entry.tally.due is none
    if entry.part is :scene(_) {
      sum += entry.tally.stay.running() + (entry.tally.stay.stopped else 0s)
    }
  }

  times = matches_in(night, aligned).map(((at, _)) => at)
  expect sum == if times.is_empty() { 0s } else { times[times.size - 1] - times[0] }
}

test "no line has a negative length, and any other sum of gaps is expected as it is" (seed: u32) {
  var rng = random.new(seed)
  theatre = Theatre { sheet: draw_sheet(edit rng), zone: zone.Zone.new_utc() }
  night = draw_night(edit rng, theatre.sheet)
  normals = draw_normals(edit rng, theatre.sheet, -30)
  aligned = alignment.align(theatre.sheet, night)
  now = each(none, some(second(9_000)))
  lines = theatre.times_of(night, aligned, normals, now)
  for index, entry in entries(theatre.sheet, night, aligned, normals, now) {
    expect not lines[index].contains(" -0:")
    sum = entry.tally.expected
    expect lines[index].contains("expected {if sum < 0s { "0:00:00" } else { span.clock(sum) }}")
  }
}

test "an open night's times agree with WHERE" (seed: u32) {
  var rng = random.new(seed)
  sheet = draw_sheet(edit rng)
  night = draw_night(edit rng, sheet)
  now = (night.firings.last()?.at else second(0)) + 1s * rng.below(20)
  position = progress.position(sheet, night, Normals(), now)
  found = entries(sheet, night, alignment.align(sheet, night), Normals(), now)

  is_running = position.current is not none and position.next is not none
  expect found.filter(entry => entry.tally.is_running).map(entry => entry.part)
    == parts_of(sheet)
      .filter(((_, first, end)) => is_running and first <= (position.current?.place else -1) < end)
      .map(((part, _, _)) => part)

  // The last scene that's due is expected to last until the finish.
  due = found.filter(entry => entry.part is :scene(_) and entry.tally.due is not none)
  var at = due.first()?.tally.due else return
  expect at >= now
  for entry in due {
    expect entry.tally.due == at
    at += entry.tally.expected
  }

  expect at == position.finish
}
