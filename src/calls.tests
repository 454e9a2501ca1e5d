import random
import zone
import ./alignment
import ./gaps { Normals }
import ./performance { Firing, Stop }
import ./placing { Slot }
import ./progress
import ./review
import ./routes
import ./samples { draw_way, night_of, second, sheet_of }
import ./sheet_file
import ./views { Theatre }

// ## The order of the desks on one GO

// Returns the outline of a few cues, most of which are called with the one before. Each name is
// used once, in an order that's drawn.
fn draw_passage(edit rng: random.Rng, name: Str, size: Int) -> Text {
  var cues = List.filled_by(size, number => "{name}{number}")
  rng.shuffle(edit cues)
  cues.map(cue => "{cue}:{[0, 0, 0, 0, 0, 10, 11][rng.below(7)]}").join(" ")
}

// The versions of a choice share cues, and a call may run into a choice or out of it.
fn draw_sheet(edit rng: random.Rng) -> Sheet {
  var outline = ""
  for scene in ["A", "B", "C"] {
    outline.add("{scene}:10 {draw_passage(edit rng, scene, rng.below(12))} ")
    for version in ["usual", "other"] {
      outline.add("version={version} {draw_passage(edit rng, "V{scene}", rng.below(5))} ")
    }

    outline.add("end {draw_passage(edit rng, "W{scene}", rng.below(3))} ")
  }

  sheet_of(outline)
}

// Every call has some of the same six cues, in an order of its own.
fn draw_repetitive_sheet(edit rng: random.Rng) -> Sheet {
  var cues = ["A", "B", "C", "D", "E", "F"], outline = ""
  for _ in 0..12 {
    rng.shuffle(edit cues)
    outline.add("{cues[0]}:10 ")
    for cue in cues[1..1 + rng.below(6)] { outline.add("{cue}:0 ") }
  }

  sheet_of(outline)
}

// Returns the calls of one way through the sheet.
fn draw_calls(edit rng: random.Rng, sheet: Sheet) -> List<List<Size>> {
  var calls = List<List<Size>>()
  for place in draw_way(edit rng, sheet) {
    if sheet.places[place].planned > 0s { calls.push([]) }
    calls[calls.size - 1].push(place)
  }

  calls
}

// Returns each GO's firings, in the sheet's order, and the stops. The show skips, goes back and
// loses reports, and some of its gaps are on the edge of being held.
fn draw_gos(edit rng: random.Rng, sheet: Sheet) -> (List<List<Firing>>, List<Stop>) {
  calls = draw_calls(edit rng, sheet)
  var gos = List<List<Firing>>(), stops = List<Stop>(), at = second(0), next = 0
  while next < calls.size and gos.size < 30 {
    if rng.below(6) == 0 {
      stops.push(Stop { from: at + 2s, until: at + 5m })
      at += 5m
    }

    at += [3s, 10s, 11s, 70s][rng.below(4)] + 1ms * rng.below(1_000)
    places = calls[next].filter(_ => rng.below(10) > 0)
    spread = [0ms, 20ms, 500ms][rng.below(3)]
    times = places.map(_ => at + spread * rng.below(3)).sorted()
    gos.push(List.filled_by(places.size, turn => {
      Firing { cue: sheet.places[places[turn]].cue, at: times[turn], heard: times[turn] }
    }))

    next = max(next + [1, 1, 1, 1, 1, 1, 0, 0, -1, 2][rng.below(10)], 0)
  }

  (gos, stops)
}

// The same cues fire at the same moments, but not each at its own.
fn mix_desks(edit rng: random.Rng, go: [Firing]) -> List<Firing> {
  var cues = go.map(firing => firing.cue)
  rng.shuffle(edit cues)
  List.filled_by(go.size, turn => Firing { ..go[turn], cue: cues[turn] })
}

// Returns all that's made of a night, apart from its times.
fn findings(sheet: Sheet, gos: [List<Firing>], stops: [Stop]) -> Text {
  night = Performance { opened: second(0), firings: gos.flat_map(go => go), stops }
  aligned = alignment.align(sheet, night)
  var lines = List<Text>(), index = 0
  for number, go in gos {
    verdicts = List.filled_by(go.size, turn => "{go[turn].cue} {aligned.verdicts[index + turn]}")
    lines.push("GO {number}: {verdicts.sorted()}")
    index += go.size
  }

  lines.push("at {progress.current(sheet, aligned)?.place else -1}")
  lines.push("route {routes.whole(sheet, aligned)}")
  lines.push("repeats {review.repeats(aligned).map(((from, to)) => (from.place, to.place))}")
  lines.push("skips {review.skips(sheet, aligned)}")
  lines.push("learned {gaps.lessons(sheet, night, Normals()).map(gap => gap.ends())}")
  lines.join("\n")
}

test "a night reads the same whichever desks were ahead on each GO" (seed: u32) {
  var rng = random.new(seed)
  sheet = if each(false, true) { draw_repetitive_sheet(edit rng) } else { draw_sheet(edit rng) }
  (gos, stops) = draw_gos(edit rng, sheet)
  mixed = gos.map(go => mix_desks(edit rng, go))
  expect findings(sheet, mixed, stops) == findings(sheet, gos, stops)
}

test "a night that goes by the book has nothing to report, whichever desks were ahead" (seed: u32) {
  var rng = random.new(seed)
  sheet = if each(false, true) { draw_repetitive_sheet(edit rng) } else { draw_sheet(edit rng) }
  var firings = List<Firing>(), at = second(0)
  for call in draw_calls(edit rng, sheet) {
    at += sheet.places[call[0]].planned
    go = List.filled_by(call.size, turn => {
      Firing { cue: sheet.places[call[turn]].cue, at: at + 20ms * turn, heard: at }
    })

    firings.append(mix_desks(edit rng, go))
  }

  night = Performance { opened: second(0), firings, stops: [] }
  aligned = alignment.align(sheet, night)
  expect review.unmatched(aligned).is_empty() and review.repeats(aligned).is_empty()
  expect review.skips(sheet, aligned).is_empty()
  expect gaps.lessons(sheet, night, Normals()).size == firings.size - 1
}

// Returns every order of four things.
fn orders_of_four() -> List<List<Int>> {
  List
    .filled_by(256, n => List.filled_by(4, digit => n >> (2 * digit) & 3))
    .filter(order => Set.of(order).size == 4)
}

test "every order of a GO that's given twice, with or without a stop, is one repeat" {
  sheet = sheet_of("A B C:0 D:0 E:0 F")
  pause = each("", "stop resume")
  goes = orders_of_four().map(order => {
    cues = order.map(index => ["B", "C", "D", "E"][index])
    "{cues[0]} {cues[1]}:0.02 {cues[2]}:0.02 {cues[3]}:0.02"
  })

  expect goes.size == 24
  for first in goes {
    for again in goes {
      aligned = alignment.align(sheet, night_of("A {first} {pause} {again} F"))
      expect review.unmatched(aligned).is_empty()
      expect review.repeats(aligned).map(((from, to)) => (from.place, to.place)) == [(4, 1)]
    }
  }
}

// ## Quick calls that share cues

// Begins each call at its planned time, and fires its cues `step` apart in the sheet's order.
fn play_by_the_book(sheet: Sheet, calls: [List<Size>], step: Duration) -> Performance {
  var firings = List<Firing>(), begins = second(0)
  for call in calls {
    begins += sheet.places[call[0]].planned
    for turn, place in call {
      firings.push(Firing { cue: sheet.places[place].cue, at: begins + step * turn, heard: begins })
    }
  }

  Performance { opened: second(0), firings, stops: [] }
}

test "quick calls that share cues are read as they fired, if that's how the sheet has them" {
  lines = [
    "LX 1 0", "LX 2 10", "SQ a 0.5", "LX b 0", "FLY b 0.5", "LX b 0", "SQ a 0", "LX b 0.5",
    "SQ b 0", "FLY b 0", "FLY a 0.5", "SQ b 0", "LX 3 10", "LX 4 10",
  ]
  sheet = sheet_file.parse(lines.join("\n"))
  night =
    play_by_the_book(sheet, [[0], [1], [2, 3], [4, 5, 6], [7, 8, 9], [10, 11], [12], [13]], 20ms)
  theatre = Theatre { sheet, zone: zone.Zone.new_utc() }
  expect theatre.report("friday", night, Normals(), [])[1..]
    == ["firings 14, with 0 unmatched and 0 out of step", "reached LX 4"]
  expect alignment.align(sheet, night).verdicts
    == List.filled_by(14, place => alignment.Verdict.matched(Slot { pass: 0, place }))
}

// Every call has up to four of the same five cues, and may have one twice.
fn draw_crowded_sheet(edit rng: random.Rng, gaps: [Str], has_choices: Bool) -> Sheet {
  var outline = "TOP "
  for _ in 0..2 + rng.below(6) {
    is_choice = has_choices and rng.below(3) == 0
    for version in 0..if is_choice { 2 } else { 1 } {
      if is_choice { outline.add("version=v{version} ") }
      for turn in 0..1 + rng.below(4) {
        outline.add("C{rng.below(5)}:{if turn == 0 { gaps[rng.below(gaps.size)] } else { "0" }} ")
      }
    }

    if is_choice { outline.add("end ") }
  }

  sheet_of("{outline} END")
}

// The gaps between calls, and the time between the cues of one. The last makes calls straggle.
fn paces() -> List<(List<Str>, Duration)> {
  [
    (["0.5"], 20ms),
    (["0.2", "0.5", "1", "10"], 20ms),
    (["1.02", "1.2", "1.5", "2", "10"], 300ms),
    (["10"], 20ms),
    (["10"], 450ms),
  ]
}

test "a night that's played exactly by the book is never misread, however quick its calls" (
  seed: u32,
) {
  var rng = random.new(seed)
  has_choices = each(false, true)
  for (gaps, step) in paces() {
    for _ in 0..10 {
      sheet = draw_crowded_sheet(edit rng, gaps, has_choices)
      calls = draw_calls(edit rng, sheet)
      night = play_by_the_book(sheet, calls, step)
      places = alignment.align(sheet, night).verdicts.map(verdict => match verdict {
        :matched(slot) if slot.pass == 0 => Int(slot.place)
        else => -1
      })

      if not has_choices {
        expect places == calls.flat_map(call => call).map(place => Int(place))
      }

      // Another version may have the same cues, and a call's order doesn't tell the two apart.
      route = places.sorted()
      expect route[0] == 0 and route.last() == sheet.places.size - 1
      for index in 1..route.size {
        expect sheet.places[route[index]].follows.has(route[index - 1])
      }
    }
  }
}

test "among quick calls that share no cues, the order of the desks makes no difference" (
  seed: u32,
) {
  var rng = random.new(seed), outline = "TOP"
  for number in 0..20 {
    outline.add(" C{number}:{["0", "0", "0", "0", "0.2", "0.5", "1", "1.5"][rng.below(8)]}")
  }

  // The show loses reports, and now and then takes a moment to skip a call or to go back.
  sheet = sheet_of(outline)
  calls = draw_calls(edit rng, sheet)
  var gos = List<List<Firing>>(), at = second(0), next = 0
  while next < calls.size and gos.size < 30 {
    at += sheet.places[calls[next][0]].planned
    places = calls[next].filter(_ => rng.below(10) > 0)
    gos.push(List.filled_by(places.size, turn => {
      Firing { cue: sheet.places[places[turn]].cue, at: at + 5ms * turn, heard: at }
    }))

    move = [1, 1, 1, 1, 1, 1, 0, 0, -1, 2][rng.below(10)]
    if move != 1 { at += 3s }
    next = max(next + move, 0)
  }

  mixed = gos.map(go => mix_desks(edit rng, go))
  expect findings(sheet, mixed, []) == findings(sheet, gos, [])
}
