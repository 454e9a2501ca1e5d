import random
import ./alignment
import ./gaps { Normals }
import ./progress
import ./review
import ./routes
import ./samples {
  at_any_pace, candidates_in, cues_at, draw_way, night_of, second, sheet_of, way_through,
}
import ./sheet { Branch }

// Every sheet here begins with this, so a night that begins with U has the understudy on.
const opening = "version=p P version=u U end T"

// Gives the version of each firing that's in a choice, and "-" for one that's unmatched. Then
// comes the next cue.
fn followed(sheet_outline: Str, night_outline: Str) -> Text {
  sheet = sheet_of(sheet_outline)
  night = night_of(night_outline)
  words = alignment.align(sheet, night).verdicts.filter_map(verdict => match verdict {
    :matched(slot) => sheet.places[slot.place].branch.map(branch => "{branch.version}")
    :unmatched(_) => some("-")
  })

  next = progress.position(sheet, night, Normals(), second(9_000)).next
  "{words.join(" ")}, then {next.map(place => "{sheet.places[place].cue.number}") else "nothing"}"
}

fn has_understudy_on(sheet: Sheet, night: Performance) -> Bool {
  candidates = candidates_in(sheet, night)
  pick_versions(sheet, night, candidates, track.follow(sheet, night, candidates)).picks
    .any((_, pick) => pick.is_understudy_on)
}

test "gaps alone don't show that an understudy is on" {
  sheet = "A version=p B version=u B:30 end C version=p D E version=u D X end"
  expect followed(sheet, "A B:30 C") == "u, then D"
  expect followed(sheet, "A B:30 C D") == "u p, then E"
}

test "nor do they on a repeat that begins inside a choice" {
  sheet = "version=p A A:2 A:2 version=u A A:2 A:45 end B version=p D E version=u D X end"
  expect followed(sheet, "A A:45 A:2 A A:45 B:45 D") == "p p p u u p, then E"

  longer = "version=p A A:2 A:45 version=u A A:45 A:10 end B C version=p D E version=u D X end"
  expect followed(longer, "A A:2 A:45 B stop resume A A:2 C D").ends_with(" p, then E")
}

test "nor on one that has a cue out of turn, and a stop" {
  sheet = "version=p A B A:45 version=u A:45 B:2 A end C D"
  night = "A B A:45 C B stop resume A A stop resume B C D"
  expect not has_understudy_on(sheet_of(sheet), night_of(night))
}

test "nor on one that comes after some strays" {
  sheet = "version=p A B:45 C:45 version=u A:45 B:45 C end D E"
  night = "A B:45 D:2 B C stop resume A B:45 C E:45"
  expect not has_understudy_on(sheet_of(sheet), night_of(night))
}

test "nor do they by leaving a place free for a stray" {
  sheet = "T version=p A:9 A:45 C version=u A A:2 C:2 end F G H I version=p D E version=u D X end"
  night = "T A C:2 F G H I A:1 D"
  expect followed(sheet.replace("A:45", "A:300"), night) == "u u u p, then E"

  // The stray's own gaps count too, and here they're nearer the principal's.
  expect followed(sheet, night) == "p p p p, then E"
}

test "nor does a cue that two understudies share" {
  sheet = "version=p P version=u A version=x A end version=p D E version=u D X end"
  expect followed(sheet, "A D") == "u p, then E"
}

test "a cue that's left out or fires out of turn can show it" {
  rest = "B C version=p D E version=u D X end"
  expect followed("A version=p P version=u end {rest}", "A B C D") == "u, then X"
  expect followed("A version=p S P version=u S end {rest}", "A S B C D") == "u u, then X"
  expect followed("A version=p P version=u U end {rest}", "A B C U D") == "u u, then X"
}

test "one that's out of turn counts against an understudy who's on, too" {
  sheet = "{opening} version=p A S version=u A end B C version=p D E version=u D X end"
  expect followed(sheet, "U T {each("S A B", "A B S")} C D") == "u p p p, then E"
}

test "it doesn't count if the show has passed another place that's free for it" {
  sheet = "{opening} version=p A S version=u A end B C S D"
  expect followed(sheet, "U T A B S C D") == "u u, then nothing"
  expect followed(sheet, "U T A B S C S D") == "u p p, then nothing"
}

test "a choice that has no cue in turn goes to the version that has most of them" {
  expect followed("A version=p B version=u B U end C D E F G", "A C B D E U F G")
    == "u u, then nothing"
}

test "a choice that was played before they were shown stays as it was" {
  expect followed("version=p A version=u A end {opening}", "A U") == "p u, then T"
}

test "cues that fit another version better send the understudy home" {
  last = "Y Z version=p D E version=u D X end"
  expect followed("{opening} version=p A B version=u B A end {last}", "U T A B Y Z D")
    == "u p p p, then E"
  expect followed("{opening} version=p A version=u A B end {last}", "U T A Y Z D")
    == "u p p, then E"
  expect followed("{opening} version=p A B version=u A C end {last}", "U T A Y Z B D")
    == "u p p p, then E"
  expect followed("{opening} version=p version=u A end {last}", "U T Y Z D") == "u p, then E"
}

test "a shared cue is the understudy's when it's late, and so is their own" {
  sheet = "{opening} version=p A B version=u A C end X Y Z"
  expect followed(sheet, "U T X Y A Z") == "u u, then nothing"
  expect followed(sheet, "U T A X Y C Z") == "u u u, then nothing"
}

test "if both versions' own cues fire, the principal's is the stray" {
  sheet = "{opening} version=p A B version=u A C end X"
  expect followed(sheet, "U T A B C:1") == "u u - u, then X"
  expect followed(sheet, "U T A C B:1 X") == "u u u -, then nothing"
}

test "one stray doesn't move the show far into the understudy's version" {
  sheet = "{opening} version=p A version=u A B C D E F G H I J K end"
  expect followed(sheet, "U T A K:1") == "u u -, then B"
}

test "a skip is the understudy's, though there was only time for the principal's" {
  quiet = "Q:60 ".repeat(13)
  sheet = "{opening} version=p A B:1 Z:1 version=u A {quiet} Z end Y"
  expect followed(sheet, "U T A Z:2 Y") == "u u u, then nothing"
}

test "the order within a call doesn't send the understudy home" {
  sheet = "{opening} version=p A B:0 C version=u B A:0 X end"
  expect followed(sheet, "U T {each("A B:0.02", "B A:0.02")}") == "u u u, then X"
}

test "the understudy stays on when the show goes back" {
  sheet = "A version=p B C version=u B X end {opening} version=p D E version=u D Y end"
  expect followed(sheet, "A B X U stop resume A B") == "u u u u, then X"
  expect followed(sheet, "A B X U T D Y stop resume D") == "u u u u u u, then Y"
}

test "an understudy who takes over is expected where the principal has already played" {
  sheet = "{opening} version=p A version=u X end B"
  night = "P T A B stop resume U T"
  expect followed(sheet, night) == "p p u, then X"
  expect review.skips(sheet_of(sheet), alignment.align(sheet_of(sheet), night_of(night))) == []
}

test "each role keeps its own understudy" {
  sheet = """
    version=p P version=anna A end version=p Q version=tom T end
    version=p S version=tom S end version=p R version=anna R version=tom R end
    version=p V W version=anna V X end
    """
  expect followed(sheet, "A Q S R V") == "anna p p anna anna, then X"
  expect followed(sheet, "A T S R V") == "anna tom tom tom anna, then X"
}

test "a choice where nothing fired is the understudy's, though the principal comes back later" {
  sheet = sheet_of("{opening} version=p A version=u X end B version=p C version=u Y end")
  expect review.skips(sheet, alignment.align(sheet, night_of("U T B:20 C"))) == [[4]]
}

test "of two versions with no cues, the understudy's is played" {
  sheet = sheet_of("{opening} version=p version=u version=x A end B")
  expect routes.played_versions(sheet, alignment.align(sheet, night_of("U T B")))
    == [some("u"), some("u")]
}

// ## An understudy whose cues have shown that they're on

// Up to `most` of the same four cues, with any planned gaps.
fn draw_shared_cues(edit rng: random.Rng, most: Int) -> Text {
  List.filled_by(rng.below(most + 1), _ => "S{rng.below(4)}:{[2, 10, 45][rng.below(3)]}").join(" ")
}

fn understudy_places(sheet: Sheet) -> List<Size> {
  way_through(sheet, List.filled(sheet.choices.size, "u"))
}

// Fires these places, and checks that they're matched and that the rest of the understudy's show is
// expected.
fn expect_understudy(edit rng: random.Rng, sheet: Sheet, fired: [Size]) {
  night = at_any_pace(edit rng, cues_at(sheet, fired))
  expect alignment.align(sheet, night).in_sheet_order().map(each => each.place) == fired
  expect progress.position(sheet, night, Normals(), second(9_000)).next
    == understudy_places(sheet).first_where(place => place > fired[fired.size - 1])
}

test "an understudy who plays on is followed, whatever cues are shared and whatever the gaps" (
  seed: u32,
) {
  var rng = random.new(seed), outline = "version=p P version=u U end"
  for _ in 0..5 {
    for version in ["p u", "p u x", "p x u"][rng.below(3)].words() {
      outline.add(" version={version} {draw_shared_cues(edit rng, 3)}")
    }

    outline.add(" end {draw_shared_cues(edit rng, 2)}")
  }

  sheet = sheet_of(outline)
  places = understudy_places(sheet)
  for count in 1..=places.size { expect_understudy(edit rng, sheet, places[..count]) }
}

test "an understudy is still followed if the desk that tells the versions apart goes quiet" (
  seed: u32,
) {
  var rng = random.new(seed), outline = "version=p P version=u U end"
  for choice in 0..5 {
    shared = 1 + rng.below(3)
    for version in ["p", "u"] {
      var cues = List.filled_by(shared, number => "S{choice}.{number}")
      for number in 0..1 + rng.below(2) {
        cues.insert(rng.below(cues.size + 1), "quiet{version}{choice}.{number}")
      }

      outline.add(" version={version} ")
      outline.add(cues.map(cue => "{cue}:{[2, 10, 45][rng.below(3)]}").join(" "))
    }

    outline.add(" end AFTER{choice}")
  }

  sheet = sheet_of(outline)
  heard = understudy_places(sheet)
    .filter(place => not sheet.places[place].cue.number.starts_with("quiet"))
  for count, place in heard {
    if sheet.places[place].branch is not none { continue }
    expect_understudy(edit rng, sheet, heard[..count + 1])
  }
}

// ## Nights that go wrong

// The versions share a few cues, and may differ only in their gaps.
fn draw_sheet(edit rng: random.Rng, has_own_cues: Bool) -> Sheet {
  var outline = ""
  for choice in 0..6 {
    var cues = List<Int>()
    for version in ["p u", "p u x"][rng.below(2)].words() {
      if version == "p" or has_own_cues { cues = List.filled_by(rng.below(4), _ => rng.below(3)) }
      outline.add(" version={version}")
      for cue in cues { outline.add(" C{choice}.{cue}:{[2, 10, 45][rng.below(3)]}") }
    }

    outline.add(" end AFTER{choice}")
  }

  sheet_of(outline)
}

// Goes through either version of each choice, with lost reports, strays, stops and repeats.
fn draw_night(edit rng: random.Rng, sheet: Sheet) -> Performance {
  versions = sheet.choices.map(names => names[[0, 1, 1, names.size - 1][rng.below(4)]])
  route = cues_at(sheet, way_through(sheet, versions))
  var words = List<Text>(), next = 0
  while next < route.size and words.size < 40 {
    if rng.below(12) == 0 { words.push("stop resume") }
    if rng.below(12) == 0 {
      words.push(sheet.places[rng.below(sheet.places.size)].cue.number)
    }

    words.push("{route[next]}:{[2, 10, 45][rng.below(3)]}")
    next = max(next + [1, 1, 1, 1, 1, 1, 1, 2, -2][rng.below(9)], 0)
  }

  night_of(words.join(" "))
}

test "keeping an understudy on never makes a repeat or hides one" (seed: u32) {
  var rng = random.new(seed)
  sheet = draw_sheet(edit rng, has_own_cues: true)
  night = draw_night(edit rng, sheet)
  candidates = candidates_in(sheet, night)
  tracked = track.follow(sheet, night, candidates)
  anchors = pick_versions(sheet, night, candidates, tracked).anchors
  expect anchors.last()?.pass == tracked.last()?.pass
  expect Set.of(anchors.map(anchor => anchor.firing)).size == anchors.size
  expect anchors.map(anchor => anchor.turn).is_sorted()
}

// Replaces each place by its steps from the top, which are the same in versions with the same cues.
fn without_versions(sheet: Sheet, anchors: [Anchor]) -> List<Anchor> {
  anchors.map(anchor => Anchor { ..anchor, place: Size(sheet.places[anchor.place].from_top.steps) })
}

test "if the versions only differ in their gaps, nobody is ever kept on" (seed: u32) {
  var rng = random.new(seed)
  sheet = draw_sheet(edit rng, has_own_cues: false)
  night = draw_night(edit rng, sheet)
  candidates = candidates_in(sheet, night)
  tracked = track.follow(sheet, night, candidates)
  anchors = pick_versions(sheet, night, candidates, tracked).anchors
  expect without_versions(sheet, anchors) == without_versions(sheet, tracked)
  expect not has_understudy_on(sheet, night)
}

// ## The version that matches most

// Each of three choices has two or three versions, which use up to four of its own five cues.
fn draw_overlapping_sheet(edit rng: random.Rng) -> Sheet {
  var outline = "{opening}"
  for choice in 0..3 {
    outline.add(" BEFORE{choice}")
    for version in ["p u", "p u x"][rng.below(2)].words() {
      var cues = [0, 1, 2, 3, 4]
      if rng.below(3) == 0 { rng.shuffle(edit cues) }
      outline.add(" version={version}")
      for cue in cues.filter(_ => rng.below(3) > 0).first_items(4) {
        outline.add(" C{choice}.{cue}:{[2, 10, 45][rng.below(3)]}")
      }
    }

    outline.add(" end AFTER{choice} MORE{choice}")
  }

  sheet_of(outline)
}

// Returns the cues of one way through the sheet. One of them is up to `most` cues out of turn.
fn draw_cues(edit rng: random.Rng, sheet: Sheet, most: Int) -> List<Text> {
  var cues = cues_at(sheet, draw_way(edit rng, sheet))
  from = 2 + rng.below(cues.size - 2)
  cue = cues.remove(from)
  cues.insert((from - most + rng.below(2 * most + 1)).clamp(2, cues.size), cue)
  cues
}

test "a cue that's up to six out of turn leaves nothing unmatched, whoever is on" (seed: u32) {
  var rng = random.new(seed)
  sheet = draw_overlapping_sheet(edit rng)
  cues = draw_cues(edit rng, sheet, 6)
  aligned = alignment.align(sheet, at_any_pace(edit rng, cues))
  expect review.unmatched(aligned).is_empty() and review.repeats(aligned).is_empty()
}

test "no version would match more of a choice's cues, even with a stray and a lost report" (
  seed: u32,
) {
  var rng = random.new(seed)
  sheet = draw_overlapping_sheet(edit rng)
  var cues = draw_cues(edit rng, sheet, 1)
  choice = rng.below(3)
  after = cues.find("AFTER{choice}") else panic("a cue is missing")
  cues.insert(after + 1 - rng.below(3), "C{choice}.{rng.below(5)}")
  lost = "C{rng.below(3)}.{rng.below(5)}"
  cues.retain(cue => cue != lost)

  // Two cues that are out of turn can be a repeat, and then each pass has its own version.
  aligned = alignment.align(sheet, at_any_pace(edit rng, cues))
  if not review.repeats(aligned).is_empty() { return }
  matched = aligned.in_sheet_order().filter_map(each => sheet.places[each.place].branch?.choice)
  for number, names in sheet.choices {
    for version in names {
      possible = sheet.places.count(place => {
        place.branch == Branch { choice: number, version } and cues.has(place.cue.number)
      })

      expect matched.count(each => each == number) >= possible
    }
  }
}

// ## The version whose plans are nearest

// Some of these are under a second apart, some are minutes apart, and many sums of them tie.
fn draw_length(edit rng: random.Rng) -> Text {
  ["4", "4.4", "4.5", "4.8", "10", "20", "30", "120", "210", "300"][rng.below(10)]
}

// Adds up how far each gap into one version's cues was from its plan.
fn distance_from_plans(sheet: Sheet, night: Performance, branch: Branch) -> Duration {
  times = Map.of(night.firings, firing => (firing.cue, firing.at))
  var total = 0s
  for place in sheet.places.filter(place => place.branch == branch) {
    from = times.get(sheet.places[place.follows[0]].cue) else continue
    to = times.get(place.cue) else continue
    if night.stops.any(stop => min(from, to) < stop.from < max(from, to)) { continue }
    total += (to - from - place.planned).abs()
  }

  total
}

test "the gaps don't outweigh the cues, or favor a version for having fewer to measure" {
  expect followed("A version=p B:300 C version=u B:10 end D", "A B C D") == "p p, then nothing"
  expect followed("A version=p B:9 C version=u X B Y end D", "A B D") == "p, then nothing"
  expect followed("A version=p X:0 B version=u B Y Z end D", "A B D:10.2") == "p, then nothing"
  expect followed("A version=p B:300 C version=u B:120 X end D", "A B:150 D") == "u, then nothing"
}

test "with a report lost, a tie goes to the version that there was time to play" {
  sheet = "A version=p B C:300 D:300 version=u B C D end"
  expect followed(sheet, "A B D:20") == "u u, then nothing"
  expect followed(sheet, "A B D:600") == "p p, then nothing"
}

test "the gap from a cue that came out of turn counts, even among strays from another choice" {
  twins = "version=p B:300 version=u B:5 end C D E"
  expect followed("T A {twins}", "T B:600 C D A E") == "u, then nothing"
  expect followed("T version=p A version=u X end {twins}", "T B:600 C A D X E")
    == "u p -, then nothing"
}

test "of versions with the same cues, the one whose plans are nearest is taken, or the first" (
  seed: u32,
) {
  var rng = random.new(seed), outline = "TOP", cues: List<Text> = ["TOP"]
  for choice in 0..3 {
    own = List.filled_by(1 + rng.below(4), number => "C{choice}.{number}")
    for version in 0..2 + rng.below(3) {
      outline.add(" version=v{version}")
      for cue in own { outline.add(" {cue}:{draw_length(edit rng)}") }
    }

    outline.add(" end AFTER{choice}")
    cues += own + ["AFTER{choice}"]
  }

  // The show may stop, lose a report or have two cues change places, and may still be going.
  mishap = each("none", "stop", "lost", "swapped")
  at = 1 + rng.below(cues.size - 2)
  if mishap == "stop" { cues[at] = "stop resume:100 {cues[at]}" }
  if mishap == "lost" { _ = cues.remove(at) }
  if mishap == "swapped" { cues.swap(at, at + 1) }
  cues.truncate(2 + rng.below(2 * cues.size))

  sheet = sheet_of(outline)
  night = night_of(cues.map(cue => "{cue}:{draw_length(edit rng)}").join(" "))
  aligned = alignment.align(sheet, night)
  for choice, played in routes.played_versions(sheet, aligned) {
    expect (played is not none) == cues.any(cue => cue.contains("C{choice}."))
    version = played else continue
    totals = sheet.choices[choice].map(name => distance_from_plans(sheet, night, Branch {
      choice,
      version: name,
    }))

    taken = sheet.choices[choice].find(version) else panic("there's no such version")
    expect totals[taken] == totals.min()

    // With a cue missing, a tie goes to a version that there was time to play.
    if review.skips(sheet, aligned).is_empty() { expect totals.find(totals[taken]) == taken }
  }
}
