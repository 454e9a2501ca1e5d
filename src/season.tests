// Plays a made-up run of a full-size musical, in which the truth about every firing is known.
import random
import ./alignment
import ./history { History }
import ./pace
import ./performance { Firing, Performance, Stop }
import ./review
import ./samples { second }
import ./sheet { Sheet }
import ./sheet_file

const cue_count = 400

// Each scene has twenty cues. The first half is a song, and the rest is dialogue.
fn is_in_song(place: Size) -> Bool { place % 20 < 10 }

// Every fifth cue is called with the one before it, and the same doorbell rings in every scene.
fn musical() -> Sheet {
  lines = List.filled_by(cue_count, place => match place % 20 {
    13 => "SQ doorbell 15"
    4 | 9 | 14 => "SQ {place} 0"
    19 => "FLY {place} 0"
    else => "LX {place} {5 + place * 7 % 30}"
  })

  sheet_file.parse(lines.join("\n")) catch e { panic("{e}") }
}

// Returns a roughly normal error, whose standard deviation is a third of `limit`.
fn error_within(edit rng: random.Rng, limit: Duration) -> Duration {
  limit * (rng.below(1_001) + rng.below(1_001) + rng.below(1_001) - 1_500) / 1_500
}

// `places` has each firing's true place. One cue in a song, `late`, fired three seconds late.
data Night { performance: Performance, places: List<Size>, late: Size }

// Besides the late cue, each night has a slow scene, a cut scene, and a stop after which the show
// goes back. One report in a hundred never arrives.
fn play(sheet: Sheet, edit rng: random.Rng) -> Night {
  slow_scene = rng.below(5)
  cut_scene = 5 + rng.below(4)
  stop_before = 200 + rng.below(90)
  late = Size(300 + 20 * rng.below(5) + [1, 2, 6, 7][rng.below(4)])

  var fired = List<(Moment, Size)>(), stops = List<Stop>(), beat = second(60), place: Size = 0
  while place < cue_count {
    if place / 20 == cut_scene { place += 20 }
    if place == stop_before and stops.is_empty() {
      stops.push(Stop { from: beat + 2s, until: beat + 7m })
      beat += 7m + 2s
      place -= 7
    }

    planned = sheet.places[place].planned
    beat += planned
    if not is_in_song(place) {
      beat += error_within(edit rng, planned / 2)
        + if place / 20 == slow_scene { planned } else { 0s }
    }

    at = beat + error_within(edit rng, 300ms) + if place == late { 3s } else { 0s }
    if rng.below(100) > 0 or (place - late).abs() <= 1 { fired.push((at, place)) }
    place += 1
  }

  fired.sort_by(((at, _)) => at)
  firings = fired.map(((at, index)) => Firing { cue: sheet.places[index].cue, at, heard: at })
  Night {
    performance: Performance { opened: second(0), firings, stops },
    places: fired.map(((_, index)) => index),
    late,
  }
}

test "over a month, every firing is placed, each late cue is found and few others are listed" {
  sheet = musical()
  var rng = random.new(each(1, 2, 3)), history = History.new(), false_alarms = 0
  for number in 0..30 {
    Night { performance, places, late } = play(sheet, edit rng)
    aligned = alignment.align(sheet, performance)
    for index, verdict in aligned.verdicts {
      expect verdict is :matched(slot) and slot.place == places[index]
    }

    normals = history.normals(sheet)
    paces = pace.unusual(sheet, performance, aligned, normals)
    slips = review.slips(sheet, performance, aligned, normals, paces)
    listed = slips.map(slip => slip.gap.to.place)
    if number >= 10 { expect listed.has(late) }
    false_alarms += listed.count(place => place != late)
    history.learn(sheet, performance, number)
  }

  expect false_alarms < 30  // Fewer than one a night, from dialogue that happened to look steady.
}
