import random
import zone
import ./samples { second, sheet_of }
import ./sheet_file

fn theatre() -> Theatre { Theatre { sheet: sheet_of("A"), zone: zone.Zone.new_utc() } }

fn cue(desk: Word, number: Word) -> Cue { Cue { desk, number } }

fn opened_state() -> State {
  var state = State {}
  state.open_night("friday", second(0), second(0))
  state
}

test "one night is open at a time, and a name is used once" {
  var state = opened_state()
  expect state.open_night("saturday", second(1), second(1)) fails :still_open
  state.close_night(theatre())
  expect state.close_night(theatre()) fails :no_night
  expect state.open_night("friday", second(1), second(1)) fails :name_taken
}

test "a night starts without the firings of the one before" {
  var state = opened_state()
  expect state.add_firing(cue("LX", "1"), second(1), second(1)) == :saved
  state.close_night(theatre())
  expect state.add_firing(cue("LX", "2"), second(2), second(2)) == :no_night
  state.open_night("saturday", second(3), second(3))
  expect state.performance(theatre().sheet).firings.is_empty()
}

type Few = Int where 0 <= it <= 2

test "neither the order of reports nor their repeats change the night" (
  reports: List<(Few, Few, Few)>,
) {
  var once = opened_state(), jumbled = opened_state()
  for (desk, number, at) in Set.of(reports) {
    _ = once.add_firing(cue("D{desk}", "{number}"), second(at), second(9))
  }

  for (desk, number, at) in reports.reversed() + reports {
    expect jumbled.add_firing(cue("D{desk}", "{number}"), second(at), second(9)) == :saved
  }

  firings = once.performance(theatre().sheet).firings
  expect firings == jumbled.performance(theatre().sheet).firings
  expect firings.size == Set.of(reports).size and firings.map(firing => firing.at).is_sorted()
}

type Fields = (Few, Few, Few)
type Step = send(Fields) | send_all_again | open_or_close | forget(Few)

test "a report counts once until the night after its own has closed, or its own is forgotten" (
  steps: List<Step>,
) {
  var state = State {}, is_open = false, closed = 0, forgotten = Set<Int>()
  var counted_in = Map<Fields, Int>()  // the latest night that each report counted in
  for step in steps {
    var reports = List<Fields>()
    match step {
      :send(report) => reports.push(report)
      :send_all_again => reports = counted_in.keys()
      :open_or_close if is_open => {
        state.close_night(theatre())
        (is_open, closed) = (false, closed + 1)
      }
      :open_or_close => {
        state.open_night("night-{closed}", second(0), second(9))
        is_open = true
      }
      :forget(ago) => {
        if ago >= closed { continue }
        state.forget_night("night-{closed - 1 - ago}")
        forgotten.add(closed - 1 - ago)
      }
    }

    for report in reports {
      has_counted =
        counted_in.get(report) is some(night) and night >= closed - 1 and not forgotten.has(night)
      (desk, number, at) = report
      receipt = state.add_firing(cue("D{desk}", "{number}"), second(at), second(9))
      expect receipt == if has_counted or is_open { :saved } else { :no_night }
      if is_open and not has_counted { counted_in[report] = closed }
    }

    if is_open {
      expect state.performance(theatre().sheet).firings.size
        == counted_in.count((_, night) => night == closed)
    }
  }
}

test "a shared cue in a tie goes by the use that's nearest in time, and not in lines" {
  var state = opened_state()
  show = Theatre { ..theatre(), sheet: sheet_of("A FLASH B:2 C:0.2 FLASH:0.1") }
  for (number, at) in [("A", 0), ("FLASH", 10), ("B", 12), ("C", 12), ("FLASH", 12)] {
    expect state.add_firing(cue("LX", number), second(at), second(at)) == :saved
  }

  expect state.performance(show.sheet).firings.map(firing => firing.cue.number)
    == ["A", "FLASH", "B", "C", "FLASH"]
}

// The names are in no order. A flash may come anywhere, but never twice in one second.
fn draw_quick_sheet(edit rng: random.Rng) -> Text {
  var numbers = List.filled_by(30, number => number), outline = "TOP"
  rng.shuffle(edit numbers)
  for number in numbers {
    outline.add(" {number}:{["0", "0.1", "0.2", "0.2", "0.5", "10"][rng.below(6)]}")
    if rng.below(8) == 0 { outline.add(" FLASH:0.1 AFTER{number}:2") }
  }

  outline
}

test "a night that goes by the book is read that way, however coarse its desks' clocks" (
  seed: u32,
) {
  var rng = random.new(seed), state = opened_state(), elapsed = 0s
  show = Theatre { ..theatre(), sheet: sheet_of(draw_quick_sheet(edit rng)) }
  tick = each(1, 100, 1_000)
  for place in show.sheet.places {
    elapsed += place.planned
    at = second(0) + 1ms * (elapsed.ms() / tick * tick)
    expect state.add_firing(place.cue, at, at) == :saved
  }

  expect state.report_so_far(show)[1..] == [
    "firings {show.sheet.places.size}, with 0 unmatched and 0 out of step",
    "reached {show.sheet.places[show.sheet.places.size - 1].cue}",
  ]
}

test "a desk that chatters leaves room for the others, until the night is full" {
  var state = opened_state()
  for desk in ["LX", "SQ"] {
    for n in 0..10_000 {
      expect state.add_firing(cue(desk, "1"), second(n), second(n)) == :saved
    }

    expect state.add_firing(cue(desk, "2"), second(0), second(0)) == :full
  }

  expect state.add_firing(cue("FLY", "1"), second(0), second(0)) == :full
  expect state.add_firing(cue("LX", "1"), second(0), second(0)) == :saved
}

test "a stop has to lie between the opening and now" {
  var state = opened_state()
  expect state.stop_show(Stop { from: second(-1), until: none }, second(9)) fails :too_early
  expect state.stop_show(Stop { from: second(5), until: second(4) }, second(9)) fails :too_early
  expect state.stop_show(Stop { from: second(10), until: none }, second(9)) fails :future
  expect state.stop_show(Stop { from: second(5), until: second(10) }, second(9)) fails :future
  expect state.resume_show(second(6), second(9)) fails :running

  state.stop_show(Stop { from: second(5), until: none }, second(9))
  expect state.resume_show(second(4), second(9)) fails :too_early
  expect state.resume_show(second(10), second(9)) fails :future
  state.resume_show(second(9), second(9))
  expect state.performance(theatre().sheet).stops == [Stop { from: second(5), until: second(9) }]
}

test "a forgotten stop can be added later, unless it overlaps another" {
  var state = opened_state()
  state.stop_show(Stop { from: second(5), until: none }, second(9))
  expect state.stop_show(
    Stop { from: second(each(1, 5, 7)), until: none },
    second(9),
  ) fails :stopped
  expect state.stop_show(Stop { from: second(4), until: second(6) }, second(9)) fails :stopped
  state.stop_show(Stop { from: second(3), until: second(5) }, second(9))

  state.resume_show(second(7), second(9))
  expect state.stop_show(Stop { from: second(6), until: none }, second(9)) fails :stopped
  state.stop_show(Stop { from: second(7), until: none }, second(9))
  expect state.performance(theatre().sheet).stops.size == 3
}

test "a night holds a hundred stops" {
  var state = opened_state()
  for n in 0..100 {
    state.stop_show(Stop { from: second(n), until: second(n + 1) }, second(200))
  }

  expect state.stop_show(Stop { from: second(200), until: none }, second(200)) fails :full
}

test "a night can't be closed while the show is stopped" {
  var state = opened_state()
  state.stop_show(Stop { from: second(5), until: none }, second(9))
  expect state.close_night(theatre()) fails :still_stopped
  state.resume_show(second(7), second(9))
  state.close_night(theatre())
}

test "a night that was closed before times were kept has just its report" {
  var state = State {}
  state.reports.insert("thursday", Report { lines: ["night thursday"] })
  expect state.times(theatre(), "thursday", second(9)) fails :no_times
  expect state.report(theatre(), "thursday") == ["night thursday"]
}

// ## A desk's clock

test "a correction is refused for no night, then for an unknown desk, then for being too far" {
  var state = State {}
  too_far = each(24h + 1ms, -24h - 1ms)
  expect state.correct_clock(theatre().sheet, "FLY", too_far) fails :no_night
  state = opened_state()
  expect state.correct_clock(theatre().sheet, each("FLY", "lx"), too_far) fails :unknown_desk
  expect state.correct_clock(theatre().sheet, "LX", too_far) fails :too_far
  state.correct_clock(theatre().sheet, "LX", each(24h, -24h, 0s))
}

test "a report that's sent again is known by the desk's own time, whatever the correction" {
  var state = opened_state()
  expect state.add_firing(cue("LX", "A"), second(8), second(10)) == :saved
  state.correct_clock(theatre().sheet, "LX", -2s)
  for at in [8, 10] {
    expect state.add_firing(cue("LX", "A"), second(at), second(12)) == :saved
  }

  expect state.performance(theatre().sheet).firings.map(firing => firing.at)
    == [second(10), second(12)]

  state.close_night(theatre())
  expect state.add_firing(cue("LX", "A"), second(8), second(20)) == :saved
  expect state.add_firing(cue("LX", "A"), second(12), second(20)) == :no_night
}

const desks: List<Word> = ["FLY", "LX", "SQ"]

// Has calls across the desks, and cues that are used at several places.
fn draw_shared_sheet(edit rng: random.Rng) -> Sheet {
  lines = List.filled_by(15, place => {
    desk = desks[if place < 3 { place } else { rng.below(3) }]
    "{desk} {rng.below(8)} {[0, 0, 1, 10, 10][rng.below(5)]}"
  })

  sheet_file.parse(lines.join("\n")) catch e { panic("{e}") }
}

// Returns each firing at its true time, in whole seconds so that many are tied. Some come before
// the opening, and some before the server's clock has got there.
fn draw_firings(edit rng: random.Rng, sheet: Sheet, opened: Moment) -> List<Firing> {
  var firings = List<Firing>(), beat = opened
  for place in sheet.places {
    beat += place.planned
    at = beat + 1s * [0, 0, 0, 0, 0, 0, -1, 2][rng.below(8)]
    heard = at + 1s * [0, 0, 0, 0, 0, 30, -5, -6][rng.below(8)]
    for _ in 0..[1, 1, 1, 1, 2, 0][rng.below(6)] {
      firings.push(Firing { cue: place.cue, at, heard })
    }
  }

  rng.shuffle(edit firings)
  firings
}

// Returns all that a manager can read of the night, apart from its `clock` lines.
fn State.replies(self, show: Theatre, name: Word, now: Moment) -> List<Text> {
  normals = @history.normals(show.sheet)
  var lines = @report(show, name).filter(line => not line.starts_with("clock "))
    + @times(show, name, now)
    + show.normals(normals)
  if @tonight is not none {
    lines += show.firings(@performance(show.sheet))
    lines += show.position(@performance(show.sheet), normals, now)
  }

  lines
}

test "a run of corrected nights reads and is learned from as if every clock had been right" (
  seed: u32,
) {
  var rng = random.new(seed), right = State {}, wrong = State {}
  show = Theatre { ..theatre(), sheet: draw_shared_sheet(edit rng) }
  for night in 0..7 {
    name: Word = "night-{night}"
    opened = second(0) + 100h * night
    now = opened + 100s
    right.open_night(name, opened, now)
    wrong.open_night(name, opened, now)
    if rng.below(3) == 0 {
      stop = Stop { from: opened + 1s * rng.below(30), until: opened + 31s }
      right.stop_show(stop, now)
      wrong.stop_show(stop, now)
    }

    // A desk whose clock is right tonight is never corrected, whatever it was last night.
    leads = Map.of(desks, desk => (desk, [0s, 0s, 1s, -2s, 250ms, 1h, -24h][rng.below(7)]))
    firings = draw_firings(edit rng, show.sheet, opened)
    corrected_at = rng.below(firings.size + 1)
    for index in 0..=firings.size {
      for desk, lead in leads {
        if lead != 0s and index <= corrected_at {
          wrong.correct_clock(show.sheet, desk, if index == corrected_at { lead } else { -lead })
        }
      }

      Firing { cue: fired, at, heard } = firings.get(index) else break
      expect right.add_firing(fired, at, heard) == :saved
      expect wrong.add_firing(fired, at + leads[fired.desk], heard) == :saved
    }

    expect wrong.replies(show, name, now) == right.replies(show, name, now)
    right.close_night(show)
    wrong.close_night(show)
    expect wrong.replies(show, name, now) == right.replies(show, name, now)
  }
}

// ## The rules
//
// No command breaks one, so only these tests would notice if a rule were weakened.

// Returns whether the rules allow an edit, on a night with one firing and one stop that's over. An
// earlier night has been closed.
fn is_allowed(make_edit: fn(edit State)) -> Bool {
  var before = opened_state()
  before.close_night(theatre()) catch e { panic("{e}") }
  before.tonight = OpenNight {
    name: "saturday",
    opened: second(0),
    stops: [Stop { from: second(2), until: second(3) }],
  }

  _ = before.add_firing(cue("LX", "A"), second(1), second(1))

  var after = copy before, tx = saved_state.fake_tx("", second(9))
  make_edit(edit after)
  saved_state.run_rules(before, after, edit tx)
  tx.broken_rule is none
}

fn State.edit_night(edit self, make_edit: fn(edit OpenNight)) {
  if edit @tonight is some(night) { make_edit(edit night) }
}

test "a firing can't be removed or edited during its night" {
  expect is_allowed(state => _ = state.add_firing(cue("LX", "B"), second(4), second(4)))
  expect not is_allowed(state => state.firings.clear())
  expect not is_allowed(state => {
    state.firings.put(("LX", second(1), "A"), Arrival { heard: second(2) })
  })
}

test "a night can't end without a report, or leave its firings behind" {
  for (has_report, clears) in [(true, true), (true, false), (false, true)] {
    is_ended = is_allowed(state => {
      state.tonight = none
      if has_report { state.reports.put("saturday", Report { lines: [] }) }
      if clears { state.firings.clear() }
    })

    expect is_ended == (has_report and clears)
  }
}

test "a night can't leave a correction behind" {
  clears = each(true, false)
  is_ended = is_allowed(state => {
    state.close_night(theatre()) catch e { panic("{e}") }
    if not clears { state.corrections.put("LX", Correction { lead: 2s }) }
  })

  expect is_ended == clears
}

test "a night can't be swapped for another, or have a stop taken back" {
  expect not is_allowed(state => state.edit_night(night => night.name = "sunday"))
  expect not is_allowed(state => state.edit_night(night => night.opened = second(2)))
  expect not is_allowed(state => state.edit_night(night => night.stops.clear()))
  expect not is_allowed(state => state.edit_night(night => night.stops[0].from = second(3)))
  expect not is_allowed(state => state.edit_night(night => night.stops[0].until = second(2)))
}

test "a closed night's report can't be removed or edited" {
  expect not is_allowed(state => state.reports.remove("friday"))
  expect not is_allowed(state => state.reports.put("friday", Report { lines: [] }))
}

test "a closed night's times can't be removed or edited" {
  expect not is_allowed(state => _ = state.reports.update("friday", report => report.times = none))
  expect not is_allowed(state => _ = state.reports.update("friday", report => report.times = []))
}
