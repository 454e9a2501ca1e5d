// What the stage managers read. Each line begins with a word that says what it is.
import zone
import ./alignment { Alignment, Reason }
import ./gaps { Gap, Normals }
import ./pace { Pace }
import ./performance { Firing, Performance }
import ./progress { Position }
import ./review { Slip }
import ./routes
import ./sheet { Sheet }
import ./span
import ./times { Entry, Tally }

// What stays the same while the server runs. Times are shown in `zone`.
pub data Theatre { sheet: Sheet, zone: zone.Zone }

fn Theatre.timestamp(self, moment: Moment) -> Text { @zone.format("%Y-%m-%dT%H:%M:%S%:z", moment) }

// Returns a text such as "LX 12 (The well, understudy: sunrise)".
fn Theatre.describe(self, position: Size) -> Text {
  place = @sheet.places[position]
  setting = join_present([place.scene, place.branch?.version else ""], ", ")
  details = join_present([setting, place.note], ": ")
  if details.is_empty() { "{place.cue}" } else { "{place.cue} ({details})" }
}

fn join_present(parts: [Str], separator: Str) -> Text {
  parts.filter(part => not part.is_empty()).join(separator)
}

fn Theatre.unmatched_line(self, firing: Firing, reason: Reason) -> Text {
  claim result.starts_with("unmatched ") and result.ends_with(" {firing.cue} {reason.name}")

  "unmatched {@timestamp(firing.at)} {firing.cue} {reason.name}"
}

pub fn Theatre.firings(self, performance: Performance) -> List<Text> {
  // There's one line for each firing, with its place or its reason.
  claim result.size == performance.firings.size
  claim every index, verdict in alignment.align(@sheet, performance).verdicts {
    match verdict {
      :matched(slot) =>
        result[index].starts_with("matched ") and result[index].ends_with(@describe(slot.place))
      :unmatched(reason) => result[index] == @unmatched_line(performance.firings[index], reason)
    }
  }

  var lines = List<Text>()
  for index, verdict in alignment.align(@sheet, performance).verdicts {
    firing = performance.firings[index]
    lines.push(match verdict {
      :matched(slot) => "matched {@timestamp(firing.at)} {@describe(slot.place)}"
      :unmatched(reason) => @unmatched_line(firing, reason)
    })
  }

  lines
}

pub fn Theatre.position(
  self,
  performance: Performance,
  normals: Normals,
  now: Moment,
) -> List<Text> {
  spec found = progress.position(@sheet, performance, normals, now)

  // The reply has just what was worked out.
  claim result.size == 2 + Int(found.current is not none) + 2 * Int(found.next is not none)
  claim (result[0] == "show stopped") == performance.stops.any(stop => stop.until is none)
  claim if found.current is some(latest) { result[1] == "at {@describe(latest.place)}" }
  claim if found.next is some(place) {
    result.has("next {@describe(place)}")
      and result.has("remaining {span.clock(found.finish - now)}")
  }

  claim result.last() == "finish {@timestamp(found.finish)}"

  Position { current, next, finish } = progress.position(@sheet, performance, normals, now)
  var lines = List<Text>()
  lines.push("show {status(performance.is_stopped(), current is not none, next is not none)}")
  if current is some(latest) { lines.push("at {@describe(latest.place)}") }
  if next is some(place) {
    lines.push("next {@describe(place)}")
    lines.push("remaining {span.clock(finish - now)}")
  }

  lines.push("finish {@timestamp(finish)}")
  lines
}

table status(is_stopped: Bool, has_begun: Bool, has_more: Bool) -> Str {
  true  | _     | _     => "stopped"
  false | false | _     => "waiting"
  false | true  | true  => "running"
  false | true  | false => "finished"
}

pub fn Theatre.normals(self, normals: Normals) -> List<Text> {
  normals.map(((from, to), normal) => {
    gap = "{@describe(to)} comes {span.seconds(normal.typical)} after {@sheet.places[from].cue}"
    nights = normal.nights.with_noun("night", "nights")
    match normal.tolerance {
      some(tolerance) => "steady {gap}, within {span.seconds(tolerance)}, over {nights}"
      none => "loose {gap}, over {nights}"
    }
  })
}

pub fn Theatre.night_line(self, name: Str, opened: Moment) -> Text {
  "night {name} opened {@timestamp(opened)}"
}

// ## Running times

pub fn Theatre.times(self, performance: Performance, normals: Normals, now: Moment) -> List<Text> {
  @times_of(performance, alignment.align(@sheet, performance), normals, now)
}

// `now` is none for a night that's closing.
pub fn Theatre.times_of(
  self,
  performance: Performance,
  aligned: Alignment,
  normals: Normals,
  now: Moment?,
) -> List<Text> {
  times.entries(@sheet, performance, aligned, normals, now).map(entry => @times_line(entry))
}

fn Theatre.times_line(self, entry: Entry) -> Text {
  (at, state) = state_of(entry.tally)
  time = at.map(moment => @timestamp(moment)) else "-"
  match entry.part {
    :act(name) => "act {time} {name} {state}"
    :scene(name) => "scene {time} {name} {state}"
    :show => "show {time} {state}"
  }
}

// Returns a line's time, and all that follows its name.
fn state_of(tally: Tally) -> (Moment?, Text) {
  // Gaps can be negative. A scene that adds up below 0 still counts in full in its act and show.
  expected = "expected {span.clock(max(tally.expected, 0s))}"
  if tally.is_running { return (tally.began, "running, {expected}") }
  if tally.due is not none { return (tally.due, "due, {expected}") }
  if tally.began is none { return (none, "skipped, {expected}") }
  stopped = tally.stay.stopped.map(length => ", stopped {span.clock(length)}") else ""
  (tally.began, "ran {span.clock(tally.stay.running())}, {expected}{stopped}")
}

// ## The nightly report

spec fn is_about_a_slip(line: Str) -> Bool {
  line.starts_with("late ") or line.starts_with("early ")
}

// `clocks` has each corrected desk, and how far it was ahead. The performance is already corrected.
pub fn Theatre.report(
  self,
  name: Str,
  performance: Performance,
  normals: Normals,
  clocks: [(Text, Duration)],
) -> List<Text> {
  // So the claims below are about the night's own alignment.
  claim result
    == @report_of(name, performance, alignment.align(@sheet, performance), normals, clocks)

  @report_of(name, performance, alignment.align(@sheet, performance), normals, clocks)
}

pub fn Theatre.report_of(
  self,
  name: Str,
  performance: Performance,
  aligned: Alignment,
  normals: Normals,
  clocks: [(Text, Duration)],
) -> List<Text> {
  spec paced = pace.unusual(@sheet, performance, aligned, normals)
  spec slipped = review.slips(@sheet, performance, aligned, normals, paced)
  spec listed = review.unmatched(aligned)

  claim result.size >= 2 + slipped.size + paced.size + clocks.size + listed.size
  claim result[1]
    == "firings {performance.firings.size}, with {listed.size} unmatched and {slipped.size} out of step"

  // Each cue that was out of step has its line, and no other line says that a cue was.
  claim every index, slip in slipped { result[2 + index] == @slip_line(performance, slip) }
  claim every index, line in result { is_about_a_slip(line) == (2 <= index < 2 + slipped.size) }

  // The slow and quick scenes come next.
  claim every index, scene in paced { result[2 + slipped.size + index] == @pace_line(scene) }

  // Then come the corrected desks.
  claim every index, (desk, lead) in clocks {
    result[2 + slipped.size + paced.size + index] == clock_line(desk, lead)
  }

  // It ends with a line for each unmatched firing, and no other line says that a firing was.
  claim every index, (firing, reason) in listed {
    result[result.size - listed.size + index]
      == @unmatched_line(performance.firings[firing], reason)
  }

  claim every index, line in result {
    line.starts_with("unmatched ") == (index >= result.size - listed.size)
  }

  paces = pace.unusual(@sheet, performance, aligned, normals)
  slips = review.slips(@sheet, performance, aligned, normals, paces)
  unmatched = review.unmatched(aligned)

  var lines: List<Text> = [
    @night_line(name, performance.opened),
    "firings {performance.firings.size}, with {unmatched.size} unmatched and {slips.size} out of step",
  ]
  lines.append(slips.map(slip => @slip_line(performance, slip)))
  lines.append(paces.map(each => @pace_line(each)))
  lines.append(clocks.map(((desk, lead)) => clock_line(desk, lead)))
  lines.append(@stop_lines(performance, aligned, normals))
  lines.append(@route_lines(performance, aligned))
  lines.append(
    unmatched.map(((firing, reason)) => @unmatched_line(performance.firings[firing], reason))
  )
  lines
}

// The corrections that a report is given add their own lines, and change no other.
pub proof fn clocks_only_add_lines(
  theatre: Theatre,
  name: Str,
  performance: Performance,
  aligned: Alignment,
  normals: Normals,
  clocks: [(Text, Duration)],
) {
  claim if theatre.report_of(name, performance, aligned, normals, clocks) returns corrected
      and theatre.report_of(name, performance, aligned, normals, []) returns plain
      and pace.unusual(theatre.sheet, performance, aligned, normals) returns paced
      and review.slips(theatre.sheet, performance, aligned, normals, paced) returns slipped {
    first = 2 + slipped.size + paced.size
    corrected[..first] + corrected[first + clocks.size..] == plain
  }
}

fn Theatre.slip_line(self, performance: Performance, slip: Slip) -> Text {
  claim result.starts_with(if slip.by > 0s { "late " } else { "early " })
  claim result.contains(@describe(slip.gap.to.place))

  word = if slip.by > 0s { "late" } else { "early" }
  "{word} {@gap_text(performance, slip.gap)}, usually {span.seconds(slip.gap.length - slip.by)}"
}

fn Theatre.pace_line(self, scene: Pace) -> Text {
  claim result.starts_with("slow ") or result.starts_with("quick ")

  word = if scene.percent() > 0.0 { "slow" } else { "quick" }
  "{word} {@timestamp(scene.began)} {scene.name} by {scene.percent().abs().round()}%"
}

fn clock_line(desk: Str, lead: Duration) -> Text {
  claim result.starts_with("clock ")

  "clock {desk} {if lead > 0s { "ahead" } else { "behind" }} {span.seconds(lead.abs())}"
}

spec fn blame_no_firing(lines: [Text]) -> Bool {
  every line in lines {
    not is_about_a_slip(line) and not line.starts_with("unmatched ")
  }
}

// Lists the stops, and then the gaps that look like stops.
fn Theatre.stop_lines(
  self,
  performance: Performance,
  aligned: Alignment,
  normals: Normals,
) -> List<Text> {
  claim blame_no_firing(result)

  var lines = List<Text>()
  for stop in performance.stops.sorted_by(stop => stop.from) {
    length = stop.until.map(until => "for {span.clock(until - stop.from)}") else "and not resumed"
    lines.push("stopped {@timestamp(stop.from)} {length}")
  }

  for gap in gaps.measure(@sheet, performance, aligned) {
    if gap.is_hold(@sheet, normals) { lines.push("held {@gap_text(performance, gap)}") }
  }

  lines
}

fn Theatre.gap_text(self, performance: Performance, gap: Gap) -> Text {
  at = @timestamp(performance.firings[gap.to.firing].at)
  "{at} {@describe(gap.to.place)} came {span.seconds(gap.length)} after {@sheet.places[gap.from.place].cue}"
}

// Says which way the show went through the sheet.
fn Theatre.route_lines(self, performance: Performance, aligned: Alignment) -> List<Text> {
  claim blame_no_firing(result)

  var lines = List<Text>()
  for choice, played in routes.played_versions(@sheet, aligned) {
    invariant blame_no_firing(lines)

    usual = @sheet.choices[choice][0]
    if played is some(version) and version != usual {
      lines.push("version {version} in place of {usual}, at choice {choice + 1}")
    }
  }

  for (from, to) in review.repeats(aligned) {
    at = @timestamp(performance.firings[to.firing].at)
    lines.push("repeated {at} from {@describe(to.place)}, after {@sheet.places[from.place].cue}")
  }

  for run in review.skips(@sheet, aligned) {
    rest = if run.size > 1 {
      " through {@describe(run[run.size - 1])}, {run.size} cues"
    } else {
      ""
    }

    lines.push("skipped {@describe(run[0])}{rest}")
  }

  if progress.current(@sheet, aligned) is some(latest) {
    lines.push("reached {@describe(latest.place)}")
  }

  lines
}
