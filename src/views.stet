// What the stage managers read. Each line begins with a word that says what it is.
import zone
import ./alignment { Alignment, Reason }
import ./forecast
import ./gaps { Gap, Normals }
import ./performance { Firing, Performance }
import ./progress
import ./review
import ./sheet { Sheet }
import ./span

// What stays the same while the server runs. Times are shown in `zone`.
pub data Theatre { sheet: Sheet, zone: zone.Zone }

fn Theatre.timestamp(self, moment: Moment) -> Text { @zone.format("%Y-%m-%dT%H:%M:%S%:z", moment) }

// Returns a text such as "LX 12 (The well, understudy: sunrise)".
fn Theatre.describe(self, position: Size) -> Text {
  place = @sheet.places[position]
  setting = join_present([place.scene, place.branch?.version else ""], ", ")
  details = join_present([setting, place.note], ": ")
  if details.is_empty() { "{place.cue}" } else { "{place.cue} ({details})" }
}

fn join_present(parts: [Str], separator: Str) -> Text {
  parts.filter(part => not part.is_empty()).join(separator)
}

fn Theatre.unmatched_line(self, firing: Firing, reason: Reason) -> Text {
  "unmatched {@timestamp(firing.at)} {firing.cue} {reason.name}"
}

pub fn Theatre.firings(self, performance: Performance) -> List<Text> {
  var lines = List<Text>()
  for index, verdict in alignment.align(@sheet, performance).verdicts {
    firing = performance.firings[index]
    lines.push(match verdict {
      :matched(slot) => "matched {@timestamp(firing.at)} {@describe(slot.place)}"
      :unmatched(reason) => @unmatched_line(firing, reason)
    })
  }

  lines
}

pub fn Theatre.position(
  self,
  performance: Performance,
  normals: Normals,
  now: Moment,
) -> List<Text> {
  aligned = alignment.align(@sheet, performance)
  current = progress.current(@sheet, aligned)
  rest = progress.route(@sheet, aligned).filter(place => place >= (current?.place else 0))
  next = rest.first_where(place => place != current?.place)
  since = current.map(latest => performance.firings[latest.firing].at)
  finish = forecast.finish(@sheet, normals, performance, rest, since, now)

  var lines = List<Text>()
  lines.push("show {status(performance.is_stopped(), current is not none, next is not none)}")
  if current is some(latest) { lines.push("at {@describe(latest.place)}") }
  if next is some(place) {
    lines.push("next {@describe(place)}")
    lines.push("remaining {span.clock(finish - now)}")
  }

  lines.push("finish {@timestamp(finish)}")
  lines
}

table status(is_stopped: Bool, has_begun: Bool, has_more: Bool) -> Str {
  true  | _     | _     => "stopped"
  false | false | _     => "waiting"
  false | true  | true  => "running"
  false | true  | false => "finished"
}

pub fn Theatre.normals(self, normals: Normals) -> List<Text> {
  normals.map(((from, to), normal) => {
    gap = "{@describe(to)} comes {span.seconds(normal.typical)} after {@sheet.places[from].cue}"
    nights = normal.nights.with_noun("night", "nights")
    match normal.tolerance {
      some(tolerance) => "steady {gap}, within {span.seconds(tolerance)}, over {nights}"
      none => "loose {gap}, over {nights}"
    }
  })
}

pub fn Theatre.night_line(self, name: Str, opened: Moment) -> Text {
  "night {name} opened {@timestamp(opened)}"
}

// ## The nightly report

pub fn Theatre.report(self, name: Str, performance: Performance, normals: Normals) -> List<Text> {
  aligned = alignment.align(@sheet, performance)
  slips = review.slips(@sheet, performance, aligned, normals)
  unmatched = review.unmatched(aligned)

  var lines: List<Text> = [
    @night_line(name, performance.opened),
    "firings {performance.firings.size}, with {unmatched.size} unmatched and {slips.size} out of step",
  ]
  for slip in slips {
    word = if slip.by > 0s { "late" } else { "early" }
    lines.push(
      "{word} {@gap_text(performance, slip.gap)}, usually {span.seconds(slip.gap.length - slip.by)}"
    )
  }

  for stop in performance.stops.sorted_by(stop => stop.from) {
    length = stop.until.map(until => "for {span.clock(until - stop.from)}") else "and not resumed"
    lines.push("stopped {@timestamp(stop.from)} {length}")
  }

  for gap in gaps.measure(@sheet, performance, aligned) {
    if gap.is_hold(@sheet, normals) { lines.push("held {@gap_text(performance, gap)}") }
  }

  lines.append(@route_lines(performance, aligned))
  for (firing, reason) in unmatched {
    lines.push(@unmatched_line(performance.firings[firing], reason))
  }

  lines
}

fn Theatre.gap_text(self, performance: Performance, gap: Gap) -> Text {
  at = @timestamp(performance.firings[gap.to.firing].at)
  "{at} {@describe(gap.to.place)} came {span.seconds(gap.length)} after {@sheet.places[gap.from.place].cue}"
}

// Says which way the show went through the sheet.
fn Theatre.route_lines(self, performance: Performance, aligned: Alignment) -> List<Text> {
  var lines = List<Text>()
  for choice, played in progress.played_versions(@sheet, aligned) {
    usual = @sheet.choices[choice][0]
    if played is some(version) and version != usual {
      lines.push("version {version} in place of {usual}, at choice {choice + 1}")
    }
  }

  for (from, to) in review.repeats(aligned) {
    at = @timestamp(performance.firings[to.firing].at)
    lines.push("repeated {at} from {@describe(to.place)}, after {@sheet.places[from.place].cue}")
  }

  for run in review.skips(@sheet, aligned) {
    rest = if run.size > 1 {
      " through {@describe(run[run.size - 1])}, {run.size} cues"
    } else {
      ""
    }

    lines.push("skipped {@describe(run[0])}{rest}")
  }

  if progress.current(@sheet, aligned) is some(latest) {
    lines.push("reached {@describe(latest.place)}")
  }

  lines
}
