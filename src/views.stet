// What the stage managers read. Each line begins with a word that says what it is.
import zone
import ./alignment
import ./forecast
import ./gaps { Normals }
import ./performance { Performance }
import ./progress
import ./sheet { Sheet }
import ./span

// What stays the same while the server runs. Times are shown in `zone`.
pub data Theatre { sheet: Sheet, zone: zone.Zone }

fn Theatre.timestamp(self, moment: Moment) -> Text { @zone.format("%Y-%m-%dT%H:%M:%S%:z", moment) }

// Returns a text such as "LX 12 (The well, understudy: sunrise)".
fn Theatre.describe(self, position: Size) -> Text {
  place = @sheet.places[position]
  setting = join_present([place.scene, place.branch?.version else ""], ", ")
  details = join_present([setting, place.note], ": ")
  if details.is_empty() { "{place.cue}" } else { "{place.cue} ({details})" }
}

fn join_present(parts: [Str], separator: Str) -> Text {
  parts.filter(part => not part.is_empty()).join(separator)
}

pub fn Theatre.firings(self, performance: Performance) -> List<Text> {
  var lines = List<Text>()
  for index, verdict in alignment.align(@sheet, performance).verdicts {
    firing = performance.firings[index]
    lines.push(match verdict {
      :matched(slot) => "matched {@timestamp(firing.at)} {@describe(slot.place)}"
      :unmatched(reason) => "unmatched {@timestamp(firing.at)} {firing.cue} {reason.name}"
    })
  }

  lines
}

pub fn Theatre.position(
  self,
  performance: Performance,
  normals: Normals,
  now: Moment,
) -> List<Text> {
  aligned = alignment.align(@sheet, performance)
  current = progress.current(@sheet, aligned)
  rest = progress.route(@sheet, aligned).filter(place => place >= (current?.place else 0))
  next = rest.first_where(place => place != current?.place)
  since = current.map(latest => performance.firings[latest.firing].at)
  finish = forecast.finish(@sheet, normals, performance, rest, since, now)

  var lines = List<Text>()
  lines.push("show {status(performance.is_stopped(), current is not none, next is not none)}")
  if current is some(latest) { lines.push("at {@describe(latest.place)}") }
  if next is some(place) {
    lines.push("next {@describe(place)}")
    lines.push("remaining {span.clock(finish - now)}")
  }

  lines.push("finish {@timestamp(finish)}")
  lines
}

table status(is_stopped: Bool, has_begun: Bool, has_more: Bool) -> Str {
  true  | _     | _     => "stopped"
  false | false | _     => "waiting"
  false | true  | true  => "running"
  false | true  | false => "finished"
}

pub fn Theatre.normals(self, normals: Normals) -> List<Text> {
  normals.map(((from, to), normal) => {
    gap = "{@describe(to)} comes {span.seconds(normal.typical)} after {@sheet.places[from].cue}"
    nights = normal.nights.with_noun("night", "nights")
    match normal.tolerance {
      some(tolerance) => "steady {gap}, within {span.seconds(tolerance)}, over {nights}"
      none => "loose {gap}, over {nights}"
    }
  })
}
