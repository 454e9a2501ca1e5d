// The commands that a stage manager can send. README.md describes each one.
import time
import ./sheet { Word }
import ./span

// A stage manager has other things to do when a show stops, so a time can be given afterward.
pub type When = ago(Duration) | at(Moment)

pub type Query = position | firings | normals | nights | report(Word?) | times(Word?)

pub type Change =
  | open(Word, When)
  | stop(When, When?)
  | resume(When)
  | clock(Word, Duration)  // how far the desk is ahead, which is negative if it's behind
  | close
  | forget(Word)

pub type Command = query(Query) | change(Change)

pub fn When.moment(self, now: Moment) -> Moment {
  match self {
    :ago(length) => now - length
    :at(moment) => moment
  }
}

const right_now = When.ago(0s)

fn parse_when(word: Str) -> When? {
  if word.strip_prefix("-") is some(length) { return :ago(try span.parse(length)) }
  :at(try time.parse(word))
}

pub fn parse(line: [u8]) -> Command? {
  match (try line.utf8()).words().list() {
    ["OPEN", name] => :change(:open(try Word.of(name), right_now))
    ["OPEN", name, at] => :change(:open(try Word.of(name), try parse_when(at)))
    ["STOP"] => :change(:stop(right_now, none))
    ["STOP", from] => :change(:stop(try parse_when(from), none))
    ["STOP", from, until] => :change(:stop(try parse_when(from), try parse_when(until)))
    ["RESUME"] => :change(:resume(right_now))
    ["RESUME", at] => :change(:resume(try parse_when(at)))
    ["CLOCK", desk, "ahead", length] => :change(:clock(try Word.of(desk), try span.parse(length)))
    ["CLOCK", desk, "behind", length] =>
      :change(:clock(try Word.of(desk), -(try span.parse(length))))
    ["CLOSE"] => :change(:close)
    ["FORGET", name] => :change(:forget(try Word.of(name)))
    ["NORMALS"] => :query(:normals)
    ["NIGHTS"] => :query(:nights)
    ["REPORT"] => :query(:report(none))
    ["REPORT", name] => :query(:report(try Word.of(name)))
    ["TIMES"] => :query(:times(none))
    ["TIMES", name] => :query(:times(try Word.of(name)))
    ["WHERE"] => :query(:position)
    ["FIRINGS"] => :query(:firings)
    else => none
  }
}

expect parse("STOP -1:30") == :change(:stop(:ago(90s), none))
expect parse("RESUME 1970-01-01T01:00:00+01:00") == :change(:resume(:at(Moment.epoch())))
expect ["", "OPEN", "STOP soon", "STOP -2 soon", "CLOSE now"].all(line => parse(line) is none)
expect parse("CLOCK SQ ahead 1:00:00") == :change(:clock("SQ", 1h))
expect parse("CLOCK SQ behind 0.25") == :change(:clock("SQ", -250ms))
expect ["SQ 2", "SQ ahead", "SQ fast 2", "SQ ahead +2"].all(rest => parse("CLOCK {rest}") is none)
