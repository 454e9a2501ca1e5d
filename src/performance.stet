// What happened on one night, as the desks and the stage managers reported it.
import ./sheet { Cue }

// A desk's clock may be this far ahead of the server's before its times stop being believed.
const max_clock_lead = 5s

// `at` is by the desk's clock, with any correction. `heard` is when the server first got the
// report, by its own.
pub data Firing { cue: Cue, at: Moment, heard: Moment }

pub fn Firing.is_from_the_future(self) -> Bool { @at - @heard > max_clock_lead }

// A show stop. `until` is none while the show is still stopped.
pub data Stop { from: Moment, until: Moment? }

// Whether the show was stopped at any time between two moments. The show counts as running at the
// very moments that a stop begins and ends.
pub fn Stop.interrupts(self, first: Moment, last: Moment) -> Bool {
  @from < last and not (@until is some(until) and until <= first)
}

pub fn Stop.overlaps(self, other: Stop) -> Bool {
  match other.until {
    some(until) => @interrupts(other.from, until)
    none => not (@until is some(until) and until <= other.from)
  }
}

// The firings are in the order of their times. No two stops overlap.
pub data Performance { opened: Moment, firings: List<Firing>, stops: List<Stop> }

pub fn Performance.was_stopped_between(self, first: Moment, last: Moment) -> Bool {
  @stops.any(stop => stop.interrupts(first, last))
}

// Each stop is wholly before both moments, or wholly after both.
pub spec fn Performance.lost_no_time(self, one: Moment, other: Moment) -> Bool {
  every stop in @stops {
    (one <= stop.from and other <= stop.from)
      or (stop.until is some(until) and until <= one and until <= other)
  }
}

// It came after the opening and outside every stop, from a desk whose clock can be believed.
pub spec fn Performance.is_in_show(self, firing: Firing) -> Bool {
  firing.at >= @opened and firing.at - firing.heard <= 5s and @lost_no_time(firing.at, firing.at)
}

// Some two firings were this far apart, with no part of a stop between them.
pub spec fn Performance.ran_for(self, length: Duration) -> Bool {
  any one in @firings {
    any other in @firings {
      length == other.at - one.at and @lost_no_time(one.at, other.at)
    }
  }
}

pub fn Performance.is_stopped(self) -> Bool { @stops.any(stop => stop.until is none) }

// Adds up the stops that began at or after `since`.
pub fn Performance.time_lost(self, since: Moment, now: Moment) -> Duration {
  var lost = 0s
  for stop in @stops {
    if stop.from >= since { lost += (stop.until else now) - stop.from }
  }

  lost
}

// Adds up the time between two moments that the show was stopped. Returns none if it never was.
pub fn Performance.time_stopped(self, first: Moment, last: Moment) -> Duration? {
  var stopped: Duration? = none
  for stop in @stops {
    if stop.interrupts(first, last) {
      stopped = (stopped else 0s) + (min(stop.until else last, last) - max(stop.from, first))
    }
  }

  stopped
}
