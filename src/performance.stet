// What happened on one night, as the desks and the stage managers reported it.
import ./sheet { Cue }

// A desk's clock may be this far ahead of the server's before its times stop being believed.
const max_clock_lead = 5s

// `at` is by the desk's clock, and `heard` is when the server first got the report, by its own.
pub data Firing { cue: Cue, at: Moment, heard: Moment }

pub fn Firing.is_from_the_future(self) -> Bool { @at - @heard > max_clock_lead }

// The firings are in the order of their times.
pub data Performance { opened: Moment, firings: List<Firing> }
