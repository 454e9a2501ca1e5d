// The saved data, and the changes that can be made to it.
import server/saved_state
import server/store
import ./alignment
import ./history { History }
import ./performance { Firing, Performance, Stop }
import ./sheet { Cue, Sheet, Word }
import ./ties
import ./views { Theatre }

const max_nights = 50_000

// These are for one night. A desk that chatters can't use up the others' room.
const max_firings = 20_000
const max_firings_per_desk = 10_000
const max_stops = 100

const max_correction = 24h

// Why a stage manager's command wasn't carried out.
pub table Refusal | message: Str {
  name_taken      | "there's already a night with that name"
  still_open      | "close the open night first"
  still_stopped   | "say when the show resumed first, or send RESUME if it never did"
  no_night        | "no night is open"
  unknown_night   | "no closed night has that name"
  unknown_desk    | "the sheet has no cue for that desk"
  too_far         | "a clock can be corrected by at most 24 hours"
  no_times        | "that night was closed before running times were kept"
  stopped         | "the show was already stopped for some of that time"
  running         | "the show isn't stopped"
  future          | "that time hasn't come yet"
  too_early       | "that time is before the night opened, or before the stop began"
  busy            | "try again later"
  full            | "there's no room for more"
}

// What became of a desk's report.
pub type Receipt = saved | no_night | full

data OpenNight { name: Word, opened: Moment, stops: List<Stop> = [] }
data ClosedNight { number: Size, opened: Moment }

// Whether this is the same night, with all the stops that it had. One of them may have ended since.
fn OpenNight.goes_on_from(self, was: OpenNight) -> Bool {
  @name == was.name
    and @opened == was.opened
    and @stops.size >= was.stops.size
    and every index, stop in was.stops {
      @stops[index].from == stop.from and (stop.until is none or @stops[index].until == stop.until)
    }
}

// A firing is identified by its desk, its time and its cue, so a report that's sent again finds its
// own row. That's the time that the desk gave, whatever its correction.
type FiringKey = (Text, Moment, Text)
data Arrival { heard: Moment }

// How far a desk's clock is ahead. It's negative for one that's behind.
data Correction { lead: Duration }

// A night's report is kept as it read at the close, since the sheet and the normals change later.
// So are its running times, which are none if it was closed before they were kept.
data Report { lines: List<Text>, times: List<Text>? = none }

pub type State {
  tonight: OpenNight? = none,
  firings: store.Table<FiringKey, Arrival> = store.Table(max_rows: max_firings),  // tonight's only
  nights: store.Table<Text, ClosedNight> = store.Table(max_rows: max_nights),
  reports: store.Table<Text, Report> = store.Table(max_rows: max_nights),
  pub readonly history: History = History.new(),

  // The last closed night's firings, unless it was forgotten. Their reports may still come again.
  last_firings: store.Table<FiringKey, Arrival> = store.Table(max_rows: max_firings),

  corrections: store.Table<Text, Correction> = store.Table(),  // tonight's only, by desk
}

pub State is store.Tables

pub const database = saved_state.Database<State>.new()

pub State is saved_state.Stored {
  // This runs after every change, and nothing is saved if a rule is broken.
  fn rules(before: State, after: State, edit tx: saved_state.Tx) {
    firings_are_kept =
      after.tonight is none or after.firings.all_old_rows(before.firings, _ => false)
    kept_firings =
      tx.keeps_rule("a firing stays as it is until its night is closed", firings_are_kept)
    proved require kept_firings

    no_strays = after.tonight is not none
      or after.firings.size() == 0
      or (before.tonight is none and after.firings.all_changes(before.firings, (_, _, _) => false))
    kept_no_strays = tx.keeps_rule("no firing is left for the next night", no_strays)
    proved require kept_no_strays

    corrections_end = after.tonight is not none
      or after.corrections.size() == 0
      or (before.tonight is none
        and after.corrections.all_changes(before.corrections, (_, _, _) => false))
    kept_corrections_end =
      tx.keeps_rule("no correction is left for the next night", corrections_end)
    proved require kept_corrections_end

    night_is_kept = match (before.tonight, after.tonight) {
      (none, _) => true
      (some(was), some(night)) => night.goes_on_from(was)
      (some(was), none) => after.reports.has(was.name)
    }

    kept_night =
      tx.keeps_rule("a night keeps its stops, and only ends with a report", night_is_kept)
    proved require kept_night

    reports_are_fixed = after.reports.all_old_rows(before.reports, _ => false)
    kept_reports = tx.keeps_rule("a closed night's report never changes", reports_are_fixed)
    proved require kept_reports

    // Whatever the command, the normals never gain any of a stop's lost time. This isn't run.
    if not tx.skips_proof {
      proved require after.adds_no_lost_time_to(before)
    }
  }
}

spec fn State.adds_no_lost_time_to(self, was: State) -> Bool {
  @history.adds_nothing_to(was.history)
    or (was.as_saved() returns performance
      and @history.adds_no_lost_time_to(was.history, performance))
}

// ## Nights

pub fn State.open_night(edit self, name: Word, opened: Moment, now: Moment) fails Refusal {
  if opened > now { fail :future }
  if @tonight is not none { fail :still_open }
  if @nights.has(name) { fail :name_taken }
  if @nights.size() >= max_nights { fail :full }
  @tonight = OpenNight { name, opened }
}

pub fn State.close_night(edit self, theatre: Theatre) fails Refusal {
  // An open night can be closed unless it's stopped, and its report is kept as it read just before.
  claim succeeds
    == (old @tonight is some(night) and night.stops.all(stop => stop.until is not none))
  claim if succeeds and old @tonight is some(night) {
    @reports.row(night.name)?.lines == (old self).report_so_far(theatre)
  }

  // Its times are kept too, by what was known before it.
  claim if succeeds and old @tonight is some(night) {
    played = (old self).performance(theatre.sheet)
    known = (old @history).normals(theatre.sheet)
    @reports.row(night.name)?.times
      == theatre.times_of(played, alignment.align(theatre.sheet, played), known, none)
  }

  // It's learned from, with all of its firings and stops, under the next number, which it keeps.
  claim if succeeds and old @tonight is some(night) {
    @nights.row(night.name)?.number == (old @nights).size()
  }

  claim if succeeds {
    any History.learn(_, sheet, learned, number) returned _ {
      number == (old @nights).size()
        and identical(sheet, theatre.sheet)
        and identical(learned, (old self).performance(sheet))
    }
  }

  // None of a stop's lost time is learned. The proof of the store's rule relies on this.
  claim @adds_no_lost_time_to(old self)

  // Its corrections end with it.
  claim if succeeds { @corrections.size() == 0 }

  // Its firings are remembered, in place of the night before's.
  claim if succeeds {
    every key: FiringKey { @last_firings.row(key) == (old @firings).row(key) }
  }

  performance = @performance(theatre.sheet)

  // A forgotten RESUME would leave the rest of the show unmatched, in a report that can't change.
  if performance.is_stopped() { fail :still_stopped }
  night = @tonight.take() else fail :no_night

  // These come before it learns, so that a night isn't judged against itself. They share an
  // alignment, since that's slow on a long night, and the desks are waiting.
  normals = @history.normals(theatre.sheet)
  aligned = alignment.align(theatre.sheet, performance)
  lines = theatre.report_of(night.name, performance, aligned, normals, @clocks())
  times = theatre.times_of(performance, aligned, normals, none)

  number = @nights.size()
  @nights.insert(night.name, ClosedNight { number, opened: night.opened })
  @reports.insert(night.name, Report { lines, times })
  @history.learn(theatre.sheet, performance, number)
  copy_rows(@firings, edit @last_firings)
  @firings.clear()
  @corrections.clear()
}

fn copy_rows(from: store.Table<FiringKey, Arrival>, edit to: store.Table<FiringKey, Arrival>) {
  claim every key: FiringKey { to.row(key) == from.row(key) }

  to.clear()
  rows = from.all().to_list()
  for done, (key, arrival) in rows {
    invariant every other: FiringKey { to.row(other) is none or to.row(other) == from.row(other) }
    invariant every row in rows[..done] { to.row(row.0) is not none }

    to.put(key, arrival)
  }
}

pub fn State.forget_night(edit self, name: Word) fails Refusal {
  // Any closed night can be forgotten, and it's that night's timings that go.
  claim succeeds == ((old @nights).row(name) is not none)
  claim if (old @nights).row(name) is some(closed) {
    @history.is_without(old @history, closed.number)
  }

  // The last closed night can then be replayed. Forgetting another doesn't allow that.
  claim if (old @nights).row(name)?.number == (old @nights).size() - 1 {
    @last_firings.size() == 0
  } else {
    identical(@last_firings, old @last_firings)
  }

  night = @nights.get(name) else fail :unknown_night
  @history.forget(night.number)
  if night.number == @nights.size() - 1 { @last_firings.clear() }
}

pub fn State.report_so_far(self, theatre: Theatre) -> List<Text> fails Refusal {
  claim fails == (@tonight is none)
  claim if succeeds and @tonight is some(night) {
    result == theatre.report(
      night.name,
      @performance(theatre.sheet),
      @history.normals(theatre.sheet),
      @clocks(),
    )
  }

  night = @tonight else fail :no_night
  theatre.report(
    night.name,
    @performance(theatre.sheet),
    @history.normals(theatre.sheet),
    @clocks(),
  )
}

pub fn State.report(self, theatre: Theatre, name: Word) -> List<Text> fails Refusal {
  if @tonight?.name == name { return @report_so_far(theatre) }
  @reports.get(name)?.lines else fail :unknown_night
}

pub fn State.times_so_far(self, theatre: Theatre, now: Moment) -> List<Text> fails Refusal {
  theatre.times(@performance(theatre.sheet), @history.normals(theatre.sheet), now)
}

pub fn State.times(self, theatre: Theatre, name: Word, now: Moment) -> List<Text> fails Refusal {
  if @tonight?.name == name { return @times_so_far(theatre, now) }
  report = @reports.get(name) else fail :unknown_night
  report.times else fail :no_times
}

// Returns each night's name and opening. The one that's open comes last.
pub fn State.night_list(self) -> List<(Text, Moment)> {
  closed = @nights.all().to_list().sorted_by(((_, night)) => night.number)
  var nights = closed.map(((name, night)) => (name, night.opened))
  if @tonight is some(night) { nights.push((night.name, night.opened)) }
  nights
}

// ## Tonight's performance

pub fn State.add_firing(edit self, cue: Cue, at: Moment, now: Moment) -> Receipt {
  spec row = (cue.desk, at, cue.number)
  spec is_last_nights = (old @last_firings).row(row) is not none

  // A report is acknowledged just when tonight or the last closed night has it. While a night is
  // open, it's only turned away for want of room.
  claim (result == :saved)
    == (is_last_nights or (@tonight is not none and @firings.row(row) is not none))
  claim (result == :no_night) == (@tonight is none and not is_last_nights)
  claim if result == :full {
    @firings.size() >= 20_000 or @firings.count_under(cue.desk) >= 10_000
  }

  // It touches no other firing, and a report that's sent again changes nothing at all.
  claim @firings.differs_only_at(old @firings, row)
  claim if result != :saved or is_last_nights or (old @firings).row(row) is not none {
    identical(self, old self)
  }

  key: FiringKey = (cue.desk, at, cue.number)
  if @last_firings.has(key) { return :saved }
  if @tonight is none { return :no_night }
  if @firings.has(key) { return :saved }
  if @firings.size() >= max_firings or @firings.count_under(cue.desk) >= max_firings_per_desk {
    return :full
  }

  @firings.insert(key, Arrival { heard: now })
  :saved
}

// With an `until`, this records a stop that's already over.
pub fn State.stop_show(edit self, stop: Stop, now: Moment) fails Refusal {
  // A stop within the night is accepted, unless it overlaps another or there's no room for it.
  claim if old @tonight is some(was)
      and was.opened <= stop.from <= (stop.until else stop.from) <= now
      and was.stops.size < 100
      and was.stops.all(
        other => (other.until is some(until) and until <= stop.from)
          or (stop.until is some(end) and end <= other.from)
      ) {
    succeeds
  }

  // A stop that's accepted is recorded, just as it was given.
  claim if succeeds { @tonight is some(night) and night.stops.last() == stop }

  edit night = @tonight else fail :no_night
  end = stop.until else stop.from
  if end > now { fail :future }
  if not night.opened <= stop.from <= end { fail :too_early }
  if night.stops.any(other => other.overlaps(stop)) { fail :stopped }
  if night.stops.size >= max_stops { fail :full }
  night.stops.push(stop)
}

pub fn State.resume_show(edit self, at: Moment, now: Moment) fails Refusal {
  // A stop only ends at the time that was given.
  claim if succeeds and old @tonight is some(was) and @tonight is some(night) {
    night.stops.size == was.stops.size
      and night.stops.any(stop => stop.until == at)
      and every index, stop in night.stops { stop.until == at or stop == was.stops[index] }
  }

  edit night = @tonight else fail :no_night
  edit stop = night.stops.first_where(stop => stop.until is none) else fail :running
  if at > now { fail :future }
  if at < stop.from { fail :too_early }
  stop.until = at
}

// `lead` is how far the desk's clock is ahead, and is negative if it's behind.
pub fn State.correct_clock(edit self, sheet: Sheet, desk: Word, lead: Duration) fails Refusal {
  // It's refused for the first of these that fits, and for nothing else.
  claim if old @tonight is none {
    fails :no_night
  } else if every place in sheet.places { place.cue.desk != desk } {
    fails :unknown_desk
  } else if not -24h <= lead <= 24h {
    fails :too_far
  } else {
    succeeds
  }

  // It replaces the desk's correction, and a lead of 0 leaves none.
  claim if succeeds {
    @lead_of(desk) == lead and (@corrections.row(desk) is none) == (lead == 0s)
  }

  // It touches no other desk's, and nothing else that's saved of this night or any other.
  claim @corrections.differs_only_at(old @corrections, desk)
  claim identical(self, State { ..old self, corrections: @corrections })
  claim if fails { identical(self, old self) }

  if @tonight is none { fail :no_night }
  if not sheet.places.any(place => place.cue.desk == desk) { fail :unknown_desk }
  if lead.abs() > max_correction { fail :too_far }
  if lead == 0s { @corrections.remove(desk) } else { @corrections.put(desk, Correction { lead }) }
}

// Returns each corrected desk and its lead, in order of name.
fn State.clocks(self) -> List<(Text, Duration)> {
  claim every (desk, lead) in result { @corrections.row(desk)?.lead == lead }
  claim every desk: Text {
    if @corrections.row(desk) is some(correction) { result.has((desk, correction.lead)) }
  }

  claim every index in 1..result.size { result[index - 1].0 < result[index].0 }

  @corrections.all().to_list().map(((desk, correction)) => (desk, correction.lead))
}

fn State.corrected_time(self, desk: Text, reported: Moment) -> Moment {
  reported - (@corrections.get(desk)?.lead else 0s)
}

spec fn State.lead_of(self, desk: Text) -> Duration {
  if @corrections.row(desk) is some(correction) { correction.lead } else { 0s }
}

// Returns the rows that would have been saved if each desk's clock had been right.
spec fn State.firings_by_right_clocks(self) -> [(FiringKey, Arrival)] {
  @firings.entries()
    .map((((desk, at, number), arrival)) => ((desk, at - @lead_of(desk), number), arrival))
}

// Every reply about tonight, and all that CLOSE learns, is made from the performance.
pub proof fn corrected_night_is_as_if_right(corrected: State, right: State, sheet: Sheet) {
  require corrected.tonight is not none and right.tonight == corrected.tonight
  require right.corrections.size() == 0
  require right.firings.entries() == corrected.firings_by_right_clocks()

  claim if corrected.performance(sheet) returns one and right.performance(sheet) returns other {
    one == other
  }
}

spec fn key_of(firing: Firing) -> FiringKey { (firing.cue.desk, firing.at, firing.cue.number) }

// The order of the firings doesn't depend on the order in which their reports arrived.
pub fn State.performance(self, sheet: Sheet) -> Performance fails Refusal {
  claim fails == (@tonight is none)

  // The night has each saved firing once, and no others, in the order of their corrected times.
  claim if succeeds {
    is_permutation(
      result.firings.map(firing => key_of(firing)),
      @firings.entries().map((((desk, at, number), _)) => (desk, at - @lead_of(desk), number)),
    )
  }

  claim if succeeds { result.firings.map(firing => firing.at).is_sorted() }

  // Putting them in order changes no firing.
  claim if succeeds {
    @as_saved() returns saved and every firing in result.firings { saved.firings.has(firing) }
  }

  // It has every stop that was announced.
  claim if succeeds and @tonight is some(night) {
    result.stops == night.stops and result.opened == night.opened
  }

  var night = @as_saved()
  ranks = ties.ranks(sheet, night.firings)
  night.firings.sort_by(firing => (firing.at, ranks.get((firing.at, firing.cue)) else 0))
  night
}

// The firings have their corrected times, and are still in the order of their keys.
fn State.as_saved(self) -> Performance fails Refusal {
  night = @tonight else fail :no_night
  firings = @firings.all().to_list().map((((desk, at, number), arrival)) => {
    Firing { cue: Cue { desk, number }, at: @corrected_time(desk, at), heard: arrival.heard }
  })

  Performance { opened: night.opened, firings, stops: night.stops }
}
