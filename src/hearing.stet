// Asks which versions of one choice fit the cues that fired there.
//
// The track only sees the cues that came in turn. So a hearing picks the versions in question,
// follows the firings again through each, and compares those readings by their cues. The gaps only
// settle a tie. Each of those four steps is a part of this module.
part hearing_contenders, hearing_rerouting, hearing_cues, hearing_gaps

import ./choice { Choice }
import ./gaps
import ./performance { Performance }
import ./placing { max_steps_out_of_turn, Slot }
import ./sheet { max_places_per_cue, Sheet, Word }
import ./track { Anchor, anchors_fit, Candidate, candidates_fit }

// How many anchors from a choice a firing may be, and still have a place in it.
const reach = max_steps_out_of_turn + 1

// A way through one version. Its anchors could take the place of the track's, from `start` up to
// `end`, and the firings in `out_of_turn` would then take places that are left in it.
pub data Reading {
  version: Word,
  start: Size,
  end: Size,
  anchors: List<Anchor>,
  out_of_turn: List<Anchor>,
  fit: Fit,
}

// One pass through one choice. `candidates` has all of the night's, by turn. `on_track` has the
// firings of `anchors`, and any other firing is a stray.
pub data Hearing {
  sheet: read Sheet,
  performance: read Performance,
  candidates: [Candidate],
  anchors: [Anchor],
  on_track: read Set<Size>,
  pass: Size,
  choice: read Choice,

  // The track's anchors in the choice run from `start` up to `end`.
  start: Size,
  end: Size,
}

pub fn Hearing.new(
  sheet: Sheet,
  performance: Performance,
  candidates: [Candidate],
  anchors: [Anchor],
  on_track: Set<Size>,
  pass: Size,
  choice: Choice,
) -> Hearing {
  start = track.count_before(anchors, pass, choice.first)
  end = track.count_before(anchors, pass, choice.last + 1)
  Hearing { sheet, performance, candidates, anchors, on_track, pass, choice, start, end }
}

pub spec fn Hearing.is_sound(self) -> Bool {
  candidates_fit(@sheet, @performance, @candidates)
    and anchors_fit(@sheet, @performance, @anchors)
    and @choice.has_true_twins(@sheet)
}

// Returns none for an anchor on another pass.
fn Hearing.anchor_at(self, index: Int) -> Anchor? {
  anchor = try @anchors.get(index)
  if anchor.pass == @pass { anchor } else { none }
}

// Returns the range of turns that lie between the anchors on either side of `start..end`.
fn Hearing.turns_over(self, start: Int, end: Int) -> (Int, Int) {
  first = @anchors.get(start - 1).map(anchor => anchor.turn + 1) else 0
  (first, @anchors.get(end)?.turn else @performance.firings.size)
}

// Returns the candidates whose turns are from `first` up to `end`.
fn Hearing.candidates_at(self, first: Int, end: Int) -> [Candidate] {
  rest = @candidates[@candidates.partition_point(candidate => candidate.turn < first)..]
  rest[..rest.partition_point(candidate => candidate.turn < end)]
}

// Returns the candidates that fired near enough to the track, from the choice up to `end`, to have
// a place there.
fn Hearing.within_reach(self, end: Size) -> [Candidate] {
  (first, last) = @turns_over(@start - reach, end + reach)
  @candidates_at(first, last)
}

// Returns none for a place outside the choice.
fn Hearing.version_at(self, place: Size) -> Word? {
  if @choice.has(place) { @sheet.places[place].branch?.version } else { none }
}

fn Hearing.version_of(self, anchors: [Anchor]) -> Word? {
  @version_at(try anchors.first_where(anchor => @choice.has(anchor.place))?.place)
}

// Returns a reading for each version that the cues fit best, with the nearest plans first. There
// are none if nothing tells.
pub fn Hearing.best_readings(self) -> List<Reading> {
  proved require @is_sound()

  claim every reading in result { anchors_fit(@sheet, @performance, reading.anchors) }

  tracked = @anchors[@start..@end]
  played = @version_of(tracked)
  evidence = @evidence(@end)
  var readings = List<Reading>()
  for version, relevant in @contenders(played, evidence) {
    // This step only makes the proof quicker.
    invariant every reading in readings { anchors_fit(@sheet, @performance, reading.anchors) }

    own = relevant.map(index => evidence[index])
    anchors = if played is some(other) and other != version {
      @follow_again(@end, @narrowed_to(version, other, own))
    } else {
      copy tracked
    }

    if @judge(version, @end, anchors, own) is some(reading) { readings.push(reading) }
  }

  if played is none
      and @sheet.version_without_cues(@choice.number, _ => true) is some(version)
      and @judge(version, @end, [], []) is some(reading) {
    readings.push(reading)
  }

  best = readings.map(reading => reading.fit).max()
  var tied = List<Reading>()
  for reading in readings {
    if reading.fit == best { tied.append(@with_twins(reading)) }
  }

  if tied.size > 1 { tied.swap(0, @find_nearest(tied, played)) }
  tied
}

// Returns a way straight through one of the allowed versions, if the cues fit it as well as `best`.
// Unlike those of `best_readings`, it may also move firings that come after the choice.
pub fn Hearing.reread(self, best: Reading, is_allowed: fn(Word) -> Bool) -> Reading? {
  proved require @is_sound()

  claim if result is some(reading) { anchors_fit(@sheet, @performance, reading.anchors) }

  (end, straight) = try @straight_way(is_allowed)
  anchors = @follow_again(end, straight)
  version = try (@version_of(anchors) else @sheet.version_without_cues(@choice.number, is_allowed))
  evidence = @evidence(end)
  reading = try @judge(version, end, anchors, evidence)
  rival = @judge(best.version, end, best.anchors + @anchors[best.end..end], evidence)
  if rival is some(other) and other.fit > reading.fit { none } else { reading }
}
