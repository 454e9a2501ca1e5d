// Asks which versions of one choice fit the cues that fired there.
//
// The track only sees the cues that came in turn. So the firings are followed again through each
// version in question. The readings are compared by their cues, and the gaps only settle a tie.
import ./choice { Choice }
import ./gaps
import ./performance { Performance }
import ./placing { max_steps_out_of_turn, Slot }
import ./sheet { max_places_per_cue, Sheet, Word }
import ./track { Anchor, anchors_fit, Candidate, candidates_fit }

// How many anchors from a choice a firing may be, and still have a place in it.
const reach = max_steps_out_of_turn + 1

// A way through one version. Its anchors could take the place of the track's, from `start` up to
// `end`, and the firings in `out_of_turn` would then take places that are left in it.
pub data Reading {
  version: Word,
  start: Size,
  end: Size,
  anchors: List<Anchor>,
  out_of_turn: List<Anchor>,
  fit: Fit,
}

// A later field only settles a tie. How many cues a version misses doesn't count, or a desk that
// has gone quiet would favor the shortest.
pub data Fit {
  matched: Int,  // This leaves out strays that would have a place outside the choice anyway.
  in_turn: Size,
  is_straight: Bool,  // Nothing is skipped on the way in, through or out.
  is_whole: Bool,     // If the pass goes right through the choice, all of the version's cues fired.
}

pub Fit is Ordered

// One pass through one choice. `candidates` has all of the night's, by turn. `on_track` has the
// firings of `anchors`, and any other firing is a stray.
pub data Hearing {
  sheet: read Sheet,
  performance: read Performance,
  candidates: [Candidate],
  anchors: [Anchor],
  on_track: read Set<Size>,
  pass: Size,
  choice: read Choice,
}

pub spec fn Hearing.is_sound(self) -> Bool {
  candidates_fit(@sheet, @performance, @candidates)
    and anchors_fit(@sheet, @performance, @anchors)
    and @choice.has_true_twins(@sheet)
}

// The track's anchors in the choice run from `start` up to `end`.
fn Hearing.start(self) -> Size { track.count_before(@anchors, @pass, @choice.first) }
fn Hearing.end(self) -> Size { track.count_before(@anchors, @pass, @choice.last + 1) }

// Returns none for an anchor on another pass.
fn Hearing.anchor_at(self, index: Int) -> Anchor? {
  anchor = try @anchors.get(index)
  if anchor.pass == @pass { anchor } else { none }
}

// Returns the range of turns that lie between the anchors on either side of `start..end`.
fn Hearing.turns_over(self, start: Int, end: Int) -> (Int, Int) {
  first = @anchors.get(start - 1).map(anchor => anchor.turn + 1) else 0
  (first, @anchors.get(end)?.turn else @performance.firings.size)
}

// Returns the candidates whose turns are from `first` up to `end`.
fn Hearing.candidates_at(self, first: Int, end: Int) -> [Candidate] {
  rest = @candidates[@candidates.partition_point(candidate => candidate.turn < first)..]
  rest[..rest.partition_point(candidate => candidate.turn < end)]
}

// Returns the candidates that fired near enough to the track, from the choice up to `end`, to have
// a place there.
fn Hearing.within_reach(self, end: Size) -> [Candidate] {
  (first, last) = @turns_over(@start() - reach, end + reach)
  @candidates_at(first, last)
}

// Returns none for a place outside the choice.
fn Hearing.version_at(self, place: Size) -> Word? {
  if @choice.has(place) { @sheet.places[place].branch?.version } else { none }
}

fn Hearing.version_without_cues(self, is_allowed: fn(Word) -> Bool) -> Word? {
  @sheet.choices[@choice.number].first_where(
    name => is_allowed(name) and not @choice.places.has(name)
  )
}

fn Hearing.version_of(self, anchors: [Anchor]) -> Word? {
  @version_at(try anchors.first_where(anchor => @choice.has(anchor.place))?.place)
}

// Returns a reading for each version that the cues fit best, with the nearest plans first. There
// are none if nothing tells.
pub fn Hearing.best_readings(self) -> List<Reading> {
  proved require @is_sound()

  claim every reading in result { anchors_fit(@sheet, @performance, reading.anchors) }

  end = @end()
  tracked = @anchors[@start()..end]
  played = @version_of(tracked)
  evidence = @evidence(end)
  var readings = List<Reading>()
  for version, relevant in @contenders(played, evidence) {
    // These steps only make the proof quicker.
    invariant every reading in readings { anchors_fit(@sheet, @performance, reading.anchors) }

    own = relevant.map(index => evidence[index])
    anchors = if played is some(other) and other != version {
      @follow_again(end, @narrowed_to(version, other, own))
    } else {
      copy tracked
    }

    prove anchors_fit(@sheet, @performance, anchors)
    if @judge(version, end, anchors, own) is some(reading) { readings.push(reading) }
  }

  if played is none
      and @version_without_cues(_ => true) is some(version)
      and @judge(version, end, [], []) is some(reading) {
    readings.push(reading)
  }

  best = readings.map(reading => reading.fit).max()
  var tied = List<Reading>()
  for reading in readings {
    invariant every each in tied { anchors_fit(@sheet, @performance, each.anchors) }

    if reading.fit == best { tied.append(@with_twins(reading)) }
  }

  if tied.size > 1 { tied.swap(0, @find_nearest(tied, played)) }
  tied
}

// Returns a way straight through one of the allowed versions, if the cues fit it as well as `best`.
// Unlike those of `best_readings`, it may also move firings that come after the choice.
pub fn Hearing.reread(self, best: Reading, is_allowed: fn(Word) -> Bool) -> Reading? {
  proved require @is_sound()

  claim if result is some(reading) { anchors_fit(@sheet, @performance, reading.anchors) }

  (end, straight) = try @straight_way(is_allowed)
  anchors = @follow_again(end, straight)
  version = try (@version_of(anchors) else @version_without_cues(is_allowed))
  evidence = @evidence(end)
  reading = try @judge(version, end, anchors, evidence)
  rival = @judge(best.version, end, best.anchors + @anchors[best.end..end], evidence)
  if rival is some(other) and other.fit > reading.fit { none } else { reading }
}

// ## Which versions are in question

// Returns the candidates that the choice is judged by. They're those of the track's firings from
// the choice up to `end`, and those of the strays that have a place in it.
fn Hearing.evidence(self, end: Size) -> List<Candidate> {
  proved require @is_sound()

  claim candidates_fit(@sheet, @performance, result)

  movable = Set.of(@anchors[@start()..end].map(anchor => anchor.firing))
  var candidates = List<Candidate>(), strays = Map<(Size, Size), Int>()
  for candidate in @within_reach(end) {
    if not movable.has(candidate.firing) {
      if @choice.places_for(candidate).is_empty() or @on_track.has(candidate.firing) { continue }

      // Between two anchors, a cue that chatters soon runs out of places.
      key = (@anchors.partition_point(anchor => anchor.turn < candidate.turn), candidate.places[0])
      strays.increment(key)
      if strays[key] > max_places_per_cue { continue }
    }

    candidates.push(candidate)
  }

  candidates
}

// Returns the versions that could fit as well as the track's, each with the positions of the
// candidates that concern it. The track's version stands for its twins, and the first of any others
// does.
fn Hearing.contenders(self, played: Word?, candidates: [Candidate]) -> Map<Word, List<Size>> {
  played_twins = played.map(version => @choice.twins_of[version])
  var concerns = Map<Word, List<Size>>(), tracked = List<Size>()
  for index, candidate in candidates {
    is_stray = not @on_track.has(candidate.firing)
    if not is_stray { tracked.push(index) }
    for place in @choice.places_for(candidate) {
      version = @version_at(place) else panic("a place in a choice has no version")
      twins = @choice.twins_of[version]
      stand_in = if twins == played_twins { played } else { some(@choice.twins[twins][0]) }
      if version != stand_in { continue }
      edit strays = concerns.get_or_insert(version, [])
      if is_stray and strays.last() != index { strays.push(index) }
    }
  }

  // With no stray to gain, a version can only fit as well if it has all of the track's firings.
  concerns.retain((version, strays) => {
    kept = tracked.filter(index => not @choice.places_in(version, candidates[index]).is_empty())
    not strays.is_empty()
      or Set.of(kept.map(index => candidates[index].firing)).size == @end() - @start()
  })

  for _, edit strays in concerns { strays = (strays + tracked).sorted() }
  concerns
}

// Twins are read alike, so that the cues never fit one better than another.
fn Hearing.with_twins(self, reading: Reading) -> List<Reading> {
  proved require @is_sound() and anchors_fit(@sheet, @performance, reading.anchors)

  claim every twin in result { anchors_fit(@sheet, @performance, twin.anchors) }

  twins = @choice.twins_of.get(reading.version) else return [reading]
  own = @choice.places[reading.version]
  @choice.twins[twins].map(version => {
    theirs = @choice.places[version]
    Reading {
      version,
      start: reading.start,
      end: reading.end,
      anchors: moved(reading.anchors, own, theirs),
      out_of_turn: moved(reading.out_of_turn, own, theirs),
      fit: reading.fit,
    }
  })
}

// Moves each anchor from one version's places to the same step of its twin's. Any other stays.
fn moved(anchors: [Anchor], own: [Size], theirs: [Size]) -> List<Anchor> {
  anchors.map(anchor => {
    step = anchor.place - own[0]
    if own.get(step) == anchor.place { Anchor { ..anchor, place: theirs[step] } } else { anchor }
  })
}

// ## Where else the firings could be

// Returns the places at which the track's firings would go straight through an allowed version, and
// where they'd meet the track again. If the cues after the choice are shared too, that's further
// on.
fn Hearing.straight_way(self, is_allowed: fn(Word) -> Bool) -> (Size, List<Candidate>)? {
  proved require @is_sound()

  claim if result is some((_, candidates)) { candidates_fit(@sheet, @performance, candidates) }

  may_be_left_out = @version_without_cues(is_allowed) is not none
  var end = @start(), candidates = List<Candidate>(), reached = Set<Size>()
  if @anchor_at(end - 1) is some(before) { reached.add(before.place) }
  while @anchor_at(end) is some(anchor) {
    if end >= @end() and @comes_next(anchor.place, reached, may_be_left_out) { break }

    var next = Set<Size>()
    for candidate in @candidates_at(anchor.turn, anchor.turn + 1) {
      places = candidate.places.filter(place => {
        place >= @choice.first
          and not (@version_at(place) is some(name) and not is_allowed(name))
          and @comes_next(place, reached, may_be_left_out)
      })

      next.extend(places)
      candidates.push(Candidate { ..candidate, places })
    }

    if next.is_empty() { return none }
    reached = next
    end += 1
  }

  (end, candidates)
}

// With nothing reached, the pass begins here. Only the first has to begin at the top.
fn Hearing.comes_next(self, place: Size, reached: Set<Size>, may_be_left_out: Bool) -> Bool {
  may_enter = @choice.has(place) or may_be_left_out
  if reached.is_empty() {
    return if @pass > 0 {
      @choice.has(place)
    } else {
      may_enter and @sheet.places[place].can_open_show()
    }
  }

  @sheet.places[place].follows.any(from => {
    reached.has(from) and (may_enter or from >= @choice.first)
  })
}

// Returns the candidates' places in one version. A stray only gets another chance to be in turn if
// the track's version lacks its cue, and stays nearby, so that it can't move the show.
fn Hearing.narrowed_to(
  self,
  version: Word,
  played: Word,
  candidates: [Candidate],
) -> List<Candidate> {
  proved require candidates_fit(@sheet, @performance, candidates)

  claim candidates_fit(@sheet, @performance, result)

  (first, last) = @turns_over(@start(), @end())
  var found = List<Candidate>()
  for candidate in candidates {
    if not first <= candidate.turn < last { continue }
    var places = copy @choice.places_in(version, candidate)
    if not @on_track.has(candidate.firing) {
      if not @choice.places_in(played, candidate).is_empty() { continue }
      nearby = placing.nearby_slots(@sheet, @anchors, candidate)
      places.retain(place => nearby.has(Slot { pass: @pass, place }))
    }

    found.push(Candidate { ..candidate, places })
  }

  found
}

// Follows these candidates from the anchor before the choice to the one at `end`, as far as that
// takes no repeat.
fn Hearing.follow_again(self, end: Size, candidates: [Candidate]) -> List<Anchor> {
  proved require @is_sound() and candidates_fit(@sheet, @performance, candidates)

  claim anchors_fit(@sheet, @performance, result)

  start = @start()
  movable = Set.of(@anchors[start..end].map(anchor => anchor.firing))
  var given = candidates.filter(each => movable.has(each.firing) or not @on_track.has(each.firing))
  pins = [start - 1, end].filter_map(index => @anchor_at(index))
  for pin in pins {
    given.push(Candidate { firing: pin.firing, turn: pin.turn, places: [pin.place] })
  }

  for edit candidate in given { candidate.is_expected = true }
  track.follow(@sheet, @performance, given)
    .filter(anchor => anchor.pass == 0 and not pins.any(pin => pin.firing == anchor.firing))
    .map(anchor => Anchor { ..anchor, pass: @pass })
}

// ## How well the cues fit

// Weighs these anchors, in place of the track's up to `end`. Returns none if they leave nothing to
// show that the version was played.
fn Hearing.judge(
  self,
  version: Word,
  end: Size,
  anchors: [Anchor],
  candidates: [Candidate],
) -> Reading? {
  claim if result is some(reading) { reading.anchors == anchors }

  start = @start()
  (out_of_turn, gain) = @fill(version, end, anchors, candidates)
  places = @way_through(end, anchors + out_of_turn).map(anchor => anchor.place)
  (first, last) = (try places.first(), try places.last())

  // The first pass has to begin at the top. A later one may begin anywhere.
  has_before = @anchor_at(start - 1) is not none
  var is_straight = has_before or @pass > 0 or @sheet.places[first].can_open_show()
  for index in 1..places.size {
    if not @sheet.places[places[index]].follows.has(places[index - 1]) { is_straight = false }
  }

  went_through = (has_before or @pass == 0) and last > @choice.last
  filled = places.count(place => @choice.has(place))
  size = @choice.places.get(version)?.size else 0
  if filled == 0 and not (size == 0 and went_through and is_straight) { return none }
  is_whole = not went_through or filled == size
  fit = Fit { matched: anchors.size + gain, in_turn: anchors.size, is_straight, is_whole }
  Reading { version, start, end, anchors, out_of_turn, fit }
}

// Returns these matches in the sheet's order, with the anchors on either side of them.
fn Hearing.way_through(self, end: Size, take matches: List<Anchor>) -> List<Anchor> {
  matches.append([@start() - 1, end].filter_map(index => @anchor_at(index)))
  matches.sort_by_int(anchor => anchor.place)
  matches
}

// Returns the places in a version that firings would take out of turn, and how many more firings
// would be matched. A stray adds nothing if a free place elsewhere is nearer, or has been passed.
fn Hearing.fill(
  self,
  version: Word,
  end: Size,
  anchors: [Anchor],
  candidates: [Candidate],
) -> (List<Anchor>, Int) {
  anchored = Set.of(anchors.map(anchor => anchor.firing))
  if candidates.all(
    candidate => anchored.has(candidate.firing) and @on_track.has(candidate.firing)
  ) {
    return ([], 0)
  }

  before = @anchors[..@start()].last_items(2 * reach)
  around = before + anchors + @anchors[end..].first_items(2 * reach)
  left = candidates.filter(candidate => not anchored.has(candidate.firing))
  placed = placing.try_out(@sheet, around, left, slot => {
    not @is_here(slot.pass, slot.place) or @version_at(slot.place) == version
  })

  taken = Set.of(placed.map(anchor => Slot { pass: anchor.pass, place: anchor.place }))
  strays = candidates.filter(candidate => not @on_track.has(candidate.firing))
  anyway = placing.try_out(@sheet, around, strays, slot => {
    is_passed = track.count_before(around, slot.pass, slot.place) < around.size
    not @is_here(slot.pass, slot.place) and (is_passed or taken.has(slot))
  })

  (placed.filter(anchor => @is_here(anchor.pass, anchor.place)), placed.size - anyway.size)
}

fn Hearing.is_here(self, pass: Size, place: Size) -> Bool { pass == @pass and @choice.has(place) }

// ## How well the gaps fit

// The least wins, and a later field only settles a tie.
data Misfit {
  skips: List<(Size, Size)>,  // the turns on either side of each run of missing cues
  off_plan: Duration,

  // The rest go as they do for the track.
  skip_cost: Int,
  last_turn: Size,
  is_reordered: Bool,
  first_place: Size,
}

Misfit is Ordered

// Returns the position of the reading whose plans are nearest. Versions that miss cues at different
// points have different gaps, whose totals can't be compared, so there the track's way stands.
fn Hearing.find_nearest(self, tied: [Reading], played: Word?) -> Size {
  lead_in = @lead_in()
  misfits = tied.map(reading => @misfit(reading, lead_in))
  likeliest = tied.find_where(reading => reading.version == played)
    else misfits.find_min_by(misfit => (misfit.skip_cost, misfit))
    else panic("there are no readings")
  misfits.find_min_by(misfit => (misfit.skips != misfits[likeliest].skips, misfit))
    else panic("there are no readings")
}

// The cue before the choice may have come out of turn itself. Returns the stray that takes the last
// place between the choice and the anchor before it.
fn Hearing.lead_in(self) -> Anchor? {
  from = @anchor_at(@start() - 1).map(anchor => anchor.place + 1) else 0
  strays = @within_reach(@end()).filter(candidate => {
    not candidate.places_between(from, @choice.first - 1).is_empty()
      and not @on_track.has(candidate.firing)
  })

  placing
    .try_out(@sheet, @anchors, strays, slot => not @is_here(slot.pass, slot.place))
    .filter(anchor => anchor.pass == @pass and from <= anchor.place < @choice.first)
    .max_by(anchor => anchor.place)
}

// The gaps are taken between turns, so that the order of the desks on a GO has no say.
fn Hearing.misfit(self, reading: Reading, lead_in: Anchor?) -> Misfit {
  var matches = reading.anchors + reading.out_of_turn
  if lead_in is some(anchor) { matches.push(anchor) }
  way = @way_through(reading.end, matches)
  firings = @performance.firings
  var skips = List<(Size, Size)>(), off_plan = 0s
  var skip_cost = if @pass == 0 { track.start_cost(@sheet.places[way[0].place]) } else { 0 }
  for index in 1..way.size {
    (from, to) = (way[index - 1], way[index])
    (origin, target) = (@sheet.places[from.place], @sheet.places[to.place])
    elapsed = firings[to.turn].at - firings[from.turn].at
    was_stopped = gaps.has_stop(@performance, (from.firing, to.firing), (from.turn, to.turn))
    if not target.follows.has(from.place) {
      skips.push((from.turn, to.turn))
      skip_cost += track.cost_to_skip(origin.distance_to(target), elapsed, was_stopped)
    } else if not was_stopped {
      off_plan += (elapsed - target.planned).abs()
    }
  }

  last = reading.anchors.last()
  Misfit {
    skips,
    off_plan,
    skip_cost,
    last_turn: last?.turn else 0,
    is_reordered: not (last is some(anchor) and @fits_as_fired(anchor)),
    first_place: @choice.places.get(reading.version)?.first() else @choice.last + 1,
  }
}

fn Hearing.fits_as_fired(self, anchor: Anchor) -> Bool {
  @candidates_at(anchor.turn, anchor.turn + 1).any(candidate => {
    candidate.is_as_fired
      and candidate.firing == anchor.firing
      and candidate.places.has(anchor.place)
  })
}
