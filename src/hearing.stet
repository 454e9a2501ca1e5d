// Asks whether the cues that fired at one choice fit some other version as well as the track's.
//
// The gaps have no say in that. The firings are followed again through the versions in question,
// and the two readings are compared by their cues alone.
import ./alignment { max_steps_out_of_turn, Slot }
import ./performance { Performance }
import ./sheet { Sheet, Word }
import ./track { Anchor, anchors_fit, Candidate, candidates_fit }

// A choice's position in `Sheet.choices`, and its places. A version with no cues isn't in `places`.
pub data Choice { number: Size, first: Size, last: Size, places: Map<Word, List<Size>> = Map() }

fn Choice.has(self, place: Size) -> Bool { @first <= place <= @last }

fn Choice.has_place_for(self, offer: Candidate) -> Bool {
  offer.places.get(offer.places.partition_point(place => place < @first)) is some(place)
    and place <= @last
}

// Anchors that could take the place of the track's, from `start` up to `end`.
pub data Reading { start: Size, end: Size, anchors: List<Anchor> }

// A later field only settles a tie. How many cues a version misses doesn't count, or a desk that
// has gone quiet would favor the shortest.
data Fit {
  matched: Size,
  in_turn: Size,
  is_straight: Bool,  // Nothing is skipped on the way in, through or out.
  is_whole: Bool,     // If the pass goes right through the choice, all of the version's cues fired.
}

Fit is Ordered

// One pass through one choice. `offers` has all of the night's candidates, by turn, and `on_track`
// has the firings of `anchors`.
pub data Hearing {
  sheet: read Sheet,
  performance: read Performance,
  offers: [Candidate],
  anchors: [Anchor],
  on_track: read Set<Size>,
  pass: Size,
  choice: read Choice,
}

pub spec fn Hearing.is_sound(self) -> Bool {
  candidates_fit(@sheet, @performance, @offers) and anchors_fit(@sheet, @performance, @anchors)
}

// Counts the anchors that come before a place on some pass.
fn Hearing.count_before(self, pass: Size, place: Int) -> Size {
  @anchors.partition_point(anchor => (anchor.pass, Int(anchor.place)) < (pass, place))
}

// The track's anchors in the choice run from `start` up to `end`.
fn Hearing.start(self) -> Size { @count_before(@pass, @choice.first) }
fn Hearing.end(self) -> Size { @count_before(@pass, @choice.last + 1) }

// Returns none for an anchor on another pass.
fn Hearing.anchor_at(self, index: Int) -> Anchor? {
  anchor = try @anchors.get(index)
  if anchor.pass == @pass { anchor } else { none }
}

// Returns the offers whose turns lie between the anchors on either side of `start..end`.
fn Hearing.offers_over(self, start: Int, end: Int) -> [Candidate] {
  first = @anchors.get(start - 1).map(anchor => anchor.turn + 1) else 0
  last = @anchors.get(end)?.turn else @performance.firings.size
  rest = @offers[@offers.partition_point(offer => offer.turn < first)..]
  rest[..rest.partition_point(offer => offer.turn < last)]
}

// Returns none for a place outside the choice.
fn Hearing.version_at(self, place: Size) -> Word? {
  if @choice.has(place) { @sheet.places[place].branch?.version } else { none }
}

fn Hearing.version_without_cues(self, is_allowed: fn(Word) -> Bool) -> Word? {
  @sheet.choices[@choice.number].first_where(
    name => is_allowed(name) and not @choice.places.has(name)
  )
}

// Returns the version that the track plays, if anything tells.
pub fn Hearing.played(self) -> Word? {
  if @start() < @end() { return @version_at(@anchors[@start()].place) }
  @judge(Reading { start: @start(), end: @end(), anchors: [] }, _ => true).0
}

// Returns a way through one of the allowed versions, if the cues fit it as well as the track's.
pub fn Hearing.reread(self, is_allowed: fn(Word) -> Bool) -> Reading? {
  proved require @is_sound()

  claim if result is some(reading) { anchors_fit(@sheet, @performance, reading.anchors) }

  if @straight_offers(is_allowed) is some((end, offers))
      and @follow_again(end, offers, is_allowed) is some(reading) {
    return reading
  }

  @follow_again(@end(), @offers_in_choice(is_allowed), is_allowed)
}

// ## Where else the firings could be

// Returns the places at which the track's firings would go straight through an allowed version, and
// where they'd meet the track again. If the cues after the choice are shared too, that's further
// on.
fn Hearing.straight_offers(self, is_allowed: fn(Word) -> Bool) -> (Size, List<Candidate>)? {
  proved require @is_sound()

  claim if result is some((_, offers)) { candidates_fit(@sheet, @performance, offers) }

  may_be_left_out = @version_without_cues(is_allowed) is not none
  var end = @start(), offers = List<Candidate>(), reached = Set<Size>()
  if @anchor_at(end - 1) is some(before) { reached.add(before.place) }
  while @anchor_at(end) is some(anchor) {
    if end >= @end() and @comes_next(anchor.place, reached, may_be_left_out) { break }

    var next = Set<Size>()
    for offer in @offers_over(end, end + 1) {
      if offer.turn != anchor.turn { continue }
      places = offer.places.filter(place => {
        place >= @choice.first
          and not (@version_at(place) is some(name) and not is_allowed(name))
          and @comes_next(place, reached, may_be_left_out)
      })

      next.extend(places)
      offers.push(Candidate { ..offer, places })
    }

    if next.is_empty() { return none }
    reached = next
    end += 1
  }

  (end, offers)
}

// With nothing reached, the pass begins here. Only the first has to begin at the top.
fn Hearing.comes_next(self, place: Size, reached: Set<Size>, may_be_left_out: Bool) -> Bool {
  may_enter = @choice.has(place) or may_be_left_out
  if reached.is_empty() {
    return if @pass > 0 {
      @choice.has(place)
    } else {
      may_enter and @sheet.places[place].can_open_show()
    }
  }

  @sheet.places[place].follows.any(from => {
    reached.has(from) and (may_enter or from >= @choice.first)
  })
}

// Returns the firings' places in the allowed versions. One that's off the track only gets another
// chance if the track's version lacks its cue, and stays nearby, so that a stray can't move the
// show.
fn Hearing.offers_in_choice(self, is_allowed: fn(Word) -> Bool) -> List<Candidate> {
  proved require @is_sound()

  claim candidates_fit(@sheet, @performance, result)

  played = @played()
  var offers = List<Candidate>()
  for offer in @offers_over(@start(), @end()) {
    if not @choice.has_place_for(offer) { continue }
    var places = offer.places.filter(place => @version_at(place) is some(name) and is_allowed(name))
    if not @on_track.has(offer.firing) {
      if offer.places.any(place => @version_at(place) == played) { continue }
      nearby = alignment.nearby_slots(@sheet, @anchors, offer)
      places.retain(place => nearby.has(Slot { pass: @pass, place }))
    }

    offers.push(Candidate { ..offer, places })
  }

  offers
}

// Follows these offers from the anchor before the choice to the one at `end`. Returns none if that
// takes a repeat, or fits worse than the track.
fn Hearing.follow_again(
  self,
  end: Size,
  offers: [Candidate],
  is_allowed: fn(Word) -> Bool,
) -> Reading? {
  proved require @is_sound() and candidates_fit(@sheet, @performance, offers)

  claim if result is some(reading) { anchors_fit(@sheet, @performance, reading.anchors) }

  start = @start()
  tracked = Reading { start, end, anchors: @anchors[start..end] }
  movable = Set.of(tracked.anchors.map(anchor => anchor.firing))
  var candidates =
    offers.filter(offer => movable.has(offer.firing) or not @on_track.has(offer.firing))
  pins = [start - 1, end].filter_map(index => @anchor_at(index))
  for pin in pins {
    candidates.push(Candidate { firing: pin.firing, turn: pin.turn, places: [pin.place] })
  }

  for edit candidate in candidates { candidate.is_expected = true }
  found = track.follow(@sheet, @performance, candidates)
  if found.any(anchor => anchor.pass > 0) { return none }

  anchors = found
    .filter(anchor => not pins.any(pin => pin.firing == anchor.firing))
    .map(anchor => Anchor { ..anchor, pass: @pass })
  reading = Reading { start, end, anchors }
  if @judge(reading, is_allowed).1 >= @judge(tracked, _ => true).1 { reading } else { none }
}

// ## How well the cues fit

// Returns the version that a reading plays, if anything tells, and how well the cues fit it.
fn Hearing.judge(self, reading: Reading, is_allowed: fn(Word) -> Bool) -> (Word?, Fit) {
  var filled = @fill(reading, is_allowed)
  no_fit = Fit {
    matched: filled.size,
    in_turn: reading.anchors.size,
    is_straight: false,
    is_whole: false,
  }

  before = @anchor_at(reading.start - 1)
  if before is some(anchor) { filled.add(anchor.place) }
  if @anchor_at(reading.end) is some(anchor) { filled.add(anchor.place) }
  places = filled.keys().sorted()
  (some(first), some(last)) = (places.first(), places.last()) else return (none, no_fit)

  // The first pass has to begin at the top. A later one may begin anywhere.
  var is_straight = before is not none or @pass > 0 or @sheet.places[first].can_open_show()
  for index in 1..places.size {
    if not @sheet.places[places[index]].follows.has(places[index - 1]) { is_straight = false }
  }

  went_through = (before is not none or @pass == 0) and last > @choice.last
  if places.filter_map(place => @version_at(place)).first() is some(version) {
    is_whole = not went_through or @choice.places[version].all(place => filled.has(place))
    return (version, Fit { ..no_fit, is_straight, is_whole })
  }

  if went_through and is_straight and @version_without_cues(is_allowed) is some(version) {
    return (version, Fit { ..no_fit, is_straight, is_whole: true })
  }

  (none, no_fit)
}

// Returns the places that a reading fills. A cue that fires out of turn tells the versions apart
// too, so that takes any place for it that's left in the reading's version.
fn Hearing.fill(self, reading: Reading, is_allowed: fn(Word) -> Bool) -> Set<Size> {
  tracked = Set.of(@anchors[reading.start..reading.end].map(anchor => anchor.firing))
  var matched = Set.of(reading.anchors.map(anchor => anchor.firing))
  var filled = Set.of(reading.anchors.map(anchor => anchor.place))
  var played: Word? = reading.anchors.filter_map(anchor => @version_at(anchor.place)).first()

  reach = max_steps_out_of_turn + 1
  for offer in @offers_over(reading.start - reach, reading.end + reach) {
    if matched.has(offer.firing) { continue }
    if not tracked.has(offer.firing) and not @is_out_of_turn_here(offer) { continue }
    place = offer.places.first_where(place => {
      @version_at(place) is some(name)
        and is_allowed(name)
        and name == (played else name)
        and not filled.has(place)
    }) else continue

    matched.add(offer.firing)
    filled.add(place)
    played = @version_at(place)
  }

  filled
}

// Whether a firing is off the track and near this choice, with no nearer place to go.
fn Hearing.is_out_of_turn_here(self, offer: Candidate) -> Bool {
  if not @choice.has_place_for(offer) or @on_track.has(offer.firing) { return false }
  for slot in alignment.nearby_slots(@sheet, @anchors, offer) {
    if slot.pass == @pass and @choice.has(slot.place) { return true }
    if @count_before(slot.pass, slot.place) == @count_before(slot.pass, slot.place + 1) {
      return false
    }
  }

  false
}
