// Weighs how well the cues fit one version, counting those that came out of turn.
part of hearing

// A later field only settles a tie. How many cues a version misses doesn't count, or a desk that
// has gone quiet would favor the shortest.
pub data Fit {
  matched: Int,  // This leaves out strays that would have a place outside the choice anyway.
  in_turn: Size,
  is_straight: Bool,  // Nothing is skipped on the way in, through or out.
  is_whole: Bool,     // If the pass goes right through the choice, all of the version's cues fired.
}

pub Fit is Ordered

// Weighs these anchors, in place of the track's up to `end`. Returns none if they leave nothing to
// show that the version was played.
fn Hearing.judge(
  self,
  version: Word,
  end: Size,
  anchors: [Anchor],
  candidates: [Candidate],
) -> Reading? {
  claim if result is some(reading) { reading.anchors == anchors }

  (out_of_turn, gain) = @fill(version, end, anchors, candidates)
  places = @way_through(end, anchors + out_of_turn).map(anchor => anchor.place)
  (first, last) = (try places.first(), try places.last())

  // The first pass has to begin at the top. A later one may begin anywhere.
  has_before = @anchor_at(@start - 1) is not none
  var is_straight = has_before or @pass > 0 or @sheet.places[first].can_open_show()
  for index in 1..places.size {
    if not @sheet.places[places[index]].follows.has(places[index - 1]) { is_straight = false }
  }

  went_through = (has_before or @pass == 0) and last > @choice.last
  filled = places.count(place => @choice.has(place))
  size = @choice.places.get(version)?.size else 0
  if filled == 0 and not (size == 0 and went_through and is_straight) { return none }
  is_whole = not went_through or filled == size
  fit = Fit { matched: anchors.size + gain, in_turn: anchors.size, is_straight, is_whole }
  Reading { version, start: @start, end, anchors, out_of_turn, fit }
}

// Returns these matches in the sheet's order, with the anchors on either side of them.
fn Hearing.way_through(self, end: Size, take matches: List<Anchor>) -> List<Anchor> {
  matches.append([@start - 1, end].filter_map(index => @anchor_at(index)))
  matches.sort_by_int(anchor => anchor.place)
  matches
}

// Returns the places in a version that firings would take out of turn, and how many more firings
// would be matched. A stray adds nothing if a free place elsewhere is nearer, or has been passed.
fn Hearing.fill(
  self,
  version: Word,
  end: Size,
  anchors: [Anchor],
  candidates: [Candidate],
) -> (List<Anchor>, Int) {
  anchored = Set.of(anchors.map(anchor => anchor.firing))
  if candidates.all(
    candidate => anchored.has(candidate.firing) and @on_track.has(candidate.firing)
  ) {
    return ([], 0)
  }

  before = @anchors[..@start].last_items(2 * reach)
  around = before + anchors + @anchors[end..].first_items(2 * reach)
  left = candidates.filter(candidate => not anchored.has(candidate.firing))
  placed = placing.try_out(@sheet, around, left, slot => {
    not @is_here(slot.pass, slot.place) or @version_at(slot.place) == version
  })

  taken = Set.of(placed.map(anchor => Slot { pass: anchor.pass, place: anchor.place }))
  strays = candidates.filter(candidate => not @on_track.has(candidate.firing))
  anyway = placing.try_out(@sheet, around, strays, slot => {
    is_passed = track.count_before(around, slot.pass, slot.place) < around.size
    not @is_here(slot.pass, slot.place) and (is_passed or taken.has(slot))
  })

  (placed.filter(anchor => @is_here(anchor.pass, anchor.place)), placed.size - anyway.size)
}

fn Hearing.is_here(self, pass: Size, place: Size) -> Bool { pass == @pass and @choice.has(place) }
