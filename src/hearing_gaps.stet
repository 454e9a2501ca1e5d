// Weighs the gaps against the plans, to settle a tie between versions that the cues fit equally.
part of hearing

// The least wins, and a later field only settles a tie.
data Misfit {
  skips: List<(Size, Size)>,  // the turns on either side of each run of missing cues
  off_plan: Duration,

  // The rest go as they do for the track.
  skip_cost: Int,
  last_turn: Size,
  is_reordered: Bool,
  first_place: Size,
}

Misfit is Ordered

// Returns the position of the reading whose plans are nearest. Versions that miss cues at different
// points have different gaps, whose totals can't be compared, so there the track's way stands.
fn Hearing.find_nearest(self, tied: [Reading], played: Word?) -> Size {
  lead_in = @lead_in()
  misfits = tied.map(reading => @misfit(reading, lead_in))
  likeliest = tied.find_where(reading => reading.version == played)
    else misfits.find_min_by(misfit => (misfit.skip_cost, misfit))
    else panic("there are no readings")
  misfits.find_min_by(misfit => (misfit.skips != misfits[likeliest].skips, misfit))
    else panic("there are no readings")
}

// The cue before the choice may have come out of turn itself. Returns the stray that takes the last
// place between the choice and the anchor before it.
fn Hearing.lead_in(self) -> Anchor? {
  from = @anchor_at(@start - 1).map(anchor => anchor.place + 1) else 0
  strays = @within_reach(@end).filter(candidate => {
    not candidate.places_between(from, @choice.first - 1).is_empty()
      and not @on_track.has(candidate.firing)
  })

  placing
    .try_out(@sheet, @anchors, strays, slot => not @is_here(slot.pass, slot.place))
    .filter(anchor => anchor.pass == @pass and from <= anchor.place < @choice.first)
    .max_by(anchor => anchor.place)
}

// The gaps are taken between turns, so that the order of the desks on a GO has no say.
fn Hearing.misfit(self, reading: Reading, lead_in: Anchor?) -> Misfit {
  var matches = reading.anchors + reading.out_of_turn
  if lead_in is some(anchor) { matches.push(anchor) }
  way = @way_through(reading.end, matches)
  firings = @performance.firings
  var skips = List<(Size, Size)>(), off_plan = 0s
  var skip_cost = if @pass == 0 { track.start_cost(@sheet.places[way[0].place]) } else { 0 }
  for index in 1..way.size {
    (from, to) = (way[index - 1], way[index])
    (origin, target) = (@sheet.places[from.place], @sheet.places[to.place])
    elapsed = firings[to.turn].at - firings[from.turn].at
    was_stopped = gaps.has_stop(@performance, (from.firing, to.firing), (from.turn, to.turn))
    if not target.follows.has(from.place) {
      skips.push((from.turn, to.turn))
      skip_cost += track.cost_to_skip(origin.distance_to(target), elapsed, was_stopped)
    } else if not was_stopped {
      off_plan += (elapsed - target.planned).abs()
    }
  }

  last = reading.anchors.last()
  Misfit {
    skips,
    off_plan,
    skip_cost,
    last_turn: last?.turn else 0,
    is_reordered: not (last is some(anchor) and @fits_as_fired(anchor)),
    first_place: @choice.places.get(reading.version)?.first() else @choice.last + 1,
  }
}

fn Hearing.fits_as_fired(self, anchor: Anchor) -> Bool {
  @candidates_at(anchor.turn, anchor.turn + 1).any(candidate => {
    candidate.is_as_fired
      and candidate.firing == anchor.firing
      and candidate.places.has(anchor.place)
  })
}
