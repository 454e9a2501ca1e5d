// Follows the firings at a choice again, through a version that the track didn't take.
part of hearing

// Returns the places at which the track's firings would go straight through an allowed version, and
// where they'd meet the track again. If the cues after the choice are shared too, that's further
// on.
fn Hearing.straight_way(self, is_allowed: fn(Word) -> Bool) -> (Size, List<Candidate>)? {
  proved require @is_sound()

  claim if result is some((_, candidates)) { candidates_fit(@sheet, @performance, candidates) }

  may_be_left_out = @sheet.version_without_cues(@choice.number, is_allowed) is not none
  var end = @start, candidates = List<Candidate>(), reached = Set<Size>()
  if @anchor_at(end - 1) is some(before) { reached.add(before.place) }
  while @anchor_at(end) is some(anchor) {
    if end >= @end and @comes_next(anchor.place, reached, may_be_left_out) { break }

    var next = Set<Size>()
    for candidate in @candidates_at(anchor.turn, anchor.turn + 1) {
      places = candidate.places.filter(place => {
        place >= @choice.first
          and not (@version_at(place) is some(name) and not is_allowed(name))
          and @comes_next(place, reached, may_be_left_out)
      })

      next.extend(places)
      candidates.push(Candidate { ..candidate, places })
    }

    if next.is_empty() { return none }
    reached = next
    end += 1
  }

  (end, candidates)
}

// With nothing reached, the pass begins here. Only the first has to begin at the top.
fn Hearing.comes_next(self, place: Size, reached: Set<Size>, may_be_left_out: Bool) -> Bool {
  may_enter = @choice.has(place) or may_be_left_out
  if reached.is_empty() {
    return if @pass > 0 {
      @choice.has(place)
    } else {
      may_enter and @sheet.places[place].can_open_show()
    }
  }

  @sheet.places[place].follows.any(from => {
    reached.has(from) and (may_enter or from >= @choice.first)
  })
}

// Returns the candidates' places in one version. A stray only gets another chance to be in turn if
// the track's version lacks its cue, and stays nearby, so that it can't move the show.
fn Hearing.narrowed_to(
  self,
  version: Word,
  played: Word,
  candidates: [Candidate],
) -> List<Candidate> {
  proved require candidates_fit(@sheet, @performance, candidates)

  claim candidates_fit(@sheet, @performance, result)

  (first, last) = @turns_over(@start, @end)
  var found = List<Candidate>()
  for candidate in candidates {
    if not first <= candidate.turn < last { continue }
    var places = copy @choice.places_in(version, candidate)
    if not @on_track.has(candidate.firing) {
      if not @choice.places_in(played, candidate).is_empty() { continue }
      nearby = placing.nearby_slots(@sheet, @anchors, candidate)
      places.retain(place => nearby.has(Slot { pass: @pass, place }))
    }

    found.push(Candidate { ..candidate, places })
  }

  found
}

// Follows these candidates from the anchor before the choice to the one at `end`, as far as that
// takes no repeat.
fn Hearing.follow_again(self, end: Size, candidates: [Candidate]) -> List<Anchor> {
  proved require @is_sound() and candidates_fit(@sheet, @performance, candidates)

  claim anchors_fit(@sheet, @performance, result)

  movable = Set.of(@anchors[@start..end].map(anchor => anchor.firing))
  var given = candidates.filter(each => movable.has(each.firing) or not @on_track.has(each.firing))
  pins = [@start - 1, end].filter_map(index => @anchor_at(index))
  for pin in pins {
    given.push(Candidate { firing: pin.firing, turn: pin.turn, places: [pin.place] })
  }

  for edit candidate in given { candidate.is_expected = true }
  track.follow(@sheet, @performance, given)
    .filter(anchor => anchor.pass == 0 and not pins.any(pin => pin.firing == anchor.firing))
    .map(anchor => Anchor { ..anchor, pass: @pass })
}
