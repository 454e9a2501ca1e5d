// Gives every firing a place in the sheet, or a reason why it has none.
//
// The firings of each GO are put in the sheet's order, and those on the track are placed first.
// Then one that came a little out of turn may take a free place near the track. Both keep to the
// version that `cast` gives each choice.
import ./calls
import ./cast { Casting, Picks }
import ./choice { Passage }
import ./performance { Firing, Performance }
import ./placing { Slot }
import ./sheet { Cue, Sheet, Word }
import ./track { Anchor, Candidate }

pub type Reason =
  | not_in_sheet
  | before_opening
  | clock_ahead
  | during_stop
  | fired_again
  | out_of_place

pub type Verdict = matched(Slot) | unmatched(Reason)

pub type Alignment {
  pub readonly verdicts: List<Verdict>,  // one for each firing
  pub readonly anchors: List<Anchor>,
  pub readonly turns: List<Size>,       // for each matched firing, the one whose turn it took
  pub readonly picks: Picks = Picks(),  // the cast's, for the choices that have no anchor

  // What the matches have used up, so that no other takes the same slot or a rival version.
  taken: Set<Slot> = Set(),
  matched_versions: Map<Passage, Word> = Map(),
}
  claim every verdict in @verdicts {
    if verdict is :matched(slot) { @taken.has(slot) }
  }

  // No two firings share a place on one pass.
  claim every first in 0..@verdicts.size {
    every second in 0..first {
      @verdicts[first] is :unmatched(_) or @verdicts[first] != @verdicts[second]
    }
  }

// A firing and its slot.
pub data Match { pass: Size, place: Size, firing: Size }

pub fn Match.comes_right_after(self, other: Match, sheet: Sheet) -> Bool {
  @pass == other.pass and sheet.places[@place].follows.has(other.place)
}

pub spec fn Match.is_before(self, other: Match) -> Bool {
  @pass < other.pass or (@pass == other.pass and @place < other.place)
}

pub spec fn Alignment.has_match(self, each: Match) -> Bool {
  @verdicts.get(each.firing) is some(:matched(slot))
    and slot.pass == each.pass
    and slot.place == each.place
}

// Two matches are at neighboring places on one pass. A version with no cues makes neighbors of the
// places around its choice, but not if another version was played.
pub spec fn Alignment.are_neighbors(self, sheet: Sheet, from: Match, to: Match) -> Bool {
  @has_match(from)
    and @has_match(to)
    and from.pass == to.pass
    and from.place < to.place < sheet.places.size
    and sheet.places[to.place].follows.has(from.place)
    and every other: Match {
      not (@has_match(other) and from.is_before(other) and other.is_before(to))
    }
}

// Returns the matches pass by pass, in the sheet's order and not the order that they fired in.
pub fn Alignment.in_sheet_order(self) -> List<Match> {
  claim every each in result { @has_match(each) }
  claim every each: Match {
    if @has_match(each) { result.has(each) }
  }

  claim every later in 0..result.size {
    every earlier in 0..later { result[earlier].is_before(result[later]) }
  }

  var matches = List<Match>()
  for firing, verdict in @verdicts {
    invariant every each in matches { each.firing < firing and @has_match(each) }
    invariant every later in 0..matches.size {
      every earlier in 0..later {
        matches[earlier].is_before(matches[later]) or matches[later].is_before(matches[earlier])
      }
    }

    if verdict is :matched(slot) {
      matches.push(Match { pass: slot.pass, place: slot.place, firing })
    }
  }

  matches.sort_by(each => (each.pass, each.place))
  matches
}

spec fn all_fit(verdicts: [Verdict], sheet: Sheet, performance: Performance) -> Bool {
  every firing, verdict in verdicts {
    if verdict is :matched(slot) { track.fits(sheet, performance, firing, slot.place) }
  }
}

// Only a firing that's part of the show, and whose cue is in the sheet, is for the track to judge.
spec fn is_true_of(
  verdict: Verdict,
  firing: Firing,
  sheet: Sheet,
  performance: Performance,
) -> Bool {
  is_known = sheet.places.any(place => place.cue == firing.cue)
  match verdict {
    :unmatched(:before_opening) => firing.at < performance.opened
    :unmatched(:clock_ahead) => firing.at - firing.heard > 5s
    :unmatched(:during_stop) => not performance.lost_no_time(firing.at, firing.at)
    :unmatched(:not_in_sheet) => not is_known
    :unmatched(:fired_again | :out_of_place) | :matched(_) =>
      is_known and performance.is_in_show(firing)
  }
}

spec fn all_are_true(verdicts: [Verdict], sheet: Sheet, performance: Performance) -> Bool {
  verdicts.size == performance.firings.size and every index, verdict in verdicts {
    is_true_of(verdict, performance.firings[index], sheet, performance)
  }
}

pub spec fn Alignment.is_anchored(self, sheet: Sheet, performance: Performance) -> Bool {
  every anchor in @anchors {
    track.fits(sheet, performance, anchor.firing, anchor.place)
      and @verdicts.get(anchor.firing) is some(:matched(_))
  }
}

// No pass has matches in two versions of one choice.
spec fn mixes_no_versions(verdicts: [Verdict], sheet: Sheet) -> Bool {
  every one in verdicts {
    every other in verdicts {
      if one is :matched(first) and other is :matched(second) and first.pass == second.pass {
        first.place < sheet.places.size
          and second.place < sheet.places.size
          and not sheet.places[first.place].is_rival_of(sheet.places[second.place])
      }
    }
  }
}

spec fn Alignment.knows_versions(self, sheet: Sheet) -> Bool {
  every slot in @taken {
    slot.place < sheet.places.size
      and if sheet.places[slot.place].branch is some(branch) {
        @matched_versions.get(Passage { pass: slot.pass, choice: branch.choice }) == branch.version
      }
  }
}

// The night is the cues at `route`, which goes straight through the sheet from its top. None of
// them is used at another place, and they fire over a second apart, however slowly.
spec fn plays_plainly(performance: Performance, sheet: Sheet, route: [Size]) -> Bool {
  firings = performance.firings
  route.size == firings.size
    and (every index, firing in firings {
      performance.is_in_show(firing)
        and route[index] < sheet.places.size
        and every position, place in sheet.places {
          (place.cue == firing.cue) == (position == route[index])
        }
    })
    and (route.is_empty() or sheet.places[route[0]].can_open_show())
    and (every index in 1..route.size { track.comes_after(sheet, route[index - 1], route[index]) })
    and every later in 0..firings.size {
      every earlier in 0..later { firings[later].at - firings[earlier].at > 1s }
    }
}

spec fn are_only_at(candidates: [Candidate], route: [Size]) -> Bool {
  candidates.size <= route.size and every index, each in candidates {
    each.firing == index and each.turn == index and each.places == [route[index]]
  }
}

pub fn align(sheet: Sheet, performance: Performance) -> Alignment {
  // Each firing has one verdict, so it matches at most one place, and that place is for its cue.
  claim result.verdicts.size == performance.firings.size
  claim all_fit(result.verdicts, sheet, performance)
  claim mixes_no_versions(result.verdicts, sheet)

  // A reason is true of its firing, and the track only runs through matched firings.
  claim all_are_true(result.verdicts, sheet, performance)
  claim result.is_anchored(sheet, performance)

  // A plain night that goes by the book has every firing at its own place, and no repeat.
  claim every route: List<Size> {
    if plays_plainly(performance, sheet, route) {
      every index, place in route { result.has_match(Match { pass: 0, place, firing: index }) }
    }
  }

  var (verdicts, candidates) = find_candidates(sheet, performance)
  spec found = candidates
  prove every route: List<Size> {
    if plays_plainly(performance, sheet, route) {
      calls.are_spaced(performance, found) and track.go_straight(sheet, found)
    }
  }

  alternatives = calls.put_in_order(sheet, performance, edit candidates)
  with_alternatives = candidates + alternatives
  tracked = track.follow(sheet, performance, with_alternatives)
  Casting { anchors, picks } = cast.pick_versions(sheet, performance, with_alternatives, tracked)
  var alignment = Alignment.along(sheet, verdicts, anchors)
  alignment.adopt(sheet, picks)
  spec on_track = alignment
  prove every route: List<Size> {
    if plays_plainly(performance, sheet, route) {
      anchors.size == route.size and every index, anchor in anchors {
        anchor.firing == index and anchor.pass == 0 and anchor.place == route[index]
      }
    }
  }

  prove every route: List<Size> {
    if plays_plainly(performance, sheet, route) {
      every index, place in route { on_track.has_match(Match { pass: 0, place, firing: index }) }
    }
  }

  candidates.sort_by_int(candidate => candidate.turn)
  for candidate in candidates {
    invariant alignment.knows_versions(sheet)
    invariant all_fit(alignment.verdicts, sheet, performance)
      and all_are_true(alignment.verdicts, sheet, performance)
    invariant every index, verdict in on_track.verdicts {
      verdict is :unmatched(_) or alignment.verdicts[index] == verdict
    }

    // These steps only make the proof quicker.
    prove every place in candidate.places {
      track.fits(sheet, performance, candidate.firing, place)
    }

    // A firing that has a place on offer is for the track to judge.
    prove if candidate.places.first() is some(place) {
      track.fits(sheet, performance, candidate.firing, place)
        and is_true_of(
          :unmatched(:fired_again),
          performance.firings[candidate.firing],
          sheet,
          performance,
        )
    }

    if alignment.verdicts[candidate.firing] is :unmatched(_) {
      alignment.place_out_of_turn(sheet, candidate)
    }
  }

  alignment
}

// Returns each firing's verdict if nothing places it, and the firings that could have a place.
fn find_candidates(sheet: Sheet, performance: Performance) -> (List<Verdict>, List<Candidate>) {
  claim all_are_true(result.0, sheet, performance)
  claim every verdict in result.0 { verdict is :unmatched(_) }
  claim track.candidates_fit(sheet, performance, result.1)
  claim every route: List<Size> {
    if plays_plainly(performance, sheet, route) {
      result.1.size == route.size and are_only_at(result.1, route)
    }
  }

  places_by_cue = index_by_cue(sheet)
  var verdicts = List<Verdict>(), candidates = List<Candidate>()
  for index, firing in performance.firings {
    invariant every route: List<Size> {
      if plays_plainly(performance, sheet, route) {
        candidates.size == index and are_only_at(candidates, route)
      }
    }

    if reason_to_ignore(performance, firing) is some(reason) {
      verdicts.push(:unmatched(reason))
    } else if places_by_cue.get(firing.cue) is some(places) {
      verdicts.push(:unmatched(:out_of_place))
      candidates.push(Candidate { firing: index, turn: index, places })
    } else {
      verdicts.push(:unmatched(:not_in_sheet))
    }
  }

  (verdicts, candidates)
}

pub fn index_by_cue(sheet: Sheet) -> Map<Cue, List<Size>> {
  claim every index, place in sheet.places {
    result.get(place.cue) is some(places) and places.has(index)
  }

  claim every _, places in result {
    not places.is_empty() and every index in 1..places.size { places[index - 1] < places[index] }
  }

  claim every cue, places in result {
    every place in places { place < sheet.places.size and sheet.places[place].cue == cue }
  }

  var places = Map<Cue, List<Size>>()
  for index, place in sheet.places { places.get_or_insert(place.cue, []).push(index) }
  places
}

// What's fired during a stop, such as working lights or a desk being reset, isn't part of the show.
fn reason_to_ignore(performance: Performance, firing: Firing) -> Reason? {
  if firing.at < performance.opened { return :before_opening }
  if firing.is_from_the_future() { return :clock_ahead }
  if performance.was_stopped_between(firing.at, firing.at) { return :during_stop }
  none
}

// Matches the firings that are on the track.
fn Alignment.along(sheet: Sheet, take verdicts: List<Verdict>, anchors: [Anchor]) -> Alignment {
  proved require track.goes_forward(sheet, anchors)
  proved require every anchor in anchors { anchor.place < sheet.places.size }
  proved require every verdict in verdicts { verdict is :unmatched(_) }

  claim result.knows_versions(sheet)
  claim result.anchors == anchors and result.verdicts.size == verdicts.size
  claim every firing, verdict in result.verdicts {
    verdict == verdicts[firing] or any anchor in anchors {
      anchor.firing == firing
        and verdict is :matched(slot)
        and slot.place == anchor.place
        and slot.pass == anchor.pass
    }
  }

  claim every anchor in anchors { result.verdicts.get(anchor.firing) is some(:matched(_)) }

  var alignment = Alignment { verdicts, anchors, turns: List.filled(verdicts.size, 0) }
  for done, anchor in anchors {
    invariant every later in anchors[done..] {
      alignment.is_free(sheet, Slot { pass: later.pass, place: later.place })
    }

    alignment.put(sheet, anchor.firing, anchor.turn, Slot {
      pass: anchor.pass,
      place: anchor.place,
    })
  }

  alignment
}

// Where the track has an anchor in a choice, that shows the version, and no pick is needed.
fn Alignment.adopt(edit self, sheet: Sheet, take picks: Picks) {
  claim if (old self).knows_versions(sheet) { @knows_versions(sheet) }

  picks.retain((passage, _) => not @matched_versions.has(passage))
  @picks = picks
}

fn Alignment.put(edit self, sheet: Sheet, firing: Size, turn: Size, slot: Slot) {
  proved require slot.place < sheet.places.size and @is_free(sheet, slot)

  claim if (old self).knows_versions(sheet) { @knows_versions(sheet) }

  @verdicts[firing] = :matched(slot)
  @turns[firing] = turn
  @taken.add(slot)
  if sheet.places[slot.place].branch is some(branch) {
    @matched_versions[Passage { pass: slot.pass, choice: branch.choice }] = branch.version
  }
}

spec fn Alignment.is_free(self, sheet: Sheet, slot: Slot) -> Bool {
  if @taken.has(slot) { return false }
  branch = sheet.places.get(slot.place)?.branch else return true
  matched = @matched_versions.get(Passage { pass: slot.pass, choice: branch.choice })
  matched is none or matched == branch.version
}

// The slot isn't in a choice that has gone to another version.
fn Alignment.allows(self, sheet: Sheet, slot: Slot) -> Bool {
  branch = sheet.places[slot.place].branch else return true
  passage = Passage { pass: slot.pass, choice: branch.choice }
  if @matched_versions.get(passage) is some(version) { return version == branch.version }
  pick = @picks.get(passage) else return true
  pick.version == branch.version
}

fn Alignment.place_out_of_turn(edit self, sheet: Sheet, candidate: Candidate) {
  claim if (old self).knows_versions(sheet) { @knows_versions(sheet) }
  claim @anchors == old @anchors and @verdicts.size == (old @verdicts).size
  claim every firing, verdict in @verdicts {
    verdict == (old @verdicts)[firing]
      or (firing == candidate.firing and match verdict {
        :matched(slot) => candidate.places.has(slot.place)
        :unmatched(reason) => reason == :fired_again and not candidate.places.is_empty()
      })
  }

  match placing.find_slot(sheet, @anchors, @taken, candidate, slot => @allows(sheet, slot)) {
    :free(slot) => @put(sheet, candidate.firing, candidate.turn, slot)
    :taken => @verdicts[candidate.firing] = :unmatched(:fired_again)
    :nowhere => {}
  }
}
