// Puts the firings of each GO in the sheet's order, so it doesn't matter which desk was ahead.
//
// A call is a cue with the cues that follow it at a planned gap of 0. A GO is one playing of it:
// firings of its cues that are within a second of one another. They trade turns among themselves,
// and the show is followed turn by turn, just as if they had fired in that order.
import graph
import ./bursts
import ./performance { Performance }
import ./sheet { Sheet }
import ./track { Candidate, candidates_fit }

const max_spread = 1s

// If a cue fires twice around one GO, the first firing is the GO's, unless the second makes it
// tighter by more than this.
const max_bounce = 100ms

// A call is known by its label. Each of `members` has just the places that are in the call.
data Go { call: Size, members: List<Candidate> }

// Each is at its own turn, with one place, and comes over a second after the one before.
pub spec fn are_spaced(performance: Performance, candidates: [Candidate]) -> Bool {
  (every each in candidates {
    each.turn == each.firing and each.firing < performance.firings.size and each.places.size == 1
  })
    and every later in 0..candidates.size {
      every earlier in 0..later {
        performance.firings[candidates[later].firing].at
            - performance.firings[candidates[earlier].firing].at
          > 1s
      }
    }
}

// Gives each candidate its turn. The same cues may be wanted in another order elsewhere in the
// sheet, and only the track can tell which was played, so this returns their turns for those
// places.
pub fn put_in_order(
  sheet: Sheet,
  performance: Performance,
  edit candidates: List<Candidate>,
) -> List<Candidate> {
  proved require candidates_fit(sheet, performance, candidates)

  // Only the turns change. No firing is offered a place that's for another cue.
  claim candidates_fit(sheet, performance, candidates)
    and candidates_fit(sheet, performance, result)

  // Firings that are over a second apart are followed as they fired.
  claim if are_spaced(performance, old candidates) {
    result.is_empty() and candidates == old candidates
  }

  call_of = label_calls(sheet)
  crowded = crowded_calls(sheet, call_of)

  // A firing that could be part of several GOs takes its turn from the largest.
  var gos = find_gos(sheet, performance, call_of, candidates)
  gos.sort_by(go => (-go.members.size, go.call))
  var turn_of = List.filled_by(performance.firings.size, firing => Size(firing))
  var is_settled = List.filled(performance.firings.size, false)
  var alternatives = List<Candidate>()
  spec is_spaced = are_spaced(performance, candidates)
  for go in gos {
    invariant if is_spaced {
      alternatives.is_empty() and every firing, turn in turn_of { turn == firing }
    }

    firings = go.members.map(member => member.firing)
    turns = firings.map(each => if crowded.has(go.call) { each } else { turn_of[each] }).sorted()
    (order, readings) = read_in_order(sheet, go.members, turns)
    if firings.all(firing => not is_settled[firing]) {
      for index, firing in order { turn_of[firing] = turns[index] }
      for reading in readings { is_settled[reading.firing] = true }
    }

    alternatives.append(readings.filter(reading => reading.turn != turn_of[reading.firing]))
  }

  // A burst that fits the sheet as it fired mustn't be lost to GOs that were only imagined in it.
  reread = Set.of(alternatives.map(reading => reading.firing))
  for (start, end) in bursts.find(performance, candidates) {
    burst = candidates[start..end]
    if burst.any(each => turn_of[each.firing] != each.firing or reread.has(each.firing)) {
      alternatives.append(read_as_fired(sheet, performance, call_of, crowded, burst))
    }
  }

  for edit candidate in candidates {
    firing = candidate.firing
    candidate.turn = turn_of[firing]
    if candidate.turn == firing { continue }

    // A surplus firing gets just the one turn, or a desk that chatters would stall the track.
    if not is_settled[firing] { continue }

    // A cue that has just one place can't have been dealt to the wrong GO.
    if candidate.places.size == 1 { continue }
    places = candidate.places.filter(place => crowded.has(call_of[place]))
    if not places.is_empty() {
      alternatives.push(Candidate { firing, turn: firing, places })
    }
  }

  alternatives
}

// Gives the places of one call the same label. A call that runs into a choice, or out of one, has
// the places of every version that it reaches.
fn label_calls(sheet: Sheet) -> List<Size> {
  var calls = graph.UnionFind.new()
  for index, place in sheet.places {
    if place.planned > 0s { continue }
    for before in place.follows { _ = calls.union(before, index) }
  }

  calls.labels(sheet.places.size)
}

// Returns the calls that are planned within a second of another. Played by the book, such a passage
// can look like one GO of a call elsewhere, so there the firings also keep their own turns.
fn crowded_calls(sheet: Sheet, call_of: [Size]) -> Set<Size> {
  var crowded = Set<Size>()
  for index, place in sheet.places {
    if not 0s < place.planned <= max_spread { continue }
    for before in place.follows { crowded.extend([call_of[before], call_of[index]]) }
  }

  crowded
}

// A burst that's over within a second can only be one GO of a call that isn't crowded, and there
// its order mustn't count.
fn read_as_fired(
  sheet: Sheet,
  performance: Performance,
  call_of: [Size],
  crowded: Set<Size>,
  burst: [Candidate],
) -> List<Candidate> {
  proved require candidates_fit(sheet, performance, burst)

  claim candidates_fit(sheet, performance, result)

  var readings = bursts.as_fired(sheet, performance, burst)
  if bursts.length(performance, burst) <= max_spread {
    for edit reading in readings { reading.places.retain(place => crowded.has(call_of[place])) }
  }

  readings.filter(reading => not reading.places.is_empty())
}

// ## Which firings were one GO

fn find_gos(
  sheet: Sheet,
  performance: Performance,
  call_of: [Size],
  candidates: [Candidate],
) -> List<Go> {
  proved require candidates_fit(sheet, performance, candidates)

  claim every go in result { candidates_fit(sheet, performance, go.members) }
  claim if are_spaced(performance, candidates) { result.is_empty() }

  var sizes = List.filled(call_of.size, 0)
  for call in call_of { sizes[call] += 1 }

  // A run is the firings of a call's cues, up to a pause of more than a second.
  var runs = List.filled(call_of.size, List<Candidate>()), gos = List<Go>()
  for done, candidate in candidates {
    invariant every run in runs { candidates_fit(sheet, performance, run) }
    invariant if are_spaced(performance, candidates) {
      gos.is_empty() and every run in runs {
        run.size <= 1 and every each in run {
          any earlier in 0..done { candidates[earlier].firing == each.firing }
        }
      }
    }

    at = performance.firings[candidate.firing].at
    shared = candidate.places.filter(place => sizes[call_of[place]] > 1)
    places_by_call = shared.group_by(place => call_of[place])
    for call, places in places_by_call {
      invariant if are_spaced(performance, candidates) {
        gos.is_empty() and every label, run in runs {
          run.size <= 1 and every each in run {
            (each.firing == candidate.firing and not _rest.has(label))
              or any earlier in 0..done { candidates[earlier].firing == each.firing }
          }
        }
      }

      prove every place in places { shared.has(place) }
      edit run = runs[call]
      if run.last() is some(last) and at - performance.firings[last.firing].at > max_spread {
        gos.append(gos_in(sheet, performance, call, run))
        run.clear()
      }

      run.push(Candidate { firing: candidate.firing, turn: candidate.turn, places })
    }
  }

  for call, run in runs { gos.append(gos_in(sheet, performance, call, run)) }

  gos
}

// The best way to divide the rest of a run. Its first GO stops short of `end`, and fills `filled`
// places. `pairs` counts the pairs of places that share a GO, and `spread` adds up the GOs'
// lengths.
data Division { end: Size, filled: Size, pairs: Int, spread: Duration }

// Divides a run into the fullest GOs, and then the tightest. So a stray firing just ahead of a GO
// doesn't cut it in two, and a GO that's given twice is two.
fn gos_in(sheet: Sheet, performance: Performance, call: Size, run: [Candidate]) -> List<Go> {
  claim every go in result {
    every member in go.members { run.has(member) }
  }

  claim if run.size < 2 { result.is_empty() }

  if run.size < 2 { return [] }
  times = run.map(member => performance.firings[member.firing].at)
  cues = run.map(member => member.places[0])
  uses = run.map(member => uses_in_one_pass(sheet, member.places))

  var best = List.filled(run.size + 1, Division { end: run.size, filled: 0, pairs: 0, spread: 0s })
  var filling = List<Size>()  // the firings that would fill a place, in a GO from `start`
  for start in reverse 0..run.size {
    filling.insert(0, start)
    var seen = 0
    filling.retain(index => {
      if cues[index] == cues[start] { seen += 1 }
      times[index] - times[start] <= max_spread
        and (cues[index] != cues[start] or seen <= uses[start])
    })

    for others, last in filling {
      pairs = others * (others + 1) / 2 + best[last + 1].pairs
      spread = times[last] - times[start] + best[last + 1].spread
      if others == 0 or (pairs, max_bounce - spread) >= (best[start].pairs, -best[start].spread) {
        best[start] = Division { end: last + 1, filled: others + 1, pairs, spread }
      }
    }
  }

  var gos = List<Go>(), fullest = 0, start = 0
  while start < run.size {
    division = best[start]
    if division.filled > 1 { gos.push(Go { call, members: run[start..division.end] }) }
    fullest = max(fullest, division.filled)
    start = division.end
  }

  // If no second has most of the call's cues, they straggled, and are followed as they fired.
  var fired = Map<Size, Int>()
  for index, cue in cues { fired[cue] = min((fired.get(cue) else 0) + 1, uses[index]) }
  if fullest * 2 > fired.values().sum() { gos } else { [] }
}

// How many of a cue's places one pass can play, given that it has only one version of each choice.
fn uses_in_one_pass(sheet: Sheet, places: [Size]) -> Int {
  places.chunks_by(place => sheet.places[place].branch?.choice).sum(passage => {
    passage.chunks_by(place => sheet.places[place].branch).map(version => version.size).max() else 0
  })
}

// ## The sheet's order

spec fn is_from(members: [Candidate], firing: Size, place: Size) -> Bool {
  any member in members { member.firing == firing and member.places.has(place) }
}

spec fn are_from(members: [Candidate], readings: [Candidate]) -> Bool {
  every reading in readings {
    every place in reading.places { is_from(members, reading.firing, place) }
  }
}

spec fn have_one_place_each(members: [Candidate]) -> Bool {
  every one in members {
    one.places.size == 1
      and every other in members { one.firing != other.firing or one.places == other.places }
  }
}

spec fn are_placed_from(members: [Candidate], place_of: Map<Size, Size>) -> Bool {
  every firing, place in place_of { is_from(members, firing, place) }
}

// Deals out `turns` to a GO's firings, place by place. Returns the firings in the order of the
// versions that fit them best, and a reading for each place that they fill in any version.
fn read_in_order(
  sheet: Sheet,
  members: [Candidate],
  turns: [Size],
) -> (List<Size>, List<Candidate>) {
  claim are_from(members, result.1)

  // The order has each of the GO's firings once.
  claim every member in members { result.0.has(member.firing) }
  claim every later in 0..result.0.size {
    every earlier in 0..later { result.0[earlier] != result.0[later] }
  }

  // If each cue has one place in the call, the order is the sheet's, whichever desk was ahead.
  claim if have_one_place_each(members) {
    every later in 0..result.0.size {
      every earlier in 0..later {
        every one in members {
          every other in members {
            if one.firing == result.0[earlier] and other.firing == result.0[later] {
              one.places[0] <= other.places[0]
            }
          }
        }
      }
    }
  }

  offers = members.flat_map(member => member.places.map(place => (place, member.firing))).sorted()
  prove every offer in offers { is_from(members, offer.1, offer.0) }
  last_place = Map.of(members, member => (member.firing, member.places[member.places.size - 1]))

  var place_of = Map<Size, Size>(), readings = List<Candidate>()
  for passage in offers.chunks_by(((place, _)) => sheet.places[place].branch?.choice) {
    invariant are_from(members, readings) and are_placed_from(members, place_of)

    end = passage[passage.size - 1].0
    var ways = List<Map<Size, Size>>()
    for version in passage.chunks_by(((place, _)) => sheet.places[place].branch) {
      prove every offer in version { is_from(members, offer.1, offer.0) }
      var way = copy place_of
      for firings in version.chunks_by(((place, _)) => place) {
        invariant are_placed_from(members, way) and are_from(members, readings)

        (place, firing) = firings.first_where(((_, firing)) => not way.has(firing)) else continue
        readings.push(Candidate { firing, turn: turns[way.size], places: [place] })
        way[firing] = place
      }

      ways.push(way)
    }

    // A firing that has a later place in the call can wait for it.
    place_of = ways.max_by(way => (way.count((firing, _) => last_place[firing] <= end), way.size))
      else panic("a passage has no version")
  }

  prove are_placed_from(members, last_place)
  prove if have_one_place_each(members) {
    every member in members {
      (place_of.get(member.firing) else last_place[member.firing]) == member.places[0]
    }
  }

  order = last_place.keys().sorted_by(firing => place_of.get(firing) else last_place[firing])
  (order, readings)
}
