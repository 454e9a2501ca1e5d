// Finds the likeliest track of a performance through the sheet.
//
// A track is a chain of firings, each anchored at a place for its cue. It earns a reward for each
// anchor, and pays for each move that isn't simply on to the next cue. A long jump costs more than
// one anchor earns and less than two. So a stray firing can't move the show, and two in a row can.
part track_proofs

import ./performance { Performance }
import ./sheet { Distance, max_places_per_cue, Place, Sheet }

const anchor_reward = 1_000
const jump_cost = 1_500
const restart_cost = 500  // A show often goes back a little after a stop.
const skip_cost = 300
const cost_per_cut_cue = 100
const max_misfit_cost = 20

// After a stop, every place of a cue may be about as likely, and only a later firing can tell them
// apart. So there's room for a track to each of them, and for some older ones.
const max_tracks = max_places_per_cue + min_tracks

// Each place on offer is weighed against each track. A night that offers over a million places
// keeps fewer tracks, so that a query still only takes seconds.
const min_tracks = 32
const max_weighings = 1_000_000 * max_tracks

// A firing that may be anchored at these places, which are for its cue. It's followed as if it had
// come when the firing `turn` did, which is itself unless the desks on a GO were out of order.
// `is_as_fired` says that the firings around it fit the sheet there in the order that they came.
// `is_expected` says that the show is known to get there, whether or not it seems to have had time.
pub data Candidate {
  firing: Size,
  turn: Size,
  places: List<Size>,
  is_as_fired: Bool = false,
  is_expected: Bool = false,
}

// Returns its places from `first` to `last`.
pub fn Candidate.places_between(self, first: Int, last: Int) -> [Size] {
  rest = @places[@places.partition_point(place => place < first)..]
  rest[..rest.partition_point(place => place <= last)]
}

// The firing is part of the show, and the place is for its cue.
pub spec fn fits(sheet: Sheet, performance: Performance, firing: Int, place: Int) -> Bool {
  0 <= firing < performance.firings.size
    and 0 <= place < sheet.places.size
    and sheet.places[place].cue == performance.firings[firing].cue
    and performance.is_in_show(performance.firings[firing])
}

pub spec fn candidates_fit(
  sheet: Sheet,
  performance: Performance,
  candidates: [Candidate],
) -> Bool {
  every candidate in candidates {
    every place in candidate.places { fits(sheet, performance, candidate.firing, place) }
  }
}

// `pass` counts the times that the show had gone back before this firing.
pub data Anchor { firing: Size, turn: Size, place: Size, pass: Size }

// Counts the anchors that come before a place on some pass.
pub fn count_before(anchors: [Anchor], pass: Size, place: Int) -> Size {
  anchors.partition_point(anchor => (anchor.pass, Int(anchor.place)) < (pass, place))
}

pub spec fn anchors_fit(sheet: Sheet, performance: Performance, anchors: [Anchor]) -> Bool {
  every anchor in anchors { fits(sheet, performance, anchor.firing, anchor.place) }
}

// On one pass, the track only goes forward, and keeps to one version of each choice.
pub spec fn goes_forward(sheet: Sheet, anchors: [Anchor]) -> Bool {
  every later in 0..anchors.size {
    every earlier in 0..later {
      (one, other) = (anchors[earlier], anchors[later])
      one.pass < other.pass
        or (one.pass == other.pass
          and one.place < other.place < sheet.places.size
          and not sheet.places[other.place].is_rival_of(sheet.places[one.place]))
    }
  }
}

// `to` is the next cue after `from`.
pub spec fn comes_after(sheet: Sheet, from: Size, to: Size) -> Bool {
  from < to < sheet.places.size
    and sheet.places[to].follows.has(from)
    and not sheet.places[to].is_rival_of(sheet.places[from])
}

spec fn is_at_top(sheet: Sheet, place: Size) -> Bool {
  place < sheet.places.size and sheet.places[place].can_open_show()
}

// Every firing is a candidate at its own turn, with just one place. Those places go straight
// through the sheet from its top.
pub spec fn go_straight(sheet: Sheet, candidates: [Candidate]) -> Bool {
  (every index, each in candidates {
    each.firing == index and each.turn == index and each.places.size == 1
  })
    and (candidates.is_empty() or is_at_top(sheet, candidates[0].places[0]))
    and every index in 1..candidates.size {
      comes_after(sheet, candidates[index - 1].places[0], candidates[index].places[0])
    }
}

spec fn is_at(candidates: [Candidate], index: Int, firing: Size, place: Size) -> Bool {
  firing == index and candidates.get(index)?.places.first() == place
}

// A place, and when the show was there. `stops` counts the stops that had begun by then.
data Visit { firing: Size, turn: Size, place: Size, at: Moment, stops: Size }

// The last visit of a track. `before` is the position of the track that it extends.
data Link { visit: Visit, before: Size? }

// A track that's still in the running. The empty track has no link.
data Track { link: Size?, score: Int }

// A track that one more firing has just been added to.
data Extension { link: Link, score: Int, is_as_fired: Bool }

spec fn all_fit(sheet: Sheet, performance: Performance, extensions: [Extension]) -> Bool {
  every extension in extensions {
    fits(sheet, performance, extension.link.visit.firing, extension.link.visit.place)
  }
}

// Changing to another version of a choice counts as going back, since the passage starts again.
fn goes_back(sheet: Sheet, from: Size, to: Size) -> Bool {
  to <= from or sheet.places[to].is_rival_of(sheet.places[from])
}

fn cut_cost(skipped: Size) -> Int { min(skip_cost + cost_per_cut_cue * skipped, jump_cost) }

pub fn start_cost(first: Place) -> Int {
  if first.can_open_show() { 0 } else { cut_cost(Size(first.from_top.steps)) }
}

fn move_cost(sheet: Sheet, from: Visit, to: Visit, is_expected: Bool = false) -> Int {
  claim result >= 0
  claim if comes_after(sheet, from.place, to.place) { result <= max_misfit_cost }

  was_stopped = to.stops > from.stops
  if goes_back(sheet, from.place, to.place) {
    return if was_stopped { restart_cost } else { jump_cost }
  }

  origin = sheet.places[from.place]
  target = sheet.places[to.place]
  elapsed = to.at - from.at

  // The timing only breaks ties, and roughly. `hearing` weighs it exactly for each version.
  if target.follows.has(from.place) {
    return if was_stopped { 0 } else { min((elapsed - target.planned).abs() / 1s, max_misfit_cost) }
  }

  cost_to_skip(origin.distance_to(target), elapsed, was_stopped or is_expected)
}

// If there was time to play the cues in between, their desk has probably just gone quiet. That has
// to be cheap, or one dead desk would leave the others' firings unmatched.
pub fn cost_to_skip(distance: Distance, elapsed: Duration, is_excused: Bool) -> Int {
  skipped = Size(distance.steps - 1)
  had_time = is_excused or elapsed * 2 >= distance.time
  if had_time { skip_cost + min(skipped, skip_cost) } else { cut_cost(skipped) }
}

// Returns the best track's anchors, in order. A firing may be a candidate for several turns.
// The track has at most one anchor for each firing, and one for each turn.
pub fn follow(
  sheet: Sheet,
  performance: Performance,
  take candidates: List<Candidate>,
) -> List<Anchor> {
  proved require candidates_fit(sheet, performance, candidates)

  claim anchors_fit(sheet, performance, result)
  claim goes_forward(sheet, result)

  // If the firings can only go straight through the sheet, the track does too.
  claim if go_straight(sheet, old candidates) {
    result.size == (old candidates).size and every index, anchor in result {
      anchor.pass == 0 and is_at(old candidates, index, anchor.firing, anchor.place)
    }
  }

  spec given = candidates
  var links = List<Link>()
  var tracks: List<Track> = [Track { link: none, score: 0 }]
  var first_turns = Map<Size, Size>()
  offers = candidates.sum(candidate => candidate.places.size)
  room = (max_weighings / max(offers, 1)).clamp(min_tracks, max_tracks)
  candidates.sort_by_int(candidate => candidate.turn)
  turns = candidates.chunks_by(candidate => candidate.turn)
  prove if go_straight(sheet, given) {
    turns.size == given.size and every index, same_turn in turns { same_turn == [given[index]] }
  } by {
    permutation_sorted(candidates, given, (one, other) => one.turn < other.turn)
    turns_are_single(given)
  }

  for done, same_turn in turns {
    invariant every link in links {
      fits(sheet, performance, link.visit.firing, link.visit.place)
    }

    invariant if go_straight(sheet, given) {
      links.size == done and is_one_chain(links, given) and leads(tracks, links.size)
    }

    extensions = extend(sheet, performance, links, tracks, same_turn, edit first_turns)
    spec (earlier_links, earlier_tracks) = (links, tracks)
    for added, extension in extensions {
      invariant links == earlier_links + extensions[..added].map(each => each.link)
      invariant tracks.size == earlier_tracks.size + added
        and tracks[..earlier_tracks.size] == earlier_tracks
      invariant every index in 0..added {
        tracks[earlier_tracks.size + index].link == earlier_links.size + index
          and tracks[earlier_tracks.size + index].score == extensions[index].score
      }

      tracks.push(Track { link: links.size, score: extension.score })
      links.push(extension.link)
    }

    prove if go_straight(sheet, given) {
      extensions.size == 1 and is_one_chain(links, given) and has_new_leader(tracks, links.size)
    }

    keep_likeliest(sheet, links, edit tracks, room)
  }

  anchors_of(sheet, links, tracks[0])
}

// Returns the best way to reach each place that's on offer at one turn, in the order for ties.
fn extend(
  sheet: Sheet,
  performance: Performance,
  links: [Link],
  tracks: [Track],
  same_turn: [Candidate],
  edit first_turns: Map<Size, Size>,
) -> List<Extension> {
  proved require candidates_fit(sheet, performance, same_turn)

  claim all_fit(sheet, performance, result)
  claim if same_turn.size == 1 and same_turn[0].places.size == 1 {
    (firing, place) = (same_turn[0].firing, same_turn[0].places[0])
    result.size == 1
      and result[0].link.visit.firing == firing
      and result[0].link.visit.place == place
      and if is_next(sheet, links, tracks, firing, place) {
        extends_leader(tracks, result[0].link, result[0].score)
      }
  }

  turn = same_turn[0].turn
  at = performance.firings[turn].at
  stops = performance.stops.count(stop => stop.from < at)
  var extensions = List<Extension>()
  for done, candidate in same_turn {
    invariant if same_turn[0].places.size == 1 and done <= 1 { extensions.size == done }
    invariant if same_turn.size == 1 and same_turn[0].places.size == 1 {
      every each in extensions {
        each.link.visit.firing == same_turn[0].firing
          and each.link.visit.place == same_turn[0].places[0]
      }
    }

    invariant every each in extensions {
      if is_next(sheet, links, tracks, each.link.visit.firing, each.link.visit.place) {
        extends_leader(tracks, each.link, each.score)
      }
    }

    first_turn = first_turns.get_or_insert(candidate.firing, turn)
    for place in candidate.places {
      invariant all_fit(sheet, performance, extensions)

      visit = Visit { firing: candidate.firing, turn, place, at, stops }

      (link, score) = best_extension(sheet, links, tracks, visit, first_turn, candidate.is_expected)
      extensions.push(Extension { link, score, is_as_fired: candidate.is_as_fired })
    }
  }

  extensions.sort_by_int(extension => extension.tie_order(sheet))
  extensions
}

// Within a turn, a tie goes to a burst that fits as it fired, then to the earlier place, and then
// to the firing whose turn it is. A track that took some firing early may need it again further on.
fn Extension.tie_order(self, sheet: Sheet) -> Int {
  visit = @link.visit
  rank = if @is_as_fired { visit.place } else { sheet.places.size + visit.place }
  rank * 2 + if visit.firing == visit.turn { 0 } else { 1 }
}

// `first_turn` is the earliest that the visit's firing can have been anchored.
fn best_extension(
  sheet: Sheet,
  links: [Link],
  tracks: [Track],
  visit: Visit,
  first_turn: Size,
  is_expected: Bool,
) -> (Link, Int) {
  claim result.0.visit == visit
  claim if is_next(sheet, links, tracks, visit.firing, visit.place) {
    extends_leader(tracks, result.0, result.1)
  }

  var before: Size? = none, best = Int.min_value()
  for done, track in tracks {
    invariant if is_next(sheet, links, tracks, visit.firing, visit.place) {
      if done == 0 {
        best == Int.min_value()
      } else {
        before == tracks[0].link and best >= tracks[0].score - max_misfit_cost
      }
    }

    cost = match track.link {
      some(link) => move_cost(sheet, links[link].visit, visit, is_expected)
      none => if is_expected { 0 } else { start_cost(sheet.places[visit.place]) }
    }

    if track.score - cost > best and not has_anchored(links, track, visit.firing, first_turn) {
      best = track.score - cost
      before = track.link
    }
  }

  (Link { visit, before }, best + anchor_reward)
}

fn has_anchored(links: [Link], track: Track, firing: Size, first_turn: Size) -> Bool {
  claim if result { links.any(link => link.visit.firing == firing) }

  var next = track.link
  while next is some(position) and links[position].visit.turn >= first_turn {
    if links[position].visit.firing == firing { return true }
    next = links[position].before
  }

  false
}

// Puts the best track first. A tie goes to the earlier turn, and then by `tie_order`. A
// track that's a whole jump behind can never win, since the leader could jump wherever it goes.
fn keep_likeliest(sheet: Sheet, links: [Link], edit tracks: List<Track>, room: Int) {
  require room > 1

  claim every size: Size {
    if has_new_leader(old tracks, size) { leads(tracks, size) }
  }

  tracks.sort_by_int(track => -track.score)
  best = tracks[0].score
  tracks.retain(track => track.score > best - jump_cost)
  if tracks.size > room { cut_down(sheet, links, edit tracks, room) }
}

// The first firing of a jump scores no more than a stray, so strays mustn't crowd it out. Tracks
// that end where a better one does go first, and the latest firing keeps its best track.
fn cut_down(sheet: Sheet, links: [Link], edit tracks: List<Track>, room: Int) {
  require tracks.size > room > 1

  claim tracks.size > 0 and tracks[0] == (old tracks)[0]
  claim every track in tracks { (old tracks).has(track) }

  var is_reached = List.filled(sheet.places.size, false), spares = List<Size>()
  for index, track in tracks {
    invariant if index == 0 { is_reached.all(each => not each) }
    invariant every spare in spares { spare > 0 }

    place = links[track.link else continue].visit.place
    if is_reached[place] { spares.push(index) }
    is_reached[place] = true
  }

  for index in reverse spares.last_items(tracks.size - room) { _ = tracks.remove(index) }

  turn = links[links.size - 1].visit.turn
  latest = tracks.find_where(track => track.link is some(link) and links[link].visit.turn == turn)
  if latest is some(index) and index >= room { tracks.swap(room - 1, index) }
  tracks.truncate(room)
}

fn anchors_of(sheet: Sheet, links: [Link], track: Track) -> List<Anchor> {
  claim every anchor in result {
    any link in links {
      link.visit.firing == anchor.firing and link.visit.place == anchor.place
    }
  }

  claim goes_forward(sheet, result)
  spec is_whole = is_chained(links) and is_last_link(track.link, links.size)
  claim if is_whole and every index in 1..links.size {
    comes_after(sheet, links[index - 1].visit.place, links[index].visit.place)
  } {
    result.size == links.size and every index, anchor in result {
      anchor.pass == 0
        and anchor.firing == links[index].visit.firing
        and anchor.place == links[index].visit.place
    }
  }

  var visits = List<Visit>(), next = track.link
  while next is some(position) {
    invariant if is_whole {
      visits.size <= links.size
        and is_last_link(next, links.size - visits.size)
        and every index, visit in visits { visit == links[links.size - 1 - index].visit }
    }

    visits.push(links[position].visit)
    next = links[position].before
  }

  var anchors = List<Anchor>(), pass: Size = 0
  for visit in reverse visits {
    invariant if anchors.last() is some(last) { last.pass == pass }

    if anchors.last() is some(last) and goes_back(sheet, last.place, visit.place) { pass += 1 }
    anchors.push(Anchor { firing: visit.firing, turn: visit.turn, place: visit.place, pass })
  }

  anchors
}

// Returns a track that has been edited, with a new pass wherever it goes back.
pub fn with_passes_apart(sheet: Sheet, edited: [Anchor]) -> List<Anchor> {
  claim goes_forward(sheet, result)
  claim every anchor in result {
    any given in edited {
      given.firing == anchor.firing and given.place == anchor.place
    }
  }

  var anchors = List<Anchor>()
  for anchor in edited {
    least = anchors.last().map(last => last.pass + Int(goes_back(sheet, last.place, anchor.place)))
    anchors.push(Anchor { ..anchor, pass: max(anchor.pass, least else 0) })
  }

  anchors
}
