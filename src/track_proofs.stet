// Why the track follows firings that can only go straight through the sheet.
//
// The track that has all of them so far leads the others by more than a mistimed cue can cost. So
// the next firing extends that one, which then leads by as much again.
part of track

spec fn is_last_link(link: Size?, count: Int) -> Bool {
  match link {
    some(position) => position == count - 1
    none => count == 0
  }
}

spec fn is_chained(links: [Link]) -> Bool {
  every index, link in links { is_last_link(link.before, index) }
}

// The links are one track, through the first of the candidates.
spec fn is_one_chain(links: [Link], candidates: [Candidate]) -> Bool {
  is_chained(links) and every index, link in links {
    is_at(candidates, index, link.visit.firing, link.visit.place)
  }
}

// `leader` ends at the last of `count` links, and is well ahead of every other track.
spec fn is_ahead(leader: Track, tracks: [Track], count: Int) -> Bool {
  is_last_link(leader.link, count) and leader.score >= 0 and every track in tracks {
    track == leader or track.score <= leader.score - max_misfit_cost
  }
}

spec fn leads(tracks: [Track], count: Int) -> Bool {
  tracks.size > 0 and is_ahead(tracks[0], tracks, count)
}

spec fn has_new_leader(tracks: [Track], count: Int) -> Bool {
  tracks.size > 0 and is_ahead(tracks[tracks.size - 1], tracks, count)
}

// A firing that no track has yet is offered the leader's next cue.
spec fn is_next(sheet: Sheet, links: [Link], tracks: [Track], firing: Size, place: Size) -> Bool {
  leads(tracks, links.size)
    and links.all(link => link.visit.firing != firing)
    and match links.last() {
      some(last) => comes_after(sheet, last.visit.place, place)
      none => is_at_top(sheet, place)
    }
}

spec fn extends_leader(tracks: [Track], link: Link, score: Int) -> Bool {
  tracks.size > 0
    and link.before == tracks[0].link
    and score >= tracks[0].score + anchor_reward - max_misfit_cost
}

proof fn turns_are_single(candidates: [Candidate]) {
  require every index in 1..candidates.size { candidates[index - 1].turn < candidates[index].turn }

  spec turns = candidates.chunks_by(candidate => candidate.turn)
  claim turns.size == candidates.size
  claim every index, same_turn in turns { same_turn == [candidates[index]] }

  if candidates.size > 0 { turns_are_single(candidates[1..]) }
}
