// Finds a place for a firing that came a little out of turn.
//
// The alignment places such firings for good. A hearing tries them out first, on each way that the
// track might go. Both ask `find_slot`.
import ./sheet { Sheet }
import ./track { Anchor, Candidate }

// How many cues away from the track a firing may be, and still count as out of turn.
pub const max_steps_out_of_turn = 6

// A place, on one pass through the sheet. A new pass begins each time that the show goes back.
pub data Slot { pass: Size, place: Size }

// With no free slot, it matters whether a nearby one was among those that are taken.
pub type Finding = free(Slot) | taken | nowhere

// Finds the nearest slot for a firing that isn't taken, that the track leaves free, and that the
// caller allows.
pub fn find_slot(
  sheet: Sheet,
  anchors: [Anchor],
  taken: Set<Slot>,
  candidate: Candidate,
  is_allowed: fn(Slot) -> Bool,
) -> Finding {
  var finding = Finding.nowhere
  for slot in nearby_slots(sheet, anchors, candidate) {
    if taken.has(slot) {
      finding = :taken
    } else if is_allowed(slot) and leaves_free(sheet, anchors, slot) {
      return :free(slot)
    }
  }

  finding
}

// Returns the matches that these firings would make, each in its turn. A firing may be a candidate
// more than once.
pub fn try_out(
  sheet: Sheet,
  anchors: [Anchor],
  candidates: [Candidate],
  is_allowed: fn(Slot) -> Bool,
) -> List<Anchor> {
  var placed = List<Anchor>(), firings = Set<Size>(), taken = Set<Slot>()
  for candidate in candidates {
    Candidate { firing, turn, .. } = candidate
    if firings.has(firing) { continue }
    :free(slot) = find_slot(sheet, anchors, taken, candidate, is_allowed) else continue
    firings.add(firing)
    taken.add(slot)
    placed.push(Anchor { firing, turn, place: slot.place, pass: slot.pass })
  }

  placed
}

// Returns the slots for a firing's cue that are near the anchors on either side of it, nearest
// first.
pub fn nearby_slots(sheet: Sheet, anchors: [Anchor], candidate: Candidate) -> List<Slot> {
  claim every slot in result { candidate.places.has(slot.place) }

  next = anchors.partition_point(anchor => anchor.turn < candidate.turn)
  var nearby = List<(Int, Slot)>()
  for anchor in anchors[max(next - 1, 0)..].first_items(if next == 0 { 1 } else { 2 }) {
    for place in candidate.places {
      (first, last) = (min(place, anchor.place), max(place, anchor.place))
      distance = sheet.places[first].distance_to(sheet.places[last]).steps.abs()
      if distance <= max_steps_out_of_turn {
        nearby.push((distance, Slot { pass: anchor.pass, place }))
      }
    }
  }

  nearby.sort_by(((distance, _)) => distance)
  nearby.map(((_, slot)) => slot)
}

// No anchor is at the slot, or in another version of its choice.
fn leaves_free(sheet: Sheet, anchors: [Anchor], slot: Slot) -> Bool {
  next = track.count_before(anchors, slot.pass, slot.place)
  anchors[max(next - 1, 0)..].first_items(2).all(anchor => {
    anchor.pass != slot.pass
      or (anchor.place != slot.place
        and not sheet.places[anchor.place].is_rival_of(sheet.places[slot.place]))
  })
}
