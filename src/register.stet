// Gives each place an identity that outlasts edits to the sheet, for its timings to be saved under.
//
// A cue may be used many times, so a line can't be known by itself. The sheet is compared with the
// last one that was learned from.
import diff
import server/store
import ./sheet { Place, Sheet }

// What a cue line says, apart from its words. `version` is empty outside a choice.
data Line { cue: Text, version: Text, planned: Duration }

// A line as it last read, and where it was. One that has been cut is kept, since it may come back.
data Entry { line: Line, position: Size, is_cut: Bool }

pub type Register { entries: store.Table<Text, Entry> = store.Table() }

pub Register is store.Tables

pub fn Register.new() -> Register { Register {} }

fn line_of(place: Place) -> Line {
  Line { cue: "{place.cue}", version: place.branch?.version else "", planned: place.planned }
}

// A cue and its version.
type Use = (Text, Text)

fn Line.use(self) -> Use { (@cue, @version) }

// The nearest cues before and after a line that are only used once, and so show where it is.
data Landmarks { before: Text? = none, after: Text? = none }

// A line that's in only one of the two sheets. `spot` counts the unchanged lines before it, and is
// none if it had been cut. `is_only_use` says that no other line of its sheet has its use.
data Loose { line: Line, spot: Int?, is_only_use: Bool, landmarks: Landmarks }

fn Loose.shares_landmark(self, other: Loose) -> Bool {
  @landmarks.before == other.landmarks.before or @landmarks.after == other.landmarks.after
}

// The ways in which an old line may have become a new one, likeliest first.
type Edit =
  | moved
  | into_or_out_of_choice
  | replanned_by_landmark
  | replanned
  | version_renamed
  | moved_and_replanned
  | came_back

fn Edit.explains(self, was: Loose, now: Loose) -> Bool {
  if was.spot is none { return self == :came_back and was.line == now.line }
  has_version = was.line.version == now.line.version
  has_plan = was.line.planned == now.line.planned
  has_spot = was.spot == now.spot
  match self {
    :moved => has_version and has_plan
    :into_or_out_of_choice =>
      has_spot and has_plan and (was.line.version.is_empty() or now.line.version.is_empty())
    :replanned_by_landmark => has_spot and has_version and was.shares_landmark(now)
    :replanned => has_spot and has_version
    :version_renamed => has_spot and has_plan
    :moved_and_replanned => has_version and was.is_only_use and now.is_only_use
    :came_back => false
  }
}

// Whether a new line could be this one, edited where it was.
fn Loose.may_have_stayed_as(self, now: Loose) -> Bool {
  @spot is not none and @shares_landmark(now) and Edit.all.any(kind => kind.explains(self, now))
}

fn reused_in(lines: [Line]) -> Set<Use> {
  var seen = Set<Use>(), reused = Set<Use>()
  for line in lines {
    if not seen.add(line.use()) { reused.add(line.use()) }
  }

  reused
}

// Returns what's known of each line of a sheet, apart from its spot.
fn survey(lines: [Line], ever_reused: Set<Use>) -> List<Loose> {
  reused = reused_in(lines)
  var found = List<Loose>(), before: Text? = none, after: Text? = none
  for line in lines {
    is_only_use = not reused.has(line.use())
    found.push(Loose { line, spot: none, is_only_use, landmarks: Landmarks { before } })
    if not ever_reused.has(line.use()) { before = line.cue }
  }

  for index, line in reverse lines {
    found[index].landmarks.after = after
    if not ever_reused.has(line.use()) { after = line.cue }
  }

  found
}

// Returns the old line that each new one was, if any. The first `uncut` old lines were a sheet.
fn origins(old_lines: [Line], uncut: Size, new_lines: [Line]) -> List<Size?> {
  // If only the plans differ, no line has moved, even if it now reads as another did.
  if old_lines[..uncut].map(line => line.use()) == new_lines.map(line => line.use()) {
    return List.filled_by(uncut, index => some(Size(index)))
  }

  reused = reused_in(old_lines).union(reused_in(new_lines))
  (old_sheet, new_sheet) = (survey(old_lines[..uncut], reused), survey(new_lines, reused))
  var found: List<Size?> = List.filled(new_lines.size, none)
  var removed = List<(Size, Loose)>(), added = List<(Size, Loose)>(), spot = 0
  for change in diff.items(old_lines[..uncut], new_lines) {
    match change {
      :same(before, after) => {
        found[after] = before
        spot += 1
      }
      :removed(before) => removed.push((before, Loose { ..old_sheet[before], spot }))
      :added(after) => added.push((after, Loose { ..new_sheet[after], spot }))
    }
  }

  for before in uncut..old_lines.size {
    cut = Loose { line: old_lines[before], spot: none, is_only_use: false, landmarks: Landmarks {} }
    removed.push((before, cut))
  }

  var spares = removed.group_by(((_, was)) => was.line.cue)
  pair_up(:moved, added, edit spares, edit found)

  // A line that reads as a cut one did is that one, unless it may have been there all along.
  arrivals = added.filter(((_, now)) => {
    spares.get(now.line.cue) is some(spare)
      and not spare.any(((_, was)) => was.may_have_stayed_as(now))
  })

  pair_up(:came_back, arrivals, edit spares, edit found)
  for kind in Edit.all { pair_up(kind, added, edit spares, edit found) }
  found
}

// Finds the origins that one kind of edit explains. `spares` has the unclaimed old lines, by cue.
fn pair_up(
  kind: Edit,
  added: [(Size, Loose)],
  edit spares: Map<Text, List<(Size, Loose)>>,
  edit found: List<Size?>,
) {
  for (after, now) in added {
    if found[after] is not none { continue }
    edit spare = spares.get(now.line.cue) else continue
    if spare.find_where(((_, was)) => kind.explains(was, now)) is some(index) {
      found[after] = spare.remove(index).0
    }
  }
}

// Returns an identity for each place.
pub fn Register.identify(self, sheet: Sheet) -> List<Text> {
  claim result.size == sheet.places.size

  known = @entries.all().to_list().sorted_by(((_, entry)) => (entry.is_cut, entry.position))
  lines = sheet.places.map(place => line_of(place))
  uncut = known.count(((_, entry)) => not entry.is_cut)
  var taken = Set.of(known.map(((identity, _)) => identity)), identities = List<Text>()
  for index, origin in origins(known.map(((_, entry)) => entry.line), uncut, lines) {
    identities.push(match origin {
      some(before) => known[before].0
      none => new_identity(lines[index], edit taken)
    })
  }

  identities
}

// Timings may have been saved before there was a register, under just the identities that this
// gives when it's empty. So changing their form would lose what was learned.
fn new_identity(line: Line, edit taken: Set<Text>) -> Text {
  var number = 0
  loop {
    identity = "{line.cue} {number} {line.version}"
    if taken.add(identity) { return identity }
    number += 1
  }
}

// Makes this the sheet that later ones are compared with.
pub fn Register.record(edit self, sheet: Sheet, identities: [Text]) {
  is_present = Set.of(identities)
  for (identity, entry) in @entries.all().to_list() {
    if not entry.is_cut and not is_present.has(identity) {
      @entries.put(identity, Entry { ..entry, is_cut: true })
    }
  }

  for position, place in sheet.places {
    entry = Entry { line: line_of(place), position, is_cut: false }
    if @entries.get(identities[position]) != entry { @entries.put(identities[position], entry) }
  }
}
