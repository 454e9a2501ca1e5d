// Gives each place an identity that outlasts edits to the sheet, for its timings to be saved under.
//
// A cue may be used many times, so a line can't be known by itself. The sheet is compared with the
// last one that was learned from.
import diff
import server/store
import ./sheet { Place, Sheet }

// What a cue line says, apart from its words. `version` is empty outside a choice.
data Line { cue: Text, version: Text, planned: Duration }

// A line as it last read, and where it was. One that has been cut is kept, since it may come back.
data Entry { line: Line, position: Size, is_cut: Bool }

pub type Register { entries: store.Table<Text, Entry> = store.Table() }

pub Register is store.Tables

pub fn Register.new() -> Register { Register {} }

fn line_of(place: Place) -> Line {
  Line { cue: "{place.cue}", version: place.branch?.version else "", planned: place.planned }
}

// A line that's in only one of the two sheets. `spot` counts the unchanged lines before it, and is
// none if it had been cut. `is_only_use` says that no other line has its cue in its version.
data Loose { line: Line, spot: Int?, is_only_use: Bool }

// The ways in which an old line may have become a new one, likeliest first.
type Edit = moved | into_or_out_of_choice | replanned | version_renamed | moved_and_replanned

fn Edit.explains(self, was: Loose, now: Loose) -> Bool {
  has_version = was.line.version == now.line.version
  has_plan = was.line.planned == now.line.planned
  has_spot = was.spot == now.spot
  match self {
    :moved => has_version and has_plan
    :into_or_out_of_choice =>
      has_spot and has_plan and (was.line.version.is_empty() or now.line.version.is_empty())
    :replanned => has_spot and has_version
    :version_renamed => has_spot and has_plan
    :moved_and_replanned =>
      has_version and was.spot is not none and was.is_only_use and now.is_only_use
  }
}

fn count_uses(lines: [Line]) -> Map<(Text, Text), Int> {
  var uses = Map<(Text, Text), Int>()
  for line in lines { uses.increment((line.cue, line.version)) }
  uses
}

fn loose(line: Line, spot: Int?, uses: Map<(Text, Text), Int>) -> Loose {
  Loose { line, spot, is_only_use: uses[(line.cue, line.version)] == 1 }
}

// Returns the old line that each new one was, if any. The first `uncut` old lines were a sheet.
fn origins(old_lines: [Line], uncut: Size, new_lines: [Line]) -> List<Size?> {
  (old_uses, new_uses) = (count_uses(old_lines), count_uses(new_lines))
  var found: List<Size?> = List.filled(new_lines.size, none)
  var removed = List<(Size, Loose)>(), added = List<(Size, Loose)>(), spot = 0
  for change in diff.items(old_lines[..uncut], new_lines) {
    match change {
      :same(before, after) => {
        found[after] = before
        spot += 1
      }
      :removed(before) => removed.push((before, loose(old_lines[before], spot, old_uses)))
      :added(after) => added.push((after, loose(new_lines[after], spot, new_uses)))
    }
  }

  for before in uncut..old_lines.size {
    removed.push((before, loose(old_lines[before], none, old_uses)))
  }

  var removed_by_cue = removed.group_by(((_, was)) => was.line.cue)
  for kind in Edit.all {
    for (after, now) in added {
      if found[after] is not none { continue }
      edit spare = removed_by_cue.get(now.line.cue) else continue
      if spare.find_where(((_, was)) => kind.explains(was, now)) is some(index) {
        found[after] = spare.remove(index).0
      }
    }
  }

  found
}

// Returns an identity for each place.
pub fn Register.identify(self, sheet: Sheet) -> List<Text> {
  claim result.size == sheet.places.size

  known = @entries.all().to_list().sorted_by(((_, entry)) => (entry.is_cut, entry.position))
  lines = sheet.places.map(place => line_of(place))
  uncut = known.count(((_, entry)) => not entry.is_cut)
  var taken = Set.of(known.map(((identity, _)) => identity)), identities = List<Text>()
  for index, origin in origins(known.map(((_, entry)) => entry.line), uncut, lines) {
    identities.push(match origin {
      some(before) => known[before].0
      none => new_identity(lines[index], edit taken)
    })
  }

  identities
}

// Timings may have been saved before there was a register, under just the identities that this
// gives when it's empty. So changing their form would lose what was learned.
fn new_identity(line: Line, edit taken: Set<Text>) -> Text {
  var number = 0
  loop {
    identity = "{line.cue} {number} {line.version}"
    if taken.add(identity) { return identity }
    number += 1
  }
}

// Makes this the sheet that later ones are compared with.
pub fn Register.record(edit self, sheet: Sheet, identities: [Text]) {
  is_present = Set.of(identities)
  for (identity, entry) in @entries.all().to_list() {
    if not entry.is_cut and not is_present.has(identity) {
      @entries.put(identity, Entry { ..entry, is_cut: true })
    }
  }

  for position, place in sheet.places {
    entry = Entry { line: line_of(place), position, is_cut: false }
    if @entries.get(identities[position]) != entry { @entries.put(identities[position], entry) }
  }
}
