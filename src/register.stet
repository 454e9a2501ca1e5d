// Gives each place an identity that outlasts edits to the sheet, for its timings to be saved under.
//
// A cue may be used many times, so a line can't be known by itself. The sheet is compared with the
// last one that was learned from.
import diff
import server/store
import ./sheet { Place, Sheet }

// What a cue line says, apart from its words. `version` is empty outside a choice.
data Line { cue: Text, version: Text, planned: Duration }

// A line as it last read, and where it was. One that has been cut is kept, since it may come back.
data Entry { line: Line, position: Size, is_cut: Bool }

pub type Register { entries: store.Table<Text, Entry> = store.Table() }

pub Register is store.Tables

pub fn Register.new() -> Register { Register {} }

fn line_of(place: Place) -> Line {
  Line { cue: "{place.cue}", version: place.branch?.version else "", planned: place.planned }
}

// A cue and its version.
type Use = (Text, Text)

fn Line.use(self) -> Use { (@cue, @version) }

// What the rest of its sheet says about a line. `is_only_use` says that no other line has its use.
// `before` and `after` are its landmarks, the nearest cues that are only used once.
data Context { is_only_use: Bool, before: Text?, after: Text? = none }

// A line that's in only one of the two sheets. `spot` counts the unchanged lines before it.
data Loose { line: Line, position: Size, spot: Int, context: Context }

fn Loose.shares_landmark(self, other: Loose) -> Bool {
  @context.before == other.context.before or @context.after == other.context.after
}

// The ways in which an old line may have been rewritten as a new one, likeliest first.
type Edit =
  | into_or_out_of_choice
  | replanned_by_landmark
  | replanned
  | version_renamed
  | moved_and_replanned

fn Edit.explains(self, was: Loose, now: Loose) -> Bool {
  has_version = was.line.version == now.line.version
  has_plan = was.line.planned == now.line.planned
  has_spot = was.spot == now.spot
  match self {
    :into_or_out_of_choice =>
      has_spot and has_plan and (was.line.version.is_empty() or now.line.version.is_empty())
    :replanned_by_landmark => has_spot and has_version and was.shares_landmark(now)
    :replanned => has_spot and has_version
    :version_renamed => has_spot and has_plan
    :moved_and_replanned => has_version and was.context.is_only_use and now.context.is_only_use
  }
}

// The old lines that no new one has been found to be. `removed` has those of the last sheet, by
// cue, and `cut` has the positions of those that had been cut before it.
type Spares { removed: Map<Text, List<Loose>>, cut: Map<Line, List<Size>> }

fn Spares.take_removed(edit self, now: Loose, could_be: fn(Loose) -> Bool) -> Size? {
  edit lines = @removed.get(now.line.cue) else return none
  lines.remove(try lines.find_where(could_be)).position
}

fn Spares.take_cut(edit self, now: Loose) -> Size? {
  edit positions = @cut.get(now.line) else return none
  if positions.is_empty() { none } else { positions.remove(0) }
}

// Whether a new line could be one of the last sheet's, edited where it was.
fn Spares.may_have_stayed(self, now: Loose) -> Bool {
  lines = @removed.get(now.line.cue) else return false
  lines.any(was => was.shares_landmark(now) and Edit.all.any(kind => kind.explains(was, now)))
}

fn reused_in(lines: [Line]) -> Set<Use> {
  var seen = Set<Use>(), reused = Set<Use>()
  for line in lines {
    if not seen.add(line.use()) { reused.add(line.use()) }
  }

  reused
}

fn contexts_in(lines: [Line], ever_reused: Set<Use>) -> List<Context> {
  reused = reused_in(lines)
  var contexts = List<Context>(), before: Text? = none, after: Text? = none
  for line in lines {
    contexts.push(Context { is_only_use: not reused.has(line.use()), before })
    if not ever_reused.has(line.use()) { before = line.cue }
  }

  for index, line in reverse lines {
    contexts[index].after = after
    if not ever_reused.has(line.use()) { after = line.cue }
  }

  contexts
}

// Returns the old line that each new one was, if any. The first `uncut` old lines were a sheet.
fn origins(old_lines: [Line], uncut: Size, new_lines: [Line]) -> List<Size?> {
  // If only the plans differ, no line has moved, even if it now reads as another did.
  if old_lines[..uncut].map(line => line.use()) == new_lines.map(line => line.use()) {
    return List.filled_by(uncut, index => some(Size(index)))
  }

  var (pairing, spares) = compare(old_lines, uncut, new_lines)

  // A line that reads as an old one did has moved. Failing that it has come back from being cut,
  // unless it may have been there all along.
  pairing.find(now => spares.take_removed(now, was => was.line == now.line))
  pairing.find(now => if spares.may_have_stayed(now) { none } else { spares.take_cut(now) })

  for kind in Edit.all {
    pairing.find(now => spares.take_removed(now, was => kind.explains(was, now)))
  }

  // One that may have stayed has come back after all, if other lines took those that it could be.
  pairing.find(now => spares.take_cut(now))
  pairing.origins
}

// `added` has the new lines that weren't simply unchanged.
type Pairing { origins: List<Size?>, added: List<Loose> }

// Asks for the origin of each line that still has none, in the sheet's order.
fn Pairing.find(edit self, origin_of: fn(Loose) -> Size?) {
  for now in @added {
    if @origins[now.position] is none { @origins[now.position] = origin_of(now) }
  }
}

// Pairs the lines that are unchanged, and returns the other old lines as spares.
fn compare(old_lines: [Line], uncut: Size, new_lines: [Line]) -> (Pairing, Spares) {
  reused = reused_in(old_lines).union(reused_in(new_lines))
  old_contexts = contexts_in(old_lines[..uncut], reused)
  new_contexts = contexts_in(new_lines, reused)
  var pairing = Pairing { origins: List.filled(new_lines.size, none), added: [] }
  var removed = List<Loose>(), spot = 0
  for change in diff.items(old_lines[..uncut], new_lines) {
    match change {
      :same(before, after) => {
        pairing.origins[after] = before
        spot += 1
      }
      :removed(at) =>
        removed.push(Loose { line: old_lines[at], position: at, spot, context: old_contexts[at] })
      :added(at) => pairing.added.push(Loose {
        line: new_lines[at],
        position: at,
        spot,
        context: new_contexts[at],
      })
    }
  }

  var cut = Map<Line, List<Size>>()
  for position in uncut..old_lines.size {
    cut.get_or_insert(old_lines[position], []).push(position)
  }

  (pairing, Spares { removed: removed.group_by(was => was.line.cue), cut })
}

// Returns an identity for each place.
pub fn Register.identify(self, sheet: Sheet) -> List<Text> {
  claim result.size == sheet.places.size

  known = @entries.all().to_list().sorted_by(((_, entry)) => (entry.is_cut, entry.position))
  lines = sheet.places.map(place => line_of(place))
  uncut = known.count(((_, entry)) => not entry.is_cut)
  var taken = Set.of(known.map(((identity, _)) => identity)), identities = List<Text>()
  for index, origin in origins(known.map(((_, entry)) => entry.line), uncut, lines) {
    identities.push(match origin {
      some(before) => known[before].0
      none => new_identity(lines[index], edit taken)
    })
  }

  identities
}

// Timings may have been saved before there was a register, under just the identities that this
// gives when it's empty. So changing their form would lose what was learned.
fn new_identity(line: Line, edit taken: Set<Text>) -> Text {
  var number = 0
  loop {
    identity = "{line.cue} {number} {line.version}"
    if taken.add(identity) { return identity }
    number += 1
  }
}

// Makes this the sheet that later ones are compared with.
pub fn Register.record(edit self, sheet: Sheet, identities: [Text]) {
  is_present = Set.of(identities)
  for (identity, entry) in @entries.all().to_list() {
    if not entry.is_cut and not is_present.has(identity) {
      @entries.put(identity, Entry { ..entry, is_cut: true })
    }
  }

  for position, place in sheet.places {
    entry = Entry { line: line_of(place), position, is_cut: false }
    if @entries.get(identities[position]) != entry { @entries.put(identities[position], entry) }
  }
}
