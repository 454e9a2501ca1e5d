// Reads a cue sheet from its text. README.md describes the format.
import ./sheet { Branch, Cue, Distance, max_places_per_cue, Place, Sheet, Word }
import ./span

pub const max_bytes = 1 << 20
const max_line_size = 250  // A report may repeat a cue's note thousands of times.
const max_places = 5_000

pub table Problem  | message: Literal {
  bad_line         | "expected `DESK CUE GAP [NOTE]`, `act NAME`, `scene NAME`, `version NAME` or `end`"
  long_line        | "the line is over 250 bytes"
  bad_name         | "a name has to be 1 to 40 printable ASCII characters"
  bad_gap          | "a gap has to look like 4, 0.25, 2:30 or 1:15:00"
  repeated_version | "this choice already has a version with that name"
  lone_version     | "a choice needs at least two versions"
  act_in_choice    | "an act can't begin inside a choice"
  stray_end        | "there's no version to end"
  missing_end      | "the last choice has no `end`"
  no_cues          | "the sheet has no cues"
  too_many_cues    | "the sheet has more than 5,000 cues"
  too_many_uses    | "this cue is used more than 100 times"
}

pub data BadSheet { line_number: Int, problem: Problem }

// The point in the show at which the next cue would be added.
type Tip { follows: List<Size> = [], from_top: Distance = Distance {} }

// A choice that hasn't reached its `end`. Each version begins at `start`, in `scene`, and
// `finishes` has the tips of the versions before the current one.
type OpenChoice { start: Tip, scene: Text, versions: List<Word> = [], finishes: List<Tip> = [] }

type Reader {
  places: List<Place> = [],
  choices: List<List<Word>> = [],
  act: Text = "",
  scene: Text = "",
  tip: Tip = Tip {},
  choice: OpenChoice? = none,
}
  claim sheet.has_whole_choices(@places)
  claim if @choice is some(open) { not open.versions.is_empty() }

  // A place is in a choice that has ended, or else it and all that follow are in the open one.
  claim every index, place in @places {
    if place.branch is some(branch) and branch.choice >= @choices.size {
      @choice is not none
        and every later in index..@places.size { @places[later].branch?.choice == @choices.size }
    }
  }

pub fn parse(text: Str) -> Sheet fails BadSheet {
  var reader = Reader {}
  lines = text.trim_prefix("\u{feff}").lines()
  for index, line in lines {
    reader.read_line(line) catch problem { fail BadSheet { line_number: index + 1, problem } }
  }

  line_number = max(lines.size, 1)
  if reader.choice is not none { fail BadSheet { line_number, problem: :missing_end } }
  if reader.places.is_empty() { fail BadSheet { line_number, problem: :no_cues } }
  Sheet(reader.places, reader.choices)
}

fn word(text: Str) -> Word fails Problem { Word.of(text) else fail :bad_name }

fn Reader.read_line(edit self, line: Str) fails Problem {
  if line.is_blank() or line.trim_start().starts_with("#") { return }
  if line.size > max_line_size { fail :long_line }
  words = line.words().list()
  match words {
    ["act", _, ..] if @choice is not none => fail :act_in_choice
    ["act", _, ..] => @act = words[1..].join(" ")
    ["scene", _, ..] => @scene = words[1..].join(" ")
    ["version", name] => @begin_version(word(name))
    ["end"] => @end_choice()
    ["version" | "end", ..] => fail :bad_line
    [desk, number, gap, ..] => {
      cue = Cue { desk: word(desk), number: word(number) }
      @add_place(cue, span.parse(gap) else fail :bad_gap, words[3..].join(" "))
    }
    else => fail :bad_line
  }
}

fn Reader.add_place(edit self, cue: Cue, planned: Duration, note: Str) fails Problem {
  if @places.size >= max_places { fail :too_many_cues }
  if @places.count(place => place.cue == cue) >= max_places_per_cue { fail :too_many_uses }

  branch = @branch()
  Tip { follows, from_top } = @tip
  @places.push(Place {
    cue,
    act: @act,
    scene: @scene,
    note,
    branch,
    planned,
    follows,
    from_top: from_top.plus(Distance { time: planned }),
    detour: Distance {},
  })

  @tip = Tip {
    follows: [@places.size - 1],
    from_top: from_top.plus(Distance { steps: 1, time: planned }),
  }
}

fn Reader.branch(self) -> Branch? {
  choice = try @choice
  Branch { choice: @choices.size, version: try choice.versions.last() }
}

fn Reader.begin_version(edit self, name: Word) fails Problem {
  var choice = @choice else OpenChoice { start: @tip, scene: @scene }
  if choice.versions.has(name) { fail :repeated_version }
  if not choice.versions.is_empty() { choice.finishes.push(@tip) }
  choice.versions.push(name)
  @tip = choice.start
  @scene = choice.scene
  @choice = choice
}

// The next cue follows the end of every version. For a version with no cues, that's the cue before
// the choice.
fn Reader.end_choice(edit self) fails Problem {
  choice = @choice else fail :stray_end
  if choice.versions.size < 2 { fail :lone_version }
  finishes = choice.finishes + [@tip]
  for finish in choice.finishes {
    @tip.follows.extend(finish.follows)
    @tip.from_top.steps = min(@tip.from_top.steps, finish.from_top.steps)
    @tip.from_top.time = min(@tip.from_top.time, finish.from_top.time)
  }

  for edit place in @places {
    if place.branch is some(branch) and branch.choice == @choices.size {
      version = choice.versions.find(branch.version) else panic("a version wasn't begun")
      place.detour = finishes[version].from_top.minus(@tip.from_top)
    }
  }

  @tip.follows.sort()
  @tip.follows.dedup()
  @choices.push(choice.versions)
  @choice = none
}
