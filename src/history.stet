// The lengths that each gap had on earlier nights.
import server/store
import ./gaps { Normals }
import ./normal { Normal }
import ./performance { Performance }
import ./sheet { Sheet }

// A show drifts over a long run. The nights are counted for each gap, so a version that's seldom
// played keeps its own.
const nights_remembered = 20

// Nights are numbered from 0, in the order that they were closed.
data Sample { night: Size, length: Duration }
data Samples { oldest_first: List<Sample> }

// The identities of a gap's two places, so that its row outlasts edits to the sheet.
type Key = (Text, Text)

fn key_of(sheet: Sheet, from: Size, to: Size) -> Key {
  (sheet.places[from].identity, sheet.places[to].identity)
}

pub type History { samples: store.Table<(Text, Text), Samples> = store.Table() }

pub History is store.Tables

pub fn History.new() -> History { History {} }

spec fn History.holds(self, key: Key, sample: Sample) -> Bool {
  @samples.row(key) is some(samples) and samples.oldest_first.has(sample)
}

// Every timing here was already in `was`.
pub spec fn History.adds_nothing_to(self, was: History) -> Bool {
  every key: Key {
    every sample: Sample {
      if @holds(key, sample) { was.holds(key, sample) }
    }
  }
}

// Each timing that wasn't in `was` is the time between two firings that had no stop between them.
pub spec fn History.adds_no_lost_time_to(self, was: History, performance: Performance) -> Bool {
  every key: Key {
    every sample: Sample {
      if @holds(key, sample) { was.holds(key, sample) or performance.ran_for(sample.length) }
    }
  }
}

pub fn History.normals(self, sheet: Sheet) -> Normals {
  // A gap's normal comes from its own saved timings, and from nothing else.
  claim every (from, to), learned in result { @normal_at(sheet, from, to) == learned }

  // Every gap that has timings has a normal.
  claim every to, place in sheet.places {
    every from in place.follows { result.get((from, to)) == @normal_at(sheet, from, to) }
  }

  var normals = Normals()
  for to, place in sheet.places {
    for from in place.follows {
      if @normal_at(sheet, from, to) is some(learned) { normals[(from, to)] = learned }
    }
  }

  normals
}

fn History.normal_at(self, sheet: Sheet, from: Size, to: Size) -> Normal? {
  claim result == match @samples.row((sheet.places[from].identity, sheet.places[to].identity)) {
    some(samples) => normal.learn(samples.oldest_first.map(sample => sample.length))
    none => none
  }

  samples = try @samples.get(key_of(sheet, from, to))
  normal.learn(samples.oldest_first.map(sample => sample.length))
}

// If a passage was repeated, only its last playing counts.
pub fn History.learn(edit self, sheet: Sheet, performance: Performance, night: Size) {
  spec lessons = gaps.lessons(sheet, performance, (old self).normals(sheet))

  // A stopped show's lost time never enters the normal timings.
  claim @adds_no_lost_time_to(old self, performance)

  // All that's saved is what the night offered, each under its own gap.
  claim every key: Key {
    every sample: Sample {
      if @holds(key, sample) and not (old self).holds(key, sample) {
        sample.night == night and any gap in lessons {
          key == key_of(sheet, gap.from.place, gap.to.place) and sample.length == gap.length
        }
      }
    }
  }

  // Every gap that it offered now has a timing from tonight.
  claim every gap in lessons {
    @samples.row(key_of(sheet, gap.from.place, gap.to.place))?.oldest_first.last()?.night == night
  }

  for gap in gaps.lessons(sheet, performance, @normals(sheet)) {
    @add(key_of(sheet, gap.from.place, gap.to.place), Sample { night, length: gap.length })
  }
}

fn History.add(edit self, key: Key, sample: Sample) {
  claim @samples.differs_only_at(old @samples, key)
  claim @samples.row(key) is some(samples) and samples.oldest_first.last() == sample
  claim every other: Sample {
    if @holds(key, other) { other == sample or (old self).holds(key, other) }
  }

  var kept = (@samples.get(key)?.oldest_first else []).filter(other => other.night != sample.night)
  kept.push(sample)
  @samples.put(key, Samples { oldest_first: kept.last_items(nights_remembered) })
}

pub fn History.forget(edit self, night: Size) {
  // It takes out all of that night's timings, and no others.
  claim every key: Key {
    every sample: Sample {
      @holds(key, sample) == ((old self).holds(key, sample) and sample.night != night)
    }
  }

  claim @adds_nothing_to(old self)

  for (key, samples) in @samples.all().to_list() {
    kept = samples.oldest_first.filter(sample => sample.night != night)
    if kept.is_empty() {
      @samples.remove(key)
    } else if kept.size < samples.oldest_first.size {
      @samples.put(key, Samples { oldest_first: kept })
    }
  }
}
