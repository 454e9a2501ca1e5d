// The lengths that each gap had on earlier nights.
import server/store
import ./gaps { Normals }
import ./normal { Normal }
import ./performance { Performance }
import ./register { Register }
import ./sheet { Sheet }

// A show drifts over a long run. The nights are counted for each gap, so a version that's seldom
// played keeps its own.
const nights_remembered = 20

// Nights are numbered from 0, in the order that they were closed.
data Sample { night: Size, length: Duration }
data Samples { oldest_first: List<Sample> }

// The identities of a gap's two places, so that its row outlasts edits to the sheet.
type Key = (Text, Text)

fn key_of(identities: [Text], from: Size, to: Size) -> Key { (identities[from], identities[to]) }

pub type History {
  samples: store.Table<(Text, Text), Samples> = store.Table(),
  register: Register = Register.new(),
}

pub History is store.Tables

pub fn History.new() -> History { History {} }

spec fn History.holds(self, key: Key, sample: Sample) -> Bool {
  @samples.row(key) is some(samples) and samples.oldest_first.has(sample)
}

// Every timing here was already in `was`.
pub spec fn History.adds_nothing_to(self, was: History) -> Bool {
  every key: Key {
    every sample: Sample {
      if @holds(key, sample) { was.holds(key, sample) }
    }
  }
}

// Each timing that wasn't in `was` is the time between two firings that had no stop between them.
pub spec fn History.adds_no_lost_time_to(self, was: History, performance: Performance) -> Bool {
  every key: Key {
    every sample: Sample {
      if @holds(key, sample) { was.holds(key, sample) or performance.ran_for(sample.length) }
    }
  }
}

pub spec fn History.is_without(self, was: History, night: Size) -> Bool {
  every key: Key {
    every sample: Sample {
      @holds(key, sample) == (was.holds(key, sample) and sample.night != night)
    }
  }
}

pub fn History.normals(self, sheet: Sheet) -> Normals {
  spec known_as = @register.identify(sheet)

  // A gap's normal comes from its own saved timings, and from nothing else.
  claim every (from, to), learned in result { @normal_at(known_as, from, to) == learned }

  // Every gap that has timings has a normal.
  claim every to, place in sheet.places {
    every from in place.follows { result.get((from, to)) == @normal_at(known_as, from, to) }
  }

  identities = @register.identify(sheet)
  var normals = Normals()
  for to, place in sheet.places {
    for count, from in place.follows {
      invariant every (one, other), learned in normals {
        @normal_at(identities, one, other) == learned
      }

      invariant every done in 0..to {
        every before in sheet.places[done].follows {
          normals.get((before, done)) == @normal_at(identities, before, done)
        }
      }

      invariant every before in place.follows[..count] {
        normals.get((before, to)) == @normal_at(identities, before, to)
      }

      if @normal_at(identities, from, to) is some(learned) { normals[(from, to)] = learned }
    }
  }

  normals
}

fn History.normal_at(self, identities: [Text], from: Size, to: Size) -> Normal? {
  claim result == match @samples.row((identities[from], identities[to])) {
    some(samples) => normal.learn(samples.oldest_first.map(sample => sample.length))
    none => none
  }

  samples = try @samples.get(key_of(identities, from, to))
  normal.learn(samples.oldest_first.map(sample => sample.length))
}

// If a passage was repeated, only its last playing counts.
pub fn History.learn(edit self, sheet: Sheet, performance: Performance, night: Size) {
  spec lessons = gaps.lessons(sheet, performance, (old self).normals(sheet))
  spec known_as = (old self).register.identify(sheet)

  // A stopped show's lost time never enters the normal timings.
  claim @adds_no_lost_time_to(old self, performance)

  // All that's saved is what the night offered, each under its own gap.
  claim every key: Key {
    every sample: Sample {
      if @holds(key, sample) and not (old self).holds(key, sample) {
        sample.night == night and any gap in lessons {
          key == key_of(known_as, gap.from.place, gap.to.place) and sample.length == gap.length
        }
      }
    }
  }

  // Every gap that it offered now has a timing from tonight.
  claim every gap in lessons {
    @samples.row(key_of(known_as, gap.from.place, gap.to.place))?.oldest_first.last()?.night
      == night
  }

  identities = @register.identify(sheet)
  for gap in gaps.lessons(sheet, performance, @normals(sheet)) {
    @add(key_of(identities, gap.from.place, gap.to.place), Sample { night, length: gap.length })
  }

  @register.record(sheet, identities)
}

fn History.add(edit self, key: Key, sample: Sample) {
  claim @samples.differs_only_at(old @samples, key)
  claim @samples.row(key) is some(samples) and samples.oldest_first.last() == sample
  claim every other: Sample {
    if @holds(key, other) { other == sample or (old self).holds(key, other) }
  }

  var kept = (@samples.get(key)?.oldest_first else []).filter(other => other.night != sample.night)
  kept.push(sample)
  @samples.put(key, Samples { oldest_first: kept.last_items(nights_remembered) })
}

pub fn History.forget(edit self, night: Size) {
  // It takes out all of that night's timings, and no others.
  claim @is_without(old self, night)
  claim @adds_nothing_to(old self)

  for (key, samples) in @samples.all().to_list() {
    kept = samples.oldest_first.filter(sample => sample.night != night)
    if kept.is_empty() {
      @samples.remove(key)
    } else if kept.size < samples.oldest_first.size {
      @samples.put(key, Samples { oldest_first: kept })
    }
  }
}
