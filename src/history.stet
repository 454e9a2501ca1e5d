// The lengths that each gap had on earlier nights.
import server/store
import ./gaps { Normals }
import ./normal
import ./performance { Performance }
import ./sheet { Sheet }

// A show drifts over a long run. The nights are counted for each gap, so a version that's seldom
// played keeps its own.
const nights_remembered = 20

// Nights are numbered from 0, in the order that they were closed.
data Sample { night: Size, length: Duration }
data Samples { oldest_first: List<Sample> }

// A row's key is the identities of a gap's two places, so that it outlasts edits to the sheet.
pub type History { samples: store.Table<(Text, Text), Samples> = store.Table() }

pub History is store.Tables

pub fn History.new() -> History { History {} }

pub fn History.normals(self, sheet: Sheet) -> Normals {
  var normals = Normals()
  for to, place in sheet.places {
    for from in place.follows {
      samples = @samples.get((sheet.places[from].identity, place.identity)) else continue
      if normal.learn(samples.oldest_first.map(sample => sample.length)) is some(learned) {
        normals[(from, to)] = learned
      }
    }
  }

  normals
}

// If a passage was repeated, only its last playing counts.
pub fn History.learn(edit self, sheet: Sheet, performance: Performance, night: Size) {
  for gap in gaps.lessons(sheet, performance, @normals(sheet)) {
    key = (sheet.places[gap.from.place].identity, sheet.places[gap.to.place].identity)
    var kept = (@samples.get(key)?.oldest_first else []).filter(sample => sample.night != night)
    kept.push(Sample { night, length: gap.length })
    @samples.put(key, Samples { oldest_first: kept.last_items(nights_remembered) })
  }
}

pub fn History.forget(edit self, night: Size) {
  for (key, samples) in @samples.all().to_list() {
    kept = samples.oldest_first.filter(sample => sample.night != night)
    if kept.is_empty() {
      @samples.remove(key)
    } else if kept.size < samples.oldest_first.size {
      @samples.put(key, Samples { oldest_first: kept })
    }
  }
}
