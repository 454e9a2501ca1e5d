// Finds the scenes that were taken slow or quick as a whole, as when a song's tempo is off.
import ./alignment { Alignment }
import ./gaps { Normals }
import ./normal { Normal }
import ./performance { Performance }
import ./scenes { Scenes }
import ./sheet { Sheet }

const min_percent = 2.0
const min_gaps_explained = 3

// A slow or quick scene. `scene` is its position among the sheet's, and `began` is its earliest
// matched firing. Its gaps took `factor` times as long as they usually do.
pub data Pace { scene: Size, name: Text, began: Moment, factor: F64 }

// This is negative for a quick scene. It's rounded to nine places, or a float's error could make
// exactly 2% fall short, or send exactly 2.5% the wrong way.
pub fn Pace.percent(self) -> F64 { ((@factor - 1.0) * 1e11).round() / 1e9 }

// The product is rounded to a microsecond, and saturates as any Duration does.
fn Pace.applied_to(self, normal: Normal) -> Normal {
  micros = (F64(normal.typical.micros()) * @factor).round()
  Normal { ..normal, typical: 1us * micros.to_int_clamped(Int.min_value(), Int.max_value()) }
}

// Cues that are called together say nothing about a tempo, and nor does a loose gap.
fn follows_pace(normal: Normal) -> Bool { normal.tolerance is not none and normal.typical > 1s }

// One playing of a gap that follows its scene's pace.
data Playing { length: Duration, normal: Normal }

fn Playing.is_explained_by(self, pace: Pace) -> Bool {
  @normal.deviation(@length) is not none and pace.applied_to(@normal).deviation(@length) is none
}

fn median_factor(playings: [Playing]) -> F64 {
  require not playings.is_empty()

  factors = playings
    .map(each => F64(each.length.micros()) / F64(each.normal.typical.micros()))
    .sorted_by(factor => factor)
  (factors[(factors.size - 1) / 2] + factors[factors.size / 2]) / 2.0
}

// Returns the slow and quick scenes, in the sheet's order.
pub fn unusual(
  sheet: Sheet,
  performance: Performance,
  alignment: Alignment,
  normals: Normals,
) -> List<Pace> {
  scenes = Scenes(sheet)
  var by_scene = List.filled(scenes.in_order.size, List<Playing>())
  for gap in gaps.measure(sheet, performance, alignment) {
    normal = normals.get(gap.ends()) else continue
    if follows_pace(normal) and not gap.is_hold(sheet, normals) {
      by_scene[scenes.of_place[gap.from.place]].push(Playing { length: gap.length, normal })
    }
  }

  beginnings = scenes.beginnings(performance, alignment)
  var paces = List<Pace>()
  for scene, playings in by_scene {
    if playings.is_empty() { continue }
    began = beginnings[scene] else panic("a gap was played in a scene that never began")
    pace = Pace { scene, name: scenes.in_order[scene].name, began, factor: median_factor(playings) }
    if pace.percent().abs() >= min_percent
        and playings.count(each => each.is_explained_by(pace)) >= min_gaps_explained {
      paces.push(pace)
    }
  }

  paces
}

// Returns the normals as they'd be if these scenes were always taken at tonight's pace.
pub fn applied(sheet: Sheet, normals: Normals, paces: [Pace]) -> Normals {
  scenes = Scenes(sheet)
  by_scene = Map.of(paces, pace => (pace.scene, pace))
  var paced = copy normals
  for (from, to), normal in normals {
    if by_scene.get(scenes.of_place[from]) is some(pace) and follows_pace(normal) {
      paced[(from, to)] = pace.applied_to(normal)
    }
  }

  paced
}
