// Divides the sheet into scenes. A scene is a run of cue lines with the same act and scene name, so
// a name that comes back later is another scene.
import ./alignment { Alignment }
import ./performance { Performance }
import ./sheet { Sheet }

// `act` is empty before the first act, and `name` is "-" if the sheet gives none.
pub data Scene { act: Text, name: Text }

pub type Scenes {
  pub readonly in_order: List<Scene>,
  pub readonly of_place: List<Size>,  // for each place, its scene's position in `in_order`
}

pub fn Scenes.new(sheet: Sheet) -> Scenes {
  var in_order = List<Scene>(), of_place = List<Size>()
  for place in sheet.places {
    scene = Scene { act: place.act, name: if place.scene.is_empty() { "-" } else { place.scene } }
    if in_order.last() != scene { in_order.push(scene) }
    of_place.push(in_order.size - 1)
  }

  Scenes { in_order, of_place }
}

pub spec fn Scenes.has_match(self, scene: Int, alignment: Alignment) -> Bool {
  any verdict in alignment.verdicts {
    verdict is :matched(slot) and @of_place.get(slot.place) is some(own) and own == scene
  }
}

// Returns the time of each scene's earliest matched firing.
pub fn Scenes.beginnings(self, performance: Performance, alignment: Alignment) -> List<Moment?> {
  claim result.size == @in_order.size
  claim every scene, time in result { (time is not none) == @has_match(scene, alignment) }

  var times: List<Moment?> = List.filled(@in_order.size, none)
  for firing, verdict in alignment.verdicts {
    if verdict is :matched(slot) and times[@of_place[slot.place]] is none {
      times[@of_place[slot.place]] = performance.firings[firing].at
    }
  }

  times
}
