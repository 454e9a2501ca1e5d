// The running times of a night's scenes, its acts and the whole show.
import ./alignment { Alignment }
import ./forecast
import ./gaps { Normals }
import ./performance { Performance }
import ./progress
import ./scenes { Scenes }
import ./sheet { Sheet }

// The time that the show spent in a scene. `stopped` is part of `whole`, and is none with no stops.
pub data Stay { whole: Duration = 0s, stopped: Duration? = none }

pub fn Stay.running(self) -> Duration { @whole - (@stopped else 0s) }

fn Stay.plus(self, other: Stay) -> Stay {
  stopped = @stopped.map(length => length + (other.stopped else 0s)) else other.stopped
  Stay { whole: @whole + other.whole, stopped }
}

// What's known about a scene, or about several in a row.
pub data Tally {
  began: Moment? = none,  // its earliest matched firing
  stay: Stay = Stay {},
  is_running: Bool = false,
  is_on_route: Bool = false,  // It has a cue in tonight's versions.
  due: Moment? = none,        // when the first of those is expected, if it's still to come
  expected: Duration = 0s,
}

fn Tally.followed_by(self, later: Tally) -> Tally {
  Tally {
    began: @began.map(at => min(at, later.began else at)) else later.began,
    stay: @stay.plus(later.stay),
    is_running: @is_running or later.is_running,
    is_on_route: @is_on_route or later.is_on_route,
    due: if @is_on_route { @due } else { later.due },
    expected: @expected + later.expected,
  }
}

// A version that was begun and then given up is off the route, but its time still has to show.
fn Tally.is_listed(self) -> Bool { @is_on_route or @began is not none }

pub type Part = act(Text) | scene(Text) | show

pub data Entry { part: Part, tally: Tally }

// Returns each act followed by its scenes, and then the show. `now` is none for a night that's
// closing, which has nothing running or due.
pub fn entries(
  sheet: Sheet,
  performance: Performance,
  alignment: Alignment,
  normals: Normals,
  now: Moment?,
) -> List<Entry> {
  scenes = Scenes(sheet)
  tallies = tally_scenes(sheet, scenes, performance, alignment, normals, now)
  var found = List<Entry>(), first = 0
  for act in scenes.in_order.chunks_by(scene => scene.act) {
    in_act = tallies[first..first + act.size]
    if not act[0].act.is_empty() and in_act.any(tally => tally.is_listed()) {
      found.push(Entry { part: :act(act[0].act), tally: total(in_act) })
    }

    for index, tally in in_act {
      if tally.is_listed() { found.push(Entry { part: :scene(act[index].name), tally }) }
    }

    first += act.size
  }

  found.push(Entry { part: :show, tally: total(tallies) })
  found
}

fn total(tallies: [Tally]) -> Tally {
  var sum = Tally {}
  for tally in tallies { sum = sum.followed_by(tally) }
  sum
}

fn tally_scenes(
  sheet: Sheet,
  scenes: Scenes,
  performance: Performance,
  alignment: Alignment,
  normals: Normals,
  now: Moment?,
) -> List<Tally> {
  began = scenes.beginnings(performance, alignment)
  stayed = stays(scenes, performance, alignment)
  var tallies =
    List.filled_by(began.size, scene => Tally { began: began[scene], stay: stayed[scene] })

  // The report says which versions were played, and the forecast says which are still to come.
  var route = progress.route(sheet, alignment)
  to_come = Map.of_pairs(
    now.map(at => progress.cues_to_come(sheet, performance, alignment, normals, at)) else []
  )
  if not to_come.is_empty() {
    current = progress.current(sheet, alignment)?.place
    route = route.filter(place => current is some(latest) and place <= latest) + to_come.keys()
    if current is some(place) { tallies[scenes.of_place[place]].is_running = true }
  }

  lengths = forecast.expected_gaps(sheet, normals, route)
  for index, place in route {
    edit tally = tallies[scenes.of_place[place]]
    if not tally.is_on_route { tally.due = to_come.get(place) }
    tally.is_on_route = true
    if index < lengths.size { tally.expected += lengths[index] }
  }

  tallies
}

// Gives the time from each matched firing to the next to one scene. That's the scene of the
// furthest place on the firing's pass, so a cue that fires out of turn doesn't take the show back.
fn stays(scenes: Scenes, performance: Performance, alignment: Alignment) -> List<Stay> {
  var found = List.filled(scenes.in_order.size, Stay {})
  var furthest = Map<Size, Size>()    // by pass
  var latest: (Size, Moment)? = none  // the scene that the show is in, and since when
  for firing, verdict in alignment.verdicts {
    :matched(slot) = verdict else continue
    at = performance.firings[firing].at
    if latest is some((scene, since)) {
      stay = Stay { whole: at - since, stopped: performance.time_stopped(since, at) }
      found[scene] = found[scene].plus(stay)
    }

    place = max(slot.place, furthest.get(slot.pass) else slot.place)
    furthest[slot.pass] = place
    latest = (scenes.of_place[place], at)
  }

  found
}
