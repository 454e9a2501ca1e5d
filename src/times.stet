// The running times of a night's scenes, its acts and the whole show.
import ./alignment { Alignment }
import ./forecast
import ./gaps { Normals }
import ./performance { Performance }
import ./progress
import ./routes
import ./scenes { Scenes }
import ./sheet { Sheet }

// The time that the show spent in a scene. `stopped` is part of `whole`, and is none with no stops.
pub data Stay { whole: Duration = 0s, stopped: Duration? = none }

pub fn Stay.running(self) -> Duration { @whole - (@stopped else 0s) }

fn Stay.plus(self, other: Stay) -> Stay {
  stopped = @stopped.map(length => length + (other.stopped else 0s)) else other.stopped
  Stay { whole: @whole + other.whole, stopped }
}

// What's known about a scene, or about several in a row.
pub data Tally {
  began: Moment? = none,  // its earliest matched firing
  stay: Stay = Stay {},
  is_running: Bool = false,
  is_on_route: Bool = false,  // It has a cue in tonight's versions.
  due: Moment? = none,        // when the first of those is expected, if it's still to come
  expected: Duration = 0s,
}

fn Tally.followed_by(self, later: Tally) -> Tally {
  Tally {
    began: @began.map(at => min(at, later.began else at)) else later.began,
    stay: @stay.plus(later.stay),
    is_running: @is_running or later.is_running,
    is_on_route: @is_on_route or later.is_on_route,
    due: if @is_on_route { @due } else { later.due },
    expected: @expected + later.expected,
  }
}

// A version that was begun and then given up is off the route, but its time still has to show.
fn Tally.is_listed(self) -> Bool { @is_on_route or @began is not none }

pub type Part = act(Text) | scene(Text) | show

pub data Entry { part: Part, tally: Tally }

spec fn is_in_time_order(performance: Performance) -> Bool {
  performance.firings.map(firing => firing.at).is_sorted()
}

// The microseconds that a scene's entry accounts for, running or stopped.
spec fn time_in_scene(entry: Entry) -> Int {
  if entry.part is :scene(_) { entry.tally.stay.whole.micros() } else { 0 }
}

// The microseconds from the first matched firing to the last.
spec fn time_played(performance: Performance, alignment: Alignment) -> Int {
  first = alignment.verdicts.find_where(verdict => verdict is :matched(_)) else return 0
  last = alignment.verdicts.find_last_where(verdict => verdict is :matched(_)) else return 0
  (some(one), some(other)) =
    (performance.firings.get(first), performance.firings.get(last)) else return 0
  (other.at - one.at).micros()
}

// Returns each act followed by its scenes, and then the show. `now` is none for a night that's
// closing, which has nothing running or due.
pub fn entries(
  sheet: Sheet,
  performance: Performance,
  alignment: Alignment,
  normals: Normals,
  now: Moment?,
) -> List<Entry> {
  // No moment between the first matched firing and the last is lost or counted twice.
  claim if is_in_time_order(performance) {
    result.sum(entry => time_in_scene(entry)) == time_played(performance, alignment)
  }

  claim if now is none {
    every entry in result { not entry.tally.is_running and entry.tally.due is none }
  }

  scenes = Scenes(sheet)
  tallies = tally_scenes(sheet, scenes, performance, alignment, normals, now)
  var found = List<Entry>()
  for index, scene in scenes.in_order {
    invariant found.sum(entry => time_in_scene(entry))
      == tallies[..index].sum(tally => tally.stay.whole.micros())

    if not scene.act.is_empty() and scenes.in_order.get(index - 1)?.act != scene.act {
      rest = scenes.in_order[index..]
      act = total(
        tallies[index..][..rest.find_where(later => later.act != scene.act) else rest.size]
      )
      if act.is_listed() { found.push(Entry { part: :act(scene.act), tally: act }) }
    }

    tally = tallies[index]
    if tally.is_listed() { found.push(Entry { part: :scene(scene.name), tally }) }
  }

  found.push(Entry { part: :show, tally: total(tallies) })
  found
}

fn total(tallies: [Tally]) -> Tally {
  claim if tallies.all(tally => not tally.is_running and tally.due is none) {
    not result.is_running and result.due is none
  }

  var sum = Tally {}
  for tally in tallies { sum = sum.followed_by(tally) }
  sum
}

fn tally_scenes(
  sheet: Sheet,
  scenes: Scenes,
  performance: Performance,
  alignment: Alignment,
  normals: Normals,
  now: Moment?,
) -> List<Tally> {
  claim result.size == scenes.in_order.size
  claim every tally in result { tally.began is not none or tally.stay.whole == 0s }
  claim if is_in_time_order(performance) {
    result.sum(tally => tally.stay.whole.micros()) == time_played(performance, alignment)
  }

  claim if now is none {
    every tally in result { not tally.is_running and tally.due is none }
  }

  began = scenes.beginnings(performance, alignment)
  stayed = stays(scenes, performance, alignment)
  var tallies =
    List.filled_by(began.size, scene => Tally { began: began[scene], stay: stayed[scene] })

  // The report says which versions were played, and the forecast says which are still to come.
  var route = routes.whole(sheet, alignment)
  to_come = Map.of_pairs(
    now.map(at => progress.cues_to_come(sheet, performance, alignment, normals, at)) else []
  )
  if not to_come.is_empty() {
    current = progress.current(sheet, alignment)?.place
    route = route.filter(place => current is some(latest) and place <= latest) + to_come.keys()
    if current is some(place) { tallies[scenes.of_place[place]].is_running = true }
  }

  lengths = forecast.expected_gaps(sheet, normals, route)
  for index, place in route {
    edit tally = tallies[scenes.of_place[place]]
    if not tally.is_on_route { tally.due = to_come.get(place) }
    tally.is_on_route = true
    if index < lengths.size { tally.expected += lengths[index] }
  }

  tallies
}

// Gives the time from each matched firing to the next to one scene. That's the scene of the
// furthest place on the firing's pass, so a cue that fires out of turn doesn't take the show back.
fn stays(scenes: Scenes, performance: Performance, alignment: Alignment) -> List<Stay> {
  claim result.size == scenes.in_order.size
  claim every scene, stay in result { stay.whole == 0s or scenes.has_match(scene, alignment) }
  claim if is_in_time_order(performance) {
    result.sum(stay => stay.whole.micros()) == time_played(performance, alignment)
  }

  spec first = alignment.verdicts.find_where(verdict => verdict is :matched(_))
  spec var last = 0
  var found = List.filled(scenes.in_order.size, Stay {})
  var furthest = Map<Size, Size>()    // by pass
  var latest: (Size, Moment)? = none  // the scene that the show is in, and since when
  for firing, verdict in alignment.verdicts {
    invariant every _, place in furthest {
      scenes.of_place.get(place) is some(scene) and scenes.has_match(scene, alignment)
    }

    invariant match latest {
      none => found.all(stay => stay.whole == 0s)
        and every earlier in 0..firing { alignment.verdicts[earlier] is :unmatched(_) }
      some((scene, since)) => scenes.has_match(scene, alignment)
        and first is some(start)
        and start <= last < firing
        and last < performance.firings.size
        and since == performance.firings[last].at
        and alignment.verdicts[last] is :matched(_)
        and (every later in last + 1..firing { alignment.verdicts[later] is :unmatched(_) })
        and if is_in_time_order(performance) {
          found.sum(stay => stay.whole.micros()) == (since - performance.firings[start].at).micros()
            and every stay in found { 0s <= stay.whole <= since - performance.firings[start].at }
        }
    }

    :matched(slot) = verdict else continue
    at = performance.firings[firing].at
    if latest is some((scene, since)) {
      stay = Stay { whole: at - since, stopped: performance.time_stopped(since, at) }
      found[scene] = found[scene].plus(stay)
    }

    place = max(slot.place, furthest.get(slot.pass) else slot.place)
    furthest[slot.pass] = place
    latest = (scenes.of_place[place], at)
    spec last = firing
  }

  found
}
