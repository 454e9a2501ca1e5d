import random
import ./review
import ./samples { draw_route, night_of, sheet_of }

fn route_after(night_outline: Str) -> Text {
  sheet = sheet_of("""
    A version=principal B C version=understudy X version=injured end
    D version=principal E version=understudy Y version=injured Z end F
    """)
  places = whole(sheet, alignment.align(sheet, night_of(night_outline)))
  places.map(place => sheet.places[place].cue.number).join(" ")
}

test "a version that was played is expected again, and otherwise the usual one is" {
  expect route_after("A") == "A B C D E F"
  expect route_after("A X") == "A X D Y F"
  expect route_after("A X D E") == "A X D E F"
  expect route_after("A B stop resume X") == "A X D Y F"
}

test "a principal who comes back is expected again" {
  sheet = sheet_of("version=principal P version=understudy U end ".repeat(3))
  expect whole(sheet, alignment.align(sheet, night_of("U P"))) == [1, 2, 4]
}

test "a version with no cues is told by the cues around it" {
  expect route_after("A D") == "A D Z F"
  expect route_after("A B D") == "A B C D E F"
}

type Role = Int where 0 <= it <= 2

test "whoever has been seen in a role is expected in the rest of its choices" (
  roles: List<Role>,
  is_covered: [Bool; 3],
) {
  var outline = "TOP", cues: List<Text> = ["TOP"]
  for choice, role in roles.first_items(12) {
    outline.add(" version=principal P{choice} version=cover{role} U{choice} end")
    cues.push(if is_covered[role] { "U{choice}" } else { "P{choice}" })
  }

  sheet = sheet_of(outline)
  for played in 0..cues.size {
    expected = whole(sheet, alignment.align(sheet, night_of(cues[..played + 1].join(" "))))
    for choice, role in roles.first_items(12) {
      cue = if roles[..played].has(role) { cues[choice + 1] } else { "P{choice}" }
      expect sheet.places[expected[choice + 1]].cue.number == cue
    }
  }
}

test "any way through a sheet is found, and has no skips" (seed: u32) {
  var rng = random.new(seed)
  (sheet, route) = draw_route(edit rng)
  aligned = alignment.align(sheet, night_of(route.map(place => "C{place}").join(" ")))
  expect whole(sheet, aligned) == route and review.skips(sheet, aligned).is_empty()
}
