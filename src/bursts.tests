import ./samples { candidates_in, night_of, sheet_of }

// Takes the whole night for one burst, and gives each firing's places.
fn places_as_fired(sheet_outline: Str, night_outline: Str) -> List<List<Size>> {
  sheet = sheet_of(sheet_outline)
  night = night_of(night_outline)
  as_fired(sheet, night, candidates_in(sheet, night)).map(reading => reading.places)
}

test "a pause of over a second ends a burst" {
  night = night_of("A A:1 A:1 A:1.001 A A:0")
  expect find(night, candidates_in(sheet_of("A"), night)) == [(0, 3), (3, 4), (4, 6)]
  expect find(night, []) == []
}

test "a burst only fits a passage that has all of it, in order" {
  sheet = "A B:0.5 D:0 A B:0.5 C:0 X B:0.5 C:0"
  expect places_as_fired(sheet, "A B:0.5 C:0.02") == [[3], [4], [5]]
  expect places_as_fired(sheet, "A B:0.5") == [[0, 3], [1, 4]]
  expect places_as_fired(sheet, "A C:0.5 B:0.02") == [[], [], []]
}

test "a burst only fits a passage whose planned gaps are within a second of its own" {
  expect places_as_fired("A B:1.5", "A B:0.5") == [[0], [1]]
  expect places_as_fired("A B:1.501", "A B:0.5") == [[], []]
}
