const with_understudy = """
  # A comment, and then a blank line.

  scene Act 1:  the well
  LX 1   0     House  to half
  version principal
    SQ 1   4.5
    scene The dream
    FLY 1  1:00
  version understudy
    SQ 1u  10
  version cut
  end
  LX 2   2
  """

test "a cue line gives a desk, a cue, a planned gap and a note" {
  places = parse(with_understudy).places
  expect places.map(place => "{place.cue}") == ["LX 1", "SQ 1", "FLY 1", "SQ 1u", "LX 2"]
  expect places.map(place => place.planned) == [0s, 4.5s, 1m, 10s, 2s]
  expect places[0].note == "House to half"
}

test "each version starts from the cue before the choice, and leads to the cue after it" {
  parsed = parse(with_understudy)
  (places, choices) = (parsed.places, parsed.choices)
  expect choices == [["principal", "understudy", "cut"]]
  expect places.map(place => place.follows) == [[], [0], [1], [0], [0, 2, 3]]
  expect places.map(place => place.from_top.steps) == [0, 1, 2, 1, 1]
  expect places.map(place => place.from_top.time) == [0s, 4.5s, 64.5s, 10s, 2s]
  expect places[1].distance_to(places[2]) == Distance { steps: 1, time: 1m }
  expect places[1].distance_to(places[4]) == Distance { steps: 2, time: 62s }
  expect places[3].distance_to(places[4]) == Distance { steps: 1, time: 2s }
  expect places[2].scene == "The dream" and places[3].scene == "Act 1: the well"
}

test "only places in different versions of the same choice are rivals" {
  places = parse(with_understudy + "\nversion a\nLX 3 1\nversion b\nend").places
  expect places.map(place => place.is_rival_of(places[1]))
    == [false, false, false, true, false, false]
}

test "an act lasts until the next, and leaves the scene's name as it was" {
  places = parse("LX 1 0\nscene Well\nact  Part One\nLX 2 1\nLX 3 1\nact Two\nLX 4 1").places
  expect places.map(place => place.act) == ["", "Part One", "Part One", "Two"]
  expect places.map(place => place.scene) == ["", "Well", "Well", "Well"]
}

fn fault_in(text: Str) -> (Int, Problem)? {
  _ = parse(text) catch e { return (e.line_number, e.problem) }
  none
}

test "a bad sheet is refused with its line and the reason" {
  expect fault_in("") == (1, :no_cues)
  expect fault_in("LX 1 0\nLX 2") == (2, :bad_line)
  expect fault_in("version two 2") == (1, :bad_line)
  expect fault_in("LX 1 0 ".pad_end(251, 'x')) == (1, :long_line)
  expect fault_in("LX 1 soon") == (1, :bad_gap)
  expect fault_in("LX é 1") == (1, :bad_name)
  expect fault_in("LX 1 0\nend") == (2, :stray_end)
  expect fault_in("version a\nLX 1 0\nend") == (3, :lone_version)
  expect fault_in("LX 1 0\nact") == (2, :bad_line)
  expect fault_in("version a\nact Two\nversion b\nend\nLX 1 0") == (2, :act_in_choice)
  expect fault_in("version a\nversion a") == (2, :repeated_version)
  expect fault_in("version a\nversion b\nLX 1 0") == (3, :missing_end)
  expect fault_in("SQ bell 1\n".repeat(101)) == (101, :too_many_uses)
  expect fault_in(List.filled_by(5_001, n => "LX {n} 1").join("\n")) == (5_001, :too_many_cues)
}

test "a sheet that was saved on Windows is read too" {
  expect parse("\u{feff}LX 1 0\r\nLX 2 3\r\n") == parse("LX 1 0\nLX 2 3")
}

test "no text makes the reader panic" (text: Text) { _ = fault_in(text) }
