fn place(level: Level, code: Str, name: Str, parent: PlaceId?) -> Place {
  Place { code: Code { level, text: code }, name, parent }
}

fn two_valleys() -> Gazetteer {
  var gazetteer = Gazetteer()
  north = gazetteer.add(place(:province, "1", "North", none))
  upper = gazetteer.add(place(:district, "1", "Upper", north))
  lower = gazetteer.add(place(:district, "2", "Lower", north))
  _ = gazetteer.add(place(:village, "1", "Bagh", upper))
  _ = gazetteer.add(place(:village, "2", "Bagh", lower))
  gazetteer
}

test "an area narrows the choices to the places inside it" {
  gazetteer = two_valleys()
  expect gazetteer.choices(:village, none) == [3, 4]
  expect gazetteer.choices(:village, 0) == [3, 4]
  expect gazetteer.choices(:village, 2) == [4]
  expect gazetteer.choices(:province, 2) == []
}

test "a place knows what it's in, and not what's in it" {
  gazetteer = two_valleys()
  expect Level.all.map(level => gazetteer.name_at(4, level)) == ["North", "Lower", "Bagh"]
  expect Level.all.map(level => gazetteer.code_at(2, level)) == ["1", "2", ""]
}

test "a code that comes again is the same place only if it has the same name" {
  var gazetteer = two_valleys()
  expect gazetteer.add(place(:village, "1", "Baagh", 1)) fails CodeTaken { by: 3 }
  expect gazetteer.add(place(:village, "1", "Bāgh", 1)) == 3
  expect gazetteer.add(place(:village, "1", "Bagh", 1)) == 3
  expect gazetteer.places[3].names() == ["Bagh", "Bāgh"]
}

test "a village can't be in two districts" {
  var gazetteer = two_valleys()
  expect gazetteer.add(place(:village, "1", "Bagh", 2)) fails CodeTaken { by: 3 }
}

test "a written code is found at its own level, and inside the area" {
  gazetteer = two_valleys()
  expect Level.all.map(level => gazetteer.coded("1", level, none)) == [[0], [1], [3]]
  expect gazetteer.coded("2", :village, 2) == [4]
  expect gazetteer.coded("2", :village, 1) == []
  expect gazetteer.coded("01", :village, none) == []
}

test "codes that are spelled alike are all found, and one that reads as blank never is" {
  var gazetteer = two_valleys()
  for code in ["É-1", "e 1", "E1", "N/A"] { _ = gazetteer.add(place(:village, code, "Qala", 1)) }
  expect gazetteer.coded("e 1", :village, none) == [5, 6]
  expect gazetteer.coded("n a", :village, none) == []
}
