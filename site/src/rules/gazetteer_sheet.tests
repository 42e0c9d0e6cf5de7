import ../example/example
import ./fixtures { country, place_rows, places_heading, read_gazetteer }

fn counts(list: Gazetteer) -> List<Int> { Level.all.map(level => list.count(level)) }

test "each province and district is listed once, and namesakes are kept apart" {
  expect counts(country()) == [2, 3, 8]
  expect counts(read_gazetteer(example.gazetteer)) == [3, 8, 48]
  expect country().places.any(place => place.names() == ["Warsaj", "Old Mill", "Asiab"])
}

test "a district may have no villages" {
  expect counts(read_gazetteer("{places_heading}Darwan,P1,Markaz,D1")) == [1, 1, 0]
}

test "districts of the same name stay apart when only the villages have codes" {
  list = read_gazetteer("Province,District,Village,Code\nA,Markaz,Bagh,1\nB,Markaz,Bagh,2")
  expect list.places.map(place => place.code.text) == ["A", "A/Markaz", "1", "B", "B/Markaz", "2"]
}

test "the names that stand in for codes aren't found as codes" {
  list = read_gazetteer("Province,District,Village,Code\nA,Markaz,Bagh,1")
  expect list.coded("a", :province, none) == [] and list.coded("a markaz", :district, none) == []
  expect list.coded("1", :village, none) == [2]
}

test "capitals don't split a district that has no code" {
  list = read_gazetteer("Province,District,Village,Code\nA,Shorab,Bagh,1\nA,SHORAB,Bagh,2")
  expect list.places.map(place => place.code.text) == ["A", "A/Shorab", "1", "2"]
}

test "a row that's incomplete or contradicts another is refused by its number" {
  cases = [
    ("Darwan,P1,,,Kotal,V9", "Row 10 has no district name."),
    ("Darwan,P1,Markaz,D1,Kotal", "Row 10 has no village code."),
    (
      "Darwan,P1,Shorab,D2,Kotal,V2",
      "Row 10 gives Kotal the code V2, which already belongs to Qala in Markaz.",
    ),
  ]
  for (row, expected) in cases {
    _ = read_gazetteer("{places_heading}{place_rows}\n{row}") catch problem {
      expect problem.message == expected
      continue
    }

    panic("the row was accepted")
  }
}

const first_row = "North,P1,East,D1,Bagh,V1,Old Mill\n"

// Returns why the gazetteer is refused when this row follows the first.
fn refusal(row: Str) -> Text? {
  _ = read_gazetteer(places_heading + first_row + row) catch problem { return problem.message }
  none
}

test "a name with a hyphen and one without can't share a code" {
  text = "{places_heading}North,P1,East,D1,Deh-Now,V1\nNorth,P1,East,D1,Dehnow,V1"
  expect read_gazetteer(text) fails Unreadable { .. }
}

test "a code that comes again with another name is refused, at any level" {
  expect refusal("South,P1,West,D2,Qala,V2")
    == "Row 3 gives South the code P1, which already belongs to North."
  expect refusal("North,P1,West,D1,Qala,V2")
    == "Row 3 gives West the code D1, which already belongs to East in North."

  // Neither an equivalent spelling nor one of its other names will do.
  name = each("Qala", "Baagh", "Bagh village", "Old Mill")
  expect refusal("North,P1,East,D1,{name},V1")
    == "Row 3 gives {name} the code V1, which already belongs to Bagh in East. "
      + "A village’s second name belongs in Other names."
}

test "a repeated row is accepted, whatever its capitals, accents and punctuation" {
  list = read_gazetteer(places_heading + first_row + "NORTH,P1,East.,D1,Bāgh,V1,Asiab")
  expect counts(list) == [1, 1, 1]
  expect list.places[2].names() == ["Bagh", "Old Mill", "Bāgh", "Asiab"]
}

// With two names and two codes for each level, rows often repeat or contradict each other.
type Cell = a | b
type Cells = [Cell; 6]

// Whether the rows have a code in common, and differ in its name or in anything above it.
fn contradict(first: Cells, second: Cells) -> Bool {
  [1, 3, 5].any(
    code_at => first[code_at] == second[code_at] and first[..code_at] != second[..code_at]
  )
}

test "every row reads back as it was listed, unless two contradict" (rows: [Cells; 3]) {
  listed = rows[..each(2, 3)]
  lines = listed.map(cells => cells.map(cell => Text(cell.name)).join(","))
  text = places_heading + lines.join("\n")
  if listed.any(first => listed.any(second => contradict(first, second))) {
    expect read_gazetteer(text) fails Unreadable { .. }
    return
  }

  list = read_gazetteer(text)
  for at, cells in listed {
    id = list.find(Code { level: :village, text: cells[5].name })
    expect Level.all.map(level => "{list.name_at(id, level)},{list.code_at(id, level)}").join(",")
      == lines[at]
  }
}

test "without their codes, areas are as many as they would be with them" (rows: [(u8, u8); 5]) {
  // Without a code, an accent may be all that tells two areas apart.
  names = [
    ("Deh-e Now", 1), ("DEH E  NOW", 1), ("deh-e now.", 1), ("Hòa", 2), ("HÒA", 2), ("Hóa", 3),
  ]
  var coded: Text = places_heading, uncoded = "Province,District,Village,Code\n"
  for at, (upper, lower) in rows {
    (province, district) = (names[upper % names.size], names[lower % names.size])
    coded.add("{province.0},{province.1},{district.0},{province.1}{district.1},Bagh,{at}\n")
    uncoded.add("{province.0},{district.0},Bagh,{at}\n")
  }

  expect read_gazetteer(uncoded).places.map(place => place.parent)
    == read_gazetteer(coded).places.map(place => place.parent)
}
