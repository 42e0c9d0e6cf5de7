import ./fixtures { country, country_index, workbook_of }
import ./matcher

// `households` has the heading that's picked for that column in each sheet, or none for the guess.
fn coded(texts: [Text], households: List<Text?> = []) -> Grid {
  var book = workbook_of(texts)
  for at, heading in households {
    var sheet = copy book.sheets[at]
    sheet.pasted.picked[:households] = heading else continue
    book.set_pasted(sheet.id, sheet.pasted)
  }

  today = day.read(book)
  all = today.reports else panic("no sheet is refused")
  coded_reports(country(), today, matcher.place_all(country_index(), Map(), all))
}

// Returns the lines without the nine columns that are always added.
fn as_lines(grid: Grid) -> List<Text> { grid.map(cells => cells[..cells.size - 9].join(",")) }

test "one sheet with text keeps its own columns" {
  expect as_lines(coded(["", "HH,Note,Village\n5,x,Qala", " "])) == ["HH,Note,Village", "5,x,Qala"]
}

test "the other columns are joined by heading, and one that a sheet lacks is blank" {
  grid = coded(["HH,Need,Village\n5,tents,Qala", "Place;People;Need;Families\n\nLangar;9;food;2"])
  expect as_lines(grid) == [
    "Sheet,Row,Team,Province,District,Village,Households,Need,People",
    "Sheet 1,2,,,,Qala,5,tents,",
    "Sheet 2,3,,,,Langar,2,food,9",
  ]
  expect grid[2][9..] == ["Zarkoh", "P2", "Markaz", "D3", "Langar", "V8", "2", "Village", ""]
}

test "a heading that's chosen in one sheet is blank there, if it's just a column of another" {
  grid =
    coded(["Village,Families\nQala,5", "Village,HH,Families\nQala,6,7"], households: [none, "HH"])
  expect as_lines(grid)[1..] == ["Sheet 1,2,,,,Qala,5,", "Sheet 2,2,,,,Qala,6,7"]
}

test "a fixed heading is marked, and never comes to be the same as another" {
  grid = coded(["Village,HH,Row,Placed at\nQala,5,a,b", "Village,HH,Row (as sent)\nQala,6,c"])
  expect grid[0][7..10] == ["Row (as sent) (as sent)", "Placed at (as sent)", "Row (as sent)"]
  expect grid[1][7..10] == ["a", "b", ""] and grid[2][7..10] == ["", "", "c"]
}

// Each cell says which sheet and column it's from, so it can be looked for in the result.
test "every cell comes out once, under its own heading or the one it was chosen for" (
  drawn: [List<u8>; 3],
) {
  pool = [
    "Team", "District", "Families", "Place", "Need", "need", "Row", "Row (as sent)", "", "Sheet",
  ]
  headings = drawn.map(picks => picks.map(it => Text(pool[it % pool.size])) + ["Village", "HH"])
  texts = List.filled_by(3, sheet => {
    cells = List.filled_by(headings[sheet].size, at => "{sheet}/{at}")
    "{headings[sheet].join(",")}\n{cells.join(",")}"
  })

  // Beside Families, HH isn't taken unless it's picked.
  households: List<Text?> = headings.map(it => if it.has("Families") { "HH" } else { none })
  grid = coded(texts, households)
  expect grid.size == 4 and Set.of(grid[0]).size == grid[0].size
  for sheet, sent in headings {
    row = grid[sheet + 1]
    expect row.size == grid[0].size and row[..2] == ["Sheet {sheet + 1}", "2"]
    expect row[2..row.size - 9].count(cell => cell != "") == sent.size
    for at, heading in sent {
      column = row.find("{sheet}/{at}") else panic("a cell is lost")
      expect grid[0][column].starts_with(if heading == "HH" { "Households" } else { heading })
    }
  }
}
