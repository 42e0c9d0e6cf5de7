import ./answers { Answers }
import ./columns { Layout }
import ./fixtures { country, country_index, match_rows }
import ./reports
import ./sheet { Sheet }
import ./workbook { first_sheet }

const rows = """
  ,,Bagh,64
  Zarkoh,Markaz,,8
  Darwan,Shurab,Bagh,32
  Darwan,Markaz,Kala,1
  Darwan,Shorab,Bagh,"1,000"
  Darwan,Shorab,Aliabad,some
  """

test "a coded report has codes only as deep as is certain" {
  grid = coded_sheet(country(), ["P", "D", "V", "HH"], match_rows(rows))
  expect grid.all(cells => cells.size == 13)
  expect write(grid, ',').lines()[1..] == [
    ",,Bagh,64,,,,,,,64,Unplaced,Village not yet confirmed",
    "Zarkoh,Markaz,,8,Zarkoh,P2,Markaz,D3,,,8,District,No village given",
    "Darwan,Shurab,Bagh,32,Darwan,P1,,,,,32,Province,District not yet confirmed",
    "Darwan,Markaz,Kala,1,Darwan,P1,Markaz,D1,Qala,V2,1,Village,",
    `Darwan,Shorab,Bagh,"1,000",Darwan,P1,Shorab,D2,Bagh,V3,1000,Village,`,
    "Darwan,Shorab,Aliabad,some,Darwan,P1,Shorab,D2,,,,District,Village not yet confirmed",
  ]
}

test "a coded report says which name couldn't be told" {
  row = "Darwan,Shurab,Bagh,32"
  var given = Answers()
  given[match_rows(row)[0].placement.steps[1].topic] = :cannot_tell
  expect shortfall(match_rows(row, given)[0]) == "Can’t tell which district"
}

test "the totals have rows for what isn't in any district, so they still add up" {
  expect write(district_totals(area_totals(country(), match_rows(rows))), ',').lines() == [
    "Province,Province code,District,District code,Households,Placed in a village,Reports with no count",
    "Darwan,P1,Shorab,D2,1000,1000,1",
    "Darwan,P1,Markaz,D1,1,1,0",
    "Darwan,P1,District not known,,32,0,0",
    "Zarkoh,P2,Markaz,D3,8,0,0",
    "Unplaced,,District not known,,64,0,0",
  ]
}

expect write([["=1+1"]], ',').contains("'=1+1")

data DrawnReport { village: u8, count: u32, note: List<u8>, follows_blank_row: Bool }

fn DrawnReport.cells(self) -> List<Text> {
  villages = ["Qala", "Bagh", "Aliabad", "Nowhere", "", "#N/A", "=A1"]
  pieces = [",", ";", "\t", "\n", "\"", "'", "=", "ده", " "]
  note = @note.map(pick => pieces[pick % pieces.size]).join("")
  [villages[@village % villages.size], "{@count}", "({note})"]
}

// No proof covers how the pasted text is split into cells.
test "every pasted report comes back in the download, whatever its note holds" (
  drawn: [DrawnReport; 4],
) {
  separator: csv.Separator = each('\t', ',', ';')
  var writer = csv.Writer.for_programs(separator)
  writer.write_row(["Village", "Households", "Note"])
  for report in drawn {
    if report.follows_blank_row { writer.write_row(["", " ", ""]) }
    writer.write_row(report.cells())
  }

  pasted = writer.take_text()
  sent = drawn.map(it => it.cells())
  if separator == '\t' and sent.any(cells => cells[2].has('\t') and cells[2].has('\n')) {
    expect Sheet.read(pasted) fails sheet.Unreadable { .. }
    return
  }

  source = Sheet.read(pasted)
  batch = reports.read(first_sheet, source, Layout(source, :reports, Map()))
  placed = matcher.place_all(country_index(), Map(), batch.reports)
  download = write(coded_sheet(country(), source.headings.map(it => it.shown), placed), ',')
  read_back = csv.rows(download, ',')[1..]
  expect read_back.map(cells => cells[..3].map(cell => Text(csv.unescape_formula(cell)))) == sent
  expect read_back.map(cells => cells[9]) == sent.map(cells => cells[1])
}

test "each report with no count is owned up to in its own row of the totals" (
  drawn: List<(u8, u8)>,
) {
  // Each report's names, and the codes of the row that it belongs in.
  places = [
    ("Darwan,Shorab,Bagh", "P1 D2"), ("Darwan,Shorab,Aliabad", "P1 D2"), (",,Qala", "P1 D1"),
    ("Zarkoh,Markaz,", "P2 D3"), ("Darwan,,Bagh", "P1 "), ("Nowhere,,", " "),
  ]
  counts = [("7", 0), ("0", 0), ("", 1), ("about 40", 1), ("1.200", 1), ("-3", 1)]
  var text = "", expected = Map<Text, Int>()
  for (place, count) in drawn + [(0, 0)] {
    (names, codes) = places[place % places.size]
    (written, missing) = counts[count % counts.size]
    text.add("{names},{written}\n")
    expected.get_or_insert(codes, 0) += missing
  }

  grid = district_totals(area_totals(country(), match_rows(text)))
  expect grid[1..].map(cells => "{cells[1]} {cells[3]} {cells[6..].join(",")}").sorted()
    == expected.map((codes, missing) => "{codes} {missing}").sorted()
}
