fn cells_of(text: Str) -> List<List<Text>> { Sheet.read(text).rows.map(row => row.cells) }

test "tabs, commas and semicolons all separate cells" {
  text = "Village|Households\n Bagh |12\nDeh Now".replace("|", each("\t", ",", ";"))
  expect cells_of(text) == [["Bagh", "12"], ["Deh Now", ""]]
}

test "a blank cell beside a quoted one keeps its place between tabs" {
  expect cells_of("A\tB\tC\tD\n\t\"x, y\"\t\t4") == [["", "x, y", "", "4"]]
}

test "blank rows and HXL tags are skipped, and the rest keep their numbers" {
  rows = Sheet.read("Village,HH\n#loc,#affected\n\n,\nBagh,12\n").rows
  expect rows == [Row { number: 5, cells: ["Bagh", "12"] }]
}

test "a first row is skipped only if it really is HXL tags" {
  expect cells_of("Village,HH\n{each("#N/A,#N/A", "#REF!,", "#5,", "#2 Camp,###")}\nBagh,3").size
    == 2
  expect cells_of("Village,HH\n{each("#adm3+name,", "#Loc +name +i_en,#affected+hh")}\nBagh,3").size
    == 1
}

test "every column gets a heading of its own" {
  expect Sheet.read("Name,,Name\na,b,c").headings.map(it => it.shown)
    == ["Name", "Column 2", "Name (3)"]
}

test "a stray comma or quote is refused, so that no count is misread" {
  expect Sheet.read("Village,HH\nBagh,1,200") fails Unreadable { .. }
  expect Sheet.read("Village,HH,Note\nBagh,1,200,") fails Unreadable { .. }
  expect Sheet.read("Village,HH\n\"Bagh,12\nDeh,3") fails Unreadable { .. }
}

test "a row with too few cells is accepted, even if it then has room for a stray comma" {
  expect cells_of("Village,HH,Note\nBagh,1,200\nQala,3")
    == [["Bagh", "1", "200"], ["Qala", "3", ""]]
}

test "quotes that would run two rows or two cells together are refused" {
  rows = each(
    `Darwan|"|Qala|2/Darwan|"|Warsaj|4`,
    `"|Shorab|Qala|2/"|Shorab|Warsaj|4`,
    `Darwan|Shorab|Qala|"/Darwan|Shorab|Warsaj|"`,
    `Darwan| " |Qala|2/Darwan| " |Warsaj|4`,
    `"|"|Qala|2`,
  )
  text = "P|D|V|HH/Darwan|Shorab|Bagh|1/{rows}".replace("/", each("\n", "\r\n"))
  expect Sheet.read(text.replace("|", each("\t", ",", ";"))) fails Unreadable {
    message: "Row 3 has a quote (\") that runs its cells together. Remove it, or if it’s a ditto mark, write the cell out.",
  }
}

test "a quote that's closed by an inch mark doesn't swallow the pasted rows between them" {
  expect Sheet.read(
    "V\tHH\tNote\nBagh\t1\t\"urgent\nQala\t2\t\nWarsaj\t4\tsnow 5\""
  ) fails Unreadable { .. }
}

test "a note may still have commas and line breaks" {
  note = "Needs:\nfood, water, tents,\nsoap,"
  text = "V|HH|Note\nBagh|1|\"{note}\"".replace("|", each("\t", ",", ";"))
  expect cells_of(text) == [["Bagh", "1", note]]
}

test "a cell may hide rows once it has a line break, and as many separators as the headings" {
  (separator, line_break) = (each(",", ";"), each("\n", "\r\n", "\r"))
  rows = `V|HH|Note//Bagh|1|"a|b/c"/Qala|2|"a|b/c|d"/Nawa|3|"a|b|c"/"/a|b|c"|4/Deh|5|"a|b|c/"`
  sheet = Sheet.read(rows.replace("|", separator).replace("/", line_break))
  expect sheet.may_hide_rows == [4, 6, 7] and sheet.rows.size == 5
}

test "the headings may hide rows too" {
  expect Sheet.read("V,HH,\"Note\nBagh,1,snow 5\"\nQala,2,").may_hide_rows == [1]
}

test "notes with semicolons or tabs don't change the separator" {
  note = "food|9\nwater|8\ntents|7".replace("|", each(";", "\t"))
  row = "Bagh,1,\"{note}\"\n"
  expect cells_of("V,HH,Note\n{row}{row}") == [["Bagh", "1", note], ["Bagh", "1", note]]
}

test "any text is either refused or read as a rectangle" (pieces: List<u8>) {
  text = pieces.map(n => ["a", "#", ",", "\t", "\n", "\"", " ", "\r"][n % 8]).join("")
  sheet = Sheet.read(text) catch _ { return }
  expect sheet.rows.all(row => row.cells.size == sheet.headings.size)
}

test "replacing a row leaves the others as they were" {
  text = "\nVillage,HH\n#loc,#affected\n\"Deh\nNow\",3\n\nBagh\n5\" well,7"
  at = each(0..3)
  var rows = copy Sheet.read(text).rows
  rows[at].cells = ["Qala", "1,200"]
  expect Sheet.read(with_row(text, rows[at])).rows.map(row => row.cells)
    == rows.map(row => row.cells)
}
