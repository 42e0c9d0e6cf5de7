import test_tabs { BrowserTab, css, open_tab, role }
import ../example/example
import ./visits { ledger }

with test_tabs

test "the example is read, and is still there after a reload" {
  tab = open_tab("/")
  tab.click("Try it with an example")
  tab.reload()
  expect tab.texts(css(".source .status"))
    == ["48 villages in 8 districts and 3 provinces", "35 reports of 2,498 households"]
  expect not tab.is_visible("Try it with an example")
}

test "a column with an unknown heading can be picked by hand" {
  tab = open_tab("/")
  tab.type("Reports", "Localité\tPersonnes\tMénages\nBagh\t70\t12")
  expect tab.is_visible("Choose the column for: Village, Households.")
  tab.type("Village column of the reports", "Localité")
  tab.type("Households column of the reports", "Ménages")
  expect tab.texts(css(".source .status")) == ["1 report of 12 households"]
}

test "picked columns last though the headings change" {
  warning = "Without a district column, namesakes are harder to tell apart."
  tab = open_tab("/")
  tab.type("Reports", "District,Village,HH\nMarkaz,Bagh,12")
  tab.type("District column of the reports", "(none)")
  tab.type("Reports", "District,Village,HH\nMarkaz,Bagh,13")
  expect tab.is_visible(warning)
  tab.type("Reports", "District,Village,Families\nMarkaz,Bagh,13")
  expect tab.is_visible(warning)
  tab.type("District column of the reports", "District")
  expect not tab.is_visible(warning)
}

test "rows that add nothing to the total are pointed out" {
  tab = open_tab("/")
  tab.type("Reports", "Village,HH,District\nBagh,12\nQala,lots\nNawa,\nTotal,12")
  expect tab.texts(css(".source .alert")) == [
    "In rows 3, 4, the households aren’t a whole number, so they’re in no total until that’s corrected.",
    "Left out as the sheet’s own totals: row 5.",
  ]
}

test "a dropped file is read, and one that isn't text changes nothing" {
  tab = open_tab("/")
  tab.add_file("day.csv", "text/csv", "Village;HH\nBagh;12".bytes)
  tab.add_file("day.xlsx", "application/zip", [0x50, 0x4b, 0xff, 0xfe])
  tab.drop_files("Reports", ["day.csv"])
  tab.drop_files("Reports", ["day.xlsx"])
  expect tab.is_visible(
    "day.xlsx can’t be read, so no file was added. Save each as CSV UTF-8, or paste its cells."
  )
  tab.drop_files("Gazetteer", ["day.xlsx"])
  expect tab.is_visible("That file can’t be read. Save it as CSV UTF-8, or paste its cells.")
  expect tab.is_visible("1 report of 12 households")
  tab.click("Clear the reports")
  expect tab.value("Reports") == ""
}

test "several gazetteers at once are refused, and not cut down to the first" {
  tab = open_tab("/")
  tab.add_file("north.csv", "text/csv", "Village,HH\nBagh,12".bytes)
  tab.add_file("south.csv", "text/csv", "Village,HH\nQala,30".bytes)
  tab.drop_files("Gazetteer", ["north.csv", "south.csv"])
  expect tab.value("Gazetteer") == ""
  expect tab.is_visible("Only one file can be opened here. Put their rows in one sheet first.")
}

test "a sheet's own totals are named, and aren't added to its reports" {
  tab = open_tab("/")
  tab.paste("Gazetteer", example.gazetteer)
  rows = """
    Team,Province,District,Village,Households
    A,Darwan,Shorab,Kariz,10
    A,Darwan,Shorab,Deh Now,20
    ,,Total Shorab,,30
    Total households,,,,30
    Total,-,-,-,30
    Total Relief,Darwan,,,5
    A,Darwan,Shorab,Total Camp,2
    """
  tab.paste("Reports", rows)
  expect tab.texts(css(".source .alert")) == ["Left out as the sheet’s own totals: rows 4, 5, 6."]
  tab.click("Confirm")
  expect ledger(tab) == "37 30 2 5 0"
}

test "the totals that aren't named are counted" {
  tab = open_tab("/")
  tab.paste("Reports", "Village,HH,District\n{"Bagh,1\nTotal,1\n".repeat(11)}")
  expect tab.is_visible("11 reports of 11 households")
  expect tab.texts(css(".source .alert"))
    == ["Left out as the sheet’s own totals: rows 3, 5, 7, 9, 11, 13, 15, 17 and 3 more."]
}

test "a sum with no label is pointed out" {
  tab = open_tab("/")
  tab.paste("Reports", "District,Village,HH\nShorab,Bagh,10\nShorab,Kariz,20\n,,30")
  expect tab.is_visible("3 reports of 60 households")
  expect tab.texts(css(".source .alert")) == [
    "In row 4, the households equal the sum of the rows above. Remove any total that the sheet added up, or they’re counted twice.",
  ]
}

const noted_heading = "Province,District,Village,Households,Note\n"

fn quote_warning(rows: Str) -> Text {
  "Other rows may be hidden in {rows}, where a quoted cell has a line break and enough separators "
    + "for a whole row. Check the quotes (\") there."
}

test "a row whose stray quote hides other reports is read as it is, and pointed out" {
  rows = """
    Darwan,Shorab,Kariz,10,"urgent
    Darwan,Shorab,Deh Now,20,tents
    Darwan,Shorab,Sar-e Pul,40,snow 5"
    """
  tab = open_tab("/")
  tab.paste("Reports", (noted_heading + rows).replace(",", each(",", ";")))
  expect tab.is_visible("1 report of 10 households")
  expect tab.texts(css(".source .alert")) == [quote_warning("row 2")]
}

test "a quote that's alone in its cell is pointed out too" {
  rows = """
    Darwan,Shorab,Kariz,1,
    Darwan,Shorab,Deh Now,2,"
    Darwan,Shorab,Sar-e Pul,4,water 12"
    """
  tab = open_tab("/")
  tab.paste("Reports", noted_heading + rows)
  expect tab.texts(css(".source .alert")) == [quote_warning("row 3")]
}

test "a note with few separators, or on one line, isn't pointed out" {
  note = each("tents, food\nwater", "a, b, c, d, e")
  tab = open_tab("/")
  tab.paste("Reports", "{noted_heading}Darwan,Shorab,Kariz,10,\"{note}\"")
  expect tab.is_visible("1 report of 10 households") and tab.count(css(".source .alert")) == 0
}

test "a gazetteer's row that hides other villages is pointed out" {
  text = """
    Province,District,Village,Village code,Note
    North,East,Bagh,V1,"old
    North,East,Qala,V2,
    North,East,Nawa,V3,pipe 2"
    """
  tab = open_tab("/")
  tab.paste("Gazetteer", text)
  expect tab.is_visible("1 village in 1 district and 1 province")
  expect tab.texts(css(".source-gazetteer .alert")) == [quote_warning("row 2")]
}

test "the first eight rows that may hide others are named, and the rest counted" {
  tab = open_tab("/")
  tab.paste("Reports", noted_heading + ",,Bagh,1,\"a\n,,Qala,2,b\"\n".repeat(10))
  expect tab.texts(css(".source .alert"))
    == [quote_warning("rows 2, 3, 4, 5, 6, 7, 8, 9 and 2 more")]
}

type Note = blank | plain | opens_quote | lone_quote | inch_mark

table written_note(note: Note) -> Str {
  :blank       => ""
  :plain       => "tents"
  :opens_quote => "\"urgent"
  :lone_quote  => "\""
  :inch_mark   => "snow 5\""
}

test "no report goes missing among stray quotes unless Paste says so" (
  notes: [Note; 4],
  separator: u8,
) {
  set_time_limit(120s)
  var text: Text = noted_heading
  for note in notes { text.add("Darwan,Shorab,Kariz,1,{written_note(note)}\n") }

  tab = open_tab("/")
  tab.paste("Reports", text.replace(",", [",", ";", "\t"][separator % 3]))
  expect tab.is_visible("4 reports of 4 households") == (tab.count(css(".source .alert")) == 0)
}

test "a count that may be a fraction is in no total, and is pointed out" {
  counts = ["0,500", "0 500", "1,200", "1 200", "007", "0"]
  tab = open_tab("/")
  tab.paste("Reports", "District,Village,HH\n" + counts.map(it => ",Bagh,\"{it}\"").join("\n"))
  expect tab.is_visible("6 reports of 2,407 households")
  expect tab.texts(css(".source .alert")) == [
    "In rows 2, 3, the households aren’t a whole number, so they’re in no total until that’s corrected.",
  ]
}

// Returns the rows that Paste points out as sums, as it names them.
fn sums_among(tab: BrowserTab) -> List<Text> {
  tab.texts(css(".source .alert")).filter_map(alert => {
    (rows, some(_)) = alert.cut_text(", the households equal the sum") else return none
    Text(rows)
  })
}

test "every sum is pointed out, though the first district has just one village" {
  rows = """
    Province,District,Village,Households
    Darwan,Markaz,Deh Now,7
    ,,,7
    Darwan,Shorab,Kariz,10
    Darwan,Shorab,Deh Now,20
    ,,,30
    Darwan,Khoshdara,Sabzwar,5
    Darwan,Khoshdara,Juy Daraz,6
    ,,,11
    ,,,48
    """
  tab = open_tab("/")
  tab.paste("Reports", rows)
  expect tab.is_visible("9 reports of 144 households")
  expect sums_among(tab) == ["In rows 3, 6, 9, 10"]
}

test "a village called Sum is pointed out, but not another, or a sum of nothing" {
  tab = open_tab("/")
  tab.type("Reports", "Village,Households\nBarfak,10\nKotal,20\nSum,30")
  expect sums_among(tab) == ["In row 4"]
  for rows in ["Barfak,10\nKotal,10\nNawa,20", "Barfak,0\nSum,0"] {
    tab.type("Reports", "Village,Households\n{rows}")
    expect sums_among(tab) == []
  }
}

test "a sum with no label is pointed out after a total that was left out" {
  tab = open_tab("/")
  tab.paste("Reports", "Village,Households\nBarfak,10\nKotal,20\nTotal,30\nNawa,5\nBagh,6\n,11")
  expect sums_among(tab) == ["In row 7"]
}
