// A small country that the tests share. Two districts are called Markaz, three villages are called
// Bagh, and Shorab has two that are called Aliabad.
import ./answers { Answer, Answers }
import ./columns { Layout }
import ./gazetteer { Code, Gazetteer, Level }
import ./index { Index }
import ./matcher { Placed }
import ./spelling { Equivalence, Speller }
import ./gazetteer_sheet
import ./reading { Pasted }
import ./reports { Batch }
import ./sheet { Sheet }
import ./tuning
import ./workbook { Workbook, first_sheet }

pub const places_heading =
  "Province,Province code,District,District code,Village,Code,Other names\n"

pub const place_rows = """
  Darwan,P1,Markaz,D1,Bagh,V1
  Darwan,P1,Markaz,D1,Qala,V2
  Darwan,P1,Shorab,D2,Bagh,V3
  Darwan,P1,Shorab,D2,Aliabad,V4
  Darwan,P1,Shorab,D2,Aliabad,V5
  Darwan,P1,Shorab,D2,Warsaj,V6,Old Mill; Asiab
  Zarkoh,P2,Markaz,D3,Bagh,V7
  Zarkoh,P2,Markaz,D3,Langar,V8
  """

pub const reports_heading = "Province,District,Village,Households\n"

pub fn read_gazetteer(text: Str) -> Gazetteer {
  source = Sheet.read(text)
  gazetteer_sheet.read(source, Layout(source, :gazetteer, Map()))
}

pub fn country() -> Gazetteer { read_gazetteer(places_heading + place_rows) }

pub fn read_batch(rows: Str) -> Batch {
  source = Sheet.read(reports_heading + rows)
  reports.read(first_sheet, source, Layout(source, :reports, Map()))
}

// The small country, where q and k are the same letter.
pub fn country_index() -> Index { Index(country(), Speller([:letters(["q", "k"])])) }

// A gazetteer under the starting equivalences.
pub fn usual_index(text: Str, without: Equivalence? = none) -> Index {
  in_use = tuning.turned_on(tuning.usual()).filter(it => without != it)
  Index(read_gazetteer(text), Speller(in_use))
}

// Returns a gazetteer whose one district, East in North, has these villages, as V1, V2 and so on.
pub fn one_district(villages: [Text]) -> Text {
  var text: Text = places_heading
  for at, village in villages { text.add("North,P1,East,D1,{village},V{at + 1}\n") }
  text
}

// The first letter of a code in the small country says what it's a code for.
pub fn code(text: Str) -> Code {
  level: Level = match text[0] {
    'P' => :province
    'D' => :district
    else => :village
  }

  Code { level, text }
}

// The answer that picks the place with this code, in the small country unless another is given.
pub fn pick(text: Str, list: Gazetteer = country()) -> Answer {
  answers.pick(list.places[list.find(code(text)) else panic("the code is listed")])
}

pub fn match_rows(rows: Str, given: Answers = Map()) -> List<Placed> {
  matcher.place_all(country_index(), given, read_batch(rows).reports)
}

// Returns Sheet 1, Sheet 2 and so on, with these texts.
pub fn workbook_of(texts: [Text]) -> Workbook {
  var book = Workbook(Pasted { text: texts[0] })
  for text in texts[1..] {
    id = book.add()
    book.set_pasted(id, Pasted { text })
  }

  book
}
