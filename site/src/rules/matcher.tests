import ../example/example
import ./answers { Answer }
import ./fixtures {
  country_index, one_district, pick, places_heading, read_batch, read_gazetteer, usual_index,
}
import ./spelling { Speller }
import ./tuning

// Returns the code of the place where a row such as "Darwan,Shorab,Bagh,1" ends up.
fn placed(row: Str, given: Answers = Map()) -> Text {
  names = country_index()
  id = place(names, given, read_batch(row).reports[0]).place else return "nowhere"
  names.list.places[id].code.text
}

// Answers the last question that the row comes to.
fn answer(edit given: Answers, row: Str, reply: Answer) {
  steps = place(country_index(), given, read_batch(row).reports[0]).steps
  given[steps[steps.size - 1].topic] = reply
}

test "the district and the province tell namesakes apart" {
  expect placed("Darwan,Markaz,Bagh,1") == "V1"
  expect placed("Darwan,Shorab,Bagh,1") == "V3"
  expect placed("Zarkoh,Markaz,Bagh,1") == "V7"
}

test "an equivalent spelling or another listed name is certain, and a near one isn't" {
  expect placed("DARWAN,Marqaz,Kala,1") == "V2"
  expect placed("Darwan,Shorab,old mill,1") == "V6"
  expect placed("Darwan,Shorab,Varsaj,1") == "D2"
}

test "a village isn't matched outside its district, even by an answer" {
  var given: Answers = Map()
  expect placed("Darwan,Shorab,Qala,1") == "D2"
  answer(edit given, "Darwan,Shorab,Qala,1", pick("V2"))
  expect placed("Darwan,Shorab,Qala,1", given) == "D2"
}

test "a name waits until those above it are settled" {
  var given: Answers = Map()
  row = "Darvan,Shurab,Warsaj,1"
  expect placed(row, given) == "nowhere"
  answer(edit given, row, pick("P1"))
  expect placed(row, given) == "P1"
  answer(edit given, row, pick("D2"))
  expect placed(row, given) == "V6"
}

test "a blank level is skipped" {
  expect placed("Zarkoh,{each("", "-", "N/A", "Unknown")},Bagh,1") == "V7"
  expect placed("Darwan,Shorab,,1") == "D2"
  expect placed(",,,1") == "nowhere"
}

test "namesakes leave a report in the smallest area that has them all" {
  expect placed(",,Aliabad,1") == "D2"
  expect placed("Darwan,,Bagh,1") == "P1"
  expect placed(",,Bagh,1") == "nowhere"
  expect placed(",Markaz,Langar,1") == "nowhere"
}

test "a choice between namesakes is for one report" {
  var given: Answers = Map()
  answer(edit given, "Darwan,Shorab,Aliabad,1", pick("V5"))
  expect placed("Darwan,Shorab,Aliabad,1", given) == "V5"
  expect placed("Darwan,Shorab,Aliabad,2", given) == "D2"
}

test "a learned spelling holds for other reports, but only in its own district" {
  var given: Answers = Map()
  answer(edit given, "Darwan,Shorab,Bog,1", pick("V3"))
  expect placed("Darwan,Shorab,BOG,2", given) == "V3"
  expect placed("Darwan,Markaz,Bog,1", given) == "D1"
}

test "a learned spelling doesn't settle namesakes, or take another village's name" {
  var given: Answers = Map()
  answer(edit given, "Darwan,Shorab,Alyabad,1", pick("V4"))
  answer(edit given, "Darwan,Shorab,Bagh,1", pick("V6"))
  expect placed("Darwan,Shorab,{each("Alyabad", "Bagh")},2", given) == "D2"
}

test "can't tell overrules a match, and stops the report there" {
  var given: Answers = Map()
  answer(edit given, "Darwan,Markaz,Kala,1", :cannot_tell)
  answer(edit given, "Darwan,Elsewhere,Qala,1", :cannot_tell)
  expect placed("Darwan,Markaz,Kala,1", given) == "D1"
  expect placed("Darwan,Elsewhere,Qala,1", given) == "P1"
}

// Returns the code of the place where a row ends up, and the contenders of any question it raises.
fn outcome(names: Index, row: Str) -> Text {
  placement = place(names, Map(), read_batch(row).reports[0])
  reached = placement.place.map(id => names.list.places[id].code.text) else "nowhere"
  last = placement.steps[placement.steps.size - 1]
  contenders = last.contenders.map(id => names.list.places[id].code.text).sorted()
  if last.verdict == :open { "{reached}, asking [{contenders.join(" ")}]" } else { reached }
}

test "word breaks and doubled letters are overlooked beside the other equivalences" {
  names = usual_index(example.gazetteer)
  expect outcome(names, "Darwan,Shorab,Sare Pul,1") == "XA0102002"
  expect outcome(names, "Darwan,Shorab,Sarepul village,2") == "XA0102002"
  expect outcome(names, "Darwan,Markaz,Kalaye Sourkh,4") == "XA0101004"
  expect outcome(names, "Qarasu,Sange Safid,Marmar,8") == "XA0203001"
  expect outcome(names, "Qarasu,Yakhchal,Kootal,16") == "XA0202004"
  expect outcome(names, "Darwan,Shorab,Sar-i-Pul,32") == "XA0102002"
  expect outcome(names, "Darwan,Markaz,Noorabad,64") == "XA0101006"
}

test "every name in the example is found when it's written as one word" {
  names = usual_index(example.gazetteer)
  for id, official in names.list.places {
    squeezed = official.name.replace(" ", "").replace("-", "")
    expect names.named([squeezed], official.code.level, official.parent).has(id)
  }
}

test "a spelling that fits places in two districts needs its district, or an answer" {
  names = usual_index("{places_heading}North,P1,East,D1,Sar-e Pul,V1\nNorth,P1,West,D2,Sarepul,V2")
  expect outcome(names, "North,,Sare Pul,1") == "P1, asking [V1 V2]"
  expect outcome(names, "North,East,Sare Pul,2") == "V1"
  expect outcome(names, "North,West,Sar-e Pul,4") == "V2"
}

test "a spelling that fits two neighbors doesn't make their names the same" {
  names = usual_index(one_district(["Kotal", "Kutal"]))
  expect outcome(names, "North,East,Kootal,1") == "D1, asking [V1 V2]"
  expect outcome(names, "North,East,Kotal,1") == "V1"
  expect outcome(names, "North,East,Kutal,1") == "V2"
}

test "only whole words are dropped, and labels and numbers still count" {
  names = usual_index(one_district(["Al Nur", "Amal", "Block I", "Camp 1"]))
  expect outcome(names, "North,East,{each("Alnur", "Nur")},1") == "V1"
  expect outcome(names, "North,East,Al Amal,1") == "V2"
  expect outcome(names, "North,East,{each("Alamal", "Block", "Block II", "Camp 11")},1")
    == "D1, asking []"
}

test "a place that isn't listed isn't taken for its neighbor with another label" {
  names = usual_index(one_district(["Village I", "Зона"]))
  expect outcome(names, "North,East,{each("Village II", "Зона А")},1") == "D1, asking []"
}

test "a sentence with countless readings is matched by the same rules, in either list" {
  sentence = "the village of Sar-e Pul al Noor needs food ".repeat(12)
  names = usual_index(one_district(["Bagh", sentence, "{"al e ".repeat(30)} Qala", "Qala"]))
  expect outcome(names, "North,East,{"village al e ".repeat(30)} Bagh,1") == "V1"
  expect outcome(names, "North,East,{sentence.replace(" ", "")},1") == "V2"
  expect outcome(names, "North,East,{sentence.replace("-e Pul al Noor", "epul Nur")},1") == "V2"
  expect outcome(names, "North,East,{sentence} soon,1") == "D1, asking []"
  expect outcome(names, "North,East,Kala,1") == "D1, asking [V3 V4]"
}

const camp_places: List<Text> = [
  "Block E-1",
  "Ward I North",
  "Sector II Extension",
  "Block K2",
  "Bagh-e Bala",
  "Xi Shan",
]

test "a block or a ward is found however the rest of its name is spelled" {
  names = usual_index(one_district(camp_places))
  written = [
    "Block E1",
    "Block e 1 village",
    "Sector-II Extennsion",
    "Block K-2",
    "Bagh-i Bala",
    "Xishan",
  ]
  expect written.map(name => outcome(names, "North,East,{name},1"))
    == ["V1", "V1", "V3", "V4", "V5", "V6"]
}

test "a block or a ward that isn't listed isn't taken for its neighbor" {
  names = usual_index(one_district(camp_places), without: each(none, some(:spacing)))
  name = each("Block I-1", "Block 1", "Block Q2", "Ward II North", "Sector III Extension")
  expect outcome(names, "North,East,{name},1") == "D1, asking []"
}

test "a code tells namesakes apart, at any level and beside names or blanks" {
  expect placed("Darwan,Shorab,v5,1") == "V5"
  expect placed(",D3,Bagh,1") == "V7"
  expect placed("P1,N/A,(V4),1") == "V4"
}

test "a code isn't matched outside its area, at another level, or under an unsettled name" {
  expect placed("Darwan,Shorab,{each("V1", "D2")},1") == "D2"
  expect placed("P1,D3,V7,1") == "P1"
  expect placed("{each("Darvan,Shorab", ",Markaz")},V1,1") == "nowhere"
}

// Returns an index of these villages, each given as "name,code", in East and in West.
fn two_districts(east: [Text], west: [Text]) -> Index {
  rows = east.map(it => "North,P1,East,D1,{it}") + west.map(it => "North,P1,West,D2,{it}")
  usual_index(places_heading + rows.join("\n"))
}

test "a hyphen in a code counts as a space, even while word breaks are overlooked" {
  names = two_districts(["Bagh,XÁ-1", "Qala,XB2"], [])
  expect outcome(names, "North,East,{each("xa 1", "XA.1", "#xa-1")},1") == "XÁ-1"
  expect outcome(names, "North,East,{each("XA1", "XB-2", "XB2 village")},1") == "D1, asking []"
}

test "a cell that could mean two places is asked about" {
  names = two_districts(["Bagh,a-1", "Qala,A.1", "Nawa,5", "5,V1", "Tepa,7", "Village 7,V2"], [])
  expect outcome(names, "North,East,a-1,1") == "D1, asking [A.1 a-1]"
  expect outcome(names, "North,East,5,1") == "D1, asking [5 V1]"
  expect outcome(names, "North,East,7,1") == "D1, asking [7 V2]"
}

test "another district's code is matched only to a place with that very name" {
  names = two_districts(["QA1,QA1", "Bam,V1"], ["KA1,KA1", "Bamyan,BAM"])
  expect outcome(names, "North,East,KA1,1") == "D1, asking []"
  expect outcome(names, "North,East,Bam,1") == "V1"
}

test "a name that's been taught isn't read as a code" {
  names = two_districts(["Bam,V1", "Bamyan,BAM"], [])
  report = read_batch("North,East,Upper,1").reports[0]
  var given = Answers()
  given[place(names, given, report).steps[2].topic] = pick("V1", list: names.list)
  expect place(names, given, report).steps[2].verdict == :matched(2)
}

test "a name that stands in for a missing code is still just a name" {
  names = usual_index("Province,District,Village,Code\nNorth,East,Qala,2")
  expect outcome(names, "North,{each("North/East", "North East")},Qala,1") == "North, asking []"
}

test "a code that was learned before codes were read needs no question about namesakes" {
  var given = Answers()
  answer(edit given, "Darwan,Shorab,V5,1", pick("V5"))
  expect placed("Darwan,Shorab,V5,2", given) == "V5"
}

test "a code that was taught as another place is asked about, and not taken for it" {
  var given = Answers()
  answer(edit given, "Darwan,Shorab,V5,1", pick("V6"))
  expect placed("Darwan,Shorab,V5,2", given) == "D2"
}

test "whatever is on, a code is matched just when it has the same letters and digits" (
  pieces: [u8; 4],
  is_on: [Bool; 16],
) {
  parts = ["Q", "K", "A", "E", "O", "U", "OO", "0", "1", "11", " AL "]
  drawn = pieces.map(at => Text(parts[at % parts.size]))
  listed = "X{drawn.join("")}9"
  var settings = tuning.usual()
  for at in 0..settings.size { settings[at].is_on = is_on[at] }
  list = read_gazetteer("{places_heading}North,P1,East,D1,Bagh,{listed}")
  names = Index(list, Speller(tuning.turned_on(settings)))

  for at in 0..drawn.size {
    for part in parts.map(it => Text(it)) + ["", drawn[at].repeat(2)] {
      written = "X{drawn[..at].join("")}{part}{drawn[at + 1..].join("")}9"
      expect outcome(names, "North,East,{written.lower_ascii()},1")
        == if written == listed { listed } else { "D1, asking []" }
    }
  }
}
