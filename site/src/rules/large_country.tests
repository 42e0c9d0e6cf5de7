// A whole day's work with a gazetteer of 39,600 villages. Names and codes are made from numbers, so
// where each report belongs is worked out from those, without the matcher or any spelling.
import csv
import ./answers { Answers }
import ./fixtures { pick, places_heading, read_batch, usual_index }
import ./matcher
import ./outputs
import ./questions

const districts_each = 12
const villages_each = 100
const village_count = 33 * districts_each * villages_each
const report_count = 4000

// No equivalence makes two of these names the same.
fn name(number: Int) -> Text {
  syllables = ["ba", "da", "ga", "ha", "ma", "na", "ra", "sa", "ta", "za"]
  "Qu" + "{number}".bytes.map(digit => syllables[digit - '0']).join("")
}

fn province_of(village: Int) -> Int { district_of(village) / districts_each }

fn district_of(village: Int) -> Int { village / villages_each }

// A name comes again ten districts later, and a district's last village is named like its first.
fn name_number(village: Int) -> Int {
  (district_of(village) % 10) * 99 + village % villages_each % 99
}

fn codes(village: Int) -> List<Text> {
  ["P{province_of(village)}", "D{district_of(village)}", "V{village}"]
}

// Every province has the same names for its districts.
fn names_of(village: Int) -> List<Text> {
  [province_of(village), district_of(village) % districts_each, name_number(village)].map(name)
}

pub fn gazetteer_text() -> Text {
  var text: Text = places_heading
  for village in 0..village_count {
    (called, coded) = (names_of(village), codes(village))
    text.add("{called[0]},{coded[0]},{called[1]},{coded[1]},{called[2]},{coded[2]}\n")
  }

  text
}

type Manner =
  | exact
  | equivalent
  | misspelled
  | wrong_district
  | unknown_district
  | no_district
  | no_province

data Sent { village: Int, manner: Manner, households: Int }

fn Sent.line(self) -> Text {
  var cells = names_of(@village)
  match @manner {
    :exact => {}
    :equivalent => cells[2] = "Al-{cells[2].replace("Qu", "KOO ")} village"
    :misspelled => cells[2] = "Near {@village}"
    :wrong_district => cells[2] = name(name_number(@village + villages_each))
    :unknown_district => cells[1] = "Elsewhere"
    :no_district => cells[1] = ""
    :no_province => cells[0] = ""
  }

  "{cells.join(",")},{@households}"
}

// The three codes that the report should have, once the misspellings have been answered.
fn Sent.right_codes(self) -> List<Text> {
  size = districts_each * villages_each
  namesakes = List
    .filled_by(size, at => province_of(@village) * size + at)
    .filter(other => other != @village and name_number(other) == name_number(@village))
  has_neighbor = namesakes.any(other => district_of(other) == district_of(@village))
  depth = match @manner {
    :no_province => 0
    :unknown_district => 1
    :no_district if namesakes.any(other => district_of(other) != district_of(@village)) => 1
    :wrong_district => 2
    :misspelled => 3
    else => if has_neighbor { 2 } else { 3 }
  }

  codes(@village)[..depth] + List.filled(3 - depth, Text(""))
}

fn all_sent() -> List<Sent> {
  List.filled_by(report_count, at => Sent {
    village: at * 7919 % village_count,
    manner: Manner.all[at % Manner.all.size],
    households: at + 1,
  })
}

pub fn report_rows() -> Text { all_sent().map(it => it.line()).join("\n") }

// The same reports with a code for each village, under the codes or names of its areas, or blanks.
pub fn coded_rows() -> Text {
  lines = all_sent().map(sent => {
    areas = [codes(sent.village)[..2], names_of(sent.village)[..2], ["", ""]][sent.households % 3]
    "{areas.join(",")},v{sent.village},{sent.households}"
  })

  lines.join("\n")
}

pub fn villages_sent() -> List<Text> { all_sent().map(sent => codes(sent.village)[2]) }

// The households in a village, a district, a province and none, before anything is answered.
pub fn unanswered_households() -> List<Int> {
  var sums = List.filled(4, 0)
  for sent in all_sent() {
    levels_short = if sent.manner == :misspelled {
      1
    } else {
      sent.right_codes().count(it => it == "")
    }

    sums[levels_short] += sent.households
  }

  sums
}

test "4,000 reports are coded and totaled rightly among 39,600 villages" {
  set_time_limit(300s)
  names = usual_index(gazetteer_text())
  expect names.list.count(:village) == 39_600
  all = read_batch(report_rows()).reports

  var given = Answers()
  for question in questions.gather(matcher.place_all(names, given, all)) {
    number = question.written().strip_prefix("Near ") else continue
    expect question.is_open()
    questions.answer_all(edit given, names, question, pick("V{number}", list: names.list))
  }

  placed = matcher.place_all(names, given, all)
  coded = downloaded(outputs.coded_sheet(names.list, ["P", "D", "V", "HH"], placed))
  expect coded.size == report_count

  // By its two codes, an area's households and those of them that are in a village.
  var sums = Map<(Text, Text), (Int, Int)>()
  for at, sent in all_sent() {
    right = sent.right_codes()
    expect [coded[at][5], coded[at][7], coded[at][9]] == right
    expect coded[at][10] == "{sent.households}"

    edit sum = sums.get_or_insert((right[0], right[1]), (0, 0))
    sum.0 += sent.households
    if right[2] != "" { sum.1 += sent.households }
  }

  totaled = downloaded(outputs.district_totals(outputs.area_totals(names.list, placed)))
  expect totaled.map(cells => "{cells[1]} {cells[3]} {cells[4]} {cells[5]}").sorted()
    == sums.map((area, sum) => "{area.0} {area.1} {sum.0} {sum.1}").sorted()
}

fn downloaded(grid: outputs.Grid) -> outputs.Grid { csv.rows(outputs.write(grid, ','), ',')[1..] }
