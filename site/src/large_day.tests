import csv
import test_tabs { css, open_tab }
import ./rules/fixtures { reports_heading }
import ./rules/large_country
import ./screens/visits { answer_by_search, asked, codes, correct, ledger, show_coded_reports }

with test_tabs

// The reports have from 1 to 4,000 households.
const reported = 8_002_000

fn as_ledger(sums: [Int]) -> Text { ([reported] + sums).map(it => it.with_commas()).join(" ") }

test "every screen works with 39,600 villages and 4,000 reports, and they're saved" {
  set_time_limit(120s)
  coded = work_through(1)
  expect coded.map(cells => cells[10]) == List.filled_by(4000, at => "{at + 1}")
}

test "the same reports come to the same in 20 sheets" {
  set_time_limit(120s)
  coded = work_through(20)
  expect coded.map(cells => "{cells[0]}, {cells[1]}: {cells[13]}")
    == List.filled_by(4000, at => "Team {at / 200}, {at % 200 + 2}: {at + 1}")
}

test "4,000 reports that give codes are all placed without a question" {
  set_time_limit(120s)
  tab = open_tab("/")
  tab.add_file("places.csv", "text/csv", large_country.gazetteer_text().bytes)
  tab.add_file("Team.csv", "text/csv", (reports_heading + large_country.coded_rows()).bytes)
  tab.drop_files("Gazetteer", ["places.csv"])
  tab.drop_files("Reports", ["Team.csv"])
  tab.click("Tune")
  expect tab.is_visible("No match rests on an equivalence.")
  tab.click("Confirm")
  expect tab.is_visible("Every name is settled") and ledger(tab) == as_ledger([reported, 0, 0, 0])
  for target in ["Results", "Coded reports", "Download CSV"] { tab.click(target) }
  coded = csv.rows(tab.downloads()[0].text(), ',')[1..]
  expect coded.map(cells => cells[9]) == large_country.villages_sent()
}

test "a column is chosen, and an answer carried, among 39,600 villages and 4,000 reports" {
  set_time_limit(120s)
  tab = open_tab("/")
  places = large_country.gazetteer_text().replace("Other names", "ADM4")
  tab.add_file("places.csv", "text/csv", places.bytes)
  tab.add_file("Team.csv", "text/csv", (reports_heading + large_country.report_rows()).bytes)
  tab.drop_files("Gazetteer", ["places.csv"])
  tab.drop_files("Reports", ["Team.csv"])
  tab.type("Village column of the gazetteer", "Village")
  for target in ["Confirm", "Villages 1363"] { tab.click(target) }
  answer_by_search(tab, "V27681")

  show_coded_reports(tab)
  tab.type(css("input[type=search]"), "Near 27681")
  tab.press("enter")
  for (district, code) in [("", "V27681"), ("Nowhere", "P23"), ("Quba", "V27681")] {
    correct(tab, "4001", [("District", district)])
    expect codes(tab) == [code]
  }
}

// Goes through every screen with the reports in this many files, and returns the coded reports.
fn work_through(file_count: Size) -> List<List<Text>> {
  tab = open_tab("/")
  tab.add_file("places.csv", "text/csv", large_country.gazetteer_text().bytes)
  names = List.filled_by(file_count, at => "Team {at}.csv")
  for at, rows in large_country.report_rows().lines().chunks(4000 / file_count).list() {
    tab.add_file(names[at], "text/csv", (reports_heading + rows.join("\n")).bytes)
  }

  tab.drop_files("Gazetteer", ["places.csv"])
  tab.drop_files("Reports", names.map(name => name[..]))
  expect tab.texts(css(".source .status")) == [
    "39,600 villages in 396 districts and 33 provinces",
    "4,000 reports of 8,002,000 households",
  ]

  var sums = large_country.unanswered_households()
  tab.click("Tune")
  expect ledger(tab) == as_ledger(sums)

  for target in ["Confirm", "Villages 1363"] { tab.click(target) }
  expect asked(tab) == "Which village is Near 27681?"
  expect tab.texts(css(".narrowing li"))
    == ["39,600 villages in all", "1,200 in Qugaha", "100 in Quba"]
  answer_by_search(tab, "V27681")
  sums[1] -= 4000
  sums[0] += 4000

  tab.reload()
  tab.click("Results")
  expect ledger(tab) == as_ledger(sums)
  for target in ["Download CSV", "Coded reports", "Download CSV"] { tab.click(target) }
  [totaled, coded] =
    tab.downloads().map(file => csv.rows(file.text(), ',')) else panic("two were asked for")
  expect totaled[1..].sum(cells => cells[4].to_int() else 0) == reported
  coded[1..]
}
