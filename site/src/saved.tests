import json
import test_tabs { css, open_tab }
import ./example/example
import ./example/teams
import ./rules/fixtures { reports_heading }
import ./screens/visits { coded_lines, has_lapse_notice, lapsed, open_with, sheet_list }

with test_tabs

const one_report = "Village,HH\nBagh,12"

test "a burst of typing is one step, and clearing it is another" {
  tab = open_tab("/")
  tab.type("Reports", one_report)
  tab.click("Clear the reports")
  tab.click("Undo")
  expect tab.value("Reports") == one_report
  tab.click("Undo")
  expect tab.value("Reports") == "" and tab.is_disabled("Undo")
  tab.click("Redo")
  expect tab.value("Reports") == one_report
}

test "Undo goes back just 100 changes" {
  set_time_limit(300s)
  row = "Darwan,Shorab,Kariz,10"
  tab = open_with(row, "Tune", gazetteer: example.gazetteer)
  for _ in 0..101 { tab.click("a = e") }
  for _ in 0..100 {
    expect not tab.is_disabled("Undo")
    tab.click("Undo")
  }

  expect tab.is_disabled("Undo") and tab.is_checked("a = e")
  tab.click("Paste")
  expect tab.value("Gazetteer") == example.gazetteer
  expect tab.value("Reports") == reports_heading + row
}

test "starting over asks first, and can be undone" {
  tab = open_tab("/")
  tab.type("Reports", one_report)
  tab.click("Start over")
  tab.click("Cancel")
  expect tab.value("Reports") == one_report
  tab.click("Start over")
  tab.click("Remove everything")
  expect tab.value("Reports") == ""
  tab.click("Undo")
  expect tab.value("Reports") == one_report
}

test "Undo can't erase what another tab has done" {
  (first, second) = (open_tab("/"), open_tab("/"))
  first.type("Reports", one_report)
  second.type("Gazetteer", "Province")
  expect first.value("Gazetteer") == "Province" and second.value("Reports") == one_report
  expect first.is_disabled("Undo")
}

test "work goes on when the browser has no room to save it" {
  tab = open_tab("/")
  tab.set_storage_full(true)
  tab.type("Reports", one_report)
  expect tab.is_visible("1 report of 12 households")
}

// The slots are written out as the page saved them before it had sheets.
test "work from before there were sheets opens with its answers and picks" {
  set_time_limit(120s)
  tab = open_tab("/")
  headings = `["Province","District","Village","Households","Need"]`
  for (slot, text, picks) in [
    ("gazetteer", example.gazetteer, `"picked":[],"picked_for":[]`),
    ("reports", teams.clinic, `"picked":[["team","Need"]],"picked_for":` + headings),
  ] {
    tab.store(:local, slot, "\{\"text\":{json.encode(Text(text))},{picks}}")
  }

  topic = `{"level":"village","within":{"level":"district","text":"XA0103"},"spelling":"aliabad",`
    + `"report":"[\"Darwan\",\"Khoshdara\",\"Aliabad\",\"20\",\"Health\"]1"}`
  answer = `{"place":{"level":"village","text":"XA0103002","name":"Aliabad"}}`
  tab.store(:unsent, "answers", "[[{topic},{answer}]]")
  tab.reload()
  expect tab.value("Reports") == teams.clinic and tab.count(css(".source .alert")) == 0
  expect tab.value("Team column of the reports") == "Need"

  as_before: List<Text> = [
    "Province,District,Village,Households,Need,Official province,Official province code,Official district,Official district code,Official village,Official village code,Households counted,Placed at,Why no deeper",
    "Darwan,Shorab,Kariz,10,Health,Darwan,XA01,Shorab,XA0102,Kariz,XA0102006,10,Village,",
    "Darwan,Khoshdara,Aliabad,20,Health,Darwan,XA01,Khoshdara,XA0103,Aliabad,XA0103002,20,Village,",
    "Darwan,Shorab,Deh Naw,5,Water,Darwan,XA01,Shorab,XA0102,,,5,District,Village not yet confirmed",
  ]
  expect coded_lines(tab) == as_before

  tab.click("Add a sheet")
  tab.reload()
  expect sheet_list(tab) == ["Sheet 1 3 reports of 35 households", "Sheet 2 Empty"]
  expect coded_lines(tab) == as_before
}

// The slots are written out as the page saved them after its district column was unpicked.
test "an answer that was saved as watched is still listed, though its row is there" {
  set_time_limit(120s)
  tab = open_with("Darwan,Khoshdara,Aliabad,20", "Paste", gazetteer: example.gazetteer)
  tab.type("District column of the reports", "(none)")
  topic = `{"level":"village","within":{"level":"district","text":"XA0103"},"spelling":"aliabad",`
    + `"report":"[\"Darwan\",\"Khoshdara\",\"Aliabad\",\"20\"]1","is_waiting":false}`
  answers = "[[{topic}," + `{"place":{"level":"village","text":"XA0103002","name":"Aliabad"}}]]`
  tab.store(:unsent, "answers", answers)
  expect not has_lapse_notice(tab)
  tab.store(:unsent, "watched", answers)
  tab.reload()
  expect lapsed(tab) == ["Aliabad, XA0103002"]
}
