import json
import test_tabs { BrowserTab, css, open_tab }
import ../rules/answers { Answers, Topic }
import ../rules/fixtures { code, pick, reports_heading }
import ./visits {
  answer, answer_for_row, codes, correct, has_lapse_notice, lapsed, ledger, open_confirm, open_with,
  paste_over, rename_sheet, replace_reports, review, show_sheet, start_new_day, twin_sheet,
  with_twin_sheets,
}

with test_tabs

const rows = "Darwan,Shorab,Kariz,10\nDarwan,Khoshdara,Aliabad,20\nDarwan,Shorab,Deh Now,5"

const with_notes =
  "Province,District,Village,Households,Note\n{rows.replace("\n", ",tents\n")},tents"

const both: List<Text> = ["Kariz, can’t tell", "Aliabad, XA0103002"]

// Returns a tab on Paste, after "can't tell" for row 2 and a pick for row 3.
fn with_two_answers() -> BrowserTab {
  tab = open_confirm(rows)
  review(tab, "Kariz")
  answer_for_row(tab, "2", "Can’t tell")
  answer(tab, "Aliabad, XA0103002")
  tab.click("Paste")
  tab
}

fn figures(tab: BrowserTab) -> Text {
  tab.click("Confirm")
  shown = ledger(tab)
  tab.click("Paste")
  shown
}

test "answers whose rows have changed are listed, until they apply again" {
  set_time_limit(120s)
  tab = with_two_answers()
  expect figures(tab) == "35 25 10 0 0"
  tab.click("Clear the reports")
  expect not has_lapse_notice(tab)

  tab.paste("Reports", with_notes)
  expect figures(tab) == "35 15 20 0 0" and lapsed(tab) == both
  expect tab.is_visible("2 answers no longer apply, because their rows were changed or removed.")
  tab.reload()
  expect lapsed(tab) == both

  replace_reports(tab, reports_heading + rows)
  expect not has_lapse_notice(tab) and figures(tab) == "35 25 10 0 0"
}

test "the notice waits while the reports are refused" {
  set_time_limit(120s)
  tab = with_two_answers()
  replace_reports(tab, each("{with_notes},1,2", with_notes.replace("Village", "Ort")))
  expect tab.count(css(".source .alert.danger")) == 1 and not has_lapse_notice(tab)
  replace_reports(tab, with_notes)
  expect lapsed(tab) == both
}

test "dismissing the notice forgets its answers, and Undo brings them back" {
  set_time_limit(120s)
  tab = with_two_answers()
  replace_reports(tab, with_notes)
  tab.click("Dismiss")
  expect not has_lapse_notice(tab)
  tab.click("Undo")
  expect lapsed(tab) == both

  tab.click("Dismiss")
  replace_reports(tab, reports_heading + rows)
  expect not has_lapse_notice(tab) and figures(tab) == "35 15 20 0 0"
}

test "a new day clears the notice" {
  set_time_limit(120s)
  tab = with_two_answers()
  replace_reports(tab, with_notes)
  expect has_lapse_notice(tab)
  start_new_day(tab)
  tab.paste("Reports", with_notes)
  expect not has_lapse_notice(tab)
}

test "adding a row, or sorting the rows, raises no notice" {
  set_time_limit(120s)
  tab = with_two_answers()
  tab.type("Reports", "{reports_heading}{rows}\nDarwan,Shorab,Kariz,3")
  expect not has_lapse_notice(tab)
  replace_reports(tab, reports_heading + rows.lines().reversed().join("\n"))
  expect not has_lapse_notice(tab) and figures(tab) == "35 25 10 0 0"
}

// Corrects a row from its village's question, and goes back to Paste.
fn correct_on_confirm(tab: BrowserTab, village: Str, row: Str, cells: [(Str, Str)]) {
  tab.click("Confirm")
  review(tab, village)
  correct(tab, row, cells)
  tab.click("Paste")
}

test "nothing that's done in Correct raises the notice" {
  set_time_limit(300s)
  tab = with_two_answers()
  paste_over(tab, "Reports", "{reports_heading}{rows}\n")
  match each(0..5) {
    0 => correct_on_confirm(tab, "Kariz", "2", [("Households", "12")])
    1 => correct_on_confirm(tab, "Aliabad", "3", [("Village", "Sabzwar")])
    2 => correct_on_confirm(tab, "Kariz", "2", [("District", "Markaz")])
    3 => correct_on_confirm(tab, "Kariz", "2", [("Village", "Total")])
    else => correct_on_confirm(tab, "Kariz", "2", [
      ("Province", ""), ("District", ""), ("Village", ""), ("Households", ""),
    ])
  }

  expect tab.value("Reports").trim() != reports_heading + rows and not has_lapse_notice(tab)
}

test "an answer that's forgotten for identical rows is listed" {
  set_time_limit(120s)
  row = "Darwan,Shorab,Kariz,10\n"
  tab = open_confirm(row.repeat(2))
  review(tab, "Kariz")
  answer_for_row(tab, "2", "Can’t tell")
  tab.click("Paste")
  paste_over(tab, "Reports", reports_heading + row)
  expect tab.is_visible("1 answer no longer applies, because its row was changed or removed.")
  expect lapsed(tab) == ["Kariz, can’t tell"]
  expect codes(tab) == ["XA0102006"]
}

// How many answers for single rows the Confirm screen is going by.
fn obeyed(tab: BrowserTab) -> Int {
  tab.click("Confirm")
  tab.click(css("[role=tab]", showing: "Villages"))
  outcomes = tab.texts(css(".name-row small"))
  tab.click("Paste")
  outcomes.count(it => it.starts_with("Picked") or it.starts_with("Can’t tell"))
}

test "whatever is edited on Paste, each answer is either obeyed or listed" {
  set_time_limit(300s)
  kariz = "Darwan,Shorab,Kariz,10\n"
  edits: List<(Text, Text, Text)> = [
    ("Reports", ",10", ",12"),
    ("Reports", "Aliabad", "Sabzwar"),
    ("Reports", kariz, ""),
    ("Reports", kariz, kariz.repeat(2)),
    ("Reports", ",5", ",6"),
    ("Reports", "Households", "Households,Note"),
    ("Reports", "Households", "Families"),
    ("Reports", "District", "Area"),
    ("Reports", "District,Village", "Village,District"),
    ("Gazetteer", "XA0102,", "XA0109,"),
    ("Gazetteer", "XA0103002", "XA0103009"),
    ("Gazetteer", "Kotal", "Kutal"),
  ]
  is_cleared_first = each(false, true)
  tab = with_two_answers()
  for (box, from, to) in edits {
    text = tab.value(box)
    for wanted in [text.replace(from, to), text] {
      if is_cleared_first { tab.click("Clear the {box.lower_ascii()}") }
      paste_over(tab, box, wanted)
      expect obeyed(tab) + lapsed(tab).size == 2
    }
  }

  tab.type("District column of the reports", "(none)")
  expect obeyed(tab) + lapsed(tab).size == 2
}

test "a change of columns is given as the cause, and a correction doesn't hide it" {
  set_time_limit(120s)
  tab = with_two_answers()
  tab.type("District column of the reports", "(none)")
  correct_on_confirm(tab, "Kariz", "2", [("Households", "12")])
  expect lapsed(tab) == both
  expect tab.is_visible(
    "2 answers no longer apply, because the reports, their columns or the gazetteer changed."
  )
  tab.click("Clear the gazetteer")
  expect not has_lapse_notice(tab)
}

test "an answer that a correction ended isn't blamed on a later edit" {
  set_time_limit(120s)
  tab = with_two_answers()
  correct_on_confirm(tab, "Aliabad", "3", [("Village", "Sabzwar")])
  replace_reports(tab, with_notes)
  expect lapsed(tab) == ["Kariz, can’t tell"]
}

test "another tab shows the notice too, and can dismiss it" {
  set_time_limit(120s)
  (first, second) = (with_two_answers(), open_tab("/"))
  replace_reports(first, with_notes)
  expect lapsed(second) == both
  second.click("Dismiss")
  expect not has_lapse_notice(first) and first.is_disabled("Undo")
}

test "of answers that were saved before any was watched, eight are named and all dismissed" {
  set_time_limit(120s)
  tab = open_with("Darwan,Markaz,Qala,1", "Confirm")
  var gone = Answers()
  for count in 2..12 {
    report = json.encode<List<Text>>(["Darwan", "Markaz", "UPPER", "{count}"]) + "1"
    gone[Topic { level: :village, within: code("D1"), spelling: "upper", report }] = pick("V2")
  }

  tab.store(:unsent, "answers", json.encode(gone))
  tab.click("Paste")
  expect lapsed(tab) == List.filled(8, Text("UPPER, V2 (Qala)")) + ["and 2 more"]
  expect tab.is_visible("10 answers no longer apply, because their rows were changed or removed.")
  tab.click("Dismiss")
  expect not has_lapse_notice(tab)
}

test "a cleared sheet's answers are listed until all are empty, or one is refused" {
  set_time_limit(120s)
  tab = with_twin_sheets()
  tab.click("Clear the reports")
  expect lapsed(tab) == ["Aliabad, XA0103002"]
  tab.paste("Reports", "Site,Caseload\nBagh,6")
  expect not has_lapse_notice(tab)
  replace_reports(tab, reports_heading + rows.lines()[0])
  expect lapsed(tab) == ["Aliabad, XA0103002, in B"]
  replace_reports(tab, twin_sheet)
  expect not has_lapse_notice(tab)

  for name in ["A", "B"] {
    show_sheet(tab, name)
    tab.click("Clear the reports")
    expect has_lapse_notice(tab) == (name == "A")
  }
}

test "a removed sheet is named in the notice, and a new one doesn't get its answers" {
  set_time_limit(120s)
  tab = with_twin_sheets()
  for target in ["Remove", "Add a sheet"] { tab.click(target) }
  rename_sheet(tab, "B")
  tab.paste("Reports", twin_sheet)
  tab.reload()
  expect lapsed(tab) == ["Aliabad, XA0103002, in B (removed)"]
  expect codes(tab) == ["XA0103001", "XA0103"]
}
