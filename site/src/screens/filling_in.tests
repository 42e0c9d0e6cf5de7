// What becomes of a row's answers when Correct fills in or empties its province or district.
import test_tabs { BrowserTab }
import ../rules/fixtures { reports_heading }
import ./visits {
  answer, answer_by_search, answer_for_row, codes, correct, has_lapse_notice, lapsed, ledger,
  limit_to_row, open_confirm, paste_over, review, show_coded_reports, show_learned_spellings,
  start_new_day, table_rows,
}

with test_tabs

// Returns a tab on Confirm, where the one report's Kariz has this answer for that row only.
// A place that isn't offered is searched for by its code.
fn overruling(row: Str, option: Str) -> BrowserTab {
  tab = open_confirm(row)
  review(tab, "Kariz")
  limit_to_row(tab, "2")
  if option == "Can’t tell" or tab.is_visible(option) {
    answer(tab, option)
  } else {
    answer_by_search(tab, option.cut_last(' ').1 else option)
  }

  tab
}

// Corrects the first report, and returns the code of where each is placed then.
fn codes_after(tab: BrowserTab, cells: [(Str, Str)]) -> List<Text> {
  show_coded_reports(tab)
  correct(tab, "2", cells)
  codes(tab)
}

fn is_all_settled(tab: BrowserTab) -> Bool {
  tab.click("Confirm")
  tab.is_visible("Every name is settled")
}

test "a pick holds when the district is filled in, after a reload, and when it's emptied again" {
  set_time_limit(120s)
  tab = overruling("Darwan,,Kariz,10", "Sar-e Pul, XA0102002")
  expect codes_after(tab, [("District", "Shorab")]) == ["XA0102002"]
  tab.reload()
  expect codes(tab) == ["XA0102002"]
  expect codes_after(tab, [("District", "")]) == ["XA0102002"]
  tab.click("Undo")
  expect codes(tab) == ["XA0102002"]
  tab.click("Paste")
  expect not has_lapse_notice(tab)
}

test "so does can't tell, for that row or for every report with the spelling" {
  set_time_limit(120s)
  tab = open_confirm("Darwan,,Kariz,10")
  review(tab, "Kariz")
  if each(true, false) { answer_for_row(tab, "2", "Can’t tell") } else { answer(tab, "Can’t tell") }
  expect codes_after(tab, [("District", "Shorab")]) == ["XA0102"]
  expect is_all_settled(tab) and ledger(tab) == "10 0 10 0 0"
  expect codes_after(tab, [("District", "")]) == ["XA01"]
  expect is_all_settled(tab) and ledger(tab) == "10 0 0 10 0"
}

test "so does a choice between namesakes" {
  set_time_limit(120s)
  tab = open_confirm("Darwan,,Aliabad,10")
  answer(tab, "Aliabad, XA0103002")
  expect codes_after(tab, [("District", "Khoshdara")]) == ["XA0103002"]
}

test "a pick waits for a district that's misspelled, even through a reload" {
  set_time_limit(120s)
  tab = overruling("Darwan,,Kariz,10", "Sar-e Pul, XA0102002")
  expect codes_after(tab, [("District", "Shrb")]) == ["XA01"]
  tab.reload()
  tab.click("Confirm")
  answer(tab, "Shorab, XA0102")
  expect codes(tab) == ["XA0102002"]
}

test "a pick outside the district that's filled in is matched afresh" {
  set_time_limit(120s)
  tab = overruling("Darwan,,Kariz,10", "Juy Daraz, XA0103006")
  expect codes(tab) == ["XA0103006"]
  expect codes_after(tab, [("District", "Shorab")]) == ["XA0102006"]
}

test "a report that's moved to another district is matched afresh" {
  set_time_limit(120s)
  is_filled_in = each(false, true)
  tab = overruling("Darwan,{if is_filled_in { "" } else { "Shorab" }},Kariz,10", "Can’t tell")
  if is_filled_in {
    expect codes_after(tab, [("District", "Shorab")]) == ["XA0102"]
  }

  expect codes_after(tab, [("Province", "Qarasu"), ("District", "Sang-e Safid")]) == ["XA0203002"]
}

test "however a row's area is filled in and emptied, its answer holds and no other row has it" {
  set_time_limit(300s)
  option = each("Sar-e Pul, XA0102002", "Can’t tell")
  row = "Darwan,Shorab,Kariz,10\n"
  tab = overruling(row.repeat(2), option)

  // These are the row's four areas, and the tour goes from each of them to each other.
  areas = [
    ("Darwan", "Shorab", "XA0102"), ("Darwan", "", "XA01"), ("-", "Shorab", "XA0102"),
    ("", "N/A", ""),
  ]
  for at in [1, 0, 2, 0, 3, 1, 2, 1, 3, 2, 3, 0] {
    (province, district, code) = areas[at]
    expect codes_after(tab, [("Province", province), ("District", district)])
      == [if option == "Can’t tell" { code } else { "XA0102002" }, "XA0102006"]
  }
}

test "a row keeps yesterday's spelling as its own when its district is emptied" {
  set_time_limit(120s)
  tab = open_confirm("Darwan,Shorab,Deh Naw,10")
  answer(tab, "Deh Now, XA0102001")
  start_new_day(tab)
  tab.paste("Reports", "{reports_heading}Darwan,Shorab,Deh Naw,7\nDarwan,,Deh Naw,3")
  expect codes_after(tab, [("District", "")]) == ["XA0102001", "XA01"]
  expect ledger(tab) == "10 7 0 3 0"
  show_learned_spellings(tab)
  expect table_rows(tab, 6) == ["deh naw|Deh Now|XA0102001|Village|Darwan › Shorab|Forget"]
}

// Returns a tab whose one report has a pick that's waiting for the district Shurab.
fn with_waiting_pick() -> BrowserTab {
  tab = overruling("Darwan,,Kariz,10", "Sar-e Pul, XA0102002")
  expect codes_after(tab, [("District", "Shurab")]) == ["XA01"] and ledger(tab) == "10 0 0 10 0"
  tab
}

test "an equivalence that settles the district brings the waiting pick, in one step of Undo" {
  set_time_limit(120s)
  tab = with_waiting_pick()
  for target in ["Tune", "o = u"] { tab.click(target) }
  expect codes(tab) == ["XA0102002"]
  tab.click("Undo")
  expect codes(tab) == ["XA01"] and ledger(tab) == "10 0 0 10 0"
  tab.click("Redo")
  expect codes(tab) == ["XA0102002"]
}

test "a waiting pick whose row is replaced is listed once" {
  set_time_limit(120s)
  tab = with_waiting_pick()
  tab.click("Paste")
  paste_over(tab, "Reports", "{reports_heading}Darwan,Shurab,Kariz,11")
  expect tab.is_visible("1 answer no longer applies, because its row was changed or removed.")
  expect lapsed(tab) == ["Kariz, XA0102002 (Sar-e Pul)"]
}
