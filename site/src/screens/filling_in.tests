// What becomes of a row's answers when Correct fills in or empties its province or district.
import test_tabs { BrowserTab, css }
import ../example/example
import ./visits { answer, ledger, open_with }

with test_tabs

// Returns a tab on Confirm, where the one report's Kariz has this answer for that row only.
fn overruling(row: Str, option: Str) -> BrowserTab {
  tab = open_with(row, "Confirm", gazetteer: example.gazetteer)
  tab.click(css(".name-row bdi", text: "Kariz"))
  overrule(tab, option)
  tab
}

fn overrule(tab: BrowserTab, option: Str) {
  tab.type("Applies to", "Only for row 2, without learning it")
  if option == "Can’t tell" { return answer(tab, option) }
  if tab.is_visible(option) { return answer(tab, option) }
  tab.type("Search the choices", option.cut_last(' ').1 else option)
  for _ in 0..2 { tab.press("enter") }
}

// Returns the code of where the report is placed after the correction.
fn correct(tab: BrowserTab, cells: [(Str, Str)]) -> Text {
  _ = placed_at(tab)
  tab.click("Correct row 2")
  for (heading, cell) in cells { tab.type(heading, cell) }
  tab.click("Save the correction")
  tab.texts(css("td .code")).join(" ")
}

fn placed_at(tab: BrowserTab) -> Text {
  for target in ["Results", "Coded reports"] { tab.click(target) }
  tab.texts(css("td .code")).join(" ")
}

fn is_all_settled(tab: BrowserTab) -> Bool {
  tab.click("Confirm")
  tab.is_visible("Every name is settled")
}

test "a pick holds when the district is filled in, after a reload, and when it's emptied again" {
  set_time_limit(120s)
  tab = overruling("Darwan,,Kariz,10", "Sar-e Pul, XA0102002")
  expect correct(tab, [("District", "Shorab")]) == "XA0102002"
  tab.reload()
  expect placed_at(tab) == "XA0102002"
  expect correct(tab, [("District", "")]) == "XA0102002"
  tab.click("Undo")
  expect placed_at(tab) == "XA0102002"
  tab.click("Paste")
  expect tab.count(css(".lapses")) == 0
}

test "so does can't tell, for that row or for every report with the spelling" {
  set_time_limit(120s)
  tab = open_with("Darwan,,Kariz,10", "Confirm", gazetteer: example.gazetteer)
  tab.click(css(".name-row bdi", text: "Kariz"))
  if each(true, false) { overrule(tab, "Can’t tell") } else { answer(tab, "Can’t tell") }
  expect correct(tab, [("District", "Shorab")]) == "XA0102"
  expect is_all_settled(tab) and ledger(tab) == "10 0 10 0 0"
  expect correct(tab, [("District", "")]) == "XA01"
  expect is_all_settled(tab) and ledger(tab) == "10 0 0 10 0"
}

test "so does a choice between namesakes" {
  set_time_limit(120s)
  tab = open_with("Darwan,,Aliabad,10", "Confirm", gazetteer: example.gazetteer)
  answer(tab, "Aliabad, XA0103002")
  expect correct(tab, [("District", "Khoshdara")]) == "XA0103002"
}

test "a pick waits for a district that's misspelled, even through a reload" {
  set_time_limit(120s)
  tab = overruling("Darwan,,Kariz,10", "Sar-e Pul, XA0102002")
  expect correct(tab, [("District", "Shrb")]) == "XA01"
  tab.reload()
  tab.click("Confirm")
  answer(tab, "Shorab, XA0102")
  expect placed_at(tab) == "XA0102002"
}

test "a pick outside the district that's filled in is matched afresh" {
  set_time_limit(120s)
  tab = overruling("Darwan,,Kariz,10", "Juy Daraz, XA0103006")
  expect placed_at(tab) == "XA0103006"
  expect correct(tab, [("District", "Shorab")]) == "XA0102006"
}

test "a report that's moved to another district is matched afresh" {
  set_time_limit(120s)
  is_filled_in = each(false, true)
  tab = overruling("Darwan,{if is_filled_in { "" } else { "Shorab" }},Kariz,10", "Can’t tell")
  if is_filled_in { expect correct(tab, [("District", "Shorab")]) == "XA0102" }
  expect correct(tab, [("Province", "Qarasu"), ("District", "Sang-e Safid")]) == "XA0203002"
}

test "however a row's area is filled in and emptied, its answer holds and no other row has it" {
  set_time_limit(300s)
  option = each("Sar-e Pul, XA0102002", "Can’t tell")
  row = "Darwan,Shorab,Kariz,10\n"
  tab = overruling(row.repeat(2), option)

  // These are the row's four areas, and the tour goes from each of them to each other.
  areas = [
    ("Darwan", "Shorab", "XA0102 "), ("Darwan", "", "XA01 "), ("-", "Shorab", "XA0102 "),
    ("", "N/A", " "),
  ]
  for at in [1, 0, 2, 0, 3, 1, 2, 1, 3, 2, 3, 0] {
    (province, district, code) = areas[at]
    expect correct(tab, [("Province", province), ("District", district)])
      == "{if option == "Can’t tell" { code } else { "XA0102002 " }}XA0102006"
  }
}
