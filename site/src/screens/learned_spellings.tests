import test_tabs { css }
import ../rules/fixtures { places_heading, reports_heading }
import ./visits {
  answer, codes, download_lines, ledger, open_names, open_with, show_learned_spellings,
  start_new_day, table_rows,
}

with test_tabs

const rows = "Darwan,Shorab,Bog,400\nDarwan,Shorab,Aliabad,30\nDarwan,Shorab,Camp,2"

test "a new day keeps the spellings, and asks again about namesakes and doubts" {
  set_time_limit(120s)
  tab = open_with(rows, "Confirm")
  for option in ["Bagh, V3", "Aliabad, V5", "Can’t tell"] { answer(tab, option) }
  expect ledger(tab) == "432 430 2 0 0"

  start_new_day(tab)
  expect tab.value("Reports") == ""
  tab.paste("Reports", reports_heading + rows)
  tab.click("Confirm")
  expect ledger(tab) == "432 400 32 0 0"
  expect open_names(tab) == ["Aliabad", "Camp"]
}

test "a spelling can be forgotten, and a downloaded list brings it back" {
  set_time_limit(120s)
  tab = open_with(rows, "Confirm")
  answer(tab, "Bagh, V3")
  show_learned_spellings(tab)
  expect table_rows(tab, 6) == ["bog|Bagh|V3|Village|Darwan › Shorab|Forget"]
  tab.click("Download CSV")
  tab.click("Forget bog")
  expect ledger(tab) == "432 0 432 0 0"

  list = tab.downloads()[0].text() + "village,camp,Qala,V2,district,Shorab,D2"
  tab.add_file("list.csv", "text/csv", list.bytes)
  tab.type(css("input[type=file]"), "list.csv")
  expect tab.is_visible("Added 1 spelling. 1 didn’t fit this gazetteer.")
  expect ledger(tab) == "432 400 32 0 0"
}

test "a learned spelling is asked about again if its code has gone to another village" {
  set_time_limit(120s)
  tab = open_with("Darwan,Shorab,Bog,50", "Confirm")
  answer(tab, "Bagh, V3")
  for target in ["Paste", "Clear the gazetteer"] { tab.click(target) }
  tab.paste(
    "Gazetteer",
    "{places_heading}Darwan,P1,Shorab,D2,Warsaj,V3\nDarwan,P1,Shorab,D2,Bagh,V4",
  )
  tab.reload()
  tab.click("Confirm")
  expect ledger(tab) == "50 0 50 0 0"
  answer(tab, "Bagh, V4")
  expect ledger(tab) == "50 50 0 0 0"
}

test "a double click forgets only one spelling" {
  set_time_limit(120s)
  tab = open_with("Darwan,Shorab,Bog,50\nDarwan,Shorab,Varsaj,5", "Confirm")
  for option in ["Bagh, V3", "Warsaj, V6"] { answer(tab, option) }
  show_learned_spellings(tab)
  tab.double_click("Forget bog")
  expect table_rows(tab, 6) == ["varsaj|Warsaj|V6|Village|Darwan › Shorab|Forget"]
}

test "a list brings a spelling back in a district whose name stands in for its code" {
  set_time_limit(120s)
  gazetteer = "Province,District,Village,Village code\nNorth,East,Bagh,V1"
  tab = open_with("North,East,Bog,1", "Confirm", gazetteer)
  answer(tab, "Bagh, V1")
  show_learned_spellings(tab)
  expect download_lines(tab)[1..] == ["village,bog,Bagh,V1,district,East,North/East"]
  tab.click("Forget bog")
  expect ledger(tab) == "1 0 1 0 0"

  tab.add_file("list.csv", "text/csv", tab.downloads()[0].text().bytes)
  tab.type(css("input[type=file]"), "list.csv")
  expect tab.is_visible("Added 1 spelling.") and codes(tab) == ["V1"]
}
