import test_tabs { css }
import ./visits { answer, asked, ledger, open_with }

with test_tabs

const rows = "Darvan,Shurab,Varsaj,100\nDarvan,Markaz,Bagh,20\nZarkoh,Markaz,Lungar,3"

test "each answer narrows the next question, and moves households down" {
  set_time_limit(120s)
  tab = open_with(rows, "Confirm")
  expect asked(tab) == "Which province is Darvan?"
  expect ledger(tab) == "123 0 3 0 120"
  expect tab.texts(css("[role=tab]")) == ["Provinces 1", "Districts", "Villages 1"]
  expect tab.is_visible("120 households in 2 reports. No province here is spelled this way.")

  answer(tab, "Darwan, P1")
  expect asked(tab) == "Which district is Shurab?"
  expect ledger(tab) == "123 20 3 100 0"
  expect tab.texts(css(".option .code")) == ["D2", "D1"]
  expect tab.texts(css(".likeness")) == ["83% alike", "16% alike"]
  expect tab.texts(css(".option mark")) == ["o"]

  answer(tab, "Shorab, D2")
  expect ledger(tab) == "123 20 103 0 0"
  expect tab.texts(css(".narrowing li")) == ["8 villages in all", "6 in Darwan", "4 in Shorab"]
  expect tab.texts(css(".option .code")).sorted() == ["V3", "V4", "V5", "V6"]

  answer(tab, "Warsaj, V6")
  expect tab.is_visible("The households stay in Markaz district.")
  answer(tab, "Can’t tell")
  tab.reload()
  expect tab.is_visible("Every name is settled")
  expect ledger(tab) == "123 120 3 0 0"
  expect tab.texts(css(".name-row small"))
    == ["Learned: Warsaj · in Shorab", "Exact: Bagh · in Markaz", "Can’t tell · in Markaz"]
  expect tab.texts(css(".name-row .number")) == ["100", "20", "3"]
}

test "changing a province takes back the matches under it" {
  set_time_limit(120s)
  tab = open_with("Darvan,Markaz,Kalah,7", "Confirm")
  answer(tab, "Darwan, P1")
  answer(tab, "Qala, V2")
  tab.click("Provinces")
  tab.click(css(".name-row"))
  answer(tab, "Zarkoh, P2")
  expect ledger(tab) == "7 0 7 0 0"
  expect tab.texts(css(".option .code")).sorted() == ["V7", "V8"]

  tab.click("Provinces")
  tab.click(css(".name-row"))
  tab.click("Take back my answer")
  expect ledger(tab) == "7 0 0 0 7"
}

test "namesakes show their evidence, and where the households would stay" {
  tab = open_with(",Markaz,Langar,9\n,,Aliabad,4", "Confirm")
  expect tab.texts(css(".support")) == ["Has Langar, as reported"]
  expect tab.is_visible("The households stay unplaced.")
  answer(tab, "Markaz, D3")
  expect tab.is_visible("The households stay in Shorab district.")
}

test "a double click answers only one question" {
  tab = open_with("Darvan,,,2\nDarwaan x,,,1", "Confirm")
  tab.click("Darwan, P1")
  tab.double_click("Confirm answer")
  expect ledger(tab) == "3 0 0 2 1"
}

test "a half-made choice doesn't follow the person to another question" {
  tab = open_with("Darvan,,,2\nDorwan,,,1", "Confirm")
  tab.click("Darwan, P1")
  tab.click(css(".name-row:not([aria-current])"))
  expect asked(tab) == "Which province is Dorwan?"
  expect not tab.is_checked("Darwan, P1") and tab.is_disabled("Confirm answer")
}

test "nor does it stay when Undo brings back an earlier question" {
  tab = open_with("Darvan,,,2\nZarko,,,1", "Confirm")
  answer(tab, "Darwan, P1")
  for target in ["Zarkoh, P2", "Undo"] { tab.click(target) }
  expect asked(tab) == "Which province is Darvan?" and tab.is_disabled("Confirm answer")
}

test "a level with nothing waiting leads on to one that has" {
  tab = open_with(rows, "Confirm")
  tab.click("Districts")
  tab.click("Go to the next question")
  expect asked(tab) == "Which province is Darvan?"
}

test "coming back to the screen starts from the top" {
  tab = open_with(rows, "Confirm")
  for target in ["Villages 1", "Tune", "Confirm"] { tab.click(target) }
  expect asked(tab) == "Which province is Darvan?"
}
