import test_tabs { css }
import ./visits {
  answer, answer_by_search, answer_for_row, asked, has_learned_nothing, ledger, open_with,
}

with test_tabs

test "a search reaches a place that isn't on the shortlist, but none outside the area" {
  tab = open_with("Darwan,,Aliabagh,5", "Confirm")
  expect not tab.is_visible("Warsaj, V6")
  tab.click("Aliabad, V4")
  tab.type("Search the choices", "langar")
  tab.press("enter")
  expect ledger(tab) == "5 0 0 5 0"

  tab.type("Search the choices", "old mill")
  tab.press("enter")
  expect tab.is_checked("Warsaj, V6")
  tab.press("enter")
  expect ledger(tab) == "5 5 0 0 0"
}

test "a namesake in another district is mentioned, but not offered" {
  tab = open_with("Darwan,Markaz,Langar,5", "Confirm")
  expect tab.is_visible(
    "There’s a Langar in Zarkoh › Markaz. Nothing outside Darwan › Markaz can be matched here, "
      + "so if the team meant that one, correct the report below."
  )
  expect tab.texts(css(".option .code")).sorted() == ["V1", "V2"]
  expect tab.texts(css(".written-rows span")) == ["Darwan · Markaz · Langar · 5"]
}

test "an answer can be for just one row" {
  tab = open_with("Darwan,Markaz,Upper,5\nDarwan,Markaz,Upper,30", "Confirm")
  answer_for_row(tab, "3", "Qala, V2")
  expect ledger(tab) == "35 30 5 0 0"
  expect asked(tab) == "Which village is Upper?" and tab.value("Applies to") == ""
}

test "can't tell for one row takes back just that row's match" {
  tab = open_with("Darwan,Markaz,Qala,5\nDarwan,Markaz,Qala,30", "Confirm")
  tab.click(css(".name-row"))
  answer_for_row(tab, "3", "Can’t tell")
  tab.reload()
  expect ledger(tab) == "35 5 30 0 0"
}

test "reports that share a misspelled namesake are asked about one by one" {
  tab = open_with("Darwan,Shorab,Alyabad,5\nDarwan,Shorab,Alyabad,30", "Confirm")
  answer(tab, "Aliabad, V4")
  expect tab.is_visible("“Alyabad” could still mean several places, so each report is asked about.")
  expect ledger(tab) == "35 0 35 0 0"
  answer(tab, "Aliabad, V5")
  expect ledger(tab) == "35 30 5 0 0"
}

test "taking back a pick among namesakes takes back what it taught" {
  set_time_limit(120s)
  tab = open_with("Darwan,,Aliabagh,50", "Confirm")
  answer(tab, "Aliabad, V4")
  tab.click(css(".name-row"))
  tab.click("Take back my answer")
  expect ledger(tab) == "50 0 0 50 0"
  expect has_learned_nothing(tab)
}

test "a spelling that was wrongly taught for several reports can be forgotten from any of them" {
  set_time_limit(120s)
  tab = open_with("Darwan,,Upper,5\nDarwan,,Upper,30", "Confirm")
  answer_by_search(tab, "V4")
  expect ledger(tab) == "35 0 35 0 0"
  expect tab.is_visible("This spelling has been learned as Aliabad. Forget that")
  tab.click("Forget that")
  expect ledger(tab) == "35 0 0 35 0"
  expect tab.is_visible("35 households in 2 reports. No village here is spelled this way.")
}
