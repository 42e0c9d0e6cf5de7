import test_tabs { css }
import ./visits { answer, asked, ledger, open_with }

with test_tabs

test "a switch changes the matches at once, and says how many need it" {
  tab = open_with("Darwan,Marqaz,Kalla,20\nDarwan,Shorab,Bagh,3", "Tune")
  expect ledger(tab) == "23 23 0 0 0"
  expect tab.texts(css(".switches .badge")) == ["1 match", "2 matches"]
  expect tab.texts(css("tbody td")) == [
    "Marqaz", "Markaz", "q = k", "20", "Review",
    "Kalla", "Qala", "doubled letters, q = k", "20", "Review",
  ]
  tab.click("doubled letters")
  expect ledger(tab) == "23 3 20 0 0"
  tab.click("Remove q = k")
  expect ledger(tab) == "23 3 0 20 0"
  expect tab.is_visible("No match rests on an equivalence.")
}

test "a suggestion does what it says" {
  tab = open_with("Darvan,,,20\n,,Varsaj,3", "Tune")
  expect tab.is_visible("v = w would join Darvan → Darwan, Varsaj → Warsaj")
  tab.click("Use v = w")
  expect ledger(tab) == "23 3 0 20 0" and tab.is_checked("v = w")
}

test "letters and words can be added, and a half-written equivalence is refused" {
  tab = open_with(",,Lanjar,20\n,,Qala Camp,3", "Tune")
  tab.type("Letters that are the same", "g =")
  tab.click("Add")
  expect tab.is_visible("Give two different spellings, as in kh = x.")
  tab.type("Letters that are the same", "G = j")
  tab.click("Add")
  expect ledger(tab) == "23 20 0 0 3"
  tab.type("Words to ignore", "Camp")
  tab.press("enter")
  expect ledger(tab) == "23 23 0 0 0"
}

test "an equivalence that goes too far makes questions, and not wrong matches" {
  tab = open_with("Darwan,Shorab,Bagh,3", "Tune")
  tab.type("Letters that are the same", "bagh = warsaj")
  tab.click("Add")
  expect tab.is_visible(
    "Bagh and Warsaj in Darwan › Shorab now look the same. Each report of them will need an answer."
  )
  expect ledger(tab) == "3 0 3 0 0"
}

test "a match by equivalence can be overruled" {
  tab = open_with("Darwan,Markaz,Kala,3", "Tune")
  tab.click("Review Kala")
  expect asked(tab) == "Which village is Kala?"
  answer(tab, "Bagh, V1")
  expect tab.is_visible("Picked: Bagh · in Markaz")
}
