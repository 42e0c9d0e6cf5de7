import test_tabs { css }
import ../example/example
import ../rules/fixtures { one_district }
import ./visits { answer, asked, codes, ledger, open_with, table_rows }

with test_tabs

test "a switch changes the matches at once, and says how many need it" {
  tab = open_with("Darwan,Marqaz,Kalla,20\nDarwan,Shorab,Bagh,3", "Tune")
  expect ledger(tab) == "23 23 0 0 0"
  expect tab.texts(css(".switches .badge")) == ["1 match", "2 matches"]
  expect tab.texts(css("tbody td")) == [
    "Marqaz", "Markaz", "q = k", "20", "Review",
    "Kalla", "Qala", "doubled letters, q = k", "20", "Review",
  ]
  tab.click("doubled letters")
  expect ledger(tab) == "23 3 20 0 0"
  tab.click("Remove q = k")
  expect ledger(tab) == "23 3 0 20 0"
  expect tab.is_visible("No match rests on an equivalence.")
}

test "a suggestion does what it says" {
  tab = open_with("Darvan,,,20\n,,Varsaj,3", "Tune")
  expect tab.is_visible("v = w would join Darvan → Darwan, Varsaj → Warsaj")
  tab.click("Use v = w")
  expect ledger(tab) == "23 3 0 20 0" and tab.is_checked("v = w")
}

test "letters and words can be added, and a half-written equivalence is refused" {
  tab = open_with(",,Lanjar,20\n,,Qala Camp,3", "Tune")
  tab.type("Letters that are the same", "g =")
  tab.click("Add")
  expect tab.is_visible("Give two different spellings, as in kh = x.")
  tab.type("Letters that are the same", "G = j")
  tab.click("Add")
  expect ledger(tab) == "23 20 0 0 3"
  tab.type("Words to ignore", "Camp")
  tab.press("enter")
  expect ledger(tab) == "23 23 0 0 0"
}

test "an equivalence that goes too far makes questions, and not wrong matches" {
  tab = open_with("Darwan,Shorab,Bagh,3", "Tune")
  tab.type("Letters that are the same", "bagh = warsaj")
  tab.click("Add")
  expect tab.is_visible(
    "Bagh and Warsaj in Darwan › Shorab now look the same. Each report of them will need an answer."
  )
  expect ledger(tab) == "3 0 3 0 0"
}

test "a match by equivalence can be overruled" {
  tab = open_with("Darwan,Markaz,Kala,3", "Tune")
  tab.click("Review Kala")
  expect asked(tab) == "Which village is Kala?"
  answer(tab, "Bagh, V1")
  expect tab.is_visible("Picked: Bagh · in Markaz")
}

test "word breaks and doubled letters get the credit for their matches" {
  set_time_limit(120s)
  rows = """
    Darwan,Shorab,Sare Pul,1
    Darwan,Shorab,Sarepul village,2
    Darwan,Markaz,Kalaye Sourkh,4
    Qarasu,Sange Safid,Marmar,8
    Qarasu,Yakhchal,Kootal,16
    Darwan,Shorab,Sar-i-Pul,32
    Darwan,Markaz,Noorabad,64
    """
  tab = open_with(rows, "Tune", gazetteer: example.gazetteer)
  expect ledger(tab) == "127 127 0 0 0"
  expect table_rows(tab, 5) == [
    "Sange Safid|Sang-e Safid|word breaks|8|Review",
    "Noorabad|Nurabad|ou = oo = u|64|Review",
    "Sar-i-Pul|Sar-e Pul|without “e”, without “i”|32|Review",
    "Kootal|Kotal|doubled letters|16|Review",
    "Kalaye Sourkh|Qala-ye Surkh|word breaks, q = k, ou = oo = u|4|Review",
    "Sarepul village|Sar-e Pul|word breaks, without “village”|2|Review",
    "Sare Pul|Sar-e Pul|word breaks|1|Review",
  ]
  tab.click("word breaks")
  expect ledger(tab) == "127 112 7 8 0"
}

test "a spelling that fits two different names is asked about, with no warning that they're blurred" {
  tab = open_with("North,East,Kootal,1", "Tune", gazetteer: one_district(["Kotal", "Kutal"]))
  expect ledger(tab) == "1 0 1 0 0" and tab.count(css(".alert.warning")) == 0
  tab.click("Confirm the rest")
  expect tab.is_visible(
    "1 household in 1 report. 2 places go by this name, so each report is asked about."
  )
  expect tab.texts(css(".option .code")).sorted() == ["V1", "V2"]
}

// These are the other buttons whose places are taken by the next in a list.
test "a double click does what one click does" {
  set_time_limit(120s)
  button = each("Remove q = k", "Use v = w")
  tab = open_with("Darvan,,,20\n,,Varsaj,3\n,,Lanjar,2\nDarwan,Shorab,Bajh,1", "Tune")
  tab.resize(1200, 900)
  tab.click(button)
  once = tab.texts(css(".switches label"))
  tab.click("Undo")
  tab.double_click(button)
  expect tab.texts(css(".switches label")) == once
}

test "neighboring blocks and wards keep their own codes, and aren't blurred" {
  set_time_limit(120s)
  rows = """
    North,East,Block E-1,1
    North,East,Block I-1,2
    North,East,Ward I North,4
    North,East,Ward II North,8
    North,East,Block A-1,16
    """
  listed = one_district(["Block E-1", "Block I-1", "Ward I North", "Ward II North"])
  tab = open_with(rows, "Tune", gazetteer: listed)
  expect ledger(tab) == "31 15 16 0 0" and tab.count(css(".alert.warning")) == 0
  tab.click("a = e")
  expect ledger(tab) == "31 15 16 0 0" and tab.count(css(".alert.warning")) == 0
  tab.click("Confirm")
  expect asked(tab) == "Which village is Block A-1?"
  expect codes(tab) == ["V1", "V2", "V3", "V4", "D1"]
}
