// Reports that give a place's code in place of its name, from Paste to Results.
import test_tabs { BrowserTab, css, open_tab }
import ../example/example
import ../rules/fixtures { places_heading, reports_heading }
import ./visits {
  answer, answer_for_row, asked, coded_lines, codes, has_learned_nothing, ledger, open_confirm,
  open_names, open_with, open_with_sheets, review, table_rows,
}

with test_tabs

const three_codes = """
  Darwan,Shorab,XA0102006,10
  Darwan,Khoshdara,xa0103002,20
  Darwan,Khoshdara,XA0103001,5
  """

fn outcomes(tab: BrowserTab) -> List<Text> { tab.texts(css(".name-row small")) }

test "a village's code is matched without a question, even among namesakes" {
  set_time_limit(120s)
  tab = open_confirm(three_codes)
  expect ledger(tab) == "35 35 0 0 0" and tab.is_visible("Every name is settled")
  expect outcomes(tab)
    == ["Code: Aliabad · in Khoshdara", "Code: Kariz · in Shorab", "Code: Aliabad · in Khoshdara"]
  expect codes(tab) == ["XA0102006", "XA0103002", "XA0103001"]
  expect has_learned_nothing(tab)
  expect coded_lines(tab)[2]
    == "Darwan,Khoshdara,xa0103002,20,Darwan,XA01,Khoshdara,XA0103,Aliabad,XA0103002,20,Village,"
}

test "a row may mix codes, names and blanks" {
  set_time_limit(120s)
  tab = open_confirm("""
    XA02,XA0201,Deh Now,1
    ,XA0101,Deh Now,2
    ,,XA0203002,4
    XA03,,,8
    Darwan,XA0102,Deh Naw,16
    """)
  expect ledger(tab) == "31 7 16 8 0"
  expect tab.texts(css("[role=tab]")) == ["Provinces", "Districts", "Villages 1"]
  expect open_names(tab) == ["Deh Naw"] and outcomes(tab)[0] == "Not found · in Shorab"
  tab.click("Results")
  expect table_rows(tab, 6).has("Sang-e Safid|Qarasu|XA0203|4|4|")
  expect codes(tab) == ["XA0201005", "XA0101001", "XA0203002", "XA03", "XA0102"]
}

test "a cell that isn't wholly a code of its column's level is an unknown name" {
  villages: List<Text> = ["XA0102099", "XA102006", "XA0102", "Kariz XA0102006"]
  tab = open_confirm(villages.map(village => "Darwan,Shorab,{village},1").join("\n"))
  expect open_names(tab) == villages
  expect outcomes(tab).all(outcome => outcome == "Not found · in Shorab")
  expect ledger(tab) == "4 0 4 0 0"
}

test "no equivalence applies to a code, and leading zeros count" {
  set_time_limit(120s)
  places = ["Bagh,QA1", "Nawa,KA1", "Tepa,AAB7", "Kotal,007"].map(it => "North,P1,East,D1,{it}")
  rows = ["KA1", "qa1", "007", "AB7", "7"].map(it => "North,East,{it},1")
  tab = open_with(rows.join("\n"), "Tune", gazetteer: places_heading + places.join("\n"))
  expect tab.is_checked("q = k") and tab.count(css(".alert.warning, .suggestion")) == 0
  expect tab.is_visible("No match rests on an equivalence.")
  tab.click("Confirm")
  expect open_names(tab) == ["AB7", "7"]
  expect outcomes(tab)[2..]
    == ["Code: Nawa · in East", "Code: Bagh · in East", "Code: Kotal · in East"]
}

test "a column of village codes is picked for Village" {
  set_time_limit(120s)
  tab = open_tab("/")
  tab.paste("Gazetteer", example.gazetteer)
  tab.paste("Reports", "District,Village code,Households\nKhoshdara,XA0103002,20")
  expect tab.is_visible("Choose the column for: Village.")
  tab.type("Village column of the reports", "Village code")
  tab.click("Confirm")
  expect tab.is_visible("Every name is settled")
  expect codes(tab) == ["XA0103002"]
}

test "a match by code can be overruled for one row, and the answer taken back" {
  set_time_limit(120s)
  tab = open_confirm(three_codes)
  review(tab, "XA0102006")
  expect asked(tab) == "Which village is XA0102006?"
  answer_for_row(tab, "2", "Can’t tell")
  expect ledger(tab) == "35 25 10 0 0"
  tab.reload()
  expect ledger(tab) == "35 25 10 0 0"
  review(tab, "XA0102006")
  tab.click("Take back my answer")
  expect ledger(tab) == "35 35 0 0 0"
}

test "confirming a code's own place learns nothing, even after a can't tell" {
  set_time_limit(120s)
  tab = open_confirm("Darwan,Khoshdara,XA0103002,20\nDarwan,Khoshdara,XA0103002,5")
  for (option, expected) in [("Can’t tell", "25 0 25 0 0"), ("Aliabad, XA0103002", "25 25 0 0 0")] {
    tab.click(css(".name-row"))
    answer(tab, option)
    expect ledger(tab) == expected
  }

  expect outcomes(tab) == ["Code: Aliabad · in Khoshdara"]
  expect has_learned_nothing(tab)
}

test "a match by code can be overruled with another place" {
  set_time_limit(120s)
  tab = open_confirm("Darwan,Khoshdara,XA0103002,20")
  tab.click(css(".name-row"))
  answer(tab, "Aliabad, XA0103001")
  expect outcomes(tab) == ["Picked: Aliabad · in Khoshdara"]
  expect codes(tab) == ["XA0103001"]
}

test "a review says which place has the code, and marks none of its letters" {
  tab = open_confirm("Darwan,Khoshdara,XA0103002,20")
  tab.click(css(".name-row"))
  expect tab.is_visible("20 households in 1 report. It’s matched to Aliabad, XA0103002.")
  expect tab.texts(css(".option .code"))[0] == "XA0103002" and tab.count(css(".option mark")) == 0
  expect tab.texts(css(".likeness:not(.is-faint)")) == ["Same code"]
}

test "a code from another district is asked about, and its place is mentioned" {
  tab = open_confirm("Darwan,Shorab,XA0203002,5")
  expect ledger(tab) == "5 0 5 0 0" and not tab.is_visible("Kariz, XA0203002")
  expect tab.is_visible(
    "There’s a Kariz in Qarasu › Sang-e Safid with this code. Nothing outside Darwan › Shorab "
      + "can be matched here, so if the team meant that one, correct the report below."
  )
}

test "a village's code is evidence for one of two districts" {
  tab = open_confirm(",Markaz,XA0201005,9")
  expect asked(tab) == "Which district is Markaz?"
  expect tab.texts(css(".option:has(.support) .code")) == ["XA0201"]
  expect tab.texts(css(".support")) == ["Has Deh Now, as reported"]
}

test "a code repeats the same code, and not its place's name" {
  set_time_limit(120s)
  rows = ["Kariz", "xa0102006", "XA0102006"].map(village => "Darwan,Shorab,{village},10")
  (first, second) = (reports_heading + rows[2], reports_heading + rows.join("\n"))
  tab = open_with_sheets([("North", first), ("Clinic", second)])
  expect tab.is_visible("Repeated from an earlier sheet, and still counted: row 4 of Clinic.")
}
