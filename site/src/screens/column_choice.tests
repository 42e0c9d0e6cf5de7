// Which column is read, from Paste through to the figures and codes.
import csv
import test_tabs { BrowserTab, css, open_tab }
import ../rules/fixtures { reports_heading }
import ./visits {
  coded_lines, grand_total, open_with_sheets, refusal, replace_reports, start_new_day,
}

with test_tabs

fn open_with_sheet(text: Str) -> BrowserTab { open_with_sheets([("Clinic", text)]) }

// The official village codes in the download.
fn village_codes(tab: BrowserTab) -> List<Text> {
  csv.rows(coded_lines(tab).join("\n"), ',')[1..].map(cells => cells[cells.size - 4])
}

test "a household's size isn't taken for the households" {
  tab = open_with_sheet("""
    Province,District,Village,Household size,Number of households
    Darwan,Shorab,Kariz,7,120
    Darwan,Shorab,Deh Now,6,85
    """)
  expect grand_total(tab) == "2 reports of 205 households"
  tab.type("Reports", "Province,District,Village,Household size\nDarwan,Shorab,Kariz,7")
  expect refusal(tab) == "Choose the column for: Households."
  tab.type("Households column of the reports", "Household size")
  expect grand_total(tab) == "1 report of 7 households"
}

test "two headings that could be Households are named, until one is chosen" {
  tab = open_with_sheet(
    "Province,District,Village,Total households,Households in need\nDarwan,Shorab,Kariz,500,40"
  )
  expect refusal(tab)
    == "Choose the column for: Households. Households could be “Total households” or “Households in need”."
  expect grand_total(tab) == "No total, since Clinic is refused"
  tab.type("Households column of the reports", "Households in need")
  expect grand_total(tab) == "1 report of 40 households"
}

test "a gazetteer with subdistricts is refused until its village and its code are chosen" {
  set_time_limit(120s)
  (name, code) = each(("Name", "Pcode"), ("ADM4_EN", "ADM4_PCODE"))
  tab = open_tab("/")
  tab.paste("Reports", "{reports_heading}North,East,Bagh,10\nNorth,East,Nawa,5")
  tab.paste(
    "Gazetteer",
    """
      {name},{code},ADM1_EN,ADM1_PCODE,ADM2_EN,ADM2_PCODE,ADM3_EN,ADM3_PCODE
      Bagh,XA010101001,North,XA01,East,XA0101,Bagh,XA010101
      Nawa,XA010101002,North,XA01,East,XA0101,Bagh,XA010101
      """,
  )
  rivals = "Village code could be “{code}” or “ADM3_PCODE”."
  expect refusal(tab)
    == "Choose the column for: Village, Village code. Village could be “{name}” or “ADM3_EN”. {rivals}"
  tab.type("Village column of the gazetteer", name)
  expect refusal(tab) == "Choose the column for: Village code. {rivals}"
  tab.type("Village code column of the gazetteer", code)
  expect tab.is_visible("2 villages in 1 district and 1 province")
  expect village_codes(tab) == ["XA010101001", "XA010101002"]
}

test "beside a Village ID and a Village pcode, only the code has to be chosen" {
  tab = open_tab("/")
  tab.paste("Gazetteer", "Province,District,Village ID,Village,Village pcode\nNorth,East,1,Bagh,X1")
  expect refusal(tab)
    == "Choose the column for: Village code. Village code could be “Village ID” or “Village pcode”."
  tab.type("Village code column of the gazetteer", "Village pcode")
  expect tab.is_visible("1 village in 1 district and 1 province")
}

test "a pick outlasts a new day and new headings, and the sheet is refused if it has gone" {
  set_time_limit(120s)
  tab = open_with_sheet("Province,District,Village,Households,In need\nDarwan,Shorab,Kariz,500,40")
  expect grand_total(tab) == "1 report of 500 households"
  tab.type("Households column of the reports", "In need")
  expect grand_total(tab) == "1 report of 40 households"

  start_new_day(tab)
  tab.reload()
  expect refusal(tab) == ""
  today = "Note,Province,District,Village,In need,Households\ntents,Darwan,Shorab,Kariz,45,500"
  tab.paste("Reports", today)
  expect grand_total(tab) == "1 report of 45 households"

  replace_reports(tab, today.replace("In need", "Needy"))
  expect refusal(tab)
    == "“In need” was picked for Households, and has gone or is repeated. Put it back, or choose again."
  expect grand_total(tab) == "No total, since Clinic is refused"
  tab.click("Results")
  expect tab.is_visible("There are no figures yet")
  tab.click("See why")
  if each(true, false) {
    replace_reports(tab, today)
  } else {
    tab.type("Households column of the reports", "Needy")
  }

  expect grand_total(tab) == "1 report of 45 households"
}

test "a pick of no column outlasts a new heading, and a pick for another column" {
  set_time_limit(120s)
  tab = open_with_sheet("{reports_heading}Darwan,Markaz,Kariz,10")
  tab.type("District column of the reports", "(none)")
  expect village_codes(tab) == ["XA0102006"]
  replace_reports(tab, "Province,District,Village,Households,Note\nDarwan,Markaz,Kariz,10,tents")
  tab.type("Team column of the reports", "Note")
  expect tab.value("District column of the reports") == "" and village_codes(tab) == ["XA0102006"]
}

test "a gazetteer's picks hold too, and one that has gone can be changed to no column" {
  set_time_limit(120s)
  text = "Province,District,Village,Code,Official,Alias\nNorth,East,Bagh,1,X1,Bog"
  tab = open_tab("/")
  tab.paste("Reports", "{reports_heading}North,East,Bagh,10")
  tab.paste("Gazetteer", text)
  tab.type("Village code column of the gazetteer", "Official")
  tab.type("Other names column of the gazetteer", "Alias")
  tab.type("Gazetteer", text.replace("Alias", "Note"))
  expect refusal(tab)
    == "“Alias” was picked for Other names, and has gone or is repeated. Put it back, or choose again."

  // A browser reports no change if the option that's chosen was already showing.
  expect tab.value("Other names column of the gazetteer") == "Alias"
  tab.type("Other names column of the gazetteer", "(none)")
  expect village_codes(tab) == ["X1"]
}

// The slot is written out as the page saved it when picks were for one row of headings.
test "a pick that was saved for other headings holds" {
  tab = open_tab("/")
  pasted = `{"text":"Village,Households,In need,Note\nKariz,500,45,tents",`
    + `"picked":[["households","In need"]],"picked_for":["Village","Households","In need"]}`
  tab.store(:local, "reports", pasted)
  tab.reload()
  expect grand_total(tab) == "1 report of 45 households"
}

test "a pick that was saved for a column with no heading holds" {
  tab = open_tab("/")
  pasted = `{"text":"Village,,,Note\nKariz,500,45,tents",`
    + `"picked":[["households","Column 3"]],"picked_for":["Village","Column 2","Column 3"]}`
  tab.store(:local, "reports", pasted)
  tab.reload()
  expect grand_total(tab) == "1 report of 45 households"
}

test "a pick stays with a column that has no heading, or the same one as another" {
  heading = each("", "In need")
  tab = open_tab("/")
  tab.type("Reports", "Village,{heading},{heading}\nKariz,500,40")
  tab.type(
    "Households column of the reports",
    if heading == "" { "Column 3" } else { "In need (3)" },
  )
  tab.type("Reports", "Note,Village,{heading},{heading}\ntents,Kariz,500,45")
  expect grand_total(tab) == "1 report of 45 households"
}

test "a picked heading that comes to be written twice has to be chosen again" {
  tab = open_tab("/")
  tab.type("Reports", "Village,In need\nKariz,40")
  tab.type("Households column of the reports", "In need")
  tab.type("Reports", "Village,In need,In need\nKariz,500,45")
  expect refusal(tab)
    == "“In need” was picked for Households, and has gone or is repeated. Put it back, or choose again."
  tab.type("Households column of the reports", "In need (3)")
  expect grand_total(tab) == "1 report of 45 households"
}

test "a pick of a column with no heading has gone once there are fewer of them" {
  tab = open_with_sheet("Village,HH,,\nBarfak,1,2,3")
  tab.type("Households column of the reports", "Column 4")
  expect grand_total(tab) == "1 report of 3 households"
  replace_reports(tab, "Village,HH,\nBarfak,1,2")
  expect refusal(tab)
    == "“(no heading) (2 of 2)” was picked for Households, and has gone or is repeated. Put it back, or choose again."
  tab.type("Households column of the reports", "Column 3")
  expect grand_total(tab) == "1 report of 2 households"
}

test "coded reports that are pasted back are refused until their households are chosen" {
  set_time_limit(120s)
  tab = open_with_sheet("{reports_heading}Darwan,Shorab,Kariz,10")
  _ = coded_lines(tab)
  replace_reports(tab, tab.downloads()[0].text())
  expect refusal(tab)
    == "Choose the column for: Households. Households could be “Households” or “Households counted”."
  tab.type("Households column of the reports", "Households")
  expect grand_total(tab) == "1 report of 10 households"
}
