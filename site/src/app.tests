import test_tabs { css, open_tab, wait }
import ./example/example
import ./rules/fixtures { reports_heading }
import ./screens/visits {
  asked, codes, grand_total, ledger, open_with, sheet_list, start_new_day, table_rows,
}

with test_tabs

test "a wrong address leads back to the start" {
  tab = open_tab("/nowhere")
  tab.click("Back to the start")
  expect tab.is_visible("Try it with an example")
}

test "the first day in README.md goes as it says" {
  set_time_limit(120s)
  gazetteer = """
    Province,Province code,District,District code,Village,Village code
    Darwan,XA01,Markaz,XA0101,Deh Now,XA0101001
    Darwan,XA01,Markaz,XA0101,Qala,XA0101002
    Darwan,XA01,Shorab,XA0102,Deh Now,XA0102001
    Darwan,XA01,Shorab,XA0102,Kariz,XA0102002
    """
  rows = """
    Darwan,Markaz,Kala,12
    Darwan,Shurab,Deh Naw,30
    Darwan,Shorab,Kareez,8
    Darwan,,Deh Now,5
    """
  tab = open_with(rows, "Paste", gazetteer)
  expect grand_total(tab) == "4 reports of 55 households"
  tab.click("Tune the spellings")
  expect table_rows(tab, 5) == ["Kala|Qala|q = k|12|Review", "Kareez|Kariz|ee = i|8|Review"]

  tab.click("Confirm the rest")
  for (question, key) in [
    ("Which district is Shurab?", "1"),
    ("Which village is Deh Naw?", "1"),
    ("Which village is Deh Now?", "0"),
  ] {
    expect asked(tab) == question
    for pressed in [key, "enter"] { tab.press(pressed) }
  }

  tab.click("See the results")
  expect ledger(tab) == "55 50 0 5 0"
  expect table_rows(tab, 6) == [
    "Shorab|Darwan|XA0102|38|38|",
    "Markaz|Darwan|XA0101|12|12|",
    "District not known|Darwan||5|0|",
  ]

  start_new_day(tab)
  tab.paste("Reports", "{reports_heading}Darwan,Shurab,Deh Naw,4")
  expect codes(tab) == ["XA0102001"]
}

// The key that someone who knew the valley would press for a name in the example.
table right_key(written: Str) -> Str {
  "Aliabad" or "Ali Abad" or "Deh Now" or "Kariz" or "Warsaj" => "0"
  "Barfak" or "Camp by the bridge" or "Upper valley" => "0"
  "Markaz" => "2"
  else     => "1"
}

test "the whole example comes to the totals that were worked out by hand" {
  set_time_limit(300s)
  tab = open_tab("/")
  for target in ["Try it with an example", "Tune the spellings", "Use v = w", "Confirm the rest"] {
    tab.click(target)
  }

  while tab.texts(css(".written")) is [written] {
    tab.press(right_key(written))
    tab.press("enter")
  }

  tab.click("See the results")
  expect ledger(tab) == "2,498 1,868 426 66 138"
  expect table_rows(tab, 6) == [
    "Shorab|Darwan|XA0102|601|547|",
    "Khoshdara|Darwan|XA0103|281|52|",
    "Markaz|Darwan|XA0101|228|228|",
    "District not known|Darwan||66|0|",
    "Markaz|Qarasu|XA0201|367|367|",
    "Yakhchal|Qarasu|XA0202|166|166|",
    "Sang-e Safid|Qarasu|XA0203|137|109|",
    "Wakhsar|Zarkoh|XA0302|289|174|",
    "Gulrez|Zarkoh|XA0301|225|225|",
    "District not known|Unplaced||138|0|",
  ]
}

test "the page and its work open again without a network" {
  set_time_limit(120s)
  tab = open_tab("/")
  tab.click("Try it with an example")
  wait(10s)
  tab.set_network(:offline)
  tab.reload()
  tab.click("Results")
  expect tab.is_visible("These rows add up to 2,498 households.")
}

test "every screen fits a phone" {
  set_time_limit(120s)
  tab = open_tab("/")
  tab.resize(360, 740)
  for target in [
    "Paste",
    "Try it with an example",
    "Tune",
    "Confirm",
    "Results",
    "Coded reports",
    "Learned spellings",
  ] {
    tab.click(target)
    expect not tab.overflows_horizontally(css("html"))
  }
}

test "twenty sheets can be read on a phone" {
  set_time_limit(120s)
  tab = open_tab("/")
  tab.resize(360, 740)
  tab.click("Try it with an example")
  names = List.filled_by(19, at => "Mobile_health_team_{at}_assessment_2027-01-08.csv")
  for name in names { tab.add_file(name, "text/csv", example.reports.bytes) }
  tab.drop_files("Reports", names.map(name => name[..]))
  expect sheet_list(tab).size == 20 and not tab.overflows_horizontally(css(".sheets"))
  for target in ["Paste", "Confirm", "Results", "Coded reports"] {
    tab.click(target)
    expect not tab.overflows_horizontally(css("html"))
  }

  tab.type(css("input[type=search]"), "team_7_")
  tab.press("enter")
  tab.click("Correct row 2 of Mobile_health_team_7_assessment_2027-01-08")
  expect not tab.overflows_horizontally(css("dialog"))
}

test "clicking at random breaks nothing" {
  set_time_limit(300s)
  tab = open_tab("/")
  tab.click("Try it with an example")
  tab.click(each("Tune", "Confirm", "Results"))
  tab.run_random_steps(40)
  expect tab.is_visible("Place Name Matcher")
}
