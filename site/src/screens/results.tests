import test_tabs { css }
import ../example/example
import ./visits { asked, codes, download_lines, open_confirm, open_with, table_rows }

with test_tabs

const rows = """
  Darwan,Shorab,Bagh,750
  Darwan,Shorab,Aliabad,250
  Zarkoh,Markaz,Bagh,8
  Darwan,Markaz,Kala,many
  Darwan,,Bagh,30
  ,,Bagh,100
  """

test "the totals and their bars account for every household" {
  tab = open_with(rows, "Results")
  expect table_rows(tab, 6) == [
    "Shorab|Darwan|D2|1,000|750|",
    "Markaz|Darwan|D1|0|0|",
    "District not known|Darwan||30|0|",
    "Markaz|Zarkoh|D3|8|8|",
    "District not known|Unplaced||100|0|",
  ]
  expect tab.is_visible("These rows add up to 1,138 households.")
  expect tab.is_visible("3 names still to confirm")
  for (kind, percent) in [
    ("to-village", 75), ("to-district", 25), ("to-province", 3), ("unplaced", 10),
  ] {
    expect tab.count(css("td .{kind}[style='width: {percent}%;']")) == 1
  }

  tab.click("Copy all")
  expect (tab.copied() else "").contains("Darwan\tP1\tShorab\tD2\t1000\t750")
}

test "each report shows how far it got, and leads back to its question" {
  tab = open_with(rows, "Results")
  expect codes(tab) == ["V3", "D2", "V7", "V2", "P1", ""]
  expect tab.texts(css("td .depth"))
    == ["Village", "District", "Village", "Village", "Province", "Unplaced"]
  expect tab.texts(css("tbody td:nth-child(4)")) == ["750", "250", "8", "No count", "30", "100"]
  expect table_rows(tab, 5)[3..5] == [
    "Darwan › Markaz › Kala Row 5|Darwan › Markaz › Qala V2|Village|No count|Review Correct",
    "Darwan › ? › Bagh Row 6|Darwan P1|Province Village not yet confirmed|30|Review Correct",
  ]
  tab.click("Review row 6")
  expect asked(tab) == "Which village is Bagh?" and tab.texts(css(".written-rows b")) == ["Row 6"]
}

test "a download has every report, even during a search" {
  tab = open_with(rows, "Results")
  tab.click("Coded reports")
  tab.type(css("input[type=search]"), "Zarkoh")
  tab.click("Download CSV")
  lines = tab.downloads()[0].text().lines()
  expect lines.size == 7
  expect lines[1] == "Darwan,Shorab,Bagh,750,Darwan,P1,Shorab,D2,Bagh,V3,750,Village,"
}

test "the downloaded totals have every row that's shown" {
  tab = open_with(rows, "Results")
  tab.click("Download CSV")
  expect tab.downloads()[0].text().lines()[1..] == [
    "Darwan,P1,Shorab,D2,1000,750,0",
    "Darwan,P1,Markaz,D1,0,0,1",
    "Darwan,P1,District not known,,30,0,0",
    "Zarkoh,P2,Markaz,D3,8,8,0",
    "Unplaced,,District not known,,100,0,0",
  ]
}

test "the totals that are sent on say how many reports have no count" {
  set_time_limit(120s)
  sent = """
    Darwan,Shorab,Kariz,10
    Darwan,Shorab,Deh Now,about 40
    Darwan,Shorab,Sar-e Pul,
    Darwan,Markaz,Nurabad,1.200
    Qarasu,Yakhchal,Kotal,0
    Zarkoh,,,n/a
    Nowhere,,,?
    """
  expected = """
    Province,Province code,District,District code,Households,Placed in a village,Reports with no count
    Darwan,XA01,Shorab,XA0102,10,10,2
    Darwan,XA01,Markaz,XA0101,0,0,1
    Qarasu,XA02,Yakhchal,XA0202,0,0,0
    Zarkoh,XA03,District not known,,0,0,1
    Unplaced,,District not known,,0,0,1
    """
  tab = open_with(sent, "Results", gazetteer: example.gazetteer)
  for target in ["Download CSV", "Copy all"] { tab.click(target) }
  expect tab.downloads()[0].text().replace("\u{feff}", "").lines().join("\n") == expected
  expect (tab.copied() else "").lines().join("\n") == expected.replace(",", "\t")
}

test "the largest counts add up, and one that's larger is no count" {
  tab = open_confirm("""
    Darwan,Shorab,Kariz,4294967295
    Darwan,Shorab,Deh Now,4294967295
    Darwan,Shorab,Sar-e Pul,4294967296
    """)
  tab.click("Paste")
  expect tab.texts(css(".source .alert")) == [
    "In row 4, the households aren’t a whole number, so they’re in no total until that’s corrected.",
  ]
  tab.click("Results")
  expect download_lines(tab)[1..] == ["Darwan,XA01,Shorab,XA0102,8589934590,8589934590,1"]
}
