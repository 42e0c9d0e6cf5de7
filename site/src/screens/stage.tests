import test_tabs { css, open_tab }
import ./visits { ledger, open_with }

with test_tabs

test "the ledger and its bar split the reported total by depth" {
  rows = "Darwan,Shorab,Bagh,800\nDarwan,Shorab,Aliabad,600\nDarwan,,Bagh,400\n,,Bagh,200\n,,Qala,?"
  tab = open_with(rows, "Confirm")
  expect ledger(tab) == "2,000 800 600 400 200"
  expect tab.is_visible("Not in these totals: 1 report with no count")
  for (kind, percent) in [
    ("to-village", 40), ("to-district", 30), ("to-province", 20), ("unplaced", 10),
  ] {
    expect tab.attribute(css(".bar .{kind}"), "style") == "width: {percent}%;"
  }
}

test "reports of no households make an empty ledger" {
  expect ledger(open_with(",,Qala,0", "Confirm")) == "0 0 0 0 0"
}

test "a later step asks for the lists first" {
  tab = open_tab("/confirm")
  tab.click("Paste the lists")
  expect tab.address() == "/"
}
