import test_tabs
import ./screens/visits { ledger, open_with }

with test_tabs

test "questions can be answered and undone without the mouse" {
  tab = open_with("Darvan,Shurab,Varsaj,10", "Confirm")
  for key in ["1", "enter", "enter"] { tab.press(key) }
  expect ledger(tab) == "10 0 0 10 0"
  for key in ["9", "2", "1", "enter", "0", "enter"] { tab.press(key) }
  expect ledger(tab) == "10 0 10 0 0" and tab.is_visible("Can’t tell · in Shorab")
  for key in ["ctrl+z", "ctrl+z"] { tab.press(key) }
  expect ledger(tab) == "10 0 0 10 0"
}
