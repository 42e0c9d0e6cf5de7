import ./sheet { Sheet }

test "an id is written as it was when today's answers were saved" {
  expect of(first_sheet, Sheet.read("Village,HH\nBagh,12\nBagh,12").rows)
    == [`["Bagh","12"]1`, `["Bagh","12"]2`]
}

test "an id gives back its row's cells and its sheet" (cells: List<Text>) {
  (awkward, sheet) = (cells + [`]1"`, "2["], each(1, 2, 11))
  id = of(sheet, [Row { number: 2, cells: awkward }])[0]
  expect cells_in(id) == awkward and sheet_of(id) == sheet
}
