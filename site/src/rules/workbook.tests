fn names(book: Workbook) -> List<Text> { book.sheets.map(it => it.name) }

test "a new sheet takes the first number that's free, from 2" {
  var book = Workbook()
  (second, third) = (book.add(), book.add())
  expect names(book) == ["Sheet 1", "Sheet 2", "Sheet 3"]
  book.remove(first_sheet)
  book.remove(second)
  book.rename(third, "SHEET 3")
  _ = (book.add(), book.add())
  expect names(book) == ["SHEET 3", "Sheet 2", "Sheet 4"]
}

test "a name that's blank, or another's apart from capitals, is refused" {
  var book = Workbook()
  second = book.add()
  book.rename(first_sheet, " Équipe ")
  expect book.rename(second, each("", " ", "\u{a0}\t")) fails BadName.blank
  expect book.rename(second, each("Équipe", "éQUIPE ")) fails BadName.taken("Équipe")
  expect names(book) == ["Équipe", "Sheet 2"]
}

test "the last sheet can't be removed, and a removed sheet's id isn't used again" {
  var book = Workbook()
  second = book.add()
  for id in [second, first_sheet] { book.remove(id) }
  expect names(book) == ["Sheet 1"] and book.removed_name(second) == "Sheet 2"
  expect book.add() != second
}

test "a new day empties each sheet, and keeps its name and picks" {
  var book = Workbook(Pasted { text: "Village,HH" })
  picks = Pasted { picked: Map.of(["Site"], it => (:village, Text(it))), picked_for: ["Site"] }
  second = book.add()
  book.set_pasted(second, Pasted { ..picks, text: "Site" })
  book.start_new_day()
  expect names(book) == ["Sheet 1", "Sheet 2"]
  expect book.sheets.map(it => it.pasted) == [Pasted {}, picks]
}
