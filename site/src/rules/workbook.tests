fn names(book: Workbook) -> List<Text> { book.sheets.map(it => it.name) }

test "a new sheet takes the first number that's free, from 2" {
  var book = Workbook()
  (second, third) = (book.add(), book.add())
  expect names(book) == ["Sheet 1", "Sheet 2", "Sheet 3"]
  book.remove(first_sheet)
  book.remove(second)
  book.rename(third, "SHEET 3")
  _ = (book.add(), book.add())
  expect names(book) == ["SHEET 3", "Sheet 2", "Sheet 4"]
}

test "a name that's blank, or another's apart from capitals, is refused" {
  var book = Workbook()
  second = book.add()
  book.rename(first_sheet, " Équipe ")
  expect book.rename(second, each("", " ", "\u{a0}\t")) fails BadName.blank
  expect book.rename(second, each("Équipe", "éQUIPE ")) fails BadName.taken("Équipe")
  expect names(book) == ["Équipe", "Sheet 2"]
}

test "the last sheet can't be removed, and a removed sheet's id isn't used again" {
  var book = Workbook()
  second = book.add()
  for id in [second, first_sheet] { book.remove(id) }
  expect names(book) == ["Sheet 1"] and book.removed_name(second) == "Sheet 2"
  expect book.add() != second
}

test "a new day empties each sheet, and keeps its name and picks" {
  var book = Workbook(Pasted { text: "Village,HH" })
  picks = Pasted { picked: Map.of(["Site"], it => (:village, Text(it))) }
  second = book.add()
  book.set_pasted(second, Pasted { ..picks, text: "Site" })
  book.start_new_day()
  expect names(book) == ["Sheet 1", "Sheet 2"]
  expect book.sheets.map(it => it.pasted) == [Pasted {}, picks]
}

// Adds files whose text is their name, and returns each sheet's name and text.
fn with_files(take book: Workbook, file_names: [Str]) -> List<Text> {
  _ = book.add_files(file_names.map(name => SentFile { name, text: name }))
  book.sheets.map(it => "{it.name}={it.pasted.text}")
}

test "a sheet is named after its file, without the ending" {
  expect with_files(Workbook(), ["Clinic.csv", "8.1 Food .TSV", "Water", ".csv"])
    == ["Clinic=Clinic.csv", "8.1 Food=8.1 Food .TSV", "Water=Water", "Sheet 2=.csv"]
}

test "a file fills an empty sheet of its name, and otherwise takes the next number that's free" {
  var book = Workbook(Pasted { text: " " })
  book.rename(first_sheet, "Clinic")
  second = book.add()
  book.rename(second, "Clinic 2")
  expect with_files(book, ["CLINIC.csv", "Clinic.txt", "Clinic.tsv"])
    == ["Clinic=CLINIC.csv", "Clinic 2=", "Clinic 3=Clinic.txt", "Clinic 4=Clinic.tsv"]
}

test "Sheet 1 makes way for files only while it's untouched" {
  var book = Workbook()
  _ = book.add()
  book.start_new_day()
  expect with_files(book, []) == ["Sheet 1=", "Sheet 2="]
  expect with_files(book, ["A.csv"]) == ["Sheet 2=", "A=A.csv"]
  expect with_files(book, ["Sheet 1.csv", "A"]) == ["Sheet 1=Sheet 1.csv", "Sheet 2=", "A=A"]
  expect with_files(book, ["A", "Sheet 1.csv"]) == ["Sheet 2=", "A=A", "Sheet 1=Sheet 1.csv"]

  book.set_pasted(first_sheet, Pasted { text: "Village,HH" })
  book.start_new_day()
  expect with_files(book, ["A.csv"]) == ["Sheet 1=", "Sheet 2=", "A=A.csv"]
}

type Name = Int where 0 <= it <= 5
type Action = add | rename(u8, Name) | remove(u8) | files(List<Name>) | new_day

// A workbook that broke one of its type's claims wouldn't be read after a reload.
test "whatever is done, the workbook reads back as it was saved" (actions: List<Action>) {
  pool = ["Clinic", "CLINIC", "clinic 2", "Sheet 1", "sheet 2", " "]
  var book = Workbook()
  for action in actions {
    ids = book.sheets.map(it => it.id)
    match action {
      :add => _ = book.add()
      :rename(at, name) => book.rename(ids[at % ids.size], pool[name]) catch _ {}
      :remove(at) => book.remove(ids[at % ids.size])
      :files(sent) => _ = book.add_files(sent[..min(sent.size, 3)].map(name => SentFile {
        name: "{pool[name]}.csv",
        text: "x",
      }))
      :new_day => book.start_new_day()
    }
  }

  expect Set.of(names(book).map(it => it.lower_ascii())).size == book.sheets.size
  expect json.try_decode<Workbook>(json.encode(book)) == book
}
