import ./sheet { Sheet }
import ./workbook { first_sheet }

type Village = bagh | qala

// `pick` is the answer that the row should have.
data ModelRow { village: Village, pick: Int? }

// A row of its own follows each, so that there's no doubt which of two twins was edited.
fn as_text(rows: [ModelRow?]) -> Text {
  var text = "Village,HH\n"
  for at, row in rows {
    if row is some(it) { text.add("{it.village.name},1\n") }
    text.add("spacer,{at}\n")
  }

  text
}

fn topics(text: Str) -> List<Topic> {
  ids = report_ids.of(first_sheet, Sheet.read(text).rows).filter(id => not id.contains("spacer"))
  ids.map(id => Topic { level: :village, within: none, spelling: "x", report: id })
}

fn picked(pick: Int?) -> answers.Answer? {
  :place(answers.PickedPlace { level: :village, text: "{try pick}" })
}

test "adding, changing or removing a row leaves every other with its own answer" (
  villages: [Village?; 6],
  is_answered: [Bool; 6],
  position: u8,
  edited: Village?,
) {
  var rows: List<ModelRow?> = List.filled_by(6, at => {
    some(ModelRow { village: try villages[at], pick: if is_answered[at] { at } else { none } })
  })

  old_text = as_text(rows)
  lesson = Topic { level: :village, within: none, spelling: "x" }
  var given = Answers()
  given[lesson] = :cannot_tell
  for at, row in rows.filter_map(it => it) {
    given[topics(old_text)[at]] = picked(row.pick) else continue
  }

  if edited != villages[position % 6] {
    rows[position % 6] = edited.map(village => ModelRow { village, pick: none })
  }

  followed = follow(given, after_edit(first_sheet, old_text, as_text(rows)))
  expect topics(as_text(rows)).map(topic => followed.get(topic))
    == rows.filter_map(it => it).map(row => picked(row.pick))
  expect followed.get(lesson) == :cannot_tell
}

// Returns which of the first text's rows each row of the last has the answer of, or "-" if none.
fn after_edits(texts: [Str]) -> Text {
  sheets = texts.map(rows => "Village\n{rows.replace(" ", "\n")}")
  var given = Answers()
  for at, topic in topics(sheets[0]) { given[topic] = picked(at) else continue }
  for at in 1..sheets.size {
    given = follow(given, after_edit(first_sheet, sheets[at - 1], sheets[at]))
  }

  picks = topics(sheets[sheets.size - 1]).map(topic => given.get(topic))
  picks.map(pick => if pick is some(:place(code)) { code.text } else { "-" }).join(" ")
}

test "twins are asked about again if there's no telling which is left" {
  expect after_edits(["bagh qala bagh", "nawa qala bagh deh"]) == "- 1 - -"
  expect after_edits(["bagh qala bagh", "", "qala bagh"]) == "1 -"
}

test "one of two twins in a row is removed, and the other doesn't get its answer" {
  expect after_edits(["qala bagh bagh deh", "qala bagh deh"]) == "0 - 3"
}

test "removing rows never gives one row another's answer" (
  villages: [Village; 7],
  from: u8,
  size: u8,
) {
  start = from % 7
  kept = List.filled_by(7, at => at).filter(at => not (start <= at <= start + size % 3))
  texts = [
    villages.map(it => Text(it.name)).join(" "),
    kept.map(at => Text(villages[at].name)).join(" "),
  ]
  for at, answer in after_edits([texts[0], texts[1]]).words().list() {
    expect answer == "{kept[at]}"
      or (answer == "-" and villages.count(it => it == villages[kept[at]]) > 1)
  }
}

test "sorting the rows, or adding to them, drops no answer" {
  expect after_edits(["bagh qala bagh deh", "bagh bagh deh nawa qala bagh"]) == "0 2 3 - 1 -"
}

test "a change to one sheet moves no answer of another that has the same rows" (
  before: List<Village>,
  after: List<Village>,
) {
  (changed, other) = each((1, 2), (2, 1), (2, 12), (12, 2))
  texts = [before, after].map(rows => "Village\n" + rows.map(it => "{it.name}\n").join(""))
  var given = Answers()
  for at, id in report_ids.in_text(other, texts[0]) + report_ids.in_text(other, texts[1]) {
    given[Topic { level: :village, within: none, spelling: "x", report: id }] =
      picked(at) else continue
  }

  expect follow(given, after_edit(changed, texts[0], texts[1])) == given
  expect follow(given, after_correction(changed, texts[0], texts[1])) == given
}
