import ./fixtures { read_batch }
import ./workbook { first_sheet }

test "a count is read however its thousands and digits are written" {
  expect read_count(each("1200", "1,200", "1 200", "1\u{a0}200", "1\u{2009}200", "1200.0", "۱۲۰۰"))
    == 1200
  expect read_count("0") == 0
}

test "a count that could mean two things, or none, isn't guessed" {
  expect read_count(each("", "1.200", "12,5", ",200", "-4", "40-50", "about 40", "99999999999"))
    is none
}

test "a fraction, or two counts in one cell, isn't read as thousands" {
  expect read_count(each("0,500", "۰,۵۰۰", "01,200", "1 200,500", "85\n120", "85\t120")) is none
}

test "any count reads back" (count: u32) { expect read_count(Int(count).with_commas()) == count }

test "digits in groups are a count only if that's how the number's thousands are written" {
  marks = [",", " ", "\u{a0}", "\u{202f}", ".", "'", ", ", "\t", "\n", "\r", "\u{85}", "\u{2028}"]
  groups: List<Text> = ["0", "1", "07", "85", "000", "007", "120", "1200"]
  tails = marks.flat_map(mark => groups.map(group => Text("{mark}{group}")))
  first = groups[each(0..groups.size)]
  for tail in tails.filter(it => it != ".0") {
    for last in [""] + tails.filter(it => it.ends_with("120")) {
      written = first + tail + last
      number = written.bytes.filter(it => it.is_digit()).utf8_lossy().to_int() else panic("digits")
      spaced = written.replace("\u{a0}", " ").replace("\u{202f}", " ")
      is_right = [",", " "].any(mark => number.with_commas().replace(",", mark) == spaced)
      expect (written, read_count(written))
        == (written, if is_right { u32.of(number) } else { none })
    }
  }
}

test "a report with no count is kept, and a spreadsheet's own totals aren't" {
  batch = read_batch("Darwan,,Bagh,12\nDarwan,,Qala,many\nDarwan Total,,,12\n,,TOTAL:,12")
  expect batch.reports.map(report => report.count) == [12, none]
  expect batch.total_rows == [4, 5]
}

test "a district's subtotal isn't counted beside its reports" {
  batch = read_batch("Darwan,Shorab,Bagh,10\nDarwan,Shorab,Kariz,20\nDarwan,Subtotal Shorab,,30")
  expect batch.reports.sum(it => it.households()) == 30
}

test "a row that names a place is never taken for a total" {
  expect read_batch("Fondation Total,Markaz,,12\nTotal,,Bagh,3").reports.size == 2
}

test "a report keeps its id when rows are added, and twins have their own" {
  before = read_batch(",,Bagh,12\n,,Bagh,12").reports
  after = read_batch(",,Qala,3\n,,Bagh,12\n,,Bagh,12").reports
  expect before[0].id != before[1].id
  expect after[1..].map(report => report.id) == before.map(report => report.id)
}

// `column` holds the row's last label, from 0 for the first cell to 4 for the village.
data DrawnRow {
  is_sum: Bool,
  column: u8,
  label: u8,
  word: u8,
  blanks: [u8; 5],
  is_filled_above: Bool,
  count: u16,
}

fn DrawnRow.line(self) -> Text {
  words = ["Total", "TOTALS:", "Subtotal", "Sub-total", "Subtotals", "Grand total", "Grand Totals"]
  word = words[@word % words.size]
  sums: List<Text> = [word, "Shorab {word}"]
  names: List<Text> = ["Bagh", "Totalabad", "Camp Total Two", "Teetotal", "-"]
  either: List<Text> = ["{word} Shorab", "{word} for households"]
  column = @column % 5
  labels = match (@is_sum, column) {
    (true, 4) => sums
    (true, _) => sums + either
    (false, 4) => names + either
    (false, _) => names
  }

  blanks = ["", "-", "—", "N/A", "unknown", "?"]
  var cells = @blanks.map(pick => Text(blanks[pick % blanks.size]))
  if @is_filled_above { cells[..column].fill("Darwan") }
  cells[column] = labels[@label % labels.size]
  "{cells.join(",")},{@count}\n"
}

test "the sheet's sums are all named, and just the reports are counted" (rows: [DrawnRow; 8]) {
  source = Sheet.read(
    "Note,Team,Province,District,Village,Households\n" + rows.map(it => it.line()).join("")
  )
  batch = read(first_sheet, source, Layout(source, :reports, Map()))
  for at, row in rows { expect batch.total_rows.has(at + 2) == row.is_sum }
  expect batch.reports.map(it => it.households())
    == rows.filter(it => not it.is_sum).map(it => Int(it.count))
}

// Each group of reports may be followed by its sum, and so may the whole sheet.
test "a sum is pointed out whatever it's called, and no report of a village is" (
  groups: [([u8; 2], u8); 3],
  has_subtotals: Bool,
) {
  labels = [",,", "Sum,,", "Darwan,Shorab,", "Итого,-,-", "Darwan,Shorab,Total Shorab"]
  var lines = List<Text>(), sums = List<Size>(), whole = 0
  for (counts, label) in groups {
    for count in counts { lines.push("Darwan,Shorab,Bagh,{Int(count) + 1}") }
    subtotal = counts.sum(count => Int(count) + 1)
    whole += subtotal
    if has_subtotals {
      lines.push("{labels[label % labels.size]},{subtotal}")
      sums.push(lines.size + 1)
    }
  }

  lines.append(["{labels[groups[0].1 % labels.size]},{whole}", "Darwan,,,{whole + 1}"])
  expect likely_sums(read_batch(lines.join("\n"))) == sums + [lines.size]
}

// A sheet is written a line at a time, so it's known which lines are sums. A `total` is one that's
// left out, and a `lookalike` is a village that happens to have as many households as a sum.
type Line = village | no_village | no_households | lookalike | subtotal | grand_total | total

test "just the sums are pointed out, however few reports each has" (drawn: [(Line, u8); 10]) {
  labels = [",,", "Sum,,", ",,Sum", "Darwan,Shorab,SUM:", "Итого,-,-", ",,Total Shorab"]
  var text = "", sums = List<Size>(), group = 0, whole = 0
  for at, (line, pick) in drawn {
    label = labels[pick % labels.size]
    (names, count) = match line {
      :village => ("Darwan,Shorab,Bagh", whole + 1)
      :no_village => (label, whole + 1)
      :no_households => (label, 0)
      :lookalike => (",,Sumbul", group)
      :subtotal => (label, group)
      :grand_total => (label, whole)
      :total => (",Shorab total,", group)
    }

    text.add("{names},{count}\n")
    if line is :subtotal | :grand_total and count > 0 { sums.push(at + 2) }
    if line is :subtotal | :grand_total | :total {
      group = 0
    } else {
      group += count
      whole += count
    }
  }

  expect likely_sums(read_batch(text)) == sums
}
