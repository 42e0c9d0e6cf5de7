import ./fixtures { read_batch }
import ./sheet { Sheet }
import ./workbook { first_sheet }

test "a district's subtotal isn't counted beside its reports" {
  batch = read_batch("Darwan,Shorab,Bagh,10\nDarwan,Shorab,Kariz,20\nDarwan,Subtotal Shorab,,30")
  expect batch.reports.sum(it => it.households()) == 30
}

test "a row that names a place is never taken for a total" {
  expect read_batch("Fondation Total,Markaz,,12\nTotal,,Bagh,3").reports.size == 2
}

// `column` holds the row's last label, from 0 for the first cell to 4 for the village.
data DrawnRow {
  is_total: Bool,
  column: u8,
  label: u8,
  word: u8,
  blanks: [u8; 5],
  is_filled_above: Bool,
  count: u16,
}

fn DrawnRow.line(self) -> Text {
  words = ["Total", "TOTALS:", "Subtotal", "Sub-total", "Subtotals", "Grand total", "Grand Totals"]
  word = words[@word % words.size]
  totals: List<Text> = [word, "Shorab {word}"]
  names: List<Text> = ["Bagh", "Totalabad", "Camp Total Two", "Teetotal", "-"]
  either: List<Text> = ["{word} Shorab", "{word} for households"]
  column = @column % 5
  labels = match (@is_total, column) {
    (true, 4) => totals
    (true, _) => totals + either
    (false, 4) => names + either
    (false, _) => names
  }

  blanks = ["", "-", "—", "N/A", "unknown", "?"]
  var cells = @blanks.map(pick => Text(blanks[pick % blanks.size]))
  if @is_filled_above { cells[..column].fill("Darwan") }
  cells[column] = labels[@label % labels.size]
  "{cells.join(",")},{@count}\n"
}

test "the sheet's totals are all named, and just the reports are counted" (rows: [DrawnRow; 8]) {
  source = Sheet.read(
    "Note,Team,Province,District,Village,Households\n" + rows.map(it => it.line()).join("")
  )
  batch = reports.read(first_sheet, source, Layout(source, :reports, Map()))
  for at, row in rows { expect batch.total_rows.has(at + 2) == row.is_total }
  expect batch.reports.map(it => it.households())
    == rows.filter(it => not it.is_total).map(it => Int(it.count))
}

// Each group of reports may be followed by its sum, and so may the whole sheet.
test "a sum is pointed out whatever it's called, and no report of a village is" (
  groups: [([u8; 2], u8); 3],
  has_subtotals: Bool,
) {
  labels = [",,", "Sum,,", "Darwan,Shorab,", "Итого,-,-", "Darwan,Shorab,Total Shorab"]
  var lines = List<Text>(), sums = List<Size>(), whole = 0
  for (counts, label) in groups {
    for count in counts { lines.push("Darwan,Shorab,Bagh,{Int(count) + 1}") }
    subtotal = counts.sum(count => Int(count) + 1)
    whole += subtotal
    if has_subtotals {
      lines.push("{labels[label % labels.size]},{subtotal}")
      sums.push(lines.size + 1)
    }
  }

  lines.append(["{labels[groups[0].1 % labels.size]},{whole}", "Darwan,,,{whole + 1}"])
  expect likely_sums(read_batch(lines.join("\n"))) == sums + [lines.size]
}

// A sheet is written a line at a time, so it's known which lines are sums. A `total` is one that's
// left out, and a `lookalike` is a village that happens to have as many households as a sum.
type Line = village | no_village | no_households | lookalike | subtotal | grand_total | total

test "just the sums are pointed out, however few reports each has" (drawn: [(Line, u8); 10]) {
  labels = [",,", "Sum,,", ",,Sum", "Darwan,Shorab,SUM:", "Итого,-,-", ",,Total Shorab"]
  var text = "", sums = List<Size>(), group = 0, whole = 0
  for at, (line, pick) in drawn {
    label = labels[pick % labels.size]
    (names, count) = match line {
      :village => ("Darwan,Shorab,Bagh", whole + 1)
      :no_village => (label, whole + 1)
      :no_households => (label, 0)
      :lookalike => (",,Sumbul", group)
      :subtotal => (label, group)
      :grand_total => (label, whole)
      :total => (",Shorab total,", group)
    }

    text.add("{names},{count}\n")
    if line is :subtotal | :grand_total and count > 0 { sums.push(at + 2) }
    if line is :subtotal | :grand_total | :total {
      group = 0
    } else {
      group += count
      whole += count
    }
  }

  expect likely_sums(read_batch(text)) == sums
}
