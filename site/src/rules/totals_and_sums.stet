// The rows in which a sheet adds up its own reports. A total is known by its label, and left out.
// A likely sum is known by its figure, which may be chance, so it's only pointed out.
import ./columns { Column, Layout }
import ./reports { Batch }
import ./sheet { Row }
import ./spelling

const words_for_a_total: List<Text> = [
  "total", "totals", "subtotal", "subtotals", "sub total", "sub totals", "grand total",
  "grand totals",
]

fn begins_like_a_total(words: Str) -> Bool {
  words_for_a_total.any(it => words.starts_with("{it} "))
}

// A total's label stands in place of the deepest name. A row that goes on to name a place is a
// report, even if it's from a team called Total.
pub fn is_total(row: Row, layout: Layout) -> Bool {
  // A row that names a village is never left out, unless that name ends in "total" or "totals".
  spec village = spelling.plain(layout.cell(row, :village))
  claim if result and not spelling.is_blank(village) {
    village.ends_with("total") or village.ends_with("totals")
  }

  top_down: List<Column> = [:team, :province, :district, :village]
  cells = row.cells[..1] + top_down.map(column => layout.cell(row, column))
  labels = cells.map(cell => spelling.plain(cell))
  words = labels.last_where(label => not spelling.is_blank(label)) else return false
  if words_for_a_total.any(it => words == it or words.ends_with(" {it}")) { return true }

  // A village may really be called "Total Camp".
  begins_like_a_total(words) and spelling.is_blank(spelling.plain(layout.cell(row, :village)))
}

// The households in each run of reports that a sum may cover. A run ends just above the row in
// hand, and leaves out the likely sums, so that a grand total doesn't count the subtotals.
data Runs { from_top: Int = 0, since_sum: Int = 0, since_sum_or_total: Int = 0 }

fn Runs.add(edit self, households: Int) {
  @from_top += households
  @since_sum += households
  @since_sum_or_total += households
}

fn Runs.any_comes_to(self, households: Int) -> Bool {
  households > 0 and [@from_top, @since_sum, @since_sum_or_total].has(households)
}

// Returns the numbers of the rows that name no real village, and add up the reports above them:
// all of those, those since the last likely sum, or those since a later total that was left out.
pub fn likely_sums(batch: Batch) -> List<Size> {
  var numbers = List<Size>(), runs = Runs {}
  for at, report in batch.reports {
    if follows_a_total(batch, at) { runs.since_sum_or_total = 0 }
    households = report.households()
    if runs.any_comes_to(households) and could_label_a_sum(spelling.plain(report.village)) {
      numbers.push(report.row.number)
      runs = Runs { from_top: runs.from_top }
    } else {
      runs.add(households)
    }
  }

  numbers
}

// Whether a total was left out between this report and the one before it.
fn follows_a_total(batch: Batch, at: Size) -> Bool {
  if at == 0 { return false }
  (previous, own) = (batch.reports[at - 1].row.number, batch.reports[at].row.number)
  next_total = batch.total_rows.get(batch.total_rows.partition_point(number => number < previous))
  next_total is some(number) and number < own
}

fn could_label_a_sum(village: Str) -> Bool {
  spelling.is_blank(village) or village == "sum" or begins_like_a_total(village)
}
