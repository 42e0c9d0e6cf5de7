import ./fixtures { read_batch }

test "a report with no count is kept, and a spreadsheet's own totals aren't" {
  batch = read_batch("Darwan,,Bagh,12\nDarwan,,Qala,many\nDarwan Total,,,12\n,,TOTAL:,12")
  expect batch.reports.map(report => report.count) == [12, none]
  expect batch.total_rows == [4, 5]
}

test "a report keeps its id when rows are added, and twins have their own" {
  before = read_batch(",,Bagh,12\n,,Bagh,12").reports
  after = read_batch(",,Qala,3\n,,Bagh,12\n,,Bagh,12").reports
  expect before[0].id != before[1].id
  expect after[1..].map(report => report.id) == before.map(report => report.id)
}
