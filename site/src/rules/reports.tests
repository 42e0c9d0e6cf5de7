import ./fixtures { read_batch }

test "a count is read however its thousands and digits are written" {
  expect read_count(each("1200", "1,200", "1 200", "1\u{a0}200", "1200.0", "۱۲۰۰")) == 1200
  expect read_count("0") == 0
}

test "a count that could mean two things, or none, isn't guessed" {
  expect read_count(each("", "1.200", "12,5", ",200", "-4", "40-50", "about 40", "99999999999"))
    is none
}

test "any count reads back" (count: u32) { expect read_count(Int(count).with_commas()) == count }

test "a report with no count is kept, and a spreadsheet's own totals aren't" {
  batch = read_batch("Darwan,,Bagh,12\nDarwan,,Qala,many\nDarwan Total,,,12\n,,TOTAL:,12")
  expect batch.reports.map(report => report.count) == [12, none]
  expect batch.total_rows == [4, 5]
}

test "a row that names a place is never taken for a total" {
  expect read_batch("Fondation Total,Markaz,,12\nTotal,,Bagh,3").reports.size == 2
}

test "a report keeps its id when rows are added, and twins have their own" {
  before = read_batch(",,Bagh,12\n,,Bagh,12").reports
  after = read_batch(",,Qala,3\n,,Bagh,12\n,,Bagh,12").reports
  expect before[0].id != before[1].id
  expect after[1..].map(report => report.id) == before.map(report => report.id)
}
