import ../example/teams { clinic, food, shelter }
import ./fixtures { workbook_of }

test "each sheet has its own separator, columns, row numbers and totals" {
  today = read(workbook_of([clinic, " ", shelter, food]))
  all = today.reports else panic("no sheet is refused")
  expect all.map(it => "{it.sheet}:{it.row.number} {it.village} {it.households()}") == [
    "1:2 Kariz 10", "1:3 Aliabad 20", "1:4 Deh Naw 5", "3:2 Kareez 40", "3:3 Deh Naw 7",
    "4:2 Kotal 0", "4:3 Barfak 8",
  ]
  expect today.sheets[2].reading.content?.total_rows == some([4])
}

test "there's nothing to count while all the sheets are empty, or one is refused" {
  expect read(workbook_of(["", "\n"])).reports is none
  expect read(workbook_of([clinic, each("Site,Caseload\nBagh,6", "Village,HH")])).reports is none
}

test "an empty sheet isn't one of several" {
  expect not read(workbook_of(["", clinic, " "])).has_several()
  expect read(workbook_of([clinic, "", food])).has_several()
}

test "identical rows of different sheets have different ids" {
  all = read(workbook_of(List.filled(12, Text(clinic)))).reports else []
  expect Set.of(all.map(it => it.id)).size == 36
}
