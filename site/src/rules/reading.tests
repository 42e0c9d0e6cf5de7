import ./columns { Column }
import ./gazetteer_sheet
import ./report_ids { first_sheet }
import ./reports { Batch }

// Returns a list with these headings, and a row that has a 1 under each.
fn text_under(headings: [Text]) -> Text {
  "{headings.join(",")}\n{headings.map(_ => "1").join(",")}"
}

fn read_reports(pasted: Pasted) -> Reading<Batch> {
  read(pasted, :reports, (source, layout) => reports.read(first_sheet, source, layout))
}

// Expects the column to be taken if just one heading could be it, and else each rival to be named.
fn expect_no_guess<T>(found: Reading<T>, column: Column, could_be: [Bool]) {
  layout = found.layout else panic("the headings can be read")
  if could_be.count(it => it) == 1 {
    expect layout.position(column) == could_be.find(true)
    return
  }

  expect layout.position(column) is none and found.content is none
  for at, is_rival in could_be {
    if is_rival {
      expect (found.problem else "").contains("“{found.headings[at]}”")
    }
  }
}

test "Households is taken only if no other heading could be it" (drawn: [u8; 3]) {
  fitting: List<Text> = [
    "HH", "hhs", "H.H.", "Households", "FAMILIES", "Total households", "num_households",
    "Families (est.)", "Female-headed households",
  ]
  others: List<Text> = [
    "Household size", "Household", "HH size", "HH name", "Subfamilies", "Family", "Note", "",
  ]
  pool = fitting + others
  headings = drawn.map(at => pool[at % pool.size]) + ["Village"]
  found = read_reports(Pasted { text: text_under(headings) })
  expect_no_guess(found, :households, headings.map(it => fitting.has(it)))
  expect (found.content is not none) == (headings.count(it => fitting.has(it)) == 1)
}

test "a gazetteer's village and code are taken only if nothing else could be" (drawn: [u8; 4]) {
  names: List<Text> = ["Village", "Name", "Location name", "ADM3_EN", "ADM4_EN", "Admin 4"]
  codes: List<Text> = ["Village ID", "P-code", "Code", "ADM3_PCODE", "ADM4_PCODE", "admin4Pcode"]
  pool = names + codes + ["ADM5_EN", "Village type", "ID", ""]
  headings = drawn.map(at => pool[at % pool.size]) + ["Province", "District"]
  found = read(Pasted { text: text_under(headings) }, :gazetteer, gazetteer_sheet.read)
  expect_no_guess(found, :village, headings.map(it => names.has(it)))
  expect_no_guess(found, :village_code, headings.map(it => codes.has(it)))
  expect (found.content is not none)
    == [names, codes].all(fitting => headings.count(it => fitting.has(it)) == 1)
}

test "the reports' village is still the best of its headings, and never ADM4" {
  found = read_reports(Pasted { text: text_under(["Name", "ADM3", "Village", "HH"]) })
  expect found.layout?.position(:village) == 2
  expect read_reports(Pasted { text: text_under(["ADM4", "HH"]) }).problem
    == "Choose the column for: Village."
}
