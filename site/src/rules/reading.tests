import ./columns { Column, ColumnPicks }
import ./gazetteer_sheet
import ./reports { Batch }
import ./workbook { first_sheet }

// Returns a list with these headings, and a row that has a 1 under each.
fn text_under(headings: [Text]) -> Text {
  "{headings.join(",")}\n{headings.map(_ => "1").join(",")}"
}

fn read_reports(pasted: Pasted) -> Reading<Batch> {
  read(pasted, :reports, (source, layout) => reports.read(first_sheet, source, layout))
}

// Expects the column to be taken if just one heading could be it, and else each rival to be named.
fn expect_no_guess<T>(found: Reading<T>, column: Column, could_be: [Bool]) {
  layout = found.layout else panic("the headings can be read")
  if could_be.count(it => it) == 1 {
    expect layout.position(column) == could_be.find(true)
    return
  }

  expect layout.position(column) is none and found.content is none
  for at, is_rival in could_be {
    if is_rival {
      expect (found.problem else "").contains("“{found.headings[at].shown}”")
    }
  }
}

test "Households is taken only if no other heading could be it" (drawn: [u8; 3]) {
  fitting: List<Text> = [
    "HH", "hhs", "H.H.", "Households", "FAMILIES", "Total households", "num_households",
    "Families (est.)", "Female-headed households",
  ]
  others: List<Text> = [
    "Household size", "Household", "HH size", "HH name", "Subfamilies", "Family", "Note", "",
  ]
  pool = fitting + others
  headings = drawn.map(at => pool[at % pool.size]) + ["Village"]
  found = read_reports(Pasted { text: text_under(headings) })
  expect_no_guess(found, :households, headings.map(it => fitting.has(it)))
  expect (found.content is not none) == (headings.count(it => fitting.has(it)) == 1)
}

test "a gazetteer's village and code are taken only if nothing else could be" (drawn: [u8; 4]) {
  names: List<Text> = ["Village", "Name", "Location name", "ADM3_EN", "ADM4_EN", "Admin 4"]
  codes: List<Text> = ["Village ID", "P-code", "Code", "ADM3_PCODE", "ADM4_PCODE", "admin4Pcode"]
  pool = names + codes + ["ADM5_EN", "Village type", "ID", ""]
  headings = drawn.map(at => pool[at % pool.size]) + ["Province", "District"]
  found = read(Pasted { text: text_under(headings) }, :gazetteer, gazetteer_sheet.read)
  expect_no_guess(found, :village, headings.map(it => names.has(it)))
  expect_no_guess(found, :village_code, headings.map(it => codes.has(it)))
  expect (found.content is not none)
    == [names, codes].all(fitting => headings.count(it => fitting.has(it)) == 1)
}

test "the reports' village is still the best of its headings, and never ADM4" {
  found = read_reports(Pasted { text: text_under(["Name", "ADM3", "Village", "HH"]) })
  expect found.layout?.position(:village) == 2
  expect read_reports(Pasted { text: text_under(["ADM4", "HH"]) }).problem
    == "Choose the column for: Village."
}

// Each column's cell is a number of its own, so the count says which was read.
data DrawnColumn { heading: Text, cell: Int }

fn text_of(all: [DrawnColumn]) -> Text {
  "{all.map(it => "{it.heading},").join("")}Village\n{all.map(it => "{it.cell},").join("")}Bagh"
}

type HeadingChange = add | remove | rename | move

test "whatever is done to another column, a pick is read, or refused if they were headed alike" (
  drawn: [u8; 4],
  chosen: u8,
  change: HeadingChange,
  from: u8,
  to: u8,
  name: u8,
) {
  pool: List<Text> = ["In need", "Households", ""]
  var all = List.filled_by(4, at => DrawnColumn { heading: pool[drawn[at] % 3], cell: at })
  at = chosen % 4
  wanted = copy all[at]
  var picked = ColumnPicks()
  picked[:households] = Sheet.read(text_of(all)).headings[at].saved

  other = (at + 1 + from % 3) % 4
  heading = pool[name % 3]
  match change {
    :add => all.insert(to % 5, DrawnColumn { heading, cell: 9 })
    :remove => _ = all.remove(other)
    :rename => all[other].heading = heading
    :move => {
      moved = all.remove(other)

      // If two that are headed alike change places, the headings are just as they were.
      all.insert(if moved.heading == wanted.heading { other } else { to % 4 }, moved)
    }
  }

  twins_before = drawn.count(it => pool[it % 3] == wanted.heading)
  is_same = all.count(it => it.heading == wanted.heading) == twins_before
  found = read_reports(Pasted { text: text_of(all), picked })
  expect found.content.map(batch => batch.reports[0].households())
    == if is_same { wanted.cell } else { none }
}
