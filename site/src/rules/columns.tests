fn guess(headings: [Text], column: Column) -> Size? {
  listing: Listing = if column == :households { :reports } else { :gazetteer }
  Layout(Sheet.read("{headings.join(",")}\n1"), listing, Map()).position(column)
}

test "the usual headings are recognized" {
  headings: List<Text> = [
    "ADM1_PCODE", "ADM1_EN", "admin2Name_en", "District code", "Name", "P-code",
  ]
  expect guess(headings, :province_code) == 0 and guess(headings, :province) == 1
  expect guess(headings, :district) == 2 and guess(headings, :district_code) == 3
  expect guess(headings, :village) == 4 and guess(headings, :village_code) == 5
  expect guess(headings, :households) is none
  expect guess(["Head of household", "No. of households"], :households) == 1
  expect guess(["Region", "Province"], :province) == 1
}

test "a heading that fits in two ways isn't its own rival" {
  expect guess(["Village", "Households (families)"], :households) == 1
}

test "a picked heading replaces the guess, even if the sheet no longer has it" {
  var picked = ColumnPicks()
  picked[:village] = "Ort"
  picked[:district] = no_column
  picked[:households] = "Yesterday's heading"
  layout = Layout(Sheet.read("Village,District,Ort,HH\n1"), :reports, picked)
  expect layout.position(:village) == 2
  expect layout.position(:district) is none
  expect layout.position(:households) is none and layout.gone.keys() == [:households]
  expect layout.insist_on([:village, :district, :team]) fails Unreadable {
    message: "Choose the column for: District, Team.",
  }
}
