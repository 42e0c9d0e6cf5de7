import ./fixtures { reports_heading, workbook_of }

fn repeats_in(texts: [Text]) -> List<List<Size>> { find(day.read(workbook_of(texts)).sheets) }

const first = "{reports_heading}Darwan,Shorab,Bagh,1200\n,,Qala,\n,,Qala,\nTotal,,,1200"

test "a repeat is of any earlier sheet, whatever its other columns, and never of its own" {
  other = "HH;Team;Village;District;Province\n3;A;Nawa;;\n1200;B;Bagh;Shorab;Darwan"
  expect repeats_in([first, "", other, "Village,HH\nQala,\nNawa,3\nQala,", first])
    == [[], [], [3], [2, 3, 4], [2, 3, 4]]
}

test "a name or a count that's written any other way is no repeat" {
  row = each(
    "darwan,Shorab,Bagh,1200",
    "Darwan,,Bagh,1200",
    "Darwan,Shorab,Bag,1200",
    "Darwan,Shorab,Bagh,1 200",
    ",,Qala,0",
  )
  expect repeats_in([first, reports_heading + row]) == [[], []]
}
