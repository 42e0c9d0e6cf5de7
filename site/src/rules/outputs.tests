import ./fixtures { country, match_rows }

const rows = """
  ,,Bagh,64
  Zarkoh,Markaz,,8
  Darwan,Shurab,Bagh,32
  Darwan,Markaz,Kala,1
  Darwan,Shorab,Bagh,"1,000"
  Darwan,Shorab,Aliabad,some
  """

test "a coded report has codes only as deep as is certain" {
  grid = coded_reports(country(), ["P", "D", "V", "HH"], match_rows(rows))
  expect grid.all(cells => cells.size == 13)
  expect write(grid, ',').lines()[1..] == [
    ",,Bagh,64,,,,,,,64,Unplaced,Village not yet confirmed",
    "Zarkoh,Markaz,,8,Zarkoh,P2,Markaz,D3,,,8,District,No village given",
    "Darwan,Shurab,Bagh,32,Darwan,P1,,,,,32,Province,District not yet confirmed",
    "Darwan,Markaz,Kala,1,Darwan,P1,Markaz,D1,Qala,V2,1,Village,",
    `Darwan,Shorab,Bagh,"1,000",Darwan,P1,Shorab,D2,Bagh,V3,1000,Village,`,
    "Darwan,Shorab,Aliabad,some,Darwan,P1,Shorab,D2,,,,District,Village not yet confirmed",
  ]
}

test "the totals have rows for what isn't in any district, so they still add up" {
  expect write(district_totals(area_totals(country(), match_rows(rows))), ',').lines() == [
    "Province,Province code,District,District code,Households,Placed in a village",
    "Darwan,P1,Shorab,D2,1000,1000",
    "Darwan,P1,Markaz,D1,1,1",
    "Darwan,P1,District not known,,32,0",
    "Zarkoh,P2,Markaz,D3,8,0",
    "Unplaced,,District not known,,64,0",
  ]
}

expect write([["=1+1"]], ',').contains("'=1+1")
