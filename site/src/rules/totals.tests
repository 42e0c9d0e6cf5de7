import ./fixtures { code, country, match_rows }

// Each count is a power of two, so a sum says exactly which reports went into it.
const rows = """
  Darwan,Shorab,Bagh,1
  Darwan,Shorab,Warsaj,2
  Darwan,Shorab,Aliabad,4
  Zarkoh,Markaz,Bagh,8
  Darwan,Markaz,Bagh,16
  Darwan,,Bagh,32
  ,,Bagh,64
  Darwan,Shorab,Bagh,many
  """

test "households are tallied by how far down they're placed" {
  expect tally(country(), match_rows(rows))
    == Tally { village: 27, district: 4, province: 32, unplaced: 64, uncounted: 1 }
  expect tally(country(), []) == Tally {}
}

test "each district has its own total, and the rest aren't spread among them" {
  list = country()
  areas = by_district(list, match_rows(rows))
  expect areas.size == 5
  expect areas.get(list.find(code("D2"))) == Tally { village: 3, district: 4, uncounted: 1 }
  expect areas.get(list.find(code("D3"))) == Tally { village: 8 }
  expect areas.get(list.find(code("D1"))) == Tally { village: 16 }
  expect areas.get(list.find(code("P1"))) == Tally { province: 32 }
  expect areas.get(none) == Tally { unplaced: 64 }
}
