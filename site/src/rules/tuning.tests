import ./spelling { Speller }

fn are_usually_same(first: Str, second: Str) -> Bool {
  speller = Speller(turned_on(usual()))
  speller.are_same(speller.spell(first), speller.spell(second))
}

test "the usual equivalences cover the common transliterations" {
  expect are_usually_same(
    "Qala-ye Surkh",
    each("Kala-i-Sourkh", "QALA SURKH", "Kalla Surkh village"),
  )
  expect are_usually_same("Al-Noor", "el nur")
  expect not are_usually_same("Shorab", "Shurab")
}

test "they keep lettered and numbered places apart" {
  expect not are_usually_same("Block I", each("Block E", "Block II", "Block III", "Block"))
  expect not are_usually_same("Ward VII village", "Ward VIII village")
  expect not are_usually_same("Block I village", each("Block E village", "Block village", "Block"))
  expect are_usually_same("Block I village", "Block I")
}

test "an equivalence is only listed once" {
  var settings = List<Setting>()
  turn(edit settings, :spacing, true)
  turn(edit settings, :spacing, false)
  expect settings == [Setting { equivalence: :spacing, is_on: false }]
}
