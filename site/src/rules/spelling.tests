fn are_same(equivalences: [Equivalence], first: Str, second: Str) -> Bool {
  speller = Speller(equivalences)
  speller.key(first) == speller.key(second)
}

test "capitals, accents and punctuation never matter" {
  expect plain("  Qal’a-ye  NÁW. ") == "qala ye naw"
  expect plain("ده نو") == "ده نو"
  expect plain(" ?- ") == ""
}

test "each equivalence matters only while it's there" {
  cases: List<(Equivalence, Text, Text)> = [
    (:letters(["q", "k"]), "Qala", "Kala"),
    (:letters(["ou", "oo", "u"]), "Nour", "Noor"),
    (:ignored_word("village"), "Bagh village", "Bagh"),
    (:doubled_letters, "Tappa", "Tapa"),
    (:spacing, "Deh-Now", "Dehnow"),
  ]
  for (equivalence, first, second) in cases {
    expect are_same([equivalence], first, second)
    expect not are_same([], first, second)
  }
}

test "equivalences that share a spelling join up" {
  expect are_same([:letters(["q", "k"]), :letters(["c", "g"]), :letters(["c", "k"])], "Qal", "Gal")
}

test "the longest run of letters is replaced first" {
  expect are_same([:letters(["k", "c"]), :letters(["kh", "x"])], "Khan", "Xan")
}

test "different numbers stay different" {
  expect not are_same([:doubled_letters], "Camp 11", "Camp 1")
  expect not are_same([:spacing], "Block 1-2", "Block 12")
  expect are_same([:spacing], "Camp 4", "Camp4")
}

test "only whole words are ignored, and never the whole name" {
  speller = Speller([:ignored_word("e"), :ignored_word("village")])
  expect speller.key("Deh-e Bala") == "deh bala"
  expect speller.key("Village") == "village"
}

test "no equivalence wipes out a name" (equivalences: List<Equivalence>, name: Text) {
  expect Speller(equivalences).key(name).is_empty() == plain(name).is_empty()
}

test "a typed equivalence needs two different spellings" {
  expect read_letters(" OU = oo, u") == :letters(["ou", "oo", "u"])
  expect read_letters(each("", "q", "q =", "q = Q", "a b = c")) is none
}

test "a name is still the same once its last word is ignored too" {
  expect are_same([:ignored_word("e")], "Bagh-e Bala", "Bagh Bala")
  expect are_same([:ignored_word("e"), :ignored_word("bala")], "Bagh-e Bala", "Bagh Bala")
}
