import ./fixtures {
  country, match_rows, country_index, one_district, places_heading, read_batch, read_gazetteer,
  usual_index,
}
import ./matcher

test "a join lists just the equivalences that it needs" {
  in_use: List<Equivalence> = [:letters(["q", "k"]), :doubled_letters, :spacing]
  names = Index(country(), Speller(in_use))
  placed = matcher.place_all(names, Map(), read_batch(",,Kalla,3\n,,Lan Gar,2\n,,Qala,1").reports)
  found = find_joins(names, Map(), in_use, questions.gather(placed))
  expect found.map(it => it.needs.map(need => need.label()).join(", "))
    == ["q = k, doubled letters", "word breaks"]
}

test "only neighbors with different names count as blurred" {
  rows = "A,P1,B,D1,Qala,V1\nA,P1,B,D1,Kala,V2\nA,P1,C,D2,Kala,V3\nA,P1,C,D2,Kala,V4"
  list = read_gazetteer(places_heading + rows)
  expect find_blurred(Index(list, Speller([:letters(["q", "k"])]))) == [(2, 3)]
  expect find_blurred(Index(list, Speller([]))) == []
}

test "a difference is suggested once two names have it" {
  all = questions.gather(match_rows("Darvan,,,1\n,,Varsaj,1\n,,Lungar,1"))
  found = suggest(country_index(), [:letters(["q", "k"])], all)
  expect found.map(it => it.equivalence.label()) == ["v = w"]
  expect found[0].pairs.map(it => it.written) == ["Darvan", "Varsaj"]
}

test "codes prompt no suggestion, even when they're asked about and look like names" {
  (codes, expected) = each((["VARSAJ", "VAKHAN"], 0), (["W1", "W2"], 1))
  west = codes.map(code => "North,P1,West,D2,Bagh,{code}").join("\n")
  names = usual_index(one_district(["Warsaj", "Wakhan"]) + west)
  placed = matcher.place_all(names, Map(), read_batch(",East,VARSAJ,1\n,East,VAKHAN,1").reports)
  all = questions.gather(placed)
  expect all.count(it => it.is_open()) == 2 and suggest(names, [], all).size == expected
}

// The first village is at 2, after its province and its district.
fn blurred(villages: [Text]) -> List<(PlaceId, PlaceId)> {
  find_blurred(usual_index(one_district(villages))).sorted()
}

test "neighbors are blurred by any key that they share, once, and not through a third" {
  expect blurred(["Sar-e Pul", "Sarepul"]) == [(2, 3)]
  expect blurred(["Qala-ye Now", "Kala-ye Now"]) == [(2, 3)]
  expect blurred(["Kotal", "Kutal"]) == []
  expect blurred(["Kotal", "Kutal", "Kootal"]) == [(2, 4), (3, 4)]
}

test "a dash for no other name doesn't hide that two neighbors are blurred" {
  expect find_blurred(usual_index("{places_heading}A,P1,B,D1,Qala,V1,-\nA,P1,B,D1,Kala,V2,-"))
    == [(2, 3)]
}

test "long names are blurred only if they're the same to the end" {
  start = each("The hamlet that stands by the bridge on the road to", "al e koo ".repeat(8))
  expect blurred(["{start} Bagh", "{start} Qala", "{start} Kala"]) == [(3, 4)]
  expect blurred(["Bagh", "{"al e ".repeat(20)} Bagh"]) == [(2, 3)]
}

test "sentences aren't studied, so they don't crowd out the names" {
  sentences = List.filled_by(max_studied, n => "{"the road is under water ".repeat(3)}{n},,,9\n")
  all = questions.gather(match_rows(sentences.join("") + "Darvan,,,1\n,,Varsaj,1"))
  expect suggest(country_index(), [], all).map(it => it.equivalence.label()) == ["v = w"]
}

test "names that could be any of thousands of places aren't studied, and don't crowd out the rest" {
  names = usual_index(
    one_district(List.filled_by(5000, n => "Camp {n}"))
      + "South,P2,West,D2,Warsaj,W1\nSouth,P2,West,D2,Wakhan,W2"
  )
  rows = List.filled_by(40, n => ",,Kamp {n},9\n").join("") + ",West,Varsaj,1\n,West,Vakhan,1"
  all = questions.gather(matcher.place_all(names, Map(), read_batch(rows).reports))
  expect suggest(names, [], all).map(it => it.equivalence.label()) == ["v = w"]
}
