import ./fixtures { country, match_rows, country_index, places_heading, read_batch, read_gazetteer }
import ./matcher

test "a join lists just the equivalences that it needs" {
  in_use: List<Equivalence> = [:letters(["q", "k"]), :doubled_letters, :spacing]
  names = Index(country(), Speller(in_use))
  placed = matcher.place_all(names, Map(), read_batch(",,Kalla,3\n,,Lan Gar,2\n,,Qala,1").reports)
  found = find_joins(names, Map(), in_use, questions.gather(placed))
  expect found.map(it => it.needs.map(need => need.label()).join(", "))
    == ["q = k, doubled letters", "word breaks"]
}

test "only neighbors with different names count as blurred" {
  rows = "A,P1,B,D1,Qala,V1\nA,P1,B,D1,Kala,V2\nA,P1,C,D2,Kala,V3\nA,P1,C,D2,Kala,V4"
  list = read_gazetteer(places_heading + rows)
  expect find_blurred(Index(list, Speller([:letters(["q", "k"])]))) == [(2, 3)]
  expect find_blurred(Index(list, Speller([]))) == []
}

test "a difference is suggested once two names have it" {
  all = questions.gather(match_rows("Darvan,,,1\n,,Varsaj,1\n,,Lungar,1"))
  found = suggest(country_index(), [:letters(["q", "k"])], all)
  expect found.map(it => it.equivalence.label()) == ["v = w"]
  expect found[0].pairs.map(it => it.written) == ["Darvan", "Varsaj"]
}
