import ./fixtures {
  code, country, country_index, match_rows, one_district, read_batch, usual_index,
}
import ./matcher

fn first_open(rows: Str) -> Question {
  all = questions.gather(match_rows(rows))
  all.first_where(question => question.is_open()) else panic("nothing is open")
}

fn codes(ids: [PlaceId]) -> List<Text> { ids.map(id => country().places[id].code.text) }

fn id_of(text: Str) -> PlaceId { country().find(code(text)) else panic("no such code") }

test "only the district's own villages are offered, the likeliest first" {
  ranked = rank(country_index(), first_open("Darwan,Markaz,Kalah,1"))
  expect codes(ranked.map(it => it.id)) == ["V2", "V1"]
  expect ranked.map(it => it.likeness) == [80, 40]
}

test "a place is as likely as the nearest of its names" {
  expect rank(country_index(), first_open(",,Asyab,1"))[0]
    == Candidate { id: id_of("V6"), likeness: 80 }
}

test "a search finds other names and codes" {
  expect is_found_by(country_index(), id_of("V6"), each("", "mill ", "v6"))
  expect not is_found_by(country_index(), id_of("V6"), "bagh")
}

test "a report's village is evidence for one of two districts" {
  question = first_open(",Markaz,Langar,1")
  expect supporting_names(country_index(), question, id_of("D3")) == ["Langar"]
  expect supporting_names(country_index(), question, id_of("D1")) == []
}

test "a village of that name in another district is ruled out" {
  expect codes(ruled_out(country_index(), first_open("Darwan,Shorab,Langar,1"))) == ["V8"]
  expect codes(ruled_out(country_index(), first_open("Darwan,,Bagh,1"))) == ["V7"]
}

test "only the start of a sentence is compared with the choices" {
  ranked = rank(country_index(), first_open("Darwan,Markaz,Kala {"no ".repeat(300)},1"))
  expect ranked.map(it => it.likeness) == [6, 1]
}

test "of two places that a spelling fits, neither is shown as likelier" {
  names = usual_index(one_district(["Sar-e Pul", "Sarepul"]))
  placed = matcher.place_all(names, Map(), read_batch(",,Sare Pul,1").reports)
  expect rank(names, questions.gather(placed)[0]).map(it => it.likeness) == [100, 100]
}
