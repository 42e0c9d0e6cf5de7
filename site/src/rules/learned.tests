import json
import ./fixtures { code, country, pick, place_rows, places_heading, read_gazetteer }

fn village_in(district: Str, written: Str) -> Topic {
  Topic { level: :village, within: code(district), spelling: written }
}

fn a_days_answers() -> Answers {
  var given = Answers()
  given[village_in("D2", "bog")] = pick("V3")
  given[Topic { level: :province, within: none, spelling: "darvan" }] = pick("P1")
  given[village_in("D2", "camp")] = :cannot_tell
  given[village_in("D2", "aliabad").for_report("1")] = pick("V4")
  given
}

fn as_text(given: Answers) -> Text {
  outputs.write(to_grid(country(), lessons(country(), given)), ',')
}

test "only spellings are listed, each with the area that it holds in" {
  expect as_text(a_days_answers()).lines()[1..]
    == ["province,darvan,Darwan,P1,,,", "village,bog,Bagh,V3,district,Shorab,D2"]
}

test "the list reads back, and reading it again adds nothing" {
  var given = Answers()
  expect merge(edit given, country(), as_text(a_days_answers())) == Merged { added: 2 }
  expect given == keep_for_new_day(a_days_answers())
  expect merge(edit given, country(), as_text(a_days_answers())) == Merged {}
}

test "rows that don't fit the gazetteer, or today's answers, are counted and left out" {
  var given = a_days_answers()
  text = """
    {headings.join(",")}
    village,bog,Warsaj,V6,district,Shorab,D2
    village,outside,Qala,V2,district,Shorab,D2
    village,gone,Kotal,V99,district,Shorab,D2
    village,recoded,Kotal,V3,district,Shorab,D2
    village,lost area,Bagh,V3,district,Shorab,D99
    hamlet,odd,Bagh,V3,,,
    """
  expect merge(edit given, country(), text) == Merged { unfit: 5, conflicting: 1 }
  expect given == a_days_answers()
  expect merge(edit given, country(), "Village,HH\nBagh,3") fails Unreadable { .. }
}

test "a spelling whose code has gone to another place isn't listed, unless that has the old name" {
  given = a_days_answers()
  renamed = place_rows.replace("Bagh,V3", "Kotal,V3")
  expect lessons(read_gazetteer(places_heading + renamed), given).size == 1
  expect lessons(read_gazetteer(places_heading + renamed.replace("V3", "V3,Bagh")), given).size == 2
}

test "an answer that was saved without its place's name still holds" {
  given: Answers = Map.of([village_in("D2", "bog")], topic => {
    (topic, json.decode<answers.Answer>(`{"place":{"level":"village","text":"V3"}}`))
  })

  expect as_text(given).lines()[1..] == ["village,bog,Bagh,V3,district,Shorab,D2"]
}
