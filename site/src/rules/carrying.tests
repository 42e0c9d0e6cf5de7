import ./answers { Answer }
import ./fixtures { country_index, pick, read_batch }
import ./questions { Question, answer_all, answer_one }

fn report_of(names: Str) -> Report {
  Report { ..read_batch("{names},10").reports[0], id: "the row" }
}

fn last_step(given: Answers, report: Report) -> Step {
  place(country_index(), given, report).steps.last() else panic("there's always one")
}

fn give(edit given: Answers, report: Report, answer: Answer, is_shared: Bool = false) {
  question = Question { step: last_step(given, report), reports: [report] }
  if is_shared {
    answer_all(edit given, country_index(), question, answer)
  } else {
    answer_one(edit given, question, report.id, answer)
  }
}

// Confirms the first choice for a province or district that's open, as the page would record it.
fn reach_village(edit given: Answers, report: Report) -> Step {
  list = country_index().list
  loop {
    reached = last_step(given, report)
    if reached.topic.level == :village { return reached }
    first = list.choices(reached.topic.level, reached.area)[0]
    give(edit given, report, answers.pick(list.places[first]))
    settle(edit given, country_index(), [report])
  }
}

// Which of a row's two areas are written.
data Filled { province: Bool, district: Bool }

test "filling in or emptying keeps just the answers that fit, and gives none to another row" (
  drawn: [u8; 4],
  states: [Filled; 2],
  is_doubt: Bool,
  is_shared: Bool,
) {
  province = ["Darwan", "Zarkoh", "Drvn"][drawn[0] % 3]
  district = ["Markaz", "Shorab", "Shrb"][drawn[1] % 3]
  village = ["Bagh", "Aliabad", "Qala", "Upper"][drawn[2] % 4]
  [before, after] = states.map(
    it => report_of(
      "{if it.province { province } else { "" }},{if it.district { district } else { "" }},{village}"
    )
  ) else panic("there are two")

  names = country_index()
  var given = Answers()
  choices = names.list.choices(:village, reach_village(edit given, before).area)
  id = choices[drawn[3] % choices.size]
  var unanswered = copy given
  answer: Answer = if is_doubt { :cannot_tell } else { answers.pick(names.list.places[id]) }
  give(edit given, before, answer, is_shared)

  other = Report { ..after, id: "another row" }
  others_before = place(names, given, other)
  carry(edit given, names, before, after)
  carry(edit unanswered, names, before, after)
  expect place(names, given, other) == others_before

  reached = reach_village(edit given, after)
  expect reached.verdict
    == if is_doubt {
      :left
    } else if names.list.contains(reached.area, id) {
      :matched(id)
    } else {
      reach_village(edit unanswered, after).verdict
    }

  expect not given.any((topic, _) => topic.is_waiting)
}

// Returns the code that the last of these rows is placed at, when each is a correction of the one
// before, and is given any answers that are beside it.
fn after_corrections(rows: [(Str, Str)]) -> Text {
  var given = Answers(), current = report_of(rows[0].0)
  for (names, answered) in rows {
    carry(edit given, country_index(), current, report_of(names))
    current = report_of(names)
    for code in answered.words() {
      give(edit given, current, if code == "?" { :cannot_tell } else { pick(code) })
      settle(edit given, country_index(), [current])
    }
  }

  id = place(country_index(), given, current).place else return ""
  country_index().list.places[id].code.text
}

test "a district's answer holds too, and the village's below it" {
  expect after_corrections([(",Upper,Bagh", "D1 V2"), ("Darwan,Upper,Bagh", "")]) == "V2"
  expect after_corrections([("Darwan,Upper,Bagh", "D1 V2"), (",Upper,Bagh", "")]) == "V2"
  expect after_corrections([(",Markaz,Bagh", "D1 V2"), ("Zarkoh,Markaz,Bagh", "")]) == "V7"
}

test "the latest answer holds, and not one that was given in that area before" {
  expect after_corrections([
    ("Darwan,,Qala", "V1"), ("Darwan,Shorab,Qala", "V6"), ("Darwan,,Qala", ""),
  ]) == "V6"
}

test "a pick that didn't fit holds again once the district is emptied" {
  expect after_corrections([
    ("Darwan,,Qala", "V1"), ("Darwan,Shorab,Qala", ""), ("Darwan,,Qala", ""),
  ]) == "V1"
}

test "an answer that a move ended isn't brought back by emptying the district" {
  expect after_corrections([
    ("Darwan,Shorab,Qala", "?"), ("Darwan,Markaz,Qala", ""), ("Darwan,,Qala", ""),
  ]) == "V2"
}

test "a province that's respelled as the district is filled in is no move, but another is" {
  expect after_corrections([("P1,,Bagh", "?"), ("Darwan,Markaz,Bagh", "")]) == "D1"
  expect after_corrections([("Darwan,,Bagh", "?"), ("Zarkoh,Markaz,Bagh", "")]) == "V7"
}

test "an answer waits while its district is respelled, and ends with its own name" {
  expect after_corrections([
    ("Darwan,,Qala", "V6"), ("Darwan,Shrb,Qala", ""), ("Darwan,Shorab,Qala", ""),
  ]) == "V6"
  expect after_corrections([("Darwan,,Qala", "V6"), ("Darwan,Shorab,Bagh", "")]) == "V3"
}
