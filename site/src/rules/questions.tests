import ./fixtures {
  code, country_index, match_rows, one_district, pick, places_heading, read_batch, read_gazetteer,
  usual_index,
}
import ./gazetteer { Code, Level }
import ./spelling { Speller }
import ./tuning

fn open_questions(rows: Str, given: Answers) -> List<Question> {
  gather(match_rows(rows, given)).filter(question => question.is_open())
}

fn asked(rows: Str, given: Answers = Map()) -> List<Text> {
  open_questions(rows, given).map(it => "{it.written()} {it.households()}")
}

fn answer_first(edit given: Answers, rows: Str, place_code: Str) {
  question = open_questions(rows, given)[0]
  answer_all(edit given, country_index(), question, pick(place_code))
}

test "a spelling is asked once in each area, from the top down and the largest first" {
  rows = "Darwan,Markaz,Bog,50\nDarwan,Shorab,Bog,30\nDarwan,Shorab,BOG,40\nDarvan,Shurab,Bog,1"
  expect asked(rows) == ["Darvan 1", "Bog 70", "Bog 50"]
}

test "a misspelled namesake is settled at once for one report, and asked again for several" {
  var given: Answers = Map()
  answer_first(edit given, "Darwan,Shorab,Alyabad,5", "V5")
  expect asked("Darwan,Shorab,Alyabad,5", given) == []

  given = Map()
  rows = "Darwan,Shorab,Alyabad,5\nDarwan,Shorab,Alyabad,7"
  answer_first(edit given, rows, "V5")
  expect asked(rows, given) == ["Alyabad 7", "Alyabad 5"]
}

test "an answer for one report leaves the question open for the rest" {
  var given: Answers = Map()
  rows = "Darwan,Shorab,Upper,5\nDarwan,Shorab,Upper,7"
  question = open_questions(rows, given)[0]
  answer_one(edit given, question, question.reports[1].id, pick("V3"))
  expect asked(rows, given) == ["Upper 5"]
}

test "each match says what it rests on" {
  var given: Answers = Map()
  rows = ",,Qala,6\n,,V1,5\n,,Asiab,4\n,,Kala,3\n,,Lungar,2\n,,Aliabad,1"
  answer_first(edit given, rows, "V8")
  answer_first(edit given, rows, "V4")
  bases = gather(match_rows(rows, given)).map(question => {
    :matched(id) = question.step.verdict else panic("every name is settled")
    basis(country_index(), given, question.step.topic, id)
  })

  expect bases == Basis.all
}

fn drawn_rows(picks: [(u8, u8, u8)]) -> Text {
  provinces = ["", "Darwan", "Zarkoh", "Darvan"]
  districts = ["", "Markaz", "Shorab", "Markas"]
  villages = ["", "Bagh", "Aliabad", "Bog", "V5"]
  picks.map(((p, d, v)) => "{provinces[p % 4]},{districts[d % 4]},{villages[v % 5]},1").join("\n")
}

fn drawn_answer(names: Index, question: Question, reply: u8) -> Answer {
  choices = names.list.choices(question.step.topic.level, question.step.area)
  id = choices.get(reply % (choices.size + 1)) else return :cannot_tell
  answers.pick(names.list.places[id])
}

test "any answer that's taken back leaves no trace" (picks: [(u8, u8, u8); 3], reply: u8) {
  (rows, names) = (drawn_rows(picks), country_index())
  for question in gather(match_rows(rows)) {
    var given = Answers()
    answer_all(edit given, names, question, drawn_answer(names, question, reply))
    all = gather(match_rows(rows, given))
    now = all.first_where(it => {
      it.step.topic.level == question.step.topic.level and it.reports.has(question.reports[0])
    }) else panic("the report still comes to this level")

    // Several reports that could mean namesakes have yet to be answered for.
    if now.is_open() { continue }
    take_back(edit given, now.step.topic, all)
    expect given == Answers()
  }
}

test "whatever is answered, the questions run out" (picks: [(u8, u8, u8); 4], replies: [u8; 24]) {
  rows = drawn_rows(picks)
  names = country_index()

  // Each of a report's three names is asked about twice at most.
  var given: Answers = Map()
  for reply in replies {
    open = open_questions(rows, given)
    question = open.first() else break
    answer_all(edit given, names, question, drawn_answer(names, question, reply))
  }

  expect asked(rows, given) == []
}

// The proof that a pick is obeyed supposes that a place goes by its own name.
test "any place can be picked, however odd its name" (pieces: List<u8>, is_on: [Bool; 16]) {
  parts = ["al", "e", "I", "village", "oo", "ou", "q", "11", "ā", "ده", "’", " ", "-", "N/A"]
  name = "?" + pieces.map(at => parts[at % parts.size]).join("")
  var settings = tuning.usual()
  for at in 0..settings.size { settings[at].is_on = is_on[at] }
  names = Index(read_gazetteer(one_district(["Bagh", name])), Speller(tuning.turned_on(settings)))

  var given = Answers()
  all = read_batch("North,East,Upper,1").reports
  question = gather(matcher.place_all(names, given, all))[2]
  answer_all(edit given, names, question, pick("V2", list: names.list))
  expect matcher.place(names, given, all[0]).place == names.list.find(code("V2"))
}

// A place in one edition of a gazetteer, where a few names and codes come in any combination.
type Name = bagh | langar | warsaj
data Listed { name: Name, is_shouted: Bool }

// Returns an edition whose provinces, districts or villages are these, numbered in their order.
fn edition(level: Level, places: [Listed]) -> Index {
  var text: Text = places_heading
  for at, listed in places {
    name = if listed.is_shouted { listed.name.name.upper_ascii() } else { listed.name.name }
    text.add("{"Above,A,".repeat(level.depth - 1)}{name},{at}\n")
  }

  usual_index(text)
}

test "in another edition, a pick holds just where its code still has its name" (
  level: Level,
  before: [Listed; 3],
  after: [Listed; 3],
  is_for_one_row: Bool,
) {
  all = read_batch("{",".repeat(level.depth - 1)}Upper{",".repeat(4 - level.depth)}1").reports
  (old_names, new_names) = (edition(level, before), edition(level, after))
  question = gather(matcher.place_all(old_names, Map(), all))[0]
  picked = Code { level, text: "0" }
  answer =
    answers.pick(old_names.list.places[old_names.list.find(picked) else panic("it’s listed")])
  var given = Answers()
  if is_for_one_row {
    answer_one(edit given, question, all[0].id, answer)
  } else {
    answer_all(edit given, old_names, question, answer)
  }

  reached = matcher.place(new_names, given, all[0]).steps[level.depth - 1]
  if after[0].name != before[0].name {
    expect reached.verdict == :open and reached.contenders.is_empty()
  } else if reached.verdict is :matched(id) {
    expect new_names.list.places[id].code == picked
  } else {
    // Only a new namesake is a reason to ask again.
    expect not is_for_one_row and after[1..].any(it => it.name == after[0].name)
  }
}
