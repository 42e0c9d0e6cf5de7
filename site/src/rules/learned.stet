// The spellings that carry over to tomorrow, and the list that takes them to another computer.
import csv
import ./answers { Answer, Answers, PickedPlace, Topic, chosen, picks }
import ./gazetteer { Code, Gazetteer, Level, PlaceId }
import ./outputs { Grid }
import ./sheet { Sheet, Unreadable }
import ./spelling

pub data Lesson { topic: Topic, area: PlaceId?, place: PlaceId }

// Returns what's left for a new day. A choice for one report says nothing about the next, and a
// name that couldn't be told today is worth asking about again.
pub fn keep_for_new_day(take given: Answers) -> Answers {
  // Every learned spelling is kept as it was.
  claim every topic, answer in old given {
    if topic.report is none and answer is :place(_) { result.get(topic) == answer }
  }

  // Nothing else is kept, and nothing is made up.
  claim every topic, answer in result {
    topic.report is none and answer is :place(_) and (old given).get(topic) == answer
  }

  given.retain((topic, answer) => topic.report is none and answer != :cannot_tell)
  given
}

// Returns the learned spellings that make sense with this gazetteer.
pub fn lessons(list: Gazetteer, given: Answers) -> List<Lesson> {
  var found = List<Lesson>()
  for topic, _ in keep_for_new_day(given) {
    found.push(lesson_for(list, given, topic) else continue)
  }

  found.sorted_by(it => (it.topic.level.depth, it.topic.spelling[..]))
}

pub fn lesson_for(list: Gazetteer, given: Answers, topic: Topic) -> Lesson? {
  to_lesson(list, topic, try given.get(topic))
}

// It's none unless the gazetteer has the topic's area, and the answer picks a place there.
fn to_lesson(list: Gazetteer, topic: Topic, answer: Answer) -> Lesson? {
  area: PlaceId? = if topic.within is some(within) { try list.find(within) } else { none }
  Lesson { topic, area, place: try chosen(list, answer, topic.level, area) }
}

const headings: List<Text> = [
  "Level", "Spelling", "Official name", "Code", "Within level", "Within name", "Within code",
]

pub fn to_grid(list: Gazetteer, all: [Lesson]) -> Grid {
  var grid: Grid = [headings]
  for lesson in all {
    place = list.places[lesson.place]
    var cells: List<Text> = [
      lesson.topic.level.name,
      lesson.topic.spelling,
      place.name,
      place.code.text,
    ]
    if lesson.area is some(id) {
      cells.append([list.level(id).name, list.places[id].name, list.places[id].code.text])
    } else {
      cells.grow_by(3, "")
    }

    grid.push(cells)
  }

  grid
}

// `unfit` counts the rows that don't fit the gazetteer, and `conflicting` those that disagree with
// an answer that was given here.
pub data Merged { added: Int = 0, unfit: Int = 0, conflicting: Int = 0 }

// Adds the spellings from a list that `to_grid` wrote.
pub fn merge(edit given: Answers, list: Gazetteer, text: Str) -> Merged fails Unreadable {
  // A list never overrules an answer that's already been given.
  claim every topic, answer in old given { given.get(topic) == answer }

  source = Sheet.read(text)
  if source.headings.map(it => it.shown) != headings {
    fail Unreadable { message: "That isn’t a list of learned spellings." }
  }

  var merged = Merged {}
  for row in source.rows {
    lesson = read_lesson(list, row.cells.map(cell => csv.unescape_formula(cell))) else {
      merged.unfit += 1
      continue
    }

    place = list.places[lesson.place]
    if not given.has(lesson.topic) {
      given[lesson.topic] = answers.pick(place)
      merged.added += 1
    } else if not picks(given.get(lesson.topic), place) {
      merged.conflicting += 1
    }
  }

  merged
}

fn read_lesson(list: Gazetteer, cells: [Text]) -> Lesson? {
  [level_name, written, name, code, within_level, _, within_code] = cells else return none
  level = try Level.from_name(level_name)
  within: Code? = if within_level == "" and within_code == "" {
    none
  } else {
    Code { level: try Level.from_name(within_level), text: within_code }
  }

  topic = Topic { level, within, spelling: spelling.plain(written) }
  to_lesson(list, topic, :place(PickedPlace { level, text: code, name }))
}
