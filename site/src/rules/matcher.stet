// Places a report from the top down: its province, then its district, and then its village. Each
// name is looked for only inside the area that the names above it have made certain.
import ./answers { Answer, Answers, Topic }
import ./gazetteer { Gazetteer, Level, PlaceId }
import ./index { Index }
import ./reports { Report }
import ./spelling

// A name is `open` while it waits for an answer, and `left` if the answer was "can't tell".
pub type Verdict = blank | matched(PlaceId) | open | left

// What became of one of a report's names. `area` is where it was looked for, and `contenders` are
// the places there that go by it.
pub data Step { topic: Topic, area: PlaceId?, contenders: List<PlaceId>, verdict: Verdict }

// `place` is the deepest one that's certain. The steps end at the first name that isn't settled.
pub data Placement { steps: List<Step>, place: PlaceId? }

pub fn place(names: Index, given: Answers, report: Report) -> Placement {
  var steps = List<Step>(), area: PlaceId? = none
  for level in Level.all {
    step = decide(names, given, report, level, area)
    steps.push(step)
    match step.verdict {
      :blank => {}
      :matched(id) => area = id
      :open | :left => return Placement {
        steps,
        place: shared_area(names.list, step.contenders) else area,
      }
    }
  }

  Placement { steps, place: area }
}

fn decide(names: Index, given: Answers, report: Report, level: Level, area: PlaceId?) -> Step {
  within = area.map(id => names.list.places[id].code)
  shared = Topic { level, within, spelling: spelling.plain(report.name(level)) }
  if is_blank(shared.spelling) {
    return Step { topic: shared, area, contenders: [], verdict: :blank }
  }

  contenders = find_contenders(names, given, shared, area)
  own = Topic { ..shared, report: report.id }
  (topic, verdict): (Topic, Verdict) = if chosen(names.list, given, own, area) is some(id) {
    (own, :matched(id))
  } else if given.get(own) == :cannot_tell {
    (own, :left)
  } else if contenders.size > 1 {
    // Two reports of the same name may be from different namesakes, so each is asked about.
    (own, :open)
  } else if contenders is [only] {
    (shared, :matched(only))
  } else {
    (shared, if given.get(shared) == :cannot_tell { :left } else { :open })
  }

  Step { topic, area, contenders, verdict }
}

fn is_blank(plain: Str) -> Bool { plain is "" | "n a" | "unknown" }

// An answer teaches which name a spelling stands for. If several places have that name, they're
// all still contenders.
pub fn find_contenders(
  names: Index,
  given: Answers,
  topic: Topic,
  area: PlaceId?,
) -> List<PlaceId> {
  if given.get(topic) == :cannot_tell { return [] }

  var spellings: List<Text> = [topic.spelling]
  if chosen(names.list, given, topic, area) is some(id) {
    spellings.push(names.list.places[id].name)
  }

  names.named(spellings, topic.level, area)
}

// Returns the place that an answer names. It counts only if the place is inside the area, since the
// answer may have come from a file, or the gazetteer may have changed.
fn chosen(list: Gazetteer, given: Answers, topic: Topic, area: PlaceId?) -> PlaceId? {
  :place(code) = try given.get(topic) else return none
  id = try list.find(code)
  if list.is_choice(id, topic.level, area) { id } else { none }
}

// Returns the smallest area that has all of these namesakes. It's certain whichever was meant.
fn shared_area(list: Gazetteer, namesakes: [PlaceId]) -> PlaceId? {
  parent = try list.places[try namesakes.first()].parent
  if namesakes.all(id => list.contains(parent, id)) { return parent }
  grandparent = try list.places[parent].parent
  if namesakes.all(id => list.contains(grandparent, id)) { grandparent } else { none }
}
