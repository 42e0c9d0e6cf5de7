// The places to offer for a question, and the evidence that helps to choose among them.
import text_search
import ./gazetteer { Level, PlaceId }
import ./index { Index }
import ./likeness
import ./questions { Question }
import ./spelling

// Below this likeness, a name is more likely another place than a misspelling.
pub const plausible = 60

pub data Candidate { key id: PlaceId, likeness: Int }

// Returns every place that the question could be answered with, the likeliest first.
pub fn rank(names: Index, question: Question) -> List<Candidate> {
  claim every it in result {
    names.list.is_choice(it.id, question.step.topic.level, question.step.area)
  }

  step = question.step
  key = names.speller.bare_key(step.topic.spelling)
  fitting = going_by(names, [step.topic.spelling], step.topic.level, step.area)
  var ranked = names.list.choices(step.topic.level, step.area).map(id => Candidate {
    id,
    likeness: if fitting.has(id) { 100 } else { best_likeness(names, id, key) },
  })

  ranked.sort_by(
    it => (step.verdict != :matched(it.id), not step.contenders.has(it.id), -it.likeness)
  )
  ranked
}

// Returns the places in the area that have one of these as a code, and then as a name.
fn going_by(names: Index, written: [Text], level: Level, area: PlaceId?) -> List<PlaceId> {
  coded = written.flat_map(cell => names.list.coded(spelling.plain(cell), level, area))
  Set.of(coded + names.named(written, level, area)).into_list()
}

fn best_likeness(names: Index, id: PlaceId, key: Str) -> Int {
  each_name =
    names.list.places[id].names().map(name => likeness.percent(key, names.speller.bare_key(name)))
  each_name.max() else panic("a place has a name")
}

// Whether a search finds this place, by a name or by its code.
pub fn is_found_by(names: Index, id: PlaceId, search: Str) -> Bool {
  place = names.list.places[id]
  (place.names() + [place.code.text]).any(text => text_search.contains(text, search.trim()))
}

// Returns the districts and villages that the reports go on to name, and that this place has.
pub fn supporting_names(names: Index, question: Question, id: PlaceId) -> List<Text> {
  var found = List<Text>()
  for level in Level.all[question.step.topic.level.depth..] {
    written = question.reports.map(report => Text(report.name(level)))
    for inner in going_by(names, written, level, id) {
      name = names.list.places[inner].name
      if not found.has(name) { found.push(name) }
    }
  }

  found
}

// Returns the places that have this name or code outside the area. They can't be matched, but they
// suggest that the report has the wrong district.
pub fn ruled_out(names: Index, question: Question) -> List<PlaceId> {
  step = question.step
  anywhere = going_by(names, [step.topic.spelling], step.topic.level, none)
  anywhere.filter(id => not names.list.contains(step.area, id))
}
