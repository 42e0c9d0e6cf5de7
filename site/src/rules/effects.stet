// What the equivalences are doing, and what others would do, so that they can be tuned by evidence.
import unicode
import ./answers { Answers }
import ./candidates
import ./gazetteer { Level, PlaceId }
import ./index { Index }
import ./likeness
import ./questions { Question }
import ./spelling { Equivalence, Speller }

// A name as it was written, and the place that it's being compared with.
pub data Pair { written: Text, place: PlaceId }

fn joins(speller: Speller, names: Index, pair: Pair) -> Bool {
  written = speller.spell(pair.written)
  names.list.places[pair.place].names().any(name => speller.are_same(speller.spell(name), written))
}

// A match that rests on the equivalences. Without any one of `needs`, it would be a question.
pub data Join { question: Question, place: PlaceId, needs: List<Equivalence> }

pub fn find_joins(
  names: Index,
  given: Answers,
  in_use: [Equivalence],
  all: [Question],
) -> List<Join> {
  without_each = in_use.map(left_out => (left_out, Speller(in_use.filter(it => it != left_out))))
  var found = List<Join>()
  for question in all {
    :matched(place) = question.step.verdict else continue
    if questions.basis(names, given, question.step.topic, place) != :equivalent { continue }
    pair = Pair { written: question.written(), place }
    needs = without_each.filter(((_, speller)) => not joins(speller, names, pair)).map(it => it.0)
    found.push(Join { question, place, needs })
  }

  found
}

// Returns the neighbors whose different official names the equivalences can no longer tell apart.
pub fn find_blurred(names: Index) -> List<(PlaceId, PlaceId)> {
  names.neighboring_namesakes()
    .filter(((first, second)) => not share_a_plain_name(names, first, second))
}

fn share_a_plain_name(names: Index, first: PlaceId, second: PlaceId) -> Bool {
  places = names.list.places
  places[second].names().any(name => places[first].has_name(spelling.plain(name)))
}

pub data Suggestion { equivalence: Equivalence, pairs: List<Pair> }

// Each question's choices have to be ranked, so only the first few are studied. That leaves out
// sentences, and names that could be any village in a large country.
const max_studied = 40
const max_choices = 5000

// Returns the new equivalences that would each join several unknown names to their nearest places.
pub fn suggest(names: Index, in_use: [Equivalence], all: [Question]) -> List<Suggestion> {
  nearest = worth_studying(names, all).filter_map(question => {
    some(Pair {
      written: question.written(),
      place: (try candidates.rank(names, question).first()).id,
    })
  })

  var found = List<Suggestion>()
  for equivalence in Set.of(nearest.filter_map(pair => difference(names, pair))) {
    speller = Speller(in_use + [equivalence])
    pairs = nearest.filter(pair => joins(speller, names, pair))
    if pairs.size > 1 { found.push(Suggestion { equivalence, pairs }) }
  }

  found.sorted_by(it => -it.pairs.size)
}

fn worth_studying(names: Index, all: [Question]) -> List<Question> {
  var found = List<Question>(), crowded = Set<(Level, PlaceId?)>()
  for question in all {
    if found.size == max_studied { break }
    if not question.is_open() or not question.step.contenders.is_empty() { continue }
    (level, area) = (question.step.topic.level, question.step.area)

    // A code from another area isn't a misspelling.
    if names.list.is_code(question.step.topic.spelling, level) { continue }
    if question.written().char_count() > likeness.max_letters or crowded.has((level, area)) {
      continue
    }

    if names.list.choices(level, area).size > max_choices {
      crowded.add((level, area))
    } else {
      found.push(question)
    }
  }

  found
}

// Returns the letters that differ, if it's just one or two of them at one spot.
fn difference(names: Index, pair: Pair) -> Equivalence? {
  var ours = names.speller.bare_key(pair.written).chars.list()
  var theirs = names.speller.bare_key(names.list.places[pair.place].name).chars.list()
  for _ in 0..2 {
    while not ours.is_empty() and ours.last() == theirs.last() { _ = (ours.pop(), theirs.pop()) }
    ours.reverse()
    theirs.reverse()
  }

  runs = [ours, theirs]
  if not runs.all(run => 1 <= run.size <= 2 and run.all(unicode.is_letter)) { return none }
  :letters(runs.map(run => run.map(letter => "{letter}").join("")).sorted())
}
