// Decides what one of a report's names stands for, inside the area that's certain so far.
import ./answers { Answers, Topic, chosen, picks }
import ./gazetteer { Gazetteer, Level, PlaceId }
import ./index { Index }
import ./reports { Report }
import ./spelling

// A name is `open` while it waits for an answer, and `left` if the answer was "can't tell".
pub type Verdict = blank | matched(PlaceId) | open | left

// What became of one of a report's names. `area` is where it was looked for, and `contenders` are
// the places there that go by it, as a name or as a code.
pub data Step { topic: Topic, area: PlaceId?, contenders: List<PlaceId>, verdict: Verdict }

pub spec fn Step.is_settled(self) -> Bool { @verdict is :blank | :matched(_) }

pub spec fn Step.narrowed(self) -> PlaceId? {
  if @verdict is :matched(id) { id } else { @area }
}

pub spec fn Step.is_in_bounds(self, list: Gazetteer) -> Bool {
  if @verdict is :matched(id) { list.is_choice(id, @topic.level, @area) } else { true }
}

pub fn decide(names: Index, given: Answers, report: Report, level: Level, area: PlaceId?) -> Step {
  // An answer is for every report with this spelling here, or else is this report's own.
  spec shared = topic_for(names.list, report.name(level), level, area)
  spec own = shared.for_report(report.id)
  claim result.area == area and result.topic.level == level
  claim (result.verdict == :blank) == spelling.is_blank(shared.spelling)
  claim result.verdict == :blank or result.contenders == find_contenders(names, given, shared, area)
  claim every id in result.contenders { names.list.is_choice(id, level, area) }

  // Nothing is guessed. A match is the only contender, or else it was picked for this very report.
  claim if result.verdict is :matched(id) {
    names.list.is_choice(id, level, area)
      and (result.contenders == [id] or picks(given.get(own), names.list.places[id]))
  }

  // A name that fits two places in its area is never matched without asking.
  claim every other: PlaceId {
    if result.verdict is :matched(id)
        and other != id
        and names.list.is_choice(other, level, area)
        and names.is_called(other, shared.spelling) {
      picks(given.get(own), names.list.places[id])
    }
  }

  // A code is matched without asking, whatever namesakes its place has, unless the cell could mean
  // another place in the area too, or the person has said otherwise.
  claim every id: PlaceId {
    if is_only_reading(names, shared, area, id)
        and not given.has(own)
        and (not given.has(shared) or picks(given.get(shared), names.list.places[id])) {
      result.verdict == :matched(id)
    }
  }

  // A code is never taken for another. With no answer, it's matched only to a place that has that
  // very text as its code or as a name, whatever the equivalences are.
  claim if result.verdict is :matched(id)
      and names.list.is_code(shared.spelling, level)
      and not given.has(shared)
      and not given.has(own) {
    spelling.plain(names.list.places[id].code.text) == spelling.plain(report.name(level))
      or names.list.places[id].has_name(spelling.plain(report.name(level)))
  }

  // If its own place is in the area, only a pick for this very report sends it to another.
  claim every other: PlaceId {
    if result.verdict is :matched(id)
        and other != id
        and names.list.is_choice(other, level, area)
        and names.list.places[other].has_code(shared.spelling) {
      picks(given.get(own), names.list.places[id])
    }
  }

  // A pick or a "can't tell" for this report is obeyed, whatever the spelling fits or has been
  // taught, and it's the answer that a review of the step would change.
  claim every id: PlaceId {
    if result.verdict != :blank
        and names.list.is_choice(id, level, area)
        and picks(given.get(own), names.list.places[id]) {
      result.verdict == :matched(id) and result.topic == own
    }
  }

  claim if result.verdict != :blank and given.get(own) == :cannot_tell {
    result.verdict == :left and result.topic == own
  }

  // So is a "can't tell" for the spelling, by each report that has no answer of its own.
  claim if result.verdict != :blank and given.get(shared) == :cannot_tell and not given.has(own) {
    result.verdict == :left and result.topic == shared
  }

  // Namesakes are asked about for each report, and an unknown name once for them all.
  claim result.topic == shared or result.topic == own
  claim if result.verdict == :open { (result.topic == own) == (result.contenders.size > 1) }

  // A name that only one place goes by is matched, unless the person has said otherwise.
  claim if result.verdict == :open { result.contenders.size != 1 }
  claim if result.verdict == :left { given.get(result.topic) == :cannot_tell }
  claim if result.contenders.size > 1 { result.contenders[0] != result.contenders[1] }

  shared = topic_for(names.list, report.name(level), level, area)
  if spelling.is_blank(shared.spelling) {
    return Step { topic: shared, area, contenders: [], verdict: :blank }
  }

  contenders = find_contenders(names, given, shared, area)
  own = shared.for_report(report.id)
  (topic, verdict): (Topic, Verdict) = if chosen(names.list, given.get(own), level, area)
      is some(id) {
    (own, :matched(id))
  } else if given.get(own) == :cannot_tell {
    (own, :left)
  } else if contenders.size > 1 {
    // Two reports of the same name may be from different namesakes, so each is asked about.
    (own, :open)
  } else if contenders is [only] {
    (shared, :matched(only))
  } else {
    (shared, if given.get(shared) == :cannot_tell { :left } else { :open })
  }

  Step { topic, area, contenders, verdict }
}

// Whether the spelling is the code of this place, and neither the code nor a name of any other.
spec fn is_only_reading(names: Index, topic: Topic, area: PlaceId?, id: PlaceId) -> Bool {
  names.list.is_choice(id, topic.level, area)
    and names.list.places[id].has_code(topic.spelling)
    and every other, place in names.list.places {
      if other != id and names.list.is_choice(other, topic.level, area) {
        not place.has_code(topic.spelling) and not names.is_called(other, topic.spelling)
      }
    }
}

fn topic_for(list: Gazetteer, name: Str, level: Level, area: PlaceId?) -> Topic {
  claim result.level == level and result.spelling == spelling.plain(name) and result.report is none

  // No two areas have the same topics, so an answer can't reach beyond its own.
  claim (result.within is none) == (area is none)
  claim if result.within is some(code) { list.find(code) == area }

  Topic { level, within: area.map(id => list.places[id].code), spelling: spelling.plain(name) }
}

// An answer teaches which name a spelling stands for. If several places have that name, they're
// all still contenders. A code stands for its own place alone, and not for that place's namesakes.
pub fn find_contenders(
  names: Index,
  given: Answers,
  topic: Topic,
  area: PlaceId?,
) -> List<PlaceId> {
  claim every id in result { names.list.is_choice(id, topic.level, area) }
  claim if result.size > 1 { result[0] != result[1] }

  // No namesake is overlooked, and no place is in the running without a reason. For a cell that
  // isn't a code, only names count.
  claim every id: PlaceId {
    if names.list.is_choice(id, topic.level, area)
        and given.get(topic) != :cannot_tell
        and not names.list.is_code(topic.spelling, topic.level) {
      result.has(id)
        == (names.is_called(id, topic.spelling)
          or (chosen(names.list, given.get(topic), topic.level, area) is some(taught)
            and names.is_called(id, names.list.places[taught].name)))
    }
  }

  // A code's own place is in the running, and so is any whose name it fits, or that it was taught.
  claim every id: PlaceId {
    if names.list.is_choice(id, topic.level, area)
        and given.get(topic) != :cannot_tell
        and (names.list.places[id].has_code(topic.spelling) or not result.is_empty()) {
      result.has(id)
        == (names.list.places[id].has_code(topic.spelling)
          or names.is_called(id, topic.spelling)
          or (chosen(names.list, given.get(topic), topic.level, area) is some(taught)
            and not names.list.places[taught].has_code(topic.spelling)
            and names.is_called(id, names.list.places[taught].name)))
    }
  }

  claim every id: PlaceId {
    if is_only_reading(names, topic, area, id)
        and (not given.has(topic) or picks(given.get(topic), names.list.places[id])) {
      result == [id]
    }
  }

  claim if given.get(topic) == :cannot_tell { result.is_empty() }

  if given.get(topic) == :cannot_tell { return [] }

  var spellings: List<Text> = [topic.spelling]
  answered = chosen(names.list, given.get(topic), topic.level, area)
  if answered is some(id) and not names.list.places[id].has_code(topic.spelling) {
    spellings.push(names.list.places[id].name)
  }

  named = names.named(spellings, topic.level, area)
  if not names.list.is_code(topic.spelling, topic.level) { return named }

  // No equivalence ever matches a code. A name that it fits is still a reason to ask, since a team
  // that writes 7 may mean District 7, and not the district whose code that is.
  coded = names.list.coded(topic.spelling, topic.level, area)
  is_listed = named.any(id => names.list.places[id].has_name(topic.spelling))
  if coded.is_empty() and answered is none and not is_listed { return [] }
  coded + named.filter(id => not coded.has(id))
}
