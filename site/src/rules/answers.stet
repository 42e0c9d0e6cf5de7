// What the information officer has decided. Answers name places by their codes and names, so that
// they still mean the same with tomorrow's reports, or a new edition of the gazetteer.
//
// An answer for one row is kept under a topic that has the row's id. It's in one of these states:
//
// - In use, while that row comes to that topic. If the row's id changes in a correction, or because
//   its twins are renumbered, the answer moves to the new id (following.stet).
// - Waiting, if its topic `is_waiting`. Correct has filled in or emptied the row's area, and this
//   copy is put in use once the new area is settled (carrying.stet).
// - Set aside, if its id ends in dashes, as no row's does. It's no longer clear which row it was
//   for, so it's never used again, and is kept so that the person can be told (following.stet).
// - Unused otherwise. Its row has gone, or no longer comes to that topic, but may do so again.
//
// Apart from that, an answer is `Watched` if it was in use when a list was edited on Paste. That
// tells one that an edit ended, which Paste lists, from one that was meant to end (lapses.stet).
import json { Json }
import ./gazetteer { Code, Gazetteer, Level, Place, PlaceId }
import ./spelling

// What an answer is about: a plain spelling at one level, within the area that was certain by then.
// It covers every report that has the spelling there, unless it has one report's id.
pub data Topic {
  level: Level,
  within: Code?,
  spelling: Text,
  report: Text? = none,
  is_waiting: Bool = false,
}

pub Topic is Json

pub fn Topic.for_report(self, id: Str) -> Topic {
  // Claims elsewhere name a report's own answer by this.
  claim result.report == id and result.is_waiting == @is_waiting
  claim result.level == @level and result.within == @within and result.spelling == @spelling

  Topic { ..self, report: id }
}

pub fn Topic.for_every_report(self) -> Topic { Topic { ..self, report: none } }

// A place as it was listed when it was picked. `level` and `text` are its code. `name` is none in
// an answer that was saved before names were kept.
pub data PickedPlace { level: Level, text: Text, name: Text? = none }
pub PickedPlace is Json

pub fn PickedPlace.code(self) -> Code { Code { level: @level, text: @text } }

pub type Answer = place(PickedPlace) | cannot_tell
pub Answer is Json

pub type Answers = Map<Topic, Answer>
pub type Watched = Set<Topic>

pub fn pick(place: Place) -> Answer {
  claim picks(result, place)
  claim result is :place(picked) and picked.name == place.name

  :place(PickedPlace { level: place.code.level, text: place.code.text, name: place.name })
}

// Whether the answer is this place. The code isn't enough, since another edition of the gazetteer
// may have given it to a different one.
pub fn picks(answer: Answer?, place: Place) -> Bool {
  claim if result { answer is some(:place(it)) and it.code() == place.code }

  some(:place(picked)) = answer else return false
  if picked.code() != place.code { return false }
  name = picked.name else return true
  place.has_name(spelling.plain(name))
}

// Returns the place that an answer names. It counts only if the place is inside the area, since the
// answer may have come from a file, or the gazetteer may have changed.
pub fn chosen(list: Gazetteer, answer: Answer?, level: Level, area: PlaceId?) -> PlaceId? {
  claim if result is some(it) { picks(answer, list.places[it]) }
  claim every it, place in list.places {
    if picks(answer, place) and list.is_choice(it, level, area) { result == it }
  }

  some(:place(picked)) = answer else return none
  id = try list.find(picked.code())
  if list.is_choice(id, level, area) and picks(answer, list.places[id]) { id } else { none }
}
