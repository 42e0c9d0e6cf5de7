// Everything that's kept in the browser, and the only functions that change it.
import json { Json }
import storage
import ./example/example
import ./rules/answers { Answers, Topic }
import ./rules/columns { Column, Picked }
import ./rules/tuning

pub data Pasted { text: Text = "", picked: Picked = Map(), picked_for: List<Text> = [] }
Pasted is Json

// Columns are picked for one row of headings. With another, a "(none)" could hide a real column.
pub fn Pasted.picked_among(self, headings: [Text]) -> Picked {
  if headings == @picked_for { @picked } else { Map() }
}

pub type Source = gazetteer | reports

// Each part has its own slot, so that an answer doesn't save or read the whole gazetteer again.
live gazetteer_slot = storage.slot("gazetteer", Pasted {})
live reports_slot = storage.slot("reports", Pasted {})
live settings_slot = storage.slot("settings", tuning.usual())
live answers_slot = storage.slot("answers", Answers(), area: :unsent)

pub live gazetteer = @gazetteer_slot.value
pub live reports = @reports_slot.value
pub live settings = @settings_slot.value
pub live given = @answers_slot.value

pub fn pasted(source: Source) -> Pasted {
  match source {
    :gazetteer => @gazetteer
    :reports => @reports
  }
}

fn store(source: Source, value: Pasted) {
  match source {
    :gazetteer => @gazetteer_slot.set(value)
    :reports => @reports_slot.set(value)
  }
}

pub fn set_text(source: Source, text: Str) { store(source, Pasted { ..pasted(source), text }) }

pub fn pick_column(source: Source, headings: [Text], column: Column, heading: Str) {
  var picked = pasted(source).picked_among(headings)
  picked[column] = heading
  store(source, Pasted { ..pasted(source), picked, picked_for: headings })
}

pub fn load_example() {
  store(:gazetteer, Pasted { text: example.gazetteer })
  store(:reports, Pasted { text: example.reports })
}

pub fn set_answers(take answered: Answers) { @answers_slot.set(answered) }

pub fn forget(topic: Topic) {
  var kept = @given
  kept.retain((other, _) => other != topic)
  set_answers(kept)
}
