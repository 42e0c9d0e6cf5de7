// Everything that's kept in the browser, and the only functions that change it.
import json { Json }
import storage
import ./example/example
import ./rules/columns { Column, Picked }

pub data Pasted { text: Text = "", picked: Picked = Map() }
Pasted is Json

pub type Source = gazetteer | reports

// Each part has its own slot, so that an answer doesn't save or read the whole gazetteer again.
live gazetteer_slot = storage.slot("gazetteer", Pasted {})
live reports_slot = storage.slot("reports", Pasted {})

pub live gazetteer = @gazetteer_slot.value
pub live reports = @reports_slot.value

pub fn pasted(source: Source) -> Pasted {
  match source {
    :gazetteer => @gazetteer
    :reports => @reports
  }
}

fn store(source: Source, value: Pasted) {
  match source {
    :gazetteer => @gazetteer_slot.set(value)
    :reports => @reports_slot.set(value)
  }
}

pub fn set_text(source: Source, text: Str) { store(source, Pasted { ..pasted(source), text }) }

pub fn pick_column(source: Source, column: Column, heading: Str) {
  var changed = pasted(source)
  changed.picked[column] = heading
  store(source, changed)
}

pub fn load_example() {
  store(:gazetteer, Pasted { text: example.gazetteer })
  store(:reports, Pasted { text: example.reports })
}
