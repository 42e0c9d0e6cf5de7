// The spelling equivalences that the person has chosen.
import json { Json }
import ./spelling { Equivalence }

// One that's been turned off is kept, so that it can be turned on again.
pub data Setting { equivalence: Equivalence, is_on: Bool = true }
pub Setting is Json

// The ones that start out on seldom join two different names. The bolder ones start out off.
pub fn usual() -> List<Setting> {
  letters: List<List<Text>> = [["q", "k"], ["ou", "oo", "u"], ["ee", "i"]]
  bolder: List<List<Text>> = [["o", "u"], ["a", "e"], ["tch", "ch"]]
  words: List<Text> = ["province", "district", "village", "al", "el", "e", "i", "ye"]

  var settings: List<Setting> = [
    Setting { equivalence: :spacing },
    Setting { equivalence: :doubled_letters },
  ]
  settings.append(letters.map(it => Setting { equivalence: :letters(it) }))
  settings.append(bolder.map(it => Setting { equivalence: :letters(it), is_on: false }))
  settings.append(words.map(it => Setting { equivalence: :ignored_word(it) }))
  settings
}

pub fn turned_on(settings: [Setting]) -> List<Equivalence> {
  settings.filter(it => it.is_on).map(it => it.equivalence)
}

// Adds the equivalence if it's new.
pub fn turn(edit settings: List<Setting>, equivalence: Equivalence, is_on: Bool) {
  if settings.find_where(it => it.equivalence == equivalence) is some(at) {
    settings[at].is_on = is_on
  } else {
    settings.push(Setting { equivalence, is_on })
  }
}

pub fn ignored_words(settings: [Setting]) -> List<Text> {
  settings.filter_map(it => if it.equivalence is :ignored_word(word) { some(word) } else { none })
}

pub fn set_ignored_words(edit settings: List<Setting>, typed: [Text]) {
  settings.retain(it => it.equivalence is not :ignored_word(_))
  all_words = spelling.plain(typed.join(" "))
  for word in all_words.words() { turn(edit settings, :ignored_word(word), true) }
}
