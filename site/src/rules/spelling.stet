// When two spellings count as the same name.
import json { Json }
import text_search
import unicode
import ./key_reading { PartialKey, label_mark }

// One way in which spellings may differ and still be the same name.
pub type Equivalence = letters(List<Text>) | ignored_word(Text) | doubled_letters | spacing
pub Equivalence is Json

// Returns a name without its capitals, accents and punctuation, which never matter.
pub fn plain(name: Str) -> Text { plain_words(name).join(" ") }

fn plain_words(name: Str) -> List<Text> {
  var spaced = ""
  for letter in text_search.fold(name).chars {
    // An apostrophe stands for a sound inside a word, so it doesn't split the word.
    if letter is '\'' | '’' | '‘' | '`' | 'ʼ' | 'ʻ' | 'ʿ' | 'ʾ' { continue }
    spaced.push_char(if unicode.is_word_char(letter) { letter } else { ' ' })
  }

  spaced.words().list().map(word => Text(word))
}

// Whether a plain spelling is just a way of leaving the cell empty.
pub fn is_blank(spelled: Str) -> Bool { spelled is "" | "n a" | "unknown" }

// Reads a line such as "ou = oo = u". It's none unless there are two different spellings.
pub fn read_letters(typed: Str) -> Equivalence? {
  var spellings = List<Text>()
  for part in typed.replace(",", "=").split('=') {
    letters = plain(part)
    if letters.is_empty() or letters.has(' ') { return none }
    if not spellings.has(letters) { spellings.push(letters) }
  }

  if spellings.size < 2 { none } else { :letters(spellings) }
}

pub fn Equivalence.label(self) -> Text {
  match self {
    :letters(spellings) => spellings.join(" = ")
    :ignored_word(word) => "without “{word}”"
    :doubled_letters => "doubled letters"
    :spacing => "word breaks"
  }
}

// A run of letters, the first of them, and what the run is written as in a key.
pub data Replacement { run: Text, first: Char?, key: Text }

// A set of equivalences, made ready to apply to many names.
pub type Speller {
  // The longest runs come first.
  pub readonly replacements: List<Replacement> = [],
  pub readonly ignored_words: Set<Text> = Set(),
  pub readonly ignores_doubles: Bool = false,
  pub readonly ignores_spacing: Bool = false,
}

pub fn Speller.new(equivalences: [Equivalence]) -> Speller {
  var speller = Speller {}, groups = List<List<Text>>()
  for equivalence in equivalences {
    match equivalence {
      :letters(spellings) => merge(edit groups, spellings.filter(run => not run.is_empty()))
      :ignored_word(word) => speller.ignored_words.add(word)
      :doubled_letters => speller.ignores_doubles = true
      :spacing => speller.ignores_spacing = true
    }
  }

  for group in groups {
    shortest = group.min_by(run => (run.size, run[..])) else continue
    for run in group {
      speller.replacements.push(Replacement { run, first: run.char_list().first(), key: shortest })
    }
  }

  speller.replacements.sort_by(it => -it.run.size)
  speller
}

// Groups that share a spelling become one, so that "q = k" and "c = k" also make q equal c.
fn merge(edit groups: List<List<Text>>, spellings: [Text]) {
  overlapping = groups.filter(group => group.any(run => spellings.has(run)))
  groups.retain(group => not overlapping.has(group))
  groups.push(overlapping.flat_map(group => group) + spellings)
}

// A name can be read in several ways, and two spellings are the same name when some reading of each
// gives the same key. So Kootal is both Kotal and Kutal, though those two differ.
pub type Spelling {
  // The start of every key, for an index. It's none if there are too many to list.
  pub readonly openings: List<Text>?,
  words: List<Text>,
  // The letters of the words that can't be dropped.
  kept_letters: Text,
}

// These only decide how two spellings are compared, and never whether they're the same.
const opening_bytes = 32
const max_listing_steps = 200

pub fn Speller.spell(self, name: Str) -> Spelling {
  words = plain_words(name)
  Spelling {
    openings: @list_openings(words),
    kept_letters: words.filter(word => not @ignored_words.has(word)).join(""),
    words,
  }
}

fn Speller.list_openings(self, words: [Text]) -> List<Text>? {
  var openings = List<Text>(), unfinished: List<PartialKey> = [PartialKey()]
  for _ in 0..max_listing_steps {
    partial = unfinished.pop() else return openings
    if partial.is_done or partial.key.size >= opening_bytes {
      opening = partial.key.first_bytes(opening_bytes)
      if not openings.has(opening) { openings.push(opening) }
    } else {
      unfinished.append(partial.go_on(self, words))
    }
  }

  none
}

pub fn Speller.are_same(self, first: Spelling, second: Spelling) -> Bool {
  claim if result and first.openings is some(ours) and second.openings is some(theirs) {
    any opening in ours { theirs.has(opening) }
  }

  if first.openings is some(ours) and second.openings is some(theirs) {
    common = ours.first_where(opening => theirs.has(opening)) else return false

    // A letter takes up to four bytes, and an opening with room for another is a whole key.
    if common.size + 4 <= opening_bytes { return true }
  }

  @has_letters_for(first, second)
    and @has_letters_for(second, first)
    and @have_common_key(first.words, second.words)
}

// Whether the first has each letter of the second that can't be dropped or replaced. This is a
// quick way to tell a sentence from nearly every name in a gazetteer.
fn Speller.has_letters_for(self, first: Spelling, second: Spelling) -> Bool {
  second.kept_letters.chars.all(
    letter => first.words.any(word => has_letter(word, letter)) or @is_in_a_run(letter)
  )
}

pub fn Speller.is_in_a_run(self, letter: Char) -> Bool {
  @replacements.any(it => has_letter(it.run, letter))
}

fn has_letter(text: Str, letter: Char) -> Bool { text.chars.any(it => it == letter) }

// Reads two names side by side. What their keys agree on is forgotten, so that choices which lead
// to the same point are followed only once, where a list would double with each of them.
fn Speller.have_common_key(self, first: [Text], second: [Text]) -> Bool {
  var pairs: List<(PartialKey, PartialKey)> = [(PartialKey(), PartialKey())]
  var seen = Set<(PartialKey, PartialKey)>()
  while pairs.pop() is some(pair) {
    var (ours, theirs) = pair
    agreed = ours.key.common_prefix(theirs.key).size
    if agreed < min(ours.key.size, theirs.key.size) { continue }
    ours.forget(agreed)
    theirs.forget(agreed)
    if not seen.add((ours, theirs)) { continue }

    if ours.key.is_empty() and not ours.is_done {
      for next in ours.go_on(self, first) { pairs.push((next, theirs)) }
    } else if theirs.key.is_empty() and not theirs.is_done {
      for next in theirs.go_on(self, second) { pairs.push((ours, next)) }
    } else if ours.key == theirs.key {
      return true
    }
  }

  false
}

// Returns the key that leaves out the ignored words, for judging how near two names are.
pub fn Speller.bare_key(self, name: Str) -> Text {
  words = plain_words(name)
  var partial = PartialKey()
  while not partial.is_done { partial = partial.go_on(self, words)[0] }
  partial.key.replace("{label_mark}", " ")
}
