// When two spellings count as the same name.
import json { Json }
import text_search
import unicode

// One way in which spellings may differ and still be the same name.
pub type Equivalence = letters(List<Text>) | ignored_word(Text) | doubled_letters | spacing
pub Equivalence is Json

// Returns a name without its capitals, accents and punctuation, which never matter.
pub fn plain(name: Str) -> Text {
  var spaced = ""
  for letter in text_search.fold(name).chars {
    // An apostrophe stands for a sound inside a word, so it doesn't split the word.
    if letter is '\'' | '’' | '‘' | '`' | 'ʼ' | 'ʻ' | 'ʿ' | 'ʾ' { continue }
    spaced.push_char(if unicode.is_word_char(letter) { letter } else { ' ' })
  }

  spaced.words().list().join(" ")
}

// Whether a plain spelling is just a way of leaving the cell empty.
pub fn is_blank(spelled: Str) -> Bool { spelled is "" | "n a" | "unknown" }

// Reads a line such as "ou = oo = u". It's none unless there are two different spellings.
pub fn read_letters(typed: Str) -> Equivalence? {
  var spellings = List<Text>()
  for part in typed.replace(",", "=").split('=') {
    letters = plain(part)
    if letters.is_empty() or letters.has(' ') { return none }
    if not spellings.has(letters) { spellings.push(letters) }
  }

  if spellings.size < 2 { none } else { :letters(spellings) }
}

pub fn Equivalence.label(self) -> Text {
  match self {
    :letters(spellings) => spellings.join(" = ")
    :ignored_word(word) => "without “{word}”"
    :doubled_letters => "doubled letters"
    :spacing => "word breaks"
  }
}

// A set of equivalences, made ready to apply to many names.
pub type Speller {
  // Each run of letters and what it's written as in a key, with the longest runs first.
  replacements: List<(Text, Text)> = [],
  ignored_words: Set<Text> = Set(),
  ignores_doubles: Bool = false,
  ignores_spacing: Bool = false,
}

pub fn Speller.new(equivalences: [Equivalence]) -> Speller {
  var speller = Speller {}, groups = List<List<Text>>()
  for equivalence in equivalences {
    match equivalence {
      :letters(spellings) => merge(edit groups, spellings.filter(run => not run.is_empty()))
      :ignored_word(word) => speller.ignored_words.add(word)
      :doubled_letters => speller.ignores_doubles = true
      :spacing => speller.ignores_spacing = true
    }
  }

  for group in groups {
    shortest = group.min_by(run => (run.size, run[..])) else continue
    for run in group { speller.replacements.push((run, shortest)) }
  }

  speller.replacements.sort_by(((run, _)) => -run.size)
  speller
}

// Groups that share a spelling become one, so that "q = k" and "c = k" also make q equal c.
fn merge(edit groups: List<List<Text>>, spellings: [Text]) {
  overlapping = groups.filter(group => group.any(run => spellings.has(run)))
  groups.retain(group => not overlapping.has(group))
  groups.push(overlapping.flat_map(group => group) + spellings)
}

// Two spellings are the same name when they have the same key.
pub fn Speller.key(self, name: Str) -> Text {
  var words = @kept_words(plain(name))
  label = if words.size > 1 and is_label(words[words.size - 1]) { words.pop() } else { none }
  replaced = @replace_letters(@join_words(words))
  key = if @ignores_doubles { without_doubles(replaced) } else { replaced }
  if label is some(last) { "{key} {last}" } else { key }
}

// A letter or a Roman numeral that ends a name, as in "Block E" or "Ward II", is all that tells the
// place from its neighbors. So no equivalence applies to it.
fn is_label(word: Str) -> Bool {
  (word.size == 1 and not word[0].is_digit()) or word.bytes.all(it => it is 'i' | 'v' | 'x')
}

fn Speller.kept_words(self, name: Str) -> List<Text> {
  words = name.words().list().map(word => Text(word))
  var kept = List<Text>()
  for word in reverse words {
    if not @ignored_words.has(word) or (kept.is_empty() and is_label(word)) { kept.insert(0, word) }
  }

  // A place may really be called "Village", so a name never loses all of its words.
  if kept.is_empty() { words } else { kept }
}

fn Speller.join_words(self, words: [Text]) -> Text {
  var joined = "", follows_number = false
  for word in words {
    // "Block 1-2" isn't "Block 12".
    is_number = word.chars.any(unicode.is_digit)
    keeps_space = not @ignores_spacing or (follows_number and is_number)
    if keeps_space and not joined.is_empty() { joined.add(" ") }
    joined.add(word)
    follows_number = is_number
  }

  joined
}

fn Speller.replace_letters(self, name: Str) -> Text {
  var replaced = "", done = 0
  for (at, letter) in unicode.char_indices(name) {
    if at < done { continue }
    if @replacements.first_where(((run, _)) => name[at..].starts_with(run)) is some((run, key)) {
      replaced.add(key)
      done = at + run.size
    } else {
      replaced.push_char(letter)
    }
  }

  replaced
}

// Digits stay as they are, since "Camp 11" isn't "Camp 1".
fn without_doubles(name: Str) -> Text {
  var single = "", previous: Char? = none
  for letter in name.chars {
    if previous != letter or unicode.is_digit(letter) { single.push_char(letter) }
    previous = letter
  }

  single
}
