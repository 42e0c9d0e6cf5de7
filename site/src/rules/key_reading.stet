// Reads a name into a key, a step at a time. There's a choice at each ignored word, which may be
// dropped or kept, and at each doubled letter, which may be read once or twice.
import unicode
import ./spelling { Speller }

// This stands before each label in a key, so that no other letters can come to look like one.
pub const label_mark = '#'

// A reading that doesn't take a label as the name's end `needs_word`, which has to come later.
type Ending = ordinary | labeled | needs_word

// The key for one way of reading a name, so far. A word's letters go from `unread` to `waiting`,
// where they stay while they could begin a run such as "ou", and from there into the key.
pub type PartialKey {
  words_begun: Size = 0,
  unread: Text = "",
  waiting: Text = "",
  pub readonly key: Text = "",
  last_read: Char? = none,
  last_written: Char? = none,
  ending: Ending = :ordinary,
  pub readonly is_done: Bool = false,
}

pub fn PartialKey.new() -> PartialKey { PartialKey {} }

// Returns each way to take the next step. Always taking the first drops every word that it can.
pub fn PartialKey.go_on(take self, speller: Speller, words: [Text]) -> List<PartialKey> {
  if not @unread.is_empty() { return @read_double(speller) }
  if @words_begun < words.size { return @begin_word(speller, words) }
  if @ending == :needs_word { return [] }
  @replace_letters(speller, is_last: true)
  @is_done = true
  [self]
}

// Removes the start of the key.
pub fn PartialKey.forget(edit self, bytes: Size) { @key.replace_range(0, bytes, "") }

// A letter or a Roman numeral that ends a name, as in "Block E" or "Ward II", is all that tells the
// place from its neighbors. So no equivalence applies to it.
fn is_label(word: Str) -> Bool { is_lone_letter(word) or is_small_numeral(word) }

// These are labels wherever they stand, as in "Ward II North" and "Block E1 camp". Other letters
// and numerals may be part of a name, as in "Bagh-i Bala" and "Xi Shan".
fn always_has_label(word: Str) -> Bool {
  letters = before_number(word)
  if letters.size < word.size { is_lone_letter(letters) } else { is_doubled_numeral(word) }
}

fn is_doubled_numeral(word: Str) -> Bool {
  ["ii", "vv", "xx", "cc", "mm"].any(double => word.contains(double))
    and (is_small_numeral(word) or is_numeral(word))
}

fn is_small_numeral(word: Str) -> Bool { word.bytes.all(it => it is 'i' | 'v' | 'x') }

// The thousands, hundreds, tens and ones. Each comes before any shorter one that it starts with.
const roman_digits: List<List<Text>> = [
  ["mmm", "mm", "m"],
  ["cm", "dccc", "dcc", "dc", "d", "cd", "ccc", "cc", "c"],
  ["xc", "lxxx", "lxx", "lx", "l", "xl", "xxx", "xx", "x"],
  ["ix", "viii", "vii", "vi", "v", "iv", "iii", "ii", "i"],
]

fn is_numeral(word: Str) -> Bool {
  var read = 0
  for digits in roman_digits {
    read += digits.first_where(digit => word[read..].starts_with(digit))?.size else 0
  }

  read == word.size
}

fn is_lone_letter(word: Str) -> Bool { word.char_count() == 1 and word.chars.all(is_letter) }

fn before_number(word: Str) -> Str {
  for (at, character) in unicode.char_indices(word) {
    if unicode.is_digit(character) { return word[..at] }
  }

  word
}

fn is_number(word: Str) -> Bool { word.first_chars(1).chars.all(unicode.is_digit) }

// In Chinese, Japanese and Korean, one character is a syllable or a word, such as "village".
fn is_letter(character: Char) -> Bool {
  not unicode.is_digit(character) and character is not '\u{2e80}'..='\u{d7ff}'
}

// "Block E village" still ends with its label. That can't go for every ignored word, or ignoring
// "Bala" would part "Bagh-e Bala" from "Bagh-i Bala".
fn is_level(word: Str) -> Bool { word is "province" | "district" | "village" }

fn may_drop(speller: Speller, word: Str) -> Bool {
  speller.ignored_words.has(word) and not always_has_label(word)
}

fn PartialKey.begin_word(take self, speller: Speller, words: [Text]) -> List<PartialKey> {
  word = words[@words_begun]
  @words_begun += 1
  later = words[@words_begun..]
  may_end_name =
    is_label(word) and later.all(it => is_level(it) or (may_drop(speller, it) and not is_label(it)))

  // The E of "Block E 1" is a label. That of "Block E village 1" may be read as one, or not.
  leads_to_number = is_lone_letter(word)
    and later.first_where(it => is_number(it) or not may_drop(speller, it)) is some(next)
    and is_number(next)
  is_protected = always_has_label(word) or (leads_to_number and is_number(later[0]))

  var ways = List<PartialKey>()
  if may_end_name {
    ways.push(PartialKey { ..self, ending: :labeled }.keep_label(speller, word))
    @ending = :needs_word
  }

  // A place may really be called "Village", so a name never loses all of its words.
  is_all_that_is_left = later.is_empty() and @last_read is none
  if speller.ignored_words.has(word) and not is_protected and not is_all_that_is_left {
    ways.push(self)
  }

  if not may_end_name and not is_level(word) {
    // Keeping this word means that no label before it ends the name.
    if @ending == :labeled { return ways }
    @ending = :ordinary
  }

  if is_protected or @ending == :labeled {
    ways.push(@keep_label(speller, word))
  } else if leads_to_number {
    ways.append([@keep_word(speller, word), @keep_label(speller, word)])
  } else {
    ways.push(@keep_word(speller, word))
  }

  ways
}

// Puts a word's letters in the key as they are. Any number after them is read as usual.
fn PartialKey.keep_label(take self, speller: Speller, word: Str) -> PartialKey {
  label = before_number(word)
  @replace_letters(speller, is_last: true)
  @key.add("{label_mark}{label}")
  @last_read = label_mark
  @last_written = label_mark
  @read_letters(speller, word[label.size..])
}

fn PartialKey.keep_word(take self, speller: Speller, word: Str) -> PartialKey {
  previous = @last_read else return @read_letters(speller, word)

  // "Block 1-2" isn't "Block 12", and "Ward II Iman" isn't "Ward III Man".
  needs_space = if is_number(word) { unicode.is_digit(previous) } else { previous == label_mark }
  keeps_space = needs_space or not speller.ignores_spacing
  @read_letters(speller, if keeps_space { " {word}" } else { word })
}

// Stops at a doubled letter, if it could matter whether that's read once or twice.
fn PartialKey.read_letters(take self, speller: Speller, letters: Str) -> PartialKey {
  var stop = letters.size
  for (at, letter) in unicode.char_indices(letters) {
    if is_double(speller, @last_read, letter) and speller.is_in_a_run(letter) {
      stop = at
      break
    }

    @last_read = letter
  }

  @waiting.add(letters[..stop])
  @unread = letters[stop..]
  @replace_letters(speller)
  self
}

fn PartialKey.read_double(self, speller: Speller) -> List<PartialKey> {
  double = @unread.first_chars(1)
  rest = @unread[double.size..]
  twice = PartialKey { ..self, waiting: @waiting + double }
  [twice.read_letters(speller, rest), @read_letters(speller, rest)]
}

// Digits stay as they are, since "Camp 11" isn't "Camp 1".
fn is_double(speller: Speller, previous: Char?, letter: Char) -> Bool {
  speller.ignores_doubles and previous == letter and not unicode.is_digit(letter)
}

// Moves the waiting letters into the key, up to any that the next ones could make a longer run of.
fn PartialKey.replace_letters(edit self, speller: Speller, is_last: Bool = false) {
  letters = replace(edit @waiting, "")
  var done = 0
  for (at, letter) in unicode.char_indices(letters) {
    if at < done { continue }
    found = speller.replacements.first_where(it => {
      it.first == letter and may_start_with(letters[at..], it.run, is_last)
    }) else {
      @write(speller, letter)
      continue
    }

    done = at + found.run.size
    if done > letters.size {
      @waiting = letters[at..]
      return
    }

    for replaced in found.key.chars { @write(speller, replaced) }
  }
}

fn may_start_with(letters: Str, run: Str, is_last: Bool) -> Bool {
  letters.starts_with(run) or (not is_last and run.starts_with(letters))
}

fn PartialKey.write(edit self, speller: Speller, letter: Char) {
  if not is_double(speller, @last_written, letter) { @key.push_char(letter) }
  @last_written = letter
}
