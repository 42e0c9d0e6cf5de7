fn are_same(equivalences: [Equivalence], first: Str, second: Str) -> Bool {
  speller = Speller(equivalences)
  speller.are_same(speller.spell(first), speller.spell(second))
}

test "capitals, accents and punctuation never matter" {
  expect plain("  Qal’a-ye  NÁW. ") == "qala ye naw"
  expect plain("ده نو") == "ده نو"
  expect plain(" ?- ") == ""
}

test "each equivalence matters only while it's there" {
  cases: List<(Equivalence, Text, Text)> = [
    (:letters(["q", "k"]), "Qala", "Kala"),
    (:letters(["ou", "oo", "u"]), "Nour", "Noor"),
    (:ignored_word("village"), "Bagh village", "Bagh"),
    (:doubled_letters, "Tappa", "Tapa"),
    (:spacing, "Deh-Now", "Dehnow"),
  ]
  for (equivalence, first, second) in cases {
    expect are_same([equivalence], first, second)
    expect not are_same([], first, second)
  }
}

test "equivalences that share a spelling join up" {
  expect are_same([:letters(["q", "k"]), :letters(["c", "g"]), :letters(["c", "k"])], "Qal", "Gal")
}

test "the longest run of letters is replaced first" {
  expect are_same([:letters(["k", "c"]), :letters(["kh", "x"])], "Khan", "Xan")
}

test "different numbers stay different" {
  expect not are_same([:doubled_letters], "Camp 11", "Camp 1")
  expect not are_same([:spacing], "Block 1-2", "Block 12")
  expect are_same([:spacing], "Camp 4", "Camp4")
  expect are_same([:spacing], "Camp 4 Block 2", "Camp4 Block2")
}

test "only whole words are ignored, and never the whole name" {
  speller = Speller([:ignored_word("e"), :ignored_word("village")])
  expect speller.bare_key("Deh-e Bala") == "deh bala"
  expect speller.bare_key("Village") == "village"
}

test "no equivalence wipes out a name" (equivalences: List<Equivalence>, name: Text) {
  expect Speller(equivalences).bare_key(name).is_empty() == plain(name).is_empty()
}

test "a typed equivalence needs two different spellings" {
  expect read_letters(" OU = oo, u") == :letters(["ou", "oo", "u"])
  expect read_letters(each("", "q", "q =", "q = Q", "a b = c")) is none
}

test "a name is still the same once its last word is ignored too" {
  expect are_same([:ignored_word("e")], "Bagh-e Bala", "Bagh Bala")
  expect are_same([:ignored_word("e"), :ignored_word("bala")], "Bagh-e Bala", "Bagh Bala")
}

// The drawn tests use few letters and words, chosen so that the equivalences get in each other's
// way.
const drawn_letters: List<List<Text>> = [["u", "ou", "oo"], ["i", "ee"], ["k", "q"], ["y", "ll"]]

type Switches = [Bool; 10]

fn switched_on(switches: Switches) -> List<Equivalence> {
  var all: List<Equivalence> = [:spacing, :doubled_letters], on = List<Equivalence>()
  for group in drawn_letters { all.push(:letters(group)) }
  for word in ["e", "i", "al", "village"] { all.push(:ignored_word(word)) }
  for at, is_on in switches {
    if is_on { on.push(all[at]) }
  }

  on
}

type Letter = a | e | i | l | o | u | q

// Of the numerals with a doubled letter, which are protected, these letters can spell II and LII.
fn doubled_numerals(name: Str) -> List<Text> {
  words = name.replace("-", " ").words().list().map(word => Text(word))
  words.filter(word => word is "lii" | "liii" or (word.size > 1 and word.replace("i", "") == ""))
}

test "spellings that differ only in their breaks are the same" (
  switches: Switches,
  letters: [(Letter, Bool, Bool); 12],
) {
  ours = letters.map(it => "{it.0.name}{if it.1 { " " } else { "" }}").join("")
  theirs = letters.map(it => "{it.0.name}{if it.2 { "-" } else { "" }}").join("")
  expect_same_but_for_numerals(switched_on(switches) + [:spacing], "{ours}pul", "{theirs}pul")
}

test "spellings that differ only in doubled letters are the same" (
  switches: Switches,
  letters: [(Letter, u8, u8, Bool); 12],
) {
  var ours = "", theirs = ""
  for (letter, our_repeats, their_repeats, ends_word) in letters {
    gap = if ends_word { " " } else { "" }
    ours.add(letter.name.repeat(1 + our_repeats % 3) + gap)
    theirs.add(letter.name.repeat(1 + their_repeats % 3) + gap)
  }

  expect_same_but_for_numerals(
    switched_on(switches) + [:doubled_letters],
    "{ours}pul",
    "{theirs}pul",
  )
}

// If both have the same numerals, it depends on where they stand, which the slow model checks.
fn expect_same_but_for_numerals(in_use: [Equivalence], ours: Str, theirs: Str) {
  if doubled_numerals(ours) != doubled_numerals(theirs) {
    expect not are_same(in_use, ours, theirs)
  } else if doubled_numerals(ours).is_empty() {
    expect are_same(in_use, ours, theirs)
  }
}

// One word of a name, and how each of two people wrote it.
type Word = sar | e | i | ii | al | village | koo | ol | number
type Written = apart | joined | doubled | left_out
data Part { word: Word, ours: Written, theirs: Written }

fn write(parts: [Part], manner: fn(Part) -> Written) -> Text {
  var name = ""
  for part in parts {
    word = if part.word == :number { "1" } else { part.word.name }
    match manner(part) {
      :apart => name.add(" {word}")
      :joined => name.add(word)
      :doubled => name.add(" {word}{word.last_bytes(1)}")
      :left_out => {}
    }
  }

  name
}

// Each run of up to four parts makes a pair of spellings. A long pair is seldom the same.
fn pairs(parts: [Part]) -> List<(Text, Text)> {
  var found = List<(Text, Text)>()
  for from in 0..parts.size {
    for to in from + 1..=min(from + 4, parts.size) {
      found.push((write(parts[from..to], it => it.ours), write(parts[from..to], it => it.theirs)))
    }
  }

  found
}

test "ignoring another word never makes two spellings differ" (
  switches: Switches,
  parts: [Part; 12],
) {
  before = switched_on(switches)
  for (ours, theirs) in pairs(parts).filter(it => are_same(before, it.0, it.1)) {
    for word in Word.all.map(it => Text(it.name)) + ["1", "e1"] {
      expect are_same(before + [:ignored_word(word)], ours, theirs)
    }
  }
}

test "spellings are the same just when a slow model finds a key for both" (
  switches: Switches,
  parts: [Part; 12],
) {
  in_use = switched_on(switches)
  for (ours, theirs) in pairs(parts) {
    expect are_same(in_use, ours, theirs)
      == model_keys(in_use, ours).has_any(model_keys(in_use, theirs))
  }
}

test "a long opening, or one with many readings, changes nothing" (
  switches: Switches,
  parts: [Part; 4],
) {
  in_use = switched_on(switches)
  opening = each("the hamlet that stands by the bridge", "al e koo ".repeat(8))
  for (ours, theirs) in pairs(parts) {
    expect are_same(in_use, "{opening} bagh {ours}", "{opening} bagh {theirs}")
      == model_keys(in_use, "bagh {ours}").has_any(model_keys(in_use, "bagh {theirs}"))
  }
}

// Writes out the name with every choice of dropped words, and every choice of undoubled letters.
// A protected letter or numeral is put in capitals and brackets, out of the equivalences' reach.
fn model_keys(in_use: [Equivalence], name: Str) -> Set<Text> {
  words = name.words().list()
  var choices: List<List<Text>> = [[]], keys = Set<Text>()
  for at, word in reverse words {
    label_size = word.find('1') else word.size
    marked = "({word[..label_size].upper_ascii()}){word[label_size..]}"
    protected = choices.map(later => [marked] + later)
    if is_model_protected(word, words.get(at + 1) else "") {
      choices = protected
      continue
    }

    dropped = choices.filter(later => {
      in_use.has(:ignored_word(word))
        and not (is_model_label(word) and later.all(it => it == "village"))
    })

    // A letter that comes before a number once words are dropped may be read either way.
    before_number = protected.filter(it => is_model_protected(word, it.get(1) else ""))
    choices = dropped + before_number + choices.map(later => [Text(word)] + later)
  }

  for kept in choices.filter(it => it.is_empty() == name.is_blank()) {
    last = kept.find_last_where(it => it != "village") else 0
    unmarked = kept.map(word => word.replace("(", "").replace(")", "").lower_ascii())
    end = if kept.size > 0 and is_model_label(unmarked[last]) { last } else { kept.size }
    for body in model_bodies(in_use, kept[..end].join(" ")) {
      keys.add("{model_letters(in_use, body)}/{unmarked[end..].join(" ")}")
    }
  }

  keys
}

fn is_model_label(word: Str) -> Bool { word == "e" or word.replace("i", "") == "" }

fn is_model_protected(word: Str, next: Str) -> Bool {
  (word.starts_with("ii") and is_model_label(word))
    or word.starts_with("e1")
    or word.starts_with("i1")
    or (word is "e" | "i" and next.starts_with("1"))
}

fn model_bodies(in_use: [Equivalence], spaced: Str) -> List<Text> {
  var bodies: List<Text> = [""]
  for at, letter in spaced.bytes {
    is_break = letter == ' ' and not (spaced[at - 1] == '1' and spaced[at + 1] == '1')
    if is_break and in_use.has(:spacing) { continue }
    is_double = bodies[0].bytes.last() == letter and letter is 'a'..='z'
    longer = bodies.map(body => body + spaced[at..at + 1])
    bodies = if is_double and in_use.has(:doubled_letters) { bodies + longer } else { longer }
  }

  bodies
}

fn model_letters(in_use: [Equivalence], body: Str) -> Text {
  var key = "", rest = body
  while not rest.is_empty() {
    var run = rest[..1], written = rest[..1]
    for group in drawn_letters {
      if in_use.has(:letters(group))
          and group.first_where(it => rest.starts_with(it)) is some(found) {
        (run, written) = (found, group[0])
      }
    }

    is_double = in_use.has(:doubled_letters) and key.ends_with(written) and written[0] is 'a'..='z'
    if not is_double { key.add(written) }
    rest = rest[run.size..]
  }

  key
}

test "a label isn't lost along with the ignored words after it" {
  in_use: List<Equivalence> = [
    :spacing, :doubled_letters, :ignored_word("i"), :ignored_word("camp"),
  ]
  expect are_same(in_use, "Block I camp", "Block I")
  expect not are_same(in_use, "Block I camp", each("Block", "Block II", "Blocki"))
}

test "names in any script are compared to their ends, wherever the opening is cut" {
  start = "{"a".repeat(each(0..4))}{each("دهن", "ဗကလ", "𞤢𞤣𞤤").repeat(each(2..7))}"
  expect are_same([:spacing], "{start} نو", "{start}نو")
  expect not are_same([:spacing], "{start} نو", "{start} ون")
}

test "names that differ in their last label are never the same" (
  switches: Switches,
  picks: [u8; 4],
) {
  names = ["Block", "Village", "Al", "District", "Зона", "بلوک", "ব্লক"]
  labels = ["", "I", "II", "III", "E", "K", "Q", "А", "О", "ک", "ক"]
  (ours, theirs) = (labels[picks[0] % labels.size], labels[picks[1] % labels.size])
  (name, after) = (names[picks[2] % names.size], ["", " village"][picks[3] % 2])
  in_use = switched_on(switches) + [:ignored_word("district"), :letters(["а", "о"])]
  expect are_same(in_use, "{name} {ours}{after}", "{name} {theirs}{after}") == (ours == theirs)
}

test "a word of one character isn't a label" {
  expect are_same([:ignored_word("村")], "王家 村", "王家")
    and are_same([:spacing], "신촌 리", "신촌리")
}

// Each equivalence here would change, drop or join some of the labels, if it were allowed to.
fn against_labels(switches: Switches) -> List<Equivalence> {
  switched_on(switches) + [
    :letters(["a", "e"]), :letters(["x", "v"]), :letters(["а", "о"]), :ignored_word("ii"),
    :ignored_word("e1"), :ignored_word("xlii"),
  ]
}

test "a name with a protected label is the same only as one with that label, wherever it stands" (
  switches: Switches,
) {
  labels: List<Text> = [
    "II", "III", "VII", "XII", "XX", "XLII", "CC", "E-1", "I-1", "A-1", "K2", "Q2", "E1", "А-1",
    "О-1", "ک ۱", "ق ۱",
  ]
  unprotected: List<Text> = [
    "", "I", "E", "XI", "XLI", "C", "IEE", "1", "2", "۱", "EE-1", "EE1", "KK2",
  ]
  (before, after) = (each("", "Al", "Block"), each("", "North", "village", "Iman 3"))
  speller = Speller(against_labels(switches))
  spellings = (labels + unprotected).map(label => speller.spell("{before} {label} {after}"))
  for at, ours in labels {
    for other_at, theirs in labels + unprotected {
      is_same_label = ours == theirs
        or (speller.ignores_spacing and ours.replace("-", "") == theirs.replace("-", ""))
      expect speller.are_same(spellings[at], spellings[other_at]) == is_same_label
    }
  }
}

test "a protected label takes no letters from the words beside it" (switches: Switches) {
  (ours, theirs) = each(
    ("Ward II North", "Wardii North"),
    ("Ward II Iman", "Ward III Man"),
    ("Ward II Iman", "Ward II Man"),
    ("Sari II North", "Sar II North"),
    ("Block E-1", "Blocke-1"),
    ("Block E1", "BlockE1"),
    ("Camp 4 E1", "Camp 4E1"),
  )
  expect not are_same(against_labels(switches), ours, theirs)
}

test "no other letters are taken for the label that ends a name" (switches: Switches) {
  (ours, theirs) = each(("I", "EE"), ("E", "EE"), ("K", "QQ"), ("U", "OU"), ("II", "IEE"))
  expect not are_same(switched_on(switches), "Block {ours}", "Block {theirs}")
}

test "a letter before a number is the same with a hyphen, a space or neither" {
  (ours, theirs) = (each("E-1", "E 1", "E1"), each("E-1", "E 1", "E1", "E no. 1"))
  expect are_same(
    [:spacing, :ignored_word("no"), :ignored_word("e")],
    "Block {ours}",
    "Block {theirs}",
  )
}

test "a doubled letter protects a word only if that's a numeral" {
  (ours, theirs) = each(("Mill", "Mil"), ("Dimm", "Dim"), ("Viila", "Vila"))
  expect are_same([:doubled_letters], "{ours} Bagh", "{theirs} Bagh")
}

test "a label adds nothing to the key that names are ranked by" {
  expect Speller([:spacing]).bare_key("Ward II North E village") == "ward ii north e village"
}
