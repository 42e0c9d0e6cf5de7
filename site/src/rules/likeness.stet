// How alike two spellings are. This only orders the choices, and never settles a match.
import diff
import text_search

// A cell may hold a whole sentence, which would take too long to compare with every place.
pub const max_letters = 60

// Returns 100 for the same letters, and 0 for nothing in common.
pub fn percent(first: Str, second: Str) -> Int {
  ours = first.first_chars(max_letters).chars.list()
  theirs = second.first_chars(max_letters).chars.list()
  longest = max(ours.size, theirs.size)
  if longest == 0 { return 100 }
  100 * (longest - edits(ours, theirs)) / longest
}

// Counts the letters to add, drop, change or swap with a neighbor, to turn one word into the other.
fn edits(from: [Char], to: [Char]) -> Int {
  var two_back = List<Int>(), previous = List.filled_by(to.size + 1, j => Int(j))
  for i, letter in from {
    var row: List<Int> = [i + 1]
    for j, other in to {
      changed = previous[j] + (if letter == other { 0 } else { 1 })
      var best = min(changed, min(previous[j + 1], row[j]) + 1)
      if i > 0 and j > 0 and letter == to[j - 1] and from[i - 1] == other {
        best = min(best, two_back[j - 1] + 1)
      }

      row.push(best)
    }

    two_back = replace(edit previous, row)
  }

  previous[to.size]
}

pub data Piece { text: Text, is_different: Bool }

// Cuts a name into pieces, to mark the letters that another spelling doesn't have.
pub fn compare(name: Str, other: Str) -> List<Piece> {
  letters = name.chars.list()
  var pieces = List<Piece>()
  for change in diff.items(folded_letters(other), folded_letters(name)) {
    (at, is_different) = match change {
      :same(_, after) => (after, false)
      :added(after) => (after, letters[after] is not ' ' | '-')
      :removed(_) => continue
    }

    if pieces.last()?.is_different != is_different { pieces.push(Piece { text: "", is_different }) }
    pieces[pieces.size - 1].text.push_char(letters[at])
  }

  pieces
}

fn folded_letters(name: Str) -> List<Text> {
  name.chars.list().map(letter => text_search.fold("{letter}"))
}
