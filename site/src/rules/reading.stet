// Some pasted text, the columns that were picked for it, and what's read from the two.
import json { Json }
import ./columns { Layout, Listing, Picked }
import ./sheet { Sheet, Unreadable }

pub data Pasted { text: Text = "", picked: Picked = Map(), picked_for: List<Text> = [] }
pub Pasted is Json

// How far the reading of some pasted text got. It has its headings even if a row was refused, so
// that the person can pick other columns.
pub data Reading<T> {
  headings: List<Text> = [],
  may_hide_rows: List<Size> = [],
  layout: Layout? = none,
  content: T? = none,
  problem: Text? = none,
}

pub fn read<T: Owned>(
  pasted: Pasted,
  listing: Listing,
  read_rows: fn(Sheet, Layout) -> T fails Unreadable,
) -> Reading<T> {
  // A column that was picked is the one that's read, or else the list is refused.
  claim if result.content is not none {
    result.layout is some(used) and every column, heading in pasted.picked {
      if columns.wanted(listing).has(column) {
        if used.position(column) is some(at) {
          result.headings[at] == heading
        } else {
          heading == ""
        }
      }
    }
  }

  if pasted.text.is_blank() { return Reading {} }
  source = Sheet.read(pasted.text) catch problem { return Reading { problem: problem.message } }
  layout = Layout(source, listing, pasted.picked)
  split = Reading<T> { headings: source.headings, may_hide_rows: source.may_hide_rows, layout }
  if not layout.gone.is_empty() {
    return Reading { ..split, problem: describe_gone(layout.gone) }
  }

  content = read_rows(source, layout) catch problem {
    return Reading { ..split, problem: problem.message }
  }

  Reading { ..split, content }
}

fn describe_gone(gone: Picked) -> Text {
  lines = gone.map((column, heading) => "“{heading}” was picked for {column.label}, and has gone.")
  "{lines.join(" ")} Put {if gone.size == 1 { "it" } else { "them" }} back, or choose again."
}
