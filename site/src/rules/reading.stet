// Some pasted text, the columns that were picked for it, and what's read from the two.
import json { Json }
import ./columns { ColumnPicks, Layout, Listing }
import ./headings { Heading }
import ./older_picks
import ./sheet { Sheet, Unreadable }

// Only older work has `picked_for`. See older_picks.stet.
pub data Pasted { text: Text = "", picked: ColumnPicks = Map(), picked_for: List<Text> = [] }
pub Pasted is Json

// How far the reading of some pasted text got. It has its headings even if a row was refused, so
// that the person can pick other columns.
pub data Reading<T> {
  headings: List<Heading> = [],
  may_hide_rows: List<Size> = [],
  layout: Layout? = none,
  content: T? = none,
  problem: Text? = none,
}

pub fn read<T: Owned>(
  pasted: Pasted,
  listing: Listing,
  read_rows: fn(Sheet, Layout) -> T fails Unreadable,
) -> Reading<T> {
  // A column that was picked is the one that's read, or else the list is refused.
  claim if result.content is not none {
    result.layout is some(used) and every column, pick in pasted.picked {
      if columns.wanted(listing).has(column) {
        if used.position(column) is some(at) {
          older_picks.means(pick, result.headings[at].saved, pasted.picked_for, result.headings)
        } else {
          pick == columns.no_column
        }
      }
    }
  }

  if pasted.text.is_blank() { return Reading {} }
  source = Sheet.read(pasted.text) catch problem { return Reading { problem: problem.message } }
  picks = older_picks.update(pasted.picked, pasted.picked_for, source.headings)
  layout = Layout(source, listing, picks)
  split = Reading<T> { headings: source.headings, may_hide_rows: source.may_hide_rows, layout }
  if not layout.gone.is_empty() {
    return Reading { ..split, problem: describe_gone(layout.gone) }
  }

  content = read_rows(source, layout) catch problem {
    return Reading { ..split, problem: problem.message }
  }

  Reading { ..split, content }
}

fn describe_gone(gone: ColumnPicks) -> Text {
  lines = gone.map(
    (column, pick) => "“{pick}” was picked for {column.title}, and has gone or is repeated."
  )
  "{lines.join(" ")} Put {if gone.size == 1 { "it" } else { "them" }} back, or choose again."
}
