// Some pasted text, the columns that were picked for it, and what's read from the two.
import json { Json }
import ./columns { Layout, Listing, Picked }
import ./sheet { Sheet, Unreadable }

// Only older work has `picked_for`, the headings among which its columns were picked.
pub data Pasted { text: Text = "", picked: Picked = Map(), picked_for: List<Text> = [] }
pub Pasted is Json

// Older picks are headings as they're shown, such as "Column 5", and not labels. Those still mean
// the same columns if no column before them has changed.
fn Pasted.picked_labels(self, source: Sheet) -> Picked {
  claim every column, pick in @picked {
    result.get(column) is some(label)
      and @means(pick, label, source.headings, columns.labels(source))
  }

  labels = columns.labels(source)
  var picks = Picked()
  for column, pick in @picked {
    picks[column] = if @picked_for.find(pick) is some(at)
        and source.headings.starts_with(@picked_for[..=at]) {
      labels[at]
    } else {
      pick
    }
  }

  picks
}

// Whether a pick is this label, or is an older pick of the heading that has this label.
spec fn Pasted.means(self, pick: Text, label: Text, headings: [Text], labels: [Text]) -> Bool {
  label == pick
    or (@picked_for.find(pick) is some(at)
      and at < headings.size
      and at < labels.size
      and headings[at] == pick
      and labels[at] == label)
}

// How far the reading of some pasted text got. It has its headings even if a row was refused, so
// that the person can pick other columns.
pub data Reading<T> {
  headings: List<Text> = [],
  may_hide_rows: List<Size> = [],
  layout: Layout? = none,
  content: T? = none,
  problem: Text? = none,
}

pub fn read<T: Owned>(
  pasted: Pasted,
  listing: Listing,
  read_rows: fn(Sheet, Layout) -> T fails Unreadable,
) -> Reading<T> {
  // A column that was picked is the one that's read, or else the list is refused.
  claim if result.content is not none {
    result.layout is some(used) and every column, pick in pasted.picked {
      if columns.wanted(listing).has(column) {
        if used.position(column) is some(at) {
          pasted.means(pick, used.labels[at], result.headings, used.labels)
        } else {
          pick == ""
        }
      }
    }
  }

  if pasted.text.is_blank() { return Reading {} }
  source = Sheet.read(pasted.text) catch problem { return Reading { problem: problem.message } }
  layout = Layout(source, listing, pasted.picked_labels(source))
  split = Reading<T> { headings: source.headings, may_hide_rows: source.may_hide_rows, layout }
  if not layout.gone.is_empty() {
    return Reading { ..split, problem: describe_gone(layout.gone) }
  }

  content = read_rows(source, layout) catch problem {
    return Reading { ..split, problem: problem.message }
  }

  Reading { ..split, content }
}

fn describe_gone(gone: Picked) -> Text {
  lines = gone.map(
    (column, pick) => "“{pick}” was picked for {column.label}, and has gone or is repeated."
  )
  "{lines.join(" ")} Put {if gone.size == 1 { "it" } else { "them" }} back, or choose again."
}
