// Work that was saved by an older page has its picks as the headings were shown, such as
// "Column 5", along with `picked_for`, the row of shown headings that they were picked among.
import ./columns { ColumnPicks }
import ./headings { Heading }

// Returns the picks as they would be saved today. An older one still means the same column if none
// before it has changed. Newer work has no `picked_for`, and its picks come back as they are.
pub fn update(picked: ColumnPicks, picked_for: [Text], all: [Heading]) -> ColumnPicks {
  claim every column, pick in picked {
    result.get(column) is some(saved) and means(pick, saved, picked_for, all)
  }

  shown = all.map(it => it.shown)
  var picks = ColumnPicks()
  for column, pick in picked {
    picks[column] = if picked_for.find(pick) is some(at) and shown.starts_with(picked_for[..=at]) {
      all[at].saved
    } else {
      pick
    }
  }

  picks
}

// Whether a pick is this saved heading, or is an older pick of the column that's saved as it.
pub spec fn means(pick: Text, saved: Text, picked_for: [Text], all: [Heading]) -> Bool {
  saved == pick
    or (picked_for.find(pick) is some(at)
      and at < all.size
      and all[at].shown == pick
      and all[at].saved == saved)
}
