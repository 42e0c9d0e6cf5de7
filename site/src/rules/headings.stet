// A column's heading may be blank, or the same as another's. So it has a form for each job.
//
//   written    shown       saved
//   "Village"  "Village"   "Village"
//   "HH"       "HH"        "HH (1 of 2)"
//   ""         "Column 3"  "(no heading)"
//   "HH"       "HH (4)"    "HH (2 of 2)"

pub data Heading {
  // What the column holds is guessed from this.
  written: Text,
  // The page and its downloads have this. No two are the same, but it may change if a column moves.
  shown: Text,
  // A pick is kept as this, which stays the same while other columns come and go. Those that are
  // headed alike are told apart by their order, so a pick of one has gone if their number changes.
  saved: Text,
}

pub fn of(cells: [Text]) -> List<Heading> {
  claim result.size == cells.size and are_told_apart(result)
  claim every at, heading in result {
    heading.written == cells[at]
      and heading.saved != ""
      and (cells[at].is_empty()
        or heading.saved == cells[at]
        or heading.saved.starts_with("{cells[at]} ("))
  }

  (shown, saved) = (to_show(cells), to_save(cells))
  List.filled_by(cells.size, at => Heading {
    written: cells[at],
    shown: shown[at],
    saved: saved[at],
  })
}

pub spec fn are_told_apart(all: [Heading]) -> Bool {
  every at, heading in all {
    every earlier in 0..at { all[earlier].shown != heading.shown }
  }
}

fn to_show(cells: [Text]) -> List<Text> {
  claim result.size == cells.size
  claim every at, name in result { not result[..at].has(name) }

  var found = List<Text>()
  for at, cell in cells {
    var name: Text = if cell.is_empty() { "Column {at + 1}" } else { cell }
    while found.has(name) { name.add(" ({at + 1})") }
    found.push(name)
  }

  found
}

fn to_save(cells: [Text]) -> List<Text> {
  claim result.size == cells.size and not result.has("")
  claim every at, cell in cells {
    cell.is_empty() or result[at] == cell or result[at].starts_with("{cell} (")
  }

  names = cells.map(it => if it.is_empty() { Text("(no heading)") } else { it })
  var counts = Map<Text, Int>(), seen = Map<Text, Int>(), found = List<Text>()
  for name in names { counts.increment(name) }

  for name in names {
    seen.increment(name)
    found.push(if counts[name] == 1 { name } else { "{name} ({seen[name]} of {counts[name]})" })
  }

  found
}
