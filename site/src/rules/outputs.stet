// The coded reports and the totals by district, as rows to show or to take away.
import csv
import ./gazetteer { Gazetteer, Level, PlaceId }
import ./matcher { Placed }
import ./totals { Tally, has_no_count, households, totaled_under, whole }

// A row of headings, and then the rows under it.
pub type Grid = List<List<Text>>

// A cell that a spreadsheet would run as a formula is marked as text.
pub fn write(grid: Grid, separator: csv.Separator) -> Text {
  // Every row and cell reads back, whatever quotes, separators or line breaks it has.
  claim if csv.has_valid_row_sizes(grid) { csv.is_written_table(result, grid, separator, true) }

  var writer = csv.Writer.for_people(separator)
  for done, cells in grid {
    // The rows so far read back, and the library's lemma adds each next one.
    invariant if csv.has_valid_row_sizes(grid) {
      csv.is_written_table(writer.pending_text(), grid[..done], separator, true)
    }

    spec before = writer.pending_text()
    writer.write_row(cells)
    prove if csv.has_valid_row_sizes(grid) {
      csv.is_written_table(writer.pending_text(), grid[..done + 1], separator, true)
    } by {
      csv.written_table_grows(writer.pending_text(), before, grid, done, writer)
    }
  }

  writer.take_text()
}

pub fn placed_at(list: Gazetteer, placed: Placed) -> Text {
  totals.level_reached(list, placed)?.title else "Unplaced"
}

// Says why a report didn't reach a village, or is empty if it did.
pub fn shortfall(placed: Placed) -> Text {
  last = placed.placement.steps.last() else panic("a placement has a step")
  level = last.topic.level
  match last.verdict {
    :matched(_) => ""
    :blank => "No village given"
    :open => "{level.title} not yet confirmed"
    :left => "Can’t tell which {level.name}"
  }
}

pub const added_headings: List<Text> = [
  "Official province", "Official province code", "Official district", "Official district code",
  "Official village", "Official village code", "Households counted", "Placed at", "Why no deeper",
]

// The coded reports of one sheet. Each column that was sent is kept, and the added ones follow.
pub fn coded_sheet(list: Gazetteer, headings: [Text], all: [Placed]) -> Grid {
  claim result[0]
    == headings + [
      "Official province", "Official province code", "Official district", "Official district code",
      "Official village", "Official village code", "Households counted", "Placed at",
      "Why no deeper",
    ]

  // Each report has one row, in its order, and the column of households adds up to their total.
  claim result.size == all.size + 1
  claim every at, placed in all { is_coded_row(list, result[at + 1], placed) }
  claim result[1..].sum(cells => number_in(cells, cells.size - 3) else 0) == all.sum(households)

  var grid: Grid = [headings + added_headings]
  for placed in all { grid.push(coded_row(list, placed.report.row.cells, placed)) }
  grid
}

// Returns a report's cells, however they've been laid out, and then one for each added heading.
pub fn coded_row(list: Gazetteer, take cells: List<Text>, placed: Placed) -> List<Text> {
  claim result.size == (old cells).size + 9 and (old cells).is_prefix_of(result)
  claim ends_coded(list, result, placed)

  place = placed.placement.place
  for level in Level.all {
    cells.append([list.name_at(place, level), list.code_at(place, level)])
  }

  counted = placed.report.count.map(count => "{count}") else ""
  cells.append([counted, placed_at(list, placed), shortfall(placed)])
  cells
}

spec fn is_coded_row(list: Gazetteer, cells: [Text], placed: Placed) -> Bool {
  sent = placed.report.row.cells
  cells.size == sent.size + 9 and sent.is_prefix_of(cells) and ends_coded(list, cells, placed)
}

// Whether the row's last nine cells have the report's count, and where it was placed.
pub spec fn ends_coded(list: Gazetteer, cells: [Text], placed: Placed) -> Bool {
  sent = cells.size - 9
  sent >= 0
    and number_in(cells, sent + 6) == placed.report.count.map(count => Int(count))
    and every at, level in Level.all {
      cells[sent + 2 * at] == list.name_at(placed.placement.place, level)
        and cells[sent + 2 * at + 1] == list.code_at(placed.placement.place, level)
    }
}

pub spec fn number_in(cells: [Text], column: Int) -> Int? { parsed_int(try cells.get(column)) }

pub data AreaTotal {
  area: PlaceId?,
  province: Text,
  district: Text,
  province_code: Text,
  district_code: Text,
  tally: Tally,
}

// Each province has its districts, the largest first, and then the households whose district isn't
// known. The unplaced ones come last.
pub fn area_totals(list: Gazetteer, all: [Placed]) -> List<AreaTotal> {
  claim result.sum(row => whole(row.tally)) == all.sum(households)
  claim result.sum(row => row.tally.uncounted) == all.count(has_no_count)

  // Each report has just one row to be counted in.
  claim every placed in all {
    any row in result { row.area == totaled_under(list, placed) }
  }

  claim every at, row in result {
    every earlier in result[..at] { earlier.area != row.area }
  }

  // A row has the names, codes and figures of its own area.
  claim every row in result {
    row.is_labeled_right(list) and every level: Level? {
      row.tally.at(level) == totals.figure(list, all, row.area, level)
    }
  }

  claim every row in result {
    row.tally.uncounted == totals.uncounted_under(list, all, row.area)
  }

  areas = totals.by_district(list, all)
  rows = areas.map((area, tally) => area_total(list, area, tally))
  prove every area, _ in areas {
    any row in rows { row.area == area }
  }

  prove every placed in all { areas.has(totaled_under(list, placed)) }
  prove every row in rows {
    row.is_labeled_right(list) and areas.get(row.area) == row.tally
  }

  rows.sorted_by(
    it => (it.province_code == "", it.province[..], it.district_code == "", -it.tally.total())
  )
}

spec fn AreaTotal.is_labeled_right(self, list: Gazetteer) -> Bool {
  (province, district) = (list.name_at(@area, :province), list.name_at(@area, :district))
  @province_code == list.code_at(@area, :province)
    and @district_code == list.code_at(@area, :district)
    and (province == "" or @province == province)
    and (district == "" or @district == district)
}

fn area_total(list: Gazetteer, area: PlaceId?, tally: Tally) -> AreaTotal {
  claim result.area == area and result.tally == tally and result.is_labeled_right(list)

  district = list.name_at(area, :district)
  AreaTotal {
    area,
    province: if area is none { "Unplaced" } else { list.name_at(area, :province) },
    district: if district == "" { "District not known" } else { district },
    province_code: list.code_at(area, :province),
    district_code: list.code_at(area, :district),
    tally,
  }
}

pub fn district_totals(rows: [AreaTotal]) -> Grid {
  claim result.size == rows.size + 1
  claim result[1..].sum(cells => number_in(cells, 4) else 0) == rows.sum(row => whole(row.tally))
  claim result[1..].sum(cells => number_in(cells, 6) else 0) == rows.sum(row => row.tally.uncounted)
  claim every at, row in rows {
    cells = result[at + 1]
    cells.size == 7
      and cells[..4] == [row.province, row.province_code, row.district, row.district_code]
      and number_in(cells, 4) == whole(row.tally)
      and number_in(cells, 5) == row.tally.village
      and number_in(cells, 6) == row.tally.uncounted
  }

  var grid: Grid = [
    [
      "Province",
      "Province code",
      "District",
      "District code",
      "Households",
      "Placed in a village",
      "Reports with no count",
    ],
  ]
  for row in rows {
    grid.push([
      row.province,
      row.province_code,
      row.district,
      row.district_code,
      "{row.tally.total()}",
      "{row.tally.village}",
      "{row.tally.uncounted}",
    ])
  }

  grid
}
