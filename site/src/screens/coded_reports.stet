import fields
import extra/data_table { DataTable }
import ../desk
import ../review
import ../rules/combined
import ../rules/gazetteer { Level }
import ../rules/outputs
import ../rules/totals
import ./correction { CorrectButton }
import ./names { path, row_label }
import ./take_away { TakeAway }

pub data ReportRow {
  id: Text,
  position: Size,
  sheet: Text,
  team: Text,
  written: Text,
  official: Text,
  code: Text,
  placed_at: Text,
  shortfall: Text,
  households: Int?,
}

pub ReportRow is fields.Fields

fn report_row(position: Size) -> ReportRow {
  placed = desk.placed[position]
  report = placed.report
  ReportRow {
    id: "{report.sheet}:{report.row.number}",
    position,
    sheet: desk.sheet_names.get(report.sheet) else "",
    team: report.team,
    written: Level.all
      .map(level => if report.name(level) == "" { "?" } else { report.name(level) })
      .join(" › "),
    official: path(placed.placement.place),
    code: placed.placement.place.map(id => desk.list.places[id].code.text) else "",
    placed_at: outputs.placed_at(desk.list, placed),
    shortfall: outputs.shortfall(placed),
    households: report.count.map(count => Int(count)),
  }
}

pub view CodedReports() {
  live rows = List.filled_by(desk.placed.size, position => report_row(position))
  live columns = [
    data_table.column("written", "As written", cell_class: "wrap", also_shows: ["sheet", "team"]),
    data_table.column("official", "Official place", cell_class: "wrap", also_shows: ["code"]),
    data_table.column("placed_at", "Placed at", filter: true, also_shows: ["shortfall"]),
    data_table.column("households", "Households"),
    data_table.actions_column("Actions", width: 150),
  ]
  live table = data_table.table(@rows, row => row.id, @columns)

  fn grid() -> outputs.Grid { combined.coded_reports(desk.list, desk.today, desk.placed) }

  <DataTable table={@table} label="Reports with their codes">
    view buttons() {
      <TakeAway on.send={take_away.send(value, "coded-reports.csv", grid())}/>
    }
    view cell(row, field) { <Cell row={row} field={field}/> }
  </DataTable>
}

view Cell(row: ReportRow, field: Str) {
  placed = desk.placed.get(row.position) else return

  match field {
    "written" => <div>
      {row.written}
      <small>
        "Row {row_label(placed.report)}" if row.team != "" { " · {row.team}" }
      </small>
    </div>
    "official" => <div>{row.official}<small class="code">{row.code}</small></div>
    "placed_at" => <div class={depth_class(totals.level_reached(desk.list, placed))}>
      <span class="depth">{row.placed_at}</span><small>{row.shortfall}</small>
    </div>
    "households" => if row.households is some(count) {
      "{count.with_commas()}"
    } else {
      <span class="badge warning">"No count"</span>
    }
    else => <div class="actions">
      if placed.placement.steps.last_where(step => step.verdict != :blank) is some(step) {
        <button
          class="link"
          aria-label="Review row {row_label(placed.report)}"
          on.click={review.go_to(step.topic)}
        >
          "Review"
        </button>
      }
      <CorrectButton report={placed.report}/>
    </div>
  }
}

table depth_class(level: Level?) -> Literal {
  some(:village)  => "to-village"
  some(:district) => "to-district"
  some(:province) => "to-province"
  none            => "unplaced"
}
