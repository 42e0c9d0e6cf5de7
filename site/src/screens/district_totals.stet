import fields
import extra/data_table
import ../desk
import ../rules/outputs
import ./stage { Bar }
import ./take_away { TakeAway }

pub data TotalRow {
  position: Size,
  district: Text,
  province: Text,
  code: Text,
  households: Int,
  in_villages: Int,
}

pub TotalRow is fields.Fields

pub view DistrictTotals() {
  live areas = outputs.area_totals(desk.list, desk.placed)
  live rows = List.filled_by(@areas.size, position => TotalRow {
    position,
    district: @areas[position].district,
    province: @areas[position].province,
    code: @areas[position].district_code,
    households: @areas[position].tally.total(),
    in_villages: @areas[position].tally.village,
  })

  live largest = @rows.map(row => row.households).max() else 0
  live columns = [
    data_table.column("district", "District"),
    data_table.column("province", "Province"),
    data_table.column("code", "Code"),
    data_table.column("households", "Households"),
    data_table.column("in_villages", "In a village"),
    data_table.column("bar", "How far they’re placed", width: 340, has_data: false),
  ]
  live table = data_table.table(@rows, row => "{row.position}", @columns, is_paged: false)

  <div class="row">
    <p class="muted">
      "These rows add up to {@rows.sum(row => row.households).with_noun("household", "households")}."
    </p>
    <TakeAway
      on.send={take_away.send(value, "totals-by-district.csv", outputs.district_totals(@areas))}
    />
  </div>
  <data_table.Table table={@table} label="Totals" style.max-height="80vh">
    view cell(row, field) {
      match field {
        "code" => <span class="code">{row.code}</span>
        "households" => "{row.households.with_commas()}"
        "in_villages" => "{row.in_villages.with_commas()}"
        "bar" => <Bar tally={@areas[row.position].tally} scale={@largest}/>
        else => "{@table.cell_text(row, field)}"
      }
    }
  </data_table.Table>
}
