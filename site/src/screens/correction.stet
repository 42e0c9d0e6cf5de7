// Correcting a report, which is the only way to move it out of a district that it names.
import widgets/dialog
import ../desk
import ../rules/columns { Layout }
import ../rules/headings { Heading }
import ../rules/reports { Report }
import ../saved
import ./names { row_label }

var report_id: Text? = none

pub fn open(report: Report) { @report_id = report.id }

pub view CorrectButton(report: Report) {
  <button
    type="button"
    class="link"
    aria-label="Correct row {row_label(report)}"
    on.click={open(report)}
  >
    "Correct"
  </button>
}

// It's none if the report has gone, as after an Undo or a change in another tab.
live correcting = if @report_id is some(id) {
  desk.reports.first_where(it => it.id == id)
} else {
  none
}

// Without this, the dialog would open again by itself if the report came back.
task close_when_gone {
  run while @report_id is not none and @correcting is none

  @report_id = none
}

pub view CorrectionDialog() {
  if @correcting is some(report)
      and desk.today.get(report.sheet) is some(sheet)
      and sheet.reading.layout is some(layout) {
    <RowEditor key={report.id} report={report} headings={sheet.reading.headings} layout={layout}/>
  }
}

view RowEditor(report: Report, headings: [Heading], layout: Layout) {
  var cells = report.row.cells
  var problem: Text? = none

  fn save() {
    saved.correct_report(report, layout, @cells) catch refusal {
      @problem = refusal.message
      return
    }

    @report_id = none
  }

  <dialog.AlertDialog aria-label="Correct a report" on.close={@report_id = none}>
    <form on.submit={save()}>
      <hgroup>
        <h2>"Correct row {row_label(report)}"</h2>
        <p>"This changes the pasted report. If you change a name, it’s matched afresh."</p>
      </hgroup>
      for at, heading in headings key at {
        <label>
          {heading.shown}
          if report.row.cells[at].has('\n') {
            <textarea value={edit @cells[at]}></textarea>
          } else {
            <input value={edit @cells[at]}/>
          }
        </label>
      }
      if @problem is some(message) { <p class="alert danger" role="alert">{message}</p> }
      <footer>
        <button type="button" on.click={@report_id = none}>"Cancel"</button>
        <button class="primary">"Save the correction"</button>
      </footer>
    </form>
  </dialog.AlertDialog>
}
