// The card on Paste that lists the sheets of reports, and shows one of them.
import icons { Icon }
import uploads
import widgets/dialog
import widgets/tabs
import widgets/toasts
import ../desk
import ../rules/columns
import ../rules/day { ReadSheet }
import ../rules/reports { Report }
import ../rules/workbook { SentFile, SheetId }
import ../saved
import ./lapse_notice { LapseNotice }
import ./source_box { ColumnPicker, SourceBox, SourceButtons }
import ./warnings

var chosen: SheetId? = none

live shown = desk.today.sheets.first_where(it => @chosen == it.id) else desk.today.sheets[0]

pub fn show(id: SheetId) { @chosen = id }

action add_files(files: List<File>) {
  queue if running

  var sent = List<SentFile>(), unread = List<Text>()
  for file in files {
    name = Files.name(file)
    if await Files.read_text(file) is some(text) {
      sent.push(SentFile { name, text })
    } else {
      unread.push(name)
    }
  }

  if not unread.is_empty() {
    return toasts.show(
      "{unread.join(", ")} can’t be read, so no file was added. Save each as CSV UTF-8, or paste its cells.",
      kind: :error,
    )
  }

  if saved.add_files(sent).first() is some(id) { show(id) }
}

pub view ReportsCard() {
  <uploads.DropZone class="whole-card" on.files={add_files(value)}>
    <section class="card stack source source-reports" aria-label="Reports card">
      <header class="row">
        <hgroup><h2>"Reports"</h2><p>"A sheet for each team, spelled their own way."</p></hgroup>
        <div class="row">
          <button
            class="small"
            on.click={
              show(saved.add_sheet())
              Window.focus("reports-box")
            }
          >
            <Icon name={icons.plus}/>"Add a sheet"
          </button>
          <uploads.FileButton class="small" accept=".csv,.tsv,.txt" on.files={add_files(value)}>
            <Icon name={icons.files}/>"Add files"
          </uploads.FileButton>
        </div>
      </header>
      <tabs.Tabs
        id="sheets"
        class="sheets"
        aria-label="Sheets"
        is_vertical={true}
        items={desk.today.sheets.map(it => it.id)}
        selected={@shown.id}
        on.select={show(value)}
      >
        view label(id) {
          if desk.today.get(id) is some(sheet) { <SheetLabel sheet={sheet}/> }
        }
      </tabs.Tabs>
      if not desk.refused.is_empty() {
        <p class="status danger">"No total, since {warnings.refusal(desk.refused)}"</p>
      } else if desk.today.reports is some(all) {
        <p class="row grand-total">
          if desk.today.sheets.size > 1 { <b>"All sheets"</b> }
          <span class="status success">{figures(all)}</span>
        </p>
      }
      <LapseNotice/>
      <tabs.Panel id="sheets" class="stack sheet">
        <SheetPanel key={@shown.id} sheet={@shown}/>
      </tabs.Panel>
    </section>
  </uploads.DropZone>
}

fn figures(all: [Report]) -> Text {
  households = all.sum(it => it.households())
  "{all.size.with_noun("report", "reports")} of {households.with_noun("household", "households")}"
}

view SheetLabel(sheet: ReadSheet) {
  live warning_count = warnings.about(sheet.id).size

  <span class="summary">
    <bdi class="sheet-name">{sheet.name}</bdi>
    if sheet.is_refused() {
      <span class="badge danger">"Refused"</span>
    } else {
      <small>
        if sheet.has_text() { {figures(sheet.reports())} } else { "Empty" }
      </small>
    }
  </span>
  if @warning_count > 0 {
    <span class="warned" role="img" aria-label={@warning_count.with_noun("warning", "warnings")}>
      <Icon name={icons.triangle_alert}/>
    </span>
  }
}

view SheetPanel(sheet: ReadSheet) {
  var is_renaming = false
  live source = saved.Source.reports(sheet.id)
  live pointed_out = warnings.about(sheet.id)

  <header class="row">
    <h3 id="sheet-heading" tabindex="-1"><bdi>{sheet.name}</bdi></h3>
    <div class="row">
      <SourceButtons source={@source}/>
      <button class="small ghost" on.click={@is_renaming = true}>"Rename"</button>
      <button
        class="small ghost"
        disabled={desk.today.sheets.size == 1}
        on.click={
          saved.remove_sheet(sheet.id)
          Window.focus("sheet-heading")
        }
      >
        "Remove"
      </button>
    </div>
  </header>
  <SourceBox
    source={@source}
    label="Reports"
    placeholder="Team,Province,District,Village,Households\nClinic,Darvan,Markaz,Kala-i-Sourkh,120"
  />
  if sheet.reading.problem is some(message) {
    <p class="alert danger" role="alert">
      if desk.sheet_names.has(sheet.id) { "{sheet.name}: {message}" } else { {message} }
    </p>
  }
  for warning in @pointed_out { <p class="alert warning">{warning}</p> }
  if sheet.reading.layout is some(layout) {
    <ColumnPicker
      source={@source}
      wanted={columns.wanted(:reports)}
      headings={sheet.reading.headings}
      layout={layout}
    />
  }
  if @is_renaming {
    <RenameDialog id={sheet.id} name={sheet.name} on.close={@is_renaming = false}/>
  }
}

view RenameDialog(id: SheetId, name: Text, on.close) {
  var typed = name
  var problem: Text? = none

  fn save() {
    saved.rename_sheet(id, @typed) catch refusal {
      @problem = match refusal {
        :blank => "A sheet needs a name."
        :taken(other) => "There’s already a sheet named {other}."
      }

      return
    }

    on.close()
  }

  <dialog.AlertDialog aria-label="Rename a sheet" on.close={on.close()}>
    <form on.submit={save()}>
      <h2>"Rename " <bdi>{name}</bdi></h2>
      <label>"Name" <input value={edit @typed}/></label>
      if @problem is some(message) { <p class="alert danger" role="alert">{message}</p> }
      <footer>
        <button type="button" on.click={on.close()}>"Cancel"</button>
        <button class="primary">"Save the name"</button>
      </footer>
    </form>
  </dialog.AlertDialog>
}
