// The first screen, where the gazetteer and the reports come in.
import icons { Icon }
import uploads
import widgets/dialog
import ../app { Frame }
import ../desk
import ../rules/columns
import ../saved
import ./sheets { ReportsCard }
import ./source_box { ColumnPicker, SourceBox, SourceButtons }
import ./warnings

view Paste() at "/" in Frame {
  <title>"Place Name Matcher"</title>
  if saved.gazetteer.text.is_blank() and saved.reports.sheets.all(it => it.is_empty()) {
    <Welcome/>
  } else {
    <header class="screen-heading">
      <hgroup>
        <h1>"Paste your two lists"</h1>
        <p>"Copy each from a spreadsheet with its headings, or drop a CSV file on it."</p>
      </hgroup>
      <button class="ghost" on.click={start_over()}>"Start over"</button>
      <button on.click={start_new_day()}><Icon name={icons.sunrise}/>"New day"</button>
      if desk.is_ready {
        <a class="button primary" href="/tune">
          "Tune the spellings"<Icon name={icons.arrow_right}/>
        </a>
      }
    </header>
  }
  <div class="sources">
    <GazetteerCard/>
    <ReportsCard/>
  </div>
}

action start_new_day() {
  skip if running

  detail = "Every sheet will be emptied. Their names and column picks stay, and so do the gazetteer, equivalences and learned spellings."
  if await dialog.confirm("Start a new day?", detail: detail, accept: "Start the new day") {
    saved.start_new_day()
  }
}

action start_over() {
  skip if running

  detail = "Both lists, your equivalences and all of the learned spellings will be removed from this browser."
  if await dialog.confirm(
    "Start over?",
    detail: detail,
    accept: "Remove everything",
    is_destructive: true,
  ) {
    saved.start_over()
  }
}

view Welcome() {
  <section class="welcome">
    <div class="stack">
      <h1>"Every team spells it differently. It’s still one village."</h1>
      <p>
        "Tie the names in relief reports to the official place list, from the province down. "
        "Nothing is guessed, no household goes missing, and your data stays in this browser."
      </p>
      <div class="row">
        <button class="primary" on.click={saved.load_example()}>"Try it with an example"</button>
        <span class="muted">"or paste your own lists below"</span>
      </div>
    </div>
    <div class="converging" role="img" aria-label="Four spellings lead to one coded village">
      <ul>
        for written in ["Kala-i-Sourkh", "QALA SURKH", "Qalaye Sorkh", "Kalla Surkh village"] {
          <li>{written}</li>
        }
      </ul>
      <svg viewBox="0 0 80 160" preserveAspectRatio="none">
        for y in [20, 60, 100, 140] { <path d="M0 {y} C45 {y} 35 80 80 80"/> }
      </svg>
      <div class="official">
        <small>"Darwan › Markaz"</small>
        <strong>"Qala-ye Surkh"</strong>
        <span class="code">"XA0101004"</span>
      </div>
    </div>
  </section>
}

view GazetteerCard() {
  live reading = desk.gazetteer_reading

  <section class="card stack source source-gazetteer" aria-label="Gazetteer card">
    <header class="row">
      <hgroup><h2>"Gazetteer"</h2><p>"The official list, with a row for each village."</p></hgroup>
      <SourceButtons source={:gazetteer}/>
    </header>
    <uploads.DropZone on.files={source_box.open_file(:gazetteer, value)}>
      <SourceBox
        source={:gazetteer}
        label="Gazetteer"
        placeholder="Province,District,Village,Village code\nDarwan,Markaz,Qala-ye Surkh,XA0101004"
      />
    </uploads.DropZone>
    if @reading.problem is some(message) { <p class="alert danger" role="alert">{message}</p> }
    if @reading.content is some(list) {
      <p class="status success">
        "{list.count(:village).with_noun("village", "villages")} in "
        "{list.count(:district).with_noun("district", "districts")} and "
        {list.count(:province).with_noun("province", "provinces")}
      </p>
    }
    if not @reading.may_hide_rows.is_empty() {
      <p class="alert warning">{warnings.hidden_in(warnings.name_rows(@reading.may_hide_rows))}</p>
    }
    if @reading.layout is some(layout) {
      <ColumnPicker
        source={:gazetteer}
        wanted={columns.wanted(:gazetteer)}
        headings={@reading.headings}
        layout={layout}
      />
    }
  </section>
}
