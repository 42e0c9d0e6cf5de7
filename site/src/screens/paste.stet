// The first screen, where the gazetteer and the reports come in.
import icons { Icon }
import uploads
import widgets/dialog
import widgets/toasts
import ../app { Frame }
import ../desk
import ../rules/columns { Column, Layout }
import ../rules/day { ReadSheet }
import ../rules/gazetteer_sheet
import ../rules/reports
import ../saved { Source }
import ./lapse_notice { LapseNotice }

// A browser takes seconds to lay out a text box that's much longer than this.
const max_editable_bytes = 200_000

view Paste() at "/" in Frame {
  <title>"Place Name Matcher"</title>
  if saved.gazetteer.text.is_blank() and saved.reports.sheets.all(it => it.is_empty()) {
    <Welcome/>
  } else {
    <header class="screen-heading">
      <hgroup>
        <h1>"Paste your two lists"</h1>
        <p>"Copy each from a spreadsheet with its headings, or drop a CSV file on it."</p>
      </hgroup>
      <button class="ghost" on.click={start_over()}>"Start over"</button>
      <button on.click={start_new_day()}><Icon name={icons.sunrise}/>"New day"</button>
      if desk.is_ready {
        <a class="button primary" href="/tune">
          "Tune the spellings"<Icon name={icons.arrow_right}/>
        </a>
      }
    </header>
  }
  <div class="sources">
    <GazetteerCard/>
    <ReportsCard sheet={desk.today.sheets[0]}/>
  </div>
}

action start_new_day() {
  skip if running

  detail =
    "Today’s reports will be cleared. The gazetteer, equivalences and learned spellings stay."
  if await dialog.confirm("Start a new day?", detail: detail, accept: "Start the new day") {
    saved.start_new_day()
  }
}

action start_over() {
  skip if running

  detail = "Both lists, your equivalences and all of the learned spellings will be removed from this browser."
  if await dialog.confirm(
    "Start over?",
    detail: detail,
    accept: "Remove everything",
    is_destructive: true,
  ) {
    saved.start_over()
  }
}

view Welcome() {
  <section class="welcome">
    <div class="stack">
      <h1>"Every team spells it differently. It’s still one village."</h1>
      <p>
        "Tie the names in relief reports to the official place list, from the province down. "
        "Nothing is guessed, no household goes missing, and your data stays in this browser."
      </p>
      <div class="row">
        <button class="primary" on.click={saved.load_example()}>"Try it with an example"</button>
        <span class="muted">"or paste your own lists below"</span>
      </div>
    </div>
    <div class="converging" role="img" aria-label="Four spellings lead to one coded village">
      <ul>
        for written in ["Kala-i-Sourkh", "QALA SURKH", "Qalaye Sorkh", "Kalla Surkh village"] {
          <li>{written}</li>
        }
      </ul>
      <svg viewBox="0 0 80 160" preserveAspectRatio="none">
        for y in [20, 60, 100, 140] { <path d="M0 {y} C45 {y} 35 80 80 80"/> }
      </svg>
      <div class="official">
        <small>"Darwan › Markaz"</small>
        <strong>"Qala-ye Surkh"</strong>
        <span class="code">"XA0101004"</span>
      </div>
    </div>
  </section>
}

view GazetteerCard() {
  live reading = desk.gazetteer_reading

  <SourceCard
    source={:gazetteer}
    title="Gazetteer"
    hint="The official list, with a row for each village."
    placeholder="Province,District,Village,Village code\nDarwan,Markaz,Qala-ye Surkh,XA0101004"
    problem={@reading.problem}
  >
    if @reading.content is some(list) {
      <p class="status success">
        "{list.count(:village).with_noun("village", "villages")} in "
        "{list.count(:district).with_noun("district", "districts")} and "
        {list.count(:province).with_noun("province", "provinces")}
      </p>
    }
    <QuoteWarning rows={@reading.may_hide_rows}/>
    if @reading.layout is some(layout) {
      <ColumnPicker
        source={:gazetteer}
        wanted={gazetteer_sheet.wanted}
        headings={@reading.headings}
        layout={layout}
      />
    }
  </SourceCard>
}

view ReportsCard(sheet: ReadSheet) {
  live reading = sheet.reading
  live likely_sums = reports.likely_sums(sheet.reports())
  live total_rows = @reading.content?.total_rows else []

  <SourceCard
    source={:reports(sheet.id)}
    title="Reports"
    hint="What the teams sent, spelled their own way."
    placeholder="Team,Province,District,Village,Households\nClinic,Darvan,Markaz,Kala-i-Sourkh,120"
    problem={@reading.problem}
  >
    if @reading.content is some(batch) {
      <p class="status success">
        "{batch.reports.size.with_noun("report", "reports")} of "
        {desk.reported.with_noun("household", "households")}
      </p>
    }
    <LapseNotice/>
    <QuoteWarning rows={@reading.may_hide_rows}/>
    if @reading.layout is some(layout) {
      <ColumnPicker
        source={:reports(sheet.id)}
        wanted={reports.wanted}
        headings={@reading.headings}
        layout={layout}
      />
    }
    if @reading.layout is some(layout) and layout.position(:district) is none {
      <p class="alert warning">"Without a district column, namesakes are harder to tell apart."</p>
    }
    if not desk.uncounted.is_empty() {
      <p class="alert warning">
        "In {name_rows(desk.uncounted.map(it => it.row.number))}, the households aren’t a whole "
        "number, so they’re in no total until that’s corrected."
      </p>
    }
    if not @total_rows.is_empty() {
      <p class="alert warning">"Left out as the sheet’s own totals: {name_rows(@total_rows)}."</p>
    }
    if not @likely_sums.is_empty() {
      <p class="alert warning">
        "In {name_rows(@likely_sums)}, the households equal the sum of the rows above. "
        "Remove any total that the sheet added up, or they’re counted twice."
      </p>
    }
  </SourceCard>
}

view QuoteWarning(rows: [Size]) {
  if not rows.is_empty() {
    <p class="alert warning">
      "Other rows may be hidden in {name_rows(rows)}, where a quoted cell has a line break and "
      "enough separators for a whole row. Check the quotes (\") there."
    </p>
  }
}

fn name_rows(numbers: [Size]) -> Text {
  named = numbers[..min(numbers.size, 8)].map(number => "{number}")
  more = if named.size < numbers.size { " and {numbers.size - named.size} more" } else { "" }
  "{if numbers.size == 1 { "row" } else { "rows" }} {named.join(", ")}{more}"
}

action open_file(source: Source, files: List<File>) {
  queue if running

  if files.size > 1 {
    return toasts.show(
      "Only one file can be opened here. Put their rows in one sheet first.",
      kind: :error,
    )
  }

  file = files.first() else return
  if await Files.read_text(file) is some(text) {
    saved.set_text(source, text)
  } else {
    toasts.show("That file can’t be read. Save it as CSV UTF-8, or paste its cells.", kind: :error)
  }
}

table noun(source: Source) -> Literal {
  :gazetteer  => "gazetteer"
  :reports(_) => "reports"
}

view SourceCard(
  source: Source,
  title: Str,
  hint: Str,
  placeholder: Str,
  problem: Text?,
  children: view(),
) {
  live text = saved.pasted(source).text

  <section class="card stack source source-{noun(source)}" aria-label="{title} card">
    <header class="row">
      <hgroup><h2>{title}</h2><p>{hint}</p></hgroup>
      <uploads.FileButton
        class="small end"
        aria-label="Open a {noun(source)} file"
        accept=".csv,.tsv,.txt"
        multiple={false}
        on.files={open_file(source, value)}
      >
        <Icon name={icons.folder_open}/>"Open"
      </uploads.FileButton>
      <button
        class="small ghost"
        aria-label="Clear the {noun(source)}"
        disabled={@text.is_empty()}
        on.click={saved.set_text(source, "")}
      >
        "Clear"
      </button>
    </header>
    <uploads.DropZone on.files={open_file(source, value)}>
      if @text.size > max_editable_bytes {
        <pre>{@text.first_bytes(1000)}</pre>
        <small class="muted">"This is too long to edit here. Clear it to paste another."</small>
      } else {
        <textarea
          aria-label={title}
          placeholder={placeholder}
          wrap="off"
          spellcheck="false"
          value={@text}
          on.input={saved.set_text(source, value, is_typed: true)}
          on.blur={saved.stop_typing()}
        ></textarea>
      }
    </uploads.DropZone>
    if problem is some(message) { <p class="alert danger" role="alert">{message}</p> }
    children()
  </section>
}

view ColumnPicker(source: Source, wanted: [Column], headings: [Text], layout: Layout) {
  <fieldset class="column-picker">
    <legend>"Which column is which"</legend>
    for column in wanted {
      chosen: Text = if layout.position(column) is some(at) { headings[at] } else { "" }
      <label>
        {column.label}
        <select
          aria-label="{column.label} column of the {noun(source)}"
          value={chosen}
          on.change={saved.pick_column(source, headings, column, value)}
        >
          <option value="">"(none)"</option>
          for heading in headings { <option value={heading}>{heading}</option> }
        </select>
      </label>
    }
  </fieldset>
}
