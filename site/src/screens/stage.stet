// What the screens after the first have in common: a heading, and the ledger of households.
import ../desk
import ../rules/totals { Tally }
import ./correction
import ./sheets
import ./warnings

// Its children are drawn only once the gazetteer and every sheet have been read.
pub view Stage(title: Str, hint: Str, buttons: view(), children: view()) {
  <title>"{title} · Place Name Matcher"</title>
  if desk.is_ready {
    <header class="screen-heading">
      <hgroup><h1>{title}</h1><p>{hint}</p></hgroup>
      buttons()
    </header>
    <Ledger/>
    children()
  } else if desk.refused.first() is some(first) {
    <div class="empty card refusal">
      <h1>"There are no figures yet"</h1>
      <p>"They would leave out some reports, since {warnings.refusal(desk.refused)}."</p>
      <a class="button primary" href="/" on.click={sheets.show(first.id)}>"See why"</a>
    </div>
  } else {
    <div class="empty card">
      <h1>"There’s nothing to match yet"</h1>
      <p>"This step needs a gazetteer and some reports."</p>
      <a class="button primary" href="/">"Paste the lists"</a>
    </div>
  }
}

// The reported total is added up from the reports themselves, and not from the four parts.
view Ledger() {
  <section class="ledger" aria-label="Households">
    <dl>
      <Figure kind="reported" label="households reported" households={desk.reported}/>
      <Figure kind="to-village" label="in a village" households={desk.tally.village}/>
      <Figure kind="to-district" label="district only" households={desk.tally.district}/>
      <Figure kind="to-province" label="province only" households={desk.tally.province}/>
      <Figure kind="unplaced" label="unplaced" households={desk.tally.unplaced}/>
    </dl>
    if desk.uncounted.first() is some(report) {
      <div class="row">
        <small>
          "Not in these totals: {desk.uncounted.size.with_noun("report", "reports")} with no count"
        </small>
        <button class="small" on.click={correction.open(report)}>"Enter a count"</button>
      </div>
    }
    <Bar tally={desk.tally} scale={desk.reported}/>
  </section>
}

view Figure(kind: Literal, label: Str, households: Int) {
  <div class={kind}>
    <dt class.depth={kind != "reported"}>{label}</dt><dd>{households.with_commas()}</dd>
  </div>
}

// `scale` is the number of households that would fill the bar.
pub view Bar(tally: Tally, scale: Int) {
  <div class="bar" aria-hidden="true">
    <span class="to-village" style.width="{share(tally.village, scale)}%"></span>
    <span class="to-district" style.width="{share(tally.district, scale)}%"></span>
    <span class="to-province" style.width="{share(tally.province, scale)}%"></span>
    <span class="unplaced" style.width="{share(tally.unplaced, scale)}%"></span>
  </div>
}

fn share(part: Int, whole: Int) -> F64 {
  if whole == 0 { 0.0 } else { 100.0 * F64(part) / F64(whole) }
}
