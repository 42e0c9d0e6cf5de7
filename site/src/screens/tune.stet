// The screen where equivalences are tuned, beside the matches that they make.
import fields
import icons { Icon }
import extra/data_table
import ../app { Frame }
import ../desk
import ../review
import ../rules/effects { Join }
import ../saved
import ./equivalences { Equivalences }
import ./names { Compared, path }
import ./stage { Stage }

view Tune() at "/tune" in Frame {
  live joins = effects.find_joins(desk.names, saved.given, desk.in_use, desk.all_questions)

  <Stage
    title="Tune the spellings"
    hint="A name is matched without asking only when just one place in its area fits."
  >
    view buttons() {
      <a class="button primary" href="/confirm">
        "Confirm the rest"<Icon name={icons.arrow_right}/>
      </a>
    }
    <div class="two-panels">
      <Equivalences joins={@joins}/>
      <div class="stack">
        <Suggestions/>
        <Blurred/>
        <JoinTable joins={@joins}/>
      </div>
    </div>
  </Stage>
}

view Suggestions() {
  live found = effects.suggest(desk.names, desk.in_use, desk.all_questions)

  for suggestion in @found[..min(@found.size, 2)] key suggestion.equivalence {
    label = suggestion.equivalence.label()
    pairs = suggestion.pairs.map(it => "{it.written} → {desk.list.places[it.place].name}")
    <div class="suggestion">
      <Icon name={icons.lightbulb}/>
      <p><strong>{label}</strong> " would join {pairs.join(", ")}"</p>
      <button class="small" on.click={saved.turn(suggestion.equivalence, true)}>
        "Use {label}"
      </button>
    </div>
  }
}

view Blurred() {
  live found = effects.find_blurred(desk.names)

  (first, second) = @found.first() else return

  <p class="alert warning">
    <span>
      "{desk.list.places[first].name} and {desk.list.places[second].name}"
      if desk.list.places[first].parent is some(area) { " in {path(area)}" }
      " now look the same"
      if @found.size > 1 {
        ", as do {(@found.size - 1).with_noun("other pair", "other pairs")}"
      }
      ". Each report of them will need an answer."
    </span>
  </p>
}

// `position` is the join's place in the list.
pub data JoinRow { position: Size, written: Text, official: Text, needs: Text, households: Int }
pub JoinRow is fields.Fields

view JoinTable(joins: List<Join>) {
  live columns = [
    data_table.column("written", "As written"),
    data_table.column("official", "Official name"),
    data_table.column("needs", "Thanks to", cell_class: "wrap"),
    data_table.column("households", "Households"),
    data_table.actions_column("Review", width: 88),
  ]
  live rows = List.filled_by(joins.size, position => JoinRow {
    position,
    written: joins[position].question.written(),
    official: desk.list.places[joins[position].place].name,
    needs: joins[position].needs.map(it => it.label()).join(", "),
    households: joins[position].question.households(),
  })

  live table = data_table.table(@rows, row => "{row.position}", @columns)

  <section class="card stack" aria-label="Matched by equivalence">
    <h2>"{joins.size.with_noun("name", "names")} matched by equivalence"</h2>
    <data_table.Table table={@table} label="Matches" empty="No match rests on an equivalence.">
      view cell(row, field) {
        match field {
          "written" => <Compared name={row.written} other={row.official}/>
          "households" => "{row.households.with_commas()}"
          "actions" => <button
            class="link"
            aria-label="Review {row.written}"
            on.click={review.go_to(joins[row.position].question.step.topic)}
          >
            "Review"
          </button>
          else => "{@table.cell_text(row, field)}"
        }
      }
    </data_table.Table>
    <data_table.Footer table={@table}/>
  </section>
}
