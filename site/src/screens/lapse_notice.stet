// The notice on Paste about answers for single rows that no longer apply.
import ../desk
import ../rules/lapses { Lapse }
import ../rules/spelling
import ../saved

const max_listed = 8

pub view LapseNotice() {
  if not desk.lapsed.is_empty() {
    <div class="alert warning lapses" role="status">
      <div class="stack">
        <p>{explain(desk.lapsed)}</p>
        <ul>
          for lapse in desk.lapsed[..min(desk.lapsed.size, max_listed)] {
            <li><bdi>{lapse.written}</bdi> ", {describe_answer(lapse)}{in_sheet(lapse)}"</li>
          }
          if desk.lapsed.size > max_listed {
            <li>"and {(desk.lapsed.size - max_listed).with_commas()} more"</li>
          }
        </ul>
        <div class="row">
          <button class="small" on.click={saved.forget(desk.lapsed.map(it => it.topic))}>
            "Dismiss"
          </button>
          <small>"That forgets these answers for single rows."</small>
        </div>
      </div>
    </div>
  }
}

fn explain(all: [Lapse]) -> Text {
  cause = if all.any(it => it.has_row) {
    "the reports, their columns or the gazetteer changed"
  } else if all.size == 1 {
    "its row was changed or removed"
  } else {
    "their rows were changed or removed"
  }

  "{all.size.with_noun("answer no longer applies", "answers no longer apply")}, because {cause}."
}

fn describe_answer(lapse: Lapse) -> Text {
  :place(picked) = lapse.answer else return "can’t tell"
  if picked.name is some(name) and spelling.plain(name) != lapse.topic.spelling {
    "{picked.text} ({name})"
  } else {
    picked.text
  }
}

fn in_sheet(lapse: Lapse) -> Text {
  if not desk.today.has_several() { return "" }
  if desk.sheet_names.get(lapse.sheet) is some(name) { return ", in {name}" }

  // The name is missing if the browser saved the answer, but had no room for its sheet.
  name = saved.reports.removed_name(lapse.sheet) else return ", in a sheet that has gone"
  ", in {name} (removed)"
}
