import fields
import icons { Icon }
import json
import uploads
import extra/data_table { DataTable }
import widgets/toasts
import ../desk
import ../rules/learned
import ../saved
import ./names { path }
import ./take_away { TakeAway }

// `id` is the row's key. With its position as that, a double click would forget the next row too.
pub data LessonRow {
  id: Text,
  position: Size,
  spelling: Text,
  official: Text,
  code: Text,
  level: Text,
  within: Text,
}

pub LessonRow is fields.Fields

pub view LearnedSpellings() {
  live lessons = learned.lessons(desk.list, saved.given)
  live rows = List.filled_by(@lessons.size, position => lesson_row(position, @lessons[position]))
  live columns = [
    data_table.column("spelling", "Spelling"),
    data_table.column("official", "Means"),
    data_table.column("code", "Code"),
    data_table.column("level", "Level"),
    data_table.column("within", "Holds in"),
    data_table.actions_column("Forget", width: 88),
  ]
  live table = data_table.table(@rows, row => row.id, @columns)

  <p class="muted">
    "This browser remembers these for tomorrow. Download them to share with a colleague."
  </p>
  <DataTable
    table={@table}
    label="Spellings"
    empty="Each spelling that you confirm will be listed here."
  >
    view buttons() {
      <uploads.FileButton accept=".csv,.tsv,.txt" on.files={for file in value { add_list(file) }}>
        <Icon name={icons.folder_open}/>"Add a list"
      </uploads.FileButton>
      <TakeAway
        on.send={take_away.send(
          value,
          "learned-spellings.csv",
          learned.to_grid(desk.list, @lessons),
        )}
      />
    }
    view cell(row, field) {
      match field {
        "code" => <span class="code">{row.code}</span>
        "actions" => <button
          class="link"
          aria-label="Forget {row.spelling}"
          on.click={saved.forget([@lessons[row.position].topic])}
        >
          "Forget"
        </button>
        else => "{@table.cell_text(row, field)}"
      }
    }
  </DataTable>
}

fn lesson_row(position: Size, lesson: learned.Lesson) -> LessonRow {
  place = desk.list.places[lesson.place]
  LessonRow {
    id: json.encode(lesson.topic),
    position,
    spelling: lesson.topic.spelling,
    official: place.name,
    code: place.code.text,
    level: place.code.level.title,
    within: if lesson.area is none { "The whole country" } else { path(lesson.area) },
  }
}

action add_list(file: File) {
  queue if running

  text = await Files.read_text(file)
    else return toasts.show("That file can’t be read as text.", kind: :error)
  var given = copy saved.given
  merged = learned.merge(edit given, desk.list, text) catch problem {
    return toasts.show(problem.message, kind: :error)
  }

  saved.set_answers(given)

  var message = "Added {merged.added.with_noun("spelling", "spellings")}."
  if merged.unfit > 0 { message.add(" {merged.unfit} didn’t fit this gazetteer.") }
  if merged.conflicting > 0 {
    message.add(" {merged.conflicting} disagreed with your answers, which stand.")
  }

  toasts.show(
    message,
    kind: if merged.unfit + merged.conflicting > 0 { :warning } else { :success },
  )
}
