// The parts of Paste that the gazetteer and each sheet of reports have in common.
import icons { Icon }
import uploads
import widgets/toasts
import ../rules/columns { Column, Layout, no_column }
import ../rules/headings { Heading }
import ../saved { Source }

// A browser takes seconds to lay out a text box that's much longer than this.
const max_editable_bytes = 200_000

table noun(source: Source) -> Literal {
  :gazetteer  => "gazetteer"
  :reports(_) => "reports"
}

pub action open_file(source: Source, files: List<File>) {
  queue if running

  if files.size > 1 {
    return toasts.show(
      "Only one file can be opened here. Put their rows in one sheet first.",
      kind: :error,
    )
  }

  file = files.first() else return
  if await Files.read_text(file) is some(text) {
    saved.set_text(source, text)
  } else {
    toasts.show("That file can’t be read. Save it as CSV UTF-8, or paste its cells.", kind: :error)
  }
}

pub view SourceButtons(source: Source) {
  <uploads.FileButton
    class="small end"
    aria-label="Open a {noun(source)} file"
    accept=".csv,.tsv,.txt"
    multiple={false}
    on.files={open_file(source, value)}
  >
    <Icon name={icons.folder_open}/>"Open"
  </uploads.FileButton>
  <button
    class="small ghost"
    aria-label="Clear the {noun(source)}"
    disabled={saved.pasted(source).text.is_empty()}
    on.click={saved.set_text(source, "")}
  >
    "Clear"
  </button>
}

pub view SourceBox(source: Source, label: Str, placeholder: Str) {
  live text = saved.pasted(source).text

  if @text.size > max_editable_bytes {
    <pre>{@text.first_bytes(1000)}</pre>
    <small class="muted">"This is too long to edit here. Clear it to paste another."</small>
  } else {
    <textarea
      id="{noun(source)}-box"
      aria-label={label}
      placeholder={placeholder}
      wrap="off"
      spellcheck="false"
      value={@text}
      on.input={saved.set_text(source, value, is_typed: true)}
      on.blur={saved.stop_typing()}
    ></textarea>
  }
}

pub view ColumnPicker(source: Source, wanted: [Column], headings: [Heading], layout: Layout) {
  <fieldset class="column-picker">
    <legend>"Which column is which"</legend>
    for column in wanted {
      gone = layout.gone.get(column)
      chosen: Text = if layout.position(column) is some(at) {
        headings[at].saved
      } else {
        gone else no_column
      }
      <label>
        {column.title}
        <select
          aria-label="{column.title} column of the {noun(source)}"
          value={chosen}
          on.change={saved.pick_column(source, column, value)}
        >
          if gone is some(pick) {
            <option value={pick} disabled>"{pick} (gone)"</option>
          }
          <option value={no_column}>"(none)"</option>
          for heading in headings key heading.shown {
            <option value={heading.saved}>{heading.shown}</option>
          }
        </select>
      </label>
    }
  </fieldset>
}
