// Everything that's kept in the browser, and the only functions that change it.
import storage
import extra/undo
import ./desk
import ./example/example
import ./rules/answers { Answer, Answers, Topic, Watched }
import ./rules/carrying
import ./rules/columns { Column, Layout }
import ./rules/following { Changes }
import ./rules/lapses
import ./rules/learned
import ./rules/reading { Pasted }
import ./rules/reports { Report, read_report }
import ./rules/sheet { Row, Sheet, Unreadable }
import ./rules/spelling { Equivalence }
import ./rules/tuning { Setting }
import ./rules/workbook { BadName, SentFile, SheetId, Workbook }

pub type Source = gazetteer | reports(SheetId)

// Each part has its own slot, so that an answer doesn't save or read the whole gazetteer again.
// Another tab's change ends the history, or Undo here would erase the work that was done there.
live gazetteer_slot = storage.slot("gazetteer", Pasted {}, on.outside_change: end_history())
live reports_slot = storage.slot("reports", Workbook(), on.outside_change: end_history())
live settings_slot = storage.slot("settings", tuning.usual(), on.outside_change: end_history())

live answers_slot =
  storage.slot("answers", Answers(), area: :unsent, on.outside_change: end_history())

// Only this slot's topics count. It keeps the form of answers, which every earlier page has saved
// and can read, so `store` fills in a "can't tell" for each.
live watched_slot =
  storage.slot("watched", Answers(), area: :unsent, on.outside_change: end_history())

pub live gazetteer = @gazetteer_slot.value
pub live reports = @reports_slot.value
pub live settings = @settings_slot.value
pub live given = @answers_slot.value
pub live watched: Watched = Set.of(@watched_slot.value.keys())

pub fn pasted(source: Source) -> Pasted {
  match source {
    :gazetteer => @gazetteer
    :reports(id) => @reports.get(id)?.pasted else Pasted {}
  }
}

data Snapshot {
  gazetteer: Pasted = Pasted {},
  reports: Workbook = Workbook(),
  settings: List<Setting> = tuning.usual(),
  given: Answers = Map(),
  watched: Watched = Set(),
}

var history = undo.History<Snapshot>.new(100)

// The box that the last change was typed in. More typing there joins the same step of the history.
var typing_in: Source? = none

pub live can_undo = @history.can_undo()
pub live can_redo = @history.can_redo()

fn snapshot() -> Snapshot {
  Snapshot {
    gazetteer: @gazetteer,
    reports: @reports,
    settings: @settings,
    given: @given,
    watched: @watched,
  }
}

fn store(wanted: Snapshot) {
  if wanted.gazetteer != @gazetteer { @gazetteer_slot.set(wanted.gazetteer) }
  if wanted.reports != @reports { @reports_slot.set(wanted.reports) }
  if wanted.settings != @settings { @settings_slot.set(wanted.settings) }
  if wanted.given != @given { @answers_slot.set(wanted.given) }
  if wanted.watched != @watched {
    @watched_slot.set(Map.of(wanted.watched.keys(), topic => (topic, Answer.cannot_tell)))
  }

  stop_typing()
}

// Every change goes through here, and so can be undone. `is_edit` is for one that's made to a list
// on Paste.
fn change(make_change: fn(edit Snapshot), is_edit: Bool = false, joins_last_step: Bool = false) {
  before = Snapshot { ..snapshot(), watched: lapses.watch(@given, @watched, desk.placed, is_edit) }
  var changed = copy before
  make_change(edit changed)
  if changed == before { return stop_typing() }
  if not joins_last_step { @history.record(snapshot()) }
  store(changed)
  settle_waiting_answers()
}

// Any change may settle the name that an answer is waiting for. That's part of the same step.
fn settle_waiting_answers() {
  if not @given.any((topic, _) => topic.is_waiting) or not desk.is_ready { return }
  var settled = copy @given
  carrying.settle(edit settled, desk.names, desk.reports)
  if settled != @given { @answers_slot.set(settled) }
}

pub fn undo_last() {
  var restored = snapshot()
  @history.undo(edit restored)
  store(restored)
}

pub fn redo_last() {
  var restored = snapshot()
  @history.redo(edit restored)
  store(restored)
}

fn end_history() {
  @history.clear()
  stop_typing()
}

fn Snapshot.set_pasted(edit self, source: Source, take value: Pasted) {
  match source {
    :gazetteer => @gazetteer = value
    :reports(id) => {
      if @reports.get(id) is some(before) and @given.any((topic, _) => topic.report is not none) {
        @follow(following.after_edit(id, before.pasted.text, value.text))
      }

      @reports.set_pasted(id, value)
    }
  }
}

fn Snapshot.follow(edit self, changes: Changes) {
  @given = following.follow(@given, changes)
  @watched = following.follow_watched(@watched, changes)
}

pub fn set_text(source: Source, text: Str, is_typed: Bool = false) {
  changed = Pasted { ..pasted(source), text }
  change(
    it => it.set_pasted(source, changed),
    is_edit: true,
    joins_last_step: is_typed and @typing_in == source,
  )
  if is_typed { @typing_in = source }
}

// A correction is refused if the sheet couldn't be read after it.
pub fn correct_report(report: Report, layout: Layout, cells: List<Text>) fails Unreadable {
  (id, row) = (report.sheet, Row { ..report.row, cells })
  before = pasted(:reports(id))
  text = sheet.with_row(before.text, row)
  _ = Sheet.read(text)
  change(it => {
    carrying.carry(edit it.given, desk.names, report, read_report(id, report.id, row, layout))
    it.follow(following.after_correction(id, before.text, text))
    it.reports.set_pasted(id, Pasted { ..before, text })
  })
}

pub fn stop_typing() { @typing_in = none }

pub fn pick_column(source: Source, column: Column, pick: Str) {
  var changed = pasted(source)
  changed.picked[column] = pick
  change(it => it.set_pasted(source, changed), is_edit: true)
}

pub fn add_sheet() -> SheetId {
  var book = copy @reports
  id = book.add()
  change(it => it.reports = copy book)
  id
}

pub fn add_files(files: [SentFile]) -> List<SheetId> {
  var book = copy @reports
  ids = book.add_files(files)
  change(it => it.reports = copy book, is_edit: true)
  ids
}

pub fn rename_sheet(id: SheetId, name: Str) fails BadName {
  var book = copy @reports
  book.rename(id, name)
  change(it => it.reports = copy book)
}

pub fn remove_sheet(id: SheetId) { change(it => it.reports.remove(id), is_edit: true) }

pub fn load_example() {
  change(it => {
    it.gazetteer = Pasted { text: example.gazetteer }
    it.reports.set_pasted(it.reports.sheets[0].id, Pasted { text: example.reports })
  })
}

pub fn start_over() { change(it => it = Snapshot {}) }

pub fn set_answers(take answered: Answers) { change(it => it.given = answered) }

pub fn forget(topics: [Topic]) {
  unwanted = Set.of(topics)
  change(it => it.given.retain((topic, _) => not unwanted.has(topic)))
}

pub fn turn(equivalence: Equivalence, is_on: Bool) {
  change(it => tuning.turn(edit it.settings, equivalence, is_on))
}

pub fn remove_equivalence(equivalence: Equivalence) {
  change(it => it.settings.retain(setting => setting.equivalence != equivalence))
}

pub fn set_ignored_words(typed: [Text]) {
  change(it => tuning.set_ignored_words(edit it.settings, typed))
}

pub fn start_new_day() {
  change(it => {
    it.reports.start_new_day()
    it.given = learned.keep_for_new_day(it.given)
    it.watched = Watched()
  })
}
