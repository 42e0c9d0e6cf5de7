// Everything that's worked out from what's saved. None of it is stored, so it can't go stale.
import ./rules/answers { Answers }
import ./rules/columns { Column, Layout }
import ./rules/gazetteer { Gazetteer }
import ./rules/gazetteer_sheet
import ./rules/reports { Batch }
import ./rules/sheet { Sheet, Unreadable }
import ./rules/index { Index }
import ./rules/lapses
import ./rules/matcher
import ./rules/questions
import ./rules/spelling { Speller }
import ./rules/totals
import ./rules/tuning
import ./saved { Pasted }

// How far the reading of some pasted text got. It has its headings even if a row was refused, so
// that the person can pick other columns.
pub data Reading<T> {
  headings: List<Text> = [],
  may_hide_rows: List<Size> = [],
  layout: Layout? = none,
  content: T? = none,
  problem: Text? = none,
}

fn read<T: Owned>(
  pasted: Pasted,
  wanted: [Column],
  read_rows: fn(Sheet, Layout) -> T fails Unreadable,
) -> Reading<T> {
  if pasted.text.is_blank() { return Reading {} }
  source = Sheet.read(pasted.text) catch problem { return Reading { problem: problem.message } }
  layout = Layout(source.headings, wanted, pasted.picked_among(source.headings))
  split = Reading<T> { headings: source.headings, may_hide_rows: source.may_hide_rows, layout }
  content = read_rows(source, layout) catch problem {
    return Reading { ..split, problem: problem.message }
  }

  Reading { ..split, content }
}

pub live gazetteer_reading = read(saved.gazetteer, gazetteer_sheet.wanted, gazetteer_sheet.read)
pub live reports_reading = read(saved.reports, reports.wanted, reports.read)

pub live is_ready = @gazetteer_reading.content is not none and @reports_reading.content is not none
pub live list = @gazetteer_reading.content else Gazetteer()
pub live batch = @reports_reading.content else Batch {}
pub live reported = @batch.reports.sum(report => report.households())
pub live uncounted = @batch.reports.filter(report => report.count is none)

pub live in_use = tuning.turned_on(saved.settings)
pub live names = Index(@list, Speller(@in_use))

pub live placed = if @is_ready {
  matcher.place_all(@names, saved.given, @batch.reports)
} else {
  []
}

// With no gazetteer no answer applies, so just those whose rows have gone are listed.
pub live lapsed = if @reports_reading.content is not none {
  watched = if @is_ready { saved.watched } else { Answers() }
  lapses.find(saved.given, watched, saved.reports.text, @placed)
} else {
  []
}

pub live tally = totals.tally(@list, @placed)
pub live all_questions = questions.gather(@placed)
pub live open_count = @all_questions.count(question => question.is_open())
