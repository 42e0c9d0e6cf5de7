// Everything that's worked out from what's saved. None of it is stored, so it can't go stale.
import ./rules/answers { Watched }
import ./rules/day
import ./rules/gazetteer { Gazetteer }
import ./rules/gazetteer_sheet
import ./rules/reading { read }
import ./rules/index { Index }
import ./rules/lapses
import ./rules/matcher
import ./rules/questions
import ./rules/repeats
import ./rules/spelling { Speller }
import ./rules/totals
import ./rules/tuning
import ./saved

pub live gazetteer_reading = read(saved.gazetteer, :gazetteer, gazetteer_sheet.read)

pub live today = day.read(saved.reports)
pub live refused = @today.sheets.filter(it => it.is_refused())
pub live repeated = repeats.find(@today.sheets)

// The names to give beside rows. There are none until two sheets have text.
pub live sheet_names = if @today.has_several() {
  Map.of(@today.sheets, it => (it.id, it.name))
} else {
  Map()
}

pub live is_ready = @gazetteer_reading.content is not none and @today.reports is not none
pub live list = @gazetteer_reading.content else Gazetteer()
pub live reports = @today.reports else []
pub live reported = @reports.sum(report => report.households())
pub live uncounted = @reports.filter(report => report.count is none)

pub live in_use = tuning.turned_on(saved.settings)
pub live names = Index(@list, Speller(@in_use))

pub live placed = if @is_ready { matcher.place_all(@names, saved.given, @reports) } else { [] }

// With no gazetteer no answer applies, so just those whose rows have gone are listed.
pub live lapsed = if @today.reports is not none {
  watched = if @is_ready { saved.watched } else { Watched() }
  lapses.find(saved.given, watched, saved.reports, @placed)
} else {
  []
}

pub live tally = totals.tally(@list, @placed)
pub live all_questions = questions.gather(@placed)
pub live open_count = @all_questions.count(question => question.is_open())
