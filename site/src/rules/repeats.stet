// Teams resend their files, so a report may be there twice. It's only pointed out, since two teams
// may really have found the same.
import ./day { ReadSheet }
import ./reports { Report }

type Written = (Text, Text, Text, Text)

fn as_written(report: Report) -> Written {
  (report.province, report.district, report.village, report.written_count)
}

// Returns, for each sheet, the numbers of its rows that repeat a report of an earlier sheet.
pub fn find(sheets: [ReadSheet]) -> List<List<Size>> {
  claim result.size == sheets.size
  claim every at in 0..sheets.size { result[at] == repeated_in(sheets, at) }

  var found = List<List<Size>>(), seen = Set<Written>()
  for done, sheet in sheets {
    invariant found.size == done and every at in 0..done { found[at] == repeated_in(sheets, at) }
    invariant every report: Report {
      seen.has(as_written(report)) == is_in(sheets[..done], report)
    }

    found.push(sheet.reports().filter(it => seen.has(as_written(it))).map(it => it.row.number))
    for report in sheet.reports() { seen.add(as_written(report)) }
  }

  found
}

spec fn repeated_in(sheets: [ReadSheet], at: Int) -> [Size] {
  sheets[at].reports().filter(it => is_in(sheets[..at], it)).map(it => it.row.number)
}

spec fn is_in(sheets: [ReadSheet], report: Report) -> Bool {
  any sheet in sheets {
    any other in sheet.reports() {
      other.province == report.province
        and other.district == report.district
        and other.village == report.village
        and other.written_count == report.written_count
    }
  }
}
