// The screen with what comes out.
import widgets/tabs
import ../app { Frame }
import ../desk
import ./coded_reports { CodedReports }
import ./district_totals { DistrictTotals }
import ./learned_spellings { LearnedSpellings }
import ./stage { Stage }

table Output | label: Str {
  totals     | "Totals by district"
  reports    | "Coded reports"
  spellings  | "Learned spellings"
}

view Results(edit show: Output = :totals) at "/results" in Frame {
  <Stage
    title="Take the results"
    hint="Each report is coded down to the deepest level that’s certain."
  >
    view buttons() {
      if desk.open_count > 0 {
        <a class="button" href="/confirm">
          "{desk.open_count.with_noun("name", "names")} still to confirm"
        </a>
      }
    }
    <section class="card stack">
      <tabs.Tabs
        id="outputs"
        aria-label="Outputs"
        items={Output.all}
        selected={@show}
        on.select={@show = value}
      >
        view label(output) { {output.label} }
      </tabs.Tabs>
      <tabs.Panel id="outputs" class="stack">
        match @show {
          :totals => <DistrictTotals/>
          :reports => <CodedReports/>
          :spellings => <LearnedSpellings/>
        }
      </tabs.Panel>
    </section>
  </Stage>
}
