// A summary, laid out to be printed. It's drawn from nothing else, so a kept one looks as it did.
import icons { Icon }
import ../../src/summary { Summary }
import ./breakdown { Breakdowns }
import ./comparison { Comparison }
import ./night_chart { NightChart }
import ./quiet_terms { QuietTerms }
import ./spreadsheet
import ./words

// Its children go under the heading.
pub view SummarySheet(report: Summary, is_withdrawn: Bool = false, children: view()) {
  <header>
    <hgroup>
      <h1>"Noise from {report.venue else "the venue"}"</h1>
      <p>
        "As logged on {report.street else "the street"}, {words.period(report.first, report.last)}"
      </p>
    </hgroup>
    <button class="screen-only" on.click={spreadsheet.download(report, is_withdrawn)}>
      <Icon name={icons.download}/>"Spreadsheet"
    </button>
    <button class="primary screen-only" on.click={Window.print()}>
      <Icon name={icons.printer}/>"Print"
    </button>
  </header>
  children()
  <Figures report={report}/>
  if report.nights.is_empty() {
    <p class="empty">"No quiet-hour minutes were confirmed on these nights."</p>
  } else {
    <Breakdowns report={report}/>
    <section>
      <h2>"The nights in question"</h2>
      <NightChart shown={report.nights} shows_prompt/>
    </section>
  }
  <QuietTerms terms={report.quiet_hours}/>
  <section class="method">
    <h2>"How this was counted"</h2>
    <p class="muted">
      "Each household keeps its own diary. A minute is counted only if it fell in the agreed quiet hours, and at least two different households reported it. A household counts once, however many of its members reported. A night runs from noon to noon, and is named for its evening."
    </p>
    <p class="muted">
      "An entry is prompt if it was saved before the next night ended: for Friday night, before noon on Sunday. So is one that was timed as it happened. A correction that changes its night or adds minutes is judged by when that was saved. Other entries are late, and still count in the total. Prompt minutes are those that would be counted if only prompt entries existed."
    </p>
    if report.earlier is not none {
      <p class="muted">
        "The earlier nights are this summary's own, moved back by the fewest whole weeks that leave no night in both, so there are as many, on the same days of the week."
      </p>
    }
  </section>
}

view Figures(report: Summary) {
  <p class="headline">
    <strong>{words.length(report.total)}</strong>
    <span>
      "of noise in the agreed quiet hours, confirmed minute by minute by at least two households"
    </span>
    <span class="prompt">
      <b>{words.length(report.prompt)}</b>" prompt, that is, logged at the time"
    </span>
  </p>
  if report.has_unmarked_entries {
    <p class="alert unmarked">
      "Some entries for these nights are from before the time of saving was recorded. They count in the total, but not toward the prompt minutes."
    </p>
  }
  if report.earlier is some(earlier) { <Comparison total={report.total} earlier={earlier}/> }
  <dl class="stats">
    <div>
      <dt>"Nights disturbed"</dt>
      <dd>"{report.nights.size}"</dd>
      <dd>"of {report.nights_with_quiet_hours} with quiet hours"</dd>
    </div>
    <div>
      <dt>"Households confirming"</dt>
      <dd>"{report.households}"</dd>
    </div>
    if report.longest is some(run) {
      <div>
        <dt>"Longest without a break"</dt>
        <dd>{words.length(run.minutes)}</dd>
        <dd>"Night of {words.short_night(run.date)}, {words.times(run.span)}"</dd>
      </div>
    }
  </dl>
}
