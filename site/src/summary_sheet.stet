// A summary, laid out to be printed. It's drawn from nothing else, so a kept one looks as it did.
import icons { Icon }
import ../../src/summary { Summary }
import ./breakdown { Breakdowns }
import ./comparison { Comparison }
import ./night_chart { NightChart }
import ./quiet_terms { QuietTerms }
import ./spreadsheet
import ./words

// Its children go under the heading.
pub view SummarySheet(summary: Summary, is_withdrawn: Bool = false, children: view()) {
  <header>
    <hgroup>
      <h1>"Noise from {summary.venue else "the venue"}"</h1>
      <p>
        "As logged on {summary.street else "the street"}, {words.period(summary.first, summary.last)}"
      </p>
    </hgroup>
    <button class="screen-only" on.click={spreadsheet.download(summary, is_withdrawn)}>
      <Icon name={icons.download}/>"Spreadsheet"
    </button>
    <button class="primary screen-only" on.click={Window.print()}>
      <Icon name={icons.printer}/>"Print"
    </button>
  </header>
  children()
  <Figures summary={summary}/>
  if summary.nights.is_empty() {
    <p class="empty">"No quiet-hour minutes were confirmed on these nights."</p>
  } else {
    <Breakdowns summary={summary}/>
    <section>
      <h2>"The nights in question"</h2>
      <NightChart shown={summary.nights} shows_prompt/>
    </section>
  }
  <QuietTerms terms={summary.quiet_hours}/>
  <section class="method">
    <h2>"How this was counted"</h2>
    <p class="muted">
      "Each household keeps its own diary. A minute is counted only if it fell in the agreed quiet hours, and at least two different households reported it. A household counts once, however many of its members reported. A night runs from noon to noon, and is named for its evening."
    </p>
    <p class="muted">
      "An entry is prompt if it was saved before the next night ended: for Friday night, before noon on Sunday. So is one that was timed as it happened. A correction that changes its night or adds minutes is judged by when that was saved. Other entries are late, and still count in the total. Prompt minutes are those that would be counted if only prompt entries existed."
    </p>
    if summary.earlier is not none {
      <p class="muted">
        "The earlier nights are this summary's own, moved back by the fewest whole weeks that leave no night in both, so there are as many, on the same days of the week."
      </p>
    }
  </section>
}

view Figures(summary: Summary) {
  <p class="headline">
    <strong>{words.length(summary.total)}</strong>
    <span>
      "of noise in the agreed quiet hours, confirmed minute by minute by at least two households"
    </span>
    <span class="prompt">
      <b>{words.length(summary.prompt)}</b>" prompt, that is, logged at the time"
    </span>
  </p>
  if summary.has_unmarked_entries {
    <p class="alert unmarked">
      "Some entries for these nights are from before the time of saving was recorded. They count in the total, but not toward the prompt minutes."
    </p>
  }
  if summary.earlier is some(earlier) { <Comparison total={summary.total} earlier={earlier}/> }
  <dl class="stats">
    <div>
      <dt>"Nights disturbed"</dt>
      <dd>"{summary.nights.size}"</dd>
      <dd>"of {summary.nights_with_quiet_hours} with quiet hours"</dd>
    </div>
    <div>
      <dt>"Households confirming"</dt>
      <dd>"{summary.households}"</dd>
    </div>
    if summary.longest is some(run) {
      <div>
        <dt>"Longest without a break"</dt>
        <dd>{words.length(run.minutes)}</dd>
        <dd>"Night of {words.short_night(run.date)}, {words.times(run.span)}"</dd>
      </div>
    }
  </dl>
}
