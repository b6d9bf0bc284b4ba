// The first screen, which has four weeks of nights.
import icons { Icon }
import time { Date }
import ../../src/account
import ../../src/nights
import ../../src/street
import ../../src/timer
import ./layout { Shell }
import ./night_chart { NightChart }
import ./timer_bar { StartButton, TimerBar }
import ./to_do { CoordinatorToDo }
import ./words

view NightsScreen(last: Date? = none) at "/" in Shell {
  live me = await Server.account.me()
  live details = await Server.street.details()
  live page = await Server.nights.page(last)
  live timing = await Server.timer.current()

  <title>"Nights"</title>
  <header>
    <hgroup>
      <h1>"Nights on {@details?.name else "the street"}"</h1>
      if (@page.nights.last()?.date, @page.nights.first()?.date) is (some(earliest), some(latest)) {
        <p>
          "{words.period(earliest, latest)}: "
          <strong>{words.length(@page.nights.sum(one => one.total))}</strong>
          " of noise in quiet hours, confirmed by two or more households."
        </p>
      }
    </hgroup>
    if @me.household is not none {
      if @timing is none { <StartButton/> }
      <a class="button" class.primary={@timing is none} href="/log">
        <Icon name={icons.plus}/>"Log a disturbance"
      </a>
    }
  </header>
  if @timing is some(timing) { <TimerBar timing={timing}/> }
  if @me.is_coordinator { <CoordinatorToDo has_street={@details is not none}/> }
  <NightChart shown={@page.nights}/>
  <nav class="row" aria-label="Pages">
    <a class="button" href="/?last={@page.earlier}">
      <Icon name={icons.chevron_left}/>"Earlier nights"
    </a>
    if @page.later is some(later) {
      <a class="button end" href="/?last={later}">
        "Later nights"<Icon name={icons.chevron_right}/>
      </a>
    }
  </nav>
}
