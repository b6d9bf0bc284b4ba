// A household's diary, or for a coordinator, everyone's.
import icons { Icon }
import ../../src/account
import ../../src/diary
import ./entry_list { EntryList }
import ./layout { Shell }
import ./words

view DiaryScreen(before: Text? = none) at "/diary" in Shell {
  live me = await Server.account.me()
  live page = await Server.diary.list(before)
  live dates = Set.of(@page.entries.map(entry => entry.details.night)).keys()

  <title>"Diary"</title>
  <header>
    <hgroup>
      if @me.is_coordinator {
        <h1>"Every household's diary"</h1>
        <p>"You can read these because you're a coordinator. Each household sees only its own."</p>
      } else {
        <h1>"The diary of {@me.household else "your household"}"</h1>
        <p>
          "Only your household and the coordinator can read this. Neighbors see its times and ratings in the bands, with no names."
        </p>
      }
    </hgroup>
    if @me.household is not none {
      <a class="button primary" href="/log"><Icon name={icons.plus}/>"Log a disturbance"</a>
    }
  </header>
  if @me.household is none {
    <p>"To log noise yourself, "<a href="/people">"put yourself in a household"</a>"."</p>
  }
  if @dates.is_empty() {
    <p class="empty">
      if before is none { "Nothing has been logged yet." } else { "There are no older entries." }
    </p>
  }
  for date in @dates key date {
    <section>
      <h2><a href="/nights/{date}">{words.long_night(date)}</a></h2>
      <EntryList entries={@page.entries.filter(entry => entry.details.night == date)}/>
    </section>
  }
  <nav class="row" aria-label="Pages">
    if before is not none { <a href="/diary">"Latest entries"</a> }
    if @page.next is some(next) {
      <a href="/diary?before={next}" class="end">"Older entries"</a>
    }
  </nav>
}
