// One night: its band, how its total comes about, and the entries that this person may read.
import icons { Icon }
import time { Date }
import ../../share/night
import ../../share/stretch { Stretch }
import ../../src/account
import ../../src/nights { NightDetail }
import ./band { Axis, Band, Legend }
import ./entry_list { EntryList }
import ./layout { Shell }
import ./stretch_table { StretchTable }
import ./words

view NightScreen(date: Date) at "/nights/{date}" in Shell {
  live me = await Server.account.me()
  live detail = await Server.nights.one(date)

  <title>{words.long_night(date)}</title>
  <header>
    <hgroup>
      <h1>{words.long_night(date)}</h1>
      <p>"Quiet hours: {@detail.night.quiet.map(words.times) else "none"}"</p>
    </hgroup>
    <div class="row">
      <a class="button icon" href="/nights/{night.shift(date, -1)}" aria-label="Previous night">
        <Icon name={icons.chevron_left}/>
      </a>
      if @detail.next is some(next) {
        <a class="button icon" href="/nights/{next}" aria-label="Next night">
          <Icon name={icons.chevron_right}/>
        </a>
      }
    </div>
    if @me.household is not none {
      <a class="button primary" href="/log?date={date}">
        <Icon name={icons.plus}/>"Log this night"
      </a>
    }
  </header>
  <dl class="stats">
    <div><dt>"Confirmed in quiet hours"</dt><dd>{words.length(@detail.night.total)}</dd></div>
    <div>
      <dt>"Of which prompt"</dt><dd class="prompt">{words.length(@detail.night.prompt)}</dd>
    </div>
    <div><dt>"Households reporting"</dt><dd>"{@detail.households}"</dd></div>
    <div>
      <dt>"Reported by anyone"</dt>
      <dd>{words.length(@detail.night.band.sum(stretch => stretch.span.length()))}</dd>
    </div>
  </dl>
  <Lanes detail={@detail}/>
  if @detail.stretches.is_empty() {
    <p class="empty">"Nobody has reported anything for this night."</p>
  } else {
    <section>
      <h2>"How the night went"</h2>
      <StretchTable stretches={@detail.stretches}/>
    </section>
  }
  if not @detail.entries.is_empty() {
    <section>
      <h2>
        if @me.is_coordinator { "Every household's entries" } else { "Your household's entries" }
      </h2>
      <EntryList entries={@detail.entries}/>
    </section>
  }
}

// The street's band, and under it one for each household whose entries this person may read.
view Lanes(detail: NightDetail) {
  live frame = band.frame_for([detail.night])
  live names = Set.of(detail.entries.map(entry => entry.household)).keys()

  <Legend shown={[detail.night]}/>
  <div class="lanes">
    <div class="ticks"><Axis frame={@frame}/></div>
    <span><strong>"The street"</strong></span>
    <div class="tall">
      <Band band={detail.night.band} quiet={detail.night.quiet} frame={@frame}/>
    </div>
    for name in @names {
      own = detail.entries.filter(entry => entry.household == name)
      <span>{name}</span>
      <Band
        band={own.map(entry => Stretch { span: entry.span, households: 1, is_quiet: false })}
        quiet={detail.night.quiet}
        frame={@frame}
      />
    }
  </div>
}
