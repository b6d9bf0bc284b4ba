// Several nights' bands, one above another, each with its total.
import locale
import ../../src/nights { Night }
import ./band { Axis, Band, Legend }
import ./words

pub view NightChart(shown: List<Night>, shows_prompt: Bool = false) {
  live frame = band.frame_for(shown)

  <Legend shown={shown}/>
  <div class="chart" class.with-prompt={shows_prompt}>
    <div class="heading">
      <span></span><Axis frame={@frame}/><small class="muted">"Confirmed"</small>
      if shows_prompt { <small class="muted">"Prompt"</small> }
    </div>
    for one in shown {
      <a class="night" href="/nights/{one.date}">
        <span class="date">
          <span class="muted">{locale.date(one.date, :short_weekday)}</span>
          " {locale.date(one.date, :month_and_day)}"
        </span>
        <Band band={one.band} quiet={one.quiet} frame={@frame}/>
        <span class="total" class.muted={one.total == 0}>
          if one.total == 0 { "–" } else { {words.length(one.total)} }
        </span>
        if shows_prompt { <span class="prompt">{words.length(one.prompt)}</span> }
      </a>
    }
  </div>
}
