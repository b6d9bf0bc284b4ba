// Bar charts that divide up a summary's total.
import locale
import ../../share/severity { Severity }
import ../../src/summary { Summary }
import ./words

data Bar { key label: Text, minutes: Int }

pub view Breakdowns(summary: Summary) {
  <div class="columns">
    <Bars
      title="By night of the week"
      bars={labeled(summary.by_weekday, i => locale.weekday_name(i + 1))}
    />
    <Bars
      title="By hour"
      bars={without_empty_ends(labeled(summary.by_hour, i => words.hour(i * 60)))}
    />
    <Bars
      title="By worst rating"
      bars={labeled(summary.by_worst_rating, i => Text(Severity.all[i].label))}
    />
  </div>
}

fn labeled(minutes: [Int], label_of: fn(Int) -> Text) -> List<Bar> {
  List.filled_by(minutes.size, i => Bar { label: label_of(i), minutes: minutes[i] })
}

fn without_empty_ends(bars: [Bar]) -> List<Bar> {
  first = bars.find_where(bar => bar.minutes > 0) else return []
  last = bars.find_last_where(bar => bar.minutes > 0) else first
  bars[first..last + 1]
}

view Bars(title: Str, bars: List<Bar>) {
  live longest = max(1, bars.map(bar => bar.minutes).max() else 0)

  <section>
    <h2>{title}</h2>
    <dl class="bars">
      for bar in bars {
        <dt>{bar.label}</dt>
        <dd class="track" aria-hidden="true">
          <span style.width="{bar.minutes * 100 / @longest}%"></span>
        </dd>
        <dd class="length">
          if bar.minutes == 0 { "–" } else { {words.length(bar.minutes)} }
        </dd>
      }
    </dl>
  </section>
}
