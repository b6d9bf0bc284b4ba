// The quiet hours that a summary was counted by, in words.
import locale
import ../../share/night { Span }
import ../../src/quiet_hours { Term }
import ./words

pub view QuietTerms(terms: List<Term>) {
  <section class="terms">
    <h2>"The quiet hours"</h2>
    for term in terms {
      <p>"{words.period(term.first, term.last)}: {describe(term)}"</p>
    }
  </section>
}

fn describe(term: Term) -> Text {
  by_weekday = List
    .filled_by(term.hours.size, i => (night.shift(term.first, i32(i)).weekday(), term.hours[i]))
    .sorted_by(((weekday, _)) => weekday)
  var weekdays_with = Map<Span?, List<Text>>()
  for (weekday, hours) in by_weekday {
    weekdays_with.get_or_insert(hours, []).push(locale.weekday_name(weekday))
  }

  weekdays_with
    .map((hours, weekdays) => {
      stated =
        hours.map(it => "{words.clock(it.start)} to {words.clock(it.end)}") else "No quiet hours"
      if weekdays_with.size > 1 {
        "{stated} on {locale.list(weekdays)} nights."
      } else if hours is none {
        "{stated}."
      } else {
        "{stated} every night."
      }
    })
    .join(" ")
}
