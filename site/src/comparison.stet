// How a summary's total compares with that of its earlier nights.
import locale
import ../../src/earlier_nights { EarlierNights }
import ./words

pub view Comparison(total: Int, earlier: EarlierNights) {
  dates = words.period(earlier.first, earlier.last)

  <p class="comparison">
    if earlier.figures is some(figures) {
      disturbed = figures.nights_disturbed.with_noun("night", "nights")
      "The earlier nights, {dates}, totalled {words.length(figures.total)}, with {disturbed} disturbed. "
      "This summary's total is "<strong>{difference(total, figures.total)}</strong>"."
      if figures.has_other_quiet_hours { " The quiet hours weren't the same." }
      if earlier.unrecorded is some(gap) {
        in_all = earlier.last.day_number() - earlier.first.day_number() + 1
        " Nothing was logged before {locale.date(gap.diary_began)}, which leaves {gap.nights} of the {in_all} earlier nights without a record."
      }
    } else {
      "Nothing was logged for the earlier nights, {dates}."
    }
  </p>
}

fn difference(total: Int, earlier_total: Int) -> Text {
  if total > earlier_total {
    "{words.length(total - earlier_total)} more"
  } else if total < earlier_total {
    "{words.length(earlier_total - total)} less"
  } else {
    "the same"
  }
}
