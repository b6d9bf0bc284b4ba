// How a summary's total compares with that of its earlier nights.
import ../../src/earlier_nights { EarlierNights }
import ./words

pub view Comparison(total: Int, earlier: EarlierNights) {
  dates = words.period(earlier.first, earlier.last)

  <p class="comparison">
    if earlier.figures is some(figures) {
      disturbed = figures.nights_disturbed.with_noun("night", "nights")
      "The earlier nights, {dates}, totalled {words.length(figures.total)}, with {disturbed} disturbed. "
      "This summary's total is "<strong>{difference(total, figures.total)}</strong>"."
      if figures.has_other_quiet_hours { " The quiet hours weren't the same." }
    } else {
      "Nothing was logged for the earlier nights, {dates}."
    }
  </p>
}

fn difference(total: Int, earlier_total: Int) -> Text {
  if total > earlier_total {
    "{words.length(total - earlier_total)} more"
  } else if total < earlier_total {
    "{words.length(earlier_total - total)} less"
  } else {
    "the same"
  }
}
