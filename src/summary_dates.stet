// Which nights a summary covers.
import time { Date }
import ../share/night

// Whole weeks have each weekday equally often, so the chart of weekdays is fair, and the earlier
// nights end just before the summary's own begin.
const default_nights = 4 * 7

// This keeps one request from tallying centuries.
const max_nights = 366

// Returns a summary's first and last nights. Dates that can't be used are moved to the nearest that
// can.
pub fn choose(first: Date?, last: Date?, tonight: Date) -> (Date, Date) {
  end = min(last else tonight, tonight)
  asked_start = first else night.shift(end, 1 - default_nights)
  (max(min(asked_start, end), night.shift(end, 1 - max_nights)), end)
}
