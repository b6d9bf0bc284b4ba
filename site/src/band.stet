// Draws a night as a band that darkens as more households report the same minutes.
import ../../share/night { midnight, minutes_in_night, Span }
import ../../share/stretch { Stretch }
import ../../src/nights { Night }
import ./words

const tick_minutes = 120

// Returns the part of the night to draw. That's 8 PM to 4 AM, widened to fit all that these have.
pub fn frame_for(shown: [Night]) -> Span {
  var start = midnight - 4 * 60, end = midnight + 4 * 60
  for one in shown {
    var spans = one.band.map(stretch => stretch.span)
    if one.quiet is some(quiet) { spans.push(quiet) }
    for span in spans { (start, end) = (min(start, span.start), max(end, span.end)) }
  }

  Span {
    start: start / tick_minutes * tick_minutes,
    end: end.ceil_div(tick_minutes) * tick_minutes,
  }
}

fn percent(minutes: Int, frame: Span) -> F64 {
  (F64(minutes) * 10_000.0 / F64(frame.length())).round() / 100.0
}

// This is 1 for one household. It falls slowly enough to leave darker shades for a large street.
fn paleness(households: Size) -> F64 { 3.0 / (F64(households) + 2.0) }

view Shade(households: Size, ...span) {
  live pale = paleness(households)

  <span style.background-color="hsl({@pale * 76.0 - 36.0} 82% {@pale * 76.0}%)" ...></span>
}

pub view Band(band: List<Stretch>, quiet: Span?, frame: Span) {
  <div
    class="band"
    role="img"
    aria-label={if band.is_empty() { Text("No reports") } else { band.map(describe).join(". ") }}
    style.background-size="{percent(tick_minutes, frame)}% 100%"
  >
    if quiet is some(span) {
      <span
        class="quiet"
        style.left="{percent(span.start - frame.start, frame)}%"
        style.width="{percent(span.length(), frame)}%"
      ></span>
    }
    for i, stretch in band key i {
      <Shade
        households={stretch.households}
        class="stretch"
        data-tip={describe(stretch)}
        style.left="{percent(stretch.span.start - frame.start, frame)}%"
        style.width="{percent(stretch.span.length(), frame)}%"
      />
    }
  </div>
}

fn describe(stretch: Stretch) -> Text {
  "{words.times(stretch.span)}: {words.households(stretch.households)}"
}

pub view Axis(frame: Span) {
  <div class="axis" aria-hidden="true">
    for minute in frame.start..frame.end by tick_minutes {
      <span style.left="{percent(minute - frame.start, frame)}%">{words.hour(minute)}</span>
    }
  </div>
}

pub view Legend(shown: List<Night>) {
  live most = shown.flat_map(one => one.band.map(stretch => stretch.households)).max() else 0

  <p class="legend muted">
    <span><span class="swatch quiet"></span>"Quiet hours"</span>
    <span class="scale">
      "Households"
      for households in 1..=max(@most, 3) {
        <span><Shade households={households} class="swatch"/>"{households}"</span>
      }
    </span>
  </p>
}
