// A piece of a band.
import ./night { Span }

// A run of minutes that the same number of households reported, all in quiet hours or all outside.
pub data Stretch { span: Span, households: Size, is_quiet: Bool }

// Whether its minutes are in the total.
pub fn Stretch.counts(self) -> Bool { @is_quiet and @households >= 2 }

pub spec fn counted_minutes(band: [Stretch]) -> [Int] {
  band.filter(stretch => stretch.counts()).flat_map(stretch => stretch.span.minutes())
}

pub spec fn is_in_order(band: [Stretch]) -> Bool {
  every j in 0..band.size {
    every i in 0..j { band[i].span.end <= band[j].span.start }
  }
}
