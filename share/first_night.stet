// When someone began to live in their household.
import time { Date }

pub type FirstNight = from_the_start | dated(Date)

// Whether they had moved in by this night.
pub fn FirstNight.has_come_by(self, night: Date) -> Bool {
  // The rules and the mutations both call this, so only this claim would notice a mistake in it.
  claim result == not (self is :dated(first) and night < first)

  match self {
    :from_the_start => true
    :dated(first) => first <= night
  }
}

// Returns its date if they hadn't moved in by this night.
pub fn FirstNight.if_after(self, night: Date) -> Date? {
  claim if result is some(first) {
    self == :dated(first) and night < first
  } else {
    @has_come_by(night)
  }

  if self is :dated(first) and night < first { first } else { none }
}
