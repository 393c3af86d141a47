// How long a tie shuts someone out.
import time { Date }

// A tie is never removed, so one that shouldn't have been declared is struck out as `mistaken`.
pub type Term = current | ended(on: Date) | mistaken

pub fn Term.blocks_on(self, day: Date) -> Bool {
  claim result == match self {
    :current => true
    :ended(end) => end.plus_months(24) is not some(anniversary) or day <= anniversary
    :mistaken => false
  }

  match self {
    :current => true
    :ended(end) =>
      (day.year - 2, Int(day.month), Int(day.day)) <= (Int(end.year), Int(end.month), Int(end.day))
    :mistaken => false
  }
}

// The last day on which a past tie blocks.
pub fn Term.last_day(self) -> Date? {
  claim if result is some(last) {
    every day: Date { @blocks_on(day) == (day <= last) }
  }

  if self is :ended(end) { end.plus_months(24) } else { none }
}

pub fn Term.outlasts(self, other: Term) -> Bool {
  claim every day: Date {
    if not result and @blocks_on(day) { other.blocks_on(day) }
  }

  match (self, other) {
    (:mistaken, _) | (_, :current) => false
    (:current, _) | (_, :mistaken) => true
    (:ended(end), :ended(other_end)) => end > other_end
  }
}

// Nobody gets in early: a tie that blocks on some day has blocked on every day before it, and one
// that ends later blocks for at least as long.
pub proof fn has_no_gaps(term: Term, end: Date, earlier: Date, later: Date) {
  claim if earlier <= later and term.blocks_on(later) { term.blocks_on(earlier) }
  claim if earlier <= later and Term.ended(earlier).blocks_on(end) {
    Term.ended(later).blocks_on(end)
  }
}

// The date in the world's last time zone. Ties are judged by this, so that the two years are never
// over early, wherever the committee is.
pub fn day_at(moment: Moment) -> Date {
  // A day runs from noon UTC on its date until the next noon. The code and the claims about
  // blocking both call this, so those wouldn't notice a mistake in it.
  claim if is_on_calendar(moment) { 12 <= hours_into(result, moment) < 36 }

  time.date(moment - 12h)
}

// If a tie still blocks by the calendar on anyone's wall, it blocks here.
pub proof fn is_never_over_early(term: Term, now: Moment, utc_offset: Duration) {
  claim if utc_offset >= -12h and term.blocks_on(time.date(now + utc_offset)) {
    term.blocks_on(day_at(now))
  }
}

// Returns whether a date has yet to begin in the world's first time zone.
pub fn is_in_future(day: Date, now: Moment) -> Bool {
  claim if is_on_calendar(now) { result == (hours_into(day, now) < -14) }

  day > time.date(now + 14h)
}

// The whole hours since a date began in UTC.
spec fn hours_into(day: Date, moment: Moment) -> Int {
  moment.micros().floor_div(3_600_000_000) - 24 * time.epoch_day(day)
}

// Dates stop at the years 0 and 9999, and moments go on past them.
spec fn is_on_calendar(moment: Moment) -> Bool {
  hours_into(Date { year: 1, month: 1, day: 1 }, moment) >= 0
    and hours_into(Date { year: 9999, month: 1, day: 1 }, moment) < 0
}
