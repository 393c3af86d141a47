// How long a tie shuts someone out.
import time { Date }

// A tie is never removed, so one that shouldn't have been declared is struck out as `mistaken`.
pub type Term = current | ended(on: Date) | mistaken

pub fn Term.blocks_on(self, day: Date) -> Bool {
  claim result == match self {
    :current => true
    :ended(end) => end.plus_months(24) is not some(anniversary) or day <= anniversary
    :mistaken => false
  }

  match self {
    :current => true
    :ended(end) =>
      (day.year - 2, Int(day.month), Int(day.day)) <= (Int(end.year), Int(end.month), Int(end.day))
    :mistaken => false
  }
}

// The last day on which a past tie blocks.
pub fn Term.last_day(self) -> Date? {
  claim if result is some(last) {
    every day: Date { @blocks_on(day) == (day <= last) }
  }

  if self is :ended(end) { end.plus_months(24) } else { none }
}

// Nobody gets in early: a tie that blocks on some day has blocked on every day before it, and one
// that ends later blocks for at least as long.
pub proof fn has_no_gaps(term: Term, end: Date, earlier: Date, later: Date) {
  claim if earlier <= later and term.blocks_on(later) { term.blocks_on(earlier) }
  claim if earlier <= later and Term.ended(earlier).blocks_on(end) {
    Term.ended(later).blocks_on(end)
  }
}

// Returns whether someone may make this correction to their own tie. They can lengthen it, or say
// that it has just ended. If they could backdate it further, they could let themselves back in.
pub fn is_harmless_correction(was: Term, becomes: Term, today: Date) -> Bool {
  // It neither lifts a block, nor takes the warning off an earlier post.
  claim every day: Date {
    if result and day <= today and was.blocks_on(day) { becomes.blocks_on(day) }
  }

  match (was, becomes) {
    (_, :current) | (:mistaken, _) => true
    (_, :mistaken) => false
    (:ended(old_end), :ended(end)) if end >= old_end => true
    (_, :ended(end)) => today <= (end.plus_months(3) else end)
  }
}

// The date in the world's last time zone. Ties are judged by this, so that the two years are never
// over early, wherever the committee is.
pub fn day_at(moment: Moment) -> Date { time.date(moment - 12h) }

// Returns whether a date has yet to begin in the world's first time zone.
pub fn is_in_future(day: Date, now: Moment) -> Bool { day > time.date(now + 14h) }
