// How far someone may correct their own tie.
import time { Date }
import ./state { Tie }
import ./terms { Term }

// Returns whether someone may make this correction to their own tie. They can lengthen it, or say
// that it has just ended. If they could backdate it further, they could let themselves back in.
pub fn is_harmless(was: Term, becomes: Term, today: Date) -> Bool {
  // It neither lifts a block, nor takes the warning off an earlier post.
  claim every day: Date {
    if result and day <= today and was.blocks_on(day) { becomes.blocks_on(day) }
  }

  // Nor does it open the door next week. It lifts no block for the next 20 months.
  claim every day: Date {
    if result and months_apart(today, day) <= 20 and was.blocks_on(day) { becomes.blocks_on(day) }
  }

  // Lengthening a tie is always allowed, and so is saying that it ended today.
  claim if becomes is :current or becomes == :ended(today) { result }
  claim if was is :ended(old_end) and becomes is :ended(end) and end >= old_end { result }

  match (was, becomes) {
    (_, :current) | (:mistaken, _) => true
    (_, :mistaken) => false
    (:ended(old_end), :ended(end)) if end >= old_end => true
    (_, :ended(end)) => today <= (end.plus_months(3) else end)
  }
}

spec fn months_apart(first: Date, second: Date) -> Int {
  12 * (Int(second.year) - Int(first.year)) + Int(second.month) - Int(first.month)
}

// The last end date that someone other than its owner gave a tie, which only an officer can do. A
// correction holds the term before it, so the term that it gave is in the next one.
pub fn officers_end(tie: Tie) -> Date? {
  spec given = (tie.corrections.map(it => it.was) + [tie.term])[1..]
  claim every i, correction in tie.corrections {
    if correction.by_id != tie.member_id
        and given[i] is :ended(end)
        and every later in i + 1..given.size {
          tie.corrections[later].by_id == tie.member_id or given[later] is not :ended(_)
        } {
      result == end
    }
  }

  claim if result is some(end) {
    any i, correction in tie.corrections {
      correction.by_id != tie.member_id and given[i] == :ended(end)
    }
  }

  for i, correction in reverse tie.corrections {
    term = tie.corrections.get(i + 1)?.was else tie.term
    if correction.by_id != tie.member_id and term is :ended(end) { return end }
  }

  none
}
