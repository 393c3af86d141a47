// How a thread ended, wherever that's shown.
import ../../src/hindsight { Hindsight }
import ../../src/outcomes { Outcome }
import ./words

pub view OutcomeBadge(outcome: Outcome) {
  <span class="badge outcome" class.success={outcome is :recommended}>
    {words.outcome(outcome)}
  </span>
}

pub view AwardBadge(award: Int) {
  <span class="badge success award">"Award: {words.dollars(award)}"</span>
}

pub view DoubtBadge(hindsight: Hindsight) {
  if hindsight.recount?.doubt is not none { <span class="badge danger">"Outcome in doubt"</span> }
}
