// How a vote stands.
import ./state { Vote }

// Names one vote, so that what's meant for it can't land on a later one.
pub data Motion { application_id: Text, vote_id: Text }

// What a thread's readers see of the vote that's under way.
pub data Voting { motion: Motion, amount: Int, minimum: Int, wait_ends: Moment }

pub fn voting(application_id: Str, vote: Vote) -> Voting {
  Voting {
    motion: Motion { application_id, vote_id: vote.id },
    amount: vote.amount,
    minimum: vote.minimum,
    wait_ends: vote.wait_ends,
  }
}
