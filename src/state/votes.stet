// What's saved about votes, and the minimum that they need.
part of state

pub type Minimum = Int where it >= 1, "Enter a number from 1 up."

pub data MinimumChange { by_id: Text, at: Moment, was: Minimum }

pub type Choice = yes | no | abstain

// A vote that's under way. It keeps the minimum that was in force when it was called.
pub data Vote {
  id: Text,
  amount: Dollars,
  minimum: Minimum,
  wait_ends: Moment,
  ballots: Map<Text, Choice> = Map(),  // by account id
}

// Why a ballot isn't counted.
pub type Bar = tied | left | secretary

pub data Ballot { voter_id: Text, name: Text, choice: Choice, bar: Bar? }
pub data Tally { yes: Int, no: Int, abstain: Int }

// A vote's ballots as they stood at one moment, and the tally of those that counted.
pub data Poll { amount: Dollars, ballots: List<Ballot>, tally: Tally }
