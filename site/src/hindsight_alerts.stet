// What a closed thread says about ties that have come to light since.
import icons { Icon }
import ../../src/hindsight { Hindsight, Recount }
import ./typed { NameList }
import ./words

pub view HindsightAlerts(hindsight: Hindsight) {
  if not hindsight.tied.is_empty() {
    (were, have_ties) = if hindsight.tied.size == 1 {
      ("was", "has a tie")
    } else {
      ("were", "have ties")
    }
    <p class="alert warning" role="status">
      <Icon name={icons.triangle_alert}/>
      <span>
        <NameList names={hindsight.tied}/>
        " {were} in the room at the closing, and {have_ties} to this application."
      </span>
    </p>
  }
  if hindsight.recount is some(recount) {
    <RecountAlert recount={recount} minimum={hindsight.minimum}/>
  }
  if hindsight.is_short {
    <p class="alert danger" role="status">
      <Icon name={icons.triangle_alert}/>
      <span>
        <strong>"This outcome rests on too few eligible members. "</strong>
        "The minimum was {hindsight.minimum} at the closing."
      </span>
    </p>
  }
}

view RecountAlert(recount: Recount, minimum: Int) {
  <p class="alert recount" class.danger={recount.doubt is not none} role="status">
    <span>
      if recount.doubt is not none { <strong>"This outcome is in doubt. "</strong> }
      "Without the ballots of those with a tie, the tally is {words.tally(recount.tally)}. "
      match recount.doubt {
        some(:under_minimum) => "That's fewer ballots than the vote's minimum of {minimum}."
        some(:other_outcome) => "That gives the other outcome."
        none => "That gives the same outcome."
      }
    </span>
  </p>
}
