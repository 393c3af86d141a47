// The ways of showing who is left in the room.
import avatar { Avatar }
import icons { Icon }
import locale
import ../../src/hindsight { Hindsight, Recount }
import ../../src/quorum { Headcount, Seat }
import ../../src/threads { Stage }
import ./typed { NameList }
import ./words

// There's a dot for each seat, which is hollow if its member has stepped out.
pub view Seats(headcount: Headcount) {
  <div class="seats" class.short={headcount.is_short}>
    <div class="dots" aria-hidden="true">
      for seat in headcount.seats {
        <span class={if seat.is_eligible { "taken" } else { "vacant" }}></span>
      }
    </div>
    <small class="muted">"{headcount.eligible} of {headcount.seats.size} eligible"</small>
    if headcount.is_short {
      <span class="badge danger">"Too few: needs {headcount.minimum}"</span>
    }
  </div>
}

pub view ShortageAlert(headcount: Headcount) {
  if headcount.is_short {
    <p class="alert danger" role="status">
      <Icon name={icons.triangle_alert}/>
      <span>
        <strong>"Too few are left to talk. "</strong>
        "This thread has {headcount.eligible.with_noun("eligible member", "eligible members")}, and the minimum is {headcount.minimum}."
      </span>
    </p>
  }
}

pub view HindsightAlerts(hindsight: Hindsight) {
  if not hindsight.tied.is_empty() {
    (were, have_ties) = if hindsight.tied.size == 1 {
      ("was", "has a tie")
    } else {
      ("were", "have ties")
    }
    <p class="alert warning" role="status">
      <Icon name={icons.triangle_alert}/>
      <span>
        <NameList names={hindsight.tied}/>
        " {were} in the room at the closing, and {have_ties} to this application."
      </span>
    </p>
  }
  if hindsight.recount is some(recount) {
    <RecountAlert recount={recount} minimum={hindsight.minimum}/>
  }
  if hindsight.is_short {
    <p class="alert danger" role="status">
      <Icon name={icons.triangle_alert}/>
      <span>
        <strong>"This outcome rests on too few eligible members. "</strong>
        "The minimum was {hindsight.minimum} at the closing."
      </span>
    </p>
  }
}

view RecountAlert(recount: Recount, minimum: Int) {
  <p class="alert recount" class.danger={recount.doubt is not none} role="status">
    <span>
      if recount.doubt is not none { <strong>"This outcome is in doubt. "</strong> }
      "Without the ballots of those with a tie, the tally is {words.tally(recount.tally)}. "
      match recount.doubt {
        some(:under_minimum) => "That's fewer ballots than the vote's minimum of {minimum}."
        some(:other_outcome) => "That gives the other outcome."
        none => "That gives the same outcome."
      }
    </span>
  </p>
}

pub view DoubtBadge(hindsight: Hindsight) {
  if hindsight.recount?.doubt is not none { <span class="badge danger">"Outcome in doubt"</span> }
}

pub view MinimumNote(stage: Stage) {
  if stage.minimum_change is some(change) {
    <p class="alert" role="status">
      <span>
        <bdi>{change.author}</bdi>
        " changed the minimum from {change.was} to {stage.headcount.minimum} "
        "on {locale.moment_date(change.at)}."
      </span>
    </p>
  }
}

pub view RollCall(headcount: Headcount, is_open: Bool) {
  <aside class="roll-call stack">
    if is_open { <Seats headcount={headcount}/> }
    <Names
      heading="In the room"
      seats={headcount.seats.filter(it => it.is_eligible)}
      class="present"
    />
    <Names
      heading="Stepped out"
      seats={headcount.seats.filter(it => not it.is_eligible)}
      class="absent"
    />
  </aside>
}

view Names(heading: Str, seats: [Seat], ...ul) {
  <h2>{heading}</h2>
  <ul ...>
    if seats.is_empty() { <li class="muted">"Nobody"</li> }
    for seat in seats {
      <li>
        <Avatar name={seat.name}/>
        <span class="name"><bdi>{seat.name}</bdi></span>
        if seat.is_chair { <span class="badge">"Chair"</span> }
      </li>
    }
  </ul>
}
