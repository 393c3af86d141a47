// The ways of showing who is left in the room, and whether they're enough.
import avatar { Avatar }
import icons { Icon }
import locale
import ../../src/quorum { Headcount, Seat }
import ../../src/threads { Stage }

// There's a dot for each seat, which is hollow if its member has stepped out.
pub view Seats(headcount: Headcount) {
  <div class="seats" class.short={headcount.is_short}>
    <div class="dots" aria-hidden="true">
      for seat in headcount.seats {
        <span class={if seat.is_eligible { "taken" } else { "vacant" }}></span>
      }
    </div>
    <small class="muted">"{headcount.eligible} of {headcount.seats.size} eligible"</small>
    if headcount.is_short {
      <span class="badge danger">"Too few: needs {headcount.minimum}"</span>
    }
  </div>
}

pub view ShortageAlert(headcount: Headcount) {
  if headcount.is_short {
    <p class="alert danger" role="status">
      <Icon name={icons.triangle_alert}/>
      <span>
        <strong>"Too few are left to talk. "</strong>
        "This thread has {headcount.eligible.with_noun("eligible member", "eligible members")}, and the minimum is {headcount.minimum}."
      </span>
    </p>
  }
}

pub view MinimumNote(stage: Stage) {
  if stage.minimum_change is some(change) {
    <p class="alert" role="status">
      <span>
        <bdi>{change.author}</bdi>
        " changed the minimum from {change.was} to {stage.headcount.minimum} "
        "on {locale.moment_date(change.at)}."
      </span>
    </p>
  }
}

pub view RollCall(headcount: Headcount, is_open: Bool) {
  <aside class="roll-call stack">
    if is_open { <Seats headcount={headcount}/> }
    <Names
      heading="In the room"
      seats={headcount.seats.filter(it => it.is_eligible)}
      class="present"
    />
    <Names
      heading="Stepped out"
      seats={headcount.seats.filter(it => not it.is_eligible)}
      class="absent"
    />
  </aside>
}

view Names(heading: Str, seats: [Seat], ...ul) {
  <h2>{heading}</h2>
  <ul ...>
    if seats.is_empty() { <li class="muted">"Nobody"</li> }
    for seat in seats {
      <li>
        <Avatar name={seat.name}/>
        <span class="name"><bdi>{seat.name}</bdi></span>
        if seat.is_chair { <span class="badge">"Chair"</span> }
      </li>
    }
  </ul>
}
