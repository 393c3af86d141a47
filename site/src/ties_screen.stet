// The user's own ties.
import icons { Icon }
import locale
import widgets/toasts
import ../../src/organizations
import ../../src/reviews
import ../../src/ties { Tie }
import ./layout { Shell }
import ./tie_forms { CorrectButton, DeclareDialog, TieHistory }
import ./words

view MyTies() at "/ties" in Shell {
  live my_ties = await Server.ties.mine()
  live directory = await Server.organizations.list()
  live is_review_due = await Server.reviews.is_due()
  var is_declaring = false

  <title>"My ties"</title>
  <main class="flow reading">
    <header>
      <hgroup>
        <h1>"My ties"</h1>
        <p>
          "You step out of an organization's applications while a tie lasts, and for two years after."
        </p>
      </hgroup>
      <button class="primary" on.click={@is_declaring = true}>
        <Icon name={icons.plus}/>"Declare a tie"
      </button>
    </header>
    if @my_ties.is_empty() {
      <p class="empty">
        "You haven't declared any ties. Think of boards, jobs, volunteering, large gifts and family."
      </p>
    }
    <ul class="list ties">
      for tie in @my_ties { <TieRow tie={tie}/> }
    </ul>
    if @is_review_due { <ReviewPrompt/> }
    if @is_declaring {
      <DeclareDialog directory={@directory} on.close={@is_declaring = false}/>
    }
  </main>
}

view ReviewPrompt() {
  <div class="alert primary prompt">
    <span>"Is that every tie that you have, or have had in the last two years?"</span>
    <button
      on.click={
        await Server.reviews.confirm()
        toasts.show("Thank you. You'll be asked again in a year.", kind: :success)
      }
    >
      "My list is complete"
    </button>
  </div>
}

view TieRow(tie: Tie) {
  <li>
    <div>
      <strong><bdi>{tie.organization}</bdi></strong>
      <small class="term">"{words.nature(tie.nature)} · {words.term(tie.term)}"</small>
      <TieHistory tie={tie}/>
    </div>
    <TieEffect tie={tie}/>
    <CorrectButton tie={tie} may_strike_out={false}/>
  </li>
}

pub view TieEffect(tie: Tie) {
  <span class="badge" class.warning={tie.is_blocking}>
    if not tie.is_blocking {
      "Doesn't block"
    } else if tie.last_day is some(last_day) {
      "Blocks through {locale.date(last_day)}"
    } else {
      "Blocks while current"
    }
  </span>
}
