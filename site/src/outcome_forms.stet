// An officer's buttons on a thread.
import calls
import icons { Icon }
import widgets/dialog
import ../../src/outcomes { Outcome }
import ../../src/threads { Thread }
import ../../src/votes
import ./headcount { ShortageAlert }
import ./layout { Field, FormButtons }
import ./words

pub view OfficerButtons(thread: Thread) {
  live decision = calls.deciding_on(thread.stage)
  var is_calling = false
  var is_closing = false

  // The answer is about the closing that was there when the question was asked.
  fn reopen(outcome: Outcome) {
    seen = copy @decision.seen
    if await dialog.confirm(
      "Reopen this thread?",
      detail: what_reopening_does(outcome, thread.award),
      accept: "Reopen it",
      decline: "Keep it closed",
      is_destructive: true,
    ) {
      await Server.outcomes.reopen(seen)
    }
  }

  if thread.outcome is some(outcome) {
    <button class="ghost" on.click={await reopen(outcome)}>
      <Icon name={icons.rotate_ccw}/>"Reopen"
    </button>
  } else {
    <a class="button ghost" href="/applications/{thread.stage.id}/edit">
      <Icon name={icons.pencil}/>"Edit"
    </a>
    if thread.stage.voting is none {
      <button class="ghost" on.click={@is_calling = true}>
        <Icon name={icons.vote}/>"Call a vote"
      </button>
      <button class="ghost" on.click={@is_closing = true}><Icon name={icons.gavel}/>"Close"</button>
    }
  }
  if @is_calling {
    <CallDialog thread={thread} on.close={@is_calling = false}/>
  }
  if @is_closing {
    <dialog.Dialog aria-label="Closing" on.close={@is_closing = false}>
      <form
        on.submit={
          await Server.outcomes.close(@decision.seen, form)
          @is_closing = false
        }
      >
        <h2>"Close this thread"</h2>
        <ShortageAlert headcount={thread.stage.headcount}/>
        <label>
          "Outcome"
          <select name="outcome">
            for outcome in [Outcome.withdrawn, :referred] {
              <option value={outcome}>{words.outcome(outcome)}</option>
            }
          </select>
        </label>
        <p class="muted">
          "Referred leaves the decision to the foundation's trustees. To recommend or decline, call a vote."
        </p>
        <p class="muted">"The thread will record who was eligible, and who had stepped out."</p>
        <FormButtons label="Close the thread" on.cancel={@is_closing = false}/>
      </form>
    </dialog.Dialog>
  }
}

fn what_reopening_does(outcome: Outcome, award: Int?) -> Text {
  and_award = award.map(it => ", and the award of {words.dollars(it)}") else ""
  loss = "That takes off the outcome, {words.outcome(outcome)}{and_award}."
  if outcome is :recommended | :declined { "{loss} Deciding again takes a new vote." } else { loss }
}

// The amount isn't kept on the device, where it would outlast the officer's access.
view CallDialog(thread: Thread, on.close) {
  // This doesn't follow the request, which could change under the officer's hand.
  var suggested = thread.amount.map(it => "{it}") else ""

  <dialog.Dialog aria-label="Calling a vote" on.close={on.close()}>
    // allow(unchecked-edit): The request only suggests an award, and a call replaces nothing.
    <form
      data-never-store=""
      on.submit={
        await Server.votes.call(thread.stage.id, form)
        on.close()
      }
    >
      <h2>"Call a vote on an award"</h2>
      <ShortageAlert headcount={thread.stage.headcount}/>
      <Field
        label="Award in dollars"
        name="amount"
        inputmode="numeric"
        value={@suggested}
        required
      />
      <Field label="Days to wait" name="wait_days" inputmode="numeric" value="7" required/>
      <p class="muted">
        "The wait can be 0 to 30 days. You can end the vote once it's over, or sooner if everyone eligible has voted."
      </p>
      <FormButtons label="Call the vote" on.cancel={on.close()}/>
    </form>
  </dialog.Dialog>
}

pub view OutcomeBadge(outcome: Outcome) {
  <span class="badge outcome" class.success={outcome is :recommended}>
    {words.outcome(outcome)}
  </span>
}

pub view AwardBadge(award: Int) {
  <span class="badge success award">"Award: {words.dollars(award)}"</span>
}
