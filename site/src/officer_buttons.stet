// An officer's buttons on a thread, and what they ask before it's closed or reopened.
import calls
import icons { Icon }
import widgets/dialog
import ../../src/outcomes { Outcome }
import ../../src/threads { Thread }
import ./headcount { ShortageAlert }
import ./layout { FormButtons }
import ./voting { CallDialog }
import ./words

pub view OfficerButtons(thread: Thread) {
  live decision = calls.deciding_on(thread.stage)
  var is_calling = false
  var is_closing = false

  // The answer is about the closing that was there when the question was asked.
  fn reopen(outcome: Outcome) {
    seen = copy @decision.seen
    if await dialog.confirm(
      "Reopen this thread?",
      detail: what_reopening_does(outcome, thread.award),
      accept: "Reopen it",
      decline: "Keep it closed",
      is_destructive: true,
    ) {
      await Server.outcomes.reopen(seen)
    }
  }

  if thread.outcome is some(outcome) {
    <button class="ghost" on.click={await reopen(outcome)}>
      <Icon name={icons.rotate_ccw}/>"Reopen"
    </button>
  } else {
    <a class="button ghost" href="/applications/{thread.stage.id}/edit">
      <Icon name={icons.pencil}/>"Edit"
    </a>
    if thread.stage.voting is none {
      <button class="ghost" on.click={@is_calling = true}>
        <Icon name={icons.vote}/>"Call a vote"
      </button>
      <button class="ghost" on.click={@is_closing = true}><Icon name={icons.gavel}/>"Close"</button>
    }
  }
  if @is_calling {
    <CallDialog thread={thread} on.close={@is_calling = false}/>
  }
  if @is_closing {
    <dialog.Dialog aria-label="Closing" on.close={@is_closing = false}>
      <form
        on.submit={
          await Server.outcomes.close(@decision.seen, form)
          @is_closing = false
        }
      >
        <h2>"Close this thread"</h2>
        <ShortageAlert headcount={thread.stage.headcount}/>
        <label>
          "Outcome"
          <select name="outcome">
            for outcome in [Outcome.withdrawn, :referred] {
              <option value={outcome}>{words.outcome(outcome)}</option>
            }
          </select>
        </label>
        <p class="muted">
          "Referred leaves the decision to the foundation's trustees. To recommend or decline, call a vote."
        </p>
        <p class="muted">"The thread will record who was eligible, and who had stepped out."</p>
        <FormButtons label="Close the thread" on.cancel={@is_closing = false}/>
      </form>
    </dialog.Dialog>
  }
}

fn what_reopening_does(outcome: Outcome, award: Int?) -> Text {
  and_award = award.map(it => ", and the award of {words.dollars(it)}") else ""
  loss = "That takes off the outcome, {words.outcome(outcome)}{and_award}."
  if outcome is :recommended | :declined { "{loss} Deciding again takes a new vote." } else { loss }
}
