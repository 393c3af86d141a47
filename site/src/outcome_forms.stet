// An officer's buttons on a thread.
import calls
import icons { Icon }
import widgets/dialog
import ../../src/outcomes { Outcome }
import ../../src/threads { Thread }
import ./headcount { ShortageAlert }
import ./layout { FormButtons }
import ./words

pub view OfficerButtons(thread: Thread) {
  live decision = calls.deciding_on(thread.stage)
  var is_closing = false

  if thread.outcome is none {
    <a class="button ghost" href="/applications/{thread.stage.id}/edit">
      <Icon name={icons.pencil}/>"Edit"
    </a>
    <button class="ghost" on.click={@is_closing = true}><Icon name={icons.gavel}/>"Close"</button>
  } else {
    <button class="ghost" on.click={await Server.outcomes.reopen(@decision.seen)}>
      <Icon name={icons.rotate_ccw}/>"Reopen"
    </button>
  }
  if @is_closing {
    <dialog.Dialog aria-label="Closing" on.close={@is_closing = false}>
      <form
        on.submit={
          await Server.outcomes.close(@decision.seen, form)
          @is_closing = false
        }
      >
        <h2>"Close this thread"</h2>
        <ShortageAlert headcount={thread.stage.headcount}/>
        <label>
          "Outcome"
          <select name="outcome">
            for outcome in Outcome.all {
              <option value={outcome}>{words.outcome(outcome)}</option>
            }
          </select>
        </label>
        <p class="muted">"The thread will record who was eligible, and who had stepped out."</p>
        <FormButtons label="Close the thread" on.cancel={@is_closing = false}/>
      </form>
    </dialog.Dialog>
  }
}

pub view OutcomeBadge(outcome: Outcome) {
  <span class="badge outcome" class.success={outcome is :recommended}>
    {words.outcome(outcome)}
  </span>
}
