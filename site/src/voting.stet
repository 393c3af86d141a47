// Calling a vote, the one that's under way in a thread, and the ballots of any vote.
import calls
import locale
import widgets/dialog
import ../../src/ballots { Voting }
import ../../src/outcomes
import ../../src/threads { Stage, Thread }
import ../../src/votes { Choice, Poll }
import ./headcount { ShortageAlert }
import ./layout { Field, FormButtons }
import ./typed { NameList }
import ./words

// The amount isn't kept on the device, where it would outlast the officer's access.
pub view CallDialog(thread: Thread, on.close) {
  // This doesn't follow the request, which could change under the officer's hand.
  var suggested = thread.amount.map(it => "{it}") else ""

  <dialog.Dialog aria-label="Calling a vote" on.close={on.close()}>
    // allow(unchecked-edit): The request only suggests an award, and a call replaces nothing.
    <form
      data-never-store=""
      on.submit={
        await Server.votes.call(thread.stage.id, form)
        on.close()
      }
    >
      <h2>"Call a vote on an award"</h2>
      <ShortageAlert headcount={thread.stage.headcount}/>
      <Field
        label="Award in dollars"
        name="amount"
        inputmode="numeric"
        value={@suggested}
        required
      />
      <Field label="Days to wait" name="wait_days" inputmode="numeric" value="7" required/>
      <p class="muted">
        "The wait can be 0 to 30 days. You can end the vote once it's over, or sooner if everyone eligible has voted."
      </p>
      <FormButtons label="Call the vote" on.cancel={on.close()}/>
    </form>
  </dialog.Dialog>
}

pub view VotePanel(voting: Voting, stage: Stage, my_id: Str, is_officer: Bool) {
  live decision = calls.deciding_on(voting.motion)
  live ending = calls.deciding_on(stage)
  live mine = voting.poll.ballots.first_where(it => it.voter_id == my_id)?.choice

  <div class="card stack vote" role="region" aria-label="The vote">
    <h2>"Vote on an award of {words.dollars(voting.poll.amount)}"</h2>
    if stage.headcount.seats.any(seat => seat.id == my_id and seat.is_eligible) {
      <div class="choices" role="group" aria-label="Your ballot">
        for choice in Choice.all {
          <button
            class.primary={@mine == choice}
            aria-pressed={@mine == choice}
            on.click={await Server.votes.cast(@decision.seen, choice)}
          >
            {words.choice(choice)}
          </button>
        }
      </div>
      <small class="muted">"You can change your ballot until the vote is ended or canceled."</small>
    }
    <Ballots poll={voting.poll}/>
    <p class="awaited">"Yet to vote: " <NameList names={voting.awaited}/> "."</p>
    <p class="terms muted">
      "It needs {voting.minimum.with_noun("counted ballot", "counted ballots")}. "
      "End of the wait: {locale.date_time(voting.wait_ends)}."
    </p>
    if is_officer {
      <div class="row">
        <button
          on.click={
            if await dialog.confirm(
              "End this vote?",
              detail: "That closes the thread, with the outcome that the ballots give.",
              accept: "End it",
              decline: "Not yet",
            ) {
              await Server.outcomes.end_vote(@ending.seen)
            }
          }
        >
          "End the vote"
        </button>
        <button
          class="ghost"
          on.click={
            if await dialog.confirm(
              "Cancel this vote?",
              detail: "The thread will keep its ballots, but they won't carry over to another vote.",
              accept: "Cancel it",
              decline: "Keep it",
              is_destructive: true,
            ) {
              await Server.votes.cancel(@decision.seen)
            }
          }
        >
          "Cancel the vote"
        </button>
      </div>
    }
  </div>
}

pub view Ballots(poll: Poll) {
  <p class="tally"><strong>{words.tally(poll.tally)}</strong></p>
  <ul class="ballots">
    for ballot in poll.ballots.sorted_by(it => it.name[..]) key ballot.voter_id {
      <li>
        <span class.muted={ballot.bar is not none}>
          <bdi>{ballot.name}</bdi> ": {words.choice(ballot.choice)}"
        </span>
        if ballot.bar is some(bar) {
          " "
          <span class="badge warning">"Not counted: {words.bar(bar)}"</span>
        }
      </li>
    }
  </ul>
}
