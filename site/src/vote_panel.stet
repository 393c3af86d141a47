// The vote that's under way in a thread.
import locale
import ../../src/ballots { Voting }
import ./words

pub view VotePanel(voting: Voting) {
  <div class="card stack vote" role="region" aria-label="The vote">
    <h2>"Vote on an award of {words.dollars(voting.amount)}"</h2>
    <p class="terms muted">
      "It needs {voting.minimum.with_noun("counted ballot", "counted ballots")}. "
      "End of the wait: {locale.date_time(voting.wait_ends)}."
    </p>
  </div>
}
