// An applicant's track record: what else it has asked for, and what it was given.
import locale
import ../../src/track_record { Line, TrackRecord }
import ./badges { AwardBadge, OutcomeBadge }
import ./words

// Everyone gets the same words about stepping out, so they don't show whether one was left out.
pub view TrackRecordPanel(record: TrackRecord) {
  <section class="card stack others" aria-labelledby="others-heading">
    <h2 id="others-heading">"Other applications from this applicant"</h2>
    if record.lines.is_empty() {
      <p>"None to show."</p>
    } else {
      <ul>
        for line in record.lines { <LineRow line={line}/> }
      </ul>
      <p class="total">"Total of these awards: " <strong>{words.dollars(record.total)}</strong></p>
    }
    <small class="muted">"This leaves out any that you've stepped out of."</small>
  </section>
}

view LineRow(line: Line) {
  <li>
    <a href="/applications/{line.id}"><bdi>{line.title}</bdi></a>
    " "
    <div class="standing">
      if line.outcome is some(outcome) {
        <OutcomeBadge outcome={outcome}/>
      } else {
        <span class="badge primary">"Open"</span>
      }
      if line.award is some(award) {
        " "
        <AwardBadge award={award}/>
      }
      if line.is_in_doubt {
        " "
        <span class="badge danger">"in doubt"</span>
      }
    </div>
    " "
    <small class="muted">
      "Opened {locale.moment_date(line.opened_at)}"
      if line.amount is some(amount) { " · {words.dollars(amount)} requested" }
    </small>
  </li>
}
