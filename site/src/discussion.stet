// A thread's posts, and the form for adding one.
import avatar { Avatar }
import icons { Icon }
import locale
import widgets/relative_time { RelativeTime }
import ../../src/threads { Entry, Minute, Thread, Warning }
import ./badges { OutcomeBadge }
import ./layout { AskBeforeLeaving }
import ./typed { NameList }
import ./voting { Ballots }
import ./words

pub view Discussion(thread: Thread) {
  live entry_count = thread.entries.size

  task keep_bookmark {
    restart on @entry_count

    if @entry_count > 0 {
      await Server.threads.mark_read(thread.stage.id, @entry_count)
    }
  }

  <h2>"Discussion"</h2>
  if thread.entries.is_empty() { <p class="empty">"Nobody has posted yet."</p> }
  <ol>
    for entry in thread.entries { <EntryRow entry={entry}/> }
  </ol>
  if thread.outcome is none { <PostForm id={thread.stage.id}/> }
}

view EntryRow(entry: Entry) {
  <li class="entry" class.marked={not entry.warnings.is_empty()}>
    <Avatar name={entry.author}/>
    <div class="body">
      <p class="byline">
        <strong><bdi>{entry.author}</bdi></strong>
        <small class="muted">
          <RelativeTime at={entry.at} is_past={true}/>" · {locale.date_time(entry.at)}"
        </small>
      </p>
      for i, warning in entry.warnings key i {
        <p class="caution warning">
          <Icon name={icons.triangle_alert}/>
          <span><Caution author={entry.author} warning={warning}/></span>
        </p>
      }
      match entry.content {
        :post(text) => <p class="prose">{text}</p>
        :edited(added, removed) => <EditNote added={added} removed={removed}/>
        :edited_amount(added, removed, was, became) => <EditNote
          added={added}
          removed={removed}
          was={was}
          became={became}
        />
        :closed(minute) => <ClosingMinute minute={minute}/>
        :reopened => <p class="event">"Reopened the thread."</p>
        :vote_called(award, wait_ends) => <p class="event">
          "Called a vote on an award of {words.dollars(award)}, "
          "with a wait until {locale.date_time(wait_ends)}."
        </p>
        :vote_canceled(poll, is_by_edit) => <div class="body canceled">
          <p class="event">
            if is_by_edit { "That edit canceled" } else { "Canceled" }
            " the vote on an award of {words.dollars(poll.amount)}."
          </p>
          <Ballots poll={poll}/>
        </div>
      }
    </div>
  </li>
}

view ClosingMinute(minute: Minute) {
  <div class="body minute">
    <p>"Closed the thread: " <OutcomeBadge outcome={minute.outcome}/></p>
    if minute.poll is some(poll) {
      <p>
        "The vote was on an award of {words.dollars(poll.amount)}, "
        "and needed {minute.minimum.with_noun("counted ballot", "counted ballots")}."
      </p>
      <Ballots poll={poll}/>
    }
    <p class="event">
      "Eligible: " <NameList names={minute.eligible}/> ". "
      "Stepped out: " <NameList names={minute.stepped_out}/> "."
    </p>
    if minute.eligible.size < minute.minimum {
      <p class="danger">"That was fewer than the minimum of {minute.minimum}."</p>
    }
  </div>
}

view EditNote(added: [Text], removed: [Text], was: Int? = none, became: Int? = none) {
  <p class="event">
    "Edited the application."
    if not added.is_empty() { " Added " <NameList names={added}/> "." }
    if not removed.is_empty() { " Took off " <NameList names={removed}/> "." }
    if was != became {
      " Changed the amount from {amount(was)} to {amount(became)}."
    }
  </p>
}

fn amount(dollars: Int?) -> Text { dollars.map(it => words.dollars(it)) else "none" }

view Caution(author: Str, warning: Warning) {
  <bdi>{author}</bdi>
  if warning.is_late {
    declared = locale.moment_date(warning.declared_at)
    " declared a tie to " <bdi>{warning.organization}</bdi> " on {declared}, after this was posted."
  } else {
    "'s tie to " <bdi>{warning.organization}</bdi> " came to apply here after this was posted."
  }
}

// An unsent post isn't kept on the device, where it would outlast its writer's access.
view PostForm(id: Str) {
  <AskBeforeLeaving form_id="new-post"/>
  <form
    id="new-post"
    data-never-store=""
    key={id}
    on.submit={
      await Server.threads.post(id, form)
      form.reset()
    }
  >
    <div>
      <textarea
        name="text"
        aria-label="Your post"
        placeholder="Add to the discussion…"
        rows="3"
        required
      ></textarea>
    </div>
    <div class="row">
      <small class="muted">"Posts are part of the record, and can't be edited."</small>
      <button class="primary end">"Post"</button>
    </div>
  </form>
}
