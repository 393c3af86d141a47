// Reading an application's thread, and posting in it.
import calls
import server/backend { Now, Tx, User }
import server/private_rows { Private }
import ./access { Admission }
import ./ballots { Voting }
import ./conflicts
import ./hindsight { Hindsight }
import ./marks { Ladder }
import ./quorum { Headcount }
import ./state { Application, Dossier, Outcome, State, Tie }

pub type Content = state.Content
pub type Minute = state.Minute
pub type PostText = state.PostText

// A tie that a post's writer has. It isn't late if it was declared before the post, and only came
// to matter afterward, as when a partner is added.
pub data Warning { organization: Text, declared_at: Moment, is_late: Bool }

pub data Entry { key id: Text, author: Text, at: Moment, content: Content, warnings: List<Warning> }

pub data MinimumChange { author: Text, at: Moment, was: Int }

// What an officer goes by when they end a vote, or close or reopen a thread. If it has changed
// since their screen was drawn, they're asked to look again. A late tie can mark a post without
// emptying a seat, so the warnings are here too.
pub data Stage {
  id: Text,
  entry_count: Int,
  headcount: Headcount,
  minimum_change: MinimumChange?,  // only while it's open
  voting: Voting?,                 // only while a vote is under way
  hindsight: Hindsight?,           // only while it's closed
  warnings: Set<Warning>,
  warning_count: Int,
}

pub data Thread {
  stage: Stage,
  title: Text,
  applicant: Text,
  partners: List<Text>,
  amount: Int?,
  summary: Text,
  opened_at: Moment,
  outcome: Outcome?,
  award: Int?,
  entries: List<Entry>,
}

pub type Visit = stepped_out(title: Text) | admitted(Thread)

export query visit(user: User, db: State, now: Now, id: Text) -> Visit {
  // Someone who is shut out gets the title and nothing else, and everyone else gets it all.
  claim if db.applications.row(id) is some(application) {
    if conflicts.is_shut_out(db, user.id, application, now) {
      succeeds and result == :stepped_out(application.title)
    } else {
      succeeds and result is :admitted(given) and is_whole(given, db, id, application, now)
    }
  }

  admission = access.admit(db, user, id, now) else return :stepped_out(access.title(db, id))
  :admitted(thread(db, admission, now))
}

pub fn thread(db: State, admission: Admission, now: Moment) -> Thread {
  claim if admission.is_from(db) {
    is_whole(result, db, admission.id, admission.application, now)
  }

  (application, dossier) = (admission.application, admission.dossier(db))
  ladders = marks.ladders_for(db, marks.all_ladders(db), application)
  entries =
    admission.entries(db).map(((id, entry)) => shown(db, application, ladders, id, entry, now))
  warnings = entries.flat_map(entry => entry.warnings)
  Thread {
    stage: Stage {
      id: admission.id,
      entry_count: entries.size,
      headcount: quorum.headcount(db, application, now),
      minimum_change: minimum_change(db, dossier),
      voting: admission.vote(db).map(it => ballots.voting(db, admission.id, application, it, now)),
      hindsight: dossier.outcome.map(_ => hindsight.on_closing(db, admission, ladders, now)),
      warnings: Set.of(warnings),
      warning_count: warnings.size,
    },
    title: application.title,
    applicant: db.organization_name(application.applicant_id),
    partners: application.partner_ids.map(id => db.organization_name(id)),
    amount: dossier.amount,
    summary: dossier.summary,
    opened_at: dossier.opened_at,
    outcome: dossier.outcome,
    award: dossier.award,
    entries,
  }
}

fn minimum_change(db: State, dossier: Dossier) -> MinimumChange? {
  change = try db.minimum_change
  if dossier.outcome is not none or change.at <= dossier.opened_at { return none }
  MinimumChange { author: db.name_of(change.by_id), at: change.at, was: change.was }
}

fn shown(
  db: State,
  application: Application,
  ladders: [Ladder],
  id: Str,
  entry: state.Entry,
  now: Moment,
) -> Entry {
  proved require marks.are_ladders_for(ladders, db, application)
  claim result.id == id and is_faithful(result, db, entry, application, now)

  firsts = marks.firsts_to_mark(db, ladders, entry.author_id, entry.at, application, now)
  warnings = firsts.map(first => Warning {
    organization: db.organization_name(first.organization_id),
    declared_at: first.declared_at,
    is_late: first.declared_at >= entry.at,
  })

  Entry { id, author: db.name_of(entry.author_id), at: entry.at, content: entry.content, warnings }
}

export mutation post(user: User, edit db: State, edit tx: Tx, id: Text, text: PostText) {
  // Anyone who isn't shut out can post in an open thread, and it's saved there as they wrote it.
  claim succeeds
    == ((old db).applications.row(id) is some(application)
      and not conflicts.is_shut_out(old db, user.id, application, tx.now)
      and (old db).saved_dossier(id)?.outcome is none)
  claim if succeeds {
    db.has_added(old db, id, state.Entry {
      author_id: tx.user_id,
      at: tx.now,
      content: :post(text),
    })
  }

  admission = access.enter(db, user, id, tx.now)
  if admission.dossier(db).outcome is not none {
    fail calls.invalid("This thread has been closed, so your post wasn't saved.")
  }

  add_entry(edit db, edit tx, admission, :post(text))
}

// The page passes how many entries it has shown, so that one which is still on its way stays new.
export mutation mark_read(user: User, edit db: State, edit tx: Tx, id: Text, entry_count: Int) {
  if access.admit(db, user, id, tx.now) is none { return }
  read_count = min(entry_count, db.entries.count_under(id))
  if read_count > (db.bookmarks.get((user.id, id)) else 0) {
    db.bookmarks.put((user.id, id), read_count)
  }
}

pub fn add_entry(edit db: State, edit tx: Tx, admission: Admission, take content: Content) {
  claim db.has_added(old db, admission.id, state.Entry {
    author_id: tx.user_id,
    at: tx.now,
    content: old content,
  })

  entry = state.Entry { author_id: tx.user_id, at: tx.now, content }
  db.entries.insert((admission.id, tx.new_id()), Private(admission.id, entry))
}

// ## What the claims mean

// A thread has its own application's details and count, and each of its entries once, in order.
spec fn is_whole(given: Thread, db: State, id: Str, application: Application, now: Moment) -> Bool {
  Thread { amount, summary, opened_at, outcome, .. } = given
  given.stage.id == id
    and given.title == application.title
    and given.applicant == db.organization_name(application.applicant_id)
    and given.partners == application.partner_ids.map(it => db.organization_name(it))
    and db.saved_dossier(id) is some(dossier)
    and (amount, summary, opened_at, outcome)
      == (dossier.amount, dossier.summary, dossier.opened_at, dossier.outcome)
    and given.award == dossier.award
    and given.stage.headcount == quorum.headcount(db, application, now)
    and tells_of_minimum(given, db)
    and (given.stage.hindsight is none) == (outcome is none)
    and (given.stage.hindsight is not some(told)
      or hindsight.is_true(told, db, id, application, now))
    and (given.stage.voting is none) == (db.saved_vote(id) is none)
    and ((given.stage.voting, db.saved_vote(id)) is not (some(voting), some(vote))
      or ballots.is_true(voting, db, id, application, vote, now))
    and given.entries.map(entry => entry.id) == db.entry_ids(id)
    and every entry in given.entries {
      db.saved_entry(id, entry.id) is some(saved)
        and is_faithful(entry, db, saved, application, now)
    }
}

// An open thread tells of the latest change to the minimum, if that came after it was opened.
spec fn tells_of_minimum(given: Thread, db: State) -> Bool {
  if given.outcome is none and db.minimum_change is some(change) and given.opened_at < change.at {
    given.stage.minimum_change is some(told)
      and (told.author, told.at, told.was) == (db.name_of(change.by_id), change.at, change.was)
  } else {
    given.stage.minimum_change is none
  }
}

// An entry is shown as it was written. It's marked just when its writer is shut out, or would have
// been when they wrote it. Its warnings are about just the organizations that are the reason, and
// each goes by the first declared of the ties to that organization that mark the entry.
spec fn is_faithful(
  entry: Entry,
  db: State,
  saved: state.Entry,
  application: Application,
  now: Moment,
) -> Bool {
  state.Entry { author_id: writer_id, at, content } = saved
  (entry.author, entry.at, entry.content) == (db.name_of(writer_id), at, content)
    and entry.warnings.is_empty() != marks.is_marked(db, writer_id, at, application, now)
    and every warning in entry.warnings {
      any id: Text {
        db.ties.row(id) is some(tie)
          and marks.is_first_to_mark(db, tie, writer_id, at, application, now)
          and tells_of(warning, db, tie, saved)
      }
    }
    and every id: Text {
      if db.ties.row(id) is some(tie)
          and marks.does_mark(db, tie, writer_id, at, application, now) {
        any first_id: Text {
          db.ties.row(first_id) is some(first)
            and db.main_id(first.organization_id) == db.main_id(tie.organization_id)
            and marks.is_first_to_mark(db, first, writer_id, at, application, now)
            and entry.warnings.any(it => tells_of(it, db, first, saved))
        }
      }
    }
}

spec fn tells_of(warning: Warning, db: State, tie: Tie, saved: state.Entry) -> Bool {
  warning.organization == db.organization_name(tie.organization_id)
    and warning.declared_at == tie.declared_at
    and warning.is_late == (saved.at <= tie.declared_at)
}
