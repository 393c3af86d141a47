// The rules that every change has to follow. state/checks.stet names them, and applies them.
import server/private_rows { Private }
import server/saved_state { Tx }
import ./ballots
import ./conflicts
import ./corrections
import ./person_names
import ./quorum
import ./state { Correction, Dossier, MinimumChange, Person, State, Tally, Tie, Vote }
import ./terms

// ## People

pub fn accounts_match(after: State, tx: Tx) -> Bool {
  tx.members.list().items.all(account => {
    after.people.get(account.id) is some(person) and person == Person(person.name, account)
  })
}

// A row with no account would count toward the minimum, though nobody could fill its seat.
pub fn people_have_accounts(before: State, after: State, tx: Tx) -> Bool {
  after.people.all_changes(
    before.people,
    (id, _, saved) => saved is none or tx.members.get(id) is not none,
  )
}

// Readers know a post's writer only by their name.
pub fn new_names_are_free(before: State, after: State) -> Bool {
  after.people.all_changes(before.people, (id, was, saved) => {
    person = saved else return true
    was?.name == person.name or after.people.all().to_list().all(((other_id, other)) => {
      other_id == id or person_names.name_key(other.name) != person_names.name_key(person.name)
    })
  })
}

// ## Organizations

pub fn organizations_stay(before: State, after: State) -> Bool {
  after.organizations.all_changes(before.organizations, (_, _, saved) => saved is not none)
}

pub fn links_lead_to_main_names(before: State, after: State) -> Bool {
  after.organizations.all_changes(before.organizations, (_, _, saved) => {
    main_id = saved?.same_as else return true
    after.organizations.get(main_id) is some(main) and main.same_as is none
  })
}

pub fn no_name_is_left_behind(before: State, after: State) -> Bool {
  after.organizations.all_changes(before.organizations, (id, _, saved) => {
    saved?.same_as is none or not after.organizations.all().values().any(it => it.same_as == id)
  })
}

pub fn organizations_are_guarded(before: State, after: State, tx: Tx) -> Bool {
  after.organizations.all_changes(
    before.organizations,
    (id, was, _) => was is none or is_impartial_officer(before, tx, id),
  )
}

// A link changes just one row, but it's about the organizations at both of its ends.
pub fn new_links_are_guarded(before: State, after: State, tx: Tx) -> Bool {
  after.organizations.all_new_values(
    before.organizations,
    organization => organization.same_as,
    same_as => same_as is not some(main_id) or is_impartial_officer(before, tx, main_id),
  )
}

// ## Ties

pub fn ties_are_own(before: State, after: State, tx: Tx) -> Bool {
  after.ties.all_changes(before.ties, (_, old_tie, new_tie) => {
    old_tie is not none or new_tie?.member_id == tx.user_id
  })
}

pub fn corrections_are_recorded(before: State, after: State, tx: Tx) -> Bool {
  after.ties.all_changes(before.ties, (_, old_tie, new_tie) => {
    was = old_tie else return true
    tie = new_tie else return false
    reason = tie.corrections.last()?.reason else return false
    correction = Correction { by_id: tx.user_id, at: tx.now, was: was.term, reason }
    tie == Tie { ..was, term: tie.term, corrections: was.corrections + [correction] }
  })
}

pub fn corrections_are_allowed(before: State, after: State, tx: Tx) -> Bool {
  after.ties.all_changes(before.ties, (_, old_tie, new_tie) => {
    (some(was), some(tie)) = (old_tie, new_tie) else return true
    if was.member_id == tx.user_id {
      corrections.is_harmless(was.term, tie.term, terms.day_at(tx.now))
    } else {
      is_impartial_officer(before, tx, was.organization_id)
    }
  })
}

pub fn officers_dates_stand(before: State, after: State, tx: Tx) -> Bool {
  after.ties.all_changes(before.ties, (_, old_tie, new_tie) => {
    (some(was), some(:ended(end))) = (old_tie, new_tie?.term) else return true
    was.member_id != tx.user_id
      or corrections.officers_end(was) is not some(earliest)
      or earliest <= end
  })
}

// This looks at the harm itself, so it also stops a way back in that no other rule has foreseen.
pub fn stays_shut_out(before: State, after: State, tx: Tx) -> Bool {
  before.applications.all()
    .keys()
    .all(id => is_let_in(before, tx, id) or not is_let_in(after, tx, id))
}

// ## Applications

pub fn applications_are_guarded(before: State, after: State, tx: Tx) -> Bool {
  after.applications.all_changes(
    before.applications,
    (id, _, saved) => saved is not none and may_save(before, tx, id),
  )
    and after.dossiers.all_changes(
      before.dossiers,
      (id, _, saved) => saved?.owner == id and may_save(before, tx, id),
    )
}

fn may_save(before: State, tx: Tx, application_id: Str) -> Bool {
  role = before.role_of(tx.user_id)
  if not before.applications.has(application_id) { return role is :secretary }
  role.is_officer() and is_let_in(before, tx, application_id)
}

// Reading an application panics without its dossier, which would take down everyone's board.
pub fn applications_have_dossiers(before: State, after: State) -> Bool {
  after.applications.all_changes(before.applications, (id, _, _) => after.dossiers.has(id))
}

// Taking an organization off an application can let someone back in, so it mustn't pass unseen.
pub fn edits_are_noted(before: State, after: State) -> Bool {
  after.applications.all_changes(
    before.applications,
    (id, was, _) => was is none or has_grown(before, after, id),
  )
    and after.dossiers.all_changes(
      before.dossiers,
      (id, was, _) => was is none or has_grown(before, after, id),
    )
}

// ## Threads

pub fn writers_are_let_in(before: State, after: State, tx: Tx) -> Bool {
  after.entries.all_changes(before.entries, (key, _, saved) => {
    if saved is none { return true }
    application_id = key.0
    inside(saved, application_id)?.author_id == tx.user_id and is_let_in(before, tx, application_id)
  })
}

pub fn entries_stay(before: State, after: State) -> Bool {
  after.entries.all_old_rows(before.entries, _ => false)
}

pub fn closed_threads_are_quiet(before: State, after: State) -> Bool {
  after.entries.all_changes(before.entries, (key, _, saved) => {
    inside(saved, key.0)?.content is not some(:post(_)) or not is_closed(before, key.0)
  })
}

// All that can happen to a closed application is that it's reopened, as it was but for its award.
pub fn closed_applications_stay(before: State, after: State) -> Bool {
  after.applications.all_changes(
    before.applications,
    (id, was, _) => was is none or not is_closed(before, id),
  )
    and after.dossiers.all_changes(before.dossiers, (id, old_row, new_row) => {
      was = inside(old_row, id) else return true
      was.outcome is none or inside(new_row, id) == Dossier { ..was, outcome: none, award: none }
    })
}

// ## Votes

pub fn votes_are_guarded(before: State, after: State, tx: Tx) -> Bool {
  after.votes.all_changes(before.votes, (id, was, saved) => {
    if was is not none and saved is not none { return true }
    before.role_of(tx.user_id).is_officer()
      and is_let_in(before, tx, id)
      and has_grown(before, after, id)
  })
}

pub fn votes_keep_their_terms(before: State, after: State) -> Bool {
  after.votes.all_changes(before.votes, (id, old_row, new_row) => {
    if new_row is none { return true }
    vote = inside(new_row, id) else return false
    if inside(old_row, id) is some(was) {
      return (vote.id, vote.amount, vote.minimum, vote.wait_ends)
        == (was.id, was.amount, was.minimum, was.wait_ends)
    }

    vote.minimum == before.minimum and not is_closed(after, id)
  })
}

// Its ballots were cast on the application as it was. A closing is such a change too.
pub fn changes_stop_votes(before: State, after: State) -> Bool {
  after.applications.all_changes(
    before.applications,
    (id, was, _) => was is none or not after.votes.has(id),
  )
    and after.dossiers.all_changes(before.dossiers, (id, old_row, _) => {
      was = inside(old_row, id) else return true
      was.outcome is not none or not after.votes.has(id)
    })
}

// A new vote has no ballots, so none carries over.
pub fn ballots_are_own(before: State, after: State, tx: Tx) -> Bool {
  after.votes.all_changes(before.votes, (id, old_row, new_row) => {
    vote = inside(new_row, id) else return true
    was = inside(old_row, id) else return vote.ballots.is_empty()
    before.applications.get(id) is some(application)
      and quorum.is_eligible(before, tx.user_id, application, tx.now)
      and keeps_other_ballots(was, vote, tx.user_id)
  })
}

fn keeps_other_ballots(was: Vote, vote: Vote, voter_id: Str) -> Bool {
  claim result
    == (every id, _ in was.ballots { vote.ballots.has(id) }
      and every id, choice in vote.ballots { id == voter_id or was.ballots.get(id) == choice })

  was.ballots.all((id, _) => vote.ballots.has(id))
    and vote.ballots.all((id, choice) => id == voter_id or was.ballots.get(id) == choice)
}

pub fn outcomes_follow_ballots(before: State, after: State, tx: Tx) -> Bool {
  after.dossiers.all_changes(before.dossiers, (id, old_row, new_row) => {
    dossier = inside(new_row, id) else return true
    outcome = dossier.outcome else return true
    if outcome is :withdrawn | :referred { return true }
    if inside(old_row, id) is some(was)
        and (was.outcome, was.award) == (dossier.outcome, dossier.award) {
      return true
    }

    is_voted(before, tx, id, dossier)
  })
}

fn is_voted(before: State, tx: Tx, id: Str, dossier: Dossier) -> Bool {
  application = before.applications.get(id) else return false
  vote = inside(before.votes.get(id), id) else return false
  Tally { yes, no, abstain } = ballots.take_poll(before, application, vote, tx.now).tally
  yes + no + abstain >= vote.minimum
    and if yes > no { dossier.award == vote.amount } else { dossier.outcome is some(:declined) }
}

// ## The minimum

pub fn minimum_is_guarded(before: State, after: State, tx: Tx) -> Bool {
  after.minimum == before.minimum or before.role_of(tx.user_id).is_officer()
}

// Lowering the minimum lifts warnings, even in threads that the officer is shut out of.
pub fn minimum_change_is_recorded(before: State, after: State, tx: Tx) -> Bool {
  if after.minimum == before.minimum { return after.minimum_change == before.minimum_change }
  after.minimum_change == MinimumChange { by_id: tx.user_id, at: tx.now, was: before.minimum }
}

// ## What the rules share

// Returns none if there's no row, or if it belongs to another application.
fn inside<T>(row: Private<T>?, application_id: Str) -> read T? {
  from row

  row?.read(private_rows.read_as(application_id))
}

fn is_closed(db: State, application_id: Str) -> Bool {
  inside(db.dossiers.get(application_id), application_id)?.outcome is not none
}

fn is_let_in(db: State, tx: Tx, application_id: Str) -> Bool {
  db.applications.get(application_id) is some(application)
    and not conflicts.is_shut_out(db, tx.user_id, application, tx.now)
}

fn is_impartial_officer(db: State, tx: Tx, organization_id: Str) -> Bool {
  db.role_of(tx.user_id).is_officer()
    and not conflicts.has_tie(db, tx.user_id, organization_id, tx.now)
}

fn has_grown(before: State, after: State, application_id: Str) -> Bool {
  after.entries.count_under(application_id) > before.entries.count_under(application_id)
}
