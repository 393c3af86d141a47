// Names each rule, and has the store check it. ../rules.stet spells them out, under the same
// headings.
part of state

pub State is saved_state.Stored {
  keeps_members = true
  keeps_jobs = true
  staff_role = Role.secretary.rank()  // The lowest rank for an export that takes `Staff`.

  // These hold of all the rows, so a start also checks them on a backup, or another release's data.
  fn invariants(before: State, after: State, edit checks: saved_state.Checks) {
    dossiers = checks.keeps_rule(
      "every application has a dossier",
      rules.applications_have_dossiers(before, after),
    )
    proved require dossiers

    checks.guard_rule("a link leads to a main name", rules.links_lead_to_main_names(before, after))
    checks.guard_rule(
      "a name that's linked takes its other names along",
      rules.no_name_is_left_behind(before, after),
    )
    proved require if before.has_direct_links() and checks.have_passed() {
      after.has_direct_links()
    }
  }

  // This runs after every change, and nothing is saved if a rule is broken. Those that are followed
  // by `proved require` are also proved of every mutation.
  fn rules(before: State, after: State, edit tx: saved_state.Tx) {
    // ## People

    tx.guard_rule(
      "everyone has the role and the standing of their account",
      rules.accounts_match(after, tx),
    )
    tx.guard_rule(
      "nobody is added without an account",
      rules.people_have_accounts(before, after, tx),
    )

    // This isn't an invariant, since the first release may have saved two people with one name.
    own_names = tx.keeps_rule(
      "nobody is given a name that someone else has",
      rules.new_names_are_free(before, after),
    )
    proved require own_names

    // ## Organizations

    organizations_stay =
      tx.keeps_rule("an organization is never removed", rules.organizations_stay(before, after))
    proved require organizations_stay

    linkers = tx.keeps_rule(
      "only an officer with no tie to an organization renames, links or separates it",
      rules.organizations_are_guarded(before, after, tx),
    )
    proved require linkers

    // This one's proof rests on the links being direct.
    new_links = rules.new_links_are_guarded(before, after, tx)
    tx.guard_rule("only an officer with no tie to an organization links a name to it", new_links)
    if not tx.skips_proof {
      proved require if before.has_direct_links() { new_links }
    }

    // No mutation even tries to save a chain of links, which `invariants` would refuse.
    if not tx.skips_proof {
      proved require if before.has_direct_links() { after.has_direct_links() }
    }

    // ## Ties

    own_ties = tx.keeps_rule("only you declare your ties", rules.ties_are_own(before, after, tx))
    proved require own_ties

    record = tx.keeps_rule(
      "a tie is never removed, and each correction is recorded",
      rules.corrections_are_recorded(before, after, tx),
    )
    proved require record

    correctors = tx.keeps_rule(
      "only an officer with no tie to its organization strikes out or backdates a tie",
      rules.corrections_are_allowed(before, after, tx),
    )
    proved require correctors

    officers_dates = tx.keeps_rule(
      "nobody ends their own tie before the date that an officer gave it",
      rules.officers_dates_stand(before, after, tx),
    )
    proved require officers_dates

    no_way_back =
      tx.keeps_rule("nobody lets themselves back in", rules.stays_shut_out(before, after, tx))
    proved require no_way_back

    // ## Applications

    openers = tx.keeps_rule(
      "only the secretary opens an application, and only an officer with no tie changes one",
      rules.applications_are_guarded(before, after, tx),
    )
    proved require openers

    notes = tx.keeps_rule(
      "each change to an application adds to its thread",
      rules.edits_are_noted(before, after),
    )
    proved require notes

    // ## Threads

    writers = tx.keeps_rule(
      "a post is in its writer's name, and nobody who is shut out writes one",
      rules.writers_are_let_in(before, after, tx),
    )
    proved require writers

    posts_stay =
      tx.keeps_rule("a post is never changed or removed", rules.entries_stay(before, after))
    proved require posts_stay

    closing = tx.keeps_rule(
      "nobody posts in a closed thread",
      rules.closed_threads_are_quiet(before, after),
    )
    proved require closing

    closed_stay = tx.keeps_rule(
      "an application never changes while its thread is closed",
      rules.closed_applications_stay(before, after),
    )
    proved require closed_stay

    // ## Votes

    callers = tx.keeps_rule(
      "only an officer with no tie starts or stops a vote, and its thread notes that",
      rules.votes_are_guarded(before, after, tx),
    )
    proved require callers

    fixed_terms = tx.keeps_rule(
      "a vote starts in an open thread with the minimum in force, and its terms never change",
      rules.votes_keep_their_terms(before, after),
    )
    proved require fixed_terms

    votes_stop = tx.keeps_rule(
      "a vote never outlasts a change to its application",
      rules.changes_stop_votes(before, after),
    )
    proved require votes_stop

    by_ballot = tx.keeps_rule(
      "a new Recommended or Declined is what enough ballots of those who are eligible give",
      rules.outcomes_follow_ballots(before, after, tx),
    )
    proved require by_ballot

    own_ballots = tx.keeps_rule(
      "only you cast or change your ballot, and only while you're eligible",
      rules.ballots_are_own(before, after, tx),
    )
    proved require own_ballots

    // ## The minimum

    minimum =
      tx.keeps_rule("only an officer sets the minimum", rules.minimum_is_guarded(before, after, tx))
    proved require minimum

    minimum_record = tx.keeps_rule(
      "the latest change of the minimum is on record",
      rules.minimum_change_is_recorded(before, after, tx),
    )
    proved require minimum_record
  }
}
