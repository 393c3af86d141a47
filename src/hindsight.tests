import server/backend
import ./board
import ./state { Dossier, Organization, Person, Tie }
import ./terms { Term }
import ./support/dates { ended, moment }
import ./support/stored { first_release_closing, put_thread, thread_in }

// Sam closed this thread in March 2027 under an older release, with Ann and both Bos eligible, and
// then edited it. An earlier closing had counted Cy.
fn with_older_closing() -> State {
  var db = State {}
  for (id, name) in [("ann", "Ann"), ("bo", "Bo"), ("twin", "Bo"), ("cy", "Cy"), ("sam", "Sam")] {
    db.people.insert(id, Person { name, role: :member, standing: :left })
  }

  contents: List<state.Content> = [
    first_release_closing(["Cy"], [], 1),
    :reopened,
    first_release_closing(["Ann", "Bo", "Bo"], ["Cy"], 2),
    :edited([], []),
  ]

  at = moment("2027-03-01T15:00:00Z")
  put_thread(edit db, "meals", "Meals", at, outcome: :recommended, contents: contents)
  db
}

// Declares a tie ten years later, and returns what the thread and the card then say.
fn after_tie(edit db: State, member_id: Str, term: Term = :current) -> (List<Text>, Bool) {
  (reader, now) = (backend.fake_user("reader"), moment("2037-03-01T15:00:00Z"))
  tie = Tie {
    member_id,
    organization_id: "clinic",
    nature: :board,
    note: "",
    term,
    declared_at: now,
  }

  db.ties.put(member_id, tie)
  :closed(_, told) = board.list(reader, db, now).cards[0].status else panic("it's closed")
  thread = thread_in(db, "meals", now)
  expect thread.stage.hindsight == told

  // It had no vote, so it keeps its outcome, with no award, and is never in doubt.
  expect thread.outcome is some(:recommended) and thread.award is none and told.recount is none
  (told.tied, told.is_short)
}

test "an older release's closing goes by its names, and by who closed it" {
  var db = with_older_closing()
  expect after_tie(edit db, "cy") == ([], false)
  expect after_tie(edit db, "ann", term: ended("2025-02-28")) == ([], false)
  expect after_tie(edit db, "sam") == (["Sam"], false)
  expect after_tie(edit db, "twin") == (["Sam", "Bo"], false)
  expect after_tie(edit db, "ann", term: ended("2025-03-01")) == (["Ann", "Sam", "Bo"], true)
}
