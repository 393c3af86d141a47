import server/backend
import server/private_rows { Private }
import ./board
import ./state { Dossier, Organization, Person, Tie }
import ./terms { Term }
import ./threads
import ./support/dates { ended, moment }

// Sam closed this thread in March 2027 under an older release, with Ann and both Bos eligible, and
// then edited it. An earlier closing had counted Cy.
fn with_older_closing() -> State {
  var db = State {}
  for (id, name) in [("ann", "Ann"), ("bo", "Bo"), ("twin", "Bo"), ("cy", "Cy"), ("sam", "Sam")] {
    db.people.insert(id, Person { name, role: :member, standing: :left })
  }

  (at, outcome) = (moment("2027-03-01T15:00:00Z"), state.Outcome.recommended)
  db.organizations.insert("clinic", Organization { name: "Clinic" })
  db.applications.insert("meals", Application {
    title: "Meals",
    applicant_id: "clinic",
    partner_ids: [],
  })

  db.dossiers.insert("meals", Private("meals", Dossier {
    summary: "",
    amount: none,
    opened_at: at,
    outcome,
  }))

  contents: List<state.Content> = [
    :closed(Minute { outcome, eligible: ["Cy"], stepped_out: [], minimum: 1 }),
    :reopened,
    :closed(Minute { outcome, eligible: ["Ann", "Bo", "Bo"], stepped_out: ["Cy"], minimum: 2 }),
    :edited([], []),
  ]

  for number, content in contents {
    db.entries.insert(("meals", "{number}"), Private("meals", Entry {
      author_id: "sam",
      at,
      content,
    }))
  }

  db
}

// Declares a tie ten years later, and returns what the thread and the card then say.
fn after_tie(edit db: State, member_id: Str, term: Term = :current) -> (List<Text>, Bool) {
  (reader, now) = (backend.fake_user("reader"), moment("2037-03-01T15:00:00Z"))
  tie = Tie {
    member_id,
    organization_id: "clinic",
    nature: :board,
    note: "",
    term,
    declared_at: now,
  }

  db.ties.put(member_id, tie)
  :closed(_, told) = board.list(reader, db, now).cards[0].status else panic("it's closed")
  :admitted(thread) = threads.visit(reader, db, now, "meals") else panic("they have no ties")
  expect thread.stage.hindsight == told

  // It had no vote, so it keeps its outcome, with no award, and is never in doubt.
  expect thread.outcome is some(:recommended) and thread.award is none and told.recount is none
  (told.tied, told.is_short)
}

test "an older release's closing goes by its names, and by who closed it" {
  var db = with_older_closing()
  expect after_tie(edit db, "cy") == ([], false)
  expect after_tie(edit db, "ann", term: ended("2025-02-28")) == ([], false)
  expect after_tie(edit db, "sam") == (["Sam"], false)
  expect after_tie(edit db, "twin") == (["Sam", "Bo"], false)
  expect after_tie(edit db, "ann", term: ended("2025-03-01")) == (["Ann", "Sam", "Bo"], true)
}
