// Ties that come to light after a closing.
import calls { Edit }
import test_tabs { css }
import server/backend
import server/scenarios { TestClient }
import ./board
import ./main { play }
import ./people
import ./state { Person, Tie }
import ./terms { Term }
import ./threads
import ./votes
import ./support/accounts { id_of, joined }
import ./support/committee { Committee, convene }
import ./support/dates { ended, moment }
import ./support/steps {
  all_vote, change_minimum, close_thread, declare, end_vote, hold_vote, reopen_thread, set_term,
}
import ./support/stored { first_release_closing, put_thread, thread_in }

// These two give the warnings on a closed thread, and the badges on its card.
fn alerts(reader: TestClient, id: Str) -> List<Text> {
  tab = reader.open_tab("/applications/{id}")
  texts = tab.texts(css(".alert"))
  tab.close()
  texts
}

fn badges(reader: TestClient) -> List<Text> {
  tab = reader.open_tab("/?shelf=closed")
  texts = tab.texts(css(".outcome")) + tab.texts(css(".facts .badge"))
  tab.close()
  texts
}

const too_few = "This outcome rests on too few eligible members. The minimum was 3 at the closing."
const without = "Without the ballots of those with a tie, the tally is"
const in_doubt = "This outcome is in doubt."

test "a closed thread names those with a tie, and says when that leaves too few"
    with scenarios, test_tabs {
  play(() => {
    Committee { secretary, bo, cy, dee, meals, .. } = convene()
    close_thread(dee, meals, :referred)
    declare(dee, "Food Bank")
    just_dee: List<Text> = [
      "Dee was in the room at the closing, and has a tie to this application.",
    ]
    expect alerts(bo, meals) == just_dee
      and badges(bo) == ["Referred", "Someone with a tie took part"]

    declare(cy, "Food Bank")
    both: List<Text> = [
      "Cy and Dee were in the room at the closing, and have ties to this application.",
      too_few,
    ]
    short: List<Text> = ["Referred", "Someone with a tie took part", "Closed with too few"]
    expect alerts(bo, meals) == both and badges(bo) == short
    change_minimum(secretary, 1)
    _ = joined("Ed")
    expect alerts(bo, meals) == both and badges(bo) == short
    expect bo.open_tab("/applications/{meals}").texts(css(".minute p"))
      == ["Closed the thread: Referred", "Eligible: Ann, Bo, Cy, and Dee. Stepped out: Nobody."]
    for person in [cy, dee] {
      expect person.send(Server.threads.visit(meals)) == :stepped_out("Weekend meals")
      expect badges(person).is_empty()
    }

    set_term(secretary, cy, :mistaken)
    expect alerts(bo, meals) == just_dee
      and badges(bo) == ["Referred", "Someone with a tie took part"]
  })
}

test "it names the secretary who closed it, though they had no seat" with scenarios, test_tabs {
  play(() => {
    Committee { secretary, bo, meals, .. } = convene()
    close_thread(secretary, meals, :referred)
    secretary.send(Server.people.set_left(id_of("Ann"), true))
    expect alerts(bo, meals).is_empty() and badges(bo) == ["Referred"]
    declare(secretary, "Food Bank")
    expect alerts(bo, meals)
      == ["Secretary was in the room at the closing, and has a tie to this application."]
    expect badges(bo) == ["Referred", "Someone with a tie took part"]
  })
}

test "a late tie takes a ballot out of the tally, and the other outcome puts it in doubt"
    with scenarios, test_tabs {
  play(() => {
    Committee { ann, bo, cy, dee, meals, .. } = convene()
    ed = joined("Ed")
    dee.send(Server.votes.call(meals, 10_000, 7))
    all_vote([ann, bo, ed], meals, :yes)
    all_vote([cy], meals, :no)
    all_vote([dee], meals, :abstain)
    end_vote(dee, meals)
    tab = cy.open_tab("/applications/{meals}")
    record = tab.texts(css(".minute"))

    declare(ann, "Food Bank")
    expect alerts(cy, meals) == [
      "Ann was in the room at the closing, and has a tie to this application.",
      "{without} 2 yes, 1 no and 1 abstention. That gives the same outcome.",
    ]
    expect badges(cy) == ["Recommended", "Award: $10,000", "Someone with a tie took part"]

    declare(bo, "Food Bank")
    expect alerts(cy, meals)[1..]
      == ["{in_doubt} {without} 1 yes, 1 no and 1 abstention. That gives the other outcome."]
    expect badges(cy)
      == ["Recommended", "Award: $10,000", "Someone with a tie took part", "Outcome in doubt"]
    tab.reload()
    expect tab.texts(css("hgroup .badge")) == ["Recommended", "Award: $10,000", "Outcome in doubt"]

    reopen_thread(dee, meals)
    tab.reload()
    expect tab.count(css("hgroup .badge")) == 0 and tab.count(css(".alert")) == 0
    expect tab.texts(css(".minute")) == record and tab.count(css(".vote")) == 0
    expect cy.open_tab("/").texts(css(".facts span")) == ["$12,500", "0 posts"]
  })
}

test "so does a tie that leaves too few ballots, until it's struck out" with scenarios, test_tabs {
  play(() => {
    Committee { secretary, ann, bo, cy, dee, meals } = convene()
    ed = joined("Ed")
    hold_vote(dee, meals, 10_000, yes: [ann, bo], abstain: [cy])

    declare(ed, "Food Bank")
    just_ed: List<Text> = ["Ed was in the room at the closing, and has a tie to this application."]
    expect alerts(bo, meals) == just_ed

    declare(cy, "Food Bank")
    expect alerts(bo, meals) == [
      "Cy and Ed were in the room at the closing, and have ties to this application.",
      "{in_doubt} {without} 2 yes, 0 no and 0 abstentions. That's fewer ballots than the vote's minimum of 3.",
    ]
    expect badges(bo)
      == ["Recommended", "Award: $10,000", "Someone with a tie took part", "Outcome in doubt"]

    set_term(secretary, cy, :mistaken)
    expect alerts(bo, meals) == just_ed
      and badges(bo) == ["Recommended", "Award: $10,000", "Someone with a tie took part"]
  })
}

test "a Declined is in doubt if a tied member's no decided it" with scenarios, test_tabs {
  play(() => {
    Committee { ann, bo, cy, dee, meals, .. } = convene()
    hold_vote(dee, meals, 10_000, yes: [ann, bo], no: [cy, dee])
    declare(cy, "Food Bank")
    expect badges(bo) == ["Declined", "Someone with a tie took part", "Outcome in doubt"]
  })
}

type Who = ann | bo | cy | dee | secretary
type Event = ties(Who) | is_renamed(Who) | leaves(Who) | loses_seat(Who) | minimum_is_one | ed_joins
type Events = List<Event> where it.size <= 5

test "whatever happens after a closing, only the ties of those who had a part in it count" (
  is_by_chair: Bool,
  is_ann_out: Bool,
  events: Events,
) with scenarios, test_tabs {
  set_time_limit(5m)
  play(() => {
    Committee { secretary, ann, bo, cy, dee, meals } = convene()
    (people, eve) = ([ann, bo, cy, dee, secretary], joined("Eve", :secretary))
    names: List<Text> = ["Ann", "Bo", "Cy", "Dee", "Secretary"]
    ids = names.map(name => id_of(name))
    if is_ann_out { declare(people[0], "Clinic") }
    close_thread(people[Int(if is_by_chair { Who.dee } else { Who.secretary })], meals, :referred)

    var tied = Set<Who>(), gone = Set<Who>()
    for step, event in events {
      match event {
        :ties(who) => if not gone.has(who) {
          declare(people[Int(who)], "Library")
          tied.add(who)
        }
        :is_renamed(who) => {
          was = eve.send(Server.people.list()).filter(it => it.id == ids[Int(who)])[0].name
          _ = eve.send(Server.people.rename(ids[Int(who)], Edit.of(was, "Person {step}")))
        }
        :leaves(who) => {
          eve.send(Server.people.set_left(ids[Int(who)], true))
          gone.add(who)
        }
        :loses_seat(who) => eve.send(Server.people.set_role(ids[Int(who)], :secretary))
        :minimum_is_one => change_minimum(eve, 1)
        :ed_joins => if not gone.has(:secretary) { _ = joined("Ed{step}") }
      }
    }

    counted = Who.all.filter(who => who != :secretary and not (who is :ann and is_ann_out))
    named = Who.all.filter(
      who => tied.has(who) and (counted.has(who) or who is :secretary and not is_by_chair)
    )
    is_short = counted.count(who => not tied.has(who)) < 3
    (thread, card) = (alerts(eve, meals).join(" "), badges(eve))
    expect Who.all.filter(who => thread.contains(names[Int(who)])) == named
    expect thread.contains("too few") == is_short and card.has("Closed with too few") == is_short
    expect card.has("Someone with a tie took part") != named.is_empty()
  })
}

// ## The first release's closings

// Sam closed this thread in March 2027 under the first release, with Ann and both Bos eligible, and
// then edited it. An earlier closing had counted Cy.
fn with_first_release_closing() -> State {
  var db = State {}
  for (id, name) in [("ann", "Ann"), ("bo", "Bo"), ("twin", "Bo"), ("cy", "Cy"), ("sam", "Sam")] {
    db.people.insert(id, Person { name, role: :member, standing: :left })
  }

  contents: List<state.Content> = [
    first_release_closing(["Cy"], [], 1),
    :reopened,
    first_release_closing(["Ann", "Bo", "Bo"], ["Cy"], 2),
    :edited([], []),
  ]

  at = moment("2027-03-01T15:00:00Z")
  put_thread(edit db, "meals", "Meals", at, outcome: :recommended, contents: contents)
  db
}

// Declares a tie ten years later, and returns what the thread and the card then say.
fn after_tie(edit db: State, member_id: Str, term: Term = :current) -> (List<Text>, Bool) {
  (reader, now) = (backend.fake_user("reader"), moment("2037-03-01T15:00:00Z"))
  tie = Tie {
    member_id,
    organization_id: "clinic",
    nature: :board,
    note: "",
    term,
    declared_at: now,
  }

  db.ties.put(member_id, tie)
  :closed(_, told) = board.list(reader, db, now).cards[0].status else panic("it's closed")
  thread = thread_in(db, "meals", now)
  expect thread.stage.hindsight == told

  // It had no vote, so it keeps its outcome, with no award, and is never in doubt.
  expect thread.outcome is some(:recommended) and thread.award is none and told.recount is none
  (told.tied, told.is_short)
}

test "the first release's closing goes by its names, and by who closed it" {
  var db = with_first_release_closing()
  expect after_tie(edit db, "cy") == ([], false)
  expect after_tie(edit db, "ann", term: ended("2025-02-28")) == ([], false)
  expect after_tie(edit db, "sam") == (["Sam"], false)
  expect after_tie(edit db, "twin") == (["Sam", "Bo"], false)
  expect after_tie(edit db, "ann", term: ended("2025-03-01")) == (["Ann", "Sam", "Bo"], true)
}
