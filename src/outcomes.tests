import calls { Edit }
import tasks
import test_tabs { css }
import server/scenarios { TestClient, wait }
import ./main { play }
import ./people
import ./threads
import ./ties
import ./votes
import ./support/accounts { id_of, joined }
import ./support/committee { Committee, convene }
import ./support/steps {
  all_vote, change_minimum, close_thread, declaration, declare, end_vote, hold_vote, read,
  reopen_thread, seen_stage, set_term,
}

test "the chair closes a thread, which records who was left, and reopens it"
    with scenarios, test_tabs {
  play(() => {
    Committee { ann, bo, cy, dee, meals, .. } = convene()
    for person in [ann, bo] { declare(person, "Clinic") }
    tab = dee.open_tab("/applications/{meals}")
    tab.click("Close")
    tab.type("Outcome", "withdrawn")
    tab.click("Close the thread")
    expect tab.texts(css(".minute p")) == [
      "Closed the thread: Withdrawn",
      "Eligible: Cy and Dee. Stepped out: Ann and Bo.",
      "That was fewer than the minimum of 3.",
    ]
    expect not tab.is_visible("Post") and not tab.is_visible("Too few: needs 3")
    expect cy.send(Server.threads.post(meals, "Wait!")) fails e
      and e.message.starts_with("This thread has been closed")

    board = cy.open_tab("/")
    expect board.texts(css("[role=tab]"))
      == ["Open 0", "Awaiting your ballot 0", "Too few left 0", "Closed 1"]
    board.click("Closed 1")
    expect board.texts(css(".outcome")) == ["Withdrawn"]
    expect board.texts(css(".facts .badge")) == ["Closed with too few"]

    for label in ["Reopen", "Reopen it"] { tab.click(label) }
    expect tab.is_visible("Reopened the thread.")
    cy.send(Server.threads.post(meals, "Thank you."))
  })
}

test "only a vote recommends or declines, but too few can refer a thread"
    with scenarios, test_tabs {
  play(() => {
    Committee { ann, bo, cy, dee, meals, .. } = convene()
    _ = joined("Ed")
    untouched = read(dee, meals)
    for outcome in [Outcome.recommended, :declined] {
      expect dee.send(Server.outcomes.close(Seen.of(untouched.stage), outcome)) fails e
        and e.message == "Only a vote can close a thread as Recommended or Declined."
    }

    expect read(dee, meals) == untouched
    for person in [ann, bo, cy] { declare(person, "Food Bank") }
    tab = dee.open_tab("/applications/{meals}")
    tab.click("Call a vote")
    tab.click("Call the vote")
    expect tab.is_visible("A vote needs 3 eligible, and this thread has only 2.")
    tab.click("Cancel")
    tab.click("Close")
    expect tab.texts(css("option")) == ["Withdrawn", "Referred"]
    tab.type("Outcome", "referred")
    tab.click("Close the thread")
    expect tab.texts(css(".minute p")) == [
      "Closed the thread: Referred",
      "Eligible: Dee and Ed. Stepped out: Ann, Bo, and Cy.",
      "That was fewer than the minimum of 3.",
    ]
  })
}

test "a minute doesn't warn if there were just enough members" with scenarios, test_tabs {
  play(() => {
    Committee { ann, dee, meals, .. } = convene()
    declare(ann, "Clinic")
    close_thread(dee, meals, :referred)
    expect dee.open_tab("/applications/{meals}").texts(css(".minute p"))
      == ["Closed the thread: Referred", "Eligible: Bo, Cy, and Dee. Stepped out: Ann."]
  })
}

test "a thread isn't closed by someone who has missed a post or a late tie" with scenarios {
  play(() => {
    Committee { ann, dee, meals, .. } = convene()
    seen = seen_stage(dee, meals)
    if each(true, false) {
      declare(ann, "Clinic")
    } else {
      ann.send(Server.threads.post(meals, "Wait!"))
    }

    expect dee.send(Server.outcomes.close(seen, :referred)) fails e
      and e.code == "changed_elsewhere"
  })
}

test "nor by someone who has missed the late tie of a writer who has no seat" with scenarios {
  play(() => {
    Committee { secretary, dee, meals, .. } = convene()
    secretary.send(Server.threads.post(meals, "Their books are in order."))
    seen = seen_stage(dee, meals)
    declare(secretary, "Clinic")
    expect dee.send(Server.outcomes.close(seen, :referred)) fails e
      and e.code == "changed_elsewhere"
  })
}

test "a closing that races a tie and a post records just what the chair saw" with scenarios {
  play(() => {
    Committee { ann, bo, dee, meals, .. } = convene()
    stage = read(dee, meals).stage
    closing = Server.outcomes.close(Seen.of(stage), :withdrawn)
    declaring = Server.ties.declare(declaration(ann, "Clinic"))
    replies = simulate(only: [], () => tasks.map_index(3, i => match i {
      0 => dee.post_call(closing)
      1 => ann.post_call(declaring)
      else => bo.post_call(Server.threads.post(meals, "Wait!"))
    }))

    contents = read(dee, meals).entries.map(it => it.content)
    if replies[0].status() < 300 {
      everyone = Minute {
        outcome: :withdrawn,
        eligible: ["Ann", "Bo", "Cy", "Dee"],
        stepped_out: [],
        minimum: 3,
        deciders: stage.headcount.seats.map(it => Decider {
          id: it.id,
          name: it.name,
          is_counted: true,
        }),
      }

      expect contents == [:closed(everyone)]
      expect read(dee, meals).entries[0].at <= ann.send(Server.ties.mine())[0].declared_at
    } else {
      expect replies[0].contains("changed_elsewhere") and contents == [:post("Wait!")]
    }
  })
}

test "neither a member nor a tied chair can close or reopen a thread" with scenarios {
  play(() => {
    Committee { ann, dee, meals, .. } = convene()
    declare(dee, "Clinic")
    seen = seen_stage(ann, meals)
    for person in [ann, dee] {
      expect person.send(Server.outcomes.close(seen, :referred)) fails e and e.kind is :forbidden
      expect person.send(Server.outcomes.reopen(seen)) fails e and e.kind is :forbidden
    }
  })
}

// ## Reopening

// The secretary closes the thread, after reopening it if need be. Any vote is on $8,000.
fn close_as(committee: Committee, outcome: Outcome) {
  Committee { secretary, ann, bo, cy, meals, .. } = committee
  if read(secretary, meals).outcome is not none { reopen_thread(secretary, meals) }
  match outcome {
    :recommended => hold_vote(secretary, meals, 8_000, yes: [ann, bo, cy])
    :declined => hold_vote(secretary, meals, 8_000, no: [ann, bo, cy])
    :withdrawn | :referred => close_thread(secretary, meals, outcome)
  }
}

test "Reopen asks first, and says that the award would come off" with scenarios, test_tabs {
  play(() => {
    committee = convene()
    Committee { dee, meals, .. } = committee
    close_as(committee, :recommended)
    closed = read(dee, meals)
    tab = dee.open_tab("/applications/{meals}")
    tab.click("Reopen")
    expect read(dee, meals) == closed
    expect tab.is_visible(
      "That takes off the outcome, Recommended, and the award of $8,000. Deciding again takes a new vote."
    )
    tab.click("Keep it closed")
    expect read(dee, meals) == closed and tab.is_visible("Award: $8,000")

    for label in ["Reopen", "Reopen it"] { tab.click(label) }
    expect read(dee, meals).outcome is none and read(dee, meals).award is none
    expect tab.count(css(".event", text: "Reopened the thread.")) == 1
  })
}

test "no answer undoes a closing that's newer than the question" with scenarios, test_tabs {
  play(() => {
    committee = convene()
    Committee { dee, meals, .. } = committee
    close_as(committee, :recommended)
    tab = dee.open_tab("/applications/{meals}")
    tab.click("Reopen")
    expect read(dee, meals).award == 8_000
    close_as(committee, :withdrawn)
    wait(each(0s, 5s, 15m))
    tab.click(each("Reopen it", "Keep it closed"))
    expect read(dee, meals).outcome is some(:withdrawn)
  })
}

type Answer = yes | no | escape
type Closings = List<Outcome> where it.size <= 2

test "a closing is only undone by a yes to a question about that very closing" (
  first: Outcome,
  newer: Closings,
  has_time_to_show: Bool,
  answer: Answer,
) with scenarios, test_tabs {
  set_time_limit(2m)
  play(() => {
    committee = convene()
    Committee { dee, meals, .. } = committee
    close_as(committee, first)
    tab = dee.open_tab("/applications/{meals}")
    tab.click("Reopen")
    expect read(dee, meals).outcome == first
    expect tab.has_text(css("dialog"), "takes a new vote") == (first is :recommended | :declined)
    expect tab.has_text(css("dialog"), "$8,000") == (first is :recommended)

    for outcome in newer {
      close_as(committee, outcome)
      if has_time_to_show { wait(5s) }
    }

    before = read(dee, meals)
    match answer {
      // If the page saw the thread open for a moment, it has taken the question back.
      _ if tab.count(css("dialog")) == 0 => {
        expect not newer.is_empty()
        expect tab.screen().contains("This page changed before you could answer")
      }
      :yes => tab.click("Reopen it")
      :no => tab.click("Keep it closed")
      :escape => tab.press("escape")
    }

    after = read(dee, meals)
    if answer is :yes and newer.is_empty() {
      expect after.outcome is none and after.entries.size == before.entries.size + 1
    } else {
      expect after == before
    }
  })
}

// ## Ties that come to light after a closing

// These two give the warnings on a closed thread, and the badges on its card.
fn alerts(reader: TestClient, id: Str) -> List<Text> {
  tab = reader.open_tab("/applications/{id}")
  texts = tab.texts(css(".alert"))
  tab.close()
  texts
}

fn badges(reader: TestClient) -> List<Text> {
  tab = reader.open_tab("/?shelf=closed")
  texts = tab.texts(css(".outcome")) + tab.texts(css(".facts .badge"))
  tab.close()
  texts
}

const too_few = "This outcome rests on too few eligible members. The minimum was 3 at the closing."

test "a closed thread names those with a tie, and says when that leaves too few"
    with scenarios, test_tabs {
  play(() => {
    Committee { secretary, bo, cy, dee, meals, .. } = convene()
    close_thread(dee, meals, :referred)
    declare(dee, "Food Bank")
    just_dee: List<Text> = [
      "Dee was in the room at the closing, and has a tie to this application.",
    ]
    expect alerts(bo, meals) == just_dee
      and badges(bo) == ["Referred", "Someone with a tie took part"]

    declare(cy, "Food Bank")
    both: List<Text> = [
      "Cy and Dee were in the room at the closing, and have ties to this application.",
      too_few,
    ]
    short: List<Text> = ["Referred", "Someone with a tie took part", "Closed with too few"]
    expect alerts(bo, meals) == both and badges(bo) == short
    change_minimum(secretary, 1)
    _ = joined("Ed")
    expect alerts(bo, meals) == both and badges(bo) == short
    expect bo.open_tab("/applications/{meals}").texts(css(".minute p"))
      == ["Closed the thread: Referred", "Eligible: Ann, Bo, Cy, and Dee. Stepped out: Nobody."]
    for person in [cy, dee] {
      expect person.send(Server.threads.visit(meals)) == :stepped_out("Weekend meals")
      expect badges(person).is_empty()
    }

    set_term(secretary, cy, :mistaken)
    expect alerts(bo, meals) == just_dee
      and badges(bo) == ["Referred", "Someone with a tie took part"]
  })
}

test "it names the secretary who closed it, though they had no seat" with scenarios, test_tabs {
  play(() => {
    Committee { secretary, bo, meals, .. } = convene()
    close_thread(secretary, meals, :referred)
    secretary.send(Server.people.set_left(id_of("Ann"), true))
    expect alerts(bo, meals).is_empty() and badges(bo) == ["Referred"]
    declare(secretary, "Food Bank")
    expect alerts(bo, meals)
      == ["Secretary was in the room at the closing, and has a tie to this application."]
    expect badges(bo) == ["Referred", "Someone with a tie took part"]
  })
}

test "a late tie takes a ballot out of the tally, and the other outcome puts it in doubt"
    with scenarios, test_tabs {
  play(() => {
    Committee { ann, bo, cy, dee, meals, .. } = convene()
    ed = joined("Ed")
    dee.send(Server.votes.call(meals, 10_000, 7))
    all_vote([ann, bo, ed], meals, :yes)
    all_vote([cy], meals, :no)
    all_vote([dee], meals, :abstain)
    end_vote(dee, meals)
    tab = cy.open_tab("/applications/{meals}")
    record = tab.texts(css(".minute"))

    declare(ann, "Food Bank")
    expect alerts(cy, meals) == [
      "Ann was in the room at the closing, and has a tie to this application.",
      "{without} 2 yes, 1 no and 1 abstention. That gives the same outcome.",
    ]
    expect badges(cy) == ["Recommended", "Award: $10,000", "Someone with a tie took part"]

    declare(bo, "Food Bank")
    expect alerts(cy, meals)[1..]
      == ["{in_doubt} {without} 1 yes, 1 no and 1 abstention. That gives the other outcome."]
    expect badges(cy)
      == ["Recommended", "Award: $10,000", "Someone with a tie took part", "Outcome in doubt"]
    tab.reload()
    expect tab.texts(css("hgroup .badge")) == ["Recommended", "Award: $10,000", "Outcome in doubt"]

    reopen_thread(dee, meals)
    tab.reload()
    expect tab.count(css("hgroup .badge")) == 0 and tab.count(css(".alert")) == 0
    expect tab.texts(css(".minute")) == record and tab.count(css(".vote")) == 0
    expect cy.open_tab("/").texts(css(".facts span")) == ["$12,500", "0 posts"]
  })
}

const without = "Without the ballots of those with a tie, the tally is"
const in_doubt = "This outcome is in doubt."

test "so does a tie that leaves too few ballots, until it's struck out" with scenarios, test_tabs {
  play(() => {
    Committee { secretary, ann, bo, cy, dee, meals } = convene()
    ed = joined("Ed")
    hold_vote(dee, meals, 10_000, yes: [ann, bo], abstain: [cy])

    declare(ed, "Food Bank")
    just_ed: List<Text> = ["Ed was in the room at the closing, and has a tie to this application."]
    expect alerts(bo, meals) == just_ed

    declare(cy, "Food Bank")
    expect alerts(bo, meals) == [
      "Cy and Ed were in the room at the closing, and have ties to this application.",
      "{in_doubt} {without} 2 yes, 0 no and 0 abstentions. That's fewer ballots than the vote's minimum of 3.",
    ]
    expect badges(bo)
      == ["Recommended", "Award: $10,000", "Someone with a tie took part", "Outcome in doubt"]

    set_term(secretary, cy, :mistaken)
    expect alerts(bo, meals) == just_ed
      and badges(bo) == ["Recommended", "Award: $10,000", "Someone with a tie took part"]
  })
}

test "a Declined is in doubt if a tied member's no decided it" with scenarios, test_tabs {
  play(() => {
    Committee { ann, bo, cy, dee, meals, .. } = convene()
    hold_vote(dee, meals, 10_000, yes: [ann, bo], no: [cy, dee])
    declare(cy, "Food Bank")
    expect badges(bo) == ["Declined", "Someone with a tie took part", "Outcome in doubt"]
  })
}

type Who = ann | bo | cy | dee | secretary
type Event = ties(Who) | is_renamed(Who) | leaves(Who) | loses_seat(Who) | minimum_is_one | ed_joins
type Events = List<Event> where it.size <= 5

test "whatever happens after a closing, only the ties of those who had a part in it count" (
  is_by_chair: Bool,
  is_ann_out: Bool,
  events: Events,
) with scenarios, test_tabs {
  set_time_limit(5m)
  play(() => {
    Committee { secretary, ann, bo, cy, dee, meals } = convene()
    (people, eve) = ([ann, bo, cy, dee, secretary], joined("Eve", :secretary))
    names: List<Text> = ["Ann", "Bo", "Cy", "Dee", "Secretary"]
    ids = names.map(name => id_of(name))
    if is_ann_out { declare(people[0], "Clinic") }
    close_thread(people[Int(if is_by_chair { Who.dee } else { Who.secretary })], meals, :referred)

    var tied = Set<Who>(), gone = Set<Who>()
    for step, event in events {
      match event {
        :ties(who) => if not gone.has(who) {
          declare(people[Int(who)], "Library")
          tied.add(who)
        }
        :is_renamed(who) => {
          was = eve.send(Server.people.list()).filter(it => it.id == ids[Int(who)])[0].name
          _ = eve.send(Server.people.rename(ids[Int(who)], Edit.of(was, "Person {step}")))
        }
        :leaves(who) => {
          eve.send(Server.people.set_left(ids[Int(who)], true))
          gone.add(who)
        }
        :loses_seat(who) => eve.send(Server.people.set_role(ids[Int(who)], :secretary))
        :minimum_is_one => change_minimum(eve, 1)
        :ed_joins => if not gone.has(:secretary) { _ = joined("Ed{step}") }
      }
    }

    counted = Who.all.filter(who => who != :secretary and not (who is :ann and is_ann_out))
    named = Who.all.filter(
      who => tied.has(who) and (counted.has(who) or who is :secretary and not is_by_chair)
    )
    is_short = counted.count(who => not tied.has(who)) < 3
    (thread, card) = (alerts(eve, meals).join(" "), badges(eve))
    expect Who.all.filter(who => thread.contains(names[Int(who)])) == named
    expect thread.contains("too few") == is_short and card.has("Closed with too few") == is_short
    expect card.has("Someone with a tie took part") != named.is_empty()
  })
}
