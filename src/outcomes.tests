import calls
import tasks
import test_tabs { BrowserTab, css }
import server/scenarios { becomes_true, wait }
import ./main { play }
import ./people
import ./threads
import ./ties
import ./support/accounts { id_of, joined }
import ./support/committee { Committee, convene }
import ./support/forms { pick }
import ./support/steps {
  close_thread, declaration, declare, hold_vote, read, reopen_thread, seen_stage,
}

test "the chair closes a thread, which records who was left, and reopens it"
    with scenarios, test_tabs {
  play(() => {
    Committee { ann, bo, cy, dee, meals, .. } = convene()
    for person in [ann, bo] { declare(person, "Clinic") }
    tab = dee.open_tab("/applications/{meals}")
    tab.click("Close")
    tab.type("Outcome", "withdrawn")
    tab.click("Close the thread")
    expect tab.texts(css(".minute p")) == [
      "Closed the thread: Withdrawn",
      "Eligible: Cy and Dee. Stepped out: Ann and Bo.",
      "That was fewer than the minimum of 3.",
    ]
    expect not tab.is_visible("Post") and not tab.is_visible("Too few: needs 3")
    expect cy.send(Server.threads.post(meals, "Wait!")) fails e
      and e.message.starts_with("This thread has been closed")

    board = cy.open_tab("/")
    expect board.texts(css("[role=tab]"))
      == ["Open 0", "Awaiting your ballot 0", "Too few left 0", "Closed 1"]
    board.click("Closed 1")
    expect board.texts(css(".outcome")) == ["Withdrawn"]
    expect board.texts(css(".facts .badge")) == ["Closed with too few"]

    for label in ["Reopen", "Reopen it"] { tab.click(label) }
    expect tab.is_visible("Reopened the thread.")
    cy.send(Server.threads.post(meals, "Thank you."))
  })
}

test "only a vote recommends or declines, but too few can refer a thread"
    with scenarios, test_tabs {
  play(() => {
    Committee { ann, bo, cy, dee, meals, .. } = convene()
    _ = joined("Ed")
    untouched = read(dee, meals)
    for outcome in [Outcome.recommended, :declined] {
      expect dee.send(Server.outcomes.close(Seen.of(untouched.stage), outcome)) fails e
        and e.message == "Only a vote can close a thread as Recommended or Declined."
    }

    expect read(dee, meals) == untouched
    for person in [ann, bo, cy] { declare(person, "Food Bank") }
    tab = dee.open_tab("/applications/{meals}")
    tab.click("Call a vote")
    tab.click("Call the vote")
    expect tab.is_visible("A vote needs 3 eligible, and this thread has only 2.")
    tab.click("Cancel")
    tab.click("Close")
    expect tab.texts(css("option")) == ["Withdrawn", "Referred"]
    tab.type("Outcome", "referred")
    tab.click("Close the thread")
    expect tab.texts(css(".minute p")) == [
      "Closed the thread: Referred",
      "Eligible: Dee and Ed. Stepped out: Ann, Bo, and Cy.",
      "That was fewer than the minimum of 3.",
    ]
  })
}

test "a minute doesn't warn if there were just enough members" with scenarios, test_tabs {
  play(() => {
    Committee { ann, dee, meals, .. } = convene()
    declare(ann, "Clinic")
    close_thread(dee, meals, :referred)
    expect dee.open_tab("/applications/{meals}").texts(css(".minute p"))
      == ["Closed the thread: Referred", "Eligible: Bo, Cy, and Dee. Stepped out: Ann."]
  })
}

test "a thread isn't closed by someone who has missed a post or a late tie" with scenarios {
  play(() => {
    Committee { ann, dee, meals, .. } = convene()
    seen = seen_stage(dee, meals)
    if each(true, false) {
      declare(ann, "Clinic")
    } else {
      ann.send(Server.threads.post(meals, "Wait!"))
    }

    expect dee.send(Server.outcomes.close(seen, :referred)) fails e
      and e.code == "changed_elsewhere"
  })
}

test "nor by someone who has missed the late tie of a writer who has no seat" with scenarios {
  play(() => {
    Committee { secretary, dee, meals, .. } = convene()
    secretary.send(Server.threads.post(meals, "Their books are in order."))
    seen = seen_stage(dee, meals)
    declare(secretary, "Clinic")
    expect dee.send(Server.outcomes.close(seen, :referred)) fails e
      and e.code == "changed_elsewhere"
  })
}

test "a closing that races a tie and a post records just what the chair saw" with scenarios {
  play(() => {
    Committee { ann, bo, dee, meals, .. } = convene()
    stage = read(dee, meals).stage
    closing = Server.outcomes.close(Seen.of(stage), :withdrawn)
    declaring = Server.ties.declare(declaration(ann, "Clinic"))
    replies = simulate(only: [], () => tasks.map_index(3, i => match i {
      0 => dee.post_call(closing)
      1 => ann.post_call(declaring)
      else => bo.post_call(Server.threads.post(meals, "Wait!"))
    }))

    contents = read(dee, meals).entries.map(it => it.content)
    if replies[0].status() < 300 {
      everyone = Minute {
        outcome: :withdrawn,
        eligible: ["Ann", "Bo", "Cy", "Dee"],
        stepped_out: [],
        minimum: 3,
        deciders: stage.headcount.seats.map(it => Decider {
          id: it.id,
          name: it.name,
          is_counted: true,
        }),
      }

      expect contents == [:closed(everyone)]
      expect read(dee, meals).entries[0].at <= ann.send(Server.ties.mine())[0].declared_at
    } else {
      expect replies[0].contains("changed_elsewhere") and contents == [:post("Wait!")]
    }
  })
}

test "neither a member nor a tied chair can close or reopen a thread" with scenarios {
  play(() => {
    Committee { ann, dee, meals, .. } = convene()
    declare(dee, "Clinic")
    seen = seen_stage(ann, meals)
    for person in [ann, dee] {
      expect person.send(Server.outcomes.close(seen, :referred)) fails e and e.kind is :forbidden
      expect person.send(Server.outcomes.reopen(seen)) fails e and e.kind is :forbidden
    }
  })
}

test "if every officer has a tie, a member who is made a chair can close the thread"
    with scenarios, test_tabs {
  play(() => {
    Committee { secretary, ann, dee, .. } = convene()
    for officer in [secretary, dee] { declare(officer, "Choir") }
    office = secretary.open_tab("/applications/new")
    office.type("Title", "Concert")
    pick(office, "Applicant", "cho", "Choir")
    office.click("Open the thread")
    expect_closed_door(office, "Concert")

    secretary.send(Server.people.set_role(id_of("Ann"), :chair))
    tab = ann.open_tab(office.address())
    tab.click("Close")
    tab.type("Outcome", "referred")
    tab.click("Close the thread")
    expect tab.texts(css(".minute p"))
      == ["Closed the thread: Referred", "Eligible: Ann, Bo, and Cy. Stepped out: Dee."]
  })
}

// The screen has the title and the words about stepping out, and nothing else.
fn expect_closed_door(tab: BrowserTab, title: Str) {
  expect tab.count(css("main > *")) == 1 and tab.count(css("main > .closed-door")) == 1
  expect tab.texts(css("h1")) == [Text(title)]
  expect tab.is_visible("You've stepped out of the room.")
}

// ## Reopening

// The secretary closes the thread, after reopening it if need be. Any vote is on $8,000.
fn close_as(committee: Committee, outcome: Outcome) {
  Committee { secretary, ann, bo, cy, meals, .. } = committee
  if read(secretary, meals).outcome is not none { reopen_thread(secretary, meals) }
  match outcome {
    :recommended => hold_vote(secretary, meals, 8_000, yes: [ann, bo, cy])
    :declined => hold_vote(secretary, meals, 8_000, no: [ann, bo, cy])
    :withdrawn | :referred => close_thread(secretary, meals, outcome)
  }
}

test "Reopen asks first, and says that the award would come off" with scenarios, test_tabs {
  play(() => {
    committee = convene()
    Committee { dee, meals, .. } = committee
    close_as(committee, :recommended)
    closed = read(dee, meals)
    tab = dee.open_tab("/applications/{meals}")
    tab.click("Reopen")
    expect read(dee, meals) == closed
    expect tab.is_visible(
      "That takes off the outcome, Recommended, and the award of $8,000. Deciding again takes a new vote."
    )
    tab.click("Keep it closed")
    expect read(dee, meals) == closed and tab.is_visible("Award: $8,000")

    for label in ["Reopen", "Reopen it"] { tab.click(label) }
    expect read(dee, meals).outcome is none and read(dee, meals).award is none
    expect tab.count(css(".event", text: "Reopened the thread.")) == 1
  })
}

test "a vote in which all abstain is Declined, and Reopen names no award"
    with scenarios, test_tabs {
  play(() => {
    Committee { ann, bo, cy, dee, meals, .. } = convene()
    hold_vote(dee, meals, 8_000, abstain: [ann, bo, cy])
    tab = dee.open_tab("/applications/{meals}")
    expect tab.texts(css("hgroup .badge")) == ["Declined"] and read(dee, meals).award is none
    expect tab.texts(css(".tally")) == ["0 yes, 0 no and 3 abstentions"]
    tab.click("Reopen")
    expect tab.is_visible("That takes off the outcome, Declined. Deciding again takes a new vote.")
  })
}

test "a tie takes the question back, with all that it said of the award" with scenarios, test_tabs {
  play(() => {
    Committee { ann, bo, cy, dee, meals, .. } = convene()
    hold_vote(dee, meals, 8_000, yes: [ann, bo, cy])
    tab = dee.open_tab("/applications/{meals}")
    tab.click("Reopen")
    expect tab.has_text(css("dialog"), "$8,000")
    declare(dee, "Clinic")
    expect becomes_true(5s, () => tab.is_visible("You've stepped out of the room."))
    expect_closed_door(tab, "Weekend meals")
    expect tab.count(css("dialog")) == 0
    expect not tab.screen().contains("Recommended") and not tab.screen().contains("$8,000")
    expect bo.open_tab("/applications/{meals}").texts(css("hgroup .badge"))
      == ["Recommended", "Award: $8,000"]
  })
}

test "no answer undoes a closing that's newer than the question" with scenarios, test_tabs {
  play(() => {
    committee = convene()
    Committee { dee, meals, .. } = committee
    close_as(committee, :recommended)
    tab = dee.open_tab("/applications/{meals}")
    tab.click("Reopen")
    expect read(dee, meals).award == 8_000
    close_as(committee, :withdrawn)
    wait(each(0s, 5s, 15m))
    tab.click(each("Reopen it", "Keep it closed"))
    expect read(dee, meals).outcome is some(:withdrawn)
  })
}

type Answer = yes | no | escape
type Closings = List<Outcome> where it.size <= 2

test "a closing is only undone by a yes to a question about that very closing" (
  first: Outcome,
  newer: Closings,
  has_time_to_show: Bool,
  answer: Answer,
) with scenarios, test_tabs {
  set_time_limit(2m)
  play(() => {
    committee = convene()
    Committee { dee, meals, .. } = committee
    close_as(committee, first)
    tab = dee.open_tab("/applications/{meals}")
    tab.click("Reopen")
    expect read(dee, meals).outcome == first
    expect tab.has_text(css("dialog"), "takes a new vote") == (first is :recommended | :declined)
    expect tab.has_text(css("dialog"), "$8,000") == (first is :recommended)

    for outcome in newer {
      close_as(committee, outcome)
      if has_time_to_show { wait(5s) }
    }

    before = read(dee, meals)
    match answer {
      // If the page saw the thread open for a moment, it has taken the question back.
      _ if tab.count(css("dialog")) == 0 => {
        expect not newer.is_empty()
        expect tab.screen().contains("This page changed before you could answer")
      }
      :yes => tab.click("Reopen it")
      :no => tab.click("Keep it closed")
      :escape => tab.press("escape")
    }

    after = read(dee, meals)
    if answer is :yes and newer.is_empty() {
      expect after.outcome is none and after.entries.size == before.entries.size + 1
    } else {
      expect after == before
    }
  })
}
