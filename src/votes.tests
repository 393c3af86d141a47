import calls { Edit, Seen }
import test_tabs { css }
import server/scenarios { TestClient, kill, start, wait }
import ./applications { Details }
import ./committee { Committee, convene, declare }
import ./main { play }
import ./outcomes
import ./people { id_of, joined }
import ./threads { read }
import ./ties { pick, set_term }

// Names the vote that's under way, as someone's screen would.
pub fn motion(reader: TestClient, id: Str) -> Seen<Motion> {
  Seen.of(read(reader, id).stage.voting?.motion else panic("no vote is under way"))
}

pub fn all_vote(voters: [TestClient], id: Str, choice: Choice) {
  for voter in voters { voter.send(Server.votes.cast(motion(voter, id), choice)) }
}

// ## Calling a vote

test "the chair calls a vote, which everyone sees, and posting goes on" with scenarios, test_tabs {
  play(() => {
    Committee { ann, dee, meals, .. } = convene()
    tab = dee.open_tab("/applications/{meals}")
    tab.click("Call a vote")
    expect tab.value("Award in dollars") == "12500" and tab.value("Days to wait") == "7"
    tab.type("Award in dollars", "10000")
    tab.click("Call the vote")
    expect not tab.is_visible("Call a vote") and not tab.is_visible("Close")

    ann.send(Server.threads.post(meals, "That seems fair."))
    anns = ann.open_tab("/applications/{meals}")
    expect anns.texts(css(".vote h2")) == ["Vote on an award of $10,000"]
    expect anns.texts(css(".vote .terms"))
      == ["It needs 3 counted ballots. End of the wait: Mar 8, 2027, 9:00 AM."]
    expect anns.texts(css(".event"))
      == ["Called a vote on an award of $10,000, with a wait until Mar 8, 2027, 9:00 AM."]
    expect anns.texts(css(".entry .prose")) == ["That seems fair."]
  })
}

test "a call is refused unless it's an officer's, within the limits, and the only one"
    with scenarios, test_tabs {
  play(() => {
    Committee { secretary, ann, dee, meals, .. } = convene()
    untouched = read(dee, meals)
    declare(secretary, "Food Bank")
    for person in [ann, secretary] {
      expect person.send(Server.votes.call(meals, 100, 7)) fails e and e.kind is :forbidden
    }

    tab = dee.open_tab("/applications/{meals}")
    tab.click("Call a vote")
    for (amount, days, refusal) in [
      (0, 7, "Enter a whole number of dollars, above zero."),
      (12_501, 7, "The award can't be more than was requested."),
      (100, 31, "Enter a number of days from 0 to 30."),
      (100, -1, "Enter a number of days from 0 to 30."),
    ] {
      tab.type("Award in dollars", "{amount}")
      tab.type("Days to wait", "{days}")
      tab.click("Call the vote")
      expect tab.is_visible(refusal)
      expect dee.post("/_calls/votes/call", raw_call(meals, amount, days)).status() == 400
    }

    expect read(dee, meals) == untouched
    expect dee.post("/_calls/votes/call", raw_call(meals, 12_500, 30)).status() < 300
    called = read(dee, meals)
    expect dee.send(Server.votes.call(meals, 100, 7)) fails e
      and e.message == "A vote is already under way."
    expect dee.send(Server.outcomes.close(Seen.of(called.stage), :withdrawn)) fails e
      and e.message == "A vote is under way. End it or cancel it first."
    expect read(dee, meals) == called
  })
}

// What someone could send without the page.
fn raw_call(id: Str, amount: Int, days: Int) -> Text {
  "\{\"id\":\"{id}\",\"amount\":{amount},\"wait_days\":{days}}"
}

test "any award can be voted on if no amount was requested" with scenarios {
  play(() => {
    Committee { dee, meals, .. } = convene()
    seen = dee.send(Server.applications.for_editing(meals))
    _ = dee.send(Server.applications.update(meals, Edit.of(seen, Details { ..seen, amount: none })))
    dee.send(Server.votes.call(meals, 50_000, 0))
    expect read(dee, meals).stage.voting?.poll.amount == 50_000
  })
}

test "a vote isn't called with too few members, or in a closed thread" with scenarios {
  play(() => {
    Committee { ann, bo, dee, meals, .. } = convene()
    dee.send(Server.outcomes.close(Seen.of(read(dee, meals).stage), :withdrawn))
    expect dee.send(Server.votes.call(meals, 100, 7)) fails e
      and e.message.starts_with("This thread is closed.")
    dee.send(Server.outcomes.reopen(Seen.of(read(dee, meals).stage)))
    for person in [ann, bo] { declare(person, "Food Bank") }
    expect dee.send(Server.votes.call(meals, 100, 7)) fails e
      and e.message == "A vote needs 3 eligible, and this thread has only 2."
  })
}

// ## Ballots

test "those who are eligible vote, and can change their ballots after the wait"
    with scenarios, test_tabs {
  play(() => {
    Committee { secretary, ann, bo, cy, dee, meals } = convene()
    ed = joined("Ed")
    dee.send(Server.votes.call(meals, 10_000, 1))
    all_vote([bo, ann], meals, :yes)
    all_vote([cy], meals, :no)
    all_vote([dee], meals, :abstain)
    expect secretary.send(Server.votes.cast(motion(ann, meals), :yes)) fails e
      and e.message == "Only the members and the chair can vote."
    office = secretary.open_tab("/applications/{meals}")
    expect office.count(css(".choices")) == 0 and office.is_visible("Yet to vote: Ed.")
    office.close()

    kill()
    start([])
    wait(25h)
    tab = ed.open_tab("/applications/{meals}")
    expect tab.count(css(".choices [aria-pressed=true]")) == 0
    tab.click("No")
    expect tab.texts(css(".tally")) == ["2 yes, 2 no and 1 abstention"]
    tab.click("Yes")
    expect tab.texts(css(".choices [aria-pressed=true]")) == ["Yes"]
    expect tab.texts(css(".tally")) == ["3 yes, 1 no and 1 abstention"]
    expect tab.texts(css(".ballots li"))
      == ["Ann: Yes", "Bo: Yes", "Cy: No", "Dee: Abstain", "Ed: Yes"]
    expect tab.is_visible("Yet to vote: Nobody.")
  })
}

test "a ballot counts just while its voter is eligible" with scenarios, test_tabs {
  play(() => {
    Committee { secretary, ann, bo, cy, dee, meals } = convene()
    ed = joined("Ed")
    dee.send(Server.votes.call(meals, 10_000, 0))
    all_vote([ann, bo, ed], meals, :yes)
    all_vote([cy, dee], meals, :no)
    seen = motion(ann, meals)
    declare(ann, "Food Bank")
    secretary.send(Server.people.set_left(id_of("Ed"), true))
    secretary.send(Server.people.set_role(id_of("Cy"), :secretary))
    tab = bo.open_tab("/applications/{meals}")
    expect tab.texts(css(".tally")) == ["1 yes, 1 no and 0 abstentions"]
    expect tab.texts(css(".ballots li")) == [
      "Ann: Yes Not counted: has a tie",
      "Bo: Yes",
      "Cy: No Not counted: is a secretary",
      "Dee: No",
      "Ed: Yes Not counted: has left",
    ]

    expect ann.send(Server.threads.visit(meals)) == :stepped_out("Weekend meals")
    for person in [ann, cy] {
      expect person.send(Server.votes.cast(seen, :abstain)) fails e and e.kind is :forbidden
    }

    set_term(secretary, ann, :mistaken)
    secretary.send(Server.people.set_left(id_of("Ed"), false))
    secretary.send(Server.people.set_role(id_of("Cy"), :member))
    tab.reload()
    expect tab.texts(css(".tally")) == ["3 yes, 2 no and 0 abstentions"]
    expect tab.count(css(".ballots .badge")) == 0
  })
}

// ## Canceling a vote

test "an officer cancels a vote, whose ballots stay as they stood" with scenarios, test_tabs {
  play(() => {
    Committee { secretary, ann, bo, dee, meals, .. } = convene()
    dee.send(Server.votes.call(meals, 12_500, 7))
    all_vote([ann, bo], meals, :no)
    seen = motion(ann, meals)
    declare(bo, "Food Bank")
    declare(secretary, "Food Bank")
    for person in [ann, secretary] {
      expect person.send(Server.votes.cancel(seen)) fails e and e.kind is :forbidden
    }

    tab = dee.open_tab("/applications/{meals}")
    tab.click("Cancel the vote")
    tab.click("Cancel it")
    expect ann.send(Server.votes.cast(seen, :yes)) fails e and e.message == "That vote is over."
    set_term(dee, bo, :mistaken)
    _ = secretary.send(Server.people.rename(id_of("Ann"), Edit.of("Ann", "Annie")))
    tab.reload()
    expect tab.count(css(".vote")) == 0
    expect tab.texts(css(".canceled p"))
      == ["Canceled the vote on an award of $12,500.", "0 yes, 1 no and 0 abstentions"]
    expect tab.texts(css(".canceled li")) == ["Ann: No", "Bo: No Not counted: has a tie"]

    // A cancellation that comes late doesn't land on the next vote.
    dee.send(Server.votes.call(meals, 8_000, 7))
    expect dee.send(Server.votes.cancel(seen)) fails e and e.code == "changed_elsewhere"
    dee.send(Server.votes.cancel(motion(dee, meals)))
    dee.send(Server.outcomes.close(Seen.of(read(dee, meals).stage), :withdrawn))
  })
}

test "an edit cancels a vote, and no ballot carries over to the next" with scenarios, test_tabs {
  play(() => {
    Committee { secretary, ann, bo, cy, dee, meals } = convene()
    warning = "A vote is under way. Saving any change cancels it."
    declare(bo, "Choir")
    office = secretary.open_tab("/applications/{meals}/edit")
    expect not office.is_visible(warning)
    dee.send(Server.votes.call(meals, 12_500, 7))
    all_vote([ann, bo], meals, :yes)
    (under_way, cys_screen) = (read(cy, meals), motion(cy, meals))
    wait(3s)
    expect office.is_visible(warning)
    office.click("Save")
    expect office.address() == "/applications/{meals}" and read(cy, meals) == under_way

    office.click("Edit")
    pick(office, "Partners", "cho", "Choir")
    office.click("Save")
    expect office.count(css(".vote")) == 0
    expect office.texts(css(".event"))[1..] == [
      "Edited the application. Added Choir.",
      "That edit canceled the vote on an award of $12,500.",
    ]
    expect office.texts(css(".canceled li")) == ["Ann: Yes", "Bo: Yes"]

    dee.send(Server.votes.call(meals, 8_000, 7))
    expect cy.send(Server.votes.cast(cys_screen, :yes)) fails e
      and e.message == "That vote is over, and another has been called. Please look again."
    expect read(cy, meals).stage.voting is some(voting) and voting.poll.ballots.is_empty()
  })
}

test "a tap doesn't land on a vote that has just taken another's place" with scenarios, test_tabs {
  play(() => {
    Committee { cy, dee, meals, .. } = convene()
    dee.send(Server.votes.call(meals, 12_500, 7))
    tab = cy.open_tab("/applications/{meals}")
    tab.set_network(:offline)
    dee.send(Server.votes.cancel(motion(dee, meals)))
    dee.send(Server.votes.call(meals, 8_000, 7))
    tab.set_network(:ok)
    wait(each(0s, 1m))
    tab.click("Yes")
    wait(1m)
    expect tab.texts(css(".vote h2")) == ["Vote on an award of $8,000"]
    expect tab.count(css(".vote li")) == 0
    tab.click("Yes")
    expect tab.texts(css(".vote li")) == ["Cy: Yes"]
  })
}
