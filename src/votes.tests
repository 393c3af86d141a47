import calls { Edit, Seen }
import tasks
import test_tabs { css }
import server/backend
import server/saved_state
import server/scenarios { TestClient, kill, start, wait }
import ./applications { Details }
import ./main { play }
import ./organizations
import ./outcomes
import ./people
import ./state { Dollars, Organization, Person }
import ./threads
import ./ties
import ./support/accounts { id_of, joined }
import ./support/committee { Committee, convene }
import ./support/dates { moment }
import ./support/forms { pick }
import ./support/steps {
  all_vote, change_minimum, close_thread, declaration, declare, edit_application, end_vote, motion,
  organization_id, read, reopen_thread, seen_stage, set_term,
}
import ./support/stored { thread_in }

// ## Calling a vote

test "the chair calls a vote, which everyone sees, and posting goes on" with scenarios, test_tabs {
  play(() => {
    Committee { ann, dee, meals, .. } = convene()
    tab = dee.open_tab("/applications/{meals}")
    tab.click("Call a vote")
    expect tab.value("Award in dollars") == "12500" and tab.value("Days to wait") == "7"
    tab.type("Award in dollars", "10000")
    tab.click("Call the vote")
    expect not tab.is_visible("Call a vote") and not tab.is_visible("Close")

    ann.send(Server.threads.post(meals, "That seems fair."))
    anns = ann.open_tab("/applications/{meals}")
    expect anns.texts(css(".vote h2")) == ["Vote on an award of $10,000"]
    expect anns.texts(css(".vote .terms"))
      == ["It needs 3 counted ballots. End of the wait: Mar 8, 2027, 9:00 AM."]
    expect anns.texts(css(".event"))
      == ["Called a vote on an award of $10,000, with a wait until Mar 8, 2027, 9:00 AM."]
    expect anns.texts(css(".entry .prose")) == ["That seems fair."]
  })
}

// This waits, so that a tab which is already open has caught up.
fn request(officer: TestClient, id: Str, amount: Dollars?) {
  edit_application(officer, id, it => it.amount = amount)
  wait(3s)
}

test "the award stays as the form opened when the request goes up" with scenarios, test_tabs {
  play(() => {
    Committee { secretary, dee, meals, .. } = convene()
    tab = dee.open_tab("/applications/{meals}")
    tab.click("Call a vote")
    request(secretary, meals, 125_000)
    expect tab.texts(css(".overview dd")).last() == "$125,000"
    expect tab.value("Award in dollars") == "12500"
    tab.click("Call the vote")
    expect read(dee, meals).stage.voting?.poll.amount == 12_500
  })
}

test "it stays when the request goes down too, and is then refused" with scenarios, test_tabs {
  play(() => {
    Committee { secretary, dee, meals, .. } = convene()
    tab = dee.open_tab("/applications/{meals}")
    tab.click("Call a vote")
    request(secretary, meals, 5_000)
    expect tab.value("Award in dollars") == "12500"
    tab.click("Call the vote")
    expect tab.is_visible("The award can't be more than was requested.")
    expect read(dee, meals).stage.voting is none
    for label in ["Cancel", "Call a vote"] { tab.click(label) }
    expect tab.value("Award in dollars") == "5000"
  })
}

table Sum | dollars: Dollars {
  small   | 5_000
  usual   | 12_500
  large   | 125_000
}

// What can happen while the chair has the form open. The first two are her own doing.
type Meanwhile =
  | typing(Sum)
  | starting_over
  | new_request(Sum?)
  | other_vote(Sum)
  | closing_and_reopening
  | posting

type Meanwhiles = List<Meanwhile> where it.size <= 5

test "a vote is called on the amount that the form opened with, or that its caller typed" (
  first_request: Sum?,
  events: Meanwhiles,
) with scenarios, test_tabs {
  set_time_limit(2m)
  play(() => {
    Committee { secretary, ann, dee, meals, .. } = convene()
    var requested = first_request?.dollars
    request(secretary, meals, requested)
    tab = dee.open_tab("/applications/{meals}")
    tab.click("Call a vote")
    var meant = requested

    for event in events {
      match event {
        :typing(sum) => {
          meant = sum.dollars
          tab.type("Award in dollars", "{sum.dollars}")
        }
        :starting_over => {
          meant = requested
          for label in ["Cancel", "Call a vote"] { tab.click(label) }
        }
        :new_request(sum) => {
          requested = sum?.dollars
          request(secretary, meals, requested)
        }
        :other_vote(sum) => {
          secretary.send(Server.votes.call(meals, min(sum.dollars, requested else sum.dollars), 7))
          wait(3s)
          secretary.send(Server.votes.cancel(motion(secretary, meals)))
        }
        :closing_and_reopening => {
          close_thread(secretary, meals, :withdrawn)
          wait(3s)
          reopen_thread(secretary, meals)
        }
        :posting => ann.send(Server.threads.post(meals, "Any news?"))
      }

      wait(3s)
      expect tab.value("Award in dollars") == (meant.map(it => "{it}") else "")
    }

    tab.click("Call the vote")
    is_allowed = meant is some(award) and award <= (requested else award)
    expect read(dee, meals).stage.voting?.poll.amount == if is_allowed { meant } else { none }
  })
}

test "a call is refused unless it's an officer's, within the limits, and the only one"
    with scenarios, test_tabs {
  play(() => {
    Committee { secretary, ann, dee, meals, .. } = convene()
    untouched = read(dee, meals)
    declare(secretary, "Food Bank")
    for person in [ann, secretary] {
      expect person.send(Server.votes.call(meals, 100, 7)) fails e and e.kind is :forbidden
    }

    tab = dee.open_tab("/applications/{meals}")
    tab.click("Call a vote")
    for (amount, days, refusal) in [
      (0, 7, "Enter a whole number of dollars, above zero."),
      (12_501, 7, "The award can't be more than was requested."),
      (100, 31, "Enter a number of days from 0 to 30."),
      (100, -1, "Enter a number of days from 0 to 30."),
    ] {
      tab.type("Award in dollars", "{amount}")
      tab.type("Days to wait", "{days}")
      tab.click("Call the vote")
      expect tab.is_visible(refusal)
      expect dee.post("/_calls/votes/call", raw_call(meals, amount, days)).status() == 400
    }

    expect read(dee, meals) == untouched
    expect dee.post("/_calls/votes/call", raw_call(meals, 12_500, 30)).status() < 300
    called = read(dee, meals)
    expect dee.send(Server.votes.call(meals, 100, 7)) fails e
      and e.message == "A vote is already under way."
    expect dee.send(Server.outcomes.close(Seen.of(called.stage), :withdrawn)) fails e
      and e.message == "A vote is under way. End it or cancel it first."
    expect read(dee, meals) == called
  })
}

// What someone could send without the page.
fn raw_call(id: Str, amount: Int, days: Int) -> Text {
  "\{\"id\":\"{id}\",\"amount\":{amount},\"wait_days\":{days}}"
}

test "any award can be voted on if no amount was requested" with scenarios {
  play(() => {
    Committee { dee, meals, .. } = convene()
    edit_application(dee, meals, it => it.amount = none)
    dee.send(Server.votes.call(meals, 50_000, 0))
    expect read(dee, meals).stage.voting?.poll.amount == 50_000
  })
}

test "a vote isn't called with too few members, or in a closed thread" with scenarios {
  play(() => {
    Committee { ann, bo, dee, meals, .. } = convene()
    close_thread(dee, meals, :withdrawn)
    expect dee.send(Server.votes.call(meals, 100, 7)) fails e
      and e.message.starts_with("This thread is closed.")
    reopen_thread(dee, meals)
    for person in [ann, bo] { declare(person, "Food Bank") }
    expect dee.send(Server.votes.call(meals, 100, 7)) fails e
      and e.message == "A vote needs 3 eligible, and this thread has only 2."
  })
}

// ## Ballots

test "those who are eligible vote, and can change their ballots after the wait"
    with scenarios, test_tabs {
  play(() => {
    Committee { secretary, ann, bo, cy, dee, meals } = convene()
    ed = joined("Ed")
    dee.send(Server.votes.call(meals, 10_000, 1))
    all_vote([bo, ann], meals, :yes)
    all_vote([cy], meals, :no)
    all_vote([dee], meals, :abstain)
    expect secretary.send(Server.votes.cast(motion(ann, meals), :yes)) fails e
      and e.message == "Only the members and the chair can vote."
    office = secretary.open_tab("/applications/{meals}")
    expect office.count(css(".choices")) == 0 and office.is_visible("Yet to vote: Ed.")
    office.close()

    kill()
    start([])
    wait(25h)
    tab = ed.open_tab("/applications/{meals}")
    expect tab.count(css(".choices [aria-pressed=true]")) == 0
    tab.click("No")
    expect tab.texts(css(".tally")) == ["2 yes, 2 no and 1 abstention"]
    tab.click("Yes")
    expect tab.texts(css(".choices [aria-pressed=true]")) == ["Yes"]
    expect tab.texts(css(".tally")) == ["3 yes, 1 no and 1 abstention"]
    expect tab.texts(css(".ballots li"))
      == ["Ann: Yes", "Bo: Yes", "Cy: No", "Dee: Abstain", "Ed: Yes"]
    expect tab.is_visible("Yet to vote: Nobody.")
  })
}

test "a ballot counts just while its voter is eligible" with scenarios, test_tabs {
  play(() => {
    Committee { secretary, ann, bo, cy, dee, meals } = convene()
    ed = joined("Ed")
    dee.send(Server.votes.call(meals, 10_000, 0))
    all_vote([ann, bo, ed], meals, :yes)
    all_vote([cy, dee], meals, :no)
    seen = motion(ann, meals)
    declare(ann, "Food Bank")
    secretary.send(Server.people.set_left(id_of("Ed"), true))
    secretary.send(Server.people.set_role(id_of("Cy"), :secretary))
    tab = bo.open_tab("/applications/{meals}")
    expect tab.texts(css(".tally")) == ["1 yes, 1 no and 0 abstentions"]
    expect tab.texts(css(".ballots li")) == [
      "Ann: Yes Not counted: has a tie",
      "Bo: Yes",
      "Cy: No Not counted: is a secretary",
      "Dee: No",
      "Ed: Yes Not counted: has left",
    ]

    expect ann.send(Server.threads.visit(meals)) == :stepped_out("Weekend meals")
    for person in [ann, cy] {
      expect person.send(Server.votes.cast(seen, :abstain)) fails e and e.kind is :forbidden
    }

    set_term(secretary, ann, :mistaken)
    secretary.send(Server.people.set_left(id_of("Ed"), false))
    secretary.send(Server.people.set_role(id_of("Cy"), :member))
    tab.reload()
    expect tab.texts(css(".tally")) == ["3 yes, 2 no and 0 abstentions"]
    expect tab.count(css(".ballots .badge")) == 0
  })
}

// ## Canceling a vote

test "an officer cancels a vote, whose ballots stay as they stood" with scenarios, test_tabs {
  play(() => {
    Committee { secretary, ann, bo, dee, meals, .. } = convene()
    dee.send(Server.votes.call(meals, 12_500, 7))
    all_vote([ann, bo], meals, :no)
    seen = motion(ann, meals)
    declare(bo, "Food Bank")
    declare(secretary, "Food Bank")
    for person in [ann, secretary] {
      expect person.send(Server.votes.cancel(seen)) fails e and e.kind is :forbidden
    }

    tab = dee.open_tab("/applications/{meals}")
    tab.click("Cancel the vote")
    tab.click("Cancel it")
    expect ann.send(Server.votes.cast(seen, :yes)) fails e and e.message == "That vote is over."
    set_term(dee, bo, :mistaken)
    _ = secretary.send(Server.people.rename(id_of("Ann"), Edit.of("Ann", "Annie")))
    tab.reload()
    expect tab.count(css(".vote")) == 0
    expect tab.texts(css(".canceled p"))
      == ["Canceled the vote on an award of $12,500.", "0 yes, 1 no and 0 abstentions"]
    expect tab.texts(css(".canceled li")) == ["Ann: No", "Bo: No Not counted: has a tie"]

    // A cancellation that comes late doesn't land on the next vote.
    dee.send(Server.votes.call(meals, 8_000, 7))
    expect dee.send(Server.votes.cancel(seen)) fails e and e.code == "changed_elsewhere"
    dee.send(Server.votes.cancel(motion(dee, meals)))
    close_thread(dee, meals, :withdrawn)
  })
}

test "an edit cancels a vote, and no ballot carries over to the next" with scenarios, test_tabs {
  play(() => {
    Committee { secretary, ann, bo, cy, dee, meals } = convene()
    warning = "A vote is under way. Saving any change cancels it."
    declare(bo, "Choir")
    office = secretary.open_tab("/applications/{meals}/edit")
    expect not office.is_visible(warning)
    dee.send(Server.votes.call(meals, 12_500, 7))
    all_vote([ann, bo], meals, :yes)
    (under_way, cys_screen) = (read(cy, meals), motion(cy, meals))
    wait(3s)
    expect office.is_visible(warning)
    office.click("Save")
    expect office.address() == "/applications/{meals}" and read(cy, meals) == under_way

    office.click("Edit")
    pick(office, "Partners", "cho", "Choir")
    office.click("Save")
    expect office.count(css(".vote")) == 0
    expect office.texts(css(".event"))[1..] == [
      "Edited the application. Added Choir.",
      "That edit canceled the vote on an award of $12,500.",
    ]
    expect office.texts(css(".canceled li")) == ["Ann: Yes", "Bo: Yes"]

    dee.send(Server.votes.call(meals, 8_000, 7))
    expect cy.send(Server.votes.cast(cys_screen, :yes)) fails e
      and e.message == "That vote is over, and another has been called. Please look again."
    expect read(cy, meals).stage.voting is some(voting) and voting.poll.ballots.is_empty()
  })
}

test "renaming the applicant isn't an edit, so the vote goes on" with scenarios, test_tabs {
  play(() => {
    Committee { ann, bo, cy, dee, meals, .. } = convene()
    dee.send(Server.votes.call(meals, 8_000, 7))
    all_vote([ann, bo], meals, :yes)
    tab = cy.open_tab("/applications/{meals}")
    food_bank = organization_id(dee, "Food Bank")
    _ = dee.send(Server.organizations.rename(food_bank, Edit.of("Food Bank", "Food Hub")))
    wait(3s)
    expect tab.texts(css(".overview dd")) == ["Food Hub", "Clinic", "Library", "$12,500"]
    expect tab.texts(css(".vote h2")) == ["Vote on an award of $8,000"]
    expect tab.texts(css(".vote li")) == ["Ann: Yes", "Bo: Yes"]
    expect tab.texts(css(".entry .event"))
      == ["Called a vote on an award of $8,000, with a wait until Mar 8, 2027, 9:00 AM."]
    expect tab.count(css(".entry")) == 1
  })
}

test "a tap doesn't land on a vote that has just taken another's place" with scenarios, test_tabs {
  play(() => {
    Committee { cy, dee, meals, .. } = convene()
    dee.send(Server.votes.call(meals, 12_500, 7))
    tab = cy.open_tab("/applications/{meals}")
    tab.set_network(:offline)
    dee.send(Server.votes.cancel(motion(dee, meals)))
    dee.send(Server.votes.call(meals, 8_000, 7))
    tab.set_network(:ok)
    wait(each(0s, 1m))
    tab.click("Yes")
    wait(1m)
    expect tab.texts(css(".vote h2")) == ["Vote on an award of $8,000"]
    expect tab.count(css(".vote li")) == 0
    tab.click("Yes")
    expect tab.texts(css(".vote li")) == ["Cy: Yes"]
  })
}

// ## Ending a vote

test "a vote ends early once everyone has voted, and the thread shows its award"
    with scenarios, test_tabs {
  play(() => {
    Committee { ann, bo, cy, dee, meals, .. } = convene()
    ed = joined("Ed")
    dee.send(Server.votes.call(meals, 10_000, 7))
    expect end_vote(dee, meals) fails e
      and e.message
        == (
          "The vote can't be ended yet. It has too few counted ballots: 0 of the 3 that it needs."
            + " Its wait isn't over, and there's no ballot from Ann, Bo, Cy, Dee, Ed."
        )

    all_vote([ann, bo], meals, :yes)
    all_vote([cy], meals, :no)
    all_vote([dee], meals, :abstain)
    (tab, cys_screen) = (dee.open_tab("/applications/{meals}"), motion(cy, meals))
    tab.click("End the vote")
    tab.click("End it")
    expect tab.is_visible(
      "The vote can't be ended yet. Its wait isn't over, and there's no ballot from Ed."
    )

    all_vote([ed], meals, :no)
    all_vote([ed], meals, :yes)
    expect end_vote(ann, meals) fails e and e.kind is :forbidden
    tab.reload()
    tab.click("End the vote")
    tab.click("End it")
    expect tab.texts(css("hgroup .badge")) == ["Recommended", "Award: $10,000"]
    expect tab.texts(css(".overview dd")).last() == "$12,500" and tab.count(css(".vote")) == 0
    expect tab.texts(css(".minute p")) == [
      "Closed the thread: Recommended",
      "The vote was on an award of $10,000, and needed 3 counted ballots.",
      "3 yes, 1 no and 1 abstention",
      "Eligible: Ann, Bo, Cy, Dee, and Ed. Stepped out: Nobody.",
    ]
    expect tab.texts(css(".minute li"))
      == ["Ann: Yes", "Bo: Yes", "Cy: No", "Dee: Abstain", "Ed: Yes"]
    expect cy.send(Server.votes.cast(cys_screen, :yes)) fails e
      and e.message == "That vote is over."
  })
}

test "a vote needs the minimum that it was called with, and a draw is Declined" with scenarios {
  play(() => {
    Committee { ann, bo, cy, dee, meals, .. } = convene()
    dee.send(Server.votes.call(meals, 10_000, 7))
    all_vote([ann], meals, :yes)
    all_vote([bo], meals, :no)
    wait(24h * 8)
    too_few =
      "The vote can't be ended yet. It has too few counted ballots: 2 of the 3 that it needs."
    expect end_vote(dee, meals) fails e and e.message == too_few
    change_minimum(dee, 2)
    expect end_vote(dee, meals) fails e and e.message == too_few

    all_vote([cy], meals, :abstain)
    end_vote(dee, meals)
    thread = read(ann, meals)
    expect thread.outcome is some(:declined) and thread.award is none
    expect thread.entries.last()?.content is some(:closed(minute)) and minute.minimum == 3
  })
}

// A scene can't act at an exact moment, so this calls the exports itself.
test "a wait of seven days is over after exactly 168 hours" {
  var db = State {}, tx = saved_state.fake_tx("sam", moment("2027-03-01T09:00:00Z"))
  for id in ["ann", "bo", "cy", "ed"] {
    db.people.insert(id, Person { name: id, role: :member, standing: :serving })
  }

  db.people.insert("sam", Person { name: "Sam", role: :secretary, standing: :serving })
  db.organizations.insert("pantry", Organization { name: "Food Bank" })
  (sam, details) = (backend.fake_user("sam"), Details { title: "Meals", applicant_id: "pantry" })
  meals = applications.open(sam, edit db, edit tx, details)
  call(sam, edit db, edit tx, meals, 10_000, 7)
  for (id, choice) in [("ann", Choice.yes), ("bo", :no), ("cy", :abstain)] {
    var casting = saved_state.fake_tx(id, moment("2027-03-02T09:00:00Z"))
    seen = Seen.of(thread_in(db, meals, casting.now).stage.voting?.motion else never)
    cast(backend.fake_user(id), edit db, edit casting, seen, choice)
  }

  over = moment("2027-03-08T09:00:00Z")
  seen = Seen.of(thread_in(db, meals, over - 1h).stage)
  for early in [1m, 1us] {
    var ending = saved_state.fake_tx("sam", over - early)
    expect outcomes.end_vote(sam, edit db, edit ending, seen) fails _
  }

  var ending = saved_state.fake_tx("sam", over)
  expect outcomes.end_vote(sam, edit db, edit ending, seen) succeeds
}

test "an officer who has missed a change in the ballots is asked to look again"
    with scenarios, test_tabs {
  play(() => {
    Committee { secretary, ann, bo, cy, dee, meals } = convene()
    ed = joined("Ed")
    dee.send(Server.votes.call(meals, 10_000, 0))
    all_vote([ann, bo, ed], meals, :yes)
    all_vote([cy, dee], meals, :no)
    (tab, seen) = (dee.open_tab("/applications/{meals}"), seen_stage(dee, meals))
    if each(true, false) { all_vote([ed], meals, :abstain) } else { declare(ann, "Food Bank") }
    expect dee.send(Server.outcomes.end_vote(seen)) fails e and e.code == "changed_elsewhere"

    // That's so even if their screen has since caught up by itself.
    wait(3s)
    for is_second_press in [false, true] {
      tab.click("End the vote")
      tab.click("End it")
      expect (read(dee, meals).outcome is some(:declined)) == is_second_press
    }
  })
}

test "an officer isn't asked to look again at what they've just done themselves"
    with scenarios, test_tabs {
  play(() => {
    Committee { ann, bo, dee, meals, .. } = convene()
    dee.send(Server.votes.call(meals, 10_000, 0))
    all_vote([ann, bo], meals, :yes)
    tab = dee.open_tab("/applications/{meals}")
    for label in ["No", "End the vote", "End it"] { tab.click(label) }
    expect read(dee, meals).award == 10_000

    for label in ["Reopen", "Reopen it"] { tab.click(label) }
    for label in ["Call a vote", "Call the vote", "Yes", "Cancel the vote", "Cancel it"] {
      tab.click(label)
    }

    for label in ["Close", "Close the thread"] { tab.click(label) }
    expect read(dee, meals).outcome is some(:withdrawn)
  })
}

test "the record keeps a ballot that wasn't counted, even if its voter comes back"
    with scenarios, test_tabs {
  play(() => {
    Committee { secretary, ann, bo, cy, dee, meals } = convene()
    ed = joined("Ed")
    dee.send(Server.votes.call(meals, 10_000, 0))
    all_vote([ann, bo, ed], meals, :yes)
    all_vote([cy, dee], meals, :no)
    seen = seen_stage(dee, meals)
    declare(ann, "Food Bank")
    secretary.send(Server.people.set_left(id_of("Ed"), true))
    tab = bo.open_tab("/applications/{meals}")
    expect tab.texts(css(".tally")) == ["1 yes, 2 no and 0 abstentions"]
    expect dee.send(Server.outcomes.end_vote(seen)) fails e and e.code == "changed_elsewhere"

    set_term(secretary, ann, :mistaken)
    end_vote(dee, meals)
    secretary.send(Server.people.set_left(id_of("Ed"), false))
    tab.reload()
    expect tab.texts(css("hgroup .badge")) == ["Declined"] and tab.count(css(".alert")) == 0
    expect tab.texts(css(".tally")) == ["2 yes, 2 no and 0 abstentions"]
    expect tab.texts(css(".minute li"))
      == ["Ann: Yes", "Bo: Yes", "Cy: No", "Dee: No", "Ed: Yes Not counted: has left"]
  })
}

test "ballots that are cast at once are all saved" with scenarios {
  play(() => {
    Committee { ann, bo, cy, dee, meals, .. } = convene()
    dee.send(Server.votes.call(meals, 10_000, 7))
    (voters, seen) = ([ann, bo, cy], motion(dee, meals))
    _ = simulate(only: [], () => tasks.map_index(3, i => {
      voters[i].post_call(Server.votes.cast(seen, Choice.all[i]))
    }))

    expect read(dee, meals).stage.voting?.poll.tally == Tally { yes: 1, no: 1, abstain: 1 }
  })
}

test "an ending that races a ballot and a tie records just what the chair saw" with scenarios {
  play(() => {
    Committee { ann, bo, cy, dee, meals, .. } = convene()
    dee.send(Server.votes.call(meals, 10_000, 0))
    all_vote([ann, bo], meals, :yes)
    all_vote([cy], meals, :no)
    (stage, seen) = (read(dee, meals).stage, motion(bo, meals))
    declaring = Server.ties.declare(declaration(ann, "Food Bank"))
    replies = simulate(only: [], () => tasks.map_index(3, i => match i {
      0 => dee.post_call(Server.outcomes.end_vote(Seen.of(stage)))
      1 => bo.post_call(Server.votes.cast(seen, :no))
      else => ann.post_call(declaring)
    }))

    thread = read(dee, meals)
    if replies[0].status() < 300 {
      expect thread.award == 10_000 and replies[1].contains("That vote is over.")
      expect thread.entries.last()?.content is some(:closed(minute))
        and minute.poll == stage.voting?.poll
    } else {
      expect replies[0].contains("changed_elsewhere")
      expect thread.stage.voting?.poll.tally == Tally { yes: 0, no: 2, abstain: 0 }
    }
  })
}
