import tasks
import test_tabs { css }
import server/scenarios
import ./committee { Committee, convene, declaration, declare }
import ./main { play }
import ./threads { read }
import ./ties

test "the chair closes a thread, which records who was left, and reopens it"
    with scenarios, test_tabs {
  play(() => {
    Committee { ann, bo, cy, dee, meals, .. } = convene()
    for person in [ann, bo] { declare(person, "Clinic") }
    tab = dee.open_tab("/applications/{meals}")
    tab.click("Close")
    tab.type("Outcome", "declined")
    tab.click("Close the thread")
    expect tab.texts(css(".minute p")) == [
      "Closed the thread: Declined",
      "Eligible: Cy and Dee. Stepped out: Ann and Bo.",
      "That was fewer than the minimum of 3.",
    ]
    expect not tab.is_visible("Post") and not tab.is_visible("Too few: needs 3")
    expect cy.send(Server.threads.post(meals, "Wait!")) fails e
      and e.message.starts_with("This thread has been closed")

    board = cy.open_tab("/")
    expect board.texts(css("[role=tab]")) == ["Open 0", "Too few left 0", "Closed 1"]
    board.click("Closed 1")
    expect board.texts(css(".outcome")) == ["Declined"]

    tab.click("Reopen")
    expect tab.is_visible("Reopened the thread.")
    cy.send(Server.threads.post(meals, "Thank you."))
  })
}

test "a minute doesn't warn if there were just enough members" with scenarios, test_tabs {
  play(() => {
    Committee { ann, dee, meals, .. } = convene()
    declare(ann, "Clinic")
    dee.send(Server.outcomes.close(Seen.of(read(dee, meals).stage), :recommended))
    expect dee.open_tab("/applications/{meals}").texts(css(".minute p"))
      == ["Closed the thread: Recommended", "Eligible: Bo, Cy, and Dee. Stepped out: Ann."]
  })
}

test "a thread isn't closed by someone who has missed a post or a late tie" with scenarios {
  play(() => {
    Committee { ann, dee, meals, .. } = convene()
    seen = Seen.of(read(dee, meals).stage)
    if each(true, false) {
      declare(ann, "Clinic")
    } else {
      ann.send(Server.threads.post(meals, "Wait!"))
    }

    expect dee.send(Server.outcomes.close(seen, :recommended)) fails e
      and e.code == "changed_elsewhere"
  })
}

test "nor by someone who has missed the late tie of a writer who has no seat" with scenarios {
  play(() => {
    Committee { secretary, dee, meals, .. } = convene()
    secretary.send(Server.threads.post(meals, "Their books are in order."))
    seen = Seen.of(read(dee, meals).stage)
    declare(secretary, "Clinic")
    expect dee.send(Server.outcomes.close(seen, :recommended)) fails e
      and e.code == "changed_elsewhere"
  })
}

test "a closing that races a tie and a post records just what the chair saw" with scenarios {
  play(() => {
    Committee { ann, bo, dee, meals, .. } = convene()
    closing = Server.outcomes.close(Seen.of(read(dee, meals).stage), :declined)
    declaring = Server.ties.declare(declaration(ann, "Clinic"))
    replies = simulate(only: [], () => tasks.map_index(3, i => match i {
      0 => dee.post_call(closing)
      1 => ann.post_call(declaring)
      else => bo.post_call(Server.threads.post(meals, "Wait!"))
    }))

    contents = read(dee, meals).entries.map(it => it.content)
    if replies[0].status() < 300 {
      everyone = Minute {
        outcome: :declined,
        eligible: ["Ann", "Bo", "Cy", "Dee"],
        stepped_out: [],
        minimum: 3,
      }

      expect contents == [:closed(everyone)]
      expect read(dee, meals).entries[0].at <= ann.send(Server.ties.mine())[0].declared_at
    } else {
      expect replies[0].contains("changed_elsewhere") and contents == [:post("Wait!")]
    }
  })
}

test "neither a member nor a tied chair can close or reopen a thread" with scenarios {
  play(() => {
    Committee { ann, dee, meals, .. } = convene()
    declare(dee, "Clinic")
    seen = Seen.of(read(ann, meals).stage)
    for person in [ann, dee] {
      expect person.send(Server.outcomes.close(seen, :recommended)) fails e and e.kind is :forbidden
      expect person.send(Server.outcomes.reopen(seen)) fails e and e.kind is :forbidden
    }
  })
}
