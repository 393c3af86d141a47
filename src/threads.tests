import calls { Edit }
import tasks
import test_tabs { css }
import server/scenarios { anonymous, becomes_true, wait }
import ./main { play }
import ./ties
import ./support/committee { Committee, convene }
import ./support/forms { pick }
import ./support/steps {
  declaration, declare, edit_application, link_names, open, organization_id, read,
}

// ## Through the page

test "a late tie shuts the door at once, and marks only that person's posts"
    with scenarios, test_tabs {
  play(() => {
    Committee { ann, dee, meals, .. } = convene()
    (anns, dees) = (ann.open_tab("/applications/{meals}"), dee.open_tab("/applications/{meals}"))
    expect anns.texts(css(".overview dd")) == ["Food Bank", "Clinic", "Library", "$12,500"]
    dees.type("Your post", "I'd fund it.")
    dees.click("Post")
    ann.send(Server.threads.post(meals, "It's costly."))
    wait(1s)
    expect anns.count(css(".caution")) == 0

    dees.click("I have a tie")
    pick(dees, "Organization", "lib", "Library")
    dees.click("Declare")
    expect dees.texts(css("h1")) == ["Weekend meals"]
      and dees.is_visible("You've stepped out of the room.")
    for hidden in ["Food Bank", "12,500", "running costs", "fund it", "costly"] {
      expect not dees.screen().contains(hidden)
    }

    wait(1s)
    expect anns.texts(css(".entry .prose")) == ["I'd fund it.", "It's costly."]
    expect anns.texts(css(".marked .prose")) == ["I'd fund it."]
    expect anns.texts(css(".caution"))
      == ["Dee declared a tie to Library on Mar 1, 2027, after this was posted."]
  })
}

test "the opening, a post and a late tie each show their own date" with scenarios, test_tabs {
  play(() => {
    Committee { ann, bo, meals, .. } = convene()
    wait(24h)
    ann.send(Server.threads.post(meals, "Fund it."))
    wait(24h)
    declare(ann, "Clinic")
    wait(24h)
    tab = bo.open_tab("/applications/{meals}")
    expect tab.is_visible("Opened Mar 1, 2027") and tab.is_visible("2 days ago")
    expect tab.has_text(css(".byline"), "Mar 2, 2027")
    expect tab.texts(css(".caution"))
      == ["Ann declared a tie to Clinic on Mar 3, 2027, after this was posted."]
  })
}

test "a thread that's open on another device closes by itself" with scenarios, test_tabs {
  play(() => {
    Committee { ann, meals, .. } = convene()
    tab = ann.open_tab("/applications/{meals}")
    declare(ann, "Clinic")
    expect becomes_true(3s, () => tab.is_visible("You've stepped out of the room."))
  })
}

test "a post that's overtaken by a tie is refused, and its writer is told why"
    with scenarios, test_tabs {
  play(() => {
    Committee { ann, bo, meals, .. } = convene()
    tab = ann.open_tab("/applications/{meals}")
    tab.type("Your post", "One last word.")
    tab.set_network(:late_request(2s))
    tab.click("Post")
    declare(ann, "Clinic")
    refusal = "You've stepped out of “Weekend meals” because of a tie, so you can't take part."
    expect becomes_true(10s, () => tab.screen().contains(refusal))
    expect read(bo, meals).entries.is_empty()
  })
}

test "the browser asks before a reload loses an unsent post" with scenarios, test_tabs {
  play(() => {
    Committee { ann, meals, .. } = convene()
    tab = ann.open_tab("/applications/{meals}")
    tab.type("Your post", "I visited them last week.")
    tab.click("Post")
    tab.reload()
    expect tab.browser_messages().is_empty()
    tab.type("Your post", "Here's all that I saw.")
    tab.reload()
    expect tab.browser_messages() == ["Leave site?"]
  })
}

// ## Without the page

test "no role lets a tied person read or post, and a visitor gets nothing" with scenarios {
  play(() => {
    Committee { secretary, ann, dee, meals, .. } = convene()
    for person in [ann, dee, secretary] {
      declare(person, "Library", ended: "2025-06-01")
      expect person.send(Server.threads.visit(meals)) == :stepped_out("Weekend meals")
      expect person.send(Server.threads.post(meals, "Hello")) fails e and e.kind is :forbidden
      expect person.send(Server.threads.post("nowhere", "Hello")) fails e and e.kind is :not_found
    }

    expect anonymous().send(Server.threads.visit(meals)) fails e and e.kind is :signed_out
  })
}

test "a warning stays after its tie has run out, but only on the earlier posts" with scenarios {
  play(() => {
    Committee { secretary, ann, bo, meals, .. } = convene()
    concert = open(secretary, "Spring concert", "Choir")
    for id in [concert, meals] { ann.send(Server.threads.post(id, "Before")) }
    declare(ann, "Clinic", ended: "2025-02-28")
    declare(ann, "Choir", ended: "2020-01-01")
    wait(4h)
    ann.send(Server.threads.post(meals, "After"))
    expect read(bo, meals).entries.map(it => it.warnings.size) == [1, 0]
    expect read(bo, concert).entries.map(it => it.warnings.size) == [0]
  })
}

test "a post has one warning for each organization, dated by the first tie" with scenarios {
  play(() => {
    Committee { ann, bo, meals, .. } = convene()
    ann.send(Server.threads.post(meals, "Fund it."))
    declare(ann, "Clinic", ended: "2026-01-01")
    for organization in ["Clinic", "Clinic", "Library"] {
      wait(1h)
      declare(ann, organization)
    }

    dates = ann.send(Server.ties.mine()).reversed().map(it => it.declared_at)
    expect read(bo, meals).entries[0].warnings.map(it => (it.organization, it.declared_at))
      == [("Clinic", dates[0]), ("Library", dates[3])]
  })
}

test "a tie that was declared in time isn't hidden by a later one" with scenarios, test_tabs {
  play(() => {
    Committee { secretary, ann, bo, .. } = convene()
    meals = open(secretary, "Meals", "Food Bank")
    declare(ann, "Library", ended: "2027-01-15")
    wait(24h)
    ann.send(Server.threads.post(meals, "Fund it."))
    wait(24h)
    edit_application(secretary, meals, it => it.partner_ids = [organization_id(ann, "Library")])
    wait(24h)
    declare(ann, "Library")
    expect bo.open_tab("/applications/{meals}").texts(css(".caution"))
      == ["Ann's tie to Library came to apply here after this was posted."]

    first = ann.send(Server.ties.mine())[1]
    _ = secretary.send(Server.ties.correct(first.id, Edit.of(first.term, :mistaken), ""))
    expect bo.open_tab("/applications/{meals}").texts(css(".caution"))
      == ["Ann declared a tie to Library on Mar 4, 2027, after this was posted."]
  })
}

test "nor does a later tie under another of the organization's names look late" with scenarios {
  play(() => {
    Committee { secretary, ann, bo, meals, .. } = convene()
    declare(ann, "Choir")
    ann.send(Server.threads.post(meals, "Fund it."))
    link_names(secretary, "Choir", "Library")
    declare(ann, "Library")
    expect read(bo, meals).entries[0].warnings.map(it => (it.organization, it.is_late))
      == [("Choir", false)]
  })
}

test "a post that races a tie is either refused, or kept with a warning" with scenarios {
  play(() => {
    Committee { ann, bo, meals, .. } = convene()
    declaring = Server.ties.declare(declaration(ann, "Clinic"))
    simulate(only: [], () => {
      replies = tasks.map_index(3, i => match i {
        0 => ann.post_call(Server.threads.post(meals, "Fund it."))
        1 => ann.post_call(declaring)
        else => bo.post_call(Server.threads.post(meals, "Don't."))
      })

      marks = read(bo, meals).entries
        .map(it => (it.author, it.warnings.count(warning => warning.is_late)))
        .sorted()
      if replies[0].status() == 403 {
        expect marks == [("Bo", 0)]
      } else {
        expect marks == [("Ann", 1), ("Bo", 0)]
      }
    })
  })
}

test "a post is saved once, even if the server crashes or its disk fails" with scenarios {
  set_time_limit(2m)
  play(() => {
    Committee { ann, bo, meals, .. } = convene()
    same_call = ann.with_header("idempotency-key", "first-post")
    _ = simulate(() => same_call.post_call(Server.threads.post(meals, "Fund it.")))
    same_call.send(Server.threads.post(meals, "Fund it."))
    expect read(bo, meals).entries.size == 1
  })
}
