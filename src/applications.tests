import calls
import tasks
import test_tabs { css }
import server/scenarios { wait }
import ./board
import ./main { play }
import ./outcomes
import ./threads
import ./support/committee { Committee, convene }
import ./support/forms { pick }
import ./support/steps {
  close_thread, declare, edit_application, edit_of, organization_id, read, seen_stage, shut_out_of,
}

test "the secretary opens a thread, and a tied member sees only its title"
    with scenarios, test_tabs {
  play(() => {
    Committee { secretary, ann, bo, .. } = convene()
    declare(ann, "Choir")
    office = secretary.open_tab("/")
    office.click("Open a thread")
    office.type("Title", "Songs for seniors")
    pick(office, "Applicant", "Elm House", "Add “Elm House” as a new organization")
    pick(office, "Partners", "cho", "Choir")
    office.type("Dollars requested (optional)", "4000")
    office.click("Open the thread")

    tab = bo.open_tab("/")
    expect tab.texts(css(".cards h2")) == ["Songs for seniors", "Weekend meals"]
    expect tab.texts(css(".organizations"))
      == ["Elm House with Choir", "Food Bank with Clinic and Library"]
    expect tab.is_visible("$4,000") and not tab.is_visible("Open a thread")
    tab.visit("/applications/new")
    expect tab.is_visible("Only the secretary can open a thread.")

    hallway = ann.open_tab("/")
    expect hallway.texts(css(".hallway li")) == ["Songs for seniors"]
    expect not hallway.screen().contains("Elm House") and not hallway.is_visible("$4,000")
  })
}

test "a partner that's typed but not chosen stops the form" with scenarios, test_tabs {
  play(() => {
    secretary = convene().secretary
    tab = secretary.open_tab("/applications/new")
    tab.type("Title", "Songs for seniors")
    tab.click("Open the thread")
    expect tab.is_visible("Choose the applicant.")
    pick(tab, "Applicant", "cho", "Choir")
    tab.type("Partners", "Libr")
    tab.type("Summary", "Weekly visits.")
    tab.click("Open the thread")
    expect secretary.send(Server.board.list()).cards.size == 1
    expect tab.is_visible("“Libr” isn't chosen yet. Pick it from the list, or clear the field.")
  })
}

test "a thread isn't opened without a partner that's still being added" with scenarios, test_tabs {
  play(() => {
    secretary = convene().secretary
    tab = secretary.open_tab("/applications/new")
    tab.type("Title", "Songs for seniors")
    pick(tab, "Applicant", "cho", "Choir")
    tab.set_network(:late_request(3s))
    pick(tab, "Partners", "Elm House", "Add “Elm House” as a new organization")
    wait(1s)
    tab.click("Open the thread")
    wait(10s)
    expect secretary.send(Server.board.list()).cards.size == 1

    tab.set_network(:ok)
    tab.click("Open the thread")
    expect tab.texts(css(".overview dd")) == ["Choir", "Elm House"]
  })
}

test "only the secretary opens a thread, and only with listed organizations" with scenarios {
  play(() => {
    Committee { secretary, ann, dee, .. } = convene()
    choir = organization_id(ann, "Choir")
    details = Details { title: "Concert", applicant_id: choir }
    for person in [ann, dee] {
      expect person.send(Server.applications.open(details)) fails e
        and e.message == "Only the secretary can do that."
    }

    for partner in [choir, "nowhere"] {
      opening = Server.applications.open(Details { ..details, partner_ids: [partner] })
      expect secretary.send(opening) fails e and e.kind is :invalid
    }
  })
}

// ## Editing

test "changing the partners changes who is shut out, and is noted in the thread"
    with scenarios, test_tabs {
  play(() => {
    Committee { ann, bo, dee, meals, .. } = convene()
    declare(ann, "Choir")
    declare(bo, "Library")
    ann.send(Server.threads.post(meals, "Fund it."))
    tab = dee.open_tab("/applications/{meals}")
    tab.click("Edit")
    tab.press_in("Partners", "backspace")
    pick(tab, "Partners", "cho", "Choir")
    tab.type("Dollars requested (optional)", "9000")
    tab.type("Title", "Sunday meals")
    tab.type("Summary", "Nine months only.")
    tab.click("Save")

    expect shut_out_of(ann) == ["Sunday meals"] and shut_out_of(bo).is_empty()
    expect tab.texts(css(".overview dd")) == ["Food Bank", "Clinic", "Choir", "$9,000"]
    expect tab.texts(css("h1")) == ["Sunday meals"] and tab.is_visible("Nine months only.")
    expect tab.texts(css(".event")) == [
      "Edited the application. Added Choir. Took off Library. Changed the amount from $12,500 to $9,000.",
    ]
    expect tab.texts(css(".caution"))
      == ["Ann's tie to Choir came to apply here after this was posted."]
  })
}

test "a closed application isn't edited until it's reopened, and the note gives both amounts"
    with scenarios, test_tabs {
  play(() => {
    Committee { secretary, dee, meals, .. } = convene()
    office = secretary.open_tab("/applications/{meals}/edit")
    office.type("Dollars requested (optional)", "125000")
    close_thread(dee, meals, :referred)
    closed = read(dee, meals)
    wait(3s)
    office.click("Save")
    expect read(dee, meals) == closed
    expect office.is_visible("This thread is closed. It has to be reopened before you can edit it.")

    tab = dee.open_tab("/applications/{meals}")
    expect not tab.is_visible("Edit")
    for label in ["Reopen", "Reopen it"] { tab.click(label) }
    office.click("Save")
    expect office.texts(css(".overview dd")) == ["Food Bank", "Clinic", "Library", "$125,000"]
    expect office.is_visible("Edited the application. Changed the amount from $12,500 to $125,000.")
  })
}

test "of an edit and a closing at once, only one is saved" with scenarios {
  play(() => {
    Committee { secretary, dee, meals, .. } = convene()
    raise = edit_of(secretary, meals, it => it.amount = 125_000)
    editing = Server.applications.update(meals, raise)
    closing = Server.outcomes.close(seen_stage(dee, meals), :referred)
    replies = simulate(only: [], () => tasks.map_index(2, i => {
      if i == 0 { secretary.post_call(editing) } else { dee.post_call(closing) }
    }))

    expect replies.count(it => it.status() < 300) == 1 and replies.all(it => it.status() < 500)
    thread = read(dee, meals)
    expect thread.amount == if thread.outcome is none { 125_000 } else { 12_500 }
  })
}

test "a note says when an amount is taken off or put on, and not when it stays"
    with scenarios, test_tabs {
  play(() => {
    Committee { dee, meals, .. } = convene()
    edits: List<(Text, Int?)> = [("Lunches", 12_500), ("Lunches", none), ("Lunches", 800)]
    for (title, amount) in edits {
      edit_application(dee, meals, it => (it.title, it.amount) = (title, amount))
    }

    expect dee.open_tab("/applications/{meals}").texts(css(".event")) == [
      "Edited the application.",
      "Edited the application. Changed the amount from $12,500 to none.",
      "Edited the application. Changed the amount from none to $800.",
    ]
  })
}

test "an officer who adds a partner of their own is shut out by it" with scenarios, test_tabs {
  play(() => {
    Committee { dee, meals, .. } = convene()
    declare(dee, "Choir")
    tab = dee.open_tab("/applications/{meals}/edit")
    pick(tab, "Partners", "cho", "Choir")
    tab.click("Save")
    expect tab.screen().contains("You've stepped out of") and not tab.screen().contains("Food Bank")
    expect shut_out_of(dee) == ["Weekend meals"]
  })
}

test "a member, a tied chair and an old screen can't take a partner off" with scenarios {
  play(() => {
    Committee { secretary, ann, dee, meals, .. } = convene()
    dropping = Server.applications.update(meals, edit_of(dee, meals, it => it.partner_ids = []))
    declare(dee, "Library")
    for person in [ann, dee] {
      expect person.send(Server.applications.for_editing(meals)) fails e and e.kind is :forbidden
      expect person.send(dropping) fails e and e.kind is :forbidden
    }

    edit_application(secretary, meals, it => it.amount = 1)
    expect secretary.send(dropping) fails e and e.code == "changed_elsewhere"
  })
}

test "an officer is told that keeping their partners would take off a colleague's"
    with scenarios, test_tabs {
  play(() => {
    Committee { secretary, dee, meals, .. } = convene()
    address: Text = "/applications/{meals}/edit"
    (tab, office) = (dee.open_tab(address), secretary.open_tab(address))
    tab.click("Remove: Library")
    pick(office, "Partners", "cho", "Choir")
    office.click("Save")
    wait(3s)
    tab.click("Save")
    expect tab.is_visible("Keep mine")
    expect tab.is_visible("Saving this takes Library and Choir off the application.")
  })
}

test "whatever two officers change at once, the form names just what a save takes off"
    with scenarios, test_tabs {
  set_time_limit(3m)
  play(() => {
    Committee { secretary, dee, meals, .. } = convene()
    address: Text = "/applications/{meals}/edit"
    (tab, office) = (dee.open_tab(address), secretary.open_tab(address))
    pick(tab, each("Applicant", "Partners"), "Zoo", "Add “Zoo” as a new organization")
    pick(office, each("Applicant", "Partners"), "cho", "Choir")
    office.click("Save")
    wait(3s)
    tab.click("Save")
    if tab.is_visible("Keep mine") { tab.click(each("Keep mine", "Use theirs")) }

    told = tab.texts(css("form .alert")).join(" ")
    wait(1s)
    tab.click("Save")
    expect tab.address() == "/applications/{meals}"
    note = read(dee, meals).entries.get(1)?.content  // A save that changes nothing leaves none.
    for name in ["Food Bank", "Clinic", "Library", "Choir", "Zoo"] {
      expect told.contains(name) == (note is some(:edited(_, removed)) and removed.has(name))
    }
  })
}

test "the browser asks before a reload loses an unsaved edit" with scenarios, test_tabs {
  play(() => {
    Committee { dee, meals, .. } = convene()
    tab = dee.open_tab("/applications/{meals}/edit")
    tab.type("Summary", "Nine months only.")
    tab.reload()
    expect tab.browser_messages() == ["Leave site?"]
  })
}
