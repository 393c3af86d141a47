import test_tabs { css }
import server/scenarios { wait }
import ./main { play }
import ./people
import ./threads
import ./support/accounts { id_of }
import ./support/committee { Committee, convene }
import ./support/forms { pick }
import ./support/steps { change_minimum, declare, open, read }

test "the board and the thread warn once too few are left, and not before"
    with scenarios, test_tabs {
  play(() => {
    Committee { secretary, ann, bo, dee, .. } = convene()
    _ = open(secretary, "Spring concert", "Choir")
    declare(dee, "Clinic")
    declare(dee, "Library")
    tab = ann.open_tab("/")
    expect tab.texts(css(".seats small")) == ["4 of 4 eligible", "3 of 4 eligible"]
    expect tab.texts(css("[role=tab]"))
      == ["Open 2", "Awaiting your ballot 0", "Too few left 0", "Closed 0"]

    declare(bo, "Food Bank", ended: "2026-01-01")
    wait(3s)
    expect tab.count(css(".dots .taken")) == 6 and tab.count(css(".dots .vacant")) == 2
    tab.click("Too few left 1")
    expect tab.texts(css(".cards h2")) == ["Weekend meals"] and tab.is_visible("Too few: needs 3")

    tab.click("Weekend meals")
    expect tab.texts(css(".alert"))
      == ["Too few are left to talk. This thread has 2 eligible members, and the minimum is 3."]
    expect tab.texts(css(".present .name")) == ["Ann", "Cy"]
    expect tab.texts(css(".absent .name")) == ["Bo", "Dee"]
    expect tab.texts(css(".roll-call li:has(.badge) .name")) == ["Dee"]
    tab.type("Your post", "It's just us.")
    tab.click("Post")
    expect tab.texts(css(".entry .prose")) == ["It's just us."]
  })
}

test "the secretary, an invitee and someone who has left don't count" with scenarios {
  play(() => {
    Committee { secretary, ann, meals, .. } = convene()
    secretary.send(Server.people.invite("Ed", "ed@example.com", :member))
    secretary.send(Server.people.set_left(id_of("Bo"), true))
    secretary.send(Server.people.set_role(id_of("Cy"), :secretary))
    left = read(ann, meals).stage.headcount
    expect left.seats.map(it => it.name) == ["Ann", "Dee"] and left.is_short
    secretary.send(Server.people.set_left(id_of("Bo"), false))
    expect not read(ann, meals).stage.headcount.is_short
  })
}

test "an officer sets the minimum, and a member can't" with scenarios, test_tabs {
  play(() => {
    Committee { ann, dee, .. } = convene()
    tab = dee.open_tab("/")
    tab.click("Change the minimum")
    tab.type("Eligible members needed", "0")
    tab.click("Save")
    expect tab.is_visible("Enter a number from 1 up.")
    tab.type("Eligible members needed", "5")
    tab.click("Save")
    expect tab.is_visible("A thread needs at least 5 eligible members.")
      and tab.is_visible("Too few: needs 5")

    expect not ann.open_tab("/").is_visible("Change the minimum")
    expect ann.send(Server.quorum.set_minimum(Edit.of(5, 1))) fails e and e.kind is :forbidden
  })
}

test "a thread says who changed the minimum after it was opened" with scenarios, test_tabs {
  play(() => {
    Committee { secretary, bo, cy, dee, meals, .. } = convene()
    for person in [cy, dee] { declare(person, "Food Bank") }
    tab = bo.open_tab("/applications/{meals}")
    expect tab.screen().contains("Too few are left to talk.")
    wait(24h)
    change_minimum(dee, 2)
    wait(24h)
    expect tab.texts(css(".alert")) == ["Dee changed the minimum from 3 to 2 on Mar 2, 2027."]

    // Saving the same number doesn't write over that.
    change_minimum(secretary, 2)
    tab.reload()
    expect tab.texts(css(".alert")) == ["Dee changed the minimum from 3 to 2 on Mar 2, 2027."]
    expect dee.send(Server.threads.visit(meals)) == :stepped_out("Weekend meals")

    concert = open(secretary, "Spring concert", "Choir")
    expect bo.open_tab("/applications/{concert}").count(css(".alert")) == 0
  })
}

test "that line goes while the thread is closed, and is back once it's reopened"
    with scenarios, test_tabs {
  play(() => {
    Committee { dee, meals, .. } = convene()
    wait(24h)
    change_minimum(dee, 2)
    line: Text = "Dee changed the minimum from 3 to 2 on Mar 2, 2027."
    tab = dee.open_tab("/applications/{meals}")
    expect tab.texts(css(".alert")) == [line]
    for label in ["Close", "Close the thread"] { tab.click(label) }
    expect tab.texts(css("hgroup .badge")) == ["Withdrawn"] and tab.count(css(".alert")) == 0

    tab.click("Reopen")
    expect tab.is_visible("That takes off the outcome, Withdrawn.")
    expect not tab.has_text(css("dialog"), "vote")
    tab.click("Reopen it")
    expect tab.texts(css(".alert")) == [line]
  })
}

test "the form shows an officer who would step out" with scenarios, test_tabs {
  play(() => {
    Committee { secretary, ann, bo, .. } = convene()
    declare(ann, "Choir")
    declare(bo, "Clinic")
    tab = secretary.open_tab("/applications/new")
    pick(tab, "Applicant", "cho", "Choir")
    expect tab.is_visible("Ann would step out.")
    pick(tab, "Partners", "cli", "Clinic")
    expect tab.is_visible("Ann and Bo would step out.") and tab.is_visible("Too few: needs 3")
    expect ann.send(Server.quorum.preview("", [])) fails e and e.kind is :forbidden
  })
}
