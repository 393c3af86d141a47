import test_tabs { css }
import server/scenarios
import ./committee { Committee, convene, declare, organization_id }
import ./main { play }
import ./ties { pick }
import ./board

test "the secretary opens a thread, and a tied member sees only its title"
    with scenarios, test_tabs {
  play(() => {
    Committee { secretary, ann, bo, .. } = convene()
    declare(ann, "Choir")
    office = secretary.open_tab("/")
    office.click("Open a thread")
    office.type("Title", "Songs for seniors")
    pick(office, "Applicant", "Elm House", "Add “Elm House” as a new organization")
    pick(office, "Partners", "cho", "Choir")
    office.type("Dollars requested (optional)", "4000")
    office.click("Open the thread")

    tab = bo.open_tab("/")
    expect tab.texts(css(".cards h2")) == ["Songs for seniors", "Weekend meals"]
    expect tab.texts(css(".organizations"))
      == ["Elm House with Choir", "Food Bank with Clinic and Library"]
    expect tab.is_visible("$4,000") and not tab.is_visible("Open a thread")

    hallway = ann.open_tab("/")
    expect hallway.texts(css(".hallway li")) == ["Songs for seniors"]
    expect not hallway.screen().contains("Elm House") and not hallway.is_visible("$4,000")
  })
}

test "a partner that's typed but not chosen stops the form" with scenarios, test_tabs {
  play(() => {
    secretary = convene().secretary
    tab = secretary.open_tab("/applications/new")
    tab.type("Title", "Songs for seniors")
    tab.click("Open the thread")
    expect tab.is_visible("Choose the applicant.")
    pick(tab, "Applicant", "cho", "Choir")
    tab.type("Partners", "Libr")
    tab.type("Summary", "Weekly visits.")
    tab.click("Open the thread")
    expect secretary.send(Server.board.list()).cards.size == 1
    expect tab.is_visible("“Libr” isn't chosen yet. Pick it from the list, or clear the field.")
  })
}

test "only the secretary opens a thread, and only with listed organizations" with scenarios {
  play(() => {
    Committee { secretary, ann, dee, .. } = convene()
    choir = organization_id(ann, "Choir")
    details = Details { title: "Concert", applicant_id: choir }
    for person in [ann, dee] {
      expect person.send(Server.applications.open(details)) fails e
        and e.message == "Only the secretary can do that."
    }

    for partner in [choir, "nowhere"] {
      opening = Server.applications.open(Details { ..details, partner_ids: [partner] })
      expect secretary.send(opening) fails e and e.kind is :invalid
    }
  })
}
