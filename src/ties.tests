import test_tabs { BrowserTab, css }
import server/scenarios { wait }
import ./main { play }
import ./organizations
import ./people
import ./threads
import ./support/accounts { id_of, joined, signed_in }
import ./support/committee { Committee, convene }
import ./support/dates { ended }
import ./support/forms { pick }
import ./support/steps {
  add_organizations, declaration, declare, link_names, open, organization_id, read, separate_name,
  set_term, shut_out_of,
}

test "a member declares current and past ties, and sees what each does" with scenarios, test_tabs {
  play(() => {
    tab = joined("Ann").open_tab("/ties")
    tab.click("Declare a tie")
    pick(tab, "Organization", "Food Bank", "Add “Food Bank” as a new organization")
    tab.click("Declare")
    for end in ["2025-06-30", "2024-12-31"] {
      tab.click("Declare a tie")
      pick(tab, "Organization", "food pantry", "Food Bank")
      tab.type("Kind of tie", "employee")
      tab.click("This tie has ended")
      tab.type("End date", end)
      tab.click("Declare")
    }

    expect tab.texts(css(".ties strong")) == ["Food Bank", "Food Bank", "Food Bank"]
    expect tab.texts(css(".ties .term")) == [
      "Employee · Ended Dec 31, 2024",
      "Employee · Ended Jun 30, 2025",
      "Board member or trustee · Current",
    ]
    expect tab.texts(css(".ties .badge"))
      == ["Doesn't block", "Blocks through Jun 30, 2027", "Blocks while current"]
    expect joined("Bo").send(Server.ties.mine()).is_empty()
  })
}

test "a tie needs an organization, and can't end in the future" with scenarios, test_tabs {
  play(() => {
    ann = joined("Ann")
    tab = ann.open_tab("/ties")
    tab.click("Declare a tie")
    tab.click("Declare")
    expect tab.is_visible("Choose an organization from the list.")
    pick(tab, "Organization", "Food Bank", "Add “Food Bank” as a new organization")
    tab.click("This tie has ended")
    tab.type("End date", "2027-03-03")
    tab.click("Declare")
    expect tab.is_visible("That date hasn't come yet. Until it does, the tie is current.")

    unlisted = Declaration { organization_id: "nowhere", nature: :board }
    expect ann.send(Server.ties.declare(unlisted)) fails e and e.kind is :invalid
    expect ann.send(Server.ties.mine()).is_empty()
  })
}

test "a tie is declared once, whatever the network does" with scenarios, test_tabs {
  play(() => {
    ann = joined("Ann")
    tab = ann.open_tab("/ties")
    tab.click("Declare a tie")
    pick(tab, "Organization", "Food Bank", "Add “Food Bank” as a new organization")
    tab.set_network(each(:lost_request(1), :lost_reply(1), :repeat(5s)))
    tab.click("Declare")
    wait(45s)
    expect ann.send(Server.ties.mine()).size == 1
  })
}

test "a member isn't told that a tie applies when it has run out" with scenarios, test_tabs {
  play(() => {
    tab = convene().ann.open_tab("/ties")
    declare_past_tie(tab, "2016-06-30")
    expect tab.is_visible(
      "Your tie to Clinic is declared. It ended over two years ago, so it blocks nothing."
    )
  })
}

test "a member is told that a tie applies just when it shuts them out" with scenarios, test_tabs {
  play(() => {
    ann = convene().ann
    tab = ann.open_tab("/ties")
    declare_past_tie(tab, each("2027-03-01", "2025-02-28", "2025-02-27", "1926-06-30"))
    expect tab.screen().contains("applies from now") == (shut_out_of(ann) == ["Weekend meals"])
  })
}

fn declare_past_tie(tab: BrowserTab, end: Str) {
  tab.click("Declare a tie")
  pick(tab, "Organization", "cli", "Clinic")
  tab.click("This tie has ended")
  tab.type("End date", end)
  tab.click("Declare")
}

// ## Corrections

test "a member ends their own tie, but can't backdate it to get in" with scenarios, test_tabs {
  play(() => {
    ann = convene().ann
    declare(ann, "Clinic")
    tab = ann.open_tab("/ties")
    tab.click("Update Ann's tie to Clinic")
    tab.type("This tie", "ended")
    tab.type("End date", "2020-01-01")
    tab.click("Save")
    expect tab.screen().contains("Ask an officer to.")
    tab.type("End date", "2027-02-01")
    tab.click("Save")
    expect tab.is_visible("Blocks through Feb 1, 2029")
    expect shut_out_of(ann) == ["Weekend meals"]
  })
}

test "a member can't date their tie's end before the date that an officer gave it" with scenarios {
  play(() => {
    Committee { secretary, ann, bo, .. } = convene()
    for person in [ann, bo] { declare(person, "Clinic") }
    set_term(secretary, ann, ended("2027-02-19"))
    for term in [ended("2027-02-24"), :current, ended("2027-02-19")] {
      expect set_term(ann, ann, ended("2027-02-18")) fails e and e.kind is :forbidden
      set_term(ann, ann, term)
    }

    set_term(bo, bo, ended("2027-01-01"))
  })
}

test "an officer strikes out a mistake, which lifts the block and the warning"
    with scenarios, test_tabs {
  play(() => {
    Committee { ann, bo, dee, meals, .. } = convene()
    ann.send(Server.threads.post(meals, "Fund it."))
    declare(ann, "Clinic")
    declare(bo, "Choir", ended: "2026-05-01")
    tab = dee.open_tab("/register")
    expect tab.texts(css("td strong")) == ["Ann", "Bo"]
    expect tab.texts(css("td .badge")) == ["Blocks while current", "Blocks through May 1, 2028"]
    tab.click("Update Ann's tie to Clinic")
    tab.type("This tie", "mistaken")
    tab.type("Reason, for the record", "Wrong clinic")
    tab.click("Save")

    expect read(ann, meals).entries[0].warnings.is_empty()
    expect ann.open_tab("/ties").texts(css(".history small"))
      == ["Declared Mar 1, 2027.", "Changed from “Current” by Dee on Mar 1, 2027. “Wrong clinic”"]
  })
}

test "nobody strikes out their own tie, or one to an organization of theirs" with scenarios {
  play(() => {
    Committee { secretary, ann, bo, dee, .. } = convene()
    for person in [ann, dee, secretary] {
      declare(person, "Clinic")
      for owner in [ann, person] {
        id = owner.send(Server.ties.mine())[0].id
        striking = Server.ties.correct(id, Edit.of(Term.current, :mistaken), "")
        expect person.send(striking) fails e and e.kind is :forbidden
        expect bo.send(striking) fails e and e.kind is :not_found
      }
    }

    expect bo.send(Server.ties.register()) fails e and e.kind is :forbidden
  })
}

test "a correction from a screen that's out of date, or into the future, is refused"
    with scenarios {
  play(() => {
    Committee { ann, dee, .. } = convene()
    declare(ann, "Clinic", ended: "2026-01-01")
    (id, seen) = (ann.send(Server.ties.mine())[0].id, ended("2026-01-01"))
    expect ann.send(Server.ties.correct(id, Edit.of(seen, ended("2062-01-01")), "")) fails e
      and e.kind is :invalid
    _ = ann.send(Server.ties.correct(id, Edit.of(seen, :current), "I've rejoined."))
    expect dee.send(Server.ties.correct(id, Edit.of(seen, ended("2016-01-01")), "")) fails e
      and e.code == "changed_elsewhere"
    expect shut_out_of(ann) == ["Weekend meals"]
  })
}

// ## The register's search

fn found(tab: BrowserTab, search: Str) -> List<Text> {
  tab.type("Search", search)
  wait(1s)
  tab.texts(css("td strong"))
}

test "a search for a name finds the ties to those that are linked to it" with scenarios, test_tabs {
  play(() => {
    Committee { ann, bo, cy, dee, .. } = convene()
    add_organizations(dee, ["Pantry"])
    link_names(dee, "Pantry", "Food Bank")
    for (person, name) in [(ann, "Food Bank"), (cy, "Pantry"), (bo, "Clinic")] {
      declare(person, name)
    }

    tab = dee.open_tab("/register")
    for name in ["Food Bank", "Pantry"] { expect found(tab, name) == ["Ann", "Cy"] }
    expect tab.texts(css("td .organization")) == ["Food Bank", "Pantry Another name for Food Bank"]

    separate_name(dee, "Pantry")
    wait(3s)
    expect found(tab, "Food Bank") == ["Ann"] and found(tab, "Pantry") == ["Cy"]
    expect tab.texts(css("td .organization")) == ["Pantry"]
  })
}

test "only the register gives a tie's main name, and it still finds someone who has left"
    with scenarios, test_tabs {
  play(() => {
    Committee { secretary, ann, bo, cy, dee, meals } = convene()
    add_organizations(dee, ["Pantry"])
    link_names(dee, "Pantry", "Food Bank")
    cy.send(Server.threads.post(meals, "Fund it."))
    with_note = Declaration { ..declaration(cy, "Pantry"), note: "My sister runs it" }
    _ = cy.send(Server.ties.declare(with_note))
    declare(bo, "Choir")
    own = cy.open_tab("/ties")
    expect own.texts(css(".ties strong")) == ["Pantry"] and not own.screen().contains("Food Bank")
    own.close()

    secretary.send(Server.people.set_left(id_of("Cy"), true))
    tab = dee.open_tab("/register")
    expect found(tab, "sister") == ["Cy"]
    expect tab.texts(css("td .organization")) == ["Pantry Another name for Food Bank"]

    thread = ann.open_tab("/applications/{meals}")
    expect thread.texts(css(".marked .prose")) == ["Fund it."]
    expect thread.texts(css(".caution"))
      == ["Cy declared a tie to Pantry on Mar 1, 2027, after this was posted."]
    expect thread.is_visible("3 of 3 eligible") and thread.texts(css(".absent li")) == ["Nobody"]
  })
}

type Group = choir | clinic | library | pantry
type Relinking = link(Group, Group) | separate(Group) | rename(Group)
type Relinkings = List<Relinking> where it.size <= 6

// The threads say which ties count, so this needs no idea of its own about links.
test "a search for an organization shows just those whose ties shut them out of its thread" (
  changes: Relinkings,
) with scenarios, test_tabs {
  set_time_limit(2m)
  play(() => {
    secretary = signed_in("secretary")
    var names: List<Text> = Group.all.map(group => group.name)
    members: List<Text> = ["Ann", "Bo", "Cy", "Dee"]
    clients = members.map(name => joined(name))
    for at, name in names {
      _ = secretary.send(Server.organizations.add(name))
      _ = open(secretary, "Request {at}", name)
      declare(clients[at], name)
    }

    tab = secretary.open_tab("/register")
    for step, change in changes {
      match change {
        :link(first, second) => link_names(
          secretary,
          names[Int(first)],
          names[Int(second)],
        ) catch e {
          expect e.message == "Those are already the same organization."
        }
        :separate(group) => separate_name(secretary, names[Int(group)])
        :rename(group) => {
          was = copy names[Int(group)]
          id = organization_id(secretary, was)
          names[Int(group)] =
            secretary.send(Server.organizations.rename(id, Edit.of(was, "St. Zoë's No{step}")))
        }
      }
    }

    wait(3s)
    for at, name in names {
      var shut_out = List<Text>()
      for who, client in clients {
        if shut_out_of(client).has("Request {at}") { shut_out.push(members[who]) }
      }

      expect found(tab, name) == shut_out
    }
  })
}
