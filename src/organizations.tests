import tasks
import test_tabs { css }
import server/scenarios
import ./main { play }
import ./support/accounts { joined, signed_in }
import ./support/committee { Committee, convene }
import ./support/forms { pick }
import ./support/steps {
  add_organizations, as_seen, declare, link_names, open, organization_id, separate_name,
  shut_out_of,
}

test "the directory is in order, and refuses another spelling of a name" with scenarios, test_tabs {
  play(() => {
    tab = joined("ann").open_tab("/organizations")
    expect tab.is_visible("No organizations yet. Add the first one above.")
    for name in ["Youth Choir", "eastside Clinic", "The Youth Choir, Inc."] {
      tab.type("New organization", name)
      tab.click("Add")
    }

    expect tab.is_visible("That's already listed, as Youth Choir.")
    expect tab.texts(css("main li strong")) == ["eastside Clinic", "Youth Choir"]
    tab.type("Search", "zoo")
    expect tab.is_visible("No organization matches that.")
  })
}

test "a tie under another name counts while the names are linked" with scenarios, test_tabs {
  play(() => {
    Committee { ann, dee, .. } = convene()
    add_organizations(ann, ["Pantry"])
    declare(ann, "Pantry")
    tab = dee.open_tab("/organizations")
    tab.click("Change Pantry")
    tab.click("Same as another…")
    pick(tab, "It's another name for", "food", "Food Bank")
    tab.click("Link them")
    tab.click("Change Food Bank")
    tab.click("Rename")
    tab.type("New name", "Food Hub")
    tab.click("Save")
    tab.type("Search", "pant")
    expect tab.texts(css("main li strong")) == ["Food Hub"]
      and tab.is_visible("Also known as Pantry")
    expect shut_out_of(ann) == ["Weekend meals"]

    tab.click("Change Food Hub")
    tab.click("Separate Pantry")
    tab.click("Separate")
    expect shut_out_of(ann).is_empty()
  })
}

test "a link carries an entry's other names with it, and can't go in a circle" with scenarios {
  play(() => {
    Committee { ann, dee, .. } = convene()
    add_organizations(ann, ["Singers"])
    declare(ann, "Singers")
    link_names(dee, "Library", "Singers")
    link_names(dee, "Singers", "Choir")
    expect shut_out_of(ann) == ["Weekend meals"]
    expect link_names(dee, "Choir", "Library") fails e and e.kind is :invalid
  })
}

// Ann has a tie to Pantry, which is another name for Food Bank. That has been linked to Choir.
fn link_by_mistake() -> Committee {
  committee = convene()
  Committee { secretary, ann, .. } = committee
  _ = open(secretary, "Spring concert", "Choir")
  add_organizations(ann, ["Pantry"])
  declare(ann, "Pantry")
  link_names(secretary, "Pantry", "Food Bank")
  expect shut_out_of(ann) == ["Weekend meals"]
  link_names(secretary, "Food Bank", "Choir")
  expect shut_out_of(ann) == ["Spring concert", "Weekend meals"]
  committee
}

test "a name that's separated takes back the names that it brought" with scenarios, test_tabs {
  play(() => {
    Committee { secretary, ann, .. } = link_by_mistake()
    tab = secretary.open_tab("/organizations")
    tab.click("Change Choir")
    tab.click("Separate Food Bank")
    tab.click("Separate")
    expect shut_out_of(ann) == ["Weekend meals"]
    expect tab.texts(css("main li strong")) == ["Choir", "Clinic", "Food Bank", "Library"]
    expect tab.texts(css("main li:has(small) strong")) == ["Food Bank"]
      and tab.is_visible("Also known as Pantry")
  })
}

test "it doesn't take back one that has been separated since" with scenarios {
  play(() => {
    Committee { secretary, ann, .. } = link_by_mistake()
    for name in ["Pantry", "Food Bank"] { separate_name(secretary, name) }
    expect secretary.send(Server.organizations.list()).all(it => it.same_as is none)
    expect shut_out_of(ann).is_empty()
  })
}

test "three links at once make neither a chain nor a circle" with scenarios {
  play(() => {
    secretary = signed_in("secretary")
    listed: List<Text> = ["Choir", "Singers", "Voices"]
    ids = listed.map(name => secretary.send(Server.organizations.add(name)))
    seen = listed.map(name => as_seen(secretary, name))
    replies = simulate(only: [], () => {
      tasks.map_index(
        3,
        i => secretary.post_call(Server.organizations.link(seen[i], ids[(i + 1) % 3])),
      )
    })

    expect replies.count(reply => reply.status() < 300) == 2
      and replies.all(reply => reply.status() < 500)
    directory = secretary.send(Server.organizations.list())
    main_ids = directory.filter(it => it.same_as is none).map(it => it.id)
    expect main_ids.size == 1 and directory.count(it => it.same_as == main_ids[0]) == 2
  })
}

test "neither a member nor a tied officer can rename, link or separate" with scenarios {
  play(() => {
    Committee { secretary, ann, dee, .. } = convene()
    link_names(secretary, "Library", "Choir")
    declare(dee, "Choir")
    renaming =
      Server.organizations.rename(organization_id(ann, "Library"), Edit.of("Library", "Zoo"))
    for person in [ann, dee] {
      expect person.send(renaming) fails e and e.kind is :forbidden
      expect link_names(person, "Clinic", "Choir") fails e and e.kind is :forbidden
      expect person.send(Server.organizations.separate(as_seen(ann, "Library"))) fails e
        and e.kind is :forbidden
    }
  })
}
