import test_tabs { css }
import server/scenarios { TestClient, kill, start, wait }
import ./committee { Committee, convene, declare, open }
import ./main { play }

pub fn shut_out_of(person: TestClient) -> List<Text> {
  person.send(Server.board.list()).stepped_out.map(it => it.title)
}

test "a tie to the applicant or any partner shuts out anyone, from that application alone"
    with scenarios {
  play(() => {
    Committee { secretary, ann, bo, dee, .. } = convene()
    _ = open(secretary, "Spring concert", "Choir")
    organization = each("Food Bank", "Clinic", "Library")
    for person in [ann, dee, secretary] {
      declare(person, organization)
      expect shut_out_of(person) == ["Weekend meals"]
      expect person.send(Server.board.list()).cards.map(it => it.title) == ["Spring concert"]
    }

    expect shut_out_of(bo).is_empty()
  })
}

test "a past tie runs out by itself, and one that has doesn't hide a current one" with scenarios {
  play(() => {
    Committee { ann, bo, .. } = convene()

    // The scene starts at 09:00 UTC on March 1, 2027, when it's still February 28 in Hawaii.
    declare(ann, "Clinic", ended: "2025-02-28")
    declare(bo, "Clinic", ended: "2025-02-27")
    expect shut_out_of(ann) == ["Weekend meals"] and shut_out_of(bo).is_empty()
    declare(bo, "Clinic")
    declare(bo, "Clinic", ended: "2020-01-01")
    wait(3h)
    expect shut_out_of(ann).is_empty() and shut_out_of(bo) == ["Weekend meals"]
  })
}

test "someone is still shut out after a restart" with scenarios {
  play(() => {
    ann = convene().ann
    declare(ann, "Library")
    kill()
    start([])
    expect shut_out_of(ann) == ["Weekend meals"]
  })
}

test "the search finds a title, an applicant or a partner" with scenarios, test_tabs {
  play(() => {
    Committee { secretary, ann, .. } = convene()
    _ = open(secretary, "Spring concert", "Choir")
    tab = ann.open_tab("/")
    for search in ["MEALS", "food", "libr"] {
      tab.type("Search", search)
      expect tab.texts(css(".cards h2")) == ["Weekend meals"]
    }

    tab.type("Search", "zoo")
    expect tab.is_visible("Nothing here matches that.")
  })
}
