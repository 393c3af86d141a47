import calls { Edit }
import tasks
import test_tabs { css }
import server/scenarios { anonymous, becomes_true, checkpoint, start, wait }
import ./account
import ./main { play }
import ./reset
import ./support/accounts { id_of, joined, mailed_code, signed_in }

test "the secretary invites someone, changes their role and name, and marks them as left"
    with scenarios, test_tabs {
  play(() => {
    (office, since) = (signed_in("secretary").open_tab("/people"), checkpoint())
    office.click("Invite someone")
    office.type("Their name", "Ann")
    office.type("Their email", "ann@example.com")
    office.type("Their role", "secretary")
    office.click("Send invitation")
    expect office.texts(css("td .status")) == ["Invited", "Serving"]
    anonymous().send(Server.reset.set_password(mailed_code("ann", since), "a-password"))
    expect becomes_true(5s, () => office.texts(css("td .status")) == ["Serving", "Serving"])
    wait(1s)

    ann = signed_in("ann")
    expect ann.send(Server.people.list()).size == 2
    office.click("Change Ann")
    office.click("Make member")
    expect ann.send(Server.people.list()) fails e and e.kind is :forbidden
    office.click("Change Ann")
    office.click("Rename")
    office.type("New name", "Anne")
    office.click("Save")
    office.click("Change Anne")
    office.click("Mark as left")
    expect office.texts(css("td .status")) == ["Left", "Serving"]
    expect ann.send(Server.people.list()) fails e and e.kind is :signed_out
  })
}

test "neither a member nor the chair can invite, give a role or remove anyone" with scenarios {
  play(() => {
    ann = joined("Ann", each(:member, :chair))
    expect not ann.send(Server.account.me()).allowed.has(:manage_people)
    expect ann.send(Server.people.invite("Cy", "cy@example.com", :member)) fails e
      and e.kind is :forbidden
    expect ann.send(Server.people.set_role(id_of("Ann"), :secretary)) fails e
      and e.kind is :forbidden
    expect ann.send(Server.people.set_left(id_of("Secretary"), true)) fails e
      and e.kind is :forbidden
  })
}

test "a secretary can remove another, even the first, but not themselves" with scenarios {
  play(() => {
    (ann, first) = (joined("Ann", :secretary), signed_in("secretary"))
    ann_id = id_of("Ann")
    ann.send(Server.people.set_left(id_of("Secretary"), true))
    expect first.send(Server.people.list()) fails e and e.kind is :signed_out
    expect ann.send(Server.people.set_left(ann_id, true)) fails e and e.kind is :forbidden
  })
}

test "a withdrawn invitation can't be accepted" with scenarios {
  play(() => {
    (secretary, since) = (signed_in("secretary"), checkpoint())
    secretary.send(Server.people.invite("Ann", "ann@example.com", :member))
    code = mailed_code("ann", since)
    secretary.send(Server.people.withdraw(id_of("Ann")))
    expect anonymous().send(Server.reset.set_password(code, "a-password")) fails e
      and e.code == "bad-link"
    expect secretary.send(Server.people.list()).size == 1
  })
}

test "inviting someone who already serves changes nothing" with scenarios {
  play(() => {
    ann = joined("Ann")
    inviting = Server.people.invite("Eve", "ann@example.com", :chair)
    expect signed_in("secretary").send(inviting) fails _
    me = ann.send(Server.account.me())
    expect me.name == "Ann" and me.allowed.is_empty()
  })
}

// ## Names

test "nobody is given a name that someone else has, even if they've left"
    with scenarios, test_tabs {
  play(() => {
    (_, secretary) = (joined("Bo"), signed_in("secretary"))
    secretary.send(Server.people.set_left(id_of("Bo"), each(false, true)))
    office = secretary.open_tab("/people")
    office.click("Change Secretary")
    office.click("Rename")
    office.type("New name", " bo ")
    office.click("Save")
    expect office.is_visible("Someone else has that name. Add an initial or a surname.")
    expect secretary.send(Server.people.invite("BO", "new@example.com", :member)) fails e
      and e.kind is :invalid

    _ = secretary.send(Server.people.rename(id_of("Bo"), Edit.of("Bo", "BO")))
    for _ in 0..2 {
      secretary.send(Server.people.invite("Bo Li", "li@example.com", :member))
    }

    expect secretary.send(Server.people.list()).map(it => it.name).sorted()
      == ["BO", "Bo Li", "Secretary"]
  })
}

test "of two invitations and a renaming at once, only one gets the name" with scenarios {
  play(() => {
    secretary = signed_in("secretary")
    renaming = Server.people.rename(id_of("Secretary"), Edit.of("Secretary", "Bo Li"))
    replies = simulate(only: [], () => tasks.map_index(3, i => match i {
      0 => secretary.post_call(renaming)
      else => secretary.post_call(Server.people.invite("Bo Li", "li{i}@example.com", :member))
    }))

    expect replies.count(it => it.status() < 300) == 1 and replies.all(it => it.status() < 500)
    expect secretary.send(Server.people.list()).count(it => it.name == "Bo Li") == 1
  })
}

test "a secretary who is added at a later start gets a name of their own" with scenarios {
  play(() => {
    start(["ADMIN_EMAIL=second@example.com"])
    expect signed_in("second").send(Server.account.me()).name == "Secretary 2"
  })
}

test "someone who already shares a name can keep it, as when they're invited again" {
  var db = State {}
  for id in ["bo", "twin"] {
    db.people.put(id, state.Person { name: "Bo", role: :member, standing: :invited })
  }

  check_name(db, "twin", "Bo")
  expect check_name(db, "twin", "BO") fails _
}
