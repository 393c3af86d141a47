import test_tabs { css }
import server/scenarios
import ./main { play }
import ./people
import ./support/accounts { id_of }
import ./support/committee { Committee, convene }
import ./support/dates { moment }

test "a review lasts a year" {
  var db = State {}
  db.reviews.put("ann", moment("2026-03-01T09:00:00Z"))
  expect not is_overdue(db, "ann", moment("2027-03-01T09:00:00Z"))
  expect is_overdue(db, "ann", moment("2027-03-01T09:00:01Z"))
}

test "a member is asked to review their ties, and officers see who hasn't"
    with scenarios, test_tabs {
  play(() => {
    Committee { secretary, ann, dee, .. } = convene()
    tab = ann.open_tab("/")
    tab.click("Review my ties")
    tab.click("My list is complete")
    tab.click("Applications")
    expect not tab.is_visible("Review my ties")

    secretary.send(Server.people.set_left(id_of("Bo"), true))
    expect dee.open_tab("/register").texts(css(".alert"))
      == ["Yet to confirm their ties for the year: Cy, Dee, and Secretary."]
    expect ann.send(Server.reviews.overdue_names()) fails e and e.kind is :forbidden
  })
}
