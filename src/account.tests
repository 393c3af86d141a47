import test_tabs { css, open_tab }
import server/scenarios
import ./main { play }
import ./support/accounts { joined, signed_in }
import ./support/forms { sign_in_by_form }

test "signing in takes the right password, which its owner can change" with scenarios, test_tabs {
  play(() => {
    (_, tab) = (joined("ann"), open_tab("/"))
    sign_in_by_form(tab, "ann", "a-wrong-one")
    expect tab.is_visible("Those details don't match an account.")
    sign_in_by_form(tab, "ann", "a-password")
    tab.visit("/account")
    tab.type("Current password", "a-password")
    tab.type("New password", "another-password")
    tab.click("Change password")
    expect tab.is_visible("Your password has been changed.")
  })
}

test "each role is offered its own screens, and every link leads to one" with scenarios, test_tabs {
  play(() => {
    links: List<Text> = ["Applications", "My ties", "Organizations", "Register", "People"]
    for (person, count) in [
      (joined("Ann"), 3), (joined("Dee", :chair), 4), (signed_in("secretary"), 5),
    ] {
      tab = person.open_tab("/account")
      expect tab.texts(css("header nav a")) == links[..count]
      for link in links[..count] {
        tab.click(link)
        expect tab.has_text(css("h1"), link)
          and tab.texts(css("header nav [aria-current]")) == [link]
      }
    }
  })
}
