import test_tabs { css }
import server/scenarios
import ./main { play }
import ./people { joined }

test "the directory is in order, and refuses another spelling of a name" with scenarios, test_tabs {
  play(() => {
    tab = joined("ann").open_tab("/organizations")
    expect tab.is_visible("No organizations yet. Add the first one above.")
    for name in ["Youth Choir", "eastside Clinic", "The Youth Choir, Inc."] {
      tab.type("New organization", name)
      tab.click("Add")
    }

    expect tab.is_visible("That's already listed, as Youth Choir.")
    expect tab.texts(css("main li strong")) == ["eastside Clinic", "Youth Choir"]
  })
}
