import test_tabs { BrowserTab, css }
import server/scenarios { wait }
import ./main { play }
import ./people { joined }

// Types in an organization picker, and chooses one of the options.
pub fn pick(tab: BrowserTab, field: Str, typed: Str, option: Str) {
  tab.type(field, typed)
  tab.click(css("[role=option]", text: option))
}

test "a member declares current and past ties, and sees what each does" with scenarios, test_tabs {
  play(() => {
    tab = joined("Ann").open_tab("/ties")
    tab.click("Declare a tie")
    pick(tab, "Organization", "Food Bank", "Add “Food Bank” as a new organization")
    tab.click("Declare")
    for end in ["2025-06-30", "2024-12-31"] {
      tab.click("Declare a tie")
      pick(tab, "Organization", "food pantry", "Food Bank")
      tab.type("Kind of tie", "employee")
      tab.click("This tie has ended")
      tab.type("End date", end)
      tab.click("Declare")
    }

    expect tab.texts(css(".ties strong")) == ["Food Bank", "Food Bank", "Food Bank"]
    expect tab.texts(css(".ties .term")) == [
      "Employee · Ended Dec 31, 2024",
      "Employee · Ended Jun 30, 2025",
      "Board member or trustee · Current",
    ]
    expect tab.texts(css(".ties .badge"))
      == ["Doesn't block", "Blocks through Jun 30, 2027", "Blocks while current"]
    expect joined("Bo").send(Server.ties.mine()).is_empty()
  })
}

test "a tie needs an organization, and can't end in the future" with scenarios, test_tabs {
  play(() => {
    ann = joined("Ann")
    tab = ann.open_tab("/ties")
    tab.click("Declare a tie")
    tab.click("Declare")
    expect tab.is_visible("Choose an organization from the list.")
    pick(tab, "Organization", "Food Bank", "Add “Food Bank” as a new organization")
    tab.click("This tie has ended")
    tab.type("End date", "2027-03-03")
    tab.click("Declare")
    expect tab.is_visible("That date hasn't come yet. Until it does, the tie is current.")

    unlisted = Declaration { organization_id: "nowhere", nature: :board }
    expect ann.send(Server.ties.declare(unlisted)) fails e and e.kind is :invalid
    expect ann.send(Server.ties.mine()).is_empty()
  })
}

test "a tie is declared once, whatever the network does" with scenarios, test_tabs {
  play(() => {
    ann = joined("Ann")
    tab = ann.open_tab("/ties")
    tab.click("Declare a tie")
    pick(tab, "Organization", "Food Bank", "Add “Food Bank” as a new organization")
    tab.set_network(each(:lost_request(1), :lost_reply(1), :repeat(5s)))
    tab.click("Declare")
    wait(45s)
    expect ann.send(Server.ties.mine()).size == 1
  })
}
