// Adding an organization from a picker takes a call, and people carry on meanwhile. However slow
// that call is, a form has to save just what they chose.
import test_tabs { BrowserTab, css }
import server/scenarios { wait }
import ./account { signed_in }
import ./main { play }
import ./organizations
import ./ties { pick }

const listed: List<Text> = ["Choir", "Clinic", "Library", "Zoo"]

fn open_screen(address: Str) -> BrowserTab {
  secretary = signed_in("secretary")
  for name in listed { _ = secretary.send(Server.organizations.add(name)) }
  secretary.open_tab(address)
}

fn choose(tab: BrowserTab, field: Str, name: Str) {
  option: Text = if listed.has(name) { name } else { "Add “{name}” as a new organization" }
  pick(tab, field, name, option)
}

// Presses the button at once, and again later if the form is still there.
fn send_in_haste(tab: BrowserTab, button: Str) {
  wait(1s)
  tab.click(button)
  wait(20s)
  tab.set_network(:ok)
  if tab.is_visible("Cancel") { tab.click(button) }
}

test "an application gets just the partners that were chosen" with scenarios, test_tabs {
  set_time_limit(3m)
  play(() => {
    tab = open_screen("/applications/new")
    tab.type("Title", "Songs for seniors")
    choose(tab, "Applicant", "Choir")
    choose(tab, "Partners", "Zoo")
    var expected: List<Text> = ["Choir", "Zoo"]

    tab.set_network(:late_request(3s))
    for name in [each("Clinic", "Elm House"), each("Library", "Oak Hall", "Zoo")] {
      if expected.has(name) {
        tab.click("Remove: {name}")
        expected.retain(it => it != name)
      } else {
        choose(tab, "Partners", name)
        expected.push(name)
      }
    }

    send_in_haste(tab, "Open the thread")
    expect tab.texts(css(".overview dd")) == expected
  })
}

test "an organization that couldn't be added doesn't look chosen" with scenarios, test_tabs {
  play(() => {
    tab = open_screen("/applications/new")
    tab.set_network(:late_request(3s))
    for name in ["Elm House", "Zoo", "Oak Hall"] { choose(tab, "Partners", name) }
    _ = signed_in("secretary").send(Server.organizations.add("The Elm House"))
    wait(20s)
    expect tab.screen().contains("That's already listed, as The Elm House.")
    expect tab.is_visible("Remove: Zoo") and tab.is_visible("Remove: Oak Hall")
    expect not tab.is_visible("Remove: Elm House")
  })
}

test "a tie is declared to the last organization that was chosen" with scenarios, test_tabs {
  set_time_limit(3m)
  play(() => {
    tab = open_screen("/ties")
    tab.click("Declare a tie")
    tab.set_network(:late_request(3s))
    last = each("Library", "Oak Hall")
    for name in [each("Clinic", "Elm House"), last] { choose(tab, "Organization", name) }
    send_in_haste(tab, "Declare")
    expect tab.texts(css(".ties strong")) == [last]
  })
}
