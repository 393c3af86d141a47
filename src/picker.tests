// A form has to save just the organizations that someone chose.
import test_tabs { BrowserTab, css }
import server/scenarios { TestClient, wait }
import ./board
import ./main { play }
import ./organizations
import ./ties
import ./support/accounts { signed_in }
import ./support/committee { Committee, convene, convene_with_similar_names }
import ./support/forms { pick }
import ./support/steps { add_organizations, declare, link_names, read, shut_out_of }

// ## Adding a name
// That takes a call, and people carry on meanwhile, however slow it is.

const listed: [Str] = ["Choir", "Clinic", "Library", "Zoo"]

fn open_screen(address: Str) -> BrowserTab {
  secretary = signed_in("secretary")
  add_organizations(secretary, listed)
  secretary.open_tab(address)
}

fn choose(tab: BrowserTab, field: Str, name: Str) {
  option: Text = if listed.has(name) { name } else { "Add “{name}” as a new organization" }
  pick(tab, field, name, option)
}

// Presses the button at once, and again later if the form is still there.
fn send_in_haste(tab: BrowserTab, button: Str) {
  wait(1s)
  tab.click(button)
  wait(20s)
  tab.set_network(:ok)
  if tab.is_visible("Cancel") { tab.click(button) }
}

test "an application gets just the partners that were chosen" with scenarios, test_tabs {
  set_time_limit(3m)
  play(() => {
    tab = open_screen("/applications/new")
    tab.type("Title", "Songs for seniors")
    choose(tab, "Applicant", "Choir")
    choose(tab, "Partners", "Zoo")
    var expected: List<Text> = ["Choir", "Zoo"]

    tab.set_network(:late_request(3s))
    for name in [each("Clinic", "Elm House"), each("Library", "Oak Hall", "Zoo")] {
      if expected.has(name) {
        tab.click("Remove: {name}")
        expected.retain(it => it != name)
      } else {
        choose(tab, "Partners", name)
        expected.push(name)
      }
    }

    send_in_haste(tab, "Open the thread")
    expect tab.texts(css(".overview dd")) == expected
  })
}

test "an organization that couldn't be added doesn't look chosen" with scenarios, test_tabs {
  play(() => {
    tab = open_screen("/applications/new")
    tab.set_network(:late_request(3s))
    for name in ["Elm House", "Zoo", "Oak Hall"] { choose(tab, "Partners", name) }
    _ = signed_in("secretary").send(Server.organizations.add("The Elm House"))
    wait(20s)
    expect tab.screen().contains("That's already listed, as The Elm House.")
    expect tab.is_visible("Remove: Zoo") and tab.is_visible("Remove: Oak Hall")
    expect not tab.is_visible("Remove: Elm House")
  })
}

test "a tie is declared to the last organization that was chosen" with scenarios, test_tabs {
  set_time_limit(3m)
  play(() => {
    tab = open_screen("/ties")
    tab.click("Declare a tie")
    tab.set_network(:late_request(3s))
    last = each("Library", "Oak Hall")
    for name in [each("Clinic", "Elm House"), last] { choose(tab, "Organization", name) }
    send_in_haste(tab, "Declare")
    expect tab.texts(css(".ties strong")) == [last]
  })
}

test "a tie waits for a name that's being added, and goes back to the last if that fails"
    with scenarios, test_tabs {
  play(() => {
    tab = open_screen("/ties")
    tab.click("Declare a tie")
    choose(tab, "Organization", "Clinic")
    tab.set_network(:late_request(3s))
    choose(tab, "Organization", "Elm House")
    tab.click("Declare")
    expect chips(tab) == ["Elm House"]
    expect tab.is_visible("That organization isn't listed yet. If you've just added it, try again.")
    add_organizations(signed_in("secretary"), ["The Elm House"])
    wait(20s)
    expect chips(tab) == ["Clinic"] and tied_to(signed_in("secretary")).is_empty()
  })
}

// ## Enter

fn enter(tab: BrowserTab, field: Str, typed: Str) {
  tab.type(field, typed)
  tab.press("enter")
}

fn offered(tab: BrowserTab) -> List<Text> { tab.texts(css("[role=option]")) }

fn tied_to(person: TestClient) -> List<Text> {
  person.send(Server.ties.mine()).map(tie => tie.organization)
}

test "a listed name is offered first, in any spelling, and Enter chooses it"
    with scenarios, test_tabs {
  play(() => {
    Committee { cy, meals, .. } = convene_with_similar_names()
    typed = each("Food Bank", "the food-bank, inc.", "Eastside Food Bank")
    meant = if typed == "Eastside Food Bank" { typed } else { "Food Bank" }
    tab = cy.open_tab("/applications/{meals}")
    tab.click("I have a tie")
    tab.type("Organization", typed)
    expect offered(tab)[0] == meant
    for _ in 0..2 { tab.press("enter") }
    expect tied_to(cy) == [meant]
    expect tab.is_visible("Your tie to {meant} is declared, and applies from now.")
    expect tab.is_visible("You've stepped out of the room.") == (meant == "Food Bank")
  })
}

test "an application gets the applicant and the partner that were typed" with scenarios, test_tabs {
  play(() => {
    Committee { secretary, ann, .. } = convene_with_similar_names()
    declare(ann, "Food Bank")
    tab = secretary.open_tab("/applications/new")
    tab.type("Title", "A van")
    enter(tab, "Applicant", "Food Bank")
    enter(tab, "Partners", "library")
    tab.click("Open the thread")
    expect tab.texts(css(".overview dd")) == ["Food Bank", "Library"]
    expect tab.is_visible("3 of 4 eligible")
    expect shut_out_of(ann) == ["A van", "Weekend meals"]
  })
}

test "Enter alone does nothing with other text, but the arrows reach the offer to add it"
    with scenarios, test_tabs {
  play(() => {
    Committee { cy, meals, .. } = convene_with_similar_names()
    tab = cy.open_tab("/applications/{meals}")
    tab.click("I have a tie")
    for typed in ["Libary", "Food Co-op"] {
      enter(tab, "Organization", typed)
      tab.press("enter")
      expect not tab.screen().contains("Remove: ") and tied_to(cy).is_empty()
      expect cy.send(Server.organizations.list()).size == 5
    }

    expect offered(tab)
      == ["Eastside Food Bank", "Food Bank", "Add “Food Co-op” as a new organization"]
    for key in ["down", "down", "down", "enter"] { tab.press(key) }
    tab.click("Declare")
    expect tied_to(cy) == ["Food Co-op"] and read(cy, meals).title == "Weekend meals"
  })
}

test "the form for linking takes another spelling of a name too" with scenarios, test_tabs {
  play(() => {
    tab = convene_with_similar_names().dee.open_tab("/organizations")
    tab.click("Change Clinic")
    tab.click("Same as another…")
    tab.type("It's another name for", "the food-bank, inc.")
    expect offered(tab).first() == "Food Bank"
    tab.press("enter")
    tab.click("Link them")
    expect tab.texts(css("main li:has(small) strong")) == ["Food Bank"]
  })
}

test "a linked name can be typed there, and stands for its main one" with scenarios, test_tabs {
  play(() => {
    dee = convene_with_similar_names().dee
    link_names(dee, "Food Bank", "Library")
    tab = dee.open_tab("/organizations")
    for label in ["Change Clinic", "Same as another…"] { tab.click(label) }
    enter(tab, "It's another name for", "Food Bank")
    expect tab.texts(css("main li:has(small) strong")) == ["Library"]
  })
}

test "a declaration offers any name that shares a word, and linking only main names that fit"
    with scenarios, test_tabs {
  play(() => {
    dee = convene().dee
    add_organizations(dee, ["Eastside Food Bank"])
    link_names(dee, "Eastside Food Bank", "Library")
    declaring = dee.open_tab("/ties")
    declaring.click("Declare a tie")
    declaring.type("Organization", "Food Pantry")
    expect offered(declaring)
      == ["Eastside Food Bank", "Food Bank", "Add “Food Pantry” as a new organization"]

    linking = dee.open_tab("/organizations")
    for label in ["Change Clinic", "Same as another…"] { linking.click(label) }
    linking.type("It's another name for", "Food Pantry")
    expect offered(linking).is_empty()
    linking.type("It's another name for", "Food")
    expect offered(linking) == ["Food Bank"]
  })
}

test "the arrows can pass over the name that was typed" with scenarios, test_tabs {
  play(() => {
    secretary = convene_with_similar_names().secretary
    add_organizations(secretary, ["Zoo"])
    place = each(Place.link, :tie)
    tab = open_form(secretary, place)
    tab.type(place.field, "food bank")
    for key in ["down", "down", "enter", "enter"] { tab.press(key) }
    expect saved_from(secretary, place) == [["Eastside Food Bank"]]
  })
}

fn chips(tab: BrowserTab) -> List<Text> { tab.texts(css(".chip > span")) }

test "Enter takes no neighbor of a name that's already chosen, or of no name at all"
    with scenarios, test_tabs {
  play(() => {
    tab = convene_with_similar_names().secretary.open_tab("/applications/new")
    field = each("Applicant", "Partners")
    tab.click(field)
    tab.press("enter")
    expect chips(tab).is_empty()
    for _ in 0..2 { enter(tab, field, "library") }
    expect chips(tab) == ["Library"] and tab.value(field) == ""
  })
}

test "if several names fit, Enter leaves the choice to the person" with scenarios, test_tabs {
  play(() => {
    tab = open_screen("/ties")
    add_organizations(signed_in("secretary"), ["A Theatre Arc", "Arc", "TheArc"])
    tab.reload()
    tab.click("Declare a tie")
    enter(tab, "Organization", "The Arc")
    expect chips(tab).is_empty() and offered(tab) == ["Arc", "TheArc", "A Theatre Arc"]
    for key in ["down", "down", "enter"] { tab.press(key) }
    expect chips(tab) == ["TheArc"]
  })
}

test "a name that someone else adds doesn't take the place of the one under the arrows"
    with scenarios, test_tabs {
  play(() => {
    Committee { ann, cy, .. } = convene_with_similar_names()
    tab = cy.open_tab("/ties")
    tab.click("Declare a tie")
    tab.type("Organization", "Food")
    for _ in 0..2 { tab.press("down") }
    _ = ann.send(Server.organizations.add(each("City Food", "Food")))
    wait(5s)
    tab.press("enter")
    expect chips(tab) == ["Food Bank"]
  })
}

test "the keys take a chosen name off again" with scenarios, test_tabs {
  play(() => {
    tab = open_screen("/applications/new")
    for name in listed { enter(tab, "Partners", name) }
    for key in ["backspace", "left", "left", "left", "right", "delete"] { tab.press(key) }
    expect chips(tab) == ["Choir", "Library"] and tab.is_focused("Partners")
  })
}

// ## Any text, in any field

// With so few words, most names are parts of others.
type Word = east | food | bank
type Name = List<Word> where 1 <= it.size <= 3
type Directory = List<Name> where 2 <= it.size <= 5
type Spelling = as_listed | shouted | run_together | in_full

// What happens between the typing and Enter.
type Detour = straight_on | list_closed | field_left | pointer_on_list

table Place | field: Str {
  applicant | "Applicant"
  partner   | "Partners"
  link      | "It's another name for"
  tie       | "Organization"
}

fn spelled(name: Name, spelling: Spelling) -> Text {
  words = name.map(word => word.name)
  match spelling {
    :as_listed => words.join(" ")
    :shouted => words.join("-").upper_ascii()
    :run_together => words.join("")
    :in_full => " The {words.join(" ")}, Inc. "
  }
}

// Opens the form, and fills in all that it needs apart from the field itself.
fn open_form(secretary: TestClient, place: Place) -> BrowserTab {
  if place is :tie {
    tab = secretary.open_tab("/ties")
    tab.click("Declare a tie")
    return tab
  }

  if place is :link {
    tab = secretary.open_tab("/organizations")
    for label in ["Change Zoo", "Same as another…"] { tab.click(label) }
    return tab
  }

  tab = secretary.open_tab("/applications/new")
  tab.type("Title", "A van")
  if place is :partner { choose(tab, "Applicant", "Zoo") }
  tab
}

// The organizations that the field has put on record, in a list for each form that was saved.
fn saved_from(secretary: TestClient, place: Place) -> List<List<Text>> {
  cards = secretary.send(Server.board.list()).cards
  directory = secretary.send(Server.organizations.list())
  match place {
    :tie => tied_to(secretary).map(name => [name])
    :applicant => cards.map(card => [card.applicant])
    :partner => cards.map(card => card.partners)
    :link =>
      directory.filter(main => directory.any(it => it.same_as == main.id)).map(main => [main.name])
  }
}

test "Enter saves the organization whose name was typed, or else nothing" (
  place: Place,
  names: Directory,
  unlisted: Name?,
  which: u8,
  spelling: Spelling,
  detour: Detour,
) with scenarios, test_tabs {
  set_time_limit(3m)
  play(() => {
    secretary = signed_in("secretary")
    directory = Set.of(names.map(name => spelled(name, :as_listed)) + ["Zoo"])
    for name in directory { _ = secretary.send(Server.organizations.add(name)) }
    name = unlisted else names[Int(which) % names.size]
    meant = spelled(name, :as_listed)

    tab = open_form(secretary, place)
    tab.type(place.field, spelled(name, spelling))
    if names.has(name) { expect offered(tab).first() == meant }
    match detour {
      :list_closed if not offered(tab).is_empty() => tab.press("escape")
      :field_left => for key in ["tab", "shift+tab"] { tab.press(key) }
      :pointer_on_list if not offered(tab).is_empty() => tab.hover(css("[role=option]:last-child"))
      else => {}
    }

    // The first chooses, and the second sends the form.
    for _ in 0..2 { tab.press("enter") }
    expect saved_from(secretary, place) == if names.has(name) { [[meant]] } else { [] }
    expect secretary.send(Server.organizations.list()).size == directory.size
  })
}
