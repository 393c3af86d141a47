// Scenes run the real main on a simulated network, disk and clock.
import test_tabs { css, open_tab }
import server/scenarios { checkpoint, wait }
import ./support/accounts { joined, mailed_code }  // `joined` is for stet eval.
import ./support/forms { pick, sign_in_by_form }

// Starts the server and runs a scene. Put any settings that the server needs here, as in "LIMIT=5".
pub fn play(scene: fn()) {
  settings: [Str] = [
    "ADMIN_EMAIL=secretary@example.com",
    "ADMIN_PASSWORD=a-password",
    "SMTP={scenarios.mail_relay_address("smtp")}",
    "MAIL_FROM=app@example.com",
    "SITE_URL=https://app.example",
  ]

  scenarios.run(main, settings: settings, scene)
}

test "README.md's example goes from an invitation to a closed door" with scenarios, test_tabs {
  play(() => {
    (office, since) = (open_tab("/"), checkpoint())
    sign_in_by_form(office, "secretary", "a-password")
    for label in ["People", "Invite someone"] { office.click(label) }
    office.type("Their name", "Ann")
    office.type("Their email", "ann@example.com")
    for label in ["Send invitation", "Applications", "Open a thread"] { office.click(label) }
    office.type("Title", "Weekend meals")
    pick(office, "Applicant", "Food Bank", "Add “Food Bank” as a new organization")
    office.click("Open the thread")

    tab = open_tab("/reset#{mailed_code("ann", since)}", browser: "private")
    tab.type("Password", "anns-long-password")
    for label in ["Set password", "Sign in with it"] { tab.click(label) }
    sign_in_by_form(tab, "ann", "anns-long-password")
    tab.click("Weekend meals")
    tab.type("Your post", "Fund it.")
    for label in ["Post", "I have a tie"] { tab.click(label) }
    pick(tab, "Organization", "Food Bank", "Food Bank")
    tab.click("Declare")
    expect tab.is_visible("You've stepped out of the room.") and not tab.is_visible("Fund it.")

    wait(3s)
    expect office.texts(css(".absent .name")) == ["Ann"]
    expect office.screen().contains("Too few are left to talk.")
    expect office.texts(css(".marked .prose")) == ["Fund it."]
    expect office.has_text(css(".caution"), "Ann declared a tie to Food Bank")
  })
}
