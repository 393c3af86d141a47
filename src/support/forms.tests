// Filling in the page's forms.
import test_tabs { BrowserTab, css }

pub fn sign_in_by_form(tab: BrowserTab, name: Str, password: Str) {
  tab.type("Email", "{name}@example.com")
  tab.type("Password", password)
  tab.click("Sign in")
}

// Types in an organization picker, and chooses one of the options.
pub fn pick(tab: BrowserTab, field: Str, typed: Str, option: Str) {
  tab.type(field, typed)
  tab.click(css("[role=option]", text: option))
}
