// What the page calls things.
import locale
import ../../src/outcomes { Outcome }
import ../../src/roles { Role }
import ../../src/terms { Term }
import ../../src/ties { Nature }

pub table role(role: Role) -> Str {
  :member    => "Member"
  :chair     => "Chair"
  :secretary => "Secretary"
}

pub table nature(nature: Nature) -> Str {
  :board     => "Board member or trustee"
  :employee  => "Employee"
  :volunteer => "Volunteer"
  :donor     => "Major donor"
  :business  => "Business dealings"
  :family    => "Through family"
  :other     => "Something else"
}

pub fn term(term: Term) -> Text {
  match term {
    :current => "Current"
    :ended(end) => "Ended {locale.date(end)}"
    :mistaken => "Struck out"
  }
}

pub fn dollars(amount: Int) -> Text { "${amount.with_commas()}" }

pub table outcome(outcome: Outcome) -> Str {
  :recommended => "Recommended"
  :declined    => "Declined"
  :withdrawn   => "Withdrawn"
}

pub fn names(names: [Text]) -> Text {
  if names.is_empty() { "Nobody" } else { locale.list(names) }
}
