// What the page calls things.
import locale
import ../../src/outcomes { Outcome }
import ../../src/roles { Role }
import ../../src/terms { Term }
import ../../src/ties { Nature }
import ../../src/votes { Bar, Choice, Tally }

pub table role(role: Role) -> Str {
  :member    => "Member"
  :chair     => "Chair"
  :secretary => "Secretary"
}

pub table nature(nature: Nature) -> Str {
  :board     => "Board member or trustee"
  :employee  => "Employee"
  :volunteer => "Volunteer"
  :donor     => "Major donor"
  :business  => "Business dealings"
  :family    => "Through family"
  :other     => "Something else"
}

pub fn term(term: Term) -> Text {
  match term {
    :current => "Current"
    :ended(end) => "Ended {locale.date(end)}"
    :mistaken => "Struck out"
  }
}

pub fn dollars(amount: i128) -> Text { "${amount.text().with_commas()}" }

pub table outcome(outcome: Outcome) -> Str {
  :recommended => "Recommended"
  :declined    => "Declined"
  :withdrawn   => "Withdrawn"
  :referred    => "Referred"
}

pub table choice(choice: Choice) -> Str {
  :yes     => "Yes"
  :no      => "No"
  :abstain => "Abstain"
}

pub table bar(bar: Bar) -> Str {
  :tied      => "has a tie"
  :left      => "has left"
  :secretary => "is a secretary"
}

pub fn tally(tally: Tally) -> Text {
  "{tally.yes} yes, {tally.no} no and {tally.abstain.with_noun("abstention", "abstentions")}"
}
