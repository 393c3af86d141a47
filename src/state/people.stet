// What's saved about people.
part of state

pub type UserName = Text
  where not it.is_blank() and it.char_count() <= 100, "Enter a name of up to 100 characters."

pub type Standing = invited | serving | left

// The role and the standing are copied from the person's account, so that rules and counts can be
// worked out from the State alone.
pub data Person { name: UserName, role: Role, standing: Standing }

pub fn Person.new(name: UserName, account: members.Member) -> Person {
  claim (result.standing is :serving) == (not account.invited and not account.disabled)
  claim every role: Role {
    if role.rank() == account.role { result.role == role }
  }

  standing: Standing = if account.disabled {
    :left
  } else if account.invited {
    :invited
  } else {
    :serving
  }

  Person { name, role: roles.with_rank(account.role), standing }
}
