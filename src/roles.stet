// Each account has one role, which is saved as its rank. An export that takes `Staff` in place of
// `User` is only for the secretary.

pub type Role = member | chair | secretary

// The gap is for roles that are added later, since a saved rank can't change its meaning.
pub table Role.rank(self) -> Int {
  :member    => 0
  :chair     => 1
  :secretary => 5
}

pub fn with_rank(rank: Int) -> Role {
  claim every role: Role {
    if role.rank() == rank { result == role }
  }

  Role.all.filter(role => role.rank() <= rank).max_by(role => role.rank()) else :member
}

pub fn Role.is_officer(self) -> Bool { self is :chair | :secretary }
