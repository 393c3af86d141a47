// What the page calls things.
import ../../src/roles { Role }

pub table role(role: Role) -> Str {
  :member    => "Member"
  :chair     => "Chair"
  :secretary => "Secretary"
}
