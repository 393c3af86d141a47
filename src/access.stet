// Who may see and do what. Queries and mutations ask these functions, and don't test the user
// themselves.
import server/backend { User }
import ./roles { Role }
import ./state { State }

pub type Action = manage_people

table may(role: Role, action: Action) -> Bool {
  :secretary | _ => true
  _          | _ => false
}

// The page asks this, so that it offers only what the server would allow.
pub fn allowed(db: State, user: User) -> List<Action> {
  Action.all.filter(action => may(db.role_of(user.id), action))
}
