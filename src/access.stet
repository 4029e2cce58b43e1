// Who may see and do what. Queries and mutations ask here, and don't test the user themselves.
import calls
import server/backend { User }
import ./roles { Role }

pub type Action = manage

table may(role: Role, action: Action) -> Bool {
  :admin | _ => true
  _      | _ => false
}

table refusal(action: Action) -> Str { :manage => "Only a compliance officer can do that." }

pub fn permit(user: User, action: Action) {
  if not may(roles.with_rank(user.role), action) { fail calls.forbidden(refusal(action)) }
}
