// Who may see and do what. Queries and mutations ask here, and don't test the user themselves.
import calls
import server/backend { User }
import ./roles { Role }

pub type Action = ask | stake | manage | see_every_firm

// The manager, who decides on charges, can't write the history that they rest on.
table may(role: Role, action: Action) -> Bool {
  :foreman    | :ask                       => true
  :crew_chief | :stake or :see_every_firm  => true
  :manager    | :manage or :see_every_firm => true
  _           | _                          => false
}

table refusal(action: Action) -> Str {
  :ask            => "Only a subcontractor's foreman can do that."
  :stake          => "Only a crew chief can do that."
  :manage         => "Only a project manager can do that."
  :see_every_firm => "Only the survey crew and the project manager can see that."
}

// The page asks this, so that it offers only what the server would allow.
pub fn allowed(user: User) -> List<Action> {
  Action.all.filter(action => may(roles.with_rank(user.role), action))
}

pub fn permit(user: User, action: Action) {
  if not may(roles.with_rank(user.role), action) { fail calls.forbidden(refusal(action)) }
}
