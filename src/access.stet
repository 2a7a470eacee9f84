// Who may see and do what. Queries and mutations ask here, and don't test the user themselves.
import calls
import server/backend { User }
import ./roles { Role }
import ./state { State }

pub type Action = see_job | see_every_firm | ask | stake | manage

// The manager, who decides on charges, can't write the history that they rest on.
table may(role: Role, action: Action) -> Bool {
  _           | :see_job                   => true
  :foreman    | :ask                       => true
  :crew_chief | :stake or :see_every_firm  => true
  :manager    | :manage or :see_every_firm => true
  _           | _                          => false
}

table refusal(action: Action) -> Str {
  :see_job        => "Ask the project manager to put you with a subcontractor."
  :see_every_firm => "Only the survey crew and the project manager can see that."
  :ask            => "Only a subcontractor's foreman can do that."
  :stake          => "Only a crew chief can do that."
  :manage         => "Only a project manager can do that."
}

// Someone who is on the job. Only `permit` makes one, so a query can't ask as someone else.
pub check Viewer { role: Role, pub readonly firm_id: Text? }

pub fn permit(db: State, user: User, action: Action) -> Viewer {
  (role, firm_id) = (roles.with_rank(user.role), db.employers.get(user.id))
  if role is :foreman and firm_id is none { fail calls.forbidden(refusal(:see_job)) }
  if not may(role, action) { fail calls.forbidden(refusal(action)) }
  Viewer { role, firm_id }
}

// The page asks this, so that it offers only what the server would allow.
pub fn Viewer.allowed(self) -> List<Action> { Action.all.filter(action => may(@role, action)) }
