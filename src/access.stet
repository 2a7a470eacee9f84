// Who may see and do what. Queries and mutations ask here, and don't test the user themselves.
import calls
import server/backend { User }
import server/private_rows { Private }
import ../share/money { Standing }
import ../share/orders { Status }
import ./roles { Role }
import ./state { Charge, Request, State }

pub type Action = see_job | see_every_firm | ask | stake | manage

// The manager, who decides on charges, can't write the entries that they rest on.
table may(role: Role, action: Action) -> Bool {
  _           | :see_job                   => true
  :foreman    | :ask                       => true
  :crew_chief | :stake or :see_every_firm  => true
  :manager    | :manage or :see_every_firm => true
  _           | _                          => false
}

table refusal(action: Action) -> Str {
  :see_job        => "Ask the project manager to put you with a subcontractor."
  :see_every_firm => "Only the survey crew and the project manager can see that."
  :ask            => "Only a subcontractor's foreman can do that."
  :stake          => "Only a crew chief can do that."
  :manage         => "Only a project manager can do that."
}

// Someone who is on the job. Only `permit` makes one, so a query can't ask as someone else.
pub check Viewer { role: Role, pub readonly firm_id: Text? }

pub fn permit(db: State, user: User, action: Action) -> Viewer {
  claim if succeeds {
    result.role == roles.with_rank(user.role) and result.firm_id == db.employers.get(user.id)
  }

  (role, firm_id) = (roles.with_rank(user.role), db.employers.get(user.id))
  if role is :foreman and firm_id is none { fail calls.forbidden(refusal(:see_job)) }
  if not may(role, action) { fail calls.forbidden(refusal(action)) }
  Viewer { role, firm_id }
}

// The page asks this, so that it offers only what the server would allow.
pub fn Viewer.allowed(self) -> List<Action> { Action.all.filter(action => may(@role, action)) }

// The buttons on a request's screen.
pub type Offer = change | ask_again | accept | decline | record | dispute | uphold | waive

// `standing` is that of the request's charge, if it has one.
pub fn Viewer.offers(self, status: Status, standing: Standing?) -> List<Offer> {
  Offer.all.filter(offer => match offer {
    :change => may(@role, :ask) and status is :waiting
    :ask_again => may(@role, :ask) and not status.is_open
    :accept => may(@role, :stake) and status is :waiting
    :decline => may(@role, :stake) and status.is_open
    :record => may(@role, :stake) and status is :accepted
    :dispute => may(@role, :ask) and standing is some(:charged)
    :uphold => may(@role, :manage) and standing is some(:disputed | :waived)
    :waive => may(@role, :manage) and standing is some(:charged | :disputed | :upheld)
  })
}

// The same rule as `may_see`, for claims about what a query sends.
pub spec fn sees(db: State, user: User, firm_id: Str) -> Bool {
  roles.with_rank(user.role) is not :foreman or db.employers.row(user.id) == firm_id
}

pub fn Viewer.may_see(self, firm_id: Str) -> Bool {
  may(@role, :see_every_firm) or @firm_id == firm_id
}

// This is the only way that a query or a mutation can look inside a firm's row.
pub fn Viewer.open<T>(self, stored: Private<T>) -> read T? {
  from stored

  claim (result is not none) == (@role is not :foreman or @firm_id == stored.owner)

  if not @may_see(stored.owner) { return none }
  stored.read(private_rows.read_as(stored.owner))
}

// The firms whose totals the viewer may see.
pub fn Viewer.firm_ids(self, db: State) -> List<Text> {
  claim result.all_distinct(id => id)
  claim every id: Text { result.has(id) == (db.firms.has(id) and @may_see(id)) }

  db.firms.all().keys().filter(id => @may_see(id))
}

// Returns the request's firm too. Another firm's request gets the same answer as a made-up id.
pub fn Viewer.request(self, db: State, id: Str) -> (Text, Request) {
  if db.requests.get(id) is some(stored) and @open(stored) is some(request) {
    return (stored.owner, request)
  }

  fail calls.not_found("There's no such request, or it's another firm's.")
}

// Each request that the viewer may see, after its id and its firm's id, from the oldest on.
pub fn Viewer.requests(self, db: State) -> List<(Text, Text, Request)> {
  claim every (id, owner, request) in result {
    db.requests.row(id)?.owner == owner and db.saved_request(id) == request and @may_see(owner)
  }

  claim every id: Text {
    if db.requests.row(id) is some(stored) and @may_see(stored.owner) {
      any found in result { found.0 == id }
    }
  }

  claim result.all_distinct(found => found.0)

  rows = match @firm_id {
    some(firm_id) if not may(@role, :see_every_firm) =>
      db.requests.all_with_key(it => it.firm, firm_id).to_list()
    else => db.requests.all().to_list()
  }

  prove rows.map(row => row.0).all_distinct(id => id)
  prove rows.all_distinct(row => row.0)
  rows.filter_map(((id, stored)) => (copy id, copy stored.owner, copy try @open(stored)))
}

// A request that had no repeats has no charge.
pub fn Viewer.charge(self, db: State, request_id: Str) -> Charge? {
  stored = try db.charges.get(request_id)
  try @open(stored)
}
