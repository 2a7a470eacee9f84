// What project managers do to other people's accounts. They can demote or disable each other, but
// not themselves, so one is always left.
//
// Nothing here sets a password or an address, since whoever can do that can sign in as anyone, and
// read what's private to them. People choose their own passwords, by a link that's mailed to them.
import calls { Edit }
import server/backend { After, Staff, Tx }
import server/members
import server/password_reset
import ./account { UserName }
import ./account_mail
import ./roles
import ./roles { Role }
import ./state { database, State }

// If the role went to whoever joined first, a stranger could take over a new server. If no admin
// can sign in, a new ADMIN_EMAIL adds another, who can then disable the old ones.
pub fn add_first_admin() {
  members.add_admin_from_env_with(
    "ADMIN_EMAIL",
    "ADMIN_PASSWORD",
    database,
    Role.manager.rank(),
    (draft, admin) => { draft.state.names.insert(admin.id, "Project manager") },
  )
}

// Someone's place on the job. Only a foreman has a firm.
pub data Position { role: Role, firm_id: Text? = none }

pub data Person {
  key id: Text,
  name: UserName,
  email: Text,
  position: Position,
  firm: Text,
  is_invited: Bool,
  is_disabled: Bool,
  may_change: Bool,
}

fn position_of(db: State, id: Str, rank: Int) -> Position {
  Position { role: roles.with_rank(rank), firm_id: db.employers.get(id) }
}

export query list(staff: Staff) -> List<Person> {
  db = database.state()
  database.members().list().items.map(member => Person {
    id: member.id,
    name: db.name_of(member.id),
    email: member.name,
    position: position_of(db, member.id, member.role),
    firm: db.employers.get(member.id).map(id => db.firm_name(id)) else "",
    is_invited: member.invited,
    is_disabled: member.disabled,
    may_change: member.id != staff.id,
  })
}

// Adds a member, and mails them a link. Until they've used it, inviting them again sends a new one.
// Checking the mail settings needs a port, which a transaction can't use. So this returns `After`,
// and Invitation's `save` is the transaction.
export mutation invite(
  _: Staff,
  name: UserName,
  email: Text,
  position: Position,
) -> After<Invitation, ()> {
  account_mail.check_can_send()
  After(Invitation { name, email, position })
}

data Invitation { name: UserName, email: Text, position: Position }

Invitation is backend.Change {
  fn save(self, staff: Staff, edit db: State, edit tx: Tx) {
    member = password_reset.invite(edit tx, @email, members.as_staff(staff), database)
    _ = appoint(staff, edit db, edit tx, member.id, @position)
    db.names.put(member.id, @name)
  }
}

// Removes someone who hasn't accepted, which ends their link and frees their address.
export mutation withdraw(staff: Staff, edit db: State, edit tx: Tx, id: Text) {
  members.withdraw_invitation(edit tx, id, members.as_staff(staff), database)
  db.names.remove(id)
  db.employers.remove(id)
}

// Histories show today's names, so nobody else may change one. A manager can change their own.
export mutation rename(
  _: Staff,
  edit db: State,
  edit tx: Tx,
  id: Text,
  change: Edit<UserName>,
) -> UserName {
  if tx.members.get(id) is none { fail calls.not_found("That person isn't on the job.") }
  name = change.over(db.name_of(id))
  db.names.put(id, name)
  name
}

export mutation set_position(
  staff: Staff,
  edit db: State,
  edit tx: Tx,
  id: Text,
  change: Edit<Position>,
) -> Position {
  rank = tx.members.get(id)?.role else fail calls.not_found("That person isn't on the job.")
  position = change.over(position_of(db, id, rank))

  // They mustn't be able to replay a call to see what their old firm was sent.
  tx.withhold_stored_responses(id)
  appoint(staff, edit db, edit tx, id, position)
}

// Returns the position as it was saved.
fn appoint(staff: Staff, edit db: State, edit tx: Tx, id: Str, position: Position) -> Position {
  members.set_role(edit tx, id, position.role.rank(), members.as_staff(staff), database)
  if position.role is not :foreman {
    db.employers.remove(id)
  } else if position.firm_id is some(firm_id) and db.firms.has(firm_id) {
    db.employers.put(id, firm_id)
  } else {
    fail calls.invalid("Choose the subcontractor that this foreman works for.")
  }

  position_of(db, id, position.role.rank())
}

// For someone who has left. They're signed out and can't sign in, and their rows stay.
export mutation set_disabled(
  staff: Staff,
  edit _db: State,
  edit tx: Tx,
  id: Text,
  is_disabled: Bool,
) {
  if is_disabled {
    members.disable(edit tx, id, members.as_staff(staff), database)
  } else {
    members.enable(edit tx, id, members.as_staff(staff), database)
  }
}
