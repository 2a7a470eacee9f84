// The subcontractors on the job.
import calls { Edit }
import unicode
import server/backend { Tx, User }
import ./access
import ./state { State }

pub type Name = state.Name
pub data Firm { key id: Text, name: Name }

export query list(user: User, db: State) -> List<Firm> {
  access.permit(user, :see_every_firm)
  firms = db.firms.all().map(row => Firm { id: row.key(), name: row.value() })
  firms.sorted_by(firm => unicode.lower(firm.name))
}

export mutation add(user: User, edit db: State, edit tx: Tx, name: Name) -> Text {
  access.permit(user, :manage)
  id = tx.new_id()
  check_name_is_free(db, id, name)
  db.firms.insert(id, name)
  id
}

export mutation rename(user: User, edit db: State, id: Text, change: Edit<Name>) -> Name {
  access.permit(user, :manage)
  saved = db.firms.get(id) else fail calls.not_found("There's no such subcontractor.")
  name = change.over(saved)
  check_name_is_free(db, id, name)
  db.firms.put(id, name)
  name
}

fn check_name_is_free(db: State, id: Str, name: Str) {
  for row in db.firms.all() {
    if row.key() != id and unicode.name_key(row.value()) == unicode.name_key(name) {
      fail calls.invalid("There's already a subcontractor with that name.")
    }
  }
}
