// The subcontractors on the job.
import calls { Edit }
import unicode
import server/backend { Tx, User }
import ./access
import ./names
import ./state { State }

pub type Name = state.Name
pub data Firm { key id: Text, name: Name }

export query list(user: User, db: State) -> List<Firm> {
  _ = access.permit(db, user, :manage)
  firms = db.firms.all().map(row => Firm { id: row.key(), name: row.value() })
  firms.sorted_by(firm => unicode.lower(firm.name))
}

export mutation add(user: User, edit db: State, edit tx: Tx, name: Name) -> Text {
  _ = access.permit(db, user, :manage)
  names.check_is_free(name, db.firms.all().values(), "a subcontractor")
  id = tx.new_id()
  db.firms.insert(id, name)
  id
}

export mutation rename(user: User, edit db: State, id: Text, change: Edit<Name>) -> Name {
  _ = access.permit(db, user, :manage)
  saved = db.firms.get(id) else fail calls.not_found("There's no such subcontractor.")
  name = change.over(saved)
  others = db.firms.all().values().filter(other => other != saved)
  names.check_is_free(name, others, "a subcontractor")
  db.firms.put(id, name)
  name
}
