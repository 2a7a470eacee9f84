// Proves that another firm's charge makes no difference to what a foreman is sent, by any export
// that reads charges for them. Add a proof here for each new one. This covers the charge alone, and
// not the request and the entry that come with it, or how long a reply takes.
import calls { Seen }
import time
import server/backend { Tx, User }
import server/private_rows { Private }
import /share/orders { Explanation }
import ../board
import ../charges
import ../disputes { Bill }
import ../roles
import ../state { Charge, State }
import ../trouble

type Outcome<T, E> = replied(T) | refused(E)

fn outcome<T, E>(query: fn() -> T fails E) -> Outcome<T, E> {
  :replied(query() catch refusal { return :refused(refusal) })
}

// A charge to add or to put in another's place. If it's none, the charge with that id is removed.
pub data Secret { id: Text, charge: Private<Charge>? }

fn Secret.is_kept_from(self, db: State, user: User) -> Bool {
  firm_id = db.employers.get(user.id)
  roles.with_rank(user.role) is :foreman
    and (firm_id is none or (db.charges.get(@id)?.owner != firm_id and @charge?.owner != firm_id))
}

fn Secret.apply(self, edit db: State) {
  if @charge is some(charge) { db.charges.put(@id, charge) } else { db.charges.remove(@id) }
}

pub fn statement_keeps_secret(
  edit db: State,
  user: User,
  secret: Secret,
  month: time.YearMonth?,
) -> ProofOnly<Bool> fails nothing {
  claim result

  if not secret.is_kept_from(db, user) { return proof_only(true) }
  before = outcome(() => charges.statement(user, db, month))
  secret.apply(edit db)
  after = outcome(() => charges.statement(user, db, month))
  proof_only(identical(before, after))
}

pub fn list_keeps_secret(
  edit db: State,
  user: User,
  secret: Secret,
  is_open: Bool,
) -> ProofOnly<Bool> fails nothing {
  claim result

  if not secret.is_kept_from(db, user) { return proof_only(true) }
  before = outcome(() => board.list(user, db, is_open))
  secret.apply(edit db)
  after = outcome(() => board.list(user, db, is_open))
  proof_only(identical(before, after))
}

pub fn detail_keeps_secret(edit db: State, user: User, secret: Secret, id: Text) -> ProofOnly<Bool>
    fails nothing {
  claim result

  if not secret.is_kept_from(db, user) { return proof_only(true) }
  before = outcome(() => board.detail(user, db, id))
  secret.apply(edit db)
  after = outcome(() => board.detail(user, db, id))
  proof_only(identical(before, after))
}

pub fn waiting_keeps_secret(edit db: State, user: User, secret: Secret) -> ProofOnly<Bool>
    fails nothing {
  claim result

  if not secret.is_kept_from(db, user) { return proof_only(true) }
  before = outcome(() => disputes.waiting(user, db))
  secret.apply(edit db)
  after = outcome(() => disputes.waiting(user, db))
  proof_only(identical(before, after))
}

pub fn spots_keep_secret(edit db: State, user: User, secret: Secret) -> ProofOnly<Bool>
    fails nothing {
  claim result

  if not secret.is_kept_from(db, user) { return proof_only(true) }
  before = outcome(() => trouble.spots(user, db))
  secret.apply(edit db)
  after = outcome(() => trouble.spots(user, db))
  proof_only(identical(before, after))
}

pub fn dispute_keeps_secret(
  edit db: State,
  edit tx: Tx,
  edit other: State,
  edit other_tx: Tx,
  user: User,
  secret: Secret,
  seen: Seen<Bill>,
  why: Explanation,
) -> ProofOnly<Bool> fails nothing {
  claim result

  if not secret.is_kept_from(db, user) { return proof_only(true) }
  other = copy db
  secret.apply(edit other)
  before = outcome(() => disputes.dispute(user, edit db, edit tx, seen, why))
  after = outcome(() => disputes.dispute(user, edit other, edit other_tx, seen, why))
  proof_only(identical(before, after))
}
