// The list of rules that the store runs after every change, and that are proved of every mutation.
// rules.stet says what each of them tests. Rows that another release saved only have to pass the
// invariants. The rules about an entry's day and about a waiver go by a request's history, so they
// rely on each step's adding the right line to it, which no claim says.
part of state

pub State is saved_state.Stored {
  keeps_members = true
  keeps_jobs = true
  staff_role = Role.manager.rank()  // The lowest rank for an export that takes `Staff`.

  // This runs after every change. If a rule is broken, nothing is saved.
  fn rules(before: State, after: State, edit tx: saved_state.Tx) {
    // A new table won't compile until it's listed here, which is the time to give it a rule.
    State {
      road: _,
      names: _,
      firms: _,
      employers: _,
      kinds: _,
      revisions: _,
      book: _,
      requests: _,
      charges: _,
    } = after

    names =
      tx.keeps_rule("only a manager changes a name", rules.manager_changes_names(before, after, tx))
    proved require names

    setup =
      tx.keeps_rule("only a manager sets up the job", rules.manager_sets_up(before, after, tx))
    proved require setup

    revisions =
      tx.keeps_rule("a revision is never changed", rules.revisions_are_fixed(before, after))
    proved require revisions

    coverages = tx.keeps_rule(
      "a revision covers the whole job, or 1 to 20 parts of it",
      rules.coverages_are_allowed(before, after),
    )
    proved require coverages

    stays =
      tx.keeps_rule("a firm or a kind is never removed", rules.firms_and_kinds_stay(before, after))
    proved require stays

    numbers = tx.keeps_rule(
      "revisions and entries are numbered in order",
      rules.numbers_run_on(before, after),
    )
    proved require numbers

    book = tx.keeps_rule(
      "only a crew chief writes in the field book",
      rules.chief_keeps_book(before, after, tx),
    )
    proved require book

    named = tx.keeps_rule(
      "an entry doesn't name a revision that's still to come",
      rules.entries_name_revisions(before, after),
    )
    proved require named

    entries =
      tx.keeps_rule("an entry can only be struck out", rules.entries_are_fixed(before, after))
    proved require entries

    foremen = tx.keeps_rule(
      "a foreman changes only their firm's waiting requests",
      rules.foremen_change_waiting(before, after, tx),
    )
    proved require foremen

    locks = tx.keeps_rule("an accepted request is locked", rules.accepted_is_locked(before, after))
    proved require locks

    moves = tx.keeps_rule(
      "a foreman asks, the crew answers, and what's called off stays off",
      rules.requests_move_in_order(before, after, tx),
    )
    proved require moves

    quotes =
      tx.keeps_rule("a request is sorted by the field book", rules.quotes_are_right(before, after))
    proved require quotes

    cutoffs = tx.keeps_rule(
      "a request's cutoff is when it was last sent",
      rules.cutoffs_are_right(before, after, tx),
    )
    proved require cutoffs

    strips = tx.keeps_rule(
      "a staked request is sorted again by the field book",
      rules.final_strips_are_right(before, after),
    )
    proved require strips

    days = tx.keeps_rule(
      "stakes aren't dated before they were asked for",
      rules.stakes_follow_asking(before, after),
    )
    proved require days

    repeats = tx.keeps_rule(
      "a firm pays only for repeats that it asked for and got",
      rules.charges_are_earned(before, after),
    )
    proved require repeats

    costs = tx.keeps_rule(
      "a firm never pays more than it was quoted",
      rules.charges_are_within_quotes(before, after),
    )
    proved require costs

    charges = tx.keeps_rule(
      "a charge's firm, points and price never change",
      rules.charges_are_fixed(before, after),
    )
    proved require charges

    rulings = tx.keeps_rule(
      "only its firm disputes a charge, and only a manager decides",
      rules.charges_move_in_order(before, after, tx),
    )
    proved require rulings

    waivers = tx.keeps_rule(
      "a request that was waived isn't charged again",
      rules.waivers_last(before, after),
    )
    proved require waivers

    pasts = tx.keeps_rule(
      "a request keeps its first recording's revision, and its last charge",
      rules.requests_keep_past(before, after),
    )
    proved require pasts

    standings = tx.keeps_rule(
      "a new charge stands as its request's last one did",
      rules.standings_carry_over(before, after),
    )
    proved require standings

    bases = tx.keeps_rule(
      "an entry that a charge rests on isn't struck",
      rules.charges_keep_basis(before, after),
    )
    proved require bases

    histories = tx.keeps_rule(
      "a request's history is only added to",
      rules.histories_only_grow(before, after, tx),
    )
    proved require histories
  }

  // These run after every change too, and on all the rows when a new release first starts.
  fn invariants(before: State, after: State, edit checks: saved_state.Checks) {
    entries = checks.keeps_rule(
      "a staked request and its entry name each other",
      rules.entries_match_requests(before, after),
    )
    proved require entries

    charges = checks.keeps_rule(
      "a request is charged for just the repeats on its strip that were set",
      rules.charges_match_strips(before, after),
    )
    proved require charges

    // The last line proves that rows which pass these two are valid. That's only found if they're
    // written here, and not in rules.stet.
    is_owned = after.charges.all_changes(before.charges, (id, _, row) => {
      row is none or after.requests.get(id)?.owner == row?.owner
    })

    checks.guard_rule("a charge belongs to its request's firm", is_owned)

    is_kept = after.requests.all_changes(before.requests, (_, was, row) => {
      was is none or was?.owner == row?.owner
    })

    checks.guard_rule("a request stays with its firm", is_kept)
    proved require if before.is_valid() and checks.have_passed() { after.is_valid() }
  }
}
