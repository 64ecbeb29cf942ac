// Proves that what members read doesn't depend on a secret. Nothing calls this code. Each function
// reads, changes a secret and reads again, in a show of any phase.
//
// A proof can't compare two walks over a table that has changed. So `selection` and `own_entries`
// claim instead that they give just the caller's own rows.
part of state

type Outcome<T, E> = replied(T) | refused(E)

// A refusal could give a secret away too, so it's compared like a reply.
fn outcome<T, E>(f: fn() -> T fails E) -> Outcome<T, E> {
  :replied(f() catch failure { return :refused(failure) })
}

// Which word a grader chose makes no difference, until it's counted in a new plan.
pub fn grade_is_hidden(
  edit state: State,
  viewer: Member,
  show: Str,
  key: (Text, Text, Int),
  other_grade: Grade,
) -> ProofOnly<Bool> fails nothing {
  claim result

  if state.ballots.get(key)?.grade is none { return proof_only(true) }
  before = (
    outcome(() => state.own_entries(viewer, show)),
    outcome(() => state.progress(show)),
    outcome(() => state.plan(show)),
  )
  state.ballots.put(key, Ballot { grade: other_grade })

  // Without this step, the proof takes a long search.
  prove every number: Int {
    state.grade_count(show, number) == (old state).grade_count(show, number)
      and state.is_in_grading(show, number) == (old state).is_in_grading(show, number)
  }

  after = (
    outcome(() => state.own_entries(viewer, show)),
    outcome(() => state.progress(show)),
    outcome(() => state.plan(show)),
  )
  proof_only(identical(before, after))
}

// A plan gets its grades from the tallies, which stay the same if two graders swap theirs.
pub fn grader_is_hidden(
  edit state: State,
  show: Text,
  number: Int,
  graders: (Text, Text),
  counted: Int,
) -> Bool {
  claim result

  key = (show, graders.0, number)
  other_key = (show, graders.1, number)
  ballot = state.ballots.get(key) else return true
  other_ballot = state.ballots.get(other_key) else return true
  before = state.tally(show, counted)
  state.ballots.put(key, other_ballot)
  state.ballots.put(other_key, ballot)
  before == state.tally(show, counted)
}

// Who made an entry and what it's called make no difference, until they go into a new plan.
pub fn maker_is_hidden(
  edit state: State,
  viewer: Member,
  show: Str,
  key: (Text, Text),
  maker: Text,
  title: Name,
) -> ProofOnly<Bool> fails nothing {
  claim result

  entry = state.entries.get(key) else return proof_only(true)
  before = (
    outcome(() => state.selection(viewer, show)),
    outcome(() => state.progress(show)),
    outcome(() => state.plan(show)),
  )
  state.entries.put(key, Entry { ..entry, maker, title })
  after = (
    outcome(() => state.selection(viewer, show)),
    outcome(() => state.progress(show)),
    outcome(() => state.plan(show)),
  )
  proof_only(identical(before, after))
}

// A member who tries to withdraw someone else's print is answered as for an unknown number, whoever
// made it and whether or not it has been withdrawn.
pub fn others_print_is_unknown(
  edit state: State,
  tx: Tx,
  show: Str,
  number: Int,
  unknown: Int,
) -> ProofOnly<Bool> fails nothing {
  claim result

  is_allowed = tx.role >= organizer_role or state.maker_of(show, number) == some(tx.user_id)
  if is_allowed or state.prints.has((show, unknown)) { return proof_only(true) }
  for_print = outcome(() => state.withdraw_by_number(tx, show, number))
  for_unknown = outcome(() => state.withdraw_by_number(tx, show, unknown))
  proof_only(identical(for_print, for_unknown))
}

// The same goes for a preview.
pub fn others_preview_is_unknown(
  state: State,
  viewer: Member,
  show: Str,
  number: Int,
  unknown: Int,
  accounts: Members,
) -> ProofOnly<Bool> fails nothing {
  claim result

  is_allowed =
    viewer.caller.role >= organizer_role or state.maker_of(show, number) == some(viewer.caller.id)
  if is_allowed or state.prints.has((show, unknown)) { return proof_only(true) }
  for_print = outcome(() => state.preview_withdrawal(viewer, show, number, accounts))
  for_unknown = outcome(() => state.preview_withdrawal(viewer, show, unknown, accounts))
  proof_only(identical(for_print, for_unknown))
}
