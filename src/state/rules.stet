// The rules that every change to the data has to follow, by subject.
//
// Each is checked as a change ends, and a change that breaks one saves nothing. `keeps_rule`, with
// its `proved require`, also has the prover show that no route can break it. The three rules that
// use `guard_rule` are only checked, and each says why it isn't proved.
part of state

pub State is saved_state.Stored {
  keeps_members = true

  fn rules(before: State, after: State, edit tx: Tx) {
    // A new table won't compile until it's listed here.
    State { shows, entries, prints, ballots, withdrawals, plans, reset_codes } = after

    show_rules(before, after, edit tx)
    entry_rules(before, after, edit tx)
    grading_rules(before, after, edit tx)
    withdrawal_rules(before, after, edit tx)
    plan_rules(before, after, edit tx)
    reset_code_rules(before, after, edit tx)

    // A change that issues, uses or ends a code may edit no other table, since those all hold parts
    // of shows. Keep this rule here: a function passes its helpers' `proved require` lines on to
    // the routes only if it has one of its own.
    shows_left_alone = tx.keeps_rule(
      "a reset changes nothing in any show",
      is_unchanged(before.reset_codes, reset_codes)
        or (is_unchanged(before.shows, shows)
          and is_unchanged(before.entries, entries)
          and is_unchanged(before.prints, prints)
          and is_unchanged(before.ballots, ballots)
          and is_unchanged(before.withdrawals, withdrawals)
          and is_unchanged(before.plans, plans)),
    )
    proved require shows_left_alone
  }
}

// No row was added, edited or removed, since any that was would fail this test.
inline fn is_unchanged<K: store.SavedKey, V: Copy + Owned + Equal, By: store.Indexes<K, V>>(
  before: store.Table<K, V, store.InMemory, By>,
  after: store.Table<K, V, store.InMemory, By>,
) -> Bool {
  after.all_changes(before, (_, _, _) => false)
}

// ## Shows

fn show_rules(before: State, after: State, edit tx: Tx) {
  // The prover doesn't know that a `Staff` caller's change has the organizer's role.
  tx.guard_rule(
    "only the organizer runs a show",
    after.shows.all_changes(before.shows, (_, _, _) => tx.role >= organizer_role),
  )

  goes_forward = tx.keeps_rule(
    "a show only goes forward",
    after.shows.all_changes(before.shows, (_, was, now) => may_follow(was?.phase, now?.phase)),
  )
  proved require goes_forward

  sized_in_time = tx.keeps_rule(
    "a selection's size is fixed once grading opens",
    after.shows.all_changes(before.shows, (_, was, now) => {
      was is none
        or was?.phase == :entering
        or was?.settings.selection_size == now?.settings.selection_size
    }),
  )
  proved require sized_in_time
}

// A show's phase before and after a change to it. None means that the show doesn't exist.
fn may_follow(was: Phase?, now: Phase?) -> Bool {
  match was {
    none => now == :entering
    some(:entering) => now == :entering or now == :grading
    some(:grading) => now == :grading or now == :counting
    some(:counting) => now == :closed
    some(:closed) => false
  }
}

// ## Entries and their numbers

fn entry_rules(before: State, after: State, edit tx: Tx) {
  by_maker = tx.keeps_rule(
    "only its maker changes an entry",
    after.entries.all_old_rows(before.entries, entry => entry.maker == tx.user_id)
      and after.entries.all_new_values(before.entries, it => it.maker, id => id == tx.user_id),
  )
  proved require by_maker

  entered_in_time = tx.keeps_rule(
    "entries are fixed once grading opens",
    after.entries.all_changes(before.entries, ((show, _), _, _) => before.is_in(show, :entering)),
  )
  proved require entered_in_time

  numbered_once = tx.keeps_rule(
    "prints are numbered once, as grading opens",
    after.prints.all_changes(before.prints, ((show, _), _, _) => {
      before.is_in(show, :entering) and after.is_in(show, :grading)
    }),
  )
  proved require numbered_once
}

// ## Dealing and grading

fn grading_rules(before: State, after: State, edit tx: Tx) {
  // `entry_rules` keep a print's maker from changing while it's being graded.
  never_own = tx.keeps_rule(
    "nobody grades their own print",
    after.ballots.all_changes(before.ballots, ((show, grader, number), _, _) => {
      before.maker_of(show, number) is some(maker) and maker != grader
    }),
  )
  proved require never_own

  by_giver = tx.keeps_rule(
    "only its giver changes a grade, and only until closing",
    after.ballots.all_changes(before.ballots, ((show, grader, _), _, _) => {
      grader == tx.user_id and before.is_in(show, :grading)
    }),
  )
  proved require by_giver

  never_withdrawn = tx.keeps_rule(
    "a withdrawn print isn't dealt or graded",
    after.ballots.all_changes(before.ballots, ((show, _, number), _, _) => {
      before.is_in_grading(show, number)
    }),
  )
  proved require never_withdrawn
}

// ## Withdrawals

fn withdrawal_rules(before: State, after: State, edit tx: Tx) {
  by_maker_or_organizer = tx.keeps_rule(
    "only its maker or the organizer withdraws an entry",
    after.withdrawals.all_changes(before.withdrawals, (key, _, _) => {
      before.entries.get(key) is some(entry)
        and (entry.maker == tx.user_id or tx.role >= organizer_role)
    }),
  )
  proved require by_maker_or_organizer

  withdrawn_once = tx.keeps_rule(
    "an entry is withdrawn for good, during grading or after closing",
    after.withdrawals.all_changes(before.withdrawals, ((show, _), was, now) => {
      was is none
        and now is some(withdrawal)
        and withdrawal.phase is :grading | :closed
        and before.is_in(show, withdrawal.phase)
    }),
  )
  proved require withdrawn_once
}

// ## Plans

fn plan_rules(before: State, after: State, edit tx: Tx) {
  planned_once = tx.keeps_rule(
    "a plan is made at closing, and only a withdrawal changes it",
    after.plans.all_changes(before.plans, (show, _, _) => {
      after.is_in(show, :closed)
        and (before.is_in(show, :counting)
          or after.withdrawals.count_under(show) > before.withdrawals.count_under(show))
    }),
  )
  proved require planned_once

  ranked_once = tx.keeps_rule(
    "a ranking never changes",
    after.plans.all_changes(before.plans, (_, was, now) => {
      was is none or was?.ranking == now?.ranking
    }),
  )
  proved require ranked_once
}

// ## Reset codes

fn reset_code_rules(before: State, after: State, edit tx: Tx) {
  // As for a show, the prover doesn't know the role of a `Staff` caller's change.
  tx.guard_rule(
    "only the organizer issues a reset code",
    after.reset_codes.all_changes(before.reset_codes, (_, _, now) => {
      now is none or tx.role >= organizer_role
    }),
  )

  // The prover can't tell which roles a change has set, even if it sets none.
  tx.guard_rule(
    "a dismissal ends that account's reset code",
    tx.members.new_roles().all(new => new.role >= member_role or not after.reset_codes.has(new.id)),
  )
}
