// Withdrawing a numbered entry, and previewing that.
part of state

// A withdrawal after closing doesn't count, since the grades and the ranking then stay as they are.
fn State.has_left_grading(self, show_id: Str, entry_id: Str) -> Bool {
  @withdrawals.get((show_id, entry_id))?.phase == some(:grading)
}

// Whether there's such a print, and it wasn't withdrawn during grading.
fn State.is_in_grading(self, show_id: Str, number: Int) -> Bool {
  // The rules, the claims and the code all call this, so only this claim would notice a mistake in
  // it.
  claim result
    == (@prints.row((show_id, number)) is some(numbered)
      and @withdrawals.row((show_id, numbered.entry_id))?.phase != some(:grading))

  @prints.get((show_id, number)) is some(print) and not @has_left_grading(show_id, print.entry_id)
}

// Returns the id of the entry that has this print. Someone else's gets 404, as if it didn't exist,
// unless the organizer asks. Only those who pass that check learn whether it's already withdrawn.
fn State.entry_to_withdraw(self, caller: Str, role: Int, show_id: Str, number: Int) -> Text {
  claim succeeds
    == (@maker_of(show_id, number) is some(maker)
      and (maker == caller or role >= organizer_role)
      and @prints.row((show_id, number)) is some(numbered)
      and @withdrawals.row((show_id, numbered.entry_id)) is none)
  claim if succeeds { @prints.row((show_id, number))?.entry_id == some(result) }

  if @prints.get((show_id, number)) is some(print)
      and @entries.get((show_id, print.entry_id)) is some(entry)
      and (entry.maker == caller or role >= organizer_role) {
    if @withdrawals.has((show_id, print.entry_id)) {
      fail error.conflict("that entry has already been withdrawn", code: "already_withdrawn")
    }

    return print.entry_id
  }

  fail error.not_found()
}

// What a closed show's plan becomes if this entry is withdrawn.
fn State.plan_without(self, show_id: Str, entry_id: Str, accounts: Members) -> Plan {
  settings = @show(show_id).settings

  // The grades and settings are final, so the order can be worked out again and isn't saved.
  queued = plan.closing_order(settings, @judged_entries(show_id, accounts))
  var changed = @plan(show_id)
  changed.withdraw(@numbers_of(entry_id), queued, settings.gap_mm)
  changed
}

// Withdraws the whole entry that has this print.
pub fn State.withdraw_by_number(edit self, tx: Tx, show_id: Str, number: Int) {
  show = @show(show_id)
  if show.phase is :entering | :counting {
    fail error.conflict(
      "the show's phase is {show.phase}, not grading or closed",
      code: "wrong_phase",
    )
  }

  id = @entry_to_withdraw(tx.user_id, tx.role, show_id, number)
  if show.phase is :closed { @plans.put(show_id, @plan_without(show_id, id, tx.members)) }
  @withdrawals.insert((show_id, id), Withdrawal { phase: show.phase })
}

// The plan as it would be if this print's entry were withdrawn now. The reserves that it would call
// up are still left out, so only their own maker sees them signed.
pub fn State.preview_withdrawal(
  self,
  member: Member,
  show_id: Str,
  number: Int,
  accounts: Members,
) -> Plan {
  claim succeeds
    == (@shows.row(show_id)?.phase == some(:closed)
      and @maker_of(show_id, number) is some(maker)
      and (maker == member.caller.id or member.caller.role >= organizer_role)
      and @prints.row((show_id, number)) is some(numbered)
      and @withdrawals.row((show_id, numbered.entry_id)) is none)
  claim if succeeds {
    @plans.row(show_id) is some(saved)
      and accounts.get(member.caller.id) is some(account)
      and result.is_safe_to_show(saved, account.name)
  }

  real = @plan(show_id)
  id = @entry_to_withdraw(member.caller.id, member.caller.role, show_id, number)
  viewer = accounts.get(member.caller.id)?.name else panic("an account is never removed")
  @plan_without(show_id, id, accounts).as_preview(real, viewer)
}
