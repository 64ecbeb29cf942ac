// Proves that a preview shows what its withdrawal would do. Nothing calls this code.
part of state

// The member who saw a preview may withdraw the entry next. Whoever does, the saved plan is then
// the one that was seen, but for makers and titles.
pub fn preview_comes_true(
  edit state: State,
  member: Member,
  tx: Tx,
  show: Str,
  number: Int,
) -> ProofOnly<Bool> fails nothing {
  claim result

  is_same_caller = tx.user_id == member.caller.id and tx.role == member.caller.role
  seen = state.preview_withdrawal(member, show, number, tx.members) catch _ {
    return proof_only(true)
  }

  state.withdraw_by_number(tx, show, number) catch _ { return proof_only(not is_same_caller) }
  proof_only(state.plans.row(show) is some(saved) and seen.has_layout_of(saved))
}
