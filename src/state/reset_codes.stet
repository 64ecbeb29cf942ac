// The codes for choosing a new password, and the organizer's own reset, which ends them all.
part of state

const code_lifetime = 24h

// An account has one row, so this ends its earlier code.
pub fn State.issue_code(edit self, tx: Tx, account_id: Str, hash: [u8; 32]) {
  @reset_codes.put(account_id, ResetCode { hash, issued: tx.now })
}

pub fn State.end_code(edit self, account_id: Str) { @reset_codes.remove(account_id) }

spec fn State.has_live_code(self, account_id: Str, hash: [u8; 32], now: Moment) -> Bool {
  @reset_codes.row(account_id) is some(code) and code.hash == hash and now - code.issued <= 24h
}

// Fails unless the code is live.
pub fn State.account_of_code(self, hash: [u8; 32], now: Moment) -> Text {
  if @reset_codes.find(it => it.hash, hash) is some((account_id, code))
      and now - code.issued <= code_lifetime {
    return account_id
  }

  fail error.new(401, "that code is wrong, or no longer works", code: "bad_code")
}

// Gives the code's account a new password, which ends its sessions.
pub fn State.use_code(edit self, edit tx: Tx, hash: [u8; 32], password: members.PasswordHash) {
  claim before members.set_password(_, id, _, _, _) {
    (old self).has_live_code(id, hash, old tx.now)
  }

  // No account has the code afterward.
  claim if succeeds {
    every id: Text { @reset_codes.row(id)?.hash != some(hash) }
  }

  account_id = @account_of_code(hash, tx.now)
  @reset_codes.remove(account_id)
  members.set_password(edit tx, account_id, password, members.allowed_by_app(), database)
}

// Gives an organizer a new password, which ends their sessions. Every code ends too, since whoever
// had the old password could have issued it.
pub fn State.reset_organizer(edit self, edit tx: Tx, id: Str, password: members.PasswordHash) {
  require tx.members.get(id) is some(account) and account.role >= organizer_role
  claim before members.set_password(_, changed, _, _, _) { changed == id }
  claim identical(self, State { ..old self, reset_codes: @reset_codes })
  claim if succeeds {
    every account_id: Text { @reset_codes.row(account_id) is none }
  }

  @reset_codes.clear()
  members.set_password(edit tx, id, password, members.allowed_by_app(), database)
}
