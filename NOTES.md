# Notes

## What must always hold
1. Nobody grades their own print.
2. No reply says who gave which grade, or gives the maker or title of someone else's work that has
   never hung. That includes a reserve which a preview calls up. The only exception is an organizer
   who uses a member's reset code. README.md lists what can still be inferred.
3. Nobody is dealt a print while one that they could be dealt, and that comes earlier in the order
   of dealing, is passed over.
4. A print with a better middle grade ranks higher, and a better grade never lowers a print.
5. Every member's best qualifying entry is considered before anyone's second. An entry that has
   been chosen may be moved for a later one, but is never dropped for it.
6. No entry is left out for lack of room while one hangs that was considered after it, and is at
   least as wide and at least as tall.
7. Frames keep their gap, and never run off a wall.
8. Each entry either hangs complete on one wall or is left out, and is in the plan once.
9. A show's setting changes only when it's sent, and its `selection_size` only until grading opens.
10. Grading ends with an entry that's too large for every wall, and isn't withdrawn, only if the
    organizer expressly allows that.
11. Entries don't change once grading opens, and grades and the plan don't change after closing. The
    only exception is a withdrawal, which changes no grade, and after closing no ranking. It never
    moves or drops another entry that hangs.
12. Only its maker or the organizer withdraws an entry, and it's for good. From then on its prints
    are never dealt, graded or hung.
13. A preview changes nothing, and is only for those who could withdraw the entry. If that's
    withdrawn next, the walls have just the prints that the preview showed, in just those positions.
14. A write that's refused changes nothing in any show, unless it's a closing that was cut off.
15. A password changes only by that account's live code, or an organizer's by `ORGANIZER_RESET`.
    Neither changes anything in any show.
16. A reset that changes the password replies 200, unless it's cut off or can't tell that it saved.
17. A dismissal ends that account's reset code for good.

## Other rules

### Accounts
- A reset code outlasts a login or an admission. A dismissal ends it even if the account was never
  a member.
- `/reset` checks the code before the password, so a request with both wrong gets 401 `bad_code`.
  A NUL in either gets 400, though `/join` takes a password that has one.
- A reset waits its turn under the limit on logins. A full disk or a busy server can also leave its
  reply without a `token`.
- If a reset is cut off, or the disk fails as it's saved, the password may have changed with no 200
  sent. The code is then used up, and the member logs in with the new password.
- `ORGANIZER_RESET` finds the name in any case, and leaves other organizers' passwords and sessions
  alone. It ends the sessions and codes even if the password is the same as before.

### Dealing and ranking
- The order of dealing puts the prints with fewer than `min_grades` grades before the others. Then
  come those dealt least often, graded or not, then those with the fewest grades, and then it goes by
  lot. A member is never dealt the same print twice.
- A tie on the median goes by majority judgment's gauge: a print with more grades above it than below
  beats one without. Two such prints go by the larger share above, two others by the smaller share
  below, and then the other share decides. What's still tied goes to the lower number. Of two middle
  grades, the median is the lower.

### Closing
- A closing is cut off, with a 401, if the organizer's session ends while the plan is being made.
- Closings that overlap all get the same plan, and so does a repeat by its `Idempotency-Key`
  within a day, but with any withdrawals since. Any other closing of a closed show is refused.
- A member whose best entry finds no room still waits for the next round.
- If a place would suit several earlier entries that were passed over, the first of them gets it. The
  others are offered what's left of it, and then the later entry tries again.

### Withdrawals
- A withdrawal checks the phase first, then the number and the caller, and only then whether it's a
  repeat. So does a preview.
- A withdrawal after closing takes nothing out of the selections or the progress. If the entry didn't
  hang, its reason becomes `withdrawn`, whatever it was.
- A row of reserves counts as one rectangle, as tall as its tallest frame. It keeps the gap from an
  entry if it's that far to one side of it, or that far above or below. It reaches the place's center
  even if only its edge does.
- A place is offered once. What stays empty can only be used by a row for a later withdrawal.
