# Notes

## Open questions
- Should a preview name the reserves that it would call up? The ticket asks for the plan as it would
  be, where they'd hang signed. But they're still left out, and rule 2 says that nobody is told who
  made such work. The organizer could try every number, and unmask reserves without leaving a trace.
  So for now rule 2 wins: they have their numbers and positions, but an empty `maker` and `title`,
  unless they're the caller's own.

## What must always hold
1. Nobody grades their own print, before or after a reset of their password.
2. Nobody is told who made a print before closing, or ever who gave which grade or who made work
   that's left out. The exceptions are an organizer who uses a member's reset code, and withdrawn
   work that once hung, whose maker is already known.
3. A print with a better middle grade ranks higher, and a better grade never lowers a print.
4. Every member's best qualifying entry is considered before anyone's second. An entry that has
   been chosen may be moved for a later one, but is never dropped for it.
5. No entry is left out for lack of room while one hangs that was considered after it, and is at
   least as wide and at least as tall. That holds after any withdrawals too, as 6, 7 and 9 do.
6. Frames keep their gap, and never run off a wall.
7. A series hangs complete on one wall, or is left out.
8. Entries don't change once grading opens, and grades and the plan don't change after closing. The
   only exception is a withdrawal, which changes no grade, and after closing no ranking.
9. Each entry either hangs or is left out, once.
10. A write that's refused changes nothing in any show, unless it's a closing that was cut off.
11. Nobody is dealt a print while one that they could be dealt, and that comes earlier in the order
    of dealing, is passed over.
12. A show's `selection_size` doesn't change once grading opens.
13. A password changes only by that account's live code, or an organizer's by `ORGANIZER_RESET`.
    Neither changes anything in any show.
14. A withdrawal never moves or drops another entry that hangs, and what's withdrawn never hangs
    again.
15. A withdrawal tells nobody who made work that has never hung, unless it calls that work up.
16. Only its maker or the organizer withdraws an entry, and it's for good. From then on its prints
    are never dealt or graded.
17. A preview changes nothing, and is only for those who could withdraw the entry.
18. If an entry is withdrawn next, the walls have just the prints that its preview showed, in just
    those positions.
19. A preview tells nobody who made someone else's work that has never hung, or its title, even if
    the withdrawal would call that work up.
20. Grading ends with an entry that's too large for every wall, and isn't withdrawn, only if the
    organizer expressly allows that.
21. A show's setting changes only when it's sent.
22. A reset that changes the password replies 200, unless it's cut off or can't tell that it saved.
23. A dismissal ends that account's reset code for good.

## Other rules
- Rules 2, 15 and 19 are about what a reply says. The order of calling up may still hint at a maker,
  as README.md warns.
- Anyone can make an account, but only those whom the organizer admits are members. Otherwise a
  second account would let someone grade their own print.
- A reset code works once, for 24 hours, and a newer one for that account ends it. So do a
  dismissal, even of an account that isn't a member, and `ORGANIZER_RESET`. Nothing else does, so it
  outlasts a login or an admission. A reset ends the account's sessions, and admits nobody.
- `ORGANIZER_RESET` has to be exactly `true` or `false`, so `TRUE`, `1` and an empty value are refused.
  It finds the name in any case, never makes an account, and leaves other organizers' passwords and
  sessions alone. It ends the sessions and codes even if the password is the same as before.
- No organizer gets a reset code, even from another organizer.
- `/reset` checks the code before the password, so a request with both wrong gets 401 `bad_code`.
  A NUL in either gets 400, though `/join` takes a password that has one.
- A reset waits its turn under the limit on logins. Its reply has no `token` whatever kept the session
  from starting, which may also be a full disk or a busy server.
- If a reset is cut off, or the disk fails as it's saved, the password may have changed with no 200
  sent. The code is then used up, and the member logs in with the new password.
- An entry qualifies if each of its prints has the show's `min_grades`, and the entry's middle grade
  reaches its `pass_grade`. The organizer sets both.
- A series' prints are graded and ranked one by one, and the series stands where its middle print
  does, or the lower of two middle ones. So one strong print can't carry a weak series.
- A tie on the median goes by majority judgment's gauge: a print with more grades above it than below
  beats one without. Two such prints go by the larger share above, two others by the smaller share
  below, and then the other share decides. What's still tied goes to the lower number, which was
  drawn by lot. Of two middle grades, the median is the lower.
- The plan has makers and titles only on the entries that hang. It lists the others by number.
- The plan publishes each ranked print's median, and how many grades were above and below it, even
  in a club so small that this can give a grade away.
- A member whose best entry finds no room still waits for the next round.
- Frames hang in rows and are never turned. A series hangs side by side in one row, in the order
  entered. Rows and entries are spread evenly over their wall.
- If a place would suit several earlier entries that were passed over, the first of them gets it. The
  others are offered what's left of it, and then the later entry tries again.
- An entry that's too large for every wall is refused. The organizer can change the walls until
  closing, so one that was accepted may become too large. That change isn't refused, but closing is.
- The order of dealing puts the prints with fewer than `min_grades` grades before the others. Then
  come those dealt least often, graded or not, then those with the fewest grades, and then it goes by
  lot. A member is never dealt the same print twice.
- The organizer is also a member, and sees no more of makers or grades than the others do.
- A dismissed member loses access, but their entries and grades still count. Accounts aren't deleted.
- A member may have 20 entries in a show, and a show 1,000. Sizes are 1 to 100,000 mm, a gap is at
  most 1,000 mm, and a title has 1 to 80 characters.
- Grading can't open with no entries.
- A show's phases are `entering`, `grading`, `counting` and `closed`. If a closing is cut off, the
  show stays in `counting`, with its grades final, until the organizer closes it again. It's also
  cut off, with a 401, if the organizer's session ends while the plan is being made.
- Closings that overlap all get the same plan, and so does a repeat by its `Idempotency-Key`
  within a day, but with any withdrawals since. Any other closing of a closed show is refused.
- A withdrawal checks the phase first, then the number and the caller, and only then whether it's a
  repeat. So does a preview. Both are refused while a show is `counting`.
- A withdrawal after closing leaves the selections and the progress as they were. If the entry didn't
  hang, its reason becomes `withdrawn`, whatever it was.
- A row of reserves counts as one rectangle, as tall as its tallest frame. It keeps the gap from an
  entry if it's that far to one side of it, or that far above or below. It reaches the place's center
  even if only its edge does.
- A place is offered once. What stays empty can only be used by a row for a later withdrawal.
