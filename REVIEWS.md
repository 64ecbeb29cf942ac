# Reviews

Gaps 1, 10, 11, 13 and 14 have since been decided, and README.md says what happens now. The others stay
as built.

## 2027-01-07, at e85cede

**No bug found.** All of this was tried on the built server.

- 598 drawn shows against a separate model of the dealing, the ranking, the rounds and the rules for
  frames. In them, 3,986 previews and withdrawals called up 857 reserves, each where the model said.
- Odd names, titles, passwords, sizes, numbers and cursors. The members' and the organizer's routes
  as a stranger, and repeats by `Idempotency-Key`. The lot came out even over 1,200 shows.
- Shows of 1,000 entries, with up to 10,000 prints and 50,000 grades. Closing took under 0.5 s.
- Many callers entering, drawing, grading, closing, withdrawing and resetting at once, and kills
  during closings and withdrawals. Nothing that was acknowledged was lost.
- The data reached through a link, replaced while in use, opened twice and cut short. A cut file was
  refused, or opened with a warning in the log. Cut after a kill, it can open without its last writes.

### For the owner to decide
Each of these was seen, and could hurt someone. None breaks a rule as README.md and NOTES.md give it.
Sizes are width × height, with a gap of 50. Entries are listed from best to worst.

1. **An organizer's password can't be taken back if it leaks.** No route changes it, and a restart
   with another `ORGANIZER_PASSWORD` leaves the old one working. A second organizer gets 403 for
   dismissing or resetting the first. Whoever has it can take over members' accounts and withdraw any
   print, for as long as the data is kept. Should there be a way to shut them out?
2. **The organizer can be any member.** With Ann's reset code, I signed in as her and read her entries
   and their numbers. Is it enough that her password then stops working?
3. **A grade for one's own print can't be taken out once it's found.** "Ａnn", with a full-width A,
   joined beside "Ann", was admitted, and gave Ann's print `outstanding`. The print hung on that grade,
   though both accounts were dismissed before closing. Should a dismissal be able to void grades?
4. **A dismissed member can't stop their work from hanging under their name.** Ann's withdrawal in that
   show got 403. The organizer can do it for her, but isn't told her numbers until they hang.
5. **The dealing can give away a maker, with the default settings.** Ann entered 12 prints, and three
   others 4 each. She drew first, and the next selection was exactly her 12. Is even dealing worth that?
6. **A member's only print can find no room while another's second hangs.** On walls of 1000 × 1000 and
   2300 × 1000, I entered Ann's 500 × 700, Bob's 1050 × 500, Cat's 700 × 500, Dan's 500 × 700 and Ann's
   400 × 500. Only Dan's was left out, though the first four fit together. Should small shows get a
   full search?
7. **Withdrawals can leave a wall bare while a reserve would fit it.** On 1000 × 1000, two 900 × 400
   hung, and a 600 × 600 was a reserve. Both were withdrawn, and it stayed `no_room`, since a row never
   moves up or down. Should a wall that's been emptied be offered whole?
8. **The plan can give away who made left-out work.** With Ann's, Ann's and Bob's, each 400 × 500, a wall
   of 850 × 500 hangs the first and the third, so the second must be Ann's. On 400 × 500 only the first
   hangs, but a preview of withdrawing it shows the same skip, and leaves no trace in the plan. Really
   withdrawing it then names Bob.
9. **The ranking's counts can give away a maker and a grade.** Ann, Bob and Cat entered a print each,
   and only Bob and Cat graded. Ann's was the only one with a `total` of 2, and its median told Bob that
   Cat had called it `poor`. Should the counts be published, at least for work that doesn't hang?

## 2027-01-07, second review, at 8fd4abe

**No bug found.** This looked where the first review didn't, again on the built server.

- 300 drawn shows against a separate model, four at a time, with 59 restarts or kills. During grading,
  settings and grades changed, members were dismissed or left prints ungraded, and entries were withdrawn.
- 10,000 prints with 490,000 grades, which closed in 0.6 s. All 1,000 entries were then withdrawn, in
  at most 0.2 s each. Six shows of 1,000 entries that were built to slow the search closed in 0.5 s or less.
- A disk that refused writes as a closing or a withdrawal began. Each got 507, and its repeat worked once.
- 30 shows that the first release (5746ba8) saved, while entering, grading and closed. They read the same,
  and 389 withdrawals matched their previews. That release then refused the newer data, and did no harm.
- Starting with no organizer, a bad password or a name that's taken. Resets while someone guesses the
  password. Other methods, cookies, odd JSON grades and odd values of `force`.

### For the owner to decide
These go on from the list above, with the same conventions. Each was seen, and none breaks a written rule.

10. **One slip in the walls can ruin a show for good.** During grading, I changed the only wall from
    3000 × 1000 to 3000 × 100, and got 200. Closing needed no `force`, and left out all three entries as
    `no_room`. Correcting the wall then got 409, so the club would have to enter and grade again. Should
    closing take `force` while an entry fits no wall?
11. **Correcting one setting resets those that aren't sent.** A show had `pass_grade` good and `gap_mm`
    100. During grading I sent a wider wall without those two, and they became fair and 50. The reply shows
    that, but README.md warns of it only for `selection_size`. A `fair` print then hung, and its maker was
    named. Should a setting that's left out keep its value?
12. **One tall frame can halve what a wall holds.** On 3000 × 1000, twelve 400 × 400 prints all hang. With
    a 300 × 1000 ranked above them, six are `no_room`, though two rows of six fit beside it. README.md
    names this limit, but not how much it can cost. Should frames be stacked beside a tall one?
13. **A reset can be answered with a refusal after it has worked.** While four callers at my address kept
    guessing Ann's password, her `/reset` got 429 `too_many`. Her password had changed all the same, and
    sending the code again got 401 `bad_code`, so she'd think that it had failed. With nobody else guessing,
    but 31 wrong tries of her own, the reply took 21 s. Should a good code skip the limit on logins?
14. **A lost reset code outlasts a login and a dismissal.** Ann was given a code, logged in with her old
    password, and was dismissed. The code still worked, and its finder's session was a member's once she
    was admitted again. Only issuing a newer code would have stopped that. Should a dismissal end it?
15. **A stranger can take a member's name for good.** I joined as "Bob Ray" and was never admitted. After
    the organizer dismissed that account, Bob still got 409 `taken`. No route renames or deletes an account,
    and the plan signs work with the account's name, so his would hang under another. Should the organizer
    be able to free a name?
16. **A series can hang a print that's below the pass grade, and keep out a good one.** On 1300 × 500, Ann's
    three 400 × 500 were `poor`, `excellent` and `excellent`, and all hung. Bob's only print, `very_good`, was
    `no_room`. Should each print of a series have to pass?
