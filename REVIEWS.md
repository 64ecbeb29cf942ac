# Reviews

## 2027-01-07, at e85cede

**No bug found.** All of this was tried on the built server.

- 598 drawn shows against a separate model of the dealing, the ranking, the rounds and the rules for
  frames. In them, 3,986 previews and withdrawals called up 857 reserves, each where the model said.
- Odd names, titles, passwords, sizes, numbers and cursors. The members' and the organizer's routes
  as a stranger, and repeats by `Idempotency-Key`. The lot came out even over 1,200 shows.
- Shows of 1,000 entries, with up to 10,000 prints and 50,000 grades. Closing took under 0.5 s.
- Many callers entering, drawing, grading, closing, withdrawing and resetting at once, and kills
  during closings and withdrawals. Nothing that was acknowledged was lost.
- The data reached through a link, replaced while in use, opened twice and cut short. A cut file was
  refused, or opened with a warning in the log. Cut after a kill, it can open without its last writes.

### For the owner to decide
Each of these was seen, and could hurt someone. None breaks a rule as README.md and NOTES.md give it.
Sizes are width × height, with a gap of 50. Entries are listed from best to worst.

1. **An organizer's password can't be taken back if it leaks.** No route changes it, and a restart
   with another `ORGANIZER_PASSWORD` leaves the old one working. A second organizer gets 403 for
   dismissing or resetting the first. Whoever has it can take over members' accounts and withdraw any
   print, for as long as the data is kept. Should there be a way to shut them out?
2. **The organizer can be any member.** With Ann's reset code, I signed in as her and read her entries
   and their numbers. Is it enough that her password then stops working?
3. **A grade for one's own print can't be taken out once it's found.** "Ａnn", with a full-width A,
   joined beside "Ann", was admitted, and gave Ann's print `outstanding`. The print hung on that grade,
   though both accounts were dismissed before closing. Should a dismissal be able to void grades?
4. **A dismissed member can't stop their work from hanging under their name.** Ann's withdrawal in that
   show got 403. The organizer can do it for her, but isn't told her numbers until they hang.
5. **The dealing can give away a maker, with the default settings.** Ann entered 12 prints, and three
   others 4 each. She drew first, and the next selection was exactly her 12. Is even dealing worth that?
6. **A member's only print can find no room while another's second hangs.** On walls of 1000 × 1000 and
   2300 × 1000, I entered Ann's 500 × 700, Bob's 1050 × 500, Cat's 700 × 500, Dan's 500 × 700 and Ann's
   400 × 500. Only Dan's was left out, though the first four fit together. Should small shows get a
   full search?
7. **Withdrawals can leave a wall bare while a reserve would fit it.** On 1000 × 1000, two 900 × 400
   hung, and a 600 × 600 was a reserve. Both were withdrawn, and it stayed `no_room`, since a row never
   moves up or down. Should a wall that's been emptied be offered whole?
8. **The plan can give away who made left-out work.** With Ann's, Ann's and Bob's, each 400 × 500, a wall
   of 850 × 500 hangs the first and the third, so the second must be Ann's. On 400 × 500 only the first
   hangs, but a preview of withdrawing it shows the same skip, and leaves no trace in the plan. Really
   withdrawing it then names Bob.
9. **The ranking's counts can give away a maker and a grade.** Ann, Bob and Cat entered a print each,
   and only Bob and Cat graded. Ann's was the only one with a `total` of 2, and its median told Bob that
   Cat had called it `poor`. Should the counts be published, at least for work that doesn't hang?
