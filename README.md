# Darkroom Members' Show

A community darkroom has more prints than wall space for its annual show. With this HTTP service,
members enter their work and then grade each other's numbered, unsigned prints in words. The service
ranks the prints by their middle grade, fits the best onto the gallery's walls, and returns a hanging
plan that names the makers of the work that hangs. It stores titles and frame sizes, but no pictures.

## Running a show

Build the server and start it. The first start creates the organizer's account.

    stet build
    ORGANIZER_NAME=olga ORGANIZER_PASSWORD='a long password' tmp/main

It listens on 127.0.0.1:8080 and keeps its data in data/, unless you set `HOST`, `PORT` or `DATA`. The
commands below run a very small show on a new server. Paste them in order into a second terminal.

**1. Admit the members.** Anyone can make an account, but only those whom the organizer admits take
part. [Admit just one for each person](#accounts-and-passwords). The organizer is a member too, and
sees no more of makers or grades than the others do.

```sh
call() { curl -s -X "$2" "127.0.0.1:8080$3" ${1:+-H "Authorization: Bearer $1"} ${4:+--json "$4"}; }
field() { sed "s/.*\"$1\":\"\([^\"]*\)\".*/\1/"; }

olga=$(call '' POST /login '{"name":"olga","password":"a long password"}' | field token)
joined=$(call '' POST /join '{"name":"Ann Lee","password":"another long one"}')
ann=$(echo "$joined" | field token)
call $olga PUT /members/$(echo "$joined" | field id)
```

**2. Create the show, and take entries.** A new show is in the phase `entering`. An entry is a single
print or a series, and is refused if it's too large for every wall. Its maker can remove it until
grading opens.

```sh
show=/shows/$(call $olga POST /shows '{"title":"Spring","min_grades":1,
  "walls":[{"name":"North","width_mm":3000,"height_mm":1000}]}' | field id)
call $ann POST $show/entries '{"title":"Fog","frames":[{"width_mm":400,"height_mm":500}]}'
```

**3. Open the grading,** once there's at least one entry. The phase becomes `grading`, the entries are
final, and the prints are numbered by lot. Members look up their own numbers to label their prints.

```sh
call $olga POST $show/open-grading
call $ann GET $show/entries
```

**4. Let everyone grade.** Each member draws a selection of other people's prints, and can draw more
once those are graded. The grades are `poor`, `fair`, `good`, `very_good`, `excellent` and
`outstanding`, and can be changed until closing. The progress says how many prints still need grades.

```sh
call $olga POST $show/selection
call $olga PUT $show/selection/1 '{"grade":"very_good"}'
call $olga GET $show/progress
```

**5. Close the show.** [Check the walls first](#before-you-close), since this can't be undone. The phase
is `counting` while the plan is made, and then `closed`. If a closing is cut off, the show stays in
`counting`, with its grades final, until you close it again.

```sh
call $olga POST $show/close
```

That returns the plan. A position is measured from the wall's top left corner to the frame's.

```json
{"walls":[{"wall":{"name":"North","width_mm":3000,"height_mm":1000},
  "entries":[{"maker":"Ann Lee","title":"Fog","prints":[{"number":1,
    "position":{"left_mm":1300,"top_mm":250,"width_mm":400,"height_mm":500}}]}]}],
 "ranking":[{"rank":1,"number":1,"standing":{"median":"very_good","above":0,"below":0,"total":1}}],
 "left_out":[],"changes":[]}
```

An entry in `left_out` has no maker or title. It has its prints' `numbers`, and a `reason` that is
`too_few_grades`, `below_pass_grade`, `no_room` or `withdrawn`. Before you promise members secrecy, read
[what can give away a maker or a grade](#what-can-give-away-a-maker-or-a-grade).

## Routes

| Route | Who | What it does |
|-|-|-|
| `POST /join`, `/login` | anyone | Take a `name` and a `password`, and return the account's `id` and a `token` |
| `POST /logout` | any account | Ends that session |
| `GET /accounts` | organizer | Lists the accounts |
| `PUT`, `DELETE /members/:id` | organizer | Admits an account, or dismisses it and ends its reset code |
| `POST /members/:id/reset` | organizer | Returns a `code` for another account's forgotten password |
| `POST /reset` | anyone | Takes the `code` and a new `password`, and replies as `/login` does, but may have no `token` |
| `POST /shows`, `PUT /shows/:show` | organizer | Creates a show, or changes the settings that are sent |
| `GET /shows`, `/shows/:show` | member | Return the shows, with their settings and `phase` |
| `POST /shows/:show/entries` | member | Enters a `title` with its `frames`. Several are a series |
| `GET /shows/:show/entries` | member | Lists their own entries, whether each is `withdrawn`, and later its `numbers` |
| `DELETE /shows/:show/entries/:id` | member | Removes their entry, until grading opens |
| `POST /shows/:show/open-grading` | organizer | Ends the entries, and numbers the prints by lot |
| `POST /shows/:show/selection` | member | Deals them others' prints, and more once those are graded |
| `GET /shows/:show/selection` | member | Lists their prints to grade, and the grades they gave |
| `PUT /shows/:show/selection/:number` | member | Gives or changes a `grade` |
| `GET /shows/:show/progress` | member | Says how many prints still need grades |
| `POST /shows/:show/close` | organizer | Ends the grading, and makes the plan |
| `GET /shows/:show/plan` | member | Returns the plan, once the show has closed |
| `POST /shows/:show/prints/:number/withdraw` | its maker, organizer | Withdraws that print's entry, in `grading` or `closed` |
| `GET /shows/:show/prints/:number/withdrawal-preview` | its maker, organizer | Returns the plan as it would be after that withdrawal, in `closed` |

The lists of accounts and shows come in pages of 50, or of a `?limit=` from 1 to 200. Pass a page's
`next` as `?from=` to get the one after it. A refusal is `{"error":…,"message":…}`. NOTES.md has the
finer rules, such as the order of dealing and how ties are settled.

## Settings and limits

| Setting | What it is | Default |
|-|-|-|
| `title` | The show's name | It's required |
| `walls` | 1 to 50 walls, each with a `name`, a `width_mm` and a `height_mm` | They're required |
| `gap_mm` | The least space between two frames, from 0 to 1,000 | 50 |
| `selection_size` | How many prints a member is dealt at a time, from 1 to 1,000 | 12 |
| `min_grades` | How many grades a print needs to be ranked, from 1 to 1,000 | 3 |
| `pass_grade` | The lowest middle grade with which an entry may hang | `fair` |

The settings can change until closing, except that once grading opens, another `selection_size` gets 409
`wrong_phase`. `PUT` always needs the `title` and the `walls`. Each of the others keeps its value if
it's left out, and a null gets 400.

A member may have 20 entries in a show, and a show may have 1,000. An entry has 1 to 10 frames. A size
is 1 to 100,000 mm, and a title or a wall's name has 1 to 80 characters.

### Before you close

**Check the walls,** since they can't be corrected afterward. A change to the walls or the gap is
accepted even if it leaves an entry too large for every wall. Closing is refused in these two cases, in
this order, and then changes nothing. Each option overrides only its own refusal.

- It gets 409 `too_large` while an entry that isn't withdrawn is too large for every wall. The message
  says how many there are, whatever their grades. Correct the settings, or close with
  `?allow_too_large=true`.
- It gets 409 `too_few_grades` while prints still need grades. Wait for them, or close with
  `?force=true`.

**That can't catch every slip.** A wall that's typed too large gets through, and so does one that's
too small if each entry would still fit on some wall by itself.

## Who gets the room

An entry qualifies if each of its prints has `min_grades` grades, and its middle grade reaches the
`pass_grade`. A series' prints are graded and ranked one by one, and the series stands where its middle
print does, or the lower of two middle ones. So one strong print can't carry a weak series, but **a
series can hang a print that's below the pass grade.** One that's graded poor, excellent and excellent
hangs whole, and can keep out a single print that's very good.

Entries are considered in rounds: everyone's best, then everyone's second, and so on, and down the
ranking in each round. Frames hang in rows that are spread evenly over their wall, and are never turned.
A series hangs side by side in the order entered. So an entry's size is the width of its frames and the
gaps between them, by the height of its tallest frame.

An entry is never left out as `no_room` while a later one hangs that's at least as wide and at least
as tall. Where there's such a place, the earlier entry gets it. A later entry that's narrower or lower
may still fill a space that an earlier one can't use, so one member's second entry can hang while
another's only print finds no room.

**The search tries a few arrangements and not all,** so it can leave out an entry that a cleverer
arrangement would fit. On walls of 1000 × 1000 and 2300 × 1000, for example, it leaves out the last of
500 × 700, 1050 × 500, 700 × 500 and 500 × 700, though all four would hang with the third on the small
wall. Nor does it ever put two small frames one above the other beside a tall one, so one tall frame
can halve what a wall holds.

## Withdrawing a print

Once grading opens, `POST /shows/:show/prints/:number/withdraw` withdraws the whole entry that has
that print, for good. Its maker may do it, and so may the organizer, who isn't told whose it is. Any
other member gets the same 404 as for an unknown number, and a second withdrawal gets 409
`already_withdrawn`. No number changes, and the plan lists the entry in `left_out`, unsigned. This is
the only exception to entries and plans being final.

During grading, its prints leave every selection, and are never dealt, counted in the progress or
ranked. The entry doesn't use up its maker's turn. While the show is `counting`, a withdrawal is refused.

After closing, the ranking and the other frames stay as they are. If the entry hung, its place is the
smallest rectangle around its frames, and is offered to the reserves, which are the `no_room` entries.
- They're tried in the order in which they were considered at closing. Each is called up if it fits
  in one row, a gap to the right of those already called up. One that doesn't stays a reserve.
- The row is centered on the place, with every frame on its center line, and positions rounded down.
- The row may be larger than the place, if it stays on the wall and keeps the gap from the rectangle
  around each other entry. For that it slides sideways as little as needed, but has to reach the
  place's center.
- The row never moves up or down, so **withdrawals can leave a wall bare though a reserve would fit it.**

Those called up hang under their makers' names and titles, where the withdrawn entry was in the
wall's list, and can be withdrawn in turn. The plan's `changes` tells the hanging crew what's new. It
has an item for each withdrawal since closing, oldest first, with each entry as its prints' numbers:
`{"withdrawn":[7],"called_up":[[12],[3,9]]}`.

### Looking first

After closing, `GET /shows/:show/prints/:number/withdrawal-preview` returns the plan as it would be if
that print's entry were withdrawn now. The last of its `changes` is for that withdrawal. It changes
nothing, and each preview starts from the real plan. It's for the same people as a withdrawal, and has
the same refusals, except that it also gets 409 `wrong_phase` during grading.

A reserve that would be called up has its numbers and positions, but its `maker` and `title` are empty
unless it's the caller's own. It's still left out, and may never hang.

## Accounts and passwords

**Admit one account for each person, and check its id with that person.** Names can look alike: "Ann
Lee" with a Cyrillic A is another name. `/join` and `/login` show people their `id`. Someone who has
two accounts can be dealt their own prints, and gets two turns in each round.

**An account's name is never freed or changed,** and the plan signs work with it. Accounts aren't
deleted, so a stranger who joins under a member's name keeps it, even if they're never admitted.

**A dismissed member needs the organizer to withdraw their work.** They lose access, but their entries
and grades still count, and their work can hang under their name. Ask them for its numbers, since you
aren't told those until it hangs.

### If a member forgets their password

They keep their account. Get a code from `POST /members/:id/reset`, and hand it to them in person. They
send it to `POST /reset` with a new password, which ends the old one and all of their sessions. Until
then, the old one still works.

A code works once, for 24 hours, and a newer one for that account ends it. So does dismissing the
account, even if it's already dismissed, and admitting it again doesn't bring the code back. A code that
isn't live gets 401 `bad_code`. One that's issued after a dismissal works, but a reset admits nobody.

A reset that changes the password gets 200. If it can't start a session just then, as when someone's
guesses have used up the limit on logins, the reply has no `token`, and the member logs in later.

### If the organizer's password is lost or leaks

**Keep your password safe,** since whoever learns it can get a code for any member. An organizer gets
no reset code, even from another organizer, and a new `ORGANIZER_PASSWORD` does nothing by itself. To
change yours, stop the server and start it once like this:

    ORGANIZER_RESET=true ORGANIZER_NAME=olga ORGANIZER_PASSWORD='another long one' tmp/main

You keep your account, with its entries and grades. Its sessions end, and so does every account's
unused code. If the name isn't an organizer's, `/join` would refuse the password, or `ORGANIZER_RESET`
isn't exactly `true` or `false`, the server says why and exits, and no account or code changes.

**Then unset `ORGANIZER_RESET`,** or every start will do that again. It doesn't undo what an intruder
has done, so give a new code to any member whose password has stopped working.

Starting the server with a new `ORGANIZER_NAME` and no reset makes another organizer, but that's a
second account. It can be dealt the first one's prints, and doesn't have its entries or grades.

## What can give away a maker or a grade

No reply names a grader, or the maker of someone else's work that has never hung. People can still
work some of that out, and the organizer can find out more.

- **The ranking's counts can give away a grade in a very small club.** The ranking has each print's
  median, and how many grades were above and below it. If only two members could have graded a print,
  each can often tell what the other gave it.
- **Those counts can give away a maker too,** since nobody grades their own. If everyone but Ann grades
  all that they can, her prints have a `total` one higher than the rest, even those that are left out.
- **The dealing can give away a maker.** If Ann is the first to draw and goes through all the others'
  prints, the next member's selection includes hers. If `selection_size` is no more than the number of
  her prints, it has nothing else. The organizer chooses that size before grading opens, and can still
  change `min_grades`, which affects what's dealt first.
- **The plan can hint at who made work that found no room.** If a print is passed over while one of the
  same size hangs that ranks lower, it must have been in a later round. So its maker has an entry that
  ranks higher still, and if just one member does, that gives them away.
- **Calling up reserves gives the same hint, and so does a preview,** since both show which reserves are
  passed over. The organizer can preview every number, and members don't see that they have.
- **The maker of withdrawn work that once hung is already known.** Their name leaves the plan, but
  members have seen it beside those numbers.
- **The organizer could unmask reserves by calling them up,** since each then hangs under its maker's
  name. Every member would see that in `changes`.
- **The organizer could use a member's reset code,** and so see their entries and grades, and act as
  them. The member would notice, since their password would stop working.

## What's checked

### Proved
Of every route:
- None deals a member a print that their account entered, or saves their grade for one.
- Only its maker changes an entry, and only until grading opens. Only its giver changes a grade, and
  only until closing. Numbers and rankings never change, and a show never goes back a phase.
- Only its maker or the organizer withdraws a numbered entry, in `grading` or `closed`, and that's
  never undone. Its prints aren't dealt or graded afterward. A saved plan changes only along with a
  new withdrawal in its show.
- None changes a show's `selection_size` once grading has opened.
- A password only changes by using up that account's reset code, which is at most 24 hours old.
  Issuing or using a code changes nothing in any show.

Of passwords:
- Once `/reset` knows that it has saved the new password, it doesn't fail, whatever its login does.
- The only other way that one changes is the organizer's reset, which no route can reach. That sets
  just one account's password, leaves no reset code, and changes nothing in any show.

Of the step in a closing that ends the grading:
- It goes ahead while an entry that isn't withdrawn is too large for every wall only if it's told to
  allow that. Nothing else stops it if it's forced. How an entry is measured is only tested.

Of the dealing:
- A selection never passes over a print that the member could be dealt for one that comes later in
  NOTES.md's order of dealing. That goes by the counts of how often each was dealt and graded. Those
  counts, the size of a selection and the lot are only tested.

Of the grades:
- Every grade that's saved for a print is counted for it, and no other is.
- From those counts, the median and the counts above and below it are right. A better median always
  ranks higher, and raising a grade never lowers a print's standing.

Of the plan that's made at closing, from a show's settings, entries and counts of grades:
- The ranking has each print with enough grades once, at its own standing, from best to worst. A
  complete tie goes to the lower number.
- An entry qualifies exactly when each of its prints has enough grades, and more than half of its
  prints have a median that reaches the pass grade. A series ranks where its middle print does.
- Each entry that qualifies is queued once: everyone's best, then everyone's second, and so on, and
  down the ranking in each round. The walls are filled from that queue.
- An entry that has been chosen is never dropped for a later one. None in the queue is left out while
  a later one hangs that's at least as wide and at least as tall, or while a wall that it fits is bare.
- Each entry either hangs or is left out, once, and one that's left out has the right reason. But
  `no_room` only means that it qualified and the search found no place, and not that there was none.
- Frames stay on their wall and at least the gap apart. An entry hangs on one wall with all of its
  frames, in order and at their own sizes, under its own numbers, title and maker.

Of a withdrawal from that plan, and so of any number of them:
- Every other entry that hangs stays exactly where it is. Whatever is new on a wall is a whole
  reserve, at its own sizes and under its own numbers, title and maker.
- Frames stay on their wall and at least the gap apart.
- Each entry still either hangs or is left out, once. What's withdrawn is listed as that, and never
  hangs again.
- No reserve is left out while an entry hangs that was considered after it at closing, and is at least
  as wide and at least as tall.
- The search for a row's position finds one whenever the rules under "Withdrawing a print" allow one,
  and slides the row as little as it can. Those rules can leave a wall bare though a reserve fits it.

Of a preview:
- It's given exactly when the show is closed, the entry isn't withdrawn, and its maker or the organizer
  asks. The compiler checks that its route saves nothing.
- Whoever saw it may withdraw that number next. If anyone does, the saved plan is the one that was
  shown, but for makers and titles. So the walls have just those prints, in just those positions.
- It shows a maker or a title only where the real plan does, or where the maker shown is the caller.

Of secrecy:
- A member's list of entries has just their own, and their selection has just their own grades, for
  all the prints that they were dealt but those withdrawn during grading.
- A member, other than the organizer, who tries to withdraw someone else's print, or to preview that,
  gets the same refusal as for an unknown number.
- Which grade someone gave makes no difference to anyone's list of entries, or to the progress. An
  entry's maker and title make none to the progress, or to a selection once it's been dealt. That
  includes their refusals.
- Asking for the plan gets just what was saved, and only once the show has closed. That the saved plan
  names no grader, and no maker of left-out work, is only tested.
- If two graders swap their grades for a print, the counts that the plan is made from stay the same.

### Where the proofs stop
- They say nothing of a call that panics. They trust the library to store the data, and to keep members'
  names unique.
- It's only tested that each route acts for the real caller, and on the grade, sizes, reset code or
  password that they really sent.
- They cover working out a plan, but not fetching what it's made from, or saving and sending it at
  closing. So it's only tested that a closing gets the entries that weren't withdrawn, each with its own
  numbers, counts and maker. The same goes for a later withdrawal getting those entries again, with the
  saved plan and the right numbers to take down.
- A withdrawal that called up nobody would meet the proofs. It's only tested that the reserves which fit
  its place are called up, that they hang where the search says, and that the other entries that are
  left out keep their reasons.
- The proofs of secrecy cover reading one's entries, one's selection, the progress and the plan, and
  being refused a withdrawal or a preview. They don't cover other routes, timing, the `numbers` on a
  member's own entries, or which prints are dealt. They don't stop anyone from reasoning about a
  selection or a plan: see the warnings above.
- After a preview, "next" means that nothing is saved in between, not even a new account.
- "Best to worst" uses the code's own comparison. How the shares settle a tie is only tested.

### Checked at run time
That only the organizer changes a show's settings or phase, or issues a reset code, that a dismissal
leaves that account no code, that `ORGANIZER_RESET` is used on an organizer, and that no two prints in
a plan share a number. The proofs of the plan rely on the last check.

### Only tested
- That no route tells a maker or a grade before closing, or after it who gave which grade or who
  made work that has never hung. These tests compare every route's replies in two worlds. The secret
  maker never draws a selection in them, so they leave out what the dealing gives away.
- How well the search packs the walls, that a place goes to the earlier entry instead of staying
  empty, and the even spacing. The whole plan is compared with a plain version, on 2,000 drawn shows
  with mixed frames and walls, and through the server. That version follows the same search.
- The rest of a withdrawal: the progress, that it holds up no draw, exactly which reserves are called
  up and where, and `changes`. The plan is compared with a plain version after 15 withdrawals from
  each of 400 drawn shows, and through the server. A script withdraws from a show that the last build
  without withdrawals closed.
- The rest of a preview: which refusal it gets, and that what already hangs and the caller's own
  reserves stay signed in the reply. It's compared with the plain version through the server.
- The rest of a reset: that a live code works and a newer one ends it, which passwords are refused,
  that the old password and sessions end, that the account keeps its role and its work, and that no
  organizer gets a code. That a code can't be guessed rests on the library's random tokens.
- That `ORGANIZER_RESET` is read rightly, which names and passwords it refuses, and that the old
  password and sessions end. Drawn runs mix it with codes, resets, dismissals and ordinary restarts.
- That closing goes by the `force` and `allow_too_large` that were sent, the count and the order of its
  refusals, and that no other route ends grading. That a setting changes only when it's sent. Drawn
  runs try these with mixed walls, entries and settings.
- That no print goes short if the club gives enough grades in all. The graders in that test have no
  prints of their own. One more test has 30 members who all do.
- Who may call each route, that a refused write changes nothing, the numbering, the limits, races,
  and surviving crashes.
