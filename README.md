# Darkroom Members' Show

A community darkroom has more prints than wall space for its annual show. With this HTTP service,
members enter their work and then grade each other's numbered, unsigned prints in words. The service
ranks the prints by their middle grade, fits the best onto the gallery's walls, and returns a hanging
plan that names the makers of the work that hangs. It stores titles and frame sizes, but no pictures.

## Running a show

Build the server and start it. The first start creates the organizer's account.

    stet build
    ORGANIZER_NAME=olga ORGANIZER_PASSWORD='a long password' tmp/main

It listens on 127.0.0.1:8080 and keeps its data in data/, unless you set `HOST`, `PORT` or `DATA`. The
commands below run a very small show on a new server. Paste them in order into `bash`, in a second
terminal.

**1. Admit the members.** Anyone can make an account, but only those whom the organizer admits take
part. [Admit just one for each person](#accounts-and-passwords). The organizer is a member too, and
sees no more of makers or grades than the others do.

```sh
call() {
  curl -sw '\n' -X "$2" "127.0.0.1:8080$3" ${1:+-H "Authorization: Bearer $1"} ${4:+--json "$4"}
}
field() { sed "s/.*\"$1\":\"\([^\"]*\)\".*/\1/"; }

olga=$(call '' POST /login '{"name":"olga","password":"a long password"}' | field token)
joined=$(call '' POST /join '{"name":"Ann Lee","password":"another long one"}')
ann=$(echo "$joined" | field token)
call $olga PUT /members/$(echo "$joined" | field id)
```

**2. Create the show, and take entries.** A new show is in the phase `entering`. An entry is a single
print or a series, and is refused if it's too large for every wall. Its maker can remove it until
grading opens.

```sh
show=/shows/$(call $olga POST /shows '{"title":"Spring","min_grades":1,
  "walls":[{"name":"North","width_mm":3000,"height_mm":1000}]}' | field id)
call $ann POST $show/entries '{"title":"Fog","frames":[{"width_mm":400,"height_mm":500}]}'
```

**3. Open the grading,** once there's at least one entry. The phase becomes `grading`, the entries are
final, and the prints are numbered by lot. Members look up their own numbers to label their prints.

```sh
call $olga POST $show/open-grading
call $ann GET $show/entries
```

**4. Let everyone grade.** Each member draws a selection of other people's prints, and can draw more
once those are graded. The grades are `poor`, `fair`, `good`, `very_good`, `excellent` and
`outstanding`, and can be changed until closing. The progress says how many prints still need grades.

```sh
call $olga POST $show/selection
call $olga PUT $show/selection/1 '{"grade":"very_good"}'
call $olga GET $show/progress
```

**5. Close the show.** [Check the walls first](#before-you-close), since this can't be undone. The phase
is `counting` while the plan is made, and then `closed`. If a closing is cut off, the show stays in
`counting`, with its grades final, until you close it again.

```sh
call $olga POST $show/close
```

That returns the plan. A position is measured from the wall's top left corner to the frame's.

```json
{"walls":[{"wall":{"name":"North","width_mm":3000,"height_mm":1000},
  "entries":[{"maker":"Ann Lee","title":"Fog","prints":[{"number":1,
    "position":{"left_mm":1300,"top_mm":250,"width_mm":400,"height_mm":500}}]}]}],
 "ranking":[{"rank":1,"number":1,"standing":{"median":"very_good","above":0,"below":0,"total":1}}],
 "left_out":[],"changes":[]}
```

An entry in `left_out` has no maker or title. It has its prints' `numbers`, and a `reason` that is
`too_few_grades`, `below_pass_grade`, `no_room` or `withdrawn`. Before you promise members secrecy, read
[what can give away a maker or a grade](#what-can-give-away-a-maker-or-a-grade).

## Routes

| Route | Who | What it does |
|-|-|-|
| `POST /join`, `/login` | anyone | Take a `name` and a `password`, and return the account's `id` and a `token` |
| `POST /logout` | any account | Ends that session |
| `GET /accounts` | organizer | Lists the accounts |
| `PUT`, `DELETE /members/:id` | organizer | Admits an account, or dismisses it and ends its reset code |
| `POST /members/:id/reset` | organizer | Returns a `code` for another account's forgotten password |
| `POST /reset` | anyone | Takes the `code` and a new `password`, and replies as `/login` does, but may have no `token` |
| `POST /shows`, `PUT /shows/:show` | organizer | Creates a show, or changes the settings that are sent |
| `GET /shows`, `/shows/:show` | member | Return the shows, with their settings and `phase` |
| `POST /shows/:show/entries` | member | Enters a `title` with its `frames`. Several are a series |
| `GET /shows/:show/entries` | member | Lists their own entries, whether each is `withdrawn`, and later its `numbers` |
| `DELETE /shows/:show/entries/:id` | member | Removes their entry, until grading opens |
| `POST /shows/:show/open-grading` | organizer | Ends the entries, and numbers the prints by lot |
| `POST /shows/:show/selection` | member | Deals them others' prints, and more once those are graded |
| `GET /shows/:show/selection` | member | Lists their prints to grade, and the grades they gave |
| `PUT /shows/:show/selection/:number` | member | Gives or changes a `grade` |
| `GET /shows/:show/progress` | member | Says how many prints still need grades |
| `POST /shows/:show/close` | organizer | Ends the grading, and makes the plan |
| `GET /shows/:show/plan` | member | Returns the plan, once the show has closed |
| `POST /shows/:show/prints/:number/withdraw` | its maker, organizer | Withdraws that print's entry, in `grading` or `closed` |
| `GET /shows/:show/prints/:number/withdrawal-preview` | its maker, organizer | Returns the plan as it would be after that withdrawal, in `closed` |

The lists of accounts and shows come in pages of 50, or of a `?limit=` from 1 to 200. Pass a page's
`next` as `?from=` to get the one after it. A refusal is `{"error":…,"message":…}`. NOTES.md has the
finer rules, such as the order of dealing and how ties are settled.

## Settings and limits

| Setting | What it is | Default |
|-|-|-|
| `title` | The show's name | It's required |
| `walls` | 1 to 50 walls, each with a `name`, a `width_mm` and a `height_mm` | They're required |
| `gap_mm` | The least space between two frames, from 0 to 1,000 | 50 |
| `selection_size` | How many prints a member is dealt at a time, from 1 to 1,000 | 12 |
| `min_grades` | How many grades a print needs to be ranked, from 1 to 1,000 | 3 |
| `pass_grade` | The lowest middle grade with which an entry may hang | `fair` |

The settings can change until closing, except that once grading opens, another `selection_size` gets 409
`wrong_phase`. `PUT` always needs the `title` and the `walls`. Each of the others keeps its value if
it's left out, and a null gets 400.

A member may have 20 entries in a show, and a show may have 1,000. An entry has 1 to 10 frames. A size
is 1 to 100,000 mm, and a title or a wall's name has 1 to 80 characters.

### Before you close

**Check the walls,** since they can't be corrected afterward. A change to the walls or the gap is
accepted even if it leaves an entry too large for every wall. Closing is refused in these two cases, in
this order, and then changes nothing. Each option overrides only its own refusal.

- It gets 409 `too_large` while an entry that isn't withdrawn is too large for every wall. The message
  says how many there are, whatever their grades. Correct the settings, or close with
  `?allow_too_large=true`.
- It gets 409 `too_few_grades` while prints still need grades. Wait for them, or close with
  `?force=true`.

**That can't catch every slip.** A wall that's typed too large gets through, and so does one that's
too small if each entry would still fit on some wall by itself.

## Who gets the room

An entry qualifies if each of its prints has `min_grades` grades, and its middle grade reaches the
`pass_grade`. A series' prints are graded and ranked one by one, and the series stands where its middle
print does, or the lower of two middle ones. So one strong print can't carry a weak series, but **a
series can hang a print that's below the pass grade.** One that's graded poor, excellent and excellent
hangs whole, and can keep out a single print that's very good.

Entries are considered in rounds: everyone's best, then everyone's second, and so on, and down the
ranking in each round. Frames hang in rows that are spread evenly over their wall, and are never turned.
A series hangs side by side in the order entered. So an entry's size is the width of its frames and the
gaps between them, by the height of its tallest frame.

An entry is never left out as `no_room` while a later one hangs that's at least as wide and at least
as tall. Where there's such a place, the earlier entry gets it. A later entry that's narrower or lower
may still fill a space that an earlier one can't use, so one member's second entry can hang while
another's only print finds no room.

**The search tries a few arrangements and not all,** so it can leave out an entry that a cleverer
arrangement would fit. On walls of 1000 × 1000 and 2300 × 1000, for example, it leaves out the last of
500 × 700, 1050 × 500, 700 × 500 and 500 × 700, though all four would hang with the third on the small
wall. Nor does it ever put two small frames one above the other beside a tall one, so one tall frame
can halve what a wall holds.

## Withdrawing a print

Once grading opens, `POST /shows/:show/prints/:number/withdraw` withdraws the whole entry that has
that print, for good. Its maker may do it, and so may the organizer, who isn't told whose it is. Any
other member gets the same 404 as for an unknown number, and a second withdrawal gets 409
`already_withdrawn`. No number changes, and the plan lists the entry in `left_out`, unsigned. This is
the only exception to entries and plans being final.

During grading, its prints leave every selection, and are never dealt, counted in the progress or
ranked. The entry doesn't use up its maker's turn. While the show is `counting`, a withdrawal is refused.

After closing, the ranking and the other frames stay as they are. If the entry hung, its place is the
smallest rectangle around its frames, and is offered to the reserves, which are the `no_room` entries.
- They're tried in the order in which they were considered at closing. Each is called up if it fits
  in one row, a gap to the right of those already called up. One that doesn't stays a reserve.
- The row is centered on the place, with every frame on its center line, and positions rounded down.
- The row may be larger than the place, if it stays on the wall and keeps the gap from the rectangle
  around each other entry. For that it slides sideways as little as needed, but has to reach the
  place's center.
- The row never moves up or down, so **withdrawals can leave a wall bare though a reserve would fit it.**

Those called up hang under their makers' names and titles, where the withdrawn entry was in the
wall's list, and can be withdrawn in turn. The plan's `changes` tells the hanging crew what's new. It
has an item for each withdrawal since closing, oldest first, with each entry as its prints' numbers:
`{"withdrawn":[7],"called_up":[[12],[3,9]]}`.

### Looking first

After closing, `GET /shows/:show/prints/:number/withdrawal-preview` returns the plan as it would be if
that print's entry were withdrawn now. The last of its `changes` is for that withdrawal. It changes
nothing, and each preview starts from the real plan. It's for the same people as a withdrawal, and has
the same refusals, except that it also gets 409 `wrong_phase` during grading.

A reserve that would be called up has its numbers and positions, but its `maker` and `title` are empty
unless it's the caller's own. It's still left out, and may never hang.

## Accounts and passwords

**Admit one account for each person, and check its id with that person.** Names can look alike: "Ann
Lee" with a Cyrillic A is another name. `/join` and `/login` show people their `id`. Someone who has
two accounts can be dealt their own prints, and gets two turns in each round.

**An account's name is never freed or changed,** and the plan signs work with it. Accounts aren't
deleted, so a stranger who joins under a member's name keeps it, even if they're never admitted.

**A dismissed member needs the organizer to withdraw their work.** They lose access, but their entries
and grades still count, and their work can hang under their name. Ask them for its numbers, since you
aren't told those until it hangs.

### If a member forgets their password

They keep their account. Get a code from `POST /members/:id/reset`, and hand it to them in person. They
send it to `POST /reset` with a new password, which ends the old one and all of their sessions. Until
then, the old one still works.

A code works once, for 24 hours, and a newer one for that account ends it. So does dismissing the
account, even if it's already dismissed, and admitting it again doesn't bring the code back. A code that
isn't live gets 401 `bad_code`. One that's issued after a dismissal works, but a reset admits nobody.

A reset that changes the password gets 200. If it can't start a session just then, as when someone's
guesses have used up the limit on logins, the reply has no `token`, and the member logs in later.

### If the organizer's password is lost or leaks

**Keep your password safe,** since whoever learns it can get a code for any member. An organizer gets
no reset code, even from another organizer, and a new `ORGANIZER_PASSWORD` does nothing by itself. To
change yours, stop the server and start it once like this:

    ORGANIZER_RESET=true ORGANIZER_NAME=olga ORGANIZER_PASSWORD='another long one' tmp/main

You keep your account, with its entries and grades. Its sessions end, and so does every account's
unused code. If the name isn't an organizer's, `/join` would refuse the password, or `ORGANIZER_RESET`
isn't exactly `true` or `false`, the server says why and exits, and no account or code changes.

**Then unset `ORGANIZER_RESET`,** or every start will do that again. It doesn't undo what an intruder
has done, so give a new code to any member whose password has stopped working.

Starting the server with a new `ORGANIZER_NAME` and no reset makes another organizer, but that's a
second account. It can be dealt the first one's prints, and doesn't have its entries or grades.

## What can give away a maker or a grade

No reply names a grader, or the maker of someone else's work that has never hung. People can still
work some of that out, and the organizer can find out more.

- **The ranking's counts can give away a grade in a very small club.** The ranking has each print's
  median, and how many grades were above and below it. If only two members could have graded a print,
  each can often tell what the other gave it.
- **Those counts can give away a maker too,** since nobody grades their own. If everyone but Ann grades
  all that they can, her prints have a `total` one higher than the rest, even those that are left out.
- **The dealing can give away a maker.** If Ann is the first to draw and goes through all the others'
  prints, the next member's selection includes hers. If `selection_size` is no more than the number of
  her prints, it has nothing else. The organizer chooses that size before grading opens, and can still
  change `min_grades`, which affects what's dealt first.
- **The plan can hint at who made work that found no room.** If a print is passed over while one of the
  same size hangs that ranks lower, it must have been in a later round. So its maker has an entry that
  ranks higher still, and if just one member does, that gives them away.
- **Calling up reserves gives the same hint, and so does a preview,** since both show which reserves are
  passed over. The organizer can preview every number, and members don't see that they have.
- **The maker of withdrawn work that once hung is already known.** Their name leaves the plan, but
  members have seen it beside those numbers.
- **The organizer could unmask reserves by calling them up,** since each then hangs under its maker's
  name. Every member would see that in `changes`.
- **The organizer could use a member's reset code,** and so see their entries and grades, and act as
  them. The member would notice, since their password would stop working.

## What's proved, and what's only tested

`stet prove --thorough` checks the proofs, and `stet test --thorough --scripts` runs the tests.

### Proved

- **Grading.** No route deals a member a print that their account entered, or saves their grade for one.
  A selection never passes over a print for one that's later in the order of dealing. Only its giver
  changes a grade, and only until closing.
- **What's final.** A show never goes back a phase, and numbers and rankings never change. Only its maker
  changes an entry, and entries and `selection_size` are fixed once grading opens. The step that ends
  grading stops for an entry that's too large and isn't withdrawn, unless it's told to allow that.
- **The ranking.** Each print with enough grades is ranked once, by the right median and counts of just
  its own grades. A better median ranks higher, and raising a grade never lowers a print's standing.
- **Who gets the room.** Entries qualify and are queued in rounds as described above. One that's been
  chosen is never dropped for a later one. None in the queue is left out while a later one hangs that's
  at least as wide and as tall, or at closing while a wall that it fits is bare.
- **The plan.** Each entry either hangs or is left out, once, and at closing for the right reason. One
  that hangs is whole and on one wall, under its own numbers, title and maker. Frames stay on their wall,
  at least the gap apart.
- **Withdrawals.** Only its maker or the organizer withdraws an entry, and it's never dealt, graded or
  hung again. Nothing else changes a saved plan. A withdrawal moves no other frame, hangs only whole
  reserves, keeps the gaps and lists each entry once. It leaves out no reserve for a later entry that's
  at least as wide and as tall.
- **Previews.** A preview saves nothing, and is only for those who could withdraw the entry. If that
  withdrawal is the very next thing saved, the plan is the one shown, but for makers and titles. A
  preview signs only the caller's work and what already hangs.
- **Secrecy.** A member's list of entries has just their own, and their selection has just their own
  grades. Who made a print makes no difference to the progress or to a selection that's been dealt, and
  which grade it got makes none to the progress. There's no plan to read before closing. A member who
  isn't the organizer is refused a withdrawal or a preview of another's print as for an unknown number.
- **Passwords.** A password changes only by using up that account's code within 24 hours, or by the
  organizer's reset, which no route can reach and which leaves no code. Neither changes any show. Once
  `/reset` knows that it has saved the password, it doesn't fail.

The proofs say nothing of a call that panics, and they trust the library to store the data and to keep
names unique. Those about secrecy cover only the replies that they name. They don't cover timing, the
`numbers` on a member's own entries, which prints are dealt, or the hints in the section above.

### Checked as the server runs

Every change is checked to see that only the organizer runs a show or issues a reset code, and that a
dismissal leaves that account no code. The server also checks that `ORGANIZER_RESET` is used on an
organizer, and that no two prints in a plan share a number, which the proofs of the plan rely on.

### Only tested

- **The routes.** Tests cover who may call each route, and that it acts for the real caller on what they
  really sent. They also cover the limits, the order of refusals, races and crashes, that a setting
  changes only when it's sent, and that a refused write changes nothing.
- **What feeds the proofs.** It's only tested that a closing or a withdrawal gets the right entries,
  numbers, counts and makers, that a closing saves and sends the plan that it made, and that no other
  route ends grading. So are the lot, the size of a selection and the counts that the dealing goes by.
- **That no print goes short** if the club gives enough grades in all. The graders in that test have no
  prints of their own, and one more test has 30 members who all do.
- **Ties and packing.** How the shares settle a tie, how well the walls are filled and spaced, and which
  reserves are called up and where are compared with a plain version on drawn shows, as are `changes`
  and previews. That version follows the same search, and `no_room` only means that the search found no
  place. A withdrawal that called up nobody would meet the proofs.
- **The rest of secrecy.** Tests compare every route's replies, including the plan, in two worlds that
  differ in a maker or a grade. The secret maker never draws a selection in them, so they leave out what
  the dealing gives away.
- **The rest of a reset.** Tests cover which codes, names and passwords are taken, and that the old
  password and sessions end while the account keeps its role and its work. That a code can't be guessed
  rests on the library's random tokens.
