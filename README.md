# Darkroom Members' Show

An HTTP service where a darkroom's members grade each other's unsigned prints in words, and the best
by middle grade are fitted onto the gallery's limited walls.

## Running it

    stet build
    ORGANIZER_NAME=olga ORGANIZER_PASSWORD='a long password' tmp/main

It listens on 127.0.0.1:8080 (`HOST`, `PORT`) and keeps its data in data/ (`DATA`). The first start
creates the organizer's account. This runs a very small show:

```sh
call() { curl -s -X "$2" "127.0.0.1:8080$3" ${1:+-H "Authorization: Bearer $1"} ${4:+--json "$4"}; }
field() { sed "s/.*\"$1\":\"\([^\"]*\)\".*/\1/"; }

olga=$(call '' POST /login '{"name":"olga","password":"a long password"}' | field token)
joined=$(call '' POST /join '{"name":"Ann Lee","password":"another long one"}')
ann=$(echo "$joined" | field token)
call $olga PUT /members/$(echo "$joined" | field id)

show=/shows/$(call $olga POST /shows '{"title":"Spring","min_grades":1,
  "walls":[{"name":"North","width_mm":3000,"height_mm":1000}]}' | field id)
call $ann POST $show/entries '{"title":"Fog","frames":[{"width_mm":400,"height_mm":500}]}'

call $olga POST $show/open-grading
call $olga POST $show/selection
call $olga PUT $show/selection/1 '{"grade":"very_good"}'
call $olga POST $show/close
```

The last call returns the plan. A position is measured from the wall's top left corner to the frame's.

```json
{"walls":[{"wall":{"name":"North","width_mm":3000,"height_mm":1000},
  "entries":[{"maker":"Ann Lee","title":"Fog","prints":[{"number":1,
    "position":{"left_mm":1300,"top_mm":250,"width_mm":400,"height_mm":500}}]}]}],
 "ranking":[{"rank":1,"number":1,"standing":{"median":"very_good","above":0,"below":0,"total":1}}],
 "left_out":[]}
```

Each of `left_out` has its prints' `numbers` and a `reason`: `too_few_grades`, `below_pass_grade` or
`no_room`.

**In a very small club, the published counts can give away a member's grade.** The ranking has each
print's median, and how many grades were above and below it. If only two members could have
graded a print, for example, each can often tell from those what the other gave it.

## Who gets the room

Entries are considered in rounds: everyone's best, then everyone's second, and so on, and down the
ranking in each round. An entry's size is the width of its frames side by side, with the gaps between
them, by the height of its tallest frame.

An entry is never left out as `no_room` while a later one hangs that's at least as wide and at least
as tall. Where there's such a place, the earlier entry gets it. That holds for single prints and
series, within a round and between rounds. A later entry that's narrower or lower may still fill a
space that an earlier one can't use.

The search tries a few arrangements and not all, so it can leave out an entry that a cleverer
arrangement would fit.

## Routes

| Route | Who | What it does |
|-|-|-|
| `POST /join`, `/login` | anyone | Take a `name` and a `password`, and return a `token` |
| `POST /logout` | any account | Ends the session |
| `GET /accounts` | organizer | Lists the accounts |
| `PUT`, `DELETE /members/:id` | organizer | Admits or dismisses an account |
| `POST /shows`, `PUT /shows/:show` | organizer | Creates a show, or replaces its settings |
| `GET /shows`, `/shows/:show` | member | The shows, with their settings and `phase` |
| `POST /shows/:show/entries` | member | Enters a `title` with 1 to 10 `frames`. Several are a series |
| `GET /shows/:show/entries` | member | Their own entries, and later the `numbers` to label the prints with |
| `DELETE /shows/:show/entries/:id` | member | Withdraws their entry |
| `POST /shows/:show/open-grading` | organizer | Ends the entries, and numbers the prints by lot |
| `POST /shows/:show/selection` | member | Deals them others' prints, and more once those are graded |
| `GET /shows/:show/selection` | member | Their prints to grade, and the grades they gave |
| `PUT /shows/:show/selection/:number` | member | Gives or changes a `grade` |
| `GET /shows/:show/progress` | member | How many prints still need grades |
| `POST /shows/:show/close` | organizer | Makes the plan. While prints need grades, it takes `?force=true` |
| `GET /shows/:show/plan` | member | The plan, once the show has closed |

The grades are `poor`, `fair`, `good`, `very_good`, `excellent` and `outstanding`. A show's settings
are its `title` and 1 to 50 `walls`, and optionally `gap_mm` between frames (50), `selection_size`
(12), `min_grades` for each print (3) and `pass_grade` (fair). The two lists of accounts and shows
come in pages: pass `next` as `?from=`. A refusal is `{"error":…,"message":…}`. NOTES.md has the
finer rules.

## What's checked

Proved:
- No route deals a member a print that their account entered, or saves their grade for one.
- Only its maker changes an entry, and only until grading opens. Only its giver changes a grade, and
  only until closing. Numbers and plans never change, and a show never goes back a phase.
- From a print's counts of grades, the median and the counts above and below it are right. A better
  median always ranks higher, and raising a grade never lowers a print's standing.
- Among the entries that qualify, every member's best is queued before anyone's second, and those
  best entries are queued in order of rank.
- No entry in that queue is left off the walls while a later one hangs that's at least as wide and at
  least as tall.
- The positions for a wall keep its frames on that wall and at least the gap apart, and each entry
  there has all of its frames, in order and at their own sizes.

Checked at run time: that only the organizer changes a show, and that the space which the search
chose for an entry is large enough for it. The last proof relies on that check.

Only tested: that makers and grades stay secret, who may call each route, the dealing, counting the
grades, the details of ties, which entries qualify and where a series ranks, the order of the later
rounds, that the search finds room at all, that a place goes to the earlier entry instead of staying
empty, that none hangs twice, copying the ranks, positions, names and reasons into the plan, and
surviving crashes.
