# Race Car Part Life

Racing parts are retired after a set distance, but a bearing may move between hubs that themselves move
between cars. This HTTP service keeps count, in Postgres, by passing every lap down through a car's
nested assemblies.

Mechanics record fittings, removals and inspections, and the pit wall logs runs. Before a race, the
service says which buried parts won't last, which are cracked or due for inspection, and which spares
to swap in.

## Planning a first race
You need Stet, Postgres 14 or later, curl and openssl. Paste this into a shell in the project's folder.
It builds the server, which can take a few minutes, starts it with a development database, and waits
until it's up. Then it puts a bearing in a hub on a car, logs one race, and asks about the next.

    stet build
    export ADMIN_TOKEN=$(openssl rand -hex 16)
    kit/bin/with-database tmp/main &
    curl -fs -o /dev/null --retry 60 --retry-delay 1 --retry-connrefused 127.0.0.1:8080/healthz

    api() { route=$1; shift; curl -sS "127.0.0.1:8080$route" -H "Authorization: Bearer $ADMIN_TOKEN" "$@"; echo; }

    api /cars --json '{"name": "red"}'
    api /parts --json '{"serial": "H-1", "kind": "hub", "life_metres": 8000000}'
    api /parts --json '{"serial": "B-1", "kind": "bearing", "life_metres": 500000}'
    api /parts --json '{"serial": "B-2", "kind": "bearing", "life_metres": 500000}'
    api /fittings --json '{"part": "B-1", "into": {"part": "H-1"}, "fitted_at": "2026-07-04T08:00:00Z"}'
    api /fittings --json '{"part": "H-1", "into": {"car": "red"}, "fitted_at": "2026-07-04T09:00:00Z"}'
    api /cars/red/runs --json '{"started_at": "2026-07-05T14:00:00Z", "ended_at": "2026-07-05T15:30:00Z",
      "laps": 52, "lap_metres": 5891, "curb_strikes": 7}'
    api '/race-plan?car=red&laps=44&lap_metres=7004'

The last reply is the plan. It says that B-1, within H-1, has 193,668 metres left for a race of
308,176, and to fit B-2 in its place. Stop the server with `kill $!`. The development database keeps
these records, so a second try is refused where it repeats them.

The server listens on 127.0.0.1:8080, unless you set HOST or PORT. For real use, build it with
`stet release`, set DATABASE_URL, and set HOSTS to the names that it answers to. Several copies can
share a database. Read "Looking after a server" before you upgrade one or restore a backup.

## The routes and their rules
Each of these routes needs a bearer token. Anyone on the team may read everything but the accounts, and
a `chief` may also do all that a `mechanic` and the `pit_wall` may. ADMIN_TOKEN is the token of account
1, which is a chief's. A request to replace or end it gets 409 `admin_account`.

A field with a `?` may be left out. A refusal is JSON with an `error`.

| Route | Who | What it does |
|-|-|-|
| `POST /accounts` | chief | Adds a person: `name`, `role` |
| `GET /accounts` | chief | Lists every account in pages, lowest id first: `id`, `name`, `role`, `has_token`, `token_issued_by` |
| `POST /accounts/:id/token` | chief | Gives them a bearer token, and ends their last one |
| `DELETE /accounts/:id/token` | chief | Ends their token, if they have one, and issues none |
| `POST /cars` | chief | Adds a car: `name` |
| `POST /parts` | chief | Adds a part: `serial`, `kind`, `life_metres`, and the limits `inspect_every_metres?` and `inspect_after_strikes?` |
| `PATCH /parts/:serial` | chief | Changes `kind?`, `life_metres?` or a limit. A life of 0 scraps it, and null removes a limit |
| `POST /fittings` | mechanic | Fits a `part` `into` a car or a part: `fitted_at?`, `removed_at?` |
| `POST /removals` | mechanic | Takes a `part` off, with all that's inside it: `removed_at?` |
| `POST /cars/:name/runs` | pit_wall | Logs one lap or several: `started_at`, `ended_at`, `laps`, `lap_metres`, `curb_strikes?` |
| `POST /inspections` | mechanic | Records that a `part` had the `result` `pass` or `fail`: `inspected_at?`, `with_contents?` |
| `DELETE /fittings/:id` | mechanic | Erases a fitting that was a mistake |
| `DELETE /runs/:id` | pit_wall | Erases a run that was a mistake |
| `DELETE /inspections/:id` | mechanic | Erases an inspection that was a mistake |
| `GET /cars/:name` | | Shows every part on the car, beginning with the one that will run out first |
| `GET /parts/:serial` | | Shows a part's place, distance, laps and curb strikes, and those of its contents |
| `GET /parts/:serial/inspections` | | Lists those that cover the part, in pages, earliest first and then by id |
| `GET /race-plan?car=&laps=&lap_metres=` | | Gives the plan for a race. Repeat `car`, so that two cars aren't promised one spare. Add `prefer=` for each spare to use up first |
| `GET /cars`, `/parts?kind=`, `/parts/:serial/fittings`, `/cars/:name/runs` | | Lists them in pages. Pass a page's `next` as `after` |

A part's state is worked out from the records each time it's asked for, so they may be typed in late.
Any order will do, apart from the two exceptions that come next.

### Fittings and removals
A removal ends the part's open fitting, so it has to be recorded after that fitting, and before the
next one. Order also matters when two parts trade places as inner and outer: the removal comes first.

A time may be up to a minute ahead of the clock, and reports and plans take the record as done. So a
record that gives no time isn't always dated now:

- A fitting with no `fitted_at` is dated at the later of now and that part's latest recorded removal.
- A removal with no time is dated at the later of now and one millisecond after the start of the
  fitting that it ends.

They're listed with those times, and runs are credited by them. **A fitting can still get 409
`inside_itself` until a removal that's dated ahead has passed,** as when a part goes into one that has
just been taken out of it.

### Runs
**A run is accepted even if nothing was on the car,** and then wears no part. So check its date.

A run that overlaps another of the same car is refused, so one that's sent twice counts once. **If it's
sent again with other times that don't overlap, as in the wrong time zone, it counts again.**

### Inspections
An inspection covers the part that it names. A pass `with_contents` also covers whatever was inside
that part at that moment, at any depth. A failure can't have contents. A report shows these beside a
part's `metres`:

- `metres_since_inspection` and `strikes_since_inspection` are summed over its runs that ended after
  the latest pass that covers it, or over all its runs if none does.
- `quarantined` is true from a failure until a strictly later pass that names that very part. Its
  fittings and runs are still accepted.

A pass with no time is dated now, and one that gives a time may be up to a minute ahead of the clock.
So a failure with no time is dated at the later of now and the latest recorded pass that names that
very part, which quarantines the part at once. **A failure whose given time is before a pass of that
part quarantines nothing, even if that pass is ahead of the clock.** So leave the time out of a failure
that has just been found.

`inspect_every_metres` is 1 to 1,000,000,000, and `inspect_after_strikes` is 1 to 1,000,000. Each is
shown only if it's set.

### Plans
A plan has every unfit part on the cars as `expiring`, the `swaps`, and the parts that are still
`unresolved` after them. **A car is only fit to race if none of its parts is unresolved.** Each of
those parts has its `reasons`, in this order. `must_replace` is false if a routine inspection would
clear them all.

| Reason | The part | `must_replace` |
|-|-|-|
| `life` | won't last the race | Yes |
| `quarantine` | is quarantined | Yes |
| `metres` | would go past its `inspect_every_metres` by the finish | If the race alone is longer |
| `strikes` | has reached its `inspect_after_strikes` | No |

The best plan leaves the fewest `must_replace` parts unresolved, and then has the fewest unresolved,
the fewest swaps and the fewest parts replaced. `is_fewest` is true if no better plan exists. It's false
if there were too many to try them all, and **the plan may then leave more unresolved, or use more
swaps, than it has to.** `metres_left`, `spare_metres_left`, the order of the parts and the choice among
usable spares that you haven't named go by life alone.

To use up a spare first, name its outermost part, as in `&prefer=B-2&prefer=H-7`. Each swap, in the
order listed, gets the first-named spare that fits and that no earlier swap got. If there's none, it
gets the one with the most life left. That changes only which spares go on, and reserves nothing.
**A named spare is still passed over if anything in it is unfit.** `not_used` has the named serials
that are no swap's `fit`, in the order named, and gives no reason. One that's repeated counts at its
first place. An unknown one gets 404, and an empty or malformed one 400.

A plan's query may name only `car`, `laps`, `lap_metres` and `prefer`, in lower case, after
percent-decoding. Any other name gets 400 `unknown_name`, with the first such name as `field`, unless
another fault gets its 400 first. Other routes ignore a name in the query that they don't know.

### Retries
A write that's sent again with the same `Idempotency-Key` header is done once, however late it comes.
The repeat gets the first reply, even if its record has been erased. Under a used key, a request with
another method, path, query or body gets 409 `key_reused`. So never use a key for a second write, even
in another season. A key belongs to one account, needs a working token, and isn't used up by a refusal.

**`POST /accounts/:id/token` ignores the key.** A repeat issues another token, and ends the first.

## What's proved, and what's only tested
### Proved
The proofs take the parts, fittings, runs and inspections as they've been read from the database.
Reading the request and the records, saving, and writing the reply are only tested. The proofs also
don't rule out a request that fails.

These are proved of parts:
- A part's distance, laps and curb strikes are exactly the sums over the runs during which it was on
  the car, at any depth. A run counts in full if the part was there for any of it, and no inspection
  gives life back (src/history.stet, src/logbook.stet).
- Its metres and strikes since inspection, and whether it's quarantined, are exactly as "Inspections"
  says (src/ledger.stet, src/workshop.stet).
- A failure that gives no time is dated as "Inspections" says, and a failure at that time quarantines
  the part (src/ledger.stet). Saving that time is only tested.
- A part's `reasons` are exactly those that apply in the table under "Plans", in that order.
  `must_replace` is true exactly if it would still be unfit with no metres or strikes since inspection
  (src/unfit.stet).
- A car or an assembly holds exactly the parts that are in it now, nested as they were fitted, each
  with its own life, limits and wear. Spares are chosen from exactly those of the parts read that are
  fitted to nothing (src/workshop.stet).
- Listing an assembly's parts leaves none out, and sorting them puts the one that will run out first
  at the top (src/assembly.stet).
- The check on a new fitting objects exactly when it would put a part inside itself at some moment
  (src/history.stet).

These are proved of a plan, given that the database lets no part be in two places or inside itself
(src/race_check.stet):
- `expiring` has exactly those of the cars' parts that are unfit.
- `unresolved` has exactly those of them that no swap takes off, each with the car that it's on. So
  once the swaps are made, nothing on a car with no unresolved part is unfit.
- Each swap removes something that's on the car that it names, which is one of those asked about. No
  swap is repeated, or lies inside another.
- Each spare is fitted to nothing, is proposed once, and contains no unfit part, at any depth.
- Each spare has the same kinds in the same nesting as what it replaces, so a swap leaves a car with
  as many of each kind as it had (src/build.stet).

**It's only tested that a plan has the fewest swaps, or proposes any at all.**

These are proved of spares that are named by `prefer` (src/plan.stet):
- Naming them doesn't change which parts come off or in what order, `expiring`, `unresolved` or
  `is_fewest`.
- A swap gets the first-named spare that's found to match, holds nothing unfit, and went to no earlier
  swap, if there is one. Finding every matching spare is only tested.
- `not_used` has exactly the named serials that are no swap's `fit`.

It's only tested that the serials are taken in the request's order, with a repeat at its first place.
So is the order of `not_used`.

### Checked by the database on every write, from any route or program
- No part is in two places at once.
- No part is inside itself, at any moment. The recursive functions and queries rely on this to end,
  and aren't proved to. Fittings that were saved before this check was added had only the handler's.
- No two runs of a car overlap.
- No failure has contents.
- Account 1 has no issued token.

### Only tested
These are tested, and aren't proved except where it says so.

- Every record that matters is read, including a part's latest pass and failure. A run or a race is its
  laps times `lap_metres`.
- Replies show what was worked out, with each part listed once, under the right `car` and `within`, and
  with all its inspections. Of these, only the place of a swap and the car of an unresolved part are
  proved. On drawn histories, with erasures and changes of life, kind and limits, the reports, lists and
  plans are compared with a model that looks at each minute in turn, and a plan is then carried out
  (src/model.tests).
- A plan proposes swaps where it can, and is the best when `is_fewest` says so. The spares that can go
  furthest are used after any that are named. A plan that left every unfit part unresolved would meet
  the proofs. Small searches, finished or cut short, are compared with trying every set of swaps.
- The search finishes on the cases that "Limits of size" lists, though not on every case.
- A plan that's cut short still leaves no spare unused that would save a part. Nor does it leave more
  `must_replace` parts than it would with the same spares, if nothing on the cars were due.
- The search asks for no more spares than there are. This is also checked on every call.
- The only tokens that work are the present ADMIN_TOKEN and those of the accounts listed with
  `has_token`, and the list names their issuers. Drawn sequences of giving and ending tokens, and
  changing ADMIN_TOKEN, are compared with a model (src/accounts.tests).
- Each person may do only their job, and no write begins with a token that has been ended or replaced.
  Tests also have people write at the same time, and retry after a failure.
- A repeat under a key gets the first reply and changes nothing. Each write that honours a key is
  repeated up to a century later, across restarts, and three times at once (src/retries.tests).
- A plan refuses a name that it doesn't know (src/races.tests).
- With no times given, a fitted part can be removed, a loose one isn't refused as already fitted, and
  each gets the time that "Fittings and removals" says. That's tried after drawn histories
  (src/fittings.tests).

## Limits of size
**A season is well within them.** test/season.py runs one through the built server. At ten times that
size, with 18,000 parts, 30,000 fittings, 40,000 runs and 25,000 inspections, a plan for two cars took
about half a second, with no `prefer` or with 1,800. A request has room for 32 KB of `prefer`, and a
longer one gets 414.

**The search stops after a fixed effort,** and its plan then has `is_fewest` false. It finishes for all
of 500 drawn pairs of cars with 290 parts each and 49 to replace, alone or with 49, 150 or 300 more due
for inspection. It does for the plans in test/season.py too, which have over 400 unfit. But 5 of 5,000
drawn pairs were cut short with 300 due, and a pair of 5,000-part cars often is.

**Scrap the parts that you retire.** A plan reads the history of every other loose part of a kind that's
on the cars, and begins to fail at about 800,000 of their fittings. slow/archive.py, which is run by
hand, checks that 130,000 scrapped or obsolete parts don't hold it up, and nor do their inspections.
A plan also reads every pass with contents of each assembly that its parts have been in. It took half
a second with a million of those, and failed with two million.

**Reads fail from about 800,000 runs of one car.** That's its plan and its parts' reports, and scrapping
parts doesn't help. Reads also slow down when nested assemblies are each refitted hundreds of times.
With 1,000 parts in three that were fitted 100, 300 and 1,000 times, a plan took 3.5 seconds. With 300,
1,000 and 3,000 it took 30, and the car's report got 504.

## Looking after a server
### Upgrading
**Stop any copy that has no `POST /inspections` before you upgrade,** since it would call a quarantined
part fit to race. It won't start again on the upgraded database.

**An upgrade from a build whose keys lasted only a day forgets all its keys,** even those of the last
day. So a write that the older build saved is done again if it's retried. Let every tablet finish its
retries before that upgrade, and stop all the older copies, since old and new don't know each other's
keys.

### Restoring a backup
**Restoring a backup brings back the tokens that were ended since it was made,** including those that
were replaced, so they must be ended again.

### When a chief leaves
Ending their token ends that one alone. They may also have added accounts, kept a copy of any token
that they handed out, and used another chief's to issue more in that chief's name. So:

1. If they may have known ADMIN_TOKEN, change it, and restart every copy of the service. Use
   ADMIN_TOKEN for the steps below.
2. Read every page of `GET /accounts`. End their token by `DELETE /accounts/:id/token`, and those of
   the other chiefs, so that nobody else can issue one.
3. List the accounts again, since a write that had already begun may have finished. Repeat step 2
   until no chief has `has_token` true.
4. End the token of each account that doesn't belong to someone who's still on the team.
5. Replace each token that they may have a copy of, by `POST /accounts/:id/token`. That's any whose
   `token_issued_by` is their account, is null, or is an account whose token they may ever have had,
   including 1 if they knew ADMIN_TOKEN. If in doubt, replace it. A token works until it's replaced,
   so the crew can change over one at a time.
6. Give the remaining chiefs new tokens.
