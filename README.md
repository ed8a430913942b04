# Race Car Part Life

An HTTP service, on Postgres, that passes every lap down through a race car's nested assemblies. It
says which buried part will run out of life first, which are cracked or due for inspection, and which
spares to swap in before a race.

Mechanics record fittings, removals and inspections, and the pit wall logs runs. Either may do so late,
because a part's state is worked out from those records each time it's asked for. Any order will do,
except that a removal has to come after its part's fitting, and before the next one. Order also matters
when two parts trade places as inner and outer: the removal comes first.

A run is accepted even if nothing was on the car, and then wears no part. So check its date.

## Running it
Postgres 14 or later has to be installed. This starts a development database too:

    stet build
    export ADMIN_TOKEN=$(openssl rand -hex 16)
    kit/bin/with-database tmp/main &

It listens on 127.0.0.1:8080, unless you set HOST or PORT. For real use, build with `stet release`,
and set DATABASE_URL and HOSTS (the names that it answers to). Several copies can share a database.
Stop any copy that has no `POST /inspections` before you upgrade, since it would call a quarantined
part fit to race. It won't start again on the upgraded database. "Retries" has another step to take
before an upgrade.

**Restoring a backup brings back the tokens that were ended since it was made,** including those that
were replaced, so they must be ended again.

    api() { path=$1; shift; curl -s "127.0.0.1:8080$path" -H "Authorization: Bearer $ADMIN_TOKEN" "$@"; echo; }

    api /cars --json '{"name": "red"}'
    api /parts --json '{"serial": "H-1", "kind": "hub", "life_metres": 8000000}'
    api /parts --json '{"serial": "B-1", "kind": "bearing", "life_metres": 500000}'
    api /parts --json '{"serial": "B-2", "kind": "bearing", "life_metres": 500000}'
    api /fittings --json '{"part": "B-1", "into": {"part": "H-1"}, "fitted_at": "2026-07-04T08:00:00Z"}'
    api /fittings --json '{"part": "H-1", "into": {"car": "red"}, "fitted_at": "2026-07-04T09:00:00Z"}'
    api /cars/red/runs --json '{"started_at": "2026-07-05T14:00:00Z", "ended_at": "2026-07-05T15:30:00Z",
      "laps": 52, "lap_metres": 5891, "curb_strikes": 7}'
    api '/race-plan?car=red&laps=44&lap_metres=7004'

The plan says that B-1, within H-1, has 193,668 metres left for a race of 308,176, and to fit B-2.

## Routes
Anyone on the team may read everything but the accounts. A `chief` may also do all that a `mechanic`
and the `pit_wall` may. ADMIN_TOKEN is the token of account 1, a chief's, which no route can
replace or end (409, `admin_account`). A field with a `?` may be left out, and a fitting, a removal
or an inspection with no time happens now, except as "Fittings and removals" and "Inspections" say.

| Route | Who | What it does |
|-|-|-|
| `POST /accounts` | chief | Adds a person: `name`, `role` |
| `GET /accounts` | chief | Lists every account in pages, lowest id first: `id`, `name`, `role`, `has_token`, `token_issued_by` |
| `POST /accounts/:id/token` | chief | Gives them a bearer token, and ends their last one |
| `DELETE /accounts/:id/token` | chief | Ends their token, if they have one, and issues none |
| `POST /cars` | chief | Adds a car: `name` |
| `POST /parts` | chief | Adds a part: `serial`, `kind`, `life_metres`, and the limits `inspect_every_metres?` and `inspect_after_strikes?` |
| `PATCH /parts/:serial` | chief | Changes `kind?`, `life_metres?` or a limit. A life of 0 scraps it, and null removes a limit |
| `POST /fittings` | mechanic | Fits a `part` `into` a car or a part: `fitted_at?`, `removed_at?` |
| `POST /removals` | mechanic | Takes a `part` off, with all that's inside it: `removed_at?` |
| `POST /cars/:name/runs` | pit_wall | Logs one lap or several: `started_at`, `ended_at`, `laps`, `lap_metres`, `curb_strikes?` |
| `POST /inspections` | mechanic | Records that a `part` had the `result` `pass` or `fail`: `inspected_at?`, `with_contents?` |
| `DELETE /fittings/:id` | mechanic | Erases a fitting that was a mistake |
| `DELETE /runs/:id` | pit_wall | Erases a run that was a mistake |
| `DELETE /inspections/:id` | mechanic | Erases an inspection that was a mistake |
| `GET /cars/:name` | | Every part on the car, beginning with the one that will run out first |
| `GET /parts/:serial` | | A part's place, distance, laps and curb strikes, and those of its contents |
| `GET /parts/:serial/inspections` | | Those that cover the part, in pages, earliest first and then by id |
| `GET /race-plan?car=&laps=&lap_metres=` | | The plan for a race. Repeat `car`, so that two cars aren't promised one spare. Add `prefer=` for each spare to use up first |
| `GET /cars`, `/parts?kind=`, `/parts/:serial/fittings`, `/cars/:name/runs` | | Lists. Pass a page's `next` as `after` |

A refusal is JSON with an `error`.

## Retries
A write that's sent again with the same `Idempotency-Key` header is done once, however late it comes.
The repeat gets the first reply, even if its record has been erased. Under a used key, a request with
another method, path, query or body gets 409 `key_reused`. So never use a key for a second write, even
in another season. A key belongs to one account, needs a working token, and isn't used up by a refusal.

**`POST /accounts/:id/token` ignores the key.** A repeat issues another token, and ends the first.

**Keys from before the upgrade to lasting keys are forgotten,** even those of the last day, so a write
that an older build saved is done again if it's retried. Let every tablet finish its retries before
you upgrade, and stop all the older copies, since old and new don't know each other's keys.

## Fittings and removals
A time may be up to a minute ahead of the clock, and reports and plans take the record as done. So:

- A fitting with no `fitted_at` is dated at the later of now and that part's latest recorded removal.
- A removal with no time is dated at the later of now and one millisecond after the start of the
  fitting that it ends.

They're listed with those times, and runs are credited by them. **A fitting can still get 409
`inside_itself` until a removal that's dated ahead has passed,** as when a part goes into one that has
just been taken out of it.

## Inspections
An inspection covers the part that it names. A pass `with_contents` also covers whatever was inside
that part at that moment, at any depth. A failure can't have contents. Beside a part's `metres` are:

- `metres_since_inspection` and `strikes_since_inspection`, summed over its runs that ended after the
  latest pass that covers it, or over all its runs if none does.
- `quarantined`, which is true from a failure until a strictly later pass that names that very part.
  Its fittings and runs are still accepted.

A pass may be dated up to a minute ahead of the clock. So a failure with no time is dated at the later
of now and the latest recorded pass that names that very part, which quarantines the part at once.
**A failure whose given time is before a pass of that part quarantines nothing, even if that pass is
ahead of the clock.** So leave the time out of a failure that has just been found.

`inspect_every_metres` is 1 to 1,000,000,000, and `inspect_after_strikes` is 1 to 1,000,000. Each is
shown only if it's set.

## Plans
A plan's query may name only `car`, `laps`, `lap_metres` and `prefer`, in lower case, after
percent-decoding. Any other name gets 400 `unknown_name`, with the first such name as `field`, unless
another fault gets its 400 first. Other routes ignore a name in the query that they don't know.

A plan has every unfit part on the cars as `expiring`, the `swaps`, and the parts that are still
`unresolved` after them. **A car is only fit to race if none of its parts is unresolved.** Each of
those parts has its `reasons`, in this order. `must_replace` is false if a routine inspection would
clear them all.

| Reason | The part | `must_replace` |
|-|-|-|
| `life` | won't last the race | Yes |
| `quarantine` | is quarantined | Yes |
| `metres` | would go past its `inspect_every_metres` by the finish | If the race alone is longer |
| `strikes` | has reached its `inspect_after_strikes` | No |

The best plan leaves the fewest `must_replace` parts unresolved, and then has the fewest unresolved,
the fewest swaps and the fewest parts replaced. `is_fewest` is true if no better plan exists, and false
if there were too many to try them all. `metres_left`, `spare_metres_left`, the order of the parts and
the choice among usable spares that you haven't named go by life alone.

To use up a spare first, name its outermost part, as in `&prefer=B-2&prefer=H-7`. Each swap, in the
order listed, gets the first-named spare that fits and that no earlier swap got. If there's none, it
gets the one with the most life left. That changes only which spares go on, and reserves nothing.
**A named spare is still passed over if anything in it is unfit.** `not_used` has the named serials
that are no swap's `fit`, in the order named, and gives no reason. One that's repeated counts at its
first place. An unknown one gets 404, and an empty or malformed one 400.

## When a chief leaves
Ending their token ends that one alone. They may also have added accounts, kept a copy of any token
that they handed out, and used another chief's to issue more in that chief's name. So:

1. If they may have known ADMIN_TOKEN, change it, and restart every copy of the service. Use
   ADMIN_TOKEN for the steps below.
2. Read every page of `GET /accounts`. End their token by `DELETE /accounts/:id/token`, and those of
   the other chiefs, so that nobody else can issue one.
3. List the accounts again, since a write that had already begun may have finished. Repeat step 2
   until no chief has `has_token` true.
4. End the token of each account that doesn't belong to someone who's still on the team.
5. Replace each token that they may have a copy of, by `POST /accounts/:id/token`. That's any whose
   `token_issued_by` is their account, is null, or is an account whose token they may ever have had,
   including 1 if they knew ADMIN_TOKEN. If in doubt, replace it. A token works until it's replaced,
   so the crew can change over one at a time.
6. Give the remaining chiefs new tokens.

## What's proved, and what's only tested
### Proved
The proofs take the parts, fittings, runs and inspections as they've been read from the database.
Reading the request and the records, saving, and writing the reply are only tested. The proofs also
don't rule out a request that fails.

Of parts:
- A part's distance, laps and curb strikes are exactly the sums over the runs during which it was on
  the car, at any depth. A run counts in full if the part was there for any of it, and no inspection
  gives life back (src/history.stet, src/logbook.stet).
- Its metres and strikes since inspection, and whether it's quarantined, are exactly as "Inspections"
  says (src/ledger.stet, src/workshop.stet).
- A failure that gives no time is dated as "Inspections" says, and a failure at that time quarantines
  the part (src/ledger.stet). That this is the time that's saved is only tested.
- A part's `reasons` are exactly those that apply in the table under "Plans", in that order.
  `must_replace` is true exactly if it would still be unfit with no metres or strikes since inspection
  (src/unfit.stet).
- A car or an assembly holds exactly the parts that are in it now, nested as they were fitted, each
  with its own life, limits and wear. Spares are chosen from exactly those of the parts read that are
  fitted to nothing (src/workshop.stet).
- Listing an assembly's parts leaves none out, and sorting them puts the one that will run out first
  at the top (src/assembly.stet).
- The check on a new fitting objects exactly when it would put a part inside itself at some moment
  (src/history.stet).

Of a plan, given that the database lets no part be in two places or inside itself (src/race_check.stet):
- `expiring` has exactly those of the cars' parts that are unfit.
- `unresolved` has exactly those of them that no swap takes off, each with the car that it's on. So
  once the swaps are made, nothing on a car with no unresolved part is unfit.
- Each swap removes something that's on the car that it names, which is one of those asked about. No
  swap is repeated, or lies inside another.
- Each spare is fitted to nothing, is proposed once, and contains no unfit part, at any depth.
- Each spare has the same kinds in the same nesting as what it replaces, so a swap leaves a car with
  as many of each kind as it had (src/build.stet).

**That a plan has the fewest swaps, or proposes any at all, is only tested.**

Of spares that are named by `prefer` (src/plan.stet):
- Naming them doesn't change which parts come off or in what order, `expiring`, `unresolved` or
  `is_fewest`.
- A swap gets the first-named spare that's found to match, holds nothing unfit, and went to no earlier
  swap, if there is one. That every matching spare is found is only tested.
- `not_used` has exactly the named serials that are no swap's `fit`.

That the serials are taken in the request's order, with a repeat at its first place, is only tested.
So is the order of `not_used`.

### Checked by the database on every write, from any route or program
- No part is in two places at once.
- No part is inside itself, at any moment. The recursive functions and queries rely on this to end,
  and aren't proved to. Fittings that were saved before this check was added had only the handler's.
- No two runs of a car overlap, so a run that's sent twice counts once. If it's sent again with other
  times that don't overlap, as in the wrong time zone, it counts again.
- No failure has contents.
- Account 1 has no issued token.

### Only tested
- That every record that matters is read, including a part's latest pass and failure, and that a run
  or a race is its laps times `lap_metres`.
- That replies show what was worked out, with each part listed once, under the right `car` and
  `within`, and with all its inspections. Of these, only the place of a swap and the car of an
  unresolved part are proved. On drawn histories, with erasures and changes of life, kind and limits,
  the reports, lists and plans are compared with a model that looks at each minute in turn, and a plan
  is then carried out (src/model.tests).
- That a plan proposes any swaps at all, that it's the best when `is_fewest` says so, and that
  the spares that can go furthest are used after any that are named. A plan that left every unfit part
  unresolved would meet the proofs. Small searches, finished or cut short, are compared with trying
  every set of swaps.
- That the search finishes. It does for all of 500 drawn pairs of cars with 290 parts each and 49
  to replace, alone or with 49, 150 or 300 more due for inspection. It does for the plans in
  test/season.py too, which have over 400 unfit. A harder case can still be cut short, as 5 of 5,000
  such pairs were with 300 due. Its plan may then leave more unresolved, or use more swaps, than it
  has to.
- That a plan that's cut short still leaves no spare unused that would save a part. Nor does it leave
  more `must_replace` parts than it would with the same spares, if nothing on the cars were due.
- That the only tokens that work are the present ADMIN_TOKEN and those of the accounts listed with
  `has_token`, and that the list names their issuers. Drawn sequences of giving and ending tokens, and
  changing ADMIN_TOKEN, are compared with a model (src/accounts.tests).
- Who may do what, that no write begins with a token that has been ended or replaced, people writing
  at the same time, and retries after a failure.
- That a repeat under a key gets the first reply and changes nothing. Each write that honours a key
  is repeated up to a century later, across restarts, and three times at once (src/retries.tests).
- That a plan refuses a name that it doesn't know (src/races.tests).
- That with no times given, a fitted part can be removed and a loose one isn't refused as already
  fitted, and the times that they get. It's tried after drawn histories (src/fittings.tests).

That the search asks for no more spares than there are is tested, and checked on every call.

test/season.py runs a season through the built server. At ten times that size, with 18,000 parts,
30,000 fittings, 40,000 runs and 25,000 inspections, a plan for two cars took about half a second,
with no `prefer` or with 1,800. A request has room for 32 KB of them, and a longer one gets 414.

Scrap the parts that you retire. A plan reads the history of every other loose part of a kind that's
on the cars, and begins to fail at about 800,000 of their fittings. slow/archive.py, which is run by
hand, checks that 130,000 scrapped or obsolete parts don't hold it up, and nor do their inspections.
A plan also reads every pass with contents of each assembly that its parts have been in. It took half
a second with a million of those, and failed with two million.

Reads fail from about 800,000 runs of one car. That's its plan and its parts' reports, and scrapping
parts doesn't help. Reads also slow down when nested assemblies are each refitted hundreds of times.
With 1,000 parts in three that were fitted 100, 300 and 1,000 times, a plan took 3.5 seconds. With 300,
1,000 and 3,000 it took 30, and the car's report got 504.
