# Race Car Part Life

An HTTP service, on Postgres, that passes every lap down through a race car's nested assemblies. It
says which buried part will run out of life first, and which spares to swap in before a race.

Mechanics record fittings and removals, and the pit wall logs runs. Either may do so late, because a
part's distance is worked out from those records each time it's asked for. Any order will do, except
that a removal has to come after its part's fitting, and before the next one.

## Running it
Postgres 14 or later has to be installed. This starts a development database too:

    stet build
    export ADMIN_TOKEN=$(openssl rand -hex 16)
    kit/bin/with-database tmp/main &

It listens on 127.0.0.1:8080, unless you set HOST or PORT. For real use, build with `stet release`,
and set DATABASE_URL and HOSTS (the names that it answers to). Several copies can share a database.
Stop any copy that has no `GET /accounts` before you upgrade, since it doesn't record who issues a
token. It won't start again on the upgraded database.

    api() { path=$1; shift; curl -s "127.0.0.1:8080$path" -H "Authorization: Bearer $ADMIN_TOKEN" "$@"; echo; }

    api /cars --json '{"name": "red"}'
    api /parts --json '{"serial": "H-1", "kind": "hub", "life_metres": 8000000}'
    api /parts --json '{"serial": "B-1", "kind": "bearing", "life_metres": 500000}'
    api /parts --json '{"serial": "B-2", "kind": "bearing", "life_metres": 500000}'
    api /fittings --json '{"part": "B-1", "into": {"part": "H-1"}, "fitted_at": "2026-07-04T08:00:00Z"}'
    api /fittings --json '{"part": "H-1", "into": {"car": "red"}, "fitted_at": "2026-07-04T09:00:00Z"}'
    api /cars/red/runs --json '{"started_at": "2026-07-05T14:00:00Z", "ended_at": "2026-07-05T15:30:00Z",
      "laps": 52, "lap_metres": 5891, "curb_strikes": 7}'
    api '/race-plan?car=red&laps=44&lap_metres=7004'

The plan says that B-1, within H-1, has 193,668 metres left for a race of 308,176, and to fit B-2.

## Routes
Anyone on the team may read everything but the accounts. A `chief` may also do all that a `mechanic`
and the `pit_wall` may. ADMIN_TOKEN is the token of account 1, a chief's, which no route can
replace or end (409, `admin_account`). A field with a `?` may be left out, and a fitting or a removal
with no time happens now.

| Route | Who | What it does |
|-|-|-|
| `POST /accounts` | chief | Adds a person: `name`, `role` |
| `GET /accounts` | chief | Lists every account in pages, lowest id first: `id`, `name`, `role`, `has_token`, `token_issued_by` |
| `POST /accounts/:id/token` | chief | Gives them a bearer token, and ends their last one |
| `DELETE /accounts/:id/token` | chief | Ends their token, if they have one, and issues none |
| `POST /cars` | chief | Adds a car: `name` |
| `POST /parts` | chief | Adds a part: `serial`, `kind`, `life_metres` |
| `PATCH /parts/:serial` | chief | Changes `kind?` or `life_metres?`. A life of 0 scraps it |
| `POST /fittings` | mechanic | Fits a `part` `into` a car or a part: `fitted_at?`, `removed_at?` |
| `POST /removals` | mechanic | Takes a `part` off, with all that's inside it: `removed_at?` |
| `POST /cars/:name/runs` | pit_wall | Logs one lap or several: `started_at`, `ended_at`, `laps`, `lap_metres`, `curb_strikes?` |
| `DELETE /fittings/:id` | mechanic | Erases a fitting that was a mistake |
| `DELETE /runs/:id` | pit_wall | Erases a run that was a mistake |
| `GET /cars/:name` | | Every part on the car, beginning with the one that will run out first |
| `GET /parts/:serial` | | A part's place, distance, laps and curb strikes, and those of its contents |
| `GET /race-plan?car=&laps=&lap_metres=` | | The plan for a race. Repeat `car`, so that two cars aren't promised one spare |
| `GET /cars`, `/parts?kind=`, `/parts/:serial/fittings`, `/cars/:name/runs` | | Lists. Pass a page's `next` as `after` |

A plan has the parts that are `expiring`, the `swaps`, and the parts that are still `unresolved` after
them. **A car is only fit to race if none of its parts is unresolved.** `is_fewest` is true if no
better plan exists, and false if there were too many to try them all.

A refusal is JSON with an `error`. A write that's sent again with the same `Idempotency-Key` header
is done once.

## When a chief leaves
Ending their token ends that one alone. They may also have added accounts, kept a copy of any token
that they handed out, and used another chief's to issue more in that chief's name. So:

1. If they may have known ADMIN_TOKEN, change it, and restart every copy of the service. Use
   ADMIN_TOKEN for the steps below.
2. Read every page of `GET /accounts`. End their token by `DELETE /accounts/:id/token`, and those of
   the other chiefs, so that nobody else can issue one.
3. List the accounts again, since a write that had already begun may have finished. Repeat step 2
   until no chief has `has_token` true.
4. End the token of each account that doesn't belong to someone who's still on the team.
5. Replace each token that they may have a copy of, by `POST /accounts/:id/token`. That's any whose
   `token_issued_by` is their account, is null, or is an account whose token they may ever have had,
   including 1 if they knew ADMIN_TOKEN. If in doubt, replace it. A token works until it's replaced,
   so the crew can change over one at a time.
6. Give the remaining chiefs new tokens.

## What's proved, and what's only tested
### Proved
The proofs begin at the parts, fittings and runs that have been read from the database, and end at
the values that a reply is written from. They cover the calls that return, so they don't rule out a
request that fails.

- A part's distance, laps and curb strikes are exactly the sums over the runs during which it was on
  the car, at any depth (src/history.stet, src/logbook.stet).
- A car or an assembly is put together from exactly the parts that are in it now, each in its place
  and with its own life and distance. The shelf has exactly those of the parts read that are fitted
  to nothing (src/workshop.stet).
- Listing an assembly's parts leaves none out, and sorting them puts the one that will run out first
  at the top (src/assembly.stet).
- The check on a new fitting objects exactly when it would put a part inside itself at some moment.

Of a plan, in terms of those records (src/race_check.stet):
- It names exactly those of the cars' parts that won't last.
- `unresolved` has exactly those of them that no swap takes off, each with the car that it's on. So
  once the swaps are made, nothing on a car with no unresolved part would expire.
- Each swap removes something that's on the car that it names, which is one of those asked about. No
  swap is repeated, or lies inside another.
- Each spare is fitted to nothing, is proposed once, and contains nothing that would expire before
  the finish.
- Each spare has the same kinds in the same nesting as what it replaces, so a swap leaves a car with
  as many of each kind as it had (src/build.stet).

That `unresolved` is exact, and that no swap is repeated or lies inside another, assume the first two
rules below.

### Checked by the database on every write, from any route or program
- No part is in two places at once.
- No part is inside itself, at any moment. The recursive functions and queries rely on this to end,
  and aren't proved to. Fittings that were saved before this check was added had only the handler's.
- No two runs of a car overlap, so no lap is logged twice.
- Account 1 has no issued token.

### Only tested
- Reading all the records that matter, writing the replies, that a list shows a part only once, and
  the `car` and `within` that are shown for it, except as above. On drawn histories, with changes of
  life and kind, reports and plans are compared with a model that looks at each minute in turn, and a
  plan is then carried out (src/model.tests).
- That a plan proposes any swaps at all, that they're the fewest when `is_fewest` says so, and that
  the spares that can go furthest are used. A plan that left every worn part unresolved would meet
  the proofs. Small searches, finished or cut short, are compared with trying every set of swaps.
- That the search finishes. It does for all of 500 drawn pairs of cars with 290 parts each and 49
  expiring, and for the plans in test/season.py, which have over 400 expiring. A harder case can
  still be cut short, and its plan may then leave more unresolved, or use more swaps, than it has to.
- That a plan that's cut short still leaves no spare unused that would save a part.
- That the only tokens that work are the present ADMIN_TOKEN and those of the accounts listed with
  `has_token`, and that the list names their issuers. Drawn sequences of giving and ending tokens, and
  changing ADMIN_TOKEN, are compared with a model (src/accounts.tests).
- Who may do what, that no write begins with a token that has been ended or replaced, people writing
  at the same time, and retries after a failure.

That the search asks for no more spares than there are is tested, and checked on every call.

test/season.py runs a season through the built server. At ten times that size, with 18,000 parts,
30,000 fittings and 40,000 runs, a plan for two cars took under half a second.

Scrap the parts that you retire. A plan reads the history of every other loose part of a kind that's
on the cars, and begins to fail at about 800,000 of their fittings. slow/archive.py, which is run by
hand, checks that 130,000 scrapped or obsolete parts don't hold it up.
