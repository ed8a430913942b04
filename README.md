# Race Car Part Life

An HTTP service, on Postgres, that passes every lap down through a race car's nested assemblies. It
says which buried part will run out of life first, and which spares to swap in before a race.

Mechanics record fittings and removals, and the pit wall logs runs. Either may do so late, and in any
order, because a part's distance is worked out from those records each time it's asked for.

## Running it
Postgres 14 or later has to be installed. This starts a development database too:

    stet build
    export ADMIN_TOKEN=$(openssl rand -hex 16)
    kit/bin/with-database tmp/main &

It listens on 127.0.0.1:8080, unless you set HOST or PORT. For real use, build with `stet release`,
and set DATABASE_URL and HOSTS (the names that it answers to). Several copies can share a database.

    api() { path=$1; shift; curl -s "127.0.0.1:8080$path" -H "Authorization: Bearer $ADMIN_TOKEN" "$@"; echo; }

    api /cars --json '{"name": "red"}'
    api /parts --json '{"serial": "H-1", "kind": "hub", "life_metres": 8000000}'
    api /parts --json '{"serial": "B-1", "kind": "bearing", "life_metres": 500000}'
    api /parts --json '{"serial": "B-2", "kind": "bearing", "life_metres": 500000}'
    api /fittings --json '{"part": "B-1", "into": {"part": "H-1"}, "fitted_at": "2026-07-04T08:00:00Z"}'
    api /fittings --json '{"part": "H-1", "into": {"car": "red"}, "fitted_at": "2026-07-04T09:00:00Z"}'
    api /cars/red/runs --json '{"started_at": "2026-07-05T14:00:00Z", "ended_at": "2026-07-05T15:30:00Z",
      "laps": 52, "lap_metres": 5891, "curb_strikes": 7}'
    api '/race-plan?car=red&laps=44&lap_metres=7004'

The plan says that B-1, within H-1, has 193,668 metres left for a race of 308,176, and to fit B-2.

## Routes
Anyone on the team may read. A `chief` may also do all that a `mechanic` and the `pit_wall` may, and
ADMIN_TOKEN is a chief's token. A field with a `?` may be left out, and a fitting or a removal with no
time happens now.

| Route | Who | What it does |
|-|-|-|
| `POST /accounts` | chief | Adds a person: `name`, `role` |
| `POST /accounts/:id/token` | chief | Gives them a bearer token, and ends their last one |
| `POST /cars` | chief | Adds a car: `name` |
| `POST /parts` | chief | Adds a part: `serial`, `kind`, `life_metres` |
| `PATCH /parts/:serial` | chief | Changes `kind?` or `life_metres?`. A life of 0 scraps it |
| `POST /fittings` | mechanic | Fits a `part` `into` a car or a part: `fitted_at?`, `removed_at?` |
| `POST /removals` | mechanic | Takes a `part` off, with all that's inside it: `removed_at?` |
| `POST /cars/:name/runs` | pit_wall | Logs one lap or several: `started_at`, `ended_at`, `laps`, `lap_metres`, `curb_strikes?` |
| `DELETE /fittings/:id` | mechanic | Erases a fitting that was a mistake |
| `DELETE /runs/:id` | pit_wall | Erases a run that was a mistake |
| `GET /cars/:name` | | Every part on the car, beginning with the one that will run out first |
| `GET /parts/:serial` | | A part's place, distance, laps and curb strikes, and those of its contents |
| `GET /race-plan?car=&laps=&lap_metres=` | | The plan for a race. Repeat `car`, so that two cars aren't promised one spare |
| `GET /cars`, `/parts?kind=`, `/parts/:serial/fittings`, `/cars/:name/runs` | | Lists. Pass a page's `next` as `after` |

A plan has the parts that are `expiring`, the `swaps`, and the parts that are still `unresolved` after
them. **A car is only fit to race if none of its parts is unresolved.** `is_fewest` is true if no
better plan exists, and false if there were too many to try them all.

A refusal is JSON with an `error`. A write that's sent again with the same `Idempotency-Key` header
is done once.

## What's proved, and what's only tested
Proved, for any records that these functions are given:
- A part's distance, laps and curb strikes are exactly the sums over the runs during which it was on
  the car, at any depth (src/history.stet, src/logbook.stet).
- The check on a new fitting objects exactly when it would put a part inside itself at some moment.
- A plan names exactly those of the cars' parts that won't last (src/plan.stet).
- A proposed spare contains nothing that would expire before the finish. It's from the shelf, and
  is proposed no more often than it's there.

Checked by the database on every write: no part is in two places at once or inside itself, and no
two runs of a car overlap, so no lap is logged twice.

Only tested:
- Reading the records from the database, putting them together into cars and a shelf, and writing
  the replies. The server is compared with a model that looks at each minute in turn.
- That a plan proposes any swaps at all, that a spare has the same pieces as what it replaces, that
  `unresolved` is right, and that the swaps are the fewest. Small plans are compared with trying
  every set of swaps.
- Who may do what, people writing at the same time, and retries after a failure.

test/season.py runs a season through the built server. At ten times that size, with 18,000 parts,
30,000 fittings and 40,000 runs, a plan for two cars took about a second.
