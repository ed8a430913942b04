# Reviews

## 2027-01-08, of e29c689
**No bug found.**

### What was tried
All of it was on the built server, with Postgres.
- 600 drawn teams, with records in any order, ties in time and erasures, against a model written for
  this review. Every part's wear, quarantine, place and list of inspections agreed. So did 4,800 plans,
  half with `prefer`, each compared with the best of all sets of swaps.
- Odd names, times, numbers, patches and page cursors, and unknown or repeated JSON fields.
- The routes as a stranger, in each role, and with a token that has ended.
- 32 clients logging 4,000 laps with `Idempotency-Key` on two copies, with a copy killed three times.
  Each lap counted once. Six fittings at once never closed a loop, and nor did two plain SQL sessions.
  600 failures with no time, each after a pass dated 59 seconds ahead, all quarantined their parts.
- Cars of up to 5,000 parts, a plan of 10,000 swaps (3 s), parts nested 1,000 deep (2 s), and long
  histories, loaded by SQL.

### For the owner to decide
Each of these was seen. They're deliberate, or need more records than a team is likely to have, but
could hurt someone. Those that could let a bad part race come first.

1. **Should a plan refuse a parameter that it doesn't know?** `/race-plan?car=red&cars=blue&…` gets 200
   with nothing unresolved, though blue has a worn-out part. The reply doesn't say which cars it covers.
   A misspelt `prefer` is ignored too, while a misspelt field in a JSON body gets 400.
2. **Should a failure that gives the present time quarantine its part?** Pass a part 50 seconds ahead of
   the clock, and then fail it with `inspected_at` set to now. That gets 201, and the part isn't
   quarantined. The ticket asks for this, but a client that always sends the time gets no warning.
3. **Should a plan notice a missing part?** Take the bearing out of a car's hub, and its plan has nothing
   unresolved. So does that of a car with no parts.
4. **Should a removal be able to name its fitting?** A part is on red from 00:00 to 00:20, and on blue
   until 00:30. If the 00:30 removal is typed straight after the first fitting, it ends that one with
   200. The other two records then get 409, and the part lacks blue's laps until the fitting is redone.
5. **May a large plan miss a part that could be saved?** On two cars of 3,500 parts, with 1,744 worn, it
   stopped after 0.6 s with 237 unresolved, where 236 is possible. It did say `is_fewest: false`. Pairs
   of up to 2,100 parts each got the best plan.
6. **Should a chief's accounts outlast them?** A chief added another chief's account and took its token.
   That still had full access once their own was ended. README.md gives the steps that shut them out.
7. **Should a repeated request for a token be done once?** README.md says that of any write with the same
   `Idempotency-Key`. But `POST /accounts/:id/token` issues a second token, and the first then gets 401.
   Also, the server library's guide says that keys are forgotten after a day, which wasn't tried.
8. **Should `not_used` give a reason?** A named spare that's unfit is listed just like one that wasn't
   needed. This is the open question in NOTES.md.
9. **Is the same run at another time a mistake?** Send it once in `Z` and once with the same clock times
   in `+02:00`. If the two don't overlap, both count, and its parts are retired early.
10. **How much history has to work?** README.md names only the last two of these limits.
    - From about 800,000 runs of a car, its plan and its parts' reports begin to get 500, and at 1.1
      million they get 507. Scrapping parts doesn't help, since all of a car's runs are read.
    - Reads slow down sharply when nested assemblies are each refitted often. Put 1,000 parts in a shaft
      that's fitted 100 times to a gearbox, which is fitted 300 times to a rear end, which is fitted
      1,000 times to a car. A plan takes 3.5 s. With 300, 1,000 and 3,000 fittings it takes 30 s, and the
      car's report gets 504.
    - A plan worked with a million fittings among 20,000 parts, and got 507 with 1.2 million.
    - It worked with a million passes with contents, and got 507 with two million.

## 2027-01-08, of 6e4502d (a second review)
**No bug found.** This one looked where the review above didn't.

### What was tried
All but the last item were on the built server, with Postgres.
- Upgrading a database from 241eafc while that build still served, starting the old build again, three
  copies starting at once on an empty database, and a dump and restore. README.md's example and HOSTS
  worked on a release build.
- 18 clients making 5,000 writes beside three that asked for plans, with the database's connections cut
  50 times. With retries under `Idempotency-Key`, every distance was exact and no inspection was doubled.
- A key used again with another body, route, account or token, and after a refusal.
- Names such as `null` and `fittings`, odd query strings, a leap second, and paging through 1,200
  inspections with ties while erasing some.
- A database that grew to 40,000 parts under a running server with stale statistics (a plan took 0.6 s),
  200,000 more loose spares (1.1 s), and 40 clients asking for plans at once (a lap waited up to 3.3 s).
- The search alone, on 3,900 drawn sets of uneven assemblies, of about 60 to 4,000 parts in all. Every
  choice could be carried out, and neither of its two methods beat one that the other called the best.

### For the owner to decide
Each of these was seen. Those that could let a bad part race come first.

1. **Should an `Idempotency-Key` last longer than a day?** Pass a part with a key and no time, and then
   fail it. If the pass is sent again at once, it's done once. With the saved key made 25 hours older by
   SQL, the same request saved a new pass, dated now, and **the cracked part left quarantine**. A tablet
   that retries after a weekend offline could do that. The day is the server library's rule, but README.md
   says "done once" with no limit. A client that always gives a pass its time is safe.
2. **Should a run be accepted if nothing was on the car?** Fit a 300 km bearing on 2027-01-02, and log 250
   km on 2026-01-05, with last year typed by mistake. That gets 201 and is credited to no part, so the
   plan for a 100 km race is clean. Runs may be typed before fittings, but the reply could warn.
3. **Should an erased failure leave a trace?** One mechanic erased another's. The part's list was then
   empty and the plan clean, and no route shows that it had failed, or who erased that.
4. **Should a restore bring back ended tokens?** A chief's token that was ended after the dump worked again
   after the restore. README.md doesn't say to repeat "When a chief leaves" then.
5. **Should a plan mention a spare that needs some assembly work?** A worn bearing is unresolved, with
   `is_fewest` true, when a sound one is on the shelf inside a scrapped hub. So is a worn hub with a sound
   bearing, when there's a new bare hub. NOTES.md says so, but the reply reads as if nothing could be done.
6. **Should a part that's changed during a run get all of it?** One that came off a minute into a 90-minute
   run got all 250 km, and so did its replacement. NOTES.md says so. It retires parts early.
7. **May a large plan miss parts that must be replaced?** This adds to question 5 above. All the searches
   of about 1,000 parts or fewer finished, but 11 of 150 with 4,000 were cut short. In six of those, ten
   times the effort saved more such parts: one left 6 where 3 was possible, and another 76 where 63 was.
8. **Does "any order will do" need another exception?** Put A in Z at 00:00, take it out at 00:10, and put Z
   in A at 00:20. If the last is typed before the removal, it gets 409 `inside_itself`. It's accepted once
   the removal is recorded, so nothing is lost.
