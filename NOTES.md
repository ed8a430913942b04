# Notes

## Open questions
None.

## Rules that must always hold
1. A part's distance is exactly the sum of the runs during which it was on a car, at any depth,
   whatever order the fittings and the runs were typed in.
2. No part is in two places at once, or inside itself.
3. No lap is counted twice.
4. Every unfit part on a named car is named, however deep it's buried, and is unresolved unless a
   swap takes it off. A part is unfit if it won't last, is quarantined, or is due for inspection.
5. A proposed spare never contains an unfit part, at any depth.
6. A plan can be carried out: each swap removes something that's on a named car, and none lies inside
   another. Each spare is on the shelf, is proposed once, and has all the pieces of what it replaces.
7. A plan says `is_fewest` only if no other is better. Even one that doesn't leaves no spare on the
   shelf that would save a part, or do the work of several of its swaps.
8. Only the team sees its records, and each person changes only those of their job.
9. No write begins with a token that has been ended or replaced, even if it was already on its way,
   on any copy of the service.
10. Only the present ADMIN_TOKEN signs in as the admin's account, number 1. Every other token that
    works belongs to an account that's listed with `has_token` true.
11. An inspection never gives a part life back. Its metres and strikes since inspection are exactly
    the sums over its runs that ended after the latest pass that covers it, whatever order the
    fittings, runs and inspections were recorded or erased in.
12. A part that has failed is quarantined until a strictly later pass names that very part, or the
    failure is erased.
13. A part that has just been failed, with no time given, is quarantined.
14. Naming spares changes only which ones go on. The same parts come off, and `expiring`, `unresolved`
    and `is_fewest` are the same.
15. With no `prefer`, spares are chosen by life alone, and `not_used` is empty.
16. Repeating an accepted write under its key changes nothing, however late it comes. Issuing a token
    is the one exception.
17. A plan is given only if every name in its query was understood.
18. With no times given, a fitted part can always be removed, and a loose one is never refused as
    already fitted.

## Other rules
- One server belongs to one team.
- Only chiefs list accounts, or end tokens, which may be their own. No token or hash is listed.
- Ending or replacing a token ends that one alone. Those that its holder issued go on working, and
  still name their issuer. The account stays listed, and can be given a token again.
- `token_issued_by` is null if there's no token, or it was issued before issuers were recorded.
- Curb strikes are counted for every part that was on the car. They can make it due for inspection,
  but they retire nothing.
- A failure quarantines the named part alone. What's inside it can be taken out and used as a spare.
- A failure with no time is dated at the later of now and the latest recorded pass that names that very
  part. It keeps that time if the pass is erased. While that time is ahead of the clock, a pass with no
  time is the earlier of the two, and releases nothing.
- Passing an assembly with its contents restarts the counts of a quarantined part in it, which stays
  quarantined.
- A part that passes in the middle of a run has the whole run counted since, even if it had come off.
- An inspection that's sent twice with no `Idempotency-Key` is listed twice, and each is erased by
  itself.
- A part that reaches its life exactly at the finish has lasted.
- A part starts with no distance. For a used one, register the life that it has left.
- A spare is a part that's fitted to nothing, with all that's inside it. It isn't stripped for its
  pieces, but a piece that has been removed is a spare of its own.
- A spare fits if it's of the same kind, and holds the same kinds in the same nesting. So an assembly
  whose own housing is worn needs a complete spare, and a bare housing isn't proposed.
- The records don't say what a car should hold, so one with parts missing, or with none, may have
  nothing unresolved.
- The best plan leaves the fewest `must_replace` parts unresolved, then the fewest parts of any sort,
  then has the fewest swaps, and then replaces the fewest parts. So a spare that's free is proposed
  even where an inspection would do.
- Each swap in turn gets the first-named spare that fits and is still free, or else the one with the
  most life left.
- Naming a part that's on a car, or inside another, doesn't make it a spare or name the assembly around
  it. It's listed in `not_used`, as is a scrapped part.
- The search stops after a fixed effort, which often cuts it short on a pair of 5,000-part cars.
- A plan reserves nothing. Plans that are asked for separately may propose the same spare.
- There are no slots, so nothing stops a fifth wheel being fitted. Nor is a fitting or a run refused
  because a part is worn out: it happened, and the part's `metres_left` is then negative.
- A part that's fitted just as a run ends, or removed just as it starts, isn't credited with it.
- A part that's changed in the middle of a run gets the whole run, and so does the one that replaced
  it. To be exact, log the laps before and after a pit stop as two runs.
- A removal ends the part's open fitting. So it's refused until that fitting is recorded, and the
  part's next fitting is refused until the removal is.
- A fitting that's recorded after a later one of the same part needs its `removed_at`. To correct a
  fitting, a removal or a run, erase the fitting or the run and record it again.
- A fitting with a `removed_at` and no `fitted_at` gets 400 unless it ends after both now and the part's
  latest removal.
- A time that's given can't be before 1900, or more than a minute ahead of the server's clock. One
  that's worked out may be further ahead.
- A name, a serial or a kind is 1 to 64 ASCII letters, digits, dots, dashes or underscores, and
  doesn't begin with a dot. Case matters. Cars and parts can't be renamed or deleted.
- A life is at most 1,000,000 km. A run or a race has at most 100,000 laps of at most 10,000 km, and
  a run at most 1,000,000 curb strikes.
