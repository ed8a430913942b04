# Notes

## Rules that must always hold
1. A part's distance is exactly the sum of the runs during which it was on a car, at any depth,
   whatever order the fittings and the runs were typed in.
2. No part is in two places at once, or inside itself.
3. No lap is counted twice.
4. Every unfit part on a named car is named, however deep it's buried, and is unresolved unless a
   swap takes it off. A part is unfit if it won't last, is quarantined, or is due for inspection.
5. A proposed spare never contains an unfit part, at any depth.
6. A plan can be carried out: each swap removes something that's on a named car, and none lies inside
   another. Each spare is on the shelf, is proposed once, and has all the pieces of what it replaces.
7. A plan says `is_fewest` only if no other is better. Even one that doesn't leaves no spare on the
   shelf that would save a part, or do the work of several of its swaps.
8. Only the team sees its records, and each person changes only those of their job.
9. No write begins with a token that has been ended or replaced, even if it was already on its way,
   on any copy of the service.
10. Only the present ADMIN_TOKEN signs in as the admin's account, number 1. Every other token that
    works belongs to an account that's listed with `has_token` true.
11. An inspection never gives a part life back. Its metres and strikes since inspection are exactly
    the sums over its runs that ended after the latest pass that covers it, whatever order the
    fittings, runs and inspections were recorded or erased in.
12. A failure quarantines the part that it names, and no other, until it's erased or a strictly later
    pass names that very part. One with no time always quarantines it at once, because it's dated at
    the later of now and the latest such pass. It keeps that time even if the pass is erased, and
    while that time is ahead of the clock, a pass with no time releases nothing.
13. Each swap in turn gets the first-named spare that fits and is still free, or else the one with the
    most life left. Naming spares changes nothing else but `not_used`, which has only named serials.
    The same parts come off, and `expiring`, `unresolved` and `is_fewest` are the same.
14. Repeating an accepted write under its key changes nothing, however late it comes. Issuing a token
    is the one exception.
15. A plan is given only if every name in its query was understood.
16. With no times given, a fitted part can always be removed, and a loose one is never refused as
    already fitted.

## Other rules
These are the ones that neither SPEC.md nor README.md gives.

### Accounts
- One server belongs to one team.
- A chief may end their own token. No token or hash is ever listed.
- An account whose token has ended stays listed, and can be given another.
- A token goes on working, and still names its issuer, when the issuer's own is ended or replaced.
  `token_issued_by` is null if there's no token, or it was issued before issuers were recorded.

### Records
- A part starts with no distance. For a used one, register the life that it has left.
- There are no slots, so nothing stops a fifth wheel being fitted. Nor is a fitting or a run refused
  because a part is worn out: it happened, and the part's `metres_left` is then negative.
- A part that's fitted just as a run ends, or removed just as it starts, isn't credited with it.
- A run is never split. A part that's changed during one gets all of it, and so does its replacement.
  One that passes during it has all of it counted since, even if the part had come off. To be exact,
  log the laps before and after a pit stop as two runs.
- A fitting that's recorded after a later one of the same part needs its `removed_at`. To correct a
  fitting, a removal or a run, erase the fitting or the run and record it again.
- A fitting with a `removed_at` and no `fitted_at` gets 400 unless it ends after both now and the part's
  latest removal.
- Passing an assembly with its contents restarts the counts of a quarantined part in it too.
- An inspection that's sent twice with no `Idempotency-Key` is listed twice, and each is erased by
  itself.

### Plans
- A part that reaches its life exactly at the finish has lasted.
- Curb strikes retire nothing, but a spare that's free is proposed even where an inspection would do.
- A spare is a part that's fitted to nothing, with all that's inside it. It isn't stripped for its
  pieces, but a piece that has been removed is a spare of its own, even from a quarantined part.
- A spare fits if it's of the same kind, and holds the same kinds in the same nesting. So an assembly
  whose own housing is unfit needs a complete spare, and a bare housing isn't proposed.
- Naming a part that's on a car, or inside another, doesn't make it a spare or name the assembly around
  it. It's listed in `not_used`, as is a scrapped part.
- The records don't say what a car should hold, so one with parts missing, or with none, may have
  nothing unresolved.
- A plan reserves nothing. Plans that are asked for separately may propose the same spare.

### What a request may give
- A time that's given can't be before 1900. One that's worked out may be more than a minute ahead of
  the server's clock, though one that's given may not.
- A car's name, a serial or a kind is 1 to 64 ASCII letters, digits, dots, dashes or underscores, and
  doesn't begin with a dot. Case matters. Cars and parts can't be renamed or deleted.
- A life is at most 1,000,000 km. A run or a race has at most 100,000 laps of at most 10,000 km, and
  a run at most 1,000,000 curb strikes.
