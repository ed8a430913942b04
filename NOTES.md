# Notes

## Open questions
None.

## Rules that must always hold
1. A part's distance is exactly the sum of the runs during which it was on a car, at any depth,
   whatever order the fittings and the runs were typed in.
2. No part is in two places at once, or inside itself.
3. No lap is counted twice.
4. Every part that won't last the race is named, however deep it's buried, and is unresolved unless
   a swap takes it off.
5. A proposed spare never contains anything that would expire before the finish.
6. A plan can be carried out: each swap removes something that's on a named car, and none lies inside
   another. Each spare is on the shelf, is proposed once, and has all the pieces of what it replaces.
7. A plan says `is_fewest` only if no other is better. Even one that doesn't leaves no spare on the
   shelf that would save a part, or do the work of several of its swaps.
8. Only the team sees its records, and each person changes only those of their job.
9. No write begins with a token that has been ended or replaced, even if it was already on its way,
   on any copy of the service.
10. Only the present ADMIN_TOKEN signs in as the admin's account, number 1. Every other token that
    works belongs to an account that's listed with `has_token` true.

## Other rules
- One server belongs to one team.
- Only chiefs list accounts, or end tokens, which may be their own. No token or hash is listed.
- Ending or replacing a token ends that one alone. Those that its holder issued go on working, and
  still name their issuer. The account stays listed, and can be given a token again.
- `token_issued_by` is null if there's no token, or it was issued before issuers were recorded.
- Curb strikes are counted for every part that was on the car, and shown, but they retire nothing.
- A part that reaches its life exactly at the finish has lasted.
- A part starts with no distance. For a used one, register the life that it has left.
- A spare is a part that's fitted to nothing, with all that's inside it. It isn't stripped for its
  pieces, but a piece that has been removed is a spare of its own.
- A spare fits if it's of the same kind, and holds the same kinds in the same nesting. So an assembly
  whose own housing is worn needs a complete spare, and a bare housing isn't proposed.
- The records don't say what a car should hold, so one with parts missing, or with none, may have
  nothing unresolved.
- The best plan leaves the fewest parts unresolved, then has the fewest swaps, and then replaces the
  fewest parts. Of the spares that fit, those that can go furthest are used.
- The search stops after a fixed effort, which often cuts it short on a pair of 5,000-part cars.
- A plan reserves nothing. Plans that are asked for separately may propose the same spare.
- There are no slots, so nothing stops a fifth wheel being fitted. Nor is a fitting or a run refused
  because a part is worn out: it happened, and the part's `metres_left` is then negative.
- A part that's fitted just as a run ends, or removed just as it starts, isn't credited with it.
- A part that's changed in the middle of a run gets the whole run, and so does the one that replaced
  it. To be exact, log the laps before and after a pit stop as two runs.
- A removal ends the part's open fitting. So it's refused until that fitting is recorded, and the
  part's next fitting is refused until the removal is.
- A fitting that's recorded after a later one of the same part needs its `removed_at`. To correct a
  fitting, a removal or a run, erase the fitting or the run and record it again.
- A time can't be before 1900, or more than a minute ahead of the server's clock.
- A name, a serial or a kind is 1 to 64 ASCII letters, digits, dots, dashes or underscores, and
  doesn't begin with a dot. Case matters. Cars and parts can't be renamed or deleted.
- A life is at most 1,000,000 km. A run or a race has at most 100,000 laps of at most 10,000 km, and
  a run at most 1,000,000 curb strikes.
