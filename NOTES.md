# Notes

## Open questions
- **Should curb strikes shorten a part's life?** SPEC.md retires parts by distance alone. So strikes
  are counted for every part that was on the car, and shown, but they retire nothing.
- **What does a part get if it's changed in the middle of a run?** Nobody knows how many of the laps
  it did, so it gets the whole run, and so does the part that replaced it. That can retire a part
  early, but never late. To be exact, log the laps before and after a pit stop as two runs.
- **May a spare be stripped for its pieces?** We assume not. A spare is a part that's fitted to
  nothing, with all that's inside it. Once a piece has been removed, it's a spare of its own.
- **May a spare differ from what it replaces?** We assume not, since the records don't say what an
  assembly should hold. So a hub with a worn housing is unresolved even with a new bare housing on
  the shelf, or a complete hub that also has a sensor. The alternative is to propose moving pieces
  across. For the same reason, a car with parts missing, or with none, has nothing unresolved.
- **How long may a plan take?** The search stops after a fixed effort. On drawn pairs of 5,000-part
  cars that often cuts it short, and the plan, which says `is_fewest: false`, can leave more parts
  unresolved than it has to. Searching longer would cost time and memory.
- **Should a chief be able to list accounts?** There's no such route, so a chief who leaves could keep
  an account that they made, unnoticed.
- **Did any other program write fittings before the database checked for loops?** We assume not, and
  don't recheck them, since a failed check would stop the server from starting. Asking about a part
  in such a loop times out, and fills temporary files, until one of its fittings is erased.

## Rules that must always hold
1. A part's distance is exactly the sum of the runs during which it was on a car, at any depth,
   whatever order the fittings and the runs were typed in.
2. No part is in two places at once, or inside itself.
3. No lap is counted twice.
4. Every part that won't last the race is named, however deep it's buried, and is unresolved unless
   a swap takes it off.
5. A proposed spare never contains anything that would expire before the finish.
6. A plan can be carried out: each swap removes something that's on a named car, and none lies inside
   another. Each spare is on the shelf, is proposed once, and has all the pieces of what it replaces.
7. A plan says `is_fewest` only if no other is better. Even one that doesn't leaves no spare on the
   shelf that would save a part, or do the work of several of its swaps.
8. Only the team sees its records, and each person changes only those of their job.
9. No write begins with a token that has been replaced, even if it was already on its way.
10. Only the present ADMIN_TOKEN signs in as the admin's account, number 1.

## Other rules
- One server belongs to one team.
- A part that reaches its life exactly at the finish has lasted.
- A part starts with no distance. For a used one, register the life that it has left.
- A spare fits if it's of the same kind, and holds the same kinds in the same nesting. So an assembly
  whose own housing is worn needs a complete spare, and a bare housing isn't proposed.
- The best plan leaves the fewest parts unresolved, then has the fewest swaps, and then replaces the
  fewest parts. Of the spares that fit, those that can go furthest are used.
- A plan reserves nothing. Plans that are asked for separately may propose the same spare.
- There are no slots, so nothing stops a fifth wheel being fitted. Nor is a fitting or a run refused
  because a part is worn out: it happened, and the part's `metres_left` is then negative.
- A part that's fitted just as a run ends, or removed just as it starts, isn't credited with it.
- A removal ends the part's open fitting. So it's refused until that fitting is recorded, and the
  part's next fitting is refused until the removal is.
- A fitting that's recorded after a later one of the same part needs its `removed_at`. To correct a
  fitting, a removal or a run, erase the fitting or the run and record it again.
- A time can't be before 1900, or more than a minute ahead of the server's clock.
- A name, a serial or a kind is 1 to 64 ASCII letters, digits, dots, dashes or underscores, and
  doesn't begin with a dot. Case matters. Cars and parts can't be renamed or deleted.
- A life is at most 1,000,000 km. A run or a race has at most 100,000 laps of at most 10,000 km, and
  a run at most 1,000,000 curb strikes.
