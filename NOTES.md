# Notes

## Open questions
- **Should curb strikes shorten a part's life?** SPEC.md retires parts by distance alone. So strikes
  are counted for every part that was on the car, and shown, but they retire nothing.
- **What does a part get if it's changed in the middle of a run?** Nobody knows how many of the laps
  it did, so it gets the whole run, and so does the part that replaced it. That can retire a part
  early, but never late. To be exact, log the laps before and after a pit stop as two runs.
- **May a spare be stripped for its pieces?** We assume not. A spare is a part that's fitted to
  nothing, with all that's inside it. Once a piece has been removed, it's a spare of its own.

## Rules that must always hold
1. A part's distance is exactly the sum of the runs during which it was on a car, at any depth,
   whatever order the fittings and the runs were typed in.
2. No part is in two places at once, or inside itself.
3. No lap is counted twice.
4. Every part that won't last the race is named, however deep it's buried.
5. A proposed spare never contains anything that would expire before the finish.
6. A plan can be carried out: each spare is on the shelf, is proposed once, and has all the pieces
   of what it replaces.
7. Only the team sees its records, and each person changes only those of their job.
