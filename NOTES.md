# Notes

## Open questions about the spec
None.

## Rules that must always hold
1. A repair only raises track, and never by more than its lift limit.
2. A fixed bridge never moves, and a repair moves nothing outside its stretch.
3. Passing trains never undo settlement: neither the rail nor the stone under it comes back up.
4. Each sleeper is in at most one reported restriction, at the lowest speed that the table requires there, clearances included. A sleeper that needs one is never left out.
5. The load that an unsupported sleeper doesn't carry goes to its neighbors, and none of it is lost.
6. A repair is never reported to last past a day when any of its stretch needs a restriction, either before that day's trains or after them. A sleeper in a clearance needs one.
7. Neither trains nor repairs change the ground's stiffness. Only a repair loosens the stone, and only trains firm it.
8. Trains wear the track as it is, to within `design.step`, and never as it was before it settled or was repaired.
9. The rail only sinks after the stone. From a survey, trains never lower a sleeper further than they've lowered the stone under some sleeper within 8 of it, itself included. A repair somewhere else doesn't change that.
10. A train that the track gives way under wears nothing, either then or later.
11. A repair is called reworked just when later days' machines have redone at least half of its stone while it was still good.
12. A void that the survey found is forgotten only where a repair packs it.
13. A standing order's booked visits, added after the plan's own with the order taken away, give exactly the same reports, lives and counts. So every rule above holds of booked visits too.
14. A shift never covers more sleepers than its length, books only where something is due, and never passes over a job that would fit in what's left.
15. A clearance never changes a height, or which visits an order books.
16. With every clearance at 0, a sleeper is restricted only by the defects found at it.
17. Trains that differ only in their number of axles take at most about three times as long to forecast as trains that are alike.

## Other rules
- The lift limit is for one visit, and each visit gives its own, so three passes on one day may lift three times as far. It limits how far the rail rises, so the stone under a hanging sleeper rises by its gap as well.
- The stone follows the law in README.md. That law and its default constants stand, though they haven't been fitted to a real line.
- A row of the table names a dip, a hump or a gap under the sleeper, how large it has to be, and a speed. Each is measured on the unloaded rail.
- A row may give a clearance, which is 0 unless given and can't be negative. Wherever the row finds its defect, its speed also covers that many sleepers on each side. That stops at the ends of the track, and carries on over a bridge.
- The chord is shortened to fit at the ends of the track, since the survey can't say what lies beyond. So the first and last sleepers measure no dip or hump.
- A defect of exactly a row's size counts, so a row of size 0 also restricts perfect track.
- Wheels take the track to go on as it is at each end.
- A wheel's load is shared among its own sleeper and the 8 on each side. Over a longer run of hanging sleepers, the rail goes down until some of those touch.
- A survey shows the rail at rest, however many sleepers hang in a row. Its weight doesn't close a surveyed gap, which only narrows as far as the neighbors sink, and as rule 9 allows. A gap on a bridge never changes.
- Rule 9 counts all that trains have done to the stone, even where a repair has since put it back. A sleeper that has itself been repaired goes on from where the machine left it, and sinks no further than its own stone.
- In a forecast, each day has its dated visits first, then the standing order's shift if there is one, and then each service's trains in the order given. A service of one train a week runs on days 6, 13 and so on.
- A repair's life is judged after the day's machines, dated and booked taken together, and after the day's trains, but not between one train and the next. It's judged only on its own stretch, but a clearance that reaches into that counts.
- A life ends as reworked on the day when visits on later days have, between them, repacked at least half of the sleepers of its stretch that aren't on a bridge. A sleeper counts once, however often it's repacked. Visits on the repair's own day or earlier don't count, and a stretch with no sleeper off a bridge is never reworked.
- Until then the whole stretch is judged, shared sleepers included. If it's both reworked and restricted on one morning, it ends as reworked.
- A plan with a visit that's off the track is refused, even if the visit falls after the plan's end.
- The track gives way if a wheel's force would pass 10 MN, a gap one meter, or the stone's level 10 km below the datum. A run then stops, and keeps the wear of the trains before. A forecast returns only the day and the sleeper, and none of what it had booked.
- Every forecast has a count for each day: how many sleepers need a restriction after that day's trains, clearances included.

### A standing order
- A plan has at most one. An interval or a length of 0 is refused, even if no shift falls within the plan.
- A shift looks at the track once, after the day's dated visits, which use none of its length. Nothing is carried forward to the next.
- A sleeper is due if a trigger or a row of the table finds its defect there, unless it's resting. A clearance makes no sleeper due, and triggers have none. One on a bridge is treated like the others.
- It's resting if a visit, dated or booked, has covered it that day or in the rest's number of days before. Only the plan's visits count, so a repair made on the track before the forecast gives no rest.
- Each due sleeper is taken with the margin on both sides, as far as the track goes, even over resting sleepers. Stretches that overlap or touch make one job.
- A job longer than a shift is cut, from its start, into jobs of a shift's length and a remainder. Then any job with no due sleeper, or wholly on a bridge, is dropped.
- Jobs are ranked by the lowest speed of the rows that find their defects at the job's due sleepers, and those with no such row come last. A clearance changes no rank. Ties go to the job nearest the start of the track.
- In that order, each job that fits in what's left is booked whole. One that doesn't is passed over, and later ones may still fit. Sleepers on a bridge count toward the length.
