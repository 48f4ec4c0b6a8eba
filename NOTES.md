# Notes

## Open questions about the spec
None.

## Rules that must always hold
1. A repair only raises track, never by more than its lift limit, and moves nothing outside its stretch. A fixed bridge never moves.
2. Each sleeper is in at most one reported restriction, at the lowest speed that the table requires there, clearances included. A sleeper that needs one is never left out.
3. Passing trains never undo settlement: neither the rail nor the stone under it comes back up.
4. Neither trains nor repairs change the ground's stiffness. Only a repair loosens the stone, and only trains firm it.
5. The load that an unsupported sleeper doesn't carry goes to its neighbors, and none of it is lost.
6. The rail only sinks after the stone, and a void that the survey found is forgotten only where a repair packs it. From a survey, trains never lower a sleeper further than they've lowered the stone under some sleeper within 8 of it, itself included. A repair somewhere else doesn't change that.
7. Trains wear the track as it is, to within `design.step`, and never as it was before it settled or was repaired.
8. A train that the track gives way under wears nothing, either then or later.
9. A repair is never reported to last past a day when any of its stretch needs a restriction, even for a clearance, either before that day's trains or after them. It's called reworked just when later days' machines have redone at least half of its stone while it was still good.
10. A standing order's booked visits, added after the plan's own with the order taken away, give exactly the same reports, lives and counts. So every rule above holds of booked visits too.
11. A shift never covers more sleepers than its length, books only where something is due, and never passes over a job that would fit in what's left.
12. A clearance never changes a height, or which visits an order books.
13. Trains that differ only in their number of axles take at most about three times as long to forecast as trains that are alike.

## Other rules
These are the ones that neither SPEC.md nor README.md gives.

### Track
- A wheel's load is shared among its own sleeper and the 8 on each side. Over a longer run of hanging sleepers, the rail goes down until some of those touch.
- Wheels take the track to go on as it is at each end.
- A survey shows the rail at rest, however many sleepers hang in a row. A gap on a bridge never changes.
- Rule 6 counts all that trains have done to the stone, even where a repair has since put it back. A sleeper that has itself been repaired goes on from where the machine left it, and sinks no further than its own stone.
- The lift limit is for one visit, so three passes on one day may lift three times as far. It limits how far the rail rises, so the stone under a hanging sleeper rises by its gap as well.
- The track gives way if a wheel's force would pass 10 MN, a gap one meter, or the stone's level 10 km below the datum. A run then stops, and keeps the wear of the trains before. A forecast returns only the day and the sleeper, and none of what it had booked.

### The table
- A defect of exactly a row's size counts, so a row of size 0 also restricts perfect track.
- Restrictions come in order along the track, and each is as long as it can be, so two that touch have different speeds.
- The first and last sleepers measure no dip or hump, since no chord fits there.

### Plans and lives
- A week's trains are spread evenly, so a service of one train a week runs on days 6, 13 and so on, and one of three on days 2, 4 and 6.
- A plan with a visit that's off the track is refused, even if the visit falls after the plan's end.
- Toward rework, a sleeper counts once however often it's repacked, and a stretch that's wholly on a bridge is never reworked.
- Until a repair is reworked, its whole stretch is judged, even where later visits overlap it. If it's both reworked and restricted on one morning, it ends as reworked.

### A standing order
- An interval or a length of 0 is refused, even if no shift falls within the plan.
- Only the plan's visits, dated or booked, give a rest. A repair made on the track before the forecast gives none.
- A margin stops at the ends of the track, and may cover resting sleepers.
- A sleeper on a bridge can be due like any other, and counts toward a shift's length.
