# Notes

## Open questions about the spec
- **Is the lift limit for one visit, or for all visits together?** It's taken to be for one visit, and each visit gives its own, so three passes on one day may lift three times as far. It limits how far the rail rises, so the stone under a hanging sleeper rises by its gap as well.
- **Do trains obey the restrictions that a forecast finds?** They don't. They run at the speeds that the planner gave, which as a rule wears a dip faster.
- **What makes a stretch need a restriction?** The spec leaves that to "the user's table". A row here names a dip, a hump or a gap under the sleeper, how large it has to be, and a speed.
- **Which law does the stone follow?** The spec gives none. README.md has the one that's used. Its default constants are plausible, but haven't been fitted to any real line.
- **How should a dip at an end of the track be measured?** The chord is shortened to fit, so the first and last sleepers measure no dip or hump. A smooth 20 mm dip whose bottom is on either of the first two escapes an 8 mm limit. Such sleepers could be reported as unmeasured instead.
- **Should a restriction next to a repair count against it?** Only its own stretch counts. A machine that stops partway through a long dip can cause a restriction just past its end. The reports show that, but the repair is said to be holding.
- **Should a small overlap end a repair's life?** A later visit to even one of its sleepers does, as reworked. The rest of the stretch could go on being judged instead.
- **Should a restriction that comes and goes within a day end a life?** It doesn't, since a life isn't judged between trains. On rough track, a dip has been seen 0.1 mm deeper at midday than on any evening so far.
- **Must every dip deepen in the unloaded rail?** The rail spans one that's less than about 5 m long, so it may get a little shallower while a gap opens under it. A table needs a gap row to see that. Dips could be measured under load instead.

## Rules that must always hold
1. A repair only raises track, and never by more than its lift limit.
2. A fixed bridge never moves, and a repair moves nothing outside its stretch.
3. Passing trains never undo settlement: neither the rail nor the stone under it comes back up.
4. Each sleeper is in at most one reported restriction, at the lowest speed that the table requires there. A sleeper that needs one is never left out.
5. The load that an unsupported sleeper doesn't carry goes to its neighbors, and none of it is lost.
6. A repair is never reported to last past a day when its stretch needs a restriction, either before that day's trains or after them.
7. Neither trains nor repairs change the ground's stiffness. Only a repair loosens the stone, and only trains firm it.
8. Trains wear the track as it is, to within `design.step`, and never as it was before it settled or was repaired.
9. The rail only sinks after the stone. From a survey, trains never lower it further than they've lowered some of the stone.
10. A train that the track gives way under wears nothing, either then or later.

## Other rules
- A defect of exactly a row's size counts, so a row of size 0 also restricts perfect track.
- Wheels take the track to go on as it is at each end.
- A wheel's load is shared among its own sleeper and the 8 on each side. Over a longer run of hanging sleepers, the rail goes down until some of those touch.
- The rail keeps the shape of the survey as its own, so a surveyed kink tends to come back after a repair. A new track that's made from a profile takes that as a fresh survey, and won't wear exactly as the old one would have.
- A survey shows the rail at rest, however many sleepers hang in a row. Its weight doesn't close a surveyed gap, which only narrows as far as the neighbors sink. A gap on a bridge never changes.
- In a forecast, each day has its visits first, and then each service's trains in the order given. A service of one train a week runs on days 6, 13 and so on.
- A repair's life is judged after each day's trains, and after the machines on a day with visits.
- A visit on a later day to any of a repair's sleepers, other than those on a bridge, ends that repair's life as reworked. Visits on the same day are judged together.
- A plan with a visit that's off the track is refused, even if the visit falls after the plan's end.
- The track gives way if a wheel's force would pass 10 MN, a gap one meter, or the stone's level 10 km below the datum. A run then stops, and keeps the wear of the trains before. A forecast returns only the day and the sleeper.
