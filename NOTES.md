# Notes

## Open questions about the spec
- **Is the lift limit for one visit, or for all visits together?** It's taken to be for one visit, and each visit gives its own. It limits how far the rail rises, so the stone under a hanging sleeper rises by its gap as well.
- **Do trains obey the restrictions that a forecast finds?** They don't. They run at the speeds that the planner gave, which wears the track faster, so a repair's life errs on the short side.
- **What makes a stretch need a restriction?** The spec leaves that to "the user's table". A row here names a dip, a hump or a gap under the sleeper, how large it has to be, and a speed.
- **Which law does the stone follow?** The spec gives none. README.md has the one that's used. Its default constants are plausible, but haven't been fitted to any real line.

## Rules that must always hold
1. A repair only raises track, and never by more than its lift limit.
2. A fixed bridge never moves, and a repair moves nothing outside its stretch.
3. Passing trains never undo settlement: neither the rail nor the stone under it comes back up.
4. Each sleeper is in at most one reported restriction, at the lowest speed that the table requires there. A sleeper that needs one is never left out.
5. The load that an unsupported sleeper doesn't carry goes to its neighbors, and none of it is lost.
6. A repair is never reported to last past the day when its stretch needs a restriction.
