# Reviews

## 2027-01-07, at f3b0bc1
Tried through callers in C++ that aren't committed. Unless a case says otherwise, the design is the ordinary one, track is level with stiffness 60,000, a repair has a lift limit of 30 mm and a chord of 40, and the freight train is README.md's.

These found nothing wrong:
- README.md's three examples, and 1,500 random plans against running the trains by hand and applying the table and its clearances by brute force.
- 31,000 random tracks with trains and repairs, on realistic designs and over the whole ranges. None panicked, and no train raised a rail.
- Numbers out of range in a survey, design, table, plan and order. Clearances, margins, rests and chords of 2^56.
- Eight threads on one track, half of them being refused, and memory over thousands of refused calls.
- A track mirrored, tilted, and on another datum. The default step against a step of 0, which differed by at most 0.14 mm after 150,000 trains.
- Times for 100 km, ten years, very soft spots, nightly shifts, and clearances from 0 to 100,000,000.

### Bug: a timetable of different trains takes minutes where README.md says seconds
- **Input.** `rough_survey(16'666)` from hosts/cpp/main_line.cpp, which is 10 km. The plan has 365 days, the row `dip_limit(8, 8'000, 120)`, and no visits or order. It has 100 freight trains a day that differ only in length: for `i` from 0 to 99, the service `{{21 + 2 * i, 22'500, 2'000, 90}, 7}`.
- **Right answer.** A forecast in seconds. README.md says that "a year of 100 trains a day takes about 2 seconds on 10 km of rough track", and warns only of more than 512 different trains. The ticket for clearances also asks for "only seconds". With 120 axles on every train, which is the same axles a day, this plan takes 2.9 s, and no height differs by more than 0.08 mm.
- **What it did.** It took 215 s, which is 74 times as long. With ten different lengths it took 20 s. main_line.cpp's mix of trains takes 1.9 s, but 50 s when each of the day's 100 has its own axle load, and 180 s with 350 loads at two trains a week each. Nothing changes suddenly at 512: 512 and 513 different trains took the same time.

### For the owner to decide
Each of these is a gap that README.md, NOTES.md or the header names, so none is counted as a bug. The worst come first.
1. **Saving a profile and loading it again can more than halve a repair's life.** Take 100 sleepers, with stiffness 25,000 on 46..55, and the row `dip_limit(8, 7'000, 60)`. Run 20 freight trains a day until it's restricted, which takes 569 days. A repair of 30..70 then lasts 390 days, but 153 on `Track(track.profile())`. NOTES.md says only that such a track "won't wear exactly" as before, and README.md doesn't warn of it. A profile is all that a planner can save, and every surveyed dip is treated this way.
2. **A clearance can have a sound repair called ineffective.** This is NOTES.md's open question. Take 1,000 sleepers, with 100 and 550 at -9 mm, and the row `dip_limit(1, 8'000, 80, 500)`. A repair of 90..110 cures its dip and is called ineffective, for a fault 264 m away. With no clearance it holds.
3. **A caller that names the C type of a row no longer compiles,** though the ticket says "Today's callers need no change". Passing a `std::vector<trackbed_Limit>` to `trackbed::find_restrictions` compiled at 86eb995. No caller in hosts/ does that, so ask whether the surveyors' planner does. Nor does `auto [defect, size, speed, clearance] = limit` compile.
4. **One bad height loses a whole forecast.** With one sleeper of 1,000 surveyed a meter low, and main_line.cpp's express, the only answer is `Collapse` on day 0. It does name the sleeper.
5. **With no rest, a dip that can't be cured takes every shift.** A dip on a bridge's second sleeper was booked on all 30 nights, and a milder one stayed restricted. A rest of 1 cured the milder one.
6. **A large step gives a wrong life with no warning.** README.md's example lasts 203 days, but 181 with a step of 1 mm, and 407 with 10 mm.

Three more are as README.md warns, and the owner has already settled them: a 20 mm dip at the track's end is missed, a table with no gap row misses 20 mm gaps, and a repair that stops partway through a dip can hold while it causes a restriction next to it.
