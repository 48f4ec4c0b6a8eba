# Reviews

## 2027-01-07, at f3b0bc1
Tried through callers in C++ that aren't committed. Unless a case says otherwise, the design is the ordinary one, track is level with stiffness 60,000, a repair has a lift limit of 30 mm and a chord of 40, and the freight train is README.md's.

These found nothing wrong:
- README.md's three examples, and 1,500 random plans against running the trains by hand and applying the table and its clearances by brute force.
- 31,000 random tracks with trains and repairs, on realistic designs and over the whole ranges. None panicked, and no train raised a rail.
- Numbers out of range in a survey, design, table, plan and order. Clearances, margins, rests and chords of 2^56.
- Eight threads on one track, half of them being refused, and memory over thousands of refused calls.
- A track mirrored, tilted, and on another datum. The default step against a step of 0, which differed by at most 0.14 mm after 150,000 trains.
- Times for 100 km, ten years, very soft spots, nightly shifts, and clearances from 0 to 100,000,000.

### Bug: a timetable of different trains takes minutes where README.md says seconds
- **Input.** `rough_survey(16'666)` from hosts/cpp/main_line.cpp, which is 10 km. The plan has 365 days, the row `dip_limit(8, 8'000, 120)`, and no visits or order. It has 100 freight trains a day that differ only in length: for `i` from 0 to 99, the service `{{21 + 2 * i, 22'500, 2'000, 90}, 7}`.
- **Right answer.** A forecast in seconds. README.md says that "a year of 100 trains a day takes about 2 seconds on 10 km of rough track", and warns only of more than 512 different trains. The ticket for clearances also asks for "only seconds". With 120 axles on every train, which is the same axles a day, this plan takes 2.9 s, and no height differs by more than 0.08 mm.
- **What it did.** It took 215 s, which is 74 times as long. With ten different lengths it took 20 s. main_line.cpp's mix of trains takes 1.9 s, but 50 s when each of the day's 100 has its own axle load, and 180 s with 350 loads at two trains a week each. Nothing changes suddenly at 512: 512 and 513 different trains took the same time.

### For the owner to decide
Each of these is a gap that README.md, NOTES.md or the header names, so none is counted as a bug. The worst come first.
1. **Saving a profile and loading it again can more than halve a repair's life.** Take 100 sleepers, with stiffness 25,000 on 46..55, and the row `dip_limit(8, 7'000, 60)`. Run 20 freight trains a day until it's restricted, which takes 569 days. A repair of 30..70 then lasts 390 days, but 153 on `Track(track.profile())`. NOTES.md says only that such a track "won't wear exactly" as before, and README.md doesn't warn of it. A profile is all that a planner can save, and every surveyed dip is treated this way.
2. **A clearance can have a sound repair called ineffective.** This is NOTES.md's open question. Take 1,000 sleepers, with 100 and 550 at -9 mm, and the row `dip_limit(1, 8'000, 80, 500)`. A repair of 90..110 cures its dip and is called ineffective, for a fault 264 m away. With no clearance it holds.
3. **A caller that names the C type of a row no longer compiles,** though the ticket says "Today's callers need no change". Passing a `std::vector<trackbed_Limit>` to `trackbed::find_restrictions` compiled at 86eb995. No caller in hosts/ does that, so ask whether the surveyors' planner does. Nor does `auto [defect, size, speed, clearance] = limit` compile.
4. **One bad height loses a whole forecast.** With one sleeper of 1,000 surveyed a meter low, and main_line.cpp's express, the only answer is `Collapse` on day 0. It does name the sleeper.
5. **With no rest, a dip that can't be cured takes every shift.** A dip on a bridge's second sleeper was booked on all 30 nights, and a milder one stayed restricted. A rest of 1 cured the milder one.
6. **A large step gives a wrong life with no warning.** README.md's example lasts 203 days, but 181 with a step of 1 mm, and 407 with 10 mm.

Three more are as README.md warns, and the owner has already settled them: a 20 mm dip at the track's end is missed, a table with no gap row misses 20 mm gaps, and a repair that stops partway through a dip can hold while it causes a restriction next to it.

## 2027-01-07, again, at f39199e
This looks where the review above didn't, with the same defaults, and again through callers in C++ that aren't committed. That review's bug and gaps still stand, since no code has changed.

These found nothing wrong:
- 460,000 short tracks made of repeating and mirrored patterns, so that gaps and stiffnesses tie, with axles of 20 kg to 100 t. None panicked.
- Level and nearly level track at up to 350 km/h for 18 years, dips of seven lengths, and README.md's example moved along the track.
- 150 repairs' lives with the default step and with 0, half of them on refitted stone. Just one differed by over 15% and five days, where a gap peaked within 0.04 mm of its row's size.
- Times for one train a call, 100 rows, daily reports, noisy surveys, 30 years, and three million booked visits.
- Calls before `main`, after `fork`, on a small stack, and with floating-point traps on. Tracks moved between thousands of threads, with sanitizers on the C++ side. A defect's kind or a `bool` that's out of range is refused.

### Bug: a soft spot closes a surveyed void far away, and its restriction vanishes
- **Input.** Take 500 sleepers, with a gap of 5 mm on 100..300 and stiffness 25,000 on 90..100. The plan has 365 days, 20 freight trains a day, the row `gap_limit(4'000, 40)`, and no visits or order.
- **Right answer.** Most of the void is still restricted at the end. Without the soft spot, 101..299 is, and sleeper 290 has sunk 2.1 mm and hangs by 4.6 mm. The soft spot is 114 m from that sleeper, and a wheel's load reaches only 8 sleepers, so it should make no difference there. NOTES.md says that the rail's weight doesn't close a surveyed gap, "however many sleepers hang in a row". It does let a gap narrow as the neighbors sink, but here those hang too, and the stone under them has sunk only 1.7 mm either way.
- **What it did.** The whole void's rail sank as far as the soft spot's edge. Sleeper 290 sank 6.5 mm, and hangs by 0.2 mm. The count first reached 0 on day 52, and the last report has no restriction, so unrepaired track is given full speed. A monthly order from day 180, with a length of 500 and a margin of 5, books nothing, though it books 96..304 without the soft spot.
- **Like cases.** It's the same with a void of 50 sleepers, at the default step or at 0, and with one of 2,000, whose far end is 1.2 km away. It needs no soft ground: if sleeper 110 alone is surveyed with no gap, the count reaches 0 on day 55.

### For the owner to decide
1. **A designed vertical curve is taken for a dip, and a standing order fills it in.** Take 1,000 sleepers of perfect track, where a curve of radius 5,000 m in the middle joins gradients of -1% and +1%. `dip_limit(16, 7'000, 60)` restricts 422..579, and one repair of the whole track lifts the curve by 14 mm. With no trains at all, a weekly order with `dip_trigger(8, 2'000)`, a length of 500 and a margin of 16 books 323 visits in a year, and raises the bottom by 468 mm. That follows the rules, but README.md doesn't say that a planner has to subtract the designed levels first.
2. **Trains ignore restrictions, so a restricted fault can grow far too fast.** NOTES.md names this, and README.md doesn't. One sleeper at -9 mm is restricted by `dip_limit(8, 7'000, 60)` from the start. After three years of 100 of main_line.cpp's expresses a day, it hangs by 7.3 mm. At the 60 km/h that the report asks for, it hangs by 0.2 mm.
3. **A forecast's time grows with how fast the stone settles.** main_line.cpp's year on 10 km took 2.9 s, but 25 s on ground a quarter as stiff, and 24 s with `stone.rate` ten times as high. README.md tells users to fit the stone, and says this only of loose stone.
