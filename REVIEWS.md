# Reviews

## 2027-01-09, at 790235e

One bug was found.

### Bug: "No line was found" on a course with a wide, easy way down

    slope 30 60
    start 22
    carve 10
    skid 0.4
    gate 15 20 right
    heights 4 4 4 4
    heights 0 0 4 4
    heights 0 0 4 4
    heights 0 0 4 4
    heights 0 0 0 0
    heights 0 0 0 0
    heights 0.5 0.5 0.5 0.5

Run it with `--skate`.

- **The right answer** is a finish in 20.10 s or less, and exit 0. A skier who never turns passes the pole 7 m away on its open side, and finishes in 20.10 s at 18 km/h. The program times that very run for the aimer if the pole is moved to `gate 21.7 20 right`. With `gate 16 20 right`, which only takes room away, the planner finishes in 17.62 s. README.md and NOTES.md only allow the search to overlook "a very narrow way", one that "needs the tightest skids and has only centimetres to spare".
- **What it did:** it printed `The planner missed the finish: ran out of speed.` and `No line through this course was found.`, and exited with 1.

It also happens without `--skate`, and with no rise before the finish:

    slope 45 121
    carve 10
    skid 0.4
    gate 22 70 right
    heights 10 10 10 10
    heights 6.5 6.5 9.2 9.2
    heights 4 4 8.4 8.4
    heights 3 3 7.6 7.6
    heights 2 2 6.8 6.8
    heights 1 1 3.5 3.5
    heights 0 0 0 0
    heights 0 0 0 0
    heights 0 0 0 0
    heights 0 0 0 0
    heights 0 0 0 0
    heights 0 0 0 0
    heights 0 0 0 0

- **The right answer** is a finish. Add `gate 29 30 right` before the other gate, and the planner finishes in 23.15 s and even the aimer in 25.08 s. Both runs are legal without that gate. In a separate model of the physics, carved lines that keep to 26, 28, 30, 32 or 35 m from the left edge all finish.
- **What it did:** the same two lines, and exit 1.

Both hills have one side that drops early and one that drops late, and then a run-out. Of 81 such hills with `--skate` and a rise at the end, 13 had no line until a gate was added. It's rare on random hills: 2 of 550 had no line where a mirrored copy, or one with worse skis, had one.

### For the owner to decide

Each of these follows the rules as written, but could mislead a coach.

- **A skid can stop a skater on level snow.** This is the open question in NOTES.md. The ticket says that such a step ends at 2 m/s. With `--skate`, `slope 20 30`, `carve 10`, `skid 7`, gates `13 10 right` and `8 20 left`, and every height 0, the aimer "ran out of speed". He finishes with `skid 6`.
- **A tilt that nobody could see rules out skating.** With `--skate`, `slope 20 30`, `carve 10`, `skid 0.4`, `gate 12 15 right` and two rows of `heights 0 0.01`, the snow rises 1 cm in 20 m across the hill. The aimer runs out of speed before the gate, and the planner gets there by skidding through 158 degrees. A measured flat will seldom be exactly level.
- **A skid can stop a skier at half of README.md's "about 8 or more".** With `slope 40 50`, `carve 10`, `skid 4`, gates `30 10 right`, `12 20 left` and `24 34 right`, and rows `20 20` and `0 0`, the aimer runs out of speed on a 22 degree slope. Just short of stopping, he crawls: with `--skid 7.2`, the club hill takes him 185.62 s, and one section takes 32 s though he passes its two gates at 14 and 22 km/h.
- **A shared turn can make the planner look as late as the aimer.** In the lesson on examples/hairpin.txt, the planner has `above` 0.0 and `early` 0% at gates 3 and 5. Those turns are measured at the first gate of each pair, and he makes them around the second.
- **The sheet's cross can hide a pole's number.** See gate 5 of the hairpin with `--carve 12.345 --skid 0.455 --skate`. The panel's title still gives it.
- **A name of over about 100 characters runs off the animation's edge.** The sheet sets it smaller.

### Also tried, with no bug found

- 1,000 random courses, each built around a known line with at least half a metre to spare, on steep, gentle and skated ground. A line was always found, and was never over 0.02 s slower than the known one.
- The aimer's finishing times on those and on the 550 random hills, against a model written in Python. His turns' `above`, `out` and `early` matched it on 87 courses.
- Those 550 against mirrored copies, worse skis, poles that leave less room, and no skating. Where both had a line, none of these was over 3% quicker.
- 1,500 extreme courses, with cliffs, slopes of 1 m, gates a millimetre apart and skis at their limits. None panicked, and every SVG was well formed.
- The largest course, by slow/largest.sh, and a 160 m hill with a height every 10 cm, which took 14 s.
- Odd names and numbers, CRLF, UTF-16, a course given twice, links, pipes, missing folders and a full standard output. A file that's cut off within a row's last number or between rows is read as another hill, which the format gives no way to tell.
- Both pictures, by eye in Chromium.

## 2027-01-09, at 6f173cf

A second review of the same code, which looked where the first didn't. One more bug was found. It gives the same wrong answer as the one above, which is still open, but on other courses.

### Bug: "No line was found" on an even slope, with a wasteful skid

    slope 30 26
    carve 25
    skid 6
    gate 19 10 right
    gate 13 18 left
    heights 9 9
    heights 0 0

- **The right answer** is a finish in 16.43 s or less, and exit 0. The program's own `track.ski` and `referee.judge` give that time for the line below, which has a heading for each step, in units of 10,000. It still finishes with both poles moved half a metre toward it, and its tightest turn has a radius of 5.3 m, where a skid can make 3 m. NOTES.md only allows the search to overlook a way that "needs the tightest skids and has only centimetres to spare".

      19 38 57 76 76 57 38 19 0 -19 -38 -57 -66 -73 -77 -80 -80 -76 -72 -68 -64 -60 -56 -52 -48 -44

- **What it did:** it printed `The planner missed gate 2: wrong side of the pole.` and `No line through this course was found.`, and exited with 1. With `--skid 5.9` the planner finishes in 12.15 s. It also finds no line with `--skid 7` or `--skid 8`, where there are lines of 16.68 s and 20.60 s.

It takes a skid far above the suggested 0.4. Of 200 even slopes with `skid 6` and two to four gates, 16 had no line, and 14 of those have one that the program's referee passes, though half of them all but stop on the way. So do 9 uneven slopes with `skid 8`. None of 800 even slopes with a skid of 2 to 5 showed it.

### For the owner to decide

Each of these follows the rules as written, but could mislead a coach.

- **Worse skis can give the planner a much quicker time.** README.md says that the search may not find the very quickest line, and with a wasteful skid it can be over 10% off. On examples/flat-start.txt with `--skate --carve 14`, he takes 25.81 s with `--skid 15` and 22.92 s with `--skid 20`.
- **The sheet can show a skid where its figures say there's none.** On the club hill with `--carve 12`, gate 7 has a full-width skid band on the planner's track, beside `skid` 0 and `lost` 0.0, and under "skidded through 0 degrees". A skid of a fraction of a degree is drawn like a hard one.
- **The aimer can straddle a close gate with turning to spare.** With `slope 20 12`, `carve 8`, `skid 0.4`, `gate 8.5 3 left` and rows `3 3` and `0 0`, he straddles. He spreads each turn over its whole step, so he uses less than his tightest turn in the last two. A 3 m arc and then a straight line would pass 0.3 m from the pole.

### Also tried, with no bug found

- The planner against a separate search on an even grid, written in C, on about 2,000 random courses: giant slalom on skis of 17 to 50 m, gentle hills, moguls, side slopes, run-outs, gates 2 to 9 m apart, and skating on bumpy flats. With a skid of up to 1.5, the planner was never over 2% slower, and overlooked a line on three. Two of those have only centimetres to spare, and I found no wide line on the third.
- The three examples and README.md's course, each on 96 pairs of `--carve` and `--skid`.
- Options that are repeated, joined or empty, or whose value looks like an option, and output names such as `-`, /dev/stdout, `course/` and `missing/../course`. The course was never replaced, even when read from /dev/stdin.
- Names with control characters, non-characters, markup and emoji. Both pictures stayed well formed.
- A 10 km course that's impossible only at its last gate, which was given up in 137 s and 255 MB.
- In Chromium, the animation paused in mid-race, including 700 s into a 10 km course, and the sheet printed to PDF, which is one A4 page.
