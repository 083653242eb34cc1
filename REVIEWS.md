# Reviews

## 2027-01-09, at 790235e

One bug was found.

### Bug: "No line was found" on a course with a wide, easy way down

    slope 30 60
    start 22
    carve 10
    skid 0.4
    gate 15 20 right
    heights 4 4 4 4
    heights 0 0 4 4
    heights 0 0 4 4
    heights 0 0 4 4
    heights 0 0 0 0
    heights 0 0 0 0
    heights 0.5 0.5 0.5 0.5

Run it with `--skate`.

- **The right answer** is a finish in 20.10 s or less, and exit 0. A skier who never turns passes the pole 7 m away on its open side, and finishes in 20.10 s at 18 km/h. The program times that very run for the aimer if the pole is moved to `gate 21.7 20 right`. With `gate 16 20 right`, which only takes room away, the planner finishes in 17.62 s. README.md and NOTES.md only allow the search to overlook "a very narrow way", one that "needs the tightest skids and has only centimetres to spare".
- **What it did:** it printed `The planner missed the finish: ran out of speed.` and `No line through this course was found.`, and exited with 1.

It also happens without `--skate`, and with no rise before the finish:

    slope 45 121
    carve 10
    skid 0.4
    gate 22 70 right
    heights 10 10 10 10
    heights 6.5 6.5 9.2 9.2
    heights 4 4 8.4 8.4
    heights 3 3 7.6 7.6
    heights 2 2 6.8 6.8
    heights 1 1 3.5 3.5
    heights 0 0 0 0
    heights 0 0 0 0
    heights 0 0 0 0
    heights 0 0 0 0
    heights 0 0 0 0
    heights 0 0 0 0
    heights 0 0 0 0

- **The right answer** is a finish. Add `gate 29 30 right` before the other gate, and the planner finishes in 23.15 s and even the aimer in 25.08 s. Both runs are legal without that gate. In a separate model of the physics, carved lines that keep to 26, 28, 30, 32 or 35 m from the left edge all finish.
- **What it did:** the same two lines, and exit 1.

Both hills have one side that drops early and one that drops late, and then a run-out. Of 81 such hills with `--skate` and a rise at the end, 13 had no line until a gate was added. It's rare on random hills: 2 of 550 had no line where a mirrored copy, or one with worse skis, had one.

### For the owner to decide

Each of these follows the rules as written, but could mislead a coach.

- **A skid can stop a skater on level snow.** This is the open question in NOTES.md. The ticket says that such a step ends at 2 m/s. With `--skate`, `slope 20 30`, `carve 10`, `skid 7`, gates `13 10 right` and `8 20 left`, and every height 0, the aimer "ran out of speed". He finishes with `skid 6`.
- **A tilt that nobody could see rules out skating.** With `--skate`, `slope 20 30`, `carve 10`, `skid 0.4`, `gate 12 15 right` and two rows of `heights 0 0.01`, the snow rises 1 cm in 20 m across the hill. The aimer runs out of speed before the gate, and the planner gets there by skidding through 158 degrees. A measured flat will seldom be exactly level.
- **A skid can stop a skier at half of README.md's "about 8 or more".** With `slope 40 50`, `carve 10`, `skid 4`, gates `30 10 right`, `12 20 left` and `24 34 right`, and rows `20 20` and `0 0`, the aimer runs out of speed on a 22 degree slope. Just short of stopping, he crawls: with `--skid 7.2`, the club hill takes him 185.62 s, and one section takes 32 s though he passes its two gates at 14 and 22 km/h.
- **A shared turn can make the planner look as late as the aimer.** In the lesson on examples/hairpin.txt, the planner has `above` 0.0 and `early` 0% at gates 3 and 5. Those turns are measured at the first gate of each pair, and he makes them around the second.
- **The sheet's cross can hide a pole's number.** See gate 5 of the hairpin with `--carve 12.345 --skid 0.455 --skate`. The panel's title still gives it.
- **A name of over about 100 characters runs off the animation's edge.** The sheet sets it smaller.

### Also tried, with no bug found

- 1,000 random courses, each built around a known line with at least half a metre to spare, on steep, gentle and skated ground. A line was always found, and was never over 0.02 s slower than the known one.
- The aimer's finishing times on those and on the 550 random hills, against a model written in Python. His turns' `above`, `out` and `early` matched it on 87 courses.
- Those 550 against mirrored copies, worse skis, poles that leave less room, and no skating. Where both had a line, none of these was over 3% quicker.
- 1,500 extreme courses, with cliffs, slopes of 1 m, gates a millimetre apart and skis at their limits. None panicked, and every SVG was well formed.
- The largest course, by slow/largest.sh, and a 160 m hill with a height every 10 cm, which took 14 s.
- Odd names and numbers, CRLF, UTF-16, a course given twice, links, pipes, missing folders and a full standard output. A file that's cut off within a row's last number or between rows is read as another hill, which the format gives no way to tell.
- Both pictures, by eye in Chromium.
