# The Line Through the Gates

`gateline` helps a ski coach show young racers why turning early pays off. You describe a slalom course on uneven ground, and it races two skiers down it. The *planner* takes a quick line that the program has searched for. The *aimer* looks only at the next gate, and points his skis to pass 0.3 m from its pole. The program prints their times, and saves an animation in which both leave tracks and lean into their turns while the gap grows.

## A first race

Run these two commands in this folder. The first builds the program as tmp/main, and you only need it once.

    stet build
    tmp/main examples/first-turns.txt

The second prints this:

    First turns
    2 gates. The skis carve down to 8 m, and a degree of skid wastes 0.6% of the speed.

                               Planner                    Aimer
                 section    time  km/h    section    time  km/h      gap
    Gate 1          2.28    2.28    26       2.31    2.31    26    +0.03
    Gate 2          1.44    3.72    34       1.61    3.92    31    +0.20
    Finish          0.94    4.66    38       1.07    4.99    34    +0.33

    The planner finished in 4.66 s, and skidded through 0 degrees.
    The aimer finished in 4.99 s, and skidded through 40 degrees.
    The planner wins by 0.33 s.

It also saves the animation as race.svg. Open that in a web browser to see it play.

The table has a row for each gate and one for the finish, and three columns for each skier.

- `section` is the seconds that he took since the gate before, or since the start.
- `time` is the seconds since the start, so it's the sum of his sections so far.
- `km/h` is his speed as he passes.
- `gap`, at the end, is the aimer's time less the planner's. A plus means that the aimer is behind.

Here the two are almost level at gate 1. But the planner has already begun his turn, while the aimer has to skid round after the pole. That leaves him 3 km/h slower at gate 2, and he loses by 0.33 s. The degrees under the table say how much of each skier's turning was too tight for his skis to carve.

A skier who misses a gate has `missed` in that row and no later times. The line under the table says whether he passed on the wrong side, straddled the pole, ran out of speed or left the slope.

## Writing a course

A course is a plain text file. This is examples/first-turns.txt, which you can copy and change.

    name First turns    # optional
    slope 16 30         # width and length on the map, each from 1 to 10000
    start 8             # from the left edge; optional, and the middle by default
    carve 8             # radius of the tightest turn that the skis can carve, from 1 to 1000
    skid 0.6            # percent of the speed lost for each degree of skid, from 0.001 to 100
    gate 10 10 right    # from the left edge, down from the start, and the side to pass on
    gate 6.5 21 left
    heights 8 8.5 8     # the row at the start, from the left edge to the right
    heights 4 3.5 4.5   # rows and columns are evenly spaced, with at least two of each
    heights 0 0 0       # the row at the finish

Distances and heights are in metres. Left and right are as seen from the finish, looking up the hill, as in the picture, so the picture's left is the skier's right. The side to pass on is a gate's *open* side, and the other is its *closed* side. List the gates from the top down. The finish is the slope's whole bottom edge. A `#` begins a comment, even in the name.

For `skid`, start from about 0.4. Only the degrees that the skis couldn't carve are charged, but those of each step, which goes up to a metre down the hill, are added up. So a wasteful skid can stop a skier dead even on a steep slope, like a hockey stop, and his run ends there. That happens soonest when he turns back from steeply across the hill. It takes a `skid` of just under 4 with `carve 10`, and just over 2.6 on the straightest skis. A smaller one can still leave him crawling, or without the speed to get over gentle ground.

A turn's radius is measured on the map, like every other distance. On a 20 degree slope, the radius on the snow is from 6% less to 13% more than that, and on a steeper one they differ by more.

## Options

These commands try the other examples. `-o` says where to save the animation, and `--carve` and `--skid` race a course on other skis. The next two sections explain `--skate` and `--lesson`.

    tmp/main examples/hairpin.txt -o hairpin.svg        # the aimer misses gate 5
    tmp/main examples/club-hill.txt --carve 14 --skid 1
    tmp/main examples/flat-start.txt --skate
    tmp/main examples/club-hill.txt --lesson sheet.svg

The program exits with 0 if a line was found, 1 if none was, 2 for a mistake in the input, and 3 if the output couldn't be written.

## Skating

Four metres of level snow at the start stop a skier who only glides. With `--skate`, both skiers skate to keep up their push-off speed of 2 m/s, on level ground and on slopes that are too gentle for gliding. It never makes them faster than that.

No measured flat is exactly level, so a square of the heights' grid counts as level if none of its four sides is steeper than 2 in 100, up or down. That's 20 cm in 10 m, and exactly that much counts. He can skate up a rise that's inside such a square, or along its edge. Gliding still meets the true ground.

Nobody skates up anything else. If a step rises anywhere outside the level squares, by however little, he glides the whole of that step and may stop. If he gets over the rise, his next step without one brings him back to 2 m/s.

A skid still costs speed. If carving the turn would leave him at just 2 m/s, the skid takes its share of that, and a very wasteful one can stop him.

## A lesson

`--lesson FILE` prints a second table, of each skier's turn at each gate, and saves an A4 sheet to take up the hill.

- `above` is the metres up the map from the pole to where the turn starts.
- `out` is the metres across the map from the pole to that start, and is positive toward the open side.
- `early` is how much of the turn is done when he's level with the pole.
- `skid` is the degrees that he skidded from this turn's start to the next turn's.
- `lost` is the km/h that those skids cost.

Gates in a row with the same side share one turn. It's given at the outermost of the poles that he passed, which is the one furthest toward their open side, and the others say `same`. A turn of under 5 degrees has `-` for the first three figures. A missed gate says `missed`, and that skier has no later figures. NOTES.md says exactly how a turn is measured.

The sheet has a panel for each of up to six gates: any that a skier missed, and then those where the aimer lost most. `--gates 9,3,4` picks one to six instead. The planner has a solid line and a ring where his turn starts, and the aimer has dashes and a diamond. The panel's own pole has a flag, and any other in view is a smaller dot, with its number on its closed side if there's room. Each panel has its own scale, so count squares from the pole. They're a metre across, unless the panel says otherwise.

## The limits of the search

A usual course takes two or three seconds, and the longest allowed takes a few minutes. Giving up takes a few times as long, and so does finding a line that's easy to overlook. On the longest course, that can be ten minutes and 650 MB.

The search follows a crowd of skiers down the hill, and can't keep them all. If none of the quick ones gets down, it tries twice more, and also keeps those with the most speed and height in hand and those who are furthest to each side. Then it gives up, so exit code 1 doesn't mean that there is no line.

- It can overlook a way with little speed to spare, even if it has room at the poles. That's been seen on gentle, bumpy ground where the skis have to skid, with 40 cm to spare at each pole.
- It can overlook a way with only centimetres to spare at a pole or an edge, or one that needs a skid which all but stops the skier.
- It can overlook a narrow strip of good ground that's far to one side of the gates. The search looks less closely the further out it goes, and 50 m out it treats places that are several metres apart as much the same. A gate on that strip will lead it there.

The line that it finds may not be the quickest. With a very wasteful skid it can be over 10% slower, so worse skis sometimes get a better time.

## What's proved

Stet's prover has shown that these rules hold for every course, whenever the program gives an answer. They don't rule out the program crashing.

**Gates**
- A run gets a finishing time only if it passed every gate in order, on the correct side, and kept 20 cm from every pole. A skier who does that and reaches the finish always gets one.
- Otherwise, the gate that's named is the first that he really missed. The reason that's given is what his track shows.

**Times**
- Each split is the clock's reading at its gate, in whole hundredths. No section time is negative, and the sections add up exactly to each split and to the finishing time.
- If the aimer finishes, so does the planner, in no more time. That's because the planner can always take the aimer's line.
- If no line is found, the run that's shown got at least as far as the aimer and each of the search's five sweeps. That doesn't prove that there is no line.

**Skiing**

A run is made of steps, which each go up to a metre down the hill.

- Both skiers have the same start, snow, skis and referee, and no step jumps over a gate.
- A run only ends early where some turn that the skis can make would stop the skier or take him off the slope. That it's the turn he chose isn't proved.
- A step that turns more tightly than the carving limit ends slower than it would on skis that could carve it. Any other step loses nothing to skidding.
- The heading that the aimer wants for a step depends on no gate but the next.

**Skating**
- Skating only helps on a step that never rises outside the level squares, and which would have stopped the skier or ended below 2 m/s. It never takes him above 2 m/s.
- On a step with no such rise, a skater who carves and stays on the slope ends at 2 m/s or more. So does one who skids, but only if carving would have left him above 2 m/s.

**Pictures and lessons**
- Both tables and both pictures are made from one race, on the course that was read. Each skier's turns are measured on his own run.
- In each row of gates with the same side, a skier has one turn. It's given at the outermost pole that he passed, or the first on a tie, and the others that he passed name that gate. He has none at or after the gate that he missed.
- A finisher's skids by turn add up exactly to his total.

**Where the proofs stop**

The rules above rely on some jobs that aren't proved.
- Reading the course and the options is only tested, and so is all printing and drawing.
- Working out a step is only tested: where it ends, how long it takes, its speed, how much it skids and what that costs. That includes which squares are level, whether the ground rises outside them, and whether he can climb it.
- Measuring how near a step comes to a pole is only tested. Just the 20 cm when he's level with the pole is proved outright.
- Steering is only tested: which gate is the aimer's next, how he aims at it, and whether the search finds a quick line, or any line.
- Working out where a turn starts, its figures, and which skids belong to it is only tested.

## What's only tested

A test tries some courses, where a proof covers them all.

- The motion is compared with the exact solution for a straight run, a circle, the speed of a free fall, and a plain model of each step on bumpy ground, including bumps that are smaller than a step.
- Whether a step rises outside the level squares is compared with walking it in small parts, with exact heights. Skating is compared with the plain model of a step on 3000 random terraces.
- Straddles are compared with walking the whole track and measuring to the pole.
- The aimer's line is checked by measuring square from it to the pole. That he doesn't straddle once he has come round to it is tested at angles up to the limit on heading, and on random courses with gates as little as a millimetre apart.
- The search is compared with trying every sequence of turns on tiny courses, and with lines that are known to exist: on bumpy slopes, on hills where only the high side has the speed to finish, and on skis that waste from 6 to 100% a degree.
- Reading a course and printing the table are tested on examples, including the first race above.
- The scripts in test/ play the animation on eleven courses, which between them end in a win and in every kind of miss, and judge it against the course and the printed table. They use a small viewer of their own, test/viewer.py, and not a browser.
  - test/skiers.py follows each skier's place, time, lean, skis, spray and track, and checks that he keeps clear of the poles and that the map and both cameras agree.
  - test/scoreboard.py adds up the printed table, and reads each camera's times and the gap chart, just before and after each gate.
  - test/markers.py checks the poles, flags, start and finish, and where and when a miss is marked.
- A lesson's figures are compared with a slow model on 1500 random runs with skating and 1500 without. The choice of gates for the sheet is tested on examples.
- Tests check that asking for a lesson changes no time and nothing in the animation, and that the sheet never replaces the course or the animation.
- On fifteen courses, test/sheet.py reads back the sheet's figures, tracks, skids, starts and misses, and judges them against the tables and the animation. It judges each panel's poles and their numbers against the course. It also checks that every mark is inside its panel, that the line about the skis fits both pictures, and that no words overlap, by estimating their widths in Helvetica.
- Odd courses are tried, to see that they don't crash it. Indexes and arithmetic are checked at run time, and so is the order of a course's gates.

## Running the checks

`stet prove --thorough` checks the proofs, and `stet test --thorough --scripts` runs the tests and the scripts in test/. A module's tests are beside it in src/. The tests of the command's options, files and exit codes are in src/main.tests, and those of whole races are in src/end_to_end/.

slow/largest.sh is run by hand. It puts the largest course, and a level one as large with `--skate`, through the program that `PROGRAM` names.
