# Notes

## Open questions about the spec
None.

## Rules that must always hold
1. A run only gets a finishing time if it passed every gate, in order, on the correct side.
2. A run that doesn't finish is told the first gate that it missed, and a clean run is never accused.
3. A turn that's tighter than the carving limit always costs speed, and a carved one is never charged for a skid.
4. Section times are whole hundredths, and add up exactly to the finishing time.
5. The race is fair: both skiers have the same start, snow and skis, and the same referee.
6. The searched line is never slower than the skier who aims at each gate.
7. The picture shows the runs that were timed.
8. Nobody gets over ground that he hasn't the speed to climb, however narrow it is.
9. An aimer who has come round to his line before he gets to a pole isn't told that he straddled it, however steeply he comes in, up to the limit on heading.
10. The aimer takes no notice of any gate but the next.
11. A finisher's skids by turn add up exactly to the degrees that his result gives.
12. Every figure and mark of a lesson comes from the runs that were timed, and nobody is given a turn at or after a gate that he missed.
13. Asking for a lesson changes no time, and nothing in the animation.
14. Skating never takes a skier above 2 m/s, and never helps him on a step that rises outside the level squares.
15. Every pole on the sheet is where the course has it.

## Other rules
These add to what SPEC.md and README.md say.

### The course and the referee
- Numbers in a course are rounded to three places. Heights are from -10000 to 10000 m, and are blended in straight lines between the grid's points.
- A gate is one turning pole, with no outer pole. It needs half a metre of slope on its open side.
- A skier whose track comes within 20 cm of a pole, from any direction, has straddled it. That miss is marked where he's level with the pole.
- A skier who runs out of speed or leaves the slope misses the next gate, or the finish.
- The clock drops what's below a hundredth, and sections and gaps are differences between its readings.

### Skiing and skating
- Both skiers push off straight down the map. They never pole or leave the snow, and never head more than about 78 degrees from straight down the map.
- The tightest skid has a radius of 3 m, or the carving limit if that's smaller.
- Snow friction is 0.06 of the load, which a turn adds to, so even a carved turn is slightly slower than going straight. Air drag is that of a 50 kg skier.
- A step meets the ground along the straight line between its ends.
- A skated step takes its length over the snow, divided by the mean of the speeds at its two ends.
- With `--skate`, a skid only stops a skier on a step that he may not skate, or where even carving would leave him at just 2 m/s and the skid wastes all of that (rule 3).

### The aimer and the planner
- Before each step, the aimer wants the heading whose straight line passes 0.3 m from the next pole, on its open side, measured square to that line. If he's within 0.3 m of the pole already, he wants his bearing to it turned by a right angle toward that side. If that's further across the hill than a skier may head, or up it, he wants the limit on that side.
- He turns toward that heading as hard as he can, spreading each turn over its whole step, and goes straight down after the last gate. If he can't come round in time, he misses.
- There's one exception to turning as hard as he can. On skis that carve tighter than 3 m, toward a gate that's less than 20 cm below the one before, he doesn't steepen a heading that's already over 50 degrees. That keeps him off a pole that he's level with but not yet past (rule 9). He can't look back at it (rule 10), so he also holds back in some such places where the turn would have been safe.
- The search makes up to three brisk sweeps, which look for time. Only if neither they nor the aimer finish does it make up to two dogged ones, which look for any way down.
- If no line is found, the tables and pictures show the attempt that passed most gates, and of those, the one that got furthest down toward the next. A dogged sweep's is only shown if it got further than all before it.

### The animation
- It loops at real speed, and a viewer that can't animate shows the end of the race. With 20 gates or more, the gap chart has a row for every few gates.
- A skier who misses a gate skis on. One who halts is shown at the end of his last whole step, which can be a few metres short of the edge or the rise that halted him.
- With `--skate`, the line about the gates and the skis ends with `Both skiers may skate.`, here and in the table and the sheet. It fits in both pictures.

### Measuring a turn
- A turn is measured at the run's start and the ends of its steps, with headings in degrees, positive toward the gate's open side. Ranges include both ends.
- His widest heading is the greatest from the level of the gate before the whole row, or the start, to that of the pole where the turn is given. The turn starts at the last of those points that's within 2 degrees of it.
- The turn's reach ends level with the next gate that has the other side or that he missed, or else where his run ends. His final heading is the least from this pole's level to there, and the turn's size is from widest to final.
- The first turn also takes all the skids before its start, and the last takes those to the end of its reach. The start of a turn of under 5 degrees still divides the skids.
- `skid` is the difference between two running totals, each rounded to a whole degree. `lost` adds up how much slower each step ends than if it were carved, with any skating that he'd do then.
- Halves are rounded away from zero, and -0.0 is never printed.

### The sheet
- It's a still SVG on one white, upright page, with its gates in course order. Every mark is inside its panel, no words overlap, and the skiers can be told apart in black and white.
- Its gates are ranked by the aimer's `lost` as printed, counting `-` as 0, and the earlier gate wins a tie. A missed finish takes no panel, and is told at the top of the page.
- A panel's view is set only by its own pole, the turns' starts, both skiers as they're level with the pole, any miss of that gate, and those of the turns' skids that are within 15 m of the pole.
- A turn of under 5 degrees has no mark for its start. A shared turn's start is marked only at the gate where it's given, and the panels of the row's other gates name that one.
- Every skidded step has the same band, even one too slight to show in the figures.
- A panel's own pole is black, and the others are grey. Another pole's number is plain and level with it. It's left off only where it would leave the map, or overlap the flag, a pole, the mark of a start or a miss, or the number of an earlier gate. It may cross a track.
- A panel's grid runs through its pole. If lines a metre apart would be under 1 mm apart on paper, which takes a view over about 70 m long or 45 m wide, the squares are 10, 100 or 1000 m. Each panel says how large they are.
- A long name is set smaller, and is cut after 100 characters. In the animation it isn't, and can run off the edge.

### Files and refusals
- A picture replaces a file of the same name, unless that's the course itself.
- A lesson is refused, with nothing written, on a course with no gates, or if the sheet would replace the course or the animation under any name, even if the animation isn't there yet. So is `--gates` without `--lesson`, with a repeat, or with anything but one to six of the course's gate numbers and the commas between them.
- The animation is saved before the sheet, and if the sheet can't be saved, no tables are printed. On a disk that ignores case, a clash such as `Race.svg` with `race.svg` may only show between the two. The sheet is still refused, and the animation is kept.
