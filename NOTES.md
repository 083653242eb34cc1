# Notes

## Open questions about the spec
None.

## Rules that must always hold
1. A run only gets a finishing time if it passed every gate, in order, on the correct side.
2. A run that doesn't finish is told the first gate that it missed, and a clean run is never accused.
3. A turn that's tighter than the carving limit always costs speed, and a carved one is never charged for a skid.
4. Section times are whole hundredths, and add up exactly to the finishing time.
5. The race is fair: both skiers have the same start, snow and skis, and the same referee.
6. The searched line is never slower than the skier who aims at each gate.
7. The picture shows the runs that were timed.
8. Nobody gets over ground that he hasn't the speed to climb, however narrow it is.
9. An aimer who has come round to his line before he gets to a pole isn't told that he straddled it, however steeply he comes in, up to the limit on heading.
10. The aimer takes no notice of any gate but the next.
11. A finisher's skids by turn add up exactly to the degrees that his result gives.
12. Every figure and mark of a lesson comes from the runs that were timed, and nobody is given a turn at or after a gate that he missed.
13. Asking for a lesson changes no time, and nothing in the animation.
14. Skating never takes a skier above 2 m/s, and never helps him on a step that rises outside the level squares.
15. Every pole on the sheet is where the course has it.

## Other rules
- A gate is one turning pole and a side, with no outer pole. It needs half a metre of slope on its open side. Left and right are as seen from the finish, so the picture's left is the skier's right.
- A skier whose track comes within 20 cm of a pole, from any direction, has straddled it, and that's a miss. It's marked where he's level with the pole.
- Before each step, the aimer wants the heading whose straight line passes 0.3 m from the next pole, on its open side, measured square to that line. If he's within 0.3 m of the pole already, he wants his bearing to it turned by a right angle toward that side. If that's further across the hill than a skier may head, or up it, he wants the limit on that side.
- He turns toward that heading as hard as he can, and goes straight down after the last gate. If he can't come round in time, he misses.
- There's one exception to turning as hard as he can. On skis that carve tighter than 3 m, toward a gate that's less than 20 cm below the one before, he doesn't steepen a heading that's already over 50 degrees. That keeps him off a pole that he's level with but not yet past (rule 9). He can't look back at it (rule 10), so he also holds back in some such places where the turn would have been safe.
- The tightest skid has a radius of 3 m, or the carving limit if that's smaller. A turn's radius is measured on the map.
- A skid wastes a percentage of the speed for each degree turned beyond what the skis could have carved. A waste of 0 is refused, since a tight turn must always cost speed. The degrees of one step are added up, so a very wasteful skid can stop a skier dead, and he doesn't set off again. With `--skate`, that only happens on a step that he may not skate, or where even carving would leave him at 2 m/s.
- The search makes up to three wide sweeps that look for time. Only if neither they nor the aimer finish does it make up to two more, which look for any way down, and then it gives up. So it can overlook a way with little speed to spare, however wide it is at the poles, a way with only centimetres of room, one that needs a skid which all but stops the skier, or a narrow strip of good ground far to one side of the gates. The line that it finds may not be the quickest.
- A skier who misses a gate skis on in the picture, but gets no more times. One who runs out of speed or leaves the slope misses the next gate, or the finish.
- If no line is found, the table and the picture still show the attempt that got furthest. That's the one that passed most gates, and of those, the one that got furthest down toward the next. One of the last two sweeps is only shown if it got further than all before it.
- Both skiers push off at 2 m/s, straight down the map. They never pole or leave the snow, only skate with `--skate`, and never head more than about 78 degrees from straight down the map.
- A square of the heights' grid is level if none of its four sides is steeper than 2 in 100, up or down. Exactly 2 in 100 counts.
- With `--skate`, a skier may skate on any step that only rises inside level squares or along their edges, if at all. Any other rise rules it out, however low or short. Gliding always meets the true ground.
- If such a step would end below 2 m/s, or he'd run out of speed on it, it ends at 2 m/s. It then takes its length over the snow, divided by the mean of the speeds at its two ends. He glides the whole of any other step.
- A skater pays for a skid (rule 3). If even the carved turn would end at just 2 m/s, the skid takes its usual share of that, and one that wastes all of it stops him. If the carved turn would end above 2 m/s, any skid leaves him at least 2 m/s.
- With `--skate`, the line about the gates and the skis ends with `Both skiers may skate.` in the table and both pictures, and fits in them. A skier who skates is drawn like any other.
- Snow friction is 0.06 of the load, which a turn adds to, so even a carved turn is slightly slower than going straight. Air drag is that of a 50 kg skier.
- Heights between the grid's points are blended in straight lines.
- A run is made of steps, which each go up to a metre down the map. A step meets the ground along the straight line between its ends. A skier who halts is shown at the end of his last whole step, which can be a few metres short of the edge or the rise that halted him.
- The clock drops what's below a hundredth. A section's time is the difference between two readings, and the gap is the aimer's reading less the planner's.
- Numbers in a course are rounded to three places. Heights are from -10000 to 10000 m.
- The picture replaces a file of the same name, unless that's the course itself.
- The animation loops at real speed, and a viewer that can't animate shows the end of the race. With 20 gates or more, the gap chart has a row for every few gates.

## Rules of a lesson
- Each gate that a skier passes is one turn. Gates in a row with the same side share one, which is given at the row's outermost pole. Of the row's gates that he passed, that's the one furthest across the map toward their open side, or the first on a tie. The others that he passed say `same`, even those above it, and their panels name that gate.
- A turn is measured at the run's start and the ends of its steps, with headings in degrees, positive toward the gate's open side. Ranges include both ends.
- His widest heading is the greatest from the level of the gate before the whole row, or the start, to that of the pole where the turn is given. The turn starts at the last of those points that's within 2 degrees of it.
- The turn's reach ends level with the next gate that has the other side or that he missed, or else where his run ends. His final heading is the least from this pole's level to there.
- A turn's skids run from its start to the next turn's. The first also takes all before it, and the last runs to the end of its reach. `skid` is the difference between two running totals, each rounded to a whole degree. `lost` adds up how much slower each of those steps ends than if it were carved, with any skating that he'd do then.
- A turn of under 5 degrees, from widest to final, has no `above`, `out` or `early` and no mark on the sheet, though its start still divides the skids.
- Halves are rounded away from zero, and -0.0 is never printed.
- The sheet has any gate that a skier is said to have missed, and then those with the aimer's largest `lost` as printed, counting `-` as 0, up to six. The earlier gate wins a tie. A missed finish takes no panel, and is told at the top of the page.
- The sheet is a still SVG on one white, upright A4 page, with its gates in course order. Every mark is inside its panel, no words overlap, and the skiers can be told apart in black and white.
- Each panel has its own scale, and its grid runs through the pole. It takes in the turns' starts, both skiers as they're level with the pole, any miss of that gate, and those of the turns' skids that are within 15 m of the pole. A shared turn's start is marked only at the gate where it's given.
- A panel has every pole that's within its map, and the others don't change its view or scale. Its own is a black dot with a flag. Each other is a smaller grey dot, with a plain number level with it on its closed side. That's left off only where it would leave the map, or overlap the flag, a pole, the mark of a start or a miss, or the number of an earlier gate. It may cross a track.
- A panel's grid squares are 1 m, unless its lines would be under 1 mm apart on paper, which takes a view over about 70 m long or 45 m wide. Then they're 10, 100 or 1000 m. Each panel says how large they are.
- A long name is set smaller on the sheet, and is cut after 100 characters.
- A lesson is refused, with nothing written, on a course with no gates, or if the sheet would replace the course or the animation under any name, even if the animation isn't there yet. So is `--gates` without `--lesson`, with a repeat, or with anything but one to six of the course's gate numbers and the commas between them.
- On a disk that ignores case, a clash such as `Race.svg` with `race.svg` may only show once the animation is saved. The sheet is still refused, and the animation is kept.
- The animation is saved before the sheet. If the sheet can't be saved, no tables are printed.
- If no line is found, the lesson is on the attempt that's shown.
