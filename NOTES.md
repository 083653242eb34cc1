# Notes

## Open questions about the spec
- **May the aimer hold back from a turn, where that keeps him off a pole?** On a steep line he can be level with a pole before he's past it. If the next gate is less than 20 cm lower and the skis carve under about 2.3 m, turning toward it as hard as he can may take him over the pole that he had lined up for. That would break rule 9, so the rule wins, and he holds his heading there (see below). He can't look back at that pole (rule 10), so he also holds it in some such places where the turn would have been safe.

## Rules that must always hold
1. A run only gets a finishing time if it passed every gate, in order, on the correct side.
2. A run that doesn't finish is told the first gate that it missed, and a clean run is never accused.
3. A turn that's tighter than the carving limit always costs speed, and a carved one is never charged for a skid.
4. Section times are whole hundredths, and add up exactly to the finishing time.
5. The race is fair: both skiers have the same start, snow and skis, and the same referee.
6. The searched line is never slower than the skier who aims at each gate.
7. The picture shows the runs that were timed.
8. Nobody gets over ground that he hasn't the speed to climb, however narrow it is.
9. An aimer who has come round to his line before he gets to a pole isn't told that he straddled it, however steeply he comes in, up to the limit on heading.
10. The aimer takes no notice of any gate but the next.

## Other rules
- A gate is one turning pole and a side, with no outer pole. It needs half a metre of slope on its open side. Left and right are as seen from the finish, so the picture's left is the skier's right.
- A skier whose track comes within 20 cm of a pole, from any direction, has straddled it, and that's a miss. It's marked where he's level with the pole.
- Before each step, the aimer wants the heading whose straight line passes 0.3 m from the next pole, on its open side, measured square to that line. If he's within 0.3 m of the pole already, he wants his bearing to it turned by a right angle toward that side. If that's further across the hill than a skier may head, or up it, he wants the limit on that side.
- He turns toward that heading as hard as he can, and goes straight down after the last gate. If he can't come round in time, he misses.
- There's one exception to turning as hard as he can. On skis that carve tighter than 3 m, toward a gate that's less than 20 cm below the one before, he doesn't steepen a heading that's already over 50 degrees.
- The tightest skid has a radius of 3 m, or the carving limit if that's smaller. A turn's radius is measured on the map.
- A skid wastes a percentage of the speed for each degree turned beyond what the skis could have carved. A waste of 0 is refused, since a tight turn must always cost speed. The degrees of one step are added up, so a very wasteful skid can stop a skier dead, and he doesn't set off again.
- The search makes three wide sweeps and then gives up, so it can overlook a way that needs the tightest skids and has only centimetres to spare.
- A skier who misses a gate skis on in the picture, but gets no more times. One who runs out of speed or leaves the slope misses the next gate, or the finish.
- If no line is found, the table and the picture still show the attempt that got furthest. That's the one that passed most gates, and of those, the one that got furthest down toward the next.
- Both skiers push off at 2 m/s, straight down the map. They never pole, skate or leave the snow, and never head more than about 78 degrees from straight down the map.
- Snow friction is 0.06 of the load, which a turn adds to, so even a carved turn is slightly slower than going straight. Air drag is that of a 50 kg skier.
- Heights between the grid's points are blended in straight lines.
- A run is made of steps, which each go up to a metre down the map. A step meets the ground along the straight line between its ends. A skier who halts is shown at the end of his last whole step, which can be a few metres short of the edge or the rise that halted him.
- The clock drops what's below a hundredth. A section's time is the difference between two readings, and the gap is the aimer's reading less the planner's.
- Numbers in a course are rounded to three places. Heights are from -10000 to 10000 m.
- The picture replaces a file of the same name, unless that's the course itself.
- The animation loops at real speed, and a viewer that can't animate shows the end of the race. With 20 gates or more, the gap chart has a row for every few gates.
