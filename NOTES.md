# Notes

## Open questions about the spec
- **What is a gate?** The spec says "on the correct side", so a gate is one turning pole and a side, with no outer pole.
- **Whose left?** The coach's, as he looks up the hill from the finish. That's also the picture's left, and the skier's right.
- **In what unit does skidding waste speed?** In percent of the speed, for each degree turned beyond what the skis could have carved. A waste of 0 is refused, since a tight turn must always cost speed. The degrees of one step are added up, so a waste of about 8% or more can stop a skier dead on a steep slope, and he doesn't set off again. Should each degree take its share of what's left instead? That would never stop him, and would hardly change a waste below 1%.
- **How tight can a skid be?** The spec gives no limit, but without one nobody could miss a gate. It's a radius of 3 m, or the carving limit if that's smaller.
- **Is a turn's radius on the map or on the snow?** On the map. On a 20 degree slope, the radius on the snow is from 6% less to 13% more than that, so a turn at the carving limit may be charged when a tape measure says that it shouldn't be, or the other way round.
- **Should the aimer allow for his angle?** He aims half a metre across the map from the pole. If he gets there at some 60 degrees or more across the hill, that can be a straddle, and then there's no gap to show from that gate on. He could aim wider on such gates.
- **How hard should the search try before it gives up?** It makes three sweeps, and can overlook a way that needs the tightest skids and has only centimetres to spare. Finer sweeps would find more of those, but would take longer on every course that has no line.

## Rules that must always hold
1. A run only gets a finishing time if it passed every gate, in order, on the correct side.
2. A run that doesn't finish is told the first gate that it missed, and a clean run is never accused.
3. A turn that's tighter than the carving limit always costs speed, and a carved one is never charged for a skid.
4. Section times are whole hundredths, and add up exactly to the finishing time.
5. The race is fair: both skiers have the same start, snow and skis, and the same referee.
6. The searched line is never slower than the skier who aims at each gate.
7. The picture shows the runs that were timed.
8. Nobody gets over ground that he hasn't the speed to climb, however narrow it is.

## Other rules
- A skier whose track comes within 20 cm of a pole, from any direction, has straddled it, and that's a miss. It's marked where he's level with the pole.
- The aimer aims half a metre beside each pole, so a gate needs that much slope on its open side. He turns as hard as he can until he points there, and goes straight down after the last gate.
- A skier who misses a gate skis on in the picture, but gets no more times. One who runs out of speed or leaves the slope misses the next gate, or the finish.
- If no line is found, the table and the picture still show the attempt that got furthest. That's the one that passed most gates, and of those, the one that got furthest down toward the next.
- Both skiers push off at 2 m/s, straight down the map. They never pole, skate or leave the snow, and never head more than about 78 degrees from straight down the map.
- Snow friction is 0.06 of the load, which a turn adds to, so even a carved turn is slightly slower than going straight. Air drag is that of a 50 kg skier.
- Heights between the grid's points are blended in straight lines.
- A run is made of steps, which each go up to a metre down the map. A step meets the ground along the straight line between its ends. A skier who halts is shown at the end of his last whole step, which can be a few metres short of the edge or the rise that halted him.
- The clock drops what's below a hundredth. A section's time is the difference between two readings, and the gap is the aimer's reading less the planner's.
- Numbers in a course are rounded to three places. Heights are from -10000 to 10000 m.
- The picture replaces a file of the same name, unless that's the course itself.
- The animation loops at real speed, and a viewer that can't animate shows the end of the race. With 20 gates or more, the gap chart has a row for every few gates.
