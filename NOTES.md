# Notes

## Open questions about the spec
- **What is a gate?** The spec says "on the correct side", so a gate is one turning pole and a side, with no outer pole.
- **Whose left?** The coach's, as he looks up the hill from the finish. That's also the picture's left, and the skier's right.
- **In what unit does skidding waste speed?** In percent of the speed, for each degree turned beyond what the skis could have carved. A waste of 0 is refused, since a tight turn must always cost speed.
- **How tight can a skid be?** The spec gives no limit, but without one nobody could miss a gate. It's a radius of 3 m, or the carving limit if that's smaller.

## Rules that must always hold
1. A run only gets a finishing time if it passed every gate, in order, on the correct side.
2. A run that doesn't finish is told the first gate that it missed, and a clean run is never accused.
3. A turn that's tighter than the carving limit always costs speed, and a carved one is never charged for a skid.
4. Section times are whole hundredths, and add up exactly to the finishing time.
5. The race is fair: both skiers have the same start, snow and skis, and the same referee.
6. The searched line is never slower than the skier who aims at each gate.
7. The picture shows the runs that were timed.
