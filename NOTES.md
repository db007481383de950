# Notes

## Open questions
- The team's C module wasn't supplied. legacy/ is a stand-in, written from SPEC.md's one sentence about it. Does the real one clean and score in the same way?
- SPEC.md gives no file format. A lap is read as a CSV file, which README.md describes. What does the team's logger write?
- SPEC.md gives no track map, so corners are found from the sideways force, and run from turn-in to exit. Braking in a straight line counts toward the straight before the corner. Should it count toward the corner?

## Rules that must always hold
1. The alignment never runs backward: a later point of one lap is never paired with an earlier point of the other.
2. A timing line that both laps crossed is paired with itself, and so are the start and the finish.
3. The gains and losses add up exactly to the difference in lap times, in milliseconds.
4. A stretch in which either lap has missing readings is marked as uncertain.
5. Time that I lost in a corner shows up in that corner, even when wheel spin has made the distance drift.
6. Both methods' mismatch is scored by the same C code, on the same points.
