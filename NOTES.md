# Notes

## Rules that must always hold
1. The alignment and a map's marks never run backward: a later point of one lap is never paired with an earlier point of the other.
2. A timing line that both laps crossed is paired with itself, and so are the start and the finish. No time crosses one of these anchors.
3. The gains and losses add up exactly to the difference in lap times, in milliseconds. With a map, Entry, Turn and Exit add up exactly to their row's gain.
4. A row is marked as uncertain if either lap has missing readings in it, or where a map has its end counted back. Frozen readings give the same report as empty cells.
5. Time that I lost in a corner shows up in that corner, within the limits that README.md gives, even when wheel spin has made the distance drift or it's only updated ten times a second. With a map, so does time that I lost braking early for it or leaving it slowly.
6. Both methods' mismatch is scored by the same C code, on the same points.
7. I never get gains for a log that crosses `start` or `finish` partway round, or for laps whose lengths between two anchors differ by more than 50 m plus 5% of the longer.
8. Laps within that limit, whose rows show their steering and force counted alike, are refused only for a fault in a file or in their timing lines, or for a map that doesn't fit the reference.
9. With one map and reference, each row's Ref ms is the same whichever lap I compare, and a lap gains 0 everywhere on itself.
10. `--at-least MS` never leaves out a corner or straight that gained or lost MS or more, and each one that it shows has the same name, figures and mark as in the full report.

## Other rules
### Reading a lap
- A lap is refused if its distance never increases, is over a million kilometers, or rises by more than 100 m plus 300 m/s since it last changed, or if it crosses a line twice between its ends. Times run from 0 to 10^15 ms.
- `NaN` is an empty cell in any column, with any sign or letter case. Steering beyond 1,440 degrees or a force beyond 20 g is missing too, and has no part in judging what's frozen.
- Steering is frozen, from its first row, where consecutive rows have exactly the same value for over 500 ms, first to last, and the force's highest and lowest readings differ by 0.5 g or more, over those rows and the next one. The force is frozen likewise, where the steering differs by 20 degrees or more. Both are judged before either is discarded or cleaned, and changes are taken to nine decimal places.
- A distance that's repeated for 100 ms or less, first to last, is only waiting for its next update. If the next row has a distance, the repeats are placed by time on a straight line from the first to that row, and otherwise they stay as they are. They mark nothing.
- A distance that stands still for longer has stuck, and is missing after its first row, in two cases:
  - The next row shows an average of 10 m/s or more since that first row, by the file's own distances, to the micrometer. It has caught up, so no later distance is raised.
  - Any of its rows has 0.25 g or more, even if the car is parked on a steep bank. The car is taken to have done 10 m/s while it had that force, and for up to half a second more. If the distance doesn't catch up by that much, the later ones are raised.
- Missing distances are estimated from the time. Both methods, the report and the length limit use the distances as they're placed, raised and estimated.
- Rows count as dropped where the time between two is over 1.5 times the logger's step. That step is the lap's median (the lower of the middle two, for an even count), or the mean of its quickest ten steps in a row away from a timing line, or one second, whichever is least.
- A gap runs from the last complete row to the next.
- Cleaning takes the median of three readings, and then the mean of those within 50 ms.

### Refusals
- Only one refusal is given. A fault in a file comes first (the reference, the lap, and then the map), then a `start` or `finish` partway round (the reference's first, and then the lap's first), the other timing lines, the lengths, the direction, the order of the map's pins, and the lengths between them.
- Timing lines are matched by name. One that only one lap crossed is listed and not used. Laps whose ends are numbered, as L1 to L2 and L2 to L3, can't coincide. Apart from README.md's rule for that, the names at the ends don't matter.
- Lengths are compared to the micrometer. A refusal rounds them to the nearest meter, and calls the ends "start" and "finish" whatever the files call them.
- A lap's direction goes by the rows that have both readings, before cleaning. Straight ahead is their median steering within 0.25 g (the mean of the middle two, for an even count), or zero if there's none. A lap steers with its force if, on over three quarters of the rows with 0.5 g or more either way, the steering is at least 5 degrees from straight ahead and has the force's sign. It steers against if that holds with the opposite sign.

### Lining the laps up
- Laps are compared every 0.25 m, or at 40,000 points if the longer is over 10 km, so a gain is only as exact as the time between two points.
- Between two anchors, drift that goes one way and comes back is followed for 400 points, which is 100 m or more.
- Before warping, the second lap's steering and force are each shifted so that the two laps have the same median (the higher of the middle two, for an even count) where the force is within 0.25 g. If either has no such point with both readings, they're left alone.
- Steering that's against a force of over 0.25 g is left out of the warp, but doesn't mark a section. Which way is against is taken from the rest of the lap.
- The laps are warped twice. The first warp caps the force at 0.5 g and the steering at 50 degrees. The second scales the reference's force to the other lap's, by their means within 15 m of each point.
- The mismatch is of the readings as they were cleaned, with no shift, cap or scaling. It only counts the points where both methods have steering and force for both laps.

### Sections, without a map
- A corner is at least 10 m with 0.25 g or more to one side, reaching 0.5 g, counted from the lap's median on the straights. Corners are numbered as they're found in the reference lap, so the numbers may differ from the track's own. Where the reference lacks the force, the other lap's is used, and where both do, the section is listed as an uncertain straight.
- A straight of under 20 m joins the next corner, or the last one at the finish. Two corners to the same side that are that close are one.

### With a map
- A map's cells are trimmed, and its other columns are ignored. A distance of `NaN` is an empty cell. Names are matched exactly, so `Start`, `total` and `Others` are allowed.
- A map's distances are shown to the nearest meter, and its marks (the braking points, turn-ins and exits) are placed to the micrometer. Half a meter or half a millisecond rounds up.
- In the reference, a mark on a pin takes the pin's time. Any other takes the time when the reference first got there, but is never before the pin that precedes it, even if the car stood still from one pin to the next.
- A mark between two of the points that are compared is paired with the place that's as far between their partners. It takes the time when the other lap first got there. Old gain uses the even stretch for every mark, and counts none back.
- A mark that's counted back is never before the mark or the anchor that precedes it. A braking point is the same moment as the exit before it, if the map puts them together. The last corner's exit is counted back from the finish, or from a sooner anchor.
- How far an exit is into a straight goes by the reference's measured distance, to the micrometer, and not by the rounded `From m`. An exit just where a straight ends is on that straight.
- A mark that the reference passed in the same millisecond as an anchor is at that anchor in the other lap, even if the map lacks that line. For Old gain, it's only at the anchor if the stretch puts it at the anchor's distance.
- A braking point that's on an anchor isn't counted back, so a gap later in that corner's Entry doesn't mark the row before.

### With `--at-least`
- If there's no `Others` row, the columns besides `Gain ms` needn't add up to `Total`. That row has no distances, unlike a corner of the same name.
