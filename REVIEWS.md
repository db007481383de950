# Reviews

## 2027-01-09, at 66d628c
Tried, on the built program:
- Odd files (a BOM, CR LF, cut short, doubled, piped, infinities, control characters in names), a full disk, and `--at-least` at its edges.
- 3,000 generated pairs of odd laps with maps. None panicked, the gains added up, a lap gained 0 on itself, Ref ms didn't depend on the other lap, and `--at-least` kept the right rows.
- About 3,800 simulated pairs against the true gains, with each difference that README.md lists and with stuck or missing readings, and 40 ten-corner tracks with chicanes.
- The 25 km pair. Its time and memory are as README.md says. With a timing line on every row it took 7 s.

### Bugs, worst first
The commands run in examples/. In the first two, both files are the same drive, so every true gain is 0.

**1. With a map, a distance that sticks on a straight moves a second between two corners, and nothing is marked.**

    awk -F, -v OFS=, 'NR>1 && $2>500 && $2<590 {if(!h)h=$2; $2=h} 1' reference.csv > /tmp/stuck.csv
    lapalign --map map.csv reference.csv /tmp/stuck.csv

The distance stays at 504.75 m for 1.3 s, across Quarry's braking point, and then catches up by 88 m in 100 ms.
- Right: gains within 40 ms of 0, or else both rows marked `uncertain`. No car stops dead at that speed and then does 880 m/s, so those readings are plainly lost. SPEC.md has time land in the right corner and missing readings marked, and README.md's limits for a map don't list this case. Its lock-up is another one, as there the meters never come back.
- Got: Paddock -992, Quarry +992, no mark, `Most lost: Paddock 992 ms`, and exit 0. With the files swapped, it's `Most lost: Quarry 992 ms`. Without the map, every gain is 0. Of 160 simulated stalls of 10 to 90 m, 33 left an unmarked row out by over 40 ms, the worst by 2,080 ms.

**2. With a map, distances that are missing in one corner give a false gain or loss to the corner before it, which isn't marked.**

    awk -F, -v OFS=, 'NR>1 && $2>600 && $2<820 {$2=""} 1' reference.csv > /tmp/blank.csv
    lapalign --map map.csv /tmp/blank.csv reference.csv

The empty cells are all within Quarry (530 to 1030 m), and span its turn-in. Paddock's rows are the same in both files.
- Right: Paddock within 40 ms of 0, as its readings are complete and alike, or else marked `uncertain`, as its figure rests on missing ones. A row with no mark is offered as one to trust, `--at-least` and "Most lost" treat it so, and README.md's limits don't list this case.
- Got: Paddock -306 with no mark, and `Most lost: Paddock 306 ms` with no "(uncertain)". Only Quarry (+306) is marked. With the files swapped, Paddock has +419. Emptying just 700 to 800 m then gives it +123, and a distance that sticks from 600 to 820 m gives it +406. Without the map, every unmarked row is 0.

**3. Minor: the 40 ms in "How far to trust a gain" is sometimes exceeded, in cases that it lists.**
- Input: in src/accuracy.tests, `worst(errors(Drive { ..tidy, noise_seed: 120 }, Drive { ..tidy, spin: 15.0, extra_steering: 0.1, noise_seed: 20 }))`.
- Right: 40 or less, as README.md says of that track with 15 m of spin and 10% more steering.
- Got: 43. On a copy of that simulator with other noise, and 15 m of spin out of the first bend, 10 of 200 pairs were over with a turn-in half a meter late (worst 53 ms), 3 with that bend taken 30% slower (48 ms), and 3 with 10% more steering (44 ms).

### For the owner to decide
These follow README.md or NOTES.md, or break their rules for a file, but could hurt a user. Each exits with 0.
- **A log that starts early or runs on is only refused if it's the reference, and its line is named exactly `finish`.** With a reference that began 80 m before a line named `start`, Paddock's Ref ms was 11865 instead of 11107, and the only hint was `Anchored at: start, start, S1, finish`. With one that ran 50 m past `Finish`, Chapel's was 11945 instead of 11370. When the other lap ran 50 m past `finish`, and the reference didn't name it, the report said `Most lost: Chapel 1000 ms`, and listed the line as not used. A reference whose first row is the map's S1 is laid on the map from 0 m. Should these be refused too?
- **A log that stops a little short looks like a faster lap.** Without its last 8 rows, wheelspin.csv goes from 472 ms slower to 306 ms faster, with no mark.
- **A file with both signs reversed gives gains of up to 2,547 ms** against the same drive, with no mark. The only hint is a mismatch of 24.68.
- **A steady logger at 800 rows a second gets no corners.** Its whole-millisecond steps go 1, 1, 1, 2, and each 2 counts as dropped rows. `awk -v every_ms=1 -f make_lap.awk | awk -F, 'NR==1 || $1%5!=4'`, compared with itself, is one uncertain straight.
- **`--at-least` keeps small uncertain rows and adds `Others`,** though the ticket says to leave out each small row. Both are still open questions in NOTES.md.

## 2027-01-09, second review, at a3aaedc
The code hasn't changed since the review above, so its bugs and questions are still open, and aren't repeated. Tried, on the built program:
- Sensors that fail without leaving an empty cell, where a map puts its exits, and tires of another size.
- About 1,700 simulated pairs against the true gains, on the project's track and on fast and twisty ones, most with and without a map and both ways round. They had spin in every corner or in both laps, a wet lap, understeer, weaving, a stop, a standing start, mixed row rates, whole-meter distances, and gaps at either end or during spin. Apart from what's below, no unmarked row was out by over 100 ms.
- Repeated and abbreviated options, extra or doubled columns, stray quotes, other encodings, wide characters in names, and running through a link. Nothing was wrong.
- A 5 km lap with 300 more columns, one that's parked for half an hour at 1,000 rows a second, and a map of 49,999 corners. Each took under 3 s. Nothing panicked.

### Bugs, worst first
The commands run in examples/, and each exits with 0.

**1. If the reference's steering reads zero, wheel spin moves many times more than the 100 ms that README.md gives.**

    awk -F, -v OFS=, 'NR>1 {$3=0} 1' reference.csv > /tmp/dead.csv
    lapalign /tmp/dead.csv wheelspin.csv

- Right: about 0 for the straight before T2 and -480 for T2, as with reference.csv. "How far to trust a gain" says that when one lap "has a steering sensor that reads zero", the worst section is out by about 100 ms.
- Got: +291 and -784, with no mark. That straight is further out than by the old stretch (+239). With the files swapped, or with those cells empty, both are right.
- On README.md's own track, in src/accuracy.tests, `worst(errors(Drive { ..tidy, extra_steering: -1.0 }, Drive { ..tidy, noise_seed: 2, spin: 15.0, paces: [1.0, 0.9, 1.0] }))` is 435. On a copy of that simulator, with the steering at exactly 0 and the spin out of each bend in turn, the median of 30 pairs was 1,000 ms and the worst 1,853 ms. With a map, they were 435 and 1,028 ms.

**2. Steering or force that freezes, or a force that reads zero, moves seconds between rows, and nothing is marked.**

    awk -F, -v OFS=, 'NR>1 && $2>740 && $2<800 {$3=s; $4=g} {s=$3; g=$4} 1' reference.csv > /tmp/frozen.csv
    lapalign reference.csv /tmp/frozen.csv

Both files are the same drive. In one, the logger repeats its last steering and force for 2.2 s, across T2's turn-in.
- Right: gains of 0, or else those rows marked `uncertain`. With the same cells empty, it gives both. README.md doesn't count such readings as missing, but it does count a distance that sticks, SPEC.md has missing readings marked, and the listed limits don't have this case.
- Got: -1671 for the straight and +1671 for T2, with no mark, and a mismatch of only 0.13. The old stretch gives 0. With map.csv, it's `Most lost: Paddock 732 ms`. Of 40 simulated freezes of 10 to 80 m, 16 left an unmarked row out by over 40 ms, the worst by 2,788 ms. Freezing the steering alone gave up to 1,995 ms, and the force alone 1,559 ms.
- A reference whose force is 0 throughout (`'NR>1 {$4=0} 1'`), compared with reference.csv, is one unmarked straight of 2,000 m. With map.csv, Quarry has +546, and it's `Most lost: Mill Bend 352 ms, Chapel 199 ms, Paddock 4 ms`, with no mark.

**3. With a map whose `exit_m` is past the end of the steering, wheel spin gives a false Turn and Exit. If the next corner brakes there, the gains are false too.**

    sed 's/255,370/255,420/; s/Quarry,530/Quarry,420/' map.csv > /tmp/joined.csv
    lapalign --map /tmp/joined.csv reference.csv wheelspin.csv

The map is allowed, and follows README.md's advice: the braking point is 20 m after the wheels stop spinning, and the turn-ins haven't moved. That advice and its limits say nothing of where to put `exit_m`.
- Right: Paddock within 40 ms of 0 and Quarry of -472, by rule 12 in NOTES.md. All the time was lost at Quarry's apex.
- Got: Paddock +177, Quarry -649 with an Entry of -169, and `Most lost: Quarry 649 ms`. With Quarry's `brake_m` a centimeter later, the gains are +6 and -478.
- With only Paddock's exit moved, to 400, the gains are right, but Paddock has Turn +175 and Exit -170, where both are 0. In 24 simulated pairs with 15 m of spin, Turn was out by up to 18 ms with the exit 5 m before the steering ends, 97 ms with it just there (as in both of the project's maps), and 277 ms with it 20 m later.

**4. Minor: with a map, smaller tires look like a gain on the way into every corner.**

    awk -F, -v OFS=, 'NR>1 {$2*=1.02} 1' reference.csv > /tmp/tires.csv
    lapalign --map map.csv reference.csv /tmp/tires.csv

- Right: 0 everywhere, to within 40 ms. It's the same drive, with distances that read 2% long, and README.md's limits don't list that. Without the map, every row is within 3 ms.
- Got: each corner has an Entry of +71 to +79, which total +298. `start` has a gain of -69, and Chapel +70. With 1%, they're half that.

### For the owner to decide
These follow NOTES.md, or are beyond the driving that README.md promises 40 ms for, but could hurt a user.
- **A logger that writes -999 for silent steering is believed,** as that's within 1,440 degrees. With it from 740 to 800 m in a copy of reference.csv, T2 has -488 and the straight before it +488, with no mark. -9999 is marked, and gives 0. Should -999 and 999 count as missing?
- **A car that's parked with its wheel turned can be refused** as counting "in opposite directions". That happened to a copy of reference.csv that stands for 40 s at 630 m, with 120 degrees of steering.
- **A reference that's parked on a bank moves the map's marks.** With 10 s at 630 m and 0.26 g, Quarry is marked, but Paddock has +1631 and isn't, though it was driven alike. This is like bug 2 of the review above, but from distances that are raised.
- **README.md's limits leave out some ordinary incidents.** In simulation, crawling out of a corner at 30% of the pace left an unmarked row out by up to 307 ms, a 5 s stop by 241 ms, a standing start with wheel spin by 201 ms (122 ms without a map), and weaving before a corner by 186 ms.
