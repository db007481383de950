# Reviews

## 2027-01-09, at 66d628c
Tried, on the built program:
- Odd files (a BOM, CR LF, cut short, doubled, piped, infinities, control characters in names), a full disk, and `--at-least` at its edges.
- 3,000 generated pairs of odd laps with maps. None panicked, the gains added up, a lap gained 0 on itself, Ref ms didn't depend on the other lap, and `--at-least` kept the right rows.
- About 3,800 simulated pairs against the true gains, with each difference that README.md lists and with stuck or missing readings, and 40 ten-corner tracks with chicanes.
- The 25 km pair. Its time and memory are as README.md says. With a timing line on every row it took 7 s.

### Bugs, worst first
The commands run in examples/. In the first two, both files are the same drive, so every true gain is 0.

**1. With a map, a distance that sticks on a straight moves a second between two corners, and nothing is marked.**

    awk -F, -v OFS=, 'NR>1 && $2>500 && $2<590 {if(!h)h=$2; $2=h} 1' reference.csv > /tmp/stuck.csv
    lapalign --map map.csv reference.csv /tmp/stuck.csv

The distance stays at 504.75 m for 1.3 s, across Quarry's braking point, and then catches up by 88 m in 100 ms.
- Right: gains within 40 ms of 0, or else both rows marked `uncertain`. No car stops dead at that speed and then does 880 m/s, so those readings are plainly lost. SPEC.md has time land in the right corner and missing readings marked, and README.md's limits for a map don't list this case. Its lock-up is another one, as there the meters never come back.
- Got: Paddock -992, Quarry +992, no mark, `Most lost: Paddock 992 ms`, and exit 0. With the files swapped, it's `Most lost: Quarry 992 ms`. Without the map, every gain is 0. Of 160 simulated stalls of 10 to 90 m, 33 left an unmarked row out by over 40 ms, the worst by 2,080 ms.

**2. With a map, distances that are missing in one corner give a false gain or loss to the corner before it, which isn't marked.**

    awk -F, -v OFS=, 'NR>1 && $2>600 && $2<820 {$2=""} 1' reference.csv > /tmp/blank.csv
    lapalign --map map.csv /tmp/blank.csv reference.csv

The empty cells are all within Quarry (530 to 1030 m), and span its turn-in. Paddock's rows are the same in both files.
- Right: Paddock within 40 ms of 0, as its readings are complete and alike, or else marked `uncertain`, as its figure rests on missing ones. A row with no mark is offered as one to trust, `--at-least` and "Most lost" treat it so, and README.md's limits don't list this case.
- Got: Paddock -306 with no mark, and `Most lost: Paddock 306 ms` with no "(uncertain)". Only Quarry (+306) is marked. With the files swapped, Paddock has +419. Emptying just 700 to 800 m then gives it +123, and a distance that sticks from 600 to 820 m gives it +406. Without the map, every unmarked row is 0.

**3. Minor: the 40 ms in "How far to trust a gain" is sometimes exceeded, in cases that it lists.**
- Input: in src/accuracy.tests, `worst(errors(Drive { ..tidy, noise_seed: 120 }, Drive { ..tidy, spin: 15.0, extra_steering: 0.1, noise_seed: 20 }))`.
- Right: 40 or less, as README.md says of that track with 15 m of spin and 10% more steering.
- Got: 43. On a copy of that simulator with other noise, and 15 m of spin out of the first bend, 10 of 200 pairs were over with a turn-in half a meter late (worst 53 ms), 3 with that bend taken 30% slower (48 ms), and 3 with 10% more steering (44 ms).

### For the owner to decide
These follow README.md or NOTES.md, or break their rules for a file, but could hurt a user. Each exits with 0.
- **A log that starts early or runs on is only refused if it's the reference, and its line is named exactly `finish`.** With a reference that began 80 m before a line named `start`, Paddock's Ref ms was 11865 instead of 11107, and the only hint was `Anchored at: start, start, S1, finish`. With one that ran 50 m past `Finish`, Chapel's was 11945 instead of 11370. When the other lap ran 50 m past `finish`, and the reference didn't name it, the report said `Most lost: Chapel 1000 ms`, and listed the line as not used. A reference whose first row is the map's S1 is laid on the map from 0 m. Should these be refused too?
- **A log that stops a little short looks like a faster lap.** Without its last 8 rows, wheelspin.csv goes from 472 ms slower to 306 ms faster, with no mark.
- **A file with both signs reversed gives gains of up to 2,547 ms** against the same drive, with no mark. The only hint is a mismatch of 24.68.
- **A steady logger at 800 rows a second gets no corners.** Its whole-millisecond steps go 1, 1, 1, 2, and each 2 counts as dropped rows. `awk -v every_ms=1 -f make_lap.awk | awk -F, 'NR==1 || $1%5!=4'`, compared with itself, is one uncertain straight.
- **`--at-least` keeps small uncertain rows and adds `Others`,** though the ticket says to leave out each small row. Both are still open questions in NOTES.md.
