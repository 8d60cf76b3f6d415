# Reviews

## 2027-01-07, of fb9c2fe

### What I tried
These all gave the right answer.
- 100 random runs against a simulator of my own, at sizes 3 to 33, from 0 K to 1,000,000 K, and with
  from one atom of B to one of A. I compared the table, both CSVs, the slices and the side views.
- 1,500 random schedules that heat, cool and repeat, with `--threshold` at or beside a printed mean.
- Odd options and schedules, the same run on one, two and four cores, and size 1024 with `--out`.
- With `--out`: four runs started at once into one folder, links, a killed run, and a limit on a
  file's size.

### Bugs, worst first
**1. `--out` overwrites another run's results if its folder is replaced during the run.**

    tmp/main --out tmp/film --sweeps 5000 --schedule 500:300:100 &
    sleep 0.5; mv tmp/film tmp/moved
    tmp/main --out tmp/film --seed 2 --schedule 500:300:100

- Right: tmp/film keeps the second run's results, by rule 9 of NOTES.md. The first run could go on
  in the moved folder, or stop with exit code 1.
- Seen: both exit with 0 and no warning. All three of the second run's pictures are overwritten, and
  clumping.csv has both runs' rows, as stages 1, 2, 3, 1, 2, 3.
- Moving a finished `--film` run's folder into place during a run did the same: 26 of its pictures
  were overwritten, and rows were added to both of its CSVs.

**2. A mix that never separates is given a point of separation, if the steps are uneven and the
sweeps are few.**

    tmp/main --size 64 --fraction 0.02 --sweeps 2 --schedule 1000,500,310:250:5

- Right: no clear point. Clumping ends at 0.0372, and this mix stays dissolved at 250 K:
  `--fraction 0.02 --schedule 250@20000` gives 0.0371. With even steps, `1000:250:5`, the program
  finds no point. The answer below keeps to NOTES.md's "fastest per degree", but the ticket in
  bb102ad called a false point a fault.
- Seen: "The ingredients separated fastest between 310 K and 305 K.", where clumping goes from 0.0238
  to 0.0263. Seeds 3, 4 and 5 do the same. `--size 64 --fraction 0.05 --sweeps 5 --schedule
  500,400,310:260:2` gives 310 K and 308 K. I didn't see it with 10 sweeps or more.

**3. A very dilute mix with a fine schedule takes minutes to finish after its last row.**

    tmp/main --fraction 0.0001 --sweeps 1 --schedule 500:100:0.01

- Right: it ends soon after the table does, as it does with `--threshold 0.3` or `--fraction 0.001`.
- Seen: the last row comes at 9 s, and the run ends at about two minutes. With `1000:100:0.01`, the
  last row comes at 18 s, and it hadn't ended at 280 s, when I stopped it.

**4. A large `--reach` takes minutes on a film that's nowhere near "only just joined up".**

    tmp/main --size 512 --film --fraction 0.001 --schedule 300@0 --reach 1000

- Right: about half a minute at most. README.md warns of a longer time only for an ingredient that's
  only just joined up. Here A fills the film, and B is scattered atoms.
- Seen: 135 s for the one stage, against 12 s with `--reach 5`. At size 256 it's 15 s against 1.4 s,
  while an even mix takes under 5 s with either reach.

### For the owner to decide
These keep to the written rules, but could mislead a user.
- **Finer steps draw the point toward them, even at the default sweeps.** The default run says 280 K
  to 260 K. `--schedule 500:200:20,199.5:195:0.5,180:100:20` has the same rows down to 200 K, but
  says 200 K to 199 K, where clumping is already 0.76. `500,200:100:10` says 200 K to 190 K.
  README.md warns only about changing the sweeps.
- **`--threshold` misses a crossing where the sweeps change,** which is NOTES.md's open question.
  `--schedule 500:320:20,300:100:20@1000 --threshold 0.33` shows no clear point, though the rows
  for 320 K and 300 K read 0.2992 and 0.3604. Add `,500:100:50`, and it reports the second cooling's
  350 K to 300 K, with no word of the first crossing. Starting with `500@0,300:100:20` misses it too.
- **A threshold within the noise reports a separation.** `--size 8 --attraction 0 --threshold 0.001`
  says that the ingredients separated between 380 K and 360 K, though nothing draws them apart.
