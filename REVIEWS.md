# Reviews

## 2027-01-07, of fb9c2fe

### What I tried
These all gave the right answer.
- 100 random runs against a simulator of my own, at sizes 3 to 33, from 0 K to 1,000,000 K, and with
  from one atom of B to one of A. I compared the table, both CSVs, the slices and the side views.
- 1,500 random schedules that heat, cool and repeat, with `--threshold` at or beside a printed mean.
- Odd options and schedules, the same run on one, two and four cores, and size 1024 with `--out`.
- With `--out`: four runs started at once into one folder, links, a killed run, and a limit on a
  file's size.

### Bugs, worst first
**1. `--out` overwrites another run's results if its folder is replaced during the run.**

    tmp/main --out tmp/film --sweeps 5000 --schedule 500:300:100 &
    sleep 0.5; mv tmp/film tmp/moved
    tmp/main --out tmp/film --seed 2 --schedule 500:300:100

- Right: tmp/film keeps the second run's results, by rule 9 of NOTES.md. The first run could go on
  in the moved folder, or stop with exit code 1.
- Seen: both exit with 0 and no warning. All three of the second run's pictures are overwritten, and
  clumping.csv has both runs' rows, as stages 1, 2, 3, 1, 2, 3.
- Moving a finished `--film` run's folder into place during a run did the same: 26 of its pictures
  were overwritten, and rows were added to both of its CSVs.

**2. A mix that never separates is given a point of separation, if the steps are uneven and the
sweeps are few.**

    tmp/main --size 64 --fraction 0.02 --sweeps 2 --schedule 1000,500,310:250:5

- Right: no clear point. Clumping ends at 0.0372, and this mix stays dissolved at 250 K:
  `--fraction 0.02 --schedule 250@20000` gives 0.0371. With even steps, `1000:250:5`, the program
  finds no point. The answer below keeps to NOTES.md's "fastest per degree", but the ticket in
  bb102ad called a false point a fault.
- Seen: "The ingredients separated fastest between 310 K and 305 K.", where clumping goes from 0.0238
  to 0.0263. Seeds 3, 4 and 5 do the same. `--size 64 --fraction 0.05 --sweeps 5 --schedule
  500,400,310:260:2` gives 310 K and 308 K. I didn't see it with 10 sweeps or more.

**3. A very dilute mix with a fine schedule takes minutes to finish after its last row.**

    tmp/main --fraction 0.0001 --sweeps 1 --schedule 500:100:0.01

- Right: it ends soon after the table does, as it does with `--threshold 0.3` or `--fraction 0.001`.
- Seen: the last row comes at 9 s, and the run ends at about two minutes. With `1000:100:0.01`, the
  last row comes at 18 s, and it hadn't ended at 280 s, when I stopped it.

**4. A large `--reach` takes minutes on a film that's nowhere near "only just joined up".**

    tmp/main --size 512 --film --fraction 0.001 --schedule 300@0 --reach 1000

- Right: about half a minute at most. README.md warns of a longer time only for an ingredient that's
  only just joined up. Here A fills the film, and B is scattered atoms.
- Seen: 135 s for the one stage, against 12 s with `--reach 5`. At size 256 it's 15 s against 1.4 s,
  while an even mix takes under 5 s with either reach.

### For the owner to decide
These keep to the written rules, but could mislead a user.
- **Finer steps draw the point toward them, even at the default sweeps.** The default run says 280 K
  to 260 K. `--schedule 500:200:20,199.5:195:0.5,180:100:20` has the same rows down to 200 K, but
  says 200 K to 199 K, where clumping is already 0.76. `500,200:100:10` says 200 K to 190 K.
  README.md warns only about changing the sweeps.
- **`--threshold` misses a crossing where the sweeps change,** which is NOTES.md's open question.
  `--schedule 500:320:20,300:100:20@1000 --threshold 0.33` shows no clear point, though the rows
  for 320 K and 300 K read 0.2992 and 0.3604. Add `,500:100:50`, and it reports the second cooling's
  350 K to 300 K, with no word of the first crossing. Starting with `500@0,300:100:20` misses it too.
- **A threshold within the noise reports a separation.** `--size 8 --attraction 0 --threshold 0.001`
  says that the ingredients separated between 380 K and 360 K, though nothing draws them apart.

## 2027-01-07, of fe586b3, a second look
The code is the same as above, so those four bugs are still open. I didn't try them again.

### What I tried
That review checked that the program follows its own model. I looked at whether the model favors any
place or direction, and at the ways that a schedule might be written. These gave no further bug:
- `--out` with nested, relative and odd paths, including one that isn't UTF-8, and 1,001 stages of
  `--film` with 32 open files allowed. `--out new/../film` is refused if `new` doesn't exist yet.
- Ctrl-C, SIGTERM and SIGHUP during a long stage, which all stop it at once.
- A full or closed standard output. The files are still saved, and it says so at the end of the run,
  though with exit code 101 and not 1.
- Eight runs at once, and a run beside four busy programs.
- `--compare` at sizes from 3 to 32 and at 0 K, where it was 35 to 324 times as fast.
- `--film` at size 512 with B only just joined up (`--fraction 0.3116`) and the default reach, which
  took 103 s against 41 s for an even mix.

### Bug
**5. A sudden cooling gathers B into bands, 8 sites apart and in fixed places.**

    tmp/main --size 128 --fraction 0.1 --schedule 0 --out tmp/bands

- Right: B is as likely at one site as at another. The mix starts at random and the faces wrap around,
  so nothing in the crystal marks out a place. A simulator of my own that picks bonds at random gives
  0.099 to 0.101 for the shares below, at size 64.
- Seen: count the dark pixels of 001-0K.png over all 64 tiles, by x modulo 8. A tile's x is
  (column − 6) modulo 134. Each share's standard error is about 0.0013.

  | x modulo 8 | 0 | 1 | 2 | 3 | 4 | 5 | 6 | 7 |
  |-|-|-|-|-|-|-|-|-|
  | Share of B | 0.097 | 0.106 | 0.108 | 0.109 | 0.105 | 0.095 | 0.088 | 0.090 |

- So the richest columns have 23% more B than the poorest. The bands are in the same places with seeds
  2 and 3, at sizes 64 and 256, and after 10,000 sweeps. It's 24% at `--fraction 0.05`, 9% at 0.3, 13%
  with `--schedule 100`, and 19% at room temperature with `--attraction 50 --schedule 300`.
- I saw none before the first sweep, after 500 sweeps at 200 K or 500 K, or after a cooling in steps.
- They're too faint to see by eye, but whoever measures the domains' spacing from the pictures would
  find a period that isn't the mix's. `--film` judges the same crystal. Clumping moves little: it's
  0.3667 at size 64, against 0.3609 from my simulator.

### For the owner to decide
These keep to the written rules, but could mislead a user.
- **A ramp's short last step can lose the point.** `--attraction 18 --schedule 700:300:50` says 400 K
  to 350 K. Ending at room temperature, `700:298:50`, gives the same rows and one more, but no clear
  point, on four seeds of five. `500:199:50` and `--size 64 --schedule 500:199:20` lose theirs too.
  Each is one ramp with the same sweeps throughout, as README.md advises.
- **A wait that's written as a repeated temperature draws the point to it.** `--sweeps 50` says 260 K
  to 220 K. Add `--schedule 500:220:20,200,200,200,200,200,180:100:20`, and it says 220 K to 200 K,
  which is only where it waited. The ticket in bb102ad called that answer a fault for a wait that's
  written with `@`, and `200@250` in place of the repeats does show no point.
- **A comma in a number silently runs another schedule.** `--schedule 500:100:20@1,000` makes one sweep
  at each stage, adds a stage at 0 K, and says 220 K to 140 K. With `@1000` it's 280 K to 260 K.
  The table doesn't show the sweeps, and the program prints its own counts with commas.
  `--sweeps 1,000` is refused.
