# Notes

## Open questions
None.

## Rules that must always hold
1. Every sample keeps exactly its starting number of each ingredient, which is the number I asked for.
2. At zero temperature, no swap that raises the energy is accepted.
3. Any one sample matches the plain version exactly when both are given the same random choices.
4. The samples are separate experiments: none shares its luck with another, so I can trust the error bars.
5. The temperature means what it says: left long enough, a sample follows Boltzmann's distribution.
6. The same options give me the same results, on any number of cores.
7. The numbers and pictures that I'm shown are those of the crystal that was simulated.
8. The two temperatures of a reported point come from one cooling, and no rise in clumping from one
   cooling into the next counts toward it. That holds with `--threshold` too.
9. `--out` never overwrites another run's results, or mixes with them, even if its folder is replaced
   during the run.
10. An atom counts as live exactly when it's joined to its own electrode in its own sample, however
    long and winding the way.
11. `--film` only looks: the crystal, its clumping, the point of separation, clumping.csv and the
    stages' pictures are the same with it as without.
12. `--threshold` changes only the line on the point of separation. The rest of the output and every
    saved file are the same with it as without.

## Other rules
- The number of B is the fraction of the sites, rounded to the nearest atom. A fraction that leaves
  none of one ingredient is refused.
- A temperature is from 0 to 1,000,000 K. It and the attraction have at most three decimals.
- A negative attraction is refused, since it would order the ingredients and not separate them.
- A schedule may heat as well as cool. A ramp includes both of its ends, and its last step is cut
  short if need be. A stage with no sweeps only measures.
- At zero temperature, a swap that lowers the energy is always accepted, and one that leaves it level
  is accepted half of the time. With no attraction, every swap is level.
- Chances are rounded down to a multiple of 2^-32.
- Without `--threshold`, a cooling's point of separation is where its clumping rose fastest per
  degree. It's only clear if the rise was clearly slower both before and after, in that cooling.
  "Clearly" allows for the cooling's number of steps, so noise is no likelier to pass for a peak when
  they're fine.
- That point has to reach below an even mix's critical temperature. If the fastest rise is warmer,
  as when the random mix first settles, the point is looked for among the stages that follow it.
- With `--threshold X`, a cooling's point is its first step from a mean below X to one of X or more,
  as the table prints them. A cooling that starts at X or more has one only if it dips below X and
  rises again.
- Zeros at the end of X don't count toward its three decimals, so 0.3300 is 0.33.
- Pictures show the slice at z = 0, and side views the one at y = 0. The terminal has up to four
  stages, evenly spaced from the first to the last, and at most a corner of 36 by 36 sites. The PNGs
  have whole slices, with samples 0 to 7 in the top row.
- `--out` saves each stage as it ends, and refuses a folder that already has a clumping.csv or a
  stage's picture, however far its number was padded. With or without `--film`, it also refuses a
  film.csv or a side view, even one whose number has fewer than three digits.
- A run that starts in a folder that was just emptied waits for any picture that the folder's last
  run is still saving there, and is refused if that picture arrives.
- A width's clumping is compared with 0.1 exactly, so rounding never decides a tie. A sample that
  first gets there at half the size isn't capped.
- `--reach` without `--film` is a bad option, even if it's the default. So is `--film` above size 512.
- `--film` runs in 5 GiB at size 512, and at most doubles the default run's time.
- Times go to standard error, and cover only the sweeps. `--compare` times the plain version with
  random numbers and an order of its own, since replaying a sample's would slow it unfairly.
- The exit code is 2 for a bad option, and 1 if the results can't be saved.
