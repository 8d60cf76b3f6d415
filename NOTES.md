# Notes

## Rules that must always hold
1. Every sample keeps exactly its starting number of each ingredient, which is the number I asked for.
2. At zero temperature, no swap that raises the energy is accepted.
3. Any one sample matches the plain version exactly when both are given the same random choices.
4. The samples are separate experiments: none shares its luck with another, so I can trust the error bars.
5. The temperature means what it says: left long enough, a sample follows Boltzmann's distribution.
6. The same options give me the same results, on any number of cores.
7. The numbers and pictures that I'm shown are those of the crystal that was simulated.
8. The two temperatures of any reported point come from one cooling, and no rise in clumping from one
   cooling into the next counts toward it.
9. `--out` never overwrites another run's results, or mixes with them, even if its folder is replaced
   during the run.
10. An atom counts as live exactly when it's joined to its own electrode in its own sample, however
    long and winding the way.
11. `--film` and `--threshold` only look. `--film` puts its columns in place of the bar and adds its
    own files, and `--threshold` changes the line on the point of separation. The crystal, the rest of
    the output and every other saved file are the same with them as without.

## Other rules
- The number of B is the fraction of the sites, rounded to the nearest atom. A fraction that leaves
  none of one ingredient is refused.
- A temperature is from 0 to 1,000,000 K. It, the attraction and the threshold have at most three
  decimals. Zeros at the end don't count toward those, so 0.3300 is 0.33.
- A negative attraction is refused, since it would order the ingredients and not separate them.
- A schedule may heat as well as cool. A ramp includes both of its ends, and its last step is cut
  short if need be. A stage with no sweeps only measures.
- At zero temperature, a swap that lowers the energy is always accepted, and one that leaves it level
  is accepted half of the time. With no attraction, every swap is level.
- Chances are rounded down to a multiple of 2^-32.
- The fastest rise is measured per degree, and has to reach below an even mix's critical temperature.
  If it's warmer, as when the random mix first settles, the point is looked for among the stages that
  follow it. The point is only clear if the rise was clearly slower both before and after, in that
  cooling. "Clearly" allows for the cooling's number of steps, so noise is no likelier to pass for a
  peak when they're fine.
- Pictures show the slice at z = 0. The terminal has up to four stages, evenly spaced from the first
  to the last, and at most a corner of 36 by 36 sites. The PNGs have whole slices, with samples 0 to 7
  in the top row.
- `--out` saves each stage as it ends. Every run refuses a folder that already has a clumping.csv, a
  film.csv, a stage's picture or a side view, however far its number was padded. A side view counts
  even if its number has fewer than three digits.
- A run that starts in a folder that was just emptied waits for any picture that the folder's last
  run is still saving there, and is refused if that picture arrives.
- A width's clumping is compared with 0.1 exactly, so rounding never decides a tie. A sample that
  first gets there at half the size isn't capped.
- Times go to standard error, and cover only the sweeps. `--compare` times the plain version with
  random numbers and an order of its own, since replaying a sample's would slow it unfairly.
- The exit code is 1 if the results can't be saved, and 2 for a bad option. That includes `--film`
  above size 512, and `--reach` without `--film`, even if it's the default.
