# Sixty-Four Alloys at Once

This command shows at what temperature two ingredients, A and B, clump apart as their mix cools. It's a
simple model for researchers who mix two ingredients in a solar cell film. It simulates 64 samples of a
crystal at once, one in each bit of a word, so a single fast run gives both a mean and its error.

Read its [limits](#limits) before you rely on a result.

## Running it
Build the program, and cool a small, even mix from 500 K to 100 K in steps of 50 K:

    stet build
    tmp/main --size 12 --schedule 500:100:50 --sweeps 100

It prints how much the samples have clumped at each temperature, some slices of one sample, and where
the ingredients separated. A last line, on standard error, gives its speed.

    64 samples of 12 x 12 x 12 sites, each with 864 A and 864 B
    Attraction 12 meV, seed 1

       kelvin  clumping   error  0 = mixed                            separated = 1
          500    0.1512  0.0018  ███████▌
          450    0.1722  0.0023  ████████▋
          400    0.2006  0.0020  ██████████
          350    0.2376  0.0028  ███████████▉
          300    0.3203  0.0036  ████████████████
          250    0.4692  0.0040  ███████████████████████▌
          200    0.6215  0.0037  ███████████████████████████████▏
          150    0.7231  0.0026  ████████████████████████████████████▏
          100    0.7671  0.0022  ██████████████████████████████████████▍

    Sample 0 at z = 0, with B filled in:

    500 K            400 K            250 K            100 K
    ┌────────────┐   ┌────────────┐   ┌────────────┐   ┌────────────┐
    │▀▀▀   █▄▄▄▀▀│   │▀  ▀▀▀ ██▀█ │   │   ▄████▀█▀ │   │     ▄███   │
    │▄  ▄ █▀▀█▄▄▄│   │█    █▀▄█▀▀▀│   │     ▀▀█▀▀  │   │     ████▄  │
    │█   ▀▀      │   │ ▄ ▄█▄██▄ ▄ │   │     ▄▀     │   │   ▀██████  │
    │█     ▄  ▄▄▄│   │   ▀▀▀▀▀   ▄│   │    ▀ █▄██▄▄│   │█    ▀▀█████│
    │█▄█▄▄ ▄█ ██ │   │▀▄██     ▄  │   │      █████▀│   │       ███▀ │
    │██▄▄▀███ ██▄│   │▄▀ █▄▄ ███ ▄│   │  ▄  ███ ▄█ │   │      █████ │
    └────────────┘   └────────────┘   └────────────┘   └────────────┘

    The ingredients separated fastest between 300 K and 200 K.
    An even mix would start to separate at 314.1 K, given endless room and time.

With no options, `tmp/main` cools a larger crystal more slowly, in about two seconds, and says that it
separated fastest between 280 K and 260 K. Of these two commands, the first saves an uneven mix's
numbers and pictures in tmp/film, and the second races one sample against a plain one-sample version.

    tmp/main --size 64 --fraction 0.3 --attraction 15 --schedule 400@200,350:200:50,0@50 --out tmp/film
    tmp/main --sweeps 100 --compare --sample 17

## What's proved, and what's only tested
The proofs compare the code with a model that offers one swap at a time, and judges each by the energy
of the whole crystal. These rules are proved for every size, seed and sample, apart from the gaps below:
- Every sample starts with exactly the number of B that was asked for, and keeps it.
- At zero temperature, with any attraction above zero, no swap raises a sample's energy.
- After each stage, every sample equals the plain version at every site, given the same random
  choices.
- The counts of each ingredient and of unlike bonds are right. The sites that are read out for the
  pictures at z = 0 and for `--compare` are that sample's.
- No two cores are given the same part of the crystal at once, and no sweep is left undone. The
  crystal comes out the same whichever core finishes first.
- With `--film`, an atom is marked as live exactly when it's joined to its own electrode in its own
  sample, by a way of any length. Counting and drawing the marks is only tested.
- With `--threshold`, the search of a cooling finds its first rise to the level, whenever it has one.
  The rest is only tested: which readings make up a cooling, whether a printed mean is below the level,
  and reporting the earliest cooling's point.

The proofs have three gaps:
- **From size 16 up, which includes the default, the code that hands work to the cores is only
  tested.** Four of the rules above rely on it: keeping the number of B, zero temperature, matching
  the plain version, and sharing among cores. They're proved with a stand-in, `Agenda.act_out`, which
  does the same jobs in any order that cores could. What really runs is `Agenda.share_out` and Stet's
  `parallel.work_through`. Below size 16, the proof is of the code that runs.
- The model gets its chances and its random numbers in the same way as the code. So the proofs don't
  show that the chances are right above zero temperature, or that the numbers are random.
- The proofs don't show that a run never panics or hangs.

These rules are checked as the program runs:
- Each job that a core hands back is one that was under way. After the sweeps, every wave has ended
  and every plane is back.
- After each stage, every sample still has the number of each ingredient that was asked for.
- With `--compare`, the chosen sample equals the plain version at every site.

These rules are only tested:
- On real cores, the results are the same on one as on several, and a sample matches the plain
  version at sizes from 3 to 201.
- Above zero temperature, a swap and its reverse are in Boltzmann's ratio. The mean energy agrees
  with Boltzmann's distribution, worked out exactly for a small crystal, and with the Ising model's
  high-temperature series.
- The starting mix is random, the samples' random numbers are unrelated, and the errors match the
  scatter between seeds.
- A seed always gives the same table, CSV and pictures.
- The options and the schedule are read correctly, and the fraction becomes the right number of B.
- The counts become the right clumping, and the table, the pictures and the CSV show it.
- The point of separation follows from the readings, and comes from one cooling.
- The saved pictures sort in order.
- `--out` keeps runs out of each other's results, at whatever moment a folder is renamed, removed or
  emptied. It has [one limit](#other-programs-dont-wait-for-a-run).
- A film's widths, paths, live shares and usable shares match a plain search of one sample. film.csv
  and the side views show each sample's own.
- `--film` changes neither the other results nor the other saved files.
- `--threshold` changes only the line on the point of separation, and no saved file.
- `--film` fits in 5 GiB at size 512, and at most doubles the default run's time.
- A stage adds less than 100 bytes to a run's memory.
- A run of 90,000 stages ends within two seconds of its last row.

## Options
| Option | Default | Meaning |
|-|-|-|
| `--size` | 32 | Sites along each edge of the cube, from 3 to 1024. A site takes 8 bytes |
| `--fraction` | 0.5 | The share of the sites that hold B |
| `--attraction` | 12 | How far a pair of like neighbors' energy is below an unlike pair's, in meV |
| `--schedule` | 500:100:20 | Kelvins, as `T` or `FROM:TO:STEP`, with commas between them. `@N` after one sets its sweeps |
| `--sweeps` | 500 | Sweeps at each temperature. A sweep offers a swap across every bond |
| `--seed` | 1 | Chooses the random numbers |
| `--sample` | 0 | The sample to draw and to compare, from 0 to 63 |
| `--threshold` | | The clumping that you count as separated. It's above 0 and below 1, with at most three decimals |
| `--compare` | | Checks that sample against the plain one-sample version after each stage, and times both |
| `--film` | | Judges every sample as a solar cell film after each stage, at sizes up to 512 |
| `--reach` | 5 | With `--film`, the most steps from a usable atom to a junction |
| `--out` | | A folder for clumping.csv, which has every sample's readings, and a PNG of all 64 slices at each stage (B is dark) |

## Reading the results
The crystal is simple cubic, and its faces wrap around. Neighbors swap by Kawasaki's rule, with a
chance of 1 / (1 + exp(ΔE / kT)). Each sample has its own start and its own random numbers.

*Clumping* is the share of a random mix's A–B bonds that have gone (the Warren–Cowley parameter).
The table has its mean over the samples at the end of each stage, and that mean's standard error.

The point of separation comes from one *cooling*. A new cooling begins at each stage that's warmer
than the stage before it, or has a different number of sweeps. It doesn't matter where the commas
are, or whether the number came from `@` or `--sweeps`. Each cooling is judged on its own readings
alone, and where it repeats a temperature, the last reading counts. The point is that of the earliest
cooling that has a clear one. If none has, there's no clear point.

Without `--threshold`, the point is where clumping rose fastest, and is a wider range where the
readings are noisy.

## Choosing what counts as separated
The fastest rise only shows once a run has gone well past it. With `--threshold X`, the point is where
the mean clumping first rises to X: a stage that reads below X, and the next, which reads X or more.
`tmp/main --threshold 0.33` prints this in place of the line on the fastest rise:

    The ingredients separated between 320 K and 300 K, where clumping reached 0.33.

It goes by the mean as the table prints it, to four decimals, so you can check it by eye. Noise and
the critical temperature play no part. The run still goes to the end of its schedule, and nothing else
that's printed or saved changes.

There's no clear point if clumping stays below X, or is never below it. Both stages have to be in one
cooling, so a rise to X at a warmer stage, or just where the sweeps change, doesn't count either.

## Judging a film
Clumping doesn't say whether a film would work. With `--film`, six columns replace the bar. These rows
of `tmp/main --film --fraction 0.27` show clumping rise while B breaks into islands.

       kelvin  clumping   error   width  A path  B path  A live  B live  usable
          300    0.2685  0.0008    2.00      64      64  0.9991  0.8135  0.9469
          240    0.5563  0.0015    6.46      64      54  0.9946  0.7773  0.8311
          100    0.8746  0.0007    8.49      64      33  1.0000  0.7015  0.6054

A's electrode touches the layer z = 0, and B's touches the last layer. A *step* goes to a neighboring
site, and wraps around in x and y but not in z. An atom is *live* if it lies in its own electrode's
layer, or can get there by steps through its own ingredient. Otherwise it's *stranded*. A *junction*
is a live A and a live B, one step apart.

| Column | Meaning |
|-|-|
| `width` | The mean distance, in sites, at which clumping falls to 0.1. It's worked out from the pairs of sites that far apart along the three axes, wrapping at every face, and interpolated between whole distances. A sample that's still above 0.1 at half the size is *capped* there, and then the mean has `>` before it |
| `A path`, `B path` | How many of the 64 samples have a live atom of that ingredient in the opposite electrode's layer |
| `A live`, `B live` | The mean share of that ingredient's atoms that are live |
| `usable` | The mean share of all atoms that can get to an atom of a junction in at most `--reach` steps, through their own ingredient |

With `--out`, each stage also adds a row for each sample to film.csv, and saves a side view such as
side-001-500K.png. That shows the slice y = 0 of all 64 samples, with x to the right, B's electrode at
the top and stranded atoms in red. An atom that looks cut off may be joined outside the slice.

## Saving the results
`--out DIR` saves a row of clumping.csv and a picture as each stage ends.

A picture is named for its stage and temperature, as in 001-500K.png. The numbers are padded to the
length of the run's last one, and to three digits at least, so the pictures sort in order.

`--out` refuses a folder that has another run's results. If you rename or move the folder on its disk
during a run, the run goes on saving in it, and leaves alone whatever takes the old name. The run stops
with exit code 1, and a message that names the folder as you gave it, when it next saves and finds that:
- the folder has been removed,
- one of its CSVs has been moved, removed, replaced or added to, or
- a picture's name is already taken. That picture is never overwritten.

## Limits
The sizes and numbers that are allowed are under [Options](#options), and the gaps in the proofs are
under [What's proved](#whats-proved-and-whats-only-tested). The other limits are all here.

### The temperatures read low
A small crystal, or one that's cooled quickly, separates late, so the reported temperatures read
low. Raise `--size` and `--sweeps` until they stop moving. The error doesn't include that lag, and
a sweep isn't a unit of real time.

### The schedule can mislead the fastest rise
- **Use equal steps, end on a whole one, and repeat no temperature, or else use `--threshold`.**
  Clumping grows with time too, so a short step or a wait can pass for a fast rise. Many uneven
  schedules do get the right point, but nothing warns you of those that don't:
  - Finer steps draw the point to them. `500:200:20,199.5:195:0.5,180:100:20` says 200 K to 199 K,
    where the default run says 280 K to 260 K. A wait that's written as `200,200,200` can do so too.
  - They can invent one. `--size 64 --fraction 0.02 --sweeps 2 --schedule 1000,500,310:250:5` says
    310 K to 305 K of a mix that never separates.
  - A short last step can lose it. With `--attraction 18`, `700:300:50` has a point, and `700:298:50`
    has none.
- Keep the same sweeps from well above the point to well below it. `500:240:20,220:100:20@3000`
  changes them too near the point, and shows none.
- A later cooling starts from whatever the earlier stages left, and not from a fresh mix. If they
  left clumps, heat for long enough to dissolve them, or the point may only be where they regrew.

### A sudden cooling leaves bands
If an uneven mix drops straight to far below where it separates, its ingredients gather in faint bands.
They come from the fixed order in which a sweep offers its swaps, so **their period isn't the mix's
own.** In the pictures they run from top to bottom, and repeat about every 8 columns (exactly, if the
size is a multiple of 8).

With `--size 128 --fraction 0.1 --schedule 0`, B's share of a column runs from 0.088 to 0.109, where it
should be 0.1 everywhere. So the richest columns have 23% more B than the poorest. It's 9% with
`--fraction 0.3`, and 14% with `--schedule 500,0`. What counts as cold depends on the attraction, so
`--attraction 50 --schedule 300` has bands too, of nearly 20%. `--film` judges the same crystal.

**The error doesn't include the bands.** They're in the same places in every sample and for every seed,
so more runs won't average them out.

To avoid them, cool in steps from above the point of separation, with plenty of sweeps at each. No fixed
bands were seen with `500:0:50` at the default sweeps, or with an even mix. With `--sweeps 1`, that
schedule still leaves bands of 8%.

### A comma in a number can change the schedule
Write a schedule's numbers without commas. A part that begins with 0 and then another digit is refused,
which catches `300@1,000`. But not every such comma shows: `300@1,500` means one sweep at 300 K, and
then a stage at 500 K.

### A threshold isn't a property of the mix
The level is your choice, so one that suits an even mix may not suit another fraction. With
`--fraction 0.1`, clumping doesn't reach 0.33 until between 220 K and 200 K.

### A film's columns are only a guide
- The film is cut from an endless crystal. The electrodes don't affect the swaps, so neither
  ingredient gathers at one, as it might in a real film.
- The width is a scale for comparing runs, and not a domain's diameter. A random mix has 0.9. If it's
  capped, raise `--size`.
- Usable isn't an efficiency. Even a random mix scores well, at about 0.98 for equal shares, since
  nothing counts against a long or narrow way to the electrode.

### A large film takes time and memory
`--film` adds about a tenth to the default run's time. A site takes 32 bytes, so size 512 needs about
4.3 GiB, and half a minute to judge an even mix.

With a very large `--reach`, judging takes several times as long if an ingredient is only just joined
up. A lopsided mix is slow too: `--size 256 --film --fraction 0.001 --schedule 300@0` takes 14 s with
`--reach 1000`, and 1.3 s with `--reach 5`.

### Other programs don't wait for a run
Runs take turns with a folder, but `cp` and `mv` don't. If they put files into a run's own folder in the
instant between its last look and its write, one picture may land beside them, or one stage's rows in a
CSV that was copied over its own.

## Speed
These are for the default size and schedule, on a 2.1 GHz Xeon. The plain version has a byte for
each site, uses one core, and offers 0.1 billion swaps a second.

| | Swaps offered a second | Against the plain version |
|-|-|-|
| One core, AVX2 | 4 billion | 42 times |
| One core, AVX-512 | 9 billion | 90 times |
| Four cores, AVX-512 | 35 billion | 320 times |

It uses up to one core for every 8 of the size. At 1024, mixing takes about 15 s, and a sweep 5 s.

slow/study.sh times a study of one film in three runs, with their results saved. These are on four
cores of a shared machine, where times vary by about a fifth.

| Size | Sweeps | Time | Memory |
|-|-|-|-|
| 32 | 26,000 | 4.4 s | 3.3 MiB |
| 64 | 4,400 | 5.3 s | 5.7 MiB |
| 250 | 50 | 3.8 s | 127 MiB, of which the sites are 119 |

## Finding your way in the code
- src/main.stet reads the options, and lists what happens at each stage.
- src/recorder.stet prints and saves a stage, and src/separation.stet looks for the point.
- Most of the time goes on making random digits. src/slopes.stet has the adders, src/swaps.stet turns
  their answers into verdicts, src/planes.stet has the layout that lets both run in vectors, and
  src/waves.stet shares the work among cores.
- The model that the proofs use is in src/model.stet and src/course.stet, and src/ways.stet says what
  joined means in a film. The longer proofs are in src/proofs/.
- The main claims are on `Experiment.run`. Those for a film are on `Grid.of` and `Film.new`, and those
  for a threshold are on `find` in src/crossing.stet.
- A module's tests are beside it, and the whole command's are in src/command/. The scripts in test/ try
  the built program, and test/answers.sh is the one that keeps each seed's results the same.

`stet prove --thorough` checks the proofs, and `stet test --thorough --scripts` runs the tests. That
leaves out the scripts in slow/, which run the largest sizes and time `--film`. Run one as in
`PROGRAM=tmp/main slow/film.sh`.
