# Carburizing Time Planner
This program tells a heat treater how long to run a carburizing furnace. Carburizing soaks carbon into a hot steel part, so that its outer layer, the *case*, can be hardened. The furnace is set to a *carbon potential*, which is the carbon level that its atmosphere would bring the steel to in the end.

A run has two stages. The *boost* drives carbon in quickly at a high potential. The *diffuse* follows at a lower one, while the carbon spreads inward and the surface falls to the level that you want. The program finds the shortest boost and diffuse times that give your case depth and surface carbon. It prints those times, a table of carbon against depth and its simplifying assumptions. If no times work, it says which target is the obstacle.

## Running it
Say that a batch of gears in 8620 steel needs a case of 0.8 mm, with 0.8% carbon at the surface. Run these commands in the project's folder:

    stet build
    tmp/main --steel 8620 --case-depth 0.8 --surface 0.8 \
      --min-potential 0.6 --max-potential 1.1 --max-time 12h --diffusion 2.5e-5

The second prints [this schedule](test/printouts/gears.out), which begins:

    Recommended schedule for steel with 0.20% carbon
      Boost    2 h 30 min at a carbon potential of 1.10%
      Diffuse  0 h 08 min at a carbon potential of 0.80%
      Total    2 h 38 min

This page and the tests call that job "the gears". Building takes a C compiler and the GNU C library, and the program needs the file tmp/main.foreign to stay beside it.

Carbon is always in percent by weight. These options are required:

| Option | Meaning |
|-|-|
| `--steel` | The steel starts with this much carbon. You can also give a sample grade that `--help` lists. |
| `--case-depth` | You want a case of this many mm. |
| `--surface` | You want this much carbon at the surface. |
| `--min-potential` | The furnace can hold no lower carbon potential than this. |
| `--max-potential` | It can hold no higher one than this. |
| `--max-time` | The run may last this long at most, such as `12h` or `7h30m`. |
| `--diffusion` | This is your shop's diffusion coefficient for carbon at the furnace's temperature, in mm²/s. So 2.5e-11 m²/s is `2.5e-5`. |

These may be left out:

| Option | Default | Meaning |
|-|-|-|
| `--case-carbon` | 0.4 | The case ends where carbon falls below this. |
| `--tolerance` | 0.05 | The surface may be this far from `--surface`, which gives its *range*. Nothing under the surface may be above that range. |
| `--margin` | 5 | The program aims this many percent deeper. 5 keeps the depth if the diffusion figure is 10% too high. |
| `--transfer` | none | This is your shop's carbon transfer coefficient in mm/s. It makes the surface *lag* behind the furnace. With `1.3e-4`, the gears take [3 h 48 min](test/printouts/lagging-gears.out). |
| `--step` | 1m | Each stage lasts a whole number of these. It's whole minutes, up to the longest run. With `5m`, the gears take [2 h 40 min](test/printouts/stepped-gears.out). |

The program exits with 0 for a schedule or the help, 1 for an obstacle, 2 for a mistake in the options, 3 if the arithmetic can't be trusted, and 4 if the output couldn't be written. It also exits with 2 if main.foreign is missing, and with 101 if the C library crashes.

## How it chooses the times
The boost is at the furnace's highest potential. The diffuse is at the wanted surface carbon, or as near as the furnace can hold. Either stage may be left out. The program works out the carbon by adding one error function curve for each change of potential, and takes only that function, `erfc`, from the C library.

Of the equally short schedules that work, it recommends the one whose surface carbon is nearest to the wanted one, judged to a millionth of a percent. If several are as near, it takes the longest boost. It never runs longer to get a nearer surface.

With `--step`, only whole steps are tried, so the answer may differ from the times to the minute rounded up. With `20m`, the gears boost for 2 h 20 min and diffuse for 20. The longest run is cut to its last whole step, and a refusal speaks of that run.

Without `--transfer`, the surface is taken to follow the furnace at once, which makes short stages look better than they are. With it, the surface carbon is the steel's own at the end of the run. So a thin case may run on until its surface is rich enough, and a furnace that's too rich may do the job by stopping in time.

An ordinary job takes well under a second. A lagging one can take minutes if it allows a run of many years and has its case carbon within a few thousandths of the top of the surface's range. A job that's refused in steps is planned again to the minute, and takes as long as that does.

## Warnings
Warnings are one paragraph on standard output, after the predicted result or last in a refusal. They change no schedule, obstacle or exit code. They come in this order:

1. **The case is much deeper than wanted.** A schedule's case depth, as shown, is more than 1.25 times the wanted depth with its margin.
2. **`--diffusion` may be in the wrong unit.** It's below 1e-6 or above 3e-4 mm²/s, in a schedule or a refusal.
3. **`--transfer` may be in the wrong unit.** It's below 5e-5 or above 3e-3 mm/s, in a schedule or a refusal.
4. **The step is in the way.** A refused job would get a schedule with `--step 1m`, and the warning gives its total.
5. **A longer run may be too rich.** A refused job's lowest potential is above the surface's range, and isn't already blamed.

## Limits
Confirm a new schedule with a test piece, and keep these five limits in mind:
- **Leaving out `--transfer` can cost more depth than the margin covers.** The gears' 2 h 38 min promises 0.840 mm, but gives 0.676 mm in steel that lags at 1.3e-4.
- **Only the times are searched,** so another diffuse potential may be quicker, or may do a job that's refused.
- **`--max-potential` is the boost's level,** so it's up to you to keep it below where carbides form.
- **A slightly wrong erfc can go unnoticed.** Only an impossible answer from the C library is sure to be caught.
- **An option that's given twice takes its last value,** with no warning.

## What's proved
A proof covers every job, where a test tries some. These proofs are about the job as the program read it and the carbon that it calculates, and not about real steel.

- **A schedule is checked on every run,** and it's proved that none is printed unless it passes. The case has to reach your depth plus the margin, the surface has to be in its range, and nothing found under it may be above that. The times have to be whole steps that fit your longest run.
- **Impossible figures are checked for on every run too.** No schedule or obstacle is printed if an answer from `erfc` fails its check, or if any carbon is outside the levels in the steel and the furnace.
- **No shorter schedule works,** and none that's as short and works leaves the surface nearer. The second part also rests on a check in every run.
- **A refusal has a real obstacle.** Either a target is out of reach by itself, or no schedule meets both.
- **Warnings 1, 4 and 5 are raised just when they apply,** the first to within a part in a million.
- **Exit code 0 means that your schedule was printed** or that you asked for help, and 1 means that your obstacles were.

What's proved of shorter schedules, nearer surfaces and refusals covers only whole steps, at the two potentials above. It also assumes three things: a longer boost adds carbon, turning boost into diffuse takes some away, and a longer run with no boost adds some.

## What's only tested
The tests use a textbook's example, a simulation of the steel, and a slow, separate planner. They alone show that:
- The three assumptions hold, the calculated carbon is right, and so is the check on `erfc`.
- The richest point and the exact end of the case are found.
- The options are read correctly, a sensible job gets an answer, and each mistake or fault gets its exit code.
- The figures, obstacles and warnings are printed as they were found, with the right rounding, words and order.
- A refusal's depth is for the right share of boost, and whole steps really are the cause when it blames them.
- Warnings 2 and 3 are raised when they apply, and warning 1 begins at exactly its limit.

`stet prove --thorough` checks the proofs, and `stet test --thorough --scripts` runs the tests. A programmer can start at src/search.stet, which proposes the times, and src/plan.stet, which checks them. [NOTES.md](NOTES.md) has the finer rules, such as the order of blame.
