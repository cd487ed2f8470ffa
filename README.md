# Carburizing Time Planner
Finds the shortest boost and diffuse times, to the minute or in your furnace's steps, that give a steel part the case depth and surface carbon that it needs. It prints the times, carbon against depth and its simplifying assumptions, or else says which target is the obstacle.

## Running it
`stet build` writes tmp/main, which needs tmp/main.foreign beside it. Building takes a C compiler and the GNU C library.

    tmp/main --steel 8620 --case-depth 0.8 --surface 0.8 \
      --min-potential 0.6 --max-potential 1.1 --max-time 12h --diffusion 2.5e-5

That prints [test/printouts/gears.out](test/printouts/gears.out), which begins:

    Recommended schedule for steel with 0.20% carbon
      Boost    2 h 30 min at a carbon potential of 1.10%
      Diffuse  0 h 08 min at a carbon potential of 0.80%
      Total    2 h 38 min

Carbon is in percent by weight, and depths are in mm. `--diffusion` is the diffusion coefficient in mm²/s, so 2.5e-11 m²/s is `2.5e-5`. `--steel` takes the starting carbon, or one of the sample grades that `--help` lists.

| Optional | Default | Meaning |
|-|-|-|
| `--case-carbon` | 0.4 | The case ends where carbon falls below this. |
| `--tolerance` | 0.05 | The surface may be this far from `--surface`, and nothing under it may be richer than that allows. |
| `--margin` | 5 | It aims this many percent deeper. 5 keeps the depth if the diffusion figure is 10% too high. |
| `--transfer` | none | The shop's carbon transfer coefficient in mm/s, such as `1.3e-4`. With it, the surface lags behind the furnace, and the gears take [3 h 48 min](test/printouts/lagging-gears.out). |
| `--step` | 1m | The boost and the diffuse each last a whole number of these. It's whole minutes, up to the longest run. With `5m`, the gears take [2 h 40 min](test/printouts/stepped-gears.out). |

It exits with 0 for a schedule or the help, 1 for an obstacle, 2 for a mistake in the options, 3 if the arithmetic can't be trusted, and 4 if the output couldn't be written. It also exits with 2 if main.foreign is missing, and with 101 if the C library crashes.

## Warnings
They're one paragraph on standard output, after the predicted result or last in a refusal, and in this order. They change no schedule, obstacle or exit code.

| It warns that | With | When |
|-|-|-|
| The case is much deeper than wanted | A schedule | The case depth, as shown, is more than 1.25 times the wanted depth with its margin. |
| `--diffusion` may be in the wrong unit | Either | It's below 1e-6 or above 3e-4 mm²/s. |
| `--transfer` may be in the wrong unit | Either | It's below 5e-5 or above 3e-3 mm/s. |
| The step is in the way | A refusal | The job gets a schedule with `--step 1m`. It gives that schedule's total. |
| A longer run may be too rich | A refusal | The lowest potential is above the surface's range, and isn't already blamed. |

## Limits
- **Leaving out `--transfer` can cost more depth than the margin covers.** The gears' 2 h 38 min promises 0.840 mm, but gives 0.676 mm in steel that lags at 1.3e-4.
- **Only the times are searched,** so another diffuse potential may do a job that's refused.
- **`--max-potential` is the boost's level,** so it's up to you to keep it below where carbides form.
- **A slightly wrong erfc can go unnoticed.** Only an impossible answer from the C library is sure to be caught.
- **An option that's given twice takes its last value,** with no warning.

## How it works
The boost is at the furnace's highest potential. The diffuse is at the wanted surface carbon, or as near as the furnace can hold. Only the times are searched, and either may be zero. Each change of potential adds one error function curve (src/profile.stet). src/search.stet proposes the times, and src/plan.stet checks them. C supplies only `erfc`, from a sandbox.

Of the equally short schedules that work, it recommends the one whose surface carbon is nearest to the wanted one, judged to a millionth of a percent. If several are as near, it takes the longest boost. It never runs longer to get a nearer surface.

With `--step`, only times in whole steps are tried, so the answer may differ from the times to the minute rounded up. With `20m`, the gears boost for 2 h 20 min and diffuse for 20. The longest run is cut to its last whole step, and that's "the whole run" in a refusal and below.

Without `--transfer`, the model's surface follows the furnace at once, which makes short stages look better than they are. With it, each curve is lowered by the lag, and the surface carbon is the steel's own at the end of the run. So a thin case may run on until its surface is rich enough, and a furnace that's too rich may do the job by stopping in time. NOTES.md has the formula, and the order in which obstacles are blamed. Confirm a new schedule with a test piece.

An ordinary job takes well under a second. A lagging one can take minutes if it allows a run of many years and has its case carbon within a few thousandths of the richest surface allowed. A job that's refused in steps is planned again to the minute, and takes as long as that does.

## What's proved, and what's tested
The proofs are about the job as the program read it, and the carbon that it calculates. All of them leave these to the tests:
- Reading the options.
- That the calculated carbon is right, and that a sensible job gets an answer at all.
- How times and figures are rounded and written, and that the predicted result, the warnings and the table are printed as they were calculated.
- The words of a refusal. It's proved which obstacles are found, but not that the words name the right target, or in what order.
- The words and the order of the warnings.

### Checked on every run
It's proved that no schedule is printed unless it passes these checks, which use carbon that was calculated for those very times:
- The case is deep enough. There's at least the case carbon at the wanted depth, at that depth plus the margin, and in each row of the table down to the wanted depth.
- The surface is within the tolerance, and neither the richest point nor any row is richer than that allows. Finding the richest point is only tested.
- The run is no longer than the furnace allows.
- The boost and the diffuse are each a whole number of your steps.

Neither a schedule nor an obstacle is printed unless these pass too:
- Every carbon figure, even for times that were dropped or only tried to the minute, is between the lowest and the highest of the steel's carbon and the two potentials.
- Every answer from C's `erfc` is from 0 to 1, and passes a comparison with two curves that enclose the true function. That the comparison is right is only tested, and a wrong answer between the curves can go unnoticed. For erfc of 25 or more, a lagging curve uses a formula in place of C, which is only tested.

### Proved
**The schedule**
- It's calculated from your steel, diffusion figure and transfer coefficient.
- The boost is at the furnace's highest potential, and the diffuse is as near to the wanted surface carbon as the furnace can hold.
- The printout begins with your steel's carbon, those potentials and the times that were checked.
- Its case depth is measured to your case carbon, and is at least the wanted depth plus the margin. That the case ends just there is only tested.
- The table's carbon is calculated for this schedule, from the surface to at least twice the case depth.

**The search**

These rules cover only schedules in whole steps, at the two potentials above. Another potential may be quicker, or may do a job that's refused. They also assume three things that are only tested: a longer boost adds carbon, turning boost into diffuse takes some away, and a longer run with no boost adds some.
- No shorter schedule works.
- None that's as short, and works, leaves the surface nearer to the wanted carbon, or as near with a longer boost. It's proved how near they can get at best, and checked on every run that the recommended one gets that near.
- A refusal blames the case depth just when boosting for the whole run falls short of that depth plus the margin.
- It blames the highest potential just when that's below the surface's range.
- Without `--transfer`, it blames the lowest potential just when that's above the range.
- With `--transfer`, it blames a lean surface just when the highest potential isn't to blame, and boosting for the whole run leaves the surface below its range. The carbon that it gives is that run's.
- Any other obstacle is named alone, and only when no schedule works. It's one of these:
  - The lowest potential, with `--transfer`, just when that's above the range.
  - Lack of time to diffuse, only if every run is too shallow or too rich.
  - Whole steps that pass over the range, with `--transfer`. That the steps really are the cause is only tested.
- A depth in a refusal is measured to your case carbon, after a run of the whole length. How much of that run is boost, and that the case ends just there, are only tested.

**The warnings**
- A schedule gets the warning of a deep case just when its depth, as shown, is over the limit, give or take a part in a million. The exact edge, and rounding the depth down, are only tested.
- A refusal says that the step is in the way only if the same job got a schedule to the minute, which passed the checks above, and it gives that schedule's total. It leaves that out only if the step is a minute, or the job is refused to the minute too.
- If the lowest potential is above the surface's range, a refusal blames it or warns of it, and not both. Otherwise it gives no such warning.
- A schedule never gets a refusal's warnings, or a refusal a schedule's. The two warnings about units are only tested.

**The exit codes**
- 0 means that the job's schedule was printed, or that the help was asked for. 1 means that the job's obstacles were printed. Nothing else goes to standard output for a job.
- It's 4 just when writing failed.
- The program's own 2 means that no job could be read, and 3 that planning failed. That each such failure gets its code is only tested.

### Tested
- The sum of curves, against a textbook's example and a simulation of the steel, with and without lag, and that carbon rises with boost and falls with diffuse, and with a longer run that has no boost.
- The schedule and the blamed target, against a slow planner (src/model.tests). It tries every schedule for runs of up to 40 minutes, and every total for runs of 2 to 30 hours, at diffusion figures from 5e-6 to 1e-4. The gears are also scaled far beyond those.
- The same with a transfer coefficient, on runs of up to 30 hours. For runs of up to 40 minutes, every schedule is also tried against what a refusal says.
- The same in steps, with and without lag, from two minutes up to the whole run. A refusal that speaks of every run has to name the step, unless it's true to the minute too.
- That transfer coefficients from the smallest float to the largest get a schedule or an obstacle, on runs of up to 300 million hours, and that a huge one gives the schedule with no lag.
- Every figure and mark that's printed for such jobs, which is read back and compared with that planner's (src/printout.tests).
- That a refusal shows what its depth falls short of, and that its wording covers only the runs that were tried, since a longer one or another diffuse potential may work.
- That each of those printouts has just the warnings that are due, in order. Each limit is tried on both sides, and refused jobs are run again with `--step 1m`.
- The nearest surface, against every other split of the same total, with wide tolerances and ties.
- The options' limits, and each sample grade against the carbon that its name says.
- The built program with the real C library, on extreme jobs and a full disk (test/run.sh).
