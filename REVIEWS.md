# Reviews

## 2027-01-06, at 6c69b8e
**No bug was found.**

### What was tried
- 12,000 drawn jobs of up to 100 hours, with and without lag and steps, many of them on the edge of a rule. Each was compared with a separate planner that tries every pair of times. The times, every printed figure and mark of a schedule, whether the depth was blamed, and what a refusal says of "every run" or "no run" all agreed. A 5% margin always kept the depth when the diffusion figure was 10% too high.
- 8,000 extreme jobs: figures across a float's whole range, runs of up to 300 million hours, and levels a thousandth apart. Each exited with 0 or 1, within 10 s.
- 1,200 lagging jobs of up to 100 hours with tolerances of 0 to 0.01. The slowest took 1 s. One contrived job of 35 million hours took 18 s, which README.md warns of.
- About 90 odd spellings of the options, a full disk, a closed output, running through a link, and a missing main.foreign.
- A scratch copy with a faulty erfc. NaN, a negative answer and erf in its place each got exit code 3, and a crash got 101. None printed a schedule.

### Gaps for the owner to decide
Each of these keeps to README.md and NOTES.md, but could hurt a user. The worst is first. The options are changes to the gears' job in README.md.

1. **Nothing limits how much too deep a case is.** `--case-depth 0.2 --tolerance 0.01 --transfer 1.3e-4` takes 47 min and gives 0.312 mm. With `--step 15m` it takes 4 h and gives 0.867 mm, over four times what was wanted, which could harden a thin part right through. The depth is printed, but with no warning. Should there be one, or a greatest depth?
2. **A figure in the wrong unit gets a schedule.** `--diffusion 1.5e-3`, the gears' figure per minute, gives a 3-minute run and promises 0.871 mm. `--diffusion 25`, in µm²/s, gives 1 minute. `--transfer 1.3e-5 --max-time 100h`, in cm/s, gives 54 h 44 min in place of 3 h 48 min. The printout repeats neither figure. Should it, or warn of an unlikely one?
3. **Leaving out `--transfer` can cost more than the margin.** The gears' 2 h 38 min promises 0.840 mm. By the program's own formula, that run gives 0.676 mm in steel that lags at 1.3e-4, where 0.8 was wanted. The printout says only that a real part "may need longer".
4. **A refusal can blame the furnace's lowest potential, when a finer step would work.** `--case-depth 0.5 --tolerance 0.02 --min-potential 0.9 --transfer 3e-4` gets 1 h 36 min. With `--step 15m`, the only reason given is "The furnace can't go below 0.90%", with no word of the step.
5. **A job can be refused that another diffuse potential would do.** `--case-depth 1 --surface 0.7 --max-potential 1.2 --step 15m --max-time 225m` is refused. Boosting for 3 h 15 min and diffusing for 30 min at 0.65% meets both targets in that time. The refusal does name the potentials that it tried.
6. **The boost is at the highest potential, however high.** `--max-potential 2.11` is told to boost at 2.11%, which would form carbides at the usual temperatures. Only the standing assumption warns of that.
7. **A slightly wrong erfc goes unnoticed.** One that returned the upper of the two enclosing curves gave the gears 2 h 31 min and promised 0.842 mm, where that run gives 0.821. It takes a faulty C library, and here the margin covered it.

## 2027-01-06, second review, at c8138ee
**No bug was found.**

### What was tried
- 16,000 drawn jobs, checked in 50-digit arithmetic. The first review compared figures only up to 100 hours. These ran up to thousands of years, with diffusion figures from 1e-9 to 1e12, anything from heavy lag to none, and potentials on the edge of the surface's range. Every schedule met both targets, with the richest point found by scanning the profile, and five neighbouring schedules were no better. The case depth, the richest carbon, the table's carbon and whether the depth was blamed all agreed.
- A hill climb through 2,500 lagging jobs of up to 100 hours, toward the slowest. It reached 0.4 s with a shop's figures, and 1.4 s with contrived ones.
- The process that runs C: killed during a job (exit code 101), paused for 12 s, its files deleted during a job, and its files cut short (exit code 2, or the right answer). None of these gave a wrong schedule.
- One core, 16 jobs at once, few or closed file descriptors, no environment, a German locale, odd folder names, starting through PATH, a terminal, and a full pipe that doesn't block. Each gave the same printout, or an error and no schedule.
- Options too big for 64 bits, or with too many places, which were all refused, and the 15 given cases, which all matched.

### More gaps for the owner to decide
As above, these keep to README.md and NOTES.md, the worst is first, and the options are changes to the gears' job.

8. **The surface has no safety margin.** The diffuse is the least that gets under the top of the range. `--transfer 1.3e-4` diffuses for 4 min, and its richest point is 0.846%, where 0.85% is allowed. By the program's formula, that run gives 0.854% if the real transfer coefficient is 10% higher, and 0.856% if the diffuse is a minute short. `--margin 20` doesn't help, and gives 0.848%. Yet `--tolerance 0.01` gives 0.807% in the same 3 h 48 min. Should equally short schedules be chosen by how near they are to the wanted surface, and not by the longest boost?
9. **With lag, `--tolerance 0` runs on until a minute happens to match to a millionth of a percent.** `--transfer 1.3e-4 --tolerance 0.001` takes 3 h 49 min and gives 0.844 mm. With `--tolerance 0` it takes 11 h 32 min and gives 1.581 mm, and with `--step 5m --max-time 100h` as well, 21 h 40 min and 2.229 mm. Nothing says why. This is another way into gap 1. Should a tolerance of 0 be refused with `--transfer`, or be judged on the three places that are shown?
10. **A refusal can point at the time when more time won't help.** `--transfer 1.3e-4 --min-potential 1 --max-time 2h` blames only the depth that 2 hours reach. With `--max-time 1000h` it's still refused, now because the furnace can't go below 1.00%. Without `--transfer`, the first refusal names both.
11. **An option that's given twice takes its last value, with no warning.** `--case-depth 0.3 --case-depth 1.2` plans for 1.2 mm. The printout does show the depth that was used, but it wouldn't show a second `--diffusion` or `--transfer`. Neither README.md nor NOTES.md gives this rule, and test/run.sh relies on it.

## The owner's answer
Gaps 1, 2, 4 and 10 now get warnings, and gap 8 is settled by choosing the nearest surface. The others stand as the program has them.
