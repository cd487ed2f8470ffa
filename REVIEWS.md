# Reviews

## 2027-01-06, at 6c69b8e
**No bug was found.**

### What was tried
- 12,000 drawn jobs of up to 100 hours, with and without lag and steps, many of them on the edge of a rule. Each was compared with a separate planner that tries every pair of times. The times, every printed figure and mark of a schedule, whether the depth was blamed, and what a refusal says of "every run" or "no run" all agreed. A 5% margin always kept the depth when the diffusion figure was 10% too high.
- 8,000 extreme jobs: figures across a float's whole range, runs of up to 300 million hours, and levels a thousandth apart. Each exited with 0 or 1, within 10 s.
- 1,200 lagging jobs of up to 100 hours with tolerances of 0 to 0.01. The slowest took 1 s. One contrived job of 35 million hours took 18 s, which README.md warns of.
- About 90 odd spellings of the options, a full disk, a closed output, running through a link, and a missing main.foreign.
- A scratch copy with a faulty erfc. NaN, a negative answer and erf in its place each got exit code 3, and a crash got 101. None printed a schedule.

### Gaps for the owner to decide
Each of these keeps to README.md and NOTES.md, but could hurt a user. The worst is first. The options are changes to the gears' job in README.md.

1. **Nothing limits how much too deep a case is.** `--case-depth 0.2 --tolerance 0.01 --transfer 1.3e-4` takes 47 min and gives 0.312 mm. With `--step 15m` it takes 4 h and gives 0.867 mm, over four times what was wanted, which could harden a thin part right through. The depth is printed, but with no warning. Should there be one, or a greatest depth?
2. **A figure in the wrong unit gets a schedule.** `--diffusion 1.5e-3`, the gears' figure per minute, gives a 3-minute run and promises 0.871 mm. `--diffusion 25`, in µm²/s, gives 1 minute. `--transfer 1.3e-5 --max-time 100h`, in cm/s, gives 54 h 44 min in place of 3 h 48 min. The printout repeats neither figure. Should it, or warn of an unlikely one?
3. **Leaving out `--transfer` can cost more than the margin.** The gears' 2 h 38 min promises 0.840 mm. By the program's own formula, that run gives 0.676 mm in steel that lags at 1.3e-4, where 0.8 was wanted. The printout says only that a real part "may need longer".
4. **A refusal can blame the furnace's lowest potential, when a finer step would work.** `--case-depth 0.5 --tolerance 0.02 --min-potential 0.9 --transfer 3e-4` gets 1 h 36 min. With `--step 15m`, the only reason given is "The furnace can't go below 0.90%", with no word of the step.
5. **A job can be refused that another diffuse potential would do.** `--case-depth 1 --surface 0.7 --max-potential 1.2 --step 15m --max-time 225m` is refused. Boosting for 3 h 15 min and diffusing for 30 min at 0.65% meets both targets in that time. The refusal does name the potentials that it tried.
6. **The boost is at the highest potential, however high.** `--max-potential 2.11` is told to boost at 2.11%, which would form carbides at the usual temperatures. Only the standing assumption warns of that.
7. **A slightly wrong erfc goes unnoticed.** One that returned the upper of the two enclosing curves gave the gears 2 h 31 min and promised 0.842 mm, where that run gives 0.821. It takes a faulty C library, and here the margin covered it.
