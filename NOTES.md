# Notes

## Open questions
None.

## Rules that must always hold
1. The times that I'm given reach my case depth.
2. They leave the surface within my tolerance, and nothing under it is richer than that.
3. They fit my furnace: no longer than it may run, and at no potential that it can't hold.
4. No shorter schedule of those that the program can try would have worked.
5. If I get no times, I'm told which target is the obstacle, and it really is.
6. I get no schedule if any carbon that was worked out is below the lowest level in the steel or furnace, or above the highest.
7. I get no schedule if erfc returned anything impossible.
8. With a transfer coefficient, my times meet both targets in steel that lags that much, and no shorter schedule that can be tried would.
9. If I get no times, every sentence of the refusal is true of my job.
10. No transfer coefficient, however large or small, and no length of run, takes carbon out of its bounds or leaves me with neither a schedule nor an obstacle.
11. Each time that I'm told to set is a whole number of my steps.
12. Every figure under those times is for that very run.
13. I get each warning just when it applies, and what it says is true of my job.
14. No schedule that's as short, and works, leaves the surface nearer to what I asked for.

## Other rules
- The diffusion figure is carbon's diffusion coefficient in mm²/s. Any finite figure above 0 is accepted, though an unusual one gets a warning.
- The surface target also caps the richest point under the surface.
- The furnace's limits are its lowest and highest carbon potential, and its longest run.
- Only the times are searched, and not the potentials.
- An answer from erfc is impossible if it's outside two curves that enclose the true function. That check is enough.
- Of the equally short schedules that work, the one whose surface carbon is nearest to the wanted one is recommended, judged to a millionth of a percent. If several are as near, it's the one with the longest boost.
- The margin is part of the depth target. A job that fits only without it is refused, and the depth that it would reach is shown.
- A refusal that shows a depth also shows the case depth and margin that it falls short of. One for lack of time to diffuse gives the potentials and the longest run that were tried.
- Without a transfer coefficient, if boosting alone is deep enough but there's no time to diffuse, the obstacle is the surface carbon. If each target is out of reach by itself, both are named.
- A highest potential below the surface's range is always an obstacle, even if the steel's own carbon is in that range.
- A carbon level is from 0 to 2.11%, the most that austenite dissolves, in steps of 0.001. So 80 typed for 0.80 is refused.
- The steel's carbon has to be below the case carbon, and that has to be below the surface carbon.
- The case depth is given in steps of 0.001 mm, the margin is a whole number from 0 to 100, and the longest run is at least a minute. Its odd seconds go unused.
- Carbon is worked out to a millionth of a percent, and the targets and the table's marks are judged on that, though three places are shown. It's rounded to the nearest, except that a refusal's "brings the surface to only" is rounded down. So is a case depth that's shown.
- The table runs to twice the case depth, in at most 25 round steps.
- An obstacle is an answer, so it goes to standard output. Errors go to standard error.

### With a transfer coefficient
- `--transfer B` is optional, and is in mm/s. Any finite figure above 0 is accepted, and anything else is a mistake in the options.
- Carbon crosses the surface, either way, at B × (potential − surface carbon). A change of potential made t seconds before the end adds erfc(z) − exp(2zu + u²) × erfc(z + u) in place of erfc(z), where z = depth / (2√(Dt)) and u = B√(t/D).
- The surface carbon is the steel's own at the end of the run. It has to be in its range: within the tolerance on both sides, with nothing under it richer than that. So a thin case may run on until its surface is rich enough, and a furnace whose lowest potential is above the range may do the job by stopping in time.
- Every figure that's printed is the lagging profile's, and the first assumption says that the surface lags.
- A refusal blames the case depth if boosting for the whole run falls short of it. After that it blames the surface for the first of these that applies:
  1. The highest potential is below the range.
  2. Boosting for the whole run leaves the surface below the range.
- If neither target has been blamed so far, and no schedule works, it blames the surface for the first of these:

  3. The lowest potential is above the range.
  4. Every run that's deep enough is too rich at or under the surface. The depth that's shown is the longest run's, with the least diffusing that isn't too rich.
  5. Whole minutes, or whole steps, pass over the range.
- An ordinary job, with a run of up to 100 hours, is answered within about a second.

### With a step
- `--step TIME` is a whole number of minutes, from 1 up to the longest run, however it's written, so `120s` is `2m`. Anything else is a mistake in the options. It's `1m` if it's left out.
- Only schedules whose boost and diffuse are each a whole number of steps are tried, and the shortest that works is recommended. That isn't always the times to the minute rounded up, which may be too rich or longer than is needed.
- What's left of the longest run after its last whole step goes unused. A refusal gives the longest run that can be set, and its figures are for runs in whole steps.
- With a step of over a minute, a refusal that speaks of "every run" or "no run" gives the step, since a run between the steps may work.

### Warnings
They go to standard output, one to a line, in the order below. Together they're one paragraph, between the predicted result and the table, or last in a refusal. They change no schedule, exit code or obstacle.
1. A schedule's case depth, as it's shown, is more than 1.25 times the wanted depth with its margin.
2. `--diffusion` is outside 1e-6 to 3e-4, in a schedule or a refusal. The ends count as inside.
3. `--transfer` is outside 5e-5 to 3e-3, likewise.
4. A refused job would get a schedule with `--step 1m`, whose total is given. That run may use the minutes after the last whole step. If the arithmetic can't be trusted while it's tried, that's the error, with exit code 3 and no refusal.
5. A refused job's lowest potential is above the surface's range, and no obstacle blames it. A schedule doesn't get this warning.
