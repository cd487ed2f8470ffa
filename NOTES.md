# Notes

## Rules that must always hold
With a transfer coefficient, these are about steel that lags that much.

1. The times that I'm given reach my case depth.
2. They leave the surface within my tolerance, and nothing under it is richer than that.
3. They fit my furnace: each is a whole number of my steps, together they're no longer than it may run, and neither is at a potential that it can't hold.
4. Every figure under those times is for that very run.
5. No shorter schedule of those that the program can try would have worked. None that's as short, and works, leaves the surface nearer to what I asked for.
6. If I get no times, I'm told which target is the obstacle. It really is, and every sentence of the refusal is true of my job.
7. I get no schedule if any carbon that was worked out is below the lowest level in the steel or furnace, or above the highest. No transfer coefficient, however large or small, and no length of run, takes carbon out of those bounds or leaves me with neither a schedule nor an obstacle.
8. I get no schedule if erfc returned anything impossible.
9. I get each warning just when it applies, and what it says is true of my job.

## Other rules
### Options
- A carbon level is from 0 to 2.11%, the most that austenite dissolves, in steps of 0.001. So 80 typed for 0.80 is refused.
- The steel's carbon has to be below the case carbon, and that has to be below the surface carbon.
- The case depth is given in steps of 0.001 mm, the margin is a whole number from 0 to 100, and the longest run is at least a minute.
- `--diffusion` and `--transfer` each take any finite figure above 0, and nothing else.
- `--step` is at least a minute, and its whole minutes may be written in any unit, so `120s` is `2m`.

### Arithmetic
- An answer from erfc is impossible if it's outside two curves that enclose the true function. That check is enough.
- If the arithmetic can't be trusted while a refused job is tried to the minute, that's the error, with exit code 3 and no refusal.
- With `--transfer B`, carbon crosses the surface, either way, at B × (potential − surface carbon). A change of potential made t seconds before the end adds erfc(z) − exp(2zu + u²) × erfc(z + u) in place of erfc(z), where z = depth / (2√(Dt)) and u = B√(t/D).
- A lagging job that's ordinary, with a run of up to 100 hours, is answered within about a second.

### The printout
- Carbon is worked out to a millionth of a percent, and the targets and the table's marks are judged on that, though three places are shown. It's rounded to the nearest, except that a refusal's "brings the surface to only" is rounded down. So is a case depth that's shown.
- The table runs from the surface to twice the case depth, in at most 25 round steps.
- With a transfer coefficient, the first assumption says that the surface lags.
- Each warning has a line of its own. The run that the warning about the step gives may use the minutes after the last whole step.
- An obstacle is an answer, so it goes to standard output. Errors go to standard error.

### Refusals
A refusal blames the case depth if boosting for the whole run falls short of it. The margin is part of that target, so a job that fits only without it is refused. After that it blames the surface for the first of these that applies:
1. The highest potential is below the range, even if the steel's own carbon is in that range.
2. Without a transfer coefficient, the lowest potential is above the range.
3. With one, boosting for the whole run leaves the surface below the range.

If neither target has been blamed so far, and no schedule works, it blames the surface for the first of these:

4. The lowest potential is above the range.
5. Every run that's deep enough is too rich at or under the surface, so there's no time to diffuse.
6. Whole minutes, or whole steps, pass over the range of a lagging surface.

It explains itself in these ways:
- For the case depth, it shows the depth that the whole run would reach as boost.
- For lack of time to diffuse, it gives the potentials and the longest run that were tried, and that run's depth with the least diffusing that isn't too rich.
- If it shows a depth, it also shows the case depth and margin that it falls short of.
- With a step of over a minute, if it speaks of "every run" or "no run" it gives the step, since a run between the steps may work.
