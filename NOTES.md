# Notes

## Open questions
- **What is the shop's "diffusion figure"?** It's taken to be the diffusion coefficient of carbon, in mm²/s. A shop that keeps a depth-per-root-hour factor has to convert it. Any figure above 0 is accepted, so one in the wrong unit isn't noticed: the gears' figure in mm²/h, 0.09, gets a run of one minute. Should figures outside a likely range be refused?
- **Where is "surface carbon" judged?** With error function curves, the very surface takes the furnace's level at once. One minute of diffusing would then meet any target, and leave the boost's carbon just underneath. So the target also limits the richest point below the surface.
- **What are "the furnace's limits"?** They're taken to be its lowest and highest carbon potential, and the longest that it may run.
- **Should the diffuse's potential be searched too?** Only the times are. Diffusing at the lean end of the tolerance is sometimes up to 4% quicker, so it can fit a job that's now refused, but it leaves the surface no room for error.
- **How wrong does erfc have to be to count as impossible?** An answer is refused if it's outside two curves that enclose the true function. A library that was 2% too high between them would take 3 minutes off the gears' boost, unnoticed. Catching that needs a second erfc, written in Stet.
- **Should carbon be rounded down?** It's rounded to the nearest. So carbon that's half a millionth of a percent short meets a target, and a row that's just under 0.4 shows 0.400 though it's marked as below the case. Rounding down would end both, but would understate the richest point.

## Rules that must always hold
1. The times that I'm given reach my case depth.
2. They leave the surface within my tolerance, and nothing under it is richer than that.
3. They fit my furnace: no longer than it may run, and at no potential that it can't hold.
4. No shorter schedule of those that the program can try would have worked.
5. If I get no times, I'm told which target is the obstacle, and it really is.
6. I get no schedule if any carbon that was worked out is below the lowest level in the steel or furnace, or above the highest.
7. I get no schedule if erfc returned anything impossible.

## Other rules
- Of schedules that are equally short, the one with the longest boost is recommended.
- The margin is part of the depth target. A job that fits only without it is refused, and the depth that it would reach is shown.
- A refusal that shows a depth also shows the case depth and margin that it falls short of. One for lack of time to diffuse gives the potentials and the longest run that were tried.
- If boosting alone is deep enough but there's no time to diffuse, the obstacle is the surface carbon. If each target is out of reach by itself, both are named.
- A carbon level is from 0 to 2.11%, the most that austenite dissolves, in steps of 0.001. So 80 typed for 0.80 is refused.
- The steel's carbon has to be below the case carbon, and that has to be below the surface carbon.
- The case depth is given in steps of 0.001 mm, the margin is a whole number from 0 to 100, and the longest run is at least a minute. Its odd seconds go unused.
- Carbon is worked out to a millionth of a percent, and the targets and the table's marks are judged on that, though three places are shown. A case depth that's shown is rounded down.
- The table runs to twice the case depth, in at most 25 round steps.
- An obstacle is an answer, so it goes to standard output. Errors go to standard error.
