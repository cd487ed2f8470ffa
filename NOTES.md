# Notes

## Open questions
- **What is the shop's "diffusion figure"?** It's taken to be the diffusion coefficient of carbon, in mm²/s. A shop that keeps a depth-per-root-hour factor has to convert it.
- **Where is "surface carbon" judged?** With error function curves, the very surface takes the furnace's level at once. One minute of diffusing would then meet any target, and leave the boost's carbon just underneath. So the target also limits the richest point below the surface.
- **What are "the furnace's limits"?** They're taken to be its lowest and highest carbon potential, and the longest that it may run.

## Rules that must always hold
1. The times that I'm given reach my case depth.
2. They leave the surface within my tolerance, and nothing under it is richer than that.
3. They fit my furnace: no longer than it may run, and at no potential that it can't hold.
4. No shorter schedule of those that the program can try would have worked.
5. If I get no times, I'm told which target is the obstacle, and it really is.
6. I get no schedule if any carbon that was worked out is below the lowest level in the steel or furnace, or above the highest.
7. I get no schedule if erfc returned anything impossible.
