# Carburizing Time Planner
Finds the shortest boost and diffuse times, to the minute, that give a steel part the case depth and surface carbon that it needs. It prints the times, carbon against depth and its simplifying assumptions, or else says which target is the obstacle.

## Running it
`stet build` writes tmp/main, which needs tmp/main.foreign beside it. Building takes a C compiler and the GNU C library.

    tmp/main --steel 8620 --case-depth 0.8 --surface 0.8 \
      --min-potential 0.6 --max-potential 1.1 --max-time 12h --diffusion 2.5e-5

That prints [test/gears.out](test/gears.out), which begins:

    Recommended schedule for steel with 0.20% carbon
      Boost    2 h 30 min at a carbon potential of 1.10%
      Diffuse  0 h 08 min at a carbon potential of 0.80%
      Total    2 h 38 min

Carbon is in percent by weight, and depths are in mm. `--diffusion` is the diffusion coefficient in mm²/s, so 2.5e-11 m²/s is `2.5e-5`. `--steel` takes the starting carbon, or one of the sample grades that `--help` lists.

| Optional | Default | Meaning |
|-|-|-|
| `--case-carbon` | 0.4 | The case ends where carbon falls below this. |
| `--tolerance` | 0.05 | The surface may be this far from `--surface`, and nothing under it may be richer than that allows. |
| `--margin` | 5 | It aims this many percent deeper. 5 keeps the depth if the diffusion figure is 10% too high. |

It exits with 0 for a schedule, 1 for an obstacle, 2 for a mistake in the options, 3 if the arithmetic can't be trusted, and 4 if the output couldn't be written.

## How it works
The boost is at the furnace's highest potential. The diffuse is at the wanted surface carbon, or as near as the furnace can hold. Only the times are searched, and either may be zero. Each change of potential adds one error function curve (src/profile.stet). src/search.stet proposes the times, and src/plan.stet checks them. C supplies only `erfc`, from a sandbox.

The model's surface follows the furnace at once, which makes short stages look better than they are. Confirm a new schedule with a test piece.

## What's proved, and what's tested
These are checked on every run, and it's proved that no plan skips the checks:
- The calculated carbon is at least the case carbon at the wanted depth, at the margin's depth and in each row of the table down to the wanted depth.
- The surface is within the tolerance, and neither the calculated peak nor any row is richer than that allows.
- The run is no longer than the furnace allows.
- Every carbon figure, even for times that were dropped, is between the lowest and the highest of the steel and the two potentials.
- Every answer from `erfc` is from 0 to 1, and passed a test against two curves that enclose the true function. A wrong answer between those curves can go unnoticed.

It's also proved that both potentials are within the furnace's limits.

The rest is only tested:
- The sum of curves, against a textbook's example and a simulation of the steel, and the two curves that enclose `erfc`.
- That the calculated peak is the richest point, and the case depth that's reported.
- The margin, that no shorter schedule works, and that the right target is blamed, against a planner that tries every schedule.
- Reading the options, and what's printed.
