// Carbon against depth at the end of a schedule, as a sum of error function curves.
//
// Each change of the furnace's potential starts one curve, which spreads until the run ends:
//
//   carbon = steel + (boost - steel) * curve(total time) - (boost - diffuse) * curve(diffuse time)
//   curve(t) = erfc(z), where z = depth / (2 * sqrt(D * t))
//
// With a transfer coefficient B, the surface lags behind the furnace, and the curve is lower:
//
//   curve(t) = erfc(z) - exp(2 * z * u + u * u) * erfc(z + u), where u = B * sqrt(t / D)
import ./erfc { Libm }

// Percent by weight. Decimals make a level that's exactly on a limit compare as equal to it.
pub type Percent = Decimal(6)

// The model is of carbon that's dissolved in austenite, which holds at most 2.11%.
pub type Carbon = Percent
  where 0 <= it <= 2.11, "has to be a percentage from 0 to 2.11, such as 0.8"

// A level that the user gives. Profiles are worked out a thousand times more finely than this, so
// that their rounding is small beside any gap between two levels. A tiny gap would also make the
// search crawl.
pub type Level = Carbon where it.units % 1000 == 0, "has to be a multiple of 0.001"

// The diffusion coefficient of carbon, in mm²/s.
pub type Diffusion = F64 where 0.0 < it <= F64.max_value(), "has to be above 0"

// The carbon transfer coefficient, in mm/s.
pub type Transfer = F64 where 0.0 < it <= F64.max_value(), "has to be above 0"

// What stays the same, whichever times are tried. `boost` and `diffuse` are furnace potentials.
pub data Conditions {
  steel: Carbon,
  boost: Carbon,
  diffuse: Carbon,
  diffusion: Diffusion,
  transfer: Transfer? = none,  // Without one, the surface follows the furnace at once.
} where diffuse <= boost

pub fn Conditions.lowest(self) -> Carbon { min(@steel, @diffuse) }
pub fn Conditions.highest(self) -> Carbon { max(@steel, @boost) }

// Whole minutes. A stage of no minutes is left out of the run.
pub data Schedule { boost: Size, diffuse: Size }

pub fn Schedule.total(self) -> Int { @boost + @diffuse }

pub data Profile { conditions: Conditions, schedule: Schedule }

// A depth is in mm.
pub data Reading { depth: F64, carbon: Carbon }

// A depth as it's shown. It's rounded down, so that a case never looks deeper than it is. `floor`
// would take 1.001 mm to 1000, since a thousand times that float is just under 1001.
pub fn whole_microns(depth: F64) -> F64 {
  nearest = (depth * 1000.0).round()
  if nearest / 1000.0 <= depth { nearest } else { nearest - 1.0 }
}

pub data CarbonOutOfBounds { depth: F64, carbon: Percent, lowest: Carbon, highest: Carbon }

// The depth at which the argument of erfc is 1. Taking the roots apart keeps it finite and above 0
// for any diffusion figure.
fn Conditions.spread(self, minutes: Int) -> F64 {
  2.0 * @diffusion.sqrt() * (60.0 * F64(minutes)).sqrt()
}

// The Biot number u, which says how closely the surface has followed a change of potential. It may
// overflow or underflow, and then the surface follows at once or not at all.
fn Conditions.biot(self, transfer: Transfer, minutes: Int) -> F64 {
  transfer * ((60.0 * F64(minutes)).sqrt() / @diffusion.sqrt())
}

// How far a lagging curve is below erfc(z). It's written so that no part overflows.
fn Conditions.lag(self, transfer: Transfer, depth: F64, minutes: Int) -> F64 {
  z = depth / @spread(minutes)
  (-z * z).exp() * erfc.scaled(z + @biot(transfer, minutes))
}

// How much of a change of potential has arrived at `depth`, from 0 to 1.
fn Conditions.curve(self, depth: F64, minutes: Int) -> F64 {
  if minutes == 0 { return 0.0 }

  prompt = erfc.checked(depth / @spread(minutes))
  if @transfer is some(transfer) { prompt - @lag(transfer, depth, minutes) } else { prompt }
}

// A lagging curve is the difference of two floats, and its error could make the deeper of two very
// near depths read as the richer. So depths are rounded up to a grid, which has a few billion steps
// to the spread. Its step is a power of two, so that it seldom moves as the run gets longer.
fn Profile.resolved(self, depth: F64) -> F64 {
  if @conditions.transfer is none { return depth }

  (_, exponent) = @conditions.spread(@schedule.total()).frexp()
  step = 1.0.ldexp(exponent - 32)
  (depth / step).ceil() * step
}

// Every carbon figure that the program works out comes from here.
pub fn Profile.read(self, depth: F64) -> Reading {
  require depth >= 0.0

  claim if succeeds {
    levels = [@conditions.steel, @conditions.boost, @conditions.diffuse]
    levels.any(level => level <= result.carbon) and levels.any(level => level >= result.carbon)
  }

  claim if succeeds { result.depth == depth }
  claim if succeeds {
    every Libm.erfc(z) returned answer { erfc.is_possible(z, answer) }
  }

  Conditions { steel, boost, diffuse, .. } = @conditions
  resolved = @resolved(depth)
  gained = F64(boost - steel) * @conditions.curve(resolved, @schedule.total())
  lost = F64(boost - diffuse) * @conditions.curve(resolved, @schedule.diffuse)
  carbon = Percent.from_float(F64(steel) + gained - lost, :half_even)
    else panic("each term of the sum is a few percent at most")

  lowest = @conditions.lowest()
  highest = @conditions.highest()
  if not (lowest <= carbon <= highest) { fail CarbonOutOfBounds { depth, carbon, lowest, highest } }
  Reading { depth, carbon }
}

// No carbon figure so far was out of bounds, and no answer from erfc was impossible.
pub spec fn is_every_figure_possible() -> Bool {
  Profile.read never failed and every Libm.erfc(z) returned answer { erfc.is_possible(z, answer) }
}

// The richest point. After a short diffuse it's under the surface, where the slopes of the two
// curves cancel. They do so at one depth at most, so the profile only falls from there on.
pub fn Profile.peak(self) -> Reading {
  require @conditions.steel < @conditions.boost

  Conditions { steel, boost, diffuse, .. } = @conditions
  if @schedule.boost == 0 or @schedule.diffuse == 0 { return @read(0.0) }

  total = F64(@schedule.total())
  slope_ratio = F64(boost - diffuse) / F64(boost - steel) * (total / F64(@schedule.diffuse)).sqrt()
  if slope_ratio <= 1.0 { return @read(0.0) }

  z = (slope_ratio.ln() * total / F64(@schedule.boost)).sqrt()
  prompt_depth = z * @conditions.spread(@schedule.diffuse)
  transfer = @conditions.transfer else return @read(prompt_depth)
  @read(@lagging_peak_depth(transfer, prompt_depth))
}

// Lag moves the peak by about the spread over the Biot number. Past this, a float can't show that,
// and the slopes that would find it begin to underflow.
const prompt_biot = 1e16

// Lag moves the peak from `prompt_depth` toward the surface. There's no formula for how far.
fn Profile.lagging_peak_depth(self, transfer: Transfer, prompt_depth: F64) -> F64 {
  claim if succeeds { is_every_figure_possible() }

  if @conditions.biot(transfer, @schedule.diffuse) > prompt_biot { return prompt_depth }
  if not @is_rising(transfer, 0.0) { return 0.0 }

  var above = 0.0, below = prompt_depth
  loop {
    middle = (above + below) / 2.0
    if not (above < middle < below) { return above }
    if @is_rising(transfer, middle) { above = middle } else { below = middle }
  }
}

// Whether carbon rises with depth here. A lagging curve's slope is its lag times -B / D.
fn Profile.is_rising(self, transfer: Transfer, depth: F64) -> Bool {
  Conditions { steel, boost, diffuse, .. } = @conditions
  F64(boost - diffuse) * @conditions.lag(transfer, depth, @schedule.diffuse)
    > F64(boost - steel) * @conditions.lag(transfer, depth, @schedule.total())
}

// The depth down to which there's at least `level`, or 0 if the surface has less.
pub fn Profile.case_depth(self, level: Carbon) -> F64 {
  require @conditions.steel < level

  claim if succeeds {
    any Profile.read(used, _) returned reading {
      used == self and reading.depth == result and (reading.carbon >= level or result == 0.0)
    }
  }

  surface = @read(0.0)
  if surface.carbon < level { 0.0 } else { @case_depth_from(surface, level) }
}

// The same, given a reading that's inside the case. Rounding blurs the very end of a case, so only
// a search that starts there is sure to end at least as deep.
pub fn Profile.case_depth_from(self, start: Reading, level: Carbon) -> F64 {
  require @conditions.steel < level <= start.carbon, start.depth >= 0.0

  claim if succeeds { result >= start.depth }
  claim if succeeds { is_every_figure_possible() }
  claim if succeeds {
    result == start.depth
      or any Profile.read(used, _) returned reading {
        used == self and reading.depth == result and reading.carbon >= level
      }
  }

  // erfc(6) is about 2e-17, so the steel is untouched at six times the spread.
  var inside = start.depth, outside = 6.0 * @conditions.spread(@schedule.total())
  loop {
    middle = (inside + outside) / 2.0
    if not (inside < middle < outside) { return inside }
    if @read(middle).carbon >= level { inside = middle } else { outside = middle }
  }
}
