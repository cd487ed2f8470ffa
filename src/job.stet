// What the heat treater asks for, and what her furnace can do.
import cli
import ./profile { Conditions, Diffusion, Level, Percent, Transfer }
import ./steel { Steel }

pub const micros_per_minute = 60_000_000

pub type Millimeters = Decimal(3)
pub type Depth = Millimeters where it > 0, "has to be above 0"
pub type RunTime = Duration where it >= 1m, "has to be at least 1m"

pub type Step = RunTime
  where it.micros() % micros_per_minute == 0, "has to be a whole number of minutes"

pub type Margin = Int where 0 <= it <= 100, "has to be from 0 to 100"

// Finds the shortest boost and diffuse times for a case depth and a surface carbon.
pub data Job {
  // starting carbon in percent, or 1018, 4320, 5120, 8620, 9310, 16MnCr5, 18CrNiMo7-6
  steel: Steel,
  case_depth: Depth,         // the case depth that you want
  case_carbon: Level = 0.4,  // the carbon at which the case ends
  surface: Level,            // the surface carbon that you want
  tolerance: Level = 0.05,   // how far the surface may be from that
  min_potential: Level,      // the furnace's lowest carbon potential
  max_potential: Level,      // its highest
  max_time: RunTime,         // the longest run, such as 12h or 7h30m
  step: Step = 1m,           // the steps that the furnace's times are set in, such as 5m or 1h
  diffusion: Diffusion,      // carbon's diffusion coefficient in mm²/s, such as 2.5e-5
  // carbon's transfer coefficient in mm/s, such as 1.3e-4, if the surface lags
  transfer: Transfer? = none,
  margin: Margin = 5,  // how much deeper to aim, for safety
}
  where steel.carbon < case_carbon, "--steel has to be below --case-carbon, or the case has no end",
    case_carbon < surface, "--surface has to be above --case-carbon",
    min_potential <= max_potential, "--min-potential is above --max-potential",
    step <= max_time, "--step is longer than --max-time"

pub Job is cli.Cli {
  steel as "--steel STEEL",
  case_depth as "--case-depth MM",
  case_carbon as "--case-carbon PERCENT",
  surface as "--surface PERCENT",
  tolerance as "--tolerance PERCENT",
  min_potential as "--min-potential PERCENT",
  max_potential as "--max-potential PERCENT",
  max_time as "--max-time TIME",
  step as "--step TIME",
  diffusion as "--diffusion D",
  transfer as "--transfer B",
  margin as "--margin PERCENT"
}

pub fn Job.leanest_surface(self) -> Percent { @surface - @tolerance }
pub fn Job.richest_surface(self) -> Percent { @surface + @tolerance }

// Whether every potential that the furnace can hold is below the surface's range, or above it.
pub fn Job.is_furnace_too_lean(self) -> Bool { @max_potential < @leanest_surface() }
pub fn Job.is_furnace_too_rich(self) -> Bool { @min_potential > @richest_surface() }

// Whether the surface lags behind the furnace.
pub fn Job.lags(self) -> Bool { @transfer is not none }

// A surface that doesn't lag is as rich as the furnace at once. One that lags may stop in time.
pub fn Job.is_too_rich_from_the_start(self) -> Bool { @is_furnace_too_rich() and not @lags() }

pub fn Job.step_minutes(self) -> Size {
  claim result >= 1 and result * micros_per_minute == @step.micros()

  @step / 1m
}

// Whether the furnace can be set to this time.
pub fn Job.is_whole_steps(self, minutes: Int) -> Bool {
  claim result == ((minutes * micros_per_minute) % @step.micros() == 0)

  minutes % @step_minutes() == 0
}

// The longest run that the furnace can be set to.
pub fn Job.max_minutes(self) -> Size {
  claim @is_whole_steps(result)
  claim result * micros_per_minute
    <= @max_time.micros()
    < result * micros_per_minute + @step.micros()

  minutes = @max_time / 1m
  minutes - minutes % @step_minutes()
}

// The case depth in mm. It goes by the microns, since proofs know nothing of F64(a Decimal).
pub fn Job.wanted_depth(self) -> F64 { F64(@case_depth.units) / 1000.0 }

// That depth with the safety margin added.
pub fn Job.aimed_depth(self) -> F64 {
  claim result >= @wanted_depth() > 0.0

  // It's deeper by the margin, to within rounding.
  claim (100.0 * result - (100.0 + F64(@margin)) * @wanted_depth()).abs() <= 1e-12 * result

  wanted = @wanted_depth()
  wanted + wanted * (F64(@margin) / 100.0)
}

// The boost is as rich as the furnace allows. The diffuse is at the wanted surface carbon, or as
// near to it as the furnace can hold.
pub fn Job.conditions(self) -> Conditions {
  claim result.steel == @steel.carbon and result.diffusion == @diffusion
  claim result.transfer == @transfer
  claim @min_potential <= result.diffuse <= result.boost == @max_potential
  claim if result.diffuse > @surface { result.diffuse == @min_potential }
  claim if result.diffuse < @surface { result.diffuse == @max_potential }

  diffuse = min(max(@surface, @min_potential), @max_potential)
  Conditions {
    steel: @steel.carbon,
    boost: @max_potential,
    diffuse,
    diffusion: @diffusion,
    transfer: @transfer,
  }
}
