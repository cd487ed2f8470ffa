// Jobs for the tests, and a slow planner to compare with. It's written from the rules in NOTES.md.
// It tries every schedule, looks for the peak by sampling, and uses Stet's erfc and not C's.
import ./job { Job, Millimeters }
import ./profile { Percent, Schedule }
import ./steel { Steel }

pub const gears = Job {
  steel: Steel { carbon: 0.2 },
  case_depth: 0.8,
  surface: 0.8,
  min_potential: 0.6,
  max_potential: 1.1,
  max_time: 12h,
  diffusion: 2.5e-5,
}

// Carbon is in hundredths of a percent, and runs are short enough to try every schedule.
pub data SmallJob {
  steel: Int where 0 <= it <= 30,
  case_above_steel: Int where 1 <= it <= 30,
  surface_above_case: Int where 1 <= it <= 60,
  tolerance: Int where 0 <= it <= 10,
  min_potential: Int where 0 <= it <= 90,
  potential_range: Int where 0 <= it <= 120,
  microns: Int where 1 <= it <= 250,
  minutes: Int where 1 <= it <= 40,
  margin: Int where 0 <= it <= 20,
}

fn points(count: Int) -> Percent { Percent.units(count * 10_000) }

pub fn SmallJob.job(self) -> Job {
  Job {
    steel: Steel { carbon: points(@steel) },
    case_depth: Millimeters.units(@microns),
    case_carbon: points(@steel + @case_above_steel),
    surface: points(@steel + @case_above_steel + @surface_above_case),
    tolerance: points(@tolerance),
    min_potential: points(@min_potential),
    max_potential: points(@min_potential + @potential_range),
    max_time: @minutes * 1m,
    diffusion: 2.5e-5,
    margin: @margin,
  }
}

// The program works to a millionth of a percent.
const rounding = 5e-7

// Each level contributes its share, which is another way to write the program's sum.
pub fn carbon(job: Job, schedule: Schedule, depth: F64) -> F64 {
  furnace = arrived(job, schedule.boost + schedule.diffuse, depth)
  late = arrived(job, schedule.diffuse, depth)
  diffuse = F64(job.surface).clamp(F64(job.min_potential), F64(job.max_potential))
  F64(job.steel.carbon) * (1.0 - furnace)
    + F64(job.max_potential) * (furnace - late)
    + diffuse * late
}

fn arrived(job: Job, minutes: Int, depth: F64) -> F64 {
  if minutes == 0 { return 0.0 }
  (depth / (4.0 * job.diffusion * F64(minutes) * 60.0).sqrt()).erfc()
}

// Samples the profile, and then samples more finely around the best point.
fn richest(job: Job, schedule: Schedule) -> F64 {
  var best = 0.0
  var step = (job.diffusion * F64(schedule.boost + schedule.diffuse) * 60.0).sqrt() / 8.0
  for _ in 0..6 {
    depths = List.filled_by(21, i => (best + F64(i - 10) * step).abs())
    best = depths.max_by(depth => carbon(job, schedule, depth)) else panic("there are 21")
    step /= 8.0
  }

  carbon(job, schedule, best)
}

pub fn meets_depth(job: Job, schedule: Schedule) -> Bool {
  depth = F64(job.case_depth) * F64(100 + job.margin) / 100.0
  carbon(job, schedule, depth) >= F64(job.case_carbon) - rounding
}

pub fn meets_surface(job: Job, schedule: Schedule) -> Bool {
  allowed = F64(job.tolerance) + rounding
  (carbon(job, schedule, 0.0) - F64(job.surface)).abs() <= allowed
    and richest(job, schedule) - F64(job.surface) <= allowed
}

// Shortest first, and of those that are equally short, longest boost first.
pub fn every_schedule(job: Job) -> List<Schedule> {
  var schedules = List<Schedule>()
  for total in 1..=job.max_time.seconds() / 60 {
    for diffuse in 0..=total { schedules.push(Schedule { boost: total - diffuse, diffuse }) }
  }

  schedules
}

pub fn shortest(job: Job) -> Schedule? {
  every_schedule(job).first_where(times => meets_depth(job, times) and meets_surface(job, times))
}
