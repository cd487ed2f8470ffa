// Jobs for the tests, and a slow planner to compare with. It's written from the rules in README.md
// and NOTES.md. It tries every schedule, looks for the peak by sampling, and uses Stet's erfc and
// not C's.
import math { pi }
import random
import ./job { Job, Millimeters }
import ./profile { Percent, Schedule }
import ./steel { Steel }

pub const gears = Job {
  steel: Steel { carbon: 0.2 },
  case_depth: 0.8,
  surface: 0.8,
  min_potential: 0.6,
  max_potential: 1.1,
  max_time: 12h,
  diffusion: 2.5e-5,
}

pub const lagging_gears = Job { ..gears, transfer: 1.3e-4 }

// Carbon is in hundredths of a percent, and runs are short enough to try every schedule.
pub data SmallJob {
  steel: Int where 0 <= it <= 30,
  case_above_steel: Int where 1 <= it <= 30,
  surface_above_case: Int where 1 <= it <= 60,
  tolerance: Int where 0 <= it <= 10,
  min_potential: Int where 0 <= it <= 90,
  potential_range: Int where 0 <= it <= 120,
  microns: Int where 1 <= it <= 250,
  minutes: Int where 1 <= it <= 40,
  margin: Int where 0 <= it <= 20,
  diffusion_millionths: Int where 5 <= it <= 100,
}

fn points(count: Int) -> Percent { Percent.units(count * 10_000) }

pub fn SmallJob.job(self) -> Job {
  Job {
    steel: Steel { carbon: points(@steel) },
    case_depth: Millimeters.units(@microns),
    case_carbon: points(@steel + @case_above_steel),
    surface: points(@steel + @case_above_steel + @surface_above_case),
    tolerance: points(@tolerance),
    min_potential: points(@min_potential),
    max_potential: points(@min_potential + @potential_range),
    max_time: @minutes * 1m,
    diffusion: F64(@diffusion_millionths) * 1e-6,
    margin: @margin,
  }
}

fn level_between(edit rng: random.Rng, low: Percent, high: Percent) -> Percent {
  Percent.units(rng.between(low.units / 1000, high.units / 1000) * 1000)
}

// A job of a real shop's size, which allows 2 to 30 hours. It's drawn from a seed, since generated
// numbers lean toward small ones and the ends of their ranges.
fn shop_job(seed: u64) -> Job {
  var rng = random.new(seed)
  steel = level_between(edit rng, 0.08, 0.28)
  case_carbon = level_between(edit rng, 0.3, 0.55)
  surface = level_between(edit rng, 0.6, 1.0)
  headroom: Percent = if rng.chance(0.25) { 0.05 } else { 0.7 }
  max_potential = level_between(edit rng, surface - 0.04, surface + headroom)
  job = Job {
    ..gears,
    steel: Steel { carbon: steel },
    case_carbon,
    surface,
    tolerance: level_between(edit rng, 0, 0.1),
    min_potential: level_between(edit rng, 0.2, min(max_potential, 1.0)),
    max_potential,
    max_time: rng.between(2 * 3600, 30 * 3600) * 1s,
    diffusion: 5e-6 + 95e-6 * rng.float(),
    margin: rng.between(0, 20),
  }

  share = 0.5 + 0.6 * rng.float()
  most = case_depth(job, Schedule { boost: longest(job), diffuse: 0 })
  millimeters = share * most / (1.0 + F64(job.margin) / 100.0)
  Job { ..job, case_depth: Millimeters.from_float(millimeters, :half_up) else panic("it's small") }
}

// The job, and if it can be done, the same with a second less than it needs. Drawn jobs are
// otherwise hardly ever short of just the time to diffuse.
fn with_hurried_copy(job: Job) -> List<Job> {
  schedule = shortest_by_total(job) else return [job]
  max_time = (schedule.boost + schedule.diffuse) * 1m - 1s
  if max_time < job.step { [job] } else { [job, Job { ..job, max_time }] }
}

pub fn shop_jobs(seed: u64) -> List<Job> { with_hurried_copy(shop_job(seed)) }

// A job with a transfer coefficient and a run of up to `max_minutes`. Its surface, tolerance and
// depth are drawn near what the longest run can give, since that's where the rules differ.
fn lagging_job(seed: u64, max_minutes: Int) -> Job {
  var rng = random.new(seed)
  shop = shop_job(rng.next())
  minutes = rng.between(max_minutes / 4, max_minutes)
  biot = 10.0.pow(2.2 * rng.float() - 0.2)
  max_potential = shop.max_potential + if rng.chance(0.2) { -0.03 } else { 0.15 }
  job = Job {
    ..shop,
    tolerance: if rng.chance(0.3) { 0 } else { shop.tolerance },
    min_potential: level_between(edit rng, 0.2, min(max_potential, shop.surface + 0.3)),
    max_potential,
    max_time: minutes * 1m,
    transfer: biot * (shop.diffusion / (60.0 * F64(minutes))).sqrt(),
  }

  most = case_depth(job, Schedule { boost: minutes, diffuse: 0 })
  millimeters = 0.001 + (0.1 + rng.float()) * most / (1.0 + F64(job.margin) / 100.0)
  Job { ..job, case_depth: Millimeters.from_float(millimeters, :half_up) else panic("it's small") }
}

pub fn lagging_jobs(seed: u64, max_minutes: Int) -> List<Job> {
  with_hurried_copy(lagging_job(seed, max_minutes))
}

// The job with a step of at least two minutes, which seldom divides its longest run.
fn in_steps(edit rng: random.Rng, job: Job) -> Job {
  most = if rng.chance(0.2) { longest(job) } else { max(longest(job) / 8, 2) }
  Job { ..job, step: rng.between(2, most) * 1m }
}

// Shops' jobs and lagging jobs of up to `max_minutes`, in steps.
pub fn stepped_jobs(seed: u64, max_minutes: Int) -> List<Job> {
  var rng = random.new(seed)
  shop = shop_job(rng.next())
  lagging = lagging_job(rng.next(), max_minutes)
  with_hurried_copy(in_steps(edit rng, shop)) + with_hurried_copy(in_steps(edit rng, lagging))
}

pub fn step_of(job: Job) -> Int { job.step.seconds() / 60 }
pub fn longest(job: Job) -> Int { job.max_time.round_down(job.step).seconds() / 60 }

// The times that the furnace can be set to, in minutes, from none up to the longest.
fn settings(job: Job) -> List<Size> {
  List.filled_by(longest(job) / step_of(job) + 1, steps => steps * step_of(job))
}

// The program works to a millionth of a percent.
const rounding = 5e-7

// Each level contributes its share, which is another way to write the program's sum.
pub fn carbon(job: Job, schedule: Schedule, depth: F64) -> F64 {
  furnace = arrived(job, schedule.boost + schedule.diffuse, depth)
  late = arrived(job, schedule.diffuse, depth)
  F64(job.steel.carbon) * (1.0 - furnace)
    + F64(job.max_potential) * (furnace - late)
    + diffuse_potential(job) * late
}

pub fn diffuse_potential(job: Job) -> F64 {
  F64(job.surface).clamp(F64(job.min_potential), F64(job.max_potential))
}

fn arrived(job: Job, minutes: Int, depth: F64) -> F64 {
  if minutes == 0 { return 0.0 }
  z = depth / (4.0 * job.diffusion * F64(minutes) * 60.0).sqrt()
  transfer = job.transfer else return z.erfc()
  u = transfer * (F64(minutes) * 60.0 / job.diffusion).sqrt()
  if z + u < 12.0 {
    return z.erfc() - (2.0 * z * u + u * u).exp() * (z + u).erfc()
  }

  // That would soon overflow, so this uses erfc's asymptotic series.
  var sum = 0.0, term = 1.0
  for n in 1..=14 {
    sum += term
    term *= -F64(2 * n - 1) / (2.0 * (z + u) * (z + u))
  }

  z.erfc() - (-z * z).exp() * sum / ((z + u) * pi.sqrt())
}

// Samples the profile, and then samples more finely around the best point. The last step has to be
// well under the 1e-6 mm that printout.tests allows for it.
pub fn richest_depth(job: Job, schedule: Schedule) -> F64 {
  var best = 0.0
  var step = (job.diffusion * F64(schedule.boost + schedule.diffuse) * 60.0).sqrt() / 8.0
  for _ in 0..8 {
    depths = List.filled_by(21, i => (best + F64(i - 10) * step).abs())
    best = depths.max_by(depth => carbon(job, schedule, depth)) else panic("there are 21")
    step /= 8.0
  }

  best
}

pub fn richest(job: Job, schedule: Schedule) -> F64 {
  carbon(job, schedule, richest_depth(job, schedule))
}

// Walks down from the surface for as long as there's case, in ever smaller steps.
pub fn case_depth(job: Job, schedule: Schedule) -> F64 {
  var depth = 0.0
  for step in [1e-1, 1e-2, 1e-3, 1e-4, 1e-5, 1e-6, 1e-7, 1e-8, 1e-9] {
    while is_case(job, schedule, depth + step) { depth += step }
  }

  depth
}

pub fn is_case(job: Job, schedule: Schedule, depth: F64) -> Bool {
  carbon(job, schedule, depth) >= F64(job.case_carbon) - rounding
}

pub fn aimed_depth(job: Job) -> F64 { F64(job.case_depth) * F64(100 + job.margin) / 100.0 }

pub fn meets_depth(job: Job, schedule: Schedule) -> Bool {
  is_case(job, schedule, aimed_depth(job))
}

pub fn meets_surface(job: Job, schedule: Schedule) -> Bool {
  allowed = F64(job.tolerance) + rounding
  (carbon(job, schedule, 0.0) - F64(job.surface)).abs() <= allowed
    and richest(job, schedule) - F64(job.surface) <= allowed
}

// The two halves of that.
pub fn is_too_lean(job: Job, schedule: Schedule) -> Bool {
  F64(job.surface) - carbon(job, schedule, 0.0) > F64(job.tolerance) + rounding
}

pub fn is_too_rich(job: Job, schedule: Schedule) -> Bool {
  richest(job, schedule) - F64(job.surface) > F64(job.tolerance) + rounding
}

// Shortest first, and of those that are equally short, longest boost first.
pub fn every_schedule(job: Job) -> List<Schedule> {
  var schedules = List<Schedule>()
  for total in settings(job)[1..] { schedules.extend(splits(job, total)) }
  schedules
}

// The schedules of `total` minutes, longest boost first.
pub fn splits(job: Job, total: Size) -> List<Schedule> {
  settings(job)
    .filter(diffuse => diffuse <= total)
    .map(diffuse => Schedule { boost: total - diffuse, diffuse })
}

pub fn shortest(job: Job) -> Schedule? {
  first = try every_schedule(job).first_where(times => works(job, times))
  nearest_split(job, first.boost + first.diffuse)
}

pub fn works(job: Job, schedule: Schedule) -> Bool {
  meets_depth(job, schedule) and meets_surface(job, schedule)
}

// How far the surface is from the wanted carbon, in millionths of a percent.
pub fn miss(job: Job, schedule: Schedule) -> F64 {
  ((1e6 * carbon(job, schedule, 0.0)).round() - F64(job.surface.units)).abs()
}

// Of the schedules of `total` minutes that work, the nearest, and of those the longest boost.
fn nearest_split(job: Job, total: Size) -> Schedule? {
  ranked = splits(job, total).sorted_by(times => (miss(job, times), times.diffuse))
  ranked.first_where(times => works(job, times))
}

// The same answer for a long run, which has over a million schedules. It tries every total, but
// only with the most diffuse that leaves enough carbon, since turning boost into diffuse adds none.
pub fn shortest_by_total(job: Job) -> Schedule? {
  enough = leanest_runs(job, times => meets_depth(job, times) and not is_too_lean(job, times))
  first = try enough.first_where(times => meets_surface(job, times))
  nearest_split(job, first.boost + first.diffuse)
}

// For each total in turn, the schedule with the most diffuse that still has enough carbon.
fn leanest_runs(job: Job, has_enough: fn(Schedule) -> Bool) -> List<Schedule> {
  times = settings(job)
  var runs = List<Schedule>()
  for steps in 1..times.size {
    total = times[steps]
    too_much = times[..steps + 1].partition_point(diffuse => {
      has_enough(Schedule { boost: total - diffuse, diffuse })
    })

    if too_much > 0 {
      diffuse = times[too_much - 1]
      runs.push(Schedule { boost: total - diffuse, diffuse })
    }
  }

  runs
}

test "trying every total finds what trying every schedule does" (small: SmallJob) {
  expect shortest_by_total(small.job()) == shortest(small.job())
}

test "with lag, trying every total finds what trying every schedule does" (seed: u64) {
  for job in lagging_jobs(seed, 40) { expect shortest_by_total(job) == shortest(job) }
}

test "in steps, trying every total finds what trying every schedule does" (seed: u64) {
  for job in stepped_jobs(seed, 120) { expect shortest_by_total(job) == shortest(job) }
}

// Whether some schedule would meet the one target, if the other didn't matter.
pub fn can_be_deep(job: Job) -> Bool {
  splits(job, longest(job)).any(times => meets_depth(job, times))
}

pub fn can_meet_surface(job: Job) -> Bool {
  meets_surface(job, Schedule { boost: 0, diffuse: longest(job) })
}

pub type Blame = depth | lean_furnace | lean_surface | rich_furnace | rich_runs | whole_steps

// What a refusal names, in order, for a job that no schedule can do.
pub fn blame_for(job: Job) -> List<Blame> {
  var blames = List<Blame>()
  if not can_be_deep(job) { blames.push(:depth) }
  if surface_out_of_reach(job) is some(blame) { blames.push(blame) }
  if not blames.is_empty() { return blames }

  if job.min_potential - job.surface > job.tolerance { return [:rich_furnace] }
  deep_runs = leanest_runs(job, times => meets_depth(job, times))
  if deep_runs.all(times => is_too_rich(job, times)) { [:rich_runs] } else { [:whole_steps] }
}

// What keeps the surface from its range, whatever the depth.
fn surface_out_of_reach(job: Job) -> Blame? {
  if job.transfer is none {
    if can_meet_surface(job) { return none }
    return if job.max_potential < job.surface { :lean_furnace } else { :rich_furnace }
  }

  if job.surface - job.max_potential > job.tolerance { return :lean_furnace }
  if is_too_lean(job, Schedule { boost: longest(job), diffuse: 0 }) { :lean_surface } else { none }
}

pub type Answer = schedule(Schedule) | refusal(List<Blame>)

pub fn answer(job: Job) -> Answer {
  schedule = shortest_by_total(job) else return :refusal(blame_for(job))
  :schedule(schedule)
}
