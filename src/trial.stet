// Tries one schedule against a job's targets, and says what that shows of the other schedules.
import ./job { Job }
import ./profile { Profile, Schedule }

// The planner's own results disagree. Either some readings can't all be right, though each was
// possible by itself, or the search proposed times that fail `Plan.checked`: they miss a target,
// are too long for the furnace, or aren't whole steps.
pub data Contradiction {}

// The schedule of `total` minutes whose last `diffuse` minutes are the diffuse.
pub fn profile_of(job: Job, total: Int, diffuse: Int) -> Profile {
  Profile { conditions: job.conditions(), schedule: Schedule { boost: total - diffuse, diffuse } }
}

pub fn is_deep_enough(job: Job, profile: Profile) -> Bool {
  profile.read(job.aimed_depth()).carbon >= job.case_carbon
}

pub fn is_rich_enough(job: Job, profile: Profile) -> Bool {
  profile.read(0.0).carbon >= job.leanest_surface()
}

pub fn is_lean_enough(job: Job, profile: Profile) -> Bool {
  // A lagging peak is slow to find, and one that's very near the surface may round to less than it.
  if job.lags() and profile.read(0.0).carbon > job.richest_surface() { return false }

  profile.peak().carbon <= job.richest_surface()
}

// The first time in low..=high that's whole steps and passes, given that all those after it do too.
pub fn first_passing<E>(
  job: Job,
  low: Size,
  high: Size,
  passes: fn(Size) -> Bool fails E,
) -> Size? {
  require low <= high, job.is_whole_steps(low), job.is_whole_steps(high)

  claim if succeeds and result is some(found) { low <= found <= high and job.is_whole_steps(found) }

  if not passes(high) { return none }
  step = job.step_minutes()
  var first = low, last = high
  while first < last {
    middle = first + (last - first) / step / 2 * step
    if passes(middle) { last = middle } else { first = middle + step }
  }

  last
}

// A longer boost adds carbon at every depth, and turning boost into diffuse takes some away. So one
// reading rules out many schedules. The claims say that the search has such a reading for every
// schedule that it passes over. That carbon moves this way is only tested.

// A schedule that gives at least as much carbon as this one was read, and is too shallow.
pub spec fn is_known_too_shallow(job: Job, total: Int, diffuse: Int) -> Bool {
  any Profile.read(tried, _) returned reading {
    tried.conditions == job.conditions()
      and tried.schedule.boost + tried.schedule.diffuse >= total
      and tried.schedule.diffuse <= diffuse
      and reading.depth == job.aimed_depth()
      and reading.carbon < job.case_carbon
  }
}

// A schedule that gives at most as much carbon as this one was read, and is too rich somewhere.
pub spec fn is_known_too_rich(job: Job, total: Int, diffuse: Int) -> Bool {
  any Profile.read(tried, _) returned reading {
    tried.conditions == job.conditions()
      and tried.schedule.boost + tried.schedule.diffuse <= total
      and tried.schedule.diffuse >= diffuse
      and reading.carbon - job.surface > job.tolerance
  }
}

// A schedule that gives at least as much carbon as this one was read, and its surface is too lean.
pub spec fn is_known_too_lean(job: Job, total: Int, diffuse: Int) -> Bool {
  any Profile.read(tried, _) returned reading {
    tried.conditions == job.conditions()
      and tried.schedule.boost + tried.schedule.diffuse >= total
      and tried.schedule.diffuse <= diffuse
      and reading.depth == 0.0
      and job.surface - reading.carbon > job.tolerance
  }
}

// The claims' own words for a furnace that's too lean or too rich, apart from Job's, which they
// check.
pub spec fn is_max_potential_below_range(job: Job) -> Bool {
  job.surface - job.max_potential > job.tolerance
}

pub spec fn is_min_potential_above_range(job: Job) -> Bool {
  job.min_potential - job.surface > job.tolerance
}
