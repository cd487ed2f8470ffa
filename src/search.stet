// Finds the shortest schedule, to the minute, that meets both targets, or what stands in the way.
import ./erfc { Libm }
import ./job { Job }
import ./profile { Profile, Schedule }

// The depths are of the case that the longest run allowed would give, in mm.
pub type Obstacle =
  | too_shallow(F64)         // Even a run that's all boost falls short.
  | furnace_too_lean         // Its highest potential is below the surface's range.
  | furnace_too_rich         // Its lowest potential is above that range.
  | no_time_to_diffuse(F64)  // Every run that's deep enough is too rich. This one is lean enough.

pub data Blocked { obstacles: List<Obstacle> } where not obstacles.is_empty()

// The readings can't all be right, though each was possible by itself.
pub data Contradiction {}

// The schedule of `total` minutes whose last `diffuse` minutes are the diffuse.
fn profile_of(job: Job, total: Int, diffuse: Int) -> Profile {
  Profile { conditions: job.conditions(), schedule: Schedule { boost: total - diffuse, diffuse } }
}

fn is_deep_enough(job: Job, profile: Profile) -> Bool {
  profile.read(job.aimed_depth()).carbon >= job.case_carbon
}

fn is_lean_enough(job: Job, profile: Profile) -> Bool {
  profile.peak().carbon <= job.richest_surface()
}

// The first number in low..=high that passes, given that all those after it pass too.
fn first_passing<E>(low: Size, high: Size, passes: fn(Size) -> Bool fails E) -> Size? {
  require low <= high

  claim if succeeds and result is some(found) { low <= found <= high }

  if not passes(high) { return none }
  var first = low, last = high
  while first < last {
    middle = (first + last) / 2
    if passes(middle) { last = middle } else { first = middle + 1 }
  }

  last
}

// The least diffuse, of `at_least` minutes or more, that leaves a run of `total` lean enough.
fn least_diffuse(job: Job, total: Size, at_least: Size) -> Size {
  first_passing(at_least, total, minutes => is_lean_enough(job, profile_of(job, total, minutes)))
    else fail Contradiction {}  // A run that's all diffuse is no richer than the diffuse.
}

// A longer boost adds carbon at every depth, and turning boost into diffuse takes some away. So
// the case depth sets a least total for any diffuse, and the surface sets a least diffuse for any
// total. This raises each in turn until neither has to rise. No schedule that works has a smaller
// total or diffuse than the ones held here, so the first that works is the shortest.
fn leapfrog(job: Job) -> Schedule? {
  claim if succeeds { Profile.read never failed }
  claim if succeeds {
    every Libm.erfc(z) returned answer { erfc.is_possible(z, answer) }
  }

  var total = 0, diffuse = 0
  loop {
    total = try first_passing(total, job.max_minutes(), minutes => {
      is_deep_enough(job, profile_of(job, minutes, diffuse))
    })

    needed = least_diffuse(job, total, diffuse)
    if needed == diffuse { return Schedule { boost: total - diffuse, diffuse } }
    diffuse = needed
  }
}

// Fails with Blocked if no schedule meets both targets.
pub fn shortest(job: Job) -> Schedule {
  claim if succeeds { Profile.read never failed }
  claim if succeeds {
    every Libm.erfc(z) returned answer { erfc.is_possible(z, answer) }
  }

  // A depth that's shown is where this job's case would end, after the longest run allowed.
  claim before Profile.case_depth(used, level) {
    level == job.case_carbon
      and used.conditions == job.conditions()
      and used.schedule.total() == job.max_minutes()
  }

  claim if fails Blocked { obstacles } {
    every obstacle in obstacles {
      if obstacle is :too_shallow(depth) | :no_time_to_diffuse(depth) {
        Profile.case_depth returned depth
      }
    }
  }

  longest = job.max_minutes()
  all_boost = profile_of(job, longest, 0)

  var obstacles = List<Obstacle>()
  if not is_deep_enough(job, all_boost) {
    obstacles.push(:too_shallow(all_boost.case_depth(job.case_carbon)))
  }

  if job.max_potential < job.leanest_surface() { obstacles.push(:furnace_too_lean) }
  if job.min_potential > job.richest_surface() { obstacles.push(:furnace_too_rich) }
  if not obstacles.is_empty() { fail Blocked { obstacles } }

  leapfrog(job) else {
    lean = profile_of(job, longest, least_diffuse(job, longest, 0))
    fail Blocked { obstacles: [:no_time_to_diffuse(lean.case_depth(job.case_carbon))] }
  }
}
