// Finds the shortest schedule, to the minute, that meets both targets.
import ./job { Job }
import ./profile { Profile, Schedule }

// The schedule of `total` minutes whose last `diffuse` minutes are the diffuse.
fn profile_of(job: Job, total: Int, diffuse: Int) -> Profile {
  Profile { conditions: job.conditions(), schedule: Schedule { boost: total - diffuse, diffuse } }
}

fn is_deep_enough(job: Job, profile: Profile) -> Bool {
  profile.read(job.aimed_depth()).carbon >= job.case_carbon
}

fn is_lean_enough(job: Job, profile: Profile) -> Bool {
  profile.peak().carbon <= job.richest_surface()
}

// The first number in low..=high that passes, given that all those after it pass too.
fn first_passing<E>(low: Size, high: Size, passes: fn(Size) -> Bool fails E) -> Size? {
  require low <= high

  claim if succeeds and result is some(found) { low <= found <= high }

  if not passes(high) { return none }
  var first = low, last = high
  while first < last {
    middle = (first + last) / 2
    if passes(middle) { last = middle } else { first = middle + 1 }
  }

  last
}

// A longer boost adds carbon at every depth, and turning boost into diffuse takes some away. So
// the case depth sets a least total for any diffuse, and the surface sets a least diffuse for any
// total. This raises each in turn until neither has to rise. No schedule that works has a smaller
// total or diffuse than the ones held here, so the first that works is the shortest.
pub fn shortest(job: Job) -> Schedule? {
  if not job.can_hold_surface() { return none }

  var total = 0, diffuse = 0
  loop {
    total = try first_passing(total, job.max_minutes(), minutes => {
      is_deep_enough(job, profile_of(job, minutes, diffuse))
    })

    needed = try first_passing(diffuse, total, minutes => {
      is_lean_enough(job, profile_of(job, total, minutes))
    })

    if needed == diffuse { return Schedule { boost: total - diffuse, diffuse } }
    diffuse = needed
  }
}
