// Finds the shortest total, in whole steps, in which a schedule can meet both targets.
import ./job { Job }
import ./profile { Profile, Schedule, is_every_figure_possible }
import ./trial {
  Contradiction, first_passing, is_deep_enough, is_known_too_lean, is_known_too_rich,
  is_known_too_shallow, is_lean_enough, is_min_potential_above_range, is_rich_enough, profile_of,
}

// What a run has to be long enough for.
pub type Goal = depth | depth_and_surface

// A surface that doesn't lag is as rich as the furnace from the start, so it needs no time.
fn goal_of(job: Job) -> Goal {
  if job.lags() { :depth_and_surface } else { :depth }
}

// A run this long doesn't stop in time: one that's no longer, and has no boost, is too rich.
spec fn is_known_to_overshoot(job: Job, total: Int) -> Bool {
  job.transfer is not none
    and is_min_potential_above_range(job)
    and any Profile.read(tried, _) returned reading {
      tried.conditions == job.conditions()
        and tried.schedule.boost == 0
        and tried.schedule.diffuse <= total
        and reading.carbon - job.surface > job.tolerance
    }
}

// This schedule gives too little carbon for the goal.
spec fn is_known_short_of(job: Job, goal: Goal, total: Int, diffuse: Int) -> Bool {
  is_known_too_shallow(job, total, diffuse)
    or (goal is :depth_and_surface and is_known_too_lean(job, total, diffuse))
}

// The readings show that this schedule falls short of the goal, or is too rich.
spec fn is_ruled_out(job: Job, goal: Goal, total: Int, diffuse: Int) -> Bool {
  is_known_short_of(job, goal, total, diffuse)
    or is_known_too_rich(job, total, diffuse)
    or is_known_to_overshoot(job, total)
}

// A schedule needs at least this total and this diffuse: all that the furnace can be set to, and
// that have less of either, are ruled out.
pub spec fn needs_at_least(job: Job, goal: Goal, min_total: Int, min_diffuse: Int) -> Bool {
  every total in 0..=job.max_minutes() {
    every diffuse in 0..=total {
      if job.is_whole_steps(total)
          and job.is_whole_steps(diffuse)
          and (total < min_total or diffuse < min_diffuse) {
        is_ruled_out(job, goal, total, diffuse)
      }
    }
  }
}

pub spec fn is_every_schedule_ruled_out(job: Job, goal: Goal) -> Bool {
  every total in 0..=job.max_minutes() {
    every diffuse in 0..=total {
      if job.is_whole_steps(total) and job.is_whole_steps(diffuse) {
        is_ruled_out(job, goal, total, diffuse)
      }
    }
  }
}

// The goal that a schedule has to meet to work. It's apart from `goal_of`, which it checks.
pub spec fn full_goal(job: Job) -> Goal {
  if job.transfer is none { :depth } else { :depth_and_surface }
}

pub spec fn no_schedule_works(job: Job) -> Bool { is_every_schedule_ruled_out(job, full_goal(job)) }

pub spec fn no_shorter_schedule_works(job: Job, schedule: Schedule) -> Bool {
  needs_at_least(job, full_goal(job), min_total: schedule.boost + schedule.diffuse, min_diffuse: 0)
}

// The least total, of `at_least` minutes or more, that meets the goal with this much `diffuse`.
fn least_total(job: Job, goal: Goal, diffuse: Size, at_least: Size) -> Size? {
  claim if succeeds {
    match result {
      some(total) => at_least <= total <= job.max_minutes()
        and job.is_whole_steps(total)
        and (total == at_least or is_known_short_of(job, goal, total - job.step_minutes(), diffuse))
      none => is_known_short_of(job, goal, job.max_minutes(), diffuse)
    }
  }

  first_passing(job, at_least, job.max_minutes(), minutes => {
    profile = profile_of(job, minutes, diffuse)
    is_deep_enough(job, profile) and (goal is :depth or is_rich_enough(job, profile))
  })
}

// The least diffuse, of `at_least` minutes or more, that leaves a run of `total` lean enough.
pub fn least_diffuse(job: Job, total: Size, at_least: Size) -> Size? {
  claim if succeeds and result is some(diffuse) {
    at_least <= diffuse <= total
      and job.is_whole_steps(diffuse)
      and (diffuse == at_least or is_known_too_rich(job, total, diffuse - job.step_minutes()))
  }

  claim if succeeds and result is none { is_known_to_overshoot(job, total) }

  least = first_passing(job, at_least, total, minutes => {
    is_lean_enough(job, profile_of(job, total, minutes))
  })

  // A run that's all diffuse is no richer than the diffuse, and only a lagging surface is searched
  // for when that's too rich.
  can_overshoot = job.lags() and job.is_furnace_too_rich()
  if least is none and not can_overshoot { fail Contradiction {} }
  least
}

// The goal sets a least total for any diffuse, and the top of the surface's range sets a least
// diffuse for any total. This raises each in turn until neither has to rise. No schedule that works
// has a smaller total or diffuse than the ones held here, so the first that works is the shortest.
pub fn leapfrog(job: Job, goal: Goal) -> Schedule? {
  claim if succeeds {
    match result {
      some(found) => needs_at_least(job, goal, found.boost + found.diffuse, found.diffuse)
      none => is_every_schedule_ruled_out(job, goal)
    }
  }

  claim if succeeds { is_every_figure_possible() }

  var total = 0, diffuse = 0
  loop {
    invariant needs_at_least(job, goal, total, diffuse)

    total = try least_total(job, goal, diffuse, total)
    needed = try least_diffuse(job, total, diffuse)
    if needed == diffuse { return Schedule { boost: total - diffuse, diffuse } }
    diffuse = needed
  }
}

// Of the shortest schedules that meet both targets, the one with the longest boost.
pub fn find(job: Job) -> Schedule? {
  if job.is_furnace_too_lean() or job.is_too_rich_from_the_start() { return none }
  leapfrog(job, goal_of(job))
}
