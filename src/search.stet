// Finds the shortest schedule, in whole steps, that meets both targets, or what stands in the way.
// Of those that are equally short, it takes the one whose surface is nearest to the wanted carbon.
import ./job { Job }
import ./nearest_surface { is_nearest_from, with_nearest_surface }
import ./profile { Carbon, Percent, Profile, Schedule, is_every_figure_possible }
import ./shortest_run {
  full_goal, goal_of, is_every_schedule_ruled_out, leapfrog, least_diffuse, needs_at_least,
  no_schedule_works, no_shorter_schedule_works,
}
import ./trial {
  is_deep_enough, is_known_too_shallow, is_max_potential_below_range, is_min_potential_above_range,
  profile_of,
}

// The depths are of the case that the longest run allowed would give, in mm.
pub type Obstacle =
  | too_shallow(F64)           // Even a run that's all boost falls short.
  | furnace_too_lean           // Its highest potential is below the surface's range.
  | furnace_too_rich           // Its lowest potential is above that range.
  | no_time_to_diffuse(F64)    // Every run that's deep enough is too rich. This one is lean enough.
  | no_time_to_enrich(Carbon)  // Even a run that's all boost leaves a lagging surface this lean.
  | between_steps              // Whole steps pass over the range of a lagging surface.

pub data Blocked { obstacles: List<Obstacle> } where not obstacles.is_empty()

// Some schedule that the furnace has time for was read, and is deep enough.
spec fn is_known_deep_enough(job: Job) -> Bool {
  any Profile.read(tried, _) returned reading {
    tried.conditions == job.conditions()
      and tried.schedule.boost + tried.schedule.diffuse <= job.max_minutes()
      and reading.depth == job.aimed_depth()
      and reading.carbon >= job.case_carbon
  }
}

// Boosting for the whole run was read, and leaves this much carbon at the surface.
spec fn is_surface_after_all_boost(job: Job, carbon: Percent) -> Bool {
  any Profile.read(tried, _) returned reading {
    tried.conditions == job.conditions()
      and tried.schedule.boost == job.max_minutes()
      and tried.schedule.diffuse == 0
      and reading.depth == 0.0
      and reading.carbon == carbon
  }
}

// No schedule that's as long, and works, has a nearer surface, or one as near and a longer boost.
// Those that diffuse for less than the first one found are ruled out, and the rest are no nearer.
pub spec fn is_nearest(job: Job, schedule: Schedule) -> Bool {
  any with_nearest_surface(_, first) returned _ {
    needs_at_least(job, full_goal(job), schedule.boost + schedule.diffuse, first.diffuse)
      and is_nearest_from(job, schedule, first.diffuse)
  }
}

// Fails with Blocked if no schedule meets both targets.
pub fn shortest(job: Job) -> Schedule {
  // **No shorter schedule works.**
  claim if succeeds { no_shorter_schedule_works(job, result) }

  // **None that's as short, and works, has a nearer surface,** or one as near and a longer boost.
  claim if succeeds { is_nearest(job, result) }

  // **An obstacle is named just when it is one.**
  claim if fails Blocked { obstacles } {
    obstacles.has(:furnace_too_lean) == is_max_potential_below_range(job)
  }

  claim if fails Blocked { obstacles } and job.transfer is none {
    obstacles.has(:furnace_too_rich) == is_min_potential_above_range(job)
      and not obstacles.any(obstacle => obstacle is :no_time_to_enrich(_) | :between_steps)
  }

  // A lagging surface needs time to get rich enough, if the furnace can get it there at all.
  claim if fails Blocked { obstacles } {
    every obstacle in obstacles {
      if obstacle is :no_time_to_enrich(carbon) {
        is_surface_after_all_boost(job, carbon)
          and job.surface - carbon > job.tolerance
          and not is_max_potential_below_range(job)
      }
    }
  }

  claim if fails Blocked { obstacles } and job.transfer is not none {
    obstacles.any(obstacle => obstacle is :furnace_too_lean | :no_time_to_enrich(_))
      or any Profile.read(_, _) returned reading {
        is_surface_after_all_boost(job, reading.carbon)
          and job.surface - reading.carbon <= job.tolerance
      }
  }

  // It may also stop in time, so a furnace that's too rich is blamed only once that's ruled out.
  claim if fails Blocked { obstacles }
      and job.transfer is not none
      and obstacles.has(:furnace_too_rich) {
    obstacles.size == 1 and is_min_potential_above_range(job) and no_schedule_works(job)
  }

  claim if fails Blocked { obstacles } {
    if obstacles.any(obstacle => obstacle is :too_shallow(_)) {
      is_known_too_shallow(job, job.max_minutes(), 0)
    } else {
      is_known_deep_enough(job)
    }
  }

  claim if fails Blocked { obstacles }
      and obstacles.any(obstacle => obstacle is :no_time_to_diffuse(_)) {
    obstacles.size == 1
      and not is_min_potential_above_range(job)
      and is_every_schedule_ruled_out(job, :depth)
  }

  claim if fails Blocked { obstacles } and obstacles.has(:between_steps) {
    obstacles.size == 1
      and not is_min_potential_above_range(job)
      and no_schedule_works(job)
      and leapfrog(goal: :depth) returned some(_)
  }

  claim if succeeds or fails Blocked { .. } { is_every_figure_possible() }

  // A depth that's shown is where this job's case would end, after the longest run allowed.
  claim before Profile.case_depth(used, level) {
    level == job.case_carbon
      and used.conditions == job.conditions()
      and used.schedule.total() == job.max_minutes()
  }

  claim if fails Blocked { obstacles } {
    every obstacle in obstacles {
      if obstacle is :too_shallow(depth) | :no_time_to_diffuse(depth) {
        Profile.case_depth returned depth
      }
    }
  }

  longest = job.max_minutes()
  all_boost = profile_of(job, longest, 0)

  var obstacles = List<Obstacle>()
  if not is_deep_enough(job, all_boost) {
    obstacles.push(:too_shallow(all_boost.case_depth(job.case_carbon)))
  }

  if job.is_furnace_too_lean() {
    obstacles.push(:furnace_too_lean)
  } else if job.lags() {
    // A furnace that's too rich isn't blamed yet, since the run may stop in time.
    surface = all_boost.read(0.0).carbon

    // Without the step, the proof about this figure takes over a minute.
    prove is_surface_after_all_boost(job, surface)
    if surface < job.leanest_surface() { obstacles.push(:no_time_to_enrich(surface)) }
  } else if job.is_furnace_too_rich() {
    obstacles.push(:furnace_too_rich)
  }

  if not obstacles.is_empty() { fail Blocked { obstacles } }

  longest_boost = leapfrog(job, goal_of(job)) else {
    obstacle = surface_obstacle(job)

    // Each of these obstacles rests on this. Without the step, its proof takes over a minute.
    prove no_schedule_works(job)
    fail Blocked { obstacles: [obstacle] }
  }

  nearest = with_nearest_surface(job, longest_boost)

  // Less diffuse than `longest_boost` has was ruled out on the way to it, and more is no nearer.
  prove needs_at_least(job, full_goal(job), nearest.boost + nearest.diffuse, longest_boost.diffuse)
  prove is_nearest_from(job, nearest, longest_boost.diffuse)
  prove is_nearest(job, nearest)
  nearest
}

// Why no schedule works, though a run that's all boost is deep enough and rich enough.
fn surface_obstacle(job: Job) -> Obstacle {
  claim if succeeds { is_every_figure_possible() }

  if job.is_furnace_too_rich() { return :furnace_too_rich }

  // If some run is deep enough and isn't too rich, then it's too lean.
  if job.lags() and leapfrog(job, :depth) is not none { return :between_steps }

  longest = job.max_minutes()
  diffuse = least_diffuse(job, longest, 0) else panic("the furnace can hold a lean enough level")
  :no_time_to_diffuse(profile_of(job, longest, diffuse).case_depth(job.case_carbon))
}
