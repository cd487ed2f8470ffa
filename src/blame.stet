// Says which target stands in the way of a job that gets no schedule.
import ./job { Job }
import ./profile { Carbon, Percent, Profile, is_every_figure_possible }
import ./shortest_run { is_every_schedule_ruled_out, leapfrog, least_diffuse, no_schedule_works }
import ./trial {
  is_deep_enough, is_known_too_shallow, is_max_potential_below_range, is_min_potential_above_range,
  profile_of,
}

// The depths are of the case that the longest run allowed would give, in mm.
pub type Obstacle =
  | too_shallow(F64)           // Even a run that's all boost falls short.
  | furnace_too_lean           // Its highest potential is below the surface's range.
  | furnace_too_rich           // Its lowest potential is above that range.
  | no_time_to_diffuse(F64)    // Every run that's deep enough is too rich. This one is lean enough.
  | no_time_to_enrich(Carbon)  // Even a run that's all boost leaves a lagging surface this lean.
  | between_steps              // Whole steps pass over the range of a lagging surface.

// The obstacles to a job that `shortest_run.find` has refused. This is the whole order of blame.
pub fn obstacles_to(job: Job) -> List<Obstacle> {
  claim if succeeds { is_every_figure_possible() }

  // Each target that's out of reach by itself is named, and the depth comes first.
  all_boost = profile_of(job, job.max_minutes(), 0)
  var obstacles = List<Obstacle>()
  if not is_deep_enough(job, all_boost) {
    obstacles.push(:too_shallow(all_boost.case_depth(job.case_carbon)))
  }

  if job.is_furnace_too_lean() {
    obstacles.push(:furnace_too_lean)
  } else if job.is_too_rich_from_the_start() {
    obstacles.push(:furnace_too_rich)
  } else if lagging_lean_surface(job, all_boost) is some(carbon) {
    obstacles.push(:no_time_to_enrich(carbon))
  }

  if not obstacles.is_empty() { return obstacles }

  // Otherwise the targets can't be met together, and the surface alone is blamed.
  if job.is_furnace_too_rich() { return [:furnace_too_rich] }
  if steps_pass_over_range(job) { return [:between_steps] }
  [:no_time_to_diffuse(depth_once_lean_enough(job))]
}

// The carbon at the surface, if lag leaves it below its range.
fn lagging_lean_surface(job: Job, profile: Profile) -> Carbon? {
  if not job.lags() { return none }

  surface = profile.read(0.0).carbon
  if surface < job.leanest_surface() { surface } else { none }
}

// No schedule works, so one that's deep enough and isn't too rich has to be too lean.
fn steps_pass_over_range(job: Job) -> Bool { job.lags() and leapfrog(job, :depth) is not none }

// The case depth of the longest run, with the least diffusing that isn't too rich.
fn depth_once_lean_enough(job: Job) -> F64 {
  longest = job.max_minutes()
  diffuse = least_diffuse(job, longest, 0) else panic("the furnace can hold a lean enough level")
  profile_of(job, longest, diffuse).case_depth(job.case_carbon)
}

// What `search.shortest` claims of a refusal. It's claimed there and not here, since it also rests
// on the readings of the search that failed.
pub spec fn is_right(job: Job, obstacles: [Obstacle]) -> Bool {
  names_all_that_is_out_of_reach(job, obstacles) and every obstacle in obstacles {
    is_borne_out(job, obstacle)
      and if is_last_resort(job, obstacle) { obstacles.size == 1 and no_schedule_works(job) }
  }
}

// What the obstacle says is true of the job.
spec fn is_borne_out(job: Job, obstacle: Obstacle) -> Bool {
  match obstacle {
    :too_shallow(depth) =>
      is_known_too_shallow(job, job.max_minutes(), 0) and Profile.case_depth returned depth
    :furnace_too_lean => is_max_potential_below_range(job)
    :furnace_too_rich => is_min_potential_above_range(job)
    :no_time_to_diffuse(depth) => not is_min_potential_above_range(job)
      and is_every_schedule_ruled_out(job, :depth)
      and Profile.case_depth returned depth
    :no_time_to_enrich(carbon) => job.transfer is not none
      and not is_max_potential_below_range(job)
      and is_surface_after_all_boost(job, carbon)
      and job.surface - carbon > job.tolerance
    :between_steps => job.transfer is not none
      and not is_min_potential_above_range(job)
      and leapfrog(goal: :depth) returned some(_)
  }
}

// These are named alone, and only when no schedule works. A lagging surface may stop in time, so
// for it a furnace that's too rich is one of them.
spec fn is_last_resort(job: Job, obstacle: Obstacle) -> Bool {
  obstacle is :no_time_to_diffuse(_) | :between_steps
    or (obstacle is :furnace_too_rich and job.transfer is not none)
}

spec fn names_all_that_is_out_of_reach(job: Job, obstacles: [Obstacle]) -> Bool {
  depth = obstacles.any(obstacle => obstacle is :too_shallow(_)) or is_known_deep_enough(job)
  lean_furnace = obstacles.has(:furnace_too_lean) or not is_max_potential_below_range(job)
  surface = if job.transfer is none {
    obstacles.has(:furnace_too_rich) or not is_min_potential_above_range(job)
  } else {
    obstacles.any(obstacle => obstacle is :furnace_too_lean | :no_time_to_enrich(_))
      or is_known_rich_enough(job)
  }

  depth and lean_furnace and surface
}

// Some schedule that the furnace has time for was read, and is deep enough.
spec fn is_known_deep_enough(job: Job) -> Bool {
  any Profile.read(tried, _) returned reading {
    tried.conditions == job.conditions()
      and tried.schedule.boost + tried.schedule.diffuse <= job.max_minutes()
      and reading.depth == job.aimed_depth()
      and reading.carbon >= job.case_carbon
  }
}

// Boosting for the whole run was read, and leaves this much carbon at the surface.
spec fn is_surface_after_all_boost(job: Job, carbon: Percent) -> Bool {
  any Profile.read(tried, _) returned reading {
    tried.conditions == job.conditions()
      and tried.schedule.boost == job.max_minutes()
      and tried.schedule.diffuse == 0
      and reading.depth == 0.0
      and reading.carbon == carbon
  }
}

// That surface isn't below its range.
spec fn is_known_rich_enough(job: Job) -> Bool {
  any Profile.read(_, _) returned reading {
    is_surface_after_all_boost(job, reading.carbon)
      and job.surface - reading.carbon <= job.tolerance
  }
}
