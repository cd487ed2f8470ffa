// Finds the shortest schedule, in whole steps, that meets both targets, or what stands in the way.
// Of those that are equally short, it takes the one whose surface is nearest to the wanted carbon.
import ./job { Job }
import ./profile { Carbon, Percent, Profile, Schedule, is_every_figure_possible }

// The depths are of the case that the longest run allowed would give, in mm.
pub type Obstacle =
  | too_shallow(F64)           // Even a run that's all boost falls short.
  | furnace_too_lean           // Its highest potential is below the surface's range.
  | furnace_too_rich           // Its lowest potential is above that range.
  | no_time_to_diffuse(F64)    // Every run that's deep enough is too rich. This one is lean enough.
  | no_time_to_enrich(Carbon)  // Even a run that's all boost leaves a lagging surface this lean.
  | between_steps              // Whole steps pass over the range of a lagging surface.

pub data Blocked { obstacles: List<Obstacle> } where not obstacles.is_empty()

// The planner's own results disagree. Either some readings can't all be right, though each was
// possible by itself, or the search proposed times that fail `Plan.checked`: they miss a target,
// are too long for the furnace, or aren't whole steps.
pub data Contradiction {}

// The schedule of `total` minutes whose last `diffuse` minutes are the diffuse.
fn profile_of(job: Job, total: Int, diffuse: Int) -> Profile {
  Profile { conditions: job.conditions(), schedule: Schedule { boost: total - diffuse, diffuse } }
}

fn is_deep_enough(job: Job, profile: Profile) -> Bool {
  profile.read(job.aimed_depth()).carbon >= job.case_carbon
}

fn is_rich_enough(job: Job, profile: Profile) -> Bool {
  profile.read(0.0).carbon >= job.leanest_surface()
}

fn is_lean_enough(job: Job, profile: Profile) -> Bool {
  // A lagging peak is slow to find, and one that's very near the surface may round to less than it.
  if job.lags() and profile.read(0.0).carbon > job.richest_surface() { return false }

  profile.peak().carbon <= job.richest_surface()
}

// How far the surface is above the wanted carbon. It's negative if the surface is below that.
fn surface_excess(job: Job, profile: Profile) -> Percent { profile.read(0.0).carbon - job.surface }

// What a run has to be long enough for.
type Goal = depth | depth_and_surface

// A surface that doesn't lag is as rich as the furnace from the start, so it needs no time.
fn goal_of(job: Job) -> Goal {
  if job.lags() { :depth_and_surface } else { :depth }
}

// A longer boost adds carbon at every depth, and turning boost into diffuse takes some away. So one
// reading rules out many schedules. The claims say that the search has such a reading for every
// schedule that it passes over. That carbon moves this way is only tested.

// A schedule that gives at least as much carbon as this one was read, and is too shallow.
spec fn is_known_too_shallow(job: Job, total: Int, diffuse: Int) -> Bool {
  any Profile.read(tried, _) returned reading {
    tried.conditions == job.conditions()
      and tried.schedule.boost + tried.schedule.diffuse >= total
      and tried.schedule.diffuse <= diffuse
      and reading.depth == job.aimed_depth()
      and reading.carbon < job.case_carbon
  }
}

// A schedule that gives at most as much carbon as this one was read, and is too rich somewhere.
spec fn is_known_too_rich(job: Job, total: Int, diffuse: Int) -> Bool {
  any Profile.read(tried, _) returned reading {
    tried.conditions == job.conditions()
      and tried.schedule.boost + tried.schedule.diffuse <= total
      and tried.schedule.diffuse >= diffuse
      and reading.carbon - job.surface > job.tolerance
  }
}

// A schedule that gives at least as much carbon as this one was read, and its surface is too lean.
spec fn is_known_too_lean(job: Job, total: Int, diffuse: Int) -> Bool {
  any Profile.read(tried, _) returned reading {
    tried.conditions == job.conditions()
      and tried.schedule.boost + tried.schedule.diffuse >= total
      and tried.schedule.diffuse <= diffuse
      and reading.depth == 0.0
      and job.surface - reading.carbon > job.tolerance
  }
}

spec fn is_max_potential_below_range(job: Job) -> Bool {
  job.surface - job.max_potential > job.tolerance
}

spec fn is_min_potential_above_range(job: Job) -> Bool {
  job.min_potential - job.surface > job.tolerance
}

// A run this long doesn't stop in time: one that's no longer, and has no boost, is too rich.
spec fn is_known_to_overshoot(job: Job, total: Int) -> Bool {
  job.transfer is not none
    and is_min_potential_above_range(job)
    and any Profile.read(tried, _) returned reading {
      tried.conditions == job.conditions()
        and tried.schedule.boost == 0
        and tried.schedule.diffuse <= total
        and reading.carbon - job.surface > job.tolerance
    }
}

// This schedule gives too little carbon for the goal.
spec fn is_known_short_of(job: Job, goal: Goal, total: Int, diffuse: Int) -> Bool {
  is_known_too_shallow(job, total, diffuse)
    or (goal is :depth_and_surface and is_known_too_lean(job, total, diffuse))
}

// Some schedule that the furnace has time for was read, and is deep enough.
spec fn is_known_deep_enough(job: Job) -> Bool {
  any Profile.read(tried, _) returned reading {
    tried.conditions == job.conditions()
      and tried.schedule.boost + tried.schedule.diffuse <= job.max_minutes()
      and reading.depth == job.aimed_depth()
      and reading.carbon >= job.case_carbon
  }
}

// Boosting for the whole run was read, and leaves this much carbon at the surface.
spec fn is_surface_after_all_boost(job: Job, carbon: Percent) -> Bool {
  any Profile.read(tried, _) returned reading {
    tried.conditions == job.conditions()
      and tried.schedule.boost == job.max_minutes()
      and tried.schedule.diffuse == 0
      and reading.depth == 0.0
      and reading.carbon == carbon
  }
}

// The readings show that this schedule falls short of the goal, or is too rich.
spec fn is_ruled_out(job: Job, goal: Goal, total: Int, diffuse: Int) -> Bool {
  is_known_short_of(job, goal, total, diffuse)
    or is_known_too_rich(job, total, diffuse)
    or is_known_to_overshoot(job, total)
}

// A schedule needs at least this total and this diffuse: all that the furnace can be set to, and
// that have less of either, are ruled out.
spec fn needs_at_least(job: Job, goal: Goal, min_total: Int, min_diffuse: Int) -> Bool {
  every total in 0..=job.max_minutes() {
    every diffuse in 0..=total {
      if job.is_whole_steps(total)
          and job.is_whole_steps(diffuse)
          and (total < min_total or diffuse < min_diffuse) {
        is_ruled_out(job, goal, total, diffuse)
      }
    }
  }
}

spec fn is_every_schedule_ruled_out(job: Job, goal: Goal) -> Bool {
  every total in 0..=job.max_minutes() {
    every diffuse in 0..=total {
      if job.is_whole_steps(total) and job.is_whole_steps(diffuse) {
        is_ruled_out(job, goal, total, diffuse)
      }
    }
  }
}

// The goal that a schedule has to meet to work. It's apart from `goal_of`, which it checks.
spec fn full_goal(job: Job) -> Goal {
  if job.transfer is none { :depth } else { :depth_and_surface }
}

spec fn no_schedule_works(job: Job) -> Bool { is_every_schedule_ruled_out(job, full_goal(job)) }

pub spec fn no_shorter_schedule_works(job: Job, schedule: Schedule) -> Bool {
  needs_at_least(job, full_goal(job), min_total: schedule.boost + schedule.diffuse, min_diffuse: 0)
}

// A run as long, with at least as much diffuse, was read, and its surface is at least so many
// millionths of a percent above the wanted carbon.
spec fn is_known_above_by(job: Job, total: Int, diffuse: Int, millionths: Int) -> Bool {
  any Profile.read(tried, _) returned reading {
    tried.conditions == job.conditions()
      and tried.schedule.boost + tried.schedule.diffuse == total
      and tried.schedule.diffuse >= diffuse
      and reading.depth == 0.0
      and reading.carbon.units - job.surface.units >= millionths
  }
}

// One with at most as much diffuse was read, and its surface is at least that far below.
spec fn is_known_below_by(job: Job, total: Int, diffuse: Int, millionths: Int) -> Bool {
  any Profile.read(tried, _) returned reading {
    tried.conditions == job.conditions()
      and tried.schedule.boost + tried.schedule.diffuse == total
      and tried.schedule.diffuse <= diffuse
      and reading.depth == 0.0
      and job.surface.units - reading.carbon.units >= millionths
  }
}

spec fn is_known_to_miss_by(job: Job, total: Int, diffuse: Int, millionths: Int) -> Bool {
  is_known_above_by(job, total, diffuse, millionths)
    or is_known_below_by(job, total, diffuse, millionths)
}

// Every schedule as long as this one, whose diffuse is whole steps and `min_diffuse` or more, is
// too shallow or has a surface that's no nearer. If it has a longer boost, its surface is further
// away.
spec fn is_nearest_from(job: Job, schedule: Schedule, min_diffuse: Int) -> Bool {
  total = schedule.boost + schedule.diffuse
  any Profile.read(tried, _) returned surface {
    miss = (surface.carbon.units - job.surface.units).abs()
    tried.conditions == job.conditions()
      and tried.schedule == schedule
      and surface.depth == 0.0
      and every diffuse in min_diffuse..=total {
        if job.is_whole_steps(diffuse) {
          least = if diffuse < schedule.diffuse { miss + 1 } else { miss }
          is_known_too_shallow(job, total, diffuse)
            or is_known_to_miss_by(job, total, diffuse, least)
        }
      }
  }
}

// The same, for all that work: those that diffuse for less than the first one found are ruled out.
pub spec fn is_nearest(job: Job, schedule: Schedule) -> Bool {
  any with_nearest_surface(_, first) returned _ {
    needs_at_least(job, full_goal(job), schedule.boost + schedule.diffuse, first.diffuse)
      and is_nearest_from(job, schedule, first.diffuse)
  }
}

// The first time in low..=high that's whole steps and passes, given that all those after it do too.
fn first_passing<E>(job: Job, low: Size, high: Size, passes: fn(Size) -> Bool fails E) -> Size? {
  require low <= high, job.is_whole_steps(low), job.is_whole_steps(high)

  claim if succeeds and result is some(found) { low <= found <= high and job.is_whole_steps(found) }

  if not passes(high) { return none }
  step = job.step_minutes()
  var first = low, last = high
  while first < last {
    middle = first + (last - first) / step / 2 * step
    if passes(middle) { last = middle } else { first = middle + step }
  }

  last
}

// The least total, of `at_least` minutes or more, that meets the goal with this much `diffuse`.
fn least_total(job: Job, goal: Goal, diffuse: Size, at_least: Size) -> Size? {
  claim if succeeds {
    match result {
      some(total) => at_least <= total <= job.max_minutes()
        and job.is_whole_steps(total)
        and (total == at_least or is_known_short_of(job, goal, total - job.step_minutes(), diffuse))
      none => is_known_short_of(job, goal, job.max_minutes(), diffuse)
    }
  }

  first_passing(job, at_least, job.max_minutes(), minutes => {
    profile = profile_of(job, minutes, diffuse)
    is_deep_enough(job, profile) and (goal is :depth or is_rich_enough(job, profile))
  })
}

// The least diffuse, of `at_least` minutes or more, that leaves a run of `total` lean enough.
fn least_diffuse(job: Job, total: Size, at_least: Size) -> Size? {
  claim if succeeds and result is some(diffuse) {
    at_least <= diffuse <= total
      and job.is_whole_steps(diffuse)
      and (diffuse == at_least or is_known_too_rich(job, total, diffuse - job.step_minutes()))
  }

  claim if succeeds and result is none { is_known_to_overshoot(job, total) }

  least = first_passing(job, at_least, total, minutes => {
    is_lean_enough(job, profile_of(job, total, minutes))
  })

  // A run that's all diffuse is no richer than the diffuse, and only a lagging surface is searched
  // for when that's too rich.
  can_overshoot = job.lags() and job.is_furnace_too_rich()
  if least is none and not can_overshoot { fail Contradiction {} }
  least
}

// The goal sets a least total for any diffuse, and the top of the surface's range sets a least
// diffuse for any total. This raises each in turn until neither has to rise. No schedule that works
// has a smaller total or diffuse than the ones held here, so the first that works is the shortest.
fn leapfrog(job: Job, goal: Goal) -> Schedule? {
  claim if succeeds {
    match result {
      some(found) => needs_at_least(job, goal, found.boost + found.diffuse, found.diffuse)
      none => is_every_schedule_ruled_out(job, goal)
    }
  }

  claim if succeeds { is_every_figure_possible() }

  var total = 0, diffuse = 0
  loop {
    invariant needs_at_least(job, goal, total, diffuse)

    total = try least_total(job, goal, diffuse, total)
    needed = try least_diffuse(job, total, diffuse)
    if needed == diffuse { return Schedule { boost: total - diffuse, diffuse } }
    diffuse = needed
  }
}

// How near to the wanted carbon a run of `total` can leave the surface, while it's deep enough. It
// diffuses for `at_least` minutes, which has to be deep enough, or for more.
fn least_miss(job: Job, total: Size, at_least: Size) -> Percent {
  claim if succeeds {
    every diffuse in at_least..=total {
      if job.is_whole_steps(diffuse) {
        is_known_too_shallow(job, total, diffuse)
          or is_known_to_miss_by(job, total, diffuse, result.units)
      }
    }
  }

  claim if succeeds { is_every_figure_possible() }

  too_long = first_passing(job, at_least, total, minutes => {
    profile = profile_of(job, total, minutes)
    surface_excess(job, profile) < 0 or not is_deep_enough(job, profile)
  }) else return surface_excess(job, profile_of(job, total, total))

  // The surface only falls as the diffuse grows, so the nearest is this run or the one before it.
  leaner = profile_of(job, total, too_long)
  below = -surface_excess(job, leaner)
  if too_long == at_least { return below }

  above = surface_excess(job, profile_of(job, total, too_long - job.step_minutes()))
  if is_deep_enough(job, leaner) { min(above, below) } else { above }
}

// The least diffuse, of `at_least` minutes or more, that leaves the surface at most `miss` above
// the wanted carbon.
fn least_diffuse_within(job: Job, total: Size, at_least: Size, miss: Percent) -> Size {
  claim if succeeds {
    at_least <= result <= total
      and job.is_whole_steps(result)
      and (result == at_least
        or is_known_above_by(job, total, result - job.step_minutes(), miss.units + 1))
  }

  claim if succeeds { is_every_figure_possible() }

  first_passing(job, at_least, total, minutes => {
    surface_excess(job, profile_of(job, total, minutes)) <= miss
  }) else fail Contradiction {}
}

// Turns the boost of a schedule that works into diffuse, just until its surface is as near as it
// can get. That adds no carbon, and a nearer surface is still in its range, so the result works.
fn with_nearest_surface(job: Job, schedule: Schedule) -> Schedule {
  claim if succeeds {
    result.boost + result.diffuse == schedule.boost + schedule.diffuse
  }

  claim if succeeds { is_nearest_from(job, result, schedule.diffuse) }
  claim if succeeds { is_every_figure_possible() }

  total = schedule.total()
  miss = least_miss(job, total, schedule.diffuse)
  diffuse = least_diffuse_within(job, total, schedule.diffuse, miss)
  if surface_excess(job, profile_of(job, total, diffuse)).abs() > miss { fail Contradiction {} }
  Schedule { boost: total - diffuse, diffuse }
}

// Fails with Blocked if no schedule meets both targets.
pub fn shortest(job: Job) -> Schedule {
  // **No shorter schedule works.**
  claim if succeeds { no_shorter_schedule_works(job, result) }

  // **None that's as short, and works, has a nearer surface,** or one as near and a longer boost.
  claim if succeeds { is_nearest(job, result) }

  // **An obstacle is named just when it is one.**
  claim if fails Blocked { obstacles } {
    obstacles.has(:furnace_too_lean) == is_max_potential_below_range(job)
  }

  claim if fails Blocked { obstacles } and job.transfer is none {
    obstacles.has(:furnace_too_rich) == is_min_potential_above_range(job)
      and not obstacles.any(obstacle => obstacle is :no_time_to_enrich(_) | :between_steps)
  }

  // A lagging surface needs time to get rich enough, if the furnace can get it there at all.
  claim if fails Blocked { obstacles } {
    every obstacle in obstacles {
      if obstacle is :no_time_to_enrich(carbon) {
        is_surface_after_all_boost(job, carbon)
          and job.surface - carbon > job.tolerance
          and not is_max_potential_below_range(job)
      }
    }
  }

  claim if fails Blocked { obstacles } and job.transfer is not none {
    obstacles.any(obstacle => obstacle is :furnace_too_lean | :no_time_to_enrich(_))
      or any Profile.read(_, _) returned reading {
        is_surface_after_all_boost(job, reading.carbon)
          and job.surface - reading.carbon <= job.tolerance
      }
  }

  // It may also stop in time, so a furnace that's too rich is blamed only once that's ruled out.
  claim if fails Blocked { obstacles }
      and job.transfer is not none
      and obstacles.has(:furnace_too_rich) {
    obstacles.size == 1 and is_min_potential_above_range(job) and no_schedule_works(job)
  }

  claim if fails Blocked { obstacles } {
    if obstacles.any(obstacle => obstacle is :too_shallow(_)) {
      is_known_too_shallow(job, job.max_minutes(), 0)
    } else {
      is_known_deep_enough(job)
    }
  }

  claim if fails Blocked { obstacles }
      and obstacles.any(obstacle => obstacle is :no_time_to_diffuse(_)) {
    obstacles.size == 1
      and not is_min_potential_above_range(job)
      and is_every_schedule_ruled_out(job, :depth)
  }

  claim if fails Blocked { obstacles } and obstacles.has(:between_steps) {
    obstacles.size == 1
      and not is_min_potential_above_range(job)
      and no_schedule_works(job)
      and leapfrog(goal: :depth) returned some(_)
  }

  claim if succeeds or fails Blocked { .. } { is_every_figure_possible() }

  // A depth that's shown is where this job's case would end, after the longest run allowed.
  claim before Profile.case_depth(used, level) {
    level == job.case_carbon
      and used.conditions == job.conditions()
      and used.schedule.total() == job.max_minutes()
  }

  claim if fails Blocked { obstacles } {
    every obstacle in obstacles {
      if obstacle is :too_shallow(depth) | :no_time_to_diffuse(depth) {
        Profile.case_depth returned depth
      }
    }
  }

  longest = job.max_minutes()
  all_boost = profile_of(job, longest, 0)

  var obstacles = List<Obstacle>()
  if not is_deep_enough(job, all_boost) {
    obstacles.push(:too_shallow(all_boost.case_depth(job.case_carbon)))
  }

  if job.is_furnace_too_lean() {
    obstacles.push(:furnace_too_lean)
  } else if job.lags() {
    // A furnace that's too rich isn't blamed yet, since the run may stop in time.
    surface = all_boost.read(0.0).carbon

    // Without the step, the proof about this figure takes over a minute.
    prove is_surface_after_all_boost(job, surface)
    if surface < job.leanest_surface() { obstacles.push(:no_time_to_enrich(surface)) }
  } else if job.is_furnace_too_rich() {
    obstacles.push(:furnace_too_rich)
  }

  if not obstacles.is_empty() { fail Blocked { obstacles } }

  longest_boost = leapfrog(job, goal_of(job)) else {
    obstacle = surface_obstacle(job)

    // Each of these obstacles rests on this. Without the step, its proof takes over a minute.
    prove no_schedule_works(job)
    fail Blocked { obstacles: [obstacle] }
  }

  nearest = with_nearest_surface(job, longest_boost)

  // Less diffuse than `longest_boost` has was ruled out on the way to it, and more is no nearer.
  prove needs_at_least(job, full_goal(job), nearest.boost + nearest.diffuse, longest_boost.diffuse)
  prove is_nearest_from(job, nearest, longest_boost.diffuse)
  prove is_nearest(job, nearest)
  nearest
}

// Why no schedule works, though a run that's all boost is deep enough and rich enough.
fn surface_obstacle(job: Job) -> Obstacle {
  claim if succeeds { is_every_figure_possible() }

  if job.is_furnace_too_rich() { return :furnace_too_rich }

  // If some run is deep enough and isn't too rich, then it's too lean.
  if job.lags() and leapfrog(job, :depth) is not none { return :between_steps }

  longest = job.max_minutes()
  diffuse = least_diffuse(job, longest, 0) else panic("the furnace can hold a lean enough level")
  :no_time_to_diffuse(profile_of(job, longest, diffuse).case_depth(job.case_carbon))
}
