// Of the schedules that are equally long, picks the one whose surface is nearest to the wanted
// carbon.
import ./job { Job }
import ./profile { Percent, Profile, Schedule, is_every_figure_possible }
import ./trial { Contradiction, first_passing, is_deep_enough, is_known_too_shallow, profile_of }

// A run as long, with at least as much diffuse, was read, and its surface is at least so many
// millionths of a percent above the wanted carbon.
spec fn is_known_above_by(job: Job, total: Int, diffuse: Int, millionths: Int) -> Bool {
  any Profile.read(tried, _) returned reading {
    tried.conditions == job.conditions()
      and tried.schedule.boost + tried.schedule.diffuse == total
      and tried.schedule.diffuse >= diffuse
      and reading.depth == 0.0
      and reading.carbon.units - job.surface.units >= millionths
  }
}

// One with at most as much diffuse was read, and its surface is at least that far below.
spec fn is_known_below_by(job: Job, total: Int, diffuse: Int, millionths: Int) -> Bool {
  any Profile.read(tried, _) returned reading {
    tried.conditions == job.conditions()
      and tried.schedule.boost + tried.schedule.diffuse == total
      and tried.schedule.diffuse <= diffuse
      and reading.depth == 0.0
      and job.surface.units - reading.carbon.units >= millionths
  }
}

spec fn is_known_to_miss_by(job: Job, total: Int, diffuse: Int, millionths: Int) -> Bool {
  is_known_above_by(job, total, diffuse, millionths)
    or is_known_below_by(job, total, diffuse, millionths)
}

// Every schedule as long as this one, whose diffuse is whole steps and `min_diffuse` or more, is
// too shallow or has a surface that's no nearer. If it has a longer boost, its surface is further
// away.
pub spec fn is_nearest_from(job: Job, schedule: Schedule, min_diffuse: Int) -> Bool {
  total = schedule.boost + schedule.diffuse
  any Profile.read(tried, _) returned surface {
    miss = (surface.carbon.units - job.surface.units).abs()
    tried.conditions == job.conditions()
      and tried.schedule == schedule
      and surface.depth == 0.0
      and every diffuse in min_diffuse..=total {
        if job.is_whole_steps(diffuse) {
          least = if diffuse < schedule.diffuse { miss + 1 } else { miss }
          is_known_too_shallow(job, total, diffuse)
            or is_known_to_miss_by(job, total, diffuse, least)
        }
      }
  }
}

// How far the surface is above the wanted carbon. It's negative if the surface is below that.
fn surface_excess(job: Job, profile: Profile) -> Percent { profile.read(0.0).carbon - job.surface }

// How near to the wanted carbon a run of `total` can leave the surface, while it's deep enough. It
// diffuses for `at_least` minutes, which has to be deep enough, or for more.
fn least_miss(job: Job, total: Size, at_least: Size) -> Percent {
  claim if succeeds {
    every diffuse in at_least..=total {
      if job.is_whole_steps(diffuse) {
        is_known_too_shallow(job, total, diffuse)
          or is_known_to_miss_by(job, total, diffuse, result.units)
      }
    }
  }

  claim if succeeds { is_every_figure_possible() }

  too_long = first_passing(job, at_least, total, minutes => {
    profile = profile_of(job, total, minutes)
    surface_excess(job, profile) < 0 or not is_deep_enough(job, profile)
  }) else return surface_excess(job, profile_of(job, total, total))

  // The surface only falls as the diffuse grows, so the nearest is this run or the one before it.
  leaner = profile_of(job, total, too_long)
  below = -surface_excess(job, leaner)
  if too_long == at_least { return below }

  above = surface_excess(job, profile_of(job, total, too_long - job.step_minutes()))
  if is_deep_enough(job, leaner) { min(above, below) } else { above }
}

// The least diffuse, of `at_least` minutes or more, that leaves the surface at most `miss` above
// the wanted carbon.
fn least_diffuse_within(job: Job, total: Size, at_least: Size, miss: Percent) -> Size {
  claim if succeeds {
    at_least <= result <= total
      and job.is_whole_steps(result)
      and (result == at_least
        or is_known_above_by(job, total, result - job.step_minutes(), miss.units + 1))
  }

  claim if succeeds { is_every_figure_possible() }

  first_passing(job, at_least, total, minutes => {
    surface_excess(job, profile_of(job, total, minutes)) <= miss
  }) else fail Contradiction {}
}

// Turns the boost of a schedule that works into diffuse, just until its surface is as near as it
// can get. That adds no carbon, and a nearer surface is still in its range, so the result works.
pub fn with_nearest_surface(job: Job, schedule: Schedule) -> Schedule {
  claim if succeeds {
    result.boost + result.diffuse == schedule.boost + schedule.diffuse
  }

  claim if succeeds { is_nearest_from(job, result, schedule.diffuse) }
  claim if succeeds { is_every_figure_possible() }

  total = schedule.total()
  miss = least_miss(job, total, schedule.diffuse)
  diffuse = least_diffuse_within(job, total, schedule.diffuse, miss)
  if surface_excess(job, profile_of(job, total, diffuse)).abs() > miss { fail Contradiction {} }
  Schedule { boost: total - diffuse, diffuse }
}
