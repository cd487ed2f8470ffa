// Finds the shortest schedule, in whole steps, that meets both targets, or what stands in the way.
// Of those that are equally short, it takes the one whose surface is nearest to the wanted carbon.
import ./blame { Obstacle }
import ./job { Job }
import ./nearest_surface { is_nearest_from, with_nearest_surface }
import ./profile { Profile, Schedule, is_every_figure_possible }
import ./shortest_run { full_goal, needs_at_least, no_shorter_schedule_works }

pub data Blocked { obstacles: List<Obstacle> } where not obstacles.is_empty()

// No schedule that's as long, and works, has a nearer surface, or one as near and a longer boost.
// Those that diffuse for less than the first one found are ruled out, and the rest are no nearer.
pub spec fn is_nearest(job: Job, schedule: Schedule) -> Bool {
  any with_nearest_surface(_, first) returned _ {
    needs_at_least(job, full_goal(job), schedule.boost + schedule.diffuse, first.diffuse)
      and is_nearest_from(job, schedule, first.diffuse)
  }
}

// Fails with Blocked if no schedule meets both targets.
pub fn shortest(job: Job) -> Schedule {
  // **No shorter schedule works.**
  claim if succeeds { no_shorter_schedule_works(job, result) }

  // **None that's as short, and works, has a nearer surface,** or one as near and a longer boost.
  claim if succeeds { is_nearest(job, result) }

  // **An obstacle is named just when it is one.**
  claim if fails Blocked { obstacles } { blame.is_right(job, obstacles) }

  // A depth that's shown is where this job's case would end, after the longest run allowed.
  claim before Profile.case_depth(used, level) {
    level == job.case_carbon
      and used.conditions == job.conditions()
      and used.schedule.total() == job.max_minutes()
  }

  claim if succeeds or fails Blocked { .. } { is_every_figure_possible() }

  longest_boost = shortest_run.find(job) else fail Blocked { obstacles: blame.obstacles_to(job) }
  nearest = with_nearest_surface(job, longest_boost)

  // Less diffuse than `longest_boost` has was ruled out on the way to it, and more is no nearer.
  prove needs_at_least(job, full_goal(job), nearest.boost + nearest.diffuse, longest_boost.diffuse)
  prove is_nearest_from(job, nearest, longest_boost.diffuse)
  nearest
}
