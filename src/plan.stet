// A recommendation. The search only proposes times. They're read again and checked here, and the
// claims say that no Plan can skip the check.
import ./job { Job, micros_per_minute }
import ./profile { Profile, Reading, Schedule, is_every_figure_possible }
import ./search { Blocked }
import ./shortest_run { no_shorter_schedule_works }
import ./trial { Contradiction }

pub type Plan {
  pub readonly job: Job,
  pub readonly profile: Profile,
  pub readonly surface: Reading,
  pub readonly peak: Reading,
  pub readonly wanted: Reading,  // at the case depth that was asked for
  pub readonly aimed: Reading,   // at that depth with the margin
  pub readonly case_depth: F64,  // what the schedule gives, in mm
  pub readonly rows: List<Reading>,
}
  // **The case is deep enough,** and no row has a soft spot inside it.
  claim @wanted.depth == F64(@job.case_depth.units) / 1000.0 and @wanted.carbon >= @job.case_carbon
  claim @aimed.depth == @job.aimed_depth() and @aimed.carbon >= @job.case_carbon
  claim @wanted.depth <= @aimed.depth <= @case_depth
  claim every row in @rows {
    if row.depth <= @wanted.depth { row.carbon >= @job.case_carbon }
  }

  // **The surface is within the tolerance,** and nothing that was read under it is richer.
  claim @surface.depth == 0.0 and (@surface.carbon - @job.surface).abs() <= @job.tolerance
  claim @peak.carbon - @job.surface <= @job.tolerance
  claim every row in @rows { row.carbon - @job.surface <= @job.tolerance }

  // **The table runs from the surface to twice the case depth.**
  claim @rows.size >= 2
    and @rows[0].depth == 0.0
    and @rows[@rows.size - 1].depth >= 2.0 * @case_depth

  // **Each stage lasts a whole number of steps.**
  claim (@profile.schedule.boost * micros_per_minute) % @job.step.micros() == 0
  claim (@profile.schedule.diffuse * micros_per_minute) % @job.step.micros() == 0

  // **It fits the furnace,** and is worked out for this steel and this shop's figures.
  claim (@profile.schedule.boost + @profile.schedule.diffuse) * micros_per_minute
    <= @job.max_time.micros()
  claim @job.min_potential <= @profile.conditions.boost <= @job.max_potential
  claim @job.min_potential <= @profile.conditions.diffuse <= @job.max_potential
  claim @profile.conditions == @job.conditions()
  claim @profile.conditions.steel == @job.steel.carbon
    and @profile.conditions.diffusion == @job.diffusion
    and @profile.conditions.transfer == @job.transfer

// Fails with search.Blocked if no schedule works. Any other failure means that the arithmetic can't
// be trusted.
pub fn recommend(job: Job) -> Plan {
  claim if succeeds { identical(result.job, job) }

  // Nothing changes between the check and the answer. A Plan's own claims can't tell whether its
  // readings are still those of its times.
  claim if succeeds {
    any Plan.checked(_, _) returned checked { identical(result, checked) }
  }

  claim if succeeds { no_shorter_schedule_works(job, result.profile.schedule) }

  claim if succeeds { search.is_nearest(job, result.profile.schedule) }

  // One bad figure is enough to offer nothing, even if it was for times that the search dropped.
  claim if succeeds or fails Blocked { .. } { is_every_figure_possible() }

  Plan.checked(job, search.shortest(job))
}

// The total that a job which was refused would get with a step of a minute, if it would get one.
pub fn total_to_the_minute(refused: Job) -> Int? {
  claim before recommend(tried) { identical(tried, Job { ..refused, step: 1m }) }

  // **A total that's given passed every check,** and none is given only if there's none.
  claim if succeeds {
    match result {
      some(total) => any recommend(_) returned plan { plan.profile.schedule.total() == total }
      none => refused.step == 1m or recommend failed Blocked { .. }
    }
  }

  claim if succeeds { is_every_figure_possible() }

  if refused.step == 1m { return none }

  retried = recommend(Job { ..refused, step: 1m }) catch Blocked(_) { return none }
  retried.profile.schedule.total()
}

fn Plan.checked(job: Job, schedule: Schedule) -> Plan {
  claim if succeeds {
    identical(result.job, job) and result.profile.schedule == schedule
  }

  claim if succeeds { is_every_figure_possible() }

  // What's checked was read from the profile that's recommended.
  claim before Profile.read(used, _) {
    used.conditions == job.conditions() and used.schedule == schedule
  }

  claim if succeeds {
    Profile.read returned result.surface
      and Profile.read returned result.wanted
      and Profile.read returned result.aimed
      and Profile.peak returned result.peak
      and every row in result.rows { Profile.read returned row }
  }

  // The case depth is where this job's case ends.
  claim before Profile.case_depth_from(_, _, level) { level == job.case_carbon }
  claim if succeeds { Profile.case_depth_from returned result.case_depth }

  profile = Profile { conditions: job.conditions(), schedule }
  wanted = profile.read(job.wanted_depth())
  aimed = profile.read(job.aimed_depth())
  if min(wanted.carbon, aimed.carbon) < job.case_carbon { fail Contradiction {} }

  surface = profile.read(0.0)
  peak = profile.peak()
  if surface.carbon < job.leanest_surface() { fail Contradiction {} }
  if max(surface.carbon, peak.carbon) > job.richest_surface() { fail Contradiction {} }
  if schedule.total() > job.max_minutes() { fail Contradiction {} }
  if not job.is_whole_steps(schedule.boost) { fail Contradiction {} }
  if not job.is_whole_steps(schedule.diffuse) { fail Contradiction {} }

  case_depth = profile.case_depth_from(aimed, job.case_carbon)
  rows = table_rows(profile, case_depth)
  if rows.any(row => row.carbon > job.richest_surface()) { fail Contradiction {} }
  if rows.any(row => row.depth <= wanted.depth and row.carbon < job.case_carbon) {
    fail Contradiction {}
  }

  Plan { job, profile, surface, peak, wanted, aimed, case_depth, rows }
}

fn table_rows(profile: Profile, case_depth: F64) -> List<Reading> {
  claim if succeeds {
    result.size >= 2
      and result[0].depth == 0.0
      and result[result.size - 1].depth >= 2.0 * case_depth
  }

  claim if succeeds {
    every row in result { Profile.read returned row }
  }

  claim if succeeds { is_every_figure_possible() }

  depths = table_depths(case_depth)
  var rows = List<Reading>()
  for at, depth in depths {
    invariant rows.size == at and every i in 0..at { rows[i].depth == depths[i] }

    rows.push(profile.read(depth))
  }

  rows
}

const max_table_steps = 25

// Depths from the surface to twice the case depth, in round steps of at least 0.001 mm.
fn table_depths(case_depth: F64) -> List<F64> {
  claim 2 <= result.size <= 26 and result[0] == 0.0 and result[result.size - 1] >= 2.0 * case_depth

  var decade = 1.0
  loop {
    for step in [decade, 2.0 * decade, 5.0 * decade] {
      var depths: List<F64> = [0.0]
      for i in 1..=max_table_steps {
        depth = F64(i) * step / 1000.0
        depths.push(depth)
        if depth >= 2.0 * case_depth { return depths }
      }
    }

    decade *= 10.0
  }
}
