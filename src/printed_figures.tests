// What the command prints for drawn jobs and edge cases, read back and compared with the model.
import ./job { Job }
import ./main { check_printout, refusal_of, run_job }
import ./model { Blame, SmallJob }
import ./printout
import ./search
import ./steel { Steel }

test "every figure that's printed for a small job is right" (small: SmallJob) {
  check_printout(small.job())
}

test "every figure that's printed for a shop's job is right" (seed: u64) {
  for job in model.shop_jobs(seed) { check_printout(job) }
}

test "the printout is right when the richest point is a hair past half a micron" {
  // It's at 0.23650007 mm, so the model has to find it finely to agree with 0.237.
  for job in model.shop_jobs(4768) { check_printout(job) }
}

test "the printout is right for jobs whose lines differ from the gears'" {
  job = each(
    Job { ..model.gears, min_potential: 0.85 },  // It can't diffuse at the wanted surface.
    Job { ..model.gears, max_potential: 0.75 },  // Nor can it boost up to that.
    Job { ..model.gears, case_depth: 0.01 },     // It needs no boost.
    Job { ..model.gears, max_time: 1h },
    Job { ..model.gears, max_time: 1h, min_potential: 0.9 },
    Job { ..model.gears, min_potential: 0.1, max_potential: 0.3 },
  )

  check_printout(Job { ..job, steel: Steel { carbon: 0.165 }, case_carbon: each(0.35, 0.5) })
}

test "the printout is right at the ends of what the options allow" {
  check_printout(
    each(
      Job { ..model.gears, margin: each(0, 100) },
      Job { ..model.gears, case_carbon: 0.201, case_depth: 3 },
      Job { ..model.gears, steel: Steel { carbon: 0 }, case_carbon: 0.001, min_potential: 0 },
      Job { ..model.gears, surface: 2.11, max_potential: 2.11, tolerance: each(0, 2.11) },
      Job { ..model.gears, case_depth: 0.001, max_time: 1m, diffusion: 1e-8 },
    )
  )
}

test "the printout is right when there's no time to diffuse" {
  job = Job { ..model.gears, case_carbon: each(0.35, 0.45), surface: 0.5, min_potential: 0.4 }
  hurried = Job { ..job, max_time: (search.shortest(job).total() - 1) * 1m }
  expect model.can_be_deep(hurried) and model.can_meet_surface(hurried)
  check_printout(hurried)
}

test "every figure that's printed for a lagging job is right" (seed: u64) {
  set_time_limit(120s)
  for job in model.lagging_jobs(seed, each(40, 1800)) { check_printout(job) }
}

test "no schedule at all belies a lagging job's refusal" (seed: u64) {
  for job in model.lagging_jobs(seed, 40) {
    if refusal_of(job) is some(text) {
      printout.check_shortfall(text)
      printout.check_every_schedule(text, job)
    }
  }
}

test "each obstacle to a lagging surface has the right figures, and no schedule belies it" {
  hour = Job { ..model.lagging_gears, max_time: 1h, case_depth: 0.2 }
  (job, blame) = each<(Job, Blame)>(
    (Job { ..hour, case_depth: 0.8 }, :depth),
    (Job { ..hour, max_potential: 0.7, case_depth: 0.1 }, :lean_furnace),
    (Job { ..hour, max_potential: 0.75, case_depth: 0.1 }, :lean_surface),
    (Job { ..hour, surface: 0.5, min_potential: 1.0 }, :rich_furnace),
    (Job { ..hour, surface: 0.5, min_potential: 0.4, case_depth: 0.35 }, :rich_runs),
    (Job { ..hour, tolerance: 0 }, :whole_steps),
  )

  expect model.blame_for(job) == [blame]
  check_printout(job)
  printout.check_every_schedule(run_job(job).printed, job)
}

test "every figure that's printed for a job in steps is right" (seed: u64) {
  for job in model.stepped_jobs(seed, each(40, 1800)) { check_printout(job) }
}

test "no schedule, in steps or between them, belies the refusal of a job in steps" (seed: u64) {
  set_time_limit(120s)
  for job in model.stepped_jobs(seed, 40) {
    if refusal_of(job) is some(text) {
      printout.check_shortfall(text)
      printout.check_every_schedule(text, job)
      printout.check_steps_ruled_out(text, job)
    }
  }
}

test "any refusal shows what its depth falls short of" (small: SmallJob, seed: u64) {
  for job in model.shop_jobs(seed) + [small.job()] {
    if refusal_of(job) is some(text) { printout.check_shortfall(text) }
  }
}

test "no run that a refusal rules out would have worked" (seed: u64) {
  for job in model.shop_jobs(seed) {
    if refusal_of(job) is some(text) { printout.check_runs_ruled_out(text, job) }
  }
}
