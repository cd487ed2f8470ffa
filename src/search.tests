import ./erfc { Libm }
import ./fake_libm { FakeLibm }
import ./job { Millimeters }
import ./model { Answer, Blame, SmallJob, gears, lagging_gears }

test "a batch of gears gets the schedule that trying them all finds" {
  expect model.shortest(gears) == shortest(gears)
}

test "any small job gets the schedule that trying them all finds" (small: SmallJob) {
  job = small.job()
  match model.shortest(job) {
    some(schedule) => expect shortest(job) == schedule
    none => expect shortest(job) fails Blocked { .. }
  }
}

// Generated jobs often have no schedule, and each of these has one.
test "jobs that need both stages get the schedule that trying them all finds" {
  job = Job {
    ..gears,
    case_depth: each(0.1, 0.17, 0.23),
    surface: each(0.41, 0.7, 0.85),
    tolerance: each(0, 0.02, 0.05),
    min_potential: 0.3,
    max_potential: each(0.95, 1.4),
    max_time: 24h,
  }

  schedule = shortest(job)
  expect schedule.diffuse > 0
  expect model.shortest(Job { ..job, max_time: schedule.total() * 1m }) == schedule
}

test "a boost that's within the tolerance gets a diffuse only if that brings the surface nearer" {
  expect shortest(Job { ..gears, max_potential: each(0.75, 0.8) }).diffuse == 0
  expect shortest(Job { ..gears, max_potential: 0.85 }).diffuse == 1
}

test "a schedule may take all of the time allowed, and no more" {
  schedule = shortest(gears)
  expect shortest(Job { ..gears, max_time: schedule.total() * 1m }) == schedule
  expect shortest(Job { ..gears, max_time: schedule.total() * 1m - 1s }) fails Blocked { .. }
}

test "in steps, the gears get the schedule that trying them all finds" {
  job = Job { ..gears, step: each(2m, 5m, 7m, 15m, 1h, 12h), transfer: each(none, 4e-4) }
  expect model.shortest(job) == shortest(job)
}

test "allowing a thousand years changes nothing, and takes few more tries" {
  expect shortest(Job { ..gears, max_time: 8_766_000h }) == shortest(gears)
  expect Libm.erfc.calls.size < 2000
}

test "twice the depth takes the same times at four times the diffusion figure, on any scale" {
  // The gears' figure and depth are at 5 doublings.
  doublings = each(0..40)
  job = Job {
    ..gears,
    case_depth: Millimeters.units(25 << doublings),
    diffusion: gears.diffusion.ldexp(2 * (doublings - 5)),
  }

  expect shortest(job) == shortest(gears)
}

fn obstacles_to(job: Job) -> List<Obstacle> {
  _ = shortest(job) catch Blocked(blocked) { return blocked.obstacles }
  []
}

test "too short a run blames the case depth, and says how deep it gets" {
  expect obstacles_to(Job { ..gears, max_time: 1h }) is [:too_shallow(depth)]
    and depth.is_near(0.518, 0.001)
}

test "a furnace that can't hold the surface's level blames the surface" {
  expect obstacles_to(Job { ..gears, max_potential: 0.749 }) == [:furnace_too_lean]
  expect obstacles_to(Job { ..gears, min_potential: 0.851 }) == [:furnace_too_rich]
  expect obstacles_to(Job { ..gears, min_potential: 0.85 }) == []
}

test "a lean furnace is blamed even if the steel's own carbon is in the surface's range" {
  job = Job { ..gears, tolerance: 0.6, min_potential: 0, max_potential: 0.1 }
  expect obstacles_to(Job { ..job, transfer: each(none, 1.3e-4) })
    == [:too_shallow(0.0), :furnace_too_lean]
}

test "a furnace that can't make any case blames both" {
  expect obstacles_to(Job { ..gears, min_potential: 0, max_potential: each(0, 0.2, 0.39) })
    == [:too_shallow(0.0), :furnace_too_lean]
}

test "time to boost but not to diffuse blames the surface" {
  // Boosting alone would reach the depth in 123 minutes.
  job = Job { ..gears, surface: 0.5, min_potential: 0.4, max_potential: 1.4, max_time: 130m }
  expect obstacles_to(job) is [:no_time_to_diffuse(depth)] and depth.is_near(0.795, 0.001)
}

test "a target is blamed only if trying every schedule bears that out" (small: SmallJob) {
  job = small.job()
  schedules = model.every_schedule(job)
  can_be_deep = schedules.any(schedule => model.meets_depth(job, schedule))
  obstacles = obstacles_to(job)
  expect obstacles.any(obstacle => obstacle is :too_shallow(_)) == not can_be_deep

  can_meet_surface = schedules.any(schedule => model.meets_surface(job, schedule))
  expect (obstacles.has(:furnace_too_lean) or obstacles.has(:furnace_too_rich))
    == not can_meet_surface

  expect obstacles.any(obstacle => obstacle is :no_time_to_diffuse(_))
    == (can_be_deep and can_meet_surface and model.shortest(job) is none)
}

fn blame_of(obstacle: Obstacle) -> Blame {
  match obstacle {
    :too_shallow(_) => :depth
    :furnace_too_lean => :lean_furnace
    :no_time_to_enrich(_) => :lean_surface
    :furnace_too_rich => :rich_furnace
    :no_time_to_diffuse(_) => :rich_runs
    :between_steps => :whole_steps
  }
}

// Checks each job's schedule, or else its blame, against the model. Returns the answers.
fn compare_with_model(jobs: [Job]) -> List<Answer> {
  jobs.map(job => {
    answer = model.answer(job)
    match answer {
      :schedule(schedule) => expect shortest(job) == schedule
      :refusal(blames) => expect obstacles_to(job).map(obstacle => blame_of(obstacle)) == blames
    }

    answer
  })
}

// Each kind of answer that a job without lag can get is here at least ten times.
fn check_variety_without_lag(answers: [Answer]) {
  expect answers.count(answer => answer is :schedule(times) and times.diffuse == 0) >= 10
  expect answers.count(answer => answer is :schedule(times) and times.diffuse > 0) >= 10
  expect answers.count(answer => answer is :refusal([:depth, ..])) >= 10
  expect answers.count(answer => answer is :refusal([:lean_furnace | :rich_furnace])) >= 10
  expect answers.count(answer => answer is :refusal([:rich_runs])) >= 10
}

// A lagging job can get any blame, and each is here at least ten times.
fn check_variety_with_lag(answers: [Answer]) {
  for due in Blame.all {
    expect answers.count(answer => answer is :refusal(blames) and blames.has(due)) >= 10
  }
}

test "any shop's job gets the model's schedule, or its blame" (seed: u64) {
  _ = compare_with_model(model.shop_jobs(seed))
}

test "shops' jobs that have each kind of answer get the model's" {
  set_time_limit(120s)
  var answers = List<Answer>()
  for seed in 0..150 { answers += compare_with_model(model.shop_jobs(u64(seed))) }
  check_variety_without_lag(answers)
}

test "any lagging job gets the model's schedule, or its blame" (seed: u64) {
  set_time_limit(120s)
  _ = compare_with_model(model.lagging_jobs(seed, each(40, 1800)))
}

test "any small job gets the model's answer, whatever its transfer coefficient" (small: SmallJob) {
  transfer = each(5e-324, 2e-5, 1.3e-4, 2e-3, 1.7e308)
  _ = compare_with_model([Job { ..small.job(), transfer }])
}

test "lagging jobs that have each kind of answer get the model's" {
  set_time_limit(120s)
  var answers = List<Answer>()
  for seed in 0..700 {
    answers += compare_with_model(model.lagging_jobs(u64(seed), 120))
  }

  expect answers.count(answer => answer is :schedule(_)) >= 100
  check_variety_with_lag(answers)
}

test "jobs in steps that have each kind of answer get the model's" {
  set_time_limit(120s)
  var jobs = List<Job>()
  for seed in 0..700 { jobs += model.stepped_jobs(u64(seed), 600) }
  check_variety_without_lag(compare_with_model(jobs.filter(job => not job.lags())))
  check_variety_with_lag(compare_with_model(jobs.filter(job => job.lags())))
}

test "the shortest schedule in steps isn't the one to the minute, rounded up" {
  // Rounding 150 and 8 up would take 20 minutes longer.
  expect shortest(Job { ..gears, step: 20m }) == Schedule { boost: 140, diffuse: 20 }

  // Rounding 33 and 0 up would leave the surface too rich.
  thin = Job { ..lagging_gears, case_depth: 0.2, step: 2h }
  expect model.is_too_rich(thin, Schedule { boost: 120, diffuse: 0 })
  expect model.shortest(thin) == shortest(thin)
}

test "a furnace that's too rich is blamed only if stopping in time would have been enough" {
  job = Job { ..lagging_gears, min_potential: 1.0 }
  expect obstacles_to(job) == [:furnace_too_rich]
  expect obstacles_to(Job { ..job, max_time: 1h }) is [:too_shallow(_)]
  expect obstacles_to(Job { ..job, case_depth: 0.2 }) == []
}

// A call of the built program's erfc takes about a microsecond.
test "a run of up to 100 hours takes under half a million calls of erfc, however tight the range" {
  job = Job {
    ..gears,
    case_depth: each(0.2, 0.8, 4),
    tolerance: each(0, 0.001, 0.05),
    min_potential: each(0.6, 0.9),
    max_time: 100h,
    transfer: each(2e-5, 1.3e-4, 1e-3),
  }

  var counter = FakeLibm.counting()
  with Libm = edit counter { _ = obstacles_to(job) }
  expect counter.calls_made < 500_000
}

test "a huge transfer coefficient gives the schedule of a surface that doesn't lag" {
  job = Job { ..gears, case_depth: each(0.01, 0.4, 0.8), tolerance: each(0, 0.05) }
  expect shortest(Job { ..job, transfer: each(1e6, 1e150, 1.7e308) }) == shortest(job)
}

// Whether the schedule gave up some boost for a nearer surface.
fn check_nearest(job: Job) -> Bool {
  chosen = shortest(job) catch Blocked(_) { return false }
  working = model.splits(job, chosen.total()).filter(times => model.works(job, times))
  expect working.has(chosen)
  for other in working {
    expect (model.miss(job, chosen), -chosen.boost) <= (model.miss(job, other), -other.boost)
  }

  chosen != working[0]
}

// A wide range lets many schedules work, and slight lag leaves many of them equally near.
test "no schedule that's as short, and works, leaves the surface nearer" {
  set_time_limit(120s)
  var moved = 0
  for seed in 0..100 {
    for drawn in model.stepped_jobs(u64(seed), 600) + model.lagging_jobs(u64(seed), 600) {
      wide = Job { ..drawn, tolerance: 1 }
      for job in [drawn, wide, Job { ..wide, transfer: 20.0 }, Job { ..wide, transfer: none }] {
        if check_nearest(job) { moved += 1 }
      }
    }
  }

  expect moved >= 400
}

test "a surface that's as far above as another is below wins, but not by a millionth more" {
  // Diffusing for 15 minutes gives 0.791641%, and for 10 gives 0.808359%, and then 0.808360%.
  (transfer, diffuse) = each((1.328042e-4, 10), (1.328049e-4, 15))
  expect shortest(Job { ..gears, step: 5m, transfer }) == Schedule { boost: 230 - diffuse, diffuse }
}
