import ./erfc { ImpossibleErfc, Libm }
import ./fake_libm { FakeLibm }
import ./job { Depth, Margin, RunTime }
import ./model { SmallJob, gears, lagging_gears }
import ./profile { Diffusion, Level, Percent, Transfer }
import ./search { Blocked }
import ./steel { Steel }

test "the gears' plan meets both targets" {
  plan = recommend(gears)
  expect plan.profile.schedule == Schedule { boost: 150, diffuse: 8 }
  expect plan.surface.carbon == 0.8 and 0.84 < plan.peak.carbon <= 0.85
  expect 0.84 <= plan.case_depth < 0.845
}

test "the check refuses times that are too shallow, too rich or too long" {
  (boost, diffuse) = each((0, 0), (149, 8), (158, 0), (151, 7), (600, 121))
  expect Plan.checked(gears, Schedule { boost, diffuse }) fails Contradiction {}
}

test "the check refuses a surface that's too lean" {
  job = Job { ..gears, max_potential: 0.7 }
  expect Plan.checked(job, Schedule { boost: 700, diffuse: 0 }) fails Contradiction {}
}

test "the check refuses times that are too shallow, too rich or too lean for a lagging surface" {
  (boost, diffuse) = each((150, 8), (223, 4), (225, 3), (20, 400))
  expect Plan.checked(lagging_gears, Schedule { boost, diffuse }) fails Contradiction {}
}

test "the check refuses times that work, but aren't whole steps" {
  (boost, diffuse) = each((150, 8), (152, 10), (151, 9))
  schedule = Schedule { boost, diffuse }
  expect Plan.checked(gears, schedule).profile.schedule == schedule
  expect Plan.checked(Job { ..gears, step: 5m }, schedule) fails Contradiction {}
}

test "the check accepts times that work, though they aren't the shortest" {
  expect Plan.checked(gears, Schedule { boost: 600, diffuse: 120 }).case_depth > 1.5
}

test "the table has round depths, and goes well past the case" {
  expect table_depths(0.001) == [0.0, 0.001, 0.002]
  expect table_depths(0.84) == List.filled_by(18, i => F64(i) / 10.0)
  expect table_depths(1.26) == List.filled_by(14, i => F64(i) / 5.0)
}

test "any plan meets both targets by the model's arithmetic" (small: SmallJob) {
  job = small.job()
  plan = recommend(job) catch Blocked(_) { return }
  schedule = plan.profile.schedule
  expect model.meets_depth(job, schedule) and model.meets_surface(job, schedule)
  for row in plan.rows {
    expect F64(row.carbon).is_near(model.carbon(job, schedule, row.depth), 1e-6)
  }
}

type Thousandths = Int where 0 <= it <= 2110

fn level(count: Thousandths) -> Level { Percent.units(count * 1000) }

test "any job at all gets a plan or an obstacle" (
  targets: [Thousandths; 3],
  potentials: [Thousandths; 2],
  tolerance: Thousandths,
  case_depth: Depth,
  max_time: RunTime,
  diffusion: Diffusion,
  margin: Margin,
  transfer: Transfer,
  step_minutes: Size,
) {
  // The command line refuses a job unless these three rise.
  rising = targets.sorted()
  if not (rising[0] < rising[1] < rising[2]) { return }

  job = Job {
    steel: Steel { carbon: level(rising[0]) },
    case_depth,
    case_carbon: level(rising[1]),
    surface: level(rising[2]),
    tolerance: level(tolerance),
    min_potential: level(min(potentials[0], potentials[1])),
    max_potential: level(max(potentials[0], potentials[1])),
    max_time,
    diffusion,
    margin,
  }

  step = each(1, 1 + step_minutes % (max_time / 1m)) * 1m
  _ = recommend(Job { ..job, step, transfer: each(none, transfer) }) catch Blocked(_) { return }
}

test "the gears get a plan or an obstacle, at any transfer coefficient and length of run" {
  set_time_limit(120s)
  max_time = each(1m, 12h, 300_000_000h)
  for exponent in -1074..=1023 by 3 {
    job = Job { ..gears, max_time, transfer: 1.0.ldexp(exponent) }
    plan = recommend(job) catch Blocked(_) { continue }
    schedule = plan.profile.schedule
    expect model.meets_depth(job, schedule) and model.meets_surface(job, schedule)
  }
}

// These take thousands of years, so they end within a float's error of the case carbon. Their
// profiles are so flat that the same error once put a soft spot inside the case.
test "a lagging case that's flat to the last digit gets a plan" {
  (steel, diffusion, transfer, margin) = each(
    (0, 3.0098228971500995e20, 8.211094909700275, 0),
    (200, 1.5984543033501808e16, 0.06330190897974149, 5),
    (0, 994997036772.5164, 0.0004929770813601375, 0),
  )

  job = Job {
    ..gears,
    steel: Steel { carbon: level(steel) },
    case_carbon: level(steel + 1),
    tolerance: 2.11,
    max_potential: 2.11,
    max_time: 300_000_000h,
    diffusion,
    transfer,
    margin,
  }

  expect recommend(job).case_depth >= 0.8
}

test "there's no plan, whichever call of erfc goes wrong" {
  job = each(gears, lagging_gears)
  var counter = FakeLibm.counting()
  with Libm = edit counter { _ = recommend(job) }
  expect counter.calls_made > 100

  for after_calls in 0..counter.calls_made {
    with Libm = FakeLibm.faulty(:nan_once, after_calls) {
      expect recommend(job) fails ImpossibleErfc { .. }
    }
  }
}

test "the default margin keeps the case depth if the diffusion figure was 10% too high" {
  job = Job { ..gears, case_depth: each(0.3, 0.8, 1.5), surface: each(0.65, 0.8, 1.0) }
  schedule = recommend(job).profile.schedule
  actual = Job { ..job, diffusion: job.diffusion / 1.1, margin: 0 }
  expect model.meets_depth(actual, schedule) and model.meets_surface(actual, schedule)
}
