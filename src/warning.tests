// When the command prints each warning.
import ./job { Margin, Millimeters }
import ./main { check_printout, refusal_of, run_gears, run_job }
import ./model
import ./printout

fn warnings_in(text: Str) -> List<Text> {
  text.lines().filter(line => line.starts_with("Warning")).map(line => Text(line))
}

type RunMinutes = Int where 1 <= it <= 6000

// Tries wanted depths on each side of the one at which a run of `minutes` is much too deep.
fn check_deep_edge(minutes: RunMinutes, margin: Margin) {
  // This furnace can do only one run, so the case doesn't depend on what's wanted.
  one_run = Job { ..model.gears, max_potential: 0.8, max_time: minutes * 1m, step: minutes * 1m }
  depth = model.case_depth(one_run, profile.Schedule { boost: minutes, diffuse: 0 })
  edge = (1000.0 * depth / 1.25 / (1.0 + F64(margin) / 100.0)).to_int() else panic("it's small")

  var counts = List<Int>()
  for microns in edge - 2..=edge + 1 {
    job = Job { ..one_run, case_depth: Millimeters.units(microns), margin }
    run = run_job(job)
    expect run.exit_code == 0
      and warnings_in(run.printed) == printout.schedule_warnings(run.printed, job)
    counts.push(warnings_in(run.printed).size)
  }

  expect counts.first() == 1 and counts.last() == 0
}

// Expects just the warnings that are due, and returns the exit code.
fn check_warnings(job: Job) -> u8 {
  run = run_job(job)
  if run.exit_code == 0 {
    expect warnings_in(run.printed) == printout.schedule_warnings(run.printed, job)
  } else {
    expect run.exit_code == 1
      and warnings_in(run.printed) == printout.refusal_warnings(run.printed, job)
  }

  run.exit_code
}

// The ends of a range, the floats just outside it, and `usual` in units from tiny to huge.
fn figures_around(low: F64, usual: F64, high: F64) -> List<F64> {
  List.filled_by(15, i => usual * 10.0.powi(i - 7))
    + [low.nextafter(0.0), low, high, high.nextafter(1.0)]
}

test "a deep case's warning is judged on the depth as it's shown" {
  // The first is 1.0009 mm before it's rounded down.
  (diffusion, shown, warns) = each(("1.239e-5", "1.000", false), ("1.24e-5", "1.001", true))
  run = run_gears("--margin 0 --step 12h --diffusion {diffusion}")
  expect run.exit_code == 0
    and run.printed.contains("  Case depth      {shown} mm (wanted: 0.800 mm")
  expect run.printed.contains("Warning: this case is much deeper") == warns
}

test "a refusal warns of figures in the wrong unit" {
  run = run_gears("--diffusion 2.5e-11 --transfer 1.3e-7")
  expect run.exit_code == 1
  expect run.printed
    == "No schedule that was tried meets both targets.\n"
      + "\nThe obstacle is the case depth (0.800 mm to 0.40% carbon, plus a 5% margin).\n"
      + "Boosting at 1.10% for all of the 12 h 00 min reaches only 0.001 mm.\n"
      + "\nWarning: --diffusion is usually from 1e-6 to 3e-4 mm²/s. Check its unit.\n"
      + "Warning: --transfer is usually from 5e-5 to 3e-3 mm/s. Check its unit.\n"
}

test "a refusal says so if the job can be done to the minute" {
  (changes, expected) = each(
    (
      "--case-depth 0.5 --tolerance 0.02 --min-potential 0.9 --transfer 3e-4",
      "\nThe obstacle is the surface carbon (0.80%, give or take 0.02%).\n"
        + "The furnace can't go below 0.90%.\n"
        + "\nWarning: the step is in the way. With --step 1m, a run of 1 h 36 min works.\n",
    ),
    (
      "--max-time 3h50m --transfer 1.3e-4",  // It needs the minutes after the last whole step.
      "\nThe obstacle is the case depth (0.800 mm to 0.40% carbon, plus a 5% margin).\n"
        + "Boosting at 1.10% for all of the 3 h 45 min reaches only 0.835 mm.\n"
        + "\nWarning: the step is in the way. With --step 1m, a run of 3 h 48 min works.\n",
    ),
  )

  run = run_gears("{changes} --step 15m")
  expect run.exit_code == 1
    and run.printed == "No schedule that was tried meets both targets.\n{expected}"
}

test "a refusal for lack of time warns of a furnace that's too rich" {
  run = run_gears("--transfer 1.3e-4 --min-potential 1 --max-time 2h")
  expect run.exit_code == 1
  expect run.printed
    == "No schedule that was tried meets both targets.\n"
      + "\nThe obstacle is the case depth (0.800 mm to 0.40% carbon, plus a 5% margin).\n"
      + "Boosting at 1.10% for all of the 2 h 00 min reaches only 0.572 mm.\n"
      + "\nWarning: the furnace can't go below 1.00%, so a longer run may be too rich.\n"
}

test "a deep case's warning begins at the right micron, for any margin" {
  check_deep_edge(each(1, 45, 600, 6000), each(0..=100))
}

test "a deep case's warning begins at the right micron, after any run" (
  minutes: RunMinutes,
  margin: Margin,
) {
  check_deep_edge(minutes, margin)
}

test "a figure is warned of just when it's outside its range, in a schedule or a refusal" {
  set_time_limit(120s)
  (base, expected_code) = each(
    (Job { ..model.gears, case_depth: 0.001, case_carbon: 0.201, tolerance: 1 }, 0),
    (Job { ..model.gears, max_potential: 0.7 }, 1),
  )

  for diffusion in figures_around(1e-6, 2.5e-5, 3e-4) {
    job = Job { ..base, diffusion, max_time: 300_000_000h }
    expect check_warnings(job) == expected_code
    for transfer in figures_around(5e-5, 1.3e-4, 3e-3) {
      _ = check_warnings(Job { ..job, transfer })
    }
  }
}

test "a refusal's word on the step is borne out by running the job with --step 1m" {
  set_time_limit(120s)
  var in_the_way = 0, blameless = 0
  for seed in 0..150 {
    for job in model.stepped_jobs(u64(seed), 600) {
      refusal = refusal_of(job) else continue
      retried = run_job(Job { ..job, step: 1m })
      if retried.exit_code == 0 {
        total = retried.printed.lines()[3].trim_prefix("  Total    ")
        expect refusal.contains("With --step 1m, a run of {total} works.")
        in_the_way += 1
      } else {
        expect not refusal.contains("the step is in the way")
        blameless += 1
      }
    }
  }

  expect in_the_way >= 30 and blameless >= 30
}

test "any refusal speaks of the lowest potential once, just when it's above the range" (seed: u64) {
  set_time_limit(120s)
  for drawn in model.lagging_jobs(seed, 40) + model.stepped_jobs(seed, 40) {
    top = drawn.surface + drawn.tolerance
    for min_potential in [top, top + 0.001, top + 0.2] {
      job = Job { ..drawn, min_potential, max_potential: max(min_potential, drawn.max_potential) }
      if refusal_of(job) is some(text) {
        expect text.count("furnace can't go below") == if min_potential == top { 0 } else { 1 }
      }
    }
  }
}

test "a refusal can have all four of its warnings" {
  job = Job {
    ..model.gears,
    case_depth: 15,
    min_potential: 0.95,
    max_time: 110m,
    step: 1h,
    diffusion: 2.5e-2,
    transfer: 4e-3,
  }

  expect warnings_in(run_job(job).printed).size == 4
  check_printout(job)
}
