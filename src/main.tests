import system { FakeEnv, FakeLog, FakeStdout }
import ./erfc { Libm }
import ./fake_libm { FakeLibm }
import ./job { Margin, Millimeters }
import ./model { Blame, SmallJob }
import ./printout
import ./search
import ./steel { Steel }

with Env = FakeEnv.new(), Log = FakeLog.new(), Stdout, Console = FakeStdout.new()

const gears = "--steel 0.2 --case-depth 0.8 --surface 0.8 --min-potential 0.6 --max-potential 1.1"
  + " --max-time 12h --diffusion 2.5e-5"

// The gears' command line, where `changes` override its options.
fn gears_with(changes: Str) -> List<Text> { "{gears} {changes}".words().map(word => Text(word)) }

fn command_line(job: Job) -> List<Text> {
  line = "--steel {job.steel} --case-depth {job.case_depth} --case-carbon {job.case_carbon}"
    + " --surface {job.surface} --tolerance {job.tolerance} --margin {job.margin}"
    + " --min-potential {job.min_potential} --max-potential {job.max_potential}"
    + " --max-time {job.max_time.seconds()}s --diffusion {job.diffusion}"
    + (if job.step == 1m { "" } else { " --step {job.step.seconds()}s" })
    + if job.transfer is some(transfer) { " --transfer {transfer}" } else { "" }
  line.words().map(word => Text(word))
}

// How a run of the command ended, and what it wrote to standard output and standard error.
pub data Run { exit_code: u8, printed: Text, errors: List<Text> }

pub fn run_command(take arguments: List<Text>) -> Run {
  var stdout = FakeStdout.new(), log = FakeLog.new(), env = FakeEnv.new()
  env.arguments = arguments
  exit_code = with Env = take env, Log = edit log, Stdout, Console = edit stdout { main() }
  Run { exit_code, printed: stdout.out.utf8() else panic("the output is text"), errors: log.lines }
}

pub fn run_gears(changes: Str) -> Run { run_command(gears_with(changes)) }
pub fn run_job(job: Job) -> Run { run_command(command_line(job)) }

// What's printed for the job, if it's refused.
pub fn refusal_of(job: Job) -> Text? {
  run = run_job(job)
  if run.exit_code == 1 { run.printed } else { none }
}

const saved_printouts = embed "../test/printouts/"

test "each sample job gets exactly its saved printout" {
  (name, changes) = each(
    ("gears", each("", "--steel 8620", "--steel 8620 --step 1m")),
    ("own-case-carbon", "--steel 16MnCr5 --case-depth 0.6 --case-carbon 0.35 --margin 10"),
    ("no-boost", "--steel 8620 --case-depth 0.05"),
    ("rich-diffuse", "--steel 0.165 --min-potential 0.83 --case-depth 1.2"),

    // With lag, a thin case runs on until its surface is rich enough, and a furnace that's too rich
    // stops in time.
    ("lagging-gears", "--steel 8620 --transfer 1.3e-4"),
    ("lagging-thin-case", "--steel 8620 --transfer 1.3e-4 --case-depth 0.2"),
    (
      "lagging-rich-furnace",
      "--steel 8620 --transfer 1.3e-4 --case-depth 0.5 --min-potential 0.95",
    ),
    (
      "lagging-deep-case",
      "--steel 8620 --transfer 4e-4 --case-depth 3 --max-potential 1.2 --max-time 60h",
    ),

    // In steps, the figures are for the times that can be set. The low boost has time to diffuse.
    ("stepped-gears", each("--steel 8620 --step 5m", "--steel 8620 --step 300s")),
    ("stepped-lagging-gears", "--steel 8620 --step 5m --transfer 1.3e-4"),
    ("stepped-thin-case", "--steel 8620 --step 15m --transfer 1.3e-4 --case-depth 0.2"),
    ("stepped-low-boost", "--steel 8620 --step 15m --max-potential 0.85"),

    // These keep their schedules, and get a warning.
    ("too-deep", "--case-depth 0.2 --tolerance 0.01 --transfer 1.3e-4 --step 15m"),
    ("diffusion-per-minute", "--diffusion 1.5e-3"),
    ("transfer-in-cm", "--transfer 1.3e-5 --max-time 100h"),
  )

  saved = saved_printouts.first_where(file => file.0 == "{name}.out") else panic("it's saved")
  run = run_gears(changes)
  expect run.exit_code == 0 and run.printed.bytes == saved.1 and run.errors.is_empty()
}

test "a refusal is for the longest run that's whole steps" {
  run = run_gears("--steel 8620 --max-time {each("2h", "2h14m59s")} --step 15m")
  expect run.exit_code == 1
  expect run.printed
    == "No schedule that was tried meets both targets.\n"
      + "\nThe obstacle is the case depth (0.800 mm to 0.40% carbon, plus a 5% margin).\n"
      + "Boosting at 1.10% for all of the 2 h 00 min reaches only 0.732 mm.\n"
}

test "a stage that isn't needed is shown as none" {
  run = run_gears("--max-potential 0.8")
  expect run.exit_code == 0 and run.printed.contains("  Diffuse  none\n")
}

test "a row that has exactly the case carbon is marked as case" {
  run = run_gears("--case-depth 1 --margin 0 --max-potential 0.8 --diffusion 2.4733451e-5")

  expect run.exit_code == 0
    and run.printed.contains("     1.000       0.400  ####################\n")
}

test "a case that only just reaches the wanted depth isn't shown as less" {
  run = run_gears(
    "--case-depth 1.001 --margin 0 --max-potential 0.8 --diffusion 2.4782857609573083e-5"
  )

  expect run.exit_code == 0 and run.printed.contains("  Case depth      1.001 mm (wanted: 1.001 mm")
}

test "each obstacle is named and explained" {
  depth = "\nThe obstacle is the case depth (0.800 mm to 0.40% carbon, plus a 5% margin).\n"
  surface = "\nThe obstacle is the surface carbon (0.80%, give or take 0.05%).\n"
  (changes, expected) = each(
    (
      "--max-time 1h",
      "{depth}Boosting at 1.10% for all of the 1 h 00 min reaches only 0.517 mm.\n",
    ),
    ("--max-potential 0.7", "{surface}The furnace can't go above 0.70%.\n"),
    ("--min-potential 0.9", "{surface}The furnace can't go below 0.90%.\n"),
    (
      "--max-time 1h --min-potential 0.9",
      "{depth}Boosting at 1.10% for all of the 1 h 00 min reaches only 0.517 mm.\n"
        + "{surface}The furnace can't go below 0.90%.\n",
    ),
    (
      "--max-time 1h --max-potential 0.7",
      "{depth}Boosting at 0.70% for all of the 1 h 00 min reaches only 0.357 mm.\n"
        + "{surface}The furnace can't go above 0.70%.\n",
    ),
    (
      "--max-time 123m --max-potential 1.4",  // It's refused only for want of the margin.
      "{surface}Boosting at 1.40% and diffusing at 0.80%, every run of up to 2 h 03 min\n"
        + "that's deep enough leaves more than 0.85% at or under the surface.\n"
        + "With enough diffusing to lower that, 2 h 03 min reaches only 0.839 mm,\n"
        + "short of the case depth (0.800 mm to 0.40% carbon, plus a 5% margin).\n",
    ),
  )

  run = run_gears(changes)
  expect run.exit_code == 1
    and run.printed == "No schedule that was tried meets both targets.\n{expected}"
}

test "so is each obstacle to a lagging surface" {
  depth = "\nThe obstacle is the case depth (0.800 mm to 0.40% carbon, plus a 5% margin).\n"
  surface = "\nThe obstacle is the surface carbon (0.80%, give or take 0.05%).\n"
  (changes, expected) = each(
    ("--case-depth 0.2 --max-potential 0.7", "{surface}The furnace can't go above 0.70%.\n"),
    (
      "--max-time 20m",
      "{depth}Boosting at 1.10% for all of the 0 h 20 min reaches only 0.168 mm.\n"
        + "{surface}Boosting at 1.10% for all of the 0 h 20 min brings the surface to only 0.689%.\n",
    ),
    ("--min-potential 1.0", "{surface}The furnace can't go below 1.00%.\n"),
    (
      "--case-depth 1.5 --surface 0.7 --max-potential 1.4 --max-time 8h55m",
      "\nThe obstacle is the surface carbon (0.70%, give or take 0.05%).\n"
        + "Boosting at 1.40% and diffusing at 0.70%, every run of up to 8 h 55 min\n"
        + "that's deep enough leaves more than 0.75% at or under the surface.\n"
        + "With enough diffusing to lower that, 8 h 55 min reaches only 1.570 mm,\n"
        + "short of the case depth (1.500 mm to 0.40% carbon, plus a 5% margin).\n",
    ),
    (
      "--max-time 4h --tolerance 0",
      "\nThe obstacle is the surface carbon (0.80%, give or take 0.00%).\n"
        + "Boosting at 1.10% and diffusing at 0.80%, no run of up to 4 h 00 min\n"
        + "that's deep enough ends on a whole minute within so small a tolerance.\n",
    ),
  )

  run = run_gears("--steel 8620 --transfer 1.3e-4 {changes}")
  expect run.exit_code == 1
    and run.printed == "No schedule that was tried meets both targets.\n{expected}"
}

test "a refusal doesn't rule out runs at a potential that it never tried" {
  job = "--case-depth 2 --case-carbon 0.5 --min-potential 0.4 --max-time 27h30m"
  run = run_gears("{job} --surface 0.6 --tolerance 0.05")
  expect run.exit_code == 1
  expect run.printed.starts_with("No schedule that was tried")
  expect run.printed.contains("diffusing at 0.60%")

  // Diffusing at 0.55% fits the same furnace, and leaves the surface from 0.55% to 0.65%.
  leaner = run_gears("{job} --surface 0.55 --tolerance 0.1")
  expect leaner.exit_code == 0 and leaner.printed.contains("  Surface carbon  0.550%")
  expect leaner.printed.contains("  Richest point   0.650%")
}

test "nor does it rule out runs between the steps" {
  (job, step, expected) = each(
    (
      "--max-time 2h10m --max-potential 1.4",
      "1h5m",
      "\nThe obstacle is the surface carbon (0.80%, give or take 0.05%).\n"
        + "Boosting at 1.40% and diffusing at 0.80%, in steps of 1 h 05 min,"
        + " every run of up to 2 h 10 min\n"
        + "that's deep enough leaves more than 0.85% at or under the surface.\n"
        + "With enough diffusing to lower that, 2 h 10 min reaches only 0.796 mm,\n"
        + "short of the case depth (0.800 mm to 0.40% carbon, plus a 5% margin).\n"
        + "\nWarning: the step is in the way. With --step 1m, a run of 2 h 04 min works.\n",
    ),
    (
      "--transfer 1.3e-4 --case-depth 0.2 --max-time 1h10m --tolerance 0.01",
      "20m",
      "\nThe obstacle is the surface carbon (0.80%, give or take 0.01%).\n"
        + "Boosting at 1.10% and diffusing at 0.80%, in steps of 0 h 20 min,"
        + " no run of up to 1 h 00 min\n"
        + "that's deep enough ends on a whole step within so small a tolerance.\n"
        + "\nWarning: the step is in the way. With --step 1m, a run of 0 h 47 min works.\n",
    ),
  )

  run = run_gears("{job} --step {step}")
  expect run.exit_code == 1
    and run.printed == "No schedule that was tried meets both targets.\n{expected}"

  // To the minute, the same job can be done.
  expect run_gears(job).exit_code == 0
}

test "a deep case's warning is judged on the depth as it's shown" {
  // The first is 1.0009 mm before it's rounded down.
  (diffusion, shown, warns) = each(("1.239e-5", "1.000", false), ("1.24e-5", "1.001", true))
  run = run_gears("--margin 0 --step 12h --diffusion {diffusion}")
  expect run.exit_code == 0
    and run.printed.contains("  Case depth      {shown} mm (wanted: 0.800 mm")
  expect run.printed.contains("Warning: this case is much deeper") == warns
}

test "a refusal warns of figures in the wrong unit" {
  run = run_gears("--diffusion 2.5e-11 --transfer 1.3e-7")
  expect run.exit_code == 1
  expect run.printed
    == "No schedule that was tried meets both targets.\n"
      + "\nThe obstacle is the case depth (0.800 mm to 0.40% carbon, plus a 5% margin).\n"
      + "Boosting at 1.10% for all of the 12 h 00 min reaches only 0.001 mm.\n"
      + "\nWarning: --diffusion is usually from 1e-6 to 3e-4 mm²/s. Check its unit.\n"
      + "Warning: --transfer is usually from 5e-5 to 3e-3 mm/s. Check its unit.\n"
}

test "a refusal says so if the job can be done to the minute" {
  (changes, expected) = each(
    (
      "--case-depth 0.5 --tolerance 0.02 --min-potential 0.9 --transfer 3e-4",
      "\nThe obstacle is the surface carbon (0.80%, give or take 0.02%).\n"
        + "The furnace can't go below 0.90%.\n"
        + "\nWarning: the step is in the way. With --step 1m, a run of 1 h 36 min works.\n",
    ),
    (
      "--max-time 3h50m --transfer 1.3e-4",  // It needs the minutes after the last whole step.
      "\nThe obstacle is the case depth (0.800 mm to 0.40% carbon, plus a 5% margin).\n"
        + "Boosting at 1.10% for all of the 3 h 45 min reaches only 0.835 mm.\n"
        + "\nWarning: the step is in the way. With --step 1m, a run of 3 h 48 min works.\n",
    ),
  )

  run = run_gears("{changes} --step 15m")
  expect run.exit_code == 1
    and run.printed == "No schedule that was tried meets both targets.\n{expected}"
}

test "a refusal for lack of time warns of a furnace that's too rich" {
  run = run_gears("--transfer 1.3e-4 --min-potential 1 --max-time 2h")
  expect run.exit_code == 1
  expect run.printed
    == "No schedule that was tried meets both targets.\n"
      + "\nThe obstacle is the case depth (0.800 mm to 0.40% carbon, plus a 5% margin).\n"
      + "Boosting at 1.10% for all of the 2 h 00 min reaches only 0.572 mm.\n"
      + "\nWarning: the furnace can't go below 1.00%, so a longer run may be too rich.\n"
}

// Checks all that's printed for the job against the model.
fn check_printout(job: Job) {
  run = run_job(job)
  match model.answer(job) {
    :schedule(schedule) => {
      expect run.exit_code == 0
      printout.check_recommendation(run.printed, job, schedule)
    }
    :refusal(blames) => {
      expect run.exit_code == 1
      printout.check_refusal(run.printed, job, blames)
    }
  }
}

test "every figure that's printed for a small job is right" (small: SmallJob) {
  check_printout(small.job())
}

test "so is every figure for a shop's job" (seed: u64) {
  for job in model.shop_jobs(seed) { check_printout(job) }
}

test "and when the richest point is a hair past half a micron" {
  // It's at 0.23650007 mm, so the model has to find it finely to agree with 0.237.
  for job in model.shop_jobs(4768) { check_printout(job) }
}

test "and for jobs that differ from the gears in what's printed" {
  job = each(
    Job { ..model.gears, min_potential: 0.85 },  // It can't diffuse at the wanted surface.
    Job { ..model.gears, max_potential: 0.75 },  // Nor can it boost up to that.
    Job { ..model.gears, case_depth: 0.01 },     // It needs no boost.
    Job { ..model.gears, max_time: 1h },
    Job { ..model.gears, max_time: 1h, min_potential: 0.9 },
    Job { ..model.gears, min_potential: 0.1, max_potential: 0.3 },
  )

  check_printout(Job { ..job, steel: Steel { carbon: 0.165 }, case_carbon: each(0.35, 0.5) })
}

test "and at the ends of what the options allow" {
  check_printout(
    each(
      Job { ..model.gears, margin: each(0, 100) },
      Job { ..model.gears, case_carbon: 0.201, case_depth: 3 },
      Job { ..model.gears, steel: Steel { carbon: 0 }, case_carbon: 0.001, min_potential: 0 },
      Job { ..model.gears, surface: 2.11, max_potential: 2.11, tolerance: each(0, 2.11) },
      Job { ..model.gears, case_depth: 0.001, max_time: 1m, diffusion: 1e-8 },
    )
  )
}

test "and when there's no time to diffuse" {
  job = Job { ..model.gears, case_carbon: each(0.35, 0.45), surface: 0.5, min_potential: 0.4 }
  hurried = Job { ..job, max_time: (search.shortest(job).total() - 1) * 1m }
  expect model.can_be_deep(hurried) and model.can_meet_surface(hurried)
  check_printout(hurried)
}

test "every figure that's printed for a lagging job is right" (seed: u64) {
  set_time_limit(120s)
  for job in model.lagging_jobs(seed, each(40, 1800)) { check_printout(job) }
}

test "and no schedule at all belies its refusal" (seed: u64) {
  for job in model.lagging_jobs(seed, 40) {
    if refusal_of(job) is some(text) {
      printout.check_shortfall(text)
      printout.check_every_schedule(text, job)
    }
  }
}

test "and both hold for each obstacle to a lagging surface" {
  hour = Job { ..model.lagging_gears, max_time: 1h, case_depth: 0.2 }
  (job, blame) = each<(Job, Blame)>(
    (Job { ..hour, case_depth: 0.8 }, :depth),
    (Job { ..hour, max_potential: 0.7, case_depth: 0.1 }, :lean_furnace),
    (Job { ..hour, max_potential: 0.75, case_depth: 0.1 }, :lean_surface),
    (Job { ..hour, surface: 0.5, min_potential: 1.0 }, :rich_furnace),
    (Job { ..hour, surface: 0.5, min_potential: 0.4, case_depth: 0.35 }, :rich_runs),
    (Job { ..hour, tolerance: 0 }, :whole_steps),
  )

  expect model.blame_for(job) == [blame]
  check_printout(job)
  printout.check_every_schedule(run_job(job).printed, job)
}

test "every figure that's printed for a job in steps is right" (seed: u64) {
  for job in model.stepped_jobs(seed, each(40, 1800)) { check_printout(job) }
}

test "and no schedule belies its refusal, in steps or between them" (seed: u64) {
  set_time_limit(120s)
  for job in model.stepped_jobs(seed, 40) {
    if refusal_of(job) is some(text) {
      printout.check_shortfall(text)
      printout.check_every_schedule(text, job)
      printout.check_steps_ruled_out(text, job)
    }
  }
}

test "any refusal shows what its depth falls short of" (small: SmallJob, seed: u64) {
  for job in model.shop_jobs(seed) + [small.job()] {
    if refusal_of(job) is some(text) { printout.check_shortfall(text) }
  }
}

test "no run that a refusal rules out would have worked" (seed: u64) {
  for job in model.shop_jobs(seed) {
    if refusal_of(job) is some(text) { printout.check_runs_ruled_out(text, job) }
  }
}

fn warnings_in(text: Str) -> List<Text> {
  text.lines().filter(line => line.starts_with("Warning")).map(line => Text(line))
}

type RunMinutes = Int where 1 <= it <= 6000

// Tries wanted depths on each side of the one at which a run of `minutes` is much too deep.
fn check_deep_edge(minutes: RunMinutes, margin: Margin) {
  // This furnace can do only one run, so the case doesn't depend on what's wanted.
  one_run = Job { ..model.gears, max_potential: 0.8, max_time: minutes * 1m, step: minutes * 1m }
  depth = model.case_depth(one_run, profile.Schedule { boost: minutes, diffuse: 0 })
  edge = (1000.0 * depth / 1.25 / (1.0 + F64(margin) / 100.0)).to_int() else panic("it's small")

  var counts = List<Int>()
  for microns in edge - 2..=edge + 1 {
    job = Job { ..one_run, case_depth: Millimeters.units(microns), margin }
    run = run_job(job)
    expect run.exit_code == 0
      and warnings_in(run.printed) == printout.schedule_warnings(run.printed, job)
    counts.push(warnings_in(run.printed).size)
  }

  expect counts.first() == 1 and counts.last() == 0
}

test "a deep case's warning begins at the right micron, for any margin" {
  check_deep_edge(each(1, 45, 600, 6000), each(0..=100))
}

test "and after any run" (minutes: RunMinutes, margin: Margin) { check_deep_edge(minutes, margin) }

// Expects just the warnings that are due, and returns the exit code.
fn check_warnings(job: Job) -> u8 {
  run = run_job(job)
  if run.exit_code == 0 {
    expect warnings_in(run.printed) == printout.schedule_warnings(run.printed, job)
  } else {
    expect run.exit_code == 1
      and warnings_in(run.printed) == printout.refusal_warnings(run.printed, job)
  }

  run.exit_code
}

// The ends of a range, the floats just outside it, and `usual` in units from tiny to huge.
fn figures_around(low: F64, usual: F64, high: F64) -> List<F64> {
  List.filled_by(15, i => usual * 10.0.powi(i - 7))
    + [low.nextafter(0.0), low, high, high.nextafter(1.0)]
}

test "a figure is warned of just when it's outside its range, in a schedule or a refusal" {
  set_time_limit(120s)
  (base, expected_code) = each(
    (Job { ..model.gears, case_depth: 0.001, case_carbon: 0.201, tolerance: 1 }, 0),
    (Job { ..model.gears, max_potential: 0.7 }, 1),
  )

  for diffusion in figures_around(1e-6, 2.5e-5, 3e-4) {
    job = Job { ..base, diffusion, max_time: 300_000_000h }
    expect check_warnings(job) == expected_code
    for transfer in figures_around(5e-5, 1.3e-4, 3e-3) {
      _ = check_warnings(Job { ..job, transfer })
    }
  }
}

test "a refusal's word on the step is borne out by running the job with --step 1m" {
  set_time_limit(120s)
  var in_the_way = 0, blameless = 0
  for seed in 0..150 {
    for job in model.stepped_jobs(u64(seed), 600) {
      refusal = refusal_of(job) else continue
      retried = run_job(Job { ..job, step: 1m })
      if retried.exit_code == 0 {
        total = retried.printed.lines()[3].trim_prefix("  Total    ")
        expect refusal.contains("With --step 1m, a run of {total} works.")
        in_the_way += 1
      } else {
        expect not refusal.contains("the step is in the way")
        blameless += 1
      }
    }
  }

  expect in_the_way >= 30 and blameless >= 30
}

test "any refusal speaks of the lowest potential once, just when it's above the range" (seed: u64) {
  set_time_limit(120s)
  for drawn in model.lagging_jobs(seed, 40) + model.stepped_jobs(seed, 40) {
    top = drawn.surface + drawn.tolerance
    for min_potential in [top, top + 0.001, top + 0.2] {
      job = Job { ..drawn, min_potential, max_potential: max(min_potential, drawn.max_potential) }
      if refusal_of(job) is some(text) {
        expect text.count("furnace can't go below") == if min_potential == top { 0 } else { 1 }
      }
    }
  }
}

test "a refusal can have all four of its warnings" {
  job = Job {
    ..model.gears,
    case_depth: 15,
    min_potential: 0.95,
    max_time: 110m,
    step: 1h,
    diffusion: 2.5e-2,
    transfer: 4e-3,
  }

  expect warnings_in(run_job(job).printed).size == 4
  check_printout(job)
}

test "a job that makes no sense is refused, and the option is named" {
  (option, value) = each(
    ("--surface", "80"),
    ("--surface", "0.4"),
    ("--steel", "-0.1"),
    ("--steel", "0.4"),
    ("--steel", "4140"),
    ("--case-carbon", "0.200001"),
    ("--case-depth", "0"),
    ("--tolerance", "-0.01"),
    ("--min-potential", "1.2"),
    ("--max-potential", "2.12"),
    ("--max-time", "59s"),
    ("--step", "90s"),
    ("--step", "1m1ms"),
    ("--step", "30s"),
    ("--step", "0m"),
    ("--step", "-5m"),
    ("--step", "5"),
    ("--step", "soon"),
    ("--step", "12h1m"),
    ("--step", "13h"),
    ("--diffusion", "0"),
    ("--diffusion", "nan"),
    ("--diffusion", "1e999"),
    ("--transfer", "0"),
    ("--transfer", "-1.3e-4"),
    ("--transfer", "nan"),
    ("--transfer", "inf"),
    ("--transfer", "1e999"),
    ("--transfer", "fast"),
    ("--margin", "-1"),
    ("--margin", "101"),
    ("--margin", "2.5"),
    ("--case-depth", "0.8004"),
    ("--tolerance", "0.0005"),
  )

  run = run_gears("{option} {value}")
  expect run.exit_code == 2 and run.printed == "" and run.errors is [line] and line.contains(option)
}

test "the help lists just the grades that --steel takes" {
  run = run_command(["--help"])
  expect run.exit_code == 0 and run.errors.is_empty()
  expect run.printed.starts_with("usage: carburize [options]\n")
  expect run.printed.contains("in percent, or {steel.grade_labels().join(", ")} (required)\n")
}

test "the help gives the transfer coefficient's unit and an example" {
  run = run_command(["--help"])
  expect run.exit_code == 0 and run.printed.contains("--transfer B")
  expect run.printed.contains("transfer coefficient in mm/s, such as 1.3e-4")
}

test "the help gives an example of a step" {
  run = run_command(["--help"])
  expect run.exit_code == 0 and run.printed.contains("--step TIME")
  expect run.printed.contains("such as 5m or 1h")
}

test "output that's lost gives exit code 4, whatever it was" {
  Env.arguments = gears_with(each("", "--max-time 1h", "--help"))
  Stdout.write_unbuffered.answer_next(each(:failed(:full), :torn(20), :timed_out))
  expect main() == 4
  expect Log.lines is [line] and line.starts_with("carburize: the output is incomplete")
}

test "an impossible erfc gives no schedule" {
  Env.arguments = gears_with("")
  Libm.erfc.answer_next(2.5)
  expect main() == 3 and Stdout.out == ""
  expect Log.lines is [line] and line.ends_with("returned 2.5, which is impossible")
}

test "carbon below the steel's own gives no schedule" with Libm = FakeLibm.faulty(:erratic) {
  Env.arguments = gears_with("--case-carbon 0.201 --surface 0.202 --min-potential 0 --tolerance 0")
  expect main() == 3 and Stdout.out == ""
  expect Log.lines is [line] and line.ends_with("outside 0.200000% to 1.100000%")
}

test "figures that change between the search and the check give no schedule" {
  var counter = FakeLibm.counting()
  with Libm = edit counter { _ = search.shortest(model.gears) }

  Env.arguments = gears_with("")
  with Libm = FakeLibm.faulty(:slightly_low, after_calls: counter.calls_made) { expect main() == 3 }
  expect Stdout.out == "" and Log.lines is [line] and line.ends_with("contradict each other")
}

test "an erfc that goes wrong while a refused job is tried to the minute gives no answer" {
  var counter = FakeLibm.counting()
  job = Job { ..model.gears, max_time: 160m, step: 1h }
  with Libm = edit counter { expect search.shortest(job) fails Blocked { .. } }

  Env.arguments = command_line(job)
  with Libm = FakeLibm.faulty(:impossible, after_calls: counter.calls_made) { expect main() == 3 }
  expect Stdout.out == "" and Log.lines is [line] and line.ends_with("which is impossible")
}
