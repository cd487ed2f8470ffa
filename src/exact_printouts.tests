// What the command prints for sample jobs, word for word.
import ./main { run_gears }

const saved_printouts = embed "../test/printouts/"

test "each sample job gets exactly its saved printout" {
  (name, changes) = each(
    ("gears", each("", "--steel 8620", "--steel 8620 --step 1m")),
    ("own-case-carbon", "--steel 16MnCr5 --case-depth 0.6 --case-carbon 0.35 --margin 10"),
    ("no-boost", "--steel 8620 --case-depth 0.05"),
    ("rich-diffuse", "--steel 0.165 --min-potential 0.83 --case-depth 1.2"),

    // With lag, a thin case runs on until its surface is rich enough, and a furnace that's too rich
    // stops in time.
    ("lagging-gears", "--steel 8620 --transfer 1.3e-4"),
    ("lagging-thin-case", "--steel 8620 --transfer 1.3e-4 --case-depth 0.2"),
    (
      "lagging-rich-furnace",
      "--steel 8620 --transfer 1.3e-4 --case-depth 0.5 --min-potential 0.95",
    ),
    (
      "lagging-deep-case",
      "--steel 8620 --transfer 4e-4 --case-depth 3 --max-potential 1.2 --max-time 60h",
    ),

    // In steps, the figures are for the times that can be set. The low boost has time to diffuse.
    ("stepped-gears", each("--steel 8620 --step 5m", "--steel 8620 --step 300s")),
    ("stepped-lagging-gears", "--steel 8620 --step 5m --transfer 1.3e-4"),
    ("stepped-thin-case", "--steel 8620 --step 15m --transfer 1.3e-4 --case-depth 0.2"),
    ("stepped-low-boost", "--steel 8620 --step 15m --max-potential 0.85"),

    // These keep their schedules, and get a warning.
    ("too-deep", "--case-depth 0.2 --tolerance 0.01 --transfer 1.3e-4 --step 15m"),
    ("diffusion-per-minute", "--diffusion 1.5e-3"),
    ("transfer-in-cm", "--transfer 1.3e-5 --max-time 100h"),
  )

  saved = saved_printouts.first_where(file => file.0 == "{name}.out") else panic("it's saved")
  run = run_gears(changes)
  expect run.exit_code == 0 and run.printed.bytes == saved.1 and run.errors.is_empty()
}

test "a refusal is for the longest run that's whole steps" {
  run = run_gears("--steel 8620 --max-time {each("2h", "2h14m59s")} --step 15m")
  expect run.exit_code == 1
  expect run.printed
    == "No schedule that was tried meets both targets.\n"
      + "\nThe obstacle is the case depth (0.800 mm to 0.40% carbon, plus a 5% margin).\n"
      + "Boosting at 1.10% for all of the 2 h 00 min reaches only 0.732 mm.\n"
}

test "a stage that isn't needed is shown as none" {
  run = run_gears("--max-potential 0.8")
  expect run.exit_code == 0 and run.printed.contains("  Diffuse  none\n")
}

test "a row that has exactly the case carbon is marked as case" {
  run = run_gears("--case-depth 1 --margin 0 --max-potential 0.8 --diffusion 2.4733451e-5")

  expect run.exit_code == 0
    and run.printed.contains("     1.000       0.400  ####################\n")
}

test "a case that only just reaches the wanted depth isn't shown as less" {
  run = run_gears(
    "--case-depth 1.001 --margin 0 --max-potential 0.8 --diffusion 2.4782857609573083e-5"
  )

  expect run.exit_code == 0 and run.printed.contains("  Case depth      1.001 mm (wanted: 1.001 mm")
}

test "each obstacle is named and explained" {
  depth = "\nThe obstacle is the case depth (0.800 mm to 0.40% carbon, plus a 5% margin).\n"
  surface = "\nThe obstacle is the surface carbon (0.80%, give or take 0.05%).\n"
  (changes, expected) = each(
    (
      "--max-time 1h",
      "{depth}Boosting at 1.10% for all of the 1 h 00 min reaches only 0.517 mm.\n",
    ),
    ("--max-potential 0.7", "{surface}The furnace can't go above 0.70%.\n"),
    ("--min-potential 0.9", "{surface}The furnace can't go below 0.90%.\n"),
    (
      "--max-time 1h --min-potential 0.9",
      "{depth}Boosting at 1.10% for all of the 1 h 00 min reaches only 0.517 mm.\n"
        + "{surface}The furnace can't go below 0.90%.\n",
    ),
    (
      "--max-time 1h --max-potential 0.7",
      "{depth}Boosting at 0.70% for all of the 1 h 00 min reaches only 0.357 mm.\n"
        + "{surface}The furnace can't go above 0.70%.\n",
    ),
    (
      "--max-time 123m --max-potential 1.4",  // It's refused only for want of the margin.
      "{surface}Boosting at 1.40% and diffusing at 0.80%, every run of up to 2 h 03 min\n"
        + "that's deep enough leaves more than 0.85% at or under the surface.\n"
        + "With enough diffusing to lower that, 2 h 03 min reaches only 0.839 mm,\n"
        + "short of the case depth (0.800 mm to 0.40% carbon, plus a 5% margin).\n",
    ),
  )

  run = run_gears(changes)
  expect run.exit_code == 1
    and run.printed == "No schedule that was tried meets both targets.\n{expected}"
}

test "each obstacle to a lagging surface is named and explained" {
  depth = "\nThe obstacle is the case depth (0.800 mm to 0.40% carbon, plus a 5% margin).\n"
  surface = "\nThe obstacle is the surface carbon (0.80%, give or take 0.05%).\n"
  (changes, expected) = each(
    ("--case-depth 0.2 --max-potential 0.7", "{surface}The furnace can't go above 0.70%.\n"),
    (
      "--max-time 20m",
      "{depth}Boosting at 1.10% for all of the 0 h 20 min reaches only 0.168 mm.\n"
        + "{surface}Boosting at 1.10% for all of the 0 h 20 min brings the surface to only 0.689%.\n",
    ),
    ("--min-potential 1.0", "{surface}The furnace can't go below 1.00%.\n"),
    (
      "--case-depth 1.5 --surface 0.7 --max-potential 1.4 --max-time 8h55m",
      "\nThe obstacle is the surface carbon (0.70%, give or take 0.05%).\n"
        + "Boosting at 1.40% and diffusing at 0.70%, every run of up to 8 h 55 min\n"
        + "that's deep enough leaves more than 0.75% at or under the surface.\n"
        + "With enough diffusing to lower that, 8 h 55 min reaches only 1.570 mm,\n"
        + "short of the case depth (1.500 mm to 0.40% carbon, plus a 5% margin).\n",
    ),
    (
      "--max-time 4h --tolerance 0",
      "\nThe obstacle is the surface carbon (0.80%, give or take 0.00%).\n"
        + "Boosting at 1.10% and diffusing at 0.80%, no run of up to 4 h 00 min\n"
        + "that's deep enough ends on a whole minute within so small a tolerance.\n",
    ),
  )

  run = run_gears("--steel 8620 --transfer 1.3e-4 {changes}")
  expect run.exit_code == 1
    and run.printed == "No schedule that was tried meets both targets.\n{expected}"
}

test "a refusal doesn't rule out runs at a potential that it never tried" {
  job = "--case-depth 2 --case-carbon 0.5 --min-potential 0.4 --max-time 27h30m"
  run = run_gears("{job} --surface 0.6 --tolerance 0.05")
  expect run.exit_code == 1
  expect run.printed.starts_with("No schedule that was tried")
  expect run.printed.contains("diffusing at 0.60%")

  // Diffusing at 0.55% fits the same furnace, and leaves the surface from 0.55% to 0.65%.
  leaner = run_gears("{job} --surface 0.55 --tolerance 0.1")
  expect leaner.exit_code == 0 and leaner.printed.contains("  Surface carbon  0.550%")
  expect leaner.printed.contains("  Richest point   0.650%")
}

test "a refusal doesn't rule out runs between the steps" {
  (job, step, expected) = each(
    (
      "--max-time 2h10m --max-potential 1.4",
      "1h5m",
      "\nThe obstacle is the surface carbon (0.80%, give or take 0.05%).\n"
        + "Boosting at 1.40% and diffusing at 0.80%, in steps of 1 h 05 min,"
        + " every run of up to 2 h 10 min\n"
        + "that's deep enough leaves more than 0.85% at or under the surface.\n"
        + "With enough diffusing to lower that, 2 h 10 min reaches only 0.796 mm,\n"
        + "short of the case depth (0.800 mm to 0.40% carbon, plus a 5% margin).\n"
        + "\nWarning: the step is in the way. With --step 1m, a run of 2 h 04 min works.\n",
    ),
    (
      "--transfer 1.3e-4 --case-depth 0.2 --max-time 1h10m --tolerance 0.01",
      "20m",
      "\nThe obstacle is the surface carbon (0.80%, give or take 0.01%).\n"
        + "Boosting at 1.10% and diffusing at 0.80%, in steps of 0 h 20 min,"
        + " no run of up to 1 h 00 min\n"
        + "that's deep enough ends on a whole step within so small a tolerance.\n"
        + "\nWarning: the step is in the way. With --step 1m, a run of 0 h 47 min works.\n",
    ),
  )

  run = run_gears("{job} --step {step}")
  expect run.exit_code == 1
    and run.printed == "No schedule that was tried meets both targets.\n{expected}"

  // To the minute, the same job can be done.
  expect run_gears(job).exit_code == 0
}
