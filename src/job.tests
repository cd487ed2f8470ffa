// The command's options and its help.
import ./main { run_command, run_gears }

test "a job that makes no sense is refused, and the option is named" {
  (option, value) = each(
    ("--surface", "80"),
    ("--surface", "0.4"),
    ("--steel", "-0.1"),
    ("--steel", "0.4"),
    ("--steel", "4140"),
    ("--case-carbon", "0.200001"),
    ("--case-depth", "0"),
    ("--tolerance", "-0.01"),
    ("--min-potential", "1.2"),
    ("--max-potential", "2.12"),
    ("--max-time", "59s"),
    ("--step", "90s"),
    ("--step", "1m1ms"),
    ("--step", "30s"),
    ("--step", "0m"),
    ("--step", "-5m"),
    ("--step", "5"),
    ("--step", "soon"),
    ("--step", "12h1m"),
    ("--step", "13h"),
    ("--diffusion", "0"),
    ("--diffusion", "nan"),
    ("--diffusion", "1e999"),
    ("--transfer", "0"),
    ("--transfer", "-1.3e-4"),
    ("--transfer", "nan"),
    ("--transfer", "inf"),
    ("--transfer", "1e999"),
    ("--transfer", "fast"),
    ("--margin", "-1"),
    ("--margin", "101"),
    ("--margin", "2.5"),
    ("--case-depth", "0.8004"),
    ("--tolerance", "0.0005"),
  )

  run = run_gears("{option} {value}")
  expect run.exit_code == 2 and run.printed == "" and run.errors is [line] and line.contains(option)
}

test "the help lists just the grades that --steel takes" {
  run = run_command(["--help"])
  expect run.exit_code == 0 and run.errors.is_empty()
  expect run.printed.starts_with("usage: carburize [options]\n")
  expect run.printed.contains("in percent, or {steel.grade_labels().join(", ")} (required)\n")
}

test "the help gives the transfer coefficient's unit and an example" {
  run = run_command(["--help"])
  expect run.exit_code == 0 and run.printed.contains("--transfer B")
  expect run.printed.contains("transfer coefficient in mm/s, such as 1.3e-4")
}

test "the help gives an example of a step" {
  run = run_command(["--help"])
  expect run.exit_code == 0 and run.printed.contains("--step TIME")
  expect run.printed.contains("such as 5m or 1h")
}
