// Helpers that run the whole command, for this file and others. The tests here are of what it does
// when its output is lost or its arithmetic is faulty.
import system { FakeEnv, FakeLog, FakeStdout }
import ./erfc { Libm }
import ./fake_libm { FakeLibm }
import ./model
import ./printout
import ./search

with Env = FakeEnv.new(), Log = FakeLog.new(), Stdout, Console = FakeStdout.new()

const gears = "--steel 0.2 --case-depth 0.8 --surface 0.8 --min-potential 0.6 --max-potential 1.1"
  + " --max-time 12h --diffusion 2.5e-5"

// The gears' command line, where `changes` override its options.
fn gears_with(changes: Str) -> List<Text> { "{gears} {changes}".words().map(word => Text(word)) }

fn command_line(job: Job) -> List<Text> {
  line = "--steel {job.steel} --case-depth {job.case_depth} --case-carbon {job.case_carbon}"
    + " --surface {job.surface} --tolerance {job.tolerance} --margin {job.margin}"
    + " --min-potential {job.min_potential} --max-potential {job.max_potential}"
    + " --max-time {job.max_time.seconds()}s --diffusion {job.diffusion}"
    + (if job.step == 1m { "" } else { " --step {job.step.seconds()}s" })
    + if job.transfer is some(transfer) { " --transfer {transfer}" } else { "" }
  line.words().map(word => Text(word))
}

// How a run of the command ended, and what it wrote to standard output and standard error.
pub data Run { exit_code: u8, printed: Text, errors: List<Text> }

pub fn run_command(take arguments: List<Text>) -> Run {
  var stdout = FakeStdout.new(), log = FakeLog.new(), env = FakeEnv.new()
  env.arguments = arguments
  exit_code = with Env = take env, Log = edit log, Stdout, Console = edit stdout { main() }
  Run { exit_code, printed: stdout.out.utf8() else panic("the output is text"), errors: log.lines }
}

pub fn run_gears(changes: Str) -> Run { run_command(gears_with(changes)) }
pub fn run_job(job: Job) -> Run { run_command(command_line(job)) }

// What's printed for the job, if it's refused.
pub fn refusal_of(job: Job) -> Text? {
  run = run_job(job)
  if run.exit_code == 1 { run.printed } else { none }
}

// Checks all that's printed for the job against the model.
pub fn check_printout(job: Job) {
  run = run_job(job)
  match model.answer(job) {
    :schedule(schedule) => {
      expect run.exit_code == 0
      printout.check_recommendation(run.printed, job, schedule)
    }
    :refusal(blames) => {
      expect run.exit_code == 1
      printout.check_refusal(run.printed, job, blames)
    }
  }
}

test "output that's lost gives exit code 4, whatever it was" {
  Env.arguments = gears_with(each("", "--max-time 1h", "--help"))
  Stdout.write_unbuffered.answer_next(each(:failed(:full), :torn(20), :timed_out))
  expect main() == 4
  expect Log.lines is [line] and line.starts_with("carburize: the output is incomplete")
}

test "an impossible erfc gives no schedule" {
  Env.arguments = gears_with("")
  Libm.erfc.answer_next(2.5)
  expect main() == 3 and Stdout.out == ""
  expect Log.lines is [line] and line.ends_with("returned 2.5, which is impossible")
}

test "carbon below the steel's own gives no schedule" with Libm = FakeLibm.faulty(:erratic) {
  Env.arguments = gears_with("--case-carbon 0.201 --surface 0.202 --min-potential 0 --tolerance 0")
  expect main() == 3 and Stdout.out == ""
  expect Log.lines is [line] and line.ends_with("outside 0.200000% to 1.100000%")
}

test "figures that change between the search and the check give no schedule" {
  var counter = FakeLibm.counting()
  with Libm = edit counter { _ = search.shortest(model.gears) }

  Env.arguments = gears_with("")
  with Libm = FakeLibm.faulty(:slightly_low, after_calls: counter.calls_made) { expect main() == 3 }
  expect Stdout.out == "" and Log.lines is [line] and line.ends_with("contradict each other")
}

test "an erfc that goes wrong while a refused job is tried to the minute gives no answer" {
  var counter = FakeLibm.counting()
  job = Job { ..model.gears, max_time: 160m, step: 1h }
  with Libm = edit counter { expect search.shortest(job) fails Blocked { .. } }

  Env.arguments = command_line(job)
  with Libm = FakeLibm.faulty(:impossible, after_calls: counter.calls_made) { expect main() == 3 }
  expect Stdout.out == "" and Log.lines is [line] and line.ends_with("which is impossible")
}
