// carburize --steel 0.2 --case-depth 0.8 --surface 0.8 …
//
// Prints the shortest boost and diffuse times for a job, or which target is the obstacle.
import cli
import io
import ./erfc { ImpossibleErfc }
import ./job { Job }
import ./plan
import ./profile { CarbonOutOfBounds, is_every_figure_possible }
import ./report
import ./search { Blocked }
import ./trial { Contradiction }

// std/cli exits with 2 for a mistake on the command line.
const exit_answered: u8 = 0
const exit_blocked: u8 = 1
const exit_untrusted: u8 = 3
const exit_output_lost: u8 = 4

fn print(text: Str, exit_code: u8) -> u8 {
  io.write_stdout(text) catch e {
    return io.report(exit_output_lost, "carburize: the output is incomplete: {e}")
  }

  exit_code
}

// Prints the job's schedule or its obstacles, and fails if the arithmetic can't be trusted.
fn answer(job: Job) -> u8 {
  recommended = plan.recommend(job) catch Blocked(e) {
    return print(report.refusal(job, e.obstacles, plan.total_to_the_minute(job)), exit_blocked)
  }

  print(report.recommendation(recommended), exit_answered)
}

fn distrust(reason: LogLine) -> u8 {
  io.report(exit_untrusted, "carburize: no schedule is offered, because {reason}")
}

// The job that was read from the command line got a plan, and this is its printout.
spec fn is_plan(text: [u8]) -> Bool {
  any cli.read<Job>(_, _, _, _, _) returned job {
    any plan.recommend(_) returned recommended {
      identical(recommended.job, job) and text == report.recommendation(recommended).bytes
    }
  }
}

// The same, for the obstacles to that job.
spec fn is_refusal(text: [u8]) -> Bool {
  any cli.read<Job>(_, _, _, _, _) returned job {
    any search.shortest(asked) failed Blocked { obstacles } {
      any plan.total_to_the_minute(retried) returned total {
        identical(asked, job)
          and identical(retried, job)
          and text == report.refusal(job, obstacles, total).bytes
      }
    }
  }
}

spec fn is_help_asked_for() -> Bool { cli.read<Job> failed cli.Error { reason: :help, .. } }

fn main() -> u8 {
  // The exit codes are written out, as README.md gives them.
  claim if result == 0 {
    (io.printed() is some(text) and is_plan(text)) or is_help_asked_for()
  }

  claim if result == 1 { io.printed() is some(text) and is_refusal(text) }
  claim if result == 2 { cli.read<Job> failed _ }
  claim if result == 3 { plan.recommend failed _ }
  claim (result == 4) == (io.write_stdout failed _)

  // Whatever the exit code, a job gets nothing but its own answer.
  claim before io.write_stdout(text) { is_plan(text) or is_refusal(text) or is_help_asked_for() }

  // Nothing is printed after an impossible figure.
  claim before io.write_stdout(_) { is_every_figure_possible() }

  claim never uses Stdout except [io.write_stdout, cli.read, cli.report]

  job = cli.read<Job>("carburize", prints_help: false) catch e {
    if e.reason is not :help { return cli.report(e) }
    return print(e.help.map(line => "{line}\n").join(""), exit_answered)
  }

  answer(job) catch failure {
    match failure {
      ImpossibleErfc(e) => distrust("erfc({e.z}) returned {e.answer}, which is impossible")
      CarbonOutOfBounds(e) => {
        distrust("carbon came to {e.carbon}% at {e.depth} mm, outside {e.lowest}% to {e.highest}%")
      }
      Contradiction(_) => distrust("the calculated carbon figures contradict each other")
    }
  }
}
