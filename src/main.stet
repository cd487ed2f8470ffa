// carburize --steel 0.2 --case-depth 0.8 --surface 0.8 …
//
// Prints the shortest boost and diffuse times for a job, or which target is the obstacle.
import cli
import io
import ./erfc { ImpossibleErfc }
import ./job { Job }
import ./plan
import ./profile { CarbonOutOfBounds }
import ./report
import ./search { Blocked, Contradiction }

// std/cli exits with 2 for a mistake on the command line.
const exit_answered: u8 = 0
const exit_blocked: u8 = 1
const exit_untrusted: u8 = 3
const exit_output_lost: u8 = 4

fn print(text: Str, exit_code: u8) -> u8 {
  io.write_stdout(text) catch e {
    return io.report(exit_output_lost, "carburize: the output is incomplete: {e}")
  }

  exit_code
}

fn distrust(reason: LogLine) -> u8 {
  io.report(exit_untrusted, "carburize: no schedule is offered, because {reason}")
}

fn main() -> u8 {
  job = cli.read<Job>("carburize", prints_help: false) catch e {
    if e.reason is not :help { return cli.report(e) }
    return print(e.help.map(line => "{line}\n").join(""), exit_answered)
  }

  recommended = plan.recommend(job) catch failure {
    return match failure {
      Blocked(e) => print(report.refusal(job, e.obstacles), exit_blocked)
      ImpossibleErfc(e) => distrust("erfc({e.z}) returned {e.answer}, which is impossible")
      CarbonOutOfBounds(e) => {
        distrust("carbon came to {e.carbon}% at {e.depth} mm, outside {e.lowest}% to {e.highest}%")
      }
      Contradiction(_) => distrust("the calculated carbon figures contradict each other")
    }
  }

  print(report.recommendation(recommended), exit_answered)
}
