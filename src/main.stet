import cli
import io
import system
import ./old_estimate { NoEstimate }
import ./workshop { Refusal }

// Works out how much cloth to buy for a batch of tiered skirts.
data Options {
  job: cli.File,  // a JSON file with the design, sizes, fabrics and orders
}

Options is cli.Cli { job as "JOB" }

fn run(options: Options) {
  job = workshop.read(io.read(options.job.path()))
  old_purchases = old_estimate.purchases(job)
  for index, color in job.fabrics.keys() { Console.print("{color}: {old_purchases[index]} mm") }
}

fn complain(exit_code: u8, message: Str) -> u8 {
  io.report(exit_code, "skirts: {system.unquoted_line(message)}")
}

fn main() -> u8 {
  options = cli.read<Options>("skirts") catch e { return cli.report(e) }
  run(options) catch e {
    return match e {
      Refusal(refusal) => complain(1, refusal.message)
      io.Error(error) => complain(2, "{error}")
      NoEstimate(failure) => complain(3, "the old estimator failed: {failure.reason}")
    }
  }

  0
}
