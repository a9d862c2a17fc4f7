import cli
import io
import system
import ./comparison
import ./labels
import ./old_estimate { NoEstimate }
import ./report
import ./shopping
import ./shopping_list
import ./workshop { Refusal }

// Works out how much cloth to buy for a batch of tiered skirts.
data Options {
  job: cli.File,   // a JSON file with the design, sizes, fabrics and orders
  all_rows: Bool,  // show the cutting rows of every color, and not just those that are short
  buy: Bool,       // in place of the report, say what to buy and what to cut from each length
}

Options is cli.Cli { job as "JOB", all_rows as "--all-rows", buy as "--buy" }

fn run(options: Options) {
  var job = workshop.read(io.read(options.job.path()))
  labels.make_distinct(edit job)
  page = if options.buy {
    shopping_list.write(shopping.list(job))
  } else {
    report.write(job, comparison.compare(job), options.all_rows)
  }

  io.write_stdout(page)
}

fn complain(exit_code: u8, message: Str) -> u8 {
  io.report(exit_code, "skirts: {system.unquoted_line(message)}")
}

fn main() -> u8 {
  options = cli.read<Options>("skirts") catch e { return cli.report(e) }
  run(options) catch e {
    return match e {
      Refusal(refusal) => complain(1, refusal.message)
      io.Error(error) => complain(2, "{error}")
      NoEstimate(failure) => complain(3, "the old estimator failed: {failure.reason}")
    }
  }

  0
}
