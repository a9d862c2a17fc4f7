import cli
import io
import system
import ./workshop

// Works out how much cloth to buy for a batch of tiered skirts.
data Options {
  job: cli.File,  // a JSON file with the design, sizes, fabrics and orders
}

Options is cli.Cli { job as "JOB" }

fn main() -> u8 {
  options = cli.read<Options>("skirts") catch e { return cli.report(e) }
  source = io.read(options.job.path()) catch e { return io.report(2, "skirts: {e}") }
  _ = workshop.read(source) catch refusal {
    return io.report(1, "skirts: {system.unquoted_line(refusal.message)}")
  }

  0
}
