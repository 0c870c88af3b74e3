// The command that drives the library. It reads an order in JSON from a file or standard input.
import cli
import io
import json
import resettle { Order, handover_list, resettle, revised_order }
import system

// Resettles a shared order, and prints the handover list.
data Options {
  file: cli.File?,
  revised: Bool,  // print the order as it stands after the handovers, in JSON
}

Options is cli.Cli { file as "FILE" }

// Each failure holds the message for the user.
type Failure = refused(Text) | unreadable(Text) | output_lost(Text)

fn run(options: Options) {
  input = (io.reader_or_stdin(options.file?.path()).read_all()) catch e {
    fail Failure.unreadable("{e}")
  }

  order = json.decode_strict<Order>(input) catch e { fail Failure.refused("{e}") }
  settled = resettle(order) catch problem { fail Failure.refused(problem.message()) }
  output = if options.revised {
    json.pretty(json.encode(revised_order(order, settled))) + "\n"
  } else {
    handover_list(order, settled)
  }

  io.write_stdout(output) catch e { fail Failure.output_lost("output was lost: {e}") }
}

fn main() -> u8 {
  options = cli.read<Options>("resettle") catch e { return cli.report(e) }
  run(options) catch failure {
    return match failure {
      :refused(message) => report_error(1, message)
      :unreadable(message) => report_error(2, message)
      :output_lost(message) => report_error(3, message)
    }
  }

  0
}

fn report_error(exit_code: u8, message: Str) -> u8 {
  io.report(exit_code, "resettle: {system.unquoted_line(message)}")
}
