// proceeds [--hold] [--json] [FILE]
//
// Reads one load's records as JSON, and prints its settlement.
import cli
import io
import json
import system
import ../proceeds { Problem }

// Divides the proceeds of a shared cattle load among its farms.
data Options {
  file: cli.File?,  // the load's records, as JSON (default: standard input)
  hold: Bool,       // pay what's clear, and hold the carcasses that can't be explained
  as_json: Bool,    // print the settlement as JSON
}

Options is cli.Cli { file as "FILE", as_json as "--json" }

fn output_for(input: [u8], hold: Bool, as_json: Bool) -> Text {
  settled = proceeds.settle(proceeds.decode(input), hold)
  if as_json { "{json.pretty(json.encode(settled))}\n" } else { proceeds.settlement_text(settled) }
}

fn explain(problem: Problem) -> Text {
  hint = if problem is :unexplained(_, _) { ", or use --hold to pay the rest" } else { "" }
  problem.message() + hint
}

fn report_error(exit_code: u8, message: Str) -> u8 {
  io.report(exit_code, "proceeds: {system.unquoted_line(message)}")
}

fn main() -> u8 {
  options = cli.read<Options>("proceeds") catch e { return cli.report(e) }
  input = io.reader_or_stdin(options.file?.path()).read_all() catch e {
    return report_error(2, "{e}")
  }

  output = output_for(input, options.hold, options.as_json) catch e {
    return match e {
      json.Error(malformed) => report_error(1, "{malformed}")
      Problem(problem) => report_error(1, explain(problem))
    }
  }

  io.with_stdout(print => print(output)) catch e {
    return report_error(3, "the output is incomplete: {e}")
  }

  0
}
