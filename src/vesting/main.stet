// The command that drives the library. It exits with 1 if the ledger is refused, with 2 if the
// command line is wrong or the ledger can't be read, and with 3 if the output was lost.
import cli
import io
import json
import system
import time { Date }
import vesting { Ledger }
import ../report

// Replays a ledger of stock option grants and events, and prints where every share stands.
data Options {
  ledger: cli.FileOrDash,  // a JSON file, or - for standard input
  as_of: Date,             // report on the end of this day, written as YYYY-MM-DD
  as_json: Bool,           // print JSON in place of a table
}

Options is cli.Cli {
  ledger as "LEDGER", as_of as "--as-of DATE", as_json as "--json"
}

fn complain(exit_code: u8, message: Str) -> u8 {
  io.report(exit_code, "vesting: {system.unquoted_line(message)}")
}

fn main() -> u8 {
  // The only statement that is made is that of the ledger that was read, on the date that was asked
  // for.
  claim before Ledger.statement(of, as_of) {
    (any Ledger.from_json(_) returned read { identical(read, of) })
      and any cli.read<Options>(_, _, _, _, _) returned asked { asked.as_of == as_of }
  }

  // Nothing is written unless there is a statement, and then it's that statement.
  claim before io.write_stdout(written) {
    any Ledger.statement(_, _) returned made {
      (any report.as_table(of) returned laid_out { identical(of, made) and written == laid_out })
        or written == json.encode(made) + "\n"
    }
  }

  options = cli.read<Options>("vesting") catch e { return cli.report(e) }
  source = io.reader_or_stdin(options.ledger.path()).read_all() catch e {
    return complain(2, "{e}")
  }

  ledger = Ledger.from_json(source) catch e { return complain(1, "{e}") }
  statement = ledger.statement(options.as_of) catch e { return complain(1, "{e}") }
  output = if options.as_json { json.encode(statement) + "\n" } else { report.as_table(statement) }
  io.write_stdout(output) catch e { return complain(3, "the output is incomplete: {e}") }

  0
}
