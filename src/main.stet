// The command line. It exits with 1 if the ledger refuses, with 2 for a wrong option or input or a
// file that can't be used, and with 3 if output was lost.
import cli
import io
import system
import ./plan { Cost }
import ./report
import ./storage

// Publishes regional counts with noise, within a privacy budget.
data Options {
  ledger: cli.File,  // the folder that keeps the budget and the releases
  command: Command,
}

type Command =
  | init(Init)  // start a ledger
  | budget      // print what has been spent, and on what

data Init {
  budget: Cost,  // the most that all releases may cost together
}

Options is cli.Cli { ledger as "--ledger FOLDER", command as "COMMAND" }
Init is cli.Cli { budget as "--budget EPSILON" }

// Returns the text to print.
fn run(folder: Path, command: Command) -> Text {
  match command {
    :init(init) => {
      storage.create(folder, init.budget)
      ""
    }
    :budget => report.statement(storage.read(folder))
  }
}

fn complain(exit_code: u8, message: Str) -> u8 {
  io.report(exit_code, "private-counts: {system.unquoted_line(message)}")
}

fn main() -> u8 {
  system.private_file_modes()
  options = cli.read<Options>("private-counts") catch e { return cli.report(e) }
  folder = options.ledger.path()
  output = run(folder, options.command) catch e {
    return match e {
      storage.Problem(problem) => complain(2, "{folder.display()}: {problem.message}")
      io.Error(problem) => complain(2, problem.unquoted())
    }
  }

  io.write_stdout(output) catch e {
    return complain(3, "the output is incomplete: {e.unquoted()}")
  }

  0
}
