// The command line. It exits with 1 if the ledger refuses, with 2 for a wrong option or input or a
// file that can't be used, and with 3 if output was lost.
import cli
import io
import json
import system
import ./counts
import ./ledger
import ./plan { Cost }
import ./report
import ./storage

// Figures are only ever shown from a ledger that is on disk.
claim before report.publication(book, _) {
  storage.load returned book or storage.save(_, book) returned _
}

claim before report.spreadsheet(book, _) { storage.load returned book }

// A save keeps the budget and every release of the ledger that it replaces.
claim before storage.save(folder, now) {
  last storage.load(folder) returned was
    and now.budget == was.budget
    and now.releases.size >= was.releases.size
    and now.releases[..was.releases.size] == was.releases
}

claim never uses files except [
  files.read,
  io.lock,
  io.sync,
  io.make_private_folders,
  io.save_new,
  storage.save,
]

// Publishes regional counts with noise, within a privacy budget.
data Options {
  ledger: cli.File,  // the folder that keeps the budget and the releases
  command: Command,
}

type Command =
  | init(Init)  // start a ledger
  | release(Inputs)  // charge a release to the budget and print it, or print it again for free
  | show(name: Text, Show)  // print an earlier release, without its inputs
  | budget  // print what has been spent, and on what

data Init {
  budget: Cost,  // the most that all releases may cost together
}

data Inputs {
  plan: cli.File,    // the release's name, epsilon, tables and regions, in JSON
  counts: cli.File,  // the true counts, in CSV: table,state,district,count
  random: cli.File,  // at least 32 secret random bytes
}

data Show {
  csv: Bool,  // print just the figures, as CSV for a spreadsheet
}

Options is cli.Cli { ledger as "--ledger FOLDER", command as "COMMAND" }
Init is cli.Cli { budget as "--budget EPSILON" }

Show is cli.Cli

Inputs is cli.Cli {
  plan as "--plan FILE", counts as "--counts FILE", random as "--random FILE"
}

const min_random_bytes = 32

// No more than this is read, so that the file can be a device that never ends.
const max_random_bytes = 4096

data BadInput { file: Text, message: Text }

fn bad_input(file: cli.File, message: Str) -> BadInput {
  BadInput { file: "{file.path().display()}", message }
}

fn read_secret(file: cli.File) -> List<u8> {
  var reader = io.reader(file.path())
  if reader.fill(max_random_bytes) < min_random_bytes {
    fail bad_input(file, "at least {min_random_bytes} random bytes are needed")
  }

  // Randomness can't be verified, but a blank file is an easy mistake to catch.
  secret = copy reader.buffered().first_items(max_random_bytes)
  if secret.all(byte => byte == secret[0]) { fail bad_input(file, "the bytes are all the same") }
  secret
}

fn publish(folder: Path, inputs: Inputs) -> Text {
  planned = plan.parse(io.read(inputs.plan.path())) catch plan.Problem(problem) {
    fail bad_input(inputs.plan, problem.message)
  }

  true_counts = counts.parse(
    io.read_text(inputs.counts.path()),
    planned,
  ) catch plan.Problem(problem) {
    fail bad_input(inputs.counts, problem.message)
  }

  secret = read_secret(inputs.random)
  (book, at) = storage.publish(folder, true_counts, secret) catch plan.Problem(problem) {
    fail bad_input(inputs.plan, problem.message)
  }

  report.publication(book, at)
}

data NoSuchRelease { name: Text }

fn show(folder: Path, name: Str, options: Show) -> Text {
  book = storage.read(folder)
  at = book.find(name) else fail NoSuchRelease { name }
  if options.csv { report.spreadsheet(book, at) } else { report.publication(book, at) }
}

// Returns the text to print.
fn run(folder: Path, command: Command) -> Text {
  match command {
    :init(init) => {
      storage.create(folder, init.budget)
      ""
    }
    :release(inputs) => publish(folder, inputs)
    :show(name, options) => show(folder, name, options)
    :budget => report.statement(storage.read(folder))
  }
}

fn complain(exit_code: u8, message: Str) -> u8 {
  io.report(exit_code, "private-counts: {system.unquoted_line(message)}")
}

fn main() -> u8 {
  system.private_file_modes()
  options = cli.read<Options>("private-counts") catch e { return cli.report(e) }
  folder = options.ledger.path()
  output = run(folder, options.command) catch e {
    return match e {
      ledger.Refusal(refusal) => complain(1, "refused: {refusal.message()}")
      BadInput(input) => complain(2, "{input.file}: {input.message}")
      NoSuchRelease(missing) => complain(2, "no release is named {json.quote(missing.name)}")
      storage.Problem(problem) => complain(2, "{folder.display()}: {problem.message}")
      io.Error(problem) => complain(2, problem.unquoted())
    }
  }

  io.write_stdout(output) catch e {
    return complain(3, "the output is incomplete: {e.unquoted()}")
  }

  0
}
