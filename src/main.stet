// The command line. It exits with 1 if the ledger refuses, with 2 for a wrong option or input or a
// file that can't be used, and with 3 if output was lost.
import cli
import io
import json
import system
import ./bad_input { BadInput }
import ./counts
import ./csv_file { CsvFile }
import ./ledger
import ./plan { Cost }
import ./records
import ./report
import ./rounding { Step, not_rounded }
import ./storage { Home }
import ./true_counts { TrueCounts }

// Figures are only ever shown from a ledger that is on disk.
claim before report.publication(book, _, _) {
  storage.load returned (book, _) or storage.save(_, book) returned _
}

claim before report.spreadsheet(book, _, _) { storage.load returned (book, _) }

// All that's printed is the answer to the command line, or the help that it asks for.
claim before io.write_stdout(output) {
  (any cli.read<Options>(_, _, _, _, _) returned options {
    is_answer(output, options.ledger.path(), options.command)
  })
    or any cli.read<Options>(_, _, _, _, _) failed request {
      request.reason is :help and output == help_text(request).bytes
    }
}

// Only `io.write_stdout` says when output is lost, so the other two are never left to print.
claim never uses Stdout except [io.write_stdout, cli.read, cli.report]
claim before cli.read<Options>(_, _, _, _, prints_help) { not prints_help }
claim before cli.report(error) { error.reason is not :help }

// A reader has the plan and can guess at the counts or the records, so noise that any of them fixed
// would hide nothing.
claim before storage.charge(_, _, secret) {
  (every plan.parse(source) returned _ { not source.contains(secret) })
    and (every counts.parse(source, _) returned _ { not source.bytes.contains(secret) })
    and every records.parse(files, _, _) returned _ {
      every file in files { not file.source.bytes.contains(secret) }
    }
}

// A save keeps the budget and every release of the ledger that it replaces.
claim before storage.save(home, now, stamp) {
  last storage.load(home) returned (was, loaded)
    and stamp == loaded
    and now.budget == was.budget
    and now.releases.size >= was.releases.size
    and now.releases[..was.releases.size] == was.releases
}

claim never uses files except [
  files.read,
  io.Folder.open_to_edit,
  io.Folder.lock,
  io.Folder.sync,
  io.make_private_folders,
  io.save_new,
  storage.save,
]

// Publishes regional counts with noise, within a privacy budget.
data Options {
  ledger: cli.File,  // the folder that keeps the budget and the releases
  command: Command,
}

type Command =
  | init(Init)  // start a ledger
  | release(Inputs)  // charge a release to the budget and print it, or print it again for free
  | show(name: Text, Show)  // print an earlier release, without its inputs
  | budget  // print what has been spent, and on what

data Init {
  budget: Cost,  // the most that all releases may cost together
}

data Inputs {
  plan: cli.File,           // the release's name, epsilon, tables and regions, in JSON
  counts: cli.File?,        // the true counts, already capped, in CSV: table,state,district,count
  records: List<cli.File>,  // or each person's uses, in CSV: person,table,state,district,count
  rows: Size?,              // how many rows the records must have in all, headers apart
  random: cli.File,         // at least 32 secret random bytes
}
  where (counts is none) != records.is_empty(), "give either --counts or --records, and not both",
    rows is none or not records.is_empty(), "--rows needs --records"

data Show {
  csv: Bool,                  // print just the figures, as CSV for a spreadsheet
  round: Step = not_rounded,  // show every count, low and high as a multiple of N
}

Options is cli.Cli { ledger as "--ledger FOLDER", command as "COMMAND" }
Init is cli.Cli { budget as "--budget EPSILON" }

Show is cli.Cli { round as "--round N" }

Inputs is cli.Cli {
  plan as "--plan FILE",
  counts as "--counts FILE",
  records as "--records FILE",
  rows as "--rows N",
  random as "--random FILE"
}

// The output reports a release on record that has this plan's name and these counts' fingerprint.
spec fn is_release(output: [u8], folder: Path, inputs: Inputs) -> Bool {
  any storage.charge(home, true_counts, secret) returned (book, at) {
    home.path == folder
      and is_read_from(true_counts, inputs)
      and read_secret(inputs.random) returned secret
      and check_secret(secret) returned _
      and report.is_publication(output, book, at, not_rounded)
      and book.releases[at].name == true_counts.plan.name
      and book.releases[at].fingerprint == true_counts.fingerprint()
  }
}

// The ledger's folder is open already, since its path may lead elsewhere once the inputs are read.
fn release(home: Home, inputs: Inputs) -> Text {
  claim if succeeds { is_release(result, home.path, inputs) }

  (true_counts, sources) = read_inputs(inputs)
  secret = read_secret(inputs.random)
  check_secret(secret, sources) catch bad { fail bad.in_file(name_of(inputs.random)) }

  // Only a new release divides its epsilon, so a share that's too small is found this late.
  (book, at) = storage.charge(home, true_counts, secret) catch BadInput(bad) {
    fail bad.in_file(name_of(inputs.plan))
  }

  report.publication(book, at, not_rounded)
}

// The bytes that the counts were read from. `kind` is a message's word for `files`.
data Sources { plan: List<u8>, files: List<CsvFile>, kind: Text }

// The counts were parsed from the files that the command line names.
spec fn is_read_from(true_counts: TrueCounts, inputs: Inputs) -> Bool {
  has_plan = any io.read(path, _) returned source {
    path == inputs.plan.path() and plan.parse(source) returned true_counts.plan
  }

  has_plan
    and if inputs.counts is some(file) {
      any io.read_text(path, _) returned source {
        path == file.path() and counts.parse(source, true_counts.plan) returned true_counts
      }
    } else {
      any records.parse(files, planned, rows) returned parsed {
        planned == true_counts.plan
          and rows == inputs.rows
          and parsed == true_counts
          and files.size == inputs.records.size
          and every i, file in inputs.records { is_text_of(files[i], file) }
      }
    }
}

spec fn is_text_of(csv: CsvFile, file: cli.File) -> Bool {
  any io.read_text(path, _) returned source { path == file.path() and source == csv.source }
}

fn read_inputs(inputs: Inputs) -> (TrueCounts, Sources) {
  claim if succeeds { is_read_from(result.0, inputs) }

  plan_source = io.read(inputs.plan.path())
  planned = plan.parse(plan_source) catch bad { fail bad.in_file(name_of(inputs.plan)) }
  if inputs.counts is some(given) {
    file = read_csv(given)
    true_counts = counts.parse(file.source, planned) catch bad { fail bad.in_file(file.name) }
    (true_counts, Sources { plan: plan_source, files: [file], kind: "counts" })
  } else {
    files = read_each_csv(inputs.records)
    true_counts = records.parse(files, planned, inputs.rows)
    (true_counts, Sources { plan: plan_source, files, kind: "records" })
  }
}

fn read_csv(file: cli.File) -> CsvFile {
  claim if succeeds { is_text_of(result, file) }

  CsvFile { name: name_of(file), source: io.read_text(file.path()) }
}

fn read_each_csv(files: [cli.File]) -> List<CsvFile> {
  claim if succeeds {
    result.size == files.size and every i, file in files { is_text_of(result[i], file) }
  }

  var csv_files = List<CsvFile>()
  for file in files { csv_files.push(read_csv(file)) }
  csv_files
}

fn name_of(file: cli.File) -> Text { "{file.path().display()}" }

const min_random_bytes = 32

// No more than this is read, so that the file can be a device that never ends.
const max_random_bytes = 4096

fn read_secret(file: cli.File) -> List<u8> {
  var reader = io.reader(file.path())
  _ = reader.fill(max_random_bytes)
  reader.buffered().first_items(max_random_bytes)
}

// Randomness can't be verified, but these mistakes are easy to catch. Taking the sources frees
// their memory before the release is made.
fn check_secret(secret: [u8], take sources: Sources) {
  if secret.size < min_random_bytes {
    fail BadInput { message: "at least {min_random_bytes} random bytes are needed" }
  }

  if secret.all(byte => byte == secret[0]) {
    fail BadInput { message: "the bytes are all the same" }
  }

  if sources.plan.contains(secret)
      or sources.files.any(file => file.source.bytes.contains(secret)) {
    fail BadInput {
      message: "these bytes are from the plan or the {sources.kind}, so they aren't random",
    }
  }
}

data NoSuchRelease { name: Text }

// The output reports the release of this name.
spec fn is_shown(output: [u8], folder: Path, name: Str, options: Show) -> Bool {
  any storage.load(home) returned (book, _) {
    home.path == folder and any at in 0..book.releases.size {
      book.releases[at].name == name
        and if options.csv {
          output == report.spreadsheet(book, at, options.round).bytes
        } else {
          report.is_publication(output, book, at, options.round)
        }
    }
  }
}

fn show(home: Home, name: Str, options: Show) -> Text {
  claim if succeeds { is_shown(result, home.path, name, options) }
  claim if fails NoSuchRelease(_) {
    any storage.load(loaded) returned (book, _) {
      loaded.path == home.path and every made in book.releases { made.name != name }
    }
  }

  book = storage.read(home)
  at = book.find(name) else fail NoSuchRelease { name }
  if options.csv {
    report.spreadsheet(book, at, options.round)
  } else {
    report.publication(book, at, options.round)
  }
}

spec fn is_answer(output: [u8], folder: Path, command: Command) -> Bool {
  match command {
    :init(init) => output.size == 0 and storage.create(folder, init.budget) returned _
    :release(inputs) => is_release(output, folder, inputs)
    :show(name, options) => is_shown(output, folder, name, options)
    :budget => any storage.load(home) returned (book, _) {
      home.path == folder and report.is_statement(output, book)
    }
  }
}

// Returns the text to print.
fn run(folder: Path, command: Command) -> Text {
  claim if succeeds { is_answer(result, folder, command) }

  match command {
    :init(init) => {
      storage.create(folder, init.budget)
      ""
    }
    :release(inputs) => release(storage.open(folder), inputs)
    :show(name, options) => show(storage.open(folder), name, options)
    :budget => report.statement(storage.read(storage.open(folder)))
  }
}

fn complain(exit_code: u8, message: Str) -> u8 {
  io.report(exit_code, "private-counts: {system.unquoted_line(message)}")
}

fn help_text(request: cli.Error) -> Text {
  request.help.map(line => "{line.unquoted()}\n").join("")
}

// Returns the exit code.
fn print(output: Str) -> u8 {
  io.write_stdout(output) catch e {
    return complain(3, "the output is incomplete: {e.unquoted()}")
  }

  0
}

fn main() -> u8 {
  claim io.write_stdout.calls.size <= 1
  claim if result == 0 { io.write_stdout returned _ }
  claim if io.write_stdout failed _ { result == 3 }

  system.private_file_modes()
  options = cli.read<Options>("private-counts", reject_repeats: true, prints_help: false) catch e {
    return if e.reason is :help { print(help_text(e)) } else { cli.report(e) }
  }

  folder = options.ledger.path()
  output = run(folder, options.command) catch e {
    return match e {
      ledger.Refusal(refusal) => complain(1, "refused: {refusal.message()}")
      BadInput(bad) => complain(2, bad.message)
      NoSuchRelease(missing) => complain(2, "no release is named {json.quote(missing.name)}")
      storage.Problem(problem) => complain(2, "{folder.display()}: {problem.message}")
      io.Error(problem) => complain(2, problem.unquoted())
    }
  }

  print(output)
}
