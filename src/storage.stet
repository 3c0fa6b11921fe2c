// Keeps a ledger on disk, as one file in a folder of its own. Runs take turns by locking the
// folder.
import bytes
import io
import sha256
import ./counts { TrueCounts }
import ./ledger { Ledger }
import ./plan { Cost }

pub table Problem | message: Str {
  missing         | "there's no ledger here (init makes one)"
  exists          | "there's a ledger here already"
  damaged         | "the ledger is damaged, or is from a newer version"
}

const digest_size = 32

fn file_in(folder: Path) -> Path { "{folder}/ledger" }

// The file is a checksum and then the ledger. The checksum keeps a damaged file from passing as one
// with more budget left.
spec fn is_file_of(saved: [u8], book: Ledger) -> Bool {
  is_intact(saved) and bytes.spells(saved[digest_size..], book)
}

spec fn is_intact(saved: [u8]) -> Bool {
  saved.size >= digest_size and saved[..digest_size] == sha256.sha256_of(saved[digest_size..])
}

fn encode(book: Ledger) -> List<u8> {
  claim is_file_of(result, book)

  body = bytes.encode(book)
  concat([sha256.sha256(body), body])
}

fn decode(saved: [u8]) -> Ledger? {
  claim every book: Ledger {
    if is_file_of(saved, book) { result == book }
  }

  claim if not is_intact(saved) { result is none }

  body = try saved.slice(digest_size, saved.size)
  if not saved.starts_with(sha256.sha256(body)) { return none }
  bytes.try_decode<Ledger>(body)
}

pub fn create(folder: Path, budget: Cost) {
  claim before io.save_new(path, saved, _) {
    path == file_in(folder) and is_file_of(saved, Ledger.new(budget))
  }

  claim if succeeds { io.save_new returned _ }

  io.make_private_folders(folder)
  io.save_new(file_in(folder), encode(Ledger.new(budget))) catch io.Error { reason: :exists, .. } {
    fail Problem.exists
  }
}

pub fn read(folder: Path) -> Ledger {
  claim if succeeds { last load returned book and book == result }

  _lock = lock(folder)
  load(folder)
}

// Returns the ledger, once it's safely on disk, and the position of the release in it.
pub fn publish(folder: Path, counts: TrueCounts, secret: [u8]) -> (Ledger, Size) {
  claim if succeeds {
    (last load(folder) returned book and book == result.0) or save(folder, result.0) returned _
  }

  // All that a save adds is the release of these counts, with the noise that it's charged for.
  claim before save(_, now) {
    last load(folder) returned was
      and now.releases.size == was.releases.size + 1
      and now.releases[was.releases.size].is_drawn_from(counts, secret)
  }

  _lock = lock(folder)
  var book = load(folder)
  had = book.releases.size
  at = book.publish(counts, secret)
  if book.releases.size > had { save(folder, book) }
  (book, at)
}

fn save(folder: Path, book: Ledger) {
  claim before io.save(path, saved, durable) {
    path == file_in(folder) and is_file_of(saved, book) and durable
  }

  claim never uses files except [io.save]
  claim if succeeds { io.save returned _ }

  io.save(file_in(folder), encode(book))
}

fn lock(folder: Path) -> io.Lock {
  io.lock("{folder}/") catch io.Error { reason: :missing, .. } { fail Problem.missing }
}

// A missing or damaged ledger is never taken as an empty one, since that would renew the budget.
fn load(folder: Path) -> Ledger {
  claim before io.read(path, _) { path == file_in(folder) }
  claim if succeeds {
    last io.read returned saved and is_intact(saved) and every book: Ledger {
      if is_file_of(saved, book) { result == book }
    }
  }

  claim if succeeds {
    after io.read returned _ { io.sync(folder) returned _ }
  }

  saved = io.read(file_in(folder)) catch io.Error { reason: :missing, .. } { fail Problem.missing }

  // A run that was killed as it saved may have left a ledger that a power cut would undo. Showing
  // its figures before this sync could give away a release that is then never charged.
  io.sync(folder)
  decode(saved) else fail Problem.damaged
}
