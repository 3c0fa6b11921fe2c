// Keeps a ledger on disk, as one file in a folder of its own. A save can't reach any ledger but the
// one that the run read, because of these steps, which the code below has in the same order:
//
// 1. `open` holds the folder open as a Home. Every later step goes through that and not the path,
//    so it doesn't matter if the folder is renamed or a link to it is repointed.
// 2. `read` and `charge` lock that folder, so runs take turns.
// 3. `load` reads the file, and takes its Stamp.
// 4. `save` replaces the file only if it still has that Stamp, since the lock doesn't keep out mv
//    or cp. A file that's replaced between that check and the rename goes unseen.
import bytes
import file_changes { PendingFile, SaveOptions }
import file_details
import io
import sha256
import system { Disk }
import ./ledger { Ledger }
import ./plan { Cost }
import ./true_counts { TrueCounts }

pub table Problem | message: Str {
  missing         | "there's no ledger here (init makes one)"
  exists          | "there's a ledger here already"
  damaged         | "the ledger is damaged, or is from a newer version"
  replaced        | "the ledger was moved or replaced during the release, so nothing was charged"
}

const file_name = "ledger"

fn path_in(folder: Path) -> Path { "{folder}/{file_name}" }

// This needs no Home, since it never replaces a file.
pub fn create(folder: Path, budget: Cost) {
  claim before io.save_new(path, saved, _) {
    path == path_in(folder) and is_file_of(saved, Ledger.new(budget))
  }

  claim if succeeds { io.save_new returned _ }

  io.make_private_folders(folder)
  io.save_new(path_in(folder), encode(Ledger.new(budget))) catch io.Error { reason: :exists, .. } {
    fail Problem.exists
  }
}

// The folder that `path` led to when it was opened. `name` is the ledger's file in it, which
// differs from `file_name` if that's a link.
pub type Home { pub readonly path: Path, folder: io.Folder, name: Text }

pub fn open(path: Path) -> Home {
  claim if succeeds {
    result.path == path
      and (any io.Folder.open_to_edit(opened) returned folder {
        opened == path and identical(folder, result.folder)
      })
      and (result.name == file_name
        or file_details.resolve_inside_text(path, file_name) returned result.name)
  }

  {
    folder = io.Folder.open_to_edit(path)

    // A Folder follows no link, and the file may be a link to another in the same folder.
    is_link = folder.stat(file_name)?.kind == :link
    name: Text = if is_link {
      file_details.resolve_inside_text(path, file_name, :follow)
    } else {
      file_name
    }

    Home { path, folder, name }
  } catch io.Error { reason: :missing, .. } {
    fail Problem.missing
  }
}

fn Home.error(self, reason: system.FsError) -> io.Error { @folder.error(@name, reason) }

pub fn read(home: Home) -> Ledger {
  claim if succeeds { last load(home) returned (book, _) and book == result }

  _lock = home.folder.lock()
  load(home).0
}

// Returns the ledger, once it's safely on disk, and the position of the release in it.
pub fn charge(home: Home, counts: TrueCounts, secret: [u8]) -> (Ledger, Size) {
  claim if succeeds {
    (last load(home) returned (book, _) and book == result.0) or save(home, result.0) returned _
  }

  claim if succeeds {
    result.1 < result.0.releases.size
      and result.0.releases[result.1].name == counts.plan.name
      and result.0.releases[result.1].fingerprint == counts.fingerprint()
  }

  // All that a save adds is the release of these counts, with the noise that it's charged for.
  claim before save(_, now, _) {
    last load(home) returned (was, _)
      and now.releases.size == was.releases.size + 1
      and now.releases[was.releases.size].is_drawn_from(counts, secret)
  }

  _lock = home.folder.lock()
  var (book, stamp) = load(home)
  had = book.releases.size
  at = book.find_or_add(counts, secret)
  if book.releases.size > had { save(home, book, stamp) }
  (book, at)
}

// Tells a ledger's file from any other that takes its name, or is copied over it.
data Stamp { device: Int, inode: Int, digest: List<u8> }

fn stamp_of(file: io.File, saved: [u8]) -> Stamp {
  stat = file.stat()
  Stamp { device: stat.device, inode: stat.inode, digest: saved.first_items(digest_size) }
}

fn current_stamp(home: Home) -> Stamp? {
  file = home.folder.open(home.name) catch io.Error { reason: :missing, .. } { return none }
  stamp_of(file, try file.read_exact(0, digest_size))
}

// A missing or damaged ledger is never taken as an empty one, since that would renew the budget.
fn load(home: Home) -> (Ledger, Stamp) {
  claim before io.Folder.open(folder, name) { identical(folder, home.folder) and name == home.name }
  claim before io.File.read_all(file, _) { io.Folder.open returned file }
  claim before io.Folder.sync(folder, name) { identical(folder, home.folder) and name == "" }
  claim if succeeds {
    last io.File.read_all returned saved and is_intact(saved) and every book: Ledger {
      if is_file_of(saved, book) { result.0 == book }
    }
  }

  claim if succeeds {
    after io.File.read_all returned _ { io.Folder.sync returned _ }
  }

  file = home.folder.open(home.name) catch io.Error { reason: :missing, .. } {
    fail Problem.missing
  }

  saved = file.read_all()

  // A run that was killed as it saved may have left a ledger that a power cut would undo. Showing
  // its figures before this sync could give away a release that is then never charged.
  home.folder.sync()
  (decode(saved) else fail Problem.damaged, stamp_of(file, saved))
}

// Replaces the file that was loaded, and checks its stamp as late as it can.
fn save(home: Home, book: Ledger, loaded: Stamp) {
  claim before file_changes.with_uncommitted_file_in(folder, name, _, _) {
    identical(folder, home.folder) and name == home.name
  }

  claim before PendingFile.commit(draft) {
    last Disk.write_at(draft.file, 0, saved) returned :done
      and is_file_of(saved, book)
      and after Disk.sync returned :done { last current_stamp returned some(now) and now == loaded }
  }

  claim never uses files except [
    files.read,
    file_changes.with_uncommitted_file_in,
    Disk.write_at,
    Disk.sync,
    PendingFile.commit,
  ]

  claim Disk.write_at.calls.size <= 1
  claim if succeeds { PendingFile.commit returned _ }

  file_changes.with_uncommitted_file_in(home.folder, home.name, SaveOptions {}, draft => {
    if Disk.write_at(draft.file, 0, encode(book)) is :failed(why) { fail home.error(why) }
    if Disk.sync(draft.file, true) is :failed(why) { fail home.error(why) }
    if current_stamp(home) != loaded { fail Problem.replaced }
    draft.commit()
  })
}

const digest_size = 32

// The file is a checksum and then the ledger. The checksum keeps a damaged file from passing as one
// with more budget left.
spec fn is_file_of(saved: [u8], book: Ledger) -> Bool {
  is_intact(saved) and bytes.spells(saved[digest_size..], book)
}

spec fn is_intact(saved: [u8]) -> Bool {
  saved.size >= digest_size and saved[..digest_size] == sha256.sha256_of(saved[digest_size..])
}

fn encode(book: Ledger) -> List<u8> {
  claim is_file_of(result, book)

  body = bytes.encode(book)
  concat([sha256.sha256(body), body])
}

fn decode(saved: [u8]) -> Ledger? {
  claim every book: Ledger {
    if is_file_of(saved, book) { result == book }
  }

  claim if not is_intact(saved) { result is none }

  body = try saved.slice(digest_size, saved.size)
  if not saved.starts_with(sha256.sha256(body)) { return none }
  bytes.try_decode<Ledger>(body)
}
