import system { FakeDisk }

with Fs, Disk, FileInfo, FileControl = FakeDisk.new()

test "a save doesn't take another ledger with the same bytes for the one that it loaded" {
  create("book", 1)
  home = open("book")
  (book, stamp) = load(home)
  io.rename("book/ledger", "moved")
  create("book", 1)
  expect save(home, book, stamp) fails Problem.replaced
  expect io.list_names("book") == ["ledger"]
}

test "a ledger that the user may not change can still be read" {
  create("book", 1)
  file_details.chmod("book/ledger", 0o400)
  file_details.chmod("book", 0o500)
  expect read(open("book")).budget == 1
}
