import system { FakeDisk, FakeLog }
import ./ledger { FolderId }
import ./samples { cupping }
import ./stages { Place }
import ./wording

with Fs, Disk, FileInfo, FileControl = FakeDisk.new(), Log = FakeLog.new()

const file = "lab/.lots/journal"

fn lab() -> io.Folder { io.Folder.open_or_create("lab") }
fn lot_count() -> Int { Journal.open(lab()).book.lots.size }

fn Journal.add_lot(edit self) {
  (lot, at) = (@book.next_id(), Clock.now())
  place = Place { stage: :received, path: "lot\n{lot}" }
  @record(Entry {
    at,
    lot,
    basis: :downtime,
    event: :arrived(FolderId { inode: lot, born_nanos: 0 }, place),
  })

  @record(Entry { at, lot, basis: :seen, event: :sheet_saved(cupping("ann", "84")) })
  @save(lab())
}

fn with_lots(count: Int) -> Journal {
  var journal = Journal.open(lab())
  for _ in 0..count { journal.add_lot() }
  journal
}

test "what was saved is read back after a power cut" {
  var journal = with_lots(2)
  journal.record_rules("approval")
  journal.save(lab())
  Disk.restart(each(0..4))
  reopened = Journal.open(lab())
  expect reopened.book == journal.book and reopened.rules_text == "approval"
}

test "a torn end is set aside, and the journal goes on" {
  _ = with_lots(2)
  whole = Fs.files[file]
  Fs.files[file] = whole[..whole.size - each(1, 2, 100)]
  expect with_lots(2).book.lots.size == 3 and lot_count() == 3
  expect io.list_names("lab/.lots").any(name => name.starts_with("journal.torn-"))
}

test "damage before the end is refused, and left as it is" {
  _ = with_lots(3)
  lines = Fs.files[file].utf8_lossy().lines().map(line => "{line}\n")
  damaged = lines[0] + each("", lines[1].replace("84", "94")) + lines[2]
  Fs.files[file] = damaged.bytes
  expect lot_count() fails Damage.bad_line(2)
  expect Fs.files[file] == damaged.bytes
}

test "a journal whose line endings were changed is refused, and not started over" {
  _ = with_lots(3)
  Fs.files[file] = Fs.files[file].replace("\n", each("\r\n", "\r"))
  expect lot_count() fails Damage.bad_line(1)
}

type Harm = typo | wrong_checksum | carriage_return | lost_ending | lost_half

fn harmed(line: Str, harm: Harm?) -> Text {
  match harm else return "{line}\n" {
    :typo => "{line.replace("84", "94")}\n"
    :wrong_checksum => "x{line[1..]}\n"
    :carriage_return => "{line}\r\n"
    :lost_ending => line
    :lost_half => "{line[..line.size / 2]}\n"
  }
}

test "however its lines are damaged, the journal is refused or loses only the last" (
  harms: [Harm?; 4],
) {
  _ = with_lots(4)
  lines = Fs.files[file].utf8_lossy().lines()
  damaged = List.filled_by(4, at => harmed(lines[at], harms[at])).join("")
  Fs.files[file] = damaged.bytes
  good_count = harms.find_where(harm => harm is not none) else 4
  if good_count >= 3 {
    expect lot_count() == good_count
  } else {
    expect lot_count() fails Damage.bad_line(good_count + 1)
    expect Fs.files[file] == damaged.bytes
  }
}

test "a failed save loses nothing, and repeats nothing" {
  var journal = with_lots(1)
  if each(true, false) { Fs.free_bytes = 10 } else { Fs.failing_syncs = 1 }
  expect journal.add_lot() fails io.Error { .. }
  Fs.free_bytes = 1 << 20
  journal.add_lot()
  Disk.restart(0)
  expect Journal.open(lab()).book == journal.book
}

test "a journal that's replaced under the daemon isn't added to" {
  var journal = with_lots(1)
  io.remove(file)
  expect journal.add_lot() fails Damage.changed
}

// An earlier version wrote this. A lot was copied, and the copy's sheet was removed.
const old_journal: [u8] = embed "old_journal.txt"

test "what an old journal called a correction still reads as one" {
  _ = with_lots(0)
  Fs.files[file] = old_journal
  book = Journal.open(lab()).book
  expect wording.history(book, 2).ends_with("  correction: cupping.sheet removed\n")
  expect book.lot(2).is_corrected
}
