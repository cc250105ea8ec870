// The ledger, and the file that it's rebuilt from. Each save adds one line, which is a checksum and
// a batch of JSON, so a crash keeps all of a batch or none of it.
import crc
import io
import json { Json }
import streams
import system
import ./copies { is_inherited }
import ./ledger { Entry, Ledger }

// This folder in the lab is the daemon's own.
pub const own_folder = ".lots"
const path = ".lots/journal"

data Batch { number: Int, entries: List<Entry> = [], rules_text: Text? = none }
Batch is Json { is_saved = true }

// The daemon can't go on after either of these, since it would build on a false history.
pub type Damage = bad_line(Int) | changed

pub Damage is Shown {
  fn text(self) -> LogLine {
    match self {
      :bad_line(number) => "line {number} of .lots/journal is damaged or from a newer version"
      :changed => "another program has changed .lots"
    }
  }
}

pub type Journal {
  pub readonly book: Ledger,
  // The last rules that were free of mistakes.
  pub readonly rules_text: Text? = none,
  unsaved: Batch = Batch { number: 1 },
  saved_size: Size = 0,
  bookmark: io.Bookmark? = none,
}

pub fn Journal.open(top: io.Folder) -> Journal {
  top.make_folders(own_folder)
  var log = top.open_appender(path), journal = Journal { book: Ledger.new() }
  journal.replay(log.file)
  if journal.saved_size < log.size {
    keep_torn_end(top, log.file, journal.saved_size, log.size)
    log.cut_to(journal.saved_size)
  }

  // The last run may have been killed before its sync, and we're about to act on what it wrote.
  log.sync()
  journal.bookmark = log.into_bookmark()
  journal
}

// A crash can only spoil the last batch, so any sign of a batch after a bad one means other
// damage.
fn Journal.replay(edit self, file: io.File) {
  var lines = streams.LineReader.new(system.no_limit), is_torn = false
  while file.next_line(edit lines) {
    line = lines.line_with_ending()
    damage = Damage.bad_line(@unsaved.number)
    body = checked_body(line) else {
      if has_batch_after(line, @unsaved.number) { fail damage }
      is_torn = true
      continue
    }

    batch = json.decode_saved<Batch>(body) catch _ { fail damage }
    if is_torn or batch.number != @unsaved.number { fail damage }
    for entry in batch.entries {
      if not @book.accepts(entry) { fail damage }
      @book.apply(entry)
    }

    if batch.rules_text is not none { @rules_text = batch.rules_text }
    @mark_saved(line.size)
  }
}

// No text in a batch can look like the start of another, since its quotes are escaped.
fn has_batch_after(line: [u8], number: Int) -> Bool {
  text = line.utf8_lossy()
  text.split_text(`{"number":`).any(rest => rest.cut(',').0.to_int() is some(n) and n > number)
}

fn checksum(body: [u8]) -> Text { Int(crc.crc32c(0, body)).hex(8) }

fn checked_body(line: [u8]) -> [u8]? {
  (sum, some(body)) = (try line.strip_suffix("\n")).cut(' ') else return none
  if sum == checksum(body).bytes { body } else { none }
}

// What looks like a torn end could also be a careless edit, so it isn't thrown away.
fn keep_torn_end(top: io.Folder, file: io.File, from: Size, to: Size) {
  torn = file.read_exact(from, to - from) else fail Damage.changed
  name = "{path}.torn-{checksum(torn)}"
  top.save_new(name, torn) catch io.Error { reason: :exists, .. } {}
  Log.line("the journal's last batch was incomplete, and is now in {name}")
}

fn Journal.mark_saved(edit self, size: Size) {
  @saved_size += size
  @unsaved = Batch { number: @unsaved.number + 1 }
}

// The ledger changes at once, and the file at the next `save`.
pub fn Journal.record(edit self, entry: Entry) {
  // Whatever happens to one lot, every other lot's sheets are as much its own as they were.
  claim every lot in (old @book).lots {
    lot.id == entry.lot or every _, sheet in lot.sheets {
      sheet.flaw is not none
        or is_inherited(@book, lot, sheet) == is_inherited(old @book, lot, sheet)
    }
  }

  @book.apply(entry)
  @unsaved.entries.push(entry)
}

pub fn Journal.record_rules(edit self, text: Str) {
  @rules_text = text
  @unsaved.rules_text = text
}

pub fn Journal.is_saved(self) -> Bool {
  @unsaved.entries.is_empty() and @unsaved.rules_text is none
}

// Makes all that has been recorded durable. After an io.Error, it can be called again.
pub fn Journal.save(edit self, top: io.Folder) {
  if @is_saved() { return }

  // There's no bookmark after a failed save, which may have left part of a line.
  had_bookmark = @bookmark is not none
  var log = top.open_appender(path, @bookmark.take())
  is_as_we_left_it = log.change is not :other and log.size == @saved_size
  if log.size < @saved_size or (had_bookmark and not is_as_we_left_it) { fail Damage.changed }

  body = json.encode(@unsaved)
  line = "{checksum(body)} {body}\n"
  log.cut_to(@saved_size)
  log.add(line)
  log.sync()
  @mark_saved(line.size)
  @bookmark = log.into_bookmark()
}
