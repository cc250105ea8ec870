// The daemon's event loop.
import error
import io
import tasks
import ./folders
import ./journal { Journal }
import ./questions
import ./rulebook { Rulebook }
import ./socket { Server }
import ./tracker { Tracker }
import ./watcher

// Watches a lab until the task is canceled.
pub fn run(path: Path) {
  // The daemon has no way to remove or replace a grader's file. Beyond its journal, its fence and
  // its socket, all that it can do is make new names, by calls that fail if the name is taken.
  claim never uses files except [
    files.read,
    io.Folder.open_to_edit,
    io.Folder.lock,
    io.Folder.make_folders,
    io.Folder.rename_new,
    io.Folder.save_new,
    io.Folder.create_new,
    io.Folder.sync,
    io.File.close,
    Journal.open,
    Journal.save,
    watcher.touch_fence,
    Server.listen,
  ]

  // Every move goes through the one function that saves the journal first.
  claim never uses io.Folder.rename_new except [Tracker.carry_out]
  claim never uses folders.move except [Tracker.tend]

  // Every entry comes from a review, or else decides nothing.
  claim never uses Journal.record except [Tracker.record_review, Tracker.record_event]

  // Rules only come into force through the one function that asks the watch about their read.
  claim never uses Rulebook.adopt except [Tracker.reload_rules]
  claim never uses rulebook.read except [Tracker.reload_rules]

  top = io.Folder.open_to_edit(path)

  // The system releases the lock however this process ends, so it's never left stale.
  _lock = top.lock(0s) catch io.Error { reason: :busy, .. } {
    fail error.other("another daemon is watching this lab")
  }

  folders.check_lab(top)
  var lab = Tracker.start(path, top)
  var server = Server.listen(path)
  Log.line("watching {path.display()}")
  while not tasks.is_canceled() {
    tasks.uncanceled(forever, () => lab.work())
    server.wait_beside(() => lab.wait())
    server.reply(question => questions.answer(lab, question))
  }
}
