// The daemon's event loop.
import error
import io
import tasks
import ./folders
import ./questions
import ./socket { Server }
import ./tracker { Tracker }

// Watches a lab until the task is canceled.
pub fn run(path: Path) {
  top = io.Folder.open_to_edit(path)

  // The system releases the lock however this process ends, so it's never left stale.
  _lock = top.lock(0s) catch io.Error { reason: :busy, .. } {
    fail error.other("another daemon is watching this lab")
  }

  folders.check_lab(top)
  var lab = Tracker.start(path, top)
  var server = Server.listen(path)
  Log.line("watching {path.display()}")
  while not tasks.is_canceled() {
    tasks.uncanceled(forever, () => lab.work())
    server.wait_beside(() => lab.wait())
    server.reply(question => questions.answer(lab, question))
  }
}
