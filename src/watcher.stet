// The inotify watch on a lab.
import file_watch
import io
import tasks
import unix
import ./journal { Damage }
import ./stages { Stage }

pub const rules_file = "rules.txt"
const fence = ".lots/fence"
const fence_timeout = 10s

pub unique type Watcher { tree: file_watch.TreeWatch }

fn is_skipped(path: [u8], _is_folder: Bool) -> Bool {
  is_in_stage = Stage.of_folder(path.cut('/').0.utf8_lossy()) is not none
  not (is_in_stage or [rules_file, journal.own_folder, fence].any(name => name.bytes == path))
}

// Closing a file that was open for writing is reported, and works even on a full disk.
pub fn touch_fence(top: io.Folder, create: Bool) { top.open_to_write(fence, create).close() }

pub fn Watcher.start(path: Path, top: io.Folder) -> Watcher {
  touch_fence(top, create: true)
  Watcher { tree: file_watch.watch_tree_filtered(path, [], is_skipped) }
}

// Returns nothing if the wait is cut short, and no change is lost then.
pub fn Watcher.wait(edit self, timeout: Duration) -> List<unix.Change> {
  tasks.limit_waits(timeout, () => @tree.next_skipping(is_skipped)) else []
}

// Passes on every change that was made before this call. Reports come in order, so it touches a
// file of its own and reads until that's reported, or until reports are lost.
pub fn Watcher.catch_up(edit self, top: io.Folder, handle: fn(unix.Change)) {
  touch_fence(top, create: false) catch io.Error { reason: :missing, .. } { fail Damage.changed }
  deadline = Clock.monotonic() + fence_timeout
  var has_caught_up = false
  while not has_caught_up {
    if Clock.monotonic() >= deadline { fail top.error(fence, :busy) }
    for change in @wait(deadline - Clock.monotonic()) {
      is_fence =
        change.name == fence.bytes and change.kind is :closed_after_write and not change.was_listed
      if is_fence or change.kind is :events_lost { has_caught_up = true }
      handle(change)
    }
  }
}
