import io
import sim
import ./folders { Births }

// The fake disk doesn't reuse inode numbers, so one birth time will do for every folder.
pub data FakeBirths {}

pub FakeBirths is Births {
  fn nanos(self, folder: io.Folder) -> Int {
    if sim.should_fail("birth time") { fail folder.error("", :other) }
    0
  }
}
