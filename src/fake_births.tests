import io
import sim
import ./folders { Births }

// The fake disk gives out inode numbers in order, so they will do for birth times.
pub data FakeBirths {}

pub FakeBirths is Births {
  fn nanos(self, folder: io.Folder) -> Int {
    if sim.should_fail("birth time") { fail folder.error("", :other) }
    (folder.stat() else fail folder.error("", :missing)).inode
  }
}
