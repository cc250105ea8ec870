import io
import ./folders { Births }

// The fake disk doesn't reuse inode numbers, so one birth time will do for every folder.
pub data FakeBirths {}

pub FakeBirths is Births {
  fn nanos(self, _folder: io.Folder) -> Int { 0 }
}
