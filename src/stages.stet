// The stages of the workflow, each of which is a folder in the lab.
import json { Json }

// A move to a higher rank is a move forward.
pub table Stage | folder: Str | rank: Int {
  received      | "Received"  | 0
  roasted       | "Roasted"   | 1
  cupped        | "Cupped"    | 2
  approved      | "Approved"  | 3
  rejected      | "Rejected"  | 3
}

pub Stage is Json

pub fn Stage.of_folder(name: Str) -> Stage? { Stage.all.first_where(stage => stage.folder == name) }

pub fn Stage.is_final(self) -> Bool { self is :approved | :rejected }
