// The stages of the workflow, each of which is a folder in the lab.
import json { Json }

// A move to a higher rank is a move forward.
pub table Stage | folder: Str | rank: Int {
  received      | "Received"  | 0
  roasted       | "Roasted"   | 1
  cupped        | "Cupped"    | 2
  approved      | "Approved"  | 3
  rejected      | "Rejected"  | 3
}

pub Stage is Json

pub fn Stage.of_folder(name: Str) -> Stage? { Stage.all.first_where(stage => stage.folder == name) }

pub fn Stage.is_final(self) -> Bool { self is :approved | :rejected }

// Where a lot's folder is. `path` is below the stage's folder, and is just a name unless the lot
// was dropped into another folder there.
pub data Place { stage: Stage, path: Text }

pub Place is Json

pub fn Place.is_nested(self) -> Bool { @path.contains("/") }
pub fn Place.name(self) -> Str { @path.cut_last('/').1 else @path }

// Returns its path below the lab's folder.
pub fn Place.in_lab(self) -> Text { "{@stage.folder}/{@path}" }
