// The renames that the daemon has made, and that the watch has yet to report. The watch can't tell
// them from a grader's drags, so this does.
import ./stages { Place }

pub type Kind =
  // It moved a lot, and the ledger has that already. It's the next move of that folder to `to`.
  | planned
  // It moved a folder that had just taken the lot's name, or moved that back. The reports may not
  // have brought that folder to `from` yet, so this one goes by its two places alone.
  | mistaken

data OwnMove { kind: Kind, from: Place, to: Place }

pub type OwnMoves { unreported: List<OwnMove> = [] }

pub fn OwnMoves.new() -> OwnMoves { OwnMoves {} }

pub fn OwnMoves.add(edit self, kind: Kind, from: Place, to: Place) {
  @unreported.push(OwnMove { kind, from, to })
}

// Takes in the report of a folder's rename. Returns none if a grader made it.
pub fn OwnMoves.follow(edit self, from: Place, to: Place) -> Kind? {
  at = @unreported.find_where(move => move.from == from and move.to == to)
  kind = at.map(found => @unreported.remove(found).kind)
  for edit move in @unreported {
    if move.is_of_folder_at(from) { move.from = to }
  }

  kind
}

// The folder at this place has been looked at or replaced, so its move won't be reported now.
pub fn OwnMoves.forget_folder(edit self, place: Place) {
  @unreported.retain(move => not move.is_of_folder_at(place))
}

// A report may have been lost in a gap, or may still come after it. A mistaken move can't be kept
// for that, since nothing else would ever forget it.
pub fn OwnMoves.note_gap(edit self) { @unreported.retain(move => move.kind == :planned) }

fn OwnMove.is_of_folder_at(self, place: Place) -> Bool { @kind == :planned and @from == place }
