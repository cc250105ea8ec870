// Whether the daemon moves a lot forward by itself, and if not, why not. The review, `why` and the
// board all go by `first_obstacle`.
import ./ledger { Lot }
import ./rules { AutomaticExit, Rules, is_permitted }
import ./sheets { Sheet }
import ./stages { Stage }

// What keeps the daemon from making a move. If several do, the first here is the one to give.
pub table Obstacle | words: Str {
  not_automatic    | "a grader may drag it there"
  copied           | "a grader has to drag it there, because it's a copy"
  corrected        | "a grader has to drag it there, because one of its numbers was corrected"
  sent_back        | "it was sent back, so it waits for a drag or a change to its sheets"
  two_moves        | "a grader has to choose, because it qualifies for more than one automatic move"
}

// Returns the stage that the daemon should move a lot to.
pub fn next_advance(lab_rules: Rules, lot: Lot, lot_sheets: [Sheet]) -> Stage? {
  claim if result is some(to) { is_permitted(lab_rules, lot.stage, to, lot_sheets) }
  claim lot.originals.is_empty() or result != :approved

  exits = lab_rules.automatic_exits(lot.stage, lot_sheets)
  exits.first_where(exit => first_obstacle(lot, exits, exit.to) is none)?.to
}

// Returns none if the daemon is about to make this move.
pub fn obstacle(lab_rules: Rules, lot: Lot, lot_sheets: [Sheet], to: Stage) -> Obstacle? {
  first_obstacle(lot, lab_rules.automatic_exits(lot.stage, lot_sheets), to)
}

fn first_obstacle(lot: Lot, exits: [AutomaticExit], to: Stage) -> Obstacle? {
  if not exits.any(exit => exit.to == to) { return :not_automatic }

  // If a lot qualifies for two automatic moves, the rules disagree, and a person has to choose.
  // That's so for a copy too, so its being one isn't the reason then.
  qualifies = exits.any(exit => exit.to == to and may_take(lot, exit))
  has_two_moves = qualifies and exits.any(exit => exit.to != to and may_take(lot, exit))

  if lot.needs_a_grader_for(to) and not has_two_moves { return :copied }
  if not qualifies { return :corrected }
  if lot.is_held { return :sent_back }
  if has_two_moves { :two_moves } else { none }
}

fn may_take(lot: Lot, exit: AutomaticExit) -> Bool {
  not (exit.is_unless_corrected and lot.is_corrected)
}
