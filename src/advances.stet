// Whether the daemon moves a lot forward by itself, and if not, why not. The review, `why` and the
// board all go by this.
import ./ledger { Lot }
import ./rules { Rules, is_permitted }
import ./sheets { Sheet }
import ./stages { Stage }

// What keeps the daemon from making a move. If several do, the first here is the one to give.
pub table Obstacle | words: Str {
  not_automatic    | "a grader may drag it there"
  copied           | "a grader has to drag it there, because it's a copy"
  corrected        | "a grader has to drag it there, because one of its numbers was corrected"
  sent_back        | "it was sent back, so it waits for a drag or a change to its sheets"
  two_moves        | "a grader has to choose, because it qualifies for more than one automatic move"
}

// Returns the stage that the daemon should move a lot to.
pub fn next_advance(lab_rules: Rules, lot: Lot, lot_sheets: [Sheet]) -> Stage? {
  claim if result is some(to) { is_permitted(lab_rules, lot.stage, to, lot_sheets) }
  claim lot.originals.is_empty() or result != :approved

  if lot.is_held { return none }  // This only saves checking the needs, which is slow.
  exits = lab_rules.automatic_exits(lot.stage, lot_sheets, lot.is_corrected)
  exits.first_where(to => first_obstacle(lot, exits, to) is none)
}

// Returns none if the daemon is about to make this move.
pub fn obstacle(lab_rules: Rules, lot: Lot, lot_sheets: [Sheet], to: Stage) -> Obstacle? {
  exits = lab_rules.automatic_exits(lot.stage, lot_sheets, lot.is_corrected)
  is_automatic = exits.has(to) or lab_rules.has_automatic_rule(lot.stage, to, lot_sheets)
  if is_automatic { first_obstacle(lot, exits, to) } else { :not_automatic }
}

// This is for a move whose automatic rule has its needs met. So it's among the lot's `exits`,
// unless a correction stops it.
fn first_obstacle(lot: Lot, exits: [Stage], to: Stage) -> Obstacle? {
  // If a lot qualifies for two automatic moves, the rules disagree, and a person has to choose.
  // That's so for a copy too, so its being one isn't the reason then.
  has_two_moves = exits.has(to) and exits.size > 1

  if lot.needs_a_grader_for(to) and not has_two_moves { return :copied }
  if not exits.has(to) { return :corrected }
  if lot.is_held { return :sent_back }
  if has_two_moves { :two_moves } else { none }
}
