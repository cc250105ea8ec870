// The lab lead's rules, and which moves they allow.
import ./needs { Column, Need }
import ./rounds { Repeat }
import ./sheets { Sheet }
import ./stages { Stage }

pub type Mode = by_hand | automatic | automatic_unless_corrected

// A grader may make any move whose needs are met, whatever its mode.
pub data Move { from: Stage, to: Stage, mode: Mode = :by_hand, needs: List<Need> = [] }

pub data Timing {
  // A folder is judged once it has been quiet for this long.
  settle: Duration = 2s,
  // A folder that never goes quiet is judged after this long.
  patience: Duration = 1m,
  // How often every folder is read again, for changes that the system doesn't report.
  audit: Duration = 5m,
}

pub data Rules {
  moves: List<Move>,
  approval: List<Need>,
  repeats: List<Repeat> = [],
  // The kinds of sheet that count for a copy, even if they were copied.
  shared_kinds: List<Text> = [],
  timing: Timing = Timing {},
}

pub spec fn all_met(rules: Rules, wanted: [Need], lot_sheets: [Sheet]) -> Bool {
  every need in wanted { rounds.meets(rules.repeats, need, lot_sheets) }
}

// A need under `approval` looks at a sheet that isn't shared.
pub spec fn rests_on_own_sheet(rules: Rules, lot_sheets: [Sheet]) -> Bool {
  any need in rules.approval {
    any sheet in lot_sheets {
      sheet.kind == need.test.kind()
        and not sheet.is_shared
        and rounds.is_current(rules.repeats, sheet, lot_sheets)
    }
  }
}

pub spec fn passes(rules: Rules, lot_sheets: [Sheet]) -> Bool {
  rules.approval.size > 0
    and all_met(rules, rules.approval, lot_sheets)
    and rests_on_own_sheet(rules, lot_sheets)
}

// An approval doesn't depend on the kinds of sheet that it doesn't read.
pub proof fn other_kinds_are_ignored(rules: Rules, these: [Sheet], those: [Sheet]) {
  require passes(rules, these)
  require every need in rules.approval { needs.differ_only_outside(need.test.kind(), these, those) }
  claim passes(rules, those)

  prove every need in rules.approval {
    rounds.meets(rules.repeats, need, those) returns _ and rounds.meets(rules.repeats, need, those)
  } by {
    rounds.other_kinds_are_ignored(rules.repeats, need, these, those)
  }

  prove every need in rules.approval {
    these.filter(sheet => sheet.kind == need.test.kind())
      == those.filter(sheet => sheet.kind == need.test.kind())
  } by {
    needs.same_of_kind(need.test.kind(), these, those)
  }
}

// The lab lead wrote a move between these stages, and the sheets meet its needs.
pub spec fn is_permitted(rules: Rules, from: Stage, to: Stage, lot_sheets: [Sheet]) -> Bool {
  (to != :approved or passes(rules, lot_sheets)) and any move in rules.moves {
    move.from == from and move.to == to and all_met(rules, move.needs, lot_sheets)
  }
}

pub fn Rules.approves(self, lot_sheets: [Sheet]) -> Bool {
  claim result == passes(self, lot_sheets)

  // A lot that shares no sheet only has to meet the needs.
  claim if every sheet in lot_sheets { not sheet.is_shared } {
    result == (@approval.size > 0 and all_met(self, @approval, lot_sheets))
  }

  // Whatever the rules say, a lot with no sheets that count isn't approved.
  claim if lot_sheets.is_empty() { not result }

  not @approval.is_empty()
    and @approval.all(need => rounds.meets(@repeats, need, lot_sheets))
    and not @is_all_shared(lot_sheets)
}

// Whether `approval` looks at nothing but shared sheets. A copy that was approved on those would
// have inherited its original's approval.
fn Rules.is_all_shared(self, lot_sheets: [Sheet]) -> Bool {
  lot_sheets.any(sheet => sheet.is_shared)
    and not @approval.any(need => rounds.has_own(@repeats, need.test.kind(), lot_sheets))
}

// What an objection is about, before it's put into words.
pub type Ground = no_such_move(from: Stage, to: Stage) | unmet(Need) | all_shared

// Says why a lot can't be in Approved.
pub fn Rules.approval_shortfalls(self, lot_sheets: [Sheet]) -> List<Text> {
  claim if @approval.size > 0 { result.is_empty() == passes(self, lot_sheets) }

  @grounds_against_approval(lot_sheets).map(ground => @objection(ground, lot_sheets))
}

fn Rules.grounds_against_approval(self, lot_sheets: [Sheet]) -> List<Ground> {
  claim if @approval.size > 0 { result.is_empty() == passes(self, lot_sheets) }

  unmet = @unmet(@approval, lot_sheets)
  if unmet.is_empty() and @is_all_shared(lot_sheets) { [:all_shared] } else { unmet }
}

pub fn Rules.allows(self, from: Stage, to: Stage, lot_sheets: [Sheet]) -> Bool {
  claim result == is_permitted(self, from, to, lot_sheets)

  @moves.any(move => move.from == from and move.to == to and @is_open(move, lot_sheets))
}

fn Rules.is_open(self, move: Move, lot_sheets: [Sheet]) -> Bool {
  move.needs.all(need => rounds.meets(@repeats, need, lot_sheets))
    and (move.to != :approved or @approves(lot_sheets))
}

// Says why a move isn't allowed.
pub fn Rules.objections(self, from: Stage, to: Stage, lot_sheets: [Sheet]) -> List<Text> {
  // A move that's refused always has a reason to give, and one that's allowed has none.
  claim if @approval.size > 0 {
    result.is_empty() == is_permitted(self, from, to, lot_sheets)
  }

  @grounds_against(from, to, lot_sheets).map(ground => @objection(ground, lot_sheets))
}

// Of several rules for the move, this picks the closest to being met.
pub fn Rules.grounds_against(self, from: Stage, to: Stage, lot_sheets: [Sheet]) -> List<Ground> {
  var grounds: List<Ground> = @closest_unmet(from, to, lot_sheets) else [:no_such_move(from, to)]
  if to == :approved {
    for ground in @grounds_against_approval(lot_sheets) { grounds.push_unique(ground) }
  }

  grounds
}

// Returns none if there's no rule for the move.
fn Rules.closest_unmet(self, from: Stage, to: Stage, lot_sheets: [Sheet]) -> List<Ground>? {
  claim (result is some(unmet) and unmet.is_empty()) == any move in @moves {
    move.from == from and move.to == to and all_met(self, move.needs, lot_sheets)
  }

  options = @moves
    .filter(move => move.from == from and move.to == to)
    .map(move => @unmet(move.needs, lot_sheets))
  options.min_by(option => option.size)
}

fn Rules.unmet(self, wanted: [Need], lot_sheets: [Sheet]) -> List<Ground> {
  claim result.is_empty() == all_met(self, wanted, lot_sheets)

  wanted
    .filter(need => not rounds.meets(@repeats, need, lot_sheets))
    .map(need => Ground.unmet(need))
}

pub fn Rules.objection(self, ground: Ground, lot_sheets: [Sheet]) -> Text {
  match ground {
    :no_such_move(from, to) => @no_such_move(from, to)
    :unmet(need) => "needs {need.words}, but {rounds.finding(@repeats, need, lot_sheets)}"
    :all_shared =>
      "needs a sheet of its own to be approved on, but all that count for that are shared"
  }
}

fn Rules.no_such_move(self, from: Stage, to: Stage) -> Text {
  exits = @exits(from).map(stage => stage.folder)
  if exits.is_empty() { return "no rule lets a lot leave {from.folder}" }
  "a lot can't go from {from.folder} to {to.folder}, only to {exits.join(" or ")}"
}

fn Rules.has_need(self, is_match: fn(Need) -> Bool) -> Bool {
  @approval.any(is_match)
    or @moves.any(move => move.needs.any(is_match))
    or @repeats.any(repeat => repeat.needs.any(is_match))
}

// Whether any need looks at sheets of this kind.
pub fn Rules.reads(self, kind: Str) -> Bool { @has_need(need => need.test.kind() == kind) }

pub fn Rules.reads_column(self, column: Column) -> Bool {
  @has_need(need => need.test.reads(column))
}

pub fn Rules.exits(self, from: Stage) -> List<Stage> {
  Stage.all.filter(to => @moves.any(move => move.from == from and move.to == to))
}

pub fn Rules.forward_exits(self, from: Stage) -> List<Stage> {
  @exits(from).filter(to => to.rank > from.rank)
}

// Whether an automatic rule for this move has its needs met, even one that a correction would stop.
pub fn Rules.has_automatic_rule(self, from: Stage, to: Stage, lot_sheets: [Sheet]) -> Bool {
  @moves.any(move => {
    move.from == from and move.to == to and move.mode != :by_hand and @is_open(move, lot_sheets)
  })
}

// Returns the stages that a lot qualifies to be moved to without a person.
pub fn Rules.automatic_exits(
  self,
  from: Stage,
  lot_sheets: [Sheet],
  is_corrected: Bool,
) -> List<Stage> {
  claim every to in result { is_permitted(self, from, to, lot_sheets) }

  Stage.all.filter(to => @moves.any(move => {
    move.from == from
      and move.to == to
      and move.mode.is_automatic(is_corrected)
      and @is_open(move, lot_sheets)
  }))
}

table Mode.is_automatic(self, is_corrected: Bool) -> Bool {
  :automatic                  | _     => true
  :automatic_unless_corrected | false => true
  _                           | _     => false
}
