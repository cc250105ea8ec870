// A kind of sheet that has a `repeat` rule comes in rounds, each of which replaces the one before.
import ./needs { Need, of_kind }
import ./sheets { Round, Sheet }

pub type Limit = Int where it >= 2

// Allows a round up to `limit`, if the round before it meets the needs.
pub data Repeat { kind: Text, limit: Limit, needs: List<Need> = [] }

pub fn is_repeated(repeats: [Repeat], kind: Str) -> Bool {
  repeats.any(repeat => repeat.kind == kind)
}

// Here and below, `relevant` is a lot's sheets of one kind.
pub spec fn sheets_in(relevant: [Sheet], round: Int) -> [Sheet] {
  relevant.filter(sheet => sheet.round() == round)
}

// The round has sheets, which meet the needs of a rule whose limit reaches the next one.
pub spec fn leads_on(repeats: [Repeat], kind: Str, relevant: [Sheet], round: Int) -> Bool {
  sheets_in(relevant, round).size > 0 and any repeat in repeats {
    repeat.kind == kind
      and round + 1 <= repeat.limit
      and every need in repeat.needs { need.is_met(sheets_in(relevant, round)) }
  }
}

pub spec fn is_allowed(repeats: [Repeat], kind: Str, relevant: [Sheet], round: Int) -> Bool {
  every earlier in 1..round { leads_on(repeats, kind, relevant, earlier) }
}

// Every sheet can be used, and this is the highest round that has one.
pub spec fn is_latest(relevant: [Sheet], round: Int) -> Bool {
  (round == 1 or any sheet in relevant { sheet.round() == round })
    and every sheet in relevant { sheet.round() is some(own) and own <= round }
}

// Whether the sheets that count meet a need.
pub fn meets(repeats: [Repeat], need: Need, lot_sheets: [Sheet]) -> Bool {
  spec own_kind = need.test.kind()
  spec own = lot_sheets.filter(sheet => sheet.kind == own_kind)

  // A kind with no `repeat` rule is judged on all its sheets, whatever they say of rounds.
  claim if every repeat in repeats { repeat.kind != own_kind } { result == need.is_met(lot_sheets) }

  // Otherwise a need is met just when the latest round is allowed, and meets it alone.
  claim if any repeat in repeats { repeat.kind == own_kind } {
    result == any round: Round {
      is_latest(own, round)
        and is_allowed(repeats, own_kind, own, round)
        and need.is_met(sheets_in(own, round))
    }
  }

  // No need is met for lack of sheets, or by overlooking one that can't be read, in any round.
  claim if result {
    any sheet in lot_sheets { sheet.kind == own_kind }
      and every sheet in lot_sheets { sheet.kind != own_kind or sheet.flaw is none }
  }

  // Nobody can cup until a lot passes: one sheet that's beyond every limit stops it.
  claim if result and any repeat in repeats { repeat.kind == own_kind } {
    every sheet in own {
      sheet.round() is some(round)
        and any repeat in repeats { repeat.kind == own_kind and round <= repeat.limit }
    }
  }

  kind = need.test.kind()
  if not is_repeated(repeats, kind) { return need.is_met(lot_sheets) }
  relevant = of_kind(lot_sheets, kind)
  prove identical(relevant, own)
  round = counting_round(repeats, kind, relevant) else return false
  prove is_latest(own, round) and is_allowed(repeats, own_kind, own, round)
  prove round == 1 or leads_on(repeats, own_kind, own, round - 1)
  prove identical(of_round(relevant, round), sheets_in(own, round))
  need.is_met(of_round(relevant, round))
}

// Whether a need on the sheet's kind looks at it.
pub spec fn is_current(repeats: [Repeat], sheet: Sheet, lot_sheets: [Sheet]) -> Bool {
  (every repeat in repeats { repeat.kind != sheet.kind })
    or (sheet.round() is some(round)
      and is_latest(lot_sheets.filter(other => other.kind == sheet.kind), round))
}

// Whether a need on this kind looks at any sheet that isn't shared.
pub fn has_own(repeats: [Repeat], kind: Str, lot_sheets: [Sheet]) -> Bool {
  claim result == any sheet in lot_sheets {
    sheet.kind == kind and not sheet.is_shared and is_current(repeats, sheet, lot_sheets)
  }

  relevant = of_kind(lot_sheets, kind)
  if not is_repeated(repeats, kind) { return relevant.any(sheet => not sheet.is_shared) }
  round = highest_round(relevant) else return false
  relevant.any(sheet => not sheet.is_shared and sheet.round() == round)
}

// A need doesn't depend on the sheets of other kinds, or on their rounds.
pub proof fn other_kinds_are_ignored(
  repeats: [Repeat],
  need: Need,
  these: [Sheet],
  those: [Sheet],
) {
  require needs.differ_only_outside(need.test.kind(), these, those)
  claim if meets(repeats, need, these) returns verdict {
    meets(repeats, need, those) returns _ and meets(repeats, need, those) == verdict
  }

  needs.same_of_kind(need.test.kind(), these, those)
  needs.other_kinds_are_ignored(need, these, those)
}

// Whether the sheets would meet all the needs, if they could pick one round of each repeated kind
// to count, allowed or not.
pub fn could_meet(repeats: [Repeat], wanted: [Need], lot_sheets: [Sheet]) -> Bool {
  wanted.all(need => {
    kind = need.test.kind()
    if not is_repeated(repeats, kind) { return need.is_met(lot_sheets) }
    by_round = of_kind(lot_sheets, kind).group_by(sheet => sheet.round())
    by_round.any((round, group) => {
      round is not none and wanted.all(other => other.test.kind() != kind or other.is_met(group))
    })
  })
}

// Says how the sheets fall short of a need that they don't meet.
pub fn finding(repeats: [Repeat], need: Need, lot_sheets: [Sheet]) -> Text {
  kind = need.test.kind()
  if not is_repeated(repeats, kind) { return need.test.finding(lot_sheets) }
  relevant = of_kind(lot_sheets, kind)
  round = counting_round(repeats, kind, relevant) else return obstacle(relevant)
  need.test.finding(of_round(relevant, round))
}

// A round of one kind of sheet.
pub data KindRound { kind: Text, round: Round }

pub fn KindRound.words(self) -> Text { "round {@round} of {@kind}" }

// Returns the rounds past the first that count for a lot.
pub fn repeated(repeats: [Repeat], lot_sheets: [Sheet]) -> List<KindRound> {
  kinds(repeats).filter_map(kind => {
    round = try counting_round(repeats, kind, of_kind(lot_sheets, kind))
    if round > 1 { KindRound { kind, round } } else { none }
  })
}

// Returns the next rounds that the rules would allow a lot, of the kinds that no sheet blocks.
pub fn on_offer(repeats: [Repeat], lot_sheets: [Sheet]) -> List<KindRound> {
  kinds(repeats).filter_map(kind => {
    relevant = of_kind(lot_sheets, kind)
    round = last_allowed(repeats, kind, relevant)
    if round > try highest_round(relevant) { KindRound { kind, round } } else { none }
  })
}

// Returns the sheets of each round that the rules allow. All first rounds are together, along with
// the kinds that aren't repeated.
pub fn allowed_groups(repeats: [Repeat], lot_sheets: [Sheet]) -> List<List<Sheet>> {
  first = lot_sheets.filter(sheet => not is_repeated(repeats, sheet.kind) or sheet.round() == 1)
  var groups: List<List<Sheet>> = [first]
  for kind in kinds(repeats) {
    relevant = of_kind(lot_sheets, kind)
    last = last_allowed(repeats, kind, relevant)
    for round, group in relevant.group_by(sheet => sheet.round()) {
      if round is some(number) and 1 < number <= last { groups.push(group) }
    }
  }

  groups
}

fn kinds(repeats: [Repeat]) -> List<Text> { Set.of(repeats.map(repeat => repeat.kind)).keys() }

// Returns the round that needs see, or none if a sheet blocks the kind.
fn counting_round(repeats: [Repeat], kind: Str, relevant: [Sheet]) -> Round? {
  claim every round: Round {
    (result == round) == (is_latest(relevant, round) and is_allowed(repeats, kind, relevant, round))
  }

  highest = try highest_round(relevant)
  if highest == 1 or highest <= last_allowed(repeats, kind, relevant) { highest } else { none }
}

// Returns none if a sheet can't be read, or has no usable round.
fn highest_round(relevant: [Sheet]) -> Round? {
  claim match result {
    some(round) => is_latest(relevant, round)
    none => any sheet in relevant { sheet.round() is none }
  }

  var highest: Round = 1
  for sheet in relevant { highest = max(highest, try sheet.round()) }
  highest
}

// The rules allow every round up to this one, which may have no sheets yet, and none after it.
fn last_allowed(repeats: [Repeat], kind: Str, relevant: [Sheet]) -> Round {
  claim is_allowed(repeats, kind, relevant, result)
    and not leads_on(repeats, kind, relevant, result)

  by_round = relevant.group_by(sheet => sheet.round())
  var round: Round = 1
  while by_round.get(round) is some(group) and allows_another(repeats, kind, round, group) {
    round += 1
  }

  round
}

fn allows_another(repeats: [Repeat], kind: Str, round: Round, group: [Sheet]) -> Bool {
  repeats.any(repeat => {
    repeat.kind == kind and round < repeat.limit and repeat.needs.all(need => need.is_met(group))
  })
}

fn of_round(relevant: [Sheet], round: Round) -> List<Sheet> {
  relevant.filter(sheet => sheet.round() == round)
}

// Describes the sheet that keeps any round from counting. A lot's sheets are in order of name.
fn obstacle(relevant: [Sheet]) -> Text {
  if relevant.first_where(sheet => sheet.round() is none) is some(sheet) {
    return "{sheet.name} {sheet.flaw?.words else "has no usable round"}"
  }

  round = highest_round(relevant) else panic("every sheet has a round")
  "{of_round(relevant, round)[0].name} is of round {round}, which the rules don't allow"
}
