// Decides which stage a lot belongs in, given where it has been and what its sheets say.
import ./rules { Rules, all_met, is_permitted }
import ./sheets { Sheet }
import ./stages { Stage }

// A stage that a lot turned up in. Unless its move there was seen, it may have come by way of
// others.
pub data Stop { stage: Stage, is_seen: Bool }

// A route lists every stage, from the first to the last.
pub type Ruling = stays | legal(route: List<Stage>) | illegal(from: Stage)

pub data Verdict {
  rulings: List<Ruling>,  // one for each stop
  is_withdrawn: Bool,     // it had got to Approved, but its sheets no longer pass
  home: Stage,
}

// The stage that these rulings take a lot to, as the ledger would apply them.
pub spec fn stage_after(start: Stage, rulings: [Ruling]) -> Stage {
  last = rulings.last() else return start
  if last is :legal(route) and route.last() is some(end) { return end }
  stage_after(start, rulings[..rulings.size - 1])
}

// Where a lot that doesn't move belongs.
pub spec fn kept_stage(lab_rules: Rules, stage: Stage, lot_sheets: [Sheet]) -> Stage {
  if stage == :approved and not lab_rules.approves(lot_sheets) { :cupped } else { stage }
}

// The route has a step, and the rules permit every one.
pub spec fn is_permitted_route(lab_rules: Rules, route: [Stage], lot_sheets: [Sheet]) -> Bool {
  route.size >= 2
    and every i in 1..route.size { is_permitted(lab_rules, route[i - 1], route[i], lot_sheets) }
}

// Whether this is a right ruling on a lot that had reached `from`. A drag that was seen is legal
// just if the rules permit it, and a reconstructed route is one that could have happened.
pub spec fn is_sound(
  lab_rules: Rules,
  from: Stage,
  stop: Stop,
  lot_sheets: [Sheet],
  ruling: Ruling,
) -> Bool {
  match ruling {
    :stays => from == stop.stage
    :legal(route) => from != stop.stage
      and is_permitted_route(lab_rules, route, lot_sheets)
      and route[0] == from
      and route[route.size - 1] == stop.stage
      and (route.size == 2 or not stop.is_seen)
    :illegal(origin) => origin == from
      and from != stop.stage
      and not is_permitted(lab_rules, from, stop.stage, lot_sheets)
  }
}

pub fn judge(lab_rules: Rules, start: Stage, stops: [Stop], lot_sheets: [Sheet]) -> Verdict {
  // A lot stays in Approved only if its sheets satisfy the rules.
  claim if result.home == :approved {
    lab_rules.approval.size > 0 and all_met(lab_rules, lab_rules.approval, lot_sheets)
  }

  // An approval that still holds is never taken from a lot that hasn't left Approved.
  claim if start == :approved
      and stops.all(stop => stop.stage == :approved)
      and lab_rules.approves(lot_sheets) {
    result.home == :approved
  }

  claim if stops.all(stop => stop.stage == start) {
    result.home == kept_stage(lab_rules, start, lot_sheets)
  }

  // A drag stands if the rules permit it, and is undone if they don't.
  claim if stops.size == 1 and stops[0].is_seen {
    result.home
      == if is_permitted(lab_rules, start, stops[0].stage, lot_sheets) {
        stops[0].stage
      } else {
        kept_stage(lab_rules, start, lot_sheets)
      }
  }

  // The daemon acts on the rulings and on `is_withdrawn`, so those have to lead to `home`.
  spec earned = stage_after(start, result.rulings)
  claim result.is_withdrawn == (earned == :approved and not lab_rules.approves(lot_sheets))
  claim result.home == if result.is_withdrawn { :cupped } else { earned }

  // Each stop is ruled on from where the earlier ones left the lot.
  claim result.rulings.size == stops.size
  claim every i in 0..stops.size {
    is_sound(
      lab_rules,
      stage_after(start, result.rulings[..i]),
      stops[i],
      lot_sheets,
      result.rulings[i],
    )
  }

  var rulings = List<Ruling>(), reached = start
  for at, stop in stops {
    invariant rulings.size == at and reached == stage_after(start, rulings)
    invariant every i in 0..at {
      is_sound(lab_rules, stage_after(start, rulings[..i]), stops[i], lot_sheets, rulings[i])
    }

    invariant if every i in 0..at { stops[i].stage == start } { reached == start }

    ruling = rule_on(lab_rules, reached, stop, lot_sheets)
    if ruling is :legal(_) { reached = stop.stage }
    rulings.push(ruling)
  }

  is_withdrawn = reached == :approved and not lab_rules.approves(lot_sheets)
  Verdict { rulings, is_withdrawn, home: if is_withdrawn { :cupped } else { reached } }
}

fn rule_on(lab_rules: Rules, from: Stage, stop: Stop, lot_sheets: [Sheet]) -> Ruling {
  claim is_sound(lab_rules, from, stop, lot_sheets, result)

  if from == stop.stage { return :stays }
  if lab_rules.allows(from, stop.stage, lot_sheets) { return :legal([from, stop.stage]) }
  if stop.is_seen { return :illegal(from) }

  for detour in detours {
    route = [from] + detour + [stop.stage]
    if is_legal(lab_rules, route, lot_sheets) { return :legal(route) }
  }

  :illegal(from)
}

fn is_legal(lab_rules: Rules, route: [Stage], lot_sheets: [Sheet]) -> Bool {
  claim if result {
    every i in 1..route.size { is_permitted(lab_rules, route[i - 1], route[i], lot_sheets) }
  }

  for step in 1..route.size {
    if not lab_rules.allows(route[step - 1], route[step], lot_sheets) { return false }
  }

  true
}

// Every list of stages that a shortest route could have between its two ends, shortest first.
const detours: List<List<Stage>> = list_detours()

fn list_detours() -> List<List<Stage>> {
  var all = List<List<Stage>>(), longest: List<List<Stage>> = [[]]
  for _ in 0..Stage.all.size - 2 {
    longest = longest.flat_map(
      detour => Stage.all.filter(next => not detour.has(next)).map(next => detour + [next])
    )
    all.extend(longest)
  }

  all
}
