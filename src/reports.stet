// Reports on the whole lab.
import unicode
import ./advances
import ./copies
import ./corrections
import ./ledger { Entry, Ledger, Lot }
import ./rounds
import ./rules { Rules }
import ./sheets { Sheet }
import ./stages { Stage }
import ./tracker { Tracker }
import ./wording { safe }

// Shows where things stand: what's wrong, and what each undecided lot is waiting for.
pub fn board(lab: Tracker) -> Text {
  book = lab.log.book
  lab_rules = lab.lab_rules.in_force
  counts = Stage.all.map(stage => "{stage.folder} {book.lots.count(lot => lot.is_in(stage))}")
  var text = "{counts.join(", ")}\n"
  for warning in warnings(lab) { text.add("! {safe(warning)}\n") }

  var rows = List<List<Text>>()
  for stage in Stage.all {
    for lot in book.lots {
      if not lot.is_in(stage) or (stage.is_final() and lot.plan is none) { continue }
      waits_for = hold_up(lab_rules, lot, copies.judged_sheets(book, lab_rules, lot))
      rows.push([stage.folder, "L{lot.id}", safe(lot.place.path), safe(waits_for)])
    }
  }

  if rows.is_empty() { text } else { "{text}\n{unicode.format_table(rows, [])}" }
}

fn warnings(lab: Tracker) -> List<Text> {
  var found = List<Text>()
  if lab.failure is some(failure) { found.push("the daemon is held up: {failure}") }
  if lab.lab_rules.problem is some(bad) {
    found.push("the last good rules are in force, because of rules.txt: {bad.problem}")
  }

  for _, trouble in lab.troubles { found.push(trouble) }
  unchecked = lab.unchecked_count()
  if unchecked > 0 {
    found.push("{unchecked.with_noun("folder", "folders")} still to be checked")
  }

  found
}

// Returns the first thing that keeps a lot from its next step toward approval.
fn hold_up(lab_rules: Rules, lot: Lot, lot_sheets: [Sheet]) -> Text {
  if lot.plan is some(plan) { return "on its way to {plan.to.folder}" }

  // That a lot waits for being a copy is shown whatever other moves it has.
  if lot.needs_a_grader_for(:approved)
      and advances.obstacle(lab_rules, lot, lot_sheets, :approved) is some(obstacle)
      and obstacle == :copied {
    return "to Approved: {obstacle.words}"
  }

  to = lab_rules.forward_exits(lot.stage).first() else return "no rule leads forward"
  grounds = lab_rules.grounds_against(lot.stage, to, lot_sheets)
  ground = grounds.first() else return "waiting for a grader to drag it"
  reason = lab_rules.objection(ground, lot_sheets)
  :unmet(need) = ground else return reason
  offers = rounds.on_offer(lab_rules.repeats, lot_sheets)
  next = offers.first_where(offer => offer.kind == need.test.kind()) else return reason
  "may have {next.words()}: {reason}"
}

// What the histories add up to.
data Totals {
  returns: Int = 0,
  withdrawals: Int = 0,
  corrections: Int = 0,
  repeated_lots: Int = 0,
  inferences: Int = 0,
  times_to_decide: List<Duration> = [],
  graders: Map<Text, Grader> = Map(),
}

data Grader {
  name: Text,
  scores: List<F64> = [],
  // How far each score was above the other graders' average for the same lot and round.
  differences: List<F64> = [],
  corrections: Int = 0,
}

// Sums up the journal, and shows how each grader's scores compare with the others'.
pub fn report(book: Ledger, lab_rules: Rules) -> Text {
  var totals = Totals {}
  for lot in book.lots {
    totals.add_history(book, lot)
    lot_sheets = copies.judged_sheets(book, lab_rules, lot)
    if not rounds.repeated(lab_rules.repeats, lot_sheets).is_empty() { totals.repeated_lots += 1 }
    for group in rounds.allowed_groups(lab_rules.repeats, lot_sheets) { totals.add_scores(group) }
  }

  times = totals.times_to_decide.sorted()
  median: Text = if times.is_empty() { "-" } else { rough(times[times.size / 2]) }
  summary: List<List<Text>> = [
    ["Lots", "{book.lots.size}"],
    ["Approved", "{book.lots.count(lot => lot.stage == :approved)}"],
    ["Rejected", "{book.lots.count(lot => lot.stage == :rejected)}"],
    ["Median time to decide", median],
    ["Returns", "{totals.returns}"],
    ["Approvals withdrawn", "{totals.withdrawals}"],
    ["Corrections", "{totals.corrections}"],
    ["Repeated lots", "{totals.repeated_lots}"],
    ["Copies", "{book.copies.size}"],
    ["Inferred entries", "{totals.inferences}"],
  ]

  text = unicode.format_table(summary, [:left, :right])
  if totals.graders.is_empty() { return text }

  var rows: List<List<Text>> = [["Grader", "Scores", "Average", "Against others", "Corrections"]]
  for key in totals.graders.keys().sorted() {
    Grader { name, scores, differences, corrections } = totals.graders[key]
    rows.push([safe(name), "{scores.size}", average(scores), average(differences), "{corrections}"])
  }

  "{text}\n{unicode.format_table(rows, [:left, :right, :right, :right, :right])}"
}

fn Totals.add_history(edit self, book: Ledger, lot: Lot) {
  history = book.history(lot.id)
  var replayed = lot.at_start(), decided_at: Moment? = none
  for entry in history {
    if entry.basis != :seen { @inferences += 1 }
    if entry.event is :withdrawn(_) { @withdrawals += 1 }
    if entry.event is :carried_out(plan, _) and plan.is_return() { @returns += 1 }
    if corrections.corrected_sheet(replayed, entry.event) is some(sheet) {
      @corrections += 1
      if corrections.grader_to_blame(book, lot, sheet) is some(name) {
        @grader(name).corrections += 1
      }
    }

    replayed.apply(entry)
    decided_at = if replayed.stage.is_final() { decided_at else entry.at } else { none }
  }

  if decided_at is some(time) { @times_to_decide.push(time - history[0].at) }
}

fn Totals.grader(edit self, name: Str) -> edit Grader {
  @graders.get_or_insert(unicode.name_key(name), Grader { name })
}

fn Totals.add_scores(edit self, lot_sheets: [Sheet]) {
  scores = lot_sheets.filter_map(sheet => {
    if sheet.is_shared { return none }  // Its score belongs to the original.
    (Text(try sheet.value("grader")), F64((try sheet.number("score")).units) / 1000.0)
  })

  total = scores.sum(((_, score)) => score)
  for _, own in scores.group_by(((name, _)) => unicode.name_key(name)) {
    others_total = total - own.sum(((_, score)) => score)
    others_count = scores.size - own.size
    for (name, score) in own {
      edit grader = @grader(name)
      grader.scores.push(score)
      if others_count > 0 {
        grader.differences.push(score - others_total / F64(others_count))
      }
    }
  }
}

fn average(values: [F64]) -> Text {
  if values.is_empty() { "-" } else { (values.sum() / F64(values.size)).to_fixed(2) }
}

fn rough(time: Duration) -> Text {
  if time < 2m { return "{time.seconds()} s" }
  if time < 2h { return "{time / 1m} min" }
  if time < 48h { "{time / 1h} h" } else { "{time / 24h} days" }
}
