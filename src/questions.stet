// Answers graders' questions.
import ./advances
import ./copies
import ./ledger { Entry, Ledger, Lot, LotId }
import ./reports
import ./rounds
import ./rules { Rules }
import ./sheets { Sheet }
import ./socket { Answer }
import ./tracker { Tracker }
import ./wording { safe }

data Unanswerable { reason: Text }

pub fn answer(lab: Tracker, question: Str) -> Answer {
  book = lab.log.book
  text = match question.trim_suffix("\r").cut(' ') {
    ("history", some(name)) => wording.history(book, find(book, name))
    ("why", some(name)) => why(lab, book.lot(find(book, name)))
    ("board", none) => reports.board(lab)
    ("report", none) => reports.report(book, lab.lab_rules.in_force)
    else => fail Unanswerable { reason: "ask `history LOT`, `why LOT`, `board` or `report`" }
  } catch Unanswerable { reason } {
    return :refused(safe(reason))
  }

  :ok(text)
}

// Finds a lot by its number, or else its path or name, or else a name that it used to have.
fn find(book: Ledger, wanted: Str) -> LotId {
  name = wanted.trim_suffix("/")
  number = name.strip_prefix("L")?.to_int()
  if number is some(id) and 1 <= id <= book.lots.size and name == "L{id}" { return id }

  var matches = ids_where(
    book,
    lot => not lot.has_left and (lot.place.in_lab() == name or lot.place.name() == name),
  )
  if matches.is_empty() {
    matches = ids_where(book, lot => was_named(book.history(lot.id), name))
  }

  if matches is [only] { return only }
  if matches.is_empty() {
    fail Unanswerable {
      reason: "no lot is called \"{name}\" (a new folder takes a moment to be noticed)",
    }
  }

  choices = matches.map(id => "L{id} ({whereabouts(book.lot(id))})").join(", ")
  fail Unanswerable { reason: "\"{name}\" could be {choices}, so ask by its number" }
}

fn ids_where(book: Ledger, is_match: fn(Lot) -> Bool) -> List<LotId> {
  book.lots.filter_map(lot => if is_match(lot) { lot.id } else { none })
}

fn was_named(history: [Entry], name: Str) -> Bool {
  history.any(entry => match entry.event {
    :arrived(_, place) | :moved(place) | :carried_out(_, place) => place.name() == name
    else => false
  })
}

fn whereabouts(lot: Lot) -> Text {
  if lot.has_left { "no longer in the lab" } else { "in {lot.place.stage.folder}" }
}

fn why(lab: Tracker, lot: Lot) -> Text {
  var lines: List<Text> = ["{lot.title()} is {whereabouts(lot)}."]
  book = lab.log.book
  lot_sheets = copies.judged_sheets(book, lab.lab_rules.in_force, lot)
  has_copied_sheet = lot_sheets.any(sheet => sheet.flaw is some(:copied | :discounted))
  advice = if has_copied_sheet { ", so it needs sheets of its own" } else { "" }
  for id in lot.originals { lines.push("It's a copy of {book.lot(id).title()}{advice}.") }
  for sheet in lot_sheets {
    if sheet.is_shared { lines.push("{sheet.name} is shared.") }
  }

  if lab.failure is some(failure) { lines.push("The daemon is held up: {failure}") }
  if lab.troubles.get(lot.place) is some(trouble) {
    lines.push("The daemon is having trouble with it: {trouble}")
  } else if lab.waiting.current_place(lot.place) is not none {
    lines.push("Its folder is waiting to be checked, so this may be out of date.")
  }

  lines.extend(round_lines(lab.lab_rules.in_force, lot, lot_sheets))
  if lot.has_left {
    lines.push("If its folder comes back, it will go on from {lot.stage.folder}.")
  } else if lot.plan is some(plan) and plan.is_return() {
    lines.push("It has to go back to {plan.to.folder}:")
    lines.extend(plan.reasons.map(reason => "  - {reason}"))
  } else {
    lines.extend(prospects(lab.lab_rules.in_force, lot, lot_sheets))
  }

  lines.map(line => "{safe(line)}\n").join("")
}

fn round_lines(lab_rules: Rules, lot: Lot, lot_sheets: [Sheet]) -> List<Text> {
  counting: List<Text> = rounds.repeated(lab_rules.repeats, lot_sheets)
    .map(latest => "Round {latest.round} of {latest.kind} counts.")
  if lot.stage.is_final() { return counting }
  offers = rounds.on_offer(lab_rules.repeats, lot_sheets)
  counting + offers.map(next => Text("It may have {next.words()}."))
}

// Says what each way forward is waiting for.
fn prospects(lab_rules: Rules, lot: Lot, lot_sheets: [Sheet]) -> List<Text> {
  if lot.stage.is_final() { return ["Nothing is holding it up: it has been decided."] }
  exits = lab_rules.forward_exits(lot.stage)
  if exits.is_empty() { return ["No rule leads forward from {lot.stage.folder}."] }

  var lines = List<Text>()
  for to in exits {
    objections = lab_rules.objections(lot.stage, to, lot_sheets)
    if objections.is_empty() {
      obstacle = advances.obstacle(lab_rules, lot, lot_sheets, to)
      lines.push("To {to.folder}: {obstacle?.words else "it's about to move there by itself"}.")
    } else {
      lines.push("To {to.folder}, it:")
      lines.extend(objections.map(objection => "  - {objection}"))
    }
  }

  lines
}
