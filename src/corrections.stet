// What a correction is. A lot is corrected when a sheet that counts for it has a number changed,
// taken away, or moved out of the first round.
//
// That's decided in two steps. What depends on the rules is settled by the review, in its choice of
// event, since a replay of the journal has only the rules of today. The rest is worked out from the
// event and the lot, whenever the event is applied or shown.
import ./copies
import ./ledger { Entry, Event, Ledger, Lot }
import ./needs { Column }
import ./rounds
import ./rules { Rules }
import ./sheets { Field, Sheet }

// Returns the event that a review records for a save.
pub fn save_event(book: Ledger, lab_rules: Rules, lot: Lot, sheet: Sheet) -> Event {
  match lot.sheets.get(sheet.name) {
    some(had) if copies.is_uncounted(book, lab_rules, lot, had) => :uncounted_replaced(sheet)
    some(_) if is_round_given(book, lab_rules, lot, sheet) => :round_given(sheet)
    else => :sheet_saved(sheet)
  }
}

// Returns the event that a review records for a removal.
pub fn removal_event(book: Ledger, lab_rules: Rules, lot: Lot, had: Sheet) -> Event {
  if copies.is_uncounted(book, lab_rules, lot, had) {
    :uncounted_removed(had.name)
  } else {
    :sheet_removed(had.name)
  }
}

// If an event is a correction, returns the sheet as it was before.
pub fn corrected_sheet(before: Lot, event: Event) -> read Sheet? {
  match event {
    // An unreadable save leaves the last good fields on record, for the next to be compared with.
    :sheet_saved(sheet) if sheet.flaw is none => {
      had = try before.sheets.get(sheet.name)
      if loses_number(had, sheet) { had } else { none }
    }
    :sheet_removed(name) => {
      had = try before.sheets.get(name)
      if has_number(had) { had } else { none }
    }
    :round_given(sheet) => before.sheets.get(sheet.name)
    else => none
  }
}

// Returns the grader who answers for a corrected sheet. A copied sheet's grader wrote it for
// another lot, even if that only came out later, so this takes the lot as it is now.
pub fn grader_to_blame(book: Ledger, lot: Lot, corrected: Sheet) -> Str? {
  if copies.copy_flaw(book, lot, corrected) is none { corrected.value("grader") } else { none }
}

fn has_number(sheet: Sheet) -> Bool { sheet.fields.any(field => reading_of(field) is not none) }

// Whether `newer` changes or drops one of a sheet's numbers. Filling in a blank doesn't.
fn loses_number(had: Sheet, newer: Sheet) -> Bool {
  values = Set.of(newer.fields.filter_map(field => reading_of(field)))
  had.fields.any(field => reading_of(field) is some(reading) and not values.has(reading))
}

fn reading_of(field: Field) -> (Text, Int)? {
  (field.name, (try sheets.parse_number(field.value)).units)
}

// Whether saving this sheet takes a number that a need reads out of the first round. An unusable
// round in between doesn't hide that.
fn is_round_given(book: Ledger, lab_rules: Rules, lot: Lot, sheet: Sheet) -> Bool {
  is_later = sheet.round() is some(round) and round > 1
  if not is_later or not rounds.is_repeated(lab_rules.repeats, sheet.kind) { return false }
  had = last_usable(book.history(lot.id), sheet.name) else return false
  if copies.is_uncounted(book, lab_rules, lot, had) { return false }
  had.value("round") is none and had.fields.any(field => {
    sheets.parse_number(field.value) is not none
      and lab_rules.reads_column(Column { kind: sheet.kind, field: field.name })
  })
}

// Returns the last that a sheet said while it had a usable round, through any renames.
fn last_usable(history: [Entry], sheet_name: Str) -> Sheet? {
  var name = Text(sheet_name)
  for entry in reverse history {
    change = entry.event.sheet_change() else continue
    match change {
      :saved(sheet) => if sheet.name == name and sheet.round() is not none { return sheet }
      :renamed(from, to) => if to == name { name = from }
      :removed(removed) => if removed == name { return none }
    }
  }

  none
}
