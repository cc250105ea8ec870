// What graders read about a lot.
import printf
import time
import ./corrections
import ./ledger { Entry, Ledger, Lot, LotId, Note, SheetChange }
import ./sheets { Field, Sheet }
import ./stages { Place }

// Names come from graders, and could hold anything.
pub fn safe(text: Str) -> Text { printf.replace_control_chars(text) }

pub fn clock_time(at: Moment) -> Text { time.format_ms(at)[..19].replace("T", " ") }

pub fn note_text(id: LotId, note: Note) -> Text {
  var text = "Lot L{id} was moved from {safe(note.from.in_lab())} to {safe(note.to.in_lab())}\n"
  text.add("at {clock_time(note.at)} UTC, because:\n\n")
  for reason in note.reasons { text.add("- {safe(reason)}\n") }
  if note.to.name() != note.from.name() {
    text.add("\nIt has a new name, because its own was taken in {note.to.stage.folder}.\n")
  }

  text.add("\nNothing in it was changed. You can delete this note.\n")
  text
}

// Returns an entry's line in a history, given the lot as it was before. The daemon's own
// bookkeeping has no line.
pub fn entry_line(before: Lot, entry: Entry) -> Text? {
  // An inference is never shown as a fact.
  claim if result is some(line) and entry.basis != :seen { line.starts_with("[inferred") }

  what = safe(try describe(before, entry))
  if entry.basis == :seen { what } else { "[inferred {entry.basis.source}] {what}" }
}

fn describe(before: Lot, entry: Entry) -> Text? {
  match entry.event {
    :arrived(_, place) => "arrived as {place.in_lab()}"
    :moved(place) => describe_move(before, place)
    :left => "left the lab from {before.place.in_lab()}"
    :accepted(route) => {
      stages = route.map(stage => stage.folder).join(" -> ")
      if entry.basis == :seen {
        "accepted: {stages}"
      } else {
        "accepted, as it could have gone {stages}"
      }
    }
    :refused(reasons) => "refused: {reasons.join("; ")}"
    :withdrawn(reasons) => "approval withdrawn: {reasons.join("; ")}"
    :carried_out(plan, place) =>
      "{if plan.is_return() { "returned" } else { "advanced automatically" }} to {place.in_lab()}"
    :copied_from(original) => "a copy of L{original}, whose sheets don't count for it"
    :planned(_) | :abandoned | :note_written | :discounted(_) => none
    else => {
      what = describe_change(before, try entry.event.sheet_change())
      is_correction = corrections.corrected_sheet(before, entry.event) is not none
      if is_correction { "correction: {what}" } else { what }
    }
  }
}

fn describe_change(before: Lot, change: SheetChange) -> Text {
  match change {
    :saved(sheet) => "{sheet.name} {describe_save(before, sheet)}"
    :renamed(from, to) => "{from} renamed to {to}"
    :removed(name) => "{name} removed"
  }
}

fn describe_move(before: Lot, to: Place) -> Text {
  from = before.place
  if before.has_left { return "came back to the lab as {to.in_lab()}" }
  if from.stage == to.stage and not from.is_nested() and not to.is_nested() {
    return "renamed from {from.path} to {to.path}"
  }

  "moved from {from.in_lab()} to {to.in_lab()}"
}

fn describe_save(before: Lot, sheet: Sheet) -> Text {
  if sheet.flaw is some(flaw) { return flaw.words }
  had = before.sheets.get(sheet.name) else {
    return if sheet.fields.is_empty() { "added" } else { "added: {list_fields(sheet.fields)}" }
  }

  if had.fields == sheet.fields { return "saved, with the same fields" }
  (old_fields, new_fields) = (fields_only_in(had, sheet), fields_only_in(sheet, had))
  if old_fields.is_empty() and new_fields.is_empty() { return "saved, with its fields rearranged" }
  "changed: {list_fields(old_fields)} -> {list_fields(new_fields)}"
}

fn fields_only_in(sheet: Sheet, other: Sheet) -> List<Field> {
  others = Set.of(other.fields)
  sheet.fields.filter(field => not others.has(field))
}

fn list_fields(fields: [Field]) -> Text {
  if fields.is_empty() { return "nothing" }
  fields.map(field => "{field.name} {field.value}").join(", ")
}

pub fn history(book: Ledger, id: LotId) -> Text {
  lot = book.lot(id)
  var text = "{safe(lot.title())} (times are UTC, as of when each thing was recorded)\n"
  var replayed = lot.at_start()
  for entry in book.history(id) {
    if entry_line(replayed, entry) is some(line) { text.add("{clock_time(entry.at)}  {line}\n") }
    replayed.apply(entry)
  }

  text
}
