// What graders read about a lot.
import printf
import time
import ./ledger { LotId, Note }

// Names come from graders, and could hold anything.
pub fn safe(text: Str) -> Text { printf.replace_control_chars(text) }

pub fn clock_time(at: Moment) -> Text { time.format_ms(at)[..19].replace("T", " ") }

pub fn note_text(id: LotId, note: Note) -> Text {
  var text = "Lot L{id} was moved from {safe(note.from.in_lab())} to {safe(note.to.in_lab())}\n"
  text.add("at {clock_time(note.at)} UTC, because:\n\n")
  for reason in note.reasons { text.add("- {safe(reason)}\n") }
  if note.to.name() != note.from.name() {
    text.add("\nIt has a new name, because its own was taken in {note.to.stage.folder}.\n")
  }

  text.add("\nNothing in it was changed. You can delete this note.\n")
  text
}
