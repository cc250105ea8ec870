import ./samples { cupping }

const folder = FolderId { inode: 7, born_nanos: 1 }
const inbox = Place { stage: :received, path: "kenya" }
const roasted = Place { stage: :roasted, path: "kenya AA" }

// Returns a ledger with one lot, to which these things have happened since it arrived.
fn after(events: List<Event>) -> Ledger {
  var book = Ledger.new()
  arrival: List<Event> = [:arrived(folder, inbox)]
  for event in arrival + events {
    book.apply(Entry { at: Moment.epoch(), lot: 1, basis: :seen, event })
  }

  book
}

test "a lot is found by its folder and by its latest place" {
  book = after([:moved(roasted)])
  expect book.lot_with(folder) == 1
    and book.lots_at(roasted) == [1]
    and book.lots_at(inbox).is_empty()
  expect book.lot_with(FolderId { ..folder, born_nanos: 2 }) is none
  expect after([:left]).lots_at(inbox).is_empty()
}

test "a drag changes the stage only once it's accepted" {
  expect not after([:moved(roasted)]).lot(1).is_home()
  expect after([:moved(roasted), :accepted([:received, :roasted])]).lot(1).is_home()
}

test "a lot that was moved back is held until a sheet changes" {
  back: Event = :accepted([:cupped, :roasted])
  expect after([back]).lot(1).is_held
  expect not after([back, :sheet_saved(cupping("ann", "84"))]).lot(1).is_held
}

test "a correction is noticed however it's made" {
  first = cupping("ann", "70")
  (saved, corrected): (Event, Event) = (:sheet_saved(first), :sheet_saved(cupping("ann", "84")))
  unreadable: Event = :sheet_saved(Sheet.flawed(first.name, :not_text))
  expect after([saved, corrected]).lot(1).is_corrected
  expect after([saved, unreadable, corrected]).lot(1).is_corrected
  expect after([saved, :sheet_removed(first.name)]).lot(1).is_corrected
  expect not after([saved, unreadable, saved, :sheet_renamed(first.name, "cupping.sheet")])
    .lot(1).is_corrected
}

test "a return is owed a note until it's written" {
  plan = Plan { to: :received, reasons: ["no roast"] }
  events: List<Event> = [:moved(roasted), :planned(plan), :carried_out(plan, inbox)]
  expect after(events).lot(1).owed_note
    == Note { at: Moment.epoch(), from: roasted, to: inbox, reasons: ["no roast"] }
  expect after(events + [:note_written]).lot(1).owed_note is none
}
