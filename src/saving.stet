// Tells which of the sheets that a look found may be half saved.
import ./folders { Sighting }
import ./ledger { Ledger }
import ./sheets { Sheet, have_different_names }

// It's closed and has settled, or else says just what's on record.
pub spec fn is_finished(
  book: Ledger,
  sighting: Sighting,
  is_unsettled: Bool,
  sheet: Sheet,
) -> Bool {
  not (is_unsettled or sighting.open_sheets.has(sheet.name))
    or (book.lot_with(sighting.folder) is some(id)
      and book.lots.get(id - 1) is some(lot)
      and lot.has_sheet(sheet))
}

// Returns the sheets that may be half saved: those that are open or `unsettled`, unless they still
// say what's on record.
pub fn unfinished_sheets(book: Ledger, sighting: Sighting, unsettled: [Text]) -> Set<Text> {
  claim if have_different_names(sighting.sheets) {
    every sheet in sighting.sheets {
      result.has(sheet.name) != is_finished(book, sighting, unsettled.has(sheet.name), sheet)
    }
  }

  names = sighting.open_sheets.keys() + unsettled
  Set.of(names.filter(name => has_changed(book, sighting, name)))
}

fn has_changed(book: Ledger, sighting: Sighting, name: Str) -> Bool {
  claim if have_different_names(sighting.sheets) {
    every sheet in sighting.sheets {
      sheet.name != name or result != is_finished(book, sighting, true, sheet)
    }
  }

  known = book.lot_with(sighting.folder)
  match sighting.sheets.first_where(sheet => sheet.name == name) {
    some(sheet) => not (known is some(id) and book.lot(id).has_sheet(sheet))
    none => known is some(id) and book.lot(id).sheets.has(name)
  }
}

// Replaces each unfinished sheet with one that can't be read, whether or not it was found.
pub fn hold_back(edit found: List<Sheet>, unfinished: Set<Text>) {
  claim if have_different_names(old found) { have_different_names(found) }
  claim every sheet in found {
    if unfinished.has(sheet.name) { sheet.flaw == :being_saved } else { (old found).has(sheet) }
  }

  claim every sheet in old found { unfinished.has(sheet.name) or found.has(sheet) }
  claim every name in unfinished { found.any(sheet => sheet.name == name) }

  found.retain(sheet => not unfinished.has(sheet.name))
  found.extend(unfinished.keys().map(name => Sheet.flawed(name, :being_saved)))
}

// Whether a changed sheet was written after `since`, and neither the system nor the watch can say
// that it has been closed.
pub fn has_doubtful_save(
  book: Ledger,
  sighting: Sighting,
  closed: Set<Text>,
  since: Moment,
) -> Bool {
  sighting.doubtful_sheets.any(
    (name, written) => written > since
      and not closed.has(name)
      and has_changed(book, sighting, name)
  )
}
