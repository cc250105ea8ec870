// Whose sheet it is. Each of a lot's sheets is its *own*, or else *copied*, for one of two reasons:
// - One of the lot's originals had it on record first.
// - A review *discounted* it, since the order of the records didn't give it away.
//
// A copied sheet is *shared* if a `share` rule names its kind, and then it counts for the lot.
// Otherwise it's *uncounted*. Being copied goes by the ledger alone, but which of those two it is
// goes by the rules as they are now.
//
// tags.stet and originals.stet find a lot's originals, and `Review.record_originals` records them.
import ./ledger { Ledger, Lot }
import ./needs
import ./rounds
import ./rules { Rules, passes }
import ./sheets { Flaw, Sheet }

// Says why a sheet is copied, or none if it's the lot's own. One that can't be read goes by what it
// last said.
pub fn copy_flaw(book: Ledger, lot: Lot, sheet: Sheet) -> Flaw? {
  if lot.originals.any(id => book.had_first(id, lot.id, sheet)) { return :copied }
  if lot.discounted.has(sheet.digest) { :discounted } else { none }
}

pub fn is_uncounted(book: Ledger, lab_rules: Rules, lot: Lot, sheet: Sheet) -> Bool {
  copy_flaw(book, lot, sheet) is not none and not lab_rules.shared_kinds.has(sheet.kind)
}

// The claims say *inherited* for copied. This is their own definition, so that it checks
// `copy_flaw`.
pub spec fn is_inherited(book: Ledger, lot: Lot, sheet: Sheet) -> Bool {
  lot.discounted.has(sheet.digest) or any id in lot.originals {
    id <= book.lots.size
      and book.lots[id - 1].digests.has(sheet.digest)
      and book.first_had(id, sheet) < book.first_had(lot.id, sheet)
  }
}

// Returns a lot's sheets as the rules see them. A shared one is marked as such. An uncounted one is
// flawed, and not just left out, so that it can't sit in an approved lot with a bad score on it.
pub fn judged_sheets(book: Ledger, lab_rules: Rules, lot: Lot) -> List<Sheet> {
  // A copied sheet of a kind that isn't shared never counts.
  claim every sheet in result {
    sheet.flaw is not none
      or not is_inherited(book, lot, sheet)
      or (sheet.is_shared and lab_rules.shared_kinds.has(sheet.kind))
  }

  // No sheet is dropped, and only a readable, copied one is judged other than as it is.
  claim result.size == lot.sheets.size
  claim every i, sheet in lot.sheet_list() {
    if sheet.flaw is not none or not is_inherited(book, lot, sheet) {
      result[i] == sheet
    } else if lab_rules.shared_kinds.has(sheet.kind) {
      result[i] == Sheet { ..sheet, is_shared: true }
    } else {
      result[i].flaw is not none and result[i] == Sheet { ..sheet, flaw: result[i].flaw }
    }
  }

  claim if lot.originals.is_empty() and lot.discounted.is_empty() { result == lot.sheet_list() }

  lot.sheet_list().map(sheet => {
    if sheet.flaw is not none { return sheet }
    flaw = copy_flaw(book, lot, sheet) else return sheet
    if lab_rules.shared_kinds.has(sheet.kind) {
      Sheet { ..sheet, is_shared: true }
    } else {
      Sheet { ..sheet, flaw }
    }
  })
}

// An approval only rests on a copied sheet if its kind is shared. Whatever the rules are, it also
// rests on one of the lot's own.
pub proof fn approval_is_never_inherited(book: Ledger, lab_rules: Rules, lot: Lot) {
  spec judged = judged_sheets(book, lab_rules, lot)
  claim if lab_rules.approves(judged) {
    every need in lab_rules.approval {
      every sheet in judged {
        sheet.kind != need.test.kind()
          or not is_inherited(book, lot, sheet)
          or lab_rules.shared_kinds.has(sheet.kind)
      }
    }
  }

  claim if lab_rules.approves(judged) {
    any need in lab_rules.approval {
      any sheet in judged {
        sheet.kind == need.test.kind()
          and rounds.is_current(lab_rules.repeats, sheet, judged)
          and not is_inherited(book, lot, sheet)
      }
    }
  }
}

pub spec fn is_wholly_discounted(lot: Lot) -> Bool {
  every _, sheet in lot.sheets { sheet.flaw is not none or lot.discounted.has(sheet.digest) }
}

// If the lot has been found to be a copy since `earlier`, each sheet that's new since then is
// discounted.
pub spec fn discounts_new_sheets(lot: Lot, earlier: Lot) -> Bool {
  lot.originals == earlier.originals or every _, sheet in lot.sheets {
    sheet.flaw is not none or earlier.digests.has(sheet.digest) or lot.discounted.has(sheet.digest)
  }
}

pub proof fn discounted_sheets_never_pass(book: Ledger, lab_rules: Rules, lot: Lot) {
  claim if is_wholly_discounted(lot) { not lab_rules.approves(judged_sheets(book, lab_rules, lot)) }

  prove if is_wholly_discounted(lot) {
    every sheet in judged_sheets(book, lab_rules, lot) { sheet.flaw is not none or sheet.is_shared }
  }
}

// A lot's sheets as they stand, with a mark on each readable one that's inherited and shared.
pub spec fn marked_sheets(book: Ledger, lab_rules: Rules, lot: Lot) -> [Sheet] {
  lot.sheet_list().map(sheet => {
    if sheet.flaw is none
        and is_inherited(book, lot, sheet)
        and lab_rules.shared_kinds.has(sheet.kind) {
      Sheet { ..sheet, is_shared: true }
    } else {
      sheet
    }
  })
}

// The lot's sheets pass as they stand, so not on shared ones alone, and none that the rules look
// at is inherited unless its kind is shared.
pub spec fn has_earned_approval(book: Ledger, lab_rules: Rules, lot: Lot) -> Bool {
  passes(lab_rules, marked_sheets(book, lab_rules, lot)) and every need in lab_rules.approval {
    every _, sheet in lot.sheets {
      sheet.kind != need.test.kind()
        or not is_inherited(book, lot, sheet)
        or lab_rules.shared_kinds.has(sheet.kind)
    }
  }
}

// Marking sheets as copied can only stand in an approval's way.
pub proof fn approval_is_earned(book: Ledger, lab_rules: Rules, lot: Lot) {
  claim if lab_rules.approves(judged_sheets(book, lab_rules, lot)) {
    has_earned_approval(book, lab_rules, lot)
  }

  spec judged = judged_sheets(book, lab_rules, lot)
  spec marked = marked_sheets(book, lab_rules, lot)
  if lab_rules.approves(judged) {
    prove every need in lab_rules.approval {
      needs.differ_only_outside(need.test.kind(), judged, marked)
    }

    rules.other_kinds_are_ignored(lab_rules, judged, marked)
  }
}
