// Recognizes copies, and keeps the sheets that they came with from counting, unless the rules
// share them.
//
// The daemon leaves an empty, hidden tag in each lot's folder. A tag never identifies a lot, since
// it's copied with everything else, but that's just why it gives a copy away.
import ./folders { Sighting }
import ./ledger { Ledger, Lot, LotId }
import ./needs
import ./rounds
import ./rules { Rules, passes }
import ./sheets { Flaw, Sheet }

const tag_prefix = ".lot-"

pub fn is_tag(name: Str) -> Bool { name.starts_with(tag_prefix) }

// The folder's birth time keeps another lab's L7 from being taken for this one's.
pub fn tag_of(lot: Lot) -> Text { "{tag_prefix}{lot.id}-{lot.folder.born_nanos}" }

// Returns the lots that these tags were made for.
pub fn tagged_lots(book: Ledger, tags: [Text]) -> List<LotId> {
  claim every id in result { id <= book.lots.size }

  tags.filter_map(tag => {
    id = try LotId.of(try tag.trim_prefix(tag_prefix).cut('-').0.to_int())
    if id <= book.lots.size and tag_of(book.lot(id)) == tag { id } else { none }
  })
}

// Whether the candidate's tag makes this lot a copy of it. One that's copied back from a copy
// doesn't.
pub fn can_be_original(book: Ledger, candidate: LotId, lot: Lot) -> Bool {
  candidate != lot.id
    and not lot.originals.has(candidate)
    and not book.lot(candidate).originals.has(lot.id)
}

// Returns the lots that a folder's tags are about to make it a copy of.
pub fn new_originals(book: Ledger, sighting: Sighting) -> List<LotId> {
  tagged = tagged_lots(book, sighting.tags)
  known = book.lot_with(sighting.folder) else return tagged
  tagged.filter(id => can_be_original(book, id, book.lot(known)))
}

// Returns the digests of the sheets that a look found, and that their lot has never had on record.
pub fn new_digests(book: Ledger, sighting: Sighting) -> Set<Text> {
  known = book.lot_with(sighting.folder)
  Set.of(sighting.sheets.filter_map(sheet => {
    is_recorded = known is some(id) and book.lot(id).digests.has(sheet.digest)
    if sheet.flaw is none and not is_recorded { sheet.digest } else { none }
  }))
}

// Catches a copy that was made without its tag. Returns a lot whose passing sheets this one has,
// and that isn't yet among its originals. That may be one of its own copies.
pub fn lookalike(book: Ledger, lab_rules: Rules, lot: Lot) -> LotId? {
  graded = sheets_for_approval(book, lab_rules, lot)

  // Such a lot has one of these that isn't shared, and one of each kind, so the rarest of these
  // groups is enough.
  var groups =
    lab_rules.approval.map(need => graded.filter(sheet => sheet.kind == need.test.kind()))
  groups.push(graded.filter(sheet => not sheet.is_shared))
  rarest = try groups.min_by(group => group.sum(sheet => book.lots_with(sheet.digest).size))
  for sheet in rarest {
    for id in book.lots_with(sheet.digest) {
      if id == lot.id or lot.originals.has(id) { continue }
      if is_copy_of(book, lab_rules, lot, graded, book.lot(id)) { return id }
    }
  }

  none
}

// A copy may have had some of an original's passing sheets first, and share the rest. Returns their
// digests if it would pass on them, since both lots could then be approved on the same sheets.
pub fn reused_digests(book: Ledger, lab_rules: Rules, lot: Lot) -> List<Text> {
  graded = sheets_for_approval(book, lab_rules, lot)
  if not graded.any(sheet => sheet.is_shared) or not lab_rules.approves(graded) { return [] }
  sources = lot.originals.filter(id => is_copy_of(book, lab_rules, lot, graded, book.lot(id)))
  graded
    .filter(sheet => sources.any(id => book.lot(id).digests.has(sheet.digest)))
    .map(sheet => sheet.digest)
}

// Returns the sheets that count for a lot, of the kinds that `approval` reads.
fn sheets_for_approval(book: Ledger, lab_rules: Rules, lot: Lot) -> List<Sheet> {
  judged_sheets(book, lab_rules, lot).filter(
    sheet => sheet.flaw is none and lab_rules.approval.any(need => need.test.kind() == sheet.kind)
  )
}

// Whether `other` had enough of a lot's `graded` sheets for an approval before that lot did.
fn is_copy_of(book: Ledger, lab_rules: Rules, lot: Lot, graded: [Sheet], other: Lot) -> Bool {
  var same = graded.filter(sheet => other.digests.has(sheet.digest))
  if not is_likeness(lab_rules, same) { return false }

  // An approval settles whose sheets they are, or one more sheet that both lots got could reverse
  // it.
  gained = same.filter(sheet => had_first(book, other.id, lot.id, sheet))
  if other.was_approved and is_likeness(lab_rules, gained) { return true }

  // So those that an approved lot had first aren't held against it, if they pass by themselves or
  // don't count for the other lot.
  if lot.was_approved {
    own = same.filter(sheet => not had_first(book, other.id, lot.id, sheet))
    same = if is_likeness(lab_rules, own) {
      gained
    } else {
      gained + own.filter(sheet => not is_uncounted(book, lab_rules, other, sheet))
    }
  }

  is_likeness(lab_rules, same) and had_all_first(book, other.id, lot.id, same)
}

// Whether these are too many sheets for two lots to have in common. A shared one has a known
// source, so it can't be all of a likeness. The rounds that led up to the common one may be a lot's
// own.
fn is_likeness(lab_rules: Rules, same: [Sheet]) -> Bool {
  same.any(sheet => not sheet.is_shared)
    and rounds.could_meet(lab_rules.repeats, lab_rules.approval, same)
}

fn had_first(book: Ledger, id: LotId, other: LotId, sheet: Sheet) -> Bool {
  book.first_had(id, sheet) < book.first_had(other, sheet)
}

fn had_all_first(book: Ledger, id: LotId, other: LotId, same: [Sheet]) -> Bool {
  last = same.map(sheet => book.first_had(id, sheet)).max() else return false
  same.any(sheet => book.first_had(other, sheet) > last)
}

pub spec fn is_inherited(book: Ledger, lot: Lot, sheet: Sheet) -> Bool {
  lot.discounted.has(sheet.digest) or any id in lot.originals {
    id <= book.lots.size
      and book.lots[id - 1].digests.has(sheet.digest)
      and book.first_had(id, sheet) < book.first_had(lot.id, sheet)
  }
}

// Returns a lot's sheets as the rules see them. One that it came with as a copy, or that an
// original had before it did, is marked as shared if its kind is. Otherwise it's flawed, and not
// just left out, so that it can't sit in an approved lot with a bad score on it.
pub fn judged_sheets(book: Ledger, lab_rules: Rules, lot: Lot) -> List<Sheet> {
  // A copied sheet of a kind that isn't shared never counts.
  claim every sheet in result {
    sheet.flaw is not none
      or not is_inherited(book, lot, sheet)
      or (sheet.is_shared and lab_rules.shared_kinds.has(sheet.kind))
  }

  // No sheet is dropped, and only a readable, copied one is judged other than as it is.
  claim result.size == lot.sheets.size
  claim every i, sheet in lot.sheet_list() {
    if sheet.flaw is not none or not is_inherited(book, lot, sheet) {
      result[i] == sheet
    } else if lab_rules.shared_kinds.has(sheet.kind) {
      result[i] == Sheet { ..sheet, is_shared: true }
    } else {
      result[i].flaw is not none and result[i] == Sheet { ..sheet, flaw: result[i].flaw }
    }
  }

  claim if lot.originals.is_empty() and lot.discounted.is_empty() { result == lot.sheet_list() }

  lot.sheet_list().map(sheet => {
    if sheet.flaw is not none { return sheet }
    flaw = copy_flaw(book, lot, sheet) else return sheet
    if lab_rules.shared_kinds.has(sheet.kind) {
      Sheet { ..sheet, is_shared: true }
    } else {
      Sheet { ..sheet, flaw }
    }
  })
}

// Whether a sheet is copied, and of a kind that isn't shared.
pub fn is_uncounted(book: Ledger, lab_rules: Rules, lot: Lot, sheet: Sheet) -> Bool {
  copy_flaw(book, lot, sheet) is not none and not lab_rules.shared_kinds.has(sheet.kind)
}

// Returns none for a sheet that's the lot's own. One that can't be read goes by what it last said.
pub fn copy_flaw(book: Ledger, lot: Lot, sheet: Sheet) -> Flaw? {
  if lot.originals.any(id => had_first(book, id, lot.id, sheet)) { return :copied }
  if lot.discounted.has(sheet.digest) { :discounted } else { none }
}

// A copy's approval only rests on its originals' sheets, or on those that it came with, if their
// kind is shared. Whatever the rules are, it also rests on one that's neither.
pub proof fn approval_is_never_inherited(book: Ledger, lab_rules: Rules, lot: Lot) {
  spec judged = judged_sheets(book, lab_rules, lot)
  claim if lab_rules.approves(judged) {
    every need in lab_rules.approval {
      every sheet in judged {
        sheet.kind != need.test.kind()
          or not is_inherited(book, lot, sheet)
          or lab_rules.shared_kinds.has(sheet.kind)
      }
    }
  }

  claim if lab_rules.approves(judged) {
    any need in lab_rules.approval {
      any sheet in judged {
        sheet.kind == need.test.kind()
          and rounds.is_current(lab_rules.repeats, sheet, judged)
          and not is_inherited(book, lot, sheet)
      }
    }
  }
}

pub spec fn is_wholly_discounted(lot: Lot) -> Bool {
  every _, sheet in lot.sheets { sheet.flaw is not none or lot.discounted.has(sheet.digest) }
}

// If the lot has been found to be a copy since `earlier`, each sheet that it has gained is
// discounted.
pub spec fn discounts_gains(lot: Lot, earlier: Lot) -> Bool {
  lot.originals == earlier.originals or every _, sheet in lot.sheets {
    sheet.flaw is not none or earlier.digests.has(sheet.digest) or lot.discounted.has(sheet.digest)
  }
}

pub proof fn discounted_sheets_never_pass(book: Ledger, lab_rules: Rules, lot: Lot) {
  claim if is_wholly_discounted(lot) { not lab_rules.approves(judged_sheets(book, lab_rules, lot)) }

  prove if is_wholly_discounted(lot) {
    every sheet in judged_sheets(book, lab_rules, lot) { sheet.flaw is not none or sheet.is_shared }
  }
}

// A lot's sheets as they stand, with a mark on each readable one that's inherited and shared.
pub spec fn marked_sheets(book: Ledger, lab_rules: Rules, lot: Lot) -> [Sheet] {
  lot.sheet_list().map(sheet => {
    if sheet.flaw is none
        and is_inherited(book, lot, sheet)
        and lab_rules.shared_kinds.has(sheet.kind) {
      Sheet { ..sheet, is_shared: true }
    } else {
      sheet
    }
  })
}

// The lot's sheets pass as they stand, so not on shared ones alone, and none that the rules look
// at is inherited unless its kind is shared.
pub spec fn has_earned_approval(book: Ledger, lab_rules: Rules, lot: Lot) -> Bool {
  passes(lab_rules, marked_sheets(book, lab_rules, lot)) and every need in lab_rules.approval {
    every _, sheet in lot.sheets {
      sheet.kind != need.test.kind()
        or not is_inherited(book, lot, sheet)
        or lab_rules.shared_kinds.has(sheet.kind)
    }
  }
}

// Marking sheets as copied can only stand in an approval's way.
pub proof fn approval_is_earned(book: Ledger, lab_rules: Rules, lot: Lot) {
  claim if lab_rules.approves(judged_sheets(book, lab_rules, lot)) {
    has_earned_approval(book, lab_rules, lot)
  }

  spec judged = judged_sheets(book, lab_rules, lot)
  spec marked = marked_sheets(book, lab_rules, lot)
  if lab_rules.approves(judged) {
    prove every need in lab_rules.approval {
      needs.differ_only_outside(need.test.kind(), judged, marked)
    }

    rules.other_kinds_are_ignored(lab_rules, judged, marked)
  }
}
