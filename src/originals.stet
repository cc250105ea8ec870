// Recognizes a copy by its sheets, with no need of a tag, and tells it from its original. A
// *likeness* is a set of sheets that two lots have in common, and that either could be approved on.
import ./copies
import ./ledger { Ledger, Lot, LotId }
import ./rounds
import ./rules { Rules }
import ./sheets { Sheet }

// Returns a lot whose passing sheets this one has, and that isn't yet among its originals. That may
// be one of its own copies.
pub fn lookalike(book: Ledger, lab_rules: Rules, lot: Lot) -> LotId? {
  graded = sheets_for_approval(book, lab_rules, lot)

  // Such a lot has one of these that isn't shared, and one of each kind, so the rarest of these
  // groups is enough.
  var groups =
    lab_rules.approval.map(need => graded.filter(sheet => sheet.kind == need.test.kind()))
  groups.push(graded.filter(sheet => not sheet.is_shared))
  rarest = try groups.min_by(group => group.sum(sheet => book.lots_with(sheet.digest).size))
  for sheet in rarest {
    for id in book.lots_with(sheet.digest) {
      if id == lot.id or lot.originals.has(id) { continue }
      if is_copy_of(book, lab_rules, lot, graded, book.lot(id)) { return id }
    }
  }

  none
}

// If a copy would be approved on a likeness to an original, returns the digests of those sheets.
// That takes a `share` rule: the copy had some of them first, and shares the rest.
pub fn passing_likeness(book: Ledger, lab_rules: Rules, lot: Lot) -> List<Text> {
  if lot.originals.is_empty() { return [] }
  graded = sheets_for_approval(book, lab_rules, lot)
  if not graded.any(sheet => sheet.is_shared) or not lab_rules.approves(graded) { return [] }
  sources = lot.originals.filter(id => is_copy_of(book, lab_rules, lot, graded, book.lot(id)))
  graded
    .filter(sheet => sources.any(id => book.lot(id).digests.has(sheet.digest)))
    .map(sheet => sheet.digest)
}

// Returns the sheets that count for a lot, of the kinds that `approval` reads.
fn sheets_for_approval(book: Ledger, lab_rules: Rules, lot: Lot) -> List<Sheet> {
  copies.judged_sheets(book, lab_rules, lot).filter(
    sheet => sheet.flaw is none and lab_rules.approval.any(need => need.test.kind() == sheet.kind)
  )
}

// Whether a lot's `graded` sheets make it a copy of `other`. The original is the lot that first had
// all of their likeness. But an approval settles whose sheets they are, or one more sheet that both
// lots got could reverse it.
fn is_copy_of(book: Ledger, lab_rules: Rules, lot: Lot, graded: [Sheet], other: Lot) -> Bool {
  common = graded.filter(sheet => other.digests.has(sheet.digest))
  if not is_likeness(lab_rules, common) { return false }
  if not lot.was_approved and not other.was_approved {
    had_all_first(book, other, lot, common)
  } else {
    is_copy_after_approval(book, lab_rules, lot, common, other)
  }
}

// The same, for a likeness between lots of which one or both have been approved.
fn is_copy_after_approval(
  book: Ledger,
  lab_rules: Rules,
  lot: Lot,
  common: [Sheet],
  other: Lot,
) -> Bool {
  // An approved lot is the original if the sheets that it had first pass by themselves.
  others_first = common.filter(sheet => book.had_first(other.id, lot.id, sheet))
  if other.was_approved and is_likeness(lab_rules, others_first) { return true }
  if not lot.was_approved { return had_all_first(book, other, lot, common) }

  // The sheets that an approved lot had first aren't held against it if they pass by themselves,
  // or if they don't count for the other lot.
  own_first = common.filter(sheet => not book.had_first(other.id, lot.id, sheet))
  held_against = if is_likeness(lab_rules, own_first) {
    others_first
  } else {
    others_first + own_first.filter(sheet => not copies.is_uncounted(book, lab_rules, other, sheet))
  }

  is_likeness(lab_rules, held_against) and had_all_first(book, other, lot, held_against)
}

// A shared sheet has a known source, so it can't be all of a likeness. The rounds that led up to
// the common one may be a lot's own.
fn is_likeness(lab_rules: Rules, common: [Sheet]) -> Bool {
  common.any(sheet => not sheet.is_shared)
    and rounds.could_meet(lab_rules.repeats, lab_rules.approval, common)
}

// Whether `earlier` had all of these on record before `later` had them all.
fn had_all_first(book: Ledger, earlier: Lot, later: Lot, common: [Sheet]) -> Bool {
  last = common.map(sheet => book.first_had(earlier.id, sheet)).max() else return false
  common.any(sheet => book.first_had(later.id, sheet) > last)
}
