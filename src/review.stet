// Compares a look at a lot's folder with the ledger. It works out what has changed, the verdict on
// that, and any move that the daemon should now make.
import ./activity { Trail }
import ./advances
import ./copies
import ./corrections
import ./folders { Sighting }
import ./judge { Stop, kept_stage }
import ./ledger { Basis, Cause, Entry, Event, Ledger, Lot, LotId, Plan, replayed }
import ./originals
import ./rules { Rules, is_permitted }
import ./sheets { Sheet, have_different_names }
import ./stages { Place, Stage }
import ./tags

pub data Evidence {
  sighting: Sighting,
  trail: Trail,
  // The sheets that the watch reported, if it has watched the lot since its last review.
  reported_sheets: Set<Text> = Set(),
  // What to call any change that the watch didn't report.
  cause: Cause = :unreported,
}

data Hop { place: Place, basis: Basis }

// Returns the moves that took a folder from where the ledger has it to the end of its trail.
fn trace(last: Place?, trail: Trail, cause: Cause) -> List<Hop> {
  // A move is called seen only if the watch reported that very move, or the folder's arrival.
  claim every i in 0..result.size {
    result[i].basis != :seen
      or (i == 0 and trail.is_from_outside and result[i].place == trail.places[0])
      or any step in 1..trail.places.size {
        trail.places[step] == result[i].place
          and trail.places[step - 1] == if i == 0 { last } else { result[i - 1].place }
      }
  }

  claim every hop in result { trail.places.has(hop.place) }
  claim every hop in result { hop.basis != :seen or trail.saw_move_to(hop.place) }
  claim if last is none {
    result.size > 0
      and result[0].place == trail.places[0]
      and (result[0].basis == :seen) == trail.is_from_outside
  }

  claim if trail.places is [from, to] and last == from {
    result == [Hop { place: to, basis: :seen }]
  }

  // No move is left out: they end with each one that the watch saw, where the folder is.
  claim result.last_items(trail.places.size - 1)
    == trail.places[1..].map(place => Hop { place, basis: :seen })
  claim (result.last()?.place else last) == trail.places.last()

  if last == trail.places[0] {
    return trail.places[1..].map(next => Hop { place: next, basis: :seen })
  }

  var hops = trail.places.map(next => Hop { place: next, basis: :seen })
  if not trail.is_from_outside { hops[0].basis = cause }
  hops
}

// Whether the evidence shows this event for a fact, so that it needn't be marked as inferred.
pub spec fn Evidence.shows(self, event: Event) -> Bool {
  match event {
    :arrived(_, place) => @trail.is_from_outside and place == @trail.places[0]
    :moved(place) => @trail.saw_move_to(place)
    // A route by way of other stages is always a guess.
    :accepted(route) => route.size == 2
    // These are the review's own decisions.
    :refused(_) | :withdrawn(_) | :planned(_) | :abandoned | :discounted(_) => true
    // A review can only learn of these by inference.
    :left | :carried_out(_, _) | :note_written | :copied_from(_) => false
    else => match event.sheet_change() {
      some(:saved(sheet)) => @reported_sheets.has(sheet.name)
      some(:renamed(from, to)) => @reported_sheets.has(from) and @reported_sheets.has(to)
      some(:removed(name)) => @reported_sheets.has(name)
      none => false
    }
  }
}

// A working copy of a lot, and the entries that this review has applied to it.
pub type Review {
  pub readonly evidence: ProofOnly<Evidence>,
  pub readonly start: ProofOnly<Lot>,
  pub readonly entries: List<Entry> = [],
  pub readonly lot: Lot,
  now: Moment,
}
  // Whatever the evidence doesn't show is marked as inferred.
  claim every entry in @entries { entry.basis != :seen or @evidence.shows(entry.event) }

  // The entries leave nothing out, so what's proved of the copy holds for whoever applies them.
  claim replayed(@start, @entries) is some(lot) and identical(lot, @lot)
  claim @lot.id == @start.id and @lot.folder == @start.folder
  claim every entry in @entries {
    entry.lot == @lot.id
      and if entry.event is :arrived(folder, place) {
        identical(@start, Lot.new(@lot.id, folder, place))
      }
  }

// Whether it's the same review, of a lot that hasn't been moved or ruled on since.
spec fn Review.stands_as(self, earlier: Review) -> Bool {
  identical(@start, earlier.start)
    and identical(@evidence, earlier.evidence)
    and @lot.place == earlier.lot.place
    and @lot.has_left == earlier.lot.has_left
    and @lot.stage == earlier.lot.stage
}

fn Review.record(edit self, event: Event, basis: Basis = :seen) {
  proved require basis != :seen or @evidence.shows(event)
  proved require if event is :arrived(folder, place) {
    identical(@start, Lot.new(@lot.id, folder, place))
  }

  entry = Entry { at: @now, lot: @lot.id, basis, event }
  @lot.apply(entry)
  @entries.push(entry)
}

// A note needs a reason, and there may be none under rules without an `approval`, which `parse`
// refuses.
pub spec fn is_being_returned(lab_rules: Rules, lot: Lot) -> Bool {
  lot.plan is some(plan)
    and plan.to == lot.stage
    and (plan.is_return() or lab_rules.approval.is_empty())
}

pub spec fn is_tagged_copy(book: Ledger, sighting: Sighting) -> Bool {
  book.lot_with(sighting.folder) is none and tags.tagged_lots(book, sighting.tags).size > 0
}

// Returns the entries to add to the ledger, and the lot as they leave it.
pub fn review(book: Ledger, lab_rules: Rules, evidence: Evidence, now: Moment) -> Review {
  claim identical(result.evidence, evidence) and identical(result.start, lot_before(book, evidence))

  spec judged = copies.judged_sheets(book, lab_rules, result.lot)

  // A lot is only approved, or sent to Approved, if the sheets that count for it satisfy the rules.
  claim if result.lot.is_bound_for_approved() { lab_rules.approves(judged) }

  // The sheets on record are the ones that were found, so none is overlooked or out of date.
  claim if have_different_names(evidence.sighting.sheets) {
    result.lot.has_just(evidence.sighting.sheets)
  }

  // No sheet that's in a new folder with another lot's tag is taken for that folder's own.
  claim if is_tagged_copy(book, evidence.sighting) { copies.is_wholly_discounted(result.lot) }
  claim copies.discounts_new_sheets(result.lot, lot_before(book, evidence))

  // A copy never advances into Approved by itself, whatever the rules and its sheets say.
  claim result.lot.originals.is_empty() or not result.lot.is_advancing_to(:approved)

  // The ledger has it where it is. Unless that's where it belongs, it's to be put back with a note.
  claim result.lot.place == evidence.trail.places.last() and not result.lot.has_left
  claim result.lot.is_home() or is_being_returned(lab_rules, result.lot)

  spec before = lot_before(book, evidence)
  spec places = evidence.trail.places
  spec is_at_rest = book.lot_with(evidence.sighting.folder) is not none
    and before.is_home()
    and not before.has_left
    and before.plan is none

  // One drag stands if the rules permit it, and otherwise the lot belongs where it was.
  claim if is_at_rest
      and places.size == 2
      and places[0] == before.place
      and places[1].stage != before.stage {
    result.lot.stage
      == if not places[1].is_nested()
          and is_permitted(lab_rules, before.stage, places[1].stage, judged) {
            places[1].stage
          } else {
            kept_stage(lab_rules, before.stage, judged)
          }
  }

  // A lot that stays in its stage keeps it, unless it's an approved one that no longer passes.
  claim if is_at_rest and places.all(place => place.stage == before.stage) {
    result.lot.stage == kept_stage(lab_rules, before.stage, judged)
  }

  // A lot that's where it belongs is left alone, unless a rule moves it on automatically.
  claim if result.lot.is_home() and result.lot.plan is some(plan) {
    not plan.is_return() and is_permitted(lab_rules, result.lot.stage, plan.to, judged)
  }

  is_new = book.lot_with(evidence.sighting.folder) is none
  lot = lot_before(book, evidence)
  last: Place? = if is_new or lot.has_left { none } else { lot.place }
  var hops = trace(last, evidence.trail, evidence.cause)
  var current = Review { evidence: proof_only(evidence), start: proof_only(lot), lot, now }
  if is_new {
    current.record(:arrived(current.lot.folder, hops[0].place), hops[0].basis)
  }

  if hops.first() is some(hop) and current.finish_plan(hop, evidence.cause) { _ = hops.remove(0) }

  current.record_contents(book, lab_rules, evidence)
  lot_sheets = copies.judged_sheets(book, lab_rules, current.lot)
  reasons = current.record_verdict(lab_rules, hops, lot_sheets, is_new)
  current.replan(lab_rules, lot_sheets, reasons)

  // The verdict was on `lot_sheets`, and nothing since has changed how the sheets are judged.
  prove if current.lot.is_bound_for_approved() { lab_rules.approves(lot_sheets) }
  prove copies.judged_sheets(book, lab_rules, current.lot) == lot_sheets
  current
}

// A copy that's made with its tag never arrives approved, whatever its sheets or its trail.
pub proof fn a_tagged_copy_is_not_approved(
  book: Ledger,
  lab_rules: Rules,
  evidence: Evidence,
  now: Moment,
) {
  claim if is_tagged_copy(book, evidence.sighting)
      and review(book, lab_rules, evidence, now) returns reviewed {
    not reviewed.lot.is_bound_for_approved()
  }

  if review(book, lab_rules, evidence, now) returns reviewed {
    copies.discounted_sheets_never_pass(book, lab_rules, reviewed.lot)
  }
}

// Returns what the ledger has on the folder, or else a blank lot where its trail begins.
pub fn lot_before(book: Ledger, evidence: Evidence) -> Lot {
  folder = evidence.sighting.folder
  id = book.lot_with(folder) else return Lot.new(book.next_id(), folder, evidence.trail.places[0])
  book.lot(id)
}

// A lot that turns up where the daemon was about to move it was moved just before a failure.
fn Review.finish_plan(edit self, hop: Hop, cause: Cause) -> Bool {
  // The daemon hasn't moved this lot since it started, so a move that it saw was a grader's.
  if cause == :downtime and hop.basis == :seen { return false }

  plan = copy (@lot.plan else return false)
  if @lot.has_left or hop.place.stage != plan.to or hop.place.is_nested() { return false }
  @record(:carried_out(plan, hop.place), :interrupted)
  true
}

fn Review.record_contents(edit self, book: Ledger, lab_rules: Rules, evidence: Evidence) {
  proved require identical(@evidence, evidence)
  claim @stands_as(old self) and copies.discounts_new_sheets(@lot, old @lot)
  claim if have_different_names(evidence.sighting.sheets) {
    @lot.has_just(evidence.sighting.sheets)
  }

  claim if @lot.id > book.lots.size
      and (old @lot).digests.is_empty()
      and (old @lot).originals.is_empty()
      and is_tagged_copy(book, evidence.sighting) {
    copies.is_wholly_discounted(@lot)
  } by {
    prove @lot.originals.has(tags.tagged_lots(book, evidence.sighting.tags)[0])
  }

  (earlier_digests, earlier_entries) = (copy @lot.digests, @entries.size)
  @record_sheets(book, lab_rules, evidence)
  new_digests = @lot.digests.difference(earlier_digests).keys()
  prove every digest in @lot.digests { earlier_digests.has(digest) or new_digests.has(digest) }

  has_changed = @entries.size > earlier_entries
  @record_originals(book, lab_rules, evidence.sighting.tags, new_digests, has_changed)
}

// A new name that takes a sheet out of a need's sight could hide a bad score, so it's a removal.
fn is_rename(lab_rules: Rules, had: Sheet, sheet: Sheet) -> Bool {
  had.renamed(sheet.name) == sheet and (had.kind == sheet.kind or not lab_rules.reads(had.kind))
}

fn Review.record_sheets(edit self, book: Ledger, lab_rules: Rules, evidence: Evidence) {
  proved require identical(@evidence, evidence)
  claim @stands_as(old self) and @lot.originals == old @lot.originals
  claim if have_different_names(evidence.sighting.sheets) {
    @lot.has_just(evidence.sighting.sheets)
  }

  found = evidence.sighting.sheets
  names = Set.of(found.map(sheet => sheet.name))
  var missing = @lot.sheets.values().filter(had => not names.has(had.name))
  for done, sheet in found {
    invariant @stands_as(old self) and @lot.originals == old @lot.originals
    invariant every had in missing { not names.has(had.name) and @lot.sheets.get(had.name) == had }
    invariant have_different_names(missing)
    invariant every name: Text {
      not @lot.sheets.has(name) or names.has(name) or missing.any(had => had.name == name)
    }

    invariant if have_different_names(found) {
      every i in 0..done { @lot.has_sheet(found[i]) }
    }

    if @lot.has_sheet(sheet) { continue }
    is_new_name = not @lot.sheets.has(sheet.name)
    if is_new_name and missing.find_where(had => is_rename(lab_rules, had, sheet)) is some(at) {
      @record_rename(missing.remove(at), sheet, evidence)
    } else {
      @record_save(book, lab_rules, sheet, evidence)
    }
  }

  for done, had in missing {
    invariant @stands_as(old self) and @lot.originals == old @lot.originals
    invariant every name: Text {
      not @lot.sheets.has(name) or names.has(name) or missing[done..].any(each => each.name == name)
    }

    invariant if have_different_names(found) {
      every sheet in found { @lot.has_sheet(sheet) }
    }

    @record_removal(book, lab_rules, had, evidence)
  }
}

// Whether all that has changed is the sheets that have these names.
spec fn Review.changed_only(self, earlier: Review, first: Str, second: Str) -> Bool {
  @stands_as(earlier) and @lot.originals == earlier.lot.originals and every name: Text {
    name == first or name == second or @lot.sheets.get(name) == earlier.lot.sheets.get(name)
  }
}

fn Review.record_save(edit self, book: Ledger, lab_rules: Rules, sheet: Sheet, evidence: Evidence) {
  proved require identical(@evidence, evidence)
  claim @changed_only(old self, sheet.name, sheet.name) and @lot.has_sheet(sheet)

  @record(corrections.save_event(book, lab_rules, @lot, sheet), evidence.basis_for(sheet.name))
}

fn Review.record_rename(edit self, had: Sheet, sheet: Sheet, evidence: Evidence) {
  proved require identical(@evidence, evidence)
  proved require @lot.sheets.get(had.name) == had
    and had.name != sheet.name
    and had.renamed(sheet.name) == sheet
  claim @changed_only(old self, had.name, sheet.name)
  claim @lot.has_sheet(sheet) and not @lot.sheets.has(had.name)

  basis = evidence.basis_for(sheet.name)
  @record(
    :sheet_renamed(had.name, sheet.name),
    if basis == :seen { evidence.basis_for(had.name) } else { basis },
  )
}

fn Review.record_removal(
  edit self,
  book: Ledger,
  lab_rules: Rules,
  had: Sheet,
  evidence: Evidence,
) {
  proved require identical(@evidence, evidence)
  claim @changed_only(old self, had.name, had.name) and not @lot.sheets.has(had.name)

  @record(corrections.removal_event(book, lab_rules, @lot, had), evidence.basis_for(had.name))
}

fn Evidence.basis_for(self, sheet_name: Str) -> Basis {
  claim (result == :seen) == @reported_sheets.has(sheet_name)

  if @reported_sheets.has(sheet_name) { :seen } else { @cause }
}

// Records the lots that this one turns out to be a copy of, and discounts the copied sheets that
// the order of the records wouldn't give away.
fn Review.record_originals(
  edit self,
  book: Ledger,
  lab_rules: Rules,
  found_tags: [Text],
  new_digests: [Text],
  has_changed: Bool,
) {
  claim @stands_as(old self) and identical(@lot.sheets, old @lot.sheets)
  claim identical(@lot.digests, old @lot.digests)
  claim every id in tags.tagged_lots(book, found_tags) {
    @lot.originals.has(id) or not tags.reveals_original(book, id, old @lot)
  }

  // However a copy is recognized, every sheet that's new to it is discounted.
  claim if @lot.originals != old @lot.originals {
    every digest in new_digests { @lot.discounted.has(digest) }
  }

  known_originals = @lot.originals.size
  @record_tags(book, found_tags)
  if new_digests.is_empty() and not may_newly_pass(lab_rules, @lot, has_changed) { return }
  @record_likenesses(book, lab_rules)

  // The original may have changed or gone before its own sheets were on record.
  if @lot.originals.size > known_originals { @discount(new_digests) }

  // Otherwise two lots could be approved on the same sheets.
  @discount(originals.passing_likeness(book, lab_rules, @lot))
}

// With no new sheet, a rename, a removal or new rules may still have made a lot's old ones pass.
fn may_newly_pass(lab_rules: Rules, lot: Lot, has_changed: Bool) -> Bool {
  (has_changed or lot.stage != :approved) and lab_rules.approves(lot.sheet_list())
}

fn Review.record_tags(edit self, book: Ledger, found_tags: [Text]) {
  for id in tags.tagged_lots(book, found_tags) {
    invariant identical(@lot.digests, old @lot.digests)

    if tags.reveals_original(book, id, @lot) { @record(:copied_from(id), :tag) }
  }
}

fn Review.record_likenesses(edit self, book: Ledger, lab_rules: Rules) {
  while originals.lookalike(book, lab_rules, @lot) is some(id) {
    invariant identical(@lot.digests, old @lot.digests)

    @record(:copied_from(id), :likeness)
  }
}

fn Review.discount(edit self, digests: [Text]) {
  if not digests.is_empty() { @record(:discounted(copy digests)) }
}

// Records each move with its ruling. Returns why the lot has to be put back, if it does.
fn Review.record_verdict(
  edit self,
  lab_rules: Rules,
  hops: [Hop],
  lot_sheets: [Sheet],
  is_new: Bool,
) -> List<Text> {
  proved require every hop in hops { hop.basis != :seen or @evidence.trail.saw_move_to(hop.place) }
  proved require if is_new { hops.first()?.place == @lot.place and not @lot.has_left }

  claim identical(@start, old @start)
    and identical(@evidence, old @evidence)
    and @lot.has_same_sheets(old @lot)
  claim @lot.place == (hops.last()?.place else old @lot.place)
  claim @lot.has_left == (old @lot.has_left and hops.is_empty())
  claim if @lot.stage == :approved { lab_rules.approves(lot_sheets) }
  claim if hops is [hop] and hop.basis == :seen and hop.place.stage != old @lot.stage {
    @lot.stage
      == if not hop.place.is_nested()
          and is_permitted(lab_rules, old @lot.stage, hop.place.stage, lot_sheets) {
            hop.place.stage
          } else {
            kept_stage(lab_rules, old @lot.stage, lot_sheets)
          }
  }

  claim if old @lot.is_home() and hops.all(hop => hop.place.stage == old @lot.stage) {
    @lot.stage == kept_stage(lab_rules, old @lot.stage, lot_sheets)
  }

  claim @lot.is_home() or not result.is_empty() or lab_rules.approval.is_empty()

  // A lot that couldn't be put back yet is judged again where it is.
  tried = if hops.is_empty() { [Hop { place: @lot.place, basis: :seen }] } else { copy hops }
  stops = tried
    .filter(hop => not hop.place.is_nested())
    .map(hop => Stop { stage: hop.place.stage, is_seen: hop.basis == :seen })
  verdict = judge.judge(lab_rules, @lot.stage, stops, lot_sheets)

  var reasons = List<Text>(), ruled = 0
  for at, hop in tried {
    invariant identical(@start, old @start)
      and identical(@evidence, old @evidence)
      and @lot.has_same_sheets(old @lot)
    invariant ruled == tried[..at].count(each => not each.place.is_nested())
    invariant @lot.stage == judge.stage_after(old @lot.stage, verdict.rulings[..ruled])
    invariant @lot.place == if at == 0 { old @lot.place } else { tried[at - 1].place }
    invariant @lot.has_left == (old @lot.has_left and (at == 0 or hops.is_empty()))
    invariant at == 0 or @lot.is_home() or not reasons.is_empty() or lab_rules.approval.is_empty()

    if not hops.is_empty() and not (is_new and at == 0) { @record(:moved(hop.place), hop.basis) }
    reasons = []
    if hop.place.is_nested() {
      reasons = ["a lot can't be kept inside another folder"]
    } else {
      proof index_among_stops(tried, at)
      prove judge.is_sound(lab_rules, @lot.stage, stops[ruled], lot_sheets, verdict.rulings[ruled])
      match verdict.rulings[ruled] {
        :stays => {}
        :legal(route) => @record(:accepted(route), hop.basis)
        :illegal(from) => reasons = lab_rules.objections(from, hop.place.stage, lot_sheets)
      }

      ruled += 1
    }

    if not hops.is_empty() and not reasons.is_empty() { @record(:refused(copy reasons)) }
  }

  if verdict.is_withdrawn {
    shortfalls = lab_rules.approval_shortfalls(lot_sheets)
    @record(:withdrawn(shortfalls))
    reasons.push("its sheets no longer satisfy the rules for approval")
    reasons.extend(shortfalls)
  }

  reasons
}

// Where a hop that isn't nested ends up, once the nested ones are left out.
proof fn index_among_stops(hops: [Hop], at: Int) {
  require 0 <= at < hops.size and not hops[at].place.is_nested()
  claim hops
      .filter(hop => not hop.place.is_nested())
      .get(hops[..at].count(hop => not hop.place.is_nested()))
    == hops[at]
}

fn Review.replan(edit self, lab_rules: Rules, lot_sheets: [Sheet], reasons: [Text]) {
  claim @stands_as(old self) and @lot.has_same_sheets(old @lot)
  claim @lot.originals.is_empty() or not @lot.is_advancing_to(:approved)
  claim if @lot.is_advancing_to(:approved) { lab_rules.approves(lot_sheets) }
  claim if @lot.is_home() {
    if @lot.plan is some(plan) {
      not plan.is_return() and is_permitted(lab_rules, @lot.stage, plan.to, lot_sheets)
    }
  } else {
    @lot.plan is some(plan) and plan.to == @lot.stage and plan.reasons == reasons
  }

  wanted: Plan? = if not @lot.is_home() {
    Plan { to: @lot.stage, reasons: copy reasons }
  } else {
    advances.next_advance(lab_rules, @lot, lot_sheets).map(to => Plan { to })
  }

  if wanted == @lot.plan { return }
  @record(if wanted is some(plan) { :planned(plan) } else { :abandoned })
}
