// Reviews one look at one folder, unless it's too soon, and puts the result in the ledger.
part of tracker

// Returns none if there's no lot there, or it's too soon to judge it.
fn Tracker.review_place(
  edit self,
  place: Place,
  sighting: Sighting?,
  has_rival: Bool,
  started: MonotonicTime,
) -> LotId? {
  pending = copy (try @waiting.pending.get(place))
  if pending.has_moved_since(started) or pending.due_at(@timing()) > started { return none }
  @note_missing(pending, found: sighting?.folder)
  if sighting is some(found) { return @review_lot(found, pending, has_rival, started) }

  // A link in Approved looks like an approved lot, so the board points it out.
  if not place.path.starts_with(".") and folders.has_stray(@top, place) {
    @troubles[place] = "{place.in_lab()} isn't a folder, so it isn't a lot"
  }

  @waiting.finish(place)
  none
}

// Returns none if it's too soon to judge the lot. A rival is an older folder that has one of its
// new sheets, and is still to be reviewed.
fn Tracker.review_lot(
  edit self,
  take sighting: Sighting,
  pending: Pending,
  has_rival: Bool,
  now: MonotonicTime,
) -> LotId? {
  claim before review.review(_, _, evidence, _) { (old self).is_fair(evidence, pending) }

  spec found = old sighting

  // What's proved of a review holds for the ledger's own lot, under the rules in force.
  claim if result is some(id) {
    lot = @log.book.lot(id)
    lot.folder == found.folder
      and lot.place == pending.trail.places.last()
      and (lot.is_home() or review.is_being_returned(@lab_rules.in_force, lot))
      and if lot.is_bound_for_approved() {
        copies.has_earned_approval(old @log.book, @lab_rules.in_force, lot)
      }
  }

  // A copy never advances into Approved by itself.
  claim if result is some(id) {
    @log.book.lot(id).originals.is_empty() or not @log.book.lot(id).is_advancing_to(:approved)
  }

  // Every sheet that was found is on record, and one that's readable there was found so, and
  // finished.
  claim if result is some(id) and have_different_names(found.sheets) {
    recorded = @log.book.lot(id).sheets
    every sheet in found.sheets { recorded.has(sheet.name) } and every _, sheet in recorded {
      sheet.flaw is not none
        or (found.sheets.has(sheet)
          and saving.is_finished(
            old @log.book,
            found,
            pending.is_unsettled(sheet.name, now, @timing()),
            sheet,
          ))
    }
  }

  place = sighting.place
  unfinished =
    saving.unfinished_sheets(@log.book, sighting, pending.unsettled_sheets(now, @timing()))
  is_early = not unfinished.is_empty()
    or saving.has_doubtful_save(
      @log.book,
      sighting,
      pending.closed,
      Clock.now() - @timing().patience,
    )
    or has_rival
    or @is_ahead_of_original(sighting)
  if is_early and pending.waits_for_sheets(unfinished, now, @timing()) {
    @waiting.postpone(place, now + @timing().settle)
    return none
  }

  saving.hold_back(edit sighting.sheets, unfinished)
  evidence = @evidence_for(sighting, pending)
  reviewed = review.review(@log.book, @lab_rules.in_force, evidence, Clock.now())
  proof copies.approval_is_earned(@log.book, @lab_rules.in_force, reviewed.lot)
  @record_review(reviewed)
  id = reviewed.lot.id
  _ = @missing.swap_remove(id)
  _ = @unverified.swap_remove(id)

  // Whatever goes wrong from here on, a lot with work left on it gets another look.
  if @log.book.lot(id).has_work() or not unfinished.is_empty() {
    @waiting.start_over(place, now)
  } else {
    @waiting.finish(place)
  }

  id
}

// The trail is the watch's own. A sheet's change counts as seen only if it was reported, with no
// gap since the lot's last review.
spec fn Tracker.is_fair(self, evidence: Evidence, pending: Pending) -> Bool {
  evidence.trail == pending.trail
    and every name in evidence.reported_sheets { pending.sheet_changes.has(name) }
    and match @log.book.lot_with(evidence.sighting.folder) {
      some(id) => if @unverified.get(id) is some(gap) {
        evidence.reported_sheets.is_empty() and evidence.cause == gap
      }
      none => evidence.reported_sheets.is_empty() or pending.trail.is_from_outside
    }
}

fn Tracker.evidence_for(self, take sighting: Sighting, pending: Pending) -> Evidence {
  claim identical(result.sighting, old sighting)
  claim @is_fair(result, pending)

  known = @log.book.lot_with(sighting.folder)
  var evidence = Evidence { sighting, trail: pending.trail, cause: @latest_cause }
  var was_watched = pending.trail.is_from_outside
  if known is some(id) {
    evidence.cause = @unverified.get(id) else :unreported
    was_watched = not @unverified.has(id) and not pending.trail.is_from_outside
  }

  if was_watched {
    evidence.reported_sheets = Set.of(pending.sheet_changes.keys())
  }

  evidence
}

fn Tracker.record_review(edit self, reviewed: Review) {
  proved require @log.book.lots.get(reviewed.lot.id - 1) is none
    or identical(@log.book.lots[reviewed.lot.id - 1], reviewed.start)

  // The ledger ends up with exactly the lot that the review's claims are about.
  claim identical(@log.book.lot(reviewed.lot.id), reviewed.lot)
  claim identical(@lab_rules, old @lab_rules)

  id = reviewed.lot.id
  for at, entry in reviewed.entries {
    invariant if id <= @log.book.lots.size {
      replayed(reviewed.start, reviewed.entries[..at]) is some(lot)
        and identical(lot, @log.book.lots[id - 1])
    } else {
      at == 0
    }

    @record(entry)
  }

  if id > @log.book.lots.size { panic("a review records a new lot's arrival") }
}
