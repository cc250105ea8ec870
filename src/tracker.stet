// Keeps the ledger and the folders in step. Each round looks at the folders that have settled,
// makes sure that nothing changed meanwhile, saves what it found, and only then moves anything.
import io
import system
import tasks
import unix
import ./activity { Activity, Pending }
import ./copies
import ./folders { Sighting }
import ./journal { Journal }
import ./ledger { Basis, Cause, Entry, Event, FolderId, Lot, LotId, replayed }
import ./originals
import ./review { Evidence, Review }
import ./rulebook { Rulebook }
import ./rules { Timing }
import ./sheets { have_different_names }
import ./stages { Place, Stage }
import ./tags
import ./watcher { Watcher }
import ./wording
import ./saving

// Graders' questions are answered between rounds, so a round has to be short.
const round_size = 64
const retry_delay = 5s

pub data LabGone {}

pub LabGone is Shown {
  fn text(self) -> LogLine { "the lab's folder, or its .lots, was moved or removed" }
}

pub unique type Tracker {
  top: io.Folder,
  watch: Watcher,
  pub readonly log: Journal,
  pub readonly lab_rules: Rulebook,
  pub readonly waiting: Activity = Activity.new(),
  // The lots that haven't been looked at since a gap in the watch, and the latest gap's cause.
  unverified: Map<LotId, Cause> = Map(),
  latest_cause: Cause = :downtime,
  // The lots that aren't where the ledger has them, and how we know.
  missing: Map<LotId, Basis> = Map(),
  next_search: MonotonicTime,
  next_scan: MonotonicTime,
  next_reload: MonotonicTime? = none,
  resume_at: MonotonicTime,
  // What's failing at the moment, for the whole lab and for single folders.
  pub readonly failure: Text? = none,
  pub readonly troubles: Map<Place, Text> = Map(),
  is_lab_gone: Bool = false,
}

pub fn Tracker.start(path: Path, take top: io.Folder) -> Tracker {
  log = Journal.open(top)
  folders.make_stages(top)

  // The watch begins before anything is read, so that no change can fall between the two.
  watch = Watcher.start(path, top)
  lab_rules = Rulebook.new(log)
  now = Clock.monotonic()
  var tracker = Tracker {
    top,
    watch,
    log,
    lab_rules,
    next_search: now,
    next_scan: now,
    resume_at: now,
  }

  tracker.note_gap(:downtime)

  // The first round begins by reading rules.txt. A lab with no earlier rules can't start without
  // it, so it reads until no save gets in the way.
  tracker.next_reload = now
  while not tracker.lab_rules.has_rules() {
    tasks.uncanceled(forever, () => tracker.reload_rules(now))
  }

  tracker
}

fn Tracker.timing(self) -> Timing { @lab_rules.in_force.timing }

pub fn Tracker.unchecked_count(self) -> Int { @waiting.pending.size + @missing.size }

// Waits for changes, until there's work to do or the task is canceled.
pub fn Tracker.wait(edit self) {
  var until = min(@next_scan, @next_reload else @next_scan)
  if @waiting.next_due(@timing()) is some(due) { until = min(until, due) }
  if @needs_search() { until = min(until, @next_search) }

  // Even with work to do it waits for a moment, in which a question can arrive.
  timeout = max(max(until, @resume_at) - Clock.monotonic(), 1ms)
  changes = @watch.wait(timeout) catch e { return @pause_after(e) }
  for change in changes { @observe(change) }
}

fn Tracker.observe(edit self, change: unix.Change) {
  now = Clock.monotonic()
  name = system.decode_file_name(change.name)
  is_own_folder_gone = name == journal.own_folder and change.kind is :removed | :moved_away
  if change.kind is :watch_ended or is_own_folder_gone {
    @is_lab_gone = true
  } else if change.kind is :events_lost {
    Log.line("the watch lost some changes, so every folder will be compared with the journal")
    @note_gap(:overflow)
  } else if Stage.of_folder(name) is not none {
    if change.kind is :metadata_changed { @next_scan = now } else { @doubt_lots(:unreported) }
  } else if name == watcher.rules_file {
    @next_reload = now + @timing().settle
    if change.kind is not :metadata_changed {
      @lab_rules.report = if change.kind is :written { :unclosed } else { :closed }
    }
  } else {
    @waiting.observe(change, now, @timing())
  }
}

fn Tracker.note_gap(edit self, cause: Cause) {
  claim every lot in @log.book.lots { @unverified.get(lot.id) == cause }
  claim @waiting.has_no_reports()

  // rules.txt is read again. It isn't left waiting for a close that may have been lost, nor taken
  // as closed when a write may have been.
  claim @lab_rules.report is :lost(_) and @next_reload is not none

  @doubt_lots(cause)
  now = Clock.monotonic()
  @lab_rules.report = :lost(now)
  @next_reload = now + @timing().settle
}

// The watch may have missed changes in the stages.
fn Tracker.doubt_lots(edit self, cause: Cause) {
  claim every lot in @log.book.lots { @unverified.get(lot.id) == cause }
  claim @waiting.has_no_reports()

  now = Clock.monotonic()
  for lot in @log.book.lots { @unverified[lot.id] = cause }
  @waiting.forget_reports(now)
  (@latest_cause, @next_scan) = (cause, now)
}

fn Tracker.catch_up(edit self) {
  claim if fails { Tracker.note_gap called }

  var changes = List<unix.Change>()
  @watch.catch_up(@top, change => changes.push(change)) catch e {
    // A later call could take this one's fence for its own, so nothing reported so far is trusted.
    @note_gap(:unreported)
    fail e
  }

  for change in changes { @observe(change) }
}

// Does one round of whatever is due. A failing disk only delays the work.
pub fn Tracker.work(edit self) {
  if @is_lab_gone { fail LabGone {} }
  if Clock.monotonic() < @resume_at { return }
  @do_round() catch io.Error(e) { return @pause_after(e) }
  @failure = none
}

fn Tracker.pause_after(edit self, error: io.Error) {
  if @failure != error.unquoted() { Log.line("{error} (trying again every {retry_delay})") }
  (@failure, @resume_at) = (error.unquoted(), Clock.monotonic() + retry_delay)
}

fn Tracker.do_round(edit self) {
  @log.save(@top)
  now = Clock.monotonic()
  if @next_reload is some(time) and time <= now { @reload_rules(now) }
  if @next_scan <= now { @scan(now) }

  for place in @waiting.undated() { @date(place) }
  due = @waiting.due(now, @timing(), round_size)
  if not due.is_empty() {
    @carry_out(@review_places(due, now))
  } else if @needs_search() and @next_search <= now {
    @search(now)
  }

  // The gap has been dealt with, so it can't explain a folder that turns up later.
  if @waiting.pending.is_empty() and @next_scan > Clock.monotonic() { @latest_cause = :unreported }

  @log.save(@top)
}

fn Tracker.reload_rules(edit self, now: MonotonicTime) {
  // What's read is only used once the watch has caught up, and says that no save began meanwhile.
  claim before Rulebook.reread(_, _, _) { Watcher.catch_up never called }
  claim before Rulebook.adopt(_, _, _) { Watcher.catch_up returned _ }

  @next_reload = none
  reading = @lab_rules.reread(@top, @log)
  @catch_up()
  if @next_reload is not none { return }
  if @lab_rules.adopt(reading, edit @log) { @next_scan = now }
  if reading is :doubtful(until) { @next_reload = until }
}

// Asks for a look at every place that has a lot, on the disk or in the ledger.
fn Tracker.scan(edit self, now: MonotonicTime) {
  folders.make_stages(@top)
  for place in folders.list_places(@top) {
    @waiting.mark(place, now)
    if @log.book.lots_at(place).is_empty() { @waiting.doubt_sheets(place) }
  }

  for lot in @log.book.lots {
    if lot.has_left { continue }
    @waiting.mark(lot.place, now)
    if @unverified.has(lot.id) { @waiting.doubt_sheets(lot.place) }
  }

  @waiting.has_new_subfolders = true
  @next_scan = now + @timing().audit
  @next_reload = @next_reload else now + @timing().settle
}

// A place with no folder that can be opened goes first, and its look says what's wrong with it.
fn Tracker.date(edit self, place: Place) {
  folder = folders.folder_at(@top, place) catch _ { none }
  @waiting.date(place, folder?.born_nanos else 0)
}

// Looks at the places that are due. If any has new sheets, it also looks at the older folders that
// are still waiting, since those sheets may have been copied from one. Returns them in turn.
fn Tracker.look_at(edit self, due: [Place]) -> List<(Place, Sighting?)> {
  var looks = List<(Place, Sighting?)>(), youngest = 0
  for place in due {
    sighting = folders.look(@top, place, @waiting.pending[place].unclosed) catch e {
      @note_trouble(place, e)
      continue
    }

    if sighting is some(found) and not originals.new_digests(@log.book, found).is_empty() {
      youngest = max(youngest, found.folder.born_nanos)
    }

    looks.push((place, sighting))
  }

  for place in @waiting.older_than(youngest) {
    if due.has(place) { continue }

    // One that can't be read mustn't hold up the rest. Its own turn reports the failure.
    sighting = folders.look(@top, place, @waiting.pending[place].unclosed) catch _ { continue }
    looks.push((place, sighting))
  }

  looks.sort_by(((_, sighting)) => sighting.map(found => @turn_of(found)) else 0)
  looks
}

// The oldest folder is reviewed first, unless it has just been given a younger one's tag.
fn Tracker.turn_of(self, sighting: Sighting) -> Int {
  var turn = sighting.folder.born_nanos
  for id in tags.new_originals(@log.book, sighting) {
    turn = max(turn, @log.book.lot(id).folder.born_nanos + 1)
  }

  turn
}

// Returns the lots that were reviewed.
fn Tracker.review_places(edit self, due: [Place], started: MonotonicTime) -> List<LotId> {
  // A look is only used once the watch has caught up, and says that its folder didn't move
  // meanwhile.
  claim before Tracker.review_lot(_, _, pending, _, _) {
    Watcher.catch_up returned _
      and (pending.last_move is none or (pending.last_move is some(time) and time < started))
  }

  looks = @look_at(due)
  @catch_up()

  // Of two folders with the same new sheets, the younger is the copy. So it waits until the older
  // one has put them on record. A folder that was dragged meanwhile could have any sheets.
  is_any_unseen = @waiting.has_new_sheets_in_transit(started)
  var reviewed = List<LotId>(), unrecorded = Set<Text>()
  for (place, sighting) in looks {
    digests = sighting.map(found => originals.new_digests(@log.book, found)) else Set()
    has_rival = unrecorded.has_any(digests) or (is_any_unseen and not digests.is_empty())
    match @review_place(place, sighting, has_rival, started) {
      some(id) => reviewed.push(id)
      none => unrecorded.add_all(digests)
    }
  }

  reviewed
}

// Returns none if there's no lot there, or it's too soon to judge it.
fn Tracker.review_place(
  edit self,
  place: Place,
  sighting: Sighting?,
  has_rival: Bool,
  started: MonotonicTime,
) -> LotId? {
  pending = copy (try @waiting.pending.get(place))
  if pending.has_moved_since(started) or pending.due_at(@timing()) > started { return none }
  @note_missing(pending, found: sighting?.folder)
  if sighting is some(found) { return @review_lot(found, pending, has_rival, started) }

  // A link in Approved looks like an approved lot, so the board points it out.
  if not place.path.starts_with(".") and folders.has_stray(@top, place) {
    @troubles[place] = "{place.in_lab()} isn't a folder, so it isn't a lot"
  }

  @waiting.finish(place)
  none
}

// Whether this is a copy of a lot whose own latest sheets may not be on record yet.
fn Tracker.is_ahead_of_original(self, sighting: Sighting) -> Bool {
  tags.new_originals(@log.book, sighting).any(id => {
    original = @log.book.lot(id)
    is_waiting = @waiting.current_place(original.place) is some(place) and place != sighting.place
    not original.has_left and (is_waiting or @missing.has(id))
  })
}

// Returns none if it's too soon to judge the lot. A rival is an older folder that has one of its
// new sheets, and is still to be reviewed.
fn Tracker.review_lot(
  edit self,
  take sighting: Sighting,
  pending: Pending,
  has_rival: Bool,
  now: MonotonicTime,
) -> LotId? {
  claim before review.review(_, _, evidence, _) { (old self).is_fair(evidence, pending) }

  spec found = old sighting

  // What's proved of a review holds for the ledger's own lot, under the rules in force.
  claim if result is some(id) {
    lot = @log.book.lot(id)
    lot.folder == found.folder
      and lot.place == pending.trail.places.last()
      and (lot.is_home() or review.is_being_returned(@lab_rules.in_force, lot))
      and if lot.is_bound_for_approved() {
        copies.has_earned_approval(old @log.book, @lab_rules.in_force, lot)
      }
  }

  // A copy never advances into Approved by itself.
  claim if result is some(id) {
    @log.book.lot(id).originals.is_empty() or not @log.book.lot(id).is_advancing_to(:approved)
  }

  // Every sheet that was found is on record, and one that's readable there was found so, and
  // finished.
  claim if result is some(id) and have_different_names(found.sheets) {
    recorded = @log.book.lot(id).sheets
    every sheet in found.sheets { recorded.has(sheet.name) } and every _, sheet in recorded {
      sheet.flaw is not none
        or (found.sheets.has(sheet)
          and saving.is_finished(
            old @log.book,
            found,
            pending.is_unsettled(sheet.name, now, @timing()),
            sheet,
          ))
    }
  }

  place = sighting.place
  unfinished =
    saving.unfinished_sheets(@log.book, sighting, pending.unsettled_sheets(now, @timing()))
  is_early = not unfinished.is_empty()
    or saving.has_doubtful_save(
      @log.book,
      sighting,
      pending.closed,
      Clock.now() - @timing().patience,
    )
    or has_rival
    or @is_ahead_of_original(sighting)
  if is_early and pending.waits_for_sheets(unfinished, now, @timing()) {
    @waiting.postpone(place, now + @timing().settle)
    return none
  }

  saving.hold_back(edit sighting.sheets, unfinished)
  evidence = @evidence_for(sighting, pending)
  reviewed = review.review(@log.book, @lab_rules.in_force, evidence, Clock.now())
  proof copies.approval_is_earned(@log.book, @lab_rules.in_force, reviewed.lot)
  @record_review(reviewed)
  id = reviewed.lot.id
  _ = @missing.swap_remove(id)
  _ = @unverified.swap_remove(id)

  // Whatever goes wrong from here on, a lot with work left on it gets another look.
  if @log.book.lot(id).has_work() or not unfinished.is_empty() {
    @waiting.start_over(place, now)
  } else {
    @waiting.finish(place)
  }

  id
}

// The trail is the watch's own. A sheet's change counts as seen only if it was reported, with no
// gap since the lot's last review.
spec fn Tracker.is_fair(self, evidence: Evidence, pending: Pending) -> Bool {
  evidence.trail == pending.trail
    and every name in evidence.reported_sheets { pending.sheet_changes.has(name) }
    and match @log.book.lot_with(evidence.sighting.folder) {
      some(id) => if @unverified.get(id) is some(gap) {
        evidence.reported_sheets.is_empty() and evidence.cause == gap
      }
      none => evidence.reported_sheets.is_empty() or pending.trail.is_from_outside
    }
}

fn Tracker.evidence_for(self, take sighting: Sighting, pending: Pending) -> Evidence {
  claim identical(result.sighting, old sighting)
  claim @is_fair(result, pending)

  known = @log.book.lot_with(sighting.folder)
  var evidence = Evidence { sighting, trail: pending.trail, cause: @latest_cause }
  var was_watched = pending.trail.is_from_outside
  if known is some(id) {
    evidence.cause = @unverified.get(id) else :unreported
    was_watched = not @unverified.has(id) and not pending.trail.is_from_outside
  }

  if was_watched {
    evidence.reported_sheets = Set.of(pending.sheet_changes.keys())
  }

  evidence
}

fn Tracker.record_review(edit self, reviewed: Review) {
  proved require @log.book.lots.get(reviewed.lot.id - 1) is none
    or identical(@log.book.lots[reviewed.lot.id - 1], reviewed.start)

  // The ledger ends up with exactly the lot that the review's claims are about.
  claim identical(@log.book.lot(reviewed.lot.id), reviewed.lot)
  claim identical(@lab_rules, old @lab_rules)

  id = reviewed.lot.id
  for at, entry in reviewed.entries {
    invariant if id <= @log.book.lots.size {
      replayed(reviewed.start, reviewed.entries[..at]) is some(lot)
        and identical(lot, @log.book.lots[id - 1])
    } else {
      at == 0
    }

    prove reviewed.entries[..at + 1][..at] == reviewed.entries[..at]
    @record(entry)
  }

  if id > @log.book.lots.size { panic("a review records a new lot's arrival") }
}

// A lot that the ledger has on a trail is missing, unless it's the folder at the trail's end.
fn Tracker.note_missing(edit self, pending: Pending, found: FolderId?) {
  for place in pending.trail.places {
    if found is none or place != pending.trail.places.last() { _ = @troubles.swap_remove(place) }
    for id in @log.book.lots_at(place) {
      if @log.book.lot(id).folder == found { continue }
      _ = @missing.get_or_insert(id, if pending.is_reported { :seen } else { :unreported })
    }
  }
}

fn Tracker.note_trouble(edit self, place: Place, error: io.Error) {
  now = Clock.monotonic()
  if not @troubles.has(place) { Log.line("{error} (trying again every {retry_delay})") }
  @troubles[place] = error.unquoted()
  @waiting.mark(place, now)
  @waiting.postpone(place, now + retry_delay)
}

fn Tracker.record(edit self, entry: Entry) {
  claim (old @log.book).accepts(entry)
  claim @log.book.lots.size == max(old @log.book.lots.size, entry.lot)
  claim ledger.subject_of(old @log.book, entry).after(entry) is some(next)
    and identical(next, @log.book.lot(entry.lot))

  line = if entry.event is :arrived(folder, place) {
    wording.entry_line(Lot.new(entry.lot, folder, place), entry)
  } else {
    wording.entry_line(@log.book.lot(entry.lot), entry)
  }

  if line is some(text) { Log.line("L{entry.lot}: {system.unquoted_line(text)}") }
  @log.record(entry)
}

fn Tracker.record_event(edit self, lot: LotId, event: Event, basis: Basis = :seen) {
  // Only a review decides anything. Otherwise a lot's stage changes just as its plan says.
  proved require match event {
    :left | :note_written => true
    :carried_out(plan, place) =>
      @log.book.lots.get(lot - 1)?.plan == plan and place.stage == plan.to
    else => false
  }

  @record(Entry { at: Clock.now(), lot, basis, event })
}

fn Tracker.needs_search(self) -> Bool {
  not @missing.is_empty()
    or (@waiting.has_new_subfolders and @log.book.lots.any(lot => lot.has_left))
}

// A lot has left only if a search of the whole lab misses it while no folder is moving. One that
// had left is searched for too, since it may have come back inside another folder.
fn Tracker.search(edit self, now: MonotonicTime) {
  @next_search = now + @timing().patience  // A search that keeps failing mustn't hold up the rest.
  changes_before = @waiting.folder_changes
  departed = @log.book.lots.filter_map(lot => if lot.has_left { lot.folder } else { none })
  found = folders.search(@top, @missing.keys().map(id => @log.book.lot(id).folder) + departed)
  @catch_up()
  @next_search = Clock.monotonic() + @timing().settle

  returned = departed.filter_map(folder => copy (try found.get(folder)))
  for place in returned { @waiting.mark(place, now) }
  @waiting.has_new_subfolders = not returned.is_empty() or @waiting.folder_changes != changes_before

  for id in @missing.keys() {
    if found.get(@log.book.lot(id).folder) is some(place) {
      @waiting.mark(place, now)
    } else if @waiting.folder_changes == changes_before {
      basis = @missing.swap_remove(id) else panic("it's one of the keys")
      gap = @unverified.swap_remove(id)
      @record_event(id, :left, if gap is some(cause) { cause } else { basis })
    }
  }
}

fn Tracker.carry_out(edit self, reviewed: [LotId]) {
  // No lot is moved until its plan is safely in the journal.
  claim before folders.move(_, _, _, _) { Journal.save returned _ }

  @log.save(@top)
  for id in reviewed {
    place = copy @log.book.lot(id).place
    @tend(id) catch e {
      @note_trouble(@log.book.lot(id).place, e)
      continue
    }

    _ = @troubles.swap_remove(place)
  }
}

fn Tracker.tend(edit self, id: LotId) {
  // A folder is only moved to the stage that its own lot's plan names.
  claim before folders.move(_, moved, _, stage) {
    (old @log.book).lots.get(id - 1) is some(lot) and lot.folder == moved and lot.plan?.to == stage
  }

  (folder, from) = (@log.book.lot(id).folder, @log.book.lot(id).place)
  if @log.book.lot(id).plan is some(plan) {
    match folders.move(@top, folder, from, plan.to) {
      :moved(to) => {
        @waiting.disown_move(from, to)
        @record_event(id, :carried_out(plan, to))
      }
      :overtaken => return
      :mistaken(by_way_of) => return @waiting.disown_round_trip(from, by_way_of)
    }
  }

  lot = @log.book.lot(id)
  if lot.owed_note is some(note)
      and folders.leave_note(@top, folder, lot.place, wording.note_text(id, note)) {
    @record_event(id, :note_written)
  }

  folders.leave_tag(@top, folder, @log.book.lot(id).place, tags.tag_of(@log.book.lot(id)))
}
