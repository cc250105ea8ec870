// Keeps the ledger and the folders in step. Each cycle looks at the folders that have settled,
// makes sure that nothing changed meanwhile, saves what it found, and only then moves anything.
//
// This file has the state, takes in the watch's reports and schedules the work. Each part does one
// of the jobs.
part tracker/reloading, tracker/ordering, tracker/reviewing, tracker/searching, tracker/moving

import io
import system
import tasks
import unix
import ./activity { Activity, Pending }
import ./copies
import ./folders { Sighting }
import ./journal { Journal }
import ./ledger { Basis, Cause, Entry, Event, FolderId, Ledger, Lot, LotId, replayed }
import ./review { Evidence, Review }
import ./rulebook { Rulebook }
import ./rules { Timing }
import ./saving
import ./sheets { have_different_names }
import ./stages { Place, Stage }
import ./tags
import ./watcher { Watcher }
import ./wording

// Graders' questions are answered between cycles, so a cycle has to be short.
const places_per_cycle = 64
const retry_delay = 5s

pub data LabGone {}

pub LabGone is Shown {
  fn text(self) -> LogLine { "the lab's folder, or its .lots, was moved or removed" }
}

pub unique type Tracker {
  top: io.Folder,
  watch: Watcher,
  pub readonly log: Journal,
  pub readonly lab_rules: Rulebook,
  pub readonly waiting: Activity = Activity.new(),
  // The lots that haven't been looked at since a gap in the watch, and the latest gap's cause.
  unverified: Map<LotId, Cause> = Map(),
  latest_cause: Cause = :downtime,
  // The lots that aren't where the ledger has them, and how we know.
  missing: Map<LotId, Basis> = Map(),
  next_search: MonotonicTime,
  next_scan: MonotonicTime,
  next_reload: MonotonicTime? = none,
  resume_at: MonotonicTime,
  // What's failing at the moment, for the whole lab and for single folders.
  pub readonly failure: Text? = none,
  pub readonly troubles: Map<Place, Text> = Map(),
  is_lab_gone: Bool = false,
}

pub fn Tracker.start(path: Path, take top: io.Folder) -> Tracker {
  log = Journal.open(top)
  folders.make_stages(top)

  // The watch begins before anything is read, so that no change can fall between the two.
  watch = Watcher.start(path, top)
  lab_rules = Rulebook.new(log)
  now = Clock.monotonic()
  var tracker = Tracker {
    top,
    watch,
    log,
    lab_rules,
    next_search: now,
    next_scan: now,
    resume_at: now,
  }

  tracker.note_gap(:downtime)
  tracker.begin_with_rules(now)
  tracker
}

fn Tracker.timing(self) -> Timing { @lab_rules.in_force.timing }

pub fn Tracker.unchecked_count(self) -> Int { @waiting.pending.size + @missing.size }

// Waits for changes, until there's work to do or the task is canceled.
pub fn Tracker.wait(edit self) {
  var until = min(@next_scan, @next_reload else @next_scan)
  if @waiting.next_due(@timing()) is some(due) { until = min(until, due) }
  if @needs_search() { until = min(until, @next_search) }

  // Even with work to do it waits for a moment, in which a question can arrive.
  timeout = max(max(until, @resume_at) - Clock.monotonic(), 1ms)
  changes = @watch.wait(timeout) catch e { return @pause_after(e) }
  for change in changes { @observe(change) }
}

fn Tracker.observe(edit self, change: unix.Change) {
  now = Clock.monotonic()
  name = system.decode_file_name(change.name)
  is_own_folder_gone = name == journal.own_folder and change.kind is :removed | :moved_away
  if change.kind is :watch_ended or is_own_folder_gone {
    @is_lab_gone = true
  } else if change.kind is :events_lost {
    Log.line("the watch lost some changes, so every folder will be compared with the journal")
    @note_gap(:overflow)
  } else if Stage.of_folder(name) is not none {
    if change.kind is :metadata_changed { @next_scan = now } else { @doubt_lots(:unreported) }
  } else if name == watcher.rules_file {
    @observe_rules(change, now)
  } else {
    @waiting.observe(change, now, @timing())
  }
}

fn Tracker.note_gap(edit self, cause: Cause) {
  claim every lot in @log.book.lots { @unverified.get(lot.id) == cause }
  claim @waiting.has_no_reports()

  // rules.txt is read again. It isn't left waiting for a close that may have been lost, nor taken
  // as closed when a write may have been.
  claim @lab_rules.report is :lost(_) and @next_reload is not none

  @doubt_lots(cause)
  now = Clock.monotonic()
  @lab_rules.report = :lost(now)
  @next_reload = now + @timing().settle
}

// The watch may have missed changes in the stages.
fn Tracker.doubt_lots(edit self, cause: Cause) {
  claim every lot in @log.book.lots { @unverified.get(lot.id) == cause }
  claim @waiting.has_no_reports()

  now = Clock.monotonic()
  for lot in @log.book.lots { @unverified[lot.id] = cause }
  @waiting.forget_reports(now)
  (@latest_cause, @next_scan) = (cause, now)
}

fn Tracker.catch_up(edit self) {
  claim if fails { Tracker.note_gap called }

  var changes = List<unix.Change>()
  @watch.catch_up(@top, change => changes.push(change)) catch e {
    // A later call could take this one's fence for its own, so nothing reported so far is trusted.
    @note_gap(:unreported)
    fail e
  }

  for change in changes { @observe(change) }
}

// Does one cycle of whatever is due. A failing disk only delays the work.
pub fn Tracker.work(edit self) {
  if @is_lab_gone { fail LabGone {} }
  if Clock.monotonic() < @resume_at { return }
  @do_cycle() catch io.Error(e) { return @pause_after(e) }
  @failure = none
}

fn Tracker.pause_after(edit self, error: io.Error) {
  if @failure != error.unquoted() { Log.line("{error} (trying again every {retry_delay})") }
  (@failure, @resume_at) = (error.unquoted(), Clock.monotonic() + retry_delay)
}

fn Tracker.do_cycle(edit self) {
  @log.save(@top)
  now = Clock.monotonic()
  if @next_reload is some(time) and time <= now { @reload_rules(now) }
  if @next_scan <= now { @scan(now) }

  for place in @waiting.undated() { @date(place) }
  due = @waiting.due(now, @timing(), places_per_cycle)
  if not due.is_empty() {
    @carry_out(@review_places(due, now))
  } else if @needs_search() and @next_search <= now {
    @search(now)
  }

  // The gap has been dealt with, so it can't explain a folder that turns up later.
  if @waiting.pending.is_empty() and @next_scan > Clock.monotonic() { @latest_cause = :unreported }

  @log.save(@top)
}

// Asks for a look at every place that has a lot, on the disk or in the ledger.
fn Tracker.scan(edit self, now: MonotonicTime) {
  folders.make_stages(@top)
  for place in folders.list_places(@top) {
    @waiting.mark(place, now)
    if @log.book.lots_at(place).is_empty() { @waiting.doubt_sheets(place) }
  }

  for lot in @log.book.lots {
    if lot.has_left { continue }
    @waiting.mark(lot.place, now)
    if @unverified.has(lot.id) { @waiting.doubt_sheets(lot.place) }
  }

  @waiting.has_new_subfolders = true
  @next_scan = now + @timing().audit
  @next_reload = @next_reload else now + @timing().settle
}

fn Tracker.note_trouble(edit self, place: Place, error: io.Error) {
  now = Clock.monotonic()
  if not @troubles.has(place) { Log.line("{error} (trying again every {retry_delay})") }
  @troubles[place] = error.unquoted()
  @waiting.mark(place, now)
  @waiting.postpone(place, now + retry_delay)
}

fn Tracker.record(edit self, entry: Entry) {
  claim (old @log.book).accepts(entry)
  claim @log.book.lots.size == max(old @log.book.lots.size, entry.lot)
  claim ledger.subject_of(old @log.book, entry).becomes(entry, @log.book.lot(entry.lot))

  line = if entry.event is :arrived(folder, place) {
    wording.entry_line(Lot.new(entry.lot, folder, place), entry)
  } else {
    wording.entry_line(@log.book.lot(entry.lot), entry)
  }

  if line is some(text) { Log.line("L{entry.lot}: {system.unquoted_line(text)}") }
  @log.record(entry)
}

fn Tracker.record_event(edit self, lot: LotId, event: Event, basis: Basis = :seen) {
  // Only a review decides anything. Otherwise a lot's stage changes just as its plan says.
  proved require match event {
    :left | :note_written => true
    :carried_out(plan, place) =>
      @log.book.lots.get(lot - 1)?.plan == plan and place.stage == plan.to
    else => false
  }

  @record(Entry { at: Clock.now(), lot, basis, event })
}
