// Turns the watch's reports into a list of folders to look at, and says when each has settled.
// The reports are only hints: what's recorded is what a later look finds.
import system
import unix
import ./own_moves { OwnMoves }
import ./rules { Timing }
import ./sheets
import ./stages { Place, Stage }

// The places that the watch saw a folder move through, ending with the one that it's in.
pub data Trail {
  places: List<Place>,
  // The watch saw it being made, or arriving from outside the stages, at the first place.
  is_from_outside: Bool = false,
} where places.size > 0

pub spec fn Trail.saw_move_to(self, place: Place) -> Bool {
  any at in 0..@places.size { @places[at] == place and (at > 0 or @is_from_outside) }
}

// Follows a folder to its next place. A move that the daemon made is never a step of the trail.
fn Trail.go_to(edit self, place: Place, own_move: own_moves.Kind?) {
  match own_move {
    none => @places.push(place)
    some(:planned) => self = Trail { places: [place] }
    some(:mistaken) => @places[@places.size - 1] = place
  }
}

// A place that's waiting for a look.
pub data Pending {
  trail: Trail,
  since: MonotonicTime,
  last_change: MonotonicTime,
  // When a folder last came or went. A look that began earlier may have been at another folder.
  last_move: MonotonicTime? = none,
  not_before: MonotonicTime,
  is_reported: Bool = false,
  may_have_new_sheets: Bool = false,
  // When its folder was made. That's only looked up if it may have new sheets.
  born_nanos: Int? = none,
  first_sheet_change: MonotonicTime? = none,
  sheet_changes: Map<Text, MonotonicTime> = Map(),
  // When the latest save of each sheet began.
  save_starts: Map<Text, MonotonicTime> = Map(),
  // The sheets that have been written to, and not closed since.
  unclosed: Set<Text> = Set(),
  // The sheets that were last reported as closed, or as arriving whole.
  closed: Set<Text> = Set(),
  // The number of the latest rename that took an unclosed sheet's name away.
  unclosed_move: Int? = none,
}

fn Pending.new(place: Place, now: MonotonicTime) -> Pending {
  Pending { trail: Trail { places: [place] }, since: now, last_change: now, not_before: now }
}

pub fn Pending.due_at(self, timing: Timing) -> MonotonicTime {
  max(min(@last_change + timing.settle, @since + timing.patience), @not_before)
}

pub fn Pending.has_moved_since(self, since: MonotonicTime) -> Bool {
  @last_move is some(time) and time >= since
}

pub spec fn Pending.is_unsettled(self, name: Str, now: MonotonicTime, timing: Timing) -> Bool {
  @sheet_changes.get(name) is some(changed) and now < changed + timing.settle
}

// Returns the sheets that have changed too recently to be taken as finished.
pub fn Pending.unsettled_sheets(self, now: MonotonicTime, timing: Timing) -> List<Text> {
  claim every name: Text { result.has(name) == @is_unsettled(name, now, timing) }

  @sheet_changes.keys().filter(name => @sheet_changes[name] + timing.settle > now)
}

// How many times `patience` a run of overlapping saves can put off a verdict.
const max_patiences = 5

// Each unfinished sheet gets the whole of `patience`, but nothing can put off the verdict forever.
pub fn Pending.waits_for_sheets(
  self,
  unfinished: Set<Text>,
  now: MonotonicTime,
  timing: Timing,
) -> Bool {
  first = @first_sheet_change else @since
  latest = unfinished.keys().map(name => @save_starts.get(name) else first).max() else first
  now < min(latest + timing.patience, first + timing.patience * max_patiences)
}

pub type Activity {
  pub readonly pending: Map<Place, Pending> = Map(),
  // The first halves of renames, by the number that the second half will have.
  departures: Map<Int, Place> = Map(),
  pub own_moves: OwnMoves = OwnMoves.new(),
  // How many times a folder has come or gone, at any depth.
  pub readonly folder_changes: Int = 0,
  // A folder may have come into another since the last search, so it could be a lot that had left.
  pub has_new_subfolders: Bool = false,
}

pub fn Activity.new() -> Activity { Activity {} }

// Asks for a look at a place, though nothing was reported there.
pub fn Activity.mark(edit self, place: Place, now: MonotonicTime) {
  if not @pending.has(place) { @pending[place] = Pending.new(place, now) }
}

pub fn Activity.postpone(edit self, place: Place, until: MonotonicTime) {
  if edit @pending.get(place) is some(waiting) { waiting.not_before = until }
}

// The watch may have missed changes to the sheets at this place.
pub fn Activity.doubt_sheets(edit self, place: Place) { @pending[place].may_have_new_sheets = true }

// Returns the places whose folders need a date, and have none yet.
pub fn Activity.undated(self) -> List<Place> {
  @pending.filter_map((place, waiting) => {
    if waiting.may_have_new_sheets and waiting.born_nanos is none { place } else { none }
  })
}

pub fn Activity.date(edit self, place: Place, born_nanos: Int) {
  @pending[place].born_nanos = born_nanos
}

// Returns the places whose folders are known to have been made before this time.
pub fn Activity.older_than(self, born_nanos: Int) -> List<Place> {
  @pending.filter_map(
    (place, waiting) => if waiting.born_nanos is some(born) and born < born_nanos {
      place
    } else {
      none
    }
  )
}

// Whether a folder that may have new sheets was dragged at this time or later.
pub fn Activity.has_new_sheets_in_transit(self, since: MonotonicTime) -> Bool {
  @pending.any((_, waiting) => {
    was_dragged = waiting.trail.places.size > 1 and waiting.has_moved_since(since)
    was_dragged and waiting.may_have_new_sheets
  })
}

pub fn Activity.finish(edit self, place: Place) {
  _ = @pending.swap_remove(place)
  @own_moves.forget_folder(place)
  if @pending.is_empty() { @departures.clear() }
}

// Asks for another look at a place that has just had one. A sheet's close may still be to come,
// and for another user's sheet, nothing else says that it's open.
pub fn Activity.start_over(edit self, place: Place, now: MonotonicTime) {
  unclosed = copy @pending[place].unclosed
  @finish(place)
  @pending[place] = Pending { ..Pending.new(place, now), unclosed }
}

pub spec fn Activity.has_no_reports(self) -> Bool {
  every place, waiting in @pending {
    waiting.trail.places == [place]
      and not waiting.trail.is_from_outside
      and waiting.sheet_changes.is_empty()
      and not waiting.is_reported
  }
}

// Reports were lost, so no trail is known to be whole.
pub fn Activity.forget_reports(edit self, now: MonotonicTime) {
  claim @has_no_reports()

  for place in @pending.keys() {
    @pending[place] = Pending { ..Pending.new(place, now), last_move: now }
  }

  @departures.clear()
  @own_moves.note_gap()
  @folder_changes += 1
}

// Takes in a change at or below a name in a stage's folder, and ignores any other.
pub fn Activity.observe(edit self, change: unix.Change, now: MonotonicTime, timing: Timing) {
  path = system.decode_file_name(change.name)
  (folder, some(below_stage)) = path.cut('/') else return
  (name, inner) = below_stage.cut('/')
  place = Place { stage: Stage.of_folder(folder) else return, path: name }

  is_move = not change.was_listed and change.kind is :created | :removed | :moved_away | :moved_here
  if is_move and change.is_folder { @folder_changes += 1 }
  if is_move and inner is none { @follow(change, place, now) }

  edit waiting = @report(place, now)
  if is_move and inner is none { waiting.last_move = now }
  if inner is some(file) and sheets.is_sheet_name(file) and not file.contains("/") {
    waiting.observe_sheet(file, change, now, timing)
  }

  // A drag within the stages lists a folder's subfolders again, though they aren't new.
  is_new = change.kind is :created | :moved_here and (is_move or waiting.trail.is_from_outside)
  if is_new and change.is_folder and inner is not none { @has_new_subfolders = true }
}

fn Pending.observe_sheet(
  edit self,
  name: Str,
  change: unix.Change,
  now: MonotonicTime,
  timing: Timing,
) {
  // The watch lists a folder's files again after each drag, though nobody has touched them.
  if change.was_listed and not @trail.is_from_outside { return }
  @first_sheet_change = @first_sheet_change else now
  is_recent = @sheet_changes.get(name) is some(changed) and now - changed < timing.settle
  if not is_recent and not @unclosed.has(name) { @save_starts[name] = now }
  @sheet_changes[name] = now
  @may_have_new_sheets = true
  if change.kind is :metadata_changed { return }
  if change.was_listed { return @closed.add(name) }

  (was_unclosed, _) = (@unclosed.swap_remove(name), @closed.swap_remove(name))
  match change.kind {
    :written => @unclosed.add(name)
    :moved_away if was_unclosed => @unclosed_move = change.move_id
    :moved_here if @unclosed_move == change.move_id => @unclosed.add(name)
    :moved_here | :closed_after_write => @closed.add(name)
    // A sheet that was just created is in neither set, since no close follows a hard link.
    else => {}
  }
}

fn Activity.report(edit self, place: Place, now: MonotonicTime) -> edit Pending {
  edit waiting = @pending.get_or_insert(place, Pending.new(place, now))
  (waiting.last_change, waiting.is_reported) = (now, true)
  waiting
}

fn Activity.follow(edit self, change: unix.Change, place: Place, now: MonotonicTime) {
  if change.kind is :moved_away {
    @departures[change.move_id] = place

    // It may be a new folder that a scan has just missed.
    if not @pending.has(place) { @report(place, now).may_have_new_sheets = true }
  }

  if change.kind is :moved_away | :removed { return }

  @own_moves.forget_folder(place)
  var arriving = Pending {
    ..Pending.new(place, now),
    trail: Trail { places: [place], is_from_outside: true },
  }

  if change.kind is :moved_here and @departures.swap_remove(change.move_id) is some(from) {
    arriving = @pending.swap_remove(from) else Pending.new(from, now)
    arriving.born_nanos = none  // It may have been looked up just after the folder had gone.
    arriving.trail.go_to(place, @own_moves.follow(from, place))
  }

  // The folder that was here before is gone, and the ledger may still have it further back.
  if @pending.swap_remove(place) is some(replaced) {
    for earlier in replaced.trail.places { _ = @report(earlier, now) }
  }

  @pending[place] = arriving
}

// The oldest folders go first, so that an original comes before its copy. Undated ones go last.
pub fn Activity.due(self, now: MonotonicTime, timing: Timing, max_count: Size) -> List<Place> {
  var found = List<(Int, Int)>()
  for at in 0..@pending.size {
    waiting = @pending.value_at(at)
    if waiting.due_at(timing) <= now { found.push((waiting.born_nanos else Int.max_value(), at)) }
  }

  found.sort_by_int(((born, _)) => born)
  found.first_items(max_count).map(((_, at)) => @pending.key_at(at))
}

pub fn Activity.next_due(self, timing: Timing) -> MonotonicTime? {
  @pending.map((_, waiting) => waiting.due_at(timing)).min()
}

// If the folder that was at this place is waiting for a look, returns where it is now.
pub fn Activity.current_place(self, place: Place) -> Place? {
  for current, waiting in @pending {
    if waiting.trail.places.has(place) { return current }
  }

  none
}
