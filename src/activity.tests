const timing = Timing { settle: 2s, patience: 10s }

fn at(path: Str) -> Place {
  (folder, some(name)) = path.cut('/') else panic("a place has a stage and a name")
  Place { stage: Stage.of_folder(folder) else panic("no such stage"), path: name }
}

fn Activity.hear(edit self, kind: unix.ChangeKind, path: Str, move_id: Int = 0) {
  @observe(unix.Change { id: 1, kind, name: path.bytes, move_id }, Clock.monotonic(), timing)
}

fn Activity.drag(edit self, from: Str, to: Str) {
  @hear(:moved_away, from, 5)
  @hear(:moved_here, to, 5)
}

fn Activity.trail_at(self, path: Str) -> Trail { @pending[at(path)].trail }

test "a trail follows a folder through drags and renames" {
  var activity = Activity.new()
  activity.drag("Received/a", "Roasted/a")
  activity.drag("Roasted/a", "Cupped/b")
  expect activity.pending.size == 1
  expect activity.trail_at("Cupped/b")
    == Trail { places: [at("Received/a"), at("Roasted/a"), at("Cupped/b")] }

  activity.forget_reports(Clock.monotonic())
  expect activity.trail_at("Cupped/b") == Trail { places: [at("Cupped/b")] }
}

test "a folder that takes another's name doesn't take its trail" {
  var activity = Activity.new()
  activity.drag("Received/a", "Roasted/a")
  activity.hear(:removed, "Roasted/a")
  activity.hear(each(:created, :moved_here), "Roasted/a")
  expect activity.trail_at("Roasted/a")
    == Trail { places: [at("Roasted/a")], is_from_outside: true }
  expect activity.pending.has(at("Received/a"))
}

test "the daemon's own move starts a trail afresh, even if it's reported after a gap or a drag" {
  var activity = Activity.new()
  activity.mark(at("Received/a"), Clock.monotonic())
  activity.own_moves.add(:planned, at("Received/a"), at("Roasted/a"))
  if each(false, true) { activity.forget_reports(Clock.monotonic()) }
  if each(false, true) {
    activity.drag("Received/a", "Received/b")
    activity.drag("Received/b", "Received/a")
  }

  activity.drag("Received/a", "Roasted/a")
  expect activity.trail_at("Roasted/a") == Trail { places: [at("Roasted/a")] }
}

test "a move of the daemon's whose report was lost doesn't hide a later drag" {
  var activity = Activity.new()
  activity.mark(at("Received/a"), Clock.monotonic())
  activity.own_moves.add(:planned, at("Received/a"), at("Roasted/a"))
  activity.forget_reports(Clock.monotonic())
  match each(0..3) {
    0 => activity.finish(at("Received/a"))
    1 => activity.drag("Roasted/a", "Received/a")
    else => activity.hear(:created, "Received/a")
  }

  activity.drag("Received/a", "Roasted/a")
  expect activity.trail_at("Roasted/a").places.last_items(2) == [at("Received/a"), at("Roasted/a")]
}

test "a folder that the daemon moved by mistake has only its grader's drags on its trail" {
  var activity = Activity.new()
  activity.own_moves.add(:mistaken, at("Approved/a"), at("Cupped/a"))
  activity.own_moves.add(:mistaken, at("Cupped/a"), at("Approved/a"))
  activity.drag("Approved/a", "Received/a")
  activity.drag("Approved/b", "Approved/a")
  activity.drag("Approved/a", "Cupped/a")
  activity.drag("Cupped/a", "Approved/a")
  expect activity.trail_at("Approved/a") == Trail { places: [at("Approved/b"), at("Approved/a")] }
}

test "a folder is due once it's quiet, or when patience runs out" {
  var activity = Activity.new()
  start = Clock.monotonic()
  activity.hear(:written, "Cupped/a/photos/1.jpg")
  expect activity.due(start + 1999ms, timing, 9).is_empty()
  expect activity.due(start + 2s, timing, 9) == [at("Cupped/a")]

  activity.observe(
    unix.Change { id: 1, kind: :written, name: "Cupped/a/x".bytes },
    start + 9s,
    timing,
  )
  expect activity.next_due(timing) == start + 10s
}

test "a sheet is unclosed from a write until its close, wherever its folder goes" {
  var activity = Activity.new()
  activity.hear(:written, "Roasted/a/cupping.sheet")
  activity.drag("Roasted/a", "Cupped/a")
  listed = "Cupped/a/cupping.sheet"
  activity.observe(
    unix.Change { id: 1, kind: :closed_after_write, name: listed.bytes, was_listed: true },
    Clock.monotonic(),
    timing,
  )
  expect activity.pending[at("Cupped/a")].unclosed.has("cupping.sheet")
  activity.hear(:closed_after_write, listed)
  expect activity.pending[at("Cupped/a")].unclosed.is_empty()
}

test "a listing only reports the sheets of a folder that has come from outside" {
  var activity = Activity.new()
  is_from_outside = each(false, true)
  if is_from_outside {
    activity.hear(:moved_here, "Cupped/a")
  } else {
    activity.drag("Roasted/a", "Cupped/a")
  }

  activity.observe(
    unix.Change { id: 1, kind: :created, name: "Cupped/a/x.sheet".bytes, was_listed: true },
    Clock.monotonic(),
    timing,
  )
  waiting = activity.pending[at("Cupped/a")]
  expect waiting.sheet_changes.has("x.sheet") == is_from_outside
  expect waiting.closed.has("x.sheet") == is_from_outside
}

test "a sheet that's renamed into place is closed, until it's written to" {
  var activity = Activity.new()
  activity.drag("Cupped/a/.x.sheet~", "Cupped/a/x.sheet")
  expect activity.pending[at("Cupped/a")].closed.has("x.sheet")
  activity.hear(:written, "Cupped/a/x.sheet")
  expect activity.pending[at("Cupped/a")].closed.is_empty()
}

test "what's outside the stages is ignored" {
  var activity = Activity.new()
  activity.hear(:created, each("rules.txt", "Archive/a", "Received", ""))
  expect activity.pending.is_empty()
}
