// Reads rules.txt again when it may have changed.
part of tracker

// The first cycle begins by reading rules.txt. A lab with no earlier rules can't start without it,
// so it reads until no save gets in the way.
fn Tracker.begin_with_rules(edit self, now: MonotonicTime) {
  @next_reload = now
  while not @lab_rules.has_rules() { tasks.uncanceled(forever, () => @reload_rules(now)) }
}

fn Tracker.observe_rules(edit self, change: unix.Change, now: MonotonicTime) {
  @next_reload = now + @timing().settle
  if change.kind is not :metadata_changed {
    @lab_rules.report = if change.kind is :written { :unclosed } else { :closed }
  }
}

fn Tracker.reload_rules(edit self, now: MonotonicTime) {
  // What's read is only used once the watch has caught up, and says that no save began meanwhile.
  claim before Rulebook.reread(_, _, _) { Watcher.catch_up never called }
  claim before Rulebook.adopt(_, _, _) { Watcher.catch_up returned _ }

  @next_reload = none
  reading = @lab_rules.reread(@top, @log)
  @catch_up()
  if @next_reload is not none { return }
  if @lab_rules.adopt(reading, edit @log) { @next_scan = now }
  if reading is :doubtful(until) { @next_reload = until }
}
