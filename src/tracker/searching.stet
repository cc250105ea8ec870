// Finds the lots that aren't where the ledger has them, or records that they've left.
part of tracker

// A lot that the ledger has on a trail is missing, unless it's the folder at the trail's end.
fn Tracker.note_missing(edit self, pending: Pending, found: FolderId?) {
  for place in pending.trail.places {
    if found is none or place != pending.trail.places.last() { _ = @troubles.swap_remove(place) }
    for id in @log.book.lots_at(place) {
      if @log.book.lot(id).folder == found { continue }
      _ = @missing.get_or_insert(id, if pending.is_reported { :seen } else { :unreported })
    }
  }
}

fn Tracker.needs_search(self) -> Bool {
  not @missing.is_empty()
    or (@waiting.has_new_subfolders and @log.book.lots.any(lot => lot.has_left))
}

// A lot has left only if a search of the whole lab misses it while no folder is moving. One that
// had left is searched for too, since it may have come back inside another folder.
fn Tracker.search(edit self, now: MonotonicTime) {
  @next_search = now + @timing().patience  // A search that keeps failing mustn't hold up the rest.
  changes_before = @waiting.folder_changes
  departed = @log.book.lots.filter_map(lot => if lot.has_left { lot.folder } else { none })
  found = folders.search(@top, @missing.keys().map(id => @log.book.lot(id).folder) + departed)
  @catch_up()
  @next_search = Clock.monotonic() + @timing().settle

  returned = departed.filter_map(folder => copy (try found.get(folder)))
  for place in returned { @waiting.mark(place, now) }
  @waiting.has_new_subfolders = not returned.is_empty() or @waiting.folder_changes != changes_before

  for id in @missing.keys() {
    if found.get(@log.book.lot(id).folder) is some(place) {
      @waiting.mark(place, now)
    } else if @waiting.folder_changes == changes_before {
      basis = @missing.swap_remove(id) else panic("it's one of the keys")
      gap = @unverified.swap_remove(id)
      @record_event(id, :left, if gap is some(cause) { cause } else { basis })
    }
  }
}
