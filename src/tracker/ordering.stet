// Looks at folders, and has originals reviewed before their copies, since the lot whose sheets go
// on record first is taken for the original.
part of tracker

// Returns the lots that were reviewed.
fn Tracker.review_places(edit self, due: [Place], started: MonotonicTime) -> List<LotId> {
  // A look is only used once the watch has caught up, and says that its folder didn't move
  // meanwhile.
  claim before Tracker.review_lot(_, _, pending, _, _) {
    Watcher.catch_up returned _
      and (pending.last_move is none or (pending.last_move is some(time) and time < started))
  }

  looks = @look_at(due)
  @catch_up()

  // Of two folders with the same new sheets, the younger is the copy. So it waits until the older
  // one has put them on record. A folder that was dragged meanwhile could have any sheets.
  is_any_unseen = @waiting.has_new_sheets_in_transit(started)
  var reviewed = List<LotId>(), unrecorded = Set<Text>()
  for (place, sighting) in looks {
    digests = sighting.map(found => new_digests(@log.book, found)) else Set()
    has_rival = unrecorded.has_any(digests) or (is_any_unseen and not digests.is_empty())
    match @review_place(place, sighting, has_rival, started) {
      some(id) => reviewed.push(id)
      none => unrecorded.add_all(digests)
    }
  }

  reviewed
}

// A place with no folder that can be opened goes first, and its look says what's wrong with it.
fn Tracker.date(edit self, place: Place) {
  folder = folders.folder_at(@top, place) catch _ { none }
  @waiting.date(place, folder?.born_nanos else 0)
}

// Looks at the places that are due. If any has new sheets, it also looks at the older folders that
// are still waiting, since those sheets may have been copied from one. Returns them in turn.
fn Tracker.look_at(edit self, due: [Place]) -> List<(Place, Sighting?)> {
  var looks = List<(Place, Sighting?)>(), youngest = 0
  for place in due {
    sighting = folders.look(@top, place, @waiting.pending[place].unclosed) catch e {
      @note_trouble(place, e)
      continue
    }

    if sighting is some(found) and not new_digests(@log.book, found).is_empty() {
      youngest = max(youngest, found.folder.born_nanos)
    }

    looks.push((place, sighting))
  }

  for place in @waiting.older_than(youngest) {
    if due.has(place) { continue }

    // One that can't be read mustn't hold up the rest. Its own turn reports the failure.
    sighting = folders.look(@top, place, @waiting.pending[place].unclosed) catch _ { continue }
    looks.push((place, sighting))
  }

  looks.sort_by(((_, sighting)) => sighting.map(found => @turn_of(found)) else 0)
  looks
}

// The oldest folder is reviewed first, unless it has just been given a younger one's tag.
fn Tracker.turn_of(self, sighting: Sighting) -> Int {
  var turn = sighting.folder.born_nanos
  for id in tags.new_originals(@log.book, sighting) {
    turn = max(turn, @log.book.lot(id).folder.born_nanos + 1)
  }

  turn
}

// Whether this is a copy of a lot whose own latest sheets may not be on record yet.
fn Tracker.is_ahead_of_original(self, sighting: Sighting) -> Bool {
  tags.new_originals(@log.book, sighting).any(id => {
    original = @log.book.lot(id)
    is_waiting = @waiting.current_place(original.place) is some(place) and place != sighting.place
    not original.has_left and (is_waiting or @missing.has(id))
  })
}

// Returns the digests of the sheets that a look found, and that their lot has never had on record.
fn new_digests(book: Ledger, sighting: Sighting) -> Set<Text> {
  known = book.lot_with(sighting.folder)
  Set.of(sighting.sheets.filter_map(sheet => {
    is_recorded = known is some(id) and book.lot(id).digests.has(sheet.digest)
    if sheet.flaw is none and not is_recorded { sheet.digest } else { none }
  }))
}
