// Carries out the lots' plans, and leaves their notes and tags.
part of tracker

fn Tracker.carry_out(edit self, reviewed: [LotId]) {
  // No lot is moved until its plan is safely in the journal.
  claim before folders.move(_, _, _, _) { Journal.save returned _ }

  @log.save(@top)
  for id in reviewed {
    place = copy @log.book.lot(id).place
    @tend(id) catch e {
      @note_trouble(@log.book.lot(id).place, e)
      continue
    }

    _ = @troubles.swap_remove(place)
  }
}

fn Tracker.tend(edit self, id: LotId) {
  // A folder is only moved to the stage that its own lot's plan names.
  claim before folders.move(_, moved, _, stage) {
    (old @log.book).lots.get(id - 1) is some(lot) and lot.folder == moved and lot.plan?.to == stage
  }

  (folder, from) = (@log.book.lot(id).folder, @log.book.lot(id).place)
  if @log.book.lot(id).plan is some(plan) {
    match folders.move(@top, folder, from, plan.to) {
      :moved(to) => {
        @waiting.own_moves.add(:planned, from, to)
        @record_event(id, :carried_out(plan, to))
      }
      :overtaken => return
      :mistaken(by_way_of) => {
        @waiting.own_moves.add(:mistaken, from, by_way_of)
        @waiting.own_moves.add(:mistaken, by_way_of, from)
        return
      }
    }
  }

  lot = @log.book.lot(id)
  if lot.owed_note is some(note)
      and folders.leave_note(@top, folder, lot.place, wording.note_text(id, note)) {
    @record_event(id, :note_written)
  }

  folders.leave_tag(@top, folder, @log.book.lot(id).place, tags.tag_of(@log.book.lot(id)))
}
