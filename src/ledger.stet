// All that's known about the lots. It changes only by `Ledger.apply`, so replaying the journal
// rebuilds it exactly.
import json { Json }
import ./corrections
import ./sheets { Sheet }
import ./stages { Place, Stage }

// Lots are numbered from 1, and shown as L1.
pub type LotId = Int where it >= 1

// What makes a folder the same folder. A rename keeps both parts, and a copy has neither. An inode
// number alone wouldn't do, since a new folder often gets that of one that was just removed.
pub data FolderId { inode: Int, born_nanos: Int }

// How we know that something happened. All but `seen` are inferences, each named for its cause.
pub table Basis | source: Str {
  seen          | ""
  downtime      | "after downtime"
  overflow      | "after a watch overflow"
  unreported    | "from the folders"
  interrupted   | "after an interruption"
  tag           | "from a copied tag"
  likeness      | "from identical sheets"
}

pub type Cause = Basis where it != :seen

// A move that the daemon is about to make. It's saved first, so that after a crash it isn't taken
// for a grader's drag. It's a return if there are reasons for one, and otherwise an advance.
pub data Plan { to: Stage, reasons: List<Text> = [] }

pub fn Plan.is_return(self) -> Bool { not @reasons.is_empty() }

pub type Route = List<Stage> where it.size >= 2

pub type Event =
  | arrived(FolderId, Place)
  | moved(Place)
  | left
  | accepted(Route)
  | refused(reasons: List<Text>)
  | withdrawn(reasons: List<Text>)
  | sheet_saved(Sheet)
  | sheet_renamed(from: Text, to: Text)
  | sheet_removed(Text)
  | planned(Plan)
  | abandoned
  | carried_out(Plan, Place)
  | note_written
  | copied_from(LotId)
  | discounted(digests: List<Text>)
  // These are saves and a removal too. corrections.stet says when a review records them.
  | round_given(Sheet)
  | uncounted_replaced(Sheet)
  | uncounted_removed(Text)

// What an event does to a lot's sheets, whether or not that's a correction.
pub type SheetChange = saved(read Sheet) | renamed(from: Str, to: Str) | removed(Str)

pub fn Event.sheet_change(self) -> SheetChange? {
  match self {
    :sheet_saved(sheet) | :round_given(sheet) | :uncounted_replaced(sheet) => :saved(sheet)
    :sheet_renamed(from, to) => :renamed(from, to)
    :sheet_removed(name) | :uncounted_removed(name) => :removed(name)
    else => none
  }
}

pub data Entry { at: Moment, lot: LotId, basis: Basis, event: Event }

pub Entry is Json

// The explanation that a returned lot is owed. It has the time of the plan and not of the move, so
// that it reads the same after a crash, and isn't left twice.
pub data Note { at: Moment, from: Place, to: Place, reasons: List<Text> }

pub type Lot {
  pub readonly id: LotId,
  pub readonly folder: FolderId,
  // Where its folder was last found, even if it has left the lab since.
  pub readonly place: Place,
  pub readonly has_left: Bool = false,
  // The stage that it has legally reached. Its folder is elsewhere only until it's put back.
  pub readonly stage: Stage = :received,
  // It has reached Approved at some time, wherever it is now.
  pub readonly was_approved: Bool = false,
  pub readonly sheets: Map<Text, Sheet> = Map(),
  // The digest of every sheet that it has ever had.
  pub readonly digests: Set<Text> = Set(),
  // The lots that it's a copy of.
  pub readonly originals: List<LotId> = [],
  // The digests of sheets that are copied, whether or not an original had them on record first:
  // those that were new in a look that found it to be a copy, and those of a likeness to an
  // original that it would otherwise have been approved on.
  pub readonly discounted: List<Text> = [],
  pub readonly is_corrected: Bool = false,
  // A grader moved it back, so it doesn't advance by itself until one of its sheets changes.
  pub readonly is_held: Bool = false,
  pub readonly plan: Plan? = none,
  pub readonly planned_at: Moment = Moment.epoch(),
  pub readonly owed_note: Note? = none,
}
  claim every name, sheet in @sheets { sheet.name == name }
  claim every _, sheet in @sheets { sheet.flaw is not none or @digests.has(sheet.digest) }

pub fn Lot.new(id: LotId, folder: FolderId, place: Place) -> Lot { Lot { id, folder, place } }

pub fn Lot.title(self) -> Text { "L{@id} \"{@place.name()}\"" }

pub fn Lot.is_in(self, stage: Stage) -> Bool { not @has_left and @place.stage == stage }
pub fn Lot.is_home(self) -> Bool { @place.stage == @stage and not @place.is_nested() }

// No sheet can show that a copy's coffee was tasted, so only a person may approve it.
pub fn Lot.needs_a_grader_for(self, to: Stage) -> Bool {
  to == :approved and not @originals.is_empty()
}

// It counts as approved, or the daemon is about to move it to Approved.
pub spec fn Lot.is_bound_for_approved(self) -> Bool {
  @stage == :approved or @plan?.to == :approved
}

// The daemon is about to move it to a stage that it hasn't reached, so this is no return.
pub spec fn Lot.is_advancing_to(self, stage: Stage) -> Bool {
  @plan?.to == stage and @stage != stage
}

// Nothing that decides how its sheets are judged is different.
pub spec fn Lot.has_same_sheets(self, other: Lot) -> Bool {
  identical(@sheets, other.sheets)
    and @originals == other.originals
    and @discounted == other.discounted
}

// Whether the daemon still has to do something to its folder.
pub fn Lot.has_work(self) -> Bool { @plan is not none or @owed_note is not none }

pub fn Lot.sheet_list(self) -> List<Sheet> { @sheets.values().sorted_by(sheet => sheet.name[..]) }

// Whether this is what's on record under the sheet's name.
pub fn Lot.has_sheet(self, sheet: Sheet) -> Bool {
  had = @sheets.get(sheet.name) else return false
  if sheet.flaw is none { had == sheet } else { had.flaw == sheet.flaw }
}

// Whether these sheets are on record, and no others.
pub spec fn Lot.has_just(self, found: [Sheet]) -> Bool {
  every sheet in found { @has_sheet(sheet) }
    and every name, _ in @sheets { found.any(sheet => sheet.name == name) }
}

// Returns the lot with none of its history applied, for replaying that.
pub fn Lot.at_start(self) -> Lot { Lot { id: @id, folder: @folder, place: @place } }

pub fn Lot.apply(edit self, entry: Entry) {
  claim (old self).becomes(entry, self)

  // A copy never stops being one, and no sheet that it or its original has had is forgotten.
  claim (old @originals).is_prefix_of(@originals) and (old @discounted).is_prefix_of(@discounted)
  claim every digest in old @digests { @digests.has(digest) }

  if corrections.corrected_sheet(self, entry.event) is not none { @is_corrected = true }
  match entry.event {
    :arrived(_, place) | :moved(place) => (@place, @has_left) = (place, false)
    :left => @has_left = true
    :accepted(route) => {
      @stage = route[route.size - 1]
      @is_held = @stage.rank < route[route.size - 2].rank
    }
    :refused(_) => {}
    :withdrawn(_) => @stage = :cupped
    :planned(plan) => (@plan, @planned_at) = (plan, entry.at)
    :abandoned => @plan = none
    :carried_out(plan, place) => {
      if plan.is_return() {
        @owed_note = Note { at: @planned_at, from: @place, to: place, reasons: plan.reasons }
      }

      (@place, @stage, @plan, @has_left) = (place, place.stage, none, false)
    }
    :note_written => @owed_note = none
    :copied_from(original) => @originals.push(original)
    :discounted(digests) => @discounted.extend(digests)
    else => if entry.event.sheet_change() is some(change) { @change_sheets(change) }
  }

  if @stage == :approved { @was_approved = true }
}

// This is optional only so that proofs needn't suppose that it returns.
pub fn Lot.after(self, entry: Entry) -> Lot? {
  var next = copy self
  next.apply(entry)
  next
}

// Whether applying the entry to this lot gives `next`.
pub spec fn Lot.becomes(self, entry: Entry, next: Lot) -> Bool {
  @after(entry) is some(lot) and identical(lot, next)
}

// What a lot becomes when these entries are applied to it.
pub spec fn replayed(lot: Lot, entries: [Entry]) -> Lot? {
  last = entries.last() else return lot
  before = replayed(lot, entries[..entries.size - 1]) else return none
  before.after(last)
}

fn Lot.change_sheets(edit self, change: SheetChange) {
  match change {
    :saved(sheet) => @save_sheet(sheet)
    :renamed(from, to) => if @sheets.swap_remove(from) is some(had) {
      @sheets[to] = had.renamed(to)
      if @sheets[to].kind != had.kind { @is_held = false }
    }
    :removed(name) => {
      _ = @sheets.swap_remove(name)
      @is_held = false
    }
  }
}

fn Lot.save_sheet(edit self, sheet: Sheet) {
  // A sheet keeps its last good fields while it can't be read, so a correction can't slip past.
  if sheet.flaw is not none and edit @sheets.get(sheet.name) is some(had) {
    had.flaw = sheet.flaw
    return
  }

  @sheets[sheet.name] = sheet
  if sheet.flaw is none { @digests.add(sheet.digest) }
  @is_held = false
}

pub type Ledger {
  pub readonly lots: List<Lot> = [],
  pub readonly histories: List<List<Entry>> = [],
  by_folder: Map<FolderId, LotId> = Map(),
  // Two lots share a place when one has replaced the other, until the other has been found.
  by_place: Map<Place, List<LotId>> = Map(),
  // Who has had a sheet is kept three ways, since each answers a different question at once:
  // - `Lot.digests`: which sheets has this lot had? Only this one is in a review's working copy of
  //   a lot, which is ahead of the ledger.
  // - `by_digest`: which lots have had this sheet? It spares a search of the lab for an original.
  // - `holdings`: which came first, of any two lots' getting any two sheets? It's in that order.
  by_digest: Map<Text, List<LotId>> = Map(),
  holdings: Set<(LotId, Text)> = Set(),
  pub readonly copies: Set<LotId> = Set(),
}
  claim @histories.size == @lots.size
  claim every at, lot in @lots { lot.id == at + 1 }
  claim every lot in @lots { lot.originals.all(id => id <= @lots.size) }

  // A folder only ever leads to its own lot.
  claim every folder, id in @by_folder { id <= @lots.size and @lots[id - 1].folder == folder }

  // The order of sheets has just those that the lots have had.
  claim every lot in @lots {
    every digest in lot.digests { @holdings.has((lot.id, digest)) }
  }
  claim every (id, digest) in @holdings { id <= @lots.size and @lots[id - 1].digests.has(digest) }

pub fn Ledger.new() -> Ledger { Ledger {} }
pub fn Ledger.lot(self, id: LotId) -> read Lot { @lots[id - 1] }
pub fn Ledger.history(self, id: LotId) -> [Entry] { @histories[id - 1] }
pub fn Ledger.next_id(self) -> LotId { @lots.size + 1 }
pub fn Ledger.lot_with(self, folder: FolderId) -> LotId? { try @by_folder.get(folder) }
pub fn Ledger.lots_at(self, place: Place) -> List<LotId> { copy (@by_place.get(place) else []) }

pub fn Ledger.lots_with(self, digest: Str) -> [LotId] { @by_digest.get(digest) else [] }

// Returns when a lot first had a sheet on record, as a position among all the lots' sheets. One
// that it doesn't have on record yet comes after all of those.
pub fn Ledger.first_had(self, id: LotId, sheet: Sheet) -> Int {
  @holdings.position((id, sheet.digest)) else @holdings.size
}

// Whether `earlier` had a sheet on record before `later` did.
pub fn Ledger.had_first(self, earlier: LotId, later: LotId, sheet: Sheet) -> Bool {
  @first_had(earlier, sheet) < @first_had(later, sheet)
}

// An entry has to be about known lots, or else be the arrival of the next one.
pub fn Ledger.accepts(self, entry: Entry) -> Bool {
  if entry.event is :copied_from(original) and original > @lots.size { return false }
  if entry.event is :arrived(_, _) { entry.lot == @next_id() } else { entry.lot <= @lots.size }
}

pub spec fn subject_of(book: Ledger, entry: Entry) -> Lot {
  if entry.event is :arrived(folder, place) {
    Lot.new(entry.lot, folder, place)
  } else {
    book.lot(entry.lot)
  }
}

pub fn Ledger.apply(edit self, entry: Entry) {
  require @accepts(entry)

  // An entry goes at the end of its own lot's history, and nothing is taken from any history.
  claim @lots.size == max(old @lots.size, entry.lot)
  claim @histories[entry.lot - 1] == ((old @histories).get(entry.lot - 1) else []) + [entry]
  claim every at in 0..old @lots.size {
    at == entry.lot - 1
      or (identical(@lots[at], (old @lots)[at]) and @histories[at] == (old @histories)[at])
  }

  claim subject_of(old self, entry).becomes(entry, @lot(entry.lot))

  // Whatever a lot is renamed to, its folder still leads to it.
  claim every other: FolderId {
    @lot_with(other)
      == if entry.event is :arrived(folder, _) and folder == other {
        entry.lot
      } else {
        (old self).lot_with(other)
      }
  }

  id = entry.lot
  if entry.event is :arrived(folder, place) {
    @lots.push(Lot { id, folder, place })
    @histories.push([])
    @by_folder[folder] = id
  }

  @histories[id - 1].push(entry)
  edit lot = @lots[id - 1]
  if edit @by_place.get(lot.place) is some(ids) {
    ids.retain(other => other != id)
    if ids.is_empty() { _ = @by_place.swap_remove(lot.place) }
  }

  if entry.event is :copied_from(_) { @copies.add(id) }
  if entry.event.sheet_change() is some(:saved(sheet))
      and sheet.flaw is none
      and not lot.digests.has(sheet.digest) {
    @by_digest.get_or_insert(sheet.digest, []).push(id)
    @holdings.add((id, sheet.digest))
  }

  lot.apply(entry)
  if not lot.has_left { @by_place.get_or_insert(lot.place, []).push(id) }
}
