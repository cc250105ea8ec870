// A lab with no daemon and no disk, in which reviews are quick enough to try many histories.
import ./activity { Trail }
import ./folders { Sighting }
import ./ledger { Entry, FolderId, Ledger, Lot }
import ./review { Evidence }
import ./rules { Rules }
import ./rules_language
import ./samples { rules_of, sample_rules }
import ./sheets { Sheet }
import ./stages { Place }
import ./tags

// A lot is named by its index in `folders`, which has the oldest first.
pub data Bench { lab_rules: Rules, book: Ledger, folders: List<Sighting> = [] }

pub type Kind = roast | moisture | cupping
pub type Pick = Int where 0 <= it <= 3

pub fn Bench.new(shared_kinds: [Kind]) -> Bench {
  lab_rules = Rules { ..sample_rules(), shared_kinds: shared_kinds.map(kind => Text(kind.name)) }
  Bench { lab_rules, book: Ledger.new() }
}

pub fn Bench.ease_moisture_limit(edit self) {
  text = rules_language.sample.utf8_lossy().replace("between 10 and 12", "between 10 and 13")
  @lab_rules.approval = rules_of(text).approval
}

pub fn Bench.pick(self, pick: Pick) -> Int { pick % @folders.size }
pub fn Bench.lot(self, at: Int) -> read Lot { @book.lots[at] }

pub fn Bench.add_folder(edit self) -> Int {
  at = @folders.size
  place = Place { stage: :received, path: "{at}" }
  @folders.push(Sighting { place, folder: FolderId { inode: at, born_nanos: at } })
  at
}

pub fn Bench.add_copy(edit self, original: Int, has_tag: Bool) {
  at = @add_folder()
  @folders[at].sheets = @folders[original].sheets
  if has_tag { @folders[at].tags = @folders[original].tags }
}

pub fn Bench.remove(edit self, at: Int, name: Str) {
  @folders[at].sheets.retain(sheet => sheet.name != name)
}

pub fn Bench.save(edit self, at: Int, saved: [Sheet]) {
  for sheet in saved {
    @remove(at, sheet.name)
    @folders[at].sheets.push(sheet)
  }
}

// Reviews and moves the lots, as the daemon does, until nothing changes.
pub fn Bench.settle(edit self) {
  loop {
    before = @book.histories.sum(history => history.size)
    for at in 0..@folders.size { @tend(at) }
    if @book.histories.sum(history => history.size) == before { return }
  }
}

fn Bench.tend(edit self, at: Int) {
  edit folder = @folders[at]
  evidence = Evidence { sighting: folder, trail: Trail { places: [folder.place] } }
  reviewed = review.review(@book, @lab_rules, evidence, Clock.now())
  for entry in reviewed.entries { @book.apply(entry) }
  folder.tags.push_unique(tags.tag_of(reviewed.lot))

  plan = reviewed.lot.plan else return
  folder.place.stage = plan.to
  @book.apply(Entry {
    at: Clock.now(),
    lot: reviewed.lot.id,
    basis: :seen,
    event: :carried_out(plan, folder.place),
  })
}
