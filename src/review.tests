import ./ledger { FolderId }
import ./samples { cupping, passing, roast, rules_of, sample_rules }

fn in_stage(stage: Stage) -> Place { Place { stage, path: "kenya" } }

// Reviews the one lot at the end of a trail. Returns the new entries, with * on those inferred.
fn Ledger.see(
  edit self,
  trail: [Stage],
  lot_sheets: [Sheet],
  lab_rules: Rules = sample_rules(),
  cause: Cause = :unreported,
) -> Text {
  places = trail.map(stage => in_stage(stage))
  sighting = Sighting {
    place: places[places.size - 1],
    folder: FolderId { inode: 1, born_nanos: 1 },
    sheets: copy lot_sheets,
  }

  reported_sheets = Set.of(passing().map(sheet => sheet.name))
  evidence = Evidence { sighting, trail: Trail { places }, reported_sheets, cause }
  entries = review(self, lab_rules, evidence, Clock.now()).entries
  for entry in entries { @apply(entry) }
  entries
    .map(entry => "{entry.event}".cut('(').0 + if entry.basis == :seen { "" } else { "*" })
    .join(" ")
}

fn with_lot_in(stage: Stage, lot_sheets: [Sheet]) -> Ledger {
  var book = Ledger.new()
  _ = book.see([stage], lot_sheets)
  expect book.lot(1).stage == stage
  book
}

test "a lot that hasn't changed adds nothing, even with a move still to make" {
  var book = Ledger.new()
  (stage, lot_sheets) = (each(Stage.all), passing().first_items(each(0..=4)).map(sheet => sheet))
  _ = book.see([stage], lot_sheets)
  expect book.see([stage], lot_sheets) == ""
}

test "an illegal drag is refused, with a plan to put the lot back" {
  var book = with_lot_in(:received, [])
  expect book.see([:received, :roasted], []) == "moved refused planned"
  expect book.lot(1).plan
    == Plan { to: :received, reasons: ["needs 1 roast sheet, but there's no roast sheet"] }

  // It turns out to be legal before the plan is carried out.
  expect book.see([:roasted], [roast()]) == "sheet_saved accepted abandoned"
}

test "only the part of a journey that the watch missed is inferred" {
  var book = with_lot_in(:received, passing())
  expect book.see([:cupped, :approved], passing()) == "moved* accepted* moved accepted abandoned"
}

test "a move that was interrupted isn't taken for a drag" {
  var book = with_lot_in(:received, [roast()])
  expect book.see([:roasted], [roast()]) == "carried_out*"
}

test "a drag that's seen after a start isn't taken for a move that was interrupted" {
  var book = with_lot_in(:received, [roast()])
  expect book.see([:received, :roasted], [roast()], cause: :downtime) == "moved accepted abandoned"
}

test "a spoiled sheet withdraws an approval, and a renamed one doesn't" {
  var book = with_lot_in(:approved, passing())
  var renamed = passing()
  renamed[3].name = "cupping 2.sheet"
  expect book.see([:approved], renamed) == "sheet_renamed*"
  renamed[2] = cupping("ann", "70")
  expect book.see([:approved], renamed) == "sheet_saved withdrawn planned"
  expect book.lot(1).plan?.to == :cupped
}

test "a sheet's rename is seen only if both of its names were reported" {
  var renamed = passing()
  renamed[3].name = "cupping 2.sheet"
  var book = with_lot_in(:approved, renamed)
  expect book.see([:approved], passing()) == "sheet_renamed*"
}

test "a lot that qualifies for two automatic moves makes neither" {
  lab_rules = rules_of(
    "approval\nneed 1 roast sheet\nmove Received -> Approved automatically\nmove Received -> Rejected automatically"
  )
  var book = Ledger.new()
  expect book.see([:received], [roast()], lab_rules) == "arrived* sheet_saved"
}

type Walk = List<Stage> where 1 <= it.size <= 4
type SheetCount = Int where 0 <= it <= 4

test "wherever a lot goes, it's at home or has a reason to go there" (
  visits: List<(Walk, SheetCount)>,
) {
  var book = Ledger.new()
  lab_rules = sample_rules()
  for (walk, count) in visits.first_items(8) {
    _ = book.see(walk, passing()[..count], lab_rules)
    lot = book.lot(1)
    expect lot.place.stage == walk.last()
    expect lot.is_home() or (lot.plan is some(plan) and plan.is_return() and plan.to == lot.stage)
    expect count == 4 or (lot.stage != :approved and lot.plan?.to != :approved)
  }
}

test "an advance into Approved is called off once the lot is found to be a copy" {
  var book = with_lot_in(:cupped, passing())
  expect book.lot(1).plan == Plan { to: :approved }
  arrival: Event = :arrived(FolderId { inode: 2, born_nanos: 2 }, in_stage(:received))
  book.apply(Entry { at: Clock.now(), lot: 2, basis: :seen, event: arrival })
  book.apply(Entry { at: Clock.now(), lot: 1, basis: :tag, event: :copied_from(2) })
  expect book.see([:cupped], passing()) == "abandoned"
}
