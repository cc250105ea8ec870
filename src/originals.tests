// Which of two lots with the same sheets is the original.
import server/scenarios { wait }
import ./bench { Bench, Kind, Pick }
import ./fake_births { FakeBirths }
import ./folders { Births }
import ./samples { cupping, moisture, passing, roast }
import ./sheets { Sheet }
import ./scene {
  add_copy, add_lot, add_roasted_lot, ask, copy_lot, drag, grade, in_each_lab, in_lab, layout, make,
  paste, path_of, plain_roast, put, put_sheets, replace_in, reported, restart, settle, sheet_names,
  start_daemon, stop,
}

with Births = FakeBirths {}

test "an approved lot doesn't become a copy by getting the same new sheet as its copy's copy"
    with scenarios {
  in_each_lab(daemon => {
    add_lot("a", plain_roast)
    add_copy("Approved/a", "Received/b", with_hidden_files: false)
    add_copy(path_of("/b"), "Received/c")
    (name, text) = each(
      ("roast.sheet", "level: medium"),
      ("moisture.sheet", "percent: 11.5"),
      ("cupping-cy.sheet", "grader: Cy\nscore: 84"),
    )

    for lot in ["/c", "/a"] {
      put("{path_of(lot)}/{name}", text)
      settle()
    }

    if each(false, true) { restart(daemon) }
    expect path_of("/a") == "Approved/a" and not ask("why", "a").contains("copy")
    expect reported("Copies") == "2" and reported("Ann").starts_with("1 ")
  })
}

test "an approved lot is still the original if it comes back with a sheet that its copy had first"
    with scenarios {
  in_lab(daemon => {
    add_lot("a", plain_roast)
    drag("Approved/a", "a")
    settle()
    expect ask("why", "a").contains("If its folder comes back, it will go on from Approved.")

    add_copy("a", "Approved/b", with_hidden_files: false)
    expect layout() == "Received/b"
    expect ask("why", "b").contains("It's a copy of L1 \"a\"")

    put("Received/b/cupping-cy.sheet", "grader: Cy\nscore: 84")
    settle()
    paste(["cupping-cy.sheet"], "Received/b", "a")
    drag("a", "Approved/a")
    settle()
    if each(false, true) { restart(daemon) }
    expect layout() == "Received/b Approved/a" and reported("Copies") == "1"
    expect ask("why", "b").contains("It's a copy of L1 \"a\"")
    expect not ask("why", "a").contains("copy")
  })
}

// Sheets that name no lot, and that spoil no approval.
type Extra = roast | origin | moisture | third_score

fn Extra.sheet(self) -> Sheet {
  match self {
    :roast => Sheet.parse("roast.sheet", "level: medium")
    :origin => Sheet.parse("origin.sheet", "farm: Gatomboya")
    :moisture => moisture("11.5")
    :third_score => cupping("cy", "84.5")
  }
}

type Chore = duplicate(Pick, has_tag: Bool) | hand_out(Extra, to: [Pick; 2])
type Chores = List<Chore> where it.size <= 8

test "the only lot that was cupped stays the original, whichever of its copies gets a sheet first" (
  chores: Chores,
  is_sharing: Bool,
) {
  shared_kinds: List<Kind> = if is_sharing { [:roast, :moisture] } else { [] }
  var lab = Bench.new(shared_kinds)
  lab.save(lab.add_folder(), passing())
  lab.settle()
  for chore in chores {
    match chore {
      :duplicate(pick, has_tag) => {
        lab.add_copy(lab.pick(pick), has_tag)
        lab.settle()
      }
      :hand_out(extra, picks) => for pick in picks {
        lab.save(lab.pick(pick), [extra.sheet()])
        lab.settle()
      }
    }

    expect lab.lot(0).stage == :approved and lab.lot(0).originals.is_empty()
  }

  // Nor does sending it back make it a copy.
  lab.folders[0].place.stage = :cupped
  lab.settle()
  expect lab.lot(0).originals.is_empty()
}

test "an approved lot stays the original even while a misnamed sheet hides its copy" {
  var lab = Bench.new([])
  lab.save(lab.add_folder(), passing())
  lab.settle()
  lab.add_copy(0, has_tag: false)
  lab.remove(1, "moisture.sheet")
  lab.save(1, [moisture("11").renamed("moisure.sheet")])
  for at in [1, 0] {
    lab.save(at, [Extra.third_score.sheet()])
    lab.settle()
  }

  expect lab.lot(0).stage == :approved and lab.lot(0).originals.is_empty()

  lab.remove(1, "moisure.sheet")
  lab.save(1, [moisture("11")])
  lab.settle()
  expect lab.lot(1).stage == :cupped and lab.lot(1).originals == [1]
}

test "the original is the lot that first had all the passing sheets, and not each of them"
    with scenarios {
  in_each_lab(_ => {
    for lot in ["a", "b"] {
      make("Received/{lot}")
      settle()
    }

    for lot in ["b", "a"] { add_roasted_lot(lot) }
    is_bare = each(false, true)
    if is_bare {
      put("Roasted/b/moisture.sheet", "percent: 12.5")
      settle()
    }

    grade("Roasted/a", if is_bare { "percent: 12.5" } else { "sample: a\npercent: 12.5" })
    settle()
    paste(sheet_names, "Cupped/a", "Roasted/b")
    replace_in("rules.txt", "between 10 and 12", "between 10 and 13")
    settle()
    expect layout() == "Cupped/b Approved/a"
    expect reported("Copies") == "1" and reported("Ann") == "1 84.00 -0.50 0"
  })
}

fn wet_sheets() -> List<Sheet> {
  [roast(), moisture("12.5"), cupping("ann", "84"), cupping("bo", "85")]
}

// One of four lots gets one of the four wet sheets, and the daemon may look before the next does.
data Delivery { lot: Pick, sheet: Pick, is_settled: Bool }
type Deliveries = List<Delivery> where it.size <= 20

// Returns a lab of empty lots. Each begins as a copy of its parent, if that's older.
fn family(parents: [Pick], shared_kinds: [Kind]) -> Bench {
  var lab = Bench.new(shared_kinds)
  for at, parent in parents {
    if parent < at { lab.add_copy(parent, has_tag: true) } else { _ = lab.add_folder() }
    lab.settle()
  }

  lab
}

fn ancestors(parents: [Pick], at: Int) -> List<Int> {
  if parents[at] < at { ancestors(parents, parents[at]) + [parents[at]] } else { [] }
}

test "however lots come by the same sheets, only the first to have them all is approved" (
  deliveries: Deliveries,
  last_lots: [Pick; 3],
  parents: [Pick; 4],
  is_eased_first: Bool,
  shared_kinds: [Kind; 2],
) {
  var lab = family(parents, shared_kinds), first: Int? = none
  if is_eased_first { lab.ease_moisture_limit() }
  rest = last_lots.flat_map(lot => List.filled_by(4, sheet => Delivery {
    lot,
    sheet,
    is_settled: sheet == 3,
  }))

  var found = Set<(Int, Text)>(), copied = List.filled(4, List<Sheet>())
  for delivery in deliveries + rest {
    lab.save(delivery.lot, [wet_sheets()[delivery.sheet]])
    if not delivery.is_settled { continue }
    lab.settle()
    for at, folder in lab.folders {
      for sheet in folder.sheets {
        is_copied = ancestors(parents, at).any(other => found.has((other, sheet.name)))
        if found.add((at, sheet.name)) and is_copied and sheet != roast() { copied[at].push(sheet) }
      }
    }

    first = first
      else lab.folders.find_where(folder => folder.sheets.count(sheet => sheet != roast()) == 3)
  }

  for at in 0..4 { lab.save(at, [Sheet.parse("roast.sheet", "sample: {at}")]) }
  lab.settle()
  lab.ease_moisture_limit()
  lab.settle()
  for at in 0..4 {
    expect (lab.lot(at).stage == :approved) == (at == first and parents[at] >= at)
  }

  // A copy needs a sheet of its own, and none that's copied without being shared.
  for edit folder in lab.folders { folder.place.stage = :approved }
  lab.settle()
  for at in 0..4 {
    qualifies =
      copied[at].size < 3 and copied[at].all(sheet => lab.lab_rules.shared_kinds.has(sheet.kind))
    expect (lab.lot(at).stage == :approved) == (at == first and qualifies)
  }
}

test "an approved lot is a copy if it goes back to another's sheets, which now pass" {
  var lab = Bench.new([])
  for _ in 0..2 { lab.save(lab.add_folder(), wet_sheets()) }
  lab.settle()
  lab.save(1, [moisture("11"), cupping("ann", "82"), cupping("bo", "82")])
  lab.folders[1].place.stage = :approved
  lab.ease_moisture_limit()
  lab.settle()
  expect lab.book.lots.all(lot => lot.stage == :approved)

  lab.save(1, wet_sheets())
  lab.settle()
  expect lab.lot(0).stage == :approved and lab.lot(1).stage == :cupped
}

// Leaves a and its copy b in Roasted, each with only a roast sheet.
fn add_pair() {
  add_roasted_lot("a")
  add_copy("Roasted/a", "Received/b")
  if path_of("/b") == "Received/b" { put("Received/b/roast.sheet", "level: dark") }
  settle()
}

fn approve(name: Str) {
  drag(path_of("/{name}"), "Approved/{name}")
  settle()
}

test "an original that gets its copy's passing sheets is a copy too" with scenarios {
  in_each_lab(daemon => {
    add_pair()
    grade("Roasted/b")
    settle()
    approve("b")

    // The moisture sheet comes last, and completes the likeness. So if they come one by one, the
    // cupping sheets have already taken a to Cupped when it's found to be a copy.
    is_at_once = each(true, false)
    in_order = sheet_names.sorted_by(name => name == "moisture.sheet")
    for names in in_order.chunks(if is_at_once { 4 } else { 1 }) {
      paste(names, "Approved/b", path_of("/a"))
    }

    expected = if is_at_once { "Roasted/a Approved/b" } else { "Cupped/a Approved/b" }
    expect layout() == expected
    restart(daemon)
    expect layout() == expected
    expect ask("why", "a").contains("cupping-ann.sheet is a copy of another lot's sheet")
    expect ask("why", "a").contains("It's a copy of L2")
      and ask("why", "b").contains("It's a copy of L1")

    grade(path_of("/a"))
    settle()
    expect layout() == "Cupped/a Approved/b"
    approve("a")
    expect layout() == "Approved/a Approved/b"
  })
}

test "a copy's own sheet goes on counting when its original gets the same words" with scenarios {
  in_each_lab(_ => {
    add_pair()
    grade("Roasted/b", "percent: 11")
    settle()
    approve("b")
    grade("Roasted/a", "percent: 11")
    settle()
    expect layout() == "Approved/a Approved/b" and reported("Copies") == "1"
  })
}

test "sheets that a lot and its copy both got during downtime are the older's" with scenarios {
  in_each_lab(daemon => {
    add_pair()
    stop(daemon)
    grade("Roasted/a")
    paste(sheet_names, "Roasted/a", "Roasted/b")
    _ = start_daemon()
    settle()
    expect layout() == "Roasted/b Approved/a"
    approve("b")
    expect layout() == "Roasted/b Approved/a"
  })
}

test "an original isn't approved on sheets that its copy was first found with" with scenarios {
  in_each_lab(_ => {
    add_roasted_lot("a")
    copy_lot("Roasted/a", "Received/b")
    grade("Received/b")
    settle()
    paste(sheet_names, path_of("/b"), "Roasted/a")
    expect path_of("/a") == "Roasted/a" and ask("why", "a").contains("It's a copy of L2")
  })
}

test "a lot whose new sheets are pasted into an older one with its tag is still the original"
    with scenarios {
  in_lab(daemon => {
    for lot in ["a", "b"] { add_roasted_lot(lot) }
    is_down = each(true, false)
    if is_down { stop(daemon) }
    put_sheets("Roasted/b")
    copy_lot("Roasted/b", "Roasted/a")
    wait(1s)
    put("Roasted/b/notes.txt", "So the other is due first.")
    if is_down { _ = start_daemon() }
    settle()
    expect layout() == "Roasted/a Approved/b"
  })
}

// What a grader may do to one lot, before trying a drag to Approved.
type Act = grade(is_wet: Bool) | recup | add(Extra) | paste(from: Pick, only: Kind?) | clear(Kind)
type Acts = List<(Pick, Act)> where it.size <= 16

fn Act.perform(self, edit lab: Bench, at: Int, sample: Int) {
  match self {
    :grade(is_wet) => lab.save(at, [
      moisture("{if is_wet { 12.5 } else { 11.0 }}\nsample: {sample}"),
      cupping("ann", "84\nsample: {sample}"),
      cupping("bo", "85\nsample: {sample}"),
    ])
    :recup =>
      lab.save(at, ["di", "ed"].map(name => cupping(name, "83\nround: 2\nsample: {sample}")))
    :add(extra) => lab.save(at, [extra.sheet()])
    :paste(from, only) => lab.save(
      at,
      lab.folders[from].sheets.filter(sheet => only is none or only?.name == sheet.kind),
    )
    :clear(kind) => lab.folders[at].sheets.retain(sheet => sheet.kind != kind.name)
  }
}

test "no approval is lost to another lot, and no two are on the same sheets" (
  acts: Acts,
  parents: [Pick; 4],
  shared_kind: Kind,
) {
  var lab = family(parents, [shared_kind])
  lab.lab_rules.repeats[0].needs = []
  for sample, (at, act) in acts {
    if sample == acts.size / 2 { lab.ease_moisture_limit() }
    approved =
      lab.book.lots.filter_map(lot => if lot.stage == :approved { lot.id - 1 } else { none })
    act.perform(edit lab, at, sample)
    lab.save(at, [Sheet.parse("roast.sheet", "sample: {sample}")])
    lab.folders[at].place.stage = :approved
    lab.settle()
    for other in approved { expect other == at or lab.lot(other).stage == :approved }

    grounds = lab.book.lots
      .filter(lot => lot.stage == :approved)
      .map(lot => lot.sheet_list().filter(sheet => sheet.kind is "moisture" | "cupping"))
    for ground in grounds { expect grounds.count(other => other == ground) == 1 }
  }
}
