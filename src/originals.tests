// Which of two lots with the same sheets is the original.
import server/scenarios
import ./bench { Bench, Kind, Pick }
import ./fake_births { FakeBirths }
import ./folders { Births }
import ./samples { cupping, moisture, passing }
import ./sheets { Sheet }
import ./scene {
  add_roasted_lot, ask, copy_lot, grade, in_each_lab, layout, make, paste, path_of, put, replace_in,
  reported, restart, settle,
}

with Births = FakeBirths {}

test "an approved lot doesn't become a copy by getting the same new sheet as its copy's copy"
    with scenarios {
  in_each_lab(daemon => {
    add_roasted_lot("a")
    grade("Roasted/a")
    copy_lot("Approved/a", "Received/b", with_hidden_files: false)
    settle()
    copy_lot(path_of("/b"), "Received/c")
    settle()
    (name, text) = each(
      ("roast.sheet", "level: medium"),
      ("moisture.sheet", "percent: 11.5"),
      ("cupping-cy.sheet", "grader: Cy\nscore: 84"),
    )

    for lot in ["/c", "/a"] {
      put("{path_of(lot)}/{name}", text)
      settle()
    }

    if each(false, true) { restart(daemon) }
    expect path_of("/a") == "Approved/a" and not ask("why", "a").contains("copy")
    expect reported("Copies") == "2" and reported("Ann").starts_with("1 ")
  })
}

// Sheets that name no lot, and that spoil no approval.
type Extra = roast | origin | moisture | third_score

fn Extra.sheet(self) -> Sheet {
  match self {
    :roast => Sheet.parse("roast.sheet", "level: medium")
    :origin => Sheet.parse("origin.sheet", "farm: Gatomboya")
    :moisture => moisture("11.5")
    :third_score => cupping("cy", "84.5")
  }
}

type Chore = duplicate(Pick, has_tag: Bool) | hand_out(Extra, to: [Pick; 2])
type Chores = List<Chore> where it.size <= 8

test "the only lot that was cupped stays the original, whichever of its copies gets a sheet first" (
  chores: Chores,
  is_sharing: Bool,
) {
  shared_kinds: List<Kind> = if is_sharing { [:roast, :moisture] } else { [] }
  var lab = Bench.new(shared_kinds)
  lab.save(lab.add_folder(), passing())
  lab.settle()
  for chore in chores {
    match chore {
      :duplicate(pick, has_tag) => {
        lab.add_copy(lab.pick(pick), has_tag)
        lab.settle()
      }
      :hand_out(extra, picks) => for pick in picks {
        lab.save(lab.pick(pick), [extra.sheet()])
        lab.settle()
      }
    }

    expect lab.lot(0).stage == :approved and lab.lot(0).originals.is_empty()
  }

  // Nor does sending it back make it a copy.
  lab.folders[0].place.stage = :cupped
  lab.settle()
  expect lab.lot(0).originals.is_empty()
}

test "an approved lot stays the original even while a misnamed sheet hides its copy" {
  var lab = Bench.new([])
  lab.save(lab.add_folder(), passing())
  lab.settle()
  lab.add_copy(0, has_tag: false)
  lab.remove(1, "moisture.sheet")
  lab.save(1, [moisture("11").renamed("moisure.sheet")])
  for at in [1, 0] {
    lab.save(at, [Extra.third_score.sheet()])
    lab.settle()
  }

  expect lab.lot(0).stage == :approved and lab.lot(0).originals.is_empty()

  lab.remove(1, "moisure.sheet")
  lab.save(1, [moisture("11")])
  lab.settle()
  expect lab.lot(1).stage == :cupped and lab.lot(1).originals == [1]
}

const sheet_names: List<Text> = [
  "roast.sheet", "cupping-ann.sheet", "cupping-bo.sheet", "moisture.sheet",
]

test "the original is the lot that first had all the passing sheets, and not each of them"
    with scenarios {
  in_each_lab(_ => {
    for lot in ["a", "b"] {
      make("Received/{lot}")
      settle()
    }

    for lot in ["b", "a"] { add_roasted_lot(lot) }
    is_bare = each(false, true)
    if is_bare {
      put("Roasted/b/moisture.sheet", "percent: 12.5")
      settle()
    }

    grade("Roasted/a", if is_bare { "percent: 12.5" } else { "sample: a\npercent: 12.5" })
    paste(sheet_names, "Cupped/a", "Roasted/b")
    replace_in("rules.txt", "between 10 and 12", "between 10 and 13")
    settle()
    expect layout() == "Cupped/b Approved/a"
    expect reported("Copies") == "1" and reported("Ann") == "1 84.00 -0.50 0"
  })
}
