import server/scenarios
import ./bench { Bench }
import ./fake_births { FakeBirths }
import ./folders { Births }
import ./reports
import ./sheets { Sheet }
import ./wording
import ./scene {
  add_copy, add_disputed_lot, add_lot, add_round, add_rule, ask, delete, drag, in_each_lab, in_lab,
  layout, make, paste, path_of, plain_roast, put, replace_in, reported, restart, settle,
}

with Births = FakeBirths {}

test "only changing or dropping a number is a correction" {
  sheet = Sheet.parse("cupping.sheet", "grader: An\nscore: 84\nbody:")
  (text, is_correction) = each(
    ("score: 85", true),
    ("score: high", true),
    ("", true),
    ("grader: Ann\nscore: 84.0\nbody: 7", false),
  )

  expect loses_number(sheet, Sheet.parse(sheet.name, text)) == is_correction
}

// Returns a grader's scores and corrections, from the report.
fn counts_of(grader: Str) -> Text {
  [scores, _, _, corrections] = reported(grader).words().list() else panic("{grader} has no row")
  "{scores} {corrections}"
}

test "clearing out a copy's sheets, or saving over them, is no correction" with scenarios {
  in_each_lab(daemon => {
    add_lot("a", plain_roast)
    for name in ["/b", "/c"] {
      add_copy("Approved/a", "Received{name}")
      if path_of(name) == "Received{name}" { put("Received{name}/roast.sheet", "level: dark") }
      settle()
    }

    for grader in ["ann", "bo"] { delete("Roasted/b/cupping-{grader}.sheet") }
    settle()
    add_round("Roasted/b", 1, "82", "82.5")
    add_round("Roasted/c", 1, "70", "71")
    if each(false, true) { restart(daemon) }
    expect layout() == "Cupped/b Approved/a Rejected/c"
    expect ask("history", "b").contains("cupping-ann.sheet removed")
    expect ask("history", "c").contains("score 84 -> sample c, score 70")
    for name in ["b", "c"] { expect not ask("history", name).contains("correction") }
    expect reported("Corrections") == "0" and counts_of("Ann") == "3 0" and counts_of("Bo") == "3 0"

    replace_in("Cupped/b/cupping-bo.sheet", "82.5", "83")
    settle()
    expect reported("Corrections") == "1" and counts_of("Ann") == "3 0" and counts_of("Bo") == "3 1"
  })
}

test "renaming a copy's sheet doesn't make its removal a correction" with scenarios {
  in_lab(daemon => {
    add_lot("a", plain_roast)
    add_copy("Approved/a", "Received/b")
    drag("Received/b/cupping-ann.sheet", "Received/b/cupping-old.sheet")
    settle()
    delete("Received/b/cupping-old.sheet")
    settle()
    drag("Received/b/cupping-bo.sheet", "Received/b/draft.sheet")
    settle()
    if each(false, true) { restart(daemon) }

    history = ask("history", "b")
    for line in [
      "cupping-ann.sheet renamed to cupping-old.sheet",
      "cupping-old.sheet removed",
      "draft.sheet added",
      "cupping-bo.sheet removed",
    ] {
      expect history.contains(line)
    }

    expect not history.contains("correction")
    expect reported("Corrections") == "0" and counts_of("Bo") == "1 0"
  })
}

test "removing a shared number corrects the lot, but not its grader" with scenarios {
  in_lab(daemon => {
    add_rule("share roast sheets")
    make("Received/a")
    put("Received/a/roast.sheet", "grader: Cy\nscore: 86")
    settle()
    add_copy("Roasted/a", "Received/b")
    delete("Roasted/b/roast.sheet")
    settle()
    expect reported("Corrections") == "1" and counts_of("Cy") == "1 0"

    // New rules don't unmake it.
    replace_in("rules.txt", "share roast sheets", "")
    restart(daemon)
    expect reported("Corrections") == "1" and counts_of("Cy") == "1 0"
    expect ask("history", "b").contains("correction: roast.sheet removed")
  })
}

// What Cy's sheet may say in a copy. Only the first is the original's.
table Version  | score: Int | line: Str {
  copied       | 86         | ""
  touched_up   | 86         | "checked"
  rescored     | 70         | ""
  second_round | 86         | "round: 2"
}

fn Version.sheet(self) -> Sheet {
  Sheet.parse("cupping.sheet", "grader: Cy\nscore: {@score}\n{@line}")
}

type Edit = save(Version) | remove | spoil | share | stop_sharing
type Edits = List<Edit> where it.size <= 8

test "a lot is corrected just if a number that counted changes, and a grader just if it was the lot's own" (
  edits: Edits,
) {
  var lab = Bench.new([])
  lab.save(lab.add_folder(), [Version.copied.sheet()])
  lab.settle()
  lab.add_copy(0, has_tag: true)
  lab.settle()

  var current: Version? = :copied, of_lot = 0, of_grader = 0
  for step in edits {
    before = current
    match step {
      :save(version) => {
        lab.save(1, [version.sheet()])
        current = version
      }
      :remove => {
        lab.remove(1, "cupping.sheet")
        current = none
      }
      // The report loses track of a lot's own sheet while it's unreadable, as README.md says.
      :spoil => if current == :copied { lab.save(1, [Sheet.flawed("cupping.sheet", :not_text)]) }
      :share => lab.lab_rules.shared_kinds = ["cupping"]
      :stop_sharing => lab.lab_rules.shared_kinds = []
    }

    lab.settle()
    if before is some(had)
        and current != had
        and (current?.score != had.score or current == :second_round or had == :second_round) {
      if had != :copied or not lab.lab_rules.shared_kinds.is_empty() { of_lot += 1 }
      if had != :copied { of_grader += 1 }
    }
  }

  report = reports.report(lab.book, lab.lab_rules).words().list().join(" ")
  expect report.contains("Corrections {of_lot} ") and report.ends_with(" {of_grader}")
  expect wording.history(lab.book, 2).count("correction") == of_lot
  expect lab.lot(1).is_corrected == (of_lot > 0)
}

test "mending the round on a sheet that replaced a copied one is no correction" {
  var lab = Bench.new([])
  lab.save(lab.add_folder(), [Version.copied.sheet()])
  lab.settle()
  lab.add_copy(0, has_tag: true)
  lab.settle()
  for round in ["two", "2"] {
    lab.save(1, [Sheet.parse("cupping.sheet", "grader: Cy\nscore: 70\nround: {round}")])
    lab.settle()
  }

  expect not lab.lot(1).is_corrected
}

test "a grader isn't blamed for a pasted sheet that's saved over before the copy is recognized"
    with scenarios {
  in_lab(_ => {
    add_disputed_lot("a")
    add_copy("Cupped/a", "Received/b", with_hidden_files: false)
    replace_in("Cupped/a/cupping-bo.sheet", "81", "84")
    settle()
    paste(["cupping-bo.sheet"], "Cupped/a", "Cupped/b")
    expect reported("Copies") == "1" and counts_of("Bo") == "1 1"
  })
}
