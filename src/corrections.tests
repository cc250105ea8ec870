// Whose correction it is when a copied sheet is removed or saved over.
import server/scenarios
import ./fake_births { FakeBirths }
import ./folders { Births }
import ./scene {
  add_roasted_lot, add_round, add_rule, ask, copy_lot, delete, grade, in_each_lab, in_lab, layout,
  make, path_of, put, replace_in, reported, restart, settle,
}

with Births = FakeBirths {}

// Returns a grader's scores and corrections, from the report.
fn counts_of(grader: Str) -> Text {
  [scores, _, _, corrections] = reported(grader).words().list() else panic("{grader} has no row")
  "{scores} {corrections}"
}

test "clearing out a copy's sheets, or saving over them, is no correction" with scenarios {
  in_each_lab(daemon => {
    add_roasted_lot("a")
    grade("Roasted/a")
    for name in ["/b", "/c"] {
      copy_lot("Approved/a", "Received{name}")
      settle()
      if path_of(name) == "Received{name}" { put("Received{name}/roast.sheet", "level: dark") }
      settle()
    }

    for grader in ["ann", "bo"] { delete("Roasted/b/cupping-{grader}.sheet") }
    settle()
    add_round("Roasted/b", 1, "82", "82.5")
    add_round("Roasted/c", 1, "70", "71")
    if each(false, true) { restart(daemon) }
    expect layout() == "Cupped/b Approved/a Rejected/c"
    expect ask("history", "b").contains("cupping-ann.sheet removed")
    expect ask("history", "c").contains("score 84 -> sample c, score 70")
    for name in ["b", "c"] { expect not ask("history", name).contains("correction") }
    expect reported("Corrections") == "0" and counts_of("Ann") == "3 0" and counts_of("Bo") == "3 0"

    replace_in("Cupped/b/cupping-bo.sheet", "82.5", "83")
    settle()
    expect reported("Corrections") == "1" and counts_of("Ann") == "3 0" and counts_of("Bo") == "3 1"
  })
}

test "removing a shared number corrects the lot, but not its grader" with scenarios {
  in_lab(daemon => {
    add_rule("share roast sheets")
    make("Received/a")
    put("Received/a/roast.sheet", "grader: Cy\nscore: 86")
    settle()
    copy_lot("Roasted/a", "Received/b")
    settle()
    delete("Roasted/b/roast.sheet")
    settle()
    expect reported("Corrections") == "1" and counts_of("Cy") == "1 0"

    // New rules don't unmake it.
    replace_in("rules.txt", "share roast sheets", "")
    restart(daemon)
    expect reported("Corrections") == "1" and counts_of("Cy") == "1 0"
    expect ask("history", "b").contains("correction: roast.sheet removed")
  })
}
