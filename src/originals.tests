// Which of two lots with the same sheets is the original.
import server/scenarios
import ./fake_births { FakeBirths }
import ./folders { Births }
import ./scene {
  add_roasted_lot, ask, copy_lot, grade, in_each_lab, path_of, put, reported, restart, settle,
}

with Births = FakeBirths {}

test "an approved lot doesn't become a copy by getting the same new sheet as its copy's copy"
    with scenarios {
  in_each_lab(daemon => {
    add_roasted_lot("a")
    grade("Roasted/a")
    copy_lot("Approved/a", "Received/b", with_hidden_files: false)
    settle()
    copy_lot(path_of("/b"), "Received/c")
    settle()
    (name, text) = each(
      ("roast.sheet", "level: medium"),
      ("moisture.sheet", "percent: 11.5"),
      ("cupping-cy.sheet", "grader: Cy\nscore: 84"),
    )

    for lot in ["/c", "/a"] {
      put("{path_of(lot)}/{name}", text)
      settle()
    }

    if each(false, true) { restart(daemon) }
    expect path_of("/a") == "Approved/a" and not ask("why", "a").contains("copy")
    expect reported("Copies") == "2" and reported("Ann").starts_with("1 ")
  })
}
