import server/scenarios
import ./fake_births { FakeBirths }
import ./folders { Births }
import ./ledger { Event, FolderId }
import ./samples { sample_rules }
import ./stages { Place }
import ./scene {
  add_disputed_lot, add_lot, add_round, ask, copy_lot, cup, delete, drag, in_lab, make, put,
  repeat_rule, replace_in, reported, settle,
}

with Births = FakeBirths {}

test "the board shows what each undecided lot is waiting for" with scenarios {
  in_lab(_ => {
    add_lot("kenya")
    add_lot("peru")
    drag("Approved/peru", "Cupped/peru")
    make("Received/java")
    settle()
    expect ask("board") == """
      Received 1, Roasted 0, Cupped 1, Approved 1, Rejected 0

      Received  L3  java  needs 1 roast sheet, but there's no roast sheet
      Cupped    L2  peru  waiting for a grader to drag it

      """
  })
}

test "the board warns of broken rules and stray files until they're mended" with scenarios {
  in_lab(_ => {
    put("Approved/kenya.zip", "")
    delete("rules.txt")
    settle()
    expect ask("board").lines()[1..] == [
      "! the last good rules are in force, because of rules.txt: no such file or folder",
      "! Approved/kenya.zip isn't a folder, so it isn't a lot",
    ]

    delete("Approved/kenya.zip")
    put("rules.txt", "approval\nneed 1 cupping sheet")
    settle()
    expect ask("board").lines().size == 1
  })
}

test "the report sums up the histories, and compares the graders" with scenarios {
  in_lab(_ => {
    add_lot("kenya")
    add_lot("peru")
    copy_lot("Approved/kenya", "Approved/copy")
    put("Approved/peru/cupping-bo.sheet", "grader: BO\nscore: 80")
    settle()
    expect ask("report") == """
      Lots                     3
      Approved                 1
      Rejected                 0
      Median time to decide  4 s
      Returns                  2
      Approvals withdrawn      1
      Corrections              1
      Repeated lots            0
      Copies                   1
      Inferred entries         1

      Grader  Scores  Average  Against others  Corrections
      Ann          2    84.00            1.75            0
      Bo           2    82.25           -1.75            1

      """
  })
}

test "the report counts repeated lots, and compares each score with its own round" with scenarios {
  in_lab(_ => {
    add_disputed_lot("a")
    add_round("Cupped/a", 2, "83.5", "83")
    expect reported("Corrections") == "0" and reported("Repeated lots") == "1"
    expect reported("Ann") == "2 83.75 1.75 0" and reported("Bo") == "2 82.00 -1.75 0"

    // A round that isn't allowed is left out, and no longer lets round 2 count.
    add_round("Approved/a", 3, "90", "70")
    expect reported("Corrections") == "0" and reported("Repeated lots") == "0"
    expect reported("Ann") == "2 83.75 1.75 0" and reported("Bo") == "2 82.00 -1.75 0"

    replace_in("rules.txt", repeat_rule, "")
    settle()
    expect reported("Corrections") == "0" and reported("Repeated lots") == "0"
    expect reported("Ann") == "3 85.83 7.83 0" and reported("Bo") == "3 78.00 -7.83 0"
  })
}

test "an unfinished round is compared with nothing, and a sheet with no round is left out"
    with scenarios {
  in_lab(_ => {
    add_disputed_lot("a")
    cup("Cupped/a", "Ann", "70", round: 2)
    settle()
    expect reported("Corrections") == "0" and reported("Repeated lots") == "1"
    expect reported("Ann") == "2 77.00 3.00 0" and reported("Bo") == "1 81.00 -3.00 0"

    put("Cupped/a/cupping-bo-2.sheet", "round: two\ngrader: Bo\nscore: 71")
    settle()
    expect reported("Corrections") == "0" and reported("Repeated lots") == "0"
    expect reported("Ann") == "2 77.00 3.00 0" and reported("Bo") == "1 81.00 -3.00 0"
  })
}

test "giving a sheet a later round is counted among its grader's corrections" with scenarios {
  in_lab(_ => {
    add_disputed_lot("a")
    replace_in("Cupped/a/cupping-bo.sheet", "grader:", "round: 2\ngrader:")
    settle()
    expect reported("Corrections") == "1" and reported("Repeated lots") == "0"
    expect reported("Ann") == "1 84.00 - 0" and reported("Bo") == "0 - - 1"
  })
}

// Returns the report's "Against others" for each grader, in a lab that has one lot with these
// scores.
fn against_others(scores: [(Text, Int)]) -> Map<Text, Text> {
  var events: List<Event> = [
    :arrived(FolderId { inode: 1, born_nanos: 1 }, Place { stage: :received, path: "kenya" }),
  ]

  for at, (grader, score) in scores {
    events.push(:sheet_saved(Sheet.parse("cupping-{at}.sheet", "grader: {grader}\nscore: {score}")))
  }

  var book = Ledger.new()
  for event in events {
    book.apply(Entry { at: Moment.epoch(), lot: 1, basis: :seen, event })
  }

  rows = report(book, sample_rules()).cut_text("Against others").1 else return Map()
  Map.of(rows.lines()[1..], row => {
    [name, _, _, difference, _] = row.words().list() else panic("{row}")
    (name.lower_ascii(), Text(difference))
  })
}

test "a grader's second sheet isn't taken for another grader's" {
  expect against_others([("Ann", 84), ("Ann", 84), ("Bo", 90)])["ann"] == "-6.00"
}

type Score = Int where 0 <= it <= 100
type Count = Int where 0 <= it <= 3

test "two graders are as far from each other as their scores, however many sheets each has" (
  ann: Score,
  bo: Score,
  more_of_ann: Count,
  count_of_bo: Count,
) {
  scores: List<(Text, Int)> = List.filled(more_of_ann, (Text("ANN"), Int(ann)))
    + List.filled(count_of_bo, (Text("Bo"), Int(bo)))
    + [("Ann", ann)]
  found = against_others(scores)
  if count_of_bo == 0 {
    expect found["ann"] == "-"
  } else {
    expect found["ann"] == "{ann - bo}.00" and found["bo"] == "{bo - ann}.00"
  }
}
