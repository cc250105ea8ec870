import server/scenarios
import ./fake_births { FakeBirths }
import ./folders { Births }
import ./ledger { Entry, Event, FolderId }
import ./samples { cupping, passing, roast, rules_of, sample_rules }
import ./stages { Place }
import ./scene {
  add_lot, add_rule, append_line, ask, drag, in_lab, layout, make, moves_of, plain_roast, put,
  replace_in, reported, settle, text_of,
}

with Births = FakeBirths {}

// What a lot may have behind it.
type Past = copied | corrected | sent_back

fn lot_in(stage: Stage, past: [Past]) -> Lot {
  var events = List<Event>()
  if past.has(:copied) { events.push(:copied_from(2)) }
  if past.has(:corrected) {
    for score in ["70", "84"] { events.push(:sheet_saved(cupping("ann", score))) }
  }

  events.push(:accepted([if past.has(:sent_back) { :approved } else { :received }, stage]))
  var lot = Lot.new(1, FolderId { inode: 1, born_nanos: 1 }, Place { stage, path: "a" })
  for event in events {
    lot.apply(Entry { at: Moment.epoch(), lot: 1, basis: :seen, event })
  }

  lot
}

test "a corrected lot may be approved, but not automatically" {
  lab_rules = sample_rules()
  expect next_advance(lab_rules, lot_in(:cupped, []), passing()) == :approved
  expect next_advance(lab_rules, lot_in(:cupped, [:corrected]), passing()) is none
  expect lab_rules.allows(:cupped, :approved, passing())
  expect next_advance(lab_rules, lot_in(:received, [:corrected]), [roast()]) == :roasted
}

test "of several obstacles to Approved, the first is given" {
  (always, unless) = ("automatically", "automatically unless corrected")
  (to_approved, to_rejected, past, expected): (Str, Str, List<Past>, Obstacle?) = each(
    ("", "", [:copied, :corrected, :sent_back], :not_automatic),
    (unless, "", [:copied, :corrected, :sent_back], :copied),
    (unless, always, [:copied, :corrected], :copied),
    (unless, always, [:corrected, :sent_back], :corrected),
    (always, always, [:copied, :corrected, :sent_back], :sent_back),
    (always, always, [:copied, :corrected], :two_moves),
    (always, unless, [], :two_moves),
    (always, unless, [:corrected], none),
  )

  lab_rules = rules_of("""
    approval
    need 2 cupping sheets
    move Cupped -> Approved {to_approved}
    move Cupped -> Rejected {to_rejected}
    """)
  lot = lot_in(:cupped, past)
  expect obstacle(lab_rules, lot, passing(), :approved) == expected
  expect (next_advance(lab_rules, lot, passing()) == :approved) == (expected is none)
}

test "a lot that's sent back waits through a sheet's rename, but not through a save"
    with scenarios {
  in_lab(_ => {
    add_lot("a", plain_roast)
    drag("Approved/a", "Cupped/a")
    settle()
    expect ask("why", "a")
      .contains("To Approved: it was sent back, so it waits for a drag or a change to its sheets.")

    drag("Cupped/a/cupping-bo.sheet", "Cupped/a/cupping-2.sheet")
    settle()
    expect layout() == "Cupped/a"

    put("Cupped/a/moisture.sheet", "percent: 11\nsample: a")
    settle()
    expect layout() == "Approved/a" and reported("Corrections") == "0"
    expect moves_of("a").last_items(2) == [
      "moisture.sheet saved, with its fields rearranged",
      "advanced automatically to Approved/a",
    ]
  })
}

test "a correction is given as the reason before being sent back, and outlasts that"
    with scenarios {
  in_lab(_ => {
    add_lot("a", plain_roast)
    replace_in("Approved/a/cupping-bo.sheet", "84.5", "85")
    settle()
    expect layout() == "Approved/a"

    drag("Approved/a", "Cupped/a")
    settle()
    expect ask("why", "a").contains(
      "To Approved: a grader has to drag it there, because one of its numbers was corrected."
    )
    expect ask("board").contains("waiting for a grader to drag it")

    add_rule("move Cupped -> Rejected automatically")
    expect layout() == "Cupped/a" and ask("why", "a").contains("To Rejected: it was sent back")

    append_line("Cupped/a/cupping-ann.sheet", "floral")
    settle()
    expect layout() == "Rejected/a"
    expect moves_of("a").has("cupping-ann.sheet saved, with the same fields")
  })
}

test "a lot stays in a stage that no rule leads out of" with scenarios {
  in_lab(_ => {
    replace_in("rules.txt", "move Received -> Roasted automatically\n  need 1 roast sheet\n", "")
    replace_in("rules.txt", "move Received -> Rejected\n  need some moisture.percent above 13", "")
    settle()
    make("Received/a")
    put("Received/a/roast.sheet", plain_roast)
    settle()
    expect layout() == "Received/a" and ask("board").contains("no rule leads forward")
    expect ask("why", "a").contains("No rule leads forward from Received.")

    drag("Received/a", "Roasted/a")
    settle()
    expect layout() == "Received/a"
    expect text_of("Received/a/RETURNED.txt").contains("no rule lets a lot leave Received")
  })
}
