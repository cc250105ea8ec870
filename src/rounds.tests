import server/scenarios
import ./fake_births { FakeBirths }
import ./folders { Births }
import ./rules
import ./samples { rules_of }
import ./scene {
  add_disputed_lot, add_lot, add_round, add_rule, ask, cup, delete, drag, in_lab, layout, make,
  moves_of, on_disk, put, put_sheets, repeat_rule, replace_in, restart, settle, start_daemon, stop,
  text_of,
}

with Births = FakeBirths {}

// Returns the lines of `why` that say which round counts, and which may follow.
fn round_lines(lot: Str) -> List<Text> {
  ask("why", lot)
    .lines()
    .filter(line => line.starts_with("Round ") or line.starts_with("It may have"))
    .map(line => Text(line))
}

fn board_reason(lot: Str) -> Text {
  rest = ask("board").cut_text("  {lot}  ").1 else panic("{lot} isn't on the board")
  rest.lines()[0].trim()
}

test "a second round replaces the first, even while it's unfinished" with scenarios {
  in_lab(_ => {
    add_disputed_lot("a")
    expect round_lines("a") == ["It may have round 2 of cupping."]
    expect board_reason("a")
      .starts_with("may have round 2 of cupping: needs spread cupping.score at most 1.5")

    cup("Cupped/a", "Ann", "83.5", round: 2)
    settle()
    expect layout() == "Cupped/a" and round_lines("a") == ["Round 2 of cupping counts."]
    expect ask("why", "a").contains("needs 2 different cupping.grader, but it has only 1")

    cup("Cupped/a", "Bo", "83", round: 2)
    settle()
    expect layout() == "Approved/a" and not ask("history", "a").contains("correction")
    expect round_lines("a") == ["Round 2 of cupping counts."]
  })
}

test "a move's needs see only the latest round too" with scenarios {
  in_lab(_ => {
    add_disputed_lot("a")
    drag("Cupped/a", "Roasted/a")
    settle()
    cup("Roasted/a", "Ann", "70", round: 2)
    settle()
    expect layout() == "Roasted/a"

    cup("Roasted/a", "Bo", "71", round: 2)
    settle()
    expect moves_of("a").last_items(2)
      == ["advanced automatically to Cupped/a", "advanced automatically to Rejected/a"]
  })
}

const stray_round = "cupping-ann-2.sheet is of round 2, which the rules don't allow"

test "a round that isn't allowed doesn't count, until another rule allows it" with scenarios {
  in_lab(_ => {
    make("Received/low")
    put_sheets("Received/low")
    add_round("Received/low", 1, "78", "79")
    expect round_lines("low").is_empty()
    add_round("Cupped/low", 2, "84", "84.5")
    expect round_lines("low").is_empty()
    expect layout() == "Cupped/low" and ask("why", "low").contains(stray_round)

    drag("Cupped/low", "Approved/low")
    settle()
    expect layout() == "Cupped/low"

    add_rule("repeat cupping up to 2 rounds\n  need average cupping.score between 78 and 80")
    expect layout() == "Approved/low"
  })
}

test "a stray round withdraws an approval" with scenarios {
  in_lab(_ => {
    add_lot("good")
    cup("Approved/good", "Ann", "70", round: 2)
    settle()
    expect layout() == "Cupped/good" and text_of("Cupped/good/RETURNED.txt").contains(stray_round)
  })
}

test "a lot can't be cupped until it passes" with scenarios {
  in_lab(_ => {
    add_disputed_lot("a")
    add_round("Cupped/a", 2, "84", "81")
    expect round_lines("a") == ["Round 2 of cupping counts.", "It may have round 3 of cupping."]
    add_round("Cupped/a", 3, "84", "81")
    expect round_lines("a") == ["Round 3 of cupping counts."]
    add_round("Cupped/a", 4, "84", "84.5")
    expect layout() == "Cupped/a"

    replace_in("rules.txt", "up to 3 rounds", "up to 4 rounds")
    settle()
    expect layout() == "Approved/a"
  })
}

test "a round can't be skipped, or given in words" with scenarios {
  in_lab(_ => {
    add_disputed_lot("skip")
    add_round("Cupped/skip", 3, "84", "84.5")
    add_disputed_lot("odd")
    put("Cupped/odd/cupping-ann-2.sheet", "sample: odd\nround: two\ngrader: Ann\nscore: 84")
    put("Cupped/odd/cupping-bo-2.sheet", "sample: odd\nround: two\ngrader: Bo\nscore: 84.5")
    settle()
    expect layout() == "Cupped/odd Cupped/skip"
    expect ask("why", "skip").contains("cupping-ann-3.sheet is of round 3, which the rules don't")
    expect round_lines("skip").is_empty() and round_lines("odd").is_empty()
    expect ask("why", "odd").contains("cupping-ann-2.sheet has no usable round")
  })
}

test "rounds are judged on the sheets and rules as they are now" with scenarios {
  in_lab(daemon => {
    add_disputed_lot("a")
    stop(daemon)
    add_round("Cupped/a", 2, "83.5", "83")
    drag("Cupped/a", "Approved/a")
    _ = start_daemon()
    settle()
    expect layout() == "Approved/a"
    for line in [
      "cupping-ann-2.sheet added",
      "cupping-bo-2.sheet added",
      "moved from Cupped/a to Approved/a",
    ] {
      expect ask("history", "a").contains("[inferred after downtime] {line}")
    }

    replace_in("rules.txt", repeat_rule, "")
    settle()
    expect layout() == "Cupped/a" and text_of("Cupped/a/RETURNED.txt").contains("the spread is 3 (")

    add_rule(repeat_rule)
    expect layout() == "Approved/a"
  })
}

test "each kind has its own rounds" with scenarios {
  in_lab(_ => {
    add_rule("repeat moisture up to 2 rounds\n  need some moisture.percent above 12")
    make("Received/damp")
    put_sheets("Received/damp")
    put("Received/damp/moisture.sheet", "sample: damp\npercent: 12.5")
    settle()
    expect layout() == "Cupped/damp" and round_lines("damp") == ["It may have round 2 of moisture."]
    expect board_reason("damp").starts_with("may have round 2 of moisture: needs every moisture")

    put("Cupped/damp/moisture-2.sheet", "sample: damp\nround: 2\npercent: 11.5")
    settle()
    expect layout() == "Approved/damp"
  })
}

test "a round isn't offered to a lot that's decided, or that a sheet blocks" with scenarios {
  in_lab(_ => {
    add_disputed_lot("a")
    if each(true, false) {
      drag("Cupped/a", "Rejected/a")
    } else {
      on_disk(top => top.save("Cupped/a/cupping-cy.sheet", [0xff]))
    }

    settle()
    expect round_lines("a").is_empty() and not ask("board").contains("may have")
  })
}

test "the board only offers a round if the lot is held up by a need on that kind" with scenarios {
  in_lab(_ => {
    add_disputed_lot("a")
    drag("Cupped/a", "Roasted/a")
    make("Received/b")
    add_round("Received/b", 1, "84", "81")
    for lot in ["a", "b"] {
      expect round_lines(lot) == ["It may have round 2 of cupping."]
    }

    expect board_reason("a") == "waiting for a grader to drag it"
    expect board_reason("b") == "needs 1 roast sheet, but there's no roast sheet"

    replace_in("rules.txt", "need 2 cupping sheets", "need 3 cupping sheets")
    settle()
    expect board_reason("a").starts_with("may have round 2 of cupping: needs 3 cupping sheets")
  })
}

fn corrections_of(lot: Str) -> List<Text> {
  moves_of(lot).filter(line => line.contains("correction"))
}

test "moving scores into a later round is a correction" with scenarios {
  in_lab(daemon => {
    add_disputed_lot("four")
    cup("Cupped/four", "Cy", "84.5")
    cup("Cupped/four", "Di", "84")
    settle()
    for grader in ["cy", "di"] {
      replace_in("Cupped/four/cupping-{grader}.sheet", "grader:", "round: 2\ngrader:")
    }

    settle()
    restart(daemon)
    expect layout() == "Cupped/four"
      and corrections_of("four") == [
        "correction: cupping-cy.sheet changed: nothing -> round 2",
        "correction: cupping-di.sheet changed: nothing -> round 2",
      ]

    drag("Cupped/four", "Approved/four")
    settle()
    expect layout() == "Approved/four"

    replace_in("Approved/four/cupping-bo.sheet", "81", "83.5")
    settle()
    expect layout() == "Cupped/four" and corrections_of("four").size == 3
    expect text_of("Cupped/four/RETURNED.txt").contains("cupping-cy.sheet is of round 2, which")
  })
}

test "filling in a blank form as a later round isn't a correction" with scenarios {
  in_lab(_ => {
    add_disputed_lot("forms")
    form = "sample: forms\ncups: 5\nround:\ngrader:\nscore:"
    for grader in ["ann", "bo"] { put("Cupped/forms/cupping-{grader}-2.sheet", form) }
    settle()
    for (grader, score) in [("ann", "83.5"), ("bo", "83")] {
      replace_in(
        "Cupped/forms/cupping-{grader}-2.sheet",
        "round:\ngrader:\nscore:",
        "round: 2\ngrader: {grader}\nscore: {score}",
      )
    }

    settle()
    expect layout() == "Approved/forms" and corrections_of("forms").is_empty()
  })
}

test "a sheet's round makes one correction at most, by whatever steps it's changed" with scenarios {
  // What the sheet says at each step, and how many corrections that makes.
  (steps, count): (List<Text>, Int) = each(
    (["score: 84", "score: 84\nround: 1"], 0),
    (["score: 84", "score: 84\nround: one", "score: 84\nround: 1"], 0),
    (["score: 84\nround: two", "score: 84\nround: 2"], 0),
    (["score: 84\nround: 2", "score: 84\nround: 2\nfloral"], 0),
    (["score: high", "score: 84\nround: 2"], 0),
    (["score: 84\nround:", "score: 84\nround: 2", "score: 84\nround: 2\nfloral"], 1),
    (["score: 84", "score: 85\nround: 2"], 1),
    (["score: 84", "score: 84\nround: 1", "score: 84\nround: 2"], 1),
    (["score: 84", "score: 84\nround: two", "score: 84\nround: 2"], 1),
    (["score: 84", "score: 84\nround: two", "rename", "score: 84\nround: 2"], 1),
    (["score: 84", "remove", "score: 84\nround: two", "score: 84\nround: 2"], 1),
    (["score: 84", "spoil", "score: 84\nround: 2"], 1),
  )

  in_lab(_ => {
    make("Received/a")
    var path = "Received/a/cupping.sheet"
    for step in steps {
      match step {
        "rename" => drag(replace(edit path, "Received/a/cupping-cy.sheet"), path)
        "remove" => delete(path)
        "spoil" => on_disk(top => top.save(path, [0xff]))
        else => put(path, step)
      }

      settle()
    }

    expect corrections_of("a").size == count
  })
}

test "a round is no correction without a `repeat` rule, even once there is one" with scenarios {
  in_lab(daemon => {
    replace_in("rules.txt", repeat_rule, each("", "repeat moisture up to 2 rounds\n"))
    add_lot("a")
    replace_in("Approved/a/cupping-bo.sheet", "grader:", "round: 2\ngrader:")
    settle()
    expect layout() == "Approved/a"

    history = ask("history", "a")
    stop(daemon)
    add_rule(repeat_rule)
    _ = start_daemon()
    settle()
    expect ask("history", "a").starts_with(history) and corrections_of("a").is_empty()
  })
}

test "a need under `repeat` reads a sheet like any other" with scenarios {
  in_lab(_ => {
    add_rule("repeat water up to 2 rounds\n  need some water.activity above 0.7")
    make("Received/a")
    put("Received/a/water.sheet", "activity: 0.8")
    settle()
    if each(true, false) {
      put("Received/a/water.sheet", "activity: 0.8\nround: 2")
    } else {
      drag("Received/a/water.sheet", "Received/a/draft.sheet")
    }

    settle()
    expect corrections_of("a").size == 1
  })
}

// What one round of a drawn lot has.
table Session | scores: List<Int> {
  nobody      | []
  alone       | [84]
  apart       | [84, 81]
  low         | [78, 79]
  passing     | [84, 85]
}

// The needs of a drawn `repeat` rule.
table Terms | lines: Str {
  always    | ""
  if_apart  | "need 2 cupping sheets\nneed spread cupping.score above 1.5\n"
  if_low    | "need every cupping.score below 80\n"
}

type Drawn = List<(Terms, Int)>

// A plain model of rounds, for rules that approve two close scores with an average of 80.
fn model_approves(drawn: Drawn, sessions: [Session]) -> Bool {
  last = sessions.find_last_where(session => session != :nobody) else return false
  if drawn.is_empty() {
    return sessions.all(session => session is :nobody | :alone | :passing)
      and sessions.sum(session => session.scores.size) >= 2
  }

  model_allows(drawn, sessions, last + 1) and sessions[last] == :passing
}

fn model_allows(drawn: Drawn, sessions: [Session], round: Int) -> Bool {
  if round == 1 { return true }
  before = sessions[round - 2]
  model_allows(drawn, sessions, round - 1) and before != :nobody and drawn.any(((terms, limit)) => {
    round <= limit and match terms {
      :always => true
      :if_apart => before == :apart
      :if_low => before == :low
    }
  })
}

fn drawn_rules(drawn: Drawn) -> rules.Rules {
  repeats = drawn.map(((terms, limit)) => "repeat cupping up to {limit} rounds\n{terms.lines}")
  rules_of("""
    approval
    need 2 cupping sheets
    need spread cupping.score at most 1.5
    need average cupping.score at least 80
    repeat moisture up to 9 rounds
    {repeats.join("")}
    """)
}

fn sheets_at(sessions: [Session]) -> List<Sheet> {
  var found = List<Sheet>()
  for at, session in sessions {
    for score in session.scores {
      found.push(Sheet.parse("cupping-{score}-{at}.sheet", "round: {at + 1}\nscore: {score}"))
    }
  }

  found.sorted_by(sheet => sheet.name[..])
}

test "every lot of up to four rounds is judged as the model says, under up to two rules" {
  choices: Drawn = Terms.all.flat_map(terms => [2, 3, 4].map(limit => (terms, limit)))
  drawn: Drawn = [each(-1..9), each(-1..9)].filter_map(at => try choices.get(at))
  lab_rules = drawn_rules(drawn)
  for number in 0..625 {
    sessions = [1, 5, 25, 125].map(place => Session.all[number / place % 5])
    lot_sheets = sheets_at(sessions)
    is_approved = model_approves(drawn, sessions)
    expect lab_rules.approves(lot_sheets) == is_approved
    expect lab_rules.approval_shortfalls(lot_sheets).is_empty() == is_approved

    last = (sessions.find_last_where(session => session != :nobody) else 0) + 1
    expect repeated(lab_rules.repeats, lot_sheets).map(found => Int(found.round))
      == [last].filter(round => round > 1 and model_allows(drawn, sessions, round))
    expect on_offer(lab_rules.repeats, lot_sheets).map(found => Int(found.round))
      == [last + 1].filter(round => model_allows(drawn, sessions, round))
  }
}

test "a sheet that can't be used blocks its kind, whichever round it's in" {
  lab_rules = drawn_rules([(:always, 3)])
  var lot_sheets = sheets_at([:apart, :passing])
  edit sheet = lot_sheets[each(0..4)]
  flaw = each(sheets.Flaw.all)
  sheet.flaw = flaw
  reason = "but {sheet.name} {flaw.words}"
  expect not lab_rules.approves(lot_sheets)
  expect lab_rules.approval_shortfalls(lot_sheets).count(line => line.ends_with(reason)) == 3
}

test "a kind with no `repeat` rule ignores what its sheets say of rounds" {
  extra = Sheet.parse("cupping.sheet", "round: {each("2", "9", "two", "0")}\nscore: 84")
  expect drawn_rules([]).approves(sheets_at([:alone]) + [extra])
}
