// Labs whose rules share some kinds of sheet.
import server/scenarios
import ./fake_births { FakeBirths }
import ./folders { Births }
import ./scene {
  add_copy, add_disputed_lot, add_lot, add_roasted_lot, add_round, add_rule, ask, copy_lot, delete,
  drag, in_lab, layout, make, moves_of, on_disk, paste, plain_roast, put, replace_in, reported,
  settle, start_daemon, stop, text_of,
}

with Births = FakeBirths {}

fn share(kinds: Str) {
  add_rule(kinds.words().map(kind => "share {kind} sheets").join("\n"))
}

fn stop_sharing(kind: Str) {
  replace_in("rules.txt", "share {kind} sheets", "")
  settle()
}

fn add_need_for_roasted(need: Str) {
  replace_in("rules.txt", "need 1 roast sheet", "need 1 roast sheet\n  need {need}")
  settle()
}

test "a copy advances on a shared sheet, and no further" with scenarios {
  in_lab(_ => {
    share("roast")
    add_lot("a", plain_roast)
    has_tag = each(true, false)
    add_copy("Approved/a", "Received/b", has_tag)
    expect layout() == "Roasted/b Approved/a" and reported("Copies") == "1"
    expect ask("why", "b").lines()[1..3]
      == ["It's a copy of L1 \"a\", so it needs sheets of its own.", "roast.sheet is shared."]
    expect not ask("why", "a").contains("shared")
    expect ask("why", "b").contains("cupping-ann.sheet is a copy of another lot's sheet")
    source = if has_tag { "a copied tag" } else { "identical sheets" }
    expect moves_of("b")
      .has("[inferred from {source}] a copy of L1, whose sheets don't count for it")
  })
}

test "a copy that shares its roast sheet can earn its own approval" with scenarios {
  in_lab(_ => {
    share("roast")
    add_lot("a", plain_roast)
    add_copy("Approved/a", "Received/b")
    put("Roasted/b/moisture.sheet", "sample: b\npercent: 10.5")
    add_round("Roasted/b", 1, "82", "82.5")
    expect layout() == "Cupped/b Approved/a"
    expect ask("why", "b").lines()[1..3] == ["It's a copy of L1 \"a\".", "roast.sheet is shared."]

    drag("Cupped/b", "Approved/b")
    settle()
    expect layout() == "Approved/a Approved/b"
  })
}

test "sharing goes by the rules as they are now" with scenarios {
  in_lab(_ => {
    add_lot("a", plain_roast)
    add_copy("Approved/a", "Received/b")
    expect layout() == "Received/b Approved/a"

    share("roast")
    expect layout() == "Roasted/b Approved/a"

    stop_sharing("roast")
    add_copy("Approved/a", "Received/c")
    expect layout() == "Received/c Roasted/b Approved/a"
    expect not ask("why", "b").contains("shared")
    expect not text_of(".lots/journal").contains("is_shared")
  })
}

test "a shared sheet explains a route after downtime, as far as it goes" with scenarios {
  in_lab(daemon => {
    share("roast")
    add_lot("a", plain_roast)
    stop(daemon)
    copy_lot("Approved/a", "Roasted/b")
    copy_lot("Approved/a", "Cupped/c")
    _ = start_daemon()
    settle()
    expect layout() == "Roasted/b Roasted/c Approved/a"
    expect moves_of("b").last()
      == "[inferred after downtime] accepted, as it could have gone Received -> Roasted"
    expect moves_of("c").last_items(2)
      == ["returned to Received/c", "advanced automatically to Roasted/c"]
    expect text_of("Roasted/c/RETURNED.txt").contains("from Cupped/c to Received/c")
  })
}

test "a shared sheet still has to meet the needs, and be readable" with scenarios {
  in_lab(_ => {
    share("roast")
    add_need_for_roasted("every roast.agtron between 55 and 65")
    make("Received/dark")
    put("Received/dark/roast.sheet", "agtron: 40")
    settle()
    add_copy("Received/dark", "Received/d")
    expect layout() == "Received/d Received/dark"
    expect ask("why", "d").contains("it has 40 in roast.sheet")
    expect ask("why", "d").contains("roast.sheet is shared.")

    on_disk(top => top.save("Received/d/roast.sheet", [0xff, 0xfe]))
    settle()
    expect ask("why", "d").contains("roast.sheet isn't UTF-8 text")
    expect not ask("why", "d").contains("shared")
  })
}

test "each kind is shared by its own line, and a shared score is only reported once"
    with scenarios {
  in_lab(_ => {
    share("roast")
    add_lot("a", plain_roast)
    put("Approved/a/origin.sheet", "grader: Cy\nscore: 86")
    add_need_for_roasted("1 origin sheet")
    add_copy("Approved/a", "Received/b")
    expect layout() == "Received/b Approved/a"

    share("origin")
    expect layout() == "Roasted/b Approved/a" and reported("Cy") == "1 86.00 1.75 0"
    expect ask("why", "b").lines()[2..4] == ["origin.sheet is shared.", "roast.sheet is shared."]
  })
}

test "a sheet is no longer shared once it's edited, or renamed to another kind" with scenarios {
  in_lab(_ => {
    share("roast")
    add_lot("a", plain_roast)
    add_copy("Approved/a", "Received/b")
    is_edited = each(true, false)
    if is_edited {
      put("Roasted/b/roast.sheet", "level: dark")
    } else {
      drag("Roasted/b/roast.sheet", "Roasted/b/cupping-al.sheet")
    }

    settle()
    expect not ask("why", "b").contains("shared")
    expect is_edited
      or ask("why", "b").contains("cupping-al.sheet is a copy of another lot's sheet")
  })
}

test "a shared sheet counts if it's pasted in later" with scenarios {
  in_lab(_ => {
    share("roast")
    make("Received/a")
    settle()
    copy_lot("Received/a", "Received/b")
    put("Received/a/roast.sheet", "level: light")
    settle()
    put("Received/b/roast.sheet", text_of("Roasted/a/roast.sheet"))
    settle()
    expect layout() == "Roasted/a Roasted/b" and reported("Copies") == "1"
  })
}

test "a shared sheet counts even if the original never had it on record" with scenarios {
  in_lab(_ => {
    share("roast")
    make("Received/a")
    settle()
    copy_lot("Received/a", "Received/b")
    put("Received/b/roast.sheet", "level: light")
    settle()
    expect layout() == "Received/a Roasted/b" and reported("Copies") == "1"
  })
}

test "an approval that rests partly on a shared sheet lasts as long as the rule" with scenarios {
  in_lab(_ => {
    share("roast moisture")
    add_lot("a", plain_roast)
    add_copy("Approved/a", "Received/b")
    add_round("Roasted/b", 1, "82", "82.5")
    drag("Cupped/b", "Approved/b")
    settle()
    expect layout() == "Approved/a Approved/b"

    stop_sharing("moisture")
    expect layout() == "Cupped/b Approved/a"
    expect text_of("Cupped/b/RETURNED.txt")
      .contains("moisture.sheet is a copy of another lot's sheet")
  })
}

test "a copy doesn't inherit an approval even if every kind is shared" with scenarios {
  in_lab(daemon => {
    share("roast moisture cupping")
    add_lot("a", plain_roast)
    is_down = each(true, false)
    if is_down { stop(daemon) }
    copy_lot("Approved/a", "Approved/b", each(true, false))
    if is_down { _ = start_daemon() }
    settle()
    expect layout() == "Cupped/b Approved/a"

    delete("Cupped/b/RETURNED.txt")
    drag("Cupped/b", "Approved/b")
    settle()
    expect text_of("Cupped/b/RETURNED.txt").contains("needs a sheet of its own to be approved on")

    put("Cupped/b/moisture.sheet", "sample: b\npercent: 10.5")
    drag("Cupped/b", "Approved/b")
    settle()
    expect layout() == "Approved/a Approved/b"

    delete("Approved/b/RETURNED.txt")
    add_copy("Approved/a", "Approved/b")
    expect text_of("Cupped/b/RETURNED.txt").contains("needs a sheet of its own to be approved on")
  })
}

test "a shared round allows a copy's own next one, whose scores are reported" with scenarios {
  in_lab(_ => {
    share("roast cupping")
    add_disputed_lot("a")
    add_copy("Cupped/a", "Received/b")
    add_round("Cupped/b", 2, "83", "83")
    expect reported("Repeated lots") == "1" and reported("Ann") == "2 83.50 1.50 0"
  })
}

test "two copies aren't copies of each other for the sheets that they share" with scenarios {
  in_lab(_ => {
    share(each("roast", "roast moisture cupping"))
    add_lot("a", plain_roast)
    has_tag = each(true, false)
    for name in ["b", "c"] { add_copy("Approved/a", "Received/{name}", has_tag) }
    for name in ["b", "c"] { expect ask("why", name).count("It's a copy of") == 1 }
  })
}

test "a shared sheet doesn't let one copy inherit the approval of another" with scenarios {
  in_lab(_ => {
    share("roast moisture")
    add_lot("a", plain_roast)
    for name in each(["b", "c"], ["c", "b"]) { add_copy("Approved/a", "Received/{name}") }
    add_round("Roasted/b", 1, "82", "82.5")
    drag("Cupped/b", "Approved/b")
    settle()

    copy_lot("Approved/b", "Roasted/c", with_hidden_files: false)
    drag("Roasted/c", "Cupped/c")
    drag("Cupped/c", "Approved/c")
    settle()
    expect layout() == "Roasted/c Approved/a Approved/b"
    expect ask("why", "c").contains("cupping-ann.sheet is a copy of another lot's sheet")
  })
}

test "a copy isn't approved on its original's passing sheets, even if it had one of them first"
    with scenarios {
  in_lab(_ => {
    share("roast cupping")
    add_roasted_lot("a")
    add_copy("Roasted/a", "Received/b")
    for lot in ["b", "a"] {
      put("Roasted/{lot}/moisture.sheet", "percent: 11")
      settle()
    }

    add_round("Roasted/a", 1, "84", "84.5")
    expect layout() == "Roasted/b Approved/a"

    paste(["cupping-ann.sheet", "cupping-bo.sheet"], "Approved/a", "Roasted/b")
    expect layout() == "Cupped/b Approved/a"
    expect ask("why", "b")
      .contains("moisture.sheet was already there when the lot was found to be a copy")
    drag("Cupped/b", "Approved/b")
    settle()
    expect layout() == "Cupped/b Approved/a"

    put("Cupped/b/moisture.sheet", "sample: b\npercent: 10.5")
    settle()
    drag("Cupped/b", "Approved/b")
    settle()
    expect layout() == "Approved/a Approved/b"
    expect reported("Copies") == "1" and reported("Corrections") == "0"
  })
}
