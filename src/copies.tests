import io
import sim
import server/scenarios { start_command, wait }
import ./fake_births { FakeBirths }
import ./folders { Births }
import ./scene {
  add_copy, add_disputed_lot, add_lot, add_round, add_rule, append_line, ask, copy_lot, cup, delete,
  drag, in_lab, layout, make, moves_of, on_disk, paste, path_of, put, put_sheets, replace_in,
  restart, settle, sheet_names, start_daemon, stop, text_of,
}

with Births = FakeBirths {}

test "however and whenever a lot is copied, the copy starts from Received" with scenarios {
  in_lab(daemon => {
    add_lot("kenya")
    (has_tag, is_down, stage) = (each(true, false), each(true, false), each("Approved", "Received"))
    if is_down { stop(daemon) }
    copy_lot("Approved/kenya", "{stage}/copy", has_tag)
    if is_down { _ = start_daemon() }
    settle()
    expect layout() == "Received/copy Approved/kenya"
    source = if has_tag { "a copied tag" } else { "identical sheets" }
    expect moves_of("copy")
      .has("[inferred from {source}] a copy of L1, whose sheets don't count for it")
  })
}

test "a copy that takes its original's place doesn't take its approval" with scenarios {
  in_lab(daemon => {
    add_lot("kenya")
    stop(daemon)
    copy_lot("Approved/kenya", "spare", each(true, false))
    delete("Approved/kenya")
    drag("spare", "Approved/kenya")
    _ = start_daemon()
    settle()
    expect layout() == "Received/kenya"
    expect ask("why", "kenya").starts_with("L2 ")
      and ask("why", "L1").contains("no longer in the lab")
  })
}

test "a copy doesn't get the sheets that its original gained during downtime" with scenarios {
  in_lab(daemon => {
    make("Received/kenya")
    settle()
    stop(daemon)
    put_sheets("Received/kenya")
    drag("Received/kenya", "Approved/kenya")
    copy_lot("Approved/kenya", "Approved/copy")
    _ = start_daemon()
    settle()
    expect layout() == "Received/copy Approved/kenya"
  })
}

test "sheets that are copied into an existing lot don't count either" with scenarios {
  in_lab(_ => {
    make("Received/older")
    add_lot("kenya")
    add_copy("Approved/kenya", "Received/older", with_hidden_files: false)
    expect layout() == "Received/older Approved/kenya"
  })
}

test "a copy can earn its own approval, which a copy of it doesn't inherit" with scenarios {
  in_lab(_ => {
    add_lot("kenya")
    add_copy("Approved/kenya", "Received/second")
    expect ask("why", "second").contains("roast.sheet is a copy of another lot's sheet")
    put_sheets("Received/second")
    settle()
    drag("Cupped/second", "Approved/second")
    settle()
    add_copy("Approved/second", "Approved/third")
    expect layout() == "Received/third Approved/kenya Approved/second"

    // Its own sheet goes on counting when its original gets the same one.
    put("Approved/kenya/moisture.sheet", text_of("Approved/second/moisture.sheet"))
    settle()
    expect layout() == "Received/third Approved/kenya Approved/second"
  })
}

test "a copy whose sheets are touched up stops short of Approved" with scenarios {
  in_lab(_ => {
    if each(false, true) {
      replace_in("rules.txt", "Approved automatically unless corrected", "Approved automatically")
    }

    add_lot("a")
    add_copy("Approved/a", "Received/b")
    is_recoded = each(true, false)
    for name in sheet_names {
      path = "Received/b/{name}"
      if is_recoded {
        replace_in(path, "sample: a", "sample: b")
      } else {
        append_line(path, "checked")
      }
    }

    settle()
    expect layout() == "Cupped/b Approved/a"
    expect ask("why", "b") == """
      L2 "b" is in Cupped.
      It's a copy of L1 "a".
      To Approved: a grader has to drag it there, because it's a copy.
      To Rejected: a grader may drag it there.

      """

    expect ask("board").lines().last()
      == "Cupped  L2  b  to Approved: a grader has to drag it there, because it's a copy"
  })
}

// What else may keep a copy with passing sheets out of Approved, and whether it's still told that
// the reason is that it's a copy.
table Hitch   | is_copy_reason: Bool | words: Str {
  correction  | true                 | "because it's a copy"
  sent_back   | true                 | "because it's a copy"
  shortcut    | true                 | "because it's a copy"
  manual_rule | false                | "To Approved: a grader may drag it there."
  two_moves   | false                | "To Approved: a grader has to choose"
  low_score   | false                | "needs spread cupping.score at most 1.5"
}

test "being a copy is given as the reason just where a rule would advance the lot" with scenarios {
  in_lab(_ => {
    add_lot("a")
    add_copy("Approved/a", "Received/b")
    put_sheets("Received/b")
    settle()
    hitch = each(Hitch.all)
    match hitch {
      :correction => replace_in("Cupped/b/cupping-bo.sheet", "84.5", "85")
      :sent_back => {
        drag("Cupped/b", "Approved/b")
        drag("Approved/b", "Cupped/b")
      }
      :shortcut => {
        replace_in("rules.txt", "2 cupping sheets", "3 cupping sheets")
        replace_in("rules.txt", "Cupped -> Approved", "Roasted -> Approved")
        drag("Cupped/b", "Roasted/b")
      }
      :manual_rule => replace_in("rules.txt", "Approved automatically unless corrected", "Approved")
      :two_moves => add_rule("move Cupped -> Rejected automatically")
      :low_score => put("Cupped/b/cupping-cy.sheet", "grader: Cy\nscore: 80")
    }

    settle()
    expect ask("why", "b").contains(hitch.words)
    for answer in [ask("why", "b"), ask("board")] {
      expect answer.contains("because it's a copy") == hitch.is_copy_reason
    }
  })
}

test "a copy is told to get sheets of its own only while it has a copied one" with scenarios {
  in_lab(_ => {
    add_lot("a")
    add_copy("Approved/a", "Received/b")
    is_removed = each(false, true)
    for name in sheet_names {
      expect ask("why", "b").contains("It's a copy of L1 \"a\", so it needs sheets of its own.")
      path = "{path_of("/b")}/{name}"
      if is_removed { delete(path) } else { append_line(path, "checked") }
      settle()
    }

    expect ask("why", "b").contains("It's a copy of L1 \"a\".\n")
  })
}

test "a copy is left to a grader for good, and then stays in Approved like any lot" with scenarios {
  in_lab(daemon => {
    add_lot("a")
    add_copy("Approved/a", "Received/b")
    put_sheets("Received/b")
    settle()
    delete("Approved/a")
    drag("Cupped/b", "Cupped/c")
    restart(daemon)
    expect layout() == "Cupped/c"

    drag("Cupped/c", "Approved/c")
    settle()
    expect layout() == "Approved/c"

    drag("Approved/c", "Received/c")
    settle()
    expect layout() == "Approved/c"
    expect text_of("Approved/c/RETURNED.txt").contains("can't go from Approved to Received")
  })
}

test "a copy still makes its other automatic moves" with scenarios {
  in_lab(_ => {
    replace_in("rules.txt", "Rejected automatically unless corrected", "Rejected automatically")
    add_lot("a")
    add_copy("Approved/a", "Received/b")
    for kind in ["roast", "moisture"] { append_line("Received/b/{kind}.sheet", "checked") }
    settle()
    expect layout() == "Roasted/b Approved/a"

    put("Roasted/b/cupping-cy.sheet", "grader: Cy\nscore: 70")
    put("Roasted/b/cupping-di.sheet", "grader: Di\nscore: 71")
    for grader in ["ann", "bo"] { delete("Roasted/b/cupping-{grader}.sheet") }
    settle()
    expect layout() == "Approved/a Rejected/b"
  })
}

test "a copy that qualifies for Approved and for another move makes neither" with scenarios {
  in_lab(_ => {
    add_lot("a")
    add_copy("Approved/a", "Received/b")
    add_rule("move Cupped -> Rejected automatically")
    put_sheets("Received/b")
    settle()
    expect layout() == "Cupped/b Approved/a"
  })
}

test "a lot that's filled in from blanks kept outside the stages isn't a copy" with scenarios {
  in_lab(_ => {
    add_lot("a")
    make("blanks")
    put("blanks/roast.sheet", "sample:")
    put("blanks/moisture.sheet", "sample:\npercent:")
    for grader in ["ann", "bo"] {
      put("blanks/cupping-{grader}.sheet", "sample:\ngrader:\nscore:")
    }

    copy_lot("blanks", "Received/d")
    if each(false, true) { settle() }
    put_sheets(path_of("/d"))
    settle()
    expect layout() == "Approved/a Approved/d" and not ask("why", "d").contains("copy")
  })
}

test "two lots may happen to have the same moisture sheet" with scenarios {
  in_lab(_ => {
    add_lot("kenya")
    make("Received/peru")
    put_sheets("Received/peru")
    put("Received/peru/moisture.sheet", text_of("Approved/kenya/moisture.sheet"))
    settle()
    expect layout() == "Approved/kenya Approved/peru"
  })
}

test "a copy's sheets don't count, even if its original's were never on record" with scenarios {
  in_lab(daemon => {
    make("Received/kenya")
    settle()
    is_down = each(true, false)
    if is_down { stop(daemon) }
    put_sheets("Received/kenya")
    copy_lot("Received/kenya", "{each("Received", "Approved")}/copy")
    if each(true, false) {
      delete("Received/kenya")
    } else {
      for name in sheet_names { replace_in("Received/kenya/{name}", "kenya", "nyeri") }
    }

    if is_down { _ = start_daemon() }
    settle()
    expect layout().starts_with("Received/copy")
    expect ask("why", "copy").contains("roast.sheet was already there when the lot was found to be")
    expect ask("why", "copy").contains("so it needs sheets of its own")

    // The journal remembers them.
    if not is_down {
      restart(daemon)
      expect layout().starts_with("Received/copy")
    }

    put_sheets("Received/copy")
    settle()
    drag("Cupped/copy", "Approved/copy")
    settle()
    expect layout().starts_with("Approved/copy")
  })
}

test "an untagged copy is caught once a rename or a removal would let it pass" with scenarios {
  in_lab(_ => {
    add_lot("kenya")
    put("Approved/kenya/cupping-cy.sheet", "grader: Cy\nscore: 70")
    settle()
    copy_lot("Cupped/kenya", "Received/copy", with_hidden_files: false)
    is_renamed = each(true, false)
    if is_renamed {
      delete("Received/copy/cupping-cy.sheet")
      drag("Received/copy/moisture.sheet", "Received/copy/Copy of moisture.sheet")
    }

    settle()
    delete("Cupped/kenya/cupping-cy.sheet")
    drag("Cupped/kenya", "Approved/kenya")
    settle()
    if is_renamed {
      drag("Cupped/copy/Copy of moisture.sheet", "Cupped/copy/moisture.sheet")
    } else {
      delete("Cupped/copy/cupping-cy.sheet")
    }

    drag("Cupped/copy", "Approved/copy")
    settle()
    expect layout() == "Cupped/copy Approved/kenya"
    expect ask("why", "copy").contains("It's a copy of L1")
  })
}

test "an untagged copy is caught once new rules would let it pass" with scenarios {
  in_lab(_ => {
    make("Received/older")
    add_disputed_lot("peru")
    add_copy("Cupped/peru", "Received/older", with_hidden_files: false)
    put("rules.txt", text_of("rules.txt").replace("at most 1.5", "at most 3"))
    settle()
    expect layout() == "Cupped/older Approved/peru"
  })
}

test "of two new folders with the same sheets, the younger is the copy" with scenarios {
  in_lab(daemon => {
    stop(daemon)
    (original, duplicate) = each(("a", "b"), ("b", "a"))
    make("Approved/{original}")
    put_sheets("Approved/{original}")
    copy_lot("Approved/{original}", "Approved/{duplicate}")
    _ = start_daemon()
    settle()
    expect layout() == "Received/{duplicate} Approved/{original}"
  })
}

test "a copy isn't taken for the original because the original is busy" with scenarios {
  in_lab(_ => {
    make("Received/kenya")
    put_sheets("Received/kenya")
    copy_lot("Received/kenya", "Received/copy")
    wait(1s)
    put("Received/kenya/notes.txt", "blackcurrant")
    settle()
    expect layout() == "Received/copy Approved/kenya"
  })
}

test "a copy isn't taken for the original because many lots are waiting" with scenarios {
  in_lab(daemon => {
    stop(daemon)
    make("Approved/kenya")
    put_sheets("Approved/kenya")
    for number in 0..70 { make("Received/{number}") }
    copy_lot("Approved/kenya", "Received/-copy")
    _ = start_daemon()
    settle()
    expect layout().ends_with("Received/9 Approved/kenya")
  })
}

test "a copy isn't taken for the original because that's renamed during the look" with scenarios {
  set_time_limit(120s)
  in_lab(_ => {
    make("Received/kenya")
    put_sheets("Received/kenya")
    copy_lot("Received/kenya", "Received/copy")
    wait(1s)
    put("Received/kenya/notes.txt", "So the copy is due first.")
    _ = sim.pause_at_file_operation(
      each(1..=50),
      1m,
      () => wait(3s),
      _ => drag("Received/kenya", "Received/nyeri"),
    )

    settle()
    expect layout() == "Received/copy Approved/nyeri"
  })
}

test "another lab's tag doesn't make a lot a copy" with scenarios {
  in_lab(_ => {
    add_lot("kenya")
    make("Received/peru")
    put("Received/peru/.lot-1-987654321", "")
    put_sheets("Received/peru")
    settle()
    expect layout() == "Approved/kenya Approved/peru"
  })
}

// Leaves a in Approved, on its second round.
fn add_recupped_lot() {
  add_disputed_lot("a")
  add_round("Cupped/a", 2, "83.5", "83")
}

const second_round: List<Text> = ["cupping-ann-2.sheet", "cupping-bo-2.sheet"]

test "a lot with another's passing round is a copy, even if its first round is its own"
    with scenarios {
  in_lab(_ => {
    add_recupped_lot()
    make("Received/b")
    put("Received/b/roast.sheet", "sample: b")

    // The second of these doesn't allow another round.
    add_round("Received/b", 1, "84", each("81", "84.5"))
    paste(second_round + ["moisture.sheet"], "Approved/a", "Cupped/b")
    expect layout() == "Cupped/b Approved/a" and ask("why", "b").contains("It's a copy of L1 \"a\"")

    drag("Cupped/b", "Approved/b")
    settle()
    expect layout() == "Cupped/b Approved/a"
  })
}

test "a later round doesn't hide that a lot has another's passing round" with scenarios {
  in_lab(_ => {
    add_recupped_lot()
    add_round("Approved/a", 3, "70", "71")
    add_copy("Cupped/a", "Received/b", with_hidden_files: false)
    expect ask("why", "b").contains("It's a copy of L1 \"a\"")
  })
}

test "sheets that only pass if their rounds are mixed don't make a lot a copy" with scenarios {
  in_lab(_ => {
    add_recupped_lot()
    add_disputed_lot("b")
    paste(["moisture.sheet", "cupping-ann.sheet", "cupping-bo-2.sheet"], "Approved/a", "Cupped/b")
    expect not ask("why", "b").contains("copy")
  })
}

test "a copied sheet in an earlier round blocks a copy's own later one" with scenarios {
  in_lab(_ => {
    add_recupped_lot()
    add_copy("Approved/a", "Received/c")
    for name in second_round + ["moisture.sheet", "roast.sheet"] {
      replace_in("Received/c/{name}", "sample: a", "sample: c")
    }

    settle()
    expect layout() == "Roasted/c Approved/a"
    expect ask("why", "c").contains("cupping-ann.sheet is a copy of another lot's sheet")
  })
}

test "a copy is recognized by sheets that were given their round afterward" with scenarios {
  in_lab(_ => {
    add_disputed_lot("a")
    for grader in ["Cy", "Di"] { cup("Cupped/a", grader, "84") }
    settle()
    moved: List<Text> = ["cupping-cy.sheet", "cupping-di.sheet"]
    for name in moved {
      replace_in("Cupped/a/{name}", "grader:", "round: 2\ngrader:")
    }

    add_disputed_lot("b")
    paste(moved + ["moisture.sheet"], "Cupped/a", "Cupped/b")
    expect layout() == "Cupped/a Cupped/b" and ask("why", "b").contains("It's a copy of L1")
  })
}

// What may happen between the making of a copy and the daemon's verdict on it.
type Upset = note_in_original | rename_original | rename_copy | second | upload | crowd | restart
type Upsets = List<Upset> where it.size <= 5

// If the daemon moves the lot first, the grader finds it again.
fn handle(name: Str, act: fn(io.Folder, Str) fails io.Error) {
  loop {
    path = path_of(name)
    was_there = on_disk(top => {
      act(top, path) catch io.Error { reason: :missing, .. } { return false }
      true
    })

    if was_there { return }
  }
}

// More folders than the daemon looks at in one cycle.
fn add_crowd() {
  on_disk(top => {
    for number in 0..70 { top.make_folders("Received/f{number}", durable: false) }
  })
}

test "whatever order the daemon comes to them in, the original is approved and its copy isn't" (
  is_on_record: Bool,
  is_down: Bool,
  has_hidden_files: Bool,
  is_pasted_later: Bool,
  upsets: Upsets,
) with scenarios {
  set_time_limit(120s)
  in_lab(first_daemon => {
    var daemon = first_daemon
    make("Received/kenya")
    if is_on_record { settle() }
    if is_pasted_later { make("Received/copy") }
    if is_pasted_later and is_on_record { settle() }
    if is_down { stop(daemon) }
    put_sheets("Received/kenya")
    copy_lot("Received/kenya", "Received/copy", has_hidden_files)
    if is_down { daemon = start_command("watch lab") }

    for upset in upsets {
      match upset {
        :note_in_original => handle("kenya", (top, path) => top.save("{path}/notes.txt", "plum"))
        :rename_original => handle("kenya", (top, path) => top.rename_new(path, "{path}+"))
        :rename_copy => handle("copy", (top, path) => top.rename_new(path, "{path}+"))
        :second => wait(1s)
        :upload => for _ in 0..70 {
          handle("kenya", (top, path) => top.save("{path}/video.mp4", "frames"))
          wait(1s)
        }
        :crowd => add_crowd()
        :restart => {
          wait(100ms)
          stop(daemon)
          daemon = start_command("watch lab")
        }
      }
    }

    settle()
    expect path_of("kenya").starts_with("Approved/") and path_of("copy").starts_with("Received/")
  })
}
