import file_details
import server/scenarios { run_command, wait }
import ./fake_births { FakeBirths }
import ./folders { Births }
import ./scene {
  add_disputed_lot, add_lot, ask, delete, drag, in_lab, layout, make, on_disk, put, put_sheets,
  restart, settle, start_daemon, stop, text_of,
}

with Births = FakeBirths {}

test "lots advance as far as their sheets take them" with scenarios {
  in_lab(_ => {
    add_lot("kenya")
    add_disputed_lot("peru")
    make("Received/java")
    settle()
    expect layout() == "Received/java Cupped/peru Approved/kenya"
  })
}

test "an illegal drag is undone with a note, and a legal one stands" with scenarios {
  in_lab(_ => {
    add_disputed_lot("peru")
    drag("Cupped/peru", "Approved/peru")
    settle()
    expect layout() == "Cupped/peru"
    expect text_of("Cupped/peru/RETURNED.txt").contains("at most 1.5, but the spread is 3 (84 in")

    drag("Cupped/peru", "Rejected/peru")
    settle()
    expect layout() == "Rejected/peru"
  })
}

test "a lot whose place has been taken comes back under another name" with scenarios {
  in_lab(_ => {
    make("Received/java")
    settle()
    drag("Received/java", "Cupped/java")
    make("Received/java")
    settle()
    expect layout() == "Received/java Received/java (2)"
    expect text_of("Received/java (2)/RETURNED.txt").contains("It has a new name")
  })
}

test "a lot that's dropped into another is taken out again" with scenarios {
  in_lab(_ => {
    add_lot("kenya")
    add_disputed_lot("peru")
    drag("Cupped/peru", "Approved/kenya/peru")
    settle()
    expect layout() == "Cupped/peru Approved/kenya"
  })
}

test "a lot that comes back to the lab inside another is taken out again" with scenarios {
  in_lab(_ => {
    add_lot("kenya")
    add_disputed_lot("peru")
    drag("Cupped/peru", "peru")
    settle()
    drag("peru", "Approved/kenya/peru")
    settle()
    expect layout() == "Cupped/peru Approved/kenya"
  })
}

test "an approval goes when a sheet does, and then it takes a person" with scenarios {
  in_lab(_ => {
    add_lot("kenya")
    delete("Approved/kenya/moisture.sheet")
    settle()
    put("Cupped/kenya/moisture.sheet", "percent: 10.5")
    settle()
    expect layout() == "Cupped/kenya"

    drag("Cupped/kenya", "Approved/kenya")
    settle()
    expect layout() == "Approved/kenya"
  })
}

test "mending a sheet's misspelled name isn't a correction" with scenarios {
  in_lab(_ => {
    make("Received/kenya")
    put_sheets("Received/kenya")
    drag("Received/kenya/moisture.sheet", "Received/kenya/moisure.sheet")
    settle()
    drag("Cupped/kenya/moisure.sheet", "Cupped/kenya/moisture.sheet")
    settle()
    expect layout() == "Approved/kenya"
  })
}

test "a rename is a correction only if it hides a number from a need that counted it"
    with scenarios {
  // Each name, and what the sample rules take it for.
  names = [
    ("cupping-cy", "cupping"),
    ("Cupping 3", "cupping"),
    ("moisture-2", "moisture"),
    ("roast-2", "roast"),
    ("cuping-cy", ""),
    ("draft", ""),
  ]

  in_lab(daemon => {
    ((from, counted_as), (to, counts_as)) = (names[each(0..6)], names[each(0..6)])
    if from == to { return }
    make("Received/kenya")
    put("Received/kenya/{from}.sheet", "grader: Cy\nscore: 70")
    settle()

    (lot, is_down) = (layout(), each(false, true))
    if is_down { stop(daemon) }
    drag("{lot}/{from}.sheet", "{lot}/{to}.sheet")
    if is_down { _ = start_daemon() }
    settle()

    history = ask("history", "kenya")
    is_hidden = counted_as != "" and counts_as != counted_as
    expect history.contains("correction") == is_hidden
    expect history.contains("{from}.sheet renamed to {to}.sheet") != is_hidden
    if counts_as == "roast" { expect layout() == "Roasted/kenya" }
  })
}

test "a lot that's sent back isn't pushed forward again until a sheet changes" with scenarios {
  in_lab(_ => {
    add_lot("kenya")
    drag("Approved/kenya", "Cupped/kenya")
    settle()
    expect layout() == "Cupped/kenya"
    put("Cupped/kenya/cupping-cy.sheet", "grader: Cy\nscore: 84.5")
    settle()
    expect layout() == "Approved/kenya"
  })
}

test "a sheet may take its time to be saved, but not forever" with scenarios {
  in_lab(_ => {
    add_lot("kenya")
    on_disk(top => {
      file = top.open_to_write("Approved/kenya/moisture.sheet")
      file.resize(0)
      file.add("percent: 1")
      wait(30s)
      file.add("1\n")
    })

    settle()
    expect layout() == "Approved/kenya"

    on_disk(top => {
      file = top.open_to_write("Approved/kenya/moisture.sheet")
      file.add("by: ")
      wait(70s)
      expect top.read_text("Cupped/kenya/RETURNED.txt")
        .contains("moisture.sheet is still being saved")
      file.add("Ann\n")
    })

    settle()
    expect layout() == "Approved/kenya"
  })
}

test "new rules apply to approved lots, and broken ones never do" with scenarios {
  in_lab(daemon => {
    add_lot("kenya")
    good = text_of("rules.txt")
    put("rules.txt", "need luck")
    settle()
    restart(daemon)
    add_lot("peru")
    expect layout() == "Approved/kenya Approved/peru"

    put("rules.txt", good.replace("at least 80", "at least 90"))
    settle()
    expect layout() == "Cupped/kenya Cupped/peru"
  })
}

test "a lab has one daemon, and a daemon needs a lab" with scenarios {
  in_lab(_ => {
    expect run_command("watch lab").stderr == "lots: another daemon is watching this lab\n"
    expect run_command("watch lab/Received").stderr.contains("run `lots init`")
  })
}

test "touching a stage's folder doesn't excuse a shortcut" with scenarios {
  in_lab(_ => {
    make("Received/kenya")
    put_sheets("Received/kenya")
    drag("Received/kenya", "Approved/kenya")
    on_disk(top => file_details.set_metadata(top, "Approved", mode: 0o775))
    settle()
    expect text_of("Approved/kenya/RETURNED.txt").contains("can't go from Received to Approved")
  })
}

test "the daemon stops if its journal is taken away" with scenarios {
  in_lab(daemon => {
    drag(".lots", "old")
    expect daemon.wait_for_exit(10s) == 1 and daemon.stderr().contains("moved or removed")
  })
}
