// What happens after downtime, and when a crash or a grader interrupts the daemon.
import sim
import server/scenarios { HostProcess, main_host, set_disk_fault, wait }
import ./fake_births { FakeBirths }
import ./folders { Births }
import ./stages { Stage }
import ./scene {
  add_disputed_lot, add_lot, add_roasted_lot, add_round, ask, delete, drag, in_each_lab, in_lab,
  layout, make, moves_of, on_disk, overflow, put, put_sheets, restart, settle, start_daemon, stop,
  text_of,
}

with Births = FakeBirths {}

test "what happened during downtime is reconstructed, judged and marked as inferred"
    with scenarios {
  in_lab(daemon => {
    for name in ["a", "b", "c"] { make("Received/{name}") }
    settle()
    daemon.signal(each(:term, :kill))
    _ = daemon.wait_for_exit(10s)
    put_sheets("Received/a")
    drag("Received/a", "Approved/kenya")
    drag("Received/b", "Approved/b")
    delete("Received/c")
    _ = start_daemon()
    settle()

    expect layout() == "Received/b Approved/kenya"
    expect ask("history", "kenya")
      .lines()[2..]
      .all(line => line.contains("[inferred after downtime]"))
    expect moves_of("kenya").last()
      == "[inferred after downtime] accepted, as it could have gone Received -> Roasted -> Cupped -> Approved"
    expect moves_of("b")[1] == "[inferred after downtime] moved from Received/b to Approved/b"
    expect moves_of("c").last() == "[inferred after downtime] left the lab from Received/c"
  })
}

test "two lots that swapped names during downtime keep their own histories" with scenarios {
  in_lab(daemon => {
    add_lot("kenya")
    add_disputed_lot("peru")
    stop(daemon)
    drag("Approved/kenya", "spare")
    drag("Cupped/peru", "Approved/kenya")
    drag("spare", "Approved/peru")
    _ = start_daemon()
    settle()
    expect layout() == "Cupped/kenya Approved/peru" and ask("why", "L1").starts_with("L1 \"peru\"")
  })
}

test "a restart with nothing changed adds nothing to a history" with scenarios {
  in_lab(daemon => {
    add_lot("kenya")
    before = ask("history", "kenya")
    restart(daemon)
    wait(6m)
    expect ask("history", "kenya") == before
  })
}

test "the audit finds a sheet whose change was never reported" with scenarios {
  in_lab(_ => {
    add_lot("kenya")
    main_host().edit_disk(disk => {
      disk.files["lab/Approved/kenya/moisture.sheet"] = "sample: kenya\npercent: 119".bytes
    })

    wait(6m)
    expect layout() == "Cupped/kenya"
    expect moves_of("kenya").has(
      "[inferred from the folders] correction: moisture.sheet changed: percent 11 -> percent 119"
    )
  })
}

test "the audit infers that a lot has left, if that was never reported" with scenarios {
  in_lab(_ => {
    add_lot("kenya")
    main_host().edit_disk(disk => {
      disk.files.retain((path, _) => not path.contains("Approved/kenya"))
      disk.folders.retain((path, _) => not path.contains("Approved/kenya"))
    })

    wait(6m)
    expect moves_of("kenya").last()
      == "[inferred from the folders] left the lab from Approved/kenya"
  })
}

test "a stage's folder may be renamed away and brought back" with scenarios {
  in_lab(_ => {
    add_lot("kenya")
    drag("Approved", "Old")
    settle()
    drag("Old/kenya", "Approved/kenya")
    settle()
    expect layout() == "Approved/kenya"
    expect moves_of("kenya").has("[inferred from the folders] left the lab from Approved/kenya")
  })
}

test "with a full disk, nothing is moved until it can be recorded" with scenarios {
  in_lab(_ => {
    add_disputed_lot("peru")
    drag("Cupped/peru", "Approved/peru")
    set_disk_fault(:full)
    settle()
    expect layout() == "Approved/peru" and ask("why", "peru").contains("The daemon is held up")
    set_disk_fault(:ok)
    settle()
    expect layout() == "Cupped/peru" and text_of("Cupped/peru/RETURNED.txt").contains("spread")
  })
}

// Leaves a lot in Approved that doesn't belong there, with another lot in its old place.
fn drag_illegally() {
  add_disputed_lot("peru")
  put("Cupped/peru/notes.txt", "first")
  drag("Cupped/peru", "Approved/peru")
  make("Cupped/peru")
  put("Cupped/peru/notes.txt", "second")
}

fn restart_if_dead(daemon: HostProcess) {
  wait(10s)  // One that was told to stop finishes its cycle first.
  if daemon.exit_code() is not none { _ = start_daemon() }
  wait(30s)
}

test "whatever fails, a return loses nothing, and has one note and one entry" with scenarios {
  set_time_limit(120s)
  in_lab(daemon => {
    drag_illegally()
    simulate(() => wait(5s))
    restart_if_dead(daemon)

    lot = if layout() == "Received/peru Cupped/peru" { "Cupped/peru" } else { "Cupped/peru (2)" }
    expect layout() == "Received/peru {lot}"
    expect text_of("{lot}/notes.txt") == "first" and text_of("Received/peru/notes.txt") == "second"
    expect on_disk(top => top.list_names(lot)).filter(name => name.starts_with("RETURNED"))
      == ["RETURNED.txt"]
    expect moves_of("L1").count(line => line.ends_with("returned to {lot}")) == 1
    expect moves_of("L1").count(line => line.contains("moved from")) == 1
  })
}

test "whatever fails, a lot that qualifies is advanced once" with scenarios {
  set_time_limit(120s)
  in_lab(daemon => {
    make("Received/kenya")
    put_sheets("Received/kenya")
    simulate(() => wait(8s))
    restart_if_dead(daemon)
    expect layout() == "Approved/kenya"
    expect moves_of("kenya").size == 4
      and moves_of("kenya")[1..].all(line => line.contains("advanced"))
  })
}

test "a drag at any point of a return loses nothing, and moves no other lot" with scenarios {
  set_time_limit(120s)
  in_lab(_ => {
    add_lot("kenya")
    add_disputed_lot("peru")
    drag("Cupped/peru", "Approved/peru")
    operation = each(1..=120)
    (_, dragged) = sim.pause_at_file_operation(
      operation,
      1m,
      () => wait(3s),
      _ => {
        // The good lot takes the bad one's name, which the daemon may be just about to use.
        from = if layout().contains("Cupped") { "Cupped/peru" } else { "Approved/peru" }
        drag(from, "Received/cusco")
        drag("Approved/kenya", "Approved/peru")
      },
    )

    if operation == 120 { expect dragged is none }  // So no operation was left out.
    if dragged is none { return }
    settle()
    expect layout() == "Cupped/cusco Approved/peru"
    expect text_of("Approved/peru/roast.sheet") == "sample: kenya"
    expect text_of("Cupped/cusco/roast.sheet") == "sample: peru"
    expect moves_of("L1").last() == "renamed from kenya to peru"
    expect not on_disk(top => top.exists("Approved/peru/RETURNED.txt"))
  })
}

// What graders can do to a lot in Cupped, and the words that its history then has for it.
table Deed       | words: Str {
  add_sheet      | "water.sheet added"
  correct_sheet  | "cupping-bo.sheet changed"
  rename_sheet   | "roast.sheet renamed to roast-1.sheet"
  remove_sheet   | "moisture.sheet removed"
  rename_lot     | "renamed from peru to cusco"
  drag_legally   | "accepted"
  drag_illegally | "moved from Cupped/peru to Approved/peru"
  take_away      | "left the lab"
}

fn Deed.perform(self) {
  match self {
    :add_sheet => put("Cupped/peru/water.sheet", "activity: 0.5")
    :correct_sheet => put("Cupped/peru/cupping-bo.sheet", "grader: Bo\nscore: 79")
    :rename_sheet => drag("Cupped/peru/roast.sheet", "Cupped/peru/roast-1.sheet")
    :remove_sheet => delete("Cupped/peru/moisture.sheet")
    :rename_lot => drag("Cupped/peru", "Cupped/cusco")
    :drag_legally => drag("Cupped/peru", "Rejected/peru")
    :drag_illegally => drag("Cupped/peru", "Approved/peru")
    :take_away => drag("Cupped/peru", "peru")
  }
}

test "each kind of change is marked as inferred exactly when the daemon was down for it"
    with scenarios {
  in_lab(daemon => {
    add_disputed_lot("peru")
    earlier = ask("history", "L1").lines().size
    (deed, is_down) = (each(Deed.all), each(false, true))
    if is_down { stop(daemon) }
    deed.perform()
    if is_down { _ = start_daemon() }
    settle()

    history = ask("history", "L1")
    [line] =
      history.lines()[earlier..].filter(each => each.contains(deed.words)) else panic("{history}")
    expect line.contains("[inferred after downtime]") == is_down
    expect history.contains("[inferred") == is_down
  })
}

test "a report that comes after downtime doesn't vouch for what happened during it" with scenarios {
  in_lab(daemon => {
    add_disputed_lot("peru")
    stop(daemon)
    Deed.correct_sheet.perform()
    _ = scenarios.start_command("watch lab")
    wait(1s)
    put("Cupped/peru/cupping-bo.sheet", text_of("Cupped/peru/cupping-bo.sheet"))
    settle()
    expect moves_of("peru").last() is some(line)
      and line.starts_with("[inferred after downtime] correction:")
  })
}

test "a lot that's sent back just after a start stays there" with scenarios {
  in_each_lab(daemon => {
    for name in ["a", "raw"] { add_roasted_lot(name) }
    add_round("Roasted/a", 1, "84", "84.5")
    stop(daemon)
    put("Cupped/a/moisture.sheet", "sample: a\npercent: 11")
    drag("Cupped/a", "Approved/a")
    drag("Roasted/raw", "Approved/raw")
    _ = scenarios.start_command("watch lab")
    wait(1s)
    for name in ["a", "raw"] { drag("Approved/{name}", "Cupped/{name}") }
    settle()

    expect layout() == "Roasted/raw Cupped/a"
    expect text_of("Roasted/raw/RETURNED.txt").contains("needs 2 cupping sheets")
    expect moves_of("a").last_items(4) == [
      "[inferred after downtime] moved from Cupped/a to Approved/a",
      "[inferred after downtime] accepted, as it could have gone Cupped -> Approved",
      "moved from Approved/a to Cupped/a",
      "accepted: Approved -> Cupped",
    ]
  })
}

type Drags = List<Stage> where it.size <= 4

test "after a start, a history has the move that was missed and then every drag" (
  found_in: Stage,
  drags: Drags,
) with scenarios {
  set_time_limit(120s)
  in_lab(daemon => {
    add_disputed_lot("peru")
    stop(daemon)
    var expected = List<Text>(), path = "{found_in.folder}/peru"
    if found_in != :cupped {
      drag("Cupped/peru", path)
      expected.push("[inferred after downtime] moved from Cupped/peru to {path}")
    }

    _ = scenarios.start_command("watch lab")
    for stage in drags {
      wait(300ms)
      to = "{stage.folder}/peru"
      if to == path { continue }
      drag(path, to)
      expected.push("moved from {path} to {to}")
      path = to
    }

    settle()
    expect moves_of("peru").filter(line => line.contains("moved from")) == expected
  })
}

test "an overflow at any point of a return doesn't get it taken for a drag" with scenarios {
  set_time_limit(120s)
  in_lab(_ => {
    add_disputed_lot("peru")
    drag("Cupped/peru", "Approved/peru")
    _ = sim.pause_at_file_operation(each(1..=120), 1m, () => wait(3s), _ => overflow())
    settle()
    expect layout() == "Cupped/peru"
    expect moves_of("peru").count(line => line.contains("moved from")) == 1
  })
}

test "once a lot has been checked after downtime, what happens to it is seen again" with scenarios {
  in_lab(daemon => {
    add_disputed_lot("peru")
    restart(daemon)
    each(Deed.all).perform()
    settle()
    expect not ask("history", "L1").contains("[inferred")
  })
}

test "a sheet that changed while its lot was out of the lab is inferred" with scenarios {
  in_lab(_ => {
    add_lot("kenya")
    drag("Approved/kenya", "kenya")
    settle()
    put("kenya/moisture.sheet", "sample: kenya\npercent: 14")
    drag("kenya", "Approved/kenya")
    settle()
    expect layout() == "Cupped/kenya"
    expect moves_of("kenya").has(
      "[inferred from the folders] correction: moisture.sheet changed: percent 11 -> percent 14"
    )
  })
}

// Where a grader may put a lot. A box is a plain folder that was packed outside the stages.
type Spot = outside | in_approved | in_kenya | deep_in_kenya | boxed_in_kenya

data Trip { to: Spot, is_down: Bool, is_hurried: Bool }
type Trips = List<Trip> where 1 <= it.size <= 4

// Returns the path of the one folder that's called peru.
fn find_peru() -> Text {
  [path] = on_disk(top => top.walk(_ => true).map(entry => entry.name))
      .filter(name => "/{name}".ends_with("/peru"))
    else panic("it's lost")
  path
}

test "wherever a lot is carried, it ends up where it belongs or outside the stages" (trips: Trips)
    with scenarios {
  set_time_limit(120s)
  in_lab(first_daemon => {
    var daemon = first_daemon
    add_lot("kenya")
    add_disputed_lot("peru")
    for at, trip in trips {
      if trip.is_down { stop(daemon) }
      folder: Text = match trip.to {
        :outside => "shelf-{at}"
        :boxed_in_kenya => "box-{at}"
        :in_approved => "Approved"
        :in_kenya => "Approved/kenya"
        :deep_in_kenya => "Approved/kenya/photos-{at}/old"
      }

      make(folder)
      if find_peru() != "{folder}/peru" { drag(find_peru(), "{folder}/peru") }
      if trip.to is :boxed_in_kenya { drag(folder, "Approved/kenya/{folder}") }
      if trip.is_down { daemon = scenarios.start_command("watch lab") }
      if trip.is_hurried { wait(200ms) } else { settle() }
    }

    settle()
    is_outside = trips.last()?.to == :outside
    expect layout() == if is_outside { "Approved/kenya" } else { "Cupped/peru Approved/kenya" }
    expect ask("why", "L2").contains("no longer in the lab") == is_outside
  })
}

test "a lot isn't said to have left because it was carried past a search" with scenarios {
  set_time_limit(120s)
  in_lab(_ => {
    add_disputed_lot("kenya")
    add_disputed_lot("peru")
    make("Received/java")
    settle()
    drag("Cupped/peru", "Cupped/kenya/peru")
    operation = each(1..=120)
    (_, dragged) = sim.pause_at_file_operation(
      operation,
      1m,
      () => wait(3s),
      // Received is searched first.
      _ => drag(find_peru(), "Received/java/peru"),
    )

    settle()
    if dragged is not none { expect layout() == "Received/java Cupped/kenya Cupped/peru" }
    expect not ask("history", "L2").contains("left the lab")
  })
}
