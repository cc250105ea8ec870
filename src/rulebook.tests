// A rules.txt that's half saved, or whose save the watch missed some of. The system can't say
// whether another user has a file open, so to the daemon, one that stays open is just like one
// whose close was lost.
import file_details
import io
import json
import sim
import system { FileTime, OpenFile }
import unix { FileInfo }
import server/scenarios { HostProcess, move_clock, run_command, start_command, wait }
import ./fake_births { FakeBirths }
import ./folders { Births }
import ./main as program
import ./scene {
  add_disputed_lot, add_lot, ask, begin_save, delete, drag, in_lab, layout, make, on_disk, overflow,
  put, put_sheets, replace_in, settle, start_daemon, stop, text_of,
}

with Births = FakeBirths {}

// The start of a rules.txt, which makes sense by itself and would approve any lot.
const half_of_rules = "move Cupped -> Approved automatically\napproval\nneed 1 roast sheet\n"

test "half of rules.txt is never in force, whoever is saving it" with scenarios {
  in_lab(_ => {
    add_disputed_lot("peru")
    rules_text = text_of("rules.txt")
    on_disk(top => {
      file = begin_save(top, "rules.txt", each(false, true))
      file.add(half_of_rules)
      wait(6m)
      expect layout() == "Cupped/peru" and ask("board").contains("still open for writing")
      file.add(rules_text.replace("at most 1.5", "at most 3"))
    })

    settle()
    expect layout() == "Approved/peru"
  })
}

test "rules.txt isn't taken half done if a save begins just as it's read" with scenarios {
  in_lab(_ => {
    add_disputed_lot("peru")
    put("rules.txt", text_of("rules.txt"))
    (_, begun) = sim.pause_at_file_operation(
      1,
      1m,
      () => wait(3s),
      _ => on_disk(top => {
        file = begin_save(top, "rules.txt", is_another_user: true)
        file.add(half_of_rules)
        file
      }),
    )

    wait(30s)
    expect begun is not none and layout() == "Cupped/peru"
  })
}

test "whenever a save of rules.txt begins, the last good rules stay until it ends" with scenarios {
  set_time_limit(120s)
  in_lab(daemon => {
    add_disputed_lot("peru")
    rules_text = text_of("rules.txt")

    (is_restart, is_another_user) = (each(false, true), each(false, true))
    if is_restart { stop(daemon) } else { put("rules.txt", rules_text) }
    operation = each(1..=160)
    (_, begun) = sim.pause_at_file_operation(
      operation,
      1m,
      () => if is_restart { _ = start_daemon() } else { wait(3s) },
      _ => on_disk(top => {
        file = begin_save(top, "rules.txt", is_another_user)
        file.add(half_of_rules)
        file
      }),
    )

    if operation == 160 { expect begun is none }  // So no operation was left out.
    var saving = take begun
    if saving is none { return }
    wait(30s)
    expect layout() == "Cupped/peru" and not ask("history", "peru").contains("Approved")
    on_disk(_ => {
      file = saving.take() else panic("the save has begun")
      file.add(rules_text.replace("at most 1.5", "at most 3"))
    })

    settle()
    expect layout() == "Approved/peru"
  })
}

const patience = 4s

// Long enough to read new rules, move the lots that they affect, and check those again.
const reaction = 500ms

// Runs a scene in a quick lab that has lot a in Approved.
fn in_quick_lab(scene: fn(HostProcess)) {
  in_lab(daemon => {
    replace_in("rules.txt", "settle 2s\npatience 1m", "settle 100ms\npatience {patience}")
    add_lot("a")
    scene(daemon)
  })
}

fn stricter_rules() -> Text { text_of("rules.txt").replace("at least 80", "at least 88") }

test "new rules come into force even if the watch lost their close" with scenarios {
  in_quick_lab(_ => {
    stricter = stricter_rules()
    on_disk(top => {
      file = begin_save(top, "rules.txt", is_another_user: true)
      file.add(stricter)
      wait(1s)
      expect layout() == "Approved/a" and ask("board").contains("still open for writing")
      overflow()
      wait(patience - 1s + reaction)
      expect layout() == "Cupped/a" and not ask("board").contains("!")
      file.close()
    })
  })
}

fn save_rules(text: Str, is_another_user: Bool = true) {
  on_disk(top => {
    file = begin_save(top, "rules.txt", is_another_user)
    file.add(text)
    file.close()
  })
}

fn redate_rules(by: Duration) {
  on_disk(
    top => file_details.set_metadata(top.open("rules.txt"), modified: FileTime.of(Clock.now() + by))
  )
}

// Checks that the stricter rules come into force just this long from now.
fn expect_stricter_rules_after(time: Duration) {
  if time > 0s {
    wait(time - 100ms)
    expect layout() == "Approved/a" and ask("board").contains("the last good rules are in force")
  }

  wait(reaction)
  expect layout() == "Cupped/a" and not ask("board").contains("!")
}

test "rules that were saved during downtime wait for what's left of the old patience"
    with scenarios {
  in_quick_lab(daemon => {
    stop(daemon)
    (is_another_user, downtime, time_left) =
      each((true, 0s, 4s), (true, 3s, 1s), (true, 1h, 0s), (false, 0s, 0s))
    new_patience = each("1s", "4s", "1h")
    save_rules(stricter_rules().replace("patience 4s", "patience {new_patience}"), is_another_user)
    wait(downtime)
    _ = start_command("watch lab")
    expect_stricter_rules_after(time_left)
  })
}

test "a date in the future doesn't prolong the wait for rules.txt" with scenarios {
  in_quick_lab(daemon => {
    stop(daemon)
    save_rules(stricter_rules())
    match each(0..3) {
      0 => move_clock(-1h)
      1 => redate_rules(24h)
      else => redate_rules(24h * 365 * 200)
    }

    _ = start_command("watch lab")
    expect_stricter_rules_after(patience)
  })
}

test "further gaps don't prolong the wait for rules.txt, whatever its date" with scenarios {
  in_quick_lab(daemon => {
    save_rules(stricter_rules())
    redate_rules(each(0s, 24h))
    overflow()
    wait(1s)
    stop(daemon)
    _ = start_command("watch lab")
    wait(1s)
    overflow()
    expect_stricter_rules_after(patience - 2s)
  })
}

test "a rules.txt that says the same, or whose close was seen, isn't waited for" with scenarios {
  in_quick_lab(daemon => {
    stop(daemon)
    save_rules(text_of("rules.txt"))
    _ = start_command("watch lab")
    wait(100ms)
    expect not ask("board").contains("rules.txt")
    save_rules(stricter_rules())
    expect_stricter_rules_after(0s)
  })
}

test "a lab's first rules aren't waited for" with scenarios {
  in_quick_lab(daemon => {
    stop(daemon)
    drag(".lots", "old")
    save_rules(stricter_rules())
    _ = start_command("watch lab")
    wait(reaction)
    expect not layout().contains("Approved") and not ask("board").contains("rules.txt")
  })
}

test "a lab with no earlier rules doesn't start on broken ones" with scenarios {
  in_lab(daemon => {
    stop(daemon)
    drag(".lots", "old")
    put("rules.txt", "")
    expect run_command("watch lab") == scenarios.CommandResult {
      exit_code: 1,
      stderr: "lots: rules.txt: there has to be an `approval` with a `need`\n",
    }
  })
}

test "a change to a stage's folder doesn't make the daemon forget a save" with scenarios {
  in_quick_lab(_ => {
    stricter = stricter_rules()
    on_disk(top => {
      file = begin_save(top, "rules.txt", is_another_user: true)
      file.add(stricter)
      delete("Rejected")
      wait(patience * 2)
      expect layout() == "Approved/a"
      file.close()
      delete("Rejected")
    })

    expect_stricter_rules_after(0s)
  })
}

// Adds a lot in Cupped that only its moisture keeps out of Approved.
fn add_wet_lot() {
  make("wet")
  put_sheets("wet")
  put("wet/moisture.sheet", "sample: wet\npercent: 14")
  drag("wet", "Received/wet")
  settle()
}

const moisture_need = "  need every moisture.percent between 10 and 12\n"

// Returns the rules with their `approval` moved to the end, and cut off before its moisture need.
fn rules_up_to_moisture() -> Text {
  (start, some(rest)) = text_of("rules.txt").cut_text("\napproval\n") else panic("no approval")
  (needs, some(moves)) = rest.cut_text(moisture_need) else panic("no moisture need")
  "{start}{moves}\napproval\n{needs}"
}

test "half of a rules.txt that was begun during downtime doesn't approve a wet lot" with scenarios {
  in_quick_lab(daemon => {
    add_wet_lot()
    (half, history) = (rules_up_to_moisture(), ask("history", "wet"))
    stop(daemon)
    on_disk(top => {
      file = begin_save(top, "rules.txt", is_another_user: true)
      file.add(half)
      _ = start_command("watch lab")
      for _ in 0..10 {
        wait(100ms)
        expect layout() == "Cupped/wet Approved/a"
        expect ask("board").contains("the last good rules are in force")
      }

      file.add(moisture_need)
      file.close()
    })

    wait(reaction)
    expect not ask("board").contains("!")
    settle()
    expect layout() == "Cupped/wet Approved/a" and ask("history", "wet") == history
  })
}

// What may happen after each write of a save, and how long the save then stalls, which is never as
// long as `patience`.
type Mishap = nothing | overflow | stop | start | restart | postdate
type Tenths = Int where 0 <= it <= 38
data Stall { before: Tenths, mishap: Mishap, lasts: Tenths }
type Stalls = List<Stall> where 1 <= it.size <= 5

test "whatever the watch misses of a save, its rules come into force whole or not at all" (
  begins_in_downtime: Bool,
  is_another_user: Bool,
  stalls: Stalls,
  is_close_missed: Bool,
) with scenarios {
  set_time_limit(120s)
  in_quick_lab(first_daemon => {
    add_wet_lot()
    (half, history) = (rules_up_to_moisture(), ask("history", "wet"))
    var daemon: HostProcess? = first_daemon
    if begins_in_downtime and daemon.take() is some(running) { stop(running) }
    on_disk(top => {
      file = begin_save(top, "rules.txt", is_another_user)
      file.add(half)
      for Stall { before, mishap, lasts } in stalls {
        file.add("\n")
        wait(100ms * min(before, lasts))
        if mishap is :overflow { overflow() }
        if mishap is :postdate {
          file_details.set_metadata(file, modified: FileTime.of(Clock.now() + 24h))
        }

        if mishap is :stop | :restart and daemon.take() is some(running) {
          running.signal(:kill)  // It may still be starting, and too early to stop cleanly.
          expect running.wait_for_exit(10s) == 137
        }

        if mishap is :start | :restart and daemon is none { daemon = start_command("watch lab") }
        wait(100ms * (lasts - min(before, lasts)))
      }

      // The whole of it is stricter, so it shows when it's in force.
      file.add("{moisture_need}  need 3 cupping sheets\n")
      file.close()
    })

    if is_close_missed { overflow() }
    if daemon is none { _ = start_command("watch lab") }
    wait(patience + reaction)
    expect layout() == "Cupped/a Cupped/wet" and ask("history", "wet") == history
    expect not ask("board").contains("!")
  })
}

// Saves rules.txt between two of the daemon's checks that it's closed, so that neither notices. The
// simulated machine can't pause the daemon at both ends of a read.
shared type HastyEditor { after_check: Int, ending: Text, checks: Int = 0, file: io.File? = none }

HastyEditor is FileInfo {
  forward stat,
    stat_of,
    id_of,
    open_parent,
    read_folder,
    read_names,
    read_link_in,
    disk_space,
    get_attribute,
    read_attributes,
    check_access,
    real_path_of,
    take_cause,
    forget_causes,
    are_new_files_private

  fn has_writer_in(edit self, folder: OpenFile, name: [u8]) -> FileInfo.has_writer_in {
    if name != "rules.txt".bytes { return FileInfo.has_writer_in(folder, name) }
    if @file.take() is some(file) {
      {
        file.add(@ending)
        file.close()
      } catch e {
        panic("{e}")
      }
    }

    answer = FileInfo.has_writer_in(folder, name)
    @checks += 1
    if @checks == @after_check {
      {
        file = io.Folder.open_to_edit("lab").open_to_write("rules.txt", create: false)
        file.resize(0)
        file.add(half_of_rules)
        @file = file
      } catch e {
        panic("{e}")
      }
    }

    answer
  }
}

// Runs a scene in a lab that has a wet lot, and a stopped daemon. The program "hasty" is the daemon
// with a HastyEditor beside it.
fn with_hasty_editor(after_check: Int, ending: Str, scene: fn()) {
  scenarios.run(
    program.main,
    autostart: false,
    other_programs: _ => with FileInfo = HastyEditor { after_check, ending } { program.main() },
    scene: () => {
      expect run_command("init lab").exit_code == 0
      daemon = start_daemon()
      add_wet_lot()
      stop(daemon)
      scene()
    },
  )
}

test "a save that fits inside the read at a start isn't taken half done" with scenarios {
  // The whole of it has a mistake, so the last good rules have to stay.
  with_hasty_editor(after_check: 1, ending: "need luck", () => {
    _ = start_command("watch lab", program: "hasty")
    settle()
    expect layout() == "Cupped/wet" and ask("board").contains("luck")
  })
}

test "whichever read a save fits inside, only the whole of it is ever in force" with scenarios {
  with_hasty_editor(after_check: each(1..=4), ending: moisture_need, () => {
    has_earlier_rules = each(true, false)
    if not has_earlier_rules { drag(".lots", "old") }
    _ = start_command("watch lab", program: "hasty")
    settle()
    journal = text_of(".lots/journal")
    expect journal.contains(json.encode(half_of_rules + moisture_need))
    expect not journal.contains(json.encode(Text(half_of_rules)))
    expect not ask("history", "wet").contains("Approved")
  })
}
