// Sheets that are half saved. The system says whether the daemon's own user has a file open, but
// not whether another does, so these tests try both.
import io
import sim
import server/scenarios { wait }
import ./fake_births { FakeBirths }
import ./folders { Births }
import ./scene {
  add_disputed_lot, add_lot, ask, begin_save, drag, in_lab, layout, on_disk, put, settle,
  start_daemon, stop, text_of,
}

with Births = FakeBirths {}

test "a save that stalls is waited for, whoever is saving" with scenarios {
  in_lab(_ => {
    add_lot("kenya")
    on_disk(top => {
      file = begin_save(top, "Approved/kenya/moisture.sheet", each(false, true))
      file.add("percent: 1")
      wait(30s)
      file.add("1\n")
    })

    settle()
    expect layout() == "Approved/kenya" and not ask("history", "kenya").contains("withdrawn")
  })
}

test "a save isn't given up on because another one began before it" with scenarios {
  in_lab(_ => {
    add_lot("kenya")
    on_disk(top => {
      first = begin_save(top, "Approved/kenya/moisture.sheet", is_another_user: false)
      wait(45s)
      second = begin_save(top, "Approved/kenya/cupping-bo.sheet", is_another_user: false)
      wait(5s)
      first.add("percent: 11\n")
      first.close()
      wait(25s)
      second.add("grader: Bo\nscore: 84.5\n")
    })

    settle()
    expect layout() == "Approved/kenya" and not ask("history", "kenya").contains("withdrawn")
  })
}

// A time in steps of 5 s, which is within the daemon's patience.
type Steps = Int where 0 <= it <= 11
type SheetIndex = Int where 0 <= it < 3

// A sheet is saved again as it was, some time after the save before it began.
data Save { sheet: SheetIndex, after: Steps, takes: Steps, is_another_user: Bool }

test "saves that each end in time never cost an approval, however they overlap" (saves: [Save; 4])
    with scenarios {
  set_time_limit(120s)
  in_lab(_ => {
    add_lot("kenya")
    paths = ["moisture", "cupping-ann", "cupping-bo"].map(name => "Approved/kenya/{name}.sheet")
    texts = paths.map(path => text_of(path))
    on_disk(top => {
      var open = List<(Save, Int, io.File)>(), next = 0, last_start = 0
      for step in 0..60 {
        // A sheet has one editor at a time, and a rest between two saves.
        while saves.get(next) is some(save)
            and step >= last_start + save.after
            and not open.any(((other, _, _)) => other.sheet == save.sheet) {
          file = begin_save(top, paths[save.sheet], save.is_another_user)
          open.push((copy save, step + save.takes, file))
          (next, last_start) = (next + 1, step)
        }

        while open.find_where(((_, end, _)) => end <= step) is some(at) {
          (save, _, file) = open.remove(at)
          file.add(texts[save.sheet])
        }

        wait(5s)
      }
    })

    expect layout() == "Approved/kenya" and not ask("history", "kenya").contains("withdrawn")
  })
}

test "saves that never stop can't keep a failing lot in Approved" with scenarios {
  in_lab(_ => {
    add_disputed_lot("peru")
    drag("Cupped/peru", "Approved/peru")
    (is_new_each_time, seconds) = each((false, 70), (true, 310))
    on_disk(top => {
      lot = top.subfolder("Approved/peru")
      for count in 0..seconds {
        lot.save("log-{if is_new_each_time { count } else { 0 }}.sheet", "count: {count}")
        wait(1s)
      }
    })

    expect layout() == "Cupped/peru"
  })
}

test "a sheet that outlasts the daemon's patience doesn't count until it's closed" with scenarios {
  in_lab(_ => {
    add_lot("kenya")
    on_disk(top => {
      // What has been written so far would pass, and the whole of it won't.
      file = begin_save(top, "Approved/kenya/moisture.sheet", each(false, true))
      file.add("percent: 11")
      wait(12m)
      expect layout() == "Cupped/kenya"
      expect ask("why", "kenya").contains("moisture.sheet is still being saved")
      file.add("9\n")
    })

    settle()
    expect ask("why", "kenya").contains("but it has 119 in moisture.sheet")
  })
}

test "a save is waited for through a drag or a rename" with scenarios {
  in_lab(_ => {
    add_lot("kenya")
    on_disk(top => {
      file = begin_save(top, "Approved/kenya/moisture.sheet", each(false, true))
      file.add("percent: 1")
      if each(true, false) {
        drag("Approved/kenya", "Approved/nyeri")
      } else {
        drag("Approved/kenya/moisture.sheet", "Approved/kenya/moisture-2.sheet")
      }

      wait(30s)
      file.add("1\n")
    })

    settle()
    expect layout().starts_with("Approved/") and not ask("history", "L1").contains("withdrawn")
  })
}

test "a new sheet is waited for before its first word is written" with scenarios {
  in_lab(_ => {
    add_lot("kenya")
    on_disk(top => {
      file = begin_save(top, "Approved/kenya/moisture-2.sheet", each(false, true))
      wait(30s)
      file.add("percent: 11.5\n")
    })

    settle()
    expect layout() == "Approved/kenya" and not ask("history", "kenya").contains("withdrawn")
  })
}

test "a save that began while nobody was watching is waited for" with scenarios {
  in_lab(daemon => {
    add_lot("kenya")
    stop(daemon)
    on_disk(top => {
      file = begin_save(top, "Approved/kenya/moisture.sheet", each(false, true))
      file.add("percent: 1")
      _ = start_daemon()
      wait(30s)
      file.add("1\n")
    })

    settle()
    expect layout() == "Approved/kenya" and not ask("history", "kenya").contains("withdrawn")
  })
}

test "another user's finished save is judged, and promptly unless it may be open" with scenarios {
  in_lab(daemon => {
    add_lot("kenya")
    (downtime, delay) = each((0s, 15s), (2m, 15s), (1s, 75s))
    if downtime > 0s { stop(daemon) }
    on_disk(top => begin_save(top, "Approved/kenya/moisture.sheet", true).add("percent: 14"))
    wait(downtime)
    if downtime > 0s { _ = start_daemon() }
    wait(delay)
    expect layout() == "Cupped/kenya" and ask("why", "kenya").contains("it has 14 in")
  })
}

test "a save that begins at any point of a look isn't judged half done" with scenarios {
  set_time_limit(120s)
  in_lab(_ => {
    add_lot("kenya")
    put("Approved/kenya/notes.txt", "This makes the daemon look.")
    (operation, is_another_user) = (each(1..=80), each(false, true))
    (_, begun) = sim.pause_at_file_operation(
      operation,
      1m,
      () => wait(3s),
      _ => on_disk(top => {
        file = begin_save(top, "Approved/kenya/moisture.sheet", is_another_user)
        file.add("percent: 1")
        file
      }),
    )

    if operation == 80 { expect begun is none }  // So no operation was left out.
    file = take begun else return
    wait(30s)
    on_disk(_ => { file.add("1\n") })

    expect layout() == "Approved/kenya" and not ask("history", "kenya").contains("withdrawn")
  })
}
