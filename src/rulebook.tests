// Saves of rules.txt that the watch missed some of. The system can't say whether another user has a
// file open, so to the daemon, one that stays open is just like one whose close was lost.
import server/scenarios { HostProcess, start_command, wait }
import ./fake_births { FakeBirths }
import ./folders { Births }
import ./scene {
  add_lot, ask, begin_save, in_lab, layout, on_disk, overflow, put, replace_in, settle, stop,
  text_of,
}

with Births = FakeBirths {}

const patience = 4s

// Long enough to read new rules, and then to move the lots that they affect.
const reaction = 500ms

// Runs a scene in a quick lab that has lot a in Approved.
fn in_quick_lab(scene: fn(HostProcess)) {
  in_lab(daemon => {
    replace_in("rules.txt", "settle 2s\npatience 1m", "settle 200ms\npatience {patience}")
    add_lot("a", second_score: "84.5")
    scene(daemon)
  })
}

fn stricter_rules() -> Text { text_of("rules.txt").replace("at least 80", "at least 88") }

test "new rules come into force even if the watch lost their close" with scenarios {
  in_quick_lab(_ => {
    stricter = stricter_rules()
    on_disk(top => {
      file = begin_save(top, "rules.txt", is_another_user: true)
      file.add(stricter)
      wait(1s)
      expect layout() == "Approved/a" and ask("board").contains("still open for writing")
      overflow()
      wait(patience - 1s + reaction)
      expect layout() == "Cupped/a" and not ask("board").contains("!")
      file.close()
    })
  })
}

// Adds a lot in Cupped that only its moisture keeps out of Approved.
fn add_wet_lot() {
  scene.make("wet")
  scene.put_sheets("wet", "wet")
  put("wet/moisture.sheet", "sample: wet\npercent: 14")
  scene.drag("wet", "Received/wet")
  settle()
}

const moisture_need = "  need every moisture.percent between 10 and 12\n"

// Returns the rules with their `approval` moved to the end, and cut off before its moisture need.
fn rules_up_to_moisture() -> Text {
  (start, some(rest)) = text_of("rules.txt").cut_text("\napproval\n") else panic("no approval")
  (needs, some(moves)) = rest.cut_text(moisture_need) else panic("no moisture need")
  "{start}{moves}\napproval\n{needs}"
}

test "half of a rules.txt that was begun during downtime doesn't approve a wet lot" with scenarios {
  in_quick_lab(daemon => {
    add_wet_lot()
    (half, history) = (rules_up_to_moisture(), ask("history", "wet"))
    stop(daemon)
    on_disk(top => {
      file = begin_save(top, "rules.txt", is_another_user: true)
      file.add(half)
      _ = start_command("watch lab")
      for _ in 0..10 {
        wait(100ms)
        expect layout() == "Cupped/wet Approved/a"
        expect ask("board").contains("the last good rules are in force")
      }

      file.add(moisture_need)
    })

    wait(reaction)
    expect not ask("board").contains("!")
    settle()
    expect layout() == "Cupped/wet Approved/a" and ask("history", "wet") == history
  })
}
