// Saves of rules.txt that the watch missed some of. The system can't say whether another user has a
// file open, so to the daemon, one that stays open is just like one whose close was lost.
import server/scenarios { HostProcess, wait }
import ./fake_births { FakeBirths }
import ./folders { Births }
import ./scene { add_lot, ask, begin_save, in_lab, layout, on_disk, overflow, replace_in, text_of }

with Births = FakeBirths {}

const patience = 4s

// Long enough to read new rules, and then to move the lots that they affect.
const reaction = 500ms

// Runs a scene in a quick lab that has lot a in Approved.
fn in_quick_lab(scene: fn(HostProcess)) {
  in_lab(daemon => {
    replace_in("rules.txt", "settle 2s\npatience 1m", "settle 200ms\npatience {patience}")
    add_lot("a", second_score: "84.5")
    scene(daemon)
  })
}

fn stricter_rules() -> Text { text_of("rules.txt").replace("at least 80", "at least 88") }

test "new rules come into force even if the watch lost their close" with scenarios {
  in_quick_lab(_ => {
    stricter = stricter_rules()
    on_disk(top => {
      file = begin_save(top, "rules.txt", is_another_user: true)
      file.add(stricter)
      wait(1s)
      expect layout() == "Approved/a" and ask("board").contains("still open for writing")
      overflow()
      wait(patience - 1s + reaction)
      expect layout() == "Cupped/a" and not ask("board").contains("!")
      file.close()
    })
  })
}
