// A simulated busy lab: real folders and the real daemon, with simulated graders and outages.
// Afterward it checks the folders itself, without the daemon's code for sheets or rules.
import cli
import error
import io
import tasks
import ./daemon
import ./folders
import ./graders { FileKey, Shift }
import ./rules_language
import ./socket
import ./stages { Stage }
import ./watcher { rules_file }

pub type GraderCount = Int where 2 <= it <= 100

pub data Options {
  graders: GraderCount = 4,  // how many graders work at once
  lots: Size = 10,           // how many lots each of them receives
  seed: Size = 1,            // for the graders' choices
}

pub Options is cli.Cli

const uptime = 1500ms
const downtime = 500ms

// Returns the daemon's report, and fails if a rule was broken.
pub fn run(path: Path, options: Options) -> Text {
  top = io.Folder.open_or_create(path)
  error.check(top.list_names().is_empty(), "a simulation needs a new or empty folder")
  folders.make_stages(top)
  top.save_new(rules_file, rules_language.sample.utf8_lossy().replace("settle 2s", "settle 100ms"))

  shifts = beside_daemon(path, has_outages: true, () => {
    tasks.map_index(
      options.graders,
      number => graders.work_shift(top, number, options.lots, options.seed),
    )
  })

  report = beside_daemon(path, has_outages: false, () => final_report(path))
  check_folders(top, shifts)
  "{report}\nNothing was lost, every approved lot satisfies the rules, and no copy inherited an approval.\n"
}

fn beside_daemon<T: Owned, E>(path: Path, has_outages: Bool, work: fn() -> T fails E) -> T {
  tasks.cancel_when(work, () => {
    while not tasks.is_canceled() {
      tasks.cancel_when(
        () => daemon.run(path) catch e {
          if not tasks.is_canceled() { Log.line("the daemon failed: {e}") }
        },
        () => {
          _ = tasks.sleep(if has_outages { uptime } else { forever })
        },
      )

      if tasks.sleep(downtime) is :woke { Log.line("the daemon was down for {downtime}") }
    }
  })
}

fn final_report(path: Path) -> Text {
  loop {
    _ = tasks.sleep(1s)
    board = socket.ask(path, "board")
    error.check(not board.contains("held up"), "the daemon couldn't finish its work")
    if not board.contains("still to be checked") { return socket.ask(path, "report") }
  }
}

fn check_folders(top: io.Folder, shifts: [Shift]) {
  copied = Map.of_pairs(shifts.flat_map(shift => shift.copied))
  var found = Set<FileKey>()
  for stage in Stage.all {
    for lot in top.list(stage.folder) {
      path = "{stage.folder}/{lot.name}"
      var graded = List<Text>(), has_own_sheet = false
      for name in top.list_names(path) {
        key = (lot.stat.inode, name)
        found.add(key)
        if not name.starts_with("cupping") and not name.starts_with("moisture") { continue }
        text = top.read_text("{path}/{name}")
        graded.push(text)
        if copied.get(key) != text { has_own_sheet = true }
      }

      if stage != :approved { continue }
      if not deserves_approval(graded) { fail error.other("{path} doesn't satisfy the rules") }
      if not has_own_sheet { fail error.other("{path} inherited its approval") }
    }
  }

  for (inode, name) in shifts.flat_map(shift => shift.written) {
    if not found.has((inode, name)) {
      fail error.other("{name} was lost, from the folder with inode {inode}")
    }
  }
}

// The sample rules, written out again. Each grader writes at most one cupping sheet for a round.
fn deserves_approval(texts: [Text]) -> Bool {
  last = texts.map(text => round_of(text)).max() else 1
  for round in 1..last {
    earlier = scores_in(round, texts)
    if earlier.size < 2 or are_close(earlier) { return false }
  }

  (scores, readings) = (scores_in(last, texts), numbers_after("percent: ", texts))
  last <= 3
    and scores.size >= 2
    and are_close(scores)
    and scores.sum() >= 80.0 * F64(scores.size)
    and readings.size == 1
    and 10.0 <= readings[0] <= 12.0
}

fn are_close(scores: [F64]) -> Bool { scores.all(a => scores.all(b => a - b <= 1.5)) }

fn round_of(text: Str) -> Int {
  rest = text.cut_text("round: ").1 else return 1
  rest.cut('\n').0.to_int() else panic("the graders write a round in digits")
}

fn scores_in(round: Int, texts: [Text]) -> List<F64> {
  numbers_after("score: ", texts.filter(text => round_of(text) == round))
}

fn numbers_after(label: Str, texts: [Text]) -> List<F64> {
  texts.filter_map(text => text.cut_text(label).1?.trim().to_float())
}
