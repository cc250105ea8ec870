// Helpers for tests that run the real main on a simulated machine, and play the graders. Those
// named `add_…`, and `paste` and `restart`, wait for the daemon to act on what they did.
import file_details
import io
import unix { FakeWatch }
import server/scenarios { HostProcess, main_host, read_file, run_command, start_command, wait }
import ./main as program

// Long enough for a lot to go through every stage by itself.
pub fn settle() { wait(15s) }

pub fn start_daemon() -> HostProcess {
  daemon = start_command("watch lab")
  wait(3s)
  daemon
}

// Runs a scene in a new lab whose daemon is watching.
pub fn in_lab(scene: fn(HostProcess)) {
  scenarios.run(program.main, autostart: false, () => {
    expect run_command("init lab").exit_code == 0
    scene(start_daemon())
  })
}

pub fn stop(daemon: HostProcess) {
  daemon.signal(:term)
  expect daemon.wait_for_exit(10s) == 0
}

pub fn on_disk<R: Owned>(act: fn(io.Folder) -> R fails io.Error) -> R {
  main_host().run_function(() => act(io.Folder.open_to_edit("lab")) catch e { panic("{e}") })
}

pub fn make(path: Str) { on_disk(top => top.make_folders(path)) }
pub fn put(path: Str, text: Str) { on_disk(top => top.save(path, text)) }
pub fn drag(from: Str, to: Str) { on_disk(top => top.rename_new(from, to)) }
pub fn delete(path: Str) { on_disk(top => top.remove_tree(path)) }

pub fn copy_lot(from: Str, to: Str, with_hidden_files: Bool = true) {
  on_disk(top => {
    top.make_folders(to)
    for name in top.list_names(from) {
      if with_hidden_files or not name.starts_with(".") {
        top.copy_file("{from}/{name}", "{to}/{name}")
      }
    }
  })
}

pub fn text_of(path: Str) -> Text { read_file("lab/{path}") else panic("there's no {path}") }

pub fn replace_in(path: Str, from: Str, to: Str) {
  expect text_of(path).contains(from)
  put(path, text_of(path).replace(from, to))
}

pub fn append_line(path: Str, line: Str) { put(path, "{text_of(path)}\n{line}") }

pub fn paste(names: [Text], from: Str, to: Str) {
  for name in names { put("{to}/{name}", text_of("{from}/{name}")) }
  settle()
}

const daemon_user = 1000

fn run_as(user: Int) { main_host().edit_disk(disk => disk.user = user) }

// Opens a file and empties it, as a grader's editor does.
pub fn begin_save(top: io.Folder, path: Str, is_another_user: Bool) -> io.File {
  file = top.open_to_write(path)
  run_as(0)  // Only root can give a file away, but root can also see who has it open.
  file_details.set_metadata(file, user: if is_another_user { 1001 } else { daemon_user })
  run_as(daemon_user)
  expect top.is_open_for_writing(path) == if is_another_user { none } else { true }
  if file.size() > 0 { file.resize(0) }
  file
}

// Tells the daemon that its watch's queue has overflowed.
pub fn overflow() {
  main_host().run_function(() => FakeWatch.new().emit(-1, :events_lost, false, 0, []))
}

// Saves a grader's cupping sheet for the lot at this path. One of round 1 names no round.
pub fn cup(lot: Str, grader: Str, score: Str, round: Int = 1) {
  (suffix, line): (Text, Text) = if round == 1 {
    ("", "")
  } else {
    ("-{round}", "round: {round}\n")
  }

  put(
    "{lot}/cupping-{grader.lower_ascii()}{suffix}.sheet",
    "{sample_line(lot)}\n{line}grader: {grader}\nscore: {score}",
  )
}

// Sheets name their lot unless a test says otherwise, so that no two lots look like copies.
fn sample_line(lot: Str) -> Text { "sample: {lot.cut('/').1 else lot}" }

// Saves the sheets that `approval` reads: a moisture sheet that by default passes, Ann's 84 and
// Bo's 84.5.
pub fn grade(lot: Str, moisture: Str? = none) {
  put("{lot}/moisture.sheet", moisture else "{sample_line(lot)}\npercent: 11")
  cup(lot, "Ann", "84")
  cup(lot, "Bo", "84.5")
}

// A roast sheet that doesn't name its lot.
pub const plain_roast = "level: light"

// Saves all that a lot needs to go from Received to Approved.
pub fn put_sheets(lot: Str, roast: Str? = none) {
  put("{lot}/roast.sheet", roast else sample_line(lot))
  grade(lot)
}

// The sheets that `put_sheets` saves.
pub const sheet_names: List<Text> = [
  "roast.sheet", "moisture.sheet", "cupping-ann.sheet", "cupping-bo.sheet",
]

// Leaves a new lot in Approved, where it has gone by itself.
pub fn add_lot(name: Str, roast: Str? = none) {
  make("Received/{name}")
  put_sheets("Received/{name}", roast)
  settle()
}

// Leaves a new lot in Cupped, since its graders disagree, with 84 from Ann and 81 from Bo.
pub fn add_disputed_lot(name: Str) {
  make("Received/{name}")
  put_sheets("Received/{name}")
  cup("Received/{name}", "Bo", "81")
  settle()
}

// Leaves a new lot in Roasted, with only a plain roast sheet.
pub fn add_roasted_lot(name: Str) {
  make("Received/{name}")
  put("Received/{name}/roast.sheet", plain_roast)
  settle()
}

pub fn add_copy(from: Str, to: Str, with_hidden_files: Bool = true) {
  copy_lot(from, to, with_hidden_files)
  settle()
}

// Has Ann and Bo both cup a lot.
pub fn add_round(lot: Str, round: Int, ann: Str, bo: Str) {
  cup(lot, "Ann", ann, round)
  cup(lot, "Bo", bo, round)
  settle()
}

// Lists what's in the stages, as in "Received/a Approved/b".
pub fn layout() -> Text {
  stages = ["Received", "Roasted", "Cupped", "Approved", "Rejected"]
  on_disk(top => {
    var paths = List<Text>()
    for stage in stages {
      for name in top.list_names(stage) { paths.push("{stage}/{name}") }
    }

    paths.join(" ")
  })
}

// Returns where a lot is, whatever it has been renamed to.
pub fn path_of(name: Str) -> Text {
  layout().words().first_where(path => path.contains(name)) else panic("{name} is lost")
}

pub fn ask(command: Str, lot: Str = "") -> Text {
  answered = run_command("{command} lab {lot}")
  expect answered.stderr == "" and answered.exit_code == 0
  answered.stdout
}

// Returns the rest of the report's row that begins with a label, with single spaces.
pub fn reported(label: Str) -> Text {
  rows = ask("report").lines().filter_map(line => Text(try line.strip_prefix("{label} ")))
  rows.join(" ").words().list().join(" ")
}

// Returns a lot's history without its times, its heading or its sheets.
pub fn moves_of(lot: Str) -> List<Text> {
  ask("history", lot)
    .lines()[1..]
    .map(line => Text(line[21..]))
    .filter(line => not line.contains(".sheet added"))
}

pub fn add_rule(lines: Str) {
  put("rules.txt", "{text_of("rules.txt")}{lines}\n")
  settle()
}

pub const repeat_rule = """
  repeat cupping up to 3 rounds
    need 2 different cupping.grader
    need spread cupping.score above 1.5

  """

// Runs a scene with and without `share roast sheets`, and with and without the `repeat` rule.
pub fn in_each_lab(scene: fn(HostProcess)) {
  in_lab(daemon => {
    if each(false, true) { replace_in("rules.txt", repeat_rule, "") }
    add_rule(each("share roast sheets", ""))
    scene(daemon)
  })
}

pub fn restart(daemon: HostProcess) {
  stop(daemon)
  _ = start_daemon()
  settle()
}
