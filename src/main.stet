// lots: a coffee grading workflow made of ordinary folders.
import cli
import io
import sockets
import ./busy_lab
import ./daemon
import ./folders
import ./rulebook
import ./rules_language
import ./socket
import ./watcher { rules_file }

// Tracks coffee lots as graders drag their folders from stage to stage.
type Command =
  | init(lab: cli.File)  // make the stage folders and a sample rules.txt
  | check(lab: cli.File)  // look for mistakes in rules.txt
  | watch(lab: cli.File)  // enforce the rules until stopped
  | history(lab: cli.File, lot: Text)  // ask what has happened to a lot, by its name or number
  | why(lab: cli.File, lot: Text)  // ask what's holding a lot up
  | board(lab: cli.File)  // ask what every undecided lot is waiting for
  | report(lab: cli.File)  // ask for totals, and how the graders compare
  | simulate(lab: cli.File, busy_lab.Options)  // run a busy lab in a new folder, and check it

Command is cli.Cli

// How long the daemon has to finish its cycle after a signal.
const grace = 30s

fn init(path: Path) {
  top = io.Folder.open_or_create(path)
  folders.make_stages(top)
  top.save_new(rules_file, rules_language.sample) catch io.Error { reason: :exists, .. } {}
}

fn check_rules(path: Path) {
  (_, parsed) = rulebook.read(io.Folder.open_to_read(path))
  moves = parsed.moves.size.with_noun("move", "moves")
  needs = parsed.approval.size.with_noun("need", "needs")
  Console.print("rules.txt is fine: {moves}, and {needs} for approval.")
}

fn print(text: Str) { io.with_stdout(add => add(text)) }
fn ask(path: Path, question: Str) { print(socket.ask(path, question)) }

fn run(command: Command) {
  match command {
    :init(lab) => init(lab.path())
    :check(lab) => check_rules(lab.path())
    :watch(lab) =>
      _ = sockets.until_signal([:int, :term, :hup], grace, () => daemon.run(lab.path()))
    :history(lab, lot) => ask(lab.path(), "history {lot}")
    :why(lab, lot) => ask(lab.path(), "why {lot}")
    :board(lab) => ask(lab.path(), "board")
    :report(lab) => ask(lab.path(), "report")
    :simulate(lab, options) => print(busy_lab.run(lab.path(), options))
  }
}

fn main() -> u8 {
  command = cli.read<Command>("lots") catch e { return cli.report(e) }
  run(command) catch e { return io.report(1, "lots: {e}") }
  0
}
