// lots: a coffee grading workflow made of ordinary folders.
import cli
import io
import system
import ./rules_language
import ./stages { Stage }

// Tracks coffee lots as graders drag their folders from stage to stage.
type Command =
  | init(lab: cli.File)   // make the stage folders and a sample rules.txt
  | check(lab: cli.File)  // look for mistakes in rules.txt

Command is cli.Cli

fn init(path: Path) {
  top = io.Folder.open_or_create(path)
  for stage in Stage.all { top.make_folders(stage.folder) }
  top.save_new("rules.txt", rules_language.sample) catch io.Error { reason: :exists, .. } {}
}

fn check_rules(path: Path) {
  parsed = rules_language.parse(io.Folder.open_to_read(path).read_text("rules.txt"))
  Console.print(
    "rules.txt is fine: {parsed.moves.size.with_noun("move", "moves")}, and {parsed.approval.size.with_noun("need", "needs")} for approval."
  )
}

fn main() -> u8 {
  command = cli.read<Command>("lots") catch e { return cli.report(e) }
  match command {
    :init(lab) => init(lab.path()) catch e { return io.report(1, "lots: {e}") }
    :check(lab) => check_rules(lab.path()) catch e { return io.report(1, "lots: rules.txt: {e}") }
  }

  0
}
