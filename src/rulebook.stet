// The rules in force. A rules.txt that can't be used leaves the last good rules in force, even
// across a restart.
import io
import system
import ./journal { Journal }
import ./rules { Rules }
import ./rules_language
import ./watcher { rules_file }

pub data BadRules { problem: Text }

pub BadRules is Shown {
  fn text(self) -> LogLine { "rules.txt: {system.unquoted_line(@problem)}" }
}

// Returns the file's text, and the rules in it. The system can't say whether another user has it
// open, so then we go by `is_unclosed`.
pub fn read(top: io.Folder, is_unclosed: Bool = false) -> (Text, Rules) {
  // Half a file can make sense, and have a need missing. A save may end or begin during the read.
  check_closed(top, is_unclosed)
  text = top.read_text(rules_file) catch e { fail BadRules { problem: "{e.reason}" } }
  check_closed(top, is_unclosed)
  (text, rules_language.parse(text) catch e { fail BadRules { problem: "{e}" } })
}

fn check_closed(top: io.Folder, is_unclosed: Bool) {
  is_open = top.is_open_for_writing(rules_file) catch e { fail BadRules { problem: "{e.reason}" } }
  if is_open else is_unclosed { fail BadRules { problem: "it's still open for writing" } }
}

pub type Reading = good(Text, Rules) | bad(BadRules)

pub data Rulebook {
  in_force: Rules,
  problem: BadRules? = none,
  // The last that the watch reported of the file was a write.
  is_unclosed: Bool = false,
}

pub fn Rulebook.open(top: io.Folder, edit log: Journal) -> Rulebook {
  last_good: Rules? = if log.rules_text is some(text) {
    rules_language.parse(text) catch _ { none }
  } else {
    none
  }

  var book = Rulebook { in_force: last_good else read(top).1 }
  _ = book.adopt(book.reread(top), edit log)
  book
}

pub fn Rulebook.reread(self, top: io.Folder) -> Reading {
  (text, parsed) = read(top, @is_unclosed) catch e { return :bad(e) }
  :good(text, parsed)
}

// Returns whether the rules have changed.
pub fn Rulebook.adopt(edit self, reading: Reading, edit log: Journal) -> Bool {
  match reading {
    :bad(problem) => {
      if @problem != problem { Log.line("{problem} (the last good rules stay in force)") }
      @problem = problem
      false
    }
    :good(text, parsed) => {
      (@in_force, @problem) = (parsed, none)
      if log.rules_text == text { return false }
      log.record_rules(text)
      Log.line("new rules are in force")
      true
    }
  }
}
