// The rules in force. A rules.txt that can't be used leaves the last good rules in force, even
// across a restart.
import file_details
import io
import system
import ./journal { Journal }
import ./rules { Rules }
import ./rules_language
import ./watcher { rules_file }

pub data BadRules { problem: Text }

pub BadRules is Shown {
  fn text(self) -> LogLine { "rules.txt: {system.unquoted_line(@problem)}" }
}

// Returns the file's text, and the rules in it. The system can't say whether another user has it
// open, so then we go by `is_unclosed`.
pub fn read(top: io.Folder, is_unclosed: Bool = false) -> (Text, Rules) {
  // Half a file can make sense, and have a need missing. A save may end or begin during the read.
  check_closed(top, is_unclosed)
  text = top.read_text(rules_file) catch e { fail BadRules { problem: "{e.reason}" } }
  check_closed(top, is_unclosed)
  (text, rules_language.parse(text) catch e { fail BadRules { problem: "{e}" } })
}

fn check_closed(top: io.Folder, is_unclosed: Bool) {
  is_open = top.is_open_for_writing(rules_file) catch e { fail BadRules { problem: "{e.reason}" } }
  if is_open else is_unclosed { fail BadRules { problem: "it's still open for writing" } }
}

// A doubtful reading may be of half a save, and is to be tried again at the time given.
pub type Reading = good(Text, Rules) | bad(BadRules) | doubtful(MonotonicTime)

// What the watch last reported of the file, or else when its latest gap ended.
pub type Report = closed | unclosed | lost(MonotonicTime)

pub type Rulebook {
  pub readonly in_force: Rules,
  pub readonly problem: BadRules? = none,
  pub report: Report = :closed,
}

// What a lab has until its first rules are read. `parse` never gives rules with no `approval`.
const no_rules = Rules { moves: [], approval: [] }

// Begins with the last good rules, if there are any.
pub fn Rulebook.new(log: Journal) -> Rulebook {
  text = log.rules_text else return Rulebook { in_force: no_rules }
  Rulebook { in_force: rules_language.parse(text) catch _ { no_rules } }
}

pub fn Rulebook.has_rules(self) -> Bool { not @in_force.approval.is_empty() }

pub fn Rulebook.reread(self, top: io.Folder, log: Journal) -> Reading {
  (text, parsed) = read(top, @report is :unclosed) catch e { return :bad(e) }
  if @report is :lost(gap_end) and @has_rules() and log.rules_text != text {
    wait = time_to_wait(top, gap_end, @in_force.timing.patience) catch e {
      return :bad(BadRules { problem: "{e.reason}" })
    }

    if wait > 0s { return :doubtful(Clock.monotonic() + wait) }
  }

  :good(text, parsed)
}

// Returns how much longer a save that the watch missed has to go unwritten, to be taken as
// finished.
fn time_to_wait(top: io.Folder, gap_end: MonotonicTime, patience: Duration) -> Duration {
  if top.is_open_for_writing(rules_file) == false { return 0s }
  details = file_details.metadata_in(top, rules_file) else fail top.error(rules_file, :missing)

  // Its date may be in the future. But it can't have been written after its last change of any
  // kind, or after the gap, since the watch would have said so.
  written = min(details.modified, details.changed).moment()
  patience - max(Clock.now() - written, Clock.monotonic() - gap_end)
}

// Returns whether the rules have changed. Fails if it leaves the lab with none.
pub fn Rulebook.adopt(edit self, reading: Reading, edit log: Journal) -> Bool {
  problem = match reading {
    :good(text, parsed) => {
      (@in_force, @problem) = (parsed, none)
      if log.rules_text == text { return false }
      log.record_rules(text)
      Log.line("new rules are in force")
      return true
    }
    :bad(found) => copy found
    :doubtful(_) => BadRules { problem: "it changed unseen, and may still be open for writing" }
  }

  if not @has_rules() { fail problem }
  if @problem != problem { Log.line("{problem} (the last good rules stay in force)") }
  @problem = problem
  false
}
