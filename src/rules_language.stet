// Reads rules.txt. The sample that a new lab starts with shows all of the language but `share`.
import system
import unicode
import ./needs { Bound, Column, Count, Measure, Need, Test }
import ./rounds { Limit, Repeat }
import ./rules { Mode, Move, Rules }
import ./sheets { Number }
import ./stages { Stage }

pub const sample: [u8] = embed "sample_rules.txt"

pub data Mistake { line_number: Int?, message: Text }

pub Mistake is Shown {
  fn text(self) -> LogLine {
    message = system.unquoted_line(@message)
    if @line_number is some(number) { "line {number}: {message}" } else { message }
  }
}

// A mistake in a line whose number isn't known yet.
data BadLine { message: Text }

// What the next `need` belongs to.
type Section = nothing | last_move | last_repeat | approval

pub fn parse(text: Str) -> Rules {
  claim if succeeds { result.approval.size > 0 }

  var parsed = Rules { moves: [], approval: [] }, section: Section = :nothing
  for index, line in text.lines() {
    lower = unicode.lower(line.cut('#').0)
    add_line(edit parsed, edit section, lower.words().list()) catch BadLine { message } {
      fail Mistake { line_number: index + 1, message }
    }
  }

  // This also stops a file that was emptied by mistake from taking effect.
  if parsed.approval.is_empty() {
    fail Mistake { line_number: none, message: "there has to be an `approval` with a `need`" }
  }

  if parsed.timing.patience < parsed.timing.settle {
    fail Mistake { line_number: none, message: "`patience` can't be shorter than `settle`" }
  }

  parsed
}

fn add_line(edit parsed: Rules, edit section: Section, words: [Str]) {
  if words.is_empty() { return }
  if words[0] == "need" {
    need = Need { words: words[1..].join(" "), test: parse_test(words[1..]) }
    match section {
      :nothing => fail BadLine {
        message: "a `need` belongs under a `move`, a `repeat` or `approval`",
      }
      :last_move => parsed.moves[parsed.moves.size - 1].needs.push(need)
      :last_repeat => add_need(edit parsed.repeats[parsed.repeats.size - 1], need)
      :approval => parsed.approval.push(need)
    }

    return
  }

  section = :nothing
  match words {
    ["approval"] => section = :approval
    ["move", from, "->", to, ..] => {
      parsed.moves.push(parse_move(parse_stage(from), parse_stage(to), words[4..]))
      section = :last_move
    }
    ["repeat", ..] => {
      parsed.repeats.push(parse_repeat(words))
      section = :last_repeat
    }
    ["share", ..] => parsed.shared_kinds.push_unique(parse_share(words))
    ["settle", time] => parsed.timing.settle = parse_duration(time)
    ["patience", time] => parsed.timing.patience = parse_duration(time)
    ["audit", time] => parsed.timing.audit = parse_duration(time)
    else => fail expected(
      "`move A -> B`, `approval`, `repeat`, `need`, `share`, `settle`, `patience` or `audit`",
      words,
    )
  }
}

fn expected(what: Str, found: [Str]) -> BadLine {
  BadLine { message: "expected {what}, but found \"{found.join(" ")}\"" }
}

fn parse_stage(word: Str) -> Stage {
  Stage.from_name(word)
    else fail expected("Received, Roasted, Cupped, Approved or Rejected", [word])
}

fn parse_move(from: Stage, to: Stage, words: [Str]) -> Move {
  mode: Mode = match words {
    [] => :by_hand
    ["automatically"] => :automatic
    ["automatically", "unless", "corrected"] => :automatic_unless_corrected
    else => fail expected("`automatically` or `automatically unless corrected`", words)
  }

  if from == to {
    fail BadLine { message: "a move needs two different stages" }
  }

  // Otherwise two rules could pass a lot back and forth forever.
  if mode != :by_hand and to.rank <= from.rank {
    fail BadLine { message: "an automatic move has to go forward" }
  }

  Move { from, to, mode }
}

fn parse_repeat(words: [Str]) -> Repeat {
  ["repeat", kind, "up", "to", count, "round" | "rounds"] =
    words else fail expected("a rule such as `repeat cupping up to 3 rounds`", words)
  limit = Limit.of(count.to_int() else 0) else fail expected("a limit of 2 or more", [count])
  Repeat { kind: parse_kind(kind), limit }
}

fn add_need(edit repeat: Repeat, take need: Need) {
  if need.test.kind() != repeat.kind {
    fail expected("a need on {repeat.kind}, which is what's repeated", [need.words])
  }

  repeat.needs.push(need)
}

fn parse_share(words: [Str]) -> Text {
  ["share", kind, "sheet" | "sheets"] =
    words else fail expected("a rule such as `share roast sheets`", words)
  parse_kind(kind)
}

fn parse_test(words: [Str]) -> Test {
  match words {
    [count, kind, "sheet" | "sheets"] => :sheet_count(parse_count(count), parse_kind(kind))
    [count, "different", column] => :different(parse_count(count), parse_column(column))
    [measure, column, ..] =>
      :numbers(parse_measure(measure), parse_column(column), parse_bound(words[2..]))
    else => fail expected("a need such as `2 cupping sheets`", words)
  }
}

fn parse_measure(word: Str) -> Measure {
  match word {
    "every" => :each_value
    "some" => :one_value
    "average" => :average
    "spread" => :spread
    else => fail expected("`every`, `some`, `average`, `spread` or `N KIND sheets`", [word])
  }
}

fn parse_bound(words: [Str]) -> Bound {
  match words {
    ["at", "least", low] => :at_least(parse_number(low))
    ["at", "most", high] => :at_most(parse_number(high))
    ["above", low] => :above(parse_number(low))
    ["below", high] => :below(parse_number(high))
    ["between", low, "and", high] => {
      if parse_number(low) > parse_number(high) { fail expected("the lower number first", words) }
      :between(parse_number(low), parse_number(high))
    }
    else =>
      fail expected("`at least`, `at most`, `above`, `below` or `between`, with a number", words)
  }
}

fn parse_number(word: Str) -> Number {
  sheets.parse_number(word) else fail expected("a number with up to 3 decimal places", [word])
}

fn parse_count(word: Str) -> Count {
  Count.of(word.to_int() else 0) else fail expected("a count of 1 or more", [word])
}

fn parse_kind(word: Str) -> Text {
  if word.is_empty() or sheets.kind_of(word) != word {
    fail expected("a kind of sheet, which is one word", [word])
  }

  word
}

fn parse_column(word: Str) -> Column {
  (kind, field) = word.cut('.')
  if field is some(name) and not name.is_empty() {
    return Column { kind: parse_kind(kind), field: name }
  }

  fail expected("a sheet's field, such as cupping.score", [word])
}

const time_units: List<(Text, Duration)> = [("ms", 1ms), ("s", 1s), ("m", 1m), ("h", 1h)]

fn parse_duration(word: Str) -> Duration {
  for (suffix, unit) in time_units {
    if word.strip_suffix(suffix)?.to_int() is some(count) and count > 0 { return unit * count }
  }

  fail expected("a time such as 500ms, 2s, 5m or 1h", [word])
}
