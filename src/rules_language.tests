import ./samples { rules_of, sample_rules }

const approval = "approval\n need 1 cupping sheet\n"

fn mistake_in(text: Str) -> Text {
  _ = parse(text) catch e { return "{e}" }
  "none"
}

test "the sample is read" {
  parsed = sample_rules()
  expect parsed.moves.size == 9 and parsed.approval.size == 4
  expect parsed.approval[3].test
    == :numbers(:each_value, Column { kind: "moisture", field: "percent" }, :between(10, 12))
  expect parsed.moves[2] == Move { from: :cupped, to: :approved, mode: :automatic_unless_corrected }
}

test "case, spacing and comments don't matter" {
  expect rules_of("APPROVAL # why\n\n\tNeed  1 Cupping sheet") == rules_of(approval)
}

test "a `repeat` has the needs below it, if there are any" {
  parsed = rules_of(
    "{approval}repeat roast up to 2 rounds\nRepeat Cupping up to 3 rounds\nneed 1 cupping sheet"
  )
  expect parsed.approval.size == 1
    and parsed.repeats == [
      Repeat { kind: "roast", limit: 2 },
      Repeat { kind: "cupping", limit: 3, needs: parsed.approval },
    ]
}

test "each `share` names a kind, and a new lab has none" {
  expect sample_rules().shared_kinds.is_empty()
  parsed = rules_of("{approval}share roast sheets\nShare Origin sheet\nshare roast sheets")
  expect parsed.shared_kinds == ["roast", "origin"]
}

test "times have units" {
  expect rules_of("{approval}settle 250ms\npatience 3m\naudit 2h").timing
    == rules.Timing { settle: 250ms, patience: 3m, audit: 2h }
}

test "a mistake is reported with its line" {
  (line, message) = each(
    ("move Cupped -> Shipped", "expected Received, Roasted"),
    ("move Cupped -> Roasted automatically", "an automatic move has to go forward"),
    ("move Approved -> Rejected automatically", "an automatic move has to go forward"),
    ("move Cupped -> Cupped", "a move needs two different stages"),
    ("move Cupped -> Approved quickly", "expected `automatically`"),
    ("need 0 cupping sheets", "expected a count"),
    ("need 1 dry-mill sheet", "expected a kind"),
    ("need every score above 1", "expected a sheet's field"),
    ("need median a.b above 1", "expected `every`"),
    ("need every a.b between 12 and 10", "expected the lower number first"),
    ("need every a.b above 1,5", "expected a number"),
    ("need every a.b near 1", "expected `at least`"),
    ("need", "expected a need"),
    ("settle 0s", "expected a time"),
    ("repeat cupping up to 1 rounds", "expected a limit of 2 or more"),
    ("repeat cupping up to 1 round", "expected a limit of 2 or more"),
    ("repeat cupping up to -2 rounds", "expected a limit of 2 or more"),
    ("repeat cupping up to three rounds", "expected a limit of 2 or more"),
    ("repeat dry-mill up to 2 rounds", "expected a kind"),
    ("repeat cupping", "expected a rule such as `repeat cupping"),
    ("share dry-mill sheets", "expected a kind"),
    ("share roast", "expected a rule such as `share roast sheets`"),
    ("approve", "expected `move A -> B`"),
  )
  expect mistake_in("{approval}{line}").starts_with("line 3: {message}")
}

test "a file has to make sense as a whole" {
  expect mistake_in(each("", "approval")) == "there has to be an `approval` with a `need`"
  expect mistake_in("{approval}settle 2m") == "`patience` can't be shorter than `settle`"
  expect mistake_in("{approval}settle 1s\nneed 1 roast sheet")
    .starts_with("line 4: a `need` belongs")
}

test "damaged rules are read or refused, without a panic" (position: u16, size: u8, insert: Text) {
  text = sample.utf8_lossy()
  at = Int(position) % text.size
  damaged = "{text[..at]}{insert}{text[min(at + Int(size), text.size)..]}"
  parsed = parse(damaged) catch _ { return }
  expect not parsed.approves([])
}
