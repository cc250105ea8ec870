// What a rule can ask of a lot's sheets, and why a lot falls short of it.
import unicode
import ./sheets { Exact3, Number, Sheet, show }

// One field on all the sheets of one kind, such as cupping.score.
pub data Column { kind: Text, field: Text }

pub type Bound =
  | at_least(Number)
  | at_most(Number)
  | above(Number)
  | below(Number)
  | between(Number, Number)

pub type Measure = each_value | one_value | average | spread
pub type Count = Int where it >= 1

pub type Test =
  | sheet_count(Count, Text)
  | different(Count, Column)
  | numbers(Measure, Column, Bound)

// `words` is the need as the lab lead wrote it.
pub data Need { words: Text, test: Test }

pub fn Test.kind(self) -> Str {
  match self {
    :sheet_count(_, kind) => kind
    :different(_, column) | :numbers(_, column, _) => column.kind
  }
}

pub fn Test.reads(self, wanted: Column) -> Bool {
  self is :different(_, column) | :numbers(_, column, _) and column == wanted
}

pub fn Need.is_met(self, lot_sheets: [Sheet]) -> Bool {
  // No need is met for lack of sheets, or by overlooking one that can't be read.
  claim if result {
    any sheet in lot_sheets { sheet.kind == @test.kind() }
  }

  claim if result {
    every sheet in lot_sheets { sheet.kind != @test.kind() or sheet.flaw is none }
  }

  // One sheet that's out of range, or has no number, is enough to fail `every`.
  claim if result and @test is :numbers(:each_value, column, :between(low, high)) {
    every sheet in lot_sheets {
      sheet.kind != column.kind or (sheet.number(column.field) is some(n) and low <= n <= high)
    }
  }

  relevant = of_kind(lot_sheets, @test.kind())
  if relevant.is_empty() or relevant.any(sheet => sheet.flaw is not none) { return false }
  match @test {
    :sheet_count(count, _) => relevant.size >= count
    :different(count, column) => different_values(relevant, column.field) is some(n) and n >= count
    :numbers(measure, column, bound) =>
      numbers_of(relevant, column.field) is some(numbers) and measure.fits(numbers, bound)
  }
}

// A need doesn't depend on the sheets of other kinds.
pub proof fn other_kinds_are_ignored(need: Need, these: [Sheet], those: [Sheet]) {
  require differ_only_outside(need.test.kind(), these, those)
  claim if need.is_met(these) returns verdict {
    need.is_met(those) returns _ and need.is_met(those) == verdict
  }

  same_of_kind(need.test.kind(), these, those)
}

pub spec fn differ_only_outside(kind: Str, these: [Sheet], those: [Sheet]) -> Bool {
  these.size == those.size and every i in 0..these.size {
    these[i] == those[i] or (these[i].kind != kind and those[i].kind != kind)
  }
}

pub proof fn same_of_kind(kind: Str, these: [Sheet], those: [Sheet]) {
  require differ_only_outside(kind, these, those)
  claim these.filter(sheet => sheet.kind == kind) == those.filter(sheet => sheet.kind == kind)

  if these.size > 0 {
    same_of_kind(kind, these[..these.size - 1], those[..those.size - 1])
  }
}

pub fn of_kind(lot_sheets: [Sheet], kind: Str) -> List<Sheet> {
  lot_sheets.filter(sheet => sheet.kind == kind)
}

// "Ann" and "ann" are one grader. Returns none if a sheet doesn't have the field.
fn different_values(relevant: [Sheet], field: Str) -> Size? {
  var keys = Set<Text>()
  for sheet in relevant { keys.add(unicode.name_key(try sheet.value(field))) }
  keys.size
}

// Returns none if a sheet doesn't have the number.
fn numbers_of(relevant: [Sheet], field: Str) -> List<Number>? {
  claim if result is some(numbers) {
    numbers.size == relevant.size
      and every i in 0..relevant.size { relevant[i].number(field) == numbers[i] }
  }

  var numbers = List<Number>()
  for sheet in relevant { numbers.push(try sheet.number(field)) }

  numbers
}

fn Measure.fits(self, numbers: [Number], bound: Bound) -> Bool {
  // Scores count as close exactly when no two of them are further apart than the limit.
  claim if self is :spread and bound is :at_most(limit) and numbers.size > 0 {
    result == every a in numbers {
      every b in numbers { a.units - b.units <= limit.units }
    }
  }

  match self {
    :each_value => numbers.all(number => bound.allows(number.units))
    :one_value => numbers.any(number => bound.allows(number.units))
    :average => bound.allows(numbers.sum(number => number.units), numbers.size)
    :spread => bound.allows(spread_units(numbers))
  }
}

fn spread_units(numbers: [Number]) -> Int {
  units = numbers.map(number => number.units)
  (units.max() else 0) - (units.min() else 0)
}

// Tests total / count without dividing, so that no average is rounded into range.
fn Bound.allows(self, total_units: Int, count: Size = 1) -> Bool {
  match self {
    :at_least(low) => total_units >= low.units * count
    :at_most(high) => total_units <= high.units * count
    :above(low) => total_units > low.units * count
    :below(high) => total_units < high.units * count
    :between(low, high) => low.units * count <= total_units <= high.units * count
  }
}

// Says how the sheets fall short of a test that they don't meet.
pub fn Test.finding(self, lot_sheets: [Sheet]) -> Text {
  relevant = of_kind(lot_sheets, @kind())
  if relevant.is_empty() { return "there's no {@kind()} sheet" }
  for sheet in relevant {
    if sheet.flaw is some(flaw) { return "{sheet.name} {flaw.words}" }
  }

  match self {
    :sheet_count(_, _) => "it has only {relevant.size}"
    :different(_, column) => {
      count =
        different_values(relevant, column.field) else return gap_in(relevant, column.field, false)
      "it has only {count}"
    }
    :numbers(measure, column, _) => {
      numbers = numbers_of(relevant, column.field) else return gap_in(relevant, column.field, true)
      sources = List.filled_by(numbers.size, i => "{show(numbers[i])} in {relevant[i].name}")
      measure.finding(numbers, sources.join(", "))
    }
  }
}

fn Measure.finding(self, numbers: [Number], sources: Str) -> Text {
  match self {
    :each_value | :one_value => "it has {sources}"
    :spread => "the spread is {show(Exact3.units(spread_units(numbers)))} ({sources})"
    :average => {
      total = numbers.sum(number => number.units)
      about = if total % numbers.size == 0 { "" } else { "just over " }
      "the average is {about}{show(Exact3.units(total.floor_div(numbers.size)))} ({sources})"
    }
  }
}

// Describes the first sheet that lacks a usable value.
fn gap_in(relevant: [Sheet], field: Str, needs_number: Bool) -> Text {
  for sheet in relevant {
    if sheet.fields.count(each => each.name == field) > 1 {
      return "{sheet.name} gives its {field} more than once"
    }

    value = sheet.value(field) else return "{sheet.name} has no {field}"
    if needs_number and sheet.number(field) is none {
      return "the {field} in {sheet.name} is \"{value}\", which isn't a number like 84.25"
    }
  }

  panic("one of the sheets lacks a value")
}
