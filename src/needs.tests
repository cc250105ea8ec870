const score = Column { kind: "cupping", field: "score" }

fn cuppings(texts: [Text]) -> List<Sheet> {
  List.filled_by(texts.size, i => Sheet.parse("cupping{i}.sheet", texts[i]))
}

fn scored(scores: [Text]) -> List<Sheet> { cuppings(scores.map(text => "score: {text}")) }

// Returns why the sheets fall short, or "met".
fn outcome(test: Test, lot_sheets: [Sheet]) -> Text {
  need = Need { words: "it", test }
  if need.is_met(lot_sheets) { "met" } else { test.finding(lot_sheets) }
}

test "sheets are counted by kind" {
  others = [Sheet.parse("roast.sheet", ""), Sheet.flawed("moisture.sheet", :denied)]
  expect outcome(:sheet_count(2, "cupping"), others) == "there's no cupping sheet"
  expect outcome(:sheet_count(2, "cupping"), scored(["1"]) + others) == "it has only 1"
  expect outcome(:sheet_count(2, "cupping"), scored(["1", "2"]) + others) == "met"
}

test "a grader counts once, however the name is written" {
  test: Test = :different(2, Column { kind: "cupping", field: "grader" })
  expect outcome(test, cuppings(["grader: Ann", "grader:  ANN"])) == "it has only 1"
  expect outcome(test, cuppings(["grader: Ann", "grader:"])) == "cupping1.sheet has no grader"
  expect outcome(test, cuppings(["grader: Ann", "grader: Bo"])) == "met"
}

test "a bad sheet isn't outvoted by good ones" {
  test: Test = :numbers(each(Measure.all), score, :at_least(0))
  good = scored(["84", "85"])
  expect outcome(test, good + [Sheet.flawed("cupping.sheet", :being_saved)])
    == "cupping.sheet is still being saved"
  expect outcome(test, scored(["84", "8,5"]))
    == `the score in cupping1.sheet is "8,5", which isn't a number like 84.25`
  expect outcome(test, scored(["84\nscore: 60"])) == "cupping0.sheet gives its score more than once"
}

test "an average is never rounded into range" {
  expect outcome(:numbers(:average, score, :at_least(80)), scored(["80", "80", "79.999"]))
    .starts_with("the average is just over 79.999 (80 in cupping0.sheet, ")
}

test "a spread that's too wide names its sheets" {
  expect outcome(:numbers(:spread, score, :at_most(1.5)), scored(["86", "84.25"]))
    == "the spread is 1.75 (86 in cupping0.sheet, 84.25 in cupping1.sheet)"
}

type Small = Int where -4 <= it <= 4

test "numbers are judged as plain arithmetic would" (
  values: List<Small>,
  measure: Measure,
  limit: Small,
) {
  edge = sheets.parse_number("{limit}") else panic("it's a number")
  floats = values.map(value => F64(value))
  measured: List<F64> = match measure {
    :each_value | :one_value => floats
    :average => [floats.sum() / F64(values.size)]
    :spread => [F64((values.max() else 0) - (values.min() else 0))]
  }

  at = F64(limit)
  (bound, passed): (Bound, Int) = match each(0..5) {
    0 => (:at_least(edge), measured.count(x => x >= at))
    1 => (:at_most(edge), measured.count(x => x <= at))
    2 => (:above(edge), measured.count(x => x > at))
    3 => (:below(edge), measured.count(x => x < at))
    else => (:between(-2, edge), measured.count(x => -2.0 <= x <= at))
  }

  is_met = values.size > 0
    and if measure is :one_value { passed > 0 } else { passed == measured.size }
  found = outcome(:numbers(measure, score, bound), scored(values.map(value => "{value}")))
  expect (found == "met") == is_met
}
