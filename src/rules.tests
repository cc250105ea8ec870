import ./samples { cupping, moisture, passing, roast, sample_rules }

test "approval takes two close scores and a moisture reading in range" {
  rules = sample_rules()
  close = [cupping("ann", "84"), cupping("bo", "85.5")]
  expect rules.approves(close + [moisture(each("10", "12"))])
  expect not rules.approves(close + [moisture(each("9.999", "12.001"))])
  expect not rules.approves(passing() + [cupping("cy", "85.75")])
}

test "a refusal gives every reason" {
  rules = sample_rules()
  expect rules.objections(:received, :roasted, [])
    == ["needs 1 roast sheet, but there's no roast sheet"]
  expect rules.objections(:received, :approved, [cupping("ann", "84"), moisture("12.5")]) == [
    "a lot can't go from Received to Approved, only to Roasted or Rejected",
    "needs 2 different cupping.grader, but it has only 1",
    "needs every moisture.percent between 10 and 12, but it has 12.5 in moisture.sheet",
  ]
}

test "a move has objections exactly when it isn't allowed" {
  rules = sample_rules()
  (from, to) = (each(Stage.all), each(Stage.all))
  lot_sheets = passing().first_items(each(0..=4)).map(sheet => sheet)
  expect rules.allows(from, to, lot_sheets) == rules.objections(from, to, lot_sheets).is_empty()
}

test "a corrected lot may be approved, but not automatically" {
  rules = sample_rules()
  expect rules.automatic_exits(:cupped, passing(), false) == [:approved]
  expect rules.automatic_exits(:cupped, passing(), true).is_empty()
  expect rules.allows(:cupped, :approved, passing())
  expect rules.automatic_exits(:received, [roast()], true) == [:roasted]
}
