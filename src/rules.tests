import ./samples { cupping, moisture, passing, roast, sample_rules }

test "approval takes two close scores and a moisture reading in range" {
  rules = sample_rules()
  close = [cupping("ann", "84"), cupping("bo", "85.5")]
  expect rules.approves(close + [moisture(each("10", "12"))])
  expect not rules.approves(close + [moisture(each("9.999", "12.001"))])
  expect not rules.approves(passing() + [cupping("cy", "85.75")])
}

test "a refusal gives every reason" {
  rules = sample_rules()
  expect rules.objections(:received, :roasted, [])
    == ["needs 1 roast sheet, but there's no roast sheet"]
  expect rules.objections(:received, :approved, [cupping("ann", "84"), moisture("12.5")]) == [
    "a lot can't go from Received to Approved, only to Roasted or Rejected",
    "needs 2 different cupping.grader, but it has only 1",
    "needs every moisture.percent between 10 and 12, but it has 12.5 in moisture.sheet",
  ]
}

test "a move has objections exactly when it isn't allowed" {
  rules = sample_rules()
  (from, to) = (each(Stage.all), each(Stage.all))
  lot_sheets = passing().first_items(each(0..=4)).map(sheet => sheet)
  expect rules.allows(from, to, lot_sheets) == rules.objections(from, to, lot_sheets).is_empty()
}

test "approval takes one sheet that it reads and that isn't shared" {
  rules = sample_rules()
  (own, is_enough) =
    each(("", false), ("roast.sheet", false), ("moisture.sheet", true), ("cupping-bo.sheet", true))
  lot_sheets = passing().map(sheet => Sheet { ..sheet, is_shared: sheet.name != own })
  expect rules.approves(lot_sheets) == is_enough and rules.allows(:roasted, :cupped, lot_sheets)
  expect rules.objections(:cupped, :approved, lot_sheets).join("; ")
    == if is_enough {
      ""
    } else {
      "needs a sheet of its own to be approved on, but all that count for that are shared"
    }
}

test "a lot's own sheet has to be in the round that counts" {
  shared_round = each(1, 2)
  var lot_sheets: List<Sheet> = [Sheet { ..moisture("11"), is_shared: true }]
  for (round, grader, score) in [(1, "ann", 84), (1, "bo", 81), (2, "cy", 83), (2, "di", 83)] {
    sheet = cupping(grader, "{score}\nround: {round}")
    lot_sheets.push(Sheet { ..sheet, is_shared: round == shared_round })
  }

  expect sample_rules().approves(lot_sheets) == (shared_round == 1)
}
