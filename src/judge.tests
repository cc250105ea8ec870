import ./rules { Move }
import ./samples { cupping, passing, roast, sample_rules }

fn seen(stage: Stage) -> Stop { Stop { stage, is_seen: true } }
fn unseen(stage: Stage) -> Stop { Stop { stage, is_seen: false } }

test "a shortcut is refused when it's seen, and explained when it isn't" {
  expect judge(sample_rules(), :received, [seen(:approved)], passing()).home == :received
  expect judge(sample_rules(), :received, [unseen(:approved)], passing()) == Verdict {
    rulings: [:legal([:received, :roasted, :cupped, :approved])],
    is_withdrawn: false,
    home: :approved,
  }
}

test "an unseen move that no route explains is refused" {
  expect judge(sample_rules(), :received, [unseen(:cupped)], [roast()]).rulings
    == [:illegal(:received)]
}

test "quick drags are judged one by one" {
  expect judge(sample_rules(), :received, [seen(:roasted), seen(:approved)], passing()).home
    == :roasted
  expect judge(sample_rules(), :received, [seen(:approved), seen(:roasted)], passing()).rulings
    == [:illegal(:received), :legal([:received, :roasted])]
}

test "a lot whose sheets no longer pass isn't put back in Approved" {
  spoiled = passing() + [cupping("cy", "70")]
  stops: List<Stop> = if each(true, false) { [seen(:received)] } else { [] }
  verdict = judge(sample_rules(), :approved, stops, spoiled)
  expect verdict.is_withdrawn and verdict.home == :cupped
}

test "an unseen move stands exactly when some route leads there" (edges: List<(Stage, Stage)>) {
  moves = edges.map(((from, to)) => Move { from, to })
  lab_rules = Rules { moves, approval: sample_rules().approval }
  (start, end) = (each(Stage.all), each(Stage.all))

  var reachable = Set.of([start])
  for _ in Stage.all {
    for (from, to) in edges {
      if reachable.has(from) { reachable.add(to) }
    }
  }

  home = judge(lab_rules, start, [unseen(end)], passing()).home
  expect home == if reachable.has(end) { end } else { start }
}
