import net
import tasks
import server/scenarios { main_host, run_command }
import ./fake_births { FakeBirths }
import ./folders { Births }
import ./scene {
  add_disputed_lot, add_lot, ask, delete, drag, in_lab, make, moves_of, put, settle, stop,
}

with Births = FakeBirths {}

test "a history follows a lot through renames, refusals and corrections" with scenarios {
  in_lab(_ => {
    add_disputed_lot("peru")
    drag("Cupped/peru", "Cupped/cusco")
    drag("Cupped/cusco", "Received/cusco")
    settle()
    put("Cupped/cusco/cupping-bo.sheet", "sample: peru\ngrader: Bo\nscore: 83")
    settle()
    drag("Cupped/cusco", "Approved/cusco")
    settle()
    expect moves_of(each("L1", "cusco", "peru", "Approved/cusco/")) == [
      "arrived as Received/peru",
      "advanced automatically to Roasted/peru",
      "advanced automatically to Cupped/peru",
      "renamed from peru to cusco",
      "moved from Cupped/cusco to Received/cusco",
      "refused: a lot can't go from Cupped to Received, only to Roasted or Approved or Rejected",
      "returned to Cupped/cusco",
      "correction: cupping-bo.sheet changed: score 81 -> score 83",
      "moved from Cupped/cusco to Approved/cusco",
      "accepted: Cupped -> Approved",
    ]
  })
}

test "why says what's holding a lot up" with scenarios {
  in_lab(_ => {
    add_disputed_lot("peru")
    expect ask("why", "peru") == """
      L1 "peru" is in Cupped.
      It may have round 2 of cupping.
      To Approved, it:
        - needs spread cupping.score at most 1.5, but the spread is 3 (84 in cupping-ann.sheet, 81 in cupping-bo.sheet)
      To Rejected: a grader may drag it there.

      """

    put("Cupped/peru/cupping-bo.sheet", "grader: Bo\nscore: 83")
    expect ask("why", "peru").contains("may be out of date")
    settle()
    expect ask("why", "peru").contains("because one of its numbers was corrected")
  })
}

test "a lot that leaves the lab goes on where it left off" with scenarios {
  in_lab(_ => {
    add_lot("kenya")
    drag("Approved/kenya", "kenya")
    settle()
    expect ask("why", "kenya").contains("is no longer in the lab")
    drag("kenya", "Approved/kenya")
    settle()
    expect moves_of("kenya").last_items(2)
      == ["left the lab from Approved/kenya", "came back to the lab as Approved/kenya"]
  })
}

test "a name has to pick one lot" with scenarios {
  in_lab(daemon => {
    add_lot("kenya")
    make("Received/kenya")
    settle()
    expect run_command("why lab kenya").stderr
      == "lots: \"kenya\" could be L1 (in Approved), L2 (in Received), so ask by its number\n"
    delete("Received/kenya")
    settle()
    expect ask("why", "kenya").starts_with("L1 ")
    expect run_command("why lab L3").stderr.starts_with("lots: no lot is called \"L3\"")

    stop(daemon)
    expect run_command("why lab L1").stderr.contains("is `lots watch` running?")
  })
}

test "graders can ask at once, whatever other clients do" with scenarios {
  in_lab(_ => {
    add_lot("kenya")
    main_host()
      .run_function(
        () => {
          silent = net.connect_at("lab/.lots/socket")
          silent.add("why")
          noisy = net.connect_at("lab/.lots/socket")
          noisy.add("x".repeat(5000))
          expect tasks
            .map_index(5, _ => ask("why", "L1"))
            .all(text => text.contains("it has been decided"))
          expect noisy.next()?.utf8() == "error 25\nthat question is too long"
          silent.add(" L1\n")
          expect silent.next() is some(reply) and reply.starts_with("ok ")
        } catch e {
          panic("{e}")
        }
      )
  })
}
