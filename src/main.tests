// These tests run the real main on a simulated machine.
import server/scenarios { CommandResult, read_file, run_command, write_file }

test "a new lab has rules that pass the check, and init never replaces them" with scenarios {
  scenarios.run(main, autostart: false, () => {
    expect run_command("init lab") == CommandResult {}
    expect run_command("check lab").stdout
      == "rules.txt is fine: 9 moves, and 4 needs for approval.\n"

    write_file("lab/rules.txt", "need luck")
    expect run_command("init lab") == CommandResult {} and read_file("lab/rules.txt") == "need luck"
    checked = run_command("check lab")
    expect checked.exit_code == 1
      and checked.stderr.starts_with("lots: rules.txt: line 1: expected")
  })
}

test "the check gives the line of a mistake in a `repeat` rule" with scenarios {
  scenarios.run(main, autostart: false, () => {
    (lines, message) = each(
      ("repeat cupping up to 1 rounds", `line 3: expected a limit of 2 or more, but found "1"`),
      (
        "repeat cupping up to 3 rounds\n  need some moisture.percent above 12",
        "line 4: expected a need on cupping, which is what's repeated",
      ),
    )

    expect run_command("init lab") == CommandResult {}
    write_file("lab/rules.txt", "approval\n  need 2 cupping sheets\n{lines}\n")
    checked = run_command("check lab")
    expect checked.exit_code == 1 and checked.stderr.starts_with("lots: rules.txt: {message}")
  })
}

test "the check gives the line of a mistake in a `share` rule, and lets one be repeated"
    with scenarios {
  scenarios.run(main, autostart: false, () => {
    good = "approval\n  need 2 cupping sheets\nshare roast sheets\nshare roast sheets\n"
    expect run_command("init lab") == CommandResult {}
    write_file("lab/rules.txt", good)
    expect run_command("check lab").exit_code == 0

    (line, message) = each(
      ("share sheets", "expected a rule such as `share roast sheets`"),
      ("share roast origin sheets", "expected a rule such as `share roast sheets`"),
      ("  need 1 roast sheet", "a `need` belongs under"),
    )

    write_file("lab/rules.txt", "{good}{line}\n")
    checked = run_command("check lab")
    expect checked.exit_code == 1
      and checked.stderr.starts_with("lots: rules.txt: line 5: {message}")
  })
}
