// These tests run the real main on a simulated machine.
import server/scenarios { CommandResult, read_file, run_command, write_file }

test "a new lab has rules that pass the check, and init never replaces them" with scenarios {
  scenarios.run(main, autostart: false, () => {
    expect run_command("init lab") == CommandResult {}
    expect run_command("check lab").stdout
      == "rules.txt is fine: 9 moves, and 4 needs for approval.\n"

    write_file("lab/rules.txt", "need luck")
    expect run_command("init lab") == CommandResult {} and read_file("lab/rules.txt") == "need luck"
    checked = run_command("check lab")
    expect checked.exit_code == 1
      and checked.stderr.starts_with("lots: rules.txt: line 1: expected")
  })
}
