import system { FakeDisk }
import server/scenarios { run_command }
import ./fake_births { FakeBirths }
import ./folders { Births }
import ./main as program

with Births = FakeBirths {}

test "the rules hold in a busy lab" with scenarios {
  set_time_limit(120s)
  scenarios.run(program.main, autostart: false, () => {
    simulated = run_command("simulate lab --graders 5 --lots 8 --seed {each(0..12)}")
    expect simulated.exit_code == 0 and simulated.stdout.contains("Nothing was lost")
    for happening in [
      "advanced automatically to Approved",
      "returned to",
      "[inferred after downtime]",
    ] {
      expect simulated.stderr.contains(happening)
    }

    repeated = simulated.stdout.cut_text("Repeated lots").1?.words().first()?.to_int()
    expect repeated is some(count) and count > 0

    expect run_command("simulate lab").stderr.contains("needs a new or empty folder")
  })
}

// Returns what the check says of an approved lot with these scores.
fn verdict(second_score: Str, is_copy: Bool = false, has_lost_file: Bool = false) -> Text {
  top = io.Folder.open_or_create("lab")
  folders.make_stages(top)
  top.make_folders("Approved/a")
  inode = top.stat("Approved/a")?.inode else panic("it was just made")
  var shift = Shift {}
  files: List<(Text, Text)> = [
    ("cupping-1", "score: 84"),
    ("cupping-2", "score: {second_score}"),
    ("moisture", "percent: 11"),
  ]
  for (name, text) in files {
    top.save("Approved/a/{name}", text)
    if is_copy { shift.copied.push(((inode, name), text)) }
  }

  if has_lost_file { shift.written.push((inode, "notes")) }
  check_folders(top, [shift]) catch e { return "{e}" }
  "fine"
}

test "the simulation's check notices each broken rule"
    with Fs, Disk, FileInfo, FileControl = FakeDisk.new() {
  expect verdict("85") == "fine"
  expect verdict("86").contains("doesn't satisfy the rules")
  expect verdict("85", is_copy: true).contains("inherited its approval")
  expect verdict("85", has_lost_file: true).contains("was lost")
}

// Whether the check would approve a lot with 84 and each of these scores, a round at a time.
fn passes_with(second_scores: [Int?]) -> Bool {
  var texts: List<Text> = ["percent: 11"]
  for at, second in second_scores {
    if second is some(score) {
      for each_score in [84, score] { texts.push("round: {at + 1}\nscore: {each_score}") }
    }
  }

  deserves_approval(texts)
}

test "the simulation's check only counts the last round, and only if it's allowed" {
  expect passes_with([81, 85]) and passes_with([81, 81, 85])
  expect not passes_with([81, 81]) and not passes_with([85, 85])
  expect not passes_with([81, none, 85]) and not passes_with([81, 81, 81, 85])
}
