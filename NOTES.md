# Notes

## Open questions about the spec
- **Which sheets did a copy come with?** All that are new in the look that finds it to be a copy, since its original may have changed or gone by then. So if a lot is copied as a template and filled in while the daemon is down, those sheets don't count until a word on each is changed.
- **Is a lab that was restored from a backup, or moved to another disk, a set of copies?** Nothing tells it from one, so we say yes: its lots go back to Received and need fresh sheets. To keep them, start a new journal by moving `.lots` aside, and each lot is judged again on its sheets. That also forgets corrections, and a copy whose original has gone is then approved.
- **Are two lots with word-for-word the same passing sheets a copy?** We say yes, since a copy can be made without its hidden files. A sample code or a date on one sheet tells them apart. So a copy without its tag, and with only its moisture sheet changed, is approved on the other lot's cuppings. Should one shared sheet be enough to make a copy?
- **What if a lot took a shortcut while nobody was watching?** It gets the benefit of the doubt, if its sheets allow some route of legal moves. The same drag is refused when it's seen, unless the daemon stops before it has settled.
- **Is another user's sheet finished, if the watch missed its save?** Linux won't say whether it's open, and after downtime or an overflow its close may never be reported. We wait until it has gone unwritten for `patience`, and then take it as finished. So rule 6 can be broken by a save that stalls for longer than that across a gap. It can't if the daemon runs as root, or as the sheets' owner.

## Rules that must always hold
1. A lot stays in Approved only if its sheets satisfy the rules.
2. A copied folder never inherits the original's approval.
3. Putting a lot back never overwrites or loses anything, even during another drag or a crash.
4. Inferred history is always marked as inferred.
5. An illegal move is undone, with a note that says why, and a legal one is left alone.
6. A lot is never judged on a half-saved sheet.
7. A lot keeps its history through renames, restarts and crashes.
8. A known copy never advances into Approved by itself.
9. A save of rules.txt that doesn't stall for `patience` never puts half of it in place of the last good rules.

## Other rules that a user would notice
- Every folder directly in a stage is a lot. A file or a link there isn't, and is left alone and shown on the board.
- A new folder in a later stage is treated as if it had been dragged there from Received.
- A lot that's dropped into another folder in a stage is taken out again, even if it had left the stages.
- A lot that's taken out of the stages keeps its history and its stage, in case it comes back.
- Quick drags are judged one by one, on the sheets as they are once the folder has settled.
- If a lot's name is taken where the daemon moves it, it becomes `name (2)`. Later notes are numbered in the same way.
- A lot that a grader sends back doesn't advance by itself until one of its sheets changes. A change that's found in the same look as the drag doesn't count.
- A lot that qualifies for two automatic moves makes neither, even if it's a copy and one of them is to Approved.
- If a rule would advance a copy into Approved, `why` and the board say that a grader has to drag it because it's a copy, even if it was also corrected or sent back. One that qualifies for two automatic moves is still told that a grader has to choose.
- `why` says that a copy needs sheets of its own only while it has one that doesn't count for being copied.
- A need isn't met while any sheet of its kind is unreadable or copied, lacks the field, or gives it twice.
- A sheet is UTF-8, of up to 1 MiB. A number has a decimal point, up to 3 places and perhaps a %, and is within a billion of zero.
- A changed sheet that's still open `patience` after it was first written to counts as unreadable, until it's closed. Each save gets that long, but overlapping saves put off a lot's verdict for no more than five times `patience` in all.
- An untagged copy may only be recognized once its sheets would pass, as after a rename or under new rules. The lot that had them on record first is the original. If neither has yet, it's the older folder, even if the sheets were pasted into that one, and the younger waits for it for up to `patience`.
- A correction is forever: `unless corrected` doesn't apply the move again to that lot. Filling in a blank isn't one. Nor is renaming a sheet, unless the rules read its old kind and the new name has another, or its words changed at the same time.
- New rules apply to lots that are already approved. A rules.txt that's broken, missing or open for writing leaves the last good rules in force. If there are none, the daemon doesn't start.
- Once the watch has seen a write to rules.txt, it waits for the close however long that takes, unless there's a gap first. A date in the future on rules.txt counts as the time of its last change of any kind, or the end of the gap if that's earlier.
- While the journal can't be written, nothing is moved, and the board says so.
- The daemon refuses a journal that's damaged before its last line. A damaged last line is set aside in .lots, as is a damaged end in which no later batch can be made out.
- The report's table of graders uses the fields `grader` and `score`, and compares each score with those that other graders gave the same lot.
- Times are in UTC. Commands exit with 1 if they fail, and 2 for a wrong command line.
