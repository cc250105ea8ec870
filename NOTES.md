# Notes

## Open questions about the spec
The owner has decided the earlier ones, which come first among the other rules below.
- **Is the original still the lot that first had all the sheets, if the other was approved before that?** Not where that would break rule 14. Say that an approved lot is copied, and the copy and then the original get the same new moisture or cupping sheet. The copy had them all first, but the original stays approved. Once a lot has been approved, the sheets that it had first aren't held against it if they don't count for the other lot, and if they pass by themselves, it's the original.
- **May a copy be approved on all of its original's passing sheets, if it had some first and shares the rest?** No, by rule 14. The ones that it had first then stop counting. This only arises if a lab shares a kind that `approval` reads.
- **Should an old lab's wrong verdicts be undone?** Only in part. What a history calls a correction is still one for the lot and in the report's total, but leaves its grader's row if the sheet was copied. A lot that was wrongly approved stays so until one of its sheets changes or it's sent back. One that wrongly lost its approval has its own sheets back, and a grader can drag it there.

## Rules that must always hold
1. A lot stays in Approved only if its sheets satisfy the rules.
2. A copied folder never inherits the original's approval.
3. Putting a lot back never overwrites or loses anything, even during another drag or a crash.
4. Inferred history is always marked as inferred.
5. An illegal move is undone, with a note that says why, and a legal one is left alone.
6. A lot is never judged on a half-saved sheet.
7. A lot keeps its history through renames, restarts and crashes.
8. A known copy never advances into Approved by itself.
9. A save of rules.txt that doesn't stall for `patience` never puts half of it in place of the last good rules.
10. Where a kind has a `repeat` rule, no need is ever met on sheets from two rounds, or on a round that the rules don't allow.
11. A lab with no `repeat` rule keeps its lots' stages and histories, and judges them as if there were no rounds.
12. A copied sheet of a kind that isn't shared never counts.
13. A lab with no `share` line keeps its lots' stages and histories, and judges them as if there were no sharing.
14. A lot never loses its approval because another lot later gets its sheets, and a lot that gets all of another's passing sheets is never approved on those.
15. A drag that the daemon sees is judged and recorded, however soon after a start it comes.
16. Removing or saving over a copied sheet never adds to a grader's corrections.

## Other rules that a user would notice
- **Decided:** Two lots with the same passing sheets are a copy, and one sheet in common doesn't make one. The original is the one that first had all of those on record, or the older folder if neither had. Sheets that `approval` doesn't read play no part.
- **Decided:** A sheet that counts as a lot's own goes on counting when another lot gets the same words later, even its original.
- **Decided:** Removing or saving over a copied sheet that doesn't count is no correction. Changing or removing a shared sheet's number corrects the lot, but goes in no grader's row.
- **Decided:** The sheets that are new in the look that finds a lot to be a copy don't count, even if they were filled in after the copy was made.
- **Decided:** A lab that's restored from a backup, or moved to another disk, counts as copies.
- **Decided:** A shortcut that nobody saw stands if legal moves explain it. So does one that hadn't settled when the daemon stopped.
- **Decided:** Another user's sheet whose save the watch missed is finished once it has gone unwritten for `patience`, and five times `patience` is the longest wait for a lot's sheets. So rule 6 gives way to a save that stalls for longer across a gap.
- **Decided:** A lot is a copy once the sheets that it has in common with another would pass `approval` in any one round of each repeated kind, whether or not the rules allow that round.
- **Decided:** No later round counts while a sheet blocks its kind, so `why` doesn't say that one does, and the lot isn't among `Repeated lots`. The table of graders still keeps the rounds that the usable sheets allow.
- **Decided:** Mending `round: two` to `round: 2` is only a correction if the sheet named no round before that, and had a number that a need reads.
- **Decided:** A copy isn't approved on shared sheets alone, even by a grader's drag. At least one sheet that `approval` reads, in the round that counts, has to be its own. Its other moves go on.
- **Decided:** A copy is also a copy of a second lot if it only has that lot's passing sheets when its shared ones are counted, as long as one of the sheets that they have in common is read by `approval` and would otherwise be taken for its own.
- Every folder directly in a stage is a lot. A file or a link there isn't, and is left alone and shown on the board.
- A new folder in a later stage is treated as if it had been dragged there from Received.
- A lot that's dropped into another folder in a stage is taken out again, even if it had left the stages.
- A lot that's taken out of the stages keeps its history and its stage, in case it comes back.
- Quick drags are judged one by one, on the sheets as they are once the folder has settled.
- If a lot's name is taken where the daemon moves it, it becomes `name (2)`. Later notes are numbered in the same way.
- A lot that a grader sends back doesn't advance by itself until one of its sheets changes. A change that's found in the same look as the drag doesn't count.
- A lot that qualifies for two automatic moves makes neither, even if it's a copy and one of them is to Approved.
- If a rule would advance a copy into Approved, `why` and the board say that a grader has to drag it because it's a copy, even if it was also corrected or sent back. One that qualifies for two automatic moves is still told that a grader has to choose.
- `why` says that a copy needs sheets of its own only while it has one that doesn't count for being copied.
- `why` calls every readable, copied sheet of a shared kind shared, even if it falls short of a need, is of an earlier round, or no need reads it.
- Whether a copied sheet is shared goes by the name that it has now, and not the one that it had in its original.
- Shared sheets can allow a later round, and put a copy among `Repeated lots`. In the table of graders, a copy's own scores aren't compared with its shared ones.
- A need isn't met while any sheet of its kind is unreadable, is copied and not shared, lacks the field, or gives it twice.
- A round is written in digits alone, so `2.0` and `+2` aren't usable, and nor is one beyond 64 bits. Two `round` lines aren't usable even if they agree, or one is blank.
- Each later round may be allowed by a different `repeat` rule, but its limit and its needs have to come from the same one.
- Giving a sheet a later round is only a correction if its kind has a `repeat` rule when the change is found. New rules never make or unmake a past correction. Any need counts as reading a number in the field that it names, even a `different` or one under `repeat`.
- A sheet is UTF-8, of up to 1 MiB. A number has a decimal point, up to 3 places and perhaps a %, and is within a billion of zero.
- A changed sheet that's still open `patience` after it was first written to counts as unreadable, until it's closed. Each save gets that long, but overlapping saves put off a lot's verdict for no more than five times `patience` in all.
- An untagged copy may only be recognized once its sheets would pass, as after a rename or under new rules. If neither lot has them all on record yet, the younger folder waits for the older for up to `patience`. A folder that has just been given another lot's tag waits for that lot, even a younger one. A copy's tag doesn't make its original a copy.
- Whether a copied sheet counted, so that changing it is a correction, goes by the rules and the known copies when the change is found. A correction leaves its grader's row if the sheet turns out to have been copied.
- A correction is forever: `unless corrected` doesn't apply the move again to that lot. Filling in a blank isn't one. Nor is renaming a sheet, unless the rules read its old kind and the new name has another, or its words changed at the same time.
- New rules apply to lots that are already approved. A rules.txt that's broken, missing or open for writing leaves the last good rules in force. If there are none, the daemon doesn't start.
- Once the watch has seen a write to rules.txt, it waits for the close however long that takes, unless there's a gap first. A date in the future on rules.txt counts as the time of its last change of any kind, or the end of the gap if that's earlier.
- While the journal can't be written, nothing is moved, and the board says so.
- The daemon refuses a journal that's damaged before its last line. A damaged last line is set aside in .lots, as is a damaged end in which no later batch can be made out.
- The report's table of graders uses the fields `grader` and `score`, and compares each score with those that other graders gave the same lot in the same round. For that, the first rounds of all kinds are one round, which includes the kinds that have no `repeat` rule.
- Times are in UTC. Commands exit with 1 if they fail, and 2 for a wrong command line.
