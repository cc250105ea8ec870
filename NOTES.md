# Notes

## Rules that must always hold
1. A lot stays in Approved only if its sheets satisfy the rules.
2. A copied folder never inherits the original's approval. A copied sheet of a kind that isn't shared never counts, and a known copy never advances into Approved by itself.
3. A lot never loses its approval because another lot later gets its sheets, and a lot that gets all of another's passing sheets is never approved on those.
4. A drag that the daemon sees is judged and recorded, however soon after a start it comes. An illegal one is undone, with a note that says why, and a legal one is left alone.
5. Putting a lot back never overwrites or loses anything, even during another drag or a crash.
6. A lot keeps its history through renames, restarts and crashes, and inferred history is always marked as inferred.
7. A lot is never judged on a half-saved sheet.
8. A save of rules.txt that doesn't stall for `patience` never puts half of it in place of the last good rules.
9. Where a kind has a `repeat` rule, no need is ever met on sheets from two rounds, or on a round that the rules don't allow.
10. Removing or saving over a copied sheet never adds to a grader's corrections.

## Other rules that a user would notice
These are the ones that neither SPEC.md nor README.md gives.

### Lots and moves
- Every folder directly in a stage is a lot. A file or a link there isn't, and is left alone and shown on the board.
- A new folder in a later stage is treated as if it had been dragged there from Received.
- A lot that's dropped into another folder in a stage is taken out again, even if it had left the stages.
- A lot that's taken out of the stages keeps its history and its stage, in case it comes back.
- Quick drags are judged one by one, on the sheets as they are once the folder has settled. A shortcut that nobody saw stands if legal moves explain it, and so does one that hadn't settled when the daemon stopped.
- If a lot's name is taken where the daemon moves it, it becomes `name (2)`. Later notes are numbered in the same way.
- A lot that a grader sends back doesn't advance by itself until one of its sheets changes. A change that's found in the same look as the drag doesn't count.
- A lot that qualifies for two automatic moves makes neither, even if it's a copy and one of them is to Approved.
- If an automatic move isn't made though its needs are met, `why` gives the first of these reasons that applies: the lot is a copy, it was corrected, it was sent back, or a grader has to choose between two moves. Being a copy isn't the reason if the lot qualifies for two. The board also says when a lot waits for being a copy.

### Sheets and saves
- A sheet is UTF-8, of up to 1 MiB. A number has a decimal point, up to 3 places and perhaps a %, and is within a billion of zero.
- A need isn't met while any sheet of its kind is unreadable, is copied and not shared, lacks the field, or gives it twice.
- A changed sheet that's still open `patience` after it was first written to counts as unreadable, until it's closed. Each save gets that long, but overlapping saves put off a lot's verdict for no more than five times `patience` in all.
- Another user's sheet whose save the watch missed is finished once it has gone unwritten for `patience`. So rule 7 gives way to a save that stalls for longer across a gap.

### Corrections
- A correction is forever, so `unless corrected` never applies the move to that lot again. Whether a change is one goes by the rules and the known copies when it's found, so new rules never make or unmake a past one.
- Filling in a blank isn't a correction. Nor is renaming a sheet, unless the rules read its old kind and the new name has another, or its words changed at the same time.
- Giving a later round to a sheet that named none is a correction if its kind has a `repeat` rule, and it already had a number in a field that any need names, even a `different` or one under `repeat`. An unusable round in between, such as `round: two`, neither makes nor hides one.
- Changing or removing a shared sheet's number corrects the lot, but goes in no grader's row. A correction also leaves its grader's row if the sheet turns out to have been copied.

### Rounds
- A round that's missing or blank is round 1. Any other is a number from 1 up, in digits alone, so `2.0` and `+2` aren't usable, and nor is one beyond 64 bits. Two `round` lines aren't usable even if they agree, or one is blank.
- A sheet blocks its kind if its round isn't usable, and so does one in any round that's unreadable, or is copied and not shared. No later round counts then, so `why` doesn't say that one does, and the lot isn't among `Repeated lots`. The table of graders still keeps the rounds that the usable sheets allow.
- Each later round may be allowed by a different `repeat` rule, but its limit and its needs have to come from the same one.

### Copies
- A lot with no tag to give it away is a copy once the sheets that it has in common with another would pass `approval`, in any one round of each repeated kind, whether or not the rules allow that round. That may only come about after a rename or under new rules. One sheet in common doesn't make a copy, and sheets that `approval` doesn't read play no part. Shared sheets do, so a copy can also be a copy of a second lot, but only if one of the sheets in common is read by `approval` and would otherwise be taken for its own.
- The original is the lot that first had all of those sheets on record, so a lot that's given its own copy's passing sheets becomes a copy of that in turn. A copy's tag alone doesn't make its original a copy. Once a lot has been approved, the sheets that it had first aren't held against it if they don't count for the other lot, and if they pass by themselves, it's the original. So it stays approved when its copy, and then the lot itself, get the same new sheet.
- If neither lot has all the sheets on record yet, the older folder is the original, and the younger waits for it for up to `patience`. A folder that has just been given another lot's tag waits for that lot, even a younger one.
- A sheet is copied if an original had it on record first, or if it's new in the look that finds the lot to be a copy, even if it was filled in after the copy was made. A lot's own sheet goes on counting when another lot gets the same words later, even its original. But a copy that had some of its original's passing sheets first, and shares the rest, isn't approved on them, and the ones that it had first become copied too.
- A lot stays a copy even once it's renamed or its original has gone. A copy that a grader has approved is returned to Approved after an illegal drag, like any lot.
- `why` says that a copy needs sheets of its own only while it has one that doesn't count for being copied.

### Sharing
- A copied sheet is shared, whether it came with the copy or was pasted in later, if it's readable and the name that it has now is of a shared kind. It still has to meet the needs. `why` calls it shared even if it falls short of a need, is of an earlier round, or no need reads it.
- Adding a `share` line frees the copies that are waiting, and taking it out stops those sheets from counting. Either way, the lot is still a copy, and its history reads the same.
- Shared sheets can allow a later round, and put a copy among `Repeated lots`.

### New rules
- New rules apply to lots that are already approved. A rules.txt that's broken, missing or open for writing leaves the last good rules in force. If there are none, the daemon doesn't start.
- Once the watch has seen a write to rules.txt, it waits for the close however long that takes, unless there's a gap first.
- A rules.txt that changed during a gap may be half saved, and Linux only says so to its owner or to root. For any other daemon, the new rules wait until the file's close is seen, or it has gone unwritten for `patience`. Until then the last good rules stay in force, with their `patience`, and the board says so. A date in the future on the file counts as the time of its last change of any kind, or the end of the gap if that's earlier.

### The journal and the report
- While the journal can't be written, nothing is moved, and the board says so.
- The daemon refuses a journal that's damaged before its last line. A damaged last line is set aside in .lots, as is a damaged end in which no later batch can be made out.
- The wrong verdicts of an earlier version are only undone in part. What a history calls a correction is still one, for the lot and in the report's total. A lot that was wrongly approved stays so until one of its sheets changes or it's sent back. One that wrongly lost its approval has its own sheets back, and a grader can drag it to Approved.
- The report's table of graders uses the fields `grader` and `score`, in every round that's allowed, and leaves out copied sheets, even shared ones. It compares each score with those that other graders gave the same lot in the same round. For that, the first rounds of all kinds are one round, which includes the kinds that have no `repeat` rule.
- Times are in UTC. Commands exit with 1 if they fail, and 2 for a wrong command line.
