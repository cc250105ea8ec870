# Reviews
Bugs 1, 2, 3, 5 and 6 have since been fixed, and questions 1 and 11 settled. README.md gives the rest as limits.

## 2027-01-06, at 9ccf6dd
There are three bugs, all about which lot is a copy of which. Each was seen in the built program on ext4, with a new lab's rules and `share roast sheets`, and again without that line. Run the commands in the lab, and let each step settle. `cp -r` copies a lot's tag, and `cp lot/*` doesn't.

A roast sheet has `level: light`. *Passing sheets* are moisture.sheet with `percent: 11`, cupping-ann.sheet with Ann's 84, and cupping-bo.sheet with Bo's 84.5, each with `sample:` and its lot's name.

### Bug 1. An uncupped lot is approved on its copy's sheets, and the copy loses its approval
1. Make Received/a with only a roast sheet. It goes to Roasted.
2. `cp -r Roasted/a Received/b`
3. Give `b` passing sheets of its own (and without `share`, its own roast sheet). Drag it from Cupped to Approved, which stands.
4. `cp Approved/b/*.sheet Roasted/a/`

**Right answer:** `b` stays in Approved, and `a` isn't approved on `b`'s sheets. SPEC.md says that approval is never inherited by copying, and NOTES.md has it as decided that the older folder is the original "unless the other had those sheets on record first", as `b` did.

**What it did:** `a` advanced to Cupped and then Approved by itself, with nothing about a copy in its history or in `why`. `b`, which nobody had touched, was returned to Cupped because `cupping-ann.sheet is a copy of another lot's sheet`.

### Bug 2. Two lots are approved on one lot's sheets, if the second had its roast sheet first
1. Make Received/a, and then Received/b, both empty.
2. Give `b` a roast sheet, and then give `a` the same one. Both go to Roasted.
3. Give `a` passing sheets, but with a moisture of 12.5. It stops in Cupped.
4. `cp Cupped/a/*.sheet Roasted/b/`
5. In rules.txt, change `between 10 and 12` to `between 10 and 13`.

**Right answer:** `a` is approved, and `b` is found to be its copy and stays in Cupped. NOTES.md says that an untagged copy is recognized once its sheets would pass under new rules, and that the lot that had them on record first is the original. That's just what happens if `a` gets its roast sheet first in step 2.

**What it did:** both advanced to Approved by themselves. The report has `Approved 2` and `Copies 0`, and counts Ann's and Bo's scores twice.

### Bug 3. An approved original is taken for a copy of its copy's copy, and loses its approval
1. Make Received/a with a roast sheet and passing sheets. It goes to Approved.
2. `mkdir Received/b; cp Approved/a/* Received/b/`, which is recognized as a copy of `a`.
3. `cp -r Roasted/b Received/c`, which is recognized as a copy of `b`. (Without `share`, both stay in Received.)
4. `echo 'level: medium' > Roasted/c/roast.sheet`
5. `echo 'level: medium' > Approved/a/roast.sheet`

**Right answer:** `a` stays in Approved and is nobody's copy. It's the oldest folder, it had its passing sheets on record first, and none of them has changed. It does stay if step 2 uses `cp -r`.

**What it did:** it withdrew the approval and returned `a` to Cupped. `why a` says `It's a copy of L3 "c", so it needs sheets of its own.` The report has 3 copies among 3 lots, and `a`'s scores are gone from the table of graders. After putting the old roast sheet back and restarting, a drag of `a` to Approved is still undone.

### For the owner to decide
Each of these was seen. README.md or NOTES.md names the first five, but they could hurt a lab.
1. **Should a copy's own sheet stop counting when its original later gets the same words?** Copy `b` was approved with its own moisture sheet, which said only `percent: 11`. Its original was then measured at `percent: 11` too, and `b`'s approval was withdrawn. A `sample:` line avoids that, but nothing asks for one.
2. **Should another lot's cupping sheets be enough to make a copy?** An untagged copy of an approved lot, given a new moisture sheet before it settled, went to Approved by itself on the original's scores. And of two copies of one lot, one was dragged to Approved on the other's pasted cupping sheets and its own moisture.
3. **Should a score be counted twice when the copy isn't recognized?** A shared roast sheet with Cy's score, pasted into a new folder, gave Cy 2 scores in the report. An untagged copy of a rejected lot is also taken for a new lot, and was rejected by itself on the other's scores.
4. **Should changing one word make a copied sheet count?** With only `sample: a` changed to `sample: c`, a copy's drag to Approved stood.
5. **Should a lab be able to share cupping sheets?** A copy of an approved lot was then dragged to Approved on its own moisture alone, and a copy of a rejected lot went to Rejected by itself.
6. **Should the same sheet count twice in one lot?** A lot with 79.5 and 80.4 waited in Cupped. Duplicating Bo's file as `cupping-bo (copy).sheet` raised its average to 80.1, and it went to Approved by itself.
7. **Should a copy list all its ancestors?** When each lot is copied from the one before, the 1,000th copy's `why` has 1,005 lines, the report has 500,500 inferred entries, and the journal takes 44 MB. It stayed fast.
8. **Should a name such as `L2` be refused as ambiguous?** With the first lot's folder named `L2`, `why L2` answers about the second lot.

### Tried, with no bug found
- Sharing: the main steps of the ticket's cases 1 to 4, its case 7, and a copy with every kind shared.
- 231 lots under about 960 random drags, 12 kills and a real watch overflow. No sheet was lost, and no wet lot or copy was left in Approved.
- Names with line breaks, bytes that aren't UTF-8, and 254 bytes; taken names; links and a pipe in place of a lot, a sheet or a note; folders nested past the longest path.
- A lot inside a new folder, and a stage that's renamed, swapped with another or dropped into one.
- Byte-order marks, CR LF, a 1 MiB sheet across a restart, and the largest `patience` and `audit`.
- A journal that's cut short, or replaced while in use, and bad questions beside 50 idle clients.

Files that belong to other users, power cuts and a full disk weren't tried.

## 2027-01-06, at 9155d76
This review looked where the one above didn't: corrections, rounds, the report, the first moments after a start, blank forms and a failing disk. There are six more bugs. None lost a file, or left a lot in Approved on failing sheets. The three above are still open, since the code hasn't changed.

Each was seen in the built program on ext4, with a new lab's rules. *Passing sheets* are as above, and each step is left to settle unless it says otherwise.

### Bug 4. In a large lab that uses blank forms, a few new sheets stop the daemon for over a minute
README.md says to keep blank templates outside the stages, and gives timings for 30,000 lots. Here the forms are moisture.sheet with `sample:` and `percent:`, and cupping-ann.sheet and cupping-bo.sheet with `sample:`, `grader:` and `score:`, all left blank.
1. With the daemon stopped, make 30,000 lots in Received, each with those forms. Start it, and let it take them in.
2. Stop it. Give each lot a roast sheet and passing sheets, move it to Approved, and start it.
3. Make 50 new lots with the blank forms.
4. Give each of the 50 a roast sheet with its own `sample:`, and run `lots board` until nothing is left to be checked.

**Right answer:** a few seconds, with questions answered meanwhile. If each form has its lot's name after `sample:` from the start, step 1 takes 18 s, step 4 takes 6 s, nearly all of it settling, and every answer comes within a second.

**What it did:** step 1 took 14 minutes, and step 4 took 77 s. In step 4, `lots board` failed after a minute with `the peer timed out`. With 10,000 lots still on blank forms, 200 roast sheets took 30 s in place of 1 s, and with 3,000 they took 5 s (both with `settle 100ms`).

### Bug 5. Clearing out a copy's sheets counts as corrections by the original's graders
1. Make Received/a with a roast sheet and passing sheets. It goes to Approved.
2. `cp -r Approved/a Received/b`
3. Remove `b`'s copied cupping sheets, so that other graders can cup it.
4. Do steps 2 and 3 for four more copies, and run `lots report`.

**Right answer:** Ann and Bo each have 1 score and 0 corrections, since neither changed anything. README.md says that "the table of graders leaves out what was copied", and the ticket says that copying a folder is how graders start the next lot.

**What it did:** Ann and Bo each have 1 score and 5 corrections. It's the same with `share roast sheets`.

### Bug 6. A lot that's sent back just after a start is approved again by itself
1. Make Received/a with a roast sheet and passing cupping sheets, but no moisture sheet. It stops in Cupped.
2. Stop the daemon. Add the passing moisture sheet, and `mv Cupped/a Approved/`.
3. Start the daemon, and a second later, `mv Approved/a Cupped/`.

**Right answer:** `a` stays in Cupped. NOTES.md says that a lot that a grader sends back doesn't advance by itself, and that a change that's found in the same look doesn't count. Its history has the inferred move to Approved, and the drag back. That's just what happens if the drag comes five seconds after the start.

**What it did:** `a` went back to Approved by itself. Its history has neither drag, though the daemon was watching for the second, and only says `advanced automatically to Approved/a`.

### Bug 7. Mending a typo in a free note counts as correcting a number
1. Make the lot in step 1 of bug 6, with the line `Cuped at 10:30` at the end of Ann's sheet.
2. Change `Cuped` to `Cupped`.
3. Add the passing moisture sheet.

**Right answer:** it goes to Approved by itself, as it does if the note says `10.30`. README.md says that such lines are free notes, and that `unless corrected` is about a number that "has been changed or removed". None was.

**What it did:** it stays in Cupped, and `why` says `a grader has to drag it there, because one of its numbers was corrected`. The history has `correction: cupping-ann.sheet changed: cuped_at_10 30 -> cupped_at_10 30`, and the report gives Ann a correction.

### Bug 8. A renamed sheet counts as corrected if another sheet takes its old name
1. Make Received/a with a roast sheet and passing sheets, but with 81 from Bo. It stops in Cupped, and may have round 2.
2. Stop the daemon. Rename the cupping sheets to cupping-ann-1.sheet and cupping-bo-1.sheet.
3. Save a new cupping-ann.sheet and cupping-bo.sheet, each with its grader, `round: 2` and `score: 83`. Start the daemon.

**Right answer:** it goes to Approved by itself with no corrections, as it does if the daemon is running and step 2 has settled. Both first scores are still there, unchanged. README.md says that adding a round isn't a correction, and NOTES.md that renaming a sheet isn't.

**What it did:** it stays in Cupped `because one of its numbers was corrected`, and the report gives Ann and Bo a correction each. Swapping the names of two cupping sheets, with the daemon running, is also recorded as two corrections.

### Bug 9. A grader's correction is missing from their row if the sheet was unreadable in between
1. Make the lot in step 1 of bug 8.
2. Change Bo's score to 84, and save it in Latin-1 with a note that has `café`. Then save the same text in UTF-8.

**Right answer:** the report has 1 correction, and it's in Bo's row.

**What it did:** it has `Corrections 1`, but Ann and Bo both have 0.

### For the owner to decide
Each of these was seen.

9. **Should a sheet whose kind no rule reads be pointed out?** A lot with passing sheets and Cy's 60 went to Approved by itself when Cy's sheet was named `cupping–cy.sheet` with an en dash, `cupping,cy.sheet` or `CuppingCy.sheet`, or had a space in front. The report still counts the 60.
10. **Should blanks inside a name make a different grader?** `Ann Lee` counted as two graders when one sheet had two spaces or a no-break space in the name, and the lot went to Approved by itself. So did `Ann` and `Ann.`.
11. **Should replacing a copy's sheets count as correcting it?** A copy whose copied sheets were removed, and which then scored 70 twice, wasn't rejected by itself, `because one of its numbers was corrected`. Any lot that's started from a cupped one will be so, and adds to the report's `Corrections`.
12. **Should a sheet with hard links be watched more closely?** After `cp -al Approved/a Received/b`, saving a moisture of 15 in `b` changed `a`'s sheet too. `a` stayed in Approved, with no warning from `why`, until the daemon was restarted. README.md leaves such changes to `audit`, which is every five minutes.
13. **Should the median of an even number of lots be halfway between the middle two?** For lots decided in 0 s and 10 s, the report has 10 s.

### Tried, with no bug found
- A journal write that fails partway, by a limit on file size, with a drag meanwhile and a restart afterward. Running out of file descriptors during a look.
- A lab that's watched through a link. If the link is removed or the lab's parent is renamed, the daemon stops and says why. A link, a pipe or a folder as rules.txt.
- A lab inside a lot, lots nested three deep, two lots swapped in one step, and archived lots that come back inside a folder with a changed sheet.
- Numbers with four places, a comma, an exponent, a sign or 40 digits. Graders' names in two Unicode forms. A copy that's saved again with a byte-order mark and CR LF. Lots named `...`, `-x`, `.lots` and `x.sheet`.
- A drag during a stalled save, and 127,000 opens for writing while the daemon kept rereading the sheet.
- A 9 MB history across a restart, a 2 MB board, and `lots simulate` with 6 to 96 graders.

Other users' files, power cuts and a disk that's really full still weren't tried.
