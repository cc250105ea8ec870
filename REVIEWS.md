# Reviews

## 2027-01-06, at 9ccf6dd
There are three bugs, all about which lot is a copy of which. Each was seen in the built program on ext4, with a new lab's rules and `share roast sheets`, and again without that line. Run the commands in the lab, and let each step settle. `cp -r` copies a lot's tag, and `cp lot/*` doesn't.

A roast sheet has `level: light`. *Passing sheets* are moisture.sheet with `percent: 11`, cupping-ann.sheet with Ann's 84, and cupping-bo.sheet with Bo's 84.5, each with `sample:` and its lot's name.

### Bug 1. An uncupped lot is approved on its copy's sheets, and the copy loses its approval
1. Make Received/a with only a roast sheet. It goes to Roasted.
2. `cp -r Roasted/a Received/b`
3. Give `b` passing sheets of its own (and without `share`, its own roast sheet). Drag it from Cupped to Approved, which stands.
4. `cp Approved/b/*.sheet Roasted/a/`

**Right answer:** `b` stays in Approved, and `a` isn't approved on `b`'s sheets. SPEC.md says that approval is never inherited by copying, and NOTES.md has it as decided that the older folder is the original "unless the other had those sheets on record first", as `b` did.

**What it did:** `a` advanced to Cupped and then Approved by itself, with nothing about a copy in its history or in `why`. `b`, which nobody had touched, was returned to Cupped because `cupping-ann.sheet is a copy of another lot's sheet`.

### Bug 2. Two lots are approved on one lot's sheets, if the second had its roast sheet first
1. Make Received/a, and then Received/b, both empty.
2. Give `b` a roast sheet, and then give `a` the same one. Both go to Roasted.
3. Give `a` passing sheets, but with a moisture of 12.5. It stops in Cupped.
4. `cp Cupped/a/*.sheet Roasted/b/`
5. In rules.txt, change `between 10 and 12` to `between 10 and 13`.

**Right answer:** `a` is approved, and `b` is found to be its copy and stays in Cupped. NOTES.md says that an untagged copy is recognized once its sheets would pass under new rules, and that the lot that had them on record first is the original. That's just what happens if `a` gets its roast sheet first in step 2.

**What it did:** both advanced to Approved by themselves. The report has `Approved 2` and `Copies 0`, and counts Ann's and Bo's scores twice.

### Bug 3. An approved original is taken for a copy of its copy's copy, and loses its approval
1. Make Received/a with a roast sheet and passing sheets. It goes to Approved.
2. `mkdir Received/b; cp Approved/a/* Received/b/`, which is recognized as a copy of `a`.
3. `cp -r Roasted/b Received/c`, which is recognized as a copy of `b`. (Without `share`, both stay in Received.)
4. `echo 'level: medium' > Roasted/c/roast.sheet`
5. `echo 'level: medium' > Approved/a/roast.sheet`

**Right answer:** `a` stays in Approved and is nobody's copy. It's the oldest folder, it had its passing sheets on record first, and none of them has changed. It does stay if step 2 uses `cp -r`.

**What it did:** it withdrew the approval and returned `a` to Cupped. `why a` says `It's a copy of L3 "c", so it needs sheets of its own.` The report has 3 copies among 3 lots, and `a`'s scores are gone from the table of graders. After putting the old roast sheet back and restarting, a drag of `a` to Approved is still undone.

### For the owner to decide
Each of these was seen. README.md or NOTES.md names the first five, but they could hurt a lab.
1. **Should a copy's own sheet stop counting when its original later gets the same words?** Copy `b` was approved with its own moisture sheet, which said only `percent: 11`. Its original was then measured at `percent: 11` too, and `b`'s approval was withdrawn. A `sample:` line avoids that, but nothing asks for one.
2. **Should another lot's cupping sheets be enough to make a copy?** An untagged copy of an approved lot, given a new moisture sheet before it settled, went to Approved by itself on the original's scores. And of two copies of one lot, one was dragged to Approved on the other's pasted cupping sheets and its own moisture.
3. **Should a score be counted twice when the copy isn't recognized?** A shared roast sheet with Cy's score, pasted into a new folder, gave Cy 2 scores in the report. An untagged copy of a rejected lot is also taken for a new lot, and was rejected by itself on the other's scores.
4. **Should changing one word make a copied sheet count?** With only `sample: a` changed to `sample: c`, a copy's drag to Approved stood.
5. **Should a lab be able to share cupping sheets?** A copy of an approved lot was then dragged to Approved on its own moisture alone, and a copy of a rejected lot went to Rejected by itself.
6. **Should the same sheet count twice in one lot?** A lot with 79.5 and 80.4 waited in Cupped. Duplicating Bo's file as `cupping-bo (copy).sheet` raised its average to 80.1, and it went to Approved by itself.
7. **Should a copy list all its ancestors?** When each lot is copied from the one before, the 1,000th copy's `why` has 1,005 lines, the report has 500,500 inferred entries, and the journal takes 44 MB. It stayed fast.
8. **Should a name such as `L2` be refused as ambiguous?** With the first lot's folder named `L2`, `why L2` answers about the second lot.

### Tried, with no bug found
- Sharing: the main steps of the ticket's cases 1 to 4, its case 7, and a copy with every kind shared.
- 231 lots under about 960 random drags, 12 kills and a real watch overflow. No sheet was lost, and no wet lot or copy was left in Approved.
- Names with line breaks, bytes that aren't UTF-8, and 254 bytes; taken names; links and a pipe in place of a lot, a sheet or a note; folders nested past the longest path.
- A lot inside a new folder, and a stage that's renamed, swapped with another or dropped into one.
- Byte-order marks, CR LF, a 1 MiB sheet across a restart, and the largest `patience` and `audit`.
- A journal that's cut short, or replaced while in use, and bad questions beside 50 idle clients.

Files that belong to other users, power cuts and a full disk weren't tried.
