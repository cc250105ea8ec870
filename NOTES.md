# Notes

## Open questions about the spec
- **May a copy earn an approval of its own?** We say yes, but only on fresh sheets. If the sheets it came with counted, it would advance to Approved by itself, which is inheriting by another name.
- **Is a lab that was restored from a backup, or moved to another disk, a set of copies?** Nothing tells it from one, so we say yes: its lots go back to Received and need fresh sheets. To keep them, start a new journal by moving `.lots` aside, and each lot is judged again on its sheets.
- **Are two lots with word-for-word the same passing sheets a copy?** We say yes, since a copy can be made without its hidden files. A sample code or a date on one sheet tells them apart.
- **What if a lot took a shortcut while nobody was watching?** It gets the benefit of the doubt, if its sheets allow some route of legal moves. The same drag is refused when it's seen.

## Rules that must always hold
1. A lot stays in Approved only if its sheets satisfy the rules.
2. A copied folder never inherits the original's approval.
3. Putting a lot back never overwrites or loses anything, even during another drag or a crash.
4. Inferred history is always marked as inferred.
5. An illegal move is undone, with a note that says why, and a legal one is left alone.
6. A lot is never judged on a half-saved sheet.
7. A lot keeps its history through renames, restarts and crashes.
