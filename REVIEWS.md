# Reviews

## 2027-01-06, at a20e1f0: no bug found

### What was tried
- 20,000 random scripts (1.4 million lines) against a separate model of the rules in README.md,
  NOTES.md and the tickets. They had all five edits, shared names, crashes, offline laptops,
  `--keep` from 0, up to 100% loss and repeats, and the largest `--delay`. Every listing, refusal
  and exit code matched. Laptops only synced just before or in a `settle`, so edits made with
  messages still in flight were tried by 300 `stress` runs instead, which all passed.
- Odd quantities, the largest one twice in a total, names that look like script words or differ only
  in Unicode, CR LF, a byte order mark, empty and non-UTF-8 scripts, the program's own output as a
  script, and the edges of the options.
- Scripts of up to 1.2 million lines that keep reusing one name: on both laptops, with faults, with
  a peer offline, and with set-aside corrections piling up. None took over 5 seconds.

### For the owner to decide
None of these counts as a bug: README.md or NOTES.md allows each, but it could hurt a user. The
scripts start with `laptops ann bob`, and `;` separates their lines.

1. **A name that's spelled a little differently reaches a colleague's item, even to remove it.** Ann
   adds `café` with a separate accent (e, U+0301), and Bob adds it with U+00E9. After `settle`,
   `show` prints two names that look the same, and marks them "same name as another item". If Ann
   now types `remove café` with U+00E9, Bob's is removed for good, with no refusal. Likewise, with
   Ann's `Doors` and Bob's `doors`, `ann: correct doors 7` changes Bob's. Rules 7 and 13 only cover
   exact spellings. Should they cover all that `show` calls the same name?
2. **Once a colleague removes my item, its name means theirs, with no warning.**
   `ann: add count doors 6; bob: add count doors 9; settle; bob: remove @ann.1; settle;
   ann: correct doors 7` turns Bob's 9 into 7. Ann did nothing to change what her line means. Rule
   14 and the ticket's "a line that's accepted today does just what it did" both ask for this.
3. **Removing a duplicate can take the measurement out of the bid, and leave no trace in `show`.**
   That happens if each removes the other's copy at once, which README.md warns of. It also happens
   if Bob removes his `wall-N` without noticing that Ann has combined it with her `wall`: both go.
4. **A wrong `combine` can't be fully taken back after a correction.** `ann: add length wall 12;
   bob: add length wall 30; settle; bob: combine wall @ann.1; settle; ann: correct wall 13;
   ann: separate wall` leaves both walls at 13. Bob's 30 is gone, and isn't listed as a conflict.
5. **`remove` refuses a shared name,** though the ticket says to prefer mine "wherever a line gives
   an item by name". That clashes with an earlier ticket's must-hold rule (7), and is the open
   question in NOTES.md. The refusal loses nothing, and gives the ids.
6. **`ann: combine doors @ann.1` says "those are already one item"** while her `doors` and Bob's
   both count. If she meant Bob's by `doors`, that misleads her just as the ticket feared for
   `combine doors doors`.
7. **Large runs are costly.** With 100 laptops, adding 10,000 items and settling once took 25
   seconds and 4.3 GB, and 2,000 took 5 seconds and 860 MB. README.md's "100,000 items in under a
   second" held for 5 laptops. Combining 4,000 items into one, one at a time, took 2 seconds, and
   that grows with the square of their number, as README.md says.
8. **A disk that's lost or restored from a backup** can leave laptops silently different, as
   README.md warns. The command can't simulate that, so it wasn't tried.
