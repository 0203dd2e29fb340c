# Reviews

## 2027-01-06, at a20e1f0: no bug found

### What was tried
- 20,000 random scripts (1.4 million lines) against a separate model of the rules in README.md,
  NOTES.md and the tickets. They had all five edits, shared names, crashes, offline laptops,
  `--keep` from 0, up to 100% loss and repeats, and the largest `--delay`. Every listing, refusal
  and exit code matched. Laptops only synced just before or in a `settle`, so edits made with
  messages still in flight were tried by 300 `stress` runs instead, which all passed.
- Odd quantities, the largest one twice in a total, names that look like script words or differ only
  in Unicode, CR LF, a byte order mark, empty and non-UTF-8 scripts, the program's own output as a
  script, and the edges of the options.
- Scripts of up to 1.2 million lines that keep reusing one name: on both laptops, with faults, with
  a peer offline, and with set-aside corrections piling up. None took over 5 seconds.

### For the owner to decide
None of these counts as a bug: README.md or NOTES.md allows each, but it could hurt a user. The
scripts start with `laptops ann bob`, and `;` separates their lines.

1. **A name that's spelled a little differently reaches a colleague's item, even to remove it.** Ann
   adds `café` with a separate accent (e, U+0301), and Bob adds it with U+00E9. After `settle`,
   `show` prints two names that look the same, and marks them "same name as another item". If Ann
   now types `remove café` with U+00E9, Bob's is removed for good, with no refusal. Likewise, with
   Ann's `Doors` and Bob's `doors`, `ann: correct doors 7` changes Bob's. Rules 7 and 13 only cover
   exact spellings. Should they cover all that `show` calls the same name?
2. **Once a colleague removes my item, its name means theirs, with no warning.**
   `ann: add count doors 6; bob: add count doors 9; settle; bob: remove @ann.1; settle;
   ann: correct doors 7` turns Bob's 9 into 7. Ann did nothing to change what her line means. Rule
   14 and the ticket's "a line that's accepted today does just what it did" both ask for this.
3. **Removing a duplicate can take the measurement out of the bid, and leave no trace in `show`.**
   That happens if each removes the other's copy at once, which README.md warns of. It also happens
   if Bob removes his `wall-N` without noticing that Ann has combined it with her `wall`: both go.
4. **A wrong `combine` can't be fully taken back after a correction.** `ann: add length wall 12;
   bob: add length wall 30; settle; bob: combine wall @ann.1; settle; ann: correct wall 13;
   ann: separate wall` leaves both walls at 13. Bob's 30 is gone, and isn't listed as a conflict.
5. **`remove` refuses a shared name,** though the ticket says to prefer mine "wherever a line gives
   an item by name". That clashes with an earlier ticket's must-hold rule (7), and is the open
   question in NOTES.md. The refusal loses nothing, and gives the ids.
6. **`ann: combine doors @ann.1` says "those are already one item"** while her `doors` and Bob's
   both count. If she meant Bob's by `doors`, that misleads her just as the ticket feared for
   `combine doors doors`.
7. **Large runs are costly.** With 100 laptops, adding 10,000 items and settling once took 25
   seconds and 4.3 GB, and 2,000 took 5 seconds and 860 MB. README.md's "100,000 items in under a
   second" held for 5 laptops. Combining 4,000 items into one, one at a time, took 2 seconds, and
   that grows with the square of their number, as README.md says.
8. **A disk that's lost or restored from a backup** can leave laptops silently different, as
   README.md warns. The command can't simulate that, so it wasn't tried.

## 2027-01-06, at fd4d531: one bug, which costs time, and no wrong answer

### Bug: with a large `--keep` and a laptop away, reusing one name takes minutes

    { echo 'laptops ann bob cy;cy: offline;ann: add length wall 1'
      seq 100000 | sed 's/.*/ann: correct wall &;settle/'
      echo 'cy: online;settle;show'; } | tr ';' '\n' > script
    tmp/main play script --keep 100000

**The right answer** is the listing within seconds. The takeoff has one item, so no message carries
more than one. An earlier ticket says that "a script that keeps reusing one name doesn't slow down
as it grows". That's now rule 9 in NOTES.md, which excuses `show` and full copies, and this script
has at most a few of those, at its end.

**The program** printed the right listing after 165 seconds. 25,000 rounds took 12 seconds, and
50,000 took 43, so twice the script takes about four times as long. The 100,000 rounds took 32
seconds with `--keep 10000`, 0.6 with the default `--keep`, and 0.2 with Cy online. It's as slow if
Cy has crashed and `run 5` replaces `settle`. Rounds of `ann: add length wall 1; ann: remove wall;
settle` are worse: 25,000 took 94 seconds, against 0.6 with the default.

Rule 9 speaks of edits, and could be read as leaving out `settle` and `run`. It's counted as a bug
even so: test/long.sh times rounds with `settle` at this very size, raising `--keep` is the way to
spare an absent laptop a full copy, and README.md's list of costs doesn't warn of it.

### What was tried
- Edits made while messages are in flight, which the last review's model left out. 4,000 random
  scripts, with 1 to 7 laptops and every fault, were replayed from `--trace` through a separate
  model of the protocol and of names. All 120,000 listings and 76,000 refusals matched, and so did
  the numbers in all 1.8 million delivered messages, which depend on when the log is discarded.
- Laptop names that resemble ids or script words (`ann.1`, `@ann`, `show`, `a:`), Unicode spaces in
  names, and capitals in other alphabets.
- A script cut short at every byte, given twice, read through a link, a broken link, a loop of links
  and a pipe, a folder as a script, and output to a full disk.
- `stress` with one laptop, no edits, 100% crashes and outages, and long delays. A billion idle
  ticks, 100 different listings in one `show`, and a row of 16,384 parts among as many other rows.

### For the owner to decide
The documents allow each of these, but it could hurt a user. The numbers go on from the last review,
and the scripts are written as they are there.

9. **A correction made just after `combine` can lose to an older number.** `ann: add length wall 10;
   ann: correct wall 11; ann: correct wall 12; bob: add length wall 12; settle;
   ann: combine wall @bob.1; bob: correct wall 20; settle` counts 12, though Bob had seen that when
   he entered 20. Ann's wall has more revisions behind it. `show` does list the conflict.
10. **Combining two items of my own can tie a colleague's instead.** `ann: add count doors 6;
    bob: add count doors 9; bob: add count d2 9; settle; ann: combine doors @bob.1; settle;
    ann: separate doors; bob: combine doors d2; settle` leaves Bob's `d2` tied to Ann's `doors`, and
    not to his, since a tie goes to the first part with the name. His 9 counts twice, and her 6 not
    at all. `bob: correct d2 10` then replaces her 6 for good. Should the tie go to my own part?
11. **`separate` doesn't save my item from a removal made at the same time.**
    `ann: add length wall 12; bob: add length wall 30; settle; ann: combine wall @bob.1; settle;
    bob: separate wall; ann: remove wall; settle` leaves an empty takeoff. Unlike a correction, his
    separating leaves nothing set aside, so nothing tells him that his 30 went.
12. **A pasted no-break space (U+00A0) is part of a name.** If Ann adds `wall` with one after it,
    and Bob adds a plain `wall`, her `remove wall` removes his for good, with no refusal. That's
    another way into gap 1. And `north-wall` with a non-breaking hyphen (U+2011) looks just like the
    plain one, but both count with no "same name as another item".
13. **`stress --laptops 100 --delay 100` takes 2 GB** and 36 seconds for its 1,000 edits. README.md
    gives 180 MB at the default delay, and only says in general that copies in flight take memory.
