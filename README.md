# Shared Takeoff Delta Exchange

A *takeoff* is the list of lengths, areas and counts that estimators measure from a building's
drawings to price a bid. When several estimators share one, each has a copy on their own laptop.
This program has the rules that keep those copies in step: the laptops exchange numbered changes,
and fall back to a full copy when some are missing.

**The laptops are simulated,** and so is their network, which loses, delays and repeats messages.
You write a script of what each estimator does, and the program shows what each laptop then has.

It's proved that a laptop never applies changes across a gap, and that a repair never wipes out an
unsent measurement or brings back a removed item. It's also proved that once the network settles,
the laptops on it have the same quantities, with nothing counted twice. Reading a script, finding an
item by name and printing are only tested. [What's proved](#whats-proved) has the details.

## Running a script

In this script, examples/first-bid.txt, Ann and Bob correct the same wall while they're apart.

    laptops ann bob

    ann: add length north-wall 12.5
    ann: add count doors 6
    settle

    # Bob takes his laptop to the site, and both keep working.
    bob: offline
    bob: correct north-wall 12.75
    bob: add area roof 95.2
    ann: correct north-wall 13
    ann: remove doors
    show

    bob: online
    settle
    show

Build the program with `stet build`, and play the script:

    tmp/main play examples/first-bid.txt

This is all that it prints:

    ann:
      @ann.1  length  north-wall  13
      totals: length 13, area 0, count 0
    bob (offline):
      @ann.1  length  north-wall  12.75
      @ann.2  count   doors           6
      @bob.1  area    roof         95.2
      totals: length 12.75, area 95.2, count 6
    ann, bob:
      @ann.1  length  north-wall    13  conflict: ann 13, bob 12.75
      @bob.1  area    roof        95.2
      totals: length 13, area 95.2, count 0

The first `show` lists the laptops separately, since they differ. By the second they agree, and
share a listing. Bob's roof has arrived, and Ann's doors stay removed. Her 13 counts for the wall,
and his 12.75 is listed as a conflict. Each row starts with the item's id, such as `@ann.1` for the
first item that Ann added. examples/site-visit.txt is a longer script, with a crash and a repair.

| A script's line | What it does |
|-|-|
| `laptops ann bob cy` | Names the laptops, at most 100. It comes first |
| `ann: add length north-wall 12.5` | Adds a `length`, an `area` or a `count`. A name is one word |
| `ann: correct north-wall 13` | Corrects an item, given by its name or by an id such as `@ann.1` |
| `ann: remove north-wall` | Removes an item that isn't combined, or dismisses what's set aside |
| `ann: combine north-wall wall-N` | Ties two items of one kind, so that they count once |
| `ann: separate north-wall` | Lets each part of a combined item count by itself again |
| `ann: offline`, `ann: online` | An offline laptop still takes edits |
| `ann: crash`, `ann: restart` | A crashed one doesn't, and loses what was only in memory |
| `run 30` | Lets 30 ticks pass, with faults. Edits take no time |
| `settle` | Runs with no new faults until the reachable laptops are in step |
| `show` | Prints each laptop's takeoff |
| `# a comment` | Is skipped |

Add `--trace` to print every message, or `--loss 50 --seed 7` to try a worse network. `--help` lists
the other options.

The other command, as in `tmp/main stress --laptops 5 --edits 2000`, makes random edits of all five
kinds while laptops crash and go offline. It then lets the network settle, and *audits* every laptop
against a record of what was entered.

The exit code is 1 for a mistake in a script or a failed audit, and 2 for a wrong option or a file
that can't be read. More than 100 laptops is a mistake in a script, or a wrong option to `stress`.

## How the laptops stay in step

- A laptop numbers each change to its copy, including those that it learns from a peer, so news
  travels on without its author. Every 5 ticks it sends each peer a *range* that covers what that
  peer hasn't acknowledged, with each changed item or tie in it once.
- If a range leaves a gap after the last change that the receiver has from that sender, the receiver
  asks for repair. It gets a full copy, which it merges just as it would a range.
- A change leaves the log when every peer has acknowledged it, or when the log is over `--keep`
  changes. A removed item or an undone tie leaves a small record for good.
- The takeoff and its counters are saved before anything is sent. A crash loses only the log and the
  acknowledgments, so a peer that was behind gets a full copy.
- Of simultaneous corrections, the one with the most revisions behind it counts, and then the larger
  quantity. All of them are listed as a *conflict* until someone corrects the item again.
- If an item is corrected and removed at once, it stays removed. The correction is listed as *set
  aside* until someone removes the item again.

**A laptop whose disk is lost, or restored from a backup, can't carry on as the same laptop.** It
would give its new changes numbers that it has already used. The others would take them for repeats,
and acknowledge them without taking them in. The laptops could then show different quantities with
nothing left to send, and nobody would be warned. A new item could also get an old one's id.

## If two of you measured the same thing

Two additions are two items, even if they have one name. Both count until they're combined, and
`show` marks those of one kind with "same name as another item".

**Combine a duplicate. Don't remove it.** If Ann and Bob each remove the other's copy of a wall
before their laptops are in step, both are gone for good. If each combines them, the wall counts
once. Both measurements are kept, and `separate` takes it back if they weren't the same wall.

- Items that are tied, directly or through others, even removed ones, are one *combined item*. Those
  that aren't removed are its *parts*. With one part left, it's an ordinary item.
- It has one row, with the id and name of its first part. Of all its parts' measurements, the one
  with the most revisions counts, and then the largest. `correct` settles a conflict, since it acts
  on every part that the laptop knows of.
- **A correction made during a colleague's `combine` can lose to an older number** that has more
  revisions. Say that Ann has corrected her wall twice, to 12, and Bob has added his own. If she
  combines them while he corrects his to 20, her 12 counts, even though he had seen it. `show` lists
  both numbers as a conflict.
- **`remove` refuses a combined item,** by name or by id, and gives its parts' ids. Separate it
  first, and then remove the part that you meant. A refusal for several choices comes before this.
- A removed item's measurements never count, and what's set aside on it is listed and dismissed by
  itself. If Ann combines two walls while Bob removes one, the other still counts.
- `separate` undoes every tie in the item that the laptop knows of. One that it hadn't heard of
  stays. A correction that was made while the parts were combined stays on each of them.

## Which item a name means

`correct`, `combine` and `separate` choose among the laptop's counted items with exactly that name.
**If there are several, and exactly one is yours, the name means yours.** So if Ann and Bob each add
`doors`, `ann: correct doors 7` corrects hers, and `ann: correct @bob.1 7` corrects his.

- An item is yours if it was added on your laptop. Correcting or combining a colleague's doesn't
  make it yours. A combined item is yours, for a name, if you added one of its parts with that name.
- If there's just one item, the name means that one, whoever added it. So once Ann's `doors` is
  removed, `doors` means Bob's.
- If none of several is yours, or more than one is, the line is refused. So is
  `combine doors doors`: write `combine doors @bob.1`.
- **A name that looks like yours doesn't reach a colleague's item.** If the item isn't yours, and a
  separate counted one is yours under a like name, the line is refused. So if Ann has `Doors`, she
  needs the id of Bob's `doors`, even to combine the two.
- Any part's id or name means the whole combined item. A new tie goes to the part whose id was
  given. For a name, it goes to the first part that you added with that name, or if you added none,
  to the first part with it. So it stays with your part if a colleague separates the item meanwhile.

**`remove` never prefers yours,** since a removal is for good. It chooses among the items with that
name that `show` would list for the laptop, whether they're counted or set aside. If it lists
another with that name or a like one, the line is refused.

Each of these refusals gives the ids of all the items with that name or a like one, in the report's
order: the listed ones for `remove`, and otherwise the counted ones.

Names are *alike*, whatever their items' kinds, if they differ only in case, in how an accent was
typed, in characters that can't be seen, or in a no-break or other space at either end. **Other
lookalikes aren't recognized,** such as a non-breaking hyphen for a plain one, or a Cyrillic letter
for a Latin one. A name never means an item that's spelled differently, so `w1` doesn't find `W1`.

## What's proved

The compiler has proved these for any number of laptops, and any order of edits, losses, repeats and
restarts. The numbers are those of the rules in NOTES.md. A measurement *stands* if the laptop keeps
it as current. That doesn't mean that it counts: it may have lost a conflict, or be set aside.

1. A range that leaves a gap changes nothing, and is answered by a request for repair. That request
   is answered by the whole takeoff. A laptop really has every change that it acknowledges.
2. My measurement stands on my laptop, sent or not, until someone corrects or removes the item on a
   laptop that has that measurement. No other laptop gives it up sooner. An item only stops
   counting, by itself or as a part of a combined item, if someone removed it.
3. An item that a laptop knows to be removed is never counted there again.
4. `settle` ends, and then the laptops that are running and online have the same measurements, ties,
   quantities and totals. If that's every laptop, they count just the items that were added and not
   removed, by themselves or as parts. The measurements that stand are then just those that were
   entered and not replaced. Among an item's, the one with the most revisions counts, and then the
   largest.
5. Each addition gets an id of its own, also after a restart, and no laptop has an item that nobody
   added. A message with nothing new in it leaves the takeoff as it was, and a total adds one
   quantity for each item, ordinary or combined.
6. A crash and a restart keep the takeoff, with its ties, and its counters.

These are proved of combined items:

- On every laptop, at any time, a total has exactly one part of each combined item that has any
  left (rule 5). That part has the measurement with the most revisions, and then the largest. An
  item's parts are just the items that ties connect it to and that aren't removed.
- Combining and separating leave every measurement and every removal as it was (rules 2 and 3). So
  separating doesn't undo a correction or a removal that was made in between.
- A tie only holds if someone combined those two items, and is only undone if someone separated an
  item while their laptop had that tie in it (rule 10). It never holds again on a laptop that knows
  it was undone. Once every laptop has settled, just the ties that were made and not undone hold.
- A removal takes away only the one added item that it's given, and no other edit takes away any
  (rule 11). It's refused if the laptop knows that item to be one of several parts.

These smaller things are proved too:

- Once its items have been found, an edit is refused just when it breaks a rule, as a count that
  isn't whole or a correction of a removed item does. That refusal changes nothing.
- An addition or a correction counts on its laptop with the name, kind and quantity that were
  entered. A correction reaches each part that the laptop knows of, and a removal just its one item.
  Both leave every other item and every tie alone. Combining adds one new tie, and separating undoes
  just the known ties in that item.
- A range starts just after what the peer has acknowledged, or where the log does if that's later.
  It carries only the items and ties that have changed since.
- Nothing that the network does makes a laptop lose any of its takeoff. A message changes nothing on
  a laptop that has crashed or is offline, and `settle` takes no laptop offline.
- Two steps of choosing by name are right. If several items are found and they're all parts of one,
  the first is chosen, and otherwise none is. The check that other items are all in the chosen
  item's row is exact. Finding those items and using the answers are only tested.
- No run starts with more laptops than the limit. That the limit is exactly 100 is only tested.
- `stress` exits with 0 only if its audit passed.

### Where the proofs stop

- The proofs start once a line has become an edit of a known item, and end at the laptop's takeoff.
  So it isn't proved that a line acts on the laptop and the item that you meant, or that `show`
  prints the right quantities, conflicts and set-aside measurements.
- The disk is simulated, and never fails. A crash comes between edits and messages, and never in
  the middle of a save.
- Messages are lost, delayed and repeated, but never damaged or forged.
- `settle` is proved to end, but not to be quick. Once the messages in flight have arrived, its
  limit is 13 ticks, and up to 26 more for each laptop and each change that it has yet to learn in
  full. Real runs take far fewer. The proof leaves out what the command does alongside, such as
  printing a trace.
- No proof rules out a panic. Indexes, overflow and `require` lines are checked as the program runs
  wherever the compiler can't prove them safe.

## What's only tested

- Tests check that retries get through while the faults go on, that the log is discarded neither
  early nor late, that a restart loses it, and that a laptop stops and starts when it's told to.
- They check that the search for an item's parts ends, and that parts and ranges are in order.
- They cover the script language, the options, the network's faults, the audit, which names are
  alike, which reason a refusal gives, and all that's printed.
- Which item a name means (rules 7, 12, 13 and 14) is compared with what `show` prints, in runs of
  up to 500 random moves. Those also check that a line refused for its name changes nothing
  (rule 8).
- Speed (rule 9) is timed by test/long.sh, on scripts that keep reusing a name, and by test/away.sh,
  on large logs while a laptop is away.

The main test compares every laptop, after each random step, with a plain model that has no numbers
or merging. The audit in `stress` works out its own revisions, parts and totals. It does rely on a
laptop to number each tie, and to say which of the entered measurements, removals and ties it was
showing at each edit.

## What it costs

With a few laptops, a takeoff of 100,000 items plays in under a second. Each repair copies the whole
takeoff, so `stress` slows as it grows: 10,000 edits take under a second, and 80,000 about a minute.
Each copy in flight takes memory too: 100,000 items need about 160 MB, or 780 MB with `--delay 300`.

**Many laptops cost far more,** since each passes every change on to every other. With 100, settling
2,000 items takes about 860 MB. `stress` then takes about 25 seconds and 270 MB for its 1,000 edits,
and `stress --delay 100` takes 2 GB.

**Sending a range costs more the more items and ties it carries, even removed ones, but not the more
often they changed.** The search for each skips its repeats in a few dozen steps, even in a log of
millions. So with a laptop away and `--keep 100000`, 100,000 rounds of correcting one item and
settling take under half a second. But that laptop's range is built again every 5 ticks. If each
round adds and removes a new item, 5,000 rounds take 3 seconds, and twice as many take four times as
long, until `--keep` limits the range.

An edit of a combined item goes through all that's tied to it. So combining 3,000 items one at a
time takes about half a second, and ten times as many would take a hundred times as long.

## Where the code is

Start with src/node.stet, which has the replication rules. All of these are in src/.

| Files | What they have |
|-|-|
| node_edits, change_log, takeoff, entry, ties | A laptop's edits, its log and its copy |
| cluster, network, timetable | The simulation |
| main, script, playback, report, stress, audit | The two commands |
| choice, catalog, likeness | Which item a name means |
| history, specs/, proofs/ | What only the claims and proofs use |
| cases/ | Tests that play scripts, by subject |

To check a change, run `stet prove --thorough`, and then `stet test --thorough --scripts`.
