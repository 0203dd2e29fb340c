# Notes

## Open questions about the spec
- **I correct an item while someone else deletes it. Which promise wins?** The spec says that a
  repair can neither wipe out my measurement nor bring back their deleted item. Both are kept: the
  item stays deleted and isn't counted, and my measurement is listed as set aside on every laptop.
- **Two estimators each add "north-wall". Is that counted twice?** A name doesn't say whether they
  measured the same thing, so these are two items and both count. The report points them out.
- **Can a crash lose a laptop's disk?** It's taken to lose only memory. A laptop whose disk is lost,
  or is restored from a backup, would reuse its numbers, and there's no rule for that. Its peers
  would acknowledge its new measurements without taking them, and nobody would be warned. The
  alternative is for such a laptop to rejoin under a new id.
- **Are "W1" and "w1" one name?** The report points them out as namesakes, but a script tells them
  apart. The alternative is to match either, which could edit an item that I didn't mean.
- **Does repair have to be cheap for a very large takeoff?** Each range that finds a gap costs a full
  copy, even if one is already on its way. README.md has the figures. The alternatives are to save the
  log, or to wait before sending another copy.

## Rules that must always hold
1. My laptop never applies a range across changes that it hasn't seen. It asks for repair.
2. No repair, or any other message, wipes out my measurement. It only goes when someone who has
   seen it corrects or removes the item.
3. An item that I deleted never comes back.
4. Once the network settles, everyone has the same quantities.
5. Nothing is counted twice, however often a message arrives.
6. A crash loses nothing that I entered, or that my laptop acknowledged.
7. Removing by name never touches an item while my laptop lists another with that name.
8. A refused line changes nothing.
9. A script that keeps reusing one name doesn't slow down as it grows.

## Other rules
- The set of laptops is fixed for a run, and every laptop talks to every other.
- An estimator is taken to have seen a measurement as soon as their laptop has it.
- A laptop that has crashed or is offline sends nothing, and loses what arrives meanwhile. One that
  was offline is still offline after a restart.
- `--delay` limits a message's first copy. A repeat arrives up to that many ticks after it.
- A quantity isn't negative, and has at most three decimals. A count is a whole number. Anything
  else is refused, and never rounded.
- There are no units: everyone is taken to use the same ones.
- A correction changes only the quantity. To rename an item or change its kind, remove it and add
  another. An item that's added again after its removal is a new item.
- A removed item can't be corrected on a laptop that knows of the removal.
- If a name leaves no item to choose, the refusal is "that item was removed" if the laptop knows of a
  removed item with that name, and otherwise "this laptop doesn't have that item".
- The report points out counted items of one kind whose names differ only in case, in how an accent
  was typed, or in characters that can't be seen. A script has to spell a name just as it was added.
- Simultaneous corrections to the same quantity aren't shown as a conflict.
- A script with a line that can't be read doesn't start. A step that can't be taken stops it there.
- A script's lines end in LF or CR LF. Any other line break between two words is refused, even in a
  comment.
