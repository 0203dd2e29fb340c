# Notes

## Open questions about the spec
- **Does rule 9 cover `show`?** It's taken to be about edits. Each `show`, like each full copy, goes
  through every item that was ever added, whatever their names. So a script that shows after every
  edit does slow down.

## Rules that must always hold
1. My laptop never applies a range across changes that it hasn't seen. It asks for repair.
2. No repair, or any other message, wipes out my measurement. It only goes when someone who has
   seen it corrects or removes the item.
3. An item that I deleted never comes back.
4. Once the network settles, everyone has the same quantities.
5. Nothing is counted twice, however often a message arrives.
6. A crash loses nothing that I entered, or that my laptop acknowledged.
7. Removing by name never touches an item while my laptop lists another with that name.
8. A refused line changes nothing.
9. A script that keeps reusing one name doesn't slow down as it grows.

## Other rules
- A correction made during a removal is set aside, and the item stays removed.
- Two additions of one name are two items. Both count, and the report points them out.
- Each gap may cost a full copy, even if one is already on its way.
- A crash loses only memory, and never the disk.
- The set of laptops is fixed for a run, and every laptop talks to every other.
- An estimator is taken to have seen a measurement as soon as their laptop has it.
- A laptop that has crashed or is offline sends nothing, and loses what arrives meanwhile. One that
  was offline is still offline after a restart.
- `--delay` limits a message's first copy. A repeat arrives up to that many ticks after it.
- A quantity isn't negative, and has at most three decimals. A count is a whole number. Anything
  else is refused, and never rounded.
- There are no units: everyone is taken to use the same ones.
- A correction changes only the quantity. To rename an item or change its kind, remove it and add
  another. An item that's added again after its removal is a new item.
- A removed item can't be corrected on a laptop that knows of the removal.
- If a name leaves no item to choose, the refusal is "that item was removed" if the laptop knows of a
  removed item with that name, and otherwise "this laptop doesn't have that item".
- The report points out counted items of one kind whose names differ only in case, in how an accent
  was typed, or in characters that can't be seen.
- A script has to spell a name just as it was added, so it tells `W1` from `w1`.
- Simultaneous corrections to the same quantity aren't shown as a conflict.
- A script with a line that can't be read doesn't start. A step that can't be taken stops it there.
- A script's lines end in LF or CR LF. Any other line break between two words is refused, even in a
  comment.
