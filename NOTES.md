# Notes

## Open questions about the spec
None.

## Rules that must always hold
1. My laptop never applies a range across changes that it hasn't seen. It asks for repair.
2. No repair, or any other message, wipes out my measurement. It only goes when someone who has
   seen it corrects or removes the item.
3. An item that I deleted never comes back.
4. Once the network settles, everyone has the same quantities.
5. Nothing is counted twice, however often a message arrives.
6. A crash loses nothing that I entered, or that my laptop acknowledged.
7. Removing by name never touches an item while my laptop lists another with that name or a like
   one. A combined item is one item, with all of its parts' names.
8. A refused line changes nothing.
9. The edits of a script that keeps reusing one name, or like ones, don't slow down as it grows.
   This doesn't cover `show` or full copies. An edit of a combined item may take longer the more has
   been tied to it, but not the larger the takeoff is.
10. A combined item counts exactly once while any of it isn't removed, whoever combined what, in
    whatever order.
11. Combining and separating never lose a measurement, or bring back an item that I deleted.
12. Two items count as one only through ties that someone made, and that nobody who had seen them
    has undone.
13. While an item that I added still counts, neither its name nor a like one takes me to a
    colleague's separate item.
14. Preferring my own item only decides a line that would otherwise be refused for having several
    choices. A name with one choice means that one, whoever added it, unless a like name has the
    line refused.
15. One removal never takes away more than one added item.
16. A tie that I make by name never goes to a colleague's part when one of mine has that name.

## Other rules
- A correction made during a removal is set aside, and the item stays removed.
- Two additions of one name are two items. Until they're combined, both count, and the report points
  them out.
- Sending a range may cost more the more items and ties it carries, even removed ones, but not the
  more often they changed.
- Each gap may cost a full copy, even if one is already on its way.
- A crash loses only memory, and never the disk.
- The set of laptops is fixed for a run, and every laptop talks to every other.
- An estimator is taken to have seen a measurement as soon as their laptop has it.
- A laptop that has crashed or is offline sends nothing, and loses what arrives meanwhile. One that
  was offline is still offline after a restart.
- `--delay` limits a message's first copy. A repeat arrives up to that many ticks after it.
- A quantity isn't negative, and has at most three decimals. A count is a whole number. Anything
  else is refused, and never rounded.
- There are no units: everyone is taken to use the same ones.
- A correction changes only the quantity. To rename an item or change its kind, remove it and add
  another. An item that's added again after its removal is a new item.
- A removed item can't be corrected on a laptop that knows of the removal.
- A removed item of mine doesn't make the item that it's tied to mine.
- An item is only mine for a name if my part has just that spelling. So if my `Doors` is combined
  with a colleague's `doors`, the name `doors` is refused while I have a separate `DOORS` too.
- If the two words of a `combine` differ and both mean my item, as its name and its id do, the
  refusal is "those are already one item".
- If a name leaves no item to choose, the refusal is "that item was removed" if the laptop knows of
  a removed item with that name, and otherwise "this laptop doesn't have that item".
- A removed item isn't a part, so its id or name never means the item that it's tied to.
- If both of the items in a `combine` would be refused, the refusal is the first one's.
- An item with one part left can't be separated, so its ties to removed items stay. It's combined
  again if a tie to one of those arrives later.
- A combined item is marked "same name as another item" if any part's name is like that of a counted
  item outside it. Its remarks' order is conflict, combined with, same name.
- A combined item's conflict lists the measurements by laptop and then smallest first, with no
  laptop and quantity repeated.
- Laptops share a listing only if they also know of the same ties, even undone ones.
- The report only points out like names among counted items of one kind.
- Simultaneous corrections to the same quantity aren't shown as a conflict.
- A script with a line that can't be read doesn't start. A step that can't be taken stops it there.
- A script's lines end in LF or CR LF. Any other line break between two words is refused, even in a
  comment.
