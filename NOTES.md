# Notes

## Open questions about the spec
None.

## Rules that must always hold
1. My laptop never applies a range across changes that it hasn't seen. It asks for repair.
2. My measurement only goes when someone who has seen it corrects or removes the item. No repair or
   other message wipes it out, and nor does combining or separating.
3. An item that I deleted never comes back, even by combining or separating.
4. Once the network settles, everyone has the same quantities.
5. Nothing is counted twice, however often a message arrives. A combined item counts exactly once
   while any of it isn't removed, whoever combined what, in whatever order.
6. A crash loses nothing that I entered, or that my laptop acknowledged.
7. Removing by name never touches an item while my laptop lists another with that name or a like
   one. A combined item is one item, with all of its parts' names.
8. A refused line changes nothing.
9. The edits of a script that keeps reusing one name, or like ones, don't slow down as it grows.
   This doesn't cover `show` or full copies. An edit of a combined item may take longer the more has
   been tied to it, but not the larger the takeoff is.
10. Two items count as one only through ties that someone made, and that nobody who had seen them
    has undone.
11. One removal never takes away more than one added item.
12. While an item that I added still counts, neither its name nor a like one takes me to a
    colleague's separate item.
13. My own item is only preferred among several choices. A name with one choice means that one,
    whoever added it, unless a like name has the line refused.
14. A tie that I make by name never goes to a colleague's part when one of mine has that name.

## Other rules

### The network
- The set of laptops is fixed for a run, and every laptop talks to every other.
- A laptop that has crashed or is offline sends nothing, and loses what arrives meanwhile. One that
  was offline is still offline after a restart.
- Each gap may cost a full copy, even if one is already on its way.
- `--delay` limits a message's first copy. A repeat arrives up to that many ticks after it.

### Edits
- A quantity isn't negative, and has at most three decimals, or none for a count. Anything else is
  refused, and never rounded. There are no units: everyone is taken to use the same ones.
- An estimator is taken to have seen a measurement as soon as their laptop has it.
- A correction changes only the quantity. To rename an item or change its kind, remove it and add
  another, which is a new item.
- A removed item can't be corrected on a laptop that knows of the removal. Its id or name never
  means the item that it's tied to, and it doesn't make that item mine.
- An item with one part left can't be separated, so its ties to removed items stay. It's combined
  again if a tie to one of those arrives later.

### Refusals
- A script with a line that can't be read doesn't start. A step that can't be taken stops it there.
- A script's lines end in LF or CR LF. Any other line break between two words is refused, even in a
  comment.
- If a name leaves no item to choose, the refusal is "that item was removed" if the laptop knows of
  a removed item with that name, and otherwise "this laptop doesn't have that item".
- If my `Doors` is combined with a colleague's `doors`, the name `doors` is refused while I have a
  separate `DOORS` too, since my part doesn't have just that spelling.
- If both of the items in a `combine` would be refused, the refusal is the first one's. If its two
  words differ and both mean my item, as its name and its id do, it's "those are already one item".

### What `show` prints
- Laptops share a listing only if they also know of the same ties, even undone ones.
- A counted item is marked "same name as another item" just if its name, or any part's, is like that
  of a counted item of the same kind outside it.
- A conflict lists the measurements by laptop and then smallest first, with no laptop and quantity
  repeated. Simultaneous corrections to the same quantity aren't shown as a conflict.
- A row's remarks are in the order conflict, combined with, same name.
