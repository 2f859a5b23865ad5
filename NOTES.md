# Notes

## Open questions about the spec
None.

## Rules that must always hold
1. Until its deadline, my item reads back as I last wrote it, however often it has moved, unless I freed it or cleared the arena.
2. Once my item has expired or been freed, its handle never reads anything again, least of all someone else's item.
3. A segment is reclaimed only when all its items are freed or expired.
4. Segments merge only when their survivors fit in one, and their time bands are compatible.
5. Expiry costs the same for a segment of ten thousand items as for a segment of one.
6. My item's space is back soon after its deadline: the nearer the deadline was, the sooner.
7. If I change nothing, space becomes available exactly when the forecast said.
8. A save (`replace`, `append`, `replace_until` or `append_until`) is all or nothing. Either my handle reads exactly the new bytes until the deadline that I asked for, or the save is refused and has done nothing but reclaim what was due.
9. A save never changes another item's bytes or deadline, and never brings back one that has gone.
10. Right after a clear, no item can be read, and the whole capacity is free. Every item counts as freed, so rule 2 holds for it.
11. Clearing takes about as long for segments of ten thousand items as for segments of one.
12. Whenever a call takes both times, I give the deadline first.
13. An arena that I size as README.md advises never says `:full` for the load that I sized it for.
14. A copy of an arena answers as the original would, and changing one never changes the other.

## Other rules
The owner has settled these:
- An item is readable while `now < deadline`, and so not at the very instant of its deadline.
- Time bands are compatible if they end at the same instant, even if one was wide and the other narrow when their items arrived.
- A segment is "mostly empty", and may merge, when less than half of it holds items that haven't been freed.
- An item can't be larger than a segment.
- An expired item stays unreadable to a caller that passes an old time only once a call that edits the arena has reached its deadline. Until then, a read with an earlier `now` finds it.
- A handle is eight bytes, with no arena's id and no address hint. One from another arena may read, change or free an item that isn't its own.
- A segment that has an expired item may stay until its band ends, and a full arena may refuse to extend that item's only neighbor.
- An allocation may be refused for lack of handles while some have expired, which takes about 3/4 of 2^32 items alive at once.
- An arena that's too large for the machine ends the program, as any other allocation would.

Saves:
- A save keeps the item's handle and uses up no other, so it works in an arena that's out of handles.
- A save is refused with the first of `:gone`, `:earlier_deadline`, `:too_large` and `:full` that applies.
- A saved item stays in its band if its deadline is at or before the band's end, even if it moves. Otherwise it goes to the band that an extension would choose.
- A save is refused with `:full` only if no segment is free, the item isn't alone in its segment, the open segment of the band where it will be has no room for a new item of that size, and it either leaves its band or doesn't fit beside its neighbors.
- Bytes that a save gives up count as freed bytes do. Saving the same items forever doesn't make memory grow without limit.
- An expired neighbor may keep an item from being alone in its segment, so a full arena may refuse the save until that neighbor is dropped. The owner has settled this.
- The time that an append has to beat is that of reading the old version, allocating the new one and freeing the old. No spare room is left after an item. The owner has settled this too.

Clearing:
- A clear can't fail. The arena keeps its capacity, its segment size and its time, and new items get the same room, bands and forecast as in a new arena at that time.
- A clear makes every slot available at once, so an arena that was out of handles can allocate again.
- Filling and clearing forever doesn't make memory grow, except as rule 2 demands: a slot of 16 bytes is retired once it has held 2^32 items, whether they were freed, expired or cleared. A clear needn't give memory back to the system.

The rest:
- A `now` that's earlier than one that `allocate`, `free`, `extend`, a save or `expire` was given counts as that later time, though `available_at` returns the caller's own `now` if the space is free already. Reads don't move the arena's time.
- `free_bytes` and `forecast` describe the arena as the last of those calls, or `clear`, left it, so a forecast may list releases that are already due. They count whole segments, and not the room inside one.
- An empty item is allowed, and takes one byte.
- An item that has expired counts toward its segment's fullness until its band ends, or until a merge or a compaction comes across it and drops it.
- An allocation reuses the holes that frees and saves leave only once their segment is less than half full, so it can fail with `:full` while there are holes.
- Extending to the current deadline succeeds and changes nothing. Extending within the item's band, or extending an item that's alone in its segment, succeeds even in a full arena.
- An allocation that's refused with `:out_of_handles` takes no space, and still counts toward the next sweep for expired slots.
- A call may compact or merge segments, and so move up to a segment's worth of items.
