# Notes

## Open questions about the spec
None.

## Rules that must always hold
1. Until its deadline, my item reads back as I last wrote it, unless I freed it or cleared the arena. No move, and no call on another item, changes its bytes or its deadline.
2. Once my item has expired, been freed or been cleared, no call brings it back, and its handle never reads anything again, least of all someone else's item.
3. A segment is reclaimed only when all its items are freed or expired.
4. Segments merge only when their survivors fit in one, and their time bands are compatible.
5. Expiry and clearing each cost about the same for a segment of ten thousand items as for a segment of one.
6. My item's space is back soon after its deadline: the nearer the deadline was, the sooner.
7. If I change nothing, space becomes available exactly when the forecast said.
8. A save (`replace`, `append`, `replace_until` or `append_until`) is all or nothing. Either my handle reads exactly the new bytes until the deadline that I asked for, or the save is refused and has done nothing but reclaim what was due.
9. Right after a clear, no item can be read, and the whole capacity is free.
10. Whenever a call takes both times, I give the deadline first.
11. An arena that I size as README.md advises never says `:full` for the load that I sized it for.
12. A copy of an arena answers as the original would, and changing one never changes the other.

## Other rules
- A `now` that's earlier than the arena's time counts as the arena's time, though `available_at` returns the caller's own `now` if the space is free already.
- `free_bytes` and `forecast` describe the arena as the last call that edited it left it, so a forecast may list releases that are already due. They count whole segments, and not the room inside one.
- Items are packed with no room between them. An allocation reuses the holes that frees and saves leave only once their segment is less than half full, so it can fail with `:full` while there are holes.
- An expired item counts toward its segment's fullness until its band ends, or until a merge or a compaction drops it. Until then it can keep the segment in use, and a full arena may refuse to extend or save its neighbor.
- Extending to the current deadline succeeds and changes nothing. Extending within the item's band, or extending an item that's alone in its segment, succeeds even in a full arena.
- A segment whose items have all been freed comes back at once. Bytes that a save gives up count as freed, and a saved item that leaves its band goes to the one that an extension would choose.
- `available_at` always waits for at least one byte, which is what an empty item takes.
- A handle is eight bytes, and doesn't name its arena. One from another arena may read, change or free an item that isn't its own.
- An allocation may be refused with `:out_of_handles` while some items have expired, which takes about 3/4 of 2^32 items alive at once. Refused allocations still help to find the expired ones.
- A handle's slot of 16 bytes is retired once it has held 2^32 items, as rule 2 demands. Nothing else makes memory grow as an arena is filled and emptied forever.
- An arena that's too large for the machine ends the program, as any other allocation would.
