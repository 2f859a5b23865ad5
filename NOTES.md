# Notes

## Open questions about the spec
- **Is an item readable at the very instant of its deadline?** We say no: it's readable while `now < deadline`.
- **Which time bands are compatible?** We say those that end at the same instant, even if one was wide and the other narrow when their items arrived. A merge then never delays the return of any space.
- **How empty is "mostly empty"?** We say that less than half of the segment holds items that haven't been freed.
- **Can an item be larger than a segment?** We say no. The caller chooses the size of a segment.
- **Must an expired item stay unreadable to a caller that passes an old time?** We say only once a call that edits the arena has reached its deadline. Until then, a read at the deadline finds nothing, and a later read with an earlier `now` finds the item. The alternative is for each read to edit the arena or read the clock.
- **Must a handle from another arena be refused?** We say no, and it may read, change or free an item there that isn't its own. The alternative is an arena's id in each handle, which would make handles larger than eight bytes.
- **Must a segment come back as soon as its last readable item goes?** We say no. If it has an expired item, it may stay until its band ends, and a full arena may refuse to extend that item's only neighbor. The alternative is to keep track of each segment's deadlines.
- **May an allocation be refused for lack of handles while some have expired?** We say yes, which takes about 3/4 of 2^32 items alive at once. The alternative is to sweep up to 64 GiB in one call.
- **Should an arena that's too large for the machine be an error?** We say no: it ends the program, as any other allocation would. The alternative is a limit that `Arena.new` checks.

## Rules that must always hold
1. Until its deadline, my item reads back as I wrote it, however often it has moved, unless I freed it.
2. Once my item has expired or been freed, its handle never reads anything again, least of all someone else's item.
3. A segment is reclaimed only when all its items are freed or expired.
4. Segments merge only when their survivors fit in one, and their time bands are compatible.
5. Expiry costs the same for a segment of ten thousand items as for a segment of one.
6. My item's space is back soon after its deadline: the nearer the deadline was, the sooner.
7. If I change nothing, space becomes available exactly when the forecast said.

## Other rules
- A `now` that's earlier than one that `allocate`, `free`, `extend` or `expire` was given counts as that later time, though `available_at` returns the caller's own `now` if the space is free already. Reads don't move the arena's time.
- `free_bytes` and `forecast` describe the arena as the last of those four calls left it, so a forecast may list releases that are already due. They count whole segments, and not the room inside one.
- An empty item is allowed, and takes one byte.
- An item that has expired counts toward its segment's fullness until its band ends, or until a merge or a compaction comes across it and drops it.
- The holes that frees leave are reused only once their segment is less than half full, so an allocation can fail with `:full` while there are holes.
- Extending to the current deadline succeeds and changes nothing. Extending within the item's band, or extending an item that's alone in its segment, succeeds even in a full arena.
- An allocation that's refused with `:out_of_handles` takes no space, and still counts toward the next sweep for expired slots.
- A call may compact or merge segments, and so move up to a segment's worth of items.
