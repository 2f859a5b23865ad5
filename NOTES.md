# Notes

## Open questions about the spec
- **Is an item readable at the very instant of its deadline?** We say no: it's readable while `now < deadline`.
- **Which time bands are compatible?** We say those that end at the same instant, even if one was wide and the other narrow when their items arrived. A merge then never delays the return of any space.
- **How empty is "mostly empty"?** We say that less than half of the segment holds items that haven't been freed.
- **Can an item be larger than a segment?** We say no. The caller chooses the size of a segment.

## Rules that must always hold
1. Until its deadline, my item reads back as I wrote it, however often it has moved, unless I freed it.
2. Once my item has expired or been freed, its handle never reads anything again, least of all someone else's item.
3. A segment is reclaimed only when all its items are freed or expired.
4. Segments merge only when their survivors fit in one, and their time bands are compatible.
5. Expiry costs the same for a segment of ten thousand items as for a segment of one.
6. My item's space is back soon after its deadline: the nearer the deadline was, the sooner.
7. If I change nothing, space becomes available exactly when the forecast said.

## Other rules
- A `now` that's earlier than one that `allocate`, `free`, `extend` or `expire` was given counts as that later time. Reads don't move the arena's time.
- `free_bytes` and `forecast` describe the arena as the last of those four calls left it, so a forecast may list releases that are already due. They count whole segments, and not the room inside one.
- An empty item is allowed, and takes one byte.
- An item that has expired counts toward its segment's fullness until its band ends, or until a merge or a compaction comes across it and drops it.
- The holes that frees leave are reused only once their segment is less than half full, so an allocation can fail with `:full` while there are holes.
- Extending to the current deadline succeeds and changes nothing. Extending within the item's band, or extending an item that's alone in its segment, succeeds even in a full arena.
- An expired item holds its slot until a sweep finds it, so `:out_of_handles` can come with fewer than 2^32 items alive. The refused allocation takes no space, and still counts toward the next sweep.
- An arena that's larger than the machine can allocate ends the program, as any other allocation would.
