# Notes

## Open questions about the spec
- **Is an item readable at the very instant of its deadline?** We say no: it's readable while `now < deadline`.
- **Which time bands are compatible?** We say those that end at the same instant, even if one was wide and the other narrow when their items arrived. A merge then never delays the return of any space.
- **How empty is "mostly empty"?** We say that less than half of the segment holds items that haven't been freed.
- **Can an item be larger than a segment?** We say no. The caller chooses the size of a segment.

## Rules that must always hold
1. Until its deadline, my item reads back as I wrote it, however often it has moved, unless I freed it.
2. Once my item has expired or been freed, its handle never reads anything again, least of all someone else's item.
3. A segment is reclaimed only when all its items are freed or expired.
4. Segments merge only when their survivors fit in one, and their time bands are compatible.
5. Expiry costs the same for a segment of ten thousand items as for a segment of one.
6. My item's space is back soon after its deadline: the nearer the deadline was, the sooner.
7. If I change nothing, space becomes available exactly when the forecast said.
