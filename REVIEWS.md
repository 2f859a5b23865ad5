# Reviews

## 2027-01-08, at e0345a6
I found no lost data, wrong answer or panic. There are two small bugs, both in costs that README.md states.

### What I tried
All of it was from a separate project that imports the package.
- 80 million random calls of every kind against a list of items that I wrote from the docs, in arenas of 1 to 300 segments of 1 to 1,000 bytes. They had tied and mixed deadlines, empty and segment-sized items, writes through `get`, clears, a clock that steps back, and the end of time. I checked bytes, deadlines, refusals, old handles, the forecast, and the advice on sizing and on saving without the new deadline.
- The same around the 8 MiB line, with segments of 64 KiB to just over 2 MiB.
- Appending to items of 2 GiB in a full arena, and clearing it. Appending a copy of an item to itself.
- Reusing one slot 2^32 times, with clears as it retired. No old handle came back.
- Times and memory for 1 to 20 million items, changing one argument at a time. Clearing a million took 6 to 15 µs.

### Bugs, worst first
**1. One large or long-lived item can cost 16 bytes for every item in the arena, and a pause.**
- Input: in `Arena.new(32768)`, allocate an item of 65,536 bytes, then 5 million of 100 bytes, then another of 65,536. All have the same `now`, and last ten minutes.
- Right: the last call takes microseconds, and 16 bytes more than other items do. README.md says that such an item "takes 16 bytes more", and that the "one pause" is at 8 MiB. With 65,535 bytes for both large items, the call takes 6 to 10 µs and peak memory doesn't move.
- Seen: that one call adds 80 MB and takes 5 to 56 ms. The arena then uses 38 bytes an item outside its capacity, where README.md says 25 to 30. With 1 million small items it adds 16 MB in 1 to 11 ms, and with 20 million, 320 MB in 20 to 240 ms. Two items of 100 bytes that last until `distant_future()` add the same 80 MB. Without the first of the two items, it doesn't happen.

**2. With small segments, an arena takes more memory than the advice on sizing allows.**
- Input: fill `Arena.new(1_000_000, 256)` with items of 100 bytes and one deadline.
- Right: "Outside its capacity, an arena uses one spare segment, and about 25 to 30 bytes for each item", which is at most 60 MB for these 2 million items. With segments of 64 KiB it's 25 bytes.
- Seen: 51 bytes an item, or 102 MB. With segments of 100 bytes, it's 84 bytes an item.

### For the owner to decide
- **Should a module that says `must not panic` be able to read?** One that calls only `has`, or only `get`, is refused by `stet release`, though both are proved never to panic. README.md read as if it could use those two, and I've corrected that. A function that calls `has` and says `claim never panics` is accepted.
- **Are saves in a full arena with large segments fast enough?** README.md says that growing among neighbors copies them all, but gives no time. I filled 64 MiB with items of 100 bytes, and made 20,000 `replace`s of 90 to 110 bytes. They took 0.1 s with segments of 64 KiB, 3.4 s with segments of 4 MiB, and 19 s with one segment.
- **Should `available_at` be offered as the time to retry a save?** The item may have expired by then. In one segment of 8, A and B have 4 bytes each until 1000 µs. Appending a byte to A is `:full`, `available_at` says 1024, and the retry is `:gone`.

I also saw these gaps, which NOTES.md records as intended:
- A handle from another arena reads someone else's item. The first handle of one arena read the first item of another.
- An item due at 1000 isn't found by a read at 1000, and is then found by one at 999, if no call has edited the arena between them.
- In one segment of 16, A has 3 bytes until 1000 and B has 8 until 970. At 980, B has expired, but extending A to 4000 and appending 6 bytes to it are both `:full`.
- In one segment of 8, allocate two items of 4 bytes and free the first. Allocating 1 byte with the same deadline is `:full`.

## 2027-01-08, at ea25e77
A second look at the same code, mostly at how a service would hold and size an arena. I found no lost data, wrong bytes or panic. There are four more bugs, all in what README.md says of sizes and costs. The two above are still open.

### What I tried
- An HTTP server on four cores with one arena behind a locked port, and eight callers at once. They allocated, appended, freed and read across the 8 MiB line, in arenas of 64 MiB to 18 GiB, with and without a memory limit.
- 40 million random steps in a released importer, with lifetimes from 1 µs to thousands of years, and up to 442 bands pending at once. A cleared or copied arena ran beside a new one, and they agreed on every refusal and on the forecast. No old handle came back.
- The tests as JavaScript and as Wasm, and crossing 8 MiB in both.
- A day of steady traffic with ordinary timeouts, in arenas sized as README.md advises.
- The time of each single call, up to 50 million items, in programs with and without tasks. Copies of an arena, and thousands of arenas.
- Mistakes that a caller could make. Using bytes from `get` after a call that edits the arena doesn't compile.

### Bugs, worst first
**1. A small arena that's sized as README.md advises refuses half its allocations.**
- Input: for a day, allocate a form of 100 bytes every 10 s, with a random lifetime of 30 to 60 minutes. That holds under 40 KB, and twice that is 2 segments. The lifetimes span one doubling, which is "about eight bands". So use `Arena.new(10)`.
- Right: no allocation is refused, since the arena has the size that the advice gives.
- Seen: 4,427 of 8,640 are `:full`, from the ninth minute on. With 16 segments, 1,663 still are. This load has 23 bands in use. Even one fixed timeout has 10 (ten minutes) or 15 (half an hour, or an hour), and lifetimes of 15 to 60 minutes have 30. With a form every 100 ms, the allowance of twice the bytes covers the difference.

**2. Copying an empty or lightly used arena touches its whole capacity.**
- Input: make 16 shards with `List.filled(16, Arena.new(4096))`, and allocate one item in each.
- Right: about 1 MB and 1 ms, as with `List.filled_by`. README.md says that an arena is "a plain value", and that "Memory is only touched as segments are first used".
- Seen: 4.3 GB and 1 s. A `copy` of `Arena.new(32768)` takes 2.1 GB and 875 ms if it has one item of 100 bytes, but 5 ms and under 25 MB if it has 100,000. An `Arena.new(1024)` in `shared_state`, which copies its state for each change, took 24 s for 1,000 allocations of 8 bytes.

**3. In a program that uses tasks, there are more pauses than the "one pause", and longer ones.**
- Input: call `tasks.map_index(2, i => i)` once. Then, in `Arena.new(32768)`, allocate 12 million items of 100 bytes that last ten minutes, all with the same `now`, and time each call.
- Right: one pause of 3 to 5 ms, at 8 MiB. That's what the same program does without the call to `tasks`.
- Seen: call 4,194,305 also takes 19 to 23 ms, and call 8,388,609 takes 36 to 41 ms, in every run. In `Arena.new(200_000)` there are four extra pauses, of 20 to 70 ms, between 4 and 12 million items.

**4. Each arena takes 33 KB that README.md leaves out.**
- Input: make 20,000 of `Arena.new(4, 256)`, as for one for each user, and allocate 100 bytes in each.
- Right: about 26 MB. "Outside its capacity, an arena uses one spare segment, and about 25 to 30 bytes for each item."
- Seen: 666 MB.

### For the owner to decide
- **Should the saves take their two times in the same order as the other calls?** `allocate` and `extend` take `deadline, now`, but `replace` and `append` take `now, deadline`. Getting that wrong compiles with no warning, and loses other people's items. With A due in 10 minutes and B in 15, `replace(a, "anna", now + 20m, now)` fails with `:gone`, and both are gone for good. Allocating until `now + 10m` is then `:deadline_passed`, even after a `clear`. And `replace(a, "anna", now + 5m)` succeeds, while it silently drops everything that's due in the next five minutes.
- **Should a handle be able to leave the process?** It can be a Map's key, but can't be printed, or encoded as JSON or bytes. So a service whose browser comes back for a form needs its own map from ids to handles. Nothing says which items have expired, so it has to prune that map item by item, which is the work that the arena is meant to save.
