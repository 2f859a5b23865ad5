# Reviews

## 2027-01-08, at e0345a6
I found no lost data, wrong answer or panic. There are two small bugs, both in costs that README.md states.

### What I tried
All of it was from a separate project that imports the package.
- 80 million random calls of every kind against a list of items that I wrote from the docs, in arenas of 1 to 300 segments of 1 to 1,000 bytes. They had tied and mixed deadlines, empty and segment-sized items, writes through `get`, clears, a clock that steps back, and the end of time. I checked bytes, deadlines, refusals, old handles, the forecast, and the advice on sizing and on saving without the new deadline.
- The same around the 8 MiB line, with segments of 64 KiB to just over 2 MiB.
- Appending to items of 2 GiB in a full arena, and clearing it. Appending a copy of an item to itself.
- Reusing one slot 2^32 times, with clears as it retired. No old handle came back.
- Times and memory for 1 to 20 million items, changing one argument at a time. Clearing a million took 6 to 15 µs.

### Bugs, worst first
**1. One large or long-lived item can cost 16 bytes for every item in the arena, and a pause.**
- Input: in `Arena.new(32768)`, allocate an item of 65,536 bytes, then 5 million of 100 bytes, then another of 65,536. All have the same `now`, and last ten minutes.
- Right: the last call takes microseconds, and 16 bytes more than other items do. README.md says that such an item "takes 16 bytes more", and that the "one pause" is at 8 MiB. With 65,535 bytes for both large items, the call takes 6 to 10 µs and peak memory doesn't move.
- Seen: that one call adds 80 MB and takes 5 to 56 ms. The arena then uses 38 bytes an item outside its capacity, where README.md says 25 to 30. With 1 million small items it adds 16 MB in 1 to 11 ms, and with 20 million, 320 MB in 20 to 240 ms. Two items of 100 bytes that last until `distant_future()` add the same 80 MB. Without the first of the two items, it doesn't happen.

**2. With small segments, an arena takes more memory than the advice on sizing allows.**
- Input: fill `Arena.new(1_000_000, 256)` with items of 100 bytes and one deadline.
- Right: "Outside its capacity, an arena uses one spare segment, and about 25 to 30 bytes for each item", which is at most 60 MB for these 2 million items. With segments of 64 KiB it's 25 bytes.
- Seen: 51 bytes an item, or 102 MB. With segments of 100 bytes, it's 84 bytes an item.

### For the owner to decide
- **Should a module that says `must not panic` be able to read?** One that calls only `has`, or only `get`, is refused by `stet release`, though both are proved never to panic. README.md read as if it could use those two, and I've corrected that. A function that calls `has` and says `claim never panics` is accepted.
- **Are saves in a full arena with large segments fast enough?** README.md says that growing among neighbors copies them all, but gives no time. I filled 64 MiB with items of 100 bytes, and made 20,000 `replace`s of 90 to 110 bytes. They took 0.1 s with segments of 64 KiB, 3.4 s with segments of 4 MiB, and 19 s with one segment.
- **Should `available_at` be offered as the time to retry a save?** The item may have expired by then. In one segment of 8, A and B have 4 bytes each until 1000 µs. Appending a byte to A is `:full`, `available_at` says 1024, and the retry is `:gone`.

I also saw these gaps, which NOTES.md records as intended:
- A handle from another arena reads someone else's item. The first handle of one arena read the first item of another.
- An item due at 1000 isn't found by a read at 1000, and is then found by one at 999, if no call has edited the arena between them.
- In one segment of 16, A has 3 bytes until 1000 and B has 8 until 970. At 980, B has expired, but extending A to 4000 and appending 6 bytes to it are both `:full`.
- In one segment of 8, allocate two items of 4 bytes and free the first. Allocating 1 byte with the same deadline is `:full`.
