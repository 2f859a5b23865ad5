# expiring
An allocator for bytes whose expiry is known when they're stored, such as a service's unfinished forms. Items that expire at about the same time share a segment, and a segment is reclaimed whole, without visiting its items. You can free an item early, extend its deadline or save it again with new bytes, and its handle follows it wherever it moves.

Add it to a project with `stet add PATH/TO/THIS/FOLDER local/expiring`, and then:

```stet
import local/expiring { Arena }

fn main() {
  var arena = Arena.new(segment_count: 1024)  // 64 MiB, in segments of 64 KiB.
  now = Clock.monotonic()
  form = arena.allocate("name=Ann", now + 10m, now)
  arena.append(form, "&age=30", now)  // The deadline stays.
  Console.print(arena.get(form, now)?.utf8_lossy() else "gone")  // name=Ann&age=30

  arena.replace_until(form, "name=Anna", now + 20m, now)
  arena.extend(form, now + 1h, now)
  Console.print(arena.get(form, now + 59m)?.utf8_lossy() else "gone")  // name=Anna
  Console.print(arena.get(form, now + 1h)?.utf8_lossy() else "gone")  // gone
}
```

demo/main.stet also shows a merge and the forecast. Build it with `stet build demo/main.stet -o tmp/demo`.

| Call | What it does |
|-|-|
| `Arena.new(segment_count, segment_size)` | Makes an arena of a fixed capacity. `segment_size` is 64 KiB by default, and is the largest that an item can be. |
| `allocate(bytes, deadline, now)` | Stores a copy and returns its handle. Fails with `:deadline_passed`, `:too_large`, `:full` or `:out_of_handles` (which takes over 3 billion items). |
| `get(handle, now)` | Returns the bytes, which you can change in place, or none if the item has expired or been freed. |
| `has(handle, now)`, `deadline(handle, now)` | Say whether the item can be read, and until when. |
| `free(handle, now)` | Frees the item early. Returns false if it was already gone. |
| `extend(handle, deadline, now)` | Postpones the deadline. Fails with `:gone`, `:earlier_deadline` or `:full`, and then the item is as it was. |
| `replace(handle, bytes, now)` | Gives the item new bytes, of any size up to a segment's, under the same handle and deadline. Fails with the first of `:gone`, `:too_large` and `:full` that applies, and then the item is as it was. |
| `append(handle, bytes, now)` | Adds bytes to the item's end, and is otherwise like `replace`. |
| `replace_until(handle, bytes, deadline, now)`, `append_until(handle, bytes, deadline, now)` | Do the same, and postpone the deadline too. They can also fail with `:earlier_deadline`, which comes right after `:gone`. These four calls are the *saves*. |
| `expire(now)` | Reclaims the segments that are due. `allocate`, `free`, `extend` and the saves do this first, so you don't need a timer. |
| `clear()` | Frees every item, so that the whole capacity is free at once and the forecast is empty. It can't fail. The arena keeps its time and its memory, and new items get the room that they would in a new arena. |
| `free_bytes()` | Returns the total size of the unused segments. |
| `forecast()` | Lists when segments will come back if you change nothing, and how much will be free then. |
| `available_at(bytes, now)` | Returns when that much will be free, and at least the one byte that an empty item takes. That's a time to retry after `:full`. |

Times are `MonotonicTime`s, so a change to the wall clock expires nothing. The arena has no clock of its own, and doesn't remember the time of a read, so pass each call the current time. Use a handle only with the arena that it came from, or a copy that was made since. An arena is a plain value with one owner, and has no lock.

**A call that takes both times takes the deadline first, and `now` is always last.** A `now` that's in the future expires every item that's due by then, for good, if the call edits the arena, and even if it fails. The arena's time never goes back, so it also refuses any deadline up to that time. A `clear` doesn't undo that. The compiler can't tell the two times apart, so take care not to swap them, or to give a deadline as the only time of a `replace` or an `append`.

If your service restarts a timeout at each save, a full arena may refuse a save only because the new deadline needs room in another band. So after `:full`, if the form is no larger than the version that's stored, `replace` it again with the same `now` and without the new deadline. That always works. The form keeps its old deadline, which a later save or `extend` can postpone once there's room. In one overloaded arena, a quarter of the refused saves were of this kind.

## Sizing
An arena never says `:full` if its `segment_count` is at least the sum of these:
- **Twice the most bytes that you'll hold at once,** divided by the segment size and rounded up. Count each item at its present size, and an empty one as a byte. Unless you free it before its deadline, go on counting it for an eighth of the longest lifetime after that, since its space may take so long to come back.
- **17, and 9 more for each time that the shortest lifetime has to be doubled** to reach the longest. That's 17 if they're the same, and 125 from a second to an hour.

A lifetime is the time from `now` to the deadline in any call that gives one, so extensions and saves count too. If a call may pass a `now` that's earlier than another has passed, take that lag off the shortest lifetime.

For example, say that you allocate 100 bytes every 10 seconds, with lifetimes of 30 to 60 minutes. An item counts for at most 67.5 minutes, so you hold at most 406 items, or 40,600 bytes. Twice that takes 2 segments of 64 KiB. One doubling takes 30 minutes to 60, which adds 17 + 9. So use `Arena.new(28)`.

The second number is the most bands that can be in use at once. Each may have one segment that's nearly empty, and every other segment is at least half full.

## How it works
- **Bands.** A deadline is rounded up to the end of a time band, by at most an eighth of the item's lifetime. The item becomes unreadable at its own deadline, and its segment is reclaimed when the band ends.
- **Merging.** Each band has one open segment, which takes new items. When frees, extensions or saves leave another less than half full, it merges with the open one if their items fit, and otherwise becomes the open one. So every other segment is at least half full. A segment whose items have all been freed comes back at once, but one with an expired item may wait for its band's end.
- **Saves.** An item stays in its band unless its deadline passes the band's end, and then it goes where an extension would put it. Within its band, it's written in place if it's no larger, or is last in its segment and has room. Otherwise it goes where a new item would. The bytes that it gives up count as freed. With no segment free, a save still succeeds if the item stays in its band and fits beside its neighbors, if it's alone in its segment, or if the open segment of the band where it will be has room. An expired neighbor may count against the first two, and growing among neighbors in a full arena copies them all.
- **Handles.** A handle names a slot of 16 bytes, which holds the item's deadline and address, so a read visits one slot and then the bytes. Each allocation sweeps a few slots, to find expired ones for reuse. An item takes 16 bytes more, however many others there are, and one more visit, if it's 64 KiB or larger, lies beyond the arena's first 4 GiB, or is due over four years after the arena's first allocation.
- **Clearing.** A clear reclaims each segment as expiry does, and visits no item or slot. It marks the whole table of slots as dormant, and new items wake them one at a time, so an old handle never reads a new item.
- **Memory.** Outside its capacity, an arena uses 33 KB, one spare segment, about 60 bytes for each segment that it has used, and about 25 to 30 bytes for each item at its peak. An item that has gone or moved still takes 4 to 8 bytes until its segment is compacted or reused, which can come to several times the capacity if items are only a byte or two. Memory is only touched as segments are first used.
- **Copies.** A copy answers as the original would, to the same handles, and changing one never changes the other. It costs time and memory only for the segments that have ever been used, and their items.
- **Pauses.** No call pauses as an arena fills, with or without tasks, except in these cases. The times are as measured, and were up to 15 times as long on a virtual machine's first use of its memory.
  - The call that first uses a segment may fill the rest of the one before it with zeros. That's negligible at the default size, but takes up to 1 ms for a segment of 4 MiB, and 3 to 16 ms for one of 64 MiB.
  - Once an arena has 32,768 items, it reserves address space for one item in every 64 bytes of its capacity. If it ever holds more, in a program that uses tasks, its table of slots may be copied whenever it grows, which is at most once for each eighth that it gains. That takes 1 to 4 ms for each million items.
  - A copy has no spare room, so it may be copied once more as it first grows.

bench/main.stet times 5 million items of 100 bytes. These are typical results, with handles used in random order:

| allocate | get | extend | free, with its merges | forecast | expire, for a segment of 1 to 10,000 items |
|-|-|-|-|-|-|
| 45 ns | 35 ns | 250 ns | 90 ns | 450 ns | 5 to 15 ns |

It also times `clear`, which takes 10 to 20 µs for a million items of 100 bytes, in about 1,550 segments. Freeing them one by one, in order, takes about 20 ms.

bench/service.stet times a busy service with about a million items alive: 10 million allocations, with 40 million reads, 10 million frees and 5 million extensions of random handles. It takes about 7.5 s and 590 MB, of which the segments in use are 545 MB. Nearly three quarters of that time is the reads' wait for memory: for the caller's handle, then its slot, and then its bytes. bench/unusual.stet times tiny and unusual loads.

bench/saves.stet times a million saves of 50,000 forms of 100 bytes to 4 KiB, in random order and with segments free:

| | The save | Allocating the new version and freeing the old |
|-|-|-|
| `replace`, with any size | 900 ns | 970 ns |
| `replace`, with any size and a later deadline | 860 ns | 920 ns |
| `replace`, with 10 to 200 bytes more | 940 ns | 930 ns |
| `append` 10 to 200 bytes | 1,240 ns | 1,450 ns, with reading the old version to make the new one |

Both ways spend most of their time waiting for memory, and a `replace` that grows makes the same copies as the two calls do. An `append` that moves its item also has to read it, so it's slower than allocating a new version that you already hold (1,000 ns). If you hold one, use `replace`.

## What's proved
These hold for every sequence of calls, as long as the calls return. `get` and `has` are proved never to panic. That no other call panics or runs forever is only tested. A module that says `must not panic` can't use the arena, not even `get` or `has`. The numbers are those of the rules in NOTES.md.

**Items (rules 1 and 2)**
- A new item reads back as the bytes that were given, has the deadline that was asked for, and gets a handle that the arena never issued before.
- Until its deadline, an item keeps its bytes and its deadline through every call, even one that fails, and through every move, merge and compaction. It's lost only if you free it or clear the arena. It changes only if you write to it through `get`, save it, or extend it, which changes just its deadline.
- Readable items never overlap, so writing to one through `get` changes no other.
- An item is gone for good once it's freed or cleared, or a call that edits the arena is given a `now` at or after its deadline. No call brings it back, even with an earlier `now`.
- Until then, `get` finds it exactly when the `now` that you pass is before its deadline.

**Saves (rules 1, 2 and 8)**
- After a save, the handle reads exactly the new bytes until the deadline that was asked for, or until its old one if none was. The item's band is the same if that deadline is within it, and otherwise is the band for that deadline.
- A refused save leaves the whole arena just as `expire` would have.
- A save issues no handle, changes no other item's bytes, deadline or band, and brings back no item that has gone.
- A segment's list of items never has more entries than the segment has bytes, however often they're saved. That the arena's memory as a whole doesn't grow is only tested.

**Clearing (rule 9)**
- Right after a clear, no handle reads anything at any time, the whole capacity is free, and the forecast is empty. The arena's capacity, segment size and time are as they were.
- The next allocation isn't refused with `:full`.

**Segments (rules 3 and 4)**
- A segment is reclaimed only when it has no readable item. Each readable item is in a segment that's in use and isn't due before the item's deadline.
- A segment's count of live bytes includes all its readable items, and may include expired ones. That it includes nothing else is only tested.
- Two segments merge only if their bands end together and their survivors fit in one. Nothing is appended past a segment's end.

**Space (rules 6 and 7)**
- A new item's segment is due at most an eighth of its lifetime after its deadline. Extending or saving the item leaves that time alone, or sets it by the same rule, and no other call changes it while the item is readable.
- After any call that edits the arena, no segment that's due is still in use.
- If you only call `expire`, `free_bytes` is exactly what the forecast gave for that time.
- `available_at` gives the first time, from `now` on, at which the forecast has the bytes that you ask for. Asking for none counts as asking for one.
- An arena has the capacity that you asked for, and no call changes it. `free_bytes` is that capacity less the segments in use, and is all of it once everything has expired. It's never negative.
- The memory that holds the items, which is what a copy takes of the capacity, is never larger than the segments that have been used.

**Refusals**
- `allocate` and `extend` fail only for the reason that they give, and with `:full` only if no segment was free. That they ever succeed with no segment free is only tested.
- `:out_of_handles` comes only when the table of slots is at its limit. That the limit allows billions of items isn't proved.
- A save is refused with the first of `:gone`, `:earlier_deadline` and `:too_large` that applies. Its only other refusal is `:full`.
- A save isn't refused with `:full` if a segment is free, or if the item gets no larger and stays in its band, as it does when you give no deadline.
- Nor is it if the item is alone in its segment, stays in its band and fits beside its neighbors, or fits in the open segment of the band where it will be. These three go by the arena's own counts of a segment's bytes. That those counts aren't too high is only tested.
- An allocation or a save that waits until `available_at`, with no other call in between, isn't refused with `:full`. The item's deadline may have passed by then, though.

## What's checked on every call
A band is never read from, or put in, a cell of the timer wheel that another band holds. The arithmetic that keeps bands apart is proved, but not that the arena only asks for such bands, so a clash would panic.

## What's only tested
- Every answer, down to the forecast and which calls fail with `:full`, is that of a slow and plain arena (tests/plain.tests). So is each segment's exact count of live bytes, after every step. The plain arena starts afresh at a clear, so this also tests that new items then get a new arena's room, bands and forecast.
- The rule for sizing is enough (rule 11, tests/sizing.tests). It rests on the count of bands, and on only a band's open segment ever being less than half full, and both are tested too. The claims say when segments may merge, and not that they ever do.
- Each call that takes both times takes the deadline first, and a `replace` or an `append` that's given two times doesn't compile (rule 10, test/order_of_times.sh).
- Copies get the plain arena's answers, and changing one changes no other (rule 12). Copies of large arenas with little in them take little memory (test/light_arenas.stet).
- Only a large, distant or long-lived item takes the extra 16 bytes, even after 5 million others (test/wide_items.stet).
- In a program that uses tasks, no call pauses as 12 million items of 100 bytes are allocated and freed (test/pauses.stet).
- Expired slots are reused, so the table stays within about 4/3 of the most items that were alive at once.
- An allocation that fails with `:out_of_handles` takes no space, and a clear gives back every slot at once. The tests lower the limit from 2^32 slots to two.
- Expiry and clearing each take about as long for a segment of 10,000 items as for a segment of one, which is rule 5 (test/reclaim_cost.stet).
- The built package passes two million items through an arena (test/churn.stet), saves two items a million times without using more memory (test/endless_saves.stet), fills and clears an arena a hundred thousand times without using more (test/endless_clears.stet), and stores, compacts, merges, extends and saves items on both sides of the 4 GiB line (test/beyond_4_gib.stet).
- A program in another project can add the package, make every call and be released (test/importer.sh).
