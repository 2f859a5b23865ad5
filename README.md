# expiring
This package stores bytes whose expiry is known in advance, such as a service's unfinished forms. You give an *arena* an item and a deadline, and get a handle that reads the item until then. Items that expire at about the same time share a segment of memory, which is reclaimed whole, so expiry does no work for each item. You can also free an item early, extend its deadline or save it again, and the handle follows it wherever it moves.

## Using it
Add the package to your project with `stet add PATH/TO/THIS/FOLDER local/expiring`. This program stores a form, saves it twice, and reads it until it expires:

```stet
import local/expiring { Arena }

fn main() {
  var arena = Arena.new(segment_count: 1024)  // 64 MiB, in segments of 64 KiB.
  now = Clock.monotonic()
  form = arena.allocate("name=Ann", now + 10m, now)
  arena.append(form, "&age=30", now)  // The deadline stays.
  Console.print(arena.get(form, now)?.utf8_lossy() else "gone")  // name=Ann&age=30

  arena.replace_until(form, "name=Anna", now + 20m, now)
  arena.extend(form, now + 1h, now)
  Console.print(arena.get(form, now + 59m)?.utf8_lossy() else "gone")  // name=Anna
  Console.print(arena.get(form, now + 1h)?.utf8_lossy() else "gone")  // gone
}
```

| Call | What it does |
|-|-|
| `Arena.new(segment_count, segment_size)` | Makes an arena of a fixed capacity. `segment_size` is 64 KiB by default, and is the largest that an item can be. |
| `allocate(bytes, deadline, now)` | Stores a copy and returns its handle. Fails with `:deadline_passed`, `:too_large`, `:full` or `:out_of_handles`, which takes billions of items. |
| `get(handle, now)` | Returns the bytes, which you can change in place, or none if the item has expired or been freed. |
| `has(handle, now)`, `deadline(handle, now)` | Say whether the item can be read, and until when. |
| `free(handle, now)` | Frees the item early. Returns false if it was already gone. |
| `extend(handle, deadline, now)` | Postpones the deadline. Fails with `:gone`, `:earlier_deadline` or `:full`. |
| `replace(handle, bytes, now)`, `append(handle, bytes, now)` | Give the item new bytes, or add some to its end. Fail with `:gone`, `:too_large` or `:full`. |
| `replace_until(handle, bytes, deadline, now)`, `append_until(handle, bytes, deadline, now)` | Do the same and postpone the deadline, so they can also fail with `:earlier_deadline`. These four calls are the *saves*. |
| `expire(now)` | Reclaims the segments that are due. `allocate`, `free`, `extend` and the saves do this first, so you don't need a timer. |
| `clear()` | Frees every item, and can't fail. The arena keeps its time and its memory. |
| `free_bytes()`, `forecast()` | Give the size of the unused segments, and when the others will come back. |
| `available_at(bytes, now)` | Returns when that much will be free, which is a time to retry after `:full`. |

The arena has no clock and doesn't remember the time of a read, so pass each call the current `MonotonicTime`. It's a plain value with one owner, and has no lock.

**A call that takes both times takes the deadline first, and `now` is always last.** A `now` that's in the future expires every item that's due by then, for good, if the call edits the arena, and even if it fails. The arena's time never goes back, so it also refuses any deadline up to that time. A `clear` doesn't undo that. The compiler can't tell the two times apart, so take care not to swap them, or to give a deadline as the only time of a `replace` or an `append`.

Use a handle only with the arena that it came from, or a copy that was made since. A handle can't be printed or encoded, but it can be a map's key. A service whose browser comes back for a form keeps its own map from ids to handles, and prunes the entries for which `has` is false.

A full arena may refuse a save only because of its new deadline. If the new bytes are no larger than the stored ones, a plain `replace` with the same `now` always works, and you can postpone the deadline later.

## Sizing
Deadlines are rounded up into time *bands*, and each band has its own segments, which come back when it ends. One of them is *open*, and takes new items. Any other that falls below half full merges with that one if their items fit, and otherwise takes its place.

An arena never says `:full` if its `segment_count` is at least the sum of these:
- **Twice the most bytes that you'll hold at once,** divided by the segment size and rounded up. Count each item at its present size, and an empty one as a byte. Unless you free it before its deadline, go on counting it for an eighth of the longest lifetime after that, since its space may take so long to come back.
- **17, and 9 more for each time that the shortest lifetime has to be doubled** to reach the longest. That's 17 if they're the same, and 125 from a second to an hour.

A lifetime is the time from `now` to the deadline in any call that gives one, so extensions and saves count too. If a call may pass a `now` that's earlier than another has passed, take that lag off the shortest lifetime.

For example, say that you allocate 100 bytes every 10 seconds, with lifetimes of 30 to 60 minutes. An item counts for at most 67.5 minutes, so you hold at most 406 items, or 40,600 bytes. Twice that takes 2 segments of 64 KiB. One doubling takes 30 minutes to 60, which adds 17 + 9. So use `Arena.new(28)`.

## Costs and pauses
These are typical times for 5 million items of 100 bytes, used in random order (bench/main.stet). They vary by a third or more between runs.

| `allocate` | `get` | `extend` | `free` | `forecast` | `expire` or `clear`, for each segment |
|-|-|-|-|-|-|
| 80 ns | 45 ns | 270 ns | 110 ns | 900 ns | 5 to 15 ns |

With segments free, a save of 100 bytes to 4 KiB takes 0.6 to 1.3 µs (bench/saves.stet). If you already hold the whole new version, `replace` is faster than `append`.

**Saves in a full arena get slower as segments get larger,** since an item that grows there may move all its neighbors. In 64 MiB full of items of 100 bytes, 20,000 replaces of 90 to 110 bytes took 0.13 s with segments of 64 KiB, and 6.8 s with segments of 4 MiB (bench/slow_calls.stet).

Memory is only touched as segments are first used, and a copy costs only for those that have been. Beyond its capacity, an arena takes:
- 33 KB, one spare segment, and about 60 bytes for each segment that it has used.
- About 25 to 30 bytes for each item at its peak. An item takes 16 more if it's 64 KiB or larger, lies beyond the first 4 GiB, or is due over four years after the arena's first allocation.
- 4 to 8 bytes for each item that has gone or moved, until its segment is compacted or reused. With items of a byte or two, that can be several times the capacity.

A call that merges or compacts segments moves up to a segment's worth of items. Otherwise an arena only pauses in these cases, which can take far longer on a virtual machine's first use of its memory:
- The call that first uses a segment may fill the rest of the one before it with zeros. That's negligible at the default size, but takes up to 1 ms at 4 MiB, and up to 20 ms at 64 MiB.
- From 32,768 items on, an arena reserves address space for one item in every 64 bytes of its capacity. If it holds more, in a program that uses tasks, its table of handles may be copied each time that it grows by an eighth or more. That takes 3 to 5 ms for each million items.
- A copy has no spare room, so it may be copied once more as it first grows.

## What's proved
These hold for every sequence of calls, as long as the calls return. The numbers are those of the rules in NOTES.md.

- **Items (rules 1 and 2).** A new item gets the bytes and the deadline that you gave, and a handle that the arena never issued before. Only your own write, save or extension of that item changes them, and a call that fails doesn't. `get` finds it exactly when `now` is before its deadline, until it's freed or cleared, or a call that edits the arena reaches that deadline. Then it's gone for good, even to an earlier `now`.
- **Segments (rules 3 and 4).** A segment is reclaimed only when it has no readable item. Two merge only if their bands end together and their survivors fit in one.
- **Space (rules 6 and 7).** An item's segment is due at most an eighth of its lifetime after its deadline, and comes back at the first edit from then on. An extension or a save leaves that time alone, or sets it by the same rule. If you only call `expire`, `free_bytes` is exactly what the forecast gave, and `available_at` is the first time at which the forecast has enough. No segment is ever lost, and the capacity never changes.
- **Saves (rule 8).** After a save, the handle reads exactly the new bytes until the deadline that you asked for, or its old one if you gave none. The item stays in its band unless that deadline passes the band's end. A save issues no handle, and one that's refused leaves the arena just as `expire` would have.
- **Clearing (rule 9).** Right after a clear, no handle reads anything, the whole capacity is free, and the forecast is empty.
- **Refusals.** `allocate` and `extend` fail only for the reason that they give, and a save with the first of `:gone`, `:earlier_deadline`, `:too_large` and `:full` that applies. No call says `:full` if a segment is free. Nor does an allocation or a save that waits until `available_at`, with no other call in between.
- **Saves in a full arena.** A save still finds room if the item stays in its band and gets no larger. By the arena's own counts of a segment's bytes, it also does if the item is alone in its segment, stays in its band and fits beside its neighbors, or fits in the open segment of the band where it will be.
- **Panics.** `get` and `has` never panic. Even so, a module that says `must not panic` can't use the arena.

One rule is checked on every call instead: two bands never share a place in the arena's schedule. A clash would panic.

## What's only tested
- No other call panics or runs forever.
- Every answer is that of a slow and plain arena, down to the forecast and which calls say `:full`. So are the counts of each segment's bytes. That covers sparse segments really merging, allocations and extensions that succeed with no segment free, and a cleared arena giving a new one's room.
- Expiry and clearing take about as long for a segment of 10,000 items as for a segment of one (rule 5).
- Each call takes the deadline before `now` (rule 10), and the rule for sizing is enough (rule 11).
- Copies answer as the original would, and changing one changes no other (rule 12).
- Memory doesn't grow with endless saves, clears or expiries. Copies of light arenas stay small, and one large item doesn't make the others cost more.
- No call pauses as 12 million items of 100 bytes are allocated and freed, and items work beyond 4 GiB.
- An allocation that's `:out_of_handles` takes no space, and saves still work then. A clear makes room for new handles at once. The tests lower the limit from 2^32 to two.
- Another project can add the package, run the example above, make every call and be released.

## Working on it
Start with expiring.stet, which has the calls. Each file begins by saying what it's for, AGENTS.md says where tests go, and demo/main.stet shows a merge and the forecast.
