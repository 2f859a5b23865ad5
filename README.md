# expiring
An allocator for bytes whose expiry is known when they're stored, such as a service's unfinished forms. Items that expire at about the same time share a segment, and a segment is reclaimed whole, without visiting its items. You can free an item early or extend its deadline, and its handle follows it wherever it moves.

Add it to a project with `stet add PATH/TO/THIS/FOLDER local/expiring`, and then:

```stet
import local/expiring { Arena }

fn main() {
  var arena = Arena.new(segment_count: 1024)  // 64 MiB, in segments of 64 KiB.
  now = Clock.monotonic()
  form = arena.allocate("name=Ann", now + 10m, now)
  arena.extend(form, now + 1h, now)
  Console.print(arena.get(form, now + 59m)?.utf8_lossy() else "gone")  // name=Ann
  Console.print(arena.get(form, now + 1h)?.utf8_lossy() else "gone")  // gone
}
```

demo/main.stet also shows a merge and the forecast. Build it with `stet build demo/main.stet -o tmp/demo`.

| Call | What it does |
|-|-|
| `Arena.new(segment_count, segment_size)` | Makes an arena of a fixed capacity. `segment_size` is 64 KiB by default, and is the largest that an item can be. |
| `allocate(bytes, deadline, now)` | Stores a copy and returns its handle. Fails with `:deadline_passed`, `:too_large`, `:full` or `:out_of_handles` (at 2^32 items). |
| `get(handle, now)` | Returns the bytes, which you can change in place, or none if the item has expired or been freed. |
| `has(handle, now)`, `deadline(handle, now)` | Say whether the item can be read, and until when. |
| `free(handle, now)` | Frees the item early. Returns false if it was already gone. |
| `extend(handle, deadline, now)` | Postpones the deadline. Fails with `:gone`, `:earlier_deadline` or `:full`, and then the item is as it was. |
| `expire(now)` | Reclaims the segments that are due. `allocate`, `free` and `extend` do this first, so you don't need a timer. |
| `free_bytes()` | Returns the total size of the unused segments. |
| `forecast()` | Lists when segments will come back if you change nothing, and how much will be free then. |
| `available_at(bytes, now)` | Returns when that much will be free, which is a time to retry after `:full`. |

Times are `MonotonicTime`s, so a change to the wall clock expires nothing. The arena has no clock of its own, and doesn't remember the time of a read, so pass each call the current time. Use a handle only with the arena that it came from. An arena is a plain value with one owner, and has no lock.

## How it works
- **Bands.** A deadline is rounded up to the end of a time band, by at most an eighth of the item's lifetime. The item becomes unreadable at its own deadline, and its segment is reclaimed when the band ends.
- **Merging.** Each band has one open segment, which takes new items. When frees or extensions leave another less than half full, it merges with the open one if their items fit, and otherwise becomes the open one. So every other segment is at least half full. A segment whose last item is freed comes back at once.
- **Handles.** A handle names a slot of 16 bytes, which holds the item's deadline and address, so a read visits one slot and then the bytes. Each allocation sweeps a few slots, to find expired ones for reuse. An item takes 16 bytes more, and one more visit, if it's 64 KiB or larger, lies beyond the arena's first 4 GiB, or is due over four years after the arena's first allocation.
- **Sizing.** Allow twice the bytes that you'll hold, counting expired items until their band ends, plus one segment for each band in use. There are about eight bands for each doubling of the lifetime, so about a hundred from a second to an hour. Outside its capacity, an arena uses one spare segment, and about 25 to 30 bytes for each item at its peak. Memory is only touched as segments are first used.

bench/main.stet times 5 million items of 100 bytes. These are typical results, with handles used in random order:

| allocate | get | extend | free, with its merges | forecast | expire, for a segment of 1 to 10,000 items |
|-|-|-|-|-|-|
| 45 ns | 35 ns | 250 ns | 90 ns | 450 ns | 5 to 15 ns |

bench/service.stet times a busy service with about a million items alive: 10 million allocations, with 40 million reads, 10 million frees and 5 million extensions of random handles. It takes about 7.5 s and 590 MB, of which the segments in use are 545 MB. Nearly three quarters of that time is the reads' wait for memory: for the caller's handle, then its slot, and then its bytes. bench/unusual.stet times tiny and unusual loads.

## What's proved
These hold for calls that return. That no call panics is only tested.
- A new item reads back as the bytes that were given, has the deadline that was asked for, and gets a handle that the arena never issued before.
- `get` finds an item exactly while the time is before the deadline that's recorded for it. Only a successful `extend` of that item makes that deadline later.
- Merging or compacting segments changes no item's deadline.
- Once an item has been freed, or `expire` has been given its deadline, no call that edits the arena brings it back, even with an earlier `now`.
- The band that's worked out for a deadline ends no earlier than it, and at most an eighth of the lifetime later.
- Two segments merge only if their bands end together and their counts of live bytes fit in one segment. That those counts are right is only tested.

## What's checked on every call
A segment is reclaimed only if it's empty or its band has ended, and nothing is appended past a segment's end.

## What's only tested
- An item keeps its bytes and its deadline through other calls, moves and merges, and stays in a segment that's due neither before its deadline nor more than an eighth of its lifetime after. The tests compare the arena with a plain list after every step, and test/churn.stet checks two million items.
- Every answer, down to the forecast and which calls fail with `:full`, is that of a slow and plain arena (tests/plain.tests).
- Only a band's open segment is ever less than half full.
- The forecast comes true to the microsecond.
- Expired slots are reused, so the table stays within about 4/3 of the most items that were alive at once.
- Expiry takes about as long for a segment of 10,000 items as for a segment of one (test/expiry_cost.stet).
