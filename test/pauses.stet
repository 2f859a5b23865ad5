// Checks that no call pauses as an arena fills and empties, in a program that uses tasks. Such a
// program's runtime copies a long list to make it longer, if something that came later is in its
// way.
import exec
import expiring { Arena, Handle }
import tasks

const now = MonotonicTime.distant_past()
const batch_size = 1000
const batch_count = 12_000

table Load       | segment_count: Int | segment_size: Int | lifetime: Duration {
  snug           | 32_768             | 65_536            | 10m
  roomy          | 200_000            | 65_536            | 10m
  long_lived     | 32_768             | 65_536            | 876_000h
  small_segments | 3_000_000          | 512               | 10m
}

fn timed<E>(work: fn() fails E) -> Duration fails E {
  before = Clock.monotonic()
  work()
  Clock.monotonic() - before
}

// Returns each batch's time. The list of handles grows beside the arena's lists, but isn't timed.
fn run(load: Load) -> List<Duration> {
  var arena = Arena.new(load.segment_count, load.segment_size)
  var handles = List<Handle>(), times = List<Duration>()
  deadline = now + load.lifetime
  for _ in 0..batch_count {
    handles.reserve(batch_size)
    times.push(timed(() => {
      for _ in 0..batch_size { handles.push(arena.allocate([u8(1); 100], deadline, now)) }
    }))
  }

  for batch in handles.chunks(batch_size) {
    times.push(timed(() => {
      for handle in batch { arena.free(handle, now) }
    }))
  }

  times
}

// A busy machine pauses too, so this only counts a batch that's slow run after run.
fn is_steady(load: Load) -> Bool {
  var best = run(load)
  for _ in 0..7 {
    for batch, time in run(load) { best[batch] = min(best[batch], time) }
    if slow_batches(best).is_empty() { return true }
  }

  for batch in slow_batches(best) {
    Console.print("{load.name}: batch {batch} took {best[batch]}")
  }

  false
}

// Hundreds of batches wait for a new huge page, and the limit is well above what that takes.
fn slow_batches(times: [Duration]) -> List<Int> {
  limit = times.sorted()[times.size - 100] * 10 + 3ms
  List.filled_by(times.size, batch => batch).filter(batch => times[batch] > limit)
}

// A script is run as a development build, which is slow enough to hide a pause. So this one builds
// itself again, optimized, and has that build do the timing.
fn run_optimized() -> u8 {
  shown = exec.Start { output: :inherit, error: :inherit }
  build = exec.run("stet build test/pauses.stet -o tmp/pauses", shown)
  if build.code() == 0 and exec.run("tmp/pauses optimized", shown).code() == 0 { 0 } else { 1 }
}

fn main() -> u8 {
  if Env.args().is_empty() { return run_optimized() }

  _ = tasks.map_index(2, i => i)
  if Load.all.count(load => not is_steady(load)) == 0 { 0 } else { 1 }
}
