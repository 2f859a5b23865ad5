// A service keeps unfinished forms for a while. The segments are tiny here, so that a few forms are
// enough to show a merge.
import expiring { Arena, Handle }

fn print_forecast(heading: Str, arena: Arena, now: MonotonicTime) {
  Console.print("{heading}: {arena.free_bytes()} bytes free")
  for release in arena.forecast() {
    Console.print("  {release.free_bytes} in {(release.at - now).seconds()}s")
  }
}

fn print_form(arena: Arena, form: Handle, now: MonotonicTime) {
  Console.print(arena.get(form, now)?.utf8_lossy() else "(gone)")
}

fn main() {
  // A real service would pass Clock.monotonic() to each call. This one skips ahead in time.
  var now = MonotonicTime.distant_past()
  var arena = Arena.new(segment_count: 4, segment_size: 32)

  ann = arena.allocate("name=Ann", now + 10m, now)
  bob = arena.allocate("name=Bob&city=Bergen", now + 10m, now)
  cyd = arena.allocate("name=Cyd", now + 10m, now)
  code = arena.allocate("code=4711", now + 30s, now)
  print_forecast("Three forms and a sign-in code", arena, now)

  // This leaves Ann's form alone in its segment, so it moves in with Cyd's.
  arena.free(bob, now)
  print_forecast("Bob submits his form", arena, now)
  print_form(arena, ann, now)

  now += 5m
  arena.extend(cyd, now + 1h, now)
  print_forecast("After 5 minutes, Cyd asks for an hour", arena, now)

  now += 10m
  arena.expire(now)
  print_forecast("After 15 minutes", arena, now)
  for form in [ann, bob, cyd, code] { print_form(arena, form, now) }
}
