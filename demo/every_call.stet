// A user's program, which test/importer.sh releases. It makes every call, and its own claims rest
// on the package's.
import expiring { Arena, Handle }

fn save(edit arena: Arena, form: [u8], now: MonotonicTime) -> Handle {
  claim if succeeds { arena.get(result, now) is some(stored) and stored == form }

  arena.allocate(form, now + 10m, now)
}

fn renew(edit arena: Arena, form: Handle, now: MonotonicTime) {
  claim if succeeds { arena.expires_at(form, now + 1h) }

  arena.extend(form, now + 1h, now)
}

fn save_again(edit arena: Arena, form: Handle, bytes: [u8], now: MonotonicTime) {
  claim if succeeds { arena.get(form, now) is some(stored) and stored == bytes }

  arena.replace(form, bytes, now)
}

fn add_field(edit arena: Arena, form: Handle, field: [u8], now: MonotonicTime) {
  claim if succeeds { arena.expires_at(form, now + 20m) }

  arena.append_until(form, field, now + 20m, now)
}

// A user can rely on every part of the saves' contract, whichever of the four they call.
fn save_any_way(
  edit arena: Arena,
  form: Handle,
  is_append: Bool,
  bytes: [u8],
  deadline: MonotonicTime?,
  now: MonotonicTime,
) {
  spec saved = if is_append { (old arena).contents(form) + bytes } else { bytes }

  claim if (old arena).reason_to_refuse(form, saved.size, deadline, now) is some(reason) {
    fails error and error == reason
  } else {
    succeeds or fails :full
  }

  claim if fails :full {
    arena.is_too_full_to_save(form, saved.size, deadline)
      and (old arena).free_bytes_at(arena.time()) <= 0
  }

  claim if succeeds { arena.has_saved(form, saved, deadline, old arena) }
  claim if fails { identical(arena, (old arena).expired(now)) }
  claim arena.changes_only(if succeeds { form } else { none }, old arena)
  claim arena.time() == max((old arena).time(), now)

  match deadline {
    some(until) if is_append => arena.append_until(form, bytes, until, now)
    some(until) => arena.replace_until(form, bytes, until, now)
    none if is_append => arena.append(form, bytes, now)
    none => arena.replace(form, bytes, now)
  }
}

fn submit(edit arena: Arena, form: Handle, now: MonotonicTime) -> Bool {
  claim if result { not arena.has(form, now) }

  arena.free(form, now)
}

fn drop_drafts(edit arena: Arena, now: MonotonicTime) {
  claim every form: Handle { not arena.has(form, now) }

  arena.clear()
}

fn main() {
  var arena = Arena.new(segment_count: 1, segment_size: 8)
  now = Clock.monotonic()
  form = save(edit arena, "name=Ann", now)
  arena.replace_until(form, "name=Al", now + 15m, now)
  save_again(edit arena, form, "name", now)
  arena.append(form, "=", now)
  save_any_way(edit arena, form, is_append: true, bytes: "C", deadline: none, now: now)
  add_field(edit arena, form, "yd", now)
  if arena.get(form, now)?.utf8() != "name=Cyd" { panic("the saves read back wrongly") }

  renew(edit arena, form, now)
  if arena.deadline(form, now) != now + 1h { panic("the deadline is wrong") }

  if edit arena.get(form, now) is some(bytes) { bytes.copy_from("name=Bob") }
  arena.expire(now + 30m)
  if arena.get(form, now + 30m)?.utf8() != "name=Bob" { panic("the item read back wrongly") }
  if arena.available_at(8, now + 30m) != arena.forecast()[0].at { panic("the forecast is wrong") }

  if not submit(edit arena, form, now + 30m) { panic("the item was lost") }
  if arena.has(form, now + 30m) or arena.free_bytes() != 8 { panic("the item wasn't freed") }

  draft = save(edit arena, "name=Di", now + 30m)
  drop_drafts(edit arena, now + 30m)
  if arena.has(draft, now + 30m) or arena.free_bytes() != 8 { panic("the arena wasn't cleared") }
}
