// Times saves of forms in random order, beside what they replace: allocating the new version and
// freeing the old one. The arena always has segments free.
import expiring { Arena, Handle }
import random

const form_count = 50_000
const save_count = 1_000_000
const batch_size = 25_000
const smallest = 100
const largest = 4096
const start = MonotonicTime.distant_past()

// To allocate the new version, a caller that has only the added bytes has to read the old one.
table Load        | appends: Bool | label: Str {
  any_size        | false         | "replace, with any size"
  growing         | false         | "replace, with a little more"
  postponing      | false         | "replace, with a later deadline"
  appending       | true          | "append a little"
  appending_known | true          | "the same, with no need to read"
}

// The form's new version is `size` bytes, of which an append keeps the first `kept`.
data Save { form: Int, kept: Int, size: Int }

// A form that outgrows the largest size starts again.
fn plan(load: Load, take sizes: List<Int>) -> List<Save> {
  var rng = random.new(2)
  List.filled_by(save_count, _ => {
    form = rng.below(form_count)
    grown = sizes[form] + rng.between(10, 200)
    kept = if load.appends and grown <= largest { sizes[form] } else { 0 }
    sizes[form] = match load {
      :any_size | :postponing => rng.between(smallest, largest)
      :growing | :appending | :appending_known => if grown <= largest { grown } else { smallest }
    }

    Save { form, kept, size: sizes[form] }
  })
}

type Service {
  arena: Arena,
  forms: List<Handle>,
  now: MonotonicTime = start,
  elapsed: Duration = 0s,
}

fn Service.new(sizes: [Int], contents: [u8]) -> Service {
  var arena = Arena.new(8192)
  forms = sizes.map(size => arena.allocate(contents[..size], start + 1h, start))
  Service { arena, forms }
}

fn Service.run(edit self, load: Load, saves: [Save], contents: [u8], uses_saves: Bool) {
  var joined = List<u8>()
  before = Clock.monotonic()
  for save in saves {
    @now += 1ms
    deadline = (if load is :postponing { @now } else { start }) + 1h
    form = copy @forms[save.form]
    if not uses_saves and load is :appending and save.kept > 0 {
      joined.clear()
      joined.extend(@arena.get(form, @now) else panic("a form was lost"))
      joined.extend(contents[save.kept..save.size])
      @forms[save.form] = @arena.allocate(joined, deadline, @now)
      @arena.free(form, @now)
    } else if not uses_saves {
      @forms[save.form] = @arena.allocate(contents[..save.size], deadline, @now)
      @arena.free(form, @now)
    } else if save.kept > 0 {
      @arena.append_until(form, contents[save.kept..save.size], deadline, @now)
    } else {
      @arena.replace_until(form, contents[..save.size], deadline, @now)
    }
  }

  @elapsed += Clock.monotonic() - before
}

fn Service.report(self) -> Text { "{@elapsed.micros() * 1000 / save_count} ns".pad_start(20) }

fn main() {
  var rng = random.new(1)
  sizes = List.filled_by(form_count, _ => rng.between(smallest, largest))
  contents = rng.bytes(largest)
  Console.print("save".pad_start(52) + "allocate and free".pad_start(20))
  for load in Load.all {
    saves = plan(load, copy sizes)

    // The two take turns, so that a busy machine slows both alike.
    var saving = Service.new(sizes, contents), allocating = Service.new(sizes, contents)
    for batch in saves.chunks(batch_size) {
      saving.run(load, batch, contents, uses_saves: true)
      allocating.run(load, batch, contents, uses_saves: false)
    }

    Console.print(load.label.pad_end(32) + saving.report() + allocating.report())
  }
}
