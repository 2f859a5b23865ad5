// A slow and plain arena, which says what every answer has to be, down to the forecast and the
// calls that fail with :full. It shares no code with the package. Times are in microseconds, and an
// item is known by its number.
import expiring { AllocateError, ExtendError, SaveError }

// The deadline of a freed item is 0.
data Item { bytes: List<u8>, deadline: Int }

// `last` is the item that ends where the unused room begins, unless there's a hole there.
data Segment { items: List<Int> = [], used: Int = 0, last: Int? = none }

// The last segment is the open one.
data Band { segments: List<Segment> = [] }

pub type PlainArena {
  segment_count: Int,
  segment_size: Int,
  now: Int = 0,
  items: List<Item> = [],
  bands: Map<Int, Band> = Map(),
}

pub fn PlainArena.new(segment_count: Int, segment_size: Int) -> PlainArena {
  PlainArena { segment_count, segment_size }
}

pub fn PlainArena.expire(edit self, now: Int) {
  @now = max(@now, now)
  reached = @now
  @bands.retain((end, _) => reached < end)
}

pub fn PlainArena.get(self, item: Int, now: Int) -> List<u8>? {
  if max(@now, now) < @items[item].deadline { @items[item].bytes } else { none }
}

pub fn PlainArena.allocate(edit self, bytes: [u8], deadline: Int, now: Int) -> Int
    fails AllocateError {
  @expire(now)
  if deadline <= @now { fail :deadline_passed }
  if bytes.size > @segment_size { fail :too_large }

  end = @band_end(deadline)
  index = @make_room(end, max(bytes.size, 1), may_overdraw: false) else fail :full
  @items.push(Item { bytes, deadline })
  @place(end, index, @items.size - 1)
  @items.size - 1
}

pub fn PlainArena.free(edit self, item: Int, now: Int) -> Bool {
  @expire(now)
  if @items[item].deadline <= @now { return false }

  @items[item].deadline = 0
  (end, index) = @find(item)
  @vacate(end, index, item)
  true
}

pub fn PlainArena.extend(edit self, item: Int, deadline: Int, now: Int) fails ExtendError {
  @expire(now)
  if @items[item].deadline <= @now { fail :gone }
  if deadline < @items[item].deadline { fail :earlier_deadline }

  (end, index) = @find(item)
  if deadline > end {
    new_end = @band_end(deadline)
    is_alone = @band(end).segments[index].items.size == 1
    target = @make_room(new_end, @footprint(item), may_overdraw: is_alone) else fail :full
    @place(new_end, target, item)
    @vacate(end, index, item)
  }

  @items[item].deadline = deadline
}

pub fn PlainArena.replace(edit self, item: Int, bytes: [u8], new_deadline: Int?, now: Int)
    fails SaveError {
  @expire(now)
  deadline = new_deadline else @items[item].deadline
  if @items[item].deadline <= @now { fail :gone }
  if deadline < @items[item].deadline { fail :earlier_deadline }
  if bytes.size > @segment_size { fail :too_large }

  (end, index) = @find(item)
  own = copy @band(end).segments[index]
  needed = max(bytes.size, 1)
  growth = needed - @footprint(item)
  if deadline <= end
      and (growth <= 0 or (own.last == item and own.used + growth <= @segment_size)) {
    @items[item] = Item { bytes, deadline }
    @band(end).segments[index].used += max(growth, 0)
    if growth < 0 and own.last == item { @band(end).segments[index].last = none }
    return @tidy(end, index)
  }

  new_end = if deadline <= end { end } else { @band_end(deadline) }
  if @make_room(new_end, needed, may_overdraw: own.items.size == 1) is some(target) {
    return @tidy(end, @move(item, Item { bytes, deadline }, new_end, target))
  }

  if deadline > end or @live(own) + growth > @segment_size { fail :full }
  @move_with_neighbors(item, Item { bytes, deadline }, end)
}

pub fn PlainArena.append(edit self, item: Int, bytes: [u8], new_deadline: Int?, now: Int)
    fails SaveError {
  @replace(item, @items[item].bytes + bytes, new_deadline, now)
}

// Frees every item, and starts afresh at the same time.
pub fn PlainArena.clear(edit self) {
  for edit item in @items { item.deadline = 0 }
  @bands = Map()
}

pub fn PlainArena.free_bytes(self) -> Int {
  (@segment_count - @bands.values().sum(band => band.segments.size)) * @segment_size
}

// Returns each release's time and bytes.
pub fn PlainArena.forecast(self) -> List<(Int, Int)> {
  releases = @bands.map((end, band) => (end, band.segments.size * @segment_size))
  releases.filter(release => release.1 > 0).sorted()
}

// Returns the bytes that count toward each segment's fullness, for the band that ends then.
pub fn PlainArena.live_counts(self, end: Int) -> List<Int> {
  @band(end).segments.map(segment => @live(segment))
}

fn PlainArena.band_end(self, deadline: Int) -> Int {
  var width = 1
  while 16 * width <= deadline - @now { width *= 2 }
  deadline.round_up(width)
}

fn PlainArena.band(self, end: Int) -> edit Band { @bands.get(end) else panic("the band exists") }

fn PlainArena.footprint(self, item: Int) -> Int { max(@items[item].bytes.size, 1) }

fn PlainArena.live(self, segment: Segment) -> Int { segment.items.sum(item => @footprint(item)) }

fn PlainArena.is_sparse(self, segment: Segment) -> Bool { 2 * @live(segment) < @segment_size }

// Returns the end of an item's band, and its segment's index there.
fn PlainArena.find(self, item: Int) -> (Int, Int) {
  for end, band in @bands {
    if band.segments.find_where(each => each.items.has(item)) is some(index) { return (end, index) }
  }

  panic("a readable item is in a segment")
}

fn PlainArena.place(edit self, end: Int, index: Int, item: Int) {
  bytes = @footprint(item)
  edit segment = @band(end).segments[index]
  segment.items.push(item)
  segment.used += bytes
  segment.last = item
}

// Puts an item's new version in a segment, and returns the index of the one that it left.
fn PlainArena.move(edit self, item: Int, take version: Item, end: Int, target: Int) -> Int {
  (source_end, source) = @find(item)
  @band(source_end).segments[source].items.retain(other => other != item)
  @items[item] = version
  @place(end, target, item)
  source
}

fn PlainArena.move_with_neighbors(edit self, item: Int, take version: Item, end: Int) {
  open = copy (@band(end).segments.last() else panic("the item is in this band"))
  target =
    @make_room(end, max(version.bytes.size, 1), may_overdraw: true) else panic("it may overdraw")
  @merge(end, @move(item, version, end, target), target)

  // Of the item's segment and the one that was open, the one with more room is open now.
  (_, index) = @find(item)
  edit segments = @band(end).segments
  if segments.find(open) is some(previous) and open.used < segments[index].used {
    segments.swap(previous, segments.size - 1)
  }
}

fn PlainArena.survivors(self, segment: Segment) -> Segment {
  items = segment.items.filter(item => @now < @items[item].deadline)
  Segment { items, used: items.sum(item => @footprint(item)), last: items.last() }
}

fn PlainArena.make_room(edit self, end: Int, bytes: Int, may_overdraw: Bool) -> Int? {
  last = @bands.get_or_insert(end, Band {}).segments.size - 1
  var is_open_sparse = false
  if last >= 0 {
    open = copy @band(end).segments[last]
    if open.used + bytes <= @segment_size { return last }

    is_open_sparse = @is_sparse(open)
    if is_open_sparse and @live(open) + bytes <= @segment_size {
      @band(end).segments[last] = @survivors(open)
      return last
    }
  }

  if @free_bytes() == 0 and not may_overdraw { return none }
  index = if is_open_sparse { last } else { last + 1 }
  @band(end).segments.insert(index, Segment {})
  index
}

fn PlainArena.vacate(edit self, end: Int, index: Int, item: Int) {
  @band(end).segments[index].items.retain(other => other != item)
  @tidy(end, index)
}

fn PlainArena.tidy(edit self, end: Int, index: Int) {
  last = @band(end).segments.size - 1
  segment = copy @band(end).segments[index]
  if segment.items.is_empty() { return @remove(end, index) }
  if index == last or not @is_sparse(segment) { return }

  open = copy @band(end).segments[last]
  if @live(segment) + @live(open) > @segment_size { return @band(end).segments.swap(index, last) }

  @merge(end, index, last)
  if @band(end).segments[last - 1].items.is_empty() { @remove(end, last - 1) }
}

fn PlainArena.merge(edit self, end: Int, source: Int, target: Int) {
  leaving = copy @band(end).segments[source]
  var staying = copy @band(end).segments[target]
  if staying.used + @live(leaving) > @segment_size { staying = @survivors(staying) }
  moved = @survivors(leaving)
  @band(end).segments[target] = Segment {
    items: staying.items + moved.items,
    used: staying.used + moved.used,
    last: moved.last else staying.last,
  }

  @remove(end, source)
}

// The last segment that isn't open fills the gap.
fn PlainArena.remove(edit self, end: Int, index: Int) {
  edit segments = @band(end).segments
  open = segments.pop() else panic("the segment is in this band")
  if index == segments.size { return }
  segments.swap_remove(index)
  segments.push(open)
}
