// Some of the fields from fields.csv, in its order. A small field takes about 80 bytes.
import ./field { Field }
import ./footprint { Extent, Footprint, Frame }
import ./shape

// A small field's name and then its strips are in its page's `bytes`, from `start`.
data Entry { frame: Frame, start: u32, name_size: u8 }

pub type Page {
  max_rows: Extent,  // A field with more rows than this is large.
  entries: List<Entry> = [],
  bytes: List<u8> = [],
  pub readonly large: Map<Size, Field> = Map(),  // By index. Their entries are blank.

  // The small fields' frames end in the rows `first_bottom..=last_bottom`.
  pub readonly first_bottom: Int = Int.max_value(),
  pub readonly last_bottom: Int = 0,
}

pub fn Page.new(max_rows: Extent) -> Page { Page { max_rows } }

pub fn Page.size(self) -> Size { @entries.size }

pub fn Page.add(edit self, take added: Field) {
  is_small = added.bottom - added.top <= @max_rows and @add_small(added.name, (edit strips) => {
    footprint.pack(shape.spans_inside(added.polygons), edit strips)
  })

  if not is_small {
    @large[@entries.size] = added
    @entries.push(Entry { frame: Frame {}, start: u32(@bytes.size), name_size: 0 })
  }
}

// Adds a field whose boundary is one ring. Returns false, and adds nothing, if it's too large to
// trace.
pub fn Page.add_ring(edit self, name: Str, ring: [i32]) -> Bool {
  max_rows = @max_rows
  @add_small(name, (edit strips) => footprint.trace_ring(ring, max_rows, edit strips))
}

// Returns false, and adds nothing, if the name is long or `add_strips` gives no frame.
inline fn Page.add_small(edit self, name: Str, add_strips: fn(edit List<u8>) -> Frame?) -> Bool {
  name_size = u8.of(name.size) else return false
  start = @bytes.size
  @bytes.extend(name)
  frame = add_strips(edit @bytes) else {
    @bytes.truncate(start)
    return false
  }

  @entries.push(Entry { frame, start: u32(start), name_size })
  @first_bottom = min(@first_bottom, frame.bottom())
  @last_bottom = max(@last_bottom, frame.bottom())
  true
}

pub fn Page.shrink(edit self) {
  @entries.shrink_to_fit()
  @bytes.shrink_to_fit()
}

// Every field has a name, so only a large field's entry has none.
pub fn Page.is_small(self, index: Size) -> Bool { @entries[index].name_size > 0 }

pub fn Page.frame(self, index: Size) -> Frame { @entries[index].frame }

pub fn Page.name(self, index: Size) -> Str {
  if not @is_small(index) { return @large_field(index).name }
  Entry { start, name_size, .. } = @entries[index]
  @bytes[start..Int(start) + Int(name_size)].utf8() else panic("a name is text")
}

pub fn Page.footprint(self, index: Size) -> Footprint {
  Entry { frame, start, name_size } = @entries[index]
  end = if index + 1 < @entries.size { Int(@entries[index + 1].start) } else { @bytes.size }
  Footprint.of(frame, @bytes[Int(start) + Int(name_size)..end]) else panic("strips fit their frame")
}

pub fn Page.large_field(self, index: Size) -> read Field {
  @large.get(index) else panic("a field that isn't small is large")
}
