// Up to 64 lines of a log, transposed: plane n holds the nth byte of every line. So one vector
// instruction takes the same step in all of them.
import masks { Lane64, bitmask_x64 }
import ./header { Separator }
import ./lanes {
  Mask, Plane, blend, counting, first_lanes, has_lane, lane_count, lanes_with, zeros,
}
import ./lines { Lines }

// A grid leaves out lines with more bytes or columns than this, and the plain reader takes them.
const max_line_size = 2000
const max_columns = 255

const tile_size = 16      // how many planes are transposed together
pub const group_size = 4  // how many planes there are between counts of separators
const spare_planes = 32   // A column is read to a fixed length, even at the end of a line.

// Lines are read at 16-bit offsets into a window that's large enough for any of them, so that no
// load needs a guard. Each is read as far as the longest.
const window_size = 0x1_0000 + max_line_size + tile_size

// How large a buffer has to be, to be read while it holds `size` bytes of text.
pub fn buffer_size(size: Size) -> Size { max(size, 0x1_0000) + lines.stretch_size }

pub type Grid {
  pub readonly separator: Separator,
  pub readonly width: Size,

  // The lines that have `width` fields, and can't be blank or comments. Other lanes hold junk.
  pub readonly rows: Mask = 0,

  // In those rows, a quote can only be one of a pair around a whole field.
  pub readonly has_quotes: Bool = false,

  // Up to plane `size`, each line is padded with line feeds, and has at least one.
  pub readonly planes: List<Plane> = [],
  pub readonly size: Size = 0,

  // How many separators each line has before each group of planes, up to 255.
  pub readonly counts: List<Plane> = [],
}

pub fn Grid.new(separator: Separator, width: Size) -> Grid { Grid { separator, width } }

// Fills the grid with the next `count` lines. If this were `simd`, `add_tile` would be inlined, and
// be slower for unpacking all the offsets onto the stack.
pub fn Grid.load(edit self, buffer: [u8], next: Lines, count: Size) {
  origin = min(next.position(), buffer.size - window_size)
  spans = measure(next, count, u32(origin))
  @rows = if @width <= max_columns { spans.fitting } else { 0 }
  if @rows == 0 { return }

  room = spans.longest + tile_size + spare_planes
  if @planes.size < room {
    @planes.grow_to(room, zeros)
    @counts.grow_to(room / group_size, zeros)
  }

  @size = 0
  while @size <= spans.longest { @add_tile(buffer[origin + @size..], spans) }

  @has_quotes = next.may_have_quotes()
  if @has_quotes { @follow_quotes() }
  @rows &= @regular_lines()
}

// Where each line is in the window.
data Spans {
  offsets: [u8; 2 * lane_count],  // 16 bits each
  sizes: [u16; lane_count],
  fitting: Mask,  // the lines that aren't too long
  shortest: u16,
  longest: u16,
}

simd fn measure(next: Lines, count: Size, origin: u32) -> Spans {
  // Only lanes past `count` can wrap here, and they're left out.
  bounds = next.bounds()
  var starts = [u16(0); lane_count], sizes = [u16(0); lane_count], offsets = [u8(0); 2 * lane_count]
  for k in 0..lane_count { starts[k] = u16.wrap(bounds[k] -% origin) }
  for k in 0..lane_count { sizes[k] = u16(min(bounds[k + 1] -% bounds[k] -% 1, 0xffff)) }
  for k in 0..2 * lane_count { offsets[k] = u8.wrap(starts[k / 2] >> (8 * (k % 2))) }

  fitting = first_lanes(count) & bitmask_x64(k => sizes[k] <= max_line_size)
  for k in 0..lane_count {
    sizes[k] = if has_lane(fitting, k) { sizes[k] } else { 0 }
  }

  var shortest: u16 = 0xffff, longest: u16 = 0
  for k in 0..lane_count { shortest = min(shortest, sizes[k]) }
  for k in 0..lane_count { longest = max(longest, sizes[k]) }
  Spans { offsets, sizes, fitting, shortest, longest }
}

simd fn Grid.regular_lines(self) -> Mask {
  first = @planes[0]
  lanes_with(@counts[@size / group_size], u8(@width - 1))
    & bitmask_x64(k => first[k] > ' ' and first[k] != '#')
}

// Offsets are loaded four at a time, since loads are what a tile mostly waits for.
inline fn offset_of(offsets: [u8; 2 * lane_count], lane: Lane64) -> Size {
  Int((offsets.load_le64(lane / 4 * 8) >> (16 * (lane % 4))) & 0xffff)
}

// Adds the next 16 bytes of every line.
simd fn Grid.add_tile(edit self, window: [u8], spans: Spans) {
  require window.size >= 0xffff + tile_size

  separator = @separator

  // Each quarter of these vectors is a square of 16 lines by 16 bytes, which is transposed by
  // itself.
  var squares = [[u8(0); lane_count]; tile_size], tile = [[u8(0); lane_count]; tile_size]
  for line in 0..16 {
    for quarter in 0..4 {
      start = offset_of(spans.offsets, 16 * quarter + line)
      bytes = window[start..start + 16]
      for k in 0..16 { squares[line][16 * quarter + k] = bytes[k] }
    }
  }

  for at in 0..tile_size {
    for k in 0..lane_count { tile[at][k] = squares[k % 16][k / 16 * 16 + at] }
  }

  if spans.shortest < @size + tile_size {
    passed = u16(@size)
    var left = [u8(0); lane_count]
    for k in 0..lane_count { left[k] = u8(min(max(spans.sizes[k], passed) - passed, 255)) }
    for at in 0..tile_size {
      tile[at] = blend(bitmask_x64(k => left[k] > u8(at)), tile[at], ['\n'; lane_count])
    }
  }

  edit planes = @planes[@size..][..tile_size]
  for at in 0..tile_size { planes[at] = tile[at] }

  edit counts = @counts[@size / group_size..][..tile_size / group_size + 1]
  var total = copy counts[0]
  for group in 0..tile_size / group_size {
    total = count_group(total, separator, at => tile[group * group_size + at])
    counts[group + 1] = total
  }

  @size += tile_size
}

// Drops each row that uses quotes in any other way, or has a CR before its end, which the plain
// reader may take for the end of a quoted row. Separators in quotes are replaced, and not counted.
simd fn Grid.follow_quotes(edit self) {
  separator = @separator
  rows = @rows
  stand_in: u8 = if separator == ',' { '.' } else { '?' }  // A decimal comma keeps its meaning.
  var inside: Mask = 0, at_start = u64.max_value(), closed: Mask = 0, returned: Mask = 0
  var odd: Mask = 0, has_replaced = false
  for edit plane in @planes[..@size] {
    (quotes, separators) = (lanes_with(plane, '"'), lanes_with(plane, separator))
    (returns, feeds) = (lanes_with(plane, '\r'), lanes_with(plane, '\n'))
    odd |= (quotes & ~(inside | at_start))
      | ((returned | (closed & ~(separators | returns))) & ~feeds)
    (closed, inside, at_start, returned) = (quotes & inside, quotes ^ inside, separators, returns)
    if separators & inside & rows != 0 {
      plane = blend(separators & inside, [stand_in; lane_count], plane)
      has_replaced = true
    }
  }

  @rows &= ~(odd | inside)
  if has_replaced { @count_again() }
}

simd fn Grid.count_again(edit self) {
  for group in 0..@size / group_size {
    @counts[group + 1] =
      count_group(@counts[group], @separator, at => @planes[group * group_size + at])
  }
}

inline fn count_group(before: Plane, separator: u8, plane_at: fn(Size) -> Plane) -> Plane {
  var found = [u8(0); lane_count]
  for at in 0..group_size { found = counting(found, plane_at(at), separator) }
  for k in 0..lane_count { found[k] = before[k].saturating_add(found[k]) }
  found
}
