// Up to 64 lines of a log, transposed: plane n holds the nth byte of every line. So one vector
// instruction takes the same step in all of them.
part proofs/grid

import masks { Lane64, bitmask_x64 }
import ./fields { Separator }
import ./lanes {
  Mask, Plane, blend, counting, first_lanes, has_lane, lane_count, lanes_with, zeros,
}
import ./lines { Lines }
import ./splitting { field_count, separators_before }

// A grid leaves out lines with more bytes or columns than this, and the plain reader takes them.
const max_line_size = 2000
const max_columns = 255

const tile_size = 16      // how many planes are transposed together
pub const group_size = 4  // how many planes there are between counts of separators
const spare_planes = 32   // A column is read to a fixed length, even at the end of a line.

// Lines are read at 16-bit offsets into a window that's large enough for any of them, so that no
// load needs a guard. Each is read as far as the longest.
const window_size = 0x1_0000 + max_line_size + tile_size

// How large a buffer has to be, to be read while it holds `size` bytes of text.
pub fn buffer_size(size: Size) -> Size { max(size, 0x1_0000) + lines.stretch_size }

pub type Grid {
  pub readonly separator: Separator,
  pub readonly width: Size,

  // The lines that have `width` fields, and can't be blank or comments. Other lanes hold junk.
  pub readonly rows: Mask = 0,

  // In those rows, a quote can only be one of a pair around a whole field.
  pub readonly has_quotes: Bool = false,

  // Up to plane `size`, each line is padded with line feeds, and has at least one.
  pub readonly planes: List<Plane> = [],
  pub readonly size: Size = 0,

  // How many separators each line has before each group of planes, up to 255.
  pub readonly counts: List<Plane> = [],
}
  claim @counts.is_empty() or every k in 0..lane_count { @counts[0][k] == 0 }
  claim @counts.size == @planes.size / group_size

// A lane's bytes, without their padding.
pub spec fn Grid.line(self, k: Lane64) -> [u8] {
  opaque

  claim result.size <= @planes.size and not result.has('\n')
  claim every at in 0..result.size { result[at] == @planes[at][k] }
  claim result.size == @planes.size or @planes[result.size][k] == '\n'

  bytes = @planes.map(plane => plane[k])
  bytes[..bytes.find_where(byte => byte == '\n') else bytes.size]
}

pub spec fn Grid.is_unquoted_row(self, k: Lane64) -> Bool {
  has_bit(@rows, k) and @has_row(k, @line(k)) and not @line(k).has('"')
}

// A lane has this line's bytes and counts, and the line is a row.
pub spec fn Grid.has_row(self, k: Lane64, line: [u8]) -> Bool {
  @has_bytes(k, line)
    and (line.first() is some(first) and first > ' ' and first != '#')
    and field_count(line, @separator) == @width
    and @width <= max_columns
    and @size % group_size == 0
    and @size / group_size < @counts.size
    and (every row in 0..lane_count {
      if has_bit(@rows, row) { @counts[@size / group_size][row] == @width - 1 }
    })
    and every group in 0..@size / group_size + 1 {
      @counts[group][k] == min(separators_before(line, @separator, group_size * group), 255)
    }
}

pub fn Grid.new(separator: Separator, width: Size) -> Grid { Grid { separator, width } }

// Fills the grid with the next `count` lines. If this were `simd`, `add_tile` would be inlined, and
// be slower for unpacking all the offsets onto the stack.
pub fn Grid.load(edit self, buffer: [u8], next: Lines, count: Size) {
  proved require next.are_ready(buffer, count) and buffer.size >= buffer_size(next.size)
  claim every k in count..lane_count { not has_bit(@rows, k) }
  claim every k in 0..lane_count {
    if has_bit(@rows, k) and not next.text(buffer, k).has('"') {
      @is_unquoted_row(k) and @line(k) == next.text(buffer, k)
    }
  } by {
    counts_are_the_lines(self, k, next.text(buffer, k))
  }

  origin = min(next.position(), buffer.size - window_size)
  spans = measure(next, count, u32(origin))
  @rows = if @width <= max_columns { spans.fitting } else { 0 }
  if @rows == 0 { return }

  room = spans.longest + tile_size + spare_planes
  if @planes.size < room {
    @planes.grow_to(room, zeros)
    @counts.grow_to(room / group_size, zeros)
  }

  @size = 0
  while @size <= spans.longest {
    invariant every k in 0..lane_count { @is_counted(k) }
    invariant @size <= @planes.size and every at in 0..@size {
      every k in 0..lane_count {
        @planes[at][k]
          == if at < spans.sizes[k] {
            buffer.get(origin + spans.offset(k) + at) else 0
          } else {
            '\n'
          }
      }
    }

    @add_tile(buffer[origin + @size..], spans)
  }

  prove every k in 0..lane_count {
    if has_bit(@rows, k) { @has_bytes(k, next.text(buffer, k)) }
  }

  @has_quotes = next.may_have_quotes()
  if @has_quotes { @follow_quotes() }
  @rows &= @regular_lines()
}

// Where each line is in the window.
data Spans {
  offsets: [u8; 2 * lane_count],  // 16 bits each
  sizes: [u16; lane_count],
  fitting: Mask,  // the lines that aren't too long
  shortest: u16,
  longest: u16,
}

simd fn measure(next: Lines, count: Size, origin: u32) -> Spans {
  claim every k in 0..lane_count { result.shortest <= result.sizes[k] <= result.longest }
  claim every k in count..lane_count { not has_bit(result.fitting, k) }
  claim every k in 0..lane_count {
    if has_bit(result.fitting, k)
        and 0 <= next.start(k) - origin <= 0xffff
        and next.start(k) < next.start(k + 1) {
      origin + result.offset(k) == next.start(k)
        and result.sizes[k] == next.start(k + 1) - next.start(k) - 1
    }
  }

  // Only lanes past `count` can wrap here, and they're left out.
  bounds = next.bounds()
  var starts = [u16(0); lane_count], sizes = [u16(0); lane_count], offsets = [u8(0); 2 * lane_count]
  for k in 0..lane_count { starts[k] = u16.wrap(bounds[k] -% origin) }
  for k in 0..lane_count { sizes[k] = u16(min(bounds[k + 1] -% bounds[k] -% 1, 0xffff)) }
  for k in 0..2 * lane_count { offsets[k] = u8.wrap(starts[k / 2] >> (8 * (k % 2))) }

  fitting = first_lanes(count) & bitmask_x64(k => sizes[k] <= max_line_size)
  for k in 0..lane_count {
    sizes[k] = if has_lane(fitting, k) { sizes[k] } else { 0 }
  }

  var shortest: u16 = 0xffff, longest: u16 = 0
  for k in 0..lane_count { shortest = min(shortest, sizes[k]) }
  for k in 0..lane_count { longest = max(longest, sizes[k]) }
  Spans { offsets, sizes, fitting, shortest, longest }
}

simd fn Grid.regular_lines(self) -> Mask {
  claim every k in 0..lane_count {
    if has_bit(result, k) {
      @counts[@size / group_size][k] == @width - 1 and @planes[0][k] > ' ' and @planes[0][k] != '#'
    }
  }

  first = @planes[0]
  lanes_with(@counts[@size / group_size], u8(@width - 1))
    & bitmask_x64(k => first[k] > ' ' and first[k] != '#')
}

// Offsets are loaded four at a time, since loads are what a tile mostly waits for.
inline fn offset_of(offsets: [u8; 2 * lane_count], lane: Lane64) -> Size {
  claim result == Int(offsets[2 * lane]) + 256 * Int(offsets[2 * lane + 1]) by { cases lane % 4 }

  Int((offsets.load_le64(lane / 4 * 8) >> (16 * (lane % 4))) & 0xffff)
}

// Adds the next 16 bytes of every line.
simd fn Grid.add_tile(edit self, window: [u8], spans: Spans) {
  require window.size >= 0xffff + tile_size
  proved require every k in 0..lane_count { spans.shortest <= spans.sizes[k] }
  proved require every k in 0..lane_count { @is_counted(k) }
  claim every k in 0..lane_count { @is_counted(k) }
  claim @size == old @size + tile_size and @size <= @planes.size
  claim every at in 0..old @size { identical(@planes[at], (old @planes)[at]) }
  claim every at in old @size..@size {
    every k in 0..lane_count {
      @planes[at][k]
        == if at < spans.sizes[k] { window[spans.offset(k) + at - old @size] } else { '\n' }
    }
  }

  separator = @separator
  var tile = transposed(window, spans)
  if spans.shortest < @size + tile_size { pad_lines(edit tile, spans, u16(@size)) }

  edit planes = @planes[@size..][..tile_size]
  for at in 0..tile_size { planes[at] = tile[at] }

  edit counts = @counts[@size / group_size..][..tile_size / group_size + 1]
  var total = copy counts[0]
  for group in 0..tile_size / group_size {
    total = count_group(total, separator, at => tile[group * group_size + at])
    counts[group + 1] = total
  }

  @size += tile_size
}

inline fn transposed(window: [u8], spans: Spans) -> [Plane; tile_size] {
  claim every at in 0..tile_size {
    every k in 0..lane_count { result[at][k] == window[spans.offset(k) + at] }
  }

  // Each quarter of these vectors is a square of 16 lines by 16 bytes, which is transposed by
  // itself.
  var squares = [[u8(0); lane_count]; tile_size], tile = [[u8(0); lane_count]; tile_size]
  for line in 0..16 {
    invariant every done in 0..line {
      every k in 0..lane_count {
        window.get(spans.offset(k / 16 * 16 + done) + k % 16) == squares[done][k]
      }
    }

    for quarter in 0..4 {
      start = offset_of(spans.offsets, 16 * quarter + line)
      bytes = window[start..start + 16]
      for k in 0..16 { squares[line][16 * quarter + k] = bytes[k] }
    }
  }

  for at in 0..tile_size {
    for k in 0..lane_count { tile[at][k] = squares[k % 16][k / 16 * 16 + at] }
  }

  tile
}

// Puts line feeds in place of the bytes that are past a line's end.
inline fn pad_lines(edit tile: [Plane; tile_size], spans: Spans, passed: u16) {
  claim every at in 0..tile_size {
    every k in 0..lane_count {
      tile[at][k] == if passed + at < spans.sizes[k] { (old tile)[at][k] } else { '\n' }
    }
  }

  var left = [u8(0); lane_count]
  for k in 0..lane_count { left[k] = u8(min(max(spans.sizes[k], passed) - passed, 255)) }
  for at in 0..tile_size {
    tile[at] = blend(bitmask_x64(k => left[k] > u8(at)), tile[at], ['\n'; lane_count])
  }
}

// Drops each row that uses quotes in any other way, or has a CR before its end, which the plain
// reader may take for the end of a quoted row. Separators in quotes are replaced, and not counted.
simd fn Grid.follow_quotes(edit self) {
  proved require every k in 0..lane_count { @is_counted(k) }
  claim every k in 0..lane_count {
    if has_bit(@rows, k) { has_bit(old @rows, k) }
  }

  // Other lines' quotes do no harm to a line that has none.
  claim every k in 0..lane_count {
    if (old self).is_unquoted(k) {
      @is_counted(k) and every at in 0..@size { @planes[at][k] == (old @planes)[at][k] }
    }
  }

  separator = @separator
  rows = @rows
  stand_in: u8 = if separator == ',' { '.' } else { '?' }  // A decimal comma keeps its meaning.
  var inside: Mask = 0, at_start = u64.max_value(), closed: Mask = 0, returned: Mask = 0
  var odd: Mask = 0, has_replaced = false
  for done, edit plane in @planes[..@size] {
    invariant every k in 0..lane_count {
      if (old self).is_unquoted(k) {
        not has_bit(inside, k) and every at in 0..done { @planes[at][k] == (old @planes)[at][k] }
      }
    }

    (quotes, separators) = (lanes_with(plane, '"'), lanes_with(plane, separator))
    (returns, feeds) = (lanes_with(plane, '\r'), lanes_with(plane, '\n'))
    odd |= (quotes & ~(inside | at_start))
      | ((returned | (closed & ~(separators | returns))) & ~feeds)
    (closed, inside, at_start, returned) = (quotes & inside, quotes ^ inside, separators, returns)
    if separators & inside & rows != 0 {
      plane = blend(separators & inside, [stand_in; lane_count], plane)
      has_replaced = true
    }
  }

  @rows &= ~(odd | inside)
  if has_replaced { @count_again() }
}

simd fn Grid.count_again(edit self) {
  proved require @size % group_size == 0 and @counts.size > 0
  claim every k in 0..lane_count { @is_counted(k) }

  for group in 0..@size / group_size {
    invariant every k in 0..lane_count { are_counted(@counts, @planes, @separator, group, k) }

    @counts[group + 1] =
      count_group(@counts[group], @separator, at => @planes[group * group_size + at])
  }
}

// This takes a function, since a slice would keep a tile from staying in registers.
inline fn count_group(before: Plane, separator: u8, plane_at: fn(Size) -> Plane) -> Plane {
  claim every k in 0..lane_count {
    result[k] == min(
      before[k]
        + Int(plane_at(0)[k] == separator)
        + Int(plane_at(1)[k] == separator)
        + Int(plane_at(2)[k] == separator)
        + Int(plane_at(3)[k] == separator),
      255,
    )
  }

  var found = [u8(0); lane_count]
  for at in 0..group_size { found = counting(found, plane_at(at), separator) }

  for k in 0..lane_count { found[k] = before[k].saturating_add(found[k]) }
  found
}
