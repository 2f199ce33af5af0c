// One column of a grid, with each line's field moved to the first planes.
part proofs/columns

import masks { Lane64, bitmask_x64 }
import ./grid { Grid, group_size }
import ./lanes { Mask, Plane, blend, counting, lane_count, lanes_below, lanes_with, zeros }
import ./splitting { field_start, separators_before, without_return }

// How many planes of a column are read. These fit -12.5, -12.50000 and a float's 17 digits.
pub const short_size = 6
pub const medium_size = 11
pub const long_size = 24

pub table Length | size: Size {
  short          | short_size
  medium         | medium_size
  long           | long_size
}

pub data Column {
  planes: [Plane; long_size] = [zeros; long_size],
  terminator: Plane = zeros,  // In each lane, the field ends at this byte, and junk follows it.
}

// A lane's bytes, up to its terminator.
pub spec fn Column.field(self, lane: Lane64) -> [u8] {
  opaque

  claim result.size <= long_size
  claim every at in 0..result.size {
    result[at] == @planes[at][lane] and result[at] != @terminator[lane]
  }

  claim result.size == long_size or @planes[result.size][lane] == @terminator[lane]

  bytes = @planes.map(plane => plane[lane])
  bytes[..bytes.find_where(byte => byte == @terminator[lane]) else long_size]
}

// No terminator is a byte that a blank or a fuel status is spelled with.
pub spec fn Column.is_unwrapped(self) -> Bool {
  every k in 0..lane_count { @terminator[k] is ',' | ';' | '\t' | '|' | '"' | '\n' }
}

// Where to look for a column, which is kept from one grid to the next.
pub data Cursor {
  position: Size,
  length: Length = :short,
  group: Size = 0,  // the first group of planes in which the last grid reached the column
}

pub inline fn Column.ends_at(self, at: Size) -> Mask {
  claim every k in 0..lane_count { has_bit(result, k) == (@planes[at][k] == @terminator[k]) }

  plane = @planes[at]
  bitmask_x64(k => plane[k] == @terminator[k])
}

// This is quicker than `~ends_at(at)`, which takes the mask out of the vector unit.
pub inline fn Column.continues_at(self, at: Size) -> Mask {
  claim every k in 0..lane_count { has_bit(result, k) == (@planes[at][k] != @terminator[k]) }

  plane = @planes[at]
  bitmask_x64(k => plane[k] != @terminator[k])
}

pub spec fn Column.is_loaded(self, grid: Grid, position: Int, size: Int) -> Bool {
  every k in 0..lane_count {
    if grid.is_unquoted_row(k) {
      @has_rest(k, grid.line(k), start_in(grid, k, position), size)
    }
  }
}

pub inline fn Column.load(edit self, grid: Grid, edit cursor: Cursor) {
  require grid.rows != 0, cursor.position < grid.width
  claim cursor.position == old cursor.position and cursor.length == old cursor.length
  claim @is_loaded(grid, cursor.position, cursor.length.size)

  match cursor.length {
    :short => @line_up<short_size>(grid, edit cursor)
    :medium => @line_up<medium_size>(grid, edit cursor)
    :long => @line_up<long_size>(grid, edit cursor)
  }
}

pub spec fn Column.has_fields(self, grid: Grid, position: Int, size: Int) -> Bool {
  every k in 0..lane_count {
    if grid.is_unquoted_row(k) { is_taken_from(@field(k), field_in(grid, k, position), size) }
  }
}

// Finishes a load. It takes off a field's quotes and a space before it, and finds what ends it.
pub inline fn Column.unwrap(edit self, grid: Grid, cursor: Cursor) {
  spec size = cursor.length.size
  proved require cursor.position < grid.width and @is_loaded(grid, cursor.position, size)
  claim @is_unwrapped() and @has_fields(grid, cursor.position, size)

  @find_ends(grid, cursor)
  spec ended = self
  if grid.has_quotes {
    quoted = lanes_with(@planes[0], '"')
    @terminator = blend(quoted, @planes[0], @terminator)
    @drop_first_byte(quoted, cursor.length.size)
  }

  spaces = grid.rows & lanes_with(@planes[0], ' ')
  if spaces != 0 { @drop_first_byte(spaces, cursor.length.size) }
  prove every k in 0..lane_count {
    if grid.is_unquoted_row(k) {
      is_taken_from(@field(k), field_in(grid, k, cursor.position), size)
    }
  } by {
    dropping_space_leaves_field(self, ended, k, field_in(grid, k, cursor.position), size)
  }
}

inline fn Column.find_ends(edit self, grid: Grid, cursor: Cursor) {
  spec size = cursor.length.size
  proved require cursor.position < grid.width and @is_loaded(grid, cursor.position, size)
  claim @is_unwrapped()
  claim every k in 0..lane_count {
    if grid.is_unquoted_row(k) { @planes[0][k] != '"' }
  }

  claim every k in 0..lane_count {
    if grid.is_unquoted_row(k) { @has_text(k, field_in(grid, k, cursor.position), size, 3) }
  } by {
    if cursor.position == grid.width - 1 {
      line_ends_last_field(self, old self, grid, k, size)
    } else {
      separator_ends_field(self, grid, k, cursor.position, size)
    }
  }

  @terminator = [grid.separator; lane_count]
  if cursor.position == grid.width - 1 { @end_with_line(cursor.length.size) }
}

type Window = [Plane; long_size + group_size]

inline fn Column.line_up<size>(edit self, grid: Grid, edit cursor: Cursor) {
  proved require cursor.position < grid.width
  claim @is_loaded(grid, cursor.position, size)

  if cursor.position == 0 {
    planes = grid.planes[..size]
    for at in 0..size { @planes[at] = planes[at] }
    return
  }

  spec position = cursor.position
  prove every k in 0..lane_count {
    if grid.is_unquoted_row(k) { counts_show_start(grid, k, position) }
  } by {
    counts_pass_position_at_start(grid, k, position)
  }

  // The field comes after this many separators.
  wanted = u8(cursor.position)
  var group = earliest_group(grid, wanted, cursor.group)
  cursor.group = group

  // Each lane takes its bytes from the group that has the last of those separators.
  var window: Window = [[u8(0); lane_count]; long_size + group_size]
  var before = copy grid.counts[group]
  earliest = grid.planes[group * group_size..][..size + group_size]
  for at in 0..size + group_size { window[at] = earliest[at] }
  loop {
    invariant is_window(window, before, grid, position, size, group)
    invariant every k in 0..lane_count {
      if grid.is_unquoted_row(k) { group < grid.size / group_size }
    }

    group += 1
    counts = grid.counts[group]
    later = lanes_below(counts, wanted)
    if grid.rows & later == 0 { break }
    blend_planes<size>(edit window, later, grid.planes[group * group_size..][..size + group_size])
    before = blend(later, counts, before)
  }

  prove every k in 0..lane_count {
    if grid.is_unquoted_row(k) { window_shows_start(window, before, grid, k, position) }
  } by {
    window_has_start(window, before, grid, k, position, size)
  }

  spec unmoved = window
  @skip_to_field<size>(edit window, before, grid, wanted)
  prove every k in 0..lane_count {
    if grid.is_unquoted_row(k) {
      @has_rest(k, grid.line(k), start_in(grid, k, position), size)
    }
  } by {
    skipping_leaves_the_rest(self, unmoved, before, grid, k, position, size)
  }
}

// The last group that no row begins with `wanted` separators behind it.
inline fn earliest_group(grid: Grid, wanted: u8, guess: Size) -> Size {
  proved require wanted < grid.width
  claim result < grid.counts.size and every k in 0..lane_count {
    if has_bit(grid.rows, k) { grid.counts[result][k] < wanted }
  }

  claim every k in 0..lane_count {
    if grid.is_unquoted_row(k) { result < grid.size / group_size }
  }

  var group: Size = min(guess, grid.size / group_size)
  while grid.rows & ~lanes_below(grid.counts[group], wanted) != 0 { group -= 1 }
  while grid.rows & ~lanes_below(grid.counts[group + 1], wanted) == 0 { group += 1 }

  group
}

inline fn blend_planes<size>(edit window: Window, lanes: Mask, planes: [Plane]) {
  claim every at in 0..size + group_size {
    every k in 0..lane_count {
      window[at][k] == if has_bit(lanes, k) { planes[at][k] } else { (old window)[at][k] }
    }
  }

  for at in 0..size + group_size { window[at] = blend(lanes, planes[at], window[at]) }
}

// Each lane skips two bytes, and one, unless that would pass the separator, which so comes first.
inline fn Column.skip_to_field<size>(
  edit self,
  edit window: Window,
  before: Plane,
  grid: Grid,
  wanted: u8,
) {
  claim every k in 0..lane_count {
    if window_shows_start(old window, before, grid, k, wanted) and start_in(grid, k, wanted) > 0 {
      @has_skipped(old window, k, start_in(grid, k, wanted), size)
    }
  }

  halfway = counting(counting(before, window[0], grid.separator), window[1], grid.separator)
  by_two = lanes_below(halfway, wanted)
  for at in 0..size + 2 {
    invariant every i in 0..size + group_size {
      every k in 0..lane_count {
        window[i][k] == (old window)[if i < at and has_bit(by_two, k) { i + 2 } else { i }][k]
      }
    }

    window[at] = blend(by_two, window[at + 2], window[at])
  }

  by_one = lanes_below(counting(blend(by_two, halfway, before), window[0], grid.separator), wanted)
  for at in 0..size { @planes[at] = blend(by_one, window[at + 2], window[at + 1]) }
}

// The last field ends at LF or CR LF.
inline fn Column.end_with_line(edit self, size: Size) {
  proved require size <= long_size
  claim every k in 0..lane_count {
    @terminator[k] == '\n' and @has_lost_returns(old self, k, size)
  }

  @terminator = ['\n'; lane_count]
  for at in 1..size {
    invariant every k in 0..lane_count { @has_lost_returns(old self, k, at) }

    returns = lanes_with(@planes[at - 1], '\r') & lanes_with(@planes[at], '\n')
    @planes[at - 1] = blend(returns, @terminator, @planes[at - 1])
  }
}

inline fn Column.drop_first_byte(edit self, lanes: Mask, size: Size) {
  proved require size <= long_size
  claim every k in 0..lane_count { @has_moved(old self, k, has_bit(lanes, k), size) }

  for at in 1..size { @planes[at - 1] = blend(lanes, @planes[at], @planes[at - 1]) }
}
