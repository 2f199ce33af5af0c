// What a column knows as its fields are lined up.
part of columns

spec fn start_in(grid: Grid, k: Lane64, position: Int) -> Int {
  field_start(grid.line(k), grid.separator, position)
}

// The lane's first `size` planes have the rest of the line from `start`, and then its line feed.
spec fn Column.has_rest(self, k: Lane64, line: [u8], start: Int, size: Int) -> Bool {
  0 <= start <= line.size
    and size <= long_size
    and every at in 0..min(size, line.size - start + 1) {
      @planes[at][k] == (line.get(start + at) else '\n')
    }
}

// The window has the bytes from the group that the field's separator is in, or from `furthest`.
spec fn is_window(
  window: Window,
  before: Plane,
  grid: Grid,
  position: Int,
  size: Int,
  furthest: Int,
) -> Bool {
  size <= long_size and every k in 0..lane_count {
    group = min(furthest, (start_in(grid, k, position) - 1) / group_size)
    if grid.is_unquoted_row(k) {
      0 <= group < grid.counts.size
        and group * group_size + size + group_size <= grid.planes.size
        and before[k] == grid.counts[group][k]
        and every at in 0..size + group_size {
          window[at][k] == grid.planes[group * group_size + at][k]
        }
    }
  }
}

spec fn counts_show_start(grid: Grid, k: Lane64, position: Int) -> Bool {
  start = start_in(grid, k, position)
  1 <= start < grid.size
    and grid.size / group_size < grid.counts.size
    and every group in 0..grid.size / group_size + 1 {
      (grid.counts[group][k] < position) == (group_size * group < start)
    }
}

proof fn counts_pass_position_at_start(grid: Grid, k: Lane64, position: Int) {
  require grid.is_unquoted_row(k), 0 < position < grid.width
  claim counts_show_start(grid, k, position)

  splitting.field_has_a_start(grid.line(k), grid.separator, position)
  prove every group in 0..grid.size / group_size + 1 {
    (grid.counts[group][k] < position) == (group_size * group < start_in(grid, k, position))
  } by {
    splitting.count_is_reached_at_start(grid.line(k), grid.separator, position, group_size * group)
  }
}

// Counting on from the start of its group shows which of the group's bytes the separator is.
spec fn window_shows_start(
  window: Window,
  before: Plane,
  grid: Grid,
  k: Lane64,
  position: Int,
) -> Bool {
  skipped = (start_in(grid, k, position) - 1) % group_size
  one = before[k] + Int(window[0][k] == grid.separator)
  two = one + Int(window[1][k] == grid.separator)
  three = two + Int(window[2][k] == grid.separator)
  before[k] < position < 255
    and (one < position) == (skipped >= 1)
    and (two < position) == (skipped >= 2)
    and (three < position) == (skipped >= 3)
}

proof fn window_has_start(
  window: Window,
  before: Plane,
  grid: Grid,
  k: Lane64,
  position: Int,
  size: Int,
) {
  require grid.is_unquoted_row(k), 0 < position < grid.width, size >= 0
  require is_window(window, before, grid, position, size, grid.size)
  claim window_shows_start(window, before, grid, k, position)

  line = grid.line(k)
  splitting.field_has_a_start(line, grid.separator, position)
  first = (start_in(grid, k, position) - 1) / group_size * group_size

  prove every at in 0..3 {
    separators_before(line, grid.separator, first + at + 1)
      == separators_before(line, grid.separator, first + at) + Int(window[at][k] == grid.separator)
  }
}

spec fn Column.has_skipped(self, window: Window, k: Lane64, start: Int, size: Int) -> Bool {
  start > 0 and size <= long_size and every at in 0..size {
    @planes[at][k] == window[(start - 1) % group_size + 1 + at][k]
  }
}

proof fn skipping_leaves_the_rest(
  column: Column,
  window: Window,
  before: Plane,
  grid: Grid,
  k: Lane64,
  position: Int,
  size: Int,
) {
  require grid.is_unquoted_row(k), 0 < position < grid.width
  require is_window(window, before, grid, position, size, grid.size)
  require column.has_skipped(window, k, start_in(grid, k, position), size)
  claim column.has_rest(k, grid.line(k), start_in(grid, k, position), size)

  splitting.field_has_a_start(grid.line(k), grid.separator, position)
}

// The lane has all of the text and then its terminator. Or else it has no terminator in its first
// `size` planes, and at least `sure` bytes of the text.
spec fn Column.has_text(self, k: Lane64, text: [u8], size: Int, sure: Int) -> Bool {
  is_whole = text.size < size <= long_size
    and @planes[text.size][k] == @terminator[k]
    and every at in 0..text.size { @planes[at][k] == text[at] and text[at] != @terminator[k] }
  is_cut = sure <= min(text.size, size)
    and size <= long_size
    and (every at in 0..sure { @planes[at][k] == text[at] })
    and every at in 0..size { @planes[at][k] != @terminator[k] }
  is_whole or is_cut
}

spec fn field_in(grid: Grid, k: Lane64, position: Int) -> [u8] {
  opaque

  splitting.field(without_return(grid.line(k)), grid.separator, position)
}

proof fn field_runs_from_its_start(grid: Grid, k: Lane64, position: Int) {
  require grid.is_unquoted_row(k), 0 <= position < grid.width

  spec line = without_return(grid.line(k))
  spec start = start_in(grid, k, position)
  spec end = splitting.field_end(line, grid.separator, start)
  claim end <= line.size and field_in(grid, k, position) == line[start..end]
  claim (end == line.size) == (position == grid.width - 1)

  splitting.return_moves_no_field(grid.line(k), grid.separator, position)
  splitting.only_last_field_ends_line(line, grid.separator, position)
}

proof fn separator_ends_field(column: Column, grid: Grid, k: Lane64, position: Int, size: Int) {
  require grid.is_unquoted_row(k), 0 <= position < grid.width - 1, size >= short_size
  require column.has_rest(k, grid.line(k), start_in(grid, k, position), size)
  require column.terminator[k] == grid.separator
  claim column.has_text(k, field_in(grid, k, position), size, 3)

  field_runs_from_its_start(grid, k, position)
}

// Each CR that has LF after it has become LF.
spec fn Column.has_lost_returns(self, before: Column, k: Lane64, size: Int) -> Bool {
  size <= long_size and every at in 0..long_size {
    is_return = at + 1 < size and before.planes[at][k] == '\r' and before.planes[at + 1][k] == '\n'
    @planes[at][k] == if is_return { '\n' } else { before.planes[at][k] }
  }
}

proof fn line_ends_last_field(column: Column, before: Column, grid: Grid, k: Lane64, size: Int) {
  require grid.is_unquoted_row(k), size >= short_size
  require before.has_rest(k, grid.line(k), start_in(grid, k, grid.width - 1), size)
  require column.has_lost_returns(before, k, size), column.terminator[k] == '\n'
  claim column.has_text(k, field_in(grid, k, grid.width - 1), size, 3)

  field_runs_from_its_start(grid, k, grid.width - 1)
}

// What the vector reader may rely on, of a field that the log has as `written`. A field that ends
// within `size` bytes is all there, and any other has its first two.
pub spec fn is_taken_from(found: [u8], written: [u8], size: Int) -> Bool {
  text = without_space(written)
  if found.size < size {
    found == text
  } else {
    size >= 2 and text.size >= 2 and found[0] == text[0] and found[1] == text[1]
  }
}

spec fn without_space(text: [u8]) -> [u8] {
  if text is [' ', ..] { text[1..] } else { text }
}

spec fn Column.has_moved(self, before: Column, k: Lane64, is_moved: Bool, size: Int) -> Bool {
  @terminator[k] == before.terminator[k] and size <= long_size and every at in 0..long_size {
    @planes[at][k] == before.planes[at + Int(is_moved and at + 1 < size)][k]
  }
}

proof fn dropping_space_leaves_field(
  column: Column,
  before: Column,
  k: Lane64,
  written: [u8],
  size: Int,
) {
  require size >= short_size, before.has_text(k, written, size, 3), before.terminator[k] != ' '
  require column.has_moved(before, k, before.planes[0][k] == ' ', size)
  claim is_taken_from(column.field(k), written, size)

  prove column.has_text(k, without_space(written), size, 2)
}
