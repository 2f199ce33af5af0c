// What a column knows as its fields are lined up.
part of columns

spec fn start_in(grid: Grid, k: Lane64, position: Int) -> Int {
  field_start(grid.line(k), grid.separator, position)
}

// The lane's first `size` planes have the rest of the line from `start`, and then its line feed.
spec fn Column.has_rest(self, k: Lane64, line: [u8], start: Int, size: Int) -> Bool {
  0 <= start <= line.size
    and size <= long_size
    and every at in 0..min(size, line.size - start + 1) {
      @planes[at][k] == (line.get(start + at) else '\n')
    }
}

// The window has the bytes from the group that the field's separator is in, or from `furthest`.
spec fn is_window(
  window: Window,
  before: Plane,
  grid: Grid,
  position: Int,
  size: Int,
  furthest: Int,
) -> Bool {
  size <= long_size and every k in 0..lane_count {
    group = min(furthest, (start_in(grid, k, position) - 1) / group_size)
    if grid.is_unquoted_row(k) {
      0 <= group < grid.counts.size
        and group * group_size + size + group_size <= grid.planes.size
        and before[k] == grid.counts[group][k]
        and every at in 0..size + group_size {
          window[at][k] == grid.planes[group * group_size + at][k]
        }
    }
  }
}

spec fn counts_show_start(grid: Grid, k: Lane64, position: Int) -> Bool {
  start = start_in(grid, k, position)
  1 <= start < grid.size
    and grid.size / group_size < grid.counts.size
    and every group in 0..grid.size / group_size + 1 {
      (grid.counts[group][k] < position) == (group_size * group < start)
    }
}

proof fn counts_pass_position_at_start(grid: Grid, k: Lane64, position: Int) {
  require grid.is_unquoted_row(k), 0 < position < grid.width
  claim counts_show_start(grid, k, position)

  splitting.field_has_a_start(grid.line(k), grid.separator, position)
  prove every group in 0..grid.size / group_size + 1 {
    (grid.counts[group][k] < position) == (group_size * group < start_in(grid, k, position))
  } by {
    splitting.count_is_reached_at_start(grid.line(k), grid.separator, position, group_size * group)
  }
}

// Counting on from the start of its group shows which of the group's bytes the separator is.
spec fn window_shows_start(
  window: Window,
  before: Plane,
  grid: Grid,
  k: Lane64,
  position: Int,
) -> Bool {
  skipped = (start_in(grid, k, position) - 1) % group_size
  one = before[k] + Int(window[0][k] == grid.separator)
  two = one + Int(window[1][k] == grid.separator)
  three = two + Int(window[2][k] == grid.separator)
  before[k] < position < 255
    and (one < position) == (skipped >= 1)
    and (two < position) == (skipped >= 2)
    and (three < position) == (skipped >= 3)
}

proof fn window_has_start(
  window: Window,
  before: Plane,
  grid: Grid,
  k: Lane64,
  position: Int,
  size: Int,
) {
  require grid.is_unquoted_row(k), 0 < position < grid.width, size >= 0
  require is_window(window, before, grid, position, size, grid.size)
  claim window_shows_start(window, before, grid, k, position)

  line = grid.line(k)
  splitting.field_has_a_start(line, grid.separator, position)
  first = (start_in(grid, k, position) - 1) / group_size * group_size
  prove every end in first..first + 4 {
    (separators_before(line, grid.separator, end) < position) == (end < start_in(grid, k, position))
  } by {
    splitting.count_is_reached_at_start(line, grid.separator, position, end)
  }

  prove before[k] == separators_before(line, grid.separator, first)
  prove every at in 0..3 {
    separators_before(line, grid.separator, first + at + 1)
      == separators_before(line, grid.separator, first + at) + Int(window[at][k] == grid.separator)
  }
}

spec fn Column.has_skipped(self, window: Window, k: Lane64, start: Int, size: Int) -> Bool {
  start > 0 and size <= long_size and every at in 0..size {
    @planes[at][k] == window[(start - 1) % group_size + 1 + at][k]
  }
}

proof fn skipping_leaves_the_rest(
  column: Column,
  window: Window,
  before: Plane,
  grid: Grid,
  k: Lane64,
  position: Int,
  size: Int,
) {
  require grid.is_unquoted_row(k), 0 < position < grid.width
  require is_window(window, before, grid, position, size, grid.size)
  require column.has_skipped(window, k, start_in(grid, k, position), size)
  claim column.has_rest(k, grid.line(k), start_in(grid, k, position), size)

  splitting.field_has_a_start(grid.line(k), grid.separator, position)
  prove every at in 0..size {
    column.planes[at][k] == grid.planes[start_in(grid, k, position) + at][k]
  }
}
