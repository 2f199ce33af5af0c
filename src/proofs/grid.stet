// What a grid knows as it's loaded.
part of grid

spec fn Spans.offset(self, lane: Lane64) -> Int {
  Int(@offsets[2 * lane]) + 256 * Int(@offsets[2 * lane + 1])
}

spec fn separators_in_group(planes: [Plane], separator: u8, group: Int, k: Lane64) -> Int {
  require 0 <= group and 4 * group + 4 <= planes.size

  Int(planes[4 * group][k] == separator)
    + Int(planes[4 * group + 1][k] == separator)
    + Int(planes[4 * group + 2][k] == separator)
    + Int(planes[4 * group + 3][k] == separator)
}

// In this lane, each of the first groups has had its separators added to the count.
spec fn are_counted(
  counts: [Plane],
  planes: [Plane],
  separator: u8,
  groups: Int,
  k: Lane64,
) -> Bool {
  0 <= groups < counts.size
    and 4 * groups <= planes.size
    and counts[0][k] == 0
    and every group in 0..groups {
      counts[group + 1][k]
        == min(counts[group][k] + separators_in_group(planes, separator, group, k), 255)
    }
}

spec fn Grid.is_counted(self, k: Lane64) -> Bool {
  @size % group_size == 0 and are_counted(@counts, @planes, @separator, @size / group_size, k)
}

spec fn Grid.has_bytes(self, k: Lane64, line: [u8]) -> Bool {
  line.size < @size <= @planes.size
    and every at in 0..@size { @planes[at][k] == (line.get(at) else '\n') }
}

proof fn counts_are_the_lines(grid: Grid, k: Lane64, line: [u8]) {
  require grid.is_counted(k), grid.has_bytes(k, line)
  require 0 < grid.width <= max_columns, has_bit(grid.rows, k), not line.has('\n')
  require every row in 0..lane_count {
    if has_bit(grid.rows, row) { grid.counts[grid.size / group_size][row] == grid.width - 1 }
  }

  require grid.planes[0][k] > ' ', grid.planes[0][k] != '#'
  claim grid.has_row(k, line) and grid.line(k) == line

  prove grid.planes[line.size][k] == '\n'
  prove every group in 0..grid.size / 4 + 1 {
    grid.counts[group][k] == min(separators_before(line, grid.separator, 4 * group), 255)
  } by {
    unfold separators_before(line, grid.separator, 4 * group) 4
  }
}

spec fn Grid.is_unquoted(self, k: Lane64) -> Bool {
  @size <= @planes.size and every at in 0..@size { @planes[at][k] != '"' }
}
