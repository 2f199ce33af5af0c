import random
import ./grids { grid_of }

// Returns each line's field, or none if it doesn't end within the cursor's length.
fn fields_at(grid: Grid, edit cursor: Cursor) -> List<Text?> {
  var column = Column {}
  column.load(grid, edit cursor)
  column.unwrap(grid, cursor)
  List.filled_by(grid.rows.count_ones(), lane => {
    bytes = List.filled_by(cursor.length.size, at => column.planes[at][lane])
    bytes.find(column.terminator[lane]).map(end => bytes[..end].utf8_lossy())
  })
}

test "each column has its fields, wherever the last grid had them" (
  seed: u64,
  length: Length,
  group: u8,
) {
  var rng = random.new(seed)
  written = List.filled_by(1 + rng.below(64), _ => {
    List.filled_by(4, _ => "{rng.below(100)}".repeat(rng.below(14)))
  })

  grid = grid_of(written.map(row => row.join(",")), 4)
  for position in 0..4 {
    var cursor = Cursor { position, length, group }
    for lane, found in fields_at(grid, edit cursor) {
      field = written[lane][position]
      expect if field.size < length.size { found == field } else { found is none }
    }
  }
}

test "a field loses one space before it, and the line's ending" {
  var cursor = Cursor { position: 1 }
  grid = grid_of(["a,1\r", "a, 2", "a,  3", "a,4\r\r", "a,\r", "a,5\r6"], 2)
  expect fields_at(grid, edit cursor) == ["1", "2", " 3", "4\r", "", "5\r6"]
}

test "a field loses its quotes" {
  var cursor = Cursor { position: each(0..3) }
  grid = grid_of([`"1,5"`, `""`, "2", `" 3"`].map(field => "{field},{field},{field}\r"), 3)
  expect fields_at(grid, edit cursor) == ["1.5", "", "2", "3"]
}
