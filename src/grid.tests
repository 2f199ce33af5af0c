import ./grids { grid_of }

test "each plane has a byte of every line, and each count the separators before it" {
  written = List.filled_by(64, lane => "{lane},{"x".repeat(lane * 7 % 45)},{lane}")
  grid = grid_of(written, 3)
  expect grid.rows == u64.max_value()
  for lane, line in written {
    for at in 0..grid.size {
      expect grid.planes[at][lane] == (line.bytes.get(at) else '\n')
    }

    for group in 0..=grid.size / 4 {
      expect grid.counts[group][lane] == line.first_bytes(4 * group).count(",")
    }
  }
}

test "a line that fills its last tile is still followed by a line feed" {
  size = each(15, 16, 17, max_line_size)
  expect grid_of(["a,".pad_end(size, 'b')], 2).planes[size][0] == '\n'
}

test "a line that isn't plainly a row is left out" {
  odd: Text = each("", "a", "a,b,c", "#a,b", " #a,b", ",".repeat(257), "a,".pad_end(2001, 'b'))
  expect grid_of(["a,b", odd, ","], 2).rows == 0b101
}

test "a grid takes up to 255 columns" {
  expect grid_of([",".repeat(254), ",".repeat(255), ",".repeat(510)], 255).rows == 0b001
  expect grid_of([",".repeat(255)], 256).rows == 0
}

test "quotes are allowed only around whole fields" {
  odd: Text = each(`"a,b`, `"a,b"`, `a"a",b`, `"a"a,b`, `"a""a",b`, `a, "b"`, `a,"b`, "\"a\",b\r\r")
  expect grid_of([`"a,a",""`, odd, "a,\"b\"\r"], 2).rows == 0b101
}
