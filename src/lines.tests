const padding = " ".repeat(64)

fn lines_of(text: Str) -> List<Text> {
  padded = text + padding
  lines = find(padded)
  List.filled_by(lines.count, lane => lines.get(padded, lane).utf8_lossy())
}

expect lines_of("a\r\n\nb\r\r\nunfinished") == ["a", "", "b\r"]
expect lines_of("\n".repeat(200)).size == 64

test "the first 64 lines are found" (sizes: List<u8>, has_returns: Bool) {
  written = (sizes + sizes + sizes).map(size => "x".repeat(size % 150))
  ending = if has_returns { "\r\n" } else { "\n" }
  expect lines_of(written.map(line => line + ending).join("")) == written.first_items(64)
}

test "a search stops before its positions overflow" {
  line = "x".repeat(30_000)
  expect lines_of("{line}\n".repeat(3)) == [line, line]
}
