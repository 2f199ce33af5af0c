// What follows the text in its buffer is left over from an earlier piece.
fn buffer_of(text: Str) -> Text { text + "stale\n".repeat(400) }

// Takes at most `step` lines at a time.
fn lines_of(text: Str, step: Size = lane_count) -> List<Text> {
  buffer = buffer_of(text)
  var lines = Lines(text.size), found = List<Text>()
  loop {
    count = min(lines.look_ahead(buffer), step)
    if count == 0 { return found }
    for lane in 0..count { found.push(lines.get(buffer, lane).utf8_lossy()) }
    lines.skip(count)
  }
}

expect lines_of("a\r\n\nb\nunfinished") == ["a\r", "", "b"]

test "every line is found" (sizes: List<u8>, step: Lane64) {
  written = (sizes + sizes + sizes).map(size => "x".repeat(size))
  expect lines_of(written.map(line => line + "\n").join(""), step + 1) == written
}

test "lines of each density are found across stretches" {
  line = "x".repeat(each(0, 20, 31, 62, 63, 300))
  count = 3 * stretch_size / (line.size + 1)
  expect lines_of("{line}\n".repeat(count), each(1, 63, 64)) == List.filled(count, line)
}

test "a stretch of line feeds fits behind the most lines that can be waiting" {
  full = "{"x".repeat(15)}\n".repeat(126) + "{"x".repeat(31)}\n"
  expect lines_of(full + "\n".repeat(2 * stretch_size), each(1, 64)).size == 127 + 2 * stretch_size
}

test "lines that are ready together start within 16 bits of each other" {
  text = "{"x".repeat(32_767)}\n".repeat(3)
  var lines = Lines(text.size)
  expect lines.look_ahead(buffer_of(text)) == 2
}

test "a quote is noticed until its stretch has been passed" {
  text = "\"{"x".repeat(stretch_size)}\nplain\n"
  var lines = Lines(text.size)
  expect lines.look_ahead(buffer_of(text)) == 2 and lines.may_have_quotes()
  lines.skip(1)
  expect not lines.may_have_quotes()
}
