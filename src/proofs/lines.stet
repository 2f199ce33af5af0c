// What the search for lines knows as it goes.
part of lines

spec fn has_no_feed(buffer: [u8], start: Int, end: Int) -> Bool {
  every at in start..end { 0 <= at < buffer.size and buffer[at] != '\n' }
}

// `starts` has each line from `first` on, as far as the byte at `done`.
spec fn are_found(starts: [u32], buffer: [u8], first: Int, end: Int, done: Int) -> Bool {
  0 <= first <= end < starts.size
    and (every line in first..end { is_line(buffer, starts[line], starts[line + 1]) })
    and starts[end] <= done
    and has_no_feed(buffer, starts[end], done)
}

// The mask has the line feeds of the block at `start`, apart from those before `done`.
spec fn are_feeds(feeds: u64, buffer: [u8], start: Int, done: Int) -> Bool {
  0 <= start <= done <= start + 64 <= buffer.size and every k in 0..64 {
    has_bit(feeds, k) == (start + k >= done and buffer[start + k] == '\n')
  }
}

proof fn first_bit_is_next_feed(feeds: u64, buffer: [u8], start: Int, done: Int) {
  require are_feeds(feeds, buffer, start, done)
  claim has_no_feed(buffer, done, start + first_set_bit(feeds))
  claim if feeds != 0 {
    done <= start + first_set_bit(feeds)
      and buffer[start + first_set_bit(feeds)] == '\n'
      and are_feeds(clear_first_set_bit(feeds), buffer, start, start + first_set_bit(feeds) + 1)
  }
}

proof fn clearing_takes_one(feeds: u64) {
  claim clear_first_set_bit(feeds).count_ones() == feeds.count_ones() - Int(feeds != 0)
  claim if feeds == 0 { feeds.count_ones() == 0 }
}

proof fn starts_rise(starts: [u32], buffer: [u8], first: Int, end: Int) {
  require 0 <= first <= end < starts.size
  require every line in first..end { is_line(buffer, starts[line], starts[line + 1]) }
  claim starts[first] <= starts[end]
}
