// Finds the lines in a piece of a log, and hands them out up to 64 at a time.
part proofs/lines

import masks { Lane64, bitmask_x64, clear_first_set_bit, first_set_bit }
import ./lanes { lane_count, lanes_with }

// The text is searched a stretch at a time, so that it's still in the cache when it's parsed.
const blocks_per_stretch = 32
pub const stretch_size = 64 * blocks_per_stretch

const queue_size = stretch_size + 3 * lane_count

// A position in a piece of a log. Pieces are far smaller than this.
pub type Offset = Int where 0 <= it <= 1 << 30

pub type Lines {
  // Where each line starts. Those from `first` up to `end` are waiting, and the one at `end` hasn't
  // been seen to finish.
  starts: [u32; queue_size] = [0; queue_size],
  first: Size = 0,
  end: Size = 0,
  pub readonly size: Offset,
  searched: Offset = 0,
  quotes_end: Size = 0,     // No quote has been seen from here on.
  are_short: Bool = false,  // whether two lines have ended in one block
}

// The text is the first `size` bytes of a buffer, which goes on for at least a stretch more.
pub fn Lines.new(size: Offset) -> Lines {
  claim result.size == size and result.position() == 0
  claim every buffer: List<u8> { result.follows(buffer) }

  Lines { size }
}

// These bytes end with a line feed, and have no other.
pub spec fn is_line(buffer: [u8], start: Int, end: Int) -> Bool {
  0 <= start < end <= buffer.size
    and buffer[end - 1] == '\n'
    and has_no_feed(buffer, start, end - 1)
}

// What has been found so far was found in this buffer.
pub spec fn Lines.follows(self, buffer: [u8]) -> Bool {
  are_found(@starts, buffer, @first, @end, min(@searched, @size))
}

pub spec fn Lines.start(self, lane: Int) -> Int { @starts.get(@first + lane) else 0 }

// The line that `get` returns, for claims.
pub spec fn Lines.text(self, buffer: [u8], lane: Lane64) -> [u8] {
  (start, end) = (@start(lane), @start(lane + 1) - 1)
  if 0 <= start <= end <= buffer.size { buffer[start..end] } else { [] }
}

// The next `count` are whole lines of the text, which start within 16 bits of the first.
pub spec fn Lines.are_ready(self, buffer: [u8], count: Int) -> Bool {
  count <= lane_count and every lane in 0..count {
    is_line(buffer, @start(lane), @start(lane + 1))
      and @start(lane + 1) <= @size
      and 0 <= @start(lane) - @start(0) <= 0xffff
  }
}

// Where the next line starts.
pub fn Lines.position(self) -> Size { @starts[@first] }

// Where each of the next lines starts, and then where the one after them does.
pub inline fn Lines.bounds(self) -> [u32] { @starts[@first..@first + lane_count + 1] }

pub fn Lines.may_have_quotes(self) -> Bool { @position() < @quotes_end }

// Returns one of the next lines, without its line feed.
pub fn Lines.get(self, buffer: [u8], lane: Lane64) -> [u8] {
  from buffer
  claim result == @text(buffer, lane)

  buffer[@bounds()[lane]..@bounds()[lane + 1] - 1]
}

pub fn Lines.skip(edit self, count: Size) {
  claim @size == old @size and @start(0) == (old self).start(count)

  @first += count
}

// Returns how many lines are ready, which is 0 only when there are no more. They all start within
// 16 bits of the first.
pub fn Lines.look_ahead(edit self, buffer: [u8]) -> Size {
  proved require @follows(buffer)
  claim result <= lane_count
  claim @follows(buffer) and @size == old @size and @first + result <= @end

  // No line is passed over, and none is left at the end.
  claim @start(0) == (old self).start(0) and @are_ready(buffer, result)
  claim if result == 0 { has_no_feed(buffer, @start(0), @size) }

  while @end - @first < lane_count and @searched < @size {
    invariant @start(0) == (old self).start(0) and @start(0) <= @size
    invariant @follows(buffer) or are_found(@starts, buffer, @first, @end, @searched)

    if @first > lane_count {
      @starts.copy_items(@first, 0, lane_count)
      (@first, @end) = (0, @end - @first)
    }

    @search(buffer)
    @searched += stretch_size
  }

  // The last stretch goes past the text.
  while @starts[@end] > @size {
    invariant are_found(@starts, buffer, @first, @end, max(min(@searched, @size), @starts[@end]))

    @end -= 1
  }

  prove every line in @first..@end + 1 { @starts[@first] <= @starts[line] }
  var count = min(@end - @first, lane_count)
  while count > 1 and @starts[@first + count - 1] - @starts[@first] > 0xffff { count -= 1 }
  prove every lane in 0..count {
    @starts[@first + lane] <= @starts[@first + count - 1]
      and @starts[@first + lane + 1] <= @starts[@end]
  } by {
    starts_rise(@starts, buffer, @first + lane, @first + count - 1)
    starts_rise(@starts, buffer, @first + lane + 1, @end)
  }

  count
}

// Adds the lines that end in the next stretch.
fn Lines.search(edit self, buffer: [u8]) {
  proved require are_found(@starts, buffer, @first, @end, @searched)
  claim are_found(@starts, buffer, @first, @end, @searched + stretch_size)
  claim @start(0) == (old self).start(0)

  if not @are_short and @search_sparse<1>(buffer) { return }
  @are_short = true
  if not @search_sparse<2>(buffer) { @search_crowded(buffer) }
}

// Returns false, and adds no lines, if a block has more than `most` line feeds. It stores that many
// starts for every block, and keeps the real ones, since a branch would be hard to predict.
simd fn Lines.search_sparse<most>(edit self, buffer: [u8]) -> Bool {
  proved require are_found(@starts, buffer, @first, @end, @searched)
  claim are_found(@starts, buffer, @first, @end, @searched + if result { stretch_size } else { 0 })
  claim @start(0) == (old self).start(0)

  stretch = buffer[@searched..][..stretch_size]
  var blocks = [[u8(0); 64]; blocks_per_stretch], nearest_quote = [u8(255); 64]
  var count: Size = 0, missed: u64 = 0
  after_first_byte = @searched + 1
  edit found = @starts[@end + 1..@end + 1 + stretch_size]

  // Each block's line feeds wait here for a few passes, so that vector and scalar work overlap.
  var delayed: (u64, u64, u64, u64) = (0, 0, 0, 0)
  for block in 0..blocks_per_stretch + 4 {
    spec start = @searched + 64 * (block - 4)

    invariant every line in 0..@end + 1 { @starts[line] == (old @starts)[line] }
    invariant missed != 0 or are_found(@starts, buffer, @first, @end + count, max(start, @searched))

    // Each of the delayed masks has its block's line feeds.
    invariant (if 4 <= block < blocks_per_stretch + 4 {
      are_feeds(delayed.0, buffer, start, start)
    })
      and (if 3 <= block < blocks_per_stretch + 3 {
        are_feeds(delayed.1, buffer, start + 64, start + 64)
      })
      and (if 2 <= block < blocks_per_stretch + 2 {
        are_feeds(delayed.2, buffer, start + 128, start + 128)
      })
      and if 1 <= block < blocks_per_stretch + 1 {
        are_feeds(delayed.3, buffer, start + 192, start + 192)
      }

    if block >= 4 {
      spec var done = start
      spec var taken = 0
      var feeds = delayed.0
      for slot in 0..most {
        invariant are_feeds(feeds, buffer, start, done)
        invariant 0 <= taken <= slot and (feeds == 0 or taken == slot)
        invariant taken + feeds.count_ones() == delayed.0.count_ones()
        invariant missed != 0 or are_found(@starts, buffer, @first, @end + count + taken, done)

        proof first_bit_is_next_feed(feeds, buffer, start, done)
        proof clearing_takes_one(feeds)
        spec done = min(start + first_set_bit(feeds) + 1, start + 64)
        spec taken += Int(feeds != 0)
        found[count + slot] = u32(after_first_byte + first_set_bit(feeds) + 64 * (block - 4))
        feeds = clear_first_set_bit(feeds)
      }

      proof first_bit_is_next_feed(feeds, buffer, start, done)
      proof clearing_takes_one(feeds)
      missed |= feeds
      count += delayed.0.count_ones()
    }

    delayed = (delayed.1, delayed.2, delayed.3, 0)
    if block < blocks_per_stretch {
      for k in 0..64 { blocks[block][k] = stretch[64 * block + k] }
      for k in 0..64 {
        nearest_quote[k] = min(nearest_quote[k], blocks[block][k] ^ '"')
      }

      prove every k in 0..64 { blocks[block][k] == buffer[@searched + 64 * block + k] }
      delayed.3 = lanes_with(blocks[block], '\n')
    }
  }

  if lanes_with(nearest_quote, 0) != 0 { @quotes_end = @searched + stretch_size }
  if missed == 0 { @end += count }
  missed == 0
}

simd fn Lines.search_crowded(edit self, buffer: [u8]) {
  proved require are_found(@starts, buffer, @first, @end, @searched)
  claim are_found(@starts, buffer, @first, @end, @searched + stretch_size)
  claim @start(0) == (old self).start(0)

  stretch = buffer[@searched..][..stretch_size]
  for block in 0..blocks_per_stretch {
    spec start = @searched + 64 * block

    invariant are_found(@starts, buffer, @first, @end, start) and @start(0) == (old self).start(0)

    spec var done = start
    var feeds = bitmask_x64(k => stretch[64 * block + k] == '\n')
    while feeds != 0 {
      invariant are_feeds(feeds, buffer, start, done)
      invariant are_found(@starts, buffer, @first, @end, done) and @start(0) == (old self).start(0)

      spec done = start + first_set_bit(feeds) + 1
      @end += 1
      @starts[@end] = u32(@searched + 64 * block + first_set_bit(feeds) + 1)
      feeds = clear_first_set_bit(feeds)
    }
  }
}
