// Finds the lines in a piece of a log, and hands them out up to 64 at a time.
import masks { Lane64, bitmask_x64, clear_first_set_bit, first_set_bit }
import ./lanes { lane_count, lanes_with }

// The text is searched a stretch at a time, so that it's still in the cache when it's parsed.
const blocks_per_stretch = 32
pub const stretch_size = 64 * blocks_per_stretch

const queue_size = stretch_size + 3 * lane_count

// A position in a piece of a log. Pieces are far smaller than this.
pub type Offset = Int where 0 <= it <= 1 << 30

pub type Lines {
  // Where each line starts. Those from `first` up to `end` are waiting, and the one at `end` hasn't
  // been seen to finish.
  starts: [u32; queue_size] = [0; queue_size],
  first: Size = 0,
  end: Size = 0,
  size: Offset,
  searched: Offset = 0,
  quotes_end: Size = 0,     // No quote has been seen from here on.
  are_short: Bool = false,  // whether two lines have ended in one block
}

// The text is the first `size` bytes of a buffer, which goes on for at least a stretch more.
pub fn Lines.new(size: Offset) -> Lines { Lines { size } }

// Where the next line starts.
pub fn Lines.position(self) -> Size { @starts[@first] }

// Where each of the next lines starts, and then where the one after them does.
pub inline fn Lines.bounds(self) -> [u32] { @starts[@first..@first + lane_count + 1] }

pub fn Lines.may_have_quotes(self) -> Bool { @position() < @quotes_end }

// Returns one of the next lines, without its line feed.
pub fn Lines.get(self, buffer: [u8], lane: Lane64) -> [u8] {
  from buffer

  buffer[@bounds()[lane]..@bounds()[lane + 1] - 1]
}

pub fn Lines.skip(edit self, count: Size) { @first += count }

// Returns how many lines are ready, which is 0 only when there are no more. They all start within
// 16 bits of the first.
pub fn Lines.look_ahead(edit self, buffer: [u8]) -> Size {
  claim result <= lane_count

  while @end - @first < lane_count and @searched < @size {
    if @first > lane_count {
      @starts.copy_items(@first, 0, lane_count)
      (@first, @end) = (0, @end - @first)
    }

    at = @searched
    @search(buffer[at..at + stretch_size])
    @searched = at + stretch_size
  }

  while @starts[@end] > @size { @end -= 1 }  // The last stretch goes past the text.
  var count = min(@end - @first, lane_count)
  while count > 1 and @starts[@first + count - 1] - @starts[@first] > 0xffff { count -= 1 }
  count
}

fn Lines.search(edit self, stretch: [u8]) {
  if not @are_short and @search_sparse<1>(stretch) { return }
  @are_short = true
  if not @search_sparse<2>(stretch) { @search_crowded(stretch) }
}

// Returns false, and adds no lines, if a block has more than `most` line feeds. It stores that many
// starts for every block, and keeps the real ones, since a branch would be hard to predict.
simd fn Lines.search_sparse<most>(edit self, stretch: [u8]) -> Bool {
  require stretch.size == stretch_size

  var blocks = [[u8(0); 64]; blocks_per_stretch], nearest_quote = [u8(255); 64]
  var count: Size = 0, missed: u64 = 0
  after_first_byte = @searched + 1
  edit found = @starts[@end + 1..@end + 1 + stretch_size]

  // Each block's line feeds wait here for a few passes, so that vector and scalar work overlap.
  var delayed: (u64, u64, u64, u64) = (0, 0, 0, 0)
  for block in 0..blocks_per_stretch + 4 {
    if block >= 4 {
      var feeds = delayed.0
      for slot in 0..most {
        found[count + slot] = u32(after_first_byte + first_set_bit(feeds) + 64 * (block - 4))
        feeds = clear_first_set_bit(feeds)
      }

      missed |= feeds
      count += delayed.0.count_ones()
    }

    delayed = (delayed.1, delayed.2, delayed.3, 0)
    if block < blocks_per_stretch {
      for k in 0..64 { blocks[block][k] = stretch[64 * block + k] }
      for k in 0..64 {
        nearest_quote[k] = min(nearest_quote[k], blocks[block][k] ^ '"')
      }

      delayed.3 = lanes_with(blocks[block], '\n')
    }
  }

  if lanes_with(nearest_quote, 0) != 0 { @quotes_end = @searched + stretch_size }
  if missed == 0 { @end += count }
  missed == 0
}

simd fn Lines.search_crowded(edit self, stretch: [u8]) {
  require stretch.size == stretch_size

  for block in 0..blocks_per_stretch {
    var feeds = bitmask_x64(k => stretch[64 * block + k] == '\n')
    while feeds != 0 {
      @end += 1
      @starts[@end] = u32(@searched + 64 * block + first_set_bit(feeds) + 1)
      feeds = clear_first_set_bit(feeds)
    }
  }
}
