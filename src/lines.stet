// Finds the next lines of a log, one for each lane.
import masks { Lane64 }
import ./lanes { Mask, lane_count }

// Positions are 16 bits wide, so a search stops here however few lines it has found.
pub const max_search = 65_536 - 128

pub data Lines {
  count: Size = 0,

  // Where each line starts, and then where the next would. A block of nothing but line feeds can
  // add 64 more before the search stops.
  starts: [u16; 2 * lane_count + 2] = [0; 2 * lane_count + 2],
}

// The number of bytes in the first `count` lines.
pub fn Lines.size(self, count: Size) -> Size { @starts[count] }

// Returns a line without its LF or CR LF.
pub fn Lines.get(self, text: [u8], lane: Lane64) -> [u8] {
  from text

  line = text[@starts[lane]..@starts[lane + 1] - 1]
  line.strip_suffix("\r") else line
}

// Finds up to 64 whole lines at the start of `text`. It looks only at whole blocks of 64 bytes.
pub simd fn find(text: [u8]) -> Lines {
  var lines = Lines {}, count: Size = 0, at: Size = 0
  limit = min(text.size, max_search)
  while count < lane_count and at + 64 <= limit {
    var block = [u8(0); 64]
    for k in 0..64 { block[k] = text[at + k] }
    var feeds = lanes.lanes_with(block, '\n')
    found = feeds.count_ones()

    // Two are stored even if there are fewer, since a branch on that would be hard to predict.
    for slot in 1..=2 {
      lines.starts[count + slot] = u16(at + masks.first_set_bit(feeds) + 1)
      feeds = masks.clear_first_set_bit(feeds)
    }

    for slot in 3..=found {
      lines.starts[count + slot] = u16(at + masks.first_set_bit(feeds) + 1)
      feeds = masks.clear_first_set_bit(feeds)
    }

    (count, at) = (count + found, at + 64)
  }

  lines.count = min(count, lane_count)
  lines
}
