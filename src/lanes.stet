// Rows of a log are handled 64 at a time, with each in its own lane of a vector.
import masks { Lane64 }

pub const lane_count = 64

// A set of lanes, with the first in the lowest bit.
pub type Mask = u64

pub inline fn has_lane(mask: Mask, lane: Lane64) -> Bool { (mask >> lane) & 1 != 0 }

pub inline fn first_lanes(count: Size) -> Mask {
  require count <= lane_count

  if count == lane_count { u64.max_value() } else { (u64(1) << count) - 1 }
}
