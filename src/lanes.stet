// Rows of a log are handled 64 at a time, with each in its own lane of a vector.
import masks { Lane64, bitmask_x64 }

pub const lane_count = 64

// A set of lanes, with the first in the lowest bit.
pub type Mask = u64

pub const all_lanes = u64.max_value()

// Picking the byte first lets this be vectorized on processors that are older than AVX2.
pub inline fn has_lane(mask: Mask, lane: Lane64) -> Bool {
  claim result == has_bit(mask, lane)

  u8.wrap(mask >> (lane / 8 * 8)) & (u8(1) << (lane % 8)) != 0
}

pub inline fn first_lanes(count: Size) -> Mask {
  require count <= lane_count
  claim every k in 0..lane_count { has_bit(result, k) == (k < count) }

  if count == lane_count { u64.max_value() } else { (u64(1) << count) - 1 }
}

// One byte from each row.
pub type Plane = [u8; lane_count]

pub inline fn lanes_with(plane: Plane, byte: u8) -> Mask {
  claim every k in 0..lane_count { has_bit(result, k) == (plane[k] == byte) }

  bitmask_x64(k => plane[k] == byte)
}

pub inline fn blend(mask: Mask, inside: Plane, outside: Plane) -> Plane {
  claim every k in 0..lane_count {
    result[k] == if has_bit(mask, k) { inside[k] } else { outside[k] }
  }

  var mixed = [u8(0); lane_count]
  for k in 0..lane_count {
    mixed[k] = if has_lane(mask, k) { inside[k] } else { outside[k] }
  }

  mixed
}

pub const zeros: Plane = [0; lane_count]

pub inline fn lanes_below(plane: Plane, limit: u8) -> Mask {
  claim every k in 0..lane_count { has_bit(result, k) == (plane[k] < limit) }

  bitmask_x64(k => plane[k] < limit)
}

// Adds one to the count of each lane that has `byte`. A count past 255 wraps.
pub inline fn counting(counts: Plane, plane: Plane, byte: u8) -> Plane {
  claim every k in 0..lane_count { result[k] == (counts[k] + Int(plane[k] == byte)) % 256 }

  var more = [u8(0); lane_count]
  for k in 0..lane_count { more[k] = counts[k] +% u8(Int(plane[k] == byte)) }
  more
}
