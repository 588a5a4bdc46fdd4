// Many cases' motions, laid out so that each SIMD lane works on one of them.
import masks
import ./motion { Body, Motion, Stride }
import ./record { Sample, is_too_far }
import ./rows { Rows }
import ./vector { Vector }

// Two AVX-512 vectors or four of AVX2, so that one's latency is hidden behind the others' work.
const width = 16

type Row = [F64; width]
type Lane = Int where 0 <= it < width

data Block { momentum: Rows<width>, rate: Rows<width>, level: Row, slope: Row, doubt: Row }

// The motions are packed, so only the last block can have idle lanes. Those hold zeros or a motion
// that has left, and their results are never used.
pub type Lanes { blocks: List<Block> = [], pub readonly size: Size = 0 }

pub fn Lanes.new() -> Lanes { Lanes {} }

pub fn Lanes.get(self, index: Size) -> Motion {
  require index < @size

  @blocks[index / width].get(index % width)
}

pub fn Lanes.push(edit self, motion: Motion) {
  if @size % width == 0 { @blocks.push(idle_block) }
  @blocks[@size / width].set(@size % width, motion)
  @size += 1
}

// Moves the last motion into the gap.
pub fn Lanes.swap_remove(edit self, index: Size) {
  require index < @size

  last = @get(@size - 1)
  @blocks[index / width].set(index % width, last)
  @size -= 1
  if @size % width == 0 { @blocks.truncate(@size / width) }
}

pub fn Lanes.advance(edit self, body: Body, stride: Stride) {
  advance_blocks(edit @blocks, body, stride)
}

// Becomes a copy of `other`, without allocating.
pub fn Lanes.copy_from(edit self, other: Lanes) {
  @blocks.clear()
  @blocks.extend(other.blocks)
  @size = other.size
}

// Adds to `found`, in rising order, the position of each motion that the sample contradicts.
pub simd fn Lanes.find_contradicted(
  self,
  sample: Sample,
  tolerance: Vector,
  edit found: List<Size>,
) {
  Vector { x, y, z } = sample.readings
  for at, block in @blocks {
    var strays: u64 = 0
    for k in 0..width {
      has_strayed = is_too_far(x, block.rate.x[k], tolerance.x)
        | is_too_far(y, block.rate.y[k], tolerance.y)
        | is_too_far(z, block.rate.z[k], tolerance.z)
      strays |= if has_strayed { u64(1) << k } else { 0 }
    }

    while strays != 0 {
      index = at * width + masks.first_set_bit(strays)
      if index < @size { found.push(index) }
      strays = masks.clear_first_set_bit(strays)
    }
  }
}

// This is the hot loop. Each lane does the very operations that a plain replay does, in the same
// order, so their results are the same to the last bit.
simd fn advance_blocks(edit blocks: [Block], body: Body, stride: Stride) {
  for edit block in blocks {
    for k in 0..width { block.set(k, body.advance(stride, block.get(k))) }
  }
}

const idle_row: Row = [0.0; width]

const idle_block = Block {
  momentum: rows.zeros<width>(),
  rate: rows.zeros<width>(),
  level: idle_row,
  slope: idle_row,
  doubt: idle_row,
}

inline fn Block.get(self, k: Lane) -> Motion {
  Motion {
    momentum: @momentum.get(k),
    rate: @rate.get(k),
    level: @level[k],
    slope: @slope[k],
    doubt: @doubt[k],
  }
}

inline fn Block.set(edit self, k: Lane, motion: Motion) {
  @momentum.set(k, motion.momentum)
  @rate.set(k, motion.rate)
  @level[k] = motion.level
  @slope[k] = motion.slope
  @doubt[k] = motion.doubt
}
