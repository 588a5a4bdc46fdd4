// Many cases' motions, laid out so that each SIMD lane works on one of them.
import masks
import ./motion { Body, Motion, Stride }
import ./record { Sample, is_too_far }
import ./rows { Rows }
import ./rules { misses_nothing }
import ./vector { Vector }

// Two AVX-512 vectors or four of AVX2, so that one's latency is hidden behind the others' work.
const width = 16

type Row = [F64; width]
type Lane = Int where 0 <= it < width

data Block {
  momentum: Rows<width>,
  rate: Rows<width>,
  level: Row,
  slope: Row,
  doubt: Row,
  drift: Rows<width>,
}

// The motions are packed, so only the last block can have idle lanes. Those hold zeros or a motion
// that has left, and their results are never used.
pub type Lanes { blocks: List<Block> = [], pub readonly size: Size = 0 }
  claim @blocks.size == (@size + width - 1) / width

// The motion in a lane.
pub spec fn Lanes.at(self, index: Int) -> Motion {
  if 0 <= index < @size { @blocks[index / width].get(index % width) } else { idle_block.get(0) }
}

pub fn Lanes.new() -> Lanes { Lanes {} }

pub fn Lanes.get(self, index: Size) -> Motion {
  require index < @size

  claim identical(result, @at(index))

  @blocks[index / width].get(index % width)
}

pub fn Lanes.push(edit self, motion: Motion) {
  claim @size == old @size + 1 and identical(@at(old @size), motion)
  claim every i in 0..old @size { identical(@at(i), (old self).at(i)) }

  if @size % width == 0 { @blocks.push(idle_block) }
  @blocks[@size / width].set(@size % width, motion)
  @size += 1
}

pub fn Lanes.set(edit self, index: Size, motion: Motion) {
  require index < @size

  claim @size == old @size
  claim every i in 0..@size {
    identical(@at(i), if i == index { motion } else { (old self).at(i) })
  }

  @blocks[index / width].set(index % width, motion)
}

// Moves the last motion into the gap.
pub fn Lanes.swap_remove(edit self, index: Size) {
  require index < @size

  claim @size == old @size - 1
  claim every i in 0..@size {
    identical(@at(i), (old self).at(if i == index { @size } else { i }))
  }

  last = @get(@size - 1)
  @blocks[index / width].set(index % width, last)
  @size -= 1
  if @size % width == 0 { @blocks.truncate(@size / width) }
}

pub fn Lanes.advance(edit self, body: Body, stride: Stride) {
  claim @size == old @size
  claim every i in 0..@size { identical(@at(i), body.advance(stride, (old self).at(i))) }

  advance_blocks(edit @blocks, body, stride)
}

// Becomes a copy of `other`, without allocating.
pub fn Lanes.copy_from(edit self, other: Lanes) {
  claim identical(self, other)

  @blocks.clear()
  @blocks.extend(other.blocks)
  @size = other.size
}

// `found` lists, in rising order, just those lanes before `end` that miss a reading.
pub spec fn Lanes.lists_misses(
  self,
  found: [Size],
  sample: Sample,
  tolerance: Vector,
  end: Int,
) -> Bool {
  (every j in 0..found.size {
    every i in 0..j { found[i] < found[j] }
  })
    and (every lane in found {
      lane < min(end, @size) and not misses_nothing(sample, @at(lane), tolerance)
    })
    and every lane in 0..min(end, @size) {
      misses_nothing(sample, @at(lane), tolerance) or found.has(lane)
    }
}

// Adds to `found`, in rising order, the position of each motion that misses a reading. An allowance
// may still excuse it.
pub simd fn Lanes.find_misses(self, sample: Sample, tolerance: Vector, edit found: List<Size>) {
  proved require found.is_empty()

  // No lane misses a gap.
  claim @lists_misses(found, sample, tolerance, @size)

  Vector { x, y, z } = sample.readings
  for at, block in @blocks {
    invariant @lists_misses(found, sample, tolerance, at * width)

    var strays: u64 = 0
    for k in 0..width {
      invariant every j in 0..64 {
        has_bit(strays, j) == (j < k and not misses_nothing(sample, block.get(j), tolerance))
      }

      has_strayed = is_too_far(x, block.rate.x[k], tolerance.x)
        | is_too_far(y, block.rate.y[k], tolerance.y)
        | is_too_far(z, block.rate.z[k], tolerance.z)
      strays |= if has_strayed { u64(1) << k } else { 0 }
    }

    spec var done = 0
    while strays != 0 {
      invariant 0 <= done <= width and @lists_misses(found, sample, tolerance, at * width + done)
      invariant every j in 0..64 {
        has_bit(strays, j)
          == (done <= j < width and not misses_nothing(sample, block.get(j), tolerance))
      }

      spec done = masks.first_set_bit(strays) + 1
      index = at * width + masks.first_set_bit(strays)
      if index < @size { found.push(index) }
      strays = masks.clear_first_set_bit(strays)
    }
  }
}

// This is the hot loop. Each lane does the very operations that a plain replay does, in the same
// order, so their results are the same to the last bit.
simd fn advance_blocks(edit blocks: [Block], body: Body, stride: Stride) {
  claim every at, block in blocks {
    every k in 0..width {
      identical(block.get(k), body.advance(stride, (old blocks)[at].get(k)))
    }
  }

  for at, edit block in blocks {
    invariant every i in 0..blocks.size {
      if i < at {
        every k in 0..width {
          identical(blocks[i].get(k), body.advance(stride, (old blocks)[i].get(k)))
        }
      } else {
        identical(blocks[i], (old blocks)[i])
      }
    }

    spec before = block
    for k in 0..width {
      invariant every j in 0..width {
        identical(
          block.get(j),
          if j < k { body.advance(stride, before.get(j)) } else { before.get(j) },
        )
      }

      block.set(k, body.advance(stride, block.get(k)))
    }
  }
}

const idle_row: Row = [0.0; width]

const idle_block = Block {
  momentum: rows.zeros<width>(),
  rate: rows.zeros<width>(),
  level: idle_row,
  slope: idle_row,
  doubt: idle_row,
  drift: rows.zeros<width>(),
}

inline fn Block.get(self, k: Lane) -> Motion {
  Motion {
    momentum: @momentum.get(k),
    rate: @rate.get(k),
    level: @level[k],
    slope: @slope[k],
    doubt: @doubt[k],
    drift: @drift.get(k),
  }
}

inline fn Block.set(edit self, k: Lane, motion: Motion) {
  claim every j in 0..width {
    identical(@get(j), if j == k { motion } else { (old self).get(j) })
  }

  @momentum.set(k, motion.momentum)
  @rate.set(k, motion.rate)
  @level[k] = motion.level
  @slope[k] = motion.slope
  @doubt[k] = motion.doubt
  @drift.set(k, motion.drift)
}
