// Many cases' motions in SIMD lanes, stripped of all that a prediction doesn't need. A lane rounds
// just as `Body.advance` does, but it keeps no doubt or drift, and skips the terms that its kind of
// fault makes zero. That leaves 93 to 101 operations in a step, which is about a third.
import cpu/simd512
import ./motion { Body, Kind, Motion, Stride }
import ./rows { Rows }
import ./vector { Vector, zero }

// Four AVX-512 vectors are enough to keep a core's multipliers busy all of the time.
const width = 32

// This many stay in the first-level cache while they take a run of strides.
const blocks_per_tile = 12

type Row = [F64; width]

// `torque` is the whole torque at the beginning of the step.
data Block { momentum: Rows<width>, rate: Rows<width>, torque: Rows<width>, level: Row, slope: Row }

// The motions are packed, so only the last block can have idle lanes, whose results aren't used.
pub type BareLanes {
  body: Body,
  other_torque: Vector = zero,  // What each lane's `torque` has from the other parts.
  blocks: List<Block> = [],
  pub readonly size: Size = 0,
}

pub fn BareLanes.new(body: Body) -> BareLanes { BareLanes { body } }

pub fn BareLanes.push(edit self, motion: Motion) {
  if @size % width == 0 { @blocks.push(idle_block) }
  @size += 1
  @set(@size - 1, motion)
}

// Moves the last motion into the gap. The motion that's returned has no doubt.
pub fn BareLanes.swap_remove(edit self, index: Size) -> Motion {
  require index < @size

  removed = @get(index)
  @set(index, @get(@size - 1))
  @size -= 1
  if @size % width == 0 { @blocks.truncate(@size / width) }
  removed
}

fn BareLanes.get(self, index: Size) -> Motion {
  block = @blocks[index / width]
  k = index % width
  (momentum, rate) = (block.momentum.get(k), block.rate.get(k))
  Motion { momentum, rate, level: block.level[k], slope: block.slope[k], doubt: 0.0 }
}

fn BareLanes.set(edit self, index: Size, motion: Motion) {
  edit block = @blocks[index / width]
  k = index % width
  block.momentum.set(k, motion.momentum)
  block.rate.set(k, motion.rate)
  block.torque.set(k, @other_torque.plus_scaled(@body.torque_per_level, motion.level))
  block.level[k] = motion.level
  block.slope[k] = motion.slope
}

// Takes one stride after another, all with the same torque. Every motion has to be finite, and only
// a wheel may have a slope.
pub simd fn BareLanes.advance(edit self, strides: [Stride]) {
  simd512.enable()
  (body, torque) = (@body, strides[0].torque)
  if torque != @other_torque {
    @other_torque = torque
    for edit block in @blocks {
      for k in 0..width {
        block.torque.set(k, torque.plus_scaled(body.torque_per_level, block.level[k]))
      }
    }
  }

  for first in 0..@blocks.size by blocks_per_tile {
    edit tile = @blocks[first..min(first + blocks_per_tile, @blocks.size)]
    for stride in strides {
      if body.momentum_per_level != zero {
        for edit block in tile { block.advance(body, stride, :wheel) }
      } else if stride.fade != 1.0 {
        for edit block in tile { block.advance(body, stride, :fading_torque) }
      } else {
        for edit block in tile { block.advance(body, stride, :steady_torque) }
      }
    }
  }
}

// This is the hot loop of `--csv`. The instructions come out in the order that they're written, so
// each short piece has a loop of its own, in which the vectors hide one another's latency. A single
// loop over the lanes is a sixth slower.
inline fn Block.advance(edit self, body: Body, stride: Stride, kind: Kind) {
  half = stride.seconds * 0.5
  sixth = stride.seconds * (1.0 / 6.0)
  var k1 = zeros, k2 = zeros, k3 = zeros, k4 = zeros, wheels = zeros
  for k in 0..width {
    k1.set(k, @torque_at(k, stride, kind).plus_cross(@momentum.get(k), @rate.get(k)))
  }

  @pass_half(edit wheels, body, stride, stride.wheels_at_middle, kind)
  @find_change(edit k2, body, stride, kind, wheels, k1, half)
  @find_change(edit k3, body, stride, kind, wheels, k2, half)
  for k in 0..width { k2.set(k, k2.get(k).plus(k3.get(k))) }

  @pass_half(edit wheels, body, stride, stride.wheels_at_end, kind)
  @find_change(edit k4, body, stride, kind, wheels, k3, stride.seconds)
  for k in 0..width {
    sum = k1.get(k).plus(k4.get(k)).plus_scaled(k2.get(k), 2.0)
    @momentum.set(k, @momentum.get(k).plus_scaled(sum, sixth))
  }

  for k in 0..width { @rate.set(k, rate_of(body, @momentum.get(k), wheels.get(k))) }
}

// Takes the level and the torque half a stride on, and finds all the wheels' momentum then.
inline fn Block.pass_half(
  edit self,
  edit wheels: Rows<width>,
  body: Body,
  stride: Stride,
  other_wheels: Vector,
  kind: Kind,
) {
  match kind {
    :steady_torque => for k in 0..width { wheels.set(k, other_wheels) }
    :fading_torque => for k in 0..width {
      @level[k] *= stride.fade
      @torque.set(k, stride.torque.plus_scaled(body.torque_per_level, @level[k]))
      wheels.set(k, other_wheels)
    }
    :wheel => for k in 0..width {
      @level[k] += @slope[k] * (stride.seconds * 0.5)
      wheels.set(k, other_wheels.plus_scaled(body.momentum_per_level, @level[k]))
    }
  }
}

// Finds how fast the momentum would change, after it had gone at the `last` change for `seconds`.
// Only a steady torque leaves registers enough to keep all the rates between two loops.
inline fn Block.find_change(
  self,
  edit change: Rows<width>,
  body: Body,
  stride: Stride,
  kind: Kind,
  wheels: Rows<width>,
  last: Rows<width>,
  seconds: F64,
) {
  var momentum = zeros, rate = zeros
  for k in 0..width {
    momentum.set(k, @momentum.get(k).plus_scaled(last.get(k), seconds))
  }

  if kind is :steady_torque {
    for k in 0..width { rate.set(k, rate_of(body, momentum.get(k), wheels.get(k))) }
    for k in 0..width {
      change.set(k, @torque.get(k).plus_cross(momentum.get(k), rate.get(k)))
    }
  } else {
    for k in 0..width {
      turning = rate_of(body, momentum.get(k), wheels.get(k))
      change.set(k, @torque_at(k, stride, kind).plus_cross(momentum.get(k), turning))
    }
  }
}

inline fn Block.torque_at(self, k: Int, stride: Stride, kind: Kind) -> Vector {
  if kind is :wheel { stride.torque } else { @torque.get(k) }
}

inline fn rate_of(body: Body, momentum: Vector, wheels: Vector) -> Vector {
  body.inverse_inertia.times(momentum.minus(wheels))
}

const zeros = rows.zeros<width>()

const idle_block = Block {
  momentum: zeros,
  rate: zeros,
  torque: zeros,
  level: [0.0; width],
  slope: [0.0; width],
}
