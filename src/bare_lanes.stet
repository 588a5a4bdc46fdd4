// Many cases' motions in SIMD lanes, stripped of all that a prediction doesn't need. A lane rounds
// just as `Body.advance` does, but it keeps no doubt, and skips the terms that its kind of fault
// makes zero. That leaves 93 to 101 of the 126 operations in a step.
import cpu/simd512
import ./motion { Body, Motion, Stride }
import ./rows { Rows }
import ./vector { Vector, zero }

// Four AVX-512 vectors are enough to keep a core's multipliers busy all of the time.
const width = 32

type Row = [F64; width]

// `torque` is the whole torque at the beginning of the step.
data Block { momentum: Rows<width>, rate: Rows<width>, torque: Rows<width>, level: Row, slope: Row }

// What the suspect's level stands for.
type Kind = steady_torque | fading_torque | wheel

// The motions are packed, so only the last block can have idle lanes, whose results aren't used.
pub type BareLanes {
  body: Body,
  other_torque: Vector = zero,  // What each lane's `torque` has from the other parts.
  blocks: List<Block> = [],
  pub readonly size: Size = 0,
}

pub fn BareLanes.new(body: Body) -> BareLanes { BareLanes { body } }

pub fn BareLanes.push(edit self, motion: Motion) {
  if @size % width == 0 { @blocks.push(idle_block) }
  @size += 1
  @set(@size - 1, motion)
}

// Moves the last motion into the gap. The motion that's returned has no doubt.
pub fn BareLanes.swap_remove(edit self, index: Size) -> Motion {
  require index < @size

  removed = @get(index)
  @set(index, @get(@size - 1))
  @size -= 1
  if @size % width == 0 { @blocks.truncate(@size / width) }
  removed
}

fn BareLanes.get(self, index: Size) -> Motion {
  block = @blocks[index / width]
  k = index % width
  (momentum, rate) = (block.momentum.get(k), block.rate.get(k))
  Motion { momentum, rate, level: block.level[k], slope: block.slope[k], doubt: 0.0 }
}

fn BareLanes.set(edit self, index: Size, motion: Motion) {
  edit block = @blocks[index / width]
  k = index % width
  block.momentum.set(k, motion.momentum)
  block.rate.set(k, motion.rate)
  block.torque.set(k, @other_torque.plus_scaled(@body.torque_per_level, motion.level))
  block.level[k] = motion.level
  block.slope[k] = motion.slope
}

// Every motion has to be finite, and only a wheel may have a slope.
pub simd fn BareLanes.advance(edit self, stride: Stride) {
  simd512.enable()
  body = @body
  if stride.torque != @other_torque {
    @other_torque = stride.torque
    for edit block in @blocks {
      for k in 0..width {
        block.torque.set(k, stride.torque.plus_scaled(body.torque_per_level, block.level[k]))
      }
    }
  }

  if body.momentum_per_level != zero {
    for edit block in @blocks { block.advance(body, stride, :wheel) }
  } else if stride.fade != 1.0 {
    for edit block in @blocks { block.advance(body, stride, :fading_torque) }
  } else {
    for edit block in @blocks { block.advance(body, stride, :steady_torque) }
  }
}

// This is the hot loop of `--csv`. The instructions come out in the order that they're written, so
// each short piece has a loop of its own, in which the vectors hide one another's latency. A single
// loop over the lanes is a sixth slower.
inline fn Block.advance(edit self, body: Body, stride: Stride, kind: Kind) {
  half = stride.seconds * 0.5
  sixth = stride.seconds * (1.0 / 6.0)
  var k1 = zeros, k2 = zeros, k3 = zeros, k4 = zeros, wheels = zeros
  for k in 0..width {
    k1.set(k, @torque.get(k).plus_cross(@momentum.get(k), @rate.get(k)))
  }

  @pass_half(edit wheels, body, stride, stride.wheels_at_middle, kind)
  @find_change(edit k2, body, wheels, k1, half)
  @find_change(edit k3, body, wheels, k2, half)
  for k in 0..width { k2.set(k, k2.get(k).plus(k3.get(k))) }

  @pass_half(edit wheels, body, stride, stride.wheels_at_end, kind)
  @find_change(edit k4, body, wheels, k3, stride.seconds)
  for k in 0..width {
    sum = k1.get(k).plus(k4.get(k)).plus_scaled(k2.get(k), 2.0)
    @momentum.set(k, @momentum.get(k).plus_scaled(sum, sixth))
  }

  for k in 0..width {
    @rate.set(k, body.inverse_inertia.times(@momentum.get(k).minus(wheels.get(k))))
  }
}

// Takes the level and the torque half a stride on, and finds all the wheels' momentum then.
inline fn Block.pass_half(
  edit self,
  edit wheels: Rows<width>,
  body: Body,
  stride: Stride,
  other_wheels: Vector,
  kind: Kind,
) {
  match kind {
    :steady_torque => for k in 0..width { wheels.set(k, other_wheels) }
    :fading_torque => for k in 0..width {
      @level[k] *= stride.fade
      @torque.set(k, stride.torque.plus_scaled(body.torque_per_level, @level[k]))
      wheels.set(k, other_wheels)
    }
    :wheel => for k in 0..width {
      @level[k] += @slope[k] * (stride.seconds * 0.5)
      wheels.set(k, other_wheels.plus_scaled(body.momentum_per_level, @level[k]))
    }
  }
}

// Finds how fast the momentum would change, after it had gone at the `last` change for `seconds`.
inline fn Block.find_change(
  self,
  edit change: Rows<width>,
  body: Body,
  wheels: Rows<width>,
  last: Rows<width>,
  seconds: F64,
) {
  var momentum = zeros, rate = zeros
  for k in 0..width {
    momentum.set(k, @momentum.get(k).plus_scaled(last.get(k), seconds))
  }

  for k in 0..width {
    rate.set(k, body.inverse_inertia.times(momentum.get(k).minus(wheels.get(k))))
  }

  for k in 0..width {
    change.set(k, @torque.get(k).plus_cross(momentum.get(k), rate.get(k)))
  }
}

const zeros = rows.zeros<width>()

const idle_block = Block {
  momentum: zeros,
  rate: zeros,
  torque: zeros,
  level: [0.0; width],
  slope: [0.0; width],
}
