// Many cases' momenta in SIMD lanes, each of which leaps ahead by its own Taylor series. A leap
// covers about a hundred steps for the cost of three. Vectors are in the principal axes, where
//
//     dHx/dt = torque.x + cx Hy Hz + vy Hz - vz Hy, and so on around,
//
// and v is the rate that the wheels' momentum would give the body. A series is in the share of its
// leap that has passed, from 0 to 1.
import masks
import cpu/simd512
import ./motion { Kind }
import ./principal { Frame }
import ./rows { Rows }
import ./vector { Axis, Matrix, Vector }

pub const max_order = 14
pub type Order = Int where 3 <= it <= max_order

const width = 16

type Row = [F64; width]

data Block { momentum: Rows<width>, level: Row, slope: Row }

// The terms of a block's series for the body's own momentum, without the wheels'.
type Terms = [Rows<width>; max_order + 1]

pub data State { momentum: Vector, level: F64, slope: F64 }

// What acts on the spacecraft, from the beginning of a leap.
pub data Field {
  frame: Frame,
  torque: Vector,  // These three leave out the suspect.
  wheels: Vector,
  wheel_torque: Vector,
  torque_per_level: Vector,
  momentum_per_level: Vector,
  fade_rate: F64,  // The share of the level that's lost in a second.
}

// Each part of every lane's state is between that of `low` and that of `high`. So is a slope of
// zero, since a wheel may stop.
pub data Extent { low: State, high: State, largest_momentum: F64 }

// The states are packed. Idle lanes repeat a busy one, so that they never widen a range.
pub type SeriesLanes {
  blocks: List<Block> = [],
  terms: List<Terms> = [],    // From the last leap, if it kept them.
  has_changed: Bool = false,  // Whether the idle lanes need to be filled again.
  order: Order = 3,
  pub readonly size: Size = 0,
}
  claim @blocks.size == (@size + width - 1) / width

pub fn SeriesLanes.new() -> SeriesLanes { SeriesLanes {} }

pub fn SeriesLanes.get(self, index: Size) -> State {
  require index < @size

  @blocks[index / width].get(index % width)
}

pub fn SeriesLanes.set(edit self, index: Size, state: State) {
  require index < @size

  @blocks[index / width].set(index % width, state)
  @has_changed = true
}

pub fn SeriesLanes.push(edit self, state: State) {
  if @size % width == 0 { @blocks.push(idle_block) }
  @size += 1
  @set(@size - 1, state)
}

pub fn SeriesLanes.clear(edit self) {
  @blocks.clear()
  @size = 0
}

// Moves the last state into the gap.
pub fn SeriesLanes.swap_remove(edit self, index: Size) {
  @set(index, @get(@size - 1))
  @size -= 1
  if @size % width == 0 { @blocks.truncate(@size / width) }
}

inline fn SeriesLanes.fill_idle_lanes(edit self) {
  if not replace(edit @has_changed, false) or @size % width == 0 { return }

  edit block = @blocks[@size / width]
  for k in @size % width..width { block.set(k, block.get(0)) }
}

// There has to be a lane, and its state has to be finite.
pub simd fn SeriesLanes.extent(edit self) -> Extent {
  simd512.enable()
  @fill_idle_lanes()
  var low = copy @blocks[0], high = copy @blocks[0], squares: Row = [0.0; width]
  for block in @blocks {
    for k in 0..width {
      state = block.get(k)
      low.set(k, low.get(k).lesser(state))
      high.set(k, high.get(k).greater(state))
      squares[k] = vector.greater(squares[k], state.momentum.dot(state.momentum))
    }
  }

  Extent {
    low: State {
      momentum: rows.least_of(low.momentum),
      level: rows.least(low.level),
      slope: min(rows.least(low.slope), 0.0),
    },
    high: State {
      momentum: rows.greatest_of(high.momentum),
      level: rows.greatest(high.level),
      slope: max(rows.greatest(high.slope), 0.0),
    },
    largest_momentum: rows.greatest(squares).sqrt(),
  }
}

// The lanes can only be asked about their rates during the leap if it `keeps_terms`, and then no
// wheel may stop in it. Otherwise a wheel whose level reaches zero stays there.
pub simd fn SeriesLanes.leap(
  edit self,
  field: Field,
  seconds: F64,
  order: Order,
  keeps_terms: Bool,
) {
  simd512.enable()
  @fill_idle_lanes()
  @order = order
  spacing = Int(keeps_terms)
  needed = (@blocks.size - 1) * spacing + 1
  if needed > @terms.size {
    @terms = []  // The old ones are freed first.
    @terms = List.filled(needed, no_terms)
  }

  if field.momentum_per_level != vector.zero {
    for at, edit block in @blocks {
      block.slow_down(edit @terms[at * spacing], field, seconds, order, not keeps_terms)
    }
  } else if field.fade_rate != 0.0 {
    fade = (-field.fade_rate * seconds).exp()
    for at, edit block in @blocks {
      block.expand(
        edit @terms[at * spacing],
        field,
        no_time,
        [seconds; width],
        seconds,
        order,
        :fading_torque,
      )
      for k in 0..width { block.level[k] *= fade }
    }
  } else {
    for at, edit block in @blocks {
      block.expand(
        edit @terms[at * spacing],
        field,
        no_time,
        [seconds; width],
        seconds,
        order,
        :steady_torque,
      )
    }
  }
}

// A block in which a wheel stops takes the leap in two parts, whose lengths differ by lane.
inline fn Block.slow_down(
  edit self,
  edit terms: Terms,
  field: Field,
  seconds: F64,
  order: Order,
  may_stop: Bool,
) {
  var stops: u64 = 0, starts = no_time, lengths = [seconds; width]
  for k in 0..width {
    stops |= if @stops_within(k, seconds) { u64(1) << k } else { 0 }
  }

  var is_first_of_two = may_stop and stops != 0
  if is_first_of_two {
    for k in 0..width {
      wait = vector.greater(vector.lesser(-@level[k] / @slope[k], seconds), 0.0)
      lengths[k] = if @stops_within(k, seconds) { wait } else { seconds }
    }
  }

  loop {
    @expand(edit terms, field, starts, lengths, seconds, order, :wheel)
    if not is_first_of_two { break }

    is_first_of_two = false
    for k in 0..width {
      has_stopped = @stops_within(k, seconds)
      @level[k] = if has_stopped { 0.0 } else { @level[k] }
      @slope[k] = if has_stopped { 0.0 } else { @slope[k] }
      (starts[k], lengths[k]) = (lengths[k], seconds - lengths[k])
    }
  }

  for k in 0..width { @level[k] = @slope[k].mul_add(seconds, @level[k]) }
}

// Friction is against the wheel's spin, so the two only agree once it has passed zero.
inline fn Block.stops_within(self, k: Int, seconds: F64) -> Bool {
  (@slope[k] != 0.0) & (@slope[k] * @slope[k].mul_add(seconds, @level[k]) >= 0.0)
}

// This is the hot loop of a report. Term n + 1 of H is term n of dH/dt, times the leap's length
// over n + 1. In the product cx Hy Hz, the terms that have H's first two as a factor are gathered
// with those of v, which only has two: a multiplies Hz, and b multiplies Hy.
//
// Each lane goes from its own start for its own length, which only a wheel's may differ in. The
// loops are short because the compiler doesn't vectorize longer ones.
inline fn Block.expand(
  edit self,
  edit terms: Terms,
  field: Field,
  starts: Row,
  lengths: Row,
  seconds: F64,
  order: Order,
  kind: Kind,
) {
  c = field.frame.coupling()
  fade = -field.fade_rate * seconds
  var v0 = zeros, a0 = zeros, b0 = zeros, v1 = zeros, a1 = zeros, b1 = zeros
  var h1 = zeros, h2 = zeros, sum = zeros
  for k in 0..width {
    wheels = if kind is :wheel {
      field.wheels
        .plus_scaled(field.wheel_torque, starts[k])
        .plus_scaled(field.momentum_per_level, @level[k])
    } else {
      field.wheels
    }

    v0.set(k, field.frame.rate_of(wheels))
    terms[0].set(k, @momentum.get(k).minus(wheels))
  }

  gather(edit a0, edit b0, c, v0, @momentum)
  for k in 0..width {
    torque = if kind is :wheel {
      field.torque
    } else {
      field.torque.plus_scaled(field.torque_per_level, @level[k])
    }

    change = plus_around(torque, a0.get(k), v0.get(k).previous().negated(), @momentum.get(k))
    h1.set(k, change.scaled(lengths[k]))
  }

  for k in 0..width {
    drive = if kind is :wheel {
      field.wheel_torque.plus_scaled(field.momentum_per_level, @slope[k])
    } else {
      field.wheel_torque
    }

    v1.set(k, field.frame.rate_of(drive.scaled(lengths[k])))
    terms[1].set(k, h1.get(k).minus(drive.scaled(lengths[k])))
  }

  gather(edit a1, edit b1, c, v1, h1)
  for k in 0..width {
    push = @push(k, field, fade, kind)
    older = plus_around(push, v1.get(k).next(), v1.get(k).previous().negated(), @momentum.get(k))
    h2.set(k, plus_around(older, a0.get(k), b0.get(k), h1.get(k)).scaled(lengths[k] * 0.5))
    terms[2].set(k, h2.get(k))
  }

  var fading = fade * fade * 0.5
  for k in 0..width {
    older = plus_around(
      @push(k, field, fading, kind),
      a1.get(k),
      v1.get(k).previous().negated(),
      h1.get(k),
    )
    h3 = plus_around(older, a0.get(k), b0.get(k), h2.get(k)).scaled(lengths[k] * (1.0 / 3.0))
    terms[3].set(k, h3)
    sum.set(k, h1.get(k).plus(h2.get(k).plus(h3)))
  }

  // Its bounds are constant, so that it's unrolled.
  for n in 3..max_order {
    if n >= order { break }

    var term = zeros
    for i in 2..(n + 1) / 2 {
      for k in 0..width {
        (early, late) = (terms[i].get(k), terms[n - i].get(k))
        term.set(k, plus_around(term.get(k), early.next(), early.previous(), late))
      }
    }

    if n % 2 == 0 {
      for k in 0..width {
        middle = terms[n / 2].get(k)
        term.set(k, term.get(k).plus_times(middle.next(), middle.previous()))
      }
    }

    fading *= fade * reciprocals[n]
    for k in 0..width {
      term.set(k, @push(k, field, fading, kind).plus_times(c, term.get(k)))
    }

    for k in 0..width {
      term.set(k, plus_around(term.get(k), a1.get(k), b1.get(k), terms[n - 1].get(k)))
    }

    for k in 0..width {
      change = plus_around(term.get(k), a0.get(k), b0.get(k), terms[n].get(k))
      term.set(k, change.scaled(lengths[k] * reciprocals[n + 1]))
    }

    for k in 0..width { sum.set(k, sum.get(k).plus(term.get(k))) }
    for k in 0..width { terms[n + 1].set(k, term.get(k)) }
  }

  for k in 0..width { @momentum.set(k, @momentum.get(k).plus(sum.get(k))) }
}

// A later term of the torque, given that term of the share of the level that's left.
inline fn Block.push(self, k: Int, field: Field, share: F64, kind: Kind) -> Vector {
  if kind is :fading_torque {
    field.torque_per_level.scaled(share).scaled(@level[k])
  } else {
    vector.zero
  }
}

pub const reciprocals: List<F64> = List.filled_by(max_order + 2, n => 1.0 / F64(n))

// Finds a term of a and of b, from that term of v and of H.
inline fn gather(
  edit a: Rows<width>,
  edit b: Rows<width>,
  c: Vector,
  v: Rows<width>,
  h: Rows<width>,
) {
  for k in 0..width { a.set(k, v.get(k).next().plus_times(c, h.get(k).next())) }
  for k in 0..width {
    b.set(k, v.get(k).previous().negated().plus_times(c, h.get(k).previous()))
  }
}

// Adds to x the multiples of Hz and of Hy, and so on around.
inline fn plus_around(sum: Vector, by_previous: Vector, by_next: Vector, h: Vector) -> Vector {
  sum.plus_times(by_previous, h.previous()).plus_times(by_next, h.next())
}

// Two cubics in the share of the leap. Every lane's first four terms are between theirs.
pub data Envelope { low: [Vector; 4], high: [Vector; 4] }

// A term of a lane's series for the rate, from the last leap.
pub spec fn SeriesLanes.term(self, lane: Int, n: Int, to_rate: Matrix) -> Vector {
  terms = @terms.get(lane / width) else return vector.zero
  if lane >= 0 and 0 <= n < 4 { to_rate.times(terms[n].get(lane % width)) } else { vector.zero }
}

// The first four terms are of an ordinary size, in the idle lanes too.
pub spec fn SeriesLanes.has_ordinary_terms(self, to_rate: Matrix) -> Bool {
  every lane in 0..@blocks.size * width {
    every n in 0..4 { @term(lane, n, to_rate).is_within(1e8) }
  }
}

// What those four terms add up to, at this share of the leap.
pub spec fn SeriesLanes.cubic_at(self, lane: Int, to_rate: Matrix, share: F64) -> Vector {
  cubic(
    [
      @term(lane, 0, to_rate),
      @term(lane, 1, to_rate),
      @term(lane, 2, to_rate),
      @term(lane, 3, to_rate),
    ],
    share,
  )
}

pub spec fn Envelope.holds(self, lanes: SeriesLanes, to_rate: Matrix) -> Bool {
  every n in 0..4 { @holds_term(lanes, n, to_rate) }
}

spec fn Envelope.holds_term(self, lanes: SeriesLanes, n: Int, to_rate: Matrix) -> Bool {
  0 <= n < 4
    and @low[n].is_within(1e8)
    and @high[n].is_within(1e8)
    and every lane in 0..lanes.size { lanes.term(lane, n, to_rate).is_between(@low[n], @high[n]) }
}

// Rounding never takes a lane's cubic outside the envelope.
pub proof fn Envelope.holds_cubic(
  self,
  lanes: SeriesLanes,
  to_rate: Matrix,
  lane: Int,
  share: F64,
) {
  require @holds(lanes, to_rate), 0 <= lane < lanes.size, 0.0 <= share <= 1.01

  claim lanes.cubic_at(lane, to_rate, share).is_between(@at(share).0, @at(share).1)
  claim @at(share).0.is_within(1e9) and @at(share).1.is_within(1e9)

  (t0, t1, t2, t3) = (
    lanes.term(lane, 0, to_rate),
    lanes.term(lane, 1, to_rate),
    lanes.term(lane, 2, to_rate),
    lanes.term(lane, 3, to_rate),
  )
  prove @holds_term(lanes, 0, to_rate)
    and @holds_term(lanes, 1, to_rate)
    and @holds_term(lanes, 2, to_rate)
    and @holds_term(lanes, 3, to_rate)
  cubic_rises(@low, [t0, t1, t2, t3], share, :x)
  cubic_rises(@low, [t0, t1, t2, t3], share, :y)
  cubic_rises(@low, [t0, t1, t2, t3], share, :z)
  cubic_rises([t0, t1, t2, t3], @high, share, :x)
  cubic_rises([t0, t1, t2, t3], @high, share, :y)
  cubic_rises([t0, t1, t2, t3], @high, share, :z)
}

proof fn cubic_rises(low: [Vector; 4], high: [Vector; 4], share: F64, axis: Axis) {
  require 0.0 <= share <= 1.01
  require every n in 0..4 { -1e8 <= low[n].along(axis) <= high[n].along(axis) <= 1e8 }

  claim -1e9 <= cubic(low, share).along(axis) <= cubic(high, share).along(axis) <= 1e9

  (a0, a1, a2, a3) =
    (low[0].along(axis), low[1].along(axis), low[2].along(axis), low[3].along(axis))
  (b0, b1, b2, b3) =
    (high[0].along(axis), high[1].along(axis), high[2].along(axis), high[3].along(axis))
  horner_rises(a0, a1, a2, a3, b0, b1, b2, b3, share)
}

proof fn horner_rises(
  a0: F64,
  a1: F64,
  a2: F64,
  a3: F64,
  b0: F64,
  b1: F64,
  b2: F64,
  b3: F64,
  share: F64,
) {
  require 0.0 <= share <= 1.01
  require -1e8 <= a0 <= b0 <= 1e8,
    -1e8 <= a1 <= b1 <= 1e8,
    -1e8 <= a2 <= b2 <= 1e8,
    -1e8 <= a3 <= b3 <= 1e8

  claim -1e9
    <= a3.mul_add(share, a2).mul_add(share, a1).mul_add(share, a0)
    <= b3.mul_add(share, b2).mul_add(share, b1).mul_add(share, b0)
    <= 1e9
}

// `to_rate` turns the body's own momentum into the rate that's wanted.
pub simd fn SeriesLanes.envelope(self, to_rate: Matrix) -> Envelope {
  claim if @has_ordinary_terms(to_rate) { result.holds(self, to_rate) }

  simd512.enable()
  spec is_ordinary = @has_ordinary_terms(to_rate)
  var envelope = Envelope { low: [vector.zero; 4], high: [vector.zero; 4] }
  for n in 0..4 {
    invariant if is_ordinary {
      every m in 0..n { envelope.holds_term(self, m, to_rate) }
    }

    var low = zeros
    for k in 0..width {
      invariant every j in 0..k { identical(low.get(j), @term(j, n, to_rate)) }

      low.set(k, to_rate.times(@terms[0][n].get(k)))
    }

    var high = copy low
    for at, terms in @terms[1..@blocks.size] {
      invariant if is_ordinary { @is_spanned(low, high, n, to_rate, (at + 1) * width) }

      for k in 0..width {
        invariant if is_ordinary { @is_spanned(low, high, n, to_rate, (at + 1) * width + k) }

        prove identical(to_rate.times(terms[n].get(k)), @term((at + 1) * width + k, n, to_rate))
        rate = to_rate.times(terms[n].get(k))
        low.set(k, low.get(k).lesser(rate))
        high.set(k, high.get(k).greater(rate))
      }
    }

    (envelope.low[n], envelope.high[n]) = (rows.least_of(low), rows.greatest_of(high))
    prove if is_ordinary {
      every lane in 0..@size {
        @term(lane, n, to_rate).is_between(envelope.low[n], envelope.high[n])
      }
    }
  }

  envelope
}

// The rows hold term `n` of the lanes before `end`, each in its place in a block.
spec fn SeriesLanes.is_spanned(
  self,
  low: Rows<width>,
  high: Rows<width>,
  n: Int,
  to_rate: Matrix,
  end: Int,
) -> Bool {
  rows.are_ordinary(low) and rows.are_ordinary(high) and every lane in 0..end {
    @term(lane, n, to_rate).is_between(low.get(lane % width), high.get(lane % width))
  }
}

pub inline fn Envelope.at(self, share: F64) -> (Vector, Vector) {
  (cubic(@low, share), cubic(@high, share))
}

inline fn cubic(terms: [Vector; 4], share: F64) -> Vector {
  terms[0].plus_scaled(terms[1].plus_scaled(terms[2].plus_scaled(terms[3], share), share), share)
}

// The lanes of one leap that haven't strayed yet, with a bit for each.
pub type Watch { masks: List<u64> = [] }
  claim every mask in @masks {
    every k in width..64 { not has_bit(mask, k) }
  }

pub spec fn Watch.has(self, lane: Int) -> Bool {
  lane >= 0 and @masks.get(lane / width) is some(mask) and has_bit(mask, lane % width)
}

pub fn Watch.new() -> Watch { Watch {} }

pub fn Watch.reset(edit self, size: Size) {
  claim every lane in 0..size { @has(lane) }

  @masks.clear()
  for first in 0..size by width {
    invariant first == @masks.size * width

    mask = (u64(1) << min(size - first, width)) - 1
    @masks.push(mask)
  }
}

// A lane's rate at this share of the last leap.
pub spec fn SeriesLanes.rate_at(self, lane: Int, to_rate: Matrix, share: F64) -> Vector {
  terms = @terms.get(lane / width) else return vector.zero
  to_rate.times(sum_from(terms, lane % width, 0, @order, share))
}

spec fn sum_from(terms: Terms, k: Int, n: Int, order: Order, share: F64) -> Vector {
  decreases max(order - n, 0)

  if not (0 <= k < width and n >= 0) { return vector.zero }
  if n >= order { return terms[order].get(k) }
  terms[n].get(k).plus_scaled(sum_from(terms, k, n + 1, order, share), share)
}

// The rate is too far from a real reading. No rate strays from a gap.
pub spec fn is_stray(rate: Vector, measured: Vector, limit: Vector) -> Bool {
  (not measured.x.is_nan() and (rate.x - measured.x).abs() > limit.x)
    or (not measured.y.is_nan() and (rate.y - measured.y).abs() > limit.y)
    or (not measured.z.is_nan() and (rate.z - measured.z).abs() > limit.z)
}

// Finds the watched lanes whose rates, at this share of the leap, are further than `limit` from
// `measured` on some axis. It adds them to `found` with those rates, and stops watching them. No
// rate is far from a NaN.
pub simd fn SeriesLanes.find_strays(
  self,
  to_rate: Matrix,
  share: F64,
  measured: Vector,
  limit: Vector,
  edit watch: Watch,
  edit found: List<(Size, Vector)>,
) {
  proved require found.is_empty()
  claim every (lane, rate) in found {
    (old watch).has(lane)
      and identical(rate, @rate_at(lane, to_rate, share))
      and is_stray(rate, measured, limit)
  }

  claim every lane: Size {
    if watch.has(lane) {
      (old watch).has(lane) and not is_stray(@rate_at(lane, to_rate, share), measured, limit)
    } else {
      not (old watch).has(lane) or any stray in found { stray.0 == lane }
    }
  }

  simd512.enable()
  for at, edit watched in watch.masks {
    invariant every lane in 0..at * width {
      if watch.has(lane) {
        (old watch).has(lane) and not is_stray(@rate_at(lane, to_rate, share), measured, limit)
      } else {
        not (old watch).has(lane) or any stray in found { stray.0 == lane }
      }
    }

    if watched == 0 { continue }

    terms = @terms[at]
    rates = rates_of(terms, @order, to_rate, share)
    prove every k in 0..width {
      identical(rates.get(k), @rate_at(at * width + k, to_rate, share))
    }

    strays = strays_among(rates, measured, limit) & watched
    watched ^= strays
    add_strays(edit found, at * width, strays, rates)
  }
}

inline fn rates_of(terms: Terms, order: Order, to_rate: Matrix, share: F64) -> Rows<width> {
  claim every k in 0..width {
    identical(result.get(k), to_rate.times(sum_from(terms, k, 0, order, share)))
  }

  var rates = copy terms[order]
  for n in reverse 0..order {
    invariant every j in 0..width { identical(rates.get(j), sum_from(terms, j, n, order, share)) }

    for k in 0..width {
      rates.set(k, terms[n].get(k).plus_scaled(rates.get(k), share))
    }
  }

  for k in 0..width { rates.set(k, to_rate.times(rates.get(k))) }

  rates
}

inline fn strays_among(rates: Rows<width>, measured: Vector, limit: Vector) -> u64 {
  claim every k in 0..64 {
    has_bit(result, k) == (k < width and is_stray(rates.get(k), measured, limit))
  }

  var strays: u64 = 0
  for k in 0..width {
    invariant every j in 0..64 {
      has_bit(strays, j) == (j < k and is_stray(rates.get(j), measured, limit))
    }

    miss = rates.get(k).minus(measured)
    has_strayed = (miss.x.abs() > limit.x) | (miss.y.abs() > limit.y) | (miss.z.abs() > limit.z)
    strays |= if has_strayed { u64(1) << k } else { 0 }
  }

  strays
}

// `first` is the block's first lane.
inline fn add_strays(
  edit found: List<(Size, Vector)>,
  first: Size,
  strays: u64,
  rates: Rows<width>,
) {
  claim found.size >= (old found).size
    and every i, stray in old found { identical(found[i], stray) }
  claim every i in (old found).size..found.size {
    k = found[i].0 - first
    0 <= k < width and has_bit(strays, k) and identical(found[i].1, rates.get(k))
  }

  claim every k in 0..width {
    if has_bit(strays, k) {
      any stray in found { stray.0 == first + k }
    }
  }

  var left = strays
  while left != 0 {
    invariant every k in 0..64 {
      if has_bit(left, k) {
        has_bit(strays, k)
      } else {
        not has_bit(strays, k) or any stray in found { stray.0 == first + k }
      }
    }

    k = masks.first_set_bit(left)
    found.push((first + k, rates.get(k)))
    left = masks.clear_first_set_bit(left)
  }
}

const zeros = rows.zeros<width>()
const idle_block = Block { momentum: zeros, level: [0.0; width], slope: [0.0; width] }
const no_terms: Terms = [zeros; max_order + 1]
const no_time: Row = [0.0; width]

inline fn Block.get(self, k: Int) -> State {
  State { momentum: @momentum.get(k), level: @level[k], slope: @slope[k] }
}

inline fn Block.set(edit self, k: Int, state: State) {
  @momentum.set(k, state.momentum)
  @level[k] = state.level
  @slope[k] = state.slope
}

inline fn State.lesser(self, other: State) -> State {
  State {
    momentum: @momentum.lesser(other.momentum),
    level: vector.lesser(@level, other.level),
    slope: vector.lesser(@slope, other.slope),
  }
}

inline fn State.greater(self, other: State) -> State {
  State {
    momentum: @momentum.greater(other.momentum),
    level: vector.greater(@level, other.level),
    slope: vector.greater(@slope, other.slope),
  }
}
