// Times are exact, to the microsecond, so that a sample at 0.3 s falls right on the third step of
// 0.1 s.

pub type Seconds = Decimal(6)

// The range, some 30,000 years each way, keeps sums and differences from overflowing.
pub type Time = Seconds where -1_000_000_000_000 <= it <= 1_000_000_000_000

pub type Interval = Time where it > 0

// This is later than any Time.
pub const end_of_time: Seconds = 2_000_000_000_000

pub fn between(from: Seconds, to: Seconds) -> F64 { F64((to - from).units) / 1e6 }

pub fn show(time: Seconds) -> Text { time.text().without_trailing_zeros() }
