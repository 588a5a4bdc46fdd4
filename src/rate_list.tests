import random

test "a search finds what looking at each rate would, whatever was searched before" (seed: u64) {
  var rng = random.new(seed)
  rates = List.filled_by(rng.below(600), _ => F64(rng.below(800) - 400))
  var list = RateList(rates)
  for _ in 0..30 {
    from = rng.below(rates.size + 1)
    to = from + rng.below(rates.size + 1 - from)
    low = F64(rng.below(820) - 410)
    high = low + F64(rng.below(4))
    expect list.has_between(from, to, low, high) == rates[from..to].any(rate => low <= rate <= high)
  }
}

test "a long stretch takes few runs" {
  var list = RateList(List.filled(5000, 0.0))
  expect not list.has_between(1, 5000, 1.0, 2.0)
  expect list.sorted_runs.keys().map(((from, to)) => to - from)
    == [64, 128, 256, 512, 1024, 2048, 512, 256, 128]
}
