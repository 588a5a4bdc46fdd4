// A list of rates that can quickly say whether any in a stretch of it is within a range. It sorts
// runs of the list as searches come to need them, so short searches cost nothing extra.

// It's quicker to look at each rate in a shorter run.
const shortest_run = 64

pub type RateList {
  pub readonly rates: List<F64>,
  sorted_runs: Map<(Int, Int), List<F64>>,  // The key is where a run begins and ends.
}
  claim every rate in @rates { not rate.is_nan() }
  claim every key, run in @sorted_runs { is_sorted_run(run, @rates, key.0, key.1) }

spec fn is_sorted_run(run: [F64], rates: [F64], from: Int, to: Int) -> Bool {
  0 <= from <= to <= rates.size
    and is_permutation(run, rates[from..to])
    and every j in 0..run.size {
      every i in 0..=j { run[i] <= run[j] }
    }
}

pub fn RateList.new(take rates: List<F64>) -> RateList {
  proved require every rate in rates { not rate.is_nan() }
  claim identical(result.rates, old rates)

  RateList { rates, sorted_runs: Map() }
}

pub fn RateList.has_between(edit self, from: Size, to: Size, low: F64, high: F64) -> Bool {
  require from <= to <= @rates.size

  claim result == any i in from..to { low <= @rates[i] <= high }
  claim identical(@rates, old @rates)

  var at = from
  while at < to {
    end = at + run_size(at, to - at)
    if @run_has_between(at, end, low, high) { return true }
    at = end
  }

  false
}

// A run's size is a power of two, and it begins at a multiple of that, so that searches share runs.
fn run_size(at: Size, room: Size) -> Size {
  claim 1 <= result <= max(room, 1)

  var size = shortest_run
  if at % size != 0 or size > room { return 1 }
  while at % (2 * size) == 0 and 2 * size <= room { size *= 2 }
  size
}

fn RateList.run_has_between(edit self, from: Size, to: Size, low: F64, high: F64) -> Bool {
  require from < to <= @rates.size

  claim result == any i in from..to { low <= @rates[i] <= high }
  claim identical(@rates, old @rates)

  if to == from + 1 { return low <= @rates[from] <= high }
  run = @sorted_runs.get_or_insert_by((from, to), () => @rates[from..to].sorted())
  run.get(run.partition_point(rate => rate < low)) is some(least) and low <= least <= high
}
