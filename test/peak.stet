// How the scripts measure memory.
//
// The system only reports a process's peak, which never falls, and which begins at the peak of the
// process that started it. Nothing below that can be seen, so a script either sets its limit above
// it, with `measurable_limit`, or fills the memory up to it, with a `Ballast`.

import unix { Process }

// The most growth that `check_no_growth` lets pass, in bytes.
const allowance = 1_000_000

// Panics if the process has ever had more than `limit` bytes at once.
pub fn check_peak(name: Str, limit: Int) {
  peak = peak_memory()
  if peak > limit { panic("{name} took {peak - limit} bytes too many") }
}

// Returns the limit that's wanted, unless the peak is past it already. This suits work that takes a
// lot of memory. Ballast would add to that, by moving the allocator to huge pages sooner.
pub fn measurable_limit(wanted: Size) -> Size { max(wanted, peak_memory()) }

// Holds enough bytes to put the memory that's in use at the peak, so that any growth shows.
pub type Ballast { loads: List<List<u8>> = [] }

pub fn Ballast.new() -> Ballast {
  var ballast = Ballast {}
  ballast.raise_the_peak(peak_memory() + 10 * allowance)
  ballast
}

// Panics if `run` takes more memory than the allowance, even for a moment.
pub fn check_no_growth<E>(edit ballast: Ballast, name: Str, run: fn() fails E) fails E {
  limit = peak_memory() + allowance
  run()
  check_peak(name, limit)

  // That means nothing unless a real rise would still have shown.
  ballast.raise_the_peak(10 * allowance)
}

// Takes on this many more bytes, and panics unless the peak shows it.
fn Ballast.raise_the_peak(edit self, size: Int) {
  before = peak_memory()
  @loads.push(List.filled(size, u8(1)))
  if peak_memory() - before < allowance { panic("the peak isn't measured") }
}

fn peak_memory() -> Int {
  :ok(_, _, peak) = Process.resource_usage() else panic("the system won't say")
  peak
}
