// What the scripts that measure memory share.

import unix { Process }

// The most bytes that this process has had in memory at once.
pub fn peak_memory() -> Int {
  :ok(_, _, peak) = Process.resource_usage() else panic("the system won't say")
  peak
}
