// Makes a disk fail in the middle of some work.

import ../../device { DeviceFailed }
import ../../simulated_disk { PowerCut }

// Gives `trial` the number of calls to the disk that it should let through: 0, then 1, and so on.
// It returns whether its work was interrupted, and the last trial is the one whose work wasn't.
pub fn at_each_call<E>(trial: fn(Size) -> Bool fails E) fails E {
  var calls = 0
  while trial(calls) { calls += 1 }
}

pub fn device_fails<E>(work: fn() fails DeviceFailed | E) -> Bool fails E {
  work() catch DeviceFailed(_) { return true }
  false
}

// Seed 0 loses all that wasn't synced. Any other scrambles it, differently at each call.
pub fn power_cut(seed: Int, calls: Size) -> PowerCut {
  if seed == 0 { :loses_all } else { :scrambles(100 * seed + calls) }
}
