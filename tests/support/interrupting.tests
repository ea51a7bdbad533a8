// Makes a disk fail in the middle of some work.

import ../../device { Device, DeviceFailed }
import ../../simulated_disk { PowerCut }

// Gives `trial` the number of calls to the disk that it should let through: 0, then 1, and so on.
// It returns whether its work was interrupted, and the last trial is the one whose work wasn't.
pub fn at_each_call<E>(trial: fn(Size) -> Bool fails E) fails E {
  var calls = 0
  while trial(calls) { calls += 1 }
}

pub fn device_fails<E>(work: fn() fails DeviceFailed | E) -> Bool fails E {
  work() catch DeviceFailed(_) { return true }
  false
}

// Seed 0 loses all that wasn't synced. Any other scrambles it, differently at each call.
pub fn power_cut(seed: Int, calls: Size) -> PowerCut {
  if seed == 0 { :loses_all } else { :scrambles(100 * seed + calls) }
}

pub type Call = read | write(Size) | sync

// Passes calls on to the disk around it, and keeps a record of them. It may fail all but the first
// few, and as on a SimulatedDisk, a write that fails has still reached the disk.
pub data Cable {
  calls_left: Size? = none,
  calls: List<Call> = [],

  // The bytes that were written since the last sync.
  unsynced: Int = 0,
}

pub Cable is Device {
  fn size(self) -> Size { Device.size() }

  fn read(edit self, at: Size, edit into: [u8]) {
    @count(:read)
    Device.read(at, edit into)
  }

  fn write(edit self, at: Size, bytes: [u8]) {
    Device.write(at, bytes)
    @unsynced += bytes.size
    @count(:write(at))
  }

  fn sync(edit self) {
    @count(:sync)
    Device.sync()
    @unsynced = 0
  }
}

fn Cable.count(edit self, call: Call) {
  @calls.push(call)
  left = @calls_left else return
  if left == 0 { fail DeviceFailed {} }
  @calls_left = left - 1
}
