// A disk has to keep track of every write until the next sync, and a SimulatedDisk does so in
// memory.

import artstore { Store }
import ../device { Device, DeviceFailed }
import ./support/samples { disk_with, files_in, noise, small }
import ./support/saves { save_from_failing_source }
import ./support/spoiling { have_a_change_refused }

// Counts the bytes that were written since the last sync, and fails every call after the first few.
// A write that fails has still reached the disk.
data Meter { unsynced: Int = 0, calls_left: Int = 0 }

Meter is Device {
  fn size(self) -> Size { Device.size() }

  fn read(edit self, at: Size, edit into: [u8]) {
    @count_call()
    Device.read(at, edit into)
  }

  fn write(edit self, at: Size, bytes: [u8]) {
    Device.write(at, bytes)
    @unsynced += bytes.size
    @count_call()
  }

  fn sync(edit self) {
    @count_call()
    Device.sync()
    @unsynced = 0
  }
}

fn Meter.count_call(edit self) {
  if @calls_left == 0 { fail DeviceFailed {} }
  @calls_left -= 1
}

type Failure =
  | disk_full
  | disk_full_together
  | journal_full
  | source_fails
  | disturbed
  | no_such_file

type Calls = Int where 0 <= it < 40
type Failures = List<(Failure, Calls?)> where it.size <= 4

fn attempt(edit store: Store, failure: Failure) {
  var count = 0
  match failure {
    :disk_full => store.save("new", noise(1, 10_000))
    :disk_full_together => store.save_all(Map.of([1, 2], n => ("{n}", noise(n, 5000))))
    :journal_full => store.save("x".repeat(7000), noise(1, 5000))
    :source_fails => save_from_failing_source(edit store, "new", [noise(1, 7000)])
    :disturbed => store.save_from("new", () => {
      count += 1
      if count == 1 { return noise(1, 7000) }
      have_a_change_refused()
      none
    })
    :no_such_file => store.rename("missing", "new")
  }
}

// One try can fill two containers, and it and the Store that disturbs it each count an attempt.
test "however changes fail, and however often, only one try's writes are left unsynced" (
  failures: Failures,
) {
  with Device = disk_with(3) {
    var store = Store.create(small), meter = Meter {}
    store.save("kept", "art")
    for (failure, calls) in failures.repeat(20) {
      meter.calls_left = calls else 1000
      with Device = edit meter {
        attempt(edit store, failure) catch _ {}
      }

      expect meter.unsynced <= 2 * 4096 + 2 * 512
    }

    expect files_in(store) == Map.of_pairs([("kept", "art".bytes)])
  }
}
