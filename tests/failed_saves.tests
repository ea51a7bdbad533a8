// A disk has to keep track of every write until the next sync, and a SimulatedDisk does so in
// memory.

import artstore { Store }
import ../device { Device }
import ./support/interrupting { Cable }
import ./support/samples { disk_with, files_in, noise, small }
import ./support/saves { save_from_failing_source }
import ./support/spoiling { have_a_change_refused }

type Failure =
  | disk_full
  | disk_full_together
  | journal_full
  | source_fails
  | disturbed
  | no_such_file

type Calls = Int where 0 <= it < 40
type Failures = List<(Failure, Calls?)> where it.size <= 4

fn attempt(edit store: Store, failure: Failure) {
  var count = 0
  match failure {
    :disk_full => store.save("new", noise(1, 10_000))
    :disk_full_together => store.save_all(Map.of([1, 2], n => ("{n}", noise(n, 5000))))
    :journal_full => store.save("x".repeat(7000), noise(1, 5000))
    :source_fails => save_from_failing_source(edit store, "new", [noise(1, 7000)])
    :disturbed => store.save_from("new", () => {
      count += 1
      if count == 1 { return noise(1, 7000) }
      have_a_change_refused()
      none
    })
    :no_such_file => store.rename("missing", "new")
  }
}

// One try can fill two containers, and it and the Store that disturbs it each count an attempt.
test "however changes fail, and however often, only one try's writes are left unsynced" (
  failures: Failures,
) {
  with Device = disk_with(3) {
    var store = Store.create(small), cable = Cable {}
    store.save("kept", "art")
    for (failure, calls) in failures.repeat(20) {
      cable.calls_left = calls
      with Device = edit cable {
        attempt(edit store, failure) catch _ {}
      }

      expect cable.unsynced <= 2 * 4096 + 2 * 512
    }

    expect files_in(store) == Map.of_pairs([("kept", "art".bytes)])
  }
}
