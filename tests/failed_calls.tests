// A program that goes on after a call has failed. Its Store is either as it was, or stale.

import artstore { Error, Store }
import ../device { Device, DeviceFailed }
import ./support/interrupting { Cable, at_each_call, device_fails }
import ./support/samples { disk_with, files_in, noise, small, small_containers_start }
import ./support/saves { save_from_failing_source }
import ./support/spoiling { have_a_change_refused }
import ./support/story { story, world_before_step }
import ./support/world { Change, Design, Shape, World, save }

test "a Store that outlives a failure at any call can be trusted, unless it says that it's stale" {
  set_time_limit(120s)
  shape = each(Shape.all)
  step = each(0..story().size)
  at_each_call(calls => {
    var world = world_before_step(step, shape)
    is_interrupted = world.crash_during(story()[step], calls, :of_program, :carries_on)

    // What the failed change left unsynced may be where this one goes.
    _ = world.crash_during(save(:c, 3, 9), calls % 50, :scrambles(calls), :carries_on)
    world.make(story()[step])
    world.check()
    world.delete_one_by_one()
    is_interrupted
  })
}

// Returns how many calls a save makes before it first writes to a container.
fn calls_before_storing(take world: World, contents: Design) -> Size {
  var cable = Cable {}
  with Device = edit world.disk {
    with Device = edit cable { world.store.save("a", contents.bytes()) }
  }

  cable.calls.find_where(call => call is :write(at) and at >= small_containers_start)
    else panic("the design is new")
}

// Returns how many calls a change makes to begin, which are all that a refused one makes.
fn calls_to_begin(take world: World) -> Size {
  var cable = Cable {}
  with Device = edit world.disk {
    with Device = edit cable {
      expect world.store.delete(["missing"]) fails Error.no_such_file(_)
    }
  }

  cable.calls.size
}

// A design of this size fills a container, which is written long before the commit.
test "a save that the device fails before its commit leaves the Store as it was" {
  (earlier, large) = ([save(:a, 0, 0)], Design { artwork: 5, slogan: 0 })
  calls = each(0..=calls_before_storing(World.after(earlier), large))
  var world = World.after(earlier)
  before = world.store.stats()
  world.disk.fail_after(calls)
  expect world.send(:save(:a, large)) fails DeviceFailed {}
  world.disk.restart()
  expect world.store.stats() == before
  world.make(:save(:b, large))
  expect world.store.names() == ["a", "b"]
  world.check()
  world.delete_one_by_one()
}

// A design of this size is only written by the commit.
test "a store whose commit failed at any call refuses every call" {
  tiny = Design { artwork: 0, slogan: 0 }
  expect_stale_after_failures([], :save(:a, tiny), calls_before_storing(World(), tiny))
}

test "a store whose deletion or repacking failed at any later call refuses every call" {
  (step, change) =
    each((6, Change.delete([:a])), (7, Change.delete([:b, :d])), (11, Change.compact))
  expect_stale_after_failures(story()[..step], change, calls_to_begin(world_before_step(step)))
}

// Fails a change at each of its calls but the first few.
fn expect_stale_after_failures(earlier: [Change], change: Change, spared: Size) {
  at_each_call(calls => {
    var world = World.after(earlier)
    world.disk.fail_after(spared + calls)
    is_interrupted = device_fails(() => world.make(change))
    if is_interrupted { world.expect_every_call_refused() }

    // No commit takes fewer than the seven calls that write a record.
    expect is_interrupted or calls >= 7
    is_interrupted
  })
}

fn World.expect_every_call_refused(edit self) {
  @disk.restart()
  with Device = edit @disk {
    expect @store.read("a") fails Error.stale
    expect @store.size_of("a") fails Error.stale
    expect @store.names() fails Error.stale
    expect @store.stats() fails Error.stale
    expect @store.freed_by_deleting([]) fails Error.stale
    expect @store.save("b", "art") fails Error.stale
    expect @store.save_all(Map()) fails Error.stale
    expect @store.save_from("b", () => none) fails Error.stale
    expect @store.delete([]) fails Error.stale
    expect @store.rename("a", "b") fails Error.stale
    expect @store.compact() fails Error.stale
  }
}

type Failure =
  | disk_full
  | disk_full_together
  | journal_full
  | source_fails
  | disturbed
  | no_such_file

type Calls = Int where 0 <= it < 40
type Failures = List<(Failure, Calls?)> where it.size <= 4

fn attempt(edit store: Store, failure: Failure) {
  var count = 0
  match failure {
    :disk_full => store.save("new", noise(1, 10_000))
    :disk_full_together => store.save_all(Map.of([1, 2], n => ("{n}", noise(n, 5000))))
    :journal_full => store.save("x".repeat(7000), noise(1, 5000))
    :source_fails => save_from_failing_source(edit store, "new", [noise(1, 7000)])
    :disturbed => store.save_from("new", () => {
      count += 1
      if count == 1 { return noise(1, 7000) }
      have_a_change_refused()
      none
    })
    :no_such_file => store.rename("missing", "new")
  }
}

// A disk has to keep track of every write until the next sync, and a SimulatedDisk does so in
// memory. One try can fill two containers, and it and the Store that disturbs it each count an
// attempt.
test "however changes fail, and however often, only one try's writes are left unsynced" (
  failures: Failures,
) {
  with Device = disk_with(3) {
    var store = Store.create(small), cable = Cable {}
    store.save("kept", "art")
    for (failure, calls) in failures.repeat(20) {
      cable.calls_left = calls
      with Device = edit cable {
        attempt(edit store, failure) catch _ {}
      }

      expect cable.unsynced <= 2 * 4096 + 2 * 512
    }

    expect files_in(store) == Map.of_pairs([("kept", "art".bytes)])
  }
}
