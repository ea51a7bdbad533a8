import artstore { Error, Store }
import ../device { Device, DeviceFailed }
import ./support/interrupting { Cable, at_each_call, device_fails }
import ./support/samples { disk_with, noise, small, small_containers_start }
import ./support/spoiling { Harm }
import ./support/story { story, world_before_step }
import ./support/world { Change, Design, Recovery, Shape, Steps, World, crash_at_each_call, save }

test "the story fills a disk and a journal, and all of it fits on the roomy disk" {
  expect refusals_in_story(:usual).has(:disk_full)
  expect refusals_in_story(:coarse).has(:journal_full)
  expect refusals_in_story(:roomy).is_empty()
}

fn refusals_in_story(shape: Shape) -> List<Error> {
  var refusals = List<Error>()
  for step, change in story() {
    var world = world_before_step(step, shape)
    world.send(change) catch Error(e) { refusals.push(e) }
  }

  refusals
}

test "a crash at any call to the disk loses no chunk and leaks none" {
  set_time_limit(120s)
  shape = each(Shape.all)
  step = each(0..story().size)
  crash_at_each_call(() => world_before_step(step, shape), story()[step], :reopens, (_, _) => {})
}

test "a Store that outlives a failure at any call can be trusted, unless it says that it's stale" {
  set_time_limit(120s)
  shape = each(Shape.all)
  step = each(0..story().size)
  at_each_call(calls => {
    var world = world_before_step(step, shape)
    is_interrupted = world.crash_during(story()[step], calls, :of_program, :carries_on)

    // What the failed change left unsynced may be where this one goes.
    _ = world.crash_during(save(:c, 3, 9), calls % 50, :scrambles(calls), :carries_on)
    world.make(story()[step])
    world.check()
    world.delete_one_by_one()
    is_interrupted
  })
}

// The earlier renames take the journal round, so that some of these are committed by a snapshot.
test "a crash at any call in a rename leaves one of the names, and a bad block doesn't swap it" {
  set_time_limit(120s)
  renames = [Change.rename(:b, :c), :rename(:c, :b)].repeat(4)
  earlier = story()[..2] + renames[..each(0..8)]
  crash_at_each_call(() => World.after(earlier), :rename(:a, :d), :reopens, (edit world, calls) => {
    world.spoil_each_block(Harm.all[calls % 3])
  })
}

test "a crash at any call in a change to files that share sections loses no chunk and leaks none" {
  set_time_limit(120s)
  change = each(save(:c, 9, 3), save(:a, 9, 3), Change.delete([:a]), Change.rename(:a, :c))
  earlier = [save(:a, 9, 1), save(:b, 9, 2)]
  crash_at_each_call(() => World.after(earlier), change, :reopens, (_, _) => {})
}

// Only the program crashes at first, so the opening finds a change that's partly in the cache.
test "a crash at any call while a store is being opened loses no chunk and leaks none" {
  set_time_limit(120s)
  step = each(5, 7)
  at_each_call(calls => {
    var is_interrupted = false
    at_each_call(open_calls => {
      var world = world_before_step(step)
      recovery = Recovery.crashes_in_open(open_calls, :scrambles(calls + open_calls))
      is_interrupted = world.crash_during(story()[step], calls, :of_program, recovery)
      is_open_interrupted = world.crash_in_open(open_calls, :loses_all)
      world.delete_one_by_one()
      is_open_interrupted
    })

    is_interrupted
  })
}

test "the store agrees with the model, however many crashes there are" (
  shape: Shape,
  steps: Steps,
) {
  set_time_limit(120s)
  var world = World(shape)
  for step in steps {
    world.take_step(step)
    world.check()
  }

  world.delete_one_by_one()
}

test "a crash while a store is being made leaves an empty store or none" {
  var unused = disk_with(2)
  if each(false, true) {
    with Device = edit unused {
      Device.write(0, noise(1, Device.size()))
      Device.sync()
    }
  }

  seed = each(0..8)
  at_each_call(calls => {
    var disk = copy unused
    disk.fail_after(calls)
    is_interrupted = with Device = edit disk {
      device_fails(() => { _ = Store.create(small) })
    }

    disk.cut_power(:scrambles(seed))
    with Device = edit disk {
      var store = Store.open() catch Error(e) {
        expect e == :not_a_store and is_interrupted
        Store.create(small)
      }

      store.save("shirt", "art")
      expect Store.open().names() == ["shirt"]
    }

    is_interrupted
  })
}

// Returns how many calls a save makes before it first writes to a container.
fn calls_before_storing(take world: World, contents: Design) -> Size {
  var cable = Cable {}
  with Device = edit world.disk {
    with Device = edit cable { world.store.save("a", contents.bytes()) }
  }

  cable.calls.find_where(call => call is :write(at) and at >= small_containers_start)
    else panic("the design is new")
}

// Returns how many calls a change makes to begin, which are all that a refused one makes.
fn calls_to_begin(take world: World) -> Size {
  var cable = Cable {}
  with Device = edit world.disk {
    with Device = edit cable {
      expect world.store.delete(["missing"]) fails Error.no_such_file(_)
    }
  }

  cable.calls.size
}

// A design of this size fills a container, which is written long before the commit.
test "a save that the device fails before its commit leaves the Store as it was" {
  (earlier, large) = ([save(:a, 0, 0)], Design { artwork: 5, slogan: 0 })
  calls = each(0..=calls_before_storing(World.after(earlier), large))
  var world = World.after(earlier)
  before = world.store.stats()
  world.disk.fail_after(calls)
  expect world.send(:save(:a, large)) fails DeviceFailed {}
  world.disk.restart()
  expect world.store.stats() == before
  world.make(:save(:b, large))
  expect world.store.names() == ["a", "b"]
  world.check()
  world.delete_one_by_one()
}

// A design of this size is only written by the commit.
test "a store whose commit failed at any call refuses every call" {
  tiny = Design { artwork: 0, slogan: 0 }
  expect_stale_after_failures([], :save(:a, tiny), calls_before_storing(World(), tiny))
}

test "a store whose deletion or repacking failed at any later call refuses every call" {
  (step, change) =
    each((6, Change.delete([:a])), (7, Change.delete([:b, :d])), (11, Change.compact))
  expect_stale_after_failures(story()[..step], change, calls_to_begin(world_before_step(step)))
}

// Fails a change at each of its calls but the first few.
fn expect_stale_after_failures(earlier: [Change], change: Change, spared: Size) {
  at_each_call(calls => {
    var world = World.after(earlier)
    world.disk.fail_after(spared + calls)
    is_interrupted = device_fails(() => world.make(change))
    if is_interrupted { world.expect_every_call_refused() }

    // No commit takes fewer than the seven calls that write a record.
    expect is_interrupted or calls >= 7
    is_interrupted
  })
}

fn World.expect_every_call_refused(edit self) {
  @disk.restart()
  with Device = edit @disk {
    expect @store.read("a") fails Error.stale
    expect @store.size_of("a") fails Error.stale
    expect @store.names() fails Error.stale
    expect @store.stats() fails Error.stale
    expect @store.freed_by_deleting([]) fails Error.stale
    expect @store.save("b", "art") fails Error.stale
    expect @store.save_all(Map()) fails Error.stale
    expect @store.save_from("b", () => none) fails Error.stale
    expect @store.delete([]) fails Error.stale
    expect @store.rename("a", "b") fails Error.stale
    expect @store.compact() fails Error.stale
  }
}
