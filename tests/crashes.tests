// A crash at any call to the disk loses no chunk and leaks none. Crashes in a rename, an upgrade or
// the mending of a header are tested with those subjects.

import artstore { Error, Store }
import ../device { Device }
import ./support/interrupting { at_each_call, device_fails }
import ./support/samples { disk_with, noise, small }
import ./support/story { story, world_before_step }
import ./support/world { Recovery, Shape, Steps, World, crash_at_each_call }

test "the story fills a disk and a journal, and all of it fits on the roomy disk" {
  expect refusals_in_story(:usual).has(:disk_full)
  expect refusals_in_story(:coarse).has(:journal_full)
  expect refusals_in_story(:roomy).is_empty()
}

fn refusals_in_story(shape: Shape) -> List<Error> {
  var refusals = List<Error>()
  for step, change in story() {
    var world = world_before_step(step, shape)
    world.send(change) catch Error(e) { refusals.push(e) }
  }

  refusals
}

test "a crash at any call to the disk loses no chunk and leaks none" {
  set_time_limit(120s)
  shape = each(Shape.all)
  step = each(0..story().size)
  crash_at_each_call(() => world_before_step(step, shape), story()[step], :reopens, (_, _) => {})
}

// Only the program crashes at first, so the opening finds a change that's partly in the cache.
test "a crash at any call while a store is being opened loses no chunk and leaks none" {
  set_time_limit(120s)
  step = each(5, 7)
  at_each_call(calls => {
    var is_interrupted = false
    at_each_call(open_calls => {
      var world = world_before_step(step)
      recovery = Recovery.crashes_in_open(open_calls, :scrambles(calls + open_calls))
      is_interrupted = world.crash_during(story()[step], calls, :of_program, recovery)
      is_open_interrupted = world.crash_in_open(open_calls, :loses_all)
      world.delete_one_by_one()
      is_open_interrupted
    })

    is_interrupted
  })
}

test "the store agrees with the model, however many crashes there are" (
  shape: Shape,
  steps: Steps,
) {
  set_time_limit(120s)
  var world = World(shape)
  for step in steps {
    world.take_step(step)
    world.check()
  }

  world.delete_one_by_one()
}

test "a crash while a store is being made leaves an empty store or none" {
  var unused = disk_with(2)
  if each(false, true) {
    with Device = edit unused {
      Device.write(0, noise(1, Device.size()))
      Device.sync()
    }
  }

  seed = each(0..8)
  at_each_call(calls => {
    var disk = copy unused
    disk.fail_after(calls)
    is_interrupted = with Device = edit disk {
      device_fails(() => { _ = Store.create(small) })
    }

    disk.cut_power(:scrambles(seed))
    with Device = edit disk {
      var store = Store.open() catch Error(e) {
        expect e == :not_a_store and is_interrupted
        Store.create(small)
      }

      store.save("shirt", "art")
      expect Store.open().names() == ["shirt"]
    }

    is_interrupted
  })
}
