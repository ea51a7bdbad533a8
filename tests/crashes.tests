import artstore { Error, Options, Store }
import ../device { Device, DeviceFailed }
import ../simulated_disk { SimulatedDisk }
import ./support/interrupting { Cable, at_each_call, device_fails }
import ./support/model { Model, mosaic }
import ./support/old_store { OldStore, version_on_disk }
import ./support/samples {
  design, disk_with, drawing, files_in, noise, overhead, small, small_containers_start,
}
import ./support/saves { save_in_pieces }
import ./support/spoiling {
  Harm, ScratchCopy, each_spoiled_copy, expect_create_to_refuse, expect_files_or_damage,
  has_files_or_damage, have_a_change_refused, spoil,
}

// Each of these disks is small enough to fill.
table Shape | average_chunk_size: Size | container_size: Size | journal_size: Size
    | containers: Size {
  usual    | 256 | 4096   | 16_384 | 5
  smallest | 256 | 4096   | 8192   | 2
  uneven   | 301 | 5632   | 11_111 | 4
  coarse   | 700 | 11_264 | 8192   | 3
  roomy    | 256 | 4096   | 50_000 | 12
}

// With so few of each, files often share chunks and replace each other. A long name makes a batch
// of several sectors, and the two of them can fill a journal.
table Name | spelling: Str | repeats: Size {
  a        | "a"           | 1
  b        | "b"           | 1
  c        | "c"           | 1
  d        | "d"           | 1
  e        | "e"           | 1
  empty    | ""            | 1
  long     | "a"           | 700
  longer   | "é/../"       | 250
}

fn Name.spelled(self) -> Text { @spelling.repeat(@repeats) }

// The last four are a solid color, whose chunks repeat, an empty file, a drawing, and a mosaic,
// whose recipe has sections.
type Artwork = Int where 0 <= it < 10
data Design { artwork: Artwork, slogan: u8 }
type Designs = List<(Name, Design)> where it.size <= 3
type PieceSize = Int where 1 <= it <= 3000

type Change =
  | save(Name, Design)
  | save_from(Name, Design, PieceSize)
  | save_all(Designs)
  | delete(List<Name>)
  | rename(Name, Name)
  | compact

type Crash = of_program | loses_all | scrambles(Int)
type Calls = Int where 0 <= it < 100

// What the program does once a change has been cut short.
type Recovery =
  | reopens
  // Its first try at opening the store ends in another crash.
  | crashes_in_open(Calls, Crash)
  // It keeps its Store, unless that says to open it again.
  | carries_on

fn Design.bytes(self) -> List<u8> {
  match @artwork {
    6 => concat([List.filled(6000, u8(255)), "NO. {@slogan}"])
    7 => []
    8 => concat([drawing(60), "NO. {@slogan}", drawing(60, first: 60)])
    9 => mosaic("NO. {@slogan}")
    else => design(@artwork, "NO. {@slogan}", 700 + 1100 * @artwork)
  }
}

fn files_of(designs: Designs) -> Map<Text, List<u8>> {
  Map.of(designs, ((name, contents)) => (name.spelled(), contents.bytes()))
}

// A store on a disk, beside the model of what it should hold.
type World {
  shape: Shape,
  disk: SimulatedDisk,
  store: Store,
  model: Model,
  was_version_2: Bool = false,

  // The files from before a change that was interrupted and yet happened, until the next change.
  before_interruption: Map<Text, List<u8>>? = none,
}

fn Shape.options(self) -> Options {
  Options {
    average_chunk_size: @average_chunk_size,
    container_size: @container_size,
    journal_size: @journal_size,
  }
}

fn Shape.blank_disk(self) -> SimulatedDisk {
  SimulatedDisk(overhead + @journal_size + @containers * @container_size)
}

fn World.new(shape: Shape = :usual) -> World {
  var disk = shape.blank_disk()
  store = with Device = edit disk { Store.create(shape.options()) }
  World { shape, disk, store, model: Model { options: shape.options() } }
}

fn World.after(changes: [Change], shape: Shape = :usual) -> World {
  var world = World(shape)
  for change in changes { world.make(change) }
  world
}

// Starts from a store of version 2, which has as many of these designs as fit.
fn World.of_version_2(shape: Shape, designs: Designs) -> World {
  var disk = shape.blank_disk()
  var model = with Device = edit disk {
    var old = OldStore.create(shape.options())
    for name, contents in files_of(designs) { old.save(name, contents) }
    copy old.model
  } catch Error(_) {
    return World.of_version_2(shape, designs[..designs.size - 1])
  }

  model.old_chunks = model.chunks(model.files.keys())
  store = with Device = edit disk { Store.open() }
  World { shape, disk, store, model, was_version_2: true }
}

// One container is kept empty, one is being filled, and the rest are at least half alive.
fn World.is_disk_nearly_full(self, more: Model) -> Bool {
  size = @store.stats().stored_bytes + more.files.values().sum(contents => contents.size)
  2 * size > (@shape.containers - 2) * @shape.container_size
}

// Half of the journal has to hold the list, and four sectors of headers.
fn Shape.list_room(self) -> Int { (@journal_size / 1024 - 4) * 512 }

fn World.is_journal_nearly_full(self, more: Model) -> Bool {
  @model.largest_list_size() + more.largest_list_size() > @shape.list_room()
}

fn Model.saved_among(self, names: [Name]) -> List<Text> {
  names.map(name => name.spelled()).filter(name => @files.has(name))
}

fn Model.after(self, change: Change) -> Model {
  var files = copy @files
  match change {
    :save(name, contents) | :save_from(name, contents, _) =>
      files[name.spelled()] = contents.bytes()
    :save_all(designs) => for name, contents in files_of(designs) { files[name] = contents }
    :delete(names) => for name in names { files.swap_remove(name.spelled()) }
    :rename(from, to) => if not files.has(to.spelled()) {
      if files.swap_remove(from.spelled()) is some(contents) { files[to.spelled()] = contents }
    }
    :compact => {}
  }

  var model = Model { ..self, files }
  if not @old_chunks.is_empty() {
    model.old_chunks = @old_chunks.intersection(model.chunks(model.files.keys()))
  }

  model
}

// Returns why a change has to be refused, however much room there is.
fn Model.refusal_of(self, change: Change) -> Error? {
  :rename(from, to) = change else return none
  if not @files.has(from.spelled()) { return :no_such_file(from.spelled()) }
  if to != from and @files.has(to.spelled()) { return :name_taken(to.spelled()) }
  none
}

fn World.expect_lack_of_room(self, change: Change, refusal: Error) {
  if change is :rename(from, to) {
    growth = to.spelled().size - from.spelled().size
    expect refusal == :journal_full and growth > 0
    expect @model.largest_list_size() + growth > @shape.list_room()
    return
  }

  more = Model { options: @model.options }.after(change)
  expect not more.files.is_empty()
  expect (refusal == :disk_full and @is_disk_nearly_full(more))
    or (refusal == :journal_full and @is_journal_nearly_full(more))
}

// Makes a change in the store, and in the model if the store accepts it.
fn World.make(edit self, change: Change) {
  refusal = @model.refusal_of(change)
  @send(change) catch Error(e) {
    if refusal is none { @expect_lack_of_room(change, e) } else { expect refusal == e }
    @before_interruption = none
    return
  }

  expect refusal is none
  @before_interruption = none
  @model = @model.after(change)
  @model.expect_packed(@store)
  if change is :compact and not @is_journal_nearly_full(Model {}) { @model.old_chunks = Set() }
}

fn World.send(edit self, change: Change) {
  with Device = edit @disk {
    match change {
      :save(name, contents) => @store.save(name.spelled(), contents.bytes())
      :save_from(name, contents, piece_size) =>
        save_in_pieces(edit @store, name.spelled(), contents.bytes(), piece_size)
      :save_all(designs) => @store.save_all(files_of(designs))
      :delete(names) => {
        selection = @model.saved_among(names)
        (before, saving) = (@store.stats().stored_bytes, @store.freed_by_deleting(selection))
        @model.expect_saving(selection, saving)
        freed = @store.delete(selection)
        expect freed == saving and @store.stats().stored_bytes == before - saving
      }
      :rename(from, to) => {
        before = @store.stats()
        @store.rename(from.spelled(), to.spelled())
        expect @store.stats() == before
      }
      :compact => {
        @model.is_partly_converted = true
        @store.compact()
      }
    }
  }
}

// Crashes at one of a change's calls to the disk, or after it if it makes fewer, and then recovers.
// Returns whether the change was interrupted.
fn World.crash_during(
  edit self,
  change: Change,
  calls: Size,
  crash: Crash,
  recovery: Recovery = :reopens,
) -> Bool {
  @disk.fail_after(calls)
  is_interrupted = device_fails(() => @make(change))
  @restart(crash)
  if recovery is :crashes_in_open(open_calls, second_crash) {
    _ = @crash_in_open(open_calls, second_crash)
  }

  if recovery is not :carries_on or is_stale(@store) {
    with Device = edit @disk {
      @store = Store.open()
      if is_interrupted and files_in(@store) != @model.files {
        @before_interruption = @model.files
        @model = @model.after(change)
      }
    }
  }

  @check()
  is_interrupted
}

// Crashes at each of a change's calls to the disk, in four ways, and each time in a new world. Then
// it passes that world to `check`, with the number of calls that succeeded, and empties it.
fn crash_at_each_call<E>(
  new_world: fn() -> World fails E,
  change: Change,
  recovery: Recovery,
  check: fn(edit World, Size) fails E,
) {
  for way in 0..4 {
    at_each_call(calls => {
      crashes = [Crash.of_program, :loses_all, :scrambles(calls), :scrambles(-1 - calls)]
      var world = new_world()
      is_interrupted = world.crash_during(change, calls, crashes[way], recovery)
      check(edit world, calls)
      world.delete_one_by_one()
      is_interrupted
    })
  }
}

// Returns whether the opening was interrupted.
fn World.crash_in_open(edit self, calls: Size, crash: Crash) -> Bool {
  @disk.fail_after(calls)
  is_interrupted = with Device = edit @disk {
    device_fails(() => { _ = Store.open() })
  }

  @restart(crash)
  is_interrupted
}

fn World.restart(edit self, crash: Crash) {
  match crash {
    :of_program => @disk.restart()
    :loses_all => @disk.cut_power(:loses_all)
    :scrambles(seed) => @disk.cut_power(:scrambles(seed))
  }
}

fn is_stale(store: Store) -> Bool {
  _ = store.names() catch e {
    expect e == :stale
    return true
  }

  false
}

// The Store agrees with the model, and so would one that was opened after a power cut. That's tried
// on a copy of the disk, since opening a store syncs what this one may have left unsynced.
fn World.check(edit self) {
  with Device = edit @disk { @model.expect_matches(@store) }
  var after_cut = copy @disk
  after_cut.cut_power(:loses_all)
  with Device = edit after_cut { @model.expect_matches(Store.open()) }
}

// A count that's too high leaks a chunk at this point, and one that's too low frees it too soon.
fn World.delete_one_by_one(edit self) {
  for name in Name.all {
    @make(:delete([name]))
    @check()
  }

  expect @store.stats().containers == 0
}

fn save(name: Name, artwork: Artwork, slogan: u8) -> Change {
  :save(name, Design { artwork, slogan })
}

// This shares, replaces, overfills the disk, repacks, and goes through both halves of the journal.
fn story() -> List<Change> {
  [
    save(:a, 2, 1),
    save(:b, 2, 2),
    save(:c, 1, 1),
    save(:d, 4, 1),
    save(:e, 5, 1),
    save(:b, 0, 1),
    :delete([:a]),
    :delete([:b, :d]),
    save(:a, 3, 1),
    save(:e, 1, 2),
    :delete([:c]),
    :compact,
    :save_all([(:a, Design { artwork: 1, slogan: 2 }), (:e, Design { artwork: 3, slogan: 2 })]),
    :delete([:a]),
    :save_from(:e, Design { artwork: 4, slogan: 2 }, 700),
    :save_all([
      (:long, Design { artwork: 7, slogan: 0 }),
      (:empty, Design { artwork: 6, slogan: 0 }),
    ]),
    save(:longer, 0, 2),
    :delete([:long, :e]),
    :rename(:empty, :long),
    :rename(:longer, :a),
  ]
}

fn World.before_step(step: Size, shape: Shape = :usual) -> World {
  World.after(story()[..step], shape)
}

test "the story fills a disk and a journal, and all of it fits on the roomy disk" {
  expect refusals_in_story(:usual).has(:disk_full)
  expect refusals_in_story(:coarse).has(:journal_full)
  expect refusals_in_story(:roomy).is_empty()
}

fn refusals_in_story(shape: Shape) -> List<Error> {
  var refusals = List<Error>()
  for step, change in story() {
    var world = World.before_step(step, shape)
    world.send(change) catch Error(e) { refusals.push(e) }
  }

  refusals
}

test "a crash at any call to the disk loses no chunk and leaks none" {
  set_time_limit(120s)
  shape = each(Shape.all)
  step = each(0..story().size)
  crash_at_each_call(() => World.before_step(step, shape), story()[step], :reopens, (_, _) => {})
}

test "a Store that outlives a failure at any call can be trusted, unless it says that it's stale" {
  set_time_limit(120s)
  shape = each(Shape.all)
  step = each(0..story().size)
  at_each_call(calls => {
    var world = World.before_step(step, shape)
    is_interrupted = world.crash_during(story()[step], calls, :of_program, :carries_on)

    // What the failed change left unsynced may be where this one goes.
    _ = world.crash_during(save(:c, 3, 9), calls % 50, :scrambles(calls), :carries_on)
    world.make(story()[step])
    world.check()
    world.delete_one_by_one()
    is_interrupted
  })
}

// The earlier renames take the journal round, so that some of these are committed by a snapshot.
test "a crash at any call in a rename leaves one of the names, and a bad block doesn't swap it" {
  set_time_limit(120s)
  renames = [Change.rename(:b, :c), :rename(:c, :b)].repeat(4)
  earlier = story()[..2] + renames[..each(0..8)]
  crash_at_each_call(() => World.after(earlier), :rename(:a, :d), :reopens, (edit world, calls) => {
    world.spoil_each_block(Harm.all[calls % 3])
  })
}

test "a crash at any call in a change to files that share sections loses no chunk and leaks none" {
  set_time_limit(120s)
  change = each(save(:c, 9, 3), save(:a, 9, 3), Change.delete([:a]), Change.rename(:a, :c))
  earlier = [save(:a, 9, 1), save(:b, 9, 2)]
  crash_at_each_call(() => World.after(earlier), change, :reopens, (_, _) => {})
}

// Only the program crashes at first, so the opening finds a change that's partly in the cache.
test "a crash at any call while a store is being opened loses no chunk and leaks none" {
  set_time_limit(120s)
  step = each(5, 7)
  at_each_call(calls => {
    var is_interrupted = false
    at_each_call(open_calls => {
      var world = World.before_step(step)
      recovery = Recovery.crashes_in_open(open_calls, :scrambles(calls + open_calls))
      is_interrupted = world.crash_during(story()[step], calls, :of_program, recovery)
      is_open_interrupted = world.crash_in_open(open_calls, :loses_all)
      world.delete_one_by_one()
      is_open_interrupted
    })

    is_interrupted
  })
}

type Step = make(Change) | crash_during(Change, Calls, Crash, Recovery)
type Steps = List<Step> where it.size <= 30

fn World.take_step(edit self, step: Step) {
  match step {
    :make(change) => @make(change)
    :crash_during(change, calls, crash, recovery) => {
      _ = @crash_during(change, calls, crash, recovery)
    }
  }
}

test "the store agrees with the model, however many crashes there are" (
  shape: Shape,
  steps: Steps,
) {
  set_time_limit(120s)
  var world = World(shape)
  for step in steps {
    world.take_step(step)
    world.check()
  }

  world.delete_one_by_one()
}

test "after any history, one bad block is harmless or reported, and leaves a store" (
  shape: Shape,
  steps: Steps,
  harm: Harm,
) {
  set_time_limit(120s)
  var world = World(shape)
  for step in steps {
    world.take_step(step)
    world.spoil_each_block(harm)
  }
}

// Whichever block is bad, version 2's package only takes the store if it has nothing new.
fn World.spoil_each_block(edit self, harm: Harm) {
  is_all_old = @model.old_chunks == @model.chunks(@model.files.keys())
    and @store.stats().stored_bytes == @store.stats().chunk_bytes
  with Device = edit @disk {
    each_spoiled_copy(harm, spoiled => {
      with Device = take spoiled {
        expect version_on_disk() == '4'
          or (@was_version_2 and (is_all_old or version_on_disk() == '3'))
        expect_create_to_refuse(@model.options)
        expect has_files_or_damage(@model.files)
          or (@before_interruption is some(files) and has_files_or_damage(files))
      }
    })

    if @before_interruption is none { return }
    with Device = ScratchCopy {} {
      have_a_change_refused()
      each_spoiled_copy(harm, spoiled => {
        with Device = take spoiled { expect_files_or_damage(@model.files) }
      })
    }
  }
}

test "an old store agrees with the model and outlasts a bad block, after any history" (
  shape: Shape,
  designs: Designs,
  steps: Steps,
  harm: Harm,
) {
  set_time_limit(120s)
  var world = World.of_version_2(shape, designs)
  for step in steps {
    world.take_step(step)
    world.check()
  }

  world.spoil_each_block(harm)
  world.make(:compact)
  world.delete_one_by_one()
}

// These take all the containers that they can, and some of their chunks don't compress.
fn full_old_world() -> World {
  world = World.of_version_2(:usual, [
    (:a, Design { artwork: 8, slogan: 1 }),
    (:b, Design { artwork: 5, slogan: 1 }),
    (:c, Design { artwork: 6, slogan: 1 }),
  ])

  expect world.store.stats().files == 3 and world.store.stats().containers == 4
  world
}

test "a crash at any call while an old store is converted loses no chunk and leaks none" {
  set_time_limit(120s)
  change = each(Change.compact, save(:d, 8, 2), save(:d, 0, 1))
  recovery = each(Recovery.reopens, Recovery.carries_on)
  crash_at_each_call(full_old_world, change, recovery, (edit world, calls) => {
    world.spoil_each_block(Harm.all[calls % 3])
    world.make(:compact)
    expect world.model.old_chunks.is_empty()
  })
}

// The upgrade is in the first hundred calls, and nothing has mended what its crash tore.
test "a block that goes bad between a crash in a conversion and the next opening leaves a store" {
  set_time_limit(120s)
  calls = each(0..100)
  var world = full_old_world()
  world.disk.fail_after(calls)
  expect world.send(:compact) fails DeviceFailed {}
  for seed in 0..20 {
    var disk = copy world.disk
    disk.cut_power(:scrambles(seed))
    with Device = edit disk {
      expect calls < 99 or version_on_disk() == '3'
      for block in 0..2 {
        with Device = ScratchCopy {} {
          spoil(block, Harm.all[seed % 3])
          expect_create_to_refuse()
          expect files_in(Store.open()) == world.model.files
        }
      }
    }
  }
}

test "a crash while a store is being made leaves an empty store or none" {
  var unused = disk_with(2)
  if each(false, true) {
    with Device = edit unused {
      Device.write(0, noise(1, Device.size()))
      Device.sync()
    }
  }

  seed = each(0..8)
  at_each_call(calls => {
    var disk = copy unused
    disk.fail_after(calls)
    is_interrupted = with Device = edit disk {
      device_fails(() => { _ = Store.create(small) })
    }

    disk.cut_power(:scrambles(seed))
    with Device = edit disk {
      var store = Store.open() catch Error(e) {
        expect e == :not_a_store and is_interrupted
        Store.create(small)
      }

      store.save("shirt", "art")
      expect Store.open().names() == ["shirt"]
    }

    is_interrupted
  })
}

// Returns how many calls a save makes before it first writes to a container.
fn calls_before_storing(take world: World, contents: Design) -> Size {
  var cable = Cable {}
  with Device = edit world.disk {
    with Device = edit cable { world.store.save("a", contents.bytes()) }
  }

  cable.calls.find_where(call => call is :write(at) and at >= small_containers_start)
    else panic("the design is new")
}

// Returns how many calls a change makes to begin, which are all that a refused one makes.
fn calls_to_begin(take world: World) -> Size {
  var cable = Cable {}
  with Device = edit world.disk {
    with Device = edit cable {
      expect world.store.delete(["missing"]) fails Error.no_such_file(_)
    }
  }

  cable.calls.size
}

// A design of this size fills a container, which is written long before the commit.
test "a save that the device fails before its commit leaves the Store as it was" {
  (earlier, large) = ([save(:a, 0, 0)], Design { artwork: 5, slogan: 0 })
  calls = each(0..=calls_before_storing(World.after(earlier), large))
  var world = World.after(earlier)
  before = world.store.stats()
  world.disk.fail_after(calls)
  expect world.send(:save(:a, large)) fails DeviceFailed {}
  world.disk.restart()
  expect world.store.stats() == before
  world.send(:save(:b, large))
  world.model = world.model.after(:save(:b, large))
  world.check()
  world.delete_one_by_one()
}

// A design of this size is only written by the commit.
test "a store whose commit failed at any call refuses every call" {
  tiny = Design { artwork: 0, slogan: 0 }
  expect_stale_after_failures([], :save(:a, tiny), calls_before_storing(World(), tiny))
}

test "a store whose deletion or repacking failed at any later call refuses every call" {
  (step, change) =
    each((6, Change.delete([:a])), (7, Change.delete([:b, :d])), (11, Change.compact))
  expect_stale_after_failures(story()[..step], change, calls_to_begin(World.before_step(step)))
}

// Fails a change at each of its calls but the first few.
fn expect_stale_after_failures(earlier: [Change], change: Change, spared: Size) {
  at_each_call(calls => {
    var world = World.after(earlier)
    world.disk.fail_after(spared + calls)
    is_interrupted = device_fails(() => world.make(change))
    if is_interrupted { world.expect_every_call_refused() }

    // No commit takes fewer than the seven calls that write a record.
    expect is_interrupted or calls >= 7
    is_interrupted
  })
}

fn World.expect_every_call_refused(edit self) {
  @disk.restart()
  with Device = edit @disk {
    expect @store.read("a") fails Error.stale
    expect @store.size_of("a") fails Error.stale
    expect @store.names() fails Error.stale
    expect @store.stats() fails Error.stale
    expect @store.freed_by_deleting([]) fails Error.stale
    expect @store.save("b", "art") fails Error.stale
    expect @store.save_all(Map()) fails Error.stale
    expect @store.save_from("b", () => none) fails Error.stale
    expect @store.delete([]) fails Error.stale
    expect @store.rename("a", "b") fails Error.stale
    expect @store.compact() fails Error.stale
  }
}
