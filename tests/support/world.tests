// A store on a small disk, beside a model of it. It takes changes, crashes and bad blocks, and
// checks that the two still agree.

import artstore { Error, Options, Store }
import ../../device { Device }
import ../../simulated_disk { SimulatedDisk }
import ./interrupting { at_each_call, device_fails }
import ./model { Model, mosaic }
import ./old_store { OldStore, version_on_disk }
import ./samples { design, drawing, files_in, overhead }
import ./saves { save_in_pieces }
import ./spoiling {
  Harm, ScratchCopy, each_spoiled_copy, expect_create_to_refuse, expect_files_or_damage,
  has_files_or_damage, have_a_change_refused,
}

// Each of these disks is small enough to fill.
pub table Shape | average_chunk_size: Size | container_size: Size | journal_size: Size
    | containers: Size {
  usual    | 256 | 4096   | 16_384 | 5
  smallest | 256 | 4096   | 8192   | 2
  uneven   | 301 | 5632   | 11_111 | 4
  coarse   | 700 | 11_264 | 8192   | 3
  roomy    | 256 | 4096   | 50_000 | 12
}

// With so few of each, files often share chunks and replace each other. A long name makes a batch
// of several sectors, and the two of them can fill a journal.
pub table Name | spelling: Str | repeats: Size {
  a            | "a"           | 1
  b            | "b"           | 1
  c            | "c"           | 1
  d            | "d"           | 1
  e            | "e"           | 1
  empty        | ""            | 1
  long         | "a"           | 700
  longer       | "é/../"       | 250
}

fn Name.spelled(self) -> Text { @spelling.repeat(@repeats) }

// The last four are a solid color, whose chunks repeat, an empty file, a drawing, and a mosaic,
// whose recipe has sections.
pub type Artwork = Int where 0 <= it < 10
pub data Design { artwork: Artwork, slogan: u8 }
pub type Designs = List<(Name, Design)> where it.size <= 3
pub type PieceSize = Int where 1 <= it <= 3000

pub type Change =
  | save(Name, Design)
  | save_from(Name, Design, PieceSize)
  | save_all(Designs)
  | delete(List<Name>)
  | rename(Name, Name)
  | compact

pub type Crash = of_program | loses_all | scrambles(Int)
pub type Calls = Int where 0 <= it < 100

// What the program does once a change has been cut short.
pub type Recovery =
  | reopens
  // Its first try at opening the store ends in another crash.
  | crashes_in_open(Calls, Crash)
  // It keeps its Store, unless that says to open it again.
  | carries_on

pub fn Design.bytes(self) -> List<u8> {
  match @artwork {
    6 => concat([List.filled(6000, u8(255)), "NO. {@slogan}"])
    7 => []
    8 => concat([drawing(60), "NO. {@slogan}", drawing(60, first: 60)])
    9 => mosaic("NO. {@slogan}")
    else => design(@artwork, "NO. {@slogan}", 700 + 1100 * @artwork)
  }
}

fn files_of(designs: Designs) -> Map<Text, List<u8>> {
  Map.of(designs, ((name, contents)) => (name.spelled(), contents.bytes()))
}

pub type World {
  shape: Shape,
  pub disk: SimulatedDisk,
  pub store: Store,
  pub readonly model: Model,
  was_version_2: Bool = false,

  // The files from before a change that was interrupted and yet happened, until the next change.
  before_interruption: Map<Text, List<u8>>? = none,
}

fn Shape.options(self) -> Options {
  Options {
    average_chunk_size: @average_chunk_size,
    container_size: @container_size,
    journal_size: @journal_size,
  }
}

fn Shape.blank_disk(self) -> SimulatedDisk {
  SimulatedDisk(overhead + @journal_size + @containers * @container_size)
}

pub fn World.new(shape: Shape = :usual) -> World {
  var disk = shape.blank_disk()
  store = with Device = edit disk { Store.create(shape.options()) }
  World { shape, disk, store, model: Model { options: shape.options() } }
}

pub fn World.after(changes: [Change], shape: Shape = :usual) -> World {
  var world = World(shape)
  for change in changes { world.make(change) }
  world
}

// Starts from a store of version 2, which has as many of these designs as fit.
pub fn World.of_version_2(shape: Shape, designs: Designs) -> World {
  var disk = shape.blank_disk()
  var model = with Device = edit disk {
    var old = OldStore.create(shape.options())
    for name, contents in files_of(designs) { old.save(name, contents) }
    copy old.model
  } catch Error(_) {
    return World.of_version_2(shape, designs[..designs.size - 1])
  }

  model.old_chunks = model.chunks(model.files.keys())
  store = with Device = edit disk { Store.open() }
  World { shape, disk, store, model, was_version_2: true }
}

// One container is kept empty, one is being filled, and the rest are at least half alive.
fn World.is_disk_nearly_full(self, more: Model) -> Bool {
  size = @store.stats().stored_bytes + more.files.values().sum(contents => contents.size)
  2 * size > (@shape.containers - 2) * @shape.container_size
}

// Half of the journal has to hold the list, and four sectors of headers.
fn Shape.list_room(self) -> Int { (@journal_size / 1024 - 4) * 512 }

fn World.is_journal_nearly_full(self, more: Model) -> Bool {
  @model.largest_list_size() + more.largest_list_size() > @shape.list_room()
}

fn Model.saved_among(self, names: [Name]) -> List<Text> {
  names.map(name => name.spelled()).filter(name => @files.has(name))
}

fn Model.after(self, change: Change) -> Model {
  var files = copy @files
  match change {
    :save(name, contents) | :save_from(name, contents, _) =>
      files[name.spelled()] = contents.bytes()
    :save_all(designs) => for name, contents in files_of(designs) { files[name] = contents }
    :delete(names) => for name in names { files.swap_remove(name.spelled()) }
    :rename(from, to) => if not files.has(to.spelled()) {
      if files.swap_remove(from.spelled()) is some(contents) { files[to.spelled()] = contents }
    }
    :compact => {}
  }

  var model = Model { ..self, files }
  if not @old_chunks.is_empty() {
    model.old_chunks = @old_chunks.intersection(model.chunks(model.files.keys()))
  }

  model
}

// Returns why a change has to be refused, however much room there is.
fn Model.refusal_of(self, change: Change) -> Error? {
  :rename(from, to) = change else return none
  if not @files.has(from.spelled()) { return :no_such_file(from.spelled()) }
  if to != from and @files.has(to.spelled()) { return :name_taken(to.spelled()) }
  none
}

fn World.expect_lack_of_room(self, change: Change, refusal: Error) {
  if change is :rename(from, to) {
    growth = to.spelled().size - from.spelled().size
    expect refusal == :journal_full and growth > 0
    expect @model.largest_list_size() + growth > @shape.list_room()
    return
  }

  more = Model { options: @model.options }.after(change)
  expect not more.files.is_empty()
  expect (refusal == :disk_full and @is_disk_nearly_full(more))
    or (refusal == :journal_full and @is_journal_nearly_full(more))
}

// Makes a change in the store, and in the model if the store accepts it.
pub fn World.make(edit self, change: Change) {
  refusal = @model.refusal_of(change)
  @send(change) catch Error(e) {
    if refusal is none { @expect_lack_of_room(change, e) } else { expect refusal == e }
    @before_interruption = none
    return
  }

  expect refusal is none
  @before_interruption = none
  @model = @model.after(change)
  @model.expect_packed(@store)
  if change is :compact and not @is_journal_nearly_full(Model {}) { @model.old_chunks = Set() }
}

pub fn World.send(edit self, change: Change) {
  with Device = edit @disk {
    match change {
      :save(name, contents) => @store.save(name.spelled(), contents.bytes())
      :save_from(name, contents, piece_size) =>
        save_in_pieces(edit @store, name.spelled(), contents.bytes(), piece_size)
      :save_all(designs) => @store.save_all(files_of(designs))
      :delete(names) => {
        selection = @model.saved_among(names)
        (before, saving) = (@store.stats().stored_bytes, @store.freed_by_deleting(selection))
        @model.expect_saving(selection, saving)
        freed = @store.delete(selection)
        expect freed == saving and @store.stats().stored_bytes == before - saving
      }
      :rename(from, to) => {
        before = @store.stats()
        @store.rename(from.spelled(), to.spelled())
        expect @store.stats() == before
      }
      :compact => {
        @model.is_partly_converted = true
        @store.compact()
      }
    }
  }
}

// Crashes at one of a change's calls to the disk, or after it if it makes fewer, and then recovers.
// Returns whether the change was interrupted.
pub fn World.crash_during(
  edit self,
  change: Change,
  calls: Size,
  crash: Crash,
  recovery: Recovery = :reopens,
) -> Bool {
  @disk.fail_after(calls)
  is_interrupted = device_fails(() => @make(change))
  @restart(crash)
  if recovery is :crashes_in_open(open_calls, second_crash) {
    _ = @crash_in_open(open_calls, second_crash)
  }

  if recovery is not :carries_on or is_stale(@store) {
    with Device = edit @disk {
      @store = Store.open()
      if is_interrupted and files_in(@store) != @model.files {
        @before_interruption = @model.files
        @model = @model.after(change)
      }
    }
  }

  @check()
  is_interrupted
}

// Crashes at each of a change's calls to the disk, in four ways, and each time in a new world. Then
// it passes that world to `check`, with the number of calls that succeeded, and empties it.
pub fn crash_at_each_call<E>(
  new_world: fn() -> World fails E,
  change: Change,
  recovery: Recovery,
  check: fn(edit World, Size) fails E,
) {
  for way in 0..4 {
    at_each_call(calls => {
      crashes = [Crash.of_program, :loses_all, :scrambles(calls), :scrambles(-1 - calls)]
      var world = new_world()
      is_interrupted = world.crash_during(change, calls, crashes[way], recovery)
      check(edit world, calls)
      world.delete_one_by_one()
      is_interrupted
    })
  }
}

// Returns whether the opening was interrupted.
pub fn World.crash_in_open(edit self, calls: Size, crash: Crash) -> Bool {
  @disk.fail_after(calls)
  is_interrupted = with Device = edit @disk {
    device_fails(() => { _ = Store.open() })
  }

  @restart(crash)
  is_interrupted
}

fn World.restart(edit self, crash: Crash) {
  match crash {
    :of_program => @disk.restart()
    :loses_all => @disk.cut_power(:loses_all)
    :scrambles(seed) => @disk.cut_power(:scrambles(seed))
  }
}

fn is_stale(store: Store) -> Bool {
  _ = store.names() catch e {
    expect e == :stale
    return true
  }

  false
}

// The Store agrees with the model, and so would one that was opened after a power cut. That's tried
// on a copy of the disk, since opening a store syncs what this one may have left unsynced.
pub fn World.check(edit self) {
  with Device = edit @disk { @model.expect_matches(@store) }
  var after_cut = copy @disk
  after_cut.cut_power(:loses_all)
  with Device = edit after_cut { @model.expect_matches(Store.open()) }
}

// A count that's too high leaks a chunk at this point, and one that's too low frees it too soon.
pub fn World.delete_one_by_one(edit self) {
  for name in Name.all {
    @make(:delete([name]))
    @check()
  }

  expect @store.stats().containers == 0
}

pub fn save(name: Name, artwork: Artwork, slogan: u8) -> Change {
  :save(name, Design { artwork, slogan })
}

pub type Step = make(Change) | crash_during(Change, Calls, Crash, Recovery)
pub type Steps = List<Step> where it.size <= 30

pub fn World.take_step(edit self, step: Step) {
  match step {
    :make(change) => @make(change)
    :crash_during(change, calls, crash, recovery) => {
      _ = @crash_during(change, calls, crash, recovery)
    }
  }
}

// Whichever block is bad, version 2's package only takes the store if it has nothing new.
pub fn World.spoil_each_block(edit self, harm: Harm) {
  is_all_old = @model.old_chunks == @model.chunks(@model.files.keys())
    and @store.stats().stored_bytes == @store.stats().chunk_bytes
  with Device = edit @disk {
    each_spoiled_copy(harm, spoiled => {
      with Device = take spoiled {
        expect version_on_disk() == '4'
          or (@was_version_2 and (is_all_old or version_on_disk() == '3'))
        expect_create_to_refuse(@model.options)
        expect has_files_or_damage(@model.files)
          or (@before_interruption is some(files) and has_files_or_damage(files))
      }
    })

    if @before_interruption is none { return }
    with Device = ScratchCopy {} {
      have_a_change_refused()
      each_spoiled_copy(harm, spoiled => {
        with Device = take spoiled { expect_files_or_damage(@model.files) }
      })
    }
  }
}
