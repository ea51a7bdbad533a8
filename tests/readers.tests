// A program that opens and reads a store while another changes it. A reader can't affect the
// writer, so the writer goes first, and its writes are then played back between the reader's calls.

import artstore { Error, Options, Store }
import random
import ../device { Device }
import ../simulated_disk { SimulatedDisk }
import ./support/interrupting { at_each_call }
import ./support/old_store { OldStore }
import ./support/samples { disk_with, files_in, noise, overhead, save_the_ten, shirts, small }

// Acts as a copy of the disk around it, and remembers all that each sector has held. Time is
// counted in sectors written.
data Recording { now: Int = 0, sectors: Map<Int, List<Written>> = Map() }
data Written { time: Int, bytes: List<u8> }

Recording is Device {
  fn size(self) -> Size { Device.size() }

  fn read(self, at: Size, edit into: [u8]) { @read_as_of(@now, at, edit into) }

  fn write(edit self, at: Size, bytes: [u8]) {
    for offset in 0..bytes.size by 512 {
      @now += 1
      written = Written { time: @now, bytes: bytes[offset..offset + 512] }
      @sectors.get_or_insert(at + offset, []).push(written)
    }
  }

  fn sync(self) {}
}

fn Recording.read_as_of(self, time: Int, at: Size, edit into: [u8]) {
  Device.read(at, edit into)
  for start in at / 512 * 512..at + into.size by 512 {
    history = @sectors.get(start) else continue
    latest = history.last_where(written => written.time <= time) else continue
    (from, to) = (max(at, start), min(at + into.size, start + 512))
    into[from - at..to - at].copy_from(latest.bytes[from - start..to - start])
  }
}

// A reader's view of the disk. Just before some of its calls, the writer gets on by so much time.
data Playback { recording: Frozen<Recording>, now: Int, leaps: Map<Int, Int>, calls: Int = 0 }

Playback is Device {
  fn size(edit self) -> Size {
    @count_call()
    Device.size()
  }

  fn read(edit self, at: Size, edit into: [u8]) {
    @count_call()
    @recording.read_as_of(@now, at, edit into)
  }

  fn write(self, at: Size, _bytes: [u8]) { panic("a reader wrote at {at}") }

  fn sync(edit self) { @count_call() }
}

fn Playback.count_call(edit self) {
  @now += @leaps.get(@calls) else 0
  @calls += 1
}

fn expect_contents_or_stale(store: Store, name: Str, contents: [u8]) {
  found = store.read(name) catch Error.stale { return }
  expect found == contents
}

test "a reader does no harm, however many drafts are saved before any call that it makes to open" {
  set_time_limit(120s)
  drafts = each(1..=130)
  with Device = SimulatedDisk(4 << 20) {
    var writer = save_the_ten(), recording = Recording {}, files = shirts(10)
    with Device = edit recording {
      for number in 1..=drafts { writer.save("draft", "DRAFT {number}") }
      files["draft"] = "DRAFT {drafts}".into_bytes()
      expect files_in(Store.open()) == files
    }

    recorded = Frozen.of(recording)
    var call = 0, is_in_open = true
    while is_in_open {
      leaps = Map.of_pairs([(call, recorded.now)])
      var playback = Playback { recording: recorded, now: 0, leaps }
      call += 1
      reader = with Device = edit playback { Store.open() } catch Error.stale { continue }
      is_in_open = call <= playback.calls
      expect reader.names().filter(name => name != "draft") == shirts(10).keys()
      with Device = edit playback {
        for name, slogan in shirts(10) { expect_contents_or_stale(reader, name, slogan) }
      }
    }
  }
}

type Name = a | b | c
type Length = Int where 0 <= it <= 2500
type Change = save(Name, Length) | delete(Name) | rename(Name, Name) | compact
type Changes = List<Change> where it.size <= 8

// The files as a change left them, and the time at which it returned.
data State { time: Int, files: Map<Text, List<u8>> }
data History { recording: Frozen<Recording>, states: List<State> }

// It makes the changes over and over, so that the journal and the containers are used again.
fn History.of(changes: [Change]) -> History {
  var writer = Store.open(), recording = Recording {}
  var states: List<State> = [State { time: 0, files: files_in(writer) }]
  for step, change in (changes + [Change.save(:a, 300)]).repeat(1 + 16 / (changes.size + 1)) {
    files = with Device = edit recording {
      make(edit writer, change, step) catch Error(e) {
        expect e is :no_such_file(_) | :name_taken(_) | :disk_full
      }

      files_in(writer)
    }

    states.push(State { time: recording.now, files })
  }

  History { recording: Frozen.of(recording), states }
}

fn make(edit store: Store, change: Change, seed: Int) {
  match change {
    :save(name, length) => store.save(name.name, noise(seed, length))
    :delete(name) => _ = store.delete([name.name])
    :rename(from, to) => store.rename(from.name, to.name)
    :compact => store.compact()
  }
}

// A reader that starts at this time is told :stale, or else sees the files as the last change to
// return had left them, or as a later one did.
fn History.expect_sound_reader(self, start: Int, leaps: Map<Int, Int>) {
  var playback = Playback { recording: @recording, now: start, leaps }
  with Device = edit playback {
    reader = Store.open() catch Error.stale {
      expect not leaps.is_empty()
      return
    }

    names = reader.names()
    var possible = @states[@states.count(state => state.time <= start) - 1..].filter(
      state => state.files.keys().sorted() == names
    )
    for name in names {
      contents = reader.read(name) catch Error.stale {
        expect not leaps.is_empty()
        continue
      }

      possible.retain(state => state.files[name] == contents)
    }

    expect not possible.is_empty()
  }
}

// With the smallest journal, every second change is a snapshot. An old store is upgraded too.
test "whatever the writer does between a reader's calls, the reader sees a recent state or :stale" (
  changes: Changes,
  has_smallest_journal: Bool,
  is_old: Bool,
  seed: Int,
) {
  set_time_limit(120s)
  options = if has_smallest_journal { Options { ..small, journal_size: 8192 } } else { small }
  with Device = disk_with(4) {
    if is_old { _ = OldStore.create(options) } else { _ = Store.create(options) }
    history = History.of(changes)
    var rng = random.new(seed)
    for reader in 0..200 {
      // The leaps are close together, since a race takes several within one check.
      first = rng.below(45)
      leaps = List.filled_by(reader % 6, _ => (first + rng.below(12), rng.below(60)))
      history.expect_sound_reader(rng.below(history.recording.now + 1), Map.of_pairs(leaps))
    }
  }
}

// It takes one leap to reuse the file's room, and another in the middle of the check for changes.
fn expect_a_read_to_outlast_two_leaps(second_leaps: [Int]) {
  history = History.of([:delete(:a), :save(:b, 100), :delete(:b)])
  reader = Store.open()
  reused = history.states[2].time
  for leap in second_leaps {
    at_each_call(first => {
      var calls = 0
      at_each_call(between => {
        second = first + 1 + between
        leaps = Map.of_pairs([(first, reused), (second, leap)])
        var playback = Playback { recording: history.recording, now: 0, leaps }
        with Device = edit playback { expect_contents_or_stale(reader, "a", "art") }
        calls = playback.calls
        second < calls
      })

      first < calls
    })
  }
}

test "a read isn't fooled by a writer that takes the journal round between any two of its calls" {
  set_time_limit(120s)
  with Device = disk_with(4) {
    var writer = Store.create(small)
    for _ in 0..each(1..=4) { writer.save("a", "art") }
    expect_a_read_to_outlast_two_leaps(List.filled_by(15, n => 1 + 7 * n))
  }
}

// With the smallest journal, the writer soon erases the next generation's snapshot too. So this
// fails unless `Journal.is_current` reads its own generation's last.
test "a read isn't fooled by a writer that reuses both halves of the journal between two calls" {
  set_time_limit(120s)
  with Device = SimulatedDisk(overhead + 8192 + 4 * 4096) {
    var writer = Store.create(Options { ..small, journal_size: 8192 })
    writer.save("a", "art")
    expect_a_read_to_outlast_two_leaps(List.filled_by(59, n => 1 + n))
  }
}
