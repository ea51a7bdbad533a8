// A program that opens and reads a store while another changes it. A reader can't affect the
// writer, so the writer goes first, and its writes are then played back between the reader's calls.

import artstore { Error, Store }
import ../device { Device }
import ../simulated_disk { SimulatedDisk }
import ./samples { files_in, save_the_ten, shirts }

// Acts as a copy of the disk around it, and remembers all that each sector has held. Time is
// counted in sectors written.
data Recording { now: Int = 0, sectors: Map<Int, List<Written>> = Map() }
data Written { time: Int, bytes: List<u8> }

Recording is Device {
  fn size(self) -> Size { Device.size() }

  fn read(self, at: Size, edit into: [u8]) { @read_as_of(@now, at, edit into) }

  fn write(edit self, at: Size, bytes: [u8]) {
    for offset in 0..bytes.size by 512 {
      @now += 1
      written = Written { time: @now, bytes: bytes[offset..offset + 512] }
      @sectors.get_or_insert(at + offset, []).push(written)
    }
  }

  fn sync(self) {}
}

fn Recording.read_as_of(self, time: Int, at: Size, edit into: [u8]) {
  Device.read(at, edit into)
  for start in at / 512 * 512..at + into.size by 512 {
    history = @sectors.get(start) else continue
    latest = history.last_where(written => written.time <= time) else continue
    (from, to) = (max(at, start), min(at + into.size, start + 512))
    into[from - at..to - at].copy_from(latest.bytes[from - start..to - start])
  }
}

// A reader's view of the disk. Just before some of its calls, the writer gets on by so much time.
data Playback { recording: Frozen<Recording>, now: Int, leaps: Map<Int, Int>, calls: Int = 0 }

Playback is Device {
  fn size(edit self) -> Size {
    @count_call()
    Device.size()
  }

  fn read(edit self, at: Size, edit into: [u8]) {
    @count_call()
    @recording.read_as_of(@now, at, edit into)
  }

  fn write(self, at: Size, _bytes: [u8]) { panic("a reader wrote at {at}") }

  fn sync(edit self) { @count_call() }
}

fn Playback.count_call(edit self) {
  @now += @leaps.get(@calls) else 0
  @calls += 1
}

fn expect_contents_or_stale(store: Store, name: Str, contents: [u8]) {
  found = store.read(name) catch Error.stale { return }
  expect found == contents
}

test "a reader does no harm, however many drafts are saved before any call that it makes to open" {
  set_time_limit(120s)
  drafts = each(1..=130)
  with Device = SimulatedDisk(4 << 20) {
    var writer = save_the_ten(), recording = Recording {}, files = shirts(10)
    with Device = edit recording {
      for number in 1..=drafts { writer.save("draft", "DRAFT {number}") }
      files["draft"] = "DRAFT {drafts}".into_bytes()
      expect files_in(Store.open()) == files
    }

    recorded = Frozen.of(recording)
    var call = 0, is_in_open = true
    while is_in_open {
      leaps = Map.of_pairs([(call, recorded.now)])
      var playback = Playback { recording: recorded, now: 0, leaps }
      call += 1
      reader = with Device = edit playback { Store.open() } catch Error.stale { continue }
      is_in_open = call <= playback.calls
      expect reader.names().filter(name => name != "draft") == shirts(10).keys()
      with Device = edit playback {
        for name, slogan in shirts(10) { expect_contents_or_stale(reader, name, slogan) }
      }
    }
  }
}
