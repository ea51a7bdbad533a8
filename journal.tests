import ./device { DeviceFailed }
import ./layout { Options }
import ./simulated_disk { PowerCut, SimulatedDisk }
import ./tests/support/interrupting { device_fails }

// The state in these tests is a list of bytes, and a batch is more bytes for it. Each half of the
// journal has room for a snapshot and one batch.
const disk_size = 35_000

fn small_layout() -> Layout {
  Layout.plan(disk_size, Options { average_chunk_size: 256, container_size: 4096 })
}

fn new_disk() -> SimulatedDisk {
  var disk = SimulatedDisk(disk_size)
  with Device = edit disk { _ = Journal.create(small_layout(), []) }
  disk
}

fn recover() -> (Journal, List<u8>) {
  var state = List<u8>()
  journal = Journal.open(small_layout(), body => state.extend(body))
  (journal, state)
}

fn state_on(edit disk: SimulatedDisk) -> List<u8> {
  with Device = edit disk { recover().1 }
}

fn append(edit disk: SimulatedDisk, batch: [u8]) {
  with Device = edit disk {
    var (journal, state) = recover()
    journal.mend()
    journal.commit(copy batch, () => concat([state, batch]))
  }
}

test "batches read back in order, through many generations" {
  var disk = new_disk()
  for n in u8(1)..=9 { append(edit disk, [n]) }
  disk.cut_power(:loses_all)
  expect state_on(edit disk) == [1, 2, 3, 4, 5, 6, 7, 8, 9]
  with Device = edit disk { expect recover().0.newest.generation == 4 }
}

// Returns whether the append was interrupted.
fn append_through_crash(edit disk: SimulatedDisk, batch: [u8], calls: Size, cut: PowerCut) -> Bool {
  before = state_on(edit disk)
  disk.fail_after(calls)
  is_interrupted = device_fails(() => append(edit disk, batch))
  disk.cut_power(cut)
  after = state_on(edit disk)
  expect after == concat([before, batch]) or (is_interrupted and after == before)
  is_interrupted
}

// The second batch is like the first, so its sectors could complete what's left of that one.
test "two crashes in a row keep each batch whole or not at all" {
  earlier = each(0..3)
  for seed in 0..4 {
    for first in 4..35 {
      for second in 4..35 {
        var disk = new_disk()
        for _ in 0..earlier { append(edit disk, [9]) }
        _ = append_through_crash(edit disk, batch_from(1), first, :scrambles(100 * seed + first))
        was_cut = append_through_crash(edit disk, batch_from(2), second, :scrambles(seed - second))
        expect second < 30 or not was_cut
      }
    }
  }
}

fn batch_from(first: u8) -> List<u8> { concat([[first], List.filled(600, u8(7))]) }

test "a batch that was seen after a restart survives a later power cut" {
  var disk = new_disk()
  disk.fail_after(each(0..35))
  append(edit disk, [1]) catch DeviceFailed(_) {}
  disk.restart()
  seen = state_on(edit disk)
  disk.cut_power(:loses_all)
  expect state_on(edit disk) == seen
}

test "a decayed header loses nothing, and a decayed body is reported" {
  var disk = new_disk()
  append(edit disk, [1])
  batch = with Device = edit disk { recover().0.newest }
  disk.flip_bit(each(batch.at.first, batch.at.second))
  expect state_on(edit disk) == [1]
  disk.flip_bit(batch.body_start())
  expect state_on(edit disk) fails Error.damaged
}

test "a header whose record would leave its half of the journal is damage" {
  var disk = new_disk()
  with Device = edit disk {
    header.write(recover().0.newest.next_place(), [0, each(u64(1) << 20, u64.max_value()), 0])
  }

  expect state_on(edit disk) fails Error.damaged
}

test "the generation after the largest is the first again" {
  var disk = new_disk()
  with Device = edit disk {
    for generation in [u64.max_value() - 1, u64.max_value()] {
      _ = write_record(snapshot_place(small_layout(), generation), generation, 0, [])
    }
  }

  for n in u8(1)..=5 { append(edit disk, [n]) }
  expect state_on(edit disk) == [1, 2, 3, 4, 5]
  with Device = edit disk { expect recover().0.newest.generation == 1 }
}

// A disk that lists everything that a power cut could leave on it. It does so at each sync, since a
// cut between two writes is like a later one that loses the second.
type ForkingDisk { durable: List<u8>, cached: List<u8>, outcomes: Set<List<u8>> = Set() }

fn ForkingDisk.new(image: [u8]) -> ForkingDisk { ForkingDisk { durable: image, cached: image } }

ForkingDisk is Device {
  fn size(self) -> Size { @cached.size }

  fn read(self, at: Size, edit into: [u8]) { into.copy_from(@cached[at..at + into.size]) }

  fn write(edit self, at: Size, bytes: [u8]) { @cached[at..at + bytes.size].copy_from(bytes) }

  fn sync(edit self) {
    var images: List<List<u8>> = [@durable]
    for at in 0..@cached.size by sector_size {
      written = @cached[at..at + sector_size]
      if written == @durable[at..at + sector_size] { continue }
      images = images.flat_map(lost => {
        [copy lost, with_sector(lost, at, written), with_sector(lost, at, [u8(255); sector_size])]
      })
    }

    @outcomes.extend(images)
    @durable = @cached
  }
}

fn with_sector(image: [u8], at: Size, sector: [u8]) -> List<u8> {
  concat([image[..at], sector, image[at + sector_size..]])
}

// Appends a batch, and goes on in the same way from each disk that a cut could have left. If the
// batch is lost, a Journal that was open all along may go on too. That one only mends the headers
// that it knew, so it leaves what the cut did to the lost batch's.
fn cut_in_every_way(image: [u8], batch_sizes: [Size], still_open: (Journal, List<u8>)? = none) {
  size = batch_sizes.first() else return
  batch = List.filled(size, u8(batch_sizes.size))
  var disk = ForkingDisk(image)
  (opened, before) = with Device = edit disk { still_open else recover() }
  var journal = copy opened
  with Device = edit disk {
    journal.mend()
    journal.commit(copy batch, () => concat([before, batch]))
  }

  for outcome in disk.outcomes {
    after = with Device = ForkingDisk(outcome) { recover().1 }
    expect after == concat([before, batch]) or (after == before and outcome != disk.durable)
    cut_in_every_way(outcome, batch_sizes[1..])
    if after == before {
      cut_in_every_way(outcome, batch_sizes[1..], (opened, before))
    }
  }
}

// From the third generation on, a snapshot's header replaces an older one, and not a blank.
test "whichever sectors two cuts keep, lose or spoil, each batch is whole or not there" {
  set_time_limit(120s)
  var disk = new_disk(), image = List.filled(small_layout().container_start(0), u8(0))
  for _ in 0..each(0..5) { append(edit disk, [9]) }
  with Device = edit disk { Device.read(0, edit image) }
  cut_in_every_way(image, [each(1, 600), each(1, 600)])
}

// The first batch needs a snapshot, and the second fits after the last record. The Journal was open
// all along, so nothing has mended what the cut left of the snapshot's header.
test "no decayed sector brings back a batch that a cut lost, in place of a later one" {
  var disk = new_disk(), image = List.filled(small_layout().container_start(0), u8(0))
  for _ in 0..each(0..5) { append(edit disk, [9]) }
  with Device = edit disk { Device.read(0, edit image) }
  var forking = ForkingDisk(image)
  (opened, before) = with Device = edit forking { recover() }
  var journal = copy opened
  with Device = edit forking { journal.commit(batch_from(1), () => before + batch_from(1)) }

  for outcome in forking.outcomes {
    after = with Device = ForkingDisk(outcome) { recover().1 }
    if after != before { continue }
    var later = SimulatedDisk(disk_size)
    journal = copy opened
    with Device = edit later {
      Device.write(0, outcome)
      journal.commit([2], () => concat([before, [2]]))
    }

    for at in 9..image.size by sector_size {
      var decayed = copy later
      decayed.flip_bit(at)
      found = state_on(edit decayed) catch Error.damaged { continue }
      expect found == concat([before, [2]])
    }
  }
}
