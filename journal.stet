// A log of records, each of which a crash keeps whole or not at all.
//
// A generation of the log is a snapshot and then the batches that followed it, in one half of the
// journal. When that's full, a new snapshot starts the next generation in the other half.
//
// A record is a header and a body. The header is what commits it, and is only written once all else
// has been synced: the body, the chunks that it speaks of, and a blank where the next header will
// go. So the log always ends at a blank or torn header, never at what an earlier crash or
// generation left behind, and a body that doesn't match its header can only be damage.
//
// A header's first copy comes just before its body. The second copies go backward from the end of
// the half, and the half is full when only a block is left between the two.
//
// Readers take no lock, so the writer may reuse a half while they read it. Its first step in that
// is to replace the half's snapshot header with a blank that has the new generation, which is the
// half's mark. The next header there starts with the same number, so a mark only changes when its
// half is reused. A reader trusts what it has read only if it then finds that this hasn't happened:
// - `open` compares both halves' marks before and after it reads the records.
// - `is_current` looks for a later record, and last of all for its own generation's snapshot.
//
// The blank at the end of the log has a number too, which isn't a mark. It counts the attempts at a
// change since the last commit, so that a save that's waiting for its source can notice another.

import xxh
import ./device { Device, block_size, has_never_failed, pad_to_sector, sector_size }
import ./errors { Error }
import ./header { Place }
import ./layout { Layout }

pub type Journal {
  pub readonly layout: Layout,
  newest: Record,

  // Where this generation's headers are, and whether each has been seen to have both its copies.
  headers: List<Place>,
  is_mended: Bool,
}

pub spec fn Journal.has_records_of(self, other: Journal) -> Bool {
  identical(self, Journal { ..other, is_mended: @is_mended })
}

// A record's checksum is seeded by the one before it, so it stands for its generation so far.
data Record { at: Place, generation: u64, size: Size, checksum: u64 }

pub fn Journal.create(layout: Layout, take snapshot: List<u8>) -> Journal {
  mark_half(layout, 1)
  newest = write_record(snapshot_place(layout, 0), 0, 0, snapshot)
  Journal { layout, newest, headers: [newest.at], is_mended: true }
}

// Passes the newest snapshot to `replay`, and then each later batch. It fails with :stale if a
// writer starts a generation meanwhile. That may overwrite the half that's being read, which could
// then seem to be damaged, or to end early.
pub fn Journal.open<E>(layout: Layout, replay: fn([u8]) fails E) -> Journal {
  claim if succeeds { has_never_failed() }

  marks = read_marks(layout)
  journal = Journal.read(layout, replay) catch Error.damaged {
    fail if read_marks(layout) == marks { Error.damaged } else { Error.stale }
  }

  if read_marks(layout) != marks { fail Error.stale }

  // The last header may only be in the disk's cache, and a power cut mustn't take it back.
  Device.sync()
  journal
}

// Returns the generation that each half was last given to, whether or not it has been committed.
fn read_marks(layout: Layout) -> (u64, u64) {
  (header.first_number(snapshot_place(layout, 0)), header.first_number(snapshot_place(layout, 1)))
}

fn Journal.read<E>(layout: Layout, replay: fn([u8]) fails E) -> Journal {
  claim if succeeds { has_never_failed() }

  // Any order will do, since `open` checks the marks afterward.
  snapshot = newer_of(read_snapshot(layout, 1), read_snapshot(layout, 0)) else fail Error.damaged
  replay(read_body(layout, snapshot, 0))
  var newest = snapshot, headers: List<Place> = [snapshot.at]
  while read_record(newest.next_place()) is some(batch) {
    replay(read_body(layout, batch, newest.checksum))
    headers.push(batch.at)
    newest = batch
  }

  Journal { layout, newest, headers, is_mended: false }
}

// Durably gives the headers both their copies, so that one bad block can't take back a record that
// a change builds on. There may be thousands, so after the first time it only goes through them if
// the oldest or the newest has lost one.
pub fn Journal.mend(edit self) {
  claim @has_records_of(old self)
  claim if succeeds { has_never_failed() }

  ends = [snapshot_place(@layout, @newest.generation), @newest.at]
  if @is_mended and ends.all(header.has_equal_copies) { return }
  @is_mended = false
  for place in @headers { header.mend(place) }
  Device.sync()  // An earlier try may have left a copy in the disk's cache.
  @is_mended = true
}

// Returns false if someone else has committed a record since this Journal's newest, or if the disk
// has another layout or another history. A different disk with the same history passes for this
// one.
//
// A later record is either a batch after the newest, or a snapshot in the other half. The writer
// may wipe out either while this is looking, but only after it has marked this Journal's half for a
// new generation. So if that half's snapshot is still there at the end, neither has been missed.
pub fn Journal.is_current(self) -> Bool {
  claim if succeeds { has_never_failed() }
  claim if succeeds and result {
    last read_record(at) returned _ and at == snapshot_place(@layout, @newest.generation)
  }

  layout = Layout.read() catch Error.other_version { return false }
  if layout != @layout or read_record(@newest.at) != @newest { return false }
  if read_record(@newest.next_place()) is not none { return false }
  in_other_half = read_snapshot(@layout, @newest.generation +% 1)
  in_own_half = read_snapshot(@layout, @newest.generation)  // This has to be the last read.
  newer_of(in_other_half, in_own_half)?.generation == @newest.generation
}

// A change that's abandoned has written to the containers, and yet leaves no record. So each change
// starts by changing this number, which is kept where the next header will go. It needn't be
// durable, since it only matters to a call that's under way.
pub fn Journal.attempt_number(self) -> u64 { header.first_number(@newest.next_place()) }

// A commit leaves the number at 0. Otherwise, nothing has synced what the last attempt wrote, and
// the disk would have to keep track of more after each one. Syncing it here, and not when that
// attempt fails, works even if the device is what failed.
pub fn Journal.count_attempt(self) {
  abandoned = @attempt_number()
  if abandoned > 0 { Device.sync() }
  header.set_blank_number(@newest.next_place(), abandoned +% 1)
}

pub fn Journal.max_snapshot_size(self) -> Int { room_at(snapshot_place(@layout, 0)) }

// Makes a batch durable, along with all that was written to the disk before it. If there's none or
// it doesn't fit, this writes a snapshot instead, which has to include the batch's changes.
pub fn Journal.commit(edit self, take batch: List<u8>?, snapshot: fn() -> List<u8>) {
  claim if succeeds { write_record returned _ and has_never_failed() }
  claim never uses Device except [write_record, mark_half, snapshot]
  claim before mark_half { write_record never called }

  if take batch is some(bytes) and bytes.size <= room_at(@newest.next_place()) {
    @newest = write_record(@newest.next_place(), @newest.generation, @newest.checksum, bytes)
    @headers.push(@newest.at)
    return
  }

  body = snapshot()
  if body.size > @max_snapshot_size() { panic("a save is refused unless its snapshot would fit") }
  generation = @newest.generation +% 1
  mark_half(@layout, generation)
  @newest = write_record(snapshot_place(@layout, generation), generation, 0, body)

  // The last generation's places will be reused, and mending one could then overwrite a record.
  @headers = [@newest.at]
}

// Marks a half as this generation's, before anything else in it is overwritten. Blanking both
// copies of its old header also means that a crash can't leave that in one copy and the new one in
// the other, where decay would decide which counts.
fn mark_half(layout: Layout, generation: u64) {
  header.erase(snapshot_place(layout, generation), number: generation)
}

fn snapshot_place(layout: Layout, generation: u64) -> Place {
  start = layout.half_start(generation)
  Place { first: start, second: start + layout.half_size() - sector_size }
}

fn Record.body_start(self) -> Size { @at.first + sector_size }

fn Record.next_place(self) -> Place {
  Place { first: @body_start() + @size.round_up(sector_size), second: @at.second - sector_size }
}

// Returns the size of the largest body that fits after a header's first copy, and leaves room for
// the two copies of a blank with a block between them. It may be negative.
fn room_at(at: Place) -> Int { at.second - at.first - 3 * sector_size - block_size }

fn write_record(at: Place, generation: u64, seed: u64, take body: List<u8>) -> Record {
  // The header is only written once all else is durable, and is itself durable before this returns.
  claim before header.write(_, _) {
    Device.sync returned _ and after Device.write(_, _) returned _ { Device.sync returned _ }
  }

  claim if succeeds {
    header.write returned _ and after Device.write(_, _) returned _ { Device.sync returned _ }
  }

  record = Record { at, generation, size: body.size, checksum: xxh.xxh64(body, seed) }
  pad_to_sector(edit body)
  Device.write(record.body_start(), body)
  header.erase(record.next_place())
  Device.sync()

  header.write(at, [generation, u64(record.size), record.checksum])
  Device.sync()
  record
}

fn read_record(at: Place) -> Record? {
  numbers = try header.read(at, 3)
  size = Size.of(numbers[1]) else fail Error.damaged
  Record { at, generation: numbers[0], size, checksum: numbers[2] }
}

fn read_body(layout: Layout, record: Record, seed: u64) -> List<u8> {
  half = snapshot_place(layout, record.generation)
  is_in_its_half = half.first <= record.at.first < half.second and record.size <= room_at(record.at)
  if not is_in_its_half { fail Error.damaged }
  var body = List.filled(record.size, u8(0))
  Device.read(record.body_start(), edit body)
  if xxh.xxh64(body, seed) != record.checksum { fail Error.damaged }
  body
}

// Returns the header of whichever snapshot is in this generation's half.
fn read_snapshot(layout: Layout, generation: u64) -> Record? {
  claim if succeeds { has_never_failed() }

  read_record(snapshot_place(layout, generation))
}

fn newer_of(first: Record?, second: Record?) -> Record? {
  if first is some(a) and second is some(b) {
    // Generations wrap around, so the newer is the one that's a little way ahead.
    return if Int.wrap(b.generation -% a.generation) > 0 { b } else { a }
  }

  first else second
}
