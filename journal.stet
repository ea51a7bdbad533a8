// A log of records, each of which a crash keeps whole or not at all.
//
// A generation of the log is a snapshot and then the batches that followed it, in one half of the
// journal. When that's full, a new snapshot starts the next generation in the other half.
//
// A record is a header and a body. The header is what commits it, and is only written once all else
// has been synced: the body, the chunks that it speaks of, and a blank where the next header will
// go. So the log always ends at a blank or torn header, never at what an earlier crash or
// generation left behind, and a body that doesn't match its header can only be damage.

import xxh
import ./device { Device, pad_to_sector, sector_size }
import ./errors { Error }
import ./header
import ./layout { Layout }

pub type Journal {
  layout: Layout,
  generation: u64,

  // Where the next record goes.
  end: Int,
}

data RecordHeader { generation: u64, size: Size, checksum: u64 }

pub fn Journal.create(layout: Layout, take snapshot: List<u8>) -> Journal {
  header.erase(layout.half_start(1))
  Journal { layout, generation: 0, end: write_record(layout.half_start(0), 0, snapshot) }
}

// Passes the newest snapshot to `replay`, and then each later batch.
pub fn Journal.open<E>(layout: Layout, replay: fn([u8]) fails E) -> Journal {
  // A program that crashed may have left its last header in the disk's cache. That has to be
  // durable before the room that its batch freed is used again.
  Device.sync()

  generation = newest_generation(layout) else fail Error.damaged
  var journal = Journal { layout, generation, end: layout.half_start(generation) }
  while read_header(journal.end) is some(record) {
    if record.generation != generation or record.size > journal.room() { fail Error.damaged }
    var body = List.filled(record.size, u8(0))
    Device.read(journal.end + header.disk_size, edit body)
    if xxh.xxh64(body) != record.checksum { fail Error.damaged }
    replay(body)
    journal.end += header.disk_size + body.size.round_up(sector_size)
  }

  journal
}

pub fn Journal.max_snapshot_size(self) -> Int { @layout.half_size() - 2 * header.disk_size }

// Makes a batch durable, along with all that was written to the disk before it. If it doesn't fit,
// this writes a snapshot instead, which has to include the batch's changes.
pub fn Journal.commit(edit self, take batch: List<u8>, snapshot: fn() -> List<u8>) {
  if batch.size <= @room() {
    @end = write_record(@end, @generation, batch)
    return
  }

  body = snapshot()
  if body.size > @max_snapshot_size() { panic("a save is refused unless its snapshot would fit") }
  @generation += 1
  @end = write_record(@layout.half_start(@generation), @generation, body)
}

// Returns the size of the largest body that can be appended, which may be negative.
fn Journal.room(self) -> Int {
  @layout.half_start(@generation) + @max_snapshot_size() - @end
}

// Returns where the record ends.
fn write_record(at: Size, generation: u64, take body: List<u8>) -> Int {
  numbers = [generation, u64(body.size), xxh.xxh64(body)]
  pad_to_sector(edit body)
  end = at + header.disk_size + body.size
  Device.write(at + header.disk_size, body)
  header.erase(end)
  Device.sync()

  header.write(at, numbers)
  Device.sync()
  end
}

fn read_header(at: Size) -> RecordHeader? {
  numbers = try header.read(at, 3)
  size = Size.of(numbers[1]) else fail Error.damaged
  RecordHeader { generation: numbers[0], size, checksum: numbers[2] }
}

fn newest_generation(layout: Layout) -> u64? {
  [u64(0), 1].filter_map(half => read_header(layout.half_start(half))?.generation).max()
}
