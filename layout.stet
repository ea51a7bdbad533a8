// How a disk is divided. It has two blocks for a header that records the layout, then the two
// halves of the journal, and then as many containers as fit.

import ./chunk_table { Chunk }
import ./chunker { AverageSize }
import ./device { Device, block_size, has_never_failed, sector_size }
import ./errors { Error }
import ./header { Place }

// The versions of the format that this package reads. Each is the one before it and something more:
// first a form for a chunk other than :untried, and then sections in a recipe.
pub const oldest_version = 2
pub const version_with_forms = 3
pub const version_with_sections = 4
const newest_version = version_with_sections

pub type Version = Int where oldest_version <= it <= newest_version

// "artstor4", where the last byte is the format's version. A later version has to begin a header in
// the same place with its own, or this one would take its disk for an unused one.
const magic = magic_of(newest_version)

fn magic_of(version: Version) -> u64 { 0x3072_6f74_7374_7261 + (u64(version) << 56) }

const place = Place { first: 0, second: block_size }

// These copies stand in for the others during an upgrade. The first is also where version 1 kept
// its second copy, which shows that its disk is in use.
const spare_place = Place { first: sector_size, second: block_size + sector_size }

const journal_start = 2 * block_size
const min_journal_size = 16 * sector_size

// An offset in a container is a u32. So is a reference count, and a journal of this size can't hold
// enough references to overflow one.
const max_region_size = 1 << 31

pub type ContainerSize = Int where 0 < it <= max_region_size and it % sector_size == 0
pub type JournalSize = Int where min_journal_size <= it <= max_region_size

pub data Options {
  // Smaller chunks share more, and need a larger index. A chunk is from a quarter to four times
  // this size, apart from a file's last.
  average_chunk_size: AverageSize = 8 << 10,

  // This has to hold four of the largest chunks, so that a full container is never mostly dead.
  container_size: ContainerSize = 1 << 20,

  // The default is 1/32 of the disk. Half of it has to hold 20 bytes for each chunk, or 24 if it's
  // compressed, and for each file its name, 8 bytes, and 8 more for each run of chunks that were
  // stored together and for each stretch that repeats. Similar files share most of a long list of
  // runs. Flat artwork wants a quarter of the disk.
  journal_size: JournalSize? = none,
} where container_size >= 16 * average_chunk_size

pub data Layout {
  average_chunk_size: AverageSize,
  container_size: ContainerSize,
  journal_size: JournalSize,
  container_count: u32,
} where container_size >= 16 * average_chunk_size

pub fn Layout.plan(disk_size: Size, options: Options) -> Layout fails Error {
  journal_size = options.journal_size else (disk_size / 32).clamp(min_journal_size, max_region_size)
  count = (disk_size - containers_start(journal_size)) / options.container_size
  if count < 2 { fail :disk_too_small }  // One is kept empty for repacking.

  Layout {
    average_chunk_size: options.average_chunk_size,
    container_size: options.container_size,
    journal_size,
    container_count: u32(min(count, Int(u32.max_value()))),
  }
}

pub fn Layout.write(self) { header.write(place, @numbers(magic)) }

fn Layout.numbers(self, format: u64) -> List<u64> {
  sizes = [u64(@average_chunk_size), u64(@container_size), u64(@journal_size)]
  [format] + sizes + [u64(@container_count)]
}

// Gives a store this version's number, if it has an earlier one. A crash may tear a copy in one
// block, and the other block may then go bad, so each of them gets a spare first.
pub fn Layout.upgrade(self, version: Version) {
  claim if succeeds { has_never_failed() }

  // The spares can't be written while they may be the only whole copies. A change has mended the
  // layout as it began, but a `save_from` may have waited, and the disk decayed, ever since.
  Layout.mend()
  if header.read(place, 1) is some([format]) and format >= magic_of(version) { return }
  numbers = @numbers(magic_of(version))
  header.write(spare_place, numbers)
  Device.sync()
  header.rewrite(place, numbers)
}

// Durably gives the layout both its copies, so that it outlasts the next bad block. If a crash in
// an upgrade has torn one and decay has taken the other, they're written again from the spares.
pub fn Layout.mend() {
  if header.read(place, 1) is none and header.read(spare_place, 5) is some(numbers) {
    header.rewrite(place, numbers)
  } else {
    header.mend(place)
  }
}

// Returns none if the disk has no store.
pub fn Layout.read() -> Layout? {
  claim if succeeds { has_never_failed() }

  if Device.size() < journal_start { return none }
  numbers = header.read(place, 5) else header.read(spare_place, 5)
  [format, average, container_size, journal_size, count] = try numbers else return none
  if format.le_bytes()[..7] != magic.le_bytes()[..7] { return none }
  if not magic_of(oldest_version) <= format <= magic { fail Error.other_version }
  layout = Layout.checked(average, container_size, journal_size, count) else fail Error.damaged
  room = Device.size() - containers_start(layout.journal_size)
  if layout.container_count > room / layout.container_size { fail Error.damaged }
  layout
}

fn Layout.checked(average: u64, container_size: u64, journal_size: u64, count: u64) -> Layout? {
  if average > container_size / 16 or count < 2 { return none }
  Layout {
    average_chunk_size: try AverageSize.of(average),
    container_size: try ContainerSize.of(container_size),
    journal_size: try JournalSize.of(journal_size),
    container_count: try u32.of(count),
  }
}

pub fn Layout.half_size(self) -> Size { half_size_of(@journal_size) }

// Generations of the journal take turns in its two halves.
pub fn Layout.half_start(self, generation: u64) -> Size {
  journal_start + Int(generation % 2) * @half_size()
}

pub fn Layout.container_start(self, container: u32) -> Int {
  containers_start(@journal_size) + Int(container) * @container_size
}

// The original size is limited too, since reading the chunk takes that much memory.
pub fn Layout.has_place_for(self, chunk: Chunk) -> Bool {
  chunk.container < @container_count
    and Int(chunk.offset) + chunk.stored_size() <= @container_size
    and chunk.size <= @container_size
}

// Each half has a block more than its share, which stays between the copies of its headers.
fn half_size_of(journal_size: JournalSize) -> Size {
  journal_size / 2 / sector_size * sector_size + block_size
}

fn containers_start(journal_size: JournalSize) -> Size {
  journal_start + 2 * half_size_of(journal_size)
}
