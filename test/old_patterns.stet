// Takes a store of version 3 whose journal is full of patterned shirts, empties it, and saves 500.

import artstore { Store }
import cursor { Cursor }
import xxh
import ../device { Device }
import ../simulated_disk { SimulatedDisk }
import ./support/shirts { delete_as_predicted, tiled }

const half_size = (2 << 20) + 4096

// The package of version 3 saved this many, and its next snapshot had this checksum.
const old_count = 84
const old_checksum: u64 = 0x8e71_767d_b609_afb5

fn main() {
  with Device = SimulatedDisk(128 << 20) {
    var shirts = tiled(1000), store = Store.create()
    for number in 0..old_count { shirts.save(edit store, number) }
    rewrite_as_version_3()

    store = Store.open()
    for number in 0..old_count { shirts.check(store, number) }
    store.rename("shirt 0", "first")
    delete_as_predicted(edit store, store.names())
    if store.stats().stored_bytes != 0 { panic("a chunk leaked") }
    shirts.save_and_check_all(edit store)
  }
}

// Joins the journal's batches into one snapshot without sections. The real disk is too large to
// keep.
fn rewrite_as_version_3() {
  var start = List.filled(8192 + half_size, u8(0))
  Device.read(0, edit start)
  var entry_count: u32 = 0, entries = List<u8>(), files = List<u8>(), at = 8192 + 1024
  for _ in 0..old_count {
    var batch = cursor.new(start[at + 512..])
    for _ in 0..batch.le32() {
      is_compressed = batch.rest[15] >= 0x80
      entries.extend(batch.bytes(if is_compressed { 24 } else { 20 }))
      entry_count += 1
    }

    _ = batch.bytes(8)  // It deletes no file, and saves one.
    files.extend(batch.bytes(4 + batch.rest.load_le32(0)))
    pairs = pairs_without_sections(edit batch)
    files.put_le32(u32(pairs.size / 8))
    files.extend(pairs)
    at += 512 + batch.position().round_up(512)
  }

  var body = concat([entry_count.le_bytes(), entries, [0, 0, 0, 0, old_count, 0, 0, 0], files])
  if xxh.xxh64(body) != old_checksum { panic("that isn't the snapshot that version 3 wrote") }
  header = concat([u64(1).le_bytes(), u64(body.size).le_bytes(), old_checksum.le_bytes()])
  write_header([8192 + half_size, 8192 + 2 * half_size - 512], header)
  body.grow_to(body.size.round_up(512), 0)
  Device.write(8192 + half_size + 512, body)
  write_header([0, 4096], concat(["artstor3", start[8..40]]))
}

fn pairs_without_sections(edit batch: Cursor) -> List<u8> {
  var pairs = List<u8>(), sections = List<List<u8>>(), section_start = 0
  for _ in 0..batch.le32() {
    (first, second) = (batch.le32(), batch.le32())
    if second == 0 {
      pairs.extend(sections[first])
      section_start = pairs.size
      continue
    }

    pair = concat([first.le_bytes(), (second % (1 << 31)).le_bytes()])
    is_sections_last_repeat = second < first and section_start == pairs.size
    pairs.extend(pair)
    if is_sections_last_repeat {
      sections[sections.size - 1].extend(pair)
      section_start = pairs.size
    } else if second >= 1 << 31 {
      sections.push(pairs[section_start..])
      section_start = pairs.size
    }
  }

  pairs
}

fn write_header(copies: [Int], take sector: List<u8>) {
  sector.grow_to(504, 0)
  sector.put_le64(xxh.xxh64(sector))
  for at in copies { Device.write(at, sector) }
}
