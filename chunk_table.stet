// Where each stored chunk is, by its id.

import ./recipe { ChunkId, id_count }

// A container has at most 2 GiB, and holds four of the largest chunks.
pub const max_chunk_size = 1 << 29

// How a chunk's bytes are stored.
pub type Form =
  // As they are, since version 2 stored them. They may yet compress.
  | untried
  // As they are, since they don't compress.
  | plain
  // In this many bytes.
  | compressed(u32)

// The size and the fingerprint are of the original bytes. The fingerprint only narrows a search and
// detects decay. Different chunks may have the same one.
pub data Chunk { container: u32, offset: u32, size: u32, fingerprint: u32, form: Form = :untried }
  where size <= max_chunk_size and form.is_possible_for(size)

// A chunk is only compressed if that makes it smaller.
pub fn Form.is_possible_for(self, size: u32) -> Bool {
  if self is :compressed(stored_size) { 0 < stored_size < size } else { true }
}

pub fn Chunk.is_compressed(self) -> Bool { @form is :compressed(_) }

// The bytes that it takes in its container.
pub fn Chunk.stored_size(self) -> Size {
  claim result <= @size

  if @form is :compressed(stored_size) { stored_size } else { @size }
}

pub data Entry { id: ChunkId, chunk: Chunk }

// No chunk is empty, so a size of 0 can mark a slot that's not in use.
const vacant = Chunk { container: 0, offset: 0, size: 0, fingerprint: 0 }

pub type ChunkTable {
  slots: List<Chunk> = [],
  pub readonly count: Int = 0,
  pub readonly compressed_count: Int = 0,
  pub readonly total_size: Int = 0,
  pub readonly stored_size: Int = 0,
}
  claim @count == @slots.count(chunk => chunk.size > 0)
  claim @compressed_count == @slots.count(chunk => chunk.is_compressed())
  claim @total_size == @slots.sum(chunk => Int(chunk.size))
  claim @stored_size == @slots.sum(chunk => chunk.stored_size())
  claim @slots.size <= id_count

pub fn ChunkTable.new() -> ChunkTable { ChunkTable {} }

pub fn ChunkTable.get(self, id: ChunkId) -> Chunk? {
  if id < @slots.size and @slots[id].size > 0 { @slots[id] } else { none }
}

// The size of a chunk, or 0 if there's none with this id.
pub spec fn ChunkTable.size_of(self, id: Int) -> Int {
  if 0 <= id < @slots.size { Int(@slots[id].size) } else { 0 }
}

pub spec fn ChunkTable.stored_size_of(self, id: Int) -> Int {
  if 0 <= id < @slots.size { @slots[id].stored_size() } else { 0 }
}

// The same chunks are stored, though they may have moved or been compressed.
pub spec fn ChunkTable.has_same_chunks(self, other: ChunkTable) -> Bool {
  @count == other.count
    and @total_size == other.total_size
    and every id: ChunkId { @size_of(id) == other.size_of(id) }
}

pub spec fn ChunkTable.has_same_stored_sizes(self, other: ChunkTable) -> Bool {
  @stored_size == other.stored_size
    and every id: ChunkId { @stored_size_of(id) == other.stored_size_of(id) }
}

// All of the other table's chunks are here, just as they are there.
pub spec fn ChunkTable.includes(self, other: ChunkTable) -> Bool {
  every id: ChunkId { not other.has(id) or @get(id) == other.get(id) }
}

pub spec fn ChunkTable.has(self, id: ChunkId) -> Bool { @get(id) is not none }

// Returns a chunk that has to be there.
pub fn ChunkTable.at(self, id: ChunkId) -> Chunk {
  @get(id) else panic("only the ids of stored chunks are kept")
}

// Returns how many ids below the highest aren't in use.
pub fn ChunkTable.gaps(self) -> Int { @slots.size - @count }

// Stores a new chunk after all the others. Filling the gaps would break a recipe into many runs.
pub fn ChunkTable.add(edit self, chunk: Chunk) -> ChunkId {
  require chunk.size > 0
  claim (old self).get(result) is none and @get(result) == some(chunk)
  claim every other: ChunkId { other == result or @get(other) == (old self).get(other) }

  id = u32(@slots.size)
  @put(id, chunk)
  id
}

// Says where a chunk is, whether it's new or has moved.
pub fn ChunkTable.put(edit self, id: ChunkId, chunk: Chunk) {
  require chunk.size > 0
  claim @get(id) == some(chunk)
  claim every other: ChunkId { other == id or @get(other) == (old self).get(other) }
  claim if (old self).size_of(id) == chunk.size { @has_same_chunks(old self) }

  @slots.grow_to(Int(id) + 1, vacant)
  if @slots[id].size == 0 { @count += 1 }
  @compressed_count += Int(chunk.is_compressed()) - Int(@slots[id].is_compressed())
  @total_size += Int(chunk.size) - Int(@slots[id].size)
  @stored_size += chunk.stored_size() - @slots[id].stored_size()
  @slots[id] = chunk
}

pub fn ChunkTable.remove(edit self, id: ChunkId) -> Chunk? {
  claim result == (old self).get(id) and @get(id) is none
  claim every other: ChunkId { other == id or @get(other) == (old self).get(other) }

  chunk = try @get(id)
  @slots[id] = vacant
  @count -= 1
  @compressed_count -= Int(chunk.is_compressed())
  @total_size -= chunk.size
  @stored_size -= chunk.stored_size()
  while @slots.last()?.size == 0 { _ = @slots.pop() }
  chunk
}

// Gives the chunks the lowest ids, in the same order. Returns each one's new id, by its old one.
pub fn ChunkTable.close_gaps(edit self) -> List<ChunkId> {
  claim (old self).becomes(self, result) and @gaps() == 0
  claim (old self).are_kept_apart_by(result)

  var new_ids = List<ChunkId>(), kept = List<Chunk>()
  for at, chunk in @slots {
    invariant new_ids.size == at
    invariant every id in 0..at {
      if @slots[id].size > 0 {
        kept.get(new_ids[id]) == @slots[id]
          and new_ids[id] + 1 == if id + 1 < at { Int(new_ids[id + 1]) } else { kept.size }
      }
    }

    invariant every later in 0..at {
      every id in 0..later { @slots[id].size == 0 or new_ids[id] < new_ids[later] }
    }

    new_ids.push(u32(kept.size))
    if chunk.size > 0 { kept.push(chunk) }
  }

  @slots = kept
  new_ids
}

// The other table has just these chunks under their new ids, and neighbors are still neighbors.
pub spec fn ChunkTable.becomes(self, other: ChunkTable, new_ids: [ChunkId]) -> Bool {
  (every id: ChunkId {
    if @has(id) { id < new_ids.size and other.get(new_ids[id]) == @get(id) }
  })
    and (every id in 1..new_ids.size {
      if @size_of(id - 1) > 0 { new_ids[id] == new_ids[id - 1] + 1 }
    })
    and every new: ChunkId {
      if other.has(new) {
        any id in 0..new_ids.size { @size_of(id) > 0 and new_ids[id] == new }
      }
    }
}

// No two chunks get the same new id.
pub spec fn ChunkTable.are_kept_apart_by(self, new_ids: [ChunkId]) -> Bool {
  every later in 0..new_ids.size {
    every id in 0..later { @size_of(id) == 0 or new_ids[id] < new_ids[later] }
  }
}

// Visits the stored chunks in the order of their ids.
pub fn ChunkTable.each(self, visit: fn(ChunkId, Chunk)) {
  for id, chunk in @slots {
    if chunk.size > 0 { visit(u32(id), chunk) }
  }
}

pub fn ChunkTable.entries_where(self, is_wanted: fn(Chunk) -> Bool) -> List<Entry> {
  claim every entry in result { @get(entry.id) == some(entry.chunk) }
  claim result.size == @slots.count(chunk => chunk.size > 0 and is_wanted(chunk))
  claim result.count(entry => entry.chunk.is_compressed())
    == @slots.count(chunk => chunk.is_compressed() and is_wanted(chunk))

  var entries = List<Entry>()
  @each((id, chunk) => if is_wanted(chunk) { entries.push(Entry { id, chunk }) })
  entries
}

pub fn ChunkTable.entries(self) -> List<Entry> {
  claim result.size == @count
  claim result.count(entry => entry.chunk.is_compressed()) == @compressed_count

  @entries_where(_ => true)
}

pub proof fn stored_size_by_ids(chunks: ChunkTable) {
  claim chunks.stored_size == range_list(0, id_count).sum(id => chunks.stored_size_of(id))

  prove chunks.stored_size == range_list(0, chunks.slots.size).sum(id => chunks.stored_size_of(id))
}

pub proof fn same_chunks_same_counts(a: ChunkTable, b: ChunkTable) {
  require every id: ChunkId { a.get(id) == b.get(id) }
  claim a.count == b.count and a.compressed_count == b.compressed_count

  count_by_ids(a)
  count_by_ids(b)
}

spec fn ChunkTable.has_compressed(self, id: Int) -> Bool { @stored_size_of(id) < @size_of(id) }

proof fn count_by_ids(chunks: ChunkTable) {
  claim chunks.count == range_list(0, id_count).count(id => chunks.size_of(id) > 0)
  claim chunks.compressed_count == range_list(0, id_count).count(id => chunks.has_compressed(id))

  prove chunks.compressed_count
    == range_list(0, chunks.slots.size).count(id => chunks.has_compressed(id))
  prove chunks.count == range_list(0, chunks.slots.size).count(id => chunks.size_of(id) > 0)
}
