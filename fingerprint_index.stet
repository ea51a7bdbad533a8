// Finds the chunks that have a fingerprint.
//
// This is a hash table with linear probing. A slot holds nothing but an id, in four bytes, since
// the chunk table has the fingerprint already. So nothing has to be removed either: a freed chunk's
// slot matches no search, and is dropped when the table next fills up and is rebuilt.

import ./chunk_table { ChunkTable }
import ./recipe { ChunkId }

const empty: ChunkId = 0xffff_ffff

pub type FingerprintIndex { slots: List<ChunkId>, filled: Size } where slots.size.is_power_of_two()

// Returns an index of every chunk in the table, which is at most half full.
pub fn FingerprintIndex.of(chunks: ChunkTable) -> FingerprintIndex {
  var size = 16
  while size < 2 * chunks.count { size *= 2 }
  var index = FingerprintIndex { slots: List.filled(size, empty), filled: 0 }
  chunks.each((id, chunk) => index.insert(id, chunk.fingerprint))
  index
}

// Adds a chunk that's already in the table.
pub fn FingerprintIndex.add(edit self, id: ChunkId, chunks: ChunkTable) {
  @insert(id, chunks.at(id).fingerprint)
  if 4 * @filled > 3 * @slots.size { self = FingerprintIndex.of(chunks) }
}

// Returns the chunks with this fingerprint. There's seldom more than one.
pub fn FingerprintIndex.find(self, fingerprint: u32, chunks: ChunkTable) -> List<ChunkId> {
  var found = List<ChunkId>(), at = @wrap(fingerprint)
  while @slots[at] != empty {
    if chunks.get(@slots[at])?.fingerprint == fingerprint { found.push_unique(@slots[at]) }
    at = @wrap(at + 1)
  }

  found
}

fn FingerprintIndex.insert(edit self, id: ChunkId, fingerprint: u32) {
  var at = @wrap(fingerprint)
  while @slots[at] != empty {
    if @slots[at] == id { return }  // An earlier chunk with this id left a slot that will do.
    at = @wrap(at + 1)
  }

  @slots[at] = id
  @filled += 1
}

fn FingerprintIndex.wrap(self, position: Size) -> Size { position & (@slots.size - 1) }
