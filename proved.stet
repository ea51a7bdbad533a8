// Laws about several calls. This file is only here for its proofs.

import ./artstore { Store }
import ./catalog { Catalog }
import ./recipe { ChunkId }
import ./references { is_used }

// Of the chunks that files use, a deletion frees exactly those that its prediction counted.
pub fn predict_then_delete(edit catalog: Catalog, names: Set<Text>) -> List<ChunkId> {
  claim every id: ChunkId {
    if is_used(old catalog.references.files, id) {
      catalog.chunks.get(id) == if result.has(id) { none } else { (old catalog.chunks).get(id) }
    }
  }

  predicted = catalog.references.only_used_by(names)
  _ = catalog.change_files(names, Map())
  predicted
}

// A deletion frees the number of bytes that was predicted, and the store shrinks by that many.
pub fn predict_then_measure(edit store: Store, names: [Text]) -> Savings {
  claim if succeeds { result.predicted == result.reported == result.measured }

  before = store.stats().stored_bytes
  predicted = store.freed_by_deleting(names)
  reported = store.delete(names)
  Savings { predicted, reported, measured: before - store.stats().stored_bytes }
}

pub data Savings { predicted: Int, reported: Int, measured: Int }

// `save_from` is generic, so it's only proved for the sources that something gives it. This one may
// give any pieces, and fail at any point.
pub fn save_from_any_source(edit store: Store, name: Str) {
  store.save_from(name, () => Source.next_piece())
}

pub port Source {
  next_piece() -> List<u8>? fails SourceFailed
}

pub data SourceFailed {}

// The same goes for `read_with`, and a consumer that may fail at any piece.
pub fn read_to_any_sink(store: Store, name: Str) {
  store.read_with(name, piece => Sink.consume(piece))
}

pub port Sink {
  consume(piece: [u8]) fails SinkFailed
}

pub data SinkFailed {}
