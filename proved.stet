// Laws about several calls. This file is only here for its proofs.

import ./catalog { Catalog }
import ./recipe { ChunkId }
import ./references { is_used }

// Of the chunks that files use, a deletion frees exactly those that its prediction counted.
pub fn predict_then_delete(edit catalog: Catalog, names: Set<Text>) -> List<ChunkId> {
  claim every id: ChunkId {
    if is_used(old catalog.references.files, id) {
      catalog.chunks.get(id) == if result.has(id) { none } else { (old catalog.chunks).get(id) }
    }
  }

  predicted = catalog.references.only_used_by(names)
  _ = catalog.change_files(names, Map())
  predicted
}
