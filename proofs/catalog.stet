// Lemmas about the sizes of a catalog's chunks.

part of catalog

// A sum over a range is the sum over those of its ids that add anything.
proof fn sum_of_sorted_ids(ids: [ChunkId], end: Int, amount: fn(Int) -> Int) {
  require 0 <= end <= id_count and every id in ids { id < end }
  require every at in 1..ids.size { ids[at - 1] < ids[at] }
  require every id in 0..end { ids.has(u32(id)) or amount(id) == 0 }
  claim ids.sum(id => amount(id)) == range_list(0, end).sum(amount)

  if ids.last() is some(last) {
    sum_of_sorted_ids(ids[..ids.size - 1], last, amount)
    prove range_list(last + 1, end).sum(amount) == 0
  }
}

// A deletion takes the bytes of the chunks that only its files used off the total.
proof fn deletion_frees(before: Catalog, after: Catalog, names: Set<Text>) {
  require every id in 0..id_count {
    after.chunks.size_of(id) == before.chunks.size_of(id) - before.size_if_only_used_by(names, id)
  }

  claim before.chunks.total_size - after.chunks.total_size == before.bytes_only_used_by(names)

  total_size_by_ids(before.chunks)
  total_size_by_ids(after.chunks)
}
