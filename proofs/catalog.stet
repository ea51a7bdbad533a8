// Lemmas about the sizes and the ids of a catalog's chunks.

part of catalog

// A sum over a range is the sum over those of its ids that add anything.
proof fn sum_of_sorted_ids(ids: [ChunkId], end: Int, amount: fn(Int) -> Int) {
  require 0 <= end <= id_count and every id in ids { id < end }
  require every at in 1..ids.size { ids[at - 1] < ids[at] }
  require every id in 0..end { ids.has(u32(id)) or amount(id) == 0 }
  claim ids.sum(id => amount(id)) == range_list(0, end).sum(amount)

  if ids.last() is some(last) {
    sum_of_sorted_ids(ids[..ids.size - 1], last, amount)
    prove range_list(last + 1, end).sum(amount) == 0
  }
}

// A deletion takes the bytes of the chunks that only its files used off the total.
proof fn deletion_frees(before: Catalog, after: Catalog, names: Set<Text>) {
  require every id in 0..id_count {
    after.chunks.stored_size_of(id)
      == before.chunks.stored_size_of(id) - before.size_if_only_used_by(names, id)
  }

  claim before.chunks.stored_size - after.chunks.stored_size == before.bytes_only_used_by(names)

  stored_size_by_ids(before.chunks)
  stored_size_by_ids(after.chunks)
}

proof fn renumbering_keeps_files(before: Catalog, after: Catalog, new_ids: [ChunkId]) {
  require before.has_just_used_chunks() and before.chunks.becomes(after.chunks, new_ids)
  require are_renumbered(before.references.files, after.references.files, new_ids)
  claim after.has_just_used_chunks()
  claim every name: Text {
    after.has_file(name, before.references.files.get(name), before.chunks)
  }

  prove every name: Text {
    if before.references.files.get(name) is some(was)
        and after.references.files.get(name) is some(now) {
      follows_ids(was, before.chunks, now, after.chunks, new_ids)
    }
  } by {
    recipe_follows_ids(
      before.references.files[name],
      before.chunks,
      after.references.files[name],
      after.chunks,
      new_ids,
    )
  }

  prove every id in 0..new_ids.size {
    if before.chunks.size_of(id) > 0 { is_used(after.references.files, new_ids[id]) }
  } by {
    prove before.chunks.has(u32(id))
  }

  prove every new: ChunkId {
    if is_used(after.references.files, new) { after.chunks.has(new) }
  }
}

spec fn follows_ids(
  was: Recipe,
  before: ChunkTable,
  now: Recipe,
  after: ChunkTable,
  new_ids: [ChunkId],
) -> Bool {
  now.runs().size == was.runs().size
    and (every at, run in was.runs() { is_same_run(run, before, now.runs()[at], after) })
    and (every id in 0..new_ids.size {
      if was.uses(id) { now.uses(new_ids[id]) }
    })
    and every new: ChunkId {
      if now.uses(new) { after.has(new) }
    }
}

proof fn recipe_follows_ids(
  was: Recipe,
  before: ChunkTable,
  now: Recipe,
  after: ChunkTable,
  new_ids: [ChunkId],
) {
  require before.becomes(after, new_ids) and was.becomes(now, new_ids)
  require every id: ChunkId {
    if was.uses(id) { before.has(id) }
  }

  claim follows_ids(was, before, now, after, new_ids)

  prove every at, run in was.runs() {
    is_same_run(run, before, now.runs()[at], after)
      and (every id in 0..new_ids.size {
        if run.covers(id) { now.runs()[at].covers(new_ids[id]) }
      })
      and every new: ChunkId {
        if now.runs()[at].covers(new) { after.has(new) }
      }
  } by {
    run_follows_ids(run, before, now.runs()[at], after, new_ids)
  }
}

proof fn run_follows_ids(
  was: Run,
  before: ChunkTable,
  now: Run,
  after: ChunkTable,
  new_ids: [ChunkId],
) {
  require before.becomes(after, new_ids)
  require new_ids.get(was.first) == now.first and was.has_shape_of(now)
  require every id: ChunkId {
    if was.covers(id) { before.has(id) }
  }

  claim is_same_run(was, before, now, after)
  claim every id in 0..new_ids.size {
    if was.covers(id) { now.covers(new_ids[id]) }
  }

  claim every new: ChunkId {
    if now.covers(new) { after.has(new) }
  } by {
    prove before.has(u32(new - now.first + was.first))
  }

  prove before.has(was.end - 1)

  counts_up(new_ids, was.first, was.end)
}

proof fn counts_up(ids: [ChunkId], first: Int, end: Int) {
  require 0 <= first < end <= ids.size
  require every at in first + 1..end { ids[at] == ids[at - 1] + 1 }
  claim every at in first..end { ids[at] == ids[first] + at - first }

  if first + 1 < end { counts_up(ids, first, end - 1) }
}

proof fn renumbering_keeps_sections(before: Catalog, after: Catalog, new_ids: [ChunkId]) {
  require before.has_just_used_chunks() and before.chunks.are_kept_apart_by(new_ids)
  require are_renumbered(before.references.files, after.references.files, new_ids)
  claim after.references.sections.size == before.references.sections.size

  prove every section in before.references.sections.sections() {
    every run in section.runs.value { before.chunks.has(run.first) }
  }

  sections_follow_ids(before.references.files, after.references.files, new_ids)
  spec old_sections = before.references.sections.sections()
  spec new_sections = after.references.sections.sections()
  prove every section: Section {
    old_sections.has(section) == has_section(before.references.files, section)
  }

  prove every section: Section {
    new_sections.has(section) == has_section(after.references.files, section)
  }

  prove every was in old_sections {
    any now in new_sections { was.becomes(now, new_ids) }
  } by {
    prove has_section(before.references.files, was)
  }

  prove every now in new_sections {
    any was in old_sections { was.becomes(now, new_ids) }
  } by {
    prove has_section(after.references.files, now)
  }

  prove every a in old_sections {
    every b in old_sections {
      every now in new_sections {
        if a.becomes(now, new_ids) and b.becomes(now, new_ids) { a == b }
      }
    }
  } by {
    sections_stay_apart(a, b, now, before.chunks, new_ids)
  }

  renumbering_keeps_size(before.references.sections, after.references.sections, new_ids)
}

proof fn sections_follow_ids(
  before: Map<Text, Recipe>,
  after: Map<Text, Recipe>,
  new_ids: [ChunkId],
) {
  require are_renumbered(before, after, new_ids)
  claim every was: Section {
    if has_section(before, was) {
      any now: Section { has_section(after, now) and was.becomes(now, new_ids) }
    }
  }

  claim every now: Section {
    if has_section(after, now) {
      any was: Section { has_section(before, was) and was.becomes(now, new_ids) }
    }
  }

  prove every name, recipe in before {
    after.get(name) is some(other)
      and recipe.becomes(other, new_ids)
      and every at, was in recipe.sections {
        has_section(after, other.sections[at]) and was.becomes(other.sections[at], new_ids)
      }
  }
}

proof fn sections_stay_apart(
  a: Section,
  b: Section,
  now: Section,
  chunks: ChunkTable,
  new_ids: [ChunkId],
) {
  require chunks.are_kept_apart_by(new_ids) and a.becomes(now, new_ids) and b.becomes(now, new_ids)
  require every run in a.runs.value { chunks.has(run.first) }
  require every run in b.runs.value { chunks.has(run.first) }
  claim a == b
}
