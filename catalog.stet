// All that the journal records: the saved files, their references, and where the chunks are.

part proofs/catalog

import ./batch { Batch, places }
import ./batch_size {
  empty_size, entry_size, extra_if_compressed, file_size, has_section, spec_file_size,
  spec_files_size,
}
import ./chunk_table { Chunk, ChunkTable, Entry, stored_size_by_ids }
import ./recipe { ChunkId, Recipe, Run, Section, id_count }
import ./references { References, are_renumbered, is_only_used_by, is_used }
import ./section_table { grows_by_new_sections, renumbering_keeps_size, size_follows_files }

pub type Catalog {
  // While a save is under way, this also has its new chunks, which nothing refers to yet.
  pub chunks: ChunkTable,

  pub readonly references: References,

  // The bytes that the files take in a snapshot, apart from what their sections add.
  files_size: Int,
}
  claim @files_size == spec_files_size(@references.files)

// No chunk that a file uses is missing, and none has leaked.
pub spec fn Catalog.has_just_used_chunks(self) -> Bool {
  every id: ChunkId { @chunks.has(id) == is_used(@references.files, id) }
}

// The same, but for the chunks of some files that are about to be added.
pub spec fn Catalog.is_ready_for(self, saved: Map<Text, Recipe>) -> Bool {
  every id: ChunkId {
    @chunks.has(id) == (is_used(@references.files, id) or is_used(saved, id))
  }
}

// The files and the chunks are the same, though chunks may have moved or been compressed.
pub spec fn Catalog.has_same_contents(self, other: Catalog) -> Bool {
  identical(@references, other.references) and @chunks.has_same_chunks(other.chunks)
}

// The same, and no chunk's stored size has grown, or has even changed unless it `compresses`.
pub spec fn Catalog.is_repacked_from(self, other: Catalog, compresses: Bool) -> Bool {
  @has_same_contents(other)
    and (compresses or @chunks.has_same_stored_sizes(other.chunks))
    and every id: ChunkId {
      @chunks.stored_size_of(id) <= other.chunks.stored_size_of(id)
    }
}

pub fn Catalog.new() -> Catalog {
  claim result.has_just_used_chunks()

  Catalog { chunks: ChunkTable(), references: References(), files_size: 0 }
}

// Deletes some files and then adds others. Returns the chunks that this has freed.
pub fn Catalog.change_files(
  edit self,
  deleted: Set<Text>,
  saved: Map<Text, Recipe>,
) -> List<Chunk> {
  claim has_changed(old @references.files, @references.files, deleted, saved)

  // A chunk that a saved file uses is never freed, and one that has lost its last user always is.
  claim every id: ChunkId {
    if is_used(@references.files, id) { @chunks.get(id) == (old @chunks).get(id) }
  }

  claim every id: ChunkId {
    if is_used(old @references.files, id) and not is_used(@references.files, id) {
      @chunks.get(id) is none
    }
  }

  // The new files have their chunks, and no other chunk gains a user or is touched.
  claim every id: ChunkId {
    if is_used(saved, id) {
      is_used(@references.files, id)
    } else if not is_used(old @references.files, id) {
      not is_used(@references.files, id) and @chunks.get(id) == (old @chunks).get(id)
    } else {
      true
    }
  }

  claim if (old self).is_ready_for(saved) { @has_just_used_chunks() }

  claim if deleted.is_empty() and saved.is_empty() { identical(self, old self) }

  claim if saved.is_empty() {
    old @chunks.stored_size - @chunks.stored_size == (old self).bytes_only_used_by(deleted)
  } by {
    prove every id: ChunkId {
      is_only_used_by(old @references.files, deleted, id)
        == (is_used(old @references.files, id) and not is_used(@references.files, id))
    }

    deletion_frees(old self, self, deleted)
  }

  claim @spec_snapshot_size() <= (old self).spec_snapshot_size_after(deleted, saved)
  claim if every id: ChunkId {
    not is_used(old @references.files, id) or is_used(@references.files, id)
  } {
    identical(@chunks, old @chunks)
  }

  // A new version may share chunks with the one it replaces, so none is freed until it's in.
  released = @remove_files(deleted)
  @add_files(saved)
  proof grows_by_new_sections(old @references.sections, @references.sections, saved)
  free_unreferenced(edit @chunks, @references, released)
}

// These files have been deleted, and those saved, and the rest are as they were.
pub spec fn has_changed(
  before: Map<Text, Recipe>,
  after: Map<Text, Recipe>,
  deleted: Set<Text>,
  saved: Map<Text, Recipe>,
) -> Bool {
  every name: Text {
    after.get(name) == changed_file(before, name, deleted, saved)
  }
}

pub spec fn changed_file(
  before: Map<Text, Recipe>,
  name: Text,
  deleted: Set<Text>,
  saved: Map<Text, Recipe>,
) -> Recipe? {
  if saved.has(name) {
    saved.get(name)
  } else if deleted.has(name) {
    none
  } else {
    before.get(name)
  }
}

// Returns the chunks that have lost a reference.
fn Catalog.remove_files(edit self, names: Set<Text>) -> List<Run> {
  claim identical(@chunks, old @chunks)
  claim if names.is_empty() { identical(self, old self) }
  claim every name: Text {
    @references.files.get(name)
      == if names.has(name) { none } else { (old @references.files).get(name) }
  }

  claim every name, recipe in old @references.files {
    not names.has(name) or every run in recipe.runs() { result.has(run) }
  }

  claim every run in result {
    any _, recipe in old @references.files { recipe.runs().has(run) }
  }

  claim @files_size == old @files_size - spec_named_files_size(old @references.files, names.keys())

  spec before = @references.files
  var released = List<Run>()
  for name in names {
    invariant every other: Text {
      @references.files.get(other)
        == if names.has(other) and not _rest.has(other) { none } else { before.get(other) }
    }

    invariant every other, recipe in before {
      @references.files.has(other) or every run in recipe.runs() { released.has(run) }
    }

    invariant every run in released {
      any _, recipe in before { recipe.runs().has(run) }
    }

    recipe = @references.remove(name) else panic("a batch only deletes files that exist")
    @files_size -= file_size(name, recipe)
    released.append(recipe.run_list())
  }

  released
}

fn Catalog.add_files(edit self, files: Map<Text, Recipe>) {
  claim identical(@chunks, old @chunks)
  claim if files.is_empty() { identical(self, old self) }
  claim every name: Text {
    @references.files.get(name)
      == if files.has(name) { files.get(name) } else { (old @references.files).get(name) }
  }

  claim every name, _ in files { not (old @references.files).has(name) }

  claim @files_size == old @files_size + spec_files_size(files)

  for name, recipe in files {
    @references.add(name, recipe)
    @files_size += file_size(name, recipe)
  }
}

// Frees the chunks in these runs that no file uses, and returns them.
fn free_unreferenced(edit chunks: ChunkTable, references: References, runs: [Run]) -> List<Chunk> {
  claim every id: ChunkId {
    chunks.get(id) == if is_garbage(references, runs, id) { none } else { (old chunks).get(id) }
  }

  claim if every id: ChunkId { not is_garbage(references, runs, id) } {
    identical(chunks, old chunks)
  }

  claim chunks.count <= (old chunks).count
  claim chunks.compressed_count <= (old chunks).compressed_count

  var freed = List<Chunk>()
  for run in runs {
    spec before = chunks
    for id in run.first..run.end {
      invariant every other: ChunkId {
        chunks.get(other)
          == if run.first <= other < id and not is_used(references.files, other) {
            none
          } else {
            before.get(other)
          }
      }

      if not references.is_referenced(id) and chunks.remove(id) is some(chunk) { freed.push(chunk) }
    }
  }

  freed
}

spec fn is_garbage(references: References, runs: [Run], id: Int) -> Bool {
  not is_used(references.files, id) and any run in runs { run.covers(id) }
}

// Says where a stored chunk is now, and in what form.
pub fn Catalog.move(edit self, entry: Entry) {
  proved require @chunks.size_of(entry.id) == entry.chunk.size
  claim @has_same_contents(old self)
  claim if (old self).has_just_used_chunks() { @has_just_used_chunks() }
  claim if (old @chunks).stored_size_of(entry.id) == entry.chunk.stored_size() {
    @chunks.has_same_stored_sizes(old @chunks)
  }

  claim every id: ChunkId {
    @chunks.stored_size_of(id)
      == if id == entry.id { entry.chunk.stored_size() } else { (old @chunks).stored_size_of(id) }
  }

  // The snapshot only grows if the chunk has been compressed.
  claim @spec_snapshot_size()
    <= (old self).spec_snapshot_size()
      + if entry.chunk.stored_size() < (old @chunks).stored_size_of(entry.id) { 4 } else { 0 }

  @chunks.put(entry.id, entry.chunk)
}

// A gap in the ids takes as much memory as a chunk's entry. Renumbering takes time for the whole
// snapshot, so it waits until the gaps outweigh that.
pub fn Catalog.has_many_gaps(self) -> Bool { @chunks.gaps() * entry_size > @snapshot_size() }

// Closes the gaps that freed chunks have left in the ids.
pub fn Catalog.renumber(edit self) {
  proved require @has_just_used_chunks()
  claim @has_just_used_chunks() and @chunks.gaps() == 0
  claim @spec_snapshot_size() == (old self).spec_snapshot_size()
    and @chunks.total_size == old @chunks.total_size
    and @chunks.stored_size == old @chunks.stored_size
  claim every name: Text {
    @has_file(name, (old @references.files).get(name), old @chunks)
  }

  spec before = self
  new_ids = @chunks.close_gaps()
  @references = @references.renumbered(new_ids)
  proof renumbering_keeps_files(before, self, new_ids)
  proof renumbering_keeps_sections(before, self, new_ids)
}

// The file is the same chunks that this recipe is in another table, whatever their ids are now. If
// there's no recipe, there's no such file.
pub spec fn Catalog.has_file(self, name: Text, recipe: Recipe?, chunks: ChunkTable) -> Bool {
  opaque

  expected = recipe else return not @references.files.has(name)
  @references.files.get(name) is some(found)
    and found.runs().size == expected.runs().size
    and every at, run in expected.runs() { is_same_run(run, chunks, found.runs()[at], @chunks) }
}

spec fn is_same_run(a: Run, a_chunks: ChunkTable, b: Run, b_chunks: ChunkTable) -> Bool {
  a.has_shape_of(b) and every in_a: ChunkId {
    every in_b: ChunkId {
      if a.covers(in_a) and in_b - b.first == in_a - a.first {
        a_chunks.get(in_a) == b_chunks.get(in_b)
      }
    }
  }
}

// The stored bytes of the chunks that only these files use.
pub spec fn Catalog.bytes_only_used_by(self, names: Set<Text>) -> Int {
  range_list(0, id_count).sum(id => @size_if_only_used_by(names, id))
}

spec fn Catalog.size_if_only_used_by(self, names: Set<Text>, id: Int) -> Int {
  if is_only_used_by(@references.files, names, id) { @chunks.stored_size_of(id) } else { 0 }
}

pub fn Catalog.exclusive_size(self, names: Set<Text>) -> Int {
  claim result == @bytes_only_used_by(names)

  ids = @references.only_used_by(names)
  proof sum_of_sorted_ids(ids, id_count, id => @size_if_only_used_by(names, id))
  ids.sum(id => @chunks.at(id).stored_size())
}

pub fn Catalog.content_size(self, recipe: Recipe) -> Int {
  var size = 0
  recipe.each_chunk(id => { size += @chunks.at(id).size })
  size
}

// Returns one batch that turns an empty catalog into this one.
pub fn Catalog.snapshot(self) -> Batch {
  claim if result.encode() returns bytes { bytes.size == @spec_snapshot_size() }

  proof size_follows_files(@references.sections, @references.files)
  Batch { placed: @chunks.entries(), saved: @references.files }
}

// Returns how many bytes a snapshot takes.
pub fn Catalog.snapshot_size(self) -> Int {
  claim result == @spec_snapshot_size()

  entries_size = @chunks.count * entry_size + @chunks.compressed_count * extra_if_compressed
  empty_size + entries_size + @files_size + @references.sections.size
}

pub spec fn Catalog.spec_snapshot_size(self) -> Int {
  12
    + 20 * @chunks.count
    + 4 * @chunks.compressed_count
    + spec_files_size(@references.files)
    + @references.sections.size
}

// Returns how much larger these files would make a snapshot.
pub fn Catalog.added_size(self, saved: Map<Text, Recipe>) -> Int {
  claim result == @spec_added_size(saved)

  var size = 0
  for name, recipe in saved { size += file_size(name, recipe) }
  prove size == spec_files_size(saved)  // Without this step, the proof needs a long search.
  size + @references.sections.new_sections_size(saved)
}

pub spec fn Catalog.spec_added_size(self, saved: Map<Text, Recipe>) -> Int {
  spec_files_size(saved) + @references.sections.spec_new_sections_size(saved)
}

// The most that a snapshot takes once these files have been deleted, and those saved.
pub spec fn Catalog.spec_snapshot_size_after(
  self,
  deleted: Set<Text>,
  saved: Map<Text, Recipe>,
) -> Int {
  @spec_snapshot_size()
    - spec_named_files_size(@references.files, deleted.keys())
    + @spec_added_size(saved)
}

// The `files_size` of just the files that have these names.
spec fn spec_named_files_size(files: Map<Text, Recipe>, names: [Text]) -> Int {
  opaque

  claim result >= 0

  names.sum(name => if files.get(name) is some(recipe) { spec_file_size(name, recipe) } else { 0 })
}

// Applies a batch from the journal. Returns false if it doesn't follow from the ones before it, and
// the catalog is then of no use.
pub fn Catalog.replay(edit self, batch: Batch) -> Bool {
  claim if result and (old self).has_just_used_chunks() { @has_just_used_chunks() }
  claim if result {
    has_changed(old @references.files, @references.files, batch.deleted, batch.saved)
  }

  spec before = @chunks
  for at, entry in batch.placed {
    invariant every id: ChunkId {
      @chunks.has(id) == (before.has(id) or places(batch.placed[..at], id))
    }

    if entry.chunk.size == 0 { return false }
    @chunks.put(entry.id, entry.chunk)
  }

  for name in batch.deleted {
    if not @references.files.has(name) { return false }
  }

  for name, recipe in batch.saved {
    invariant every other, done in batch.saved { _rest.has(other) or @has_chunks_of(done) }

    if @references.files.has(name) and not batch.deleted.has(name) { return false }
    if not recipe.is_well_formed() or not @has_chunks_of(recipe) { return false }
  }

  _ = @change_files(batch.deleted, batch.saved)

  // No deletion would ever free a chunk that came without a user.
  batch.placed.all(entry => @references.is_referenced(entry.id))
}

fn Catalog.has_chunks_of(self, recipe: Recipe) -> Bool {
  claim if result {
    every id: ChunkId { not recipe.uses(id) or @chunks.has(id) }
  }

  for run in recipe.run_list() {
    for id in run.first..run.end {
      if @chunks.get(id) is none { return false }
    }
  }

  true
}
