// All that the journal records: the saved files, their references, and where the chunks are.

import ./batch { Batch, empty_size, entry_size, file_size }
import ./chunk_table { Chunk, ChunkTable }
import ./recipe { ChunkId, Recipe, Run }
import ./references { References, is_only_used_by, is_used }

pub type Catalog {
  // While a save is under way, this also has its new chunks, which nothing refers to yet.
  pub chunks: ChunkTable,

  pub readonly references: References,

  // The bytes that the files take in a snapshot.
  files_size: Int,
}

pub fn Catalog.new() -> Catalog {
  Catalog { chunks: ChunkTable(), references: References(), files_size: 0 }
}

// Deletes some files and then adds others. Returns the chunks that this has freed.
pub fn Catalog.change_files(
  edit self,
  deleted: Set<Text>,
  saved: Map<Text, Recipe>,
) -> List<Chunk> {
  claim every name: Text {
    @references.files.get(name)
      == if saved.has(name) {
        saved.get(name)
      } else if deleted.has(name) {
        none
      } else {
        (old @references.files).get(name)
      }
  }

  // A chunk that a saved file uses is never freed, and one that has lost its last user always is.
  claim every id: ChunkId {
    if is_used(@references.files, id) { @chunks.get(id) == (old @chunks).get(id) }
  }

  claim every id: ChunkId {
    if is_used(old @references.files, id) and not is_used(@references.files, id) {
      @chunks.get(id) is none
    }
  }

  // A new version may share chunks with the one it replaces, so none is freed until it's in.
  released = @remove_files(deleted)
  @add_files(saved)
  free_unreferenced(edit @chunks, @references, released)
}

// Returns the chunks that have lost a reference.
fn Catalog.remove_files(edit self, names: Set<Text>) -> List<Run> {
  claim identical(@chunks, old @chunks)
  claim every name: Text {
    @references.files.get(name)
      == if names.has(name) { none } else { (old @references.files).get(name) }
  }

  claim every name, recipe in old @references.files {
    not names.has(name) or every run in recipe.runs { result.has(run) }
  }

  spec before = @references.files
  var released = List<Run>()
  for name in names {
    invariant every other: Text {
      @references.files.get(other)
        == if names.has(other) and not _rest.has(other) { none } else { before.get(other) }
    }

    invariant every other, recipe in before {
      @references.files.has(other) or every run in recipe.runs { released.has(run) }
    }

    recipe = @references.remove(name) else panic("a batch only deletes files that exist")
    @files_size -= file_size(name, recipe)
    released.extend(recipe.runs)
  }

  released
}

fn Catalog.add_files(edit self, files: Map<Text, Recipe>) {
  claim identical(@chunks, old @chunks)
  claim every name: Text {
    @references.files.get(name)
      == if files.has(name) { files.get(name) } else { (old @references.files).get(name) }
  }

  claim every name, _ in files { not (old @references.files).has(name) }

  spec before = @references.files
  for name, recipe in files {
    invariant every other: Text {
      @references.files.get(other)
        == if files.has(other) and not _rest.has(other) {
          files.get(other)
        } else {
          before.get(other)
        }
    }

    @references.add(name, recipe)
    @files_size += file_size(name, recipe)
  }
}

// Frees the chunks in these runs that no file uses, and returns them.
fn free_unreferenced(edit chunks: ChunkTable, references: References, runs: [Run]) -> List<Chunk> {
  claim every id: ChunkId {
    chunks.get(id) == if is_garbage(references, runs, id) { none } else { (old chunks).get(id) }
  }

  var freed = List<Chunk>()
  for run in runs {
    spec before = chunks
    for id in run.first..run.end {
      invariant every other: ChunkId {
        chunks.get(other)
          == if run.first <= other < id and not is_used(references.files, other) {
            none
          } else {
            before.get(other)
          }
      }

      if not references.is_referenced(id) and chunks.remove(id) is some(chunk) { freed.push(chunk) }
    }
  }

  freed
}

spec fn is_garbage(references: References, runs: [Run], id: Int) -> Bool {
  not is_used(references.files, id) and any run in runs { run.covers(id) }
}

// Returns the bytes of the chunks that only these files use.
pub fn Catalog.exclusive_size(self, names: Set<Text>) -> Int {
  @references.only_used_by(names).sum(id => Int(@chunks.at(id).size))
}

pub fn Catalog.content_size(self, recipe: Recipe) -> Int {
  var size = 0
  recipe.each_chunk(id => { size += @chunks.at(id).size })
  size
}

// Returns one batch that turns an empty catalog into this one.
pub fn Catalog.snapshot(self) -> Batch {
  Batch { placed: @chunks.entries(), saved: @references.files }
}

pub fn Catalog.snapshot_size(self) -> Int { empty_size + @chunks.count * entry_size + @files_size }

// Applies a batch from the journal. Returns false if it doesn't follow from the ones before it, and
// the catalog is then of no use.
pub fn Catalog.replay(edit self, batch: Batch) -> Bool {
  for entry in batch.placed {
    if entry.chunk.size == 0 { return false }
    @chunks.put(entry.id, entry.chunk)
  }

  for name in batch.deleted {
    if not @references.files.has(name) { return false }
  }

  for name, recipe in batch.saved {
    if @references.files.has(name) and not batch.deleted.has(name) { return false }
    if not @has_chunks_of(recipe) { return false }
  }

  _ = @change_files(batch.deleted, batch.saved)
  true
}

fn Catalog.has_chunks_of(self, recipe: Recipe) -> Bool {
  for run in recipe.runs {
    for id in run.first..run.end {
      if @chunks.get(id) is none { return false }
    }
  }

  true
}
