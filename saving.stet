// Saving files: cutting them into chunks, and storing the ones that are new.

part of artstore

// A save that hasn't been committed.
type Draft { batch: Batch = Batch {}, buffer: List<u8> = [] }

// Saves a file, in place of any that has its name.
pub fn Store.save(edit self, name: Str, contents: [u8]) fails DeviceFailed | Error uses Device {
  @save_batch((edit store, edit draft) => store.add_file(name, contents, edit draft))
}

// Commits the files that `fill` adds, or else takes back their chunks.
fn Store.save_batch<E>(edit self, fill: fn(edit Store, edit Draft) fails E) {
  @check_not_stale()
  @repack_mostly_dead()  // A crash may have interrupted the last one.
  head = @containers.head
  var draft = Draft {}
  @is_stale = true
  {
    fill(edit self, edit draft)
    @check_journal_room(draft.batch)
  } catch e {
    // Neither the journal nor a live chunk has been touched, even if the device is what failed.
    for entry in draft.batch.placed {
      _ = @catalog.chunks.remove(entry.id)
      @containers.release(entry.chunk)
    }

    @containers.rewind(head)
    @is_stale = false
    fail e
  }

  for name, _ in draft.batch.saved {
    if @catalog.references.files.has(name) { draft.batch.deleted.add(name) }
  }

  @commit(draft.batch)
  @is_stale = false
  @repack_mostly_dead()
}

// As long as a snapshot fits in the journal, any later deletion can be recorded.
fn Store.check_journal_room(self, batch: Batch) {
  var size = @catalog.snapshot_size()
  for name, recipe in batch.saved { size += file_size(name, recipe) }
  if size > @journal.max_snapshot_size() { fail Error.journal_full }
}

fn Store.add_file(edit self, name: Str, contents: [u8], edit draft: Draft) {
  var recipe = Recipe {}, at = 0
  while at < contents.size {
    size = @chunker.first_chunk_size(contents[at..])
    recipe.push(@store_chunk(contents[at..at + size], edit draft))
    at += size
  }

  draft.batch.saved[name] = recipe
}

// Returns a chunk that has these bytes, which is only new if there wasn't one.
fn Store.store_chunk(edit self, bytes: [u8], edit draft: Draft) -> ChunkId {
  fingerprint = fingerprint_of(bytes)
  if @find_copy(bytes, fingerprint, edit draft.buffer) is some(id) { return id }

  chunk = @containers.add(bytes, fingerprint)
  id = @catalog.chunks.add(chunk)
  @index.add(id, @catalog.chunks)
  draft.batch.placed.push(Entry { id, chunk })
  id
}

// Returns a stored chunk whose bytes have just compared equal to these.
fn Store.find_copy(self, bytes: [u8], fingerprint: u32, edit buffer: List<u8>) -> ChunkId? {
  buffer.grow_to(bytes.size, 0)
  for id in @index.find(fingerprint, @catalog.chunks) {
    chunk = @catalog.chunks.at(id)
    if chunk.size != bytes.size { continue }
    @containers.read(chunk, edit buffer[..bytes.size])
    if buffer[..bytes.size] == bytes { return id }
  }

  none
}
