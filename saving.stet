// Saving files: cutting them into chunks, and storing the ones that are new.

part of artstore

// A save that hasn't been committed.
type Draft { batch: Batch = Batch {}, buffer: List<u8> = [] }

// The chunks that no saved file uses are just those that this draft has placed.
spec fn Store.can_take_back(self, draft: Draft) -> Bool {
  @is_stale and every id: ChunkId {
    if is_used(@catalog.references.files, id) {
      @catalog.chunks.has(id) and not places(draft.batch.placed, id)
    } else {
      @catalog.chunks.has(id) == places(draft.batch.placed, id)
    }
  }
}

// Each stored chunk has a user, and each user has its chunks, counting the draft's files and the
// one that's being cut.
spec fn Store.accounts_for(self, draft: Draft, recipe: Recipe) -> Bool {
  every id: ChunkId {
    @catalog.chunks.has(id)
      == (is_used(@catalog.references.files, id)
        or is_used(draft.batch.saved, id)
        or recipe.uses(id))
  }
}

// Saves a file, in place of any that has its name.
pub fn Store.save(edit self, name: Str, contents: [u8]) fails DeviceFailed | Error uses Device {
  @save_batch((edit store, edit draft) => store.add_file(name, contents, edit draft))
}

// Saves several files in one batch, so that either all of them are saved or none is.
pub fn Store.save_all(edit self, files: Map<Text, List<u8>>) fails DeviceFailed | Error
    uses Device {
  @save_batch((edit store, edit draft) => store.add_files(files, edit draft))
}

// Saves a file that needn't fit in memory. It calls `next_piece` until that returns none, and if
// that fails, nothing is saved. The sizes of the pieces don't affect where the file is cut.
pub fn Store.save_from<E>(edit self, name: Str, next_piece: fn() -> List<u8>? fails E)
    fails DeviceFailed | Error | E uses Device {
  @save_batch((edit store, edit draft) => store.add_pieces(name, next_piece, edit draft))
}

// Commits the files that `fill` adds, or else takes back their chunks.
fn Store.save_batch<E>(edit self, fill: fn(edit Store, edit Draft) fails E) {
  claim if old @is_stale { fails and @is_stale }
  claim if Store.commit failed _ or Store.commit_save failed _ or Store.repack failed _ {
    @is_stale
  }

  claim if fails and not @is_stale { identical(@catalog.references, old @catalog.references) }
  claim if succeeds { @containers.mostly_dead().is_empty() }

  // A save never loses a file.
  claim if succeeds {
    every name: Text {
      not (old @catalog).references.files.has(name) or @catalog.references.files.has(name)
    }
  }

  @begin_change()
  @repack_mostly_dead()  // A crash may have interrupted the last one.
  head = @containers.head
  spec before = @catalog.chunks
  var draft = Draft {}
  @is_stale = true
  {
    fill(edit self, edit draft)
    @check_journal_room(draft.batch)
  } catch e {
    @take_back(draft, head)
    proof same_chunks_same_counts(before, @catalog.chunks)
    prove identical(@catalog.references, old @catalog.references)
    prove @fits_in_journal()
    @is_stale = false
    fail e
  }

  for name, _ in draft.batch.saved {
    invariant every other in draft.batch.deleted { draft.batch.saved.has(other) }

    if @catalog.references.files.has(name) { draft.batch.deleted.add(name) }
  }

  prove identical(@catalog.references, old @catalog.references)
  @commit_save(draft.batch)
  prove every name: Text {
    not (old @catalog).references.files.has(name) or @catalog.references.files.has(name)
  }

  @is_stale = false
  @repack_mostly_dead()
}

// Undoes a save that wasn't committed. Neither the journal nor a live chunk has been touched, even
// if the device is what failed.
fn Store.take_back(edit self, draft: Draft, head: Head?) {
  proved require @can_take_back(draft)
  claim @is_stale and @catalog.has_just_used_chunks()
  claim (old @catalog.chunks).includes(@catalog.chunks)

  spec before = @catalog.chunks
  for at, entry in draft.batch.placed {
    invariant every id: ChunkId {
      @catalog.chunks.has(id) == (before.has(id) and not places(draft.batch.placed[..at], id))
    }

    _ = @catalog.chunks.remove(entry.id)
    @containers.release(entry.chunk)
  }

  @containers.rewind(head)
}

// As long as a snapshot fits in the journal, any later deletion can be recorded.
fn Store.check_journal_room(self, batch: Batch) {
  claim succeeds == @has_journal_room_for(batch.saved)

  if @catalog.added_size(batch.saved) > @journal_room() { fail Error.journal_full }
}

fn Store.add_files(edit self, files: Map<Text, List<u8>>, edit draft: Draft) {
  proved require @can_take_back(draft) and @catalog.is_ready_for(draft.batch.saved)
  proved require draft.batch.saved.is_empty()
  claim @can_take_back(draft)
  claim @catalog.chunks.includes(old @catalog.chunks)
  claim if succeeds { @catalog.is_ready_for(draft.batch.saved) }
  claim if succeeds {
    every name: Text { draft.batch.saved.has(name) == files.has(name) }
  }

  claim if succeeds { has_never_failed() }

  for name, contents in files {
    invariant @can_take_back(draft) and @catalog.is_ready_for(draft.batch.saved)
    invariant every other: Text {
      draft.batch.saved.has(other) == (files.has(other) and not _rest.has(other))
    }

    @add_file(name, contents, edit draft)
  }
}

fn Store.add_file(edit self, name: Str, contents: [u8], edit draft: Draft) {
  proved require @can_take_back(draft) and @catalog.is_ready_for(draft.batch.saved)
  proved require not draft.batch.saved.has(name)
  claim @can_take_back(draft)
  claim @catalog.chunks.includes(old @catalog.chunks)
  claim if succeeds { @catalog.is_ready_for(draft.batch.saved) }
  claim if succeeds {
    every other: Text {
      draft.batch.saved.has(other) == (other == name or (old draft.batch.saved).has(other))
    }
  }

  var builder = RecipeBuilder()
  _ = @add_chunks(contents, 1, edit builder, edit draft)
  draft.batch.saved[name] = in_sections(builder.recipe, @catalog.chunks)
}

fn Store.add_pieces<E>(
  edit self,
  name: Str,
  next_piece: fn() -> List<u8>? fails E,
  edit draft: Draft,
) {
  proved require @can_take_back(draft) and @catalog.is_ready_for(draft.batch.saved)
  proved require draft.batch.saved.is_empty()
  claim @can_take_back(draft)
  claim @catalog.chunks.includes(old @catalog.chunks)
  claim if succeeds {
    @catalog.is_ready_for(draft.batch.saved) and draft.batch.saved.has(name)
  }

  attempt = @journal.attempt_number()
  var builder = RecipeBuilder(), uncut = List<u8>()
  while next_piece() is some(piece) {
    invariant @can_take_back(draft) and @accounts_for(draft, builder.recipe)

    uncut.extend(piece)
    if uncut.size < 2 * @chunker.max_size { continue }

    // Waiting for enough bytes makes this one check for every few chunks, however small the pieces
    // are.
    @check_is_undisturbed(attempt)
    stored = @add_chunks(uncut, @chunker.max_size, edit builder, edit draft)
    uncut.remove_range(0, stored)
  }

  @check_is_undisturbed(attempt)
  _ = @add_chunks(uncut, 1, edit builder, edit draft)
  draft.batch.saved[name] = in_sections(builder.recipe, @catalog.chunks)
}

// While the caller's code ran, another Store may have taken a draft's room for free, and written
// over its chunks.
fn Store.check_is_undisturbed(self, attempt: u64) {
  @check_is_current()
  if @journal.attempt_number() != attempt { fail Error.stale }
}

// Stores chunks for as long as `lookahead` bytes are left, and returns how many bytes they had.
fn Store.add_chunks(
  edit self,
  bytes: [u8],
  lookahead: Size,
  edit builder: RecipeBuilder,
  edit draft: Draft,
) -> Size {
  proved require @is_stale
  claim if (old self).can_take_back(old draft) { @can_take_back(draft) }
  claim @catalog.chunks.includes(old @catalog.chunks)
  claim if (old self).accounts_for(old draft, old builder.recipe) {
    @accounts_for(draft, builder.recipe)
  }

  claim if succeeds { has_never_failed() }
  claim before RecipeBuilder.push(_, id) { last Store.first_chunk returned chosen and chosen == id }

  var at = 0
  while bytes.size - at >= lookahead {
    invariant if (old self).can_take_back(old draft) { @can_take_back(draft) }
    invariant if (old self).accounts_for(old draft, old builder.recipe) {
      @accounts_for(draft, builder.recipe)
    }

    id = @first_chunk(bytes[at..], builder.likely_next(), edit draft)
    builder.push(id)
    at += @catalog.chunks.at(id).size
  }

  at
}

// Returns a chunk that has the first of these bytes.
fn Store.first_chunk(edit self, rest: [u8], likely: ChunkId?, edit draft: Draft) -> ChunkId {
  proved require @is_stale
  claim if (old self).can_take_back(old draft) { @can_take_back(draft) }
  claim @catalog.chunks.includes(old @catalog.chunks)
  claim every id: ChunkId {
    (succeeds and id == result) or @catalog.chunks.get(id) == (old @catalog.chunks).get(id)
  }

  claim if succeeds { has_never_failed() }

  // A chunk is either new, or shared after its bytes have compared equal.
  claim if succeeds {
    @catalog.chunks.get(result) is some(chunk)
      and chunk.size <= rest.size
      and if (old self).catalog.chunks.get(result) is none {
        was_just_added(chunk, rest[..chunk.size])
      } else {
        was_just_read(chunk, rest[..chunk.size])
      }
  }

  @guess_chunk(rest, likely, edit draft.buffer) else {
    @store_chunk(rest[..@chunker.first_chunk_size(rest)], edit draft)
  }
}

spec fn was_just_read(chunk: Chunk, bytes: [u8]) -> Bool {
  last Containers.read(_, source, found) returned true and source == chunk and found == bytes
}

spec fn was_just_added(chunk: Chunk, bytes: [u8]) -> Bool {
  last Containers.add(_, given, _) returned added and added == chunk and given == bytes
}

// In a file that's like an earlier one, a chunk is usually followed by the one with the next id,
// and in a solid color by the next in its cycle. Trying that size first saves rolling the checksum
// over it, and gives the same cuts.
fn Store.guess_chunk(self, rest: [u8], likely: ChunkId?, edit buffer: List<u8>) -> ChunkId? {
  claim if succeeds and result is some(id) {
    @catalog.chunks.get(id) is some(chunk)
      and chunk.size <= rest.size
      and was_just_read(chunk, rest[..chunk.size])
  }

  size = try @catalog.chunks.get(try likely)?.size
  if not @chunker.can_cut_at(rest, size) { return none }
  @find_copy(rest[..size], fingerprint_of(rest[..size]), edit buffer)
}

// Returns a chunk that has these bytes, which is only new if there wasn't one.
fn Store.store_chunk(edit self, bytes: [u8], edit draft: Draft) -> ChunkId {
  proved require @is_stale
  claim if (old self).can_take_back(old draft) { @can_take_back(draft) }
  claim @catalog.chunks.includes(old @catalog.chunks)
  claim every id: ChunkId {
    (succeeds and id == result) or @catalog.chunks.get(id) == (old @catalog.chunks).get(id)
  }

  claim if succeeds {
    @catalog.chunks.get(result) is some(chunk)
      and chunk.size == bytes.size
      and if (old self).catalog.chunks.get(result) is none {
        was_just_added(chunk, bytes)
      } else {
        was_just_read(chunk, bytes)
      }
  }

  // Bytes are only stored once a search has found no copy, and the index is then told of them.
  claim before Containers.add {
    last Store.find_copy(_, sought, _, _) returned none and sought == bytes
  }

  claim if succeeds and (old self).catalog.chunks.get(result) is none {
    FingerprintIndex.add(id: result) called
  }

  fingerprint = fingerprint_of(bytes)
  if @find_copy(bytes, fingerprint, edit draft.buffer) is some(id) { return id }

  chunk = @containers.add(bytes, fingerprint)
  id = @catalog.chunks.add(chunk)
  @index.add(id, @catalog.chunks)
  draft.batch.placed.push(Entry { id, chunk })
  id
}

// Returns a stored chunk whose original bytes have just compared equal to these.
fn Store.find_copy(self, bytes: [u8], fingerprint: u32, edit buffer: List<u8>) -> ChunkId? {
  claim if succeeds and result is some(id) {
    @catalog.chunks.get(id) is some(chunk)
      and chunk.size == bytes.size
      and was_just_read(chunk, bytes)
  }

  buffer.grow_to(bytes.size, 0)
  for id in @index.find(fingerprint, @catalog.chunks) {
    chunk = @catalog.chunks.at(id)
    if chunk.size != bytes.size { continue }
    if not @containers.read(chunk, edit buffer[..bytes.size]) { continue }
    if buffer[..bytes.size] == bytes { return id }
  }

  none
}
