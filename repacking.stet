// Repacking: moving the live chunks out of a container, so that all of it can be used again.

part of artstore

// Compresses the chunks that version 2 stored, as far as the journal has room to list them. Then it
// repacks every container that has more dead bytes than the largest chunk would take. Mostly dead
// containers are repacked without asking, so this is for when the disk is full.
pub fn Store.compact(edit self) fails DeviceFailed | Error uses Device {
  claim if succeeds { @catalog.has_same_contents(old @catalog) }
  claim if succeeds { @containers.mostly_dead().is_empty() }
  claim not fails Error.disk_full and not fails Error.journal_full

  @begin_change()
  @repack(@try_old_chunks(), compresses: true)
  @repack(@containers.wasting_more_than(@chunker.max_size))
  @repack_mostly_dead()
}

// Returns the containers that have old chunks to compress. It records which ones don't compress, so
// that they aren't read again, and leaves those where they are.
fn Store.try_old_chunks(edit self) -> Set<u32> {
  proved require not @is_stale
  claim @is_stale == fails
  claim if succeeds {
    Store.commit never failed and @catalog.has_same_contents(old @catalog) and has_never_failed()
  }

  @is_stale = true
  var worthwhile = Set<u32>(), placed = List<Entry>(), room = @journal_room()
  for entry in @catalog.chunks.entries_where(chunk => chunk.form is :untried) {
    invariant @fits_in_journal()
    invariant @catalog.has_just_used_chunks() and @catalog.has_same_contents(old @catalog)

    if room < extra_if_compressed { break }
    if compress(@containers.stored_bytes(entry.chunk)) is none {
      tried = Entry { id: entry.id, chunk: Chunk { ..entry.chunk, form: :plain } }
      @catalog.move(tried)
      placed.push(tried)
    } else {
      worthwhile.add(entry.chunk.container)
      room -= extra_if_compressed
    }
  }

  if not placed.is_empty() { @commit(Batch { placed }) }
  @is_stale = false
  worthwhile
}

// A pass can fill up a head that had dead bytes already, and so leave that mostly dead in its turn.
fn Store.repack_mostly_dead(edit self) {
  proved require not @is_stale
  claim @is_stale == fails
  claim if succeeds { Store.commit never failed and Store.repack never failed }
  claim if succeeds { @catalog.has_same_contents(old @catalog) }
  claim if succeeds { @catalog.chunks.has_same_stored_sizes(old @catalog.chunks) }
  claim if succeeds { has_never_failed() and @containers.mostly_dead().is_empty() }

  loop {
    wasteful = @containers.mostly_dead()
    if wasteful.is_empty() { return }
    @repack(wasteful)
  }
}

fn Store.repack(edit self, wasteful: Set<u32>, compresses: Bool = false) {
  proved require not @is_stale
  claim @is_stale == fails
  claim if succeeds {
    Store.commit never failed and @catalog.has_same_contents(old @catalog)
  }

  claim if succeeds and not compresses {
    @catalog.chunks.has_same_stored_sizes(old @catalog.chunks)
  }

  claim if succeeds { has_never_failed() }
  claim before Containers.release {
    after Containers.relocate returned _ { Journal.commit returned _ }
  }

  @is_stale = true
  @containers.close(wasteful)
  live = @catalog.chunks.entries_where(chunk => wasteful.has(chunk.container))
  for _, entries in live.group_by(entry => entry.chunk.container) {
    invariant @fits_in_journal()
    invariant @is_stale and @catalog.has_just_used_chunks()
    invariant @catalog.is_repacked_from(old @catalog, compresses)

    prove every entry in entries { live.has(entry) }
    prove every entry in entries { (old @catalog).chunks.get(entry.id) == some(entry.chunk) }
    var placed = List<Entry>()
    for entry in entries {
      invariant @fits_in_journal()
      invariant @catalog.has_just_used_chunks()
      invariant @catalog.is_repacked_from(old @catalog, compresses)

      may_compress = compresses and @journal_room() >= extra_if_compressed
      moved = Entry { id: entry.id, chunk: @containers.relocate(entry.chunk, may_compress) }
      prove may_compress or moved.chunk.stored_size() >= @catalog.chunks.stored_size_of(entry.id)
      prove moved.chunk.stored_size() <= (old @catalog).chunks.stored_size_of(entry.id)
      @catalog.move(moved)
      placed.push(moved)
    }

    @commit(Batch { placed })

    // A crash before the commit would have needed the old copies.
    for entry in entries { @containers.release(entry.chunk) }
  }

  @is_stale = false
}
