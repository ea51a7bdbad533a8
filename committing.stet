// Committing: making a batch's changes in memory, and then recording them in the journal.

part of artstore

// Applies a batch whose chunks are already placed, and makes it durable.
fn Store.commit(edit self, batch: Batch) {
  proved require @can_commit(batch)
  claim @is_stale
  claim if succeeds {
    @fits_in_journal() and @catalog.has_just_used_chunks() and has_never_failed()
  }

  claim if succeeds { @has_changed_by(batch, old @catalog) }
  claim Catalog.renumber never called
  claim if batch.deleted.is_empty() and batch.saved.is_empty() { identical(@catalog, old @catalog) }
  claim if succeeds and batch.saved.is_empty() {
    old @catalog.chunks.stored_size - @catalog.chunks.stored_size
      == (old @catalog).bytes_only_used_by(batch.deleted)
  }

  claim before Journal.commit { was_disk_prepared_for(batch) }
  claim before Containers.release { Journal.commit returned _ }

  freed = @apply(batch)
  @record(batch.encode(), freed)
}

// Commits a save, and renumbers the chunks if deletions have left many gaps in their ids. Only a
// save takes new ids, so no other change has to be slowed by that, and nor does a save of no files.
fn Store.commit_save(edit self, batch: Batch) {
  proved require @can_commit(batch)
  claim @is_stale
  claim if succeeds {
    @fits_in_journal() and @catalog.has_just_used_chunks() and has_never_failed()
  }

  // Each file is the chunks that it should be, and they keep their ids unless they're renumbered.
  claim if succeeds and Catalog.renumber never called { @has_changed_by(batch, old @catalog) }
  claim if succeeds and Catalog.renumber called {
    every name: Text {
      @catalog.has_file(
        name,
        changed_file(old @catalog.references.files, name, batch.deleted, batch.saved),
        old @catalog.chunks,
      )
    }
  }

  claim if succeeds {
    every name: Text {
      @catalog.references.files.has(name)
        == (batch.saved.has(name)
          or ((old @catalog).references.files.has(name) and not batch.deleted.has(name)))
    }
  }

  claim if succeeds { Store.commit never failed }
  claim if batch.saved.is_empty() { Catalog.renumber never called }
  claim before Journal.commit { was_disk_prepared_for(batch) }
  claim before Containers.release { Journal.commit returned _ }

  if batch.saved.is_empty() { return @commit(batch) }
  freed = @apply(batch)
  if @catalog.has_many_gaps() {
    @catalog.renumber()
    @index = FingerprintIndex.of(@catalog.chunks)
    @record(none, freed)  // Every file may have changed, which takes a snapshot.
  } else {
    @record(batch.encode(), freed)
  }
}

spec fn Store.can_commit(self, batch: Batch) -> Bool {
  @is_stale
    and @catalog.is_ready_for(batch.saved)
    and @catalog.spec_snapshot_size_after(batch.deleted, batch.saved)
      <= @journal.max_snapshot_size()
}

spec fn Store.has_changed_by(self, batch: Batch, before: Catalog) -> Bool {
  has_changed(before.references.files, @catalog.references.files, batch.deleted, batch.saved)
}

// The batch's chunks have been written, and an old store upgraded if its version lacks anything in
// it.
spec fn was_disk_prepared_for(batch: Batch) -> Bool {
  Containers.flush returned _
    and ((any Layout.upgrade(_, version) returned _ { version >= version_with_forms })
      or every entry in batch.placed { entry.chunk.form is :untried })
    and (Layout.upgrade(_, version_with_sections) returned _
      or every _, recipe in batch.saved { recipe.sections.is_empty() })
}

// Prepares the disk for a batch, and changes the files in memory. Returns the chunks that it frees.
fn Store.apply(edit self, batch: Batch) -> List<Chunk> {
  proved require @is_stale

  version = batch.version()
  if version > oldest_version { @journal.layout.upgrade(version) }
  @containers.flush()
  @catalog.change_files(batch.deleted, batch.saved)
}

// Commits the batch that has led to this catalog, or else a snapshot of it. Only then may the room
// of the chunks that it freed be used again.
fn Store.record(edit self, take batch: List<u8>?, freed: [Chunk]) {
  proved require @fits_in_journal()
  claim if succeeds { has_never_failed() and Journal.commit returned _ }

  @journal.commit(batch, () => {
    snapshot = @catalog.snapshot().encode()

    // So the journal never finds a snapshot too large.
    prove snapshot.size <= @journal.max_snapshot_size()
    snapshot
  })

  for chunk in freed { @containers.release(chunk) }
}
