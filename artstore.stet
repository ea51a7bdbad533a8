// A store for large files that are mostly alike, which keeps each distinct chunk of them once,
// compressed if that makes it smaller.
//
// Every call needs the store's disk to be the provider of `Device`. A change is durable when its
// call returns. If it fails with an Error, nothing has changed. If it fails with DeviceFailed, it
// happened completely or not at all, and the store has to be opened again to see which.
//
// Programs that change a disk need a lock of their own, or they can lose every file. Readers don't.

pub module

part committing, repacking, saving

import xxh
import ./batch { Batch, places }
import ./batch_size { entry_size, extra_if_compressed }
import ./catalog { Catalog, changed_file, has_changed }
import ./chunk_table { Chunk, Entry, same_chunks_same_counts }
import ./chunker { Chunker }
import ./compression { compress }
import ./containers { Containers, Head }
import ./device { Device, DeviceFailed, has_never_failed }
import ./errors
import ./fingerprint_index { FingerprintIndex }
import ./journal { Journal }
import ./layout
import ./layout { Layout, oldest_version, version_with_forms, version_with_sections }
import ./recipe { ChunkId, Recipe, RecipeBuilder }
import ./references { is_used }
import ./sectioning { in_sections }

pub type Error = errors.Error
pub type Options = layout.Options
pub type AverageSize = chunker.AverageSize
pub type ContainerSize = layout.ContainerSize
pub type JournalSize = layout.JournalSize

pub unique type Store {
  chunker: Chunker,
  catalog: Catalog,
  index: FingerprintIndex,
  containers: Containers,
  journal: Journal,

  // This is set for as long as memory may disagree with the disk, so a change that's cut short
  // leaves it set.
  is_stale: Bool = false,
}
  // However a call ends, every chunk that a file uses is stored, and no other chunk is.
  claim @is_stale or @catalog.has_just_used_chunks()
  // The journal always has room for a snapshot, and so for any deletion.
  claim @is_stale or @fits_in_journal()
  // These only cover the methods that edit a Store, so the others have claims of their own.
  // No method hides a failure of the device.
  claim every pub method {
    if succeeds { has_never_failed() }
  }
  // A stale Store refuses every call, and stays stale.
  claim every pub method {
    if old @is_stale { fails and @is_stale }
  }
  // A commit or a repacking that fails leaves the Store stale.
  claim every pub method {
    if Store.commit failed _ or Store.commit_save failed _ or Store.repack failed _ { @is_stale }
  }
  // No chunk is placed before the attempt has been counted, where another Store can see it.
  claim every pub method {
    before Containers.append { Journal.count_attempt returned _ }
  }

spec fn Store.fits_in_journal(self) -> Bool {
  @catalog.spec_snapshot_size() <= @journal.max_snapshot_size()
}

spec fn Store.has_journal_room_for(self, saved: Map<Text, Recipe>) -> Bool {
  @catalog.spec_snapshot_size() + @catalog.spec_added_size(saved) <= @journal.max_snapshot_size()
}

// It may have mended the journal's headers, but nothing else is different.
spec fn Store.is_unchanged_from(self, other: Store) -> Bool {
  identical(self, Store { ..other, journal: @journal }) and @journal.has_records_of(other.journal)
}

// Returns how many more bytes a snapshot could take.
fn Store.journal_room(self) -> Int { @journal.max_snapshot_size() - @catalog.snapshot_size() }

pub data Stats {
  files: Int,
  chunks: Int,

  // The total size of the distinct chunks, as they were given.
  chunk_bytes: Int,

  // Their total size as they're stored, which is less if any is compressed.
  stored_bytes: Int,

  // The containers that aren't empty.
  containers: Int,
}

// Makes an empty store on a disk that doesn't have one.
pub fn Store.create(options: Options = Options {}) -> Store fails DeviceFailed | Error uses Device {
  claim if succeeds { has_never_failed() }

  // It writes nothing unless it has looked for a store, and found none.
  claim before Device.write { Layout.read returned none }

  existing = Layout.read() catch Error.other_version { fail Error.already_a_store }
  if existing is not none { fail Error.already_a_store }
  plan = Layout.plan(Device.size(), options)
  journal = Journal.create(plan, Batch {}.encode())

  // Until the layout is there, the disk isn't a store, so this comes last.
  plan.write()
  Device.sync()
  Store.assemble(plan, Catalog(), journal)
}

// Opens a store, whether or not its last user crashed. It may fail with :stale if a writer is at
// work, and can then be tried again. A store never needs closing.
pub fn Store.open() -> Store fails DeviceFailed | Error uses Device {
  claim Device.write never called

  plan = Layout.read() else fail Error.not_a_store
  var catalog = Catalog()
  journal = Journal.open(plan, bytes => {
    // Each batch keeps this true, so it holds wherever a crash has ended the journal.
    invariant catalog.has_just_used_chunks()

    batch = Batch.decode(bytes) else fail Error.damaged
    if not batch.placed.all(entry => is_possible(entry, plan)) { fail Error.damaged }
    if not catalog.replay(batch) { fail Error.damaged }
  })

  // Records that fit in half of the journal can't add up to more, but no proof covers the disk.
  if catalog.snapshot_size() > journal.max_snapshot_size() { fail Error.damaged }
  store = Store.assemble(plan, catalog, journal)

  // Every batch leaves an empty container, without which nothing could be repacked.
  if store.containers.in_use() == plan.container_count { fail Error.damaged }
  store
}

// No save leaves more chunks than a snapshot can list, or more gaps in the ids than that.
fn is_possible(entry: Entry, plan: Layout) -> Bool {
  entry.id < 2 * plan.half_size() / entry_size and plan.has_place_for(entry.chunk)
}

fn Store.assemble(plan: Layout, take catalog: Catalog, take journal: Journal) -> Store {
  proved require catalog.has_just_used_chunks()
  proved require catalog.spec_snapshot_size() <= journal.max_snapshot_size()

  index = FingerprintIndex.of(catalog.chunks)
  containers = Containers.of(plan, catalog.chunks)
  Store { chunker: Chunker(plan.average_chunk_size), catalog, index, containers, journal }
}

// Returns the names of the saved files, sorted by their bytes.
pub fn Store.names(self) -> List<Text> fails Error {
  claim fails == @is_stale

  @check_not_stale()
  @catalog.references.files.keys().sorted()
}

pub fn Store.size_of(self, name: Str) -> Int fails Error {
  claim fails == (@is_stale or not @catalog.references.files.has(name))

  @catalog.content_size(@recipe(name))
}

pub fn Store.read(self, name: Str) -> List<u8> fails DeviceFailed | Error uses Device {
  claim Device.write never called
  claim if succeeds {
    not @is_stale and has_never_failed() and was_current_after_reading()
  }

  var contents = List<u8>()
  contents.reserve_exact(@size_of(name))
  @read_with(name, piece => contents.extend(piece))
  contents
}

// Passes a file to `consume` in pieces, each of which has been checked. It stops if `consume`
// fails, or if another Store has changed the disk.
pub fn Store.read_with<E>(self, name: Str, consume: fn([u8]) fails E) fails DeviceFailed | E | Error
    uses Device {
  claim Device.write never called
  claim if succeeds {
    not @is_stale and has_never_failed() and was_current_after_reading()
  }

  recipe = @recipe(name)
  @check_is_current()  // The wrong disk may not even have a chunk's place.
  var piece = List<u8>()
  recipe.each_chunk(id => {
    // A piece has several chunks, so that the journal isn't read for each.
    if piece.size >= 4 * @chunker.max_size {
      @check_is_current()
      consume(piece)
      piece.clear()
    }

    @read_chunk(@catalog.chunks.at(id), edit piece)
  })

  @check_is_current()
  if not piece.is_empty() { consume(piece) }
}

// Nobody else had changed the disk by the time that each chunk was read.
spec fn was_current_after_reading() -> Bool {
  after Containers.read returned _ { Journal.is_current returned true }
}

// Appends a chunk's bytes, if they match its fingerprint.
fn Store.read_chunk(self, chunk: Chunk, edit out: List<u8>) {
  start = out.size
  out.grow_by(chunk.size, 0)
  is_read = @containers.read(chunk, edit out[start..])
  if not is_read or fingerprint_of(out[start..]) != chunk.fingerprint {
    fail if @journal.is_current() { Error.damaged } else { Error.stale }
  }
}

// Returns how many bytes deleting these files would free: the stored size of the chunks that only
// they use.
pub fn Store.freed_by_deleting(self, names: [Text]) -> Int fails Error {
  claim fails == (@is_stale or any name in names { not @catalog.references.files.has(name) })
  claim if succeeds { result == @catalog.bytes_only_used_by(Set.of(names)) }

  @catalog.exclusive_size(@selection(names))
}

// Deletes all of these files in one batch, and returns how many stored bytes that freed. It
// works however full the disk is.
pub fn Store.delete(edit self, names: [Text]) -> Int fails DeviceFailed | Error uses Device {
  claim if succeeds { @containers.mostly_dead().is_empty() }
  claim not fails Error.disk_full and not fails Error.journal_full
  claim if succeeds { result == (old @catalog).bytes_only_used_by(Set.of(names)) }
  claim if succeeds {
    result == old @catalog.chunks.stored_size - @catalog.chunks.stored_size
  }

  claim if succeeds {
    every name: Text {
      @catalog.references.files.get(name)
        == if names.has(name) { none } else { (old @catalog.references.files).get(name) }
    }
  }

  @begin_change()
  batch = Batch { deleted: @selection(names) }
  before = @catalog.chunks.stored_size
  @is_stale = true
  @commit(batch)
  @is_stale = false
  @repack_mostly_dead()
  before - @catalog.chunks.stored_size
}

// Gives a file a name that no other file has. It doesn't touch the file's chunks, so it works if
// they're damaged or the disk is full. A longer name needs that many more bytes of the journal.
pub fn Store.rename(edit self, old_name: Str, new_name: Str) fails DeviceFailed | Error
    uses Device {
  spec files = old @catalog.references.files

  // The new name has what the old one had, and every other file is as it was.
  claim if succeeds {
    every name: Text {
      @catalog.references.files.get(name)
        == if name == new_name {
          files.get(old_name)
        } else if name == old_name {
          none
        } else {
          files.get(name)
        }
    }
  }

  // However it ends, no file is lost or overwritten, and no chunk is touched.
  claim every name, recipe in files {
    @catalog.references.files.get(name) == some(recipe)
      or (name == old_name and @catalog.references.files.get(new_name) == some(recipe))
  }

  claim identical(@catalog.chunks, old @catalog.chunks)
  claim if fails Error(_) { @is_unchanged_from(old self) }
  claim never fails Error.disk_full

  // Unless the Store is stale or the device fails, these are just the renames that are refused.
  claim if Store.begin_change returned _ {
    if not files.has(old_name) {
      fails Error.no_such_file(missing) and missing == old_name
    } else if new_name != old_name and files.has(new_name) {
      fails Error.name_taken(taken) and taken == new_name
    } else if (old @catalog).spec_snapshot_size() - old_name.size + new_name.size
        > (old @journal).max_snapshot_size() {
      fails Error.journal_full
    } else {
      never fails Error(_)
    }
  }

  // Both names change in one record, which is committed before this returns.
  claim Journal.commit.calls.size <= 1
  claim if succeeds and new_name != old_name { Journal.commit returned _ }

  @begin_change()
  recipe = @recipe(old_name)
  if new_name == old_name { return }
  if @catalog.references.files.has(new_name) { fail Error.name_taken(new_name) }
  if new_name.size - old_name.size > @journal_room() { fail Error.journal_full }

  var batch = Batch {}
  batch.deleted.add(old_name)
  batch.saved[new_name] = recipe
  @is_stale = true
  @commit(batch)
  @is_stale = false
}

pub fn Store.stats(self) -> Stats fails Error {
  claim fails == @is_stale
  claim if succeeds { result.stored_bytes <= result.chunk_bytes }

  @check_not_stale()
  Stats {
    files: @catalog.references.files.size,
    chunks: @catalog.chunks.count,
    chunk_bytes: @catalog.chunks.total_size,
    stored_bytes: @catalog.chunks.stored_size,
    containers: @containers.in_use(),
  }
}

fn Store.recipe(self, name: Str) -> read Recipe {
  @check_not_stale()
  @catalog.references.files.get(name) else fail Error.no_such_file(name)
}

fn Store.selection(self, names: [Text]) -> Set<Text> {
  @check_not_stale()
  for name in names {
    if not @catalog.references.files.has(name) { fail Error.no_such_file(name) }
  }

  Set.of(names)
}

fn Store.check_not_stale(self) {
  if @is_stale { fail Error.stale }
}

// Only the writer may mend a header, since a reader can't know that its place is still a header's.
fn Store.begin_change(edit self) {
  claim @is_unchanged_from(old self)
  claim not fails Error.disk_full and not fails Error.journal_full
  claim before Journal.count_attempt { Layout.mend returned _ and Journal.mend returned _ }
  claim if succeeds {
    not @is_stale and has_never_failed() and Journal.count_attempt returned _
  }

  @check_not_stale()
  @check_is_current()
  Layout.mend()
  @journal.mend()
  @journal.count_attempt()
}

// Once another Store has changed the disk, any chunk's room may hold something else.
fn Store.check_is_current(self) {
  if not @journal.is_current() { fail Error.stale }
}

fn fingerprint_of(bytes: [u8]) -> u32 { u32.wrap(xxh.xxh64(bytes)) }
