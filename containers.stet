// The part of the disk that holds the chunks' bytes.
//
// Chunks are appended to one container, the head, and nothing in a container is overwritten while a
// live chunk shares its sector. Nothing here is journaled, since it all follows from the chunk
// table.

import ./chunk_table { Chunk, ChunkTable, Form }
import ./compression { compress, expand }
import ./device { Device, has_never_failed, pad_to_sector, sector_size }
import ./errors { Error }
import ./layout { Layout }

pub type Containers {
  layout: Layout,
  live_bytes: List<Int>,
  empty: List<u32>,
  pub readonly head: Head?,

  // What has been appended to the head since it was last written.
  pending: List<u8> = [],
}

// `written` is a whole number of sectors.
pub data Head { container: u32, written: Size }

pub fn Containers.of(layout: Layout, chunks: ChunkTable) -> Containers {
  count = layout.container_count
  var live_bytes = List.filled(count, 0), ends = List.filled(count, 0)
  chunks.each((_, chunk) => {
    live_bytes[chunk.container] += chunk.stored_size()
    ends[chunk.container] = max(ends[chunk.container], Int(chunk.offset) + chunk.stored_size())
  })

  // The head is whichever has the most room after its last live chunk.
  var empty = List<u32>(), head: Head? = none
  for container in reverse u32(0)..count {
    written = ends[container].round_up(sector_size)
    if written == 0 {
      empty.push(container)
    } else if written < (head?.written else layout.container_size) {
      head = Head { container, written }
    }
  }

  Containers { layout, live_bytes, empty, head }
}

pub fn Containers.in_use(self) -> Int { @live_bytes.size - @empty.size }

// Appends a new chunk, compressed if that makes it smaller. It never takes the last empty
// container, which repacking needs.
pub fn Containers.add(edit self, bytes: [u8], fingerprint: u32) -> Chunk {
  require 0 < bytes.size <= @layout.container_size
  claim if succeeds {
    result.size == bytes.size and result.fingerprint == fingerprint
  }

  compressed = compress(bytes)
  stored = if compressed is some(smaller) { smaller[..] } else { bytes }
  if stored.size > @room() and @empty.size <= 1 { fail Error.disk_full }
  (container, offset) = @append(stored)
  form: Form = if compressed is none { :plain } else { :compressed(u32(stored.size)) }
  Chunk { container, offset, size: u32(bytes.size), fingerprint, form }
}

// Appends a copy of a chunk that's being repacked. The one empty container is room enough for all
// that's in the chunk's container, which then takes its place. The bytes aren't checked, since the
// copy keeps the fingerprint and a read will still report any damage. That's so even if they're
// compressed on the way.
pub fn Containers.relocate(edit self, chunk: Chunk, may_compress: Bool) -> Chunk {
  claim if succeeds {
    result.size == chunk.size and result.fingerprint == chunk.fingerprint
  }

  claim if succeeds {
    result.form == chunk.form or (may_compress and chunk.form is :untried)
  }

  var stored = @stored_bytes(chunk), form = chunk.form
  if may_compress and form is :untried and compress(stored) is some(compressed) {
    form = :compressed(u32(compressed.size))
    stored = compressed
  }

  (container, offset) = @append(stored)
  Chunk { ..chunk, container, offset, form }
}

pub fn Containers.mostly_dead(self) -> Set<u32> { @wasting_more_than(@layout.container_size / 2) }

// Returns the containers that have both live chunks and more than this many bytes that can't be
// used.
pub fn Containers.wasting_more_than(self, limit: Size) -> Set<u32> {
  var found = Set<u32>()
  for container, live in @live_bytes {
    is_head = @head?.container == u32(container)
    used = @layout.container_size - if is_head { @room() } else { 0 }
    if live > 0 and used - live > limit { found.add(u32(container)) }
  }

  found
}

// Makes sure that nothing more is appended to these containers. Nothing may be pending.
pub fn Containers.close(edit self, containers: Set<u32>) {
  if @head is some(head) and containers.has(head.container) { @head = none }
}

// Reads a chunk's original bytes. Returns false if it's compressed, and too damaged to expand.
pub fn Containers.read(self, chunk: Chunk, edit into: [u8]) -> Bool {
  require into.size == chunk.size

  if chunk.is_compressed() { return expand(@stored_bytes(chunk), edit into) }
  @read_stored(chunk, edit into)
  true
}

pub fn Containers.stored_bytes(self, chunk: Chunk) -> List<u8> {
  var bytes = List.filled(chunk.stored_size(), u8(0))
  @read_stored(chunk, edit bytes)
  bytes
}

// Reads the bytes that are stored for a chunk, whether or not they've reached the disk yet.
fn Containers.read_stored(self, chunk: Chunk, edit into: [u8]) {
  require into.size == chunk.stored_size()

  if @head is some(head) and head.container == chunk.container and chunk.offset >= head.written {
    start = chunk.offset - head.written
    into.copy_from(@pending[start..start + into.size])
  } else {
    Device.read(@layout.container_start(chunk.container) + chunk.offset, edit into)
  }
}

// Writes what's pending. The rest of its last sector is given up, since writing that sector again
// would let a crash spoil the chunks that are in it.
pub fn Containers.flush(edit self) {
  claim if succeeds { has_never_failed() }

  if @pending.is_empty() { return }
  edit head = @head else panic("pending bytes belong to the head")
  pad_to_sector(edit @pending)
  Device.write(@layout.container_start(head.container) + head.written, @pending)
  head.written += @pending.size
  @pending.clear()
}

// Counts a chunk's bytes as dead. They may then be overwritten, so the journal on the disk must no
// longer refer to them.
pub fn Containers.release(edit self, chunk: Chunk) {
  @live_bytes[chunk.container] -= chunk.stored_size()
  if @live_bytes[chunk.container] > 0 { return }
  @empty.push(chunk.container)
  if @head?.container == chunk.container { @rewind(none) }
}

// Goes back to the head as it was after a flush. The chunks since then have to have been released.
pub fn Containers.rewind(edit self, head: Head?) {
  @head = head
  @pending.clear()
}

// Returns the container that the bytes went in, and their offset.
fn Containers.append(edit self, bytes: [u8]) -> (u32, u32) {
  if bytes.size > @room() {
    @flush()
    container = @empty.pop() else panic("a container is always kept empty")
    @head = Head { container, written: 0 }
  }

  head = @head else panic("there's room, so there's a head")
  offset = u32(head.written + @pending.size)
  @pending.extend(bytes)
  @live_bytes[head.container] += bytes.size
  (head.container, offset)
}

fn Containers.room(self) -> Int {
  head = @head else return 0
  @layout.container_size - head.written - @pending.size
}
