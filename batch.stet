// The changes that one call makes, which the journal stores together or not at all.

import cursor { Cursor }
import ./chunk_table { Chunk, Entry }
import ./recipe { ChunkId, Recipe, Run }

pub data Batch {
  // The chunks that are new or have moved.
  placed: List<Entry> = [],

  // The files that are deleted or replaced. Each use of a chunk in one takes away a reference.
  deleted: Set<Text> = Set(),

  // Each use of a chunk in one of these adds a reference.
  saved: Map<Text, Recipe> = Map(),
}

pub spec fn places(placed: [Entry], id: ChunkId) -> Bool {
  any entry in placed { entry.id == id }
}

// Every number is a little-endian u32. Their width is fixed so that the size of a snapshot can be
// known without encoding it, and so that moving a chunk never makes it larger.
pub const empty_size = 3 * 4
pub const entry_size = 5 * 4

pub fn file_size(name: Str, recipe: Recipe) -> Int { 4 + name.size + 4 + 2 * 4 * recipe.runs.size }

// The bytes that these files take in a batch.
pub spec fn listed_size(files: Map<Text, Recipe>) -> Int {
  files.entry_list().sum(file => 8 + file.key.size + 8 * file.value.runs.size)
}

pub fn Batch.encode(self) -> List<u8> {
  claim if @deleted.is_empty() { result.size == 12 + 20 * @placed.size + listed_size(@saved) }

  var out = List<u8>()
  out.put_le32(u32(@placed.size))
  for entry in @placed {
    chunk = entry.chunk
    for n in [entry.id, chunk.container, chunk.offset, chunk.size, chunk.fingerprint] {
      out.put_le32(n)
    }
  }

  out.put_le32(u32(@deleted.size))
  for name in @deleted { put_name(edit out, name) }

  out.put_le32(u32(@saved.size))
  for name, recipe in @saved {
    put_name(edit out, name)
    out.put_le32(u32(recipe.runs.size))
    for run in recipe.runs {
      out.put_le32(run.first)
      out.put_le32(run.end)
    }
  }

  out
}

fn put_name(edit out: List<u8>, name: Str) {
  out.put_le32(u32(name.size))
  out.extend(name)
}

data Malformed {}

// Returns none if the bytes aren't a batch.
pub fn Batch.decode(bytes: [u8]) -> Batch? {
  var input = cursor.new(bytes)
  batch = read_batch(edit input) catch _ { return none }
  if input.is_at_end() { batch } else { none }
}

fn read_batch(edit input: Cursor) -> Batch {
  var batch = Batch {}
  for _ in 0..input.le32() { batch.placed.push(read_entry(edit input)) }
  for _ in 0..input.le32() { batch.deleted.add(read_name(edit input)) }
  for _ in 0..input.le32() {
    name = read_name(edit input)
    batch.saved[name] = read_recipe(edit input)
  }

  batch
}

fn read_entry(edit input: Cursor) -> Entry {
  id = input.le32()
  container = input.le32()
  offset = input.le32()
  size = input.le32()
  Entry { id, chunk: Chunk { container, offset, size, fingerprint: input.le32() } }
}

fn read_name(edit input: Cursor) -> Text {
  size = input.le32()
  name = input.bytes(size).utf8() else fail Malformed {}
  name
}

fn read_recipe(edit input: Cursor) -> Recipe {
  var recipe = Recipe {}
  for _ in 0..input.le32() {
    first = input.le32()
    end = input.le32()
    if end <= first { fail Malformed {} }
    recipe.runs.push(Run { first, end })
  }

  recipe
}
