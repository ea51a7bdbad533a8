// The changes that one call makes, which the journal stores together or not at all.

import cursor { Cursor }
import ./chunk_table { Chunk, Entry, Form, max_chunk_size }
import ./recipe { ChunkId, Recipe, Repeat, Run }

pub data Batch {
  // The chunks that are new or have moved.
  placed: List<Entry> = [],

  // The files that are deleted, replaced or renamed. Each of their runs takes a reference from its
  // chunks.
  deleted: Set<Text> = Set(),

  // Each run in one of these adds a reference to its chunks.
  saved: Map<Text, Recipe> = Map(),
}

pub spec fn places(placed: [Entry], id: ChunkId) -> Bool {
  any entry in placed { entry.id == id }
}

// Every number is a little-endian u32. Their width is fixed so that the size of a snapshot can be
// known without encoding it, and so that moving a chunk never makes it larger.
pub const empty_size = 3 * 4
pub const entry_size = 5 * 4

// A compressed chunk's entry ends with one more number, its stored size.
pub const extra_if_compressed = 4

// A chunk's form is in the top two bits of its size, which version 2 left as zeros. So its batches
// are read as they are, and take no more room than they did.
const form_shift = 30

pub fn file_size(name: Str, recipe: Recipe) -> Int {
  4 + name.size + 4 + 2 * 4 * pair_count(recipe)
}

// A run is a pair of numbers that rises, and its repeat is a pair that falls.
fn pair_count(recipe: Recipe) -> Int {
  recipe.runs.size + recipe.runs.count(run => run.repeat is not none)
}

// The bytes that these files take in a batch.
pub spec fn listed_size(files: Map<Text, Recipe>) -> Int {
  files.entry_list().sum(file => listed_file_size(file.key, file.value))
}

pub spec fn listed_file_size(name: Str, recipe: Recipe) -> Int {
  8 + name.size + size_of_runs(recipe.runs)
}

spec fn size_of_runs(runs: [Run]) -> Int {
  8 * runs.size + 8 * runs.count(run => run.repeat is not none)
}

pub fn Batch.encode(self) -> List<u8> {
  claim if @deleted.is_empty() {
    result.size
      == 12
        + 20 * @placed.size
        + 4 * @placed.count(entry => entry.chunk.is_compressed())
        + listed_size(@saved)
  }

  var out = List<u8>()
  out.put_le32(u32(@placed.size))
  for entry in @placed { put_entry(edit out, entry) }

  out.put_le32(u32(@deleted.size))
  for name in @deleted { put_name(edit out, name) }

  out.put_le32(u32(@saved.size))
  for name, recipe in @saved {
    put_name(edit out, name)
    put_recipe(edit out, recipe)
  }

  out
}

fn put_entry(edit out: List<u8>, entry: Entry) {
  claim out.size == old out.size + if entry.chunk.is_compressed() { 24 } else { 20 }

  chunk = entry.chunk
  form: u32 = match chunk.form {
    :untried => 0
    :plain => 1
    :compressed(_) => 2
  }

  form_and_size = (form << form_shift) | chunk.size
  for n in [entry.id, chunk.container, chunk.offset, form_and_size, chunk.fingerprint] {
    out.put_le32(n)
  }

  if chunk.form is :compressed(stored_size) { out.put_le32(stored_size) }
}

fn put_recipe(edit out: List<u8>, recipe: Recipe) {
  claim out.size == old out.size + 4 + size_of_runs(recipe.runs)

  out.put_le32(u32(pair_count(recipe)))
  for run in recipe.runs {
    out.put_le32(run.first)
    out.put_le32(run.end)
    if run.repeat is some(repeat) {
      out.put_le32(repeat.length)
      out.put_le32(repeat.period)
    }
  }
}

fn put_name(edit out: List<u8>, name: Str) {
  out.put_le32(u32(name.size))
  out.extend(name)
}

data Malformed {}

// Returns none if the bytes aren't a batch.
pub fn Batch.decode(bytes: [u8]) -> Batch? {
  var input = cursor.new(bytes)
  batch = read_batch(edit input) catch _ { return none }
  if input.is_at_end() { batch } else { none }
}

fn read_batch(edit input: Cursor) -> Batch {
  var batch = Batch {}
  for _ in 0..input.le32() { batch.placed.push(read_entry(edit input)) }
  for _ in 0..input.le32() { batch.deleted.add(read_name(edit input)) }
  for _ in 0..input.le32() {
    name = read_name(edit input)
    batch.saved[name] = read_recipe(edit input)
  }

  batch
}

fn read_entry(edit input: Cursor) -> Entry {
  id = input.le32()
  container = input.le32()
  offset = input.le32()
  form_and_size = input.le32()
  fingerprint = input.le32()
  size = form_and_size % (1 << form_shift)
  form: Form = match form_and_size >> form_shift {
    0 => :untried
    1 => :plain
    2 => :compressed(input.le32())
    else => fail Malformed {}
  }

  if size > max_chunk_size or not form.is_possible_for(size) { fail Malformed {} }
  Entry { id, chunk: Chunk { container, offset, size, fingerprint, form } }
}

fn read_name(edit input: Cursor) -> Text {
  size = input.le32()
  name = input.bytes(size).utf8() else fail Malformed {}
  name
}

fn read_recipe(edit input: Cursor) -> Recipe {
  var recipe = Recipe {}
  for _ in 0..input.le32() {
    first = input.le32()
    second = input.le32()
    if first < second {
      recipe.runs.push(Run { first, end: second })
    } else {
      edit run = recipe.runs.last() else fail Malformed {}
      if run.repeat is not none or not 0 < second < first { fail Malformed {} }
      run.repeat = Repeat { length: first, period: second }
    }
  }

  recipe
}
