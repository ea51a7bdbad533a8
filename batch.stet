// The changes that one call makes, which the journal stores together or not at all.

part proofs/batch

import cursor { Cursor }
import ./chunk_table { Chunk, Entry, Form, max_chunk_size }
import ./layout { Version, oldest_version, version_with_forms, version_with_sections }
import ./recipe { ChunkId, Recipe, Repeat, Run, Section, max_run_end }

pub data Batch {
  // The chunks that are new or have moved.
  placed: List<Entry> = [],

  // The files that are deleted, replaced or renamed. Each of their runs takes a reference from its
  // chunks.
  deleted: Set<Text> = Set(),

  // Each run in one of these adds a reference to its chunks.
  saved: Map<Text, Recipe> = Map(),
}

pub spec fn places(placed: [Entry], id: ChunkId) -> Bool {
  any entry in placed { entry.id == id }
}

// Returns the earliest version of the format that has all that's in this batch.
pub fn Batch.version(self) -> Version {
  if @saved.any((_, recipe) => not recipe.sections.is_empty()) { return version_with_sections }
  if @placed.any(entry => entry.chunk.form is not :untried) { return version_with_forms }
  oldest_version
}

// Every number is a little-endian u32. Their width is fixed so that the size of a snapshot can be
// known without encoding it, and so that moving a chunk never makes it larger.
pub const empty_size = 3 * 4
pub const entry_size = 5 * 4

// A compressed chunk's entry ends with one more number, its stored size.
pub const extra_if_compressed = 4

// A chunk's form is in the top two bits of its size, which version 2 left as zeros. So its batches
// are read as they are, and take no more room than they did.
const form_shift = 30

// A recipe is pairs of numbers. A run is a pair that rises, and its repeat is a pair that falls.
const pair_size = 2 * 4

// The first time that a batch has a section, it lists the runs, and adds this to the last one's
// end.
// After that, it's one pair: how many other sections came before it, and 0. So no file takes more
// room than it would without sections, as versions 2 and 3 listed it.
const end_of_section = max_run_end + 1

// This counts one pair for each section, and `section_size` has the rest.
pub fn file_size(name: Str, recipe: Recipe) -> Int {
  4 + name.size + 4 + pair_size * (recipe.sections.size + pair_count(recipe.loose))
}

// The bytes that a section adds to a batch, however many of its files have it.
pub fn section_size(section: Section) -> Int {
  claim result == listed_section_size(section)

  pair_size * (pair_count(section.runs.value) - 1)
}

fn pair_count(runs: [Run]) -> Int { runs.size + runs.count(run => run.repeat is not none) }

// The bytes that these files take in a batch, apart from what their sections add.
pub spec fn listed_size(files: Map<Text, Recipe>) -> Int {
  files.entry_list().sum(file => listed_file_size(file.key, file.value))
}

pub spec fn listed_file_size(name: Str, recipe: Recipe) -> Int {
  8 + name.size + 8 * recipe.sections.size + size_of_runs(recipe.loose)
}

// The bytes that these files' sections add, counting each distinct one once.
pub spec fn shared_size(files: Map<Text, Recipe>) -> Int {
  opaque

  size_of_sections(distinct_sections(files))
}

pub spec fn distinct_sections(files: Map<Text, Recipe>) -> [Section] {
  opaque

  claim result.all_distinct(section => section)
  claim every section: Section { result.has(section) == has_section(files, section) }

  without_repeats(all_sections(files.values()))
}

spec fn all_sections(recipes: [Recipe]) -> [Section] {
  claim every section: Section {
    result.has(section) == any recipe in recipes { recipe.sections.has(section) }
  }

  last = recipes.last() else return []
  all_sections(recipes[..recipes.size - 1]) + last.sections
}

spec fn without_repeats(sections: [Section]) -> [Section] {
  claim result.all_distinct(section => section)
  claim every section: Section { result.has(section) == sections.has(section) }

  last = sections.last() else return []
  earlier = without_repeats(sections[..sections.size - 1])
  if earlier.has(last) { earlier } else { earlier + [last] }
}

pub spec fn has_section(files: Map<Text, Recipe>, section: Section) -> Bool {
  any _, recipe in files { recipe.sections.has(section) }
}

pub spec fn size_of_sections(sections: [Section]) -> Int { sections.sum(listed_section_size) }

pub spec fn listed_section_size(section: Section) -> Int {
  opaque

  claim result >= 0

  size_of_runs(section.runs.value) - 8
}

spec fn size_of_runs(runs: [Run]) -> Int {
  8 * runs.size + 8 * runs.count(run => run.repeat is not none)
}

pub fn Batch.encode(self) -> List<u8> {
  claim if @deleted.is_empty() {
    result.size
      == 12
        + 20 * @placed.size
        + 4 * @placed.count(entry => entry.chunk.is_compressed())
        + listed_size(@saved)
        + shared_size(@saved)
  }

  var out = List<u8>()
  out.put_le32(u32(@placed.size))
  for entry in @placed { put_entry(edit out, entry) }

  out.put_le32(u32(@deleted.size))
  for name in @deleted { put_name(edit out, name) }

  out.put_le32(u32(@saved.size))
  put_files(edit out, @saved)
  out
}

fn put_files(edit out: List<u8>, files: Map<Text, Recipe>) {
  claim out.size == old out.size + listed_size(files) + shared_size(files)

  var listed = Set<Section>()
  spec entries = files.entry_list()
  for at in 0..files.size {
    invariant every section in listed { has_section(files, section) }
    invariant every file in entries[..at] {
      every section in file.value.sections { listed.has(section) }
    }

    invariant unshared_size(out, listed)
      == old out.size + entries[..at].sum(file => listed_file_size(file.key, file.value))

    put_name(edit out, files.key_at(at))
    put_recipe(edit out, files.value_at(at), edit listed)
  }

  proof shared_size_is(files, listed.keys())
}

fn put_entry(edit out: List<u8>, entry: Entry) {
  claim out.size == old out.size + if entry.chunk.is_compressed() { 24 } else { 20 }

  chunk = entry.chunk
  form: u32 = match chunk.form {
    :untried => 0
    :plain => 1
    :compressed(_) => 2
  }

  form_and_size = (form << form_shift) | chunk.size
  for n in [entry.id, chunk.container, chunk.offset, form_and_size, chunk.fingerprint] {
    out.put_le32(n)
  }

  if chunk.form is :compressed(stored_size) { out.put_le32(stored_size) }
}

fn put_recipe(edit out: List<u8>, recipe: Recipe, edit listed: Set<Section>) {
  claim every section: Section {
    listed.has(section) == ((old listed).has(section) or recipe.sections.has(section))
  }

  claim unshared_size(out, listed)
    == unshared_size(old out, old listed)
      + 4
      + 8 * recipe.sections.size
      + size_of_runs(recipe.loose)

  count_at = out.size
  out.put_le32(0)
  for at, section in recipe.sections {
    invariant unshared_size(out, listed) == unshared_size(old out, old listed) + 4 + 8 * at

    put_section(edit out, section, edit listed)
  }

  put_runs(edit out, recipe.loose, is_section: false)
  out.store_le32(count_at, u32((out.size - count_at - 4) / pair_size))
}

fn put_section(edit out: List<u8>, section: Section, edit listed: Set<Section>) {
  claim every other: Section {
    listed.has(other) == ((old listed).has(other) or other == section)
  }

  claim unshared_size(out, listed) == unshared_size(old out, old listed) + 8

  if listed.position(section) is some(position) { return put_pair(edit out, u32(position), 0) }
  put_runs(edit out, section.runs.value, is_section: true)
  listed.add(section)
}

spec fn unshared_size(out: [u8], listed: Set<Section>) -> Int {
  out.size - size_of_sections(listed.keys())
}

fn put_runs(edit out: List<u8>, runs: [Run], is_section: Bool) {
  claim out.size == old out.size + size_of_runs(runs)

  for at, run in runs {
    ends_section = is_section and at == runs.size - 1
    put_pair(edit out, run.first, if ends_section { run.end + end_of_section } else { run.end })
    if run.repeat is some(repeat) { put_pair(edit out, repeat.length, repeat.period) }
  }
}

fn put_pair(edit out: List<u8>, first: u32, second: u32) {
  out.put_le32(first)
  out.put_le32(second)
}

fn put_name(edit out: List<u8>, name: Str) {
  out.put_le32(u32(name.size))
  out.extend(name)
}

data Malformed {}

// Returns none if the bytes aren't a batch.
pub fn Batch.decode(bytes: [u8]) -> Batch? {
  var input = cursor.new(bytes)
  batch = read_batch(edit input) catch _ { return none }
  if input.is_at_end() { batch } else { none }
}

fn read_batch(edit input: Cursor) -> Batch {
  var batch = Batch {}
  for _ in 0..input.le32() { batch.placed.push(read_entry(edit input)) }
  for _ in 0..input.le32() { batch.deleted.add(read_name(edit input)) }
  var listed = List<Section>()
  for _ in 0..input.le32() {
    name = read_name(edit input)
    batch.saved[name] = read_recipe(edit input, edit listed)
  }

  batch
}

fn read_entry(edit input: Cursor) -> Entry {
  id = input.le32()
  container = input.le32()
  offset = input.le32()
  form_and_size = input.le32()
  fingerprint = input.le32()
  size = form_and_size % (1 << form_shift)
  form: Form = match form_and_size >> form_shift {
    0 => :untried
    1 => :plain
    2 => :compressed(input.le32())
    else => fail Malformed {}
  }

  if size > max_chunk_size or not form.is_possible_for(size) { fail Malformed {} }
  Entry { id, chunk: Chunk { container, offset, size, fingerprint, form } }
}

fn read_name(edit input: Cursor) -> Text {
  size = input.le32()
  name = input.bytes(size).utf8() else fail Malformed {}
  name
}

fn read_recipe(edit input: Cursor, edit listed: List<Section>) -> Recipe {
  var recipe = Recipe {}, pairs = cursor.new(input.bytes(pair_size * Int(input.le32())))
  while not pairs.is_at_end() {
    first = pairs.le32()
    second = pairs.le32()
    if second == 0 {
      if not recipe.loose.is_empty() { fail Malformed {} }
      recipe.sections.push(listed.get(first) else fail Malformed {})
      continue
    }

    end = second % end_of_section
    if end <= first { fail Malformed {} }
    recipe.loose.push(Run { first, end, repeat: read_any_repeat(edit pairs) })
    if second >= end_of_section {
      section = Section { runs: Frozen.of(replace(edit recipe.loose, [])) }
      listed.push(section)
      recipe.sections.push(section)
    }
  }

  recipe
}

// Only reads the next pair if it's a repeat.
fn read_any_repeat(edit pairs: Cursor) -> Repeat? {
  length = try pairs.rest.le32(0)
  period = try pairs.rest.le32(4)
  if not 0 < period < length { return none }
  _ = pairs.bytes(pair_size)
  Repeat { length, period }
}
