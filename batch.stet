// The changes that one call makes, which the journal stores together or not at all.
//
// A batch is encoded as three lists, each of which begins with its length. Every number is a
// little-endian u32, so that moving a chunk never makes a snapshot larger. A name is its size and
// then its bytes.
//
// 1. The placed chunks. An entry is the id, container, offset, size and fingerprint. The top two
//    bits of the size are the form: 0 for :untried, which is all that version 2 wrote, 1 for :plain
//    and 2 for :compressed. A compressed chunk's entry ends with its stored size.
// 2. The names of the deleted files.
// 3. The saved files. Each is its name, a count of pairs of numbers, and those pairs, which give
//    its sections and then its loose runs.
//
// There are four kinds of pair. Versions 2 and 3 only have the first two.
//
//   first, end                    A run. This pair rises.
//   length, period                The repeat of the run before it. This pair falls, but not to 0.
//   first, end + end_of_section   A run that makes a section with the loose runs before it.
//   position, 0                   A section that this batch has already written, counting from 0.
//
// So a section's runs are only written once, and no file takes more room than it would without
// sections. batch_size.stet says how much that is.

import cursor { Cursor }
import ./batch_size {
  distinct_sections, has_section, pair_size, same_sections_same_size, spec_file_size,
  spec_files_size, spec_runs_size, spec_sections_size,
}
import ./chunk_table { Chunk, Entry, Form, max_chunk_size }
import ./layout { Version, oldest_version, version_with_forms, version_with_sections }
import ./recipe { ChunkId, Recipe, Repeat, Run, Section, max_run_end }

pub data Batch {
  // The chunks that are new or have moved.
  placed: List<Entry> = [],

  // The files that are deleted, replaced or renamed. Each of their runs takes a reference from its
  // chunks.
  deleted: Set<Text> = Set(),

  // Each run in one of these adds a reference to its chunks.
  saved: Map<Text, Recipe> = Map(),
}

pub spec fn places(placed: [Entry], id: ChunkId) -> Bool {
  any entry in placed { entry.id == id }
}

// Returns the earliest version of the format that has all that's in this batch.
pub fn Batch.version(self) -> Version {
  if @saved.any((_, recipe) => not recipe.sections.is_empty()) { return version_with_sections }
  if @placed.any(entry => entry.chunk.form is not :untried) { return version_with_forms }
  oldest_version
}

const form_shift = 30
const end_of_section = max_run_end + 1

pub fn Batch.encode(self) -> List<u8> {
  claim if @deleted.is_empty() {
    result.size
      == 12
        + 20 * @placed.size
        + 4 * @placed.count(entry => entry.chunk.is_compressed())
        + spec_files_size(@saved)
        + spec_sections_size(distinct_sections(@saved))
  }

  var out = List<u8>()
  out.put_le32(u32(@placed.size))
  for entry in @placed { put_entry(edit out, entry) }

  out.put_le32(u32(@deleted.size))
  for name in @deleted { put_name(edit out, name) }

  out.put_le32(u32(@saved.size))
  put_files(edit out, @saved)
  out
}

fn put_files(edit out: List<u8>, files: Map<Text, Recipe>) {
  claim out.size
    == old out.size + spec_files_size(files) + spec_sections_size(distinct_sections(files))

  var written = Set<Section>()
  spec entries = files.entry_list()
  for at in 0..files.size {
    invariant every section in written { has_section(files, section) }
    invariant every file in entries[..at] {
      every section in file.value.sections { written.has(section) }
    }

    invariant out.size
      == old out.size
        + spec_sections_size(written.keys())
        + entries[..at].sum(file => spec_file_size(file.key, file.value))

    put_name(edit out, files.key_at(at))
    put_recipe(edit out, files.value_at(at), edit written)
  }

  proof same_sections_same_size(distinct_sections(files), written.keys())
}

fn put_entry(edit out: List<u8>, entry: Entry) {
  claim out.size == old out.size + if entry.chunk.is_compressed() { 24 } else { 20 }

  chunk = entry.chunk
  form: u32 = match chunk.form {
    :untried => 0
    :plain => 1
    :compressed(_) => 2
  }

  form_and_size = (form << form_shift) | chunk.size
  for n in [entry.id, chunk.container, chunk.offset, form_and_size, chunk.fingerprint] {
    out.put_le32(n)
  }

  if chunk.form is :compressed(stored_size) { out.put_le32(stored_size) }
}

fn put_recipe(edit out: List<u8>, recipe: Recipe, edit written: Set<Section>) {
  claim every section: Section {
    written.has(section) == ((old written).has(section) or recipe.sections.has(section))
  }

  claim out.size - spec_sections_size(written.keys())
    == old out.size
      - spec_sections_size((old written).keys())
      + 4
      + 8 * recipe.sections.size
      + spec_runs_size(recipe.loose)

  count_at = out.size
  out.put_le32(0)
  for at, section in recipe.sections {
    invariant out.size - spec_sections_size(written.keys())
      == old out.size - spec_sections_size((old written).keys()) + 4 + 8 * at

    put_section(edit out, section, edit written)
  }

  put_runs(edit out, recipe.loose, is_section: false)
  out.store_le32(count_at, u32((out.size - count_at - 4) / pair_size))
}

fn put_section(edit out: List<u8>, section: Section, edit written: Set<Section>) {
  claim every other: Section {
    written.has(other) == ((old written).has(other) or other == section)
  }

  claim out.size - spec_sections_size(written.keys())
    == old out.size - spec_sections_size((old written).keys()) + 8

  if written.position(section) is some(position) { return put_pair(edit out, u32(position), 0) }
  put_runs(edit out, section.runs.value, is_section: true)
  written.add(section)
}

fn put_runs(edit out: List<u8>, runs: [Run], is_section: Bool) {
  claim out.size == old out.size + spec_runs_size(runs)

  for at, run in runs {
    ends_section = is_section and at == runs.size - 1
    put_pair(edit out, run.first, if ends_section { run.end + end_of_section } else { run.end })
    if run.repeat is some(repeat) { put_pair(edit out, repeat.length, repeat.period) }
  }
}

fn put_pair(edit out: List<u8>, first: u32, second: u32) {
  out.put_le32(first)
  out.put_le32(second)
}

fn put_name(edit out: List<u8>, name: Str) {
  out.put_le32(u32(name.size))
  out.extend(name)
}

data Malformed {}

// Returns none if the bytes aren't a batch.
pub fn Batch.decode(bytes: [u8]) -> Batch? {
  var input = cursor.new(bytes)
  batch = read_batch(edit input) catch _ { return none }
  if input.is_at_end() { batch } else { none }
}

fn read_batch(edit input: Cursor) -> Batch {
  var batch = Batch {}
  for _ in 0..input.le32() { batch.placed.push(read_entry(edit input)) }
  for _ in 0..input.le32() { batch.deleted.add(read_name(edit input)) }
  var earlier_sections = List<Section>()
  for _ in 0..input.le32() {
    name = read_name(edit input)
    batch.saved[name] = read_recipe(edit input, edit earlier_sections)
  }

  batch
}

fn read_entry(edit input: Cursor) -> Entry {
  id = input.le32()
  container = input.le32()
  offset = input.le32()
  form_and_size = input.le32()
  fingerprint = input.le32()
  size = form_and_size % (1 << form_shift)
  form: Form = match form_and_size >> form_shift {
    0 => :untried
    1 => :plain
    2 => :compressed(input.le32())
    else => fail Malformed {}
  }

  if size > max_chunk_size or not form.is_possible_for(size) { fail Malformed {} }
  Entry { id, chunk: Chunk { container, offset, size, fingerprint, form } }
}

fn read_name(edit input: Cursor) -> Text {
  size = input.le32()
  name = input.bytes(size).utf8() else fail Malformed {}
  name
}

fn read_recipe(edit input: Cursor, edit earlier_sections: List<Section>) -> Recipe {
  var recipe = Recipe {}, pairs = cursor.new(input.bytes(pair_size * Int(input.le32())))
  while not pairs.is_at_end() {
    first = pairs.le32()
    second = pairs.le32()
    if second == 0 {
      if not recipe.loose.is_empty() { fail Malformed {} }
      recipe.sections.push(earlier_sections.get(first) else fail Malformed {})
      continue
    }

    end = second % end_of_section
    if end <= first { fail Malformed {} }
    recipe.loose.push(Run { first, end, repeat: read_any_repeat(edit pairs) })
    if second >= end_of_section {
      section = Section { runs: Frozen.of(replace(edit recipe.loose, [])) }
      earlier_sections.push(section)
      recipe.sections.push(section)
    }
  }

  recipe
}

// Only reads the next pair if it's a repeat.
fn read_any_repeat(edit pairs: Cursor) -> Repeat? {
  length = try pairs.rest.le32(0)
  period = try pairs.rest.le32(4)
  if not 0 < period < length { return none }
  _ = pairs.bytes(pair_size)
  Repeat { length, period }
}
