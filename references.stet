// The saved files, and how many references they hold to each chunk and each section.

import ./batch_size { file_size, spec_files_size, same_shapes_same_size }
import ./recipe { ChunkId, Recipe, Run, Section, appearances }
import ./section_table { SectionTable }

pub type References {
  pub readonly files: Map<Text, Recipe> = Map(),
  pub readonly sections: SectionTable = SectionTable(),
  counts: List<u32> = [],
}
  claim every _, recipe in @files { is_within(recipe.runs(), @counts.size) }
  // Each count is exactly the number of runs in the saved files that list that chunk.
  claim every id in 0..@counts.size { @counts[id] == total_appearances(@files, id) }
  // A section is counted each time that a file has it, so it stays just as long as one does.
  claim every section: Section {
    @sections.uses_of(section) == @files.values().sum(recipe => recipe.sections.count_of(section))
  }
  claim @sections.is_of(@files)

pub fn References.new() -> References {
  claim result.files.size == 0

  References {}
}

// Adds a file whose name isn't in use.
pub fn References.add(edit self, name: Str, take recipe: Recipe) {
  require not @files.has(name)
  claim @files.get(name) == some(old recipe)
  claim every other: Text {
    other == name or @files.get(other) == (old @files).get(other)
  }

  claim spec_files_size(@files) == spec_files_size(old @files) + file_size(name, old recipe)

  @counts.grow_to(recipe.id_limit(), 0)
  increment(edit @counts, recipe.run_list())
  recipe.sections = @sections.add(recipe.sections)
  @files[name] = recipe
}

// Removes a file and returns it, or returns none if there's no such file.
pub fn References.remove(edit self, name: Str) -> Recipe? {
  claim result == (old @files).get(name) and not @files.has(name)
  claim every other: Text {
    other == name or @files.get(other) == (old @files).get(other)
  }

  claim if result is some(removed) {
    spec_files_size(@files) == spec_files_size(old @files) - file_size(name, removed)
  }

  recipe = try @files.swap_remove(name)
  decrement(edit @counts, recipe.run_list())
  @sections.remove(recipe.sections)
  recipe
}

pub fn References.renumbered(self, new_ids: [ChunkId]) -> References {
  claim are_renumbered(@files, result.files, new_ids)
  claim spec_files_size(result.files) == spec_files_size(@files)

  var renumbered = References()
  for name, recipe in @files {
    moved = recipe.renumbered(new_ids)
    proof same_shapes_same_size(recipe.loose, moved.loose)
    renumbered.add(name, moved)
  }

  renumbered
}

pub spec fn are_renumbered(
  before: Map<Text, Recipe>,
  after: Map<Text, Recipe>,
  new_ids: [ChunkId],
) -> Bool {
  (every name: Text { after.has(name) == before.has(name) }) and every name, recipe in after {
    before.get(name) is some(was) and was.becomes(recipe, new_ids)
  }
}

pub fn References.is_referenced(self, id: ChunkId) -> Bool {
  claim result == is_used(@files, id)

  id < @counts.size and @counts[id] > 0
}

// Returns the chunks that some of these files use and no other file does, in order.
pub fn References.only_used_by(self, names: Set<Text>) -> List<ChunkId> {
  claim every id: ChunkId { result.has(id) == is_only_used_by(@files, names, id) }
  claim every at in 1..result.size { result[at - 1] < result[at] }

  left = @counts_without(names)
  prove every id in 0..@counts.size {
    is_only_used_by(@files, names, id) == (@counts[id] > 0 and left[id] == 0)
  } by {
    exclusive_by_counts(@files, names, id)
  }

  var ids = List<ChunkId>()
  for id, count in @counts {
    invariant every other: ChunkId {
      ids.has(other) == (other < id and @counts[other] > 0 and left[other] == 0)
    }

    if count > 0 and left[id] == 0 { ids.push(u32(id)) }
  }

  ids
}

// Returns the counts as they would be if these files were gone.
fn References.counts_without(self, names: Set<Text>) -> List<u32> {
  claim result.size == @counts.size
  claim every id in 0..result.size {
    result[id] == appearances_outside(@files.entry_list(), names, id)
  }

  var left = copy @counts
  spec files = @files.entry_list()
  for at in 0..@files.size {
    invariant every id in 0..left.size {
      left[id]
        == appearances_outside(files[..at], names, id)
          + files[at..].sum(file => appearances(file.value.runs(), id))
    }

    if names.has(@files.key_at(at)) { decrement(edit left, @files.value_at(at).run_list()) }
  }

  left
}

fn increment(edit counts: [u32], runs: [Run]) {
  proved require is_within(runs, counts.size)
  claim every id in 0..counts.size { counts[id] == (old counts)[id] + appearances(runs, id) }

  for run in runs {
    for id in run.first..run.end { counts[id] += 1 }
  }
}

fn decrement(edit counts: [u32], runs: [Run]) {
  proved require is_within(runs, counts.size)
  claim every id in 0..counts.size { counts[id] == (old counts)[id] - appearances(runs, id) }

  for run in runs {
    for id in run.first..run.end { counts[id] -= 1 }
  }
}

pub spec fn is_used(files: Map<Text, Recipe>, id: Int) -> Bool {
  any _, recipe in files { recipe.uses(id) }
}

pub spec fn is_only_used_by(files: Map<Text, Recipe>, names: Set<Text>, id: Int) -> Bool {
  is_used(files, id) and every name, recipe in files { names.has(name) or not recipe.uses(id) }
}

spec fn total_appearances(files: Map<Text, Recipe>, id: Int) -> Int {
  files.values().sum(recipe => appearances(recipe.runs(), id))
}

spec fn appearances_outside(files: [MapEntry<Text, Recipe>], names: Set<Text>, id: Int) -> Int {
  files.sum(file => if names.has(file.key) { 0 } else { appearances(file.value.runs(), id) })
}

spec fn is_within(runs: [Run], size: Int) -> Bool {
  every run in runs { run.end <= size }
}

proof fn exclusive_by_counts(files: Map<Text, Recipe>, names: Set<Text>, id: Int) {
  claim is_used(files, id) == (total_appearances(files, id) > 0)
  claim (every name, recipe in files { names.has(name) or not recipe.uses(id) })
    == (appearances_outside(files.entry_list(), names, id) == 0)
}
