// How many bytes the parts of a batch take. A Store keeps its snapshot's size up to date with
// these, so that it knows whether a change fits in the journal without encoding anything.
//
// A snapshot is its chunks' entries, its files, and its distinct sections. A file's size counts one
// pair for each of its sections. A section's size is the rest, which only its first use takes.
//
// A spec that's named `spec_x` checks the function or the total `x`, here and in catalog.stet and
// section_table.stet. So `file_size` is proved to equal `spec_file_size`, and a catalog's
// `sections.size` to equal `spec_sections_size`. The few specs that have no such partner are only
// terms in other claims. They all spell out their numbers, so that a wrong constant can't change
// both sides, and `Batch.encode` is proved to write just as many bytes for a snapshot as they say.

part proofs/batch_size

import ./recipe { Recipe, Run, Section }

// batch.stet describes the format.
pub const empty_size = 3 * 4
pub const entry_size = 5 * 4
pub const extra_if_compressed = 4
pub const pair_size = 2 * 4

pub fn file_size(name: Str, recipe: Recipe) -> Int {
  claim result == spec_file_size(name, recipe)

  4 + name.size + 4 + pair_size * (recipe.sections.size + pair_count(recipe.loose))
}

pub fn section_size(section: Section) -> Int {
  claim result == spec_section_size(section)

  pair_size * (pair_count(section.runs.value) - 1)
}

fn pair_count(runs: [Run]) -> Int { runs.size + runs.count(run => run.repeat is not none) }

pub spec fn spec_file_size(name: Str, recipe: Recipe) -> Int {
  8 + name.size + 8 * recipe.sections.size + spec_runs_size(recipe.loose)
}

pub spec fn spec_files_size(files: Map<Text, Recipe>) -> Int {
  files.entry_list().sum(file => spec_file_size(file.key, file.value))
}

pub spec fn spec_section_size(section: Section) -> Int {
  opaque

  claim result >= 0

  spec_runs_size(section.runs.value) - 8
}

pub spec fn spec_sections_size(sections: [Section]) -> Int { sections.sum(spec_section_size) }

pub spec fn spec_runs_size(runs: [Run]) -> Int {
  8 * runs.size + 8 * runs.count(run => run.repeat is not none)
}

pub spec fn distinct_sections(files: Map<Text, Recipe>) -> [Section] {
  opaque

  claim result.all_distinct(section => section)
  claim every section: Section { result.has(section) == has_section(files, section) }

  without_repeats(all_sections(files.values()))
}

spec fn all_sections(recipes: [Recipe]) -> [Section] {
  claim every section: Section {
    result.has(section) == any recipe in recipes { recipe.sections.has(section) }
  }

  last = recipes.last() else return []
  all_sections(recipes[..recipes.size - 1]) + last.sections
}

spec fn without_repeats(sections: [Section]) -> [Section] {
  claim result.all_distinct(section => section)
  claim every section: Section { result.has(section) == sections.has(section) }

  last = sections.last() else return []
  earlier = without_repeats(sections[..sections.size - 1])
  if earlier.has(last) { earlier } else { earlier + [last] }
}

pub spec fn has_section(files: Map<Text, Recipe>, section: Section) -> Bool {
  any _, recipe in files { recipe.sections.has(section) }
}
