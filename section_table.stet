// The distinct sections of the saved files' recipes, which memory and a snapshot each hold once.

part proofs/section_table

import ./batch_size {
  distinct_sections, fewer_sections_take_less, has_section, same_sections_same_size,
  same_shapes_same_size, section_size, spec_section_size, spec_sections_size,
}
import ./recipe { ChunkId, Recipe, Section }

pub type SectionTable {
  // How often the files have each section.
  uses: Map<Section, Int> = Map(),

  // The bytes that they add to a snapshot.
  pub readonly size: Int = 0,
}
  claim every _, count in @uses { count > 0 }
  claim @size == spec_sections_size(@uses.keys())

pub spec fn SectionTable.uses_of(self, section: Section) -> Int { @uses.get(section) else 0 }

pub spec fn SectionTable.sections(self) -> [Section] { @uses.keys() }

pub fn SectionTable.new() -> SectionTable { SectionTable {} }

// Counts a use of each section, and returns equal ones that share the table's memory.
pub fn SectionTable.add(edit self, sections: [Section]) -> List<Section> {
  claim result == sections
  claim every section: Section {
    @uses_of(section) == (old self).uses_of(section) + sections.count_of(section)
  }

  var kept = List<Section>()
  for section in sections { kept.push(@add_one(section)) }
  kept
}

fn SectionTable.add_one(edit self, section: Section) -> Section {
  claim result == section
  claim every other: Section {
    @uses_of(other) == (old self).uses_of(other) + Int(other == section)
  }

  if @uses.position(section) is some(at) {
    @uses.value_at(at) += 1
    return @uses.key_at(at)
  }

  @uses[section] = 1
  @size += section_size(section)
  section
}

pub fn SectionTable.remove(edit self, sections: [Section]) {
  claim every section: Section {
    @uses_of(section) == (old self).uses_of(section) - sections.count_of(section)
  }

  for section in sections { @remove_one(section) }
}

fn SectionTable.remove_one(edit self, section: Section) {
  claim every other: Section {
    @uses_of(other) == (old self).uses_of(other) - Int(other == section)
  }

  edit uses = @uses.get(section) else panic("a file's sections were counted when it was added")
  uses -= 1
  if uses > 0 { return }
  @uses.swap_remove(section)
  @size -= section_size(section)
}

// Returns how much these files' sections would add to `size`.
pub fn SectionTable.new_sections_size(self, files: Map<Text, Recipe>) -> Int {
  claim result == @spec_new_sections_size(files)

  var new = Set<Section>()
  for _, recipe in files {
    invariant every section in new { has_section(files, section) and not @uses.has(section) }
    invariant every other, done in files {
      _rest.has(other) or every section in done.sections { new.has(section) or @uses.has(section) }
    }

    new.extend(recipe.sections.filter(section => not @uses.has(section)))
  }

  proof same_sections_same_size(new.keys(), @new_in(files))
  new.keys().sum(section_size)
}

pub spec fn SectionTable.spec_new_sections_size(self, files: Map<Text, Recipe>) -> Int {
  opaque

  claim result >= 0
  claim if every _, recipe in files {
    every section in recipe.sections { @uses_of(section) > 0 }
  } {
    result == 0
  }

  spec_sections_size(@new_in(files))
}

spec fn SectionTable.new_in(self, files: Map<Text, Recipe>) -> [Section] {
  claim result.all_distinct(section => section)
  claim every section: Section {
    result.has(section) == (has_section(files, section) and not @uses.has(section))
  }

  distinct_sections(files).filter(section => not @uses.has(section))
}

// It has these files' sections, and no others.
pub spec fn SectionTable.is_of(self, files: Map<Text, Recipe>) -> Bool {
  every section: Section { (@uses_of(section) > 0) == has_section(files, section) }
}
