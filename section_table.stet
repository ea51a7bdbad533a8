// The distinct sections of the saved files' recipes, which memory and a snapshot each hold once.

import ./batch { section_size }
import ./recipe { Recipe, Section }

pub type SectionTable {
  // How often the files have each section.
  uses: Map<Section, Int> = Map(),

  // The bytes that they add to a snapshot.
  pub readonly size: Int = 0,
}

pub fn SectionTable.new() -> SectionTable { SectionTable {} }

// Counts a use of each section, and has it share the memory of any that's equal to it.
pub fn SectionTable.add(edit self, edit sections: [Section]) {
  for edit section in sections { section = @add_one(section) }
}

fn SectionTable.add_one(edit self, section: Section) -> Section {
  at = @uses.position_or_insert(section, 0)
  if @uses.value_at(at) == 0 { @size += section_size(section) }
  @uses.value_at(at) += 1
  @uses.key_at(at)
}

pub fn SectionTable.remove(edit self, sections: [Section]) {
  for section in sections { @remove_one(section) }
}

fn SectionTable.remove_one(edit self, section: Section) {
  edit uses = @uses.get(section) else panic("a file's sections were counted when it was added")
  uses -= 1
  if uses > 0 { return }
  @uses.swap_remove(section)
  @size -= section_size(section)
}

// Returns how much these files' sections would add to `size`.
pub fn SectionTable.size_of_new(self, files: Map<Text, Recipe>) -> Int {
  var distinct = Set<Section>()
  for _, recipe in files { distinct.extend(recipe.sections) }
  distinct.keys().filter(section => not @uses.has(section)).sum(section_size)
}
