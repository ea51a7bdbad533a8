// Lemmas about how a table's size changes.

part of section_table

pub proof fn size_follows_files(table: SectionTable, files: Map<Text, Recipe>) {
  require table.is_of(files)
  claim table.size == spec_sections_size(distinct_sections(files))

  same_sections_same_size(distinct_sections(files), table.uses.keys())
}

// Whatever was deleted, only the saved files' new sections can have made the table larger.
pub proof fn grows_by_new_sections(
  before: SectionTable,
  after: SectionTable,
  saved: Map<Text, Recipe>,
) {
  require every section: Section {
    after.uses_of(section) == 0 or before.uses_of(section) > 0 or has_section(saved, section)
  }

  claim after.size <= before.size + before.spec_new_sections_size(saved)

  fewer_sections_take_less(
    after.uses.keys(),
    before.uses.keys() + before.new_in(saved),
    (a, b) => a == b,
  )
}

// If each section has become just one other, and no two the same one, the size is as it was.
pub proof fn renumbering_keeps_size(before: SectionTable, after: SectionTable, new_ids: [ChunkId]) {
  require every was in before.sections() {
    any now in after.sections() { was.becomes(now, new_ids) }
  }

  require every now in after.sections() {
    any was in before.sections() { was.becomes(now, new_ids) }
  }

  require every a in before.sections() {
    every b in before.sections() {
      every now in after.sections() {
        a == b or not a.becomes(now, new_ids) or not b.becomes(now, new_ids)
      }
    }
  }

  claim after.size == before.size

  prove every was in before.sections() {
    every now in after.sections() {
      if was.becomes(now, new_ids) { spec_section_size(was) == spec_section_size(now) }
    }
  } by {
    same_shapes_same_size(was.runs.value, now.runs.value)
  }

  prove every was in before.sections() {
    every a in after.sections() {
      every b in after.sections() {
        if was.becomes(a, new_ids) and was.becomes(b, new_ids) { a == b }
      }
    }
  }

  fewer_sections_take_less(before.sections(), after.sections(), (a, b) => a.becomes(b, new_ids))
  fewer_sections_take_less(after.sections(), before.sections(), (a, b) => b.becomes(a, new_ids))
}
