// Lemmas about the room that shared sections take.

part of batch_size

pub proof fn same_sections_same_size(these: [Section], those: [Section]) {
  require these.all_distinct(section => section) and those.all_distinct(section => section)
  require every section: Section { these.has(section) == those.has(section) }
  claim spec_sections_size(these) == spec_sections_size(those)

  fewer_sections_take_less(these, those, (a, b) => a == b)
  fewer_sections_take_less(those, these, (a, b) => a == b)
}

// Each of the first sections has a partner of its own among the others, of the same size.
pub proof fn fewer_sections_take_less(
  fewer: [Section],
  more: [Section],
  are_partners: fn(Section, Section) -> Bool,
) {
  require fewer.all_distinct(section => section)
  require every a in fewer {
    any b in more {
      are_partners(a, b) and spec_section_size(a) == spec_section_size(b)
    }
  }

  require every a in fewer {
    every other in fewer {
      every b in more {
        a == other or not are_partners(a, b) or not are_partners(other, b)
      }
    }
  }

  claim spec_sections_size(fewer) <= spec_sections_size(more)

  if fewer.last() is some(last)
      and more.find_where(b => {
        are_partners(last, b) and spec_section_size(last) == spec_section_size(b)
      }) is some(at) {
    fewer_sections_take_less(fewer[..fewer.size - 1], more.without(at), are_partners)
  }
}

pub proof fn same_shapes_same_size(a: [Run], b: [Run]) {
  require a.size == b.size and every at, run in a { run.has_shape_of(b[at]) }
  claim spec_runs_size(a) == spec_runs_size(b)
}
