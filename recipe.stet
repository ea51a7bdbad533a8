// A file, as the list of its chunks.
//
// New chunks get ascending ids, so a file that's like an earlier one is a few long runs of ids. Its
// recipe takes room for each edit, and not for each chunk. But a chunk that repeats, as in a solid
// color, is a run each time, and so is each scattered id that's used again after a deletion.

pub type ChunkId = u32

pub const id_count = 1 << 32

// The chunks from `first` up to `end`, which isn't included.
pub data Run { first: ChunkId, end: ChunkId } where first < end

pub data Recipe { runs: List<Run> = [] }

pub fn Recipe.push(edit self, id: ChunkId) {
  claim every other: ChunkId { @uses(other) == (other == id or (old self).uses(other)) }

  if edit @runs.last() is some(run) and run.end == id {
    run.end += 1
  } else {
    @runs.push(Run { first: id, end: id + 1 })
  }
}

// Visits the file's chunks in order, and stops if `visit` fails.
pub fn Recipe.each_chunk<E>(self, visit: fn(ChunkId) fails E) fails E {
  for run in @runs {
    for id in run.first..run.end { visit(id) }
  }
}

// Returns a number that's above every id in the recipe.
pub fn Recipe.id_limit(self) -> Size {
  claim every run in @runs { run.end <= result }

  Int(@runs.map(run => run.end).max() else 0)
}

pub spec fn Run.covers(self, id: Int) -> Bool { @first <= id < @end }

// How many times a chunk appears in these runs.
pub spec fn appearances(runs: [Run], id: Int) -> Int { runs.count(run => run.covers(id)) }

pub spec fn Recipe.uses(self, id: Int) -> Bool {
  any run in @runs { run.covers(id) }
}
