// A file, as the list of its chunks.
//
// New chunks get ascending ids, so a file that's like an earlier one is a few long runs of ids. Its
// recipe takes room for each edit, and not for each chunk. A solid color is a few chunks that take
// turns, so they're listed once, with a count.
//
// A pattern, or artwork that was stored a little at a time, has thousands of runs. Those are kept
// in sections, which similar files share as they do chunks.

pub type ChunkId = u32

pub const id_count = 1 << 32

// This leaves a batch one bit of a run's end. Even the largest journal's ids stay far below it.
pub const max_run_end = (1 << 31) - 1

// The chunks from `first` up to `end`, which isn't included, and then any that its repeat adds.
pub data Run { first: ChunkId, end: ChunkId, repeat: Repeat? = none }
  where first < end <= max_run_end

// The last `period` chunks go on in a cycle, until there are `length` in all. The cycle may span
// several runs, but not an earlier repeat. So it only has chunks that a run lists, and a repeat
// needs no references of its own.
pub data Repeat { period: u32, length: u32 } where 0 < period < length

// Some runs in a row. Copies of a section share its memory.
pub data Section { runs: Frozen<List<Run>> } where runs.size > 0

// A file's runs are those of its sections, and then its loose ones.
pub data Recipe { sections: List<Section> = [], loose: List<Run> = [] }

pub spec fn Recipe.runs(self) -> [Run] { runs_of(@sections) + @loose }

spec fn runs_of(sections: [Section]) -> [Run] { sections.flat_map(section => section.runs.value) }

pub fn Recipe.run_list(self) -> List<Run> {
  claim result == @runs()

  var runs = List<Run>()
  for section in @sections { runs.extend(section.runs.value) }
  runs.extend(@loose)
  runs
}

pub fn Recipe.push(edit self, id: ChunkId) {
  claim every other: ChunkId { @uses(other) == (other == id or (old self).uses(other)) }

  if edit @loose.last() is some(run) and run.end == id and run.repeat is none {
    run.end += 1
  } else {
    @loose.push(Run { first: id, end: id + 1 })
  }
}

// Visits the file's chunks in order, and stops if `visit` fails.
pub fn Recipe.each_chunk<E>(self, visit: fn(ChunkId) fails E) fails E {
  var after_repeat = 0
  runs = @run_list()
  for at, run in runs {
    for id in run.first..run.end { visit(id) }
    repeat = run.repeat else continue
    in_reach = ids_in(runs[after_repeat..at + 1])
    for n in repeat.period..repeat.length { visit(in_reach[repeat.position(n, in_reach.size)]) }
    after_repeat = at + 1
  }
}

fn ids_in(runs: [Run]) -> List<ChunkId> {
  runs.flat_map(run => List.filled_by(run.end - run.first, n => run.first + u32(n)))
}

// Returns where a repeat's nth chunk is, among the `reach` chunks since the repeat before it.
fn Repeat.position(self, n: u32, reach: Size) -> Int { reach - @period + n % @period }

// Returns false if a repeat reaches back further than it may.
pub fn Recipe.is_well_formed(self) -> Bool {
  var reach = 0
  for run in @run_list() {
    reach += run.end - run.first
    repeat = run.repeat else continue
    if repeat.period > reach { return false }
    reach = 0
  }

  true
}

// The new ids have to keep each run's chunks together.
pub fn Recipe.renumbered(self, new_ids: [ChunkId]) -> Recipe {
  claim @becomes(result, new_ids) by { sections_become(@sections, result.sections, new_ids) }

  Recipe {
    sections: @sections.map(section => section.renumbered(new_ids)),
    loose: renumbered_runs(@loose, new_ids),
  }
}

fn Section.renumbered(self, new_ids: [ChunkId]) -> Section {
  claim @becomes(result, new_ids)

  Section { runs: Frozen.of(renumbered_runs(@runs.value, new_ids)) }
}

fn renumbered_runs(runs: [Run], new_ids: [ChunkId]) -> List<Run> {
  claim runs_become(runs, result, new_ids)

  runs.map(run => run.moved_to(new_ids[run.first]))
}

pub spec fn Recipe.becomes(self, other: Recipe, new_ids: [ChunkId]) -> Bool {
  runs_become(@runs(), other.runs(), new_ids)
    and runs_become(@loose, other.loose, new_ids)
    and other.sections.size == @sections.size
    and every at, section in @sections { section.becomes(other.sections[at], new_ids) }
}

pub spec fn Section.becomes(self, other: Section, new_ids: [ChunkId]) -> Bool {
  runs_become(@runs.value, other.runs.value, new_ids)
}

// Each run starts at its new id, and is otherwise the same.
spec fn runs_become(before: [Run], after: [Run], new_ids: [ChunkId]) -> Bool {
  after.size == before.size and every at, run in before {
    new_ids.get(run.first) == after[at].first and run.has_shape_of(after[at])
  }
}

proof fn sections_become(before: [Section], after: [Section], new_ids: [ChunkId]) {
  require after.size == before.size
    and every at, section in before { section.becomes(after[at], new_ids) }
  claim runs_become(runs_of(before), runs_of(after), new_ids)

  if before.size > 0 {
    sections_become(before[..before.size - 1], after[..after.size - 1], new_ids)
  }
}

pub spec fn Run.has_shape_of(self, other: Run) -> Bool {
  @end - @first == other.end - other.first and @repeat == other.repeat
}

fn Run.moved_to(self, first: ChunkId) -> Run { Run { ..self, first, end: first + (@end - @first) } }

// Returns a number that's above every id in the recipe.
pub fn Recipe.id_limit(self) -> Size {
  claim every run in @runs() { run.end <= result }

  Int(@run_list().map(run => run.end).max() else 0)
}

pub spec fn Run.covers(self, id: Int) -> Bool { @first <= id < @end }

// How many of these runs list a chunk.
pub spec fn appearances(runs: [Run], id: Int) -> Int { runs.count(run => run.covers(id)) }

pub spec fn Recipe.uses(self, id: Int) -> Bool {
  any run in @runs() { run.covers(id) }
}

// Makes a recipe from a file's chunks, and finds its repeats.
pub type RecipeBuilder {
  pub readonly recipe: Recipe = Recipe {},

  // The chunks that the last run's repeat can reach, in order. A repeat starts as soon as one of
  // them comes again.
  in_reach: Set<ChunkId> = Set(),
}
  claim every id in @in_reach { @recipe.uses(id) }

pub fn RecipeBuilder.new() -> RecipeBuilder {
  claim result.recipe.runs().is_empty()

  RecipeBuilder {}
}

pub fn RecipeBuilder.push(edit self, id: ChunkId) {
  // However often a chunk comes, the recipe refers to it.
  claim every other: ChunkId {
    @recipe.uses(other) == (other == id or (old @recipe).uses(other))
  }

  if @recipe.loose.last()?.repeat is some(repeat) {
    if @next_in(repeat) == id and repeat.length.checked_add(1) is some(length) {
      return @recipe.end_with(Repeat { ..repeat, length })
    }

    @in_reach = Set()
  } else if @in_reach.position(id) is some(at) {
    period = u32(@in_reach.size - at)
    return @recipe.end_with(Repeat { period, length: period + 1 })
  }

  @recipe.push(id)
  @in_reach.add(id)
}

// Returns the chunk that would continue the last run, or its repeat.
pub fn RecipeBuilder.likely_next(self) -> ChunkId? {
  run = try @recipe.loose.last()
  if run.repeat is some(repeat) { @next_in(repeat) } else { run.end }
}

fn RecipeBuilder.next_in(self, repeat: Repeat) -> ChunkId {
  @in_reach.key_at(repeat.position(repeat.length, @in_reach.size))
}

fn Recipe.end_with(edit self, repeat: Repeat) {
  claim every id: ChunkId { @uses(id) == (old self).uses(id) }

  edit run = @loose.last() else panic("a repeat follows the chunks of its cycle")
  run.repeat = repeat
}
