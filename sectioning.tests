import random
import ./chunk_table { Chunk }

// Returns a file of chunks in a random order, whose ids start at `first_id`.
fn scattered(runs: Size, first_id: u32) -> (Recipe, ChunkTable) {
  var rng = random.new(1), recipe = Recipe {}, chunks = ChunkTable()
  while recipe.loose.size < runs {
    number = u32(rng.below(50))
    chunks.put(first_id + number, Chunk { container: 0, offset: 0, size: 1, fingerprint: number })
    recipe.push(first_id + number)
  }

  (recipe, chunks)
}

test "a recipe of any length keeps its runs, in sections that are neither short nor long" {
  (recipe, chunks) = scattered(each(0..200), 0)
  divided = in_sections(recipe, chunks)
  expect divided.run_list() == recipe.loose
  expect if recipe.loose.size < 32 { divided == recipe } else { divided.loose.is_empty() }
  expect divided.sections.all(section => 16 <= section.runs.size <= 64)
}

test "a file is cut in the same places, whatever its chunks' ids are" {
  sizes = [u32(0), 77].map(first_id => {
    (recipe, chunks) = scattered(1000, first_id)
    in_sections(recipe, chunks).sections.map(section => section.runs.size)
  })

  expect sizes[0] == sizes[1]
}
