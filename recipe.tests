test "a recipe gives back the ids that it was given" (ids: List<u8>) {
  var recipe = Recipe {}, visited = List<ChunkId>()
  for id in ids { recipe.push(id) }
  recipe.each_chunk(id => visited.push(id))
  expect visited == ids.map(id => u32(id))
}

test "consecutive ids take one run" {
  var recipe = Recipe {}
  for id in [u32(4), 5, 6, 9, 9] { recipe.push(id) }
  expect recipe.loose.map(run => (run.first, run.end)) == [(4, 7), (9, 10), (9, 10)]
}

fn built_from(ids: [ChunkId]) -> RecipeBuilder {
  var builder = RecipeBuilder()
  for id in ids { builder.push(id) }
  builder
}

type SmallId = u32 where it < 6
type Times = Int where 1 <= it <= 4

test "a recipe gives back its ids, however they repeat" (stretches: List<(List<SmallId>, Times)>) {
  ids = stretches.flat_map(((cycle, times)) => cycle.map(id => u32(id)).repeat(times))
  recipe = built_from(ids).recipe
  var visited = List<ChunkId>()
  recipe.each_chunk(id => visited.push(id))
  expect visited == ids and recipe.is_well_formed()
  expect recipe.loose.size + recipe.loose.count(run => run.repeat is not none) <= ids.size
}

test "a repeat that can't count any higher is followed by another" {
  var builder = built_from([7, 7])
  longest = Repeat { period: 1, length: u32.max_value() }
  builder.recipe.end_with(longest)
  for _ in 0..3 { builder.push(7) }
  expect builder.recipe.loose == [
    Run { first: 7, end: 8, repeat: longest },
    Run { first: 7, end: 8, repeat: Repeat { period: 1, length: 3 } },
  ]
}
