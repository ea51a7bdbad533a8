test "a recipe gives back the ids that it was given" (ids: List<u8>) {
  var recipe = Recipe {}, visited = List<ChunkId>()
  for id in ids { recipe.push(id) }
  recipe.each_chunk(id => visited.push(id))
  expect visited == ids.map(id => u32(id))
}

test "consecutive ids take one run" {
  var recipe = Recipe {}
  for id in [u32(4), 5, 6, 9, 9] { recipe.push(id) }
  expect recipe.runs.map(run => (run.first, run.end)) == [(4, 7), (9, 10), (9, 10)]
}
