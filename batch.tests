import ./batch_size { empty_size, entry_size, extra_if_compressed, file_size, section_size }

test "a batch reads back as it was written" (batch: Batch) {
  expect Batch.decode(batch.encode()) == batch
}

test "a snapshot's size is known without encoding it" (
  placed: List<Entry>,
  name: Text,
  recipe: Recipe,
) {
  snapshot = Batch { placed, saved: Map.of_pairs([(name, recipe)]) }
  extra = placed.count(entry => entry.chunk.is_compressed()) * extra_if_compressed
  sections = Set.of(recipe.sections).keys().sum(section_size)
  expect snapshot.encode().size
    == empty_size + placed.size * entry_size + extra + file_size(name, recipe) + sections
}

test "a batch that's cut short or has bytes left over is refused" (batch: Batch) {
  bytes = batch.encode()
  expect Batch.decode(bytes[..bytes.size - 1]) is none
  expect Batch.decode(concat([bytes, [0]])) is none
}

test "the format is the one that saved stores have" {
  bytes = concat([
    [1, 0, 0, 0, 7, 0, 0, 0, 1, 0, 0, 0, 0, 2, 0, 0, 99, 0, 0, 0, 4, 3, 2, 1],
    [1, 0, 0, 0, 1, 0, 0, 0, 'a'],
    [1, 0, 0, 0, 1, 0, 0, 0, 'b', 1, 0, 0, 0, 7, 0, 0, 0, 8, 0, 0, 0],
  ])

  chunk = Chunk { container: 1, offset: 512, size: 99, fingerprint: 0x0102_0304 }
  expect Batch.decode(bytes) == Batch {
    placed: [Entry { id: 7, chunk }],
    deleted: Set.of(["a"]),
    saved: Map.of_pairs([("b", Recipe { loose: [Run { first: 7, end: 8 }] })]),
  }
}

// Decodes a batch of one chunk, whose entry ends with these numbers.
fn form_from(numbers: [u32]) -> Form? {
  var bytes = List<u8>()
  for n in [u32(1), 7, 1, 512] { bytes.put_le32(n) }
  for n in numbers { bytes.put_le32(n) }
  bytes.grow_by(8, 0)
  batch = try Batch.decode(bytes)
  batch.placed[0].chunk.form
}

test form_from {
  [0x0000_0063, 5]     => :untried
  [0x4000_0063, 5]     => :plain
  [0x8000_0063, 5, 98] => :compressed(98)
  [0xa000_0000, 5, 98] => :compressed(98)
  [0xa000_0001, 5, 98] => none
  [0x8000_0063, 5, 99] => none
  [0x8000_0063, 5, 0]  => none
  [0x8000_0063, 5]     => none
  [0xc000_0063, 5]     => none
}

// Decodes a batch of one file, whose recipe is these pairs.
fn recipe_from(pairs: [u32]) -> Recipe? {
  var bytes = List<u8>()
  for n in [0, 0, 1, 0, u32(pairs.size / 2)] { bytes.put_le32(n) }
  for n in pairs { bytes.put_le32(n) }
  batch = try Batch.decode(bytes)
  batch.saved[""]
}

fn runs_from(pairs: [u32]) -> List<Run>? { recipe_from(pairs).map(recipe => recipe.run_list()) }

test runs_from {
  [7, 9, 5, 2]       => [Run { first: 7, end: 9, repeat: Repeat { period: 2, length: 5 } }]
  [5, 2]             => none
  [7, 9, 2, 2]       => none
  [7, 9, 5, 0]       => none
  [7, 9, 5, 2, 5, 2] => none
}

test "a section ends at a marked run, and is then known by its position" {
  runs = [
    Run { first: 1, end: 2 },
    Run { first: 7, end: 9, repeat: Repeat { period: 2, length: 5 } },
  ]
  section = Section { runs: Frozen.of(runs.list()) }
  expect recipe_from([1, 2, 7, 0x8000_0009, 5, 2, 0, 0, 3, 4])
    == Recipe { sections: [section, section], loose: [Run { first: 3, end: 4 }] }
}

test recipe_from {
  [0, 0]                       => none
  [7, 0x8000_0009, 1, 0]       => none
  [7, 0x8000_0007]             => none
  [7, 0x8000_0009, 0, 0, 5, 2] => none
  [7, 0x8000_0009, 3, 4, 0, 0] => none
}

test "no file takes more room than it would without sections" (recipe: Recipe) {
  sizes = [recipe, Recipe { loose: recipe.run_list() }].map(
    form => Batch { saved: Map.of_pairs([("", form)]) }.encode().size
  )
  expect sizes[0] <= sizes[1]
}
