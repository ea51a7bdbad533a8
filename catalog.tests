import ./chunk_table { Entry }
import ./recipe { Repeat, Run }

// Chunk 0 has 1 byte, chunk 1 has 10, and so on, so a total shows which were counted.
fn entry(id: ChunkId) -> Entry {
  Entry { id, chunk: Chunk { container: 0, offset: 0, size: u32(10.pow(id)), fingerprint: 0 } }
}

fn file(name: Text, first: ChunkId, end: ChunkId) -> Map<Text, Recipe> {
  Map.of_pairs([(name, Recipe { loose: [Run { first, end }] })])
}

// "a" has chunks 0 and 1, and "b" has 1 and 2.
fn sample() -> Catalog {
  var catalog = Catalog()
  expect catalog.replay(Batch { placed: [entry(0), entry(1)], saved: file("a", 0, 2) })
  expect catalog.replay(Batch { placed: [entry(2)], saved: file("b", 1, 3) })
  catalog
}

test "a shared chunk only counts when all of its files go" {
  var catalog = sample()
  expect catalog.exclusive_size(Set.of(["a"])) == 1
  expect catalog.exclusive_size(Set.of(["a", "b"])) == 111
  expect catalog.change_files(Set.of(["a"]), Map()) == [entry(0).chunk]
  expect catalog.exclusive_size(Set.of(["b"])) == 110
}

test "a new version keeps the chunks that it shares with the old one" {
  var catalog = sample()
  expect catalog.change_files(Set.of(["b"]), file("b", 2, 3)).is_empty()
  expect catalog.chunks.total_size == 111
}

test "a snapshot rebuilds the catalog, and has the size that was predicted" {
  var catalog = sample(), rebuilt = Catalog()
  _ = catalog.change_files(Set.of(["a"]), file("longer name", 2, 3))
  expect rebuilt.replay(catalog.snapshot())
  expect rebuilt.chunks.entries() == [entry(1), entry(2)]
  expect rebuilt.references.files == catalog.references.files
  expect catalog.snapshot_size() == catalog.snapshot().encode().size
}

test "a batch that makes no sense is refused" {
  var catalog = sample()
  batch = each(
    Batch { deleted: Set.of(["c"]) },
    Batch { saved: file("a", 0, 1) },
    Batch { saved: file("c", 2, 4) },
    Batch { placed: [entry(3)] },
    Batch { placed: [Entry { id: 3, chunk: Chunk { ..entry(3).chunk, size: 0 } }] },
  )

  expect not catalog.replay(batch)
}

test "a repeat may reach back to the start of its file or the repeat before it, and no further" {
  var catalog = sample()
  periods = [each(u32(2), 3), each(u32(2), 3)]
  runs = periods.map(period => Run { first: 0, end: 2, repeat: Repeat { period, length: 9 } })
  batch = Batch { saved: Map.of_pairs([("c", Recipe { loose: runs })]) }
  expect catalog.replay(batch) == (periods == [2, 2])
}

type Name = a | b | c
type SectionNumber = u32 where it < 4
type Step = save(Name, List<SectionNumber>) | delete(Name) | renumber

fn section(number: SectionNumber) -> Section {
  run = Run { first: number, end: number + 2, repeat: Repeat { period: 1, length: 3 } }
  Section { runs: Frozen.of(List.filled(1 + number, run)) }
}

test "however files share sections, a snapshot has its predicted size and only grows by saves" (
  steps: List<Step>,
) {
  var catalog = Catalog()
  for step in steps {
    before = catalog.snapshot_size()
    match step {
      :save(name, numbers) => expect catalog.replay(Batch {
        placed: numbers.flat_map(number => [entry(number), entry(number + 1)]),
        deleted: Set.of(catalog.references.files.keys().filter(saved => saved == name.name)),
        saved: Map.of_pairs([(name.name, Recipe { sections: numbers.map(section) })]),
      })
      :delete(name) => if catalog.references.files.has(name.name) {
        _ = catalog.change_files(Set.of(["{name.name}"]), Map())
      }
      :renumber => catalog.renumber()
    }

    bytes = catalog.snapshot().encode()
    expect bytes.size == catalog.snapshot_size() and Batch.decode(bytes) == catalog.snapshot()
    expect step is :save(_, _) or bytes.size <= before
    expect step is not :renumber or bytes.size == before
  }
}
