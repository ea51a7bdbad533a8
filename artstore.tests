import random
import ./header
import ./simulated_disk { SimulatedDisk }
import ./tests/support/interrupting { at_each_call, device_fails, power_cut }

fn entry_at(id: u32, container: u32, offset: u32) -> Entry {
  Entry { id, chunk: Chunk { container, offset, size: 100, fingerprint: 0 } }
}

// The chunk has a user, so only its id or its place can be wrong.
fn placing(id: u32, container: u32, offset: u32) -> List<u8> {
  saving(entry_at(id, container, offset))
}

fn saving(entry: Entry) -> List<u8> {
  var batch = Batch { placed: [entry] }
  batch.saved.get_or_insert("shirt", Recipe {}).push(entry.id)
  batch.encode()
}

test "a batch that has the right checksum but that no store would write is damage" {
  with Device = SimulatedDisk(35_000) {
    var store = Store.create(Options { average_chunk_size: 256, container_size: 4096 })
    forged = each(
      copy "not a batch".bytes,
      placing(0x7fff_fffe, 0, 0),
      placing(0x7fff_fffe, 0, 0).replace([0x7f], [0xff]),
      placing(0, 2, 0),
      Batch { placed: [entry_at(0, 0, 0)] }.encode(),
      placing(0, 0, 4000),
      saving(Entry {
        id: 0,
        chunk: Chunk { ..entry_at(0, 0, 0).chunk, size: 1 << 29, form: :compressed(9) },
      }),
      Batch { deleted: Set.of(["missing"]) }.encode(),
    )

    store.journal.commit(forged, () => panic("the batch fits"))
    expect Store.open() fails Error.damaged
  }
}

test "a store that has no empty container to repack into is damage" {
  with Device = SimulatedDisk(35_000) {
    var store = Store.create(Options { average_chunk_size: 256, container_size: 4096 })
    var batch = Batch { placed: [entry_at(0, 0, 3900), entry_at(1, 1, 3900)] }
    for id in u32(0)..2 { batch.saved.get_or_insert("shirt", Recipe {}).push(id) }
    store.journal.commit(batch.encode(), () => panic("the batch fits"))
    expect open_and_compact() fails Error.damaged
  }
}

fn open_and_compact() {
  var store = Store.open()
  store.compact()
}

data Place { container: u32, offset: u32, size: u32 }
  where container < 3 and offset < 4096 and 1 <= size <= 4096

type Places = List<Place> where it.size <= 8

// The chunks may overlap, be of any size and fill every container.
test "whatever a snapshot says, the store is reported as damaged or can be emptied" (
  places: Places,
  generation: u64,
) {
  var snapshot = Batch {}
  for id, place in places {
    offset = min(place.offset, 4096 - place.size)
    chunk = Chunk { container: place.container, offset, size: place.size, fingerprint: 0 }
    snapshot.placed.push(Entry { id: u32(id), chunk })
    snapshot.saved.get_or_insert("{id}", Recipe {}).push(u32(id))
  }

  with Device = SimulatedDisk(16_384 + 8192 + 3 * 4096) {
    _ = Store.create(Options { average_chunk_size: 256, container_size: 4096 })
    forge_snapshot(generation, snapshot.encode())
    var store = Store.open() catch Error.damaged { return }
    store.compact()
    for name in store.names() { _ = store.delete([name]) }
    store.save("shirt", "art")
    expect store.stats().containers == 1 and store.read("shirt") == "art".bytes
  }
}

fn forge_snapshot(generation: u64, take body: List<u8>) {
  at = 8192 + 8192 * Int(generation % 2)
  place = header.Place { first: at, second: at + 8192 - 512 }
  header.write(place, [generation, u64(body.size), xxh.xxh64(body, 0)])
  body.grow_to(512, 0)
  Device.write(at + 512, body)
}

const roomy = Options { average_chunk_size: 256, container_size: 4096, journal_size: 50_000 }

type Color = List<u8> where 1 <= it.size <= 8
type Length = Int where 0 <= it <= 3000

// Some artwork, and then a stretch of the color that may start in the middle of a pixel.
data Patch { artwork: Length, skipped: u8, stretch: Length }
type Patches = List<Patch> where it.size <= 4

fn paint(patches: Patches, color: Color) -> List<u8> {
  var rng = random.new(patches.size)
  patches.flat_map(patch => {
    concat([rng.bytes(patch.artwork), color.repeat(4000)[patch.skipped..][..patch.stretch]])
  })
}

fn Store.cut_at_or_after(self, contents: [u8], at: Size) -> Size {
  var cut = 0
  while cut < at { cut += @chunker.first_chunk_size(contents[cut..]) }
  cut
}

// A color of several bytes may be cut into several chunks that take turns, and the earlier patches
// scatter their ids. Each file ends at a cut, so that they differ only in the length of the
// stretch.
test "a long stretch of any color takes no more of the journal than a short one" (
  color: Color,
  in_earlier_file: Patches,
  in_same_file: Patches,
  more_chunks: u8,
) {
  with Device = SimulatedDisk(200_000) {
    var store = Store.create(roomy)
    store.save("earlier", paint(in_earlier_file, color))
    start = paint(in_same_file, color)
    contents = start + color.repeat(300_000 / color.size)
    var end = store.cut_at_or_after(contents, start.size), sizes = List<Int>()
    for chunks in [3 * color.size, Int(more_chunks)] {
      for _ in 0..chunks { end += store.chunker.first_chunk_size(contents[end..]) }
      store.save("shirt", contents[..end])
      expect Store.open().read("shirt") == contents[..end]
      sizes.push(store.catalog.snapshot().encode().size)
    }

    expect sizes[1] == sizes[0]
  }
}

type Name = a | b | c | d | e
type Step = save(Name, Length) | delete(Name) | reopen

test "whatever was saved and deleted before, new artwork is one run" (steps: List<Step>) {
  with Device = SimulatedDisk(200_000) {
    var store = Store.create(roomy), rng = random.new(1)
    for step in steps {
      match step {
        :save(name, size) => {
          // It ends at a cut, since a last chunk of a byte or two might not be new.
          artwork = rng.bytes(5000)
          store.save(name.name, artwork[..store.cut_at_or_after(artwork, size)])
          expect store.recipe(name.name).run_list().size <= 1
        }
        :delete(name) => _ = store.delete(store.names().filter(saved => saved == name.name))
        :reopen => store = Store.open()
      }
    }
  }
}

type TileCount = Int where 1 <= it <= 300
type Streak = Int where 1 <= it <= 4

// How a picture's chunks came to be stored in another order than it has them.
type Past = nothing | other_order | every_other_deleted

// Each of these is one chunk, wherever it comes after a cut.
fn Store.tiles(self, count: Size, edit rng: random.Rng) -> List<List<u8>> {
  List.filled_by(count, _ => {
    bytes = rng.bytes(@chunker.max_size)
    copy bytes[..@chunker.first_chunk_size(bytes)]
  })
}

// README.md allows twice this of `journal_size`.
test "a new slogan takes little of the journal, whatever the picture and whatever came before" (
  tile_count: TileCount,
  longest_streak: Streak,
  is_periodic: Bool,
  past: Past,
  reopens: Bool,
  seed: Int,
) {
  set_time_limit(120s)
  with Device = SimulatedDisk(1 << 20) {
    var store = Store.create(Options { ..roomy, journal_size: 400_000 }), rng = random.new(seed)
    tiles = store.tiles(tile_count, edit rng)
    if past is not :nothing { store.save("original", tiles.flatten()) }
    if past is :every_other_deleted {
      store.save("proof", tiles.chunks(2).map(pair => copy pair[0]).flatten())
      _ = store.delete(["original"])
    }

    var order = List<Int>()
    while order.size < if is_periodic { tile_count } else { 800 } {
      order.grow_by(1 + rng.below(longest_streak), rng.below(tile_count))
    }

    picture = order.repeat(800 / order.size + 1)[..800].flat_map(tile => copy tiles[tile])
    store.save("picture", picture)
    before = store.catalog.snapshot().encode().size
    for number in 0..4 {
      if reopens { store = Store.open() }
      at = rng.below(picture.size)
      shirt = concat([picture[..at], "SLOGAN {number}", picture[at..]])
      store.save("{number}", shirt)
      expect store.read("{number}") == shirt
    }

    expect store.catalog.snapshot().encode().size - before <= 4 * (2048 + 800 / 2)
  }
}

// A Store's tables have a slot for each id up to the highest, and there are only so many ids.
test "a store that's filled and emptied over and over doesn't use ever higher ids" {
  (keeps_newest, reopens) = (each(false, true), each(false, true))
  with Device = SimulatedDisk(100_000) {
    var store = Store.create(roomy), rng = random.new(1), number = 1000, most_chunks = 0
    for _ in 0..100 {
      loop {
        store.save("{number}", rng.bytes(3000)) catch Error.disk_full { break }
        most_chunks = max(most_chunks, store.stats().chunks)
        expect store.recipe("{number}").id_limit() <= 3 * most_chunks
        number += 1
      }

      names = store.names()
      expect names.size >= 5
      _ = store.delete(if keeps_newest { names[..names.size - 1] } else { names })
      if reopens { store = Store.open() }
      expect store.save("huge", rng.bytes(40_000)) fails Error.disk_full
    }
  }
}

test "a crash in a save that renumbers the chunks loses none and leaks none" {
  seed = each(0..20)
  var rng = random.new(seed)
  kept = concat([rng.bytes(1000), [u8(1), 2, 3].repeat(3000), rng.bytes(1000)])
  (gone, new) = (rng.bytes(15_000), kept + rng.bytes(500))
  at_each_call(calls => {
    var disk = SimulatedDisk(120_000)
    var store = with Device = edit disk { Store.create(roomy) }
    with Device = edit disk {
      store.save_all(Map.of_pairs([("gone", gone), ("kept", kept)]))
      _ = store.delete(["gone"])
    }

    kept_bytes = store.stats().stored_bytes
    disk.fail_after(calls)
    is_interrupted = with Device = edit disk { device_fails(() => store.save("new", new)) }
    disk.cut_power(power_cut(seed, calls))
    with Device = edit disk {
      if is_interrupted or seed % 2 == 0 { store = Store.open() }
      if store.names() != ["kept"] or not is_interrupted {
        expect store.read("new") == new and store.catalog.chunks.gaps() == 0
        _ = store.delete(["new"])
      }

      store.save("copy", kept)
      expect store.read("kept") == kept and store.delete(["kept"]) == 0
      expect store.delete(["copy"]) == kept_bytes and store.stats().containers == 0
    }

    is_interrupted
  })
}

// A snapshot can list 1,125 chunks.
test "a store that has as many chunks and gaps as it can opens again" {
  with Device = SimulatedDisk(500_000) {
    var store = Store.create(roomy), rng = random.new(1)
    for number in 0..4 {
      if number >= 2 { _ = store.delete(["{number - 2}"]) }
      artwork = rng.bytes(200_000)
      var end = 0
      for _ in 0..562 { end += store.chunker.first_chunk_size(artwork[end..]) }
      store.save("{number}", artwork[..end])
    }

    expect Store.open().recipe("3").id_limit() == 4 * 562
  }
}

expect "{Error.no_such_file("fox")}" == "there's no file named fox"
expect "{Error.name_taken("fox")}" == "there's already a file named fox"
