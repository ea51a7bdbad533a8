import ./header
import ./simulated_disk { SimulatedDisk }

fn entry_at(id: u32, container: u32, offset: u32) -> Entry {
  Entry { id, chunk: Chunk { container, offset, size: 100, fingerprint: 0 } }
}

// The chunk has a user, so only its id or its place can be wrong.
fn placing(id: u32, container: u32, offset: u32) -> List<u8> {
  var batch = Batch { placed: [entry_at(id, container, offset)] }
  batch.saved.get_or_insert("shirt", Recipe {}).push(id)
  batch.encode()
}

test "a batch that has the right checksum but that no store would write is damage" {
  with Device = SimulatedDisk(35_000) {
    var store = Store.create(Options { average_chunk_size: 256, container_size: 4096 })
    forged = each(
      copy "not a batch".bytes,
      placing(0xffff_fffe, 0, 0),
      placing(0, 2, 0),
      Batch { placed: [entry_at(0, 0, 0)] }.encode(),
      placing(0, 0, 4000),
      Batch { deleted: Set.of(["missing"]) }.encode(),
    )

    store.journal.commit(forged, () => panic("the batch fits"))
    expect Store.open() fails Error.damaged
  }
}

test "a store that has no empty container to repack into is damage" {
  with Device = SimulatedDisk(35_000) {
    var store = Store.create(Options { average_chunk_size: 256, container_size: 4096 })
    var batch = Batch { placed: [entry_at(0, 0, 3900), entry_at(1, 1, 3900)] }
    for id in u32(0)..2 { batch.saved.get_or_insert("shirt", Recipe {}).push(id) }
    store.journal.commit(batch.encode(), () => panic("the batch fits"))
    expect open_and_compact() fails Error.damaged
  }
}

fn open_and_compact() {
  var store = Store.open()
  store.compact()
}

data Place { container: u32, offset: u32, size: u32 }
  where container < 3 and offset < 4096 and 1 <= size <= 4096

type Places = List<Place> where it.size <= 8

// The chunks may overlap, be of any size and fill every container.
test "whatever a snapshot says, the store is reported as damaged or can be emptied" (
  places: Places,
  generation: u64,
) {
  var snapshot = Batch {}
  for id, place in places {
    offset = min(place.offset, 4096 - place.size)
    chunk = Chunk { container: place.container, offset, size: place.size, fingerprint: 0 }
    snapshot.placed.push(Entry { id: u32(id), chunk })
    snapshot.saved.get_or_insert("{id}", Recipe {}).push(u32(id))
  }

  with Device = SimulatedDisk(16_384 + 8192 + 3 * 4096) {
    _ = Store.create(Options { average_chunk_size: 256, container_size: 4096 })
    forge_snapshot(generation, snapshot.encode())
    var store = Store.open() catch Error.damaged { return }
    store.compact()
    for name in store.names() { _ = store.delete([name]) }
    store.save("shirt", "art")
    expect store.stats().containers == 1 and store.read("shirt") == "art".bytes
  }
}

fn forge_snapshot(generation: u64, take body: List<u8>) {
  at = 8192 + 8192 * Int(generation % 2)
  place = header.Place { first: at, second: at + 8192 - 512 }
  header.write(place, [generation, u64(body.size), xxh.xxh64(body, 0)])
  body.grow_to(512, 0)
  Device.write(at + 512, body)
}

expect "{Error.no_such_file("fox")}" == "there's no file named fox"
