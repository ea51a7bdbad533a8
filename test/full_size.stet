// Times a store at the size that it's meant for, and checks every answer.

import artstore { Store }
import random
import ../device { Device }
import ../simulated_disk { SimulatedDisk }

const mib = 1 << 20

fn main() {
  with Device = SimulatedDisk(128 * mib) { similar_designs(500, 32 * mib) }
  with Device = SimulatedDisk(128 * mib) { flat_designs() }
  with Device = SimulatedDisk(600 * mib) { one_unique_file(512 * mib) }
  with Device = SimulatedDisk(600 * mib) { small_files(100_000) }
}

// Adds up the time that some calls take, without the time spent making their input.
type Stopwatch { elapsed: Duration = 0s }

fn Stopwatch.time<T, E>(edit self, work: fn() -> T fails E) -> T fails E {
  start = Clock.monotonic()
  answer = work()
  @elapsed += Clock.monotonic() - start
  answer
}

// Prints the time since the last report.
fn Stopwatch.report(edit self, job: Str, bytes: Int? = none) {
  seconds = replace(edit @elapsed, 0s).float_seconds()
  rate = bytes.map(n => ", {(F64(n) / seconds / 1e9).to_fixed(1)} GB/s") else ""
  Console.print("  {job}: {(1000.0 * seconds).to_fixed(1)} ms{rate}")
}

// Each has its own slogan, which moves all that follows it, and one of eight colors in a large
// area.
fn make_design(artwork: [u8], number: Size, edit design: List<u8>) {
  design.clear()
  design.extend(artwork[..artwork.size / 3])
  design.extend("SLOGAN NUMBER {number} ".repeat(1 + number % 7))
  design.extend(artwork[artwork.size / 3..])
  for edit byte in design.last_items(artwork.size / 32) { byte ^= u8(number % 8) }
}

fn similar_designs(count: Size, size: Size) {
  Console.print("{count} similar designs of {size / mib} MiB")
  var store = Store.create(), watch = Stopwatch {}, rng = random.new(1), design = List<u8>()
  artwork = rng.bytes(size)
  for number in 0..count {
    make_design(artwork, number, edit design)
    watch.time(() => store.save("{number}", design))
  }

  watch.report("save", count * size)
  Console.print("  stored: {store.stats()}")
  store = watch.time(() => Store.open())
  watch.report("open")

  doomed = store.names().filter(name => not name.ends_with("0"))
  saving = watch.time(() => store.freed_by_deleting(doomed))
  watch.report("predict deleting {doomed.size}")
  if watch.time(() => store.delete(doomed)) != saving { panic("the prediction was wrong") }
  watch.report("delete and repack")

  for number in 0..count by 10 {
    make_design(artwork, number, edit design)
    if watch.time(() => store.read("{number}")) != design { panic("a design came back wrong") }
  }

  watch.report("read the rest", store.stats().files * size)
}

// Paints a disc on 3,600 rows of 3,000 pixels.
fn paint_disc(red: u8, edit pixels: [u8]) {
  color = [red, 0, 40, 255].load_le32(0)
  for y in 401..2200 {
    reach = (900 * 900 - (y - 1300) * (y - 1300) - 1).isqrt()
    for x in 1500 - reach..=1500 + reach { pixels.store_le32(4 * (3000 * y + x), color) }
  }
}

fn flat_designs() {
  Console.print("100 colors of a flat design of 43 MB")
  var store = Store.create(), watch = Stopwatch {}, disc = List.filled(43_200_000, u8(0))
  for red in u8(0)..100 {
    paint_disc(red, edit disc)
    watch.time(() => store.save("{red}", disc))
  }

  watch.report("save", 100 * disc.size)
  store = watch.time(() => Store.open())
  watch.report("open")
  before = store.stats()
  Console.print("  stored: {before}")
  if (before.chunks, before.chunk_bytes) != (66_456, 2_152_435_520) { panic("the cuts have moved") }
  if before.stored_bytes > 16_000_000 { panic("the discs take too much room") }
  for red in u8(0)..100 {
    paint_disc(red, edit disc)
    if watch.time(() => store.read("{red}")) != disc or store.size_of("{red}") != disc.size {
      panic("disc {red} came back wrong")
    }
  }

  watch.report("read", 100 * disc.size)
  saving = store.freed_by_deleting(["1"])
  if not 0 < saving <= 160_000 or store.delete(["1"]) != saving {
    panic("the prediction was wrong")
  }

  after = store.stats()
  fall = (before.stored_bytes - after.stored_bytes, before.chunk_bytes - after.chunk_bytes)
  if fall != (saving, 21_594_112) { panic("the totals fell by {fall}") }
}

fn one_unique_file(size: Size) {
  Console.print("One file of {size / mib} MiB that shares nothing")
  var store = Store.create(), watch = Stopwatch {}, rng = random.new(2), at = 0
  contents = rng.bytes(size)
  watch.time(() => store.save("draft", contents))
  watch.report("save", size)
  watch.time(() => store.rename("draft", "mural"))
  watch.report("rename")
  store = watch.time(() => Store.open())
  watch.report("open")
  watch.time(() => store.read_with("mural", piece => {
    if piece != contents[at..at + piece.size] { panic("the file came back wrong") }
    at += piece.size
  }))

  if at != size { panic("the file came back short") }
  watch.report("read in pieces", size)
  var pieces = contents.chunks(4096)
  watch.time(() => store.save_from("copy", () => pieces.next().map(piece => copy piece)))
  watch.report("save a copy in pieces of 4 KiB", size)
  if store.stats().chunk_bytes != size { panic("the copy wasn't shared") }
}

fn small_files(count: Size) {
  Console.print("{count} files of 3 KB, one at a time")
  var store = Store.create(), watch = Stopwatch {}, rng = random.new(3)
  for number in 0..count {
    contents = rng.bytes(3000)
    watch.time(() => store.save("{number}", contents))
  }

  watch.report("save")
  watch.time(() => for name in store.names() { store.rename(name, "#{name}") })
  watch.report("rename")
  store = watch.time(() => Store.open())
  watch.report("open")
  if store.names().count(name => name.starts_with("#")) != count { panic("a rename was lost") }
  watch.time(() => for name in store.names() { _ = store.delete([name]) })
  watch.report("delete")
  if store.stats().containers != 0 { panic("something leaked") }
}
