// Makes stores in the format of version 2, which compressed nothing. It shares no code with the
// package, so that the two can't drift together.

import artstore { Error, Options }
import xxh
import ../../device { Device }
import ../../simulated_disk { SimulatedDisk }
import ./model { Model }
import ./samples { drawing, zeros }

// It only saves new names, and is of no more use once it has refused one.
pub type OldStore {
  pub readonly model: Model,
  half_size: Size,
  ids: Map<List<u8>, Int> = Map(),

  // What a snapshot would list.
  entries: List<List<u8>> = [],
  files: List<List<u8>> = [],

  // The container that's being filled.
  container: Size = 0,
  filled: List<u8> = [],

  // The journal's current generation.
  generation: Size = 0,
  records: Size = 0,
  used: Size = 0,
  checksum: u64 = 0,
}

pub fn OldStore.create(options: Options = Options {}) -> OldStore {
  journal_size = options.journal_size else (Device.size() / 32)
  var store = OldStore { model: Model { options }, half_size: journal_size / 1024 * 512 + 4096 }
  store.write_record(encode([], []))
  sizes = [options.average_chunk_size, options.container_size, journal_size, store.containers()]
  write_header([0, 4096], ["artstor2".bytes.load_le64(0)] + sizes.map(size => u64(size)))
  store
}

pub fn OldStore.save(edit self, name: Str, contents: [u8]) {
  Device.write(@half_start() + @used, padded([1]))  // This counts the attempt.
  known = @entries.size
  pairs = pairs_of(@model.cut(contents).map(chunk => @ids.get(chunk) else @append(chunk)))
  @files.push(concat([words([name.size]), name, words([pairs.size / 2]), words(pairs)]))
  @flush()
  var body = encode(@entries[known..], @files.last_items(1))
  if body.size > @room() {
    body = encode(@entries, @files)
    self = OldStore { ..self, generation: @generation + 1, records: 0, used: 0, checksum: 0 }
    if body.size > @room() { fail Error.journal_full }
  }

  @write_record(body)
  @model.files[name] = contents
}

// Lists the runs of ids. Of the repeats, it only finds those of a single chunk.
fn pairs_of(ids: [Int]) -> List<Int> {
  var pairs = List<Int>()
  for same in ids.chunks_by(id => id) {
    if pairs.last_items(2) is [first, end] and first < end and end == same[0] {
      pairs[pairs.size - 1] += 1
    } else {
      pairs.extend([same[0], same[0] + 1])
    }

    if same.size > 1 { pairs.extend([same.size, 1]) }
  }

  pairs
}

fn OldStore.append(edit self, chunk: [u8]) -> Int {
  if @filled.size + chunk.size > @model.options.container_size {
    if @container + 2 == @containers() { fail Error.disk_full }
    @flush()
    @container += 1
    @filled.clear()
  }

  id = @ids.size
  @ids[chunk] = id
  @entries.push(words([id, @container, @filled.size, chunk.size, Int(u32.wrap(xxh.xxh64(chunk)))]))
  @filled.extend(chunk)
  id
}

fn OldStore.flush(edit self) {
  @filled = padded(@filled)
  Device.write(@containers_start() + @container * @model.options.container_size, @filled)
}

fn OldStore.containers_start(self) -> Size { 8192 + 2 * @half_size }

fn OldStore.containers(self) -> Size {
  (Device.size() - @containers_start()) / @model.options.container_size
}

fn OldStore.half_start(self) -> Size { 8192 + @generation % 2 * @half_size }

fn OldStore.room(self) -> Int { @half_size - @used - 512 * @records - 6144 }

fn OldStore.write_record(edit self, body: [u8]) {
  (first, second) = (@half_start() + @used, @half_start() + @half_size - 512 * (@records + 1))
  Device.write(first + 512, padded(body) + zeros(512))
  Device.write(second - 512, zeros(512))
  @checksum = xxh.xxh64(body, @checksum)
  write_header([first, second], [u64(@generation), u64(body.size), @checksum])
  @used += 512 + body.size.round_up(512)
  @records += 1
}

fn write_header(copies: [Int], numbers: [u64]) {
  var sector = zeros(512)
  for index, number in numbers { sector.store_le64(8 * index, number) }
  sector.store_le64(504, xxh.xxh64(sector[..504]))
  for at in copies { Device.write(at, sector) }
  Device.sync()
}

fn encode(entries: [List<u8>], files: [List<u8>]) -> List<u8> {
  concat([words([entries.size]), entries.flatten(), words([0, files.size]), files.flatten()])
}

fn words(numbers: [Int]) -> List<u8> { numbers.flat_map(number => u32(number).le_bytes().list()) }

fn padded(bytes: [u8]) -> List<u8> {
  concat([bytes, zeros(bytes.size.round_up(512) - bytes.size)])
}

// A disk of 4 MiB on which "a" is 1 MiB of zeros and "b" is the drawing. Empty files may fill the
// rest of its journal.
pub fn the_old_store(is_journal_full: Bool = false) -> SimulatedDisk {
  var disk = SimulatedDisk(4 << 20)
  with Device = edit disk {
    var store = OldStore.create(), number = 0
    store.save("a", zeros(1 << 20))
    store.save("b", drawing())
    while is_journal_full {
      store.save("{number}", []) catch Error.journal_full { break }
      number += 1
    }
  }

  disk
}

// Returns the version that the package of version 2 would find: that of the first whole copy of the
// layout, among those that it knows of.
pub fn version_on_disk() -> u8? {
  var sector = zeros(512)
  for at in [0, 4096, 512] {
    Device.read(at, edit sector)
    if sector.load_le64(504) == xxh.xxh64(sector[..504]) { return sector[7] }
  }

  none
}

pub fn hash_of_disk() -> u64 {
  var bytes = zeros(Device.size())
  Device.read(0, edit bytes)
  xxh.xxh64(bytes)
}
