import ./layout { Options }
import ./simulated_disk { SimulatedDisk }
import ./tests/support/samples { noise }

const disk_size = 16_384 + 8192 + 3 * 4096

with Device = SimulatedDisk(disk_size)

fn containers_of(chunks: [Chunk]) -> Containers {
  var table = ChunkTable()
  for chunk in chunks { _ = table.add(chunk) }
  options = Options { average_chunk_size: 256, container_size: 4096 }
  Containers.of(Layout.plan(disk_size, options), table)
}

fn Containers.add_filled(edit self, size: Size, seed: u8) -> Chunk { @add(noise(seed, size), 0) }

fn Containers.is_filled(self, chunk: Chunk, seed: u8) -> Bool {
  var bytes = List.filled(chunk.size, u8(0))
  @read(chunk, edit bytes) and bytes == noise(seed, chunk.size)
}

test "chunks read back before and after they're written" {
  var containers = containers_of([])
  chunks = List.filled_by(6, n => containers.add_filled(1000, u8(n + 1)))
  if each(false, true) { containers.flush() }
  expect chunks.map(chunk => chunk.container) == [0, 0, 0, 0, 1, 1]
  for n, chunk in chunks { expect containers.is_filled(chunk, u8(n + 1)) }
}

test "a sector that has a live chunk isn't written again, even after reopening" {
  var containers = containers_of([])
  first = containers.add_filled(600, 1)
  containers.flush()
  if each(false, true) { containers = containers_of([first]) }
  second = containers.add_filled(10, 2)
  expect second.container == first.container and second.offset == 1024
}

test "the last container is kept empty, and one whose chunks are all dead is used again" {
  var containers = containers_of([])
  chunks = List.filled_by(8, _ => containers.add_filled(1024, 1))
  for chunk in chunks[..3] { containers.release(chunk) }
  expect containers.add_filled(1, 2) fails Error.disk_full
  containers.release(chunks[3])
  expect containers.in_use() == 1
  expect containers.add_filled(1, 2).container == 0
}
