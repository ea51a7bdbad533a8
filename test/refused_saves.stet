// Imports 300 files of 32 MiB onto a disk of 128 MiB, goes on after each refusal, and checks the
// program's peak memory.

import artstore { Error, Options, Store }
import random
import unix { Process }
import ../device { Device }
import ../simulated_disk { SimulatedDisk }

const mib = 1 << 20

fn main() {
  with Device = SimulatedDisk(128 * mib) { import_folder(Options {}, 3, :disk_full) }
  with Device = SimulatedDisk(128 * mib) {
    import_folder(Options { journal_size: 64 << 10 }, 0, :journal_full)
  }

  Console.print("The peak was {peak_memory() / mib} MiB")
}

fn import_folder(options: Options, fitting: Size, refusal: Error) {
  var store = Store.create(options)
  for number in 0..300 {
    store.save("design {number}", design(number)) catch Error(e) {
      if e != refusal or number < fitting { panic("design {number} was refused: {e}") }
    }

    if peak_memory() >= 512 * mib { panic("{number + 1} saves took {peak_memory() / mib} MiB") }
  }

  store = Store.open()
  if store.stats().files != fitting { panic("the wrong files were saved") }
  for number in 0..fitting {
    if store.read("design {number}") != design(number) { panic("design {number} came back wrong") }
  }
}

fn design(number: Int) -> List<u8> {
  var rng = random.new(number)
  rng.bytes(32 * mib)
}

fn peak_memory() -> Int {
  :ok(_, _, bytes) = Process.resource_usage() else panic("the peak memory can't be measured")
  bytes
}
