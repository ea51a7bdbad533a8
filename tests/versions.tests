import artstore { Store }
import xxh
import ../device { Device }
import ../simulated_disk { SimulatedDisk }
import ./spoiling { expect_create_to_refuse }

// Changes the format's version in each copy of the layout, and keeps its checksum right.
fn set_version(version: u8) {
  var sector = [u8(0); 512]
  for at in 0..8192 by 512 {
    Device.read(at, edit sector)
    if not sector.starts_with("artstor") { continue }
    sector[7] = version
    sector.store_le64(504, xxh.xxh64(sector[..504]))
    Device.write(at, sector)
  }
}

test "a store isn't made over one of an earlier or a later version" {
  with Device = SimulatedDisk(4 << 20) {
    var store = Store.create()
    store.save("shirt", "art")
    set_version(each('0', '3'))
    expect_create_to_refuse()
  }
}
