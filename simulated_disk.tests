fn sector_of(byte: u8) -> List<u8> { List.filled(sector_size, byte) }

fn SimulatedDisk.sector(self, number: Size) -> [u8] { @bytes.chunk(number, sector_size) }

test "a read sees a write that wasn't synced" {
  var disk = SimulatedDisk.new(2048), seen = [u8(9); 2]
  with Device = edit disk {
    Device.write(512, sector_of(7))
    Device.read(511, edit seen)
  }

  expect seen == [0, 7]
}

test "a power cut goes back to the last sync" {
  var disk = SimulatedDisk.new(2048)
  with Device = edit disk {
    Device.write(0, sector_of(1))
    Device.sync()
    Device.write(0, sector_of(2))
    Device.write(0, sector_of(3))
  }

  disk.cut_power(:loses_all)
  expect disk.sector(0) == sector_of(1)
}

test "power cuts keep, lose and spoil sectors in any order, but only unsynced ones" {
  var outcomes = Set<(Text, Text)>()
  for seed in 0..300 {
    var disk = SimulatedDisk.new(2048)
    with Device = edit disk {
      Device.write(0, sector_of(1))
      Device.sync()
      Device.write(512, sector_of(2))
      Device.write(1024, sector_of(2))
    }

    disk.cut_power(:scrambles(seed))
    expect disk.sector(0) == sector_of(1) and disk.sector(3) == sector_of(0)
    outcomes.add((fate(disk.sector(1)), fate(disk.sector(2))))
  }

  expect outcomes.size == 3 * 3
}

fn fate(sector: [u8]) -> Text {
  if sector == sector_of(2) { "kept" } else if sector == sector_of(0) { "lost" } else { "spoiled" }
}

test "a disk that has failed goes on failing until it's restarted" {
  var disk = SimulatedDisk.new(2048)
  disk.fail_after(1)
  with Device = edit disk {
    expect Device.sync() succeeds
    expect Device.write(0, sector_of(1)) fails DeviceFailed {}
    expect Device.sync() fails DeviceFailed {}
  }

  disk.restart()
  expect disk.sector(0) == sector_of(1)
  with Device = edit disk { expect Device.sync() succeeds }
}
