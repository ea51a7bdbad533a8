// The disk that a store lives on.

pub module

// The unit of writing. A crash during a write may spoil any sector that the write covers, but no
// other.
pub const sector_size = 512

// The unit of decay. All the sectors of an aligned block may be spoiled together.
internal const block_size = 4096

pub data DeviceFailed {}

DeviceFailed is Shown {
  fn text(self) -> Text { "the device failed" }
}

// A read sees every earlier write. Until the next sync succeeds, a power cut may keep, lose or
// spoil each sector that was written, whatever the order of the writes.
pub port Device {
  size() readonly -> Size

  read(at: Size, edit into: [u8]) fails DeviceFailed

  write(at: Size, bytes: [u8]) keeps fails DeviceFailed
    require at % sector_size == 0, bytes.size % sector_size == 0

  sync() keeps fails DeviceFailed
}

internal spec fn has_never_failed() -> Bool {
  Device.read never failed and Device.write never failed and Device.sync never failed
}

// Adds zeros up to the end of a sector.
internal fn pad_to_sector(edit bytes: List<u8>) {
  bytes.grow_to(bytes.size.round_up(sector_size), 0)
}
