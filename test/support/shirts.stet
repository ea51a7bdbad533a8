// What the scripts that run at full size share: 500 shirts that differ only in a slogan, and the
// checks of a read and of a deletion.

import artstore { Store }
import random

pub const shirt_count = 500

pub data Shirts { picture: List<u8>, slogan_at: Size }

pub fn name_of(number: Int) -> Text { "shirt {number}" }

pub fn Shirts.save(edit self, edit store: Store, number: Int) {
  @print_slogan(number)
  store.save(name_of(number), @picture)
}

pub fn Shirts.check(edit self, store: Store, number: Int) {
  @print_slogan(number)
  check_file(store, name_of(number), @picture)
}

// Every shirt has to fit, and read back once the store has been opened again.
pub fn Shirts.save_and_check_all(edit self, edit store: Store, reopens_for_each: Bool = false) {
  for number in 0..shirt_count {
    if reopens_for_each { store = Store.open() }
    @save(edit store, number) catch e {
      Log.line("shirt {number} was refused")
      fail e
    }
  }

  store = Store.open()
  for number in 0..shirt_count { @check(store, number) }
}

fn Shirts.print_slogan(edit self, number: Int) {
  @picture[@slogan_at..@slogan_at + 11].copy_from("SLOGAN {number.zero_pad(4)}")
}

pub fn check_file(store: Store, name: Str, contents: [u8]) {
  var at = 0
  store.read_with(name, piece => {
    if not contents[at..].starts_with(piece) { panic("{name} came back wrong") }
    at += piece.size
  })

  if at != contents.size { panic("{name} came back short") }
}

pub fn delete_as_predicted(edit store: Store, names: [Text]) {
  before = store.stats().stored_bytes
  predicted = store.freed_by_deleting(names)
  if store.delete(names) != predicted or store.stats().stored_bytes != before - predicted {
    panic("the prediction was wrong")
  }
}

const rows = 3600
const row_size = 4 * 3000
const slogan_at = 21_600_000

pub fn tiled(side: Size) -> Shirts {
  var rng = random.new(1), tile = rng.bytes(4 * side * side), picture = List<u8>()
  for at in 3..tile.size by 4 { tile[at] = 255 }
  for y in 0..rows {
    picture.extend(tile.chunk(y % side, 4 * side).repeat(row_size.ceil_div(4 * side))[..row_size])
  }

  Shirts { picture, slogan_at }
}

pub fn striped() -> Shirts {
  colors = [[u8(0xc0), 0x10, 0x20, 0xff], [0xff, 0xff, 0xff, 0xff]]
  var picture = List<u8>()
  for y in 0..rows { picture.extend(colors[y / 20 % 2].repeat(row_size / 4)) }
  Shirts { picture, slogan_at }
}

pub fn store_of(take shirts: Shirts) -> Store {
  var store = Store.create()
  shirts.save_and_check_all(edit store)
  store
}
