// 500 shirts that differ only in a slogan, for the scripts that run at full size.

import artstore { Store }

pub const shirt_count = 500

pub data Shirts { picture: List<u8>, slogan_at: Size }

pub fn name_of(number: Int) -> Text { "shirt {number}" }

pub fn Shirts.save(edit self, edit store: Store, number: Int) {
  @print_slogan(number)
  store.save(name_of(number), @picture)
}

pub fn Shirts.check(edit self, store: Store, number: Int) {
  @print_slogan(number)
  check_file(store, name_of(number), @picture)
}

// Every shirt has to fit, and read back once the store has been opened again.
pub fn Shirts.save_and_check_all(edit self, edit store: Store, reopens_for_each: Bool = false) {
  for number in 0..shirt_count {
    if reopens_for_each { store = Store.open() }
    @save(edit store, number) catch e {
      Log.line("shirt {number} was refused")
      fail e
    }
  }

  store = Store.open()
  for number in 0..shirt_count { @check(store, number) }
}

fn Shirts.print_slogan(edit self, number: Int) {
  @picture[@slogan_at..@slogan_at + 11].copy_from("SLOGAN {number.zero_pad(4)}")
}

pub fn check_file(store: Store, name: Str, contents: [u8]) {
  var at = 0
  store.read_with(name, piece => {
    if not contents[at..].starts_with(piece) { panic("{name} came back wrong") }
    at += piece.size
  })

  if at != contents.size { panic("{name} came back short") }
}
