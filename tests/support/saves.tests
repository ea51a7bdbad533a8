// The ways in which a caller can save files.

import artstore { Store }

pub type Way = save | save_all | save_from

pub fn save_by(way: Way, edit store: Store, files: Map<Text, List<u8>>) {
  match way {
    :save => for name, contents in files { store.save(name, contents) }
    :save_all => store.save_all(files)
    :save_from => for name, contents in files { save_in_pieces(edit store, name, contents, 1000) }
  }
}

pub fn save_in_pieces(edit store: Store, name: Str, contents: [u8], piece_size: Size) {
  var pieces = contents.chunks(piece_size)
  store.save_from(name, () => pieces.next().map(piece => copy piece))
}

pub data SourceFailed {}

// The source gives these pieces, and then fails.
pub fn save_from_failing_source(edit store: Store, name: Str, pieces: [List<u8>]) {
  var given = 0
  store.save_from(name, () => {
    if given == pieces.size { fail SourceFailed {} }
    given += 1
    copy pieces[given - 1]
  })
}
