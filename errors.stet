// Why a store refused a call.

pub type Error =
  | disk_too_small
  | already_a_store
  | not_a_store
  // The disk holds a store in a format that this package can't read.
  | other_version
  | no_such_file(Text)
  | name_taken(Text)
  | disk_full
  | journal_full
  // What the disk holds isn't what was written to it.
  | damaged
  // This Store no longer knows what's on the disk, since a change was cut short or another Store
  // has made one, perhaps while this one was being opened. Open it again.
  | stale

pub Error is Shown {
  fn text(self) -> Text {
    match self {
      :disk_too_small => "the disk has no room for the journal and two containers"
      :already_a_store => "the disk already holds a store"
      :not_a_store => "the disk doesn't hold a store"
      :other_version => "the disk holds a store of another version"
      :no_such_file(name) => "there's no file named {name}"
      :name_taken(name) => "there's already a file named {name}"
      :disk_full => "the disk is full"
      :journal_full => "the journal is full, and journal_size sets how much it holds"
      :damaged => "the stored data is damaged"
      :stale => "the store has to be opened again"
    }
  }
}
