// Why a store refused a call.

pub type Error =
  | disk_too_small
  | already_a_store
  | not_a_store
  | disk_full
  // What the disk holds isn't what was written to it.
  | damaged

pub Error is Shown {
  fn text(self) -> Text {
    match self {
      :disk_too_small => "the disk has no room for the journal and two containers"
      :already_a_store => "the disk already holds a store"
      :not_a_store => "the disk doesn't hold a store"
      :disk_full => "the disk is full"
      :damaged => "the stored data is damaged"
    }
  }
}
