# Notes

## Open questions about the spec
- **Does a store of version 1 need protecting once its first block is bad?** That format has both
  copies of its layout there, and nothing else that names it as a store. So the disk is
  `:not_a_store`, and `create` accepts it. It would take a search of the disk for the old journal's
  headers to notice most of them, which didn't seem worth it while no store has to be carried over.

## Rules that must always hold
1. A saved file comes back byte for byte, or the read fails. It never comes back wrong, short of
   decay that keeps a chunk's 32-bit fingerprint. README.md gives the odds of that.
2. Two pieces of artwork are only stored as one if their bytes have compared equal, and a chunk
   that's already stored isn't stored again.
3. No crash frees a chunk that a saved file uses, however often the file repeats it. A call that has
   returned stays done, and one that was interrupted happened completely or not at all.
4. No crash leaks a chunk. Once the store is open again, it holds just the chunks that files use.
5. The saving that's predicted for a deletion is the bytes of the chunks that only those files use,
   and it's what the deletion then frees.
6. I can always delete a file, however full the disk is.
7. One bad block, an aligned 4 KiB, never silently takes back a change whose call returned or that
   `open` has shown. `open` shows them all or fails with `:damaged`, which a crash alone never causes.
8. `create` never writes over a store, even one that has a bad block or is of another version. The
   question above is the one exception.

## Other rules
- A batch is all that one call changes, so there's no `flush` to forget.
- A deletion frees the bytes of its chunks. Their room can be written again once the container is
  empty or has been repacked, which may be later.
- A name is any text, even an empty one, and names are compared by their bytes. A file may be empty.
- A selection with an unknown name is refused as a whole. A name that's repeated counts once.
- Replacing a file needs room for both versions, on the disk and in the journal, until it's done.
- A save fails with `:journal_full` if the list of all chunks and files wouldn't fit in half of the
  journal, even if the containers have room. The sizes are fixed when the store is created. Close to
  that limit, every change writes the whole list, and so is much slower.
- A long stretch of one color takes no more of the journal than one of a few chunks, however many
  bytes a pixel has. Deleting files never makes new artwork take more of it.
- A store can be filled and emptied without end, and doesn't grow in memory. After many chunks have
  been freed, one save writes the whole list, and so is slower.
- A container is mostly dead, and is repacked, when more than half of it is dead. So a save may fail
  with `:disk_full` and then succeed after `compact`.
- Only one Store may change a disk at a time. Once another has, a Store's changes and reads fail
  with `:stale` until it's opened again, as they do on the wrong disk. It still lists and measures
  the files that it knew.
- A `save_from` fails with `:stale` if another Store has so much as begun a change while it waited
  for a piece, even one that was refused.
- After a commit or a repacking has failed with `DeviceFailed`, every call fails with `:stale`. If
  the device fails a save before its commit, nothing has changed and the Store can still be used.
- A damaged chunk fails the reads of its files with `:damaged`, and saving such a file again stores
  a good copy for that file. A damaged batch fails `open`. Neither is repaired.
- A header is stored twice, in different blocks. If one copy is lost, `open` writes it again, and
  that's all that `open` ever writes.
- Besides its journal and its containers, a store takes 16 KiB of the disk.
