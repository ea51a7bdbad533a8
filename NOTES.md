# Notes

## Open questions about the spec
None.

## Rules that must always hold
1. A saved file comes back byte for byte, or the read fails. It never comes back wrong, short of
   decay that keeps a chunk's 32-bit fingerprint. README.md gives the odds of that.
2. Two pieces of artwork are only stored as one if their original bytes have compared equal, and a
   chunk that's already stored, in whichever form, isn't stored again.
3. No crash frees a chunk that a saved file uses, however often the file repeats it. A call that has
   returned stays done, and one that was interrupted happened completely or not at all.
4. No crash leaks a chunk. Once the store is open again, it holds just the chunks that files use.
   This and rule 3 also hold while an old store is being converted.
5. The saving that's predicted for a deletion is the stored size of the chunks that only those files
   use. It's what the deletion then frees, and `stored_bytes` falls by that much.
6. I can always delete a file, however full the disk or the journal is, and even if it's damaged.
   That never harms another file, however alike the two are.
7. One bad block, an aligned 4 KiB, never silently takes back a change whose call returned. `open`
   shows them all or fails with `:damaged`, which a crash alone never causes. An interrupted change
   that `open` has shown is as safe from the next change on.
8. `create` never writes over a store, even one that has a bad block or is of another version. The
   one exception is a store of version 1 whose first block is bad.
9. No chunk is stored larger than its original, and artwork that doesn't compress has as much room
   as in version 2, on the disk and in the journal.
10. No call panics, hangs or takes unbounded memory over a chunk's damaged bytes, and neither
    repacking nor `compact` makes them pass for whole.
11. A store of version 2 or 3 opens with all its files, however full it is, and every call works on
    it. Its version is raised before it holds anything that an older package would misread.
12. Only `compact` changes a chunk's stored size, and it never fails with `:disk_full` or
    `:journal_full`. If it's interrupted, the next one finishes the job.
13. A rename never loses a file, overwrites one, or changes what one holds. It never fails with
    `:disk_full`.
14. After a crash in the middle of a rename, the file has exactly one of its two names.
15. A program that only opens and reads never changes my store, and never calls a whole one damaged,
    whatever the one writer is doing. `open` fails with `:stale`, or shows the store as some change
    left it, with every change that had returned before it began.
16. However a save fails, repeating it doesn't make memory grow without limit.
17. Hundreds of designs that differ in a slogan fit in the default journal, whatever their pattern,
    and whatever was saved or deleted before them. README.md says which files take more.

## Other rules
- A batch is all that one call changes, so there's no `flush` to forget.
- A new chunk is stored compressed if LZ4 makes it smaller, even by a byte. It then takes 24 bytes of
  the journal's list, where any other takes 20.
- A new store is version 4. An old one is only raised as far as a save or a `compact` needs. Opening,
  reading, renaming, deleting and a refused save leave its version alone.
- `compact` compresses old chunks until the journal's list is full, so a save may then fail with
  `:journal_full`. Once deletions have made room, the next `compact` carries on. A chunk that it has
  found not to compress isn't tried again.
- A deletion frees the bytes of its chunks. Their room can be written again once the container is
  empty or has been repacked, which may be later.
- A name is any text, even an empty one, and names are compared by their bytes. A file may be empty.
- A selection with an unknown name is refused as a whole. A name that's repeated counts once.
- Replacing a file needs room for both versions, on the disk and in the journal, until it's done.
- A save fails with `:journal_full` if the list of all chunks and files wouldn't fit in half of the
  journal, even if the containers have room. The sizes are fixed when the store is created. Close to
  that limit, every change writes the whole list, and so is much slower.
- A rename to a longer name fails with `:journal_full` if that list would no longer fit, since rule 6
  needs it to. Only the extra bytes of the name count, so any other rename works on a full journal.
- A rename is refused for the first of these that applies: `:stale`, `:no_such_file`, `:name_taken`,
  `:journal_full`. A damaged file can be renamed, and stays as damaged as it was.
- Renaming a file to the name that it has commits nothing, so other Stores don't become stale. Like
  a refused change, it still counts as begun for a `save_from` that's waiting.
- A long stretch of one color takes no more of the journal than one of a few chunks, however many
  bytes a pixel has. Deleting files never makes new artwork take more of it.
- A store can be filled and emptied without end, and doesn't grow in memory. After many chunks have
  been freed, one save writes the whole list, and so is slower.
- A container is mostly dead, and is repacked, when more than half of it is dead, going by stored
  sizes. So a save may fail with `:disk_full` and then succeed after `compact`.
- Only one Store may change a disk at a time, and the callers' own lock has to see to that. Once
  another has, a Store's changes and reads fail with `:stale` until it's opened again, as they do on
  the wrong disk. It still lists and measures the files that it knew.
- A `save_from` fails with `:stale` if another Store has so much as begun a change while it waited
  for a piece, even one that was refused.
- After a commit or a repacking has failed with `DeviceFailed`, every call fails with `:stale`. If
  the device fails a save before its commit, nothing has changed and the Store can still be used.
- A damaged chunk fails the reads of its files with `:damaged`, and saving such a file again stores
  a good copy for that file. A damaged batch fails `open`. Neither is repaired.
- A header is stored twice, in different blocks. If one copy is lost, the next change writes it
  again, even one that's then refused. A Store's first change looks at every header. Its later ones
  look at the layout's and the journal's oldest and newest, and at the rest if either of those two
  has lost a copy.
- `open` syncs the disk, so that a power cut can't take back what it has shown.
- Besides its journal and its containers, a store takes 16 KiB of the disk.
