# Notes

## Open questions about the spec
None.

## Rules that must always hold
1. A saved file comes back byte for byte, or the read fails. It never comes back wrong, short of
   decay that keeps a chunk's 32-bit fingerprint. README.md gives the odds of that.
2. Two pieces of artwork are only stored as one if their original bytes have compared equal, and a
   chunk that's already stored, in whichever form, isn't stored again.
3. A call that has returned stays done, and one that a crash interrupted happened completely or not
   at all, so a renamed file has exactly one of its two names. Once the store is open again, it
   holds just the chunks that files use: none is lost, however often a file repeats it, and none
   leaks. That includes a crash while an old store is being converted.
4. The saving that's predicted for a deletion is the stored size of the chunks that only those files
   use. It's what the deletion then frees, and `stored_bytes` falls by that much.
5. A deletion never harms another file, however alike the two are. A rename never loses a file,
   overwrites one, or changes what one holds.
6. I can always delete a file, even a damaged one, or call `compact`, however full the disk or the
   journal is. A rename never fails with `:disk_full`.
7. One bad block, an aligned 4 KiB, never silently takes back a change whose call returned. `open`
   shows them all or fails with `:damaged`, which a crash alone never causes. An interrupted change
   that `open` has shown is as safe from the next change on.
8. `create` never writes over a store, even one that has a bad block or is of another version. The
   one exception is a store of version 1 whose first block is bad.
9. No chunk is stored larger than its original, and only `compact` changes a chunk's stored size. If
   a `compact` is interrupted, the next one finishes the job.
10. No call panics, hangs or takes unbounded memory over a chunk's damaged bytes, and neither
    repacking nor `compact` makes them pass for whole.
11. A store of version 2 or 3 opens with all its files, however full it is, and every call works on
    it. Its version is raised before it holds anything that an older package would misread, and only
    as far as a save or a `compact` needs.
12. A program that only opens and reads never changes my store, and never calls a whole one damaged,
    whatever the one writer is doing. `open` fails with `:stale`, or shows the store as some change
    left it, with every change that had returned before it began.
13. Memory doesn't grow without limit, however often a save fails, or a store is filled and emptied.
14. Hundreds of designs that differ in a slogan fit in the default journal, whatever their pattern,
    and whatever was saved or deleted before them. README.md says which files take more.

## Other rules
- A name is any text, even an empty one, and names are compared by their bytes. A file may be empty.
- A selection with an unknown name is refused as a whole. A name that's repeated counts once.
- A new chunk is stored compressed if LZ4 makes it smaller, even by a byte. It then takes 24 bytes
  of the journal's list, where any other takes 20.
- `compact` compresses old chunks until the journal's list is full, so a save may then fail with
  `:journal_full`. A chunk that it has found not to compress isn't tried again.
- A container is mostly dead, and is repacked, when more than half of it is dead, going by stored
  sizes. So a save may fail with `:disk_full` and then succeed after `compact`.
- A deletion frees the bytes of its chunks. Their room can be written again once the container is
  empty or has been repacked, which may be later.
- Replacing a file needs room for both versions, on the disk and in the journal, until it's done.
- When the journal's list is nearly full, every change writes all of it, and so is much slower. So
  does one save after many chunks have been freed.
- A long stretch of one color takes no more of the journal than one of a few chunks, however many
  bytes a pixel has. Deleting files never makes new artwork take more of it.
- A rename is refused for the first of these that applies: `:stale`, `:no_such_file`, `:name_taken`,
  `:journal_full`. Only the extra bytes of a longer name count against the journal, so any other
  rename works on a full one. A damaged file stays as damaged as it was.
- Renaming a file to the name that it has commits nothing, so other Stores don't become stale.
- A `save_from` fails with `:stale` if another Store has so much as begun a change while it waited
  for a piece, even one that was refused or committed nothing.
- A Store only knows the wrong disk by its layout and its journal's history. If those are the same,
  as on an exact backup or another new store of the same sizes, it reads and changes that disk.
- After a commit or a repacking has failed with `DeviceFailed`, every call fails with `:stale`. If
  the device fails a save before its commit, nothing has changed and the Store can still be used.
- A damaged chunk fails the reads of its files with `:damaged`, and saving such a file again stores
  a good copy for that file alone. The damaged chunk isn't repaired.
- A change mends headers even if it's then refused. A Store's first change looks at every header.
  Its later ones look at the layout's and the journal's oldest and newest, and at the rest if either
  of those two has lost a copy.
- `open` syncs the disk, so that a power cut can't take back what it has shown.
- Besides its journal and its containers, a store takes 16 KiB of the disk.
