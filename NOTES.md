# Notes

## Open questions about the spec
- **What is a batch?** The spec doesn't say. Here it's everything that one call changes, so a call
  that has returned is durable, and there's no `flush` to forget. A batch names each saved file with
  its chunks, which gain a reference, and each deleted file, whose chunks lose one. It holds no
  totals, which could disagree with the files.
- **What is "mostly dead"?** Here, more than half of a container is dead.
- **What does a deletion "free"?** The bytes of its chunks, as the spec's last sentence says. That
  room can be written again once the container is empty or has been repacked, which may be later.

## Rules that must always hold
1. A saved file comes back byte for byte, or the read fails. It never comes back wrong.
2. Two pieces of artwork are only stored as one if their bytes have compared equal, and a chunk
   that's already stored isn't stored again.
3. No crash frees a chunk that a saved file uses. A call that has returned stays done, and one that
   was interrupted happened completely or not at all.
4. No crash leaks a chunk. Once the store is open again, it holds just the chunks that files use.
5. The saving that's predicted for a deletion is the bytes of the chunks that only those files use,
   and it's what the deletion then frees.
6. I can always delete a file, however full the disk is.
