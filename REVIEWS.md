# Reviews

## 2027-01-08, of cdab3b5
Two bugs were found. Neither loses a file or returns wrong bytes. Options are the defaults unless
they're given.

### Bug 1: patterned designs fill a journal 55 times the size that README.md asks for
**Input.** A picture has 3,600 rows of 3,000 four-byte pixels, and repeats a tile of 1,000 by 1,000
across and down, as an all-over print does. The tile is `random.new(1).bytes(4_000_000)`, with every
fourth byte set to 255. On 128 MiB, for N from 0 to 499, write "SLOGAN NNNN" over the 11 bytes at
21,600,000, and save it as "shirt N".

**Right answer.** All 500 fit. SPEC.md is for hundreds of large files that differ in a slogan. These
have 1,585 chunks and 11.3 MB of `stored_bytes` in all, as a journal of 32 MiB shows. README.md says
to allow 48 bytes of journal for each chunk "and a little for the files' names", which is about
80 KB. The default journal has 4 MiB.

**What it did.** The 85th save failed with `:journal_full`, with 1,163 chunks and 7.3 MB stored. With
`journal_size: 256 << 10`, three times what README.md asks for, the fifth failed. So each design
costs about 49 KB of journal, though it adds one chunk. `stats()`, which README.md says to measure
by, doesn't show that, and the journal can't be enlarged afterwards.

With a tile of 512 by 512, the 139th is refused. With flat stripes of two colors, 20 rows each, the
480th is, with 115 KB stored.

### Bug 2: each refused save keeps more memory, without limit
**Input.** On a `SimulatedDisk` of 128 MiB, for N from 0 to 299, save "design N" as
`random.new(N).bytes(32 << 20)`. Catch `:disk_full` and go on, as an import of a folder would. Three
are saved, and the rest are rightly refused.

**Right answer.** Memory stays at a few hundred MiB. A refused save changes nothing, the disk has a
fixed size, and NOTES.md says that a store "doesn't grow in memory".

**What it did.** Each refusal kept about 25 MiB more. The process's peak resident memory was 165 MiB
after 3 saves, 1,318 MiB after 50, 2,548 MiB after 100 and 7,478 MiB after 300.

### For the owner to decide
Each of these was seen. They look deliberate, but could hurt a user.
1. **One flipped bit in the journal makes every file unreadable.** Save ten files on 4 MiB, and call
   `flip_bit(8704)`. `open` fails with `:damaged`, `create` refuses the disk, and no call salvages
   anything. A Store that was already open gives no warning. Its next save succeeded, though no
   `open` can ever show that file.
2. **A Store that's out of date predicts wrongly, with no error.** Save "shirt 0" as "SLOGAN 0", and
   have a second Store save the same bytes as "twin". The first still says that deleting "shirt 0"
   frees 8 bytes, where the answer is 0. Its `names()` leaves out "twin".
3. **Flat artwork shares nothing once it has moved by a byte.** Save the disc of test/full_size.stet
   after the title "GO TEAM", which makes 662 chunks. The title "ON TOUR" adds 1 chunk, but
   "GO TEAM!" adds 661, as much as a new color. README.md gives such a warning only for PNGs.
4. **Saving a damaged file again doesn't mend the others that share the chunk.** They still fail
   with `:damaged`, though the store now has a good copy.
5. **A full journal refuses a longer name, and makes other renames slow.** With 50,147 tiny files on
   128 MiB, each took 1.7 ms, some 700 times README.md's figure.
6. **Two bad blocks can hide files with no error,** as the owner has already accepted. With ten small
   files on 4 MiB, zeroing blocks 3 and 18 left three. After zeroing blocks 0 and 1, `create` wiped
   the store.

### What else was tried, with no bug found
- 300,000 random calls on 1,000 small disks of odd shapes, against a model of the files, the totals
  and the predictions. They mixed all kinds of save with renames, deletions and `compact`, on
  repeating and overlapping contents, and on empty, long, NUL-holding and decomposed names. 30,000
  met a device failure and 15,000 a full disk or journal. Half were followed by a power cut, and
  60,000 by a bad block in the header or the journal.
- 300 stores written by the real version 2 (ccaaff7), half of them with full journals. Every file was
  renamed, `compact` was crashed over and over until it finished, and half the files were deleted.
- A store's image saved in a store, a disk cut short or enlarged, and `save_from` fed by another
  Store, on the same disk and on another.
- A file of 5,000 MiB, the largest chunks and containers, and README.md's example in a new project.
- A prediction for each file in turn. The time grows with the square of their number: 2 ms for 1,000
  files, and 20 s for 100,000, where deleting each in turn takes 0.25 s.

### What's called proved
Three slips were planted together in a copy, and all 228 claims were still proved: repacking
reversed each chunk's bytes, a commit journaled an empty batch, and `delete` refused every name.
So README.md should call those three jobs only tested. It also says that a stale Store refuses every
call, which is proved after a failed commit or repacking, and is false after another Store's change.

## 2027-01-08, a second review, of c19f46a
This one looked where the first didn't: at programs that run at the same time, and at stores with a
long history. Two more bugs were found, and the first loses every file. Options are the defaults
unless they're given.

### Bug 3: a program that only opens and reads can destroy the store
**Input.** On 4 MiB, save "shirt 0" to "shirt 9" as "SLOGAN 0" to "SLOGAN 9". A reader calls `open`.
Between its eighth and ninth `Device.read`, the only writer saves "draft" 51 times, as "DRAFT 1" to
"DRAFT 51". To stage that on a `SimulatedDisk`, make the saves first, and give the reader a `Device`
that answers its first eight reads from a copy of the bytes as they were before them.

**Right answer.** The next `open` shows eleven files, whatever the reader was told. Only one Store
made changes, as NOTES.md asks, nothing crashed or decayed, and "a call that has returned stays
done". `open` may write only to mend a header that has lost a copy, and none had.

**What it did.** The saves and the reader's `open` all succeeded. The next `open` failed with
`:damaged`, so no file can be read.

It also happens unstaged, between processes whose `Device` is one file of 4 MiB. With 1,500 tiny
files in it, one process saved "draft" over and over, while six others looped on `open` and `read`.
The store was destroyed in five runs of five, each within 6,000 saves. With the readers' writes
thrown away, it lasted about 60,000 saves or more in each of five. A single reader destroyed it in
one run of six, of 20 s each. In the other five, that reader was sometimes told `:damaged` about a
store that was whole. On 128 MiB only that false alarm was seen, with the journal nearly full.

### Bug 4: deleting or replacing a file makes later designs fill the journal
**Input.** The artwork is `random.new(1).bytes(32 << 20)`. On 128 MiB, save it as "original". Save
"proof" as a marked copy, with the byte at 64,000 × K inverted for K from 0 to 499. Delete
"original". Then, for N from 0 to 499, write "SLOGAN NNNN" over the unmarked artwork's 11 bytes at
16 MiB, and save it as "shirt N".

**Right answer.** All 500 fit, as they do if "original" isn't deleted, with 5,169 chunks and 49 MB
stored. README.md says that earlier deletions take no more of the journal, and the default journal
is 16 times what it asks for those chunks.

**What it did.** The 249th shirt failed with `:journal_full`, with 4,914 chunks and 44 MB stored. It
failed again after `compact` and `open`.

Saving as you work does the same. Save the artwork as "draft", and again after each of those 500
marks, and then put the slogans on the result. The 250th is refused. If "draft" is saved only once,
at the end, the store has the same file and the same number of chunks, and all 500 fit. Unlike in
bug 1, nothing in these files repeats.

### For the owner to decide
Each of these was seen. They go on from the list above.

7. **Two programs that save at the same moment are both told that it worked.** Two processes each
   opened one file of 128 MiB and saved 32 MiB under a name of their own. In ten runs, neither was
   ever refused. Four times one file was gone with no error, and six times `open` failed with
   `:damaged`. NOTES.md allows one writer at a time, but README.md doesn't tell callers to lock the
   disk, and reads as if `:stale` protected them.
8. **Most of what a deletion frees may not come back as room, even after `compact`.** Fill 128 MiB
   with artworks of 1 MiB in two slogans each, and top it up with files of 100 KB. Deleting every
   second slogan freed 1.4 MB, as predicted, but just one more file of 100 KB then fit. With chunks
   of 64 KiB, 10.8 MB was freed and 2.5 MB fit.
9. **A header's second copy isn't used if the first can't be read.** On a `Device` that fails every
   read of sector 0, as a real disk reports a bad sector, `open` fails with `DeviceFailed`.
10. **The wrong disk isn't noticed if it has the same history,** though NOTES.md says `:stale`. With
    two new stores of 4 MiB, the first's Store saved a file on the second's disk. It also deleted a
    file from an exact backup.

### What else was tried, with no bug found
- 20,000 saves of up to 2 MB on 128 MiB, deleting at random to keep 45 files. Memory leveled off at
  76 MiB.
- 2,200 solid colors of 16 MiB, with pixels of 1 to 20 bytes, after headers of any length. Each fit
  the smallest journal, and read back.
- `save_from` in pieces of one byte, of sizes around the largest chunk's and of a whole file, with
  empty pieces between them. A `save_all` in which 20,000 files took each other's contents.
- No reader of bug 3 was given wrong bytes.
- Deleting files of 1 MB one at a time. The time grows with the square of the store's size, but is
  5 s on 8 GiB, where deleting them in one call takes 36 ms.
