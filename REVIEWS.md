# Reviews

## 2027-01-08, of cdab3b5
Two bugs were found. Neither loses a file or returns wrong bytes. Options are the defaults unless
they're given.

### Bug 1: patterned designs fill a journal 55 times the size that README.md asks for
**Input.** A picture has 3,600 rows of 3,000 four-byte pixels, and repeats a tile of 1,000 by 1,000
across and down, as an all-over print does. The tile is `random.new(1).bytes(4_000_000)`, with every
fourth byte set to 255. On 128 MiB, for N from 0 to 499, write "SLOGAN NNNN" over the 11 bytes at
21,600,000, and save it as "shirt N".

**Right answer.** All 500 fit. SPEC.md is for hundreds of large files that differ in a slogan. These
have 1,585 chunks and 11.3 MB of `stored_bytes` in all, as a journal of 32 MiB shows. README.md says
to allow 48 bytes of journal for each chunk "and a little for the files' names", which is about
80 KB. The default journal has 4 MiB.

**What it did.** The 85th save failed with `:journal_full`, with 1,163 chunks and 7.3 MB stored. With
`journal_size: 256 << 10`, three times what README.md asks for, the fifth failed. So each design
costs about 49 KB of journal, though it adds one chunk. `stats()`, which README.md says to measure
by, doesn't show that, and the journal can't be enlarged afterwards.

With a tile of 512 by 512, the 139th is refused. With flat stripes of two colors, 20 rows each, the
480th is, with 115 KB stored.

### Bug 2: each refused save keeps more memory, without limit
**Input.** On a `SimulatedDisk` of 128 MiB, for N from 0 to 299, save "design N" as
`random.new(N).bytes(32 << 20)`. Catch `:disk_full` and go on, as an import of a folder would. Three
are saved, and the rest are rightly refused.

**Right answer.** Memory stays at a few hundred MiB. A refused save changes nothing, the disk has a
fixed size, and NOTES.md says that a store "doesn't grow in memory".

**What it did.** Each refusal kept about 25 MiB more. The process's peak resident memory was 165 MiB
after 3 saves, 1,318 MiB after 50, 2,548 MiB after 100 and 7,478 MiB after 300.

### For the owner to decide
Each of these was seen. They look deliberate, but could hurt a user.
1. **One flipped bit in the journal makes every file unreadable.** Save ten files on 4 MiB, and call
   `flip_bit(8704)`. `open` fails with `:damaged`, `create` refuses the disk, and no call salvages
   anything. A Store that was already open gives no warning. Its next save succeeded, though no
   `open` can ever show that file.
2. **A Store that's out of date predicts wrongly, with no error.** Save "shirt 0" as "SLOGAN 0", and
   have a second Store save the same bytes as "twin". The first still says that deleting "shirt 0"
   frees 8 bytes, where the answer is 0. Its `names()` leaves out "twin".
3. **Flat artwork shares nothing once it has moved by a byte.** Save the disc of test/full_size.stet
   after the title "GO TEAM", which makes 662 chunks. The title "ON TOUR" adds 1 chunk, but
   "GO TEAM!" adds 661, as much as a new color. README.md gives such a warning only for PNGs.
4. **Saving a damaged file again doesn't mend the others that share the chunk.** They still fail
   with `:damaged`, though the store now has a good copy.
5. **A full journal refuses a longer name, and makes other renames slow.** With 50,147 tiny files on
   128 MiB, each took 1.7 ms, some 700 times README.md's figure.
6. **Two bad blocks can hide files with no error,** as the owner has already accepted. With ten small
   files on 4 MiB, zeroing blocks 3 and 18 left three. After zeroing blocks 0 and 1, `create` wiped
   the store.

### What else was tried, with no bug found
- 300,000 random calls on 1,000 small disks of odd shapes, against a model of the files, the totals
  and the predictions. They mixed all kinds of save with renames, deletions and `compact`, on
  repeating and overlapping contents, and on empty, long, NUL-holding and decomposed names. 30,000
  met a device failure and 15,000 a full disk or journal. Half were followed by a power cut, and
  60,000 by a bad block in the header or the journal.
- 300 stores written by the real version 2 (ccaaff7), half of them with full journals. Every file was
  renamed, `compact` was crashed over and over until it finished, and half the files were deleted.
- A store's image saved in a store, a disk cut short or enlarged, and `save_from` fed by another
  Store, on the same disk and on another.
- A file of 5,000 MiB, the largest chunks and containers, and README.md's example in a new project.
- A prediction for each file in turn. The time grows with the square of their number: 2 ms for 1,000
  files, and 20 s for 100,000, where deleting each in turn takes 0.25 s.

### What's called proved
Three slips were planted together in a copy, and all 228 claims were still proved: repacking
reversed each chunk's bytes, a commit journaled an empty batch, and `delete` refused every name.
So README.md should call those three jobs only tested. It also says that a stale Store refuses every
call, which is proved after a failed commit or repacking, and is false after another Store's change.
