# Reviews

## 2027-01-09, at a416f74
**No bug found.** I added the package to a separate program with `stet add`, and ran the optimized
build.

What I tried:
- A model in Python, written from FORMAT.md and README.md, agreed on every block, strand, count and
  answer, for 33,000 random codes, 21,000 pools and 385,000 reads. They had 2 to 256 letters, repeat
  lengths from 1 to the block size, random partners, and messages that look like padding. Reads were
  flipped, cut into pieces, interleaved, damaged, foreign, of a rival message or impossibly labeled.
- Pools of 65,535 strands came back from their highest places and from random ones, half of them
  flipped, in under a second. One byte or one spare more is refused. A pool whose message is another
  pool's strands came back too.
- Blocks of 53,000 letters of DNA, 74,000 bits and 26,000 bytes came back with random, zero and 0xFF
  data, at under 0.2 s a block. In 13 codes with estimates from 1.8 MB to 1 GiB, the peak memory of
  `Code.new` stayed below the estimate.
- Every change of one letter in a pool's 44 strands was unreadable from both sides: 39,600 reads.
- The README's three examples and the demo print what they say.

### For the owner to decide
README.md or NOTES.md names each of these gaps, so they aren't bugs, but they could hurt a user. The
code is ACGT, with repeat length 3 and blocks of 150.

1. **A plain message can decode to wrong data with no failure.** Pools are the remedy, but the
   README's first example is a plain message. Of 2,000 random messages of 200 bytes:

   | Damage | Wrong data |
   |-|-:|
   | A middle block lost, two early blocks swapped, or all of the blocks given twice | 2,000 each |
   | One letter changed in the first block | 1,860 |
   | The first block read from its other side | 715 |
   | A repeat that spans two blocks | 8 |
   | The last block lost | 7 |

   The README doesn't name flipped reads among these, though half of a sequencer's reads may be
   flipped. Should it?
2. **`missing` can be empty when a pool has no spare that works.** Store two messages of 1,000 bytes
   as pool 7 with 5 spares. Places 0 to 38 of one, with places 39 to 43 of the other, give the first
   message and no missing places, though it couldn't lose one more strand. This follows from taking
   the N lowest places, which the last ticket settled.
3. **Spares can't be added later.** Store 1,000 bytes with 5 spares, and again with 10. The first
   pool, with places 44 to 48 of the second, gives the message and 49 good reads. But if place 5 and
   the first five spares are lost, the 43 places left are `:mixed`. That's settled too.
4. **One forged strand makes a whole pool unreadable.** All 44 strands, and one more with a right
   check and an N of 1, are `:mixed` for good. The reader doesn't say which read disagreed.
5. **Lowercase reads, and reads that keep their line ending, are all unreadable.** The answer is
   "no strand of this pool was found", with nothing to say why.

## 2027-01-09, a second look, at 3d3d618
**No bug found.** This looked where the review above didn't, again from a separate program.

What I tried:
- **Other builds.** 10,000 random codes gave the same blocks, strands and answers in the optimized,
  development, `--min`, `--no-avx512` and Wasm builds, and so did the first 2,000 in JavaScript.
  Each code was tried on its first and last numbers, and those on each side of a carry. 8,518 of
  them also stored a pool, which came back from N strands with repeats and flips.
- **Copies.** A `Decoder` or a `PoolReader` was copied in the middle of a read, and one of the two
  was then given garbage or a rival message. The other always gave the right answer and counts.
- **Shipping.** A program that imports the package passes `stet release`, and its release gives the
  ticket's case 1 with partners. `stet prove deps` passes there, though `stet add` leaves out
  proofs/found. Blocks of 53,000 letters of DNA and of 26,000 bytes work on a stack of 64 KiB.
- **Times, changing one argument.** 30 million letters of repeats take under a second, for repeat
  lengths from 1 to 20,000 and pieces from one letter up. In 13 codes with blocks of 20,000, the
  slowest number that I tried took under 0.3 s to encode and decode. The worst `recover` was 8 s,
  for `Hi` from place 32,768 with blocks of 10,000, a pool that took 37 s to store.
- **Mistakes.** An empty alphabet, block or list of blocks, and the smallest and largest Ints, are
  refused with the right text. No read counted as good or foreign when the reader had another
  alphabet, order of letters, repeat length or block size (140,000 reads), or was given plain blocks
  (14,000).

### For the owner to decide
These follow from what README.md or NOTES.md says, so they aren't bugs either, but they could hurt a
user. The code is ACGT, with repeat length 3 and blocks of 150.

6. **Stutters of other lengths can pass for one of the chosen length.** One alone was always
   rejected, for lengths 1, 2, 4 and 6. But of 20,000 plain messages of 200 bytes, with stutters at
   random places in the first block, these decoded to wrong data and reported one repeat:

   | Stutters | Wrong data |
   |-|-:|
   | One of length 1 and one of length 2 | 1,832 |
   | Three of length 1 | 2,678 |

   The README says that other lengths aren't corrected, but its example of damage that goes
   unnoticed is a changed letter. Should it name this? Pools took no wrong strand from such reads.
7. **`:mixed` may or may not be final, and a caller can't tell which.** Store two messages of 1,000
   bytes as pool 7 with 5 spares. Places 0 to 37 of one, with place 43 of the other, are `:mixed`,
   but adding the first one's place 39 then gives its message. So a caller who stops at `:mixed` can
   give up too soon. One who goes on asking after each read pays for a whole recovery each time:
   with one stray strand in a megabyte's pool, 500 such reads took 36 s.
8. **Plain blocks don't notice an alphabet in another order.** Of 2,000 blocks stored with `ACGT`,
   `decode_block` with `ACTG` gave wrong data for 1,963. Whole messages were refused.
