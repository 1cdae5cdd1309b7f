# Reviews

## 2027-01-09, at a416f74
**No bug found.** I added the package to a separate program with `stet add`, and ran the optimized
build.

What I tried:
- A model in Python, written from FORMAT.md and README.md, agreed on every block, strand, count and
  answer, for 33,000 random codes, 21,000 pools and 385,000 reads. They had 2 to 256 letters, repeat
  lengths from 1 to the block size, random partners, and messages that look like padding. Reads were
  flipped, cut into pieces, interleaved, damaged, foreign, of a rival message or impossibly labeled.
- Pools of 65,535 strands came back from their highest places and from random ones, half of them
  flipped, in under a second. One byte or one spare more is refused. A pool whose message is another
  pool's strands came back too.
- Blocks of 53,000 letters of DNA, 74,000 bits and 26,000 bytes came back with random, zero and 0xFF
  data, at under 0.2 s a block. In 13 codes with estimates from 1.8 MB to 1 GiB, the peak memory of
  `Code.new` stayed below the estimate.
- Every change of one letter in a pool's 44 strands was unreadable from both sides: 39,600 reads.
- The README's three examples and the demo print what they say.

### For the owner to decide
README.md or NOTES.md names each of these gaps, so they aren't bugs, but they could hurt a user. The
code is ACGT, with repeat length 3 and blocks of 150.

1. **A plain message can decode to wrong data with no failure.** Pools are the remedy, but the
   README's first example is a plain message. Of 2,000 random messages of 200 bytes:

   | Damage | Wrong data |
   |-|-:|
   | A middle block lost, two early blocks swapped, or all of the blocks given twice | 2,000 each |
   | One letter changed in the first block | 1,860 |
   | The first block read from its other side | 715 |
   | A repeat that spans two blocks | 8 |
   | The last block lost | 7 |

   The README doesn't name flipped reads among these, though half of a sequencer's reads may be
   flipped. Should it?
2. **`missing` can be empty when a pool has no spare that works.** Store two messages of 1,000 bytes
   as pool 7 with 5 spares. Places 0 to 38 of one, with places 39 to 43 of the other, give the first
   message and no missing places, though it couldn't lose one more strand. This follows from taking
   the N lowest places, which the last ticket settled.
3. **Spares can't be added later.** Store 1,000 bytes with 5 spares, and again with 10. The first
   pool, with places 44 to 48 of the second, gives the message and 49 good reads. But if place 5 and
   the first five spares are lost, the 43 places left are `:mixed`. That's settled too.
4. **One forged strand makes a whole pool unreadable.** All 44 strands, and one more with a right
   check and an N of 1, are `:mixed` for good. The reader doesn't say which read disagreed.
5. **Lowercase reads, and reads that keep their line ending, are all unreadable.** The answer is
   "no strand of this pool was found", with nothing to say why.
