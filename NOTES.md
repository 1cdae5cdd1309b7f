# Notes

## Open questions about the spec
None.

## Rules that must always hold
1. However often stretches of the chosen length are repeated in a block, even inside earlier
   repeats, I get my data back exactly, with the count of repeats that happened.
2. No block that I'm asked to store has a doubled stretch of the chosen length.
3. Every string without a doubled stretch has a number of its own, and no number is skipped.
4. A block that reduces to the wrong length is rejected. I'm never given a guess.
5. Decoding a block or reading a pool takes no more memory for a billion repeats than for none, and
   a pool takes no more for more copies or more bad reads.
6. Any N different strands of a pool give my message back exactly, whichever they are and whatever
   repeats they have. The order of the reads, extra copies, and foreign or unreadable reads make no
   difference to that.
7. I never get a message that wasn't stored under that pool number, unless a damaged read passes its
   check (once in 2^32, for each side that it's tried from) or a wrong message passes the check of
   the whole (once in 2^64).
8. With partners, and barring chance, flipping any of my reads changes no answer, and no count but
   that of flipped reads. Without them, a read is only taken as it stands, and none counts as
   flipped.
9. What I'm told about a read is just how it would count, and asking changes nothing.
10. When I get a message, each of its places is either listed as missing, or had a good read of that
    very strand, and never both.
11. Once the answer is mixed, no further read changes it.
12. What I've stored stays readable, so the numbering of blocks and the layout in FORMAT.md never
    change.

## Other rules that a user would notice
- Blocks are numbered in dictionary order of their digits, which FORMAT.md defines. A block's data
  is its number, lowest byte first.
- A plain message ends with the byte 0x80 and then zeros, so one that fills its blocks gets one
  more. A missing last block goes unnoticed if the one before it happens to end that way.
- A code with fewer than 256 blocks can number them, but can't encode a message.
- A wrong length is reported ahead of an unknown letter. Blocks are counted from 0 in failures.
- An empty list of partners is bad, and isn't the same as giving none.
- A strand that two messages of one pool number both have counts for either.
- A place is disputed if its good reads have different shares, and their N plays no part. So two
  reads of one place with the same share and different Ns are mixed, but the place isn't disputed.
- A reader whose answer is mixed goes on counting reads, and finding disputed places.
- A failed check of the whole says that more reads may help even if places 0 to N - 1 have all been
  read. Then they can only help by showing which places are disputed.
- A read that's given in pieces counts for nothing until it's finished. Whole reads and questions in
  the meantime don't disturb it.
- A block with the right check but an impossible label, an N of 0 or a place of 65,535, is
  unreadable.
