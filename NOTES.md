# Notes

## Open questions about the spec
- It doesn't say how blocks are told apart. Here each block is its own strand, and the caller hands
  them back separately and in order. A repeat that spans two blocks isn't covered.
- It doesn't name an alphabet or a block length, so the caller chooses both.

## Rules that must always hold
1. However often stretches of the chosen length are repeated in a block, even inside earlier
   repeats, I get my data back exactly.
2. The count of repeats that I'm given is the number that happened.
3. No block that I'm asked to store has a doubled stretch of the chosen length.
4. Every string without a doubled stretch has a number of its own, and no number is skipped.
5. A block that reduces to the wrong length is rejected. I'm never given a guess.
6. Decoding takes no more memory for a billion repeats than for none.

## Other rules that a user would notice
- Stored blocks depend on the numbering, so it must not change. Blocks are in dictionary order of
  their digits (alphabet.stet), which depend on the order of the alphabet's letters.
- A block's data is its number, lowest byte first. `data_size` is the most whole bytes that fit.
- A message ends with the byte 0x80 and then zeros, so one that fills its blocks gets one more.
  A missing last block goes unnoticed if the one before it happens to end that way.
- The repeat length can't be more than the block size, since such a repeat could never happen.
- A code with fewer than 256 blocks can number them, but can't encode a message.
- Letters are bytes, so `a` isn't `A`, and a line ending isn't skipped.
- A wrong length is reported ahead of an unknown letter. Blocks are counted from 0 in failures.
