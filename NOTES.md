# Notes

## Open questions about the spec
- It doesn't say how blocks are told apart. Here each block is its own strand, and the caller hands
  them back separately and in order. A repeat that spans two blocks isn't covered: it's usually
  rejected, but can give wrong data.
- Should a message notice damage other than repeats? Here it has no checksum, and its blocks have no
  index. So a lost or swapped block before the last, or most changed letters, give wrong data with
  no failure. So does a lost last block, for about 1 random message in 255. A length and a checksum
  would catch those, but would take room, and need a second format beside the stored one.
- Should a whole message be decodable in pieces? Here a `Decoder` gives one block's data, so whoever
  streams a message has to strip its padding. The alternative is a second way to finish a block.
- It doesn't name an alphabet or a block length, so the caller chooses both. Nor does it limit the
  memory for making a code. Here that's 1 GiB unless the caller says otherwise. With no limit, too
  large a block size would end the caller's program.

## Rules that must always hold
1. However often stretches of the chosen length are repeated in a block, even inside earlier
   repeats, I get my data back exactly.
2. The count of repeats that I'm given is the number that happened.
3. No block that I'm asked to store has a doubled stretch of the chosen length.
4. Every string without a doubled stretch has a number of its own, and no number is skipped.
5. A block that reduces to the wrong length is rejected. I'm never given a guess.
6. Decoding takes no more memory for a billion repeats than for none.

## Other rules that a user would notice
- Stored blocks depend on the numbering, so it must not change. Blocks are in dictionary order of
  their digits (alphabet.stet), which depend on the order of the alphabet's letters.
- A block's data is its number, lowest byte first. `data_size` is the most whole bytes that fit.
- A message ends with the byte 0x80 and then zeros, so one that fills its blocks gets one more.
  A missing last block goes unnoticed if the one before it happens to end that way.
- The repeat length can't be more than the block size, since such a repeat could never happen.
- A code with fewer than 256 blocks can number them, but can't encode a message.
- Letters are bytes, so `a` isn't `A`, and a line ending isn't skipped.
- A wrong length is reported ahead of an unknown letter. Blocks are counted from 0 in failures.
