# stutter
A Stet package that recovers a message however many times short stretches of it were repeated in
place, as happens when DNA is copied. A repeat of length 3 turns `GATTACA` into `GATTATTACA`.

You choose an alphabet, a repeat length and a block size. Data is stored as blocks that have no
doubled stretch of that length. Decoding removes any number of repeats, even repeats of repeats, and
says how many there were.

## Using it
Add the package with `stet add PATH_TO_THIS_FOLDER lab/stutter`.

```stet
import lab/stutter { Code, Decoder }

fn main() {
  code = Code.new("ACGT", repeat_length: 3, block_size: 150)  // 37 bytes in each block
  var blocks = code.encode("Hello")

  // Letters 10 to 12 are copied twice by mistake.
  blocks[0] = concat([blocks[0][..13], blocks[0][10..]])

  decoded = code.decode(blocks)
  Console.print("{decoded.data.utf8_lossy()}, after {decoded.repeats} repeat")

  // A block that's too long to hold in memory can be given in pieces.
  block = code.encode_block(List.filled(code.data_size, u8(7)))
  var decoder = Decoder.new(code)
  decoder.push(block)
  for _ in 0..1_000_000 { decoder.push(block[147..]) }
  Console.print("{decoder.finish().repeats} repeats")
}
```

| Call | What it does |
|-|-|
| `Code.new(alphabet, repeat_length, block_size)` | Makes a code. The alphabet is 2 to 256 different bytes. |
| `encode(message)`, `decode(blocks)` | Stores any number of bytes. You keep the blocks apart and in order. |
| `encode_block(data)`, `decode_block(received)` | Stores exactly `data_size` bytes in one block, so you can add your own index or checksum. |
| `encode_number(n)`, `decode_number(received)` | Numbers every string that has no doubled stretch, from 0 to `block_count()` - 1, with a `big.Nat`. |
| `Decoder.new(code)`, `push(letters)`, `finish()` | Does what `decode_block` does, on a block that comes in pieces. |

A block is rejected, with the reason, if it reduces to the wrong length, has a byte outside the
alphabet, or reduces to a block that no data is encoded as. **Only repeats of the chosen length are
corrected, and there's no checksum.** Other damage that leaves the reduced length right, such as a
changed letter, can decode to wrong data. Blocks may have long runs of one letter, up to
2 × `repeat_length` - 1, and nothing balances their G and C.

demo/main.stet shows strands before and after they're damaged. Build it with
`stet build demo/main.stet -o tmp/demo`, and run `tmp/demo`.

## Speed and memory
These are millions of letters a second from bench/main.stet, on one core of a recent Xeon, for DNA
with a repeat length of 3.

| Block size | Encoding | Decoding | The code's table |
|-:|-:|-:|-:|
| 150 | 110 | 250 | 10 KB |
| 1,000 | 70 | 120 | 170 KB |
| 10,000 | 10 | 14 | 13 MB |

The table grows with the square of the block size, as does the time for a block, and making it
briefly takes over twice its size. So memory runs out long before the largest block size, 2^22.
Repeats cost no memory, and five billion in a row are removed in about half a second.

## What's proved, and what's tested
Proved:
- The rule that the decoder follows, which is to drop each copy as soon as it's complete, gives back
  any block that has no doubled stretch, after any sequence of repeats. What it leaves never has a
  doubled stretch. That's a proof about the rule, in roots.stet. That the fast code follows the rule
  is only tested.
- No data or number is returned unless what's left of a block has exactly the block size.
- `Decoder.push` never allocates memory.
- The difference between two letters can be undone, and is zero only if they're the same.
- Removing a message's padding undoes adding it.

Tested, against the slow versions in plain.tests, on every short string and on random long ones:
- The decoder removes and counts the right repeats, wherever its input is cut into pieces.
- The numbering covers exactly the strings with no doubled stretch, so no encoded block has one.
- Blocks and messages come back exactly. test/large.stet tries blocks of 10,000 letters, and over
  four billion repeats.

Indexes and arithmetic that the compiler couldn't prove safe are checked at run time.
