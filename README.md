# stutter
A Stet package that recovers a message however many times short stretches of it were repeated in
place, as happens when DNA is copied. A repeat of length 3 turns `GATTACA` into `GATTATTACA`.

You choose an alphabet, a repeat length and a block size. Data is stored as blocks that have no
doubled stretch of that length. Decoding removes any number of repeats, even repeats of repeats, and
says how many there were.

## Using it
Add the package with `stet add PATH_TO_THIS_FOLDER lab/stutter`.

```stet
import lab/stutter { Code, Decoder }

fn main() {
  code = Code.new("ACGT", repeat_length: 3, block_size: 150)  // 37 bytes in each block
  var blocks = code.encode("Hello")

  // Letters 10 to 12 are copied twice by mistake.
  blocks[0] = concat([blocks[0][..13], blocks[0][10..]])

  decoded = code.decode(blocks)
  Console.print("{decoded.data.utf8_lossy()}, after {decoded.repeats} repeat")

  // A block that's too long to hold in memory can be given in pieces.
  block = code.encode_block(List.filled(code.data_size, u8(7)))
  var decoder = Decoder.new(code)
  decoder.push(block)
  for _ in 0..1_000_000 { decoder.push(block[147..]) }
  Console.print("{decoder.finish().repeats} repeats")
}
```

| Call | What it does |
|-|-|
| `Code.new(alphabet, repeat_length, block_size)` | Makes a code. The alphabet is 2 to 256 different bytes. An optional `max_memory` is described below. |
| `encode(message)`, `decode(blocks)` | Stores any number of bytes. You keep the blocks apart and in order. |
| `encode_block(data)`, `decode_block(received)` | Stores exactly `data_size` bytes in one block, so you can add your own index or checksum. |
| `encode_number(n)`, `decode_number(received)` | Numbers every string that has no doubled stretch, from 0 to `block_count()` - 1, with a `big.Nat`. |
| `Decoder.new(code)`, `push(letters)`, `finish()` | Does what `decode_block` does, on a block that comes in pieces. |

A block is rejected, with the reason, if it reduces to the wrong length, has a byte outside the
alphabet, or reduces to a block that no data is encoded as. **Only repeats of the chosen length are
corrected, and there's no checksum.** Other damage that leaves the reduced length right, such as a
changed letter, usually decodes to wrong data. **So does a message whose blocks are out of order, or
that has lost or gained one,** unless that leaves it without its end. A lost last block is noticed
most of the time, but not always. If strands can be lost or mixed up, use `encode_block`, and put an
index and a checksum in each.

Blocks may have long runs of one letter, up to 2 × `repeat_length` - 1, and nothing balances their
G and C.

demo/main.stet shows strands before and after they're damaged. Build it with
`stet build demo/main.stet -o tmp/demo`, and run `tmp/demo`.

## Speed and memory
These are millions of letters a second from bench/main.stet, on one core of a recent Xeon, for DNA
with a repeat length of 3.

| Block size | Encoding | Decoding | The code's table |
|-:|-:|-:|-:|
| 150 | 110 | 250 | 10 KB |
| 1,000 | 70 | 120 | 170 KB |
| 10,000 | 10 | 14 | 13 MB |

The table grows with the square of the block size, as does the time for a block, and making it
briefly takes up to three times its size. So `Code.new` fails with `:too_large` if it may need more
than `max_memory` bytes. That's 1 GiB unless you pass another, which allows blocks of 53,000 letters
of DNA, or 26,000 of any alphabet. No block size can be over 2^22.

Repeats cost no memory, and five billion in a row are removed in about half a second.

## What's proved, and what's tested
Proved of the code that you call, for every alphabet, repeat length and block size. proved.stet has
the first six as laws, and the rest are claims in stutter.stet.
- **Your data comes back, with the true count of repeats.** That holds for a block, a number or a
  whole message, after any sequence of repeats within its blocks, even repeats of repeats.
- **Pieces make no difference.** Wherever a block is cut, a `Decoder` gives the data and the count
  that `decode_block` would, and rejects the same blocks.
- **No encoded block has a doubled stretch.**
- **Every string of the block size with no doubled stretch has a number of its own,** and every
  number below `block_count()` has a string.
- **A block that reduces to the wrong length is rejected,** as too short or too long.
- **Nothing is guessed.** If a block decodes, then what you gave is exactly the block for that data
  or number, with that many repeats made in it.
- The reason for a rejection is true of the block, and `decode` names the first bad one. It only
  reports a missing end marker if the blocks hold no message.
- Encoding refuses only what doesn't fit, and `data_size` is the most bytes that do.
- `Code.new` refuses just bad settings, and those for which its estimate is over `max_memory`. Up
  to a block size of 25,000, that estimate is at most 1 GiB.
- **Removing repeats takes no memory.** `Decoder.push` never allocates, and nor does the step that
  removes them in the other calls. It works in a buffer whose size the code's settings fix.
- **Every call that makes a code, encodes or decodes comes to an end, and no input makes it panic,**
  apart from the limits below.

Where the proofs stop:
- They take the definitions of a repeat and of a doubled stretch in roots.stet as right, and rely on
  the claims of Stet's own `std` and `big`.
- They're about calls that don't run out of memory. Nor do they cover the stack that `big` needs to
  multiply, in `Code.new`.
- A count of repeats is checked at run time, and panics at 2^63. Other checks stay in the built
  code, and `stet add` counts them, but the proofs show that none of those can fail.
- Nothing is proved about speed, about damage other than repeats, beyond what's said above, or about
  a repeat that spans two blocks.

Only tested:
- That the rest of `decode`, `decode_block`, `decode_number` and `finish` takes no memory for
  repeats either. test/memory.stet measures the peak of each on 30 million repeats.
- That `Code.new` stays within `max_memory`. test/setup.stet measures the largest codes that two
  limits allow, for four alphabets.
- That blocks stored earlier stay readable. The proofs would allow another numbering, so
  stored.tests holds the exact blocks of several messages.
- Which failure `Code.new` and the encoders give, and the text of each failure.

The tests also compare the code with the slow versions in plain.tests, on every short string and on
random long ones. test/large.stet tries blocks of 10,000 letters, over four billion repeats, and one
code on many threads.

To read the proofs, start with proved.stet, and meaning.stet for the terms in stutter.stet's claims.
The reducer is tied to roots.stet by runs.stet, and the numbering to counting.stet by bytewise.stet
and proofs/.
