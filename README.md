# stutter
A Stet package that recovers a message however many times stretches of one chosen length were
repeated in place, as happens when DNA is copied. A repeat of length 3 turns `GATTACA` into
`GATTATTACA`.

You choose an alphabet, a repeat length and a block size. Data is stored as blocks that have no
doubled stretch of that length. Decoding removes any number of repeats of that length, even repeats
of repeats, and says how many there were. If strands share a tube, store the message as a
[pool](#pools), which also survives lost, shuffled and damaged strands.

## Using it
Add the package with `stet add PATH_TO_THIS_FOLDER lab/stutter`.

```stet
import lab/stutter { Code, Decoder }

fn main() {
  code = Code.new("ACGT", repeat_length: 3, block_size: 150)  // 37 bytes in each block
  var blocks = code.encode("Hello")

  // Letters 10 to 12 are copied twice by mistake.
  blocks[0] = concat([blocks[0][..13], blocks[0][10..]])

  decoded = code.decode(blocks)
  Console.print("{decoded.data.utf8_lossy()}, after {decoded.repeats} repeat")

  // A block that's too long to hold in memory can be given in pieces.
  block = code.encode_block(List.filled(code.data_size, u8(7)))
  var decoder = Decoder.new(code)
  decoder.push(block)
  for _ in 0..1_000_000 { decoder.push(block[147..]) }
  Console.print("{decoder.finish().repeats} repeats")
}
```

| Call | What it does |
|-|-|
| `Code.new(alphabet, repeat_length, block_size)` | Makes a code. The alphabet is 2 to 256 different bytes. An optional `max_memory` is described below. |
| `encode(message)`, `decode(blocks)` | Stores any number of bytes. You keep the blocks apart and in order. |
| `encode_block(data)`, `decode_block(received)` | Stores exactly `data_size` bytes in one block, so you can add your own index or checksum. |
| `encode_number(n)`, `decode_number(received)` | Numbers every string that has no doubled stretch, from 0 to `block_count()` - 1, with a `big.Nat`. |
| `Decoder.new(code)`, `push(letters)`, `finish()` | Does what `decode_block` does, on a block that comes in pieces. |

A block is rejected, with the reason, if it reduces to the wrong length, has a byte outside the
alphabet, or reduces to a block that no data is encoded as. **Only repeats of the chosen length are
corrected, and there's no checksum.** Other damage that leaves the reduced length right, such as a
changed letter, usually decodes to wrong data. **So does a message whose blocks are out of order, or
that has lost or gained one,** unless that leaves it without its end. A lost last block is noticed
most of the time, but not always. These two can also give wrong data, with no failure:
- **Stutters of other lengths,** if they add up to a multiple of the chosen one. With a repeat
  length of 3, one of length 1 and one of length 2 in a block give wrong data, reported as one
  repeat, about one time in ten.
- **A block that's read from its other side.** That gives wrong data over a third of the time, with
  blocks of 150 letters of DNA.

If strands can be lost, mixed up, damaged in these or other ways, or read from
[either side](#reading-either-side), use a pool. Its reader leaves out a damaged read, and given the
partners, it takes a flipped one.

Blocks may have long runs of one letter, up to 2 × `repeat_length` - 1, and nothing balances their
G and C.

demo/main.stet shows strands before and after they're damaged. Build it with
`stet build demo/main.stet -o tmp/demo`, and run `tmp/demo`.

## Pools
A pool is a list of N + spares different blocks, each with a label and a check. Any N of them give
the message back, in any order, among copies, damaged reads and the strands of other pools.

```stet
import lab/stutter { Code, PoolReader }

fn main() {
  code = Code.new("ACGT", repeat_length: 3, block_size: 150)
  message = "Real strands share a tube, and come back in any order."
  strands = code.encode_pool(message, pool: 7, spares: 2)  // N is 3, so there are 5.

  var reader = PoolReader.new(code, pool: 7)
  reader.add(strands[4])
  reader.add(concat([strands[1][..13], strands[1][10..]]))  // This has a repeat.
  reader.add(strands[0][1..])  // This has lost a letter.
  _ = reader.recover() catch reason { Console.print("{reason}") }  // It needs 1 more strand.

  // A read can also be given in pieces.
  for piece in strands[3].chunks(50) { reader.push(piece) }
  reader.finish()

  recovered = reader.recover()
  Console.print(recovered.message.utf8_lossy())
  Console.print("Missing {recovered.missing}, stray {recovered.stray}")  // 0 and 2, and none.
  Console.print("{reader.counts.good} good, {reader.counts.unreadable} unreadable")  // 3 and 1.
}
```

| Call | What it does |
|-|-|
| `code.encode_pool(message, pool, spares)` | Returns the strands, always the same for the same input. A strand's *place* is its position in the list. |
| `PoolReader.new(code, pool)` | Starts reading the pool with that number. Optional `partners` let it read [either side](#reading-either-side). |
| `add(received)`, or `push(letters)` and then `finish()` | Takes one read. No read stops the reading. |
| `counts` | Has the `good`, `foreign` and `unreadable` reads so far, the `repeats` removed from good ones, and how many good ones were `flipped`. |
| `inspect(received)` | Says how a whole read would count, without counting it: `:good(needed, place)`, where `needed` is its N, `:foreign` or `:unreadable`. |
| `disputed()` | Returns the places where good reads disagree about what the place holds, whatever their N, in rising order. |
| `recover()` | Returns the `message`, its `missing` places and the `stray` ones, in rising order. A place is missing unless it had a good read of that very message, spares included. It's stray if a good read there isn't a strand of the message, even past its last place. You can give more reads afterward. |

`recover` fails with the first of these that applies:
1. `:nothing_found`, if no read was good.
2. `:mixed`, if good reads disagree about N or about what one place holds. No further read can
   cure that, but you can [sort the reads](#sorting-out-mixed-reads) and start again.
3. `:too_few(more_needed)`, with how many more different strands it takes.
4. `:failed_check`, if what it recovers from the N lowest places fails the check of the whole
   message. The strands aren't all of one message, but more reads may help: one of a lower place
   can push a stray strand out of the N lowest, and one of the same place shows it up as disputed.

A pool is refused if its blocks hold under 16 bytes, its number isn't from 0 to 65,535, its count of
spares is negative, or it would have over 65,535 strands. Give each message in a tube its own
number. To have missing places made again, pass the same number and count of spares as before.
**But don't make a stray place again for the same tube.** The stray strand is still in there, so
that leaves the place disputed. Store the message under a new pool number instead.

Labels and checks take 10 or 11 bytes of each block, and 11 more for the message. So 150 letters of
DNA carry 26 bytes, and a pool of those holds up to 1.7 MB. [FORMAT.md](FORMAT.md) has the exact
layout.

**Two promises rest on chance,** and on SHA-256 behaving like a random function:
- A read with damage other than repeats passes as good about once in 2^32, or less, for each side
  that it's tried from.
- A wrong message passes the check of the whole about once in 2^64.

So only by chance do you get a message that wasn't stored under that pool number. A damaged read
that does pass is taken for a strand, and can make the answer `:mixed` or `:failed_check`. Recovery
from any N strands, with any repeats, doesn't rest on chance unless they're flipped. The checks have
no key, so they won't stop someone who forges strands on purpose.

### Sorting out mixed reads
If a pool number was used twice, one stray read can make the answer `:mixed`. To get your message
back, give a new reader only the reads with its N, and then leave out any places that are still
disputed. The spares make up for those.

```stet
import lab/stutter { Code, PoolReader }

fn main() {
  code = Code.new("ACGT", repeat_length: 3, block_size: 150)
  message = "Real strands share a tube, and come back in any order."
  var reads = code.encode_pool(message, pool: 7, spares: 2)
  reads.push(code.encode_pool("Hi", pool: 7, spares: 0)[0])  // This has another N.
  reads.push(code.encode_pool(message.upper_ascii(), pool: 7, spares: 2)[1])  // This has the same.

  mixed = reader_of(code, reads)
  _ = mixed.recover() catch reason { Console.print("{reason}") }

  // Keep the reads with the commonest N.
  var by_needed = Map<Int, List<List<u8>>>()
  for received in reads {
    if mixed.inspect(received) is :good(needed, _) {
      by_needed.get_or_insert(needed, []).push(received)
    }
  }

  var kept = copy (by_needed.values().max_by(group => group.size) else return)

  // Leave out the places that those still disagree about.
  disputed = Set.of(reader_of(code, kept).disputed())
  kept.retain(received => mixed.inspect(received) is :good(_, place) and not disputed.has(place))

  recovered = reader_of(code, kept).recover()
  Console.print("{recovered.message.utf8_lossy()} Missing {recovered.missing}")  // Only 1.
}

fn reader_of(code: Code, reads: [List<u8>]) -> PoolReader {
  var reader = PoolReader.new(code, pool: 7)
  for received in reads { reader.add(received) }
  reader
}
```

The commonest N may be another message's, so use your own if you know it, or try each. A place that
you left out as disputed is listed as missing but not as stray, since the new reader never saw its
reads. Its stray strand is still in the tube, so don't make that place again either.

### Reading either side
A sequencer reads either side of DNA. A read of the other side is *flipped*: it's backward, with
each letter replaced by its partner, so `AACG` comes back as `CGTT`. Give the reader the partners,
one for each letter of the alphabet in its order, and it takes reads of both sides without being
told which is which.

```stet
import lab/stutter { Code, PoolReader }

fn main() {
  code = Code.new("ACGT", repeat_length: 3, block_size: 65)
  strands = code.encode_pool("Hi!", pool: 7, spares: 2)

  var reader = PoolReader.new(code, pool: 7, partners: "TGCA")
  reader.add("ATGGTCTTTCAGTCTCCCACCTACATTTCCGGTCCTGTGTGTCGGACTCGTAAGCAAGACGTGAG")  // Place 0.
  reader.add(strands[3])
  reader.add(strands[4])

  Console.print(reader.recover().message.utf8_lossy())
  Console.print("{reader.counts.good} good, {reader.counts.flipped} flipped")  // 3 and 1.
}
```

A flipped read counts just as it would unflipped: good or foreign, for the same place, with the same
repeats. It counts once, whole or in pieces. Without partners it's unreadable, and the count of
`flipped` reads stays 0.

Good from either side comes ahead of foreign, and a read that's good from both sides is taken as it
stands. A strand's other side only passes the check by chance, about once in 2^32, so neither rule
is likely to matter.

A letter may be its own partner. Partners that aren't the alphabet's letters once each, or that
don't pair both ways, are refused with `:bad_partners`, after the other refusals.

## Speed and memory
These are millions of letters a second from bench/main.stet, on one core of a recent Xeon, for DNA
with a repeat length of 3.

| Block size | Encoding | Decoding | The code's table |
|-:|-:|-:|-:|
| 150 | 110 | 250 | 10 KB |
| 1,000 | 70 | 120 | 170 KB |
| 10,000 | 10 | 14 | 13 MB |

The table grows with the square of the block size, as does the time for a block, and making it
briefly takes up to three times its size. So `Code.new` fails with `:too_large` if it may need more
than `max_memory` bytes. That's 1 GiB unless you pass another, which allows blocks of 53,000 letters
of DNA, or 26,000 of any alphabet. No block size can be over 2^22.

Repeats cost no memory, and five billion in a row are removed in about half a second.

With blocks of 150 letters, a megabyte with a tenth more in spares takes about 0.15 seconds to store
as a pool, and the same to recover from one read each of N strands. With more places than that,
`recover` works those out too, to see whether they're stray, which can take as long again. It does
its work anew each time, even for a `:failed_check`. But its first three failures take no time, so
it's cheap to ask until there are enough strands.

With partners, a read that isn't good as it stands is decoded again from the other side, so it takes
about twice as long. Its repeats are only removed once.

## What's proved, and what's tested
The proofs are about the code that you call, for every alphabet, repeat length and block size. A
repeat here is always one of the chosen length, inside one block.

Proved of blocks and plain messages:
- **Your data comes back, with the true count of repeats,** after any sequence of them, even repeats
  of repeats. That holds for a block, a number, or a message with all of its blocks in order.
- **Pieces make no difference.** Wherever a block is cut, a `Decoder` gives the data and the count
  that `decode_block` would, and rejects the same blocks.
- **No encoded block has a doubled stretch.**
- **Every string of the block size with no doubled stretch has a number of its own,** and every
  number below `block_count()` has a string.
- **A block that reduces to the wrong length is rejected,** as too short or too long.
- **Nothing is guessed.** If a block decodes, then what you gave is exactly the block for that data
  or number, with that many repeats made in it. After other damage, that may not be the block that
  you stored.
- The reason for a rejection is true of the block, and `decode` names the first bad one. It only
  reports a missing end marker if the blocks hold no message.
- Encoding refuses only what doesn't fit, and `data_size` is the most bytes that do.
- `Code.new` refuses only bad settings, and codes that it estimates need more than `max_memory`. The
  default limit allows every block size up to 25,000.
- **Removing repeats takes no extra memory.** It's done in a buffer whose size the code's settings
  fix, and `Decoder.push` never allocates.

For pools, the proofs cover the strands' labels and how reads are counted, but not the message.
**That any N strands give your message back, and that you never get a wrong one, is only tested.**
`recover` does check the whole message each time before it returns one.

Proved of pools:
- **A pool has N + spares different strands,** each an ordinary block with its pool number, N and
  place. N is no more than it would be if labels and checks took 12 bytes of each block, and 16 more
  for the message.
- `encode_pool` and `PoolReader.new` refuse just what's listed under [Pools](#pools), each with its
  own reason.
- **A strand with any repeats is good** for a reader of its pool, which counts those repeats truly.
  For a reader of another pool number it's foreign, unless that reader has partners and the other
  side is good.
- **Each read counts once,** whole or in pieces. It's unreadable just when none of the sides that
  are tried reduces to a block with the right check and a possible label.
- **With partners, a flipped read counts as it would unflipped,** and gives the reader the same
  strand, unless it's good from both sides. Only `flipped` differs, which counts the reads that are
  good only once they're flipped.
- **Without partners, a read is only taken as it stands,** and `flipped` stays 0.
- **Foreign and unreadable reads change nothing but their counts.**
- **A reader keeps one strand's data for each place that had a good read,** however many copies it
  had, and `push` never allocates.
- **The first three failures of `recover` come whenever they apply,** and the count of strands still
  needed is exact. If none applies, it returns a message or fails with `:failed_check`. Which of
  those it does is only tested.
- **Once the answer is `:mixed`, no further read changes it.**
- **What `inspect` says of a read is how it would count,** with that N and place if it's good. It
  can't change the reader.
- **The disputed places are just those where two good reads hold different shares,** in rising
  order.
- The missing and stray places are in rising order. Each stray place had a good read, and a missing
  place had one only if it's stray too. Telling which reads are the message's own is only tested.

Proved of both: **every call that makes a code, encodes, decodes or reads a pool comes to an end,
and no input makes it panic,** apart from the limits below.

Where the proofs stop:
- They take some definitions as right: a repeat and a doubled stretch in roots.stet, a strand in
  layout.stet, a dispute in gathering.stet, and a flip in partners.stet. They also rely on the
  claims of Stet's own `std` and `big`.
- They're about calls that don't run out of memory. Nor do they cover the stack that `big` needs to
  multiply, in `Code.new`.
- That a call never allocates is checked in this package's own build, and not again in yours.
- A count of repeats or reads panics at 2^63. `stet add` reports other run-time checks too, but the
  proofs show that none of those can fail.
- Nothing is proved about speed, or about a repeat that spans two blocks. Nor is it proved that
  other damage is noticed, unless it leaves a wrong length or a byte outside the alphabet.

Only tested:
- That a whole call of `decode`, `decode_block`, `decode_number` or `finish` takes no more memory
  for more repeats. test/memory.stet measures the peak of each on 30 million repeats.
- That `Code.new` stays within `max_memory`. test/setup.stet measures the largest codes that two
  limits allow, for four alphabets.
- That blocks stored earlier stay readable. The proofs would allow another numbering, so
  compatibility.tests holds the exact blocks of several messages.
- Which failure `Code.new` and the plain encoders give, and the text of each failure.
- That any N strands recover a pool, in any order, with every missing place listed. The spares are
  compared with Lagrange's formula, and tried for every choice out of nine strands and at every size
  of transform. test/large_pools.stet tries a megabyte, and pools of 65,535 strands.
- That each place of a message is either missing or had a good read of that very strand, never
  both, and that the stray places are just those with another strand. rivals.tests draws rival
  pools that share some strands, and compares both lists with what `encode_pool` made.
- That the same strands give the same message, whichever side they were read from. flipping.tests
  flips reads at random, and compares the answer with that of a reader without partners.
- That damaged reads and mixed messages fail their checks. The chances aren't proved or measured.
- That a reader's peak memory doesn't grow with copies, bad reads or repeats. test/pool_memory.stet
  measures it on 750,000 reads and 110 million repeats, and with partners on 450,000 and as many
  repeats.
- That stored pools stay readable, and follow FORMAT.md. compatibility.tests holds strands that a separate
  program made from that page.

The tests also compare the code with the slow versions in model.tests, on every short string and on
random long ones. test/large.stet tries blocks of 10,000 letters, over four billion repeats, and one
code on many threads.

To read the proofs, start with the laws in proved.stet. The other rules are claims in stutter.stet
and pool.stet, whose terms meaning.stet defines. The reducer is tied to roots.stet by runs.stet, and
the numbering to counting.stet by bytewise.stet and proofs/. A pool's strands are laid out by
layout.stet and collected by gathering.stet, erasure.stet works out the spares, and partners.stet
flips reads.
