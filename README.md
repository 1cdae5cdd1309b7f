# stutter
This is a Stet package for storing data in DNA, or in any other string of letters that may stutter
when it's copied. A stutter, or *repeat*, copies a short stretch right after itself, so a repeat of
length 3 turns `GATTACA` into `GATTATTACA`.

You choose one repeat length, and the package writes your data as strings that have no doubled
stretch of that length. When you read them back, it removes any number of such repeats, even repeats
of repeats, and tells you how many there were.

## The words that it uses
- A *code* is your choice of an alphabet, a repeat length and a block size.
- A *block* is a string of that many letters with no doubled stretch. It holds a fixed number of
  bytes, which is the code's `data_size`.
- A *plain message* is data that's stored as a list of blocks, with no labels and no checks.
- A *pool* is a message that's stored as blocks with labels and checks, under a number that you
  choose. Each of those blocks is a *strand*, and its *place* is its position in the pool, from 0.
- A *share* is the part of a strand that carries the message, and not its label or check.
- *N* is how many different strands it takes to get the message back. It depends on the sizes of the
  message and of a block. The strands that you ask for beyond N are *spares*.
- A *read* is the string of letters that you get back for one strand, with whatever happened to it.
  It *reduces to* what's left once its repeats are removed.

## A plain message or a pool?
**Use a pool if your strands share a tube,** or if they can be lost, shuffled, read from either side
or damaged by anything but repeats. Any N of its strands give the message back, in any order, and
damaged reads are left out.

**Use a plain message only if you keep its blocks apart and in order,** and repeats of the chosen
length are all that can happen to them. It's denser, since 150 letters of DNA hold 37 bytes where a
pool's strand carries 26. But other damage can give you wrong data with no failure.

## Getting started
Make a program with `stet new my_lab tool empty`. In that folder, add this package with
`stet add PATH_TO_THIS_FOLDER lab/stutter`. Put this in src/main.stet, and start it with `stet run`.

```stet
import lab/stutter { Code, PoolReader }

fn main() {
  code = Code.new("ACGT", repeat_length: 3, block_size: 150)
  message = "Real strands share a tube, and come back in any order."
  strands = code.encode_pool(message, pool: 7, spares: 2)  // N is 3, so there are 5.

  var reader = PoolReader.new(code, pool: 7)
  reader.add(strands[4])
  reader.add(concat([strands[1][..13], strands[1][10..]]))  // This has a repeat.
  reader.add(strands[0][1..])  // This has lost a letter.
  _ = reader.recover() catch reason { Console.print("{reason}") }

  // A read can also be given in pieces.
  for piece in strands[3].chunks(50) { reader.push(piece) }
  reader.finish()

  recovered = reader.recover()
  Console.print(recovered.message.utf8_lossy())
  Console.print("Missing {recovered.missing}, stray {recovered.stray}")
  Console.print("{reader.counts.good} good, {reader.counts.unreadable} unreadable")
}
```

It prints:

```text
the message needs 1 more strand
Real strands share a tube, and come back in any order.
Missing [0, 2], stray []
3 good, 1 unreadable
```

This package's folder also has a demo, which shows the blocks of a plain message before and after
they're damaged. Start it there with `stet run demo/main.stet`.

## Pools
A reader sorts reads into three kinds. A read is *good* if it's a strand with the reader's pool
number, with any repeats. It's *foreign* if it's a strand of another pool number, and *unreadable*
if it's anything else.

| Call | What it does |
|-|-|
| `Code.new(alphabet, repeat_length, block_size)` | It makes a code, within the [limits](#limits) below. |
| `code.encode_pool(message, pool, spares)` | It returns N + `spares` different strands in order of place, and always the same ones for the same input. |
| `PoolReader.new(code, pool)` | It starts reading the pool with that number. Optional `partners` let it read [either side](#reading-either-side). |
| `add(received)`, or `push(letters)` and then `finish()` | It takes one read, whole or in pieces. No read stops the reading. |
| `counts` | It has the `good`, `foreign` and `unreadable` reads so far, the `repeats` removed from good ones, and how many good ones were `flipped`. |
| `inspect(received)` | It says how a whole read would count, without counting it: `:good(needed, place)`, where `needed` is its N, `:foreign` or `:unreadable`. |
| `disputed()` | It returns the places where good reads hold different shares, whatever their N, in rising order. |
| `recover()` | It returns the `message`, its `missing` places and the `stray` ones, in rising order. You can give more reads afterward. |

A place is *missing* unless it had a good read of that very message, and that includes the places of
spares. A place is *stray* if a good read there isn't a strand of the message, even past its last
place. The message comes from the N lowest places that were read, so stray strands above those don't
keep it from you.

`recover` fails with the first of these that applies:
1. It's `:nothing_found` if no read was good.
2. It's `:mixed` if good reads disagree about N or about what one place holds. No further read can
   cure that, but you can [sort the reads](#sorting-out-mixed-reads) and start again.
3. It's `:too_few(more_needed)` if fewer than N places were read, and it says how many more it
   takes.
4. It's `:failed_check` if what it recovers from the N lowest places fails the check of the whole
   message. The strands aren't all of one message, but more reads may help: one of a lower place
   can push a stray strand out of the N lowest, and one of the same place shows it up as disputed.

Give each message in a tube its own pool number. To have missing places made again, pass the same
number and count of spares as before. **But don't make a stray place again for the same tube.** The
stray strand is still in there, so that leaves the place disputed. Store the message under a new
pool number instead.

[FORMAT.md](FORMAT.md) has the exact layout of a pool.

### Reading either side
A sequencer reads either side of DNA. A read of the other side is *flipped*: it's backward, with
each letter replaced by its partner, so `AACG` comes back as `CGTT`. Give the reader the partners,
one for each letter of the alphabet in its order, and it takes reads of both sides without being
told which is which. A letter may be its own partner.

```stet
import lab/stutter { Code, PoolReader }

fn main() {
  code = Code.new("ACGT", repeat_length: 3, block_size: 65)
  strands = code.encode_pool("Hi!", pool: 7, spares: 2)

  var reader = PoolReader.new(code, pool: 7, partners: "TGCA")
  reader.add("ATGGTCTTTCAGTCTCCCACCTACATTTCCGGTCCTGTGTGTCGGACTCGTAAGCAAGACGTGAG")  // Place 0.
  reader.add(strands[3])
  reader.add(strands[4])

  Console.print(reader.recover().message.utf8_lossy())
  Console.print("{reader.counts.good} good, {reader.counts.flipped} flipped")
}
```

It prints:

```text
Hi!
3 good, 1 flipped
```

A flipped read counts just as it would unflipped: good or foreign, for the same place, with the same
repeats. It counts once, whole or in pieces. Without partners it's unreadable, and the count of
`flipped` reads stays 0.

Good from either side comes ahead of foreign, and foreign from either side comes ahead of
unreadable. A read that's good from both sides is taken as it stands, but a strand's other side only
passes the check by chance, about once in 2^32.

### Sorting out mixed reads
If a pool number was used twice, one stray read can make the answer `:mixed`. To get your message
back, give a new reader only the reads with its N, and then leave out any places that are still
disputed. The spares make up for those.

```stet
import lab/stutter { Code, PoolReader }

fn main() {
  code = Code.new("ACGT", repeat_length: 3, block_size: 150)
  message = "Real strands share a tube, and come back in any order."
  var reads = code.encode_pool(message, pool: 7, spares: 2)
  reads.push(code.encode_pool("Hi", pool: 7, spares: 0)[0])  // This has another N.
  reads.push(code.encode_pool(message.upper_ascii(), pool: 7, spares: 2)[1])  // This has the same.

  mixed = reader_of(code, reads)
  _ = mixed.recover() catch reason { Console.print("{reason}") }

  // Keep the reads with the commonest N.
  var by_needed = Map<Int, List<List<u8>>>()
  for received in reads {
    if mixed.inspect(received) is :good(needed, _) {
      by_needed.get_or_insert(needed, []).push(received)
    }
  }

  var kept = copy (by_needed.values().max_by(group => group.size) else return)

  // Leave out the places that those still disagree about.
  disputed = Set.of(reader_of(code, kept).disputed())
  kept.retain(received => mixed.inspect(received) is :good(_, place) and not disputed.has(place))

  recovered = reader_of(code, kept).recover()
  Console.print("{recovered.message.utf8_lossy()} Missing {recovered.missing}")
}

fn reader_of(code: Code, reads: [List<u8>]) -> PoolReader {
  var reader = PoolReader.new(code, pool: 7)
  for received in reads { reader.add(received) }
  reader
}
```

It prints:

```text
the strands with this pool number aren't all of one message
Real strands share a tube, and come back in any order. Missing [1]
```

The commonest N may be another message's, so use your own if you know it, or try each. A place that
you left out as disputed is listed as missing but not as stray, since the new reader never saw its
reads. Its stray strand is still in the tube, so don't make that place again either.

## Plain messages and single blocks
```stet
import lab/stutter { Code, Decoder }

fn main() {
  code = Code.new("ACGT", repeat_length: 3, block_size: 150)  // 37 bytes in each block
  var blocks = code.encode("Hello")

  // Letters 10 to 12 are copied twice by mistake.
  blocks[0] = concat([blocks[0][..13], blocks[0][10..]])

  decoded = code.decode(blocks)
  Console.print("{decoded.data.utf8_lossy()}, after {decoded.repeats} repeat")

  // A block that's too long to hold in memory can be given in pieces.
  block = code.encode_block(List.filled(code.data_size, u8(7)))
  var decoder = Decoder.new(code)
  decoder.push(block)
  for _ in 0..1_000_000 { decoder.push(block[147..]) }
  Console.print("{decoder.finish().repeats} repeats")
}
```

It prints:

```text
Hello, after 1 repeat
1000000 repeats
```

| Call | What it does |
|-|-|
| `encode(message)`, `decode(blocks)` | They store any number of bytes as a plain message, and get them back. |
| `encode_block(data)`, `decode_block(received)` | They do that for exactly `data_size` bytes in one block, so you can add your own index or checksum. |
| `encode_number(n)`, `decode_number(received)` | They number every block, from 0 to `block_count()` - 1, with a `big.Nat`. |
| `Decoder.new(code)`, `push(letters)`, `finish()` | They do what `decode_block` does, on a block that comes in pieces. A whole plain message can't be decoded in pieces. |

A block is rejected, with the reason, if it has the wrong length once its repeats are removed, has a
byte outside the alphabet, or isn't one that any data is encoded as.

## Limits
These apply to every code:
- **Only repeats of the chosen length, inside one block, are corrected.**
- **Lowercase letters and line endings aren't accepted** for an alphabet such as `ACGT`. Letters are
  bytes, so `a` isn't `A`, and nothing is skipped. Such a block is rejected and such a read is
  unreadable, so trim your reads and put them in capitals first.
- **A reader needs the same code as the writer, with the alphabet in the same order.** If you store
  with `ACGT` and read with `ACTG`, a pool's strands are unreadable, and a block without a check can
  give wrong data.
- An alphabet is 2 to 256 different bytes. A block size is from 1 to 2^22, and a repeat length is
  from 1 to the block size.
- `Code.new` fails with `:too_large` if it may need more than `max_memory` bytes. That's 1 GiB
  unless you pass another, which allows blocks of 53,000 letters of DNA, or 26,000 of any alphabet.
- Blocks may have long runs of one letter, up to 2 × `repeat_length` - 1, and nothing balances their
  G and C.

**A plain message or a single block has no checksum,** so each of these can give wrong data with no
failure:
- A changed letter, or other damage that leaves the length right, usually does.
- So do blocks that are out of order, lost or gained, unless that leaves the message without its
  end. A lost last block is noticed most of the time, but not always.
- Stutters of other lengths can, if they add up to a multiple of the chosen one. With a repeat
  length of 3, one of length 1 and one of length 2 in a block give wrong data, reported as one
  repeat, about one time in ten.
- A block that's read from its other side gives wrong data over a third of the time, with blocks of
  150 letters of DNA.
- A repeat that spans two blocks is usually rejected, but not always.

These apply to pools:
- **Spares can't be added later.** A message that's stored again with another count of spares is
  another message. Its spares don't make up for the first pool's lost strands, and reads of both can
  make the answer `:mixed` or `:failed_check`.
- A pool is refused for the first of these that applies: its blocks hold under 16 bytes, its number
  isn't from 0 to 65,535, its count of spares is negative, or it would have over 65,535 strands.
- A reader is refused for the first two of those, and then with `:bad_partners` if its partners
  aren't the alphabet's letters once each, or don't pair both ways.
- Labels and checks take 10 or 11 bytes of each block, and 11 more for the message. So with 150
  letters of DNA, a pool holds up to 1.7 MB.
- **The checks rest on chance,** and on SHA-256 behaving like a random function. A read with damage
  other than repeats passes as good about once in 2^32, or less, for each side that it's tried from.
  It's then taken for a strand, and can make the answer `:mixed` or `:failed_check`. A wrong message
  passes the check of the whole about once in 2^64. So only by chance do you get a message that
  wasn't stored under that pool number. Recovery from any N strands, with any repeats, doesn't rest
  on chance unless they're flipped.
- The checks have no key, so they won't stop someone who forges strands on purpose.

## Speed and memory
These are millions of letters a second from bench/main.stet, on one core of a recent Xeon, for DNA
with a repeat length of 3.

| Block size | Encoding | Decoding | The code's table |
|-:|-:|-:|-:|
| 150 | 110 | 250 | 10 KB |
| 1,000 | 70 | 120 | 170 KB |
| 10,000 | 10 | 14 | 13 MB |

A code keeps a table, so make it once and keep it. The table grows with the square of the block
size, as does the time for a block, and making it briefly takes up to three times its size.

Repeats cost no memory, and five billion in a row are removed in about half a second.

With blocks of 150 letters, a megabyte with a tenth more in spares takes about 0.15 seconds to store
as a pool, and the same to recover from one read each of N strands. With more places than that,
`recover` works those out too, to see whether they're stray, which can take as long again. It does
its work anew each time, even for a `:failed_check`. But its first three failures take no time, so
it's cheap to ask until there are enough strands.

With partners, a read that isn't good as it stands is decoded again from the other side, so it takes
about twice as long. Its repeats are only removed once.

## What's proved, and what's only tested
In short, it's proved that repeats are undone, and that a pool's reads are counted rightly. **That a
pool gives your message back is only tested.**

### Proved
The proofs are about the code that you call, for every alphabet, repeat length and block size. A
repeat here is always one of the chosen length, inside one block.

Of blocks and plain messages:
- **Your data comes back, with the true count of repeats,** after any sequence of them. That holds
  for a block, a number, or a message with all of its blocks in order.
- **No encoded block has a doubled stretch.** Every string of the block size without one has a
  number of its own, and every number below `block_count()` has a string.
- **Nothing is guessed.** A block that reduces to the wrong length is rejected. If a block decodes,
  then what you gave is exactly the block for that data or number, with that many repeats made in
  it.
- The reason for a rejection is true of the block. `decode` names the first bad one, and only
  reports a missing end if the blocks hold no message.
- Wherever a block is cut, a `Decoder` gives the data and the count that `decode_block` would, and
  rejects the same blocks. Its buffer has a fixed size, and `push` never allocates.
- Encoding refuses only what doesn't fit, and `data_size` is the most bytes that do. `Code.new`
  refuses only bad settings, and codes that it estimates need more than `max_memory`. The default
  allows every block size up to 25,000.

Of pools:
- **A pool has N + spares different strands,** each a block with its pool number, N and place. N is
  no more than if labels and checks took 12 bytes of each block, and 16 more for the message.
- `encode_pool` and `PoolReader.new` refuse just what's listed under [Limits](#limits).
- **A strand with any repeats is good** for a reader of its pool, which counts those repeats truly.
  For another pool number it's foreign, unless that reader has partners and the other side is good.
- **Each read counts once,** whole or in pieces, and as `inspect` says. It's unreadable just when no
  side that's tried reduces to a block with the right check and a possible label. Foreign and
  unreadable reads change nothing but their counts.
- **With partners, a flipped read counts as it would unflipped,** apart from `flipped`, and gives
  the same strand, unless it's good from both sides. Without partners, a read is only taken as it
  stands.
- A reader keeps one share for each place that had a good read, and `push` never allocates.
- **`recover` fails with `:nothing_found`, `:mixed` or `:too_few` just when that's the first to
  apply,** and its count of strands still needed is exact. No further read changes `:mixed`.
- The disputed places are just those where two good reads hold different shares. Each stray place
  had a good read, and a missing place had one only if it's stray too. All three lists rise.

Of both, **every call that makes a code, encodes, decodes or reads a pool comes to an end, and no
input makes it panic,** apart from [where the proofs stop](#where-the-proofs-stop).

### Only tested
| What's only tested | How |
|-|-|
| **Any N strands give a pool's message back,** in any order. | reading.tests draws codes, losses and repeats, and erasure.tests compares the spares with Lagrange's formula. test/large_pools.stet tries a megabyte, and 65,535 strands. |
| **You never get a wrong message,** since damaged reads and mixed messages fail their checks. `recover` makes the check of the whole on every call that returns one. | layout.tests, reading.tests and rivals.tests try damage and rival messages. The chances aren't measured. |
| Every missing and every stray place is listed, and no other. | rivals.tests draws pools that share some strands, and compares both lists with what `encode_pool` made. |
| The same strands give the same message, whichever side they were read from. | flipping.tests flips reads at random, and compares with a reader that has no partners. |
| What was stored earlier stays readable, and follows FORMAT.md. | compatibility.tests holds exact blocks and strands, which a separate program made. |
| A whole call that decodes a block or a plain message takes no more memory for more repeats. | test/memory.stet measures each call on 30 million repeats. |
| A reader's peak memory doesn't grow with copies, bad reads or repeats. | test/pool_memory.stet gives three readers over a million reads and 220 million repeats in all. |
| `Code.new` stays within `max_memory`. | test/setup.stet measures the largest codes that two limits allow, for four alphabets. |
| `Code.new` and the plain encoders give the right one of their failures, and each failure has the right text. | stutter.tests and the tests of pools have examples. |

The tests also compare the code with the slow models in model.tests. test/large.stet tries blocks of
10,000 letters, over four billion repeats, and one code on many threads.

### Where the proofs stop
- They take some definitions as right: a repeat and a doubled stretch in roots.stet, a strand in
  layout.stet, a flip in partners.stet, a dispute in agreement.stet, and how a read counts in
  pool_meaning.stet. They also rely on the claims of Stet's own `std` and `big`.
- They're about calls that don't run out of memory. Nor do they cover the stack that `big` needs to
  multiply, in `Code.new`.
- That a call never allocates is checked in this package's own build, and not again in yours.
- A count of repeats or reads panics at 2^63. `stet add` reports other run-time checks too, but the
  proofs show that none of those can fail.
- Nothing is proved about speed, or about a repeat that spans two blocks. Nor is it proved that
  other damage is noticed, unless it leaves a wrong length or a byte outside the alphabet.

To check it all yourself, run `stet prove --thorough` and then `stet test --thorough --scripts`. To
read the proofs, start with the laws in proved.stet. [AGENTS.md](AGENTS.md) says what's in each
file.
