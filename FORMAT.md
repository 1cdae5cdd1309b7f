# How a pool is stored
This is all that you need to write your own reader or writer. What's stored must never change.

A reader has to be told the code (its alphabet, repeat length and block size) and the pool number.
Everything else is in the strands. Positions count from 0, and every number is unsigned, with its
lowest byte first.

## From a read to a block's data
Say that the alphabet has q letters, the repeat length is k and the block size is n.

1. While the read has a stretch of k letters followed by a copy of itself, delete the copy. The
   order doesn't matter. What's left has to be n letters of the alphabet.
2. Let v[i] be the position of letter i in the alphabet. Digit d[i] is v[i] if i < k, and otherwise
   (v[i] - v[i - k] - 1) mod q.
3. Work out how many ways E(i, r) there are to finish a block from position i, after a run of r
   digits that are q - 1. Use the first line that applies:

       E(i, r) = 0                                           if r = k
       E(i, r) = 1                                           if i = n
       E(i, r) = q × E(i + 1, 0)                             if i < k
       E(i, r) = (q - 1) × E(i + 1, 0) + E(i + 1, r + 1)

4. The block's number is the sum of d[i] × E(i + 1, 0). That's how many blocks come before it, in
   dictionary order of their digits.
5. Let D be the largest whole number with 256^D ≤ E(0, 0). This is `data_size`. The block's number
   has to be below 256^D, and its D bytes are the block's data.

## A strand's data
D is at least 16. Let W be D - 10, rounded down to an even number.

| Bytes | What they hold |
|-:|-|
| 2 | The pool number. |
| 2 | N, which is at least 1. |
| 2 | The strand's place, which is at most 65,534. |
| W | Its *share*. |
| 4, or 5 if D is odd | The first bytes of the SHA-256 of the 6 + W bytes above. |

A read that breaks any rule so far is unreadable. Otherwise it's *good* if it has the reader's pool
number, and *foreign* if it doesn't.

## Flipped reads
A read of a strand's other side is *flipped*: it's backward, with each letter replaced by its
partner. Nothing that's stored says which side is which, or what the partners are, so a reader has
to be told them. They're the alphabet's letters once each, and if a's partner is b then b's is a.
For `ACGT` they're `TGCA`.

A reader that has partners tries a read both as it stands and flipped, and takes the first of these
that applies:

1. If it's good as it stands, it's that strand.
2. If it's good once it's flipped, it's that strand, and counts as a flipped read.
3. If it's foreign either way, it's foreign.
4. It's unreadable.

A doubled stretch is still one from the other side. So the repeats can be removed first, with the
same count, and only the n letters that are left have to be flipped. Flip those letters, and not
their digits or the block's data.

## The body
The shares of places 0 to N - 1, end to end, are the *body*. For a message of L bytes, N is
(L + 11) / W, rounded up.

| Bytes | What they hold |
|-:|-|
| 8 | The first bytes of the SHA-256 of the pool number's 2 bytes and then the rest of the body. |
| 2 | The count of strands, which is N + spares. |
| L | The message. |
| 1 | 0x80. |
| 0 to W - 1 | Zeros, to make N × W bytes. |

So the message ends just before the last byte that isn't 0. If the hash is wrong, or that byte isn't
a 0x80 after the first ten, the strands weren't all of one message.

## The spares
These are a Reed-Solomon code over GF(2^16). An element of that field is a 16-bit number, whose bit
i is the coefficient of x^i. Elements are added, and subtracted, by exclusive or. They're multiplied
as polynomials modulo x^16 + x^12 + x^3 + x + 1, which is 0x1100B. A place stands for the element
that has its number.

A share is W / 2 elements of 2 bytes each. For each j, there's one polynomial of degree below N
whose value at each place from 0 to N - 1 is element j of that place's share. Its value at a spare's
place is element j of the spare's share. So given any set S of N places, the share of a place p is

    share(p)[j] = the sum, over each s in S, of share(s)[j] × weight(s)
    weight(s)   = the product, over each t in S other than s, of (p - t) / (s - t)

A writer takes places 0 to N - 1 for S. This package's reader takes the N lowest that it has read.

## An example
With the alphabet `ACGT`, k = 3 and n = 65, D is 16 and W is 6. The message `Hi!`, as pool 7 with
two spares, has N = 3. This is the data of its strands, in hex:

    pool N    place share        check
    0700 0300 0000  4e1e219bfb15 b5827ce2
    0700 0300 0100  543605004869 33c803f7
    0700 0300 0200  218000000000 66bd8614
    0700 0300 0300  3ba8249bb37c 2740b199
    0700 0300 0400  ea3bf66864bc a747f12a

And these are the strands:

    CTCACGTCTTGCTTACGAGTCCGACACACAGGACCGGAAATGTAGGTGGGAGACTGAAAGACCAT
    GAAACCTTACTTACTAGCGGTGCGAGAGTAACTAAAGAAACATAAATCGCTCGCCAATGGATGCC
    AAGTTCTCCGAATCGGCGCCCAATGTGAGGCTCATTTGGAATTTAGTTATATTAGTGAACATATG
    CCAGTCCCAAATAGTAACTCCCTTTGGATCACTCATAGAGAGGACCTAACCGAAGTGAATGACCC
    ACCTTACCACACCAAAGGACTGCATGGTAAAATCTTCCAATAGGCTCGTACTGGGATATCGATTG

With the partners `TGCA`, a flipped read of the first is:

    ATGGTCTTTCAGTCTCCCACCTACATTTCCGGTCCTGTGTGTCGGACTCGTAAGCAAGACGTGAG
