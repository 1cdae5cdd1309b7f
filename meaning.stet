// The terms that the claims about blocks and plain messages use. None of this is compiled.

part of stutter

// The alphabet, as it was given to Code.new.
pub spec fn Code.letters(self) -> [u8] { @alphabet.in_order() }

pub spec fn Code.is_block(self, letters: [u8]) -> Bool {
  letters.size == @block_size
    and (every letter in letters { @letters().has(letter) })
    and roots.has_no_doubled_stretch(letters, @repeat_length)
}

pub spec fn Code.number(self, block: [u8]) -> Int {
  @numbering.shape.number(@alphabet.digits(block, @repeat_length))
}

pub spec fn Code.count(self) -> Int { @numbering.shape.count() }

// Whether this is the block for exactly data_size bytes.
pub spec fn Code.stores(self, block: [u8], data: [u8]) -> Bool {
  @is_block(block) and data.size == @data_size and @number(block) == little_endian(data)
}

pub spec fn Code.root(self, received: [u8]) -> [u8] { roots.root(received, @repeat_length) }

// Whether this many repeats make up the difference in size from the root.
pub spec fn Code.has_repeats(self, received: [u8], repeats: Int) -> Bool {
  @root(received).size + repeats * @repeat_length == received.size
}

pub spec fn Code.decodes_to(self, received: [u8], decoded: Decoded) -> Bool {
  @stores(@root(received), decoded.data) and @has_repeats(received, decoded.repeats)
}

// Whether the reason is true of what was received. Each one rules out decoding it to any data.
pub spec fn Code.is_reason(self, received: [u8], reason: Rejected) -> Bool {
  root = @root(received)
  match reason {
    :too_short(size) => size == root.size and size < @block_size
    :too_long => root.size > @block_size
    :unknown_letter(byte) =>
      root.size == @block_size and root.has(byte) and not @letters().has(byte)
    :unused_block => @is_block(root) and @number(root) >= pow256(@data_size)
  }
}

// Whether the root is the block for some data.
pub spec fn Code.accepts(self, received: [u8]) -> Bool {
  @is_block(@root(received)) and @number(@root(received)) < pow256(@data_size)
}

pub spec fn Code.accepts_all(self, blocks: [List<u8>]) -> Bool {
  every received in blocks { @accepts(received) }
}

// The data of all of these blocks, once their repeats are removed.
pub spec fn Code.contents(self, blocks: [List<u8>]) -> [u8] {
  claim result.size == blocks.size * @data_size

  last = blocks.last() else return []
  @contents(blocks[..blocks.size - 1]) + bytewise.low_bytes(@number(@root(last)), @data_size)
}

// Whether the blocks have the message and then its padding, which begins in the last of them.
pub spec fn Code.has_message(self, blocks: [List<u8>], message: [u8]) -> Bool {
  @accepts_all(blocks)
    and padding.is_padded(@contents(blocks), message)
    and @contents(blocks).size - message.size <= @data_size
}

// How many letters longer these are than as many blocks.
pub spec fn Code.extra_letters(self, blocks: [List<u8>]) -> Int {
  blocks.sum(received => received.size - @block_size)
}
