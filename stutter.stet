// Codes that recover a message however often stretches of one chosen length were repeated in place.
//
// A repeat of length 3 turns GATTACA into GATTATTACA. A Code's blocks are the strings of one size
// that have no such doubled stretch. Removing all the repeats from a string always leaves the same
// thing, in whatever order it's done, so each block can be told from all that it turns into.
//
// This file has codes, blocks and plain messages, whose blocks the caller keeps in order. A *pool*
// stores a message as labeled and checked blocks, which also survive being lost, shuffled or
// damaged. pool_writer.stet makes one, and pool_reader.stet and recovery.stet read it.

pub module

part meaning, pool, pool_meaning, pool_reader, pool_writer, recovery, proofs/stutter

import big { Nat }
import ./agreement
import ./alphabet { Alphabet }
import ./bytewise
import ./counting
import ./erasure { Share }
import ./gathering { Gathering }
import ./layout { Strand }
import ./numbering { Numbering }
import ./padding
import ./partners { Partners, are_partners }
import ./reducer { Reducer }
import ./roots

// Why a Code couldn't be made.
pub type BadCode =
  | bad_alphabet
  | bad_block_size(Int)
  | bad_repeat_length(Int)
  | too_large(needed: Size, max_memory: Size)  // Both are in bytes.

BadCode is Shown {
  fn text(self) -> Text {
    match self {
      :bad_alphabet => "an alphabet needs at least two letters, all different"
      :bad_block_size(size) => "the block size {size} isn't from 1 to {numbering.max_size}"
      :bad_repeat_length(length) => "the repeat length {length} isn't from 1 to the block size"
      :too_large(needed, max_memory) =>
        "making this code may take {needed} bytes, and max_memory is {max_memory}"
    }
  }
}

// Why something couldn't be encoded.
pub type DoesNotFit = number_too_large | wrong_data_size(given: Size, wanted: Size) | no_room

DoesNotFit is Shown {
  fn text(self) -> Text {
    match self {
      :number_too_large => "the number isn't less than the count of blocks"
      :wrong_data_size(given, wanted) => "a block's data size is {wanted}, and not {given}"
      :no_room => "this code's blocks are too small to hold a byte"
    }
  }
}

// Why a received block can't be an encoded block with repeats added.
pub type Rejected =
  | too_short(Size)  // It reduces to only this many letters.
  | too_long
  | unknown_letter(u8)
  | unused_block  // It reduces to a block whose number is too large for data_size bytes.

Rejected is Shown {
  fn text(self) -> Text {
    match self {
      :too_short(size) => "it reduces to {size.with_noun("letter", "letters")}, which is too few"
      :too_long => "it reduces to too many letters"
      :unknown_letter(byte) => "it has the byte {byte}, which isn't in the alphabet"
      :unused_block => "it reduces to a block that no data is encoded as"
    }
  }
}

// Why a list of blocks isn't a message.
pub type BadMessage =
  | bad_block(index: Size, reason: Rejected)  // This is the first one that was rejected.
  | no_end_marker

BadMessage is Shown {
  fn text(self) -> Text {
    match self {
      :bad_block(index, reason) => "block {index} was rejected: {reason}"
      :no_end_marker => "these blocks don't finish with a message's end"
    }
  }
}

pub data Decoded { data: List<u8>, repeats: Int }
pub data DecodedNumber { number: Nat, repeats: Int }

// Copies of a Code share its table.
pub type Code {
  pub readonly repeat_length: Size,
  pub readonly block_size: Size,  // How many letters an encoded block has.
  pub readonly data_size: Size,   // How many bytes it holds.
  alphabet: Alphabet,
  numbering: Frozen<Numbering>,
} where 1 <= repeat_length <= block_size
  claim @numbering.shape.radix == @alphabet.radix, @numbering.shape.size == @block_size
  claim @numbering.shape.repeat_length == @repeat_length
  // data_size is the most whole bytes that fit.
  claim pow256(@data_size) <= @numbering.shape.count() < pow256(@data_size + 1)

// Each byte of `alphabet` is a letter, as in "ACGT". This builds a table of about
// block_size² × log2(alphabet.size) / 16 bytes, so make a Code once and keep it. Making it takes
// up to three times that, and it fails at once if that may be over `max_memory` bytes.
pub fn Code.new(
  alphabet: [u8],
  repeat_length: Int,
  block_size: Int,
  max_memory: Size = 1 << 30,
) -> Code fails BadCode {
  claim succeeds
    == (2 <= alphabet.size <= 256
      and alphabet.all_distinct(letter => letter)
      and 1 <= repeat_length <= block_size <= 1 << 22
      and numbering.memory_to_make(alphabet.size, block_size) <= max_memory)
  claim if succeeds {
    result.letters() == alphabet
      and result.repeat_length == repeat_length
      and result.block_size == block_size
  }

  claim never panics except ["deep recursion"]  // That's in big's multiplication.
  claim terminates

  letters = Alphabet.of(alphabet) else fail :bad_alphabet
  if not (1 <= block_size <= numbering.max_size) { fail :bad_block_size(block_size) }
  if not (1 <= repeat_length <= block_size) { fail :bad_repeat_length(repeat_length) }

  // Running out of memory would end the caller's whole program.
  needed = numbering.memory_to_make(letters.radix, block_size)
  if needed > max_memory { fail :too_large(needed, max_memory) }

  numbered = Numbering.new(letters.radix, repeat_length, block_size)
  data_size = (numbered.count.bit_length() - 1) / 8
  proof whole_bytes_that_fit(numbered.count.value(), numbered.count.bit_length())
  Code { repeat_length, block_size, data_size, alphabet: letters, numbering: Frozen.of(numbered) }
}

// Encodes a message of any size, as message.size / data_size + 1 blocks. They aren't labeled, so
// the caller has to keep them apart and in order.
pub fn Code.encode(self, message: [u8]) -> List<List<u8>> fails DoesNotFit {
  claim fails == (@data_size == 0)
  claim if succeeds {
    result.size == message.size / @data_size + 1 and @has_message(result, message)
  }

  claim if succeeds {
    every block in result { @is_block(block) }
  }

  claim never panics
  claim terminates

  if @data_size == 0 { fail :no_room }
  proof a_number_fits_its_bytes(self, @data_size)
  whole_blocks = message.size / @data_size
  var blocks = List<List<u8>>()
  blocks.reserve(whole_blocks + 1)
  for index in 0..whole_blocks {
    // The blocks so far hold the start of the message.
    invariant @stores_all(blocks, message[..index * @data_size])

    data = message.chunk(index, @data_size)
    block = @block_for(data)
    proof storing_one_more(self, blocks, message[..index * @data_size], block, data)
    blocks.push(block)
  }

  tail_start = whole_blocks * @data_size
  padded = padding.pad(message[tail_start..], @data_size)
  last = @block_for(padded)
  proof storing_one_more(self, blocks, message[..tail_start], last, padded)
  blocks.push(last)
  blocks
}

// Returns the message that `encode` was given, and the count of repeats in all of its blocks.
pub fn Code.decode(self, blocks: [List<u8>]) -> Decoded fails BadMessage {
  claim if succeeds {
    @has_message(blocks, result.data) and result.repeats * @repeat_length == @extra_letters(blocks)
  }

  claim if fails :bad_block(index, reason) {
    index < blocks.size and @accepts_all(blocks[..index]) and @is_reason(blocks[index], reason)
  }

  claim if fails :no_end_marker {
    @accepts_all(blocks) and every message: List<u8> { not @has_message(blocks, message) }
  }

  claim never panics except [Reducer.count_repeats, add_repeats]
  claim terminates

  var message = List<u8>(), repeats = 0
  for index, received in blocks {
    invariant index < blocks.size or index == 0
    invariant @accepts_all(blocks[..index]), message == @contents(blocks[..index])
    invariant repeats * @repeat_length == @extra_letters(blocks[..index])

    block = @decode_block(received) catch reason { fail :bad_block(index, reason) }
    proof one_more_block(self, blocks, index, block.data)
    repeats = add_repeats(repeats, block.repeats)
    if index == blocks.size - 1 {
      tail = padding.unpad(block.data) else fail :no_end_marker

      // The last block's padding is that of the whole message.
      proof padding.padding_after_more_bytes(message, block.data, tail)
      message.extend(tail)
      return Decoded { data: message, repeats }
    }

    message.extend(block.data)
  }

  fail :no_end_marker
}

// Like the count for one block, this would overflow after 2^63 repeats.
inline fn add_repeats(total: Int, more: Int) -> Int { total + more }

// Returns the block for exactly data_size bytes, which are read as a little-endian number.
pub fn Code.encode_block(self, data: [u8]) -> List<u8> fails DoesNotFit {
  claim fails == (data.size != @data_size)
  claim if succeeds { @stores(result, data) }
  claim never panics
  claim terminates

  if data.size != @data_size { fail :wrong_data_size(data.size, @data_size) }
  proof a_number_fits_its_bytes(self, @data_size)
  @block_for(data)
}

// Removes a received block's repeats, and returns its data.
pub fn Code.decode_block(self, received: [u8]) -> Decoded fails Rejected {
  claim if succeeds { @decodes_to(received, result) }
  claim if fails reason { @is_reason(received, reason) }
  claim never panics except [Reducer.count_repeats]
  claim terminates

  @decode_reduced(@reduce(received))
}

// Returns how many strings of block_size letters have no doubled stretch.
pub fn Code.block_count(self) -> Nat {
  claim result.value() == @count()

  @numbering.count
}

// Returns the block that has this number. They're numbered from 0 up to block_count() - 1.
pub fn Code.encode_number(self, number: Nat) -> List<u8> fails DoesNotFit {
  claim fails == (number.value() >= @count())
  claim if succeeds { @is_block(result) and @number(result) == number.value() }
  claim never panics
  claim terminates

  if number.compare(@numbering.count) >= 0 { fail :number_too_large }
  bytes = number.bytes()
  proof bytewise.reversing_swaps_the_ends(bytes)
  proof if bytes.size > 0 {
    bytewise.cut_in_two(bytes.reversed(), bytes.size - 1)
    a_number_fits_its_bytes(self, bytes.size - 1)
  }

  @block_for(bytes.reversed())
}

// Removes a received block's repeats, and returns its number.
pub fn Code.decode_number(self, received: [u8]) -> DecodedNumber fails Rejected {
  claim if succeeds {
    @is_block(@root(received))
      and result.number.value() == @number(@root(received))
      and @has_repeats(received, result.repeats)
  }

  claim if fails reason { @is_reason(received, reason) and reason is not :unused_block }
  claim never panics except [Reducer.count_repeats]
  claim terminates

  reducer = @reduce(received)
  number = @number_of(reducer.root() else fail :too_long, proof_only(received))
  proof bytewise.reversing_swaps_the_ends(number)
  DecodedNumber { number: Nat.from_bytes(number.reversed()), repeats: reducer.repeats }
}

// The number is little-endian.
fn Code.block_for(self, number: [u8]) -> List<u8> {
  proved require little_endian(number) < @count(), number.size <= @numbering.number_size()

  claim @is_block(result), @number(result) == little_endian(number)
  claim never panics
  claim terminates

  var padded = List.filled(@numbering.number_size(), u8(0))
  padded[..number.size].copy_from(number)
  proof bytewise.cut_in_two(padded, number.size)
  @alphabet.to_letters(@numbering.digits_of(padded), @repeat_length)
}

fn Code.decode_reduced(self, reducer: Reducer) -> Decoded fails Rejected {
  proved require @can_read(reducer)

  claim if succeeds { @decodes_to(reducer.seen, result) }
  claim if fails reason { @is_reason(reducer.seen, reason) }
  claim never panics

  root = reducer.root() else fail :too_long
  Decoded { data: @data_of(root, reducer.seen), repeats: reducer.repeats }
}

// Returns the data of the block that's left once the repeats are removed from what was received.
fn Code.data_of(self, root: [u8], received: ProofOnly<List<u8>>) -> List<u8> fails Rejected {
  proved require root == @root(received), root.size <= @block_size

  claim if succeeds { @stores(root, result) }
  claim if fails reason { @is_reason(received, reason) }
  claim never panics

  var number = @number_of(root, received)
  proof a_number_fits_its_bytes(self, @data_size)
  proof bytewise.cut_in_two(number, @data_size)
  if number[@data_size..].any(byte => byte != 0) { fail :unused_block }
  number.truncate(@data_size)
  number
}

// Returns that block's little-endian number.
fn Code.number_of(self, root: [u8], received: ProofOnly<List<u8>>) -> List<u8> fails Rejected {
  require root.size <= @block_size
  proved require root == @root(received)

  claim if succeeds {
    @is_block(root)
      and little_endian(result) == @number(root)
      and result.size == @numbering.number_size()
  }

  claim if fails reason { @is_reason(received, reason) and reason is not :unused_block }
  claim never panics

  if root.size < @block_size { fail :too_short(root.size) }

  proof roots.a_root_has_no_doubled_stretch(received, @repeat_length)

  // A letter is only dropped if it equals an earlier one, so the root has every kind received.
  digits = @alphabet.to_digits(root, @repeat_length)
    else fail :unknown_letter(@alphabet.first_unknown(root) else panic("to_digits found one"))

  @numbering.number_of(digits)
}

fn Code.new_reducer(self) -> Reducer { Reducer.new(@repeat_length, @block_size) }

// Removes the repeats from a whole block or read.
fn Code.reduce(self, received: [u8]) -> Reducer {
  Reducer.of(received, @repeat_length, @block_size)
}

spec fn Code.can_read(self, reducer: Reducer) -> Bool {
  reducer.is_valid() and reducer.repeat_length == @repeat_length and reducer.max_size == @block_size
}

// Decodes blocks that arrive in pieces. It keeps about block_size + repeat_length bytes of each,
// however long its repeats have made it.
pub type Decoder { code: Code, reducer: Reducer }
  claim @code.can_read(@reducer)

pub spec fn Decoder.is_for(self, code: Code) -> Bool { identical(@code, code) }

// All the letters of the current block that have been pushed.
pub spec fn Decoder.received(self) -> [u8] { @reducer.seen }

pub fn Decoder.new(code: Code) -> Decoder {
  claim result.is_for(code), result.received() == []
  claim never panics
  claim terminates

  Decoder { code, reducer: code.new_reducer() }
}

// Takes the next letters of the current block. Any fault in them is reported by `finish`.
pub fn Decoder.push(edit self, letters: [u8]) {
  claim identical(@code, old @code), @received() == (old self).received() + letters
  claim never allocates
  claim never panics except [Reducer.count_repeats]
  claim terminates

  @reducer.push(letters)
}

// Ends the current block, and returns its data. The next push starts a new one, even if this fails.
pub fn Decoder.finish(edit self) -> Decoded fails Rejected {
  spec received = (old self).received()

  claim if succeeds { @code.decodes_to(received, result) }
  claim if fails reason { @code.is_reason(received, reason) }
  claim identical(@code, old @code), @received() == []
  claim never panics
  claim terminates

  finished = replace(edit @reducer, @code.new_reducer())
  @code.decode_reduced(finished)
}
