// Codes that recover a message however many times short stretches of it were repeated in place.
//
// A repeat of length 3 turns GATTACA into GATTATTACA. A Code's blocks are the strings of one size
// that have no such doubled stretch. Removing all the repeats from a string always leaves the same
// thing, in whatever order it's done, so each block can be told from all that it turns into.

pub module

import big { Nat }
import ./alphabet { Alphabet }
import ./numbering { Numbering }
import ./reducer { Reducer }

// Why a Code couldn't be made.
pub type BadCode = bad_alphabet | bad_block_size(Int) | bad_repeat_length(Int)

BadCode is Shown {
  fn text(self) -> Text {
    match self {
      :bad_alphabet => "an alphabet needs at least two letters, all different"
      :bad_block_size(size) => "the block size {size} isn't from 1 to {numbering.max_size}"
      :bad_repeat_length(length) => "the repeat length {length} isn't from 1 to the block size"
    }
  }
}

// Why something couldn't be encoded.
pub type DoesNotFit = number_too_large

DoesNotFit is Shown {
  fn text(self) -> Text {
    match self {
      :number_too_large => "the number isn't less than the count of blocks"
    }
  }
}

// Why a received block can't be an encoded block with repeats added.
pub type Rejected =
  | too_short(Size)  // It reduces to only this many letters.
  | too_long
  | unknown_letter(u8)

Rejected is Shown {
  fn text(self) -> Text {
    match self {
      :too_short(size) => "it reduces to {size.with_noun("letter", "letters")}, which is too few"
      :too_long => "it reduces to too many letters"
      :unknown_letter(byte) => "it has the byte {byte}, which isn't in the alphabet"
    }
  }
}

pub data DecodedNumber { number: Nat, repeats: Int }

// Copies of a Code share its table.
pub type Code {
  pub readonly repeat_length: Size,
  pub readonly block_size: Size,  // How many letters an encoded block has.
  alphabet: Alphabet,
  numbering: Frozen<Numbering>,
} where 1 <= repeat_length <= block_size

// Each byte of `alphabet` is a letter, as in "ACGT". This builds a table of about
// block_size² × log2(alphabet.size) / 16 bytes, so make a Code once and keep it.
pub fn Code.new(alphabet: [u8], repeat_length: Int, block_size: Int) -> Code fails BadCode {
  letters = Alphabet.of(alphabet) else fail :bad_alphabet
  if not (1 <= block_size <= numbering.max_size) { fail :bad_block_size(block_size) }
  if not (1 <= repeat_length <= block_size) { fail :bad_repeat_length(repeat_length) }

  Code {
    repeat_length,
    block_size,
    alphabet: letters,
    numbering: Frozen.of(Numbering.new(letters.radix, repeat_length, block_size)),
  }
}

// Returns how many strings of block_size letters have no doubled stretch.
pub fn Code.block_count(self) -> Nat { @numbering.count }

// Returns the block that has this number. They're numbered from 0 up to block_count() - 1.
pub fn Code.encode_number(self, number: Nat) -> List<u8> fails DoesNotFit {
  if number.compare(@numbering.count) >= 0 { fail :number_too_large }
  @block_for(number.bytes().reversed())
}

// Removes a received block's repeats, and returns its number.
pub fn Code.decode_number(self, received: [u8]) -> DecodedNumber fails Rejected {
  var reducer = Reducer.new(@repeat_length, @block_size)
  reducer.push(received)
  DecodedNumber { number: Nat.from_bytes(@number_of(reducer).reversed()), repeats: reducer.repeats }
}

// The number is little-endian, and less than block_count().
fn Code.block_for(self, number: [u8]) -> List<u8> {
  var padded = List.filled(@numbering.number_size(), u8(0))
  padded[..number.size].copy_from(number)
  @alphabet.to_letters(@numbering.digits_of(padded), @repeat_length)
}

// Returns the little-endian number of the block that the reducer is left with.
fn Code.number_of(self, reducer: Reducer) -> List<u8> fails Rejected {
  root = reducer.root() else fail :too_long
  if root.size < @block_size { fail :too_short(root.size) }

  // A letter is only dropped if it equals an earlier one, so the root has every kind received.
  digits = @alphabet.to_digits(root, @repeat_length)
    else fail :unknown_letter(@alphabet.first_unknown(root) else panic("to_digits found one"))

  @numbering.number_of(digits)
}
