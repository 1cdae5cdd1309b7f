// The bytes of a pool, with their labels and checks. Stored pools depend on all of it.
//
// A message is wrapped as a *body*, which is cut into N shares. erasure.stet adds the spare ones.
// Each share is then packed with a label and a check, as the data of one block.

import sha256
import ./padding

pub const min_data_size = 16
pub const max_strands = 65_535

// No code's blocks are nearly this large. It only tells the proofs that sizes can't overflow.
pub const max_data_size = 1 << 30

const label_size = 6
const min_check_size = 4
const body_check_size = 8
const header_size = body_check_size + 2

// `needed` is the pool's N.
pub data Strand { pool: u16, needed: u16, place: u16, share: List<u8> }

// What a body holds. The count includes the spares.
pub data Contents { strand_count: u16, message: List<u8> }

// The strand that a block's data holds, if any. This spells out the table in FORMAT.md.
pub spec fn strand_in(data: [u8]) -> Strand? {
  if not (16 <= data.size <= max_data_size) { return none }
  end = data.size - 4 - data.size % 2
  strand = Strand {
    pool: data[0] + 256 * data[1],
    needed: data[2] + 256 * data[3],
    place: data[4] + 256 * data[5],
    share: data[6..end],
  }

  is_intact = data[end..] == sha256.sha256(data[..end])[..data.size - end]
  if is_intact and strand.needed >= 1 and strand.place <= 65_534 { strand } else { none }
}

// A share is made of 16-bit elements, so any odd byte goes to the strand's check.
pub fn share_size(data_size: Size) -> Size {
  require data_size >= min_data_size

  claim result % 2 == 0, data_size - 11 <= result <= data_size - 10

  (data_size - label_size - min_check_size).round_down(2)
}

// Returns N. The padding takes at least a byte.
pub fn strands_needed(message_size: Size, data_size: Size) -> Int {
  require data_size >= min_data_size

  claim result >= 1, header_size + message_size < result * share_size(data_size)

  // Labels and checks take at most 12 bytes of each block, and 16 more for the whole message.
  claim (result - 1) * (data_size - 12) < message_size + 16

  (header_size + message_size) / share_size(data_size) + 1
}

// Returns the data of the strand's block.
pub fn pack(strand: Strand, data_size: Size) -> List<u8> {
  require min_data_size <= data_size <= max_data_size, strand.share.size == share_size(data_size)

  claim result.size == data_size
  claim if strand.needed >= 1 and strand.place < max_strands { strand_in(result) == strand }
  claim never panics
  claim terminates

  var data = List<u8>()
  data.put_le16(strand.pool)
  data.put_le16(strand.needed)
  data.put_le16(strand.place)
  data.extend(strand.share)
  check = sha256.sha256(data)
  data.extend(check[..data_size - data.size])
  data
}

// Returns none unless the data passes its check, and has a label that a pool could have.
pub fn unpack(data: [u8]) -> Strand? {
  require min_data_size <= data.size <= max_data_size

  claim result == strand_in(data)
  claim never panics
  claim terminates

  end = label_size + share_size(data.size)
  if sha256.sha256(data[..end])[..data.size - end] != data[end..] { return none }

  (pool, needed, place) = (data.load_le16(0), data.load_le16(2), data.load_le16(4))
  if needed == 0 or place >= max_strands { return none }
  Strand { pool, needed, place, share: data[label_size..end] }
}

// Returns a body of this size: its check, the count of strands, the message and then padding.
pub fn wrap(pool: u16, strand_count: u16, message: [u8], size: Size) -> List<u8> {
  require header_size + message.size < size <= max_strands * max_data_size

  claim result.size == size
  claim unwrap(pool, result) is some(found)
    and found.strand_count == strand_count
    and found.message == message
  claim never panics
  claim terminates

  rest = concat([strand_count.le_bytes(), padding.pad(message, size - header_size)])
  concat([body_check(pool, rest), rest])
}

// Returns none unless the body passes its check, and ends with padding.
pub fn unwrap(pool: u16, body: [u8]) -> Contents? {
  require body.size <= max_strands * max_data_size

  claim never panics
  claim terminates

  if body.size < header_size { return none }
  if body_check(pool, body[body_check_size..]) != body[..body_check_size] { return none }
  message = try padding.unpad(body[header_size..])
  Contents { strand_count: body.load_le16(body_check_size), message }
}

// This isn't a CRC, since the spares are linear too, and might carry a wrong body past one.
fn body_check(pool: u16, rest: [u8]) -> List<u8> {
  claim result.size == body_check_size

  sha256.sha256(concat([pool.le_bytes(), rest]))[..body_check_size]
}
