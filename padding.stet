// Fills out a message's last block, in a way that shows where the message ends: a marker byte, and
// then zeros. This is the padding of ISO/IEC 7816-4.

const marker: u8 = 0x80

pub fn pad(tail: [u8], size: Size) -> List<u8> {
  require tail.size < size
  claim result.size == size
  claim unpad(result) == tail

  var padded = List.filled(size, u8(0))
  padded[..tail.size].copy_from(tail)
  padded[tail.size] = marker
  padded
}

// Returns none if the bytes don't end with padding.
pub fn unpad(padded: [u8]) -> [u8]? {
  end = try padded.find_last_where(byte => byte != 0)
  if padded[end] == marker { padded[..end] } else { none }
}
