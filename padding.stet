// Fills out a message's last block, in a way that shows where the message ends: a marker byte, and
// then zeros. This is the padding of ISO/IEC 7816-4.

const marker: u8 = 0x80

// This spells the marker out, since stored messages depend on it.
pub spec fn is_padded(padded: [u8], message: [u8]) -> Bool {
  message.size < padded.size
    and padded[..message.size] == message
    and padded[message.size] == 0x80
    and every at in message.size + 1..padded.size { padded[at] == 0 }
}

pub fn pad(tail: [u8], size: Size) -> List<u8> {
  require tail.size < size
  claim result.size == size, is_padded(result, tail)
  claim unpad(result) == tail

  var padded = List.filled(size, u8(0))
  padded[..tail.size].copy_from(tail)
  padded[tail.size] = marker
  padded
}

// Returns none if the bytes don't end with padding.
pub fn unpad(padded: [u8]) -> [u8]? {
  claim if result is some(tail) { is_padded(padded, tail) }
  claim every size in 0..padded.size {
    if is_padded(padded, padded[..size]) { result == padded[..size] }
  }

  end = try padded.find_last_where(byte => byte != 0)
  if padded[end] == marker { padded[..end] } else { none }
}

pub proof fn padding_after_more_bytes(first: [u8], padded: [u8], tail: [u8]) {
  claim is_padded(first + padded, first + tail) == is_padded(padded, tail)
}
