// What the scripts and the benchmark share to flip reads.

// Returns what a read of the other side gives.
pub fn flip(letters: [u8]) -> List<u8> {
  letters.reversed().map(letter => "TGCA"["ACGT".find(letter) else panic("that isn't DNA")])
}
