import random
import ./helpers { shuffled_bytes }
import ./model

fn dna_partners() -> Partners { Partners.of("ACGT", "TGCA") else panic("bad partners") }

test "flips, worked by hand" {
  expect dna_partners().flip("AACG") == "CGTT".bytes
  expect dna_partners().flip("AXG") == "CXT".bytes
  expect dna_partners().flip("") == []
}

test "every short list of partners is judged as in the model" {
  var accepted = 0
  for size in 0..=5 {
    for partners in model.all_strings("ACGTX", size) {
      is_accepted = Partners.of("ACGT", partners) is not none
      expect is_accepted == model.are_partners("ACGT", partners)
      if is_accepted { accepted += 1 }
    }
  }

  // There's one way to make no pair, six to make one, and three to make two.
  expect accepted == 10
}

test "any alphabet flips as in the model, and flips back" (seed: u64) {
  var rng = random.new(seed)
  letters = shuffled_bytes(edit rng)[..each(2, 5, 255, 256)]
  given = model.random_partners(letters, edit rng)
  partners = Partners.of(letters, given) else panic("bad partners")
  received = rng.bytes(rng.below(300))
  expect partners.flip(received) == model.flip(received, letters, given)
  expect partners.flip(partners.flip(received)) == received
}
