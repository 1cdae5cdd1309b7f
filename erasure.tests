import random
import ./model

fn shares_at(places: [Int], shares: [u8], share_size: Size) -> List<Share> {
  places.map(place => Share { place: u16(place), bytes: shares.chunk(place, share_size) })
}

fn first_places(count: Size) -> List<Int> { List.filled_by(count, place => place) }

test "the shares are those of Lagrange's formula, whichever places are known" (seed: u64) {
  var rng = random.new(seed)
  share_size = 2 * rng.between(1, 4)
  places = rng.sample(first_places([12, 40, 1000][rng.below(3)]), rng.between(1, 12))
  known = places.map(place => (u16(place), rng.bytes(share_size)))
  count = rng.between(1, 35)
  expect first_shares(u16(count), known.map(((place, bytes)) => Share { place, bytes }), share_size)
    == first_places(count).flat_map(place => model.share_at(u16(place), known))
}

test "other shares follow that formula too, in the order that they're asked for" (seed: u64) {
  var rng = random.new(seed)
  places = rng.sample(first_places([12, 40, 1000][rng.below(3)]), 12).map(place => u16(place))
  needed = rng.between(1, 12)
  known = places[..needed].map(place => (place, rng.bytes(4)))
  expect other_shares(places[needed..], known.map(((place, bytes)) => Share { place, bytes }), 4)
    == places[needed..].flat_map(place => model.share_at(place, known))
}

test "every choice of N shares out of nine gives all nine" {
  var rng = random.new(1)
  for choice in 1..1 << 9 {
    places = first_places(9).filter(place => (choice >> place) & 1 == 1)
    all = first_shares(9, shares_at(first_places(places.size), rng.bytes(36), 4), 4)
    expect first_shares(9, shares_at(places, all, 4), 4) == all
  }
}

test "any N shares give the first N, at each size of transform" {
  var rng = random.new(1)
  count = min((1 << each(1..=16)) - each(0, 1), 65_535)
  needed = rng.between(1, count)
  data = rng.bytes(2 * needed)
  all = first_shares(u16(count), shares_at(first_places(needed), data, 2), 2)
  kept = shares_at(rng.sample(first_places(count), needed), all, 2)
  expect first_shares(u16(needed), kept, 2) == data
}

test "the highest places follow Lagrange's formula too" {
  known: List<(u16, List<u8>)> = [(0, [1, 2]), (1, [0, 0]), (2, [255, 255]), (3, [7, 128])]
  all = first_shares(65_535, known.map(((place, bytes)) => Share { place, bytes }), 2)
  for place in [4, 255, 256, 32_767, 32_768, 65_534] {
    expect all.chunk(place, 2) == model.share_at(u16(place), known)
  }
}
