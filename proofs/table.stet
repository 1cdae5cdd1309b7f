// What the table of weights holds, and lemmas for building it.

part of numbering

spec fn is_tile_of(tile: Tile, weight: Int, column: Int) -> Bool {
  every i in 0..tile_limbs { tile[i] == limb_at(weight, tile_bytes * column + 4 * i) }
}

spec fn reaches(weight: Int, column: Int) -> Bool { above(weight, tile_bytes * column) > 0 }

// Whether a column has its tile of each of the first `count` weights, as far as they reach it.
spec fn is_column(tiles: [Tile], column: Int, shape: Shape, count: Int) -> Bool {
  0 < tiles.size <= count
    and (every place in 0..tiles.size { is_tile_of(tiles[place], shape.weight(place), column) })
    and reaches(shape.weight(tiles.size - 1), column)
    and (tiles.size == count or not reaches(shape.weight(tiles.size), column))
}

spec fn holds_weights(columns: [List<Tile>], shape: Shape, count: Int) -> Bool {
  (every column in 0..columns.size { is_column(columns[column], column, shape, count) })
    and (count == 0 or not reaches(shape.weight(0), columns.size))
}

proof fn later_weights_reach_no_further(shape: Shape, place: Int, later: Int, column: Int) {
  require place <= later

  claim if reaches(shape.weight(later), column) { reaches(shape.weight(place), column) }

  counting.weights_never_grow(shape, place, later)
  bytewise.above_keeps_order(shape.weight(later), shape.weight(place), tile_bytes * column)
}

proof fn a_weight_has_a_byte_for_each_place(shape: Shape, place: Int) {
  require shape.radix <= 256, place < shape.size
  decreases shape.size - place

  claim shape.weight(place) < pow256(shape.size - place)

  if place < shape.size - 1 {
    a_weight_has_a_byte_for_each_place(shape, place + 1)
    counting.weights_shrink_slowly(shape, place + 1)
  }
}

proof fn the_table_is_narrow(columns: [List<Tile>], shape: Shape) {
  require shape.radix <= 256, holds_weights(columns, shape, shape.size)

  claim 1 <= columns.size, tile_bytes * (columns.size - 1) < shape.size

  last = columns.size - 1
  later_weights_reach_no_further(shape, 0, columns[last].size - 1, last)
  a_weight_has_a_byte_for_each_place(shape, 0)
  bytewise.above_is_a_quotient(shape.weight(0), shape.size)
  if shape.size <= tile_bytes * last {
    bytewise.less_is_above_more_bytes(shape.weight(0), shape.size, tile_bytes * last)
  }
}
