// A pool is a message stored as labeled strands, any N of which give it back. FORMAT.md has their
// layout. These are the refusals that pool_writer.stet and pool_reader.stet share.

part of stutter

// Why a pool can't be stored or read.
pub type BadPool =
  | blocks_too_small(data_size: Size)
  | bad_pool_number(Int)
  | negative_spares(Int)
  | too_many_strands(needed: Int, spares: Int)  // `needed` is the N that it would have had.
  | bad_partners

BadPool is Shown {
  fn text(self) -> Text {
    match self {
      :blocks_too_small(data_size) =>
        "a pool needs blocks that hold {layout.min_data_size} bytes, and these hold {data_size}"
      :bad_pool_number(number) => "the pool number {number} isn't from 0 to {u16.max_value()}"
      :negative_spares(spares) => "the count of spares {spares} is below 0"
      :too_many_strands(needed, spares) =>
        "a pool has at most {layout.max_strands} strands, and not {needed} plus {spares} spare"
      :bad_partners => "the partners need to be the alphabet's letters once each, paired both ways"
    }
  }
}

fn Code.check_room_for_a_strand(self) fails BadPool {
  if @data_size < layout.min_data_size { fail :blocks_too_small(@data_size) }
}

fn pool_number(pool: Int) -> u16 fails BadPool { u16.of(pool) else fail :bad_pool_number(pool) }
