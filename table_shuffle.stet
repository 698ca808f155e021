// The permutations of the dimensions 0 to 1,027, which are kept as tables.
//
// The order of the swaps fixes those dimensions' saved points, and their number fixes which random
// numbers the later dimensions get, so both have to stay as they are.

part of permutation

// Returns each digit's image. This is the Fisher-Yates shuffle.
fn draw_table<E>(base: Int, next_random: fn() -> u64 fails E) -> List<u16> fails E {
  require 2 <= base <= largest_table

  claim if succeeds { is_table(result, base) }

  var images = List.filled_by(base, digit => u16(digit))
  for last in reverse 1..base { images.swap(last, pick_below(next_random(), last + 1)) }
  images
}

// Whether a table has each of a base's digits once. It's only for claims.
spec fn is_table(images: [u16], base: Int) -> Bool {
  images.size == base
    and (every image in images { image < base })
    and images.all_distinct(image => image)
}
