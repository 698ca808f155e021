// Has `Sampler.new` proved for every source of random numbers. The package's users can't import it.
//
// A function is only proved for the sources that something passes it. These can give any numbers at
// all, of each type and with any count, so the sampler's claims hold whatever the scrambling.

import ../halton { BitCount, Sampler }
import ../source { Unsigned }

pub data OutOfNumbers {}

pub type Numbers = of_u8(List<u8>) | of_u16(List<u16>) | of_u32(List<u32>) | of_u64(List<u64>)

pub fn sampler_from(dimensions: Size, take numbers: Numbers, random_bits: BitCount?) -> Sampler
    fails OutOfNumbers {
  claim if succeeds { result.dimensions() == dimensions }

  match take numbers {
    :of_u8(list) => sampler_from_list(dimensions, list, random_bits)
    :of_u16(list) => sampler_from_list(dimensions, list, random_bits)
    :of_u32(list) => sampler_from_list(dimensions, list, random_bits)
    :of_u64(list) => sampler_from_list(dimensions, list, random_bits)
  }
}

fn sampler_from_list<N: Unsigned>(
  dimensions: Size,
  take numbers: List<N>,
  random_bits: BitCount?,
) -> Sampler {
  Sampler.new(dimensions, () => numbers.pop() else fail OutOfNumbers {}, random_bits)
}
