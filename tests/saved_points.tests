// Pins the points that a seed gives. A user may have kept just a seed and an index, so a change
// that moves any of these numbers breaks their work. Mend the code, and leave the numbers alone.
// test/saved_points.stet does the same for every entry of every table.

import halton { Sampler }
import random

fn numerators(sampler: Sampler, dimension: Size) -> List<Int> {
  [0, 1_000_000, Int.max_value()].map(index => sampler.exact_coordinate(index, dimension).numerator)
}

test "a seed gives the floats that it always has" {
  var rng = random.new(2027)
  expect Sampler.new(4, () => rng.next(), random_bits: each(none, 64)).point(1_000_000)
    == [0.8891328932656253, 0.5227652577098091, 0.11309319194294574, 0.8015005738610752]
}

test "a seed gives the exact points that it always has, on both sides of the last table" {
  set_time_limit(120s)
  var rng = random.new(2027)
  sampler = Sampler.new(1030, () => rng.next(), random_bits: each(none, 64))
  expect numerators(sampler, 0) == [7946826913936770, 8008597133587842, 1060372340804221]
  expect numerators(sampler, 1) == [1137956280659141, 2906083729699835, 2180364214928525]
  expect numerators(sampler, 2) == [269764575822224, 269635181290974, 485971032136083]
  expect numerators(sampler, 3) == [960883713093488, 1305174433208403, 938112542841007]
  expect numerators(sampler, 50) == [18556556531711, 114545215499969, 58616187378248]
  expect numerators(sampler, 500) == [88728534866525, 109416734533581, 9597373449591]
  expect numerators(sampler, 1027) == [1400524547777466, 2835503965896427, 3970971666003889]
  expect numerators(sampler, 1028) == [1367014572418484, 2018202354551870, 2359355114313848]
  expect numerators(sampler, 1029) == [3480666054628942, 1503287484107538, 969312204721926]
}

// A caller may go on to use the same generator, as for a second sampler.
test "a sampler takes as many random numbers as it always has, and no more once it's made" {
  var count = 0
  sampler = Sampler.new(3, () => {
    count += 1
    u64(0)
  })

  expect count == 207
  var cursor = sampler.cursor()
  cursor.advance()
  expect cursor.point() == sampler.point(1) and count == 207
}
