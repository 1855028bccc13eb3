import random
import ./disc { fill_box }
import ./geometry { at }
import ./hole { Hole, tee }
import ./layouts { Layout }
import ./physics { fly }

expect [0.0, 25.0, 500.0].map(meters => first_guess(meters).power) == [10, 45, 100]

test "the first guess sinks any putt of up to four meters, with any disc" {
  basket = at(0.0, F64(each(0..=16)) / 4.0)
  green = Hole.without_woods(Layout { name: "Green", par: 1, bends: [basket], half_width: 5.0 })
  var rng = random.new(1)
  for disc in fill_box(edit rng) {
    expect fly(disc.qualities, green, tee, first_guess(basket.y)).last()?.touch == :basket
  }
}
