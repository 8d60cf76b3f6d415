test "the chances are those of Kawasaki's rule" {
  // Worked out separately, for 12 meV at 300 K.
  expect Chances.new(12, 300).uphill == [1216580663, 580187728, 249690207, 102273731, 41009259]
}

test "at zero temperature there's no chance of going uphill" {
  expect Chances.new(0.001, 0).uphill == [0, 0, 0, 0, 0]
}

test "with no attraction every swap has an even chance" {
  expect Chances.new(0, each(0, 0.001, 300)).uphill == [even_chance; 5]
}

test "a steeper climb is never likelier" (attraction: Attraction, temperature: Kelvin) {
  uphill = Chances.new(attraction, temperature).uphill
  expect uphill[0] <= even_chance and uphill.reversed().is_sorted()
}
