test "the chances are those of Kawasaki's rule" {
  // Worked out separately, for 12 meV at 300 K.
  expect Chances.new(12, 300).uphill == [1216580663, 580187728, 249690207, 102273731, 41009259]
}

test "at zero temperature there's no chance of going uphill" {
  expect Chances.new(0.001, 0).uphill == [0, 0, 0, 0, 0]
}

test "with no attraction every swap has an even chance" {
  expect Chances.new(0, each(0, 0.001, 300)).uphill == [even_chance; 5]
}

test "a steeper climb is never likelier" (attraction: Attraction, temperature: Kelvin) {
  uphill = Chances.new(attraction, temperature).uphill
  expect uphill[0] <= even_chance and uphill.reversed().is_sorted()
}

// Boltzmann's distribution follows if each swap is exp(-rise / kT) times as likely as its reverse.
// The limit is the rounding of a chance, and a little for the floats.
test "a swap and its reverse are in Boltzmann's ratio" {
  attraction: Attraction = each(0.001, 1, 12, 150)
  temperature: Kelvin = each(0.001, 4.2, 77, 300, 1_000_000)
  joules = F64(attraction.units) * 1e-6 * 1.602_176_634e-19
  kt = F64(temperature.units) * 1e-3 * 1.380_649e-23
  for i, up in Chances.new(attraction, temperature).uphill {
    down = F64((1 << 32) - Int(up))
    expect (F64(up) - down * (-2.0 * F64(i + 1) * joules / kt).exp()).abs() < 2.5
  }
}
