// The expected values are from mpmath, at 50 digits or more, by Hunt's series, its own E1 and K0,
// and an integral in another variable. Each is given as an F64 and its remainder.
test "the reference has 24 digits across the domain" {
  (u, r_over_b, high, low) = each(
    (0.01, 0.1, 3.815016520680862, 1.1758227057590992e-16),
    (1e-06, 0.0, 13.23829589306249, 7.396675049847915e-16),
    (1.0, 0.0, 0.21938393439552029, -1.2176656266205919e-17),
    (500.0, 0.0, 1.4220767822536383e-220, 7.900343598305414e-237),
    (0.0001, 0.05, 6.228197607053624, -3.9401317503727524e-16),
    (1.0, 2.0, 0.11389387274953344, -6.7706223918546385e-18),
    (2.0, 1.5, 0.039448314430358754, 1.9140688756624865e-18),
    (0.3, 7.0, 0.0008495914837384636, -2.6672859384875677e-21),
    (10.0, 3.0, 3.379036729812828e-06, 3.8342571609186163e-23),
    (32.0, 16.0, 5.513233068782647e-17, -2.109944295859591e-33),
    (1e-09, 16.0, 6.998823327872998e-08, -5.902530950406687e-24),
    (100.0, 210.0, 8.258707669215654e-93, 5.239826387978203e-109),
    (1.0, 511.0, 1.3191467106502662e-223, 5.831837738303498e-240),
    (511.0, 511.0, 1.0210479113080154e-280, -3.381023144479405e-297),
    (1e-300, 1e-150, 689.9631082950868, -4.8485187111566584e-14),
    (1e-300, 1e-100, 460.74888163012594, 2.5434986026091297e-14),
    (5e-324, 0.0, 743.8628562564797, -1.5389590098031495e-14),
    (5e-324, 5e-324, 743.8628562564797, -1.5389590098031495e-14),
  )
  expect value(grid.point(u, r_over_b)).relative_error(Wide { high, low }) < 1e-24
}
