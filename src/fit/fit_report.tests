expect difference(-1.5e308, F64(1e308).ln()) == "-2.500e308"
expect difference(1.5e308, F64(1e308).ln() + F64(2).ln()) == "-5.000e307"
