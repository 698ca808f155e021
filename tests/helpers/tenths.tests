expect chi_square(List.filled(10, 5)) == 0.0
expect chi_square([10, 0, 0, 0, 0, 0, 0, 0, 0, 0]) == 90.0
