fn pars(charge: Charge) -> List<Int> {
  List.filled_by(charge.case().words.size, round => charge.case().par(round))
}

// These were worked out by hand from the scripts.
expect pars(:talking) == [2, 3, 2, 2, 1, 2, 1, 3]
expect pars(:crackers) == [3, 2, 2, 2, 3, 1, 2, 2]
expect pars(:gold) == [2, 2, 3, 1, 3, 2, 2, 3]
