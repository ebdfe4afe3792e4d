fn round_tenths(tenths: Int, rule: Round) -> Int {
  whole = tenths.abs() / 10
  goes_up = rounds_away(rule, Leftover.of(u64(tenths.abs() % 10), 10), tenths < 0, whole % 2 == 1)
  tenths.sign() * (whole + Int(goes_up))
}

fn samples(rule: Round) -> List<Int> {
  [55, 25, 16, 11, 10, -10, -11, -16, -25, -55].map(tenths => round_tenths(tenths, rule))
}

test samples {
  :up        => [6, 3, 2, 2, 1, -1, -2, -2, -3, -6]
  :down      => [5, 2, 1, 1, 1, -1, -1, -1, -2, -5]
  :ceiling   => [6, 3, 2, 2, 1, -1, -1, -1, -2, -5]
  :floor     => [5, 2, 1, 1, 1, -1, -2, -2, -3, -6]
  :half_up   => [6, 3, 2, 1, 1, -1, -1, -2, -3, -6]
  :half_down => [5, 2, 2, 1, 1, -1, -1, -2, -2, -5]
  :half_even => [6, 2, 2, 1, 1, -1, -1, -2, -2, -6]
}
