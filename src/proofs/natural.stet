part of natural

pub proof fn weight_in_digits(position: Int) {
  require position >= 0
  decreases position
  claim weight(position) == pow10(16 * position)

  if position > 0 {
    weight_in_digits(position - 1)
    pow10_of_sum(16 * (position - 1), 16)
  }
}
